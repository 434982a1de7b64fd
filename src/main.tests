// The command's main job, from pictures to a mosaic and its key. favorites.tests, selection.tests,
// messy_folders.tests and outputs.tests have its other subjects.
import system
import server/scenarios { CommandResult, write_file }
import ./command { Command, Shots, add_shot, gray, refusal, with_checkerboard, with_pictures }

test "it saves a mosaic and its key" with scenarios {
  with_checkerboard(command => {
    outcome = command.run("--tile 2 --distance 1")
    expect outcome.ended
      == CommandResult { stderr: "tiles: 5, screenshots used: 3 of 4, swaps: 0\n" }
    expect outcome.key?.utf8() == """
      x,y,width,height,screenshot,crop_x,crop_y,crop_size,score
      0,0,2,2,cave.pgm,0,0,1,192
      2,0,1,1,night.PPM,0,0,1,64
      3,0,1,1,snow.pnm,0,0,1,4800
      2,1,1,1,snow.pnm,0,0,1,4800
      3,1,1,1,night.PPM,0,0,1,64

      """
    top: List<u8> = [9, 9, 9, 9, 9, 9, 0, 0, 1, 255, 255, 255]
    bottom: List<u8> = [9, 9, 9, 9, 9, 9, 255, 255, 255, 0, 0, 1]
    expect outcome.mosaic == concat(["P6\n4 2\n255\n", top, bottom])
  })
}

test "the key has a file's own name, even if that isn't UTF-8" with scenarios {
  with_checkerboard(command => {
    latin1 = concat(["caf", [0xe9], ".pgm"])
    add_shot(system.decode_file_name(latin1), gray(10))
    outcome = command.run("--distance 1")
    expect outcome.ended.exit_code == 0
    expect outcome.key is some(key) and key.contains(concat([",", latin1, ","]))
  })
}

// Reading the inputs

test "a screenshot may have a comment, and any depth" with scenarios {
  shots: Shots = [("A.PPM", "P3\n# a comment\n1 1\n15\n4 5 6\n"), ("b.pnm", "P2 1 1 1000 194\n")]
  with_pictures([[0, 0]], shots, command => {
    write_file("target.pgm", "P3 2 1 255 68 85 102 50 50 50\n")
    expect command.run().mosaic?.utf8() == "P6\n2 1\n255\nDUf111"
  })
}

test "bad input is named" with scenarios {
  with_checkerboard(command => {
    expect Command { ..command, target: "x" }.run() == refusal(2, "x: no such file or folder")
    expect Command { ..command, folder: "x" }.run() == refusal(2, "x: no such file or folder")
    write_file("empty/notes.txt", "")
    expect Command { ..command, folder: "empty" }.run()
      == refusal(2, "empty has no PPM or PGM files")
    expect command.run("--max-uses 0").ended.exit_code == 2
    write_file("target.pgm", "P6 2 2 255\nabc")
    expect command.run() == refusal(2, "target.pgm: it ends before its last pixel")
  })
}

// Dividing the target

test "a target that's too wide is trimmed around its middle" with scenarios {
  shots: Shots = [("a.pgm", gray(0)), ("b.pgm", gray(72)), ("c.pgm", gray(199))]
  with_pictures([[0, 0, 70, 200, 0, 0]], shots, _ => {
    expect Command { width: 2, height: 1 }.run().rows()
      == ["0,0,1,1,b.pgm,0,0,1,768", "1,0,1,1,c.pgm,0,0,1,192"]
  })
}

test "a cell is only quartered if its detail is more than --calm" with scenarios {
  row: List<Int> = [100, 112, 100, 114]
  with_pictures([row, row], [("a.pgm", gray(101)), ("b.pgm", gray(115))], command => {
    expect command.run("--calm 6 --max-uses 9 --distance 0").rows() == [
      "0,0,2,2,a.pgm,0,0,1,11712",
      "2,0,1,1,a.pgm,0,0,1,192",
      "3,0,1,1,b.pgm,0,0,1,192",
      "2,1,1,1,a.pgm,0,0,1,192",
      "3,1,1,1,b.pgm,0,0,1,192",
    ]
  })
}

test "if --tile doesn't go into the screen, the cells share the difference" with scenarios {
  row: List<Int> = [10, 10, 90, 90, 200, 200, 200]
  shots: Shots = [("a.pgm", gray(12)), ("b.pgm", gray(93)), ("c.pgm", gray(204))]
  with_pictures([row, row], shots, command => {
    expect command.run("--tile 2 --splits 0 --distance 0 --max-uses 9").rows() == [
      "0,0,1,2,a.pgm,0,0,1,768",
      "1,0,2,2,a.pgm,0,0,1,584448",
      "3,0,2,2,b.pgm,0,0,1,1099968",
      "5,0,2,2,c.pgm,0,0,1,3072",
    ]
  })
}

// Filling the cells

test "a tile has the crop that matches best, even one toward a corner" with scenarios {
  picture = """
    P2 10 5 255
    250 250 250 250 250 250 250 250 250 250
    250 250 250 250 250  41  41  41  41 250
    250 250 250 250 250  41  41  41  41 250
    250 250 250 250 250  41  41  41  41 250
    250 250 250 250 250  41  41  41  41 250
    """
  with_pictures([[40]], [("a.pgm", picture)], command => {
    expect command.run().rows() == ["0,0,1,1,a.pgm,5,1,4,192"]
  })
}

test "with --rounds 0, the cell that chose first keeps its screenshot" with scenarios {
  with_pictures([[60, 40]], [("a.pgm", gray(50)), ("b.pgm", gray(80))], command => {
    expect command.run("--max-uses 1 --rounds 0").rows()
      == ["0,0,1,1,a.pgm,0,0,1,19200", "1,0,1,1,b.pgm,0,0,1,307200"]
  })
}

test "with many uses each, the screenshots go where they gain the most" with scenarios {
  shots: Shots = [("dark.pgm", gray(60)), ("light.pgm", gray(200))]
  with_pictures([[90, 95, 80, 85, 70, 10, 20, 30, 5, 15]], shots, command => {
    expect command.run("--max-uses 5 --distance 0").rows() == [
      "0,0,1,1,light.pgm,0,0,1,2323200",
      "1,0,1,1,light.pgm,0,0,1,2116800",
      "2,0,1,1,light.pgm,0,0,1,2764800",
      "3,0,1,1,light.pgm,0,0,1,2539200",
      "4,0,1,1,light.pgm,0,0,1,3244800",
      "5,0,1,1,dark.pgm,0,0,1,480000",
      "6,0,1,1,dark.pgm,0,0,1,307200",
      "7,0,1,1,dark.pgm,0,0,1,172800",
      "8,0,1,1,dark.pgm,0,0,1,580800",
      "9,0,1,1,dark.pgm,0,0,1,388800",
    ]
  })
}

test "limits that can't be met are reported, and nothing is saved" with scenarios {
  with_checkerboard(command => {
    expect command.run("--max-uses 1")
      == refusal(1, "too few screenshots for 5 tiles: raise --max-uses to 2, or use larger tiles")
    expect command.run("--distance 2")
      == refusal(1, "found no way to keep repeats apart: lower --distance, or raise --max-uses")
  })
}
