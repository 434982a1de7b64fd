// These tests run the real main on a simulated machine.
import system
import server/scenarios { CommandResult, read_file, read_file_bytes, run_command, write_file }

// The target is 4 by 2. Its left half is dark, and its right half is a checkerboard.
fn with_pictures(scene: fn()) {
  files: List<(Str, [u8])> = [
    ("target.pgm", "P2 4 2 255  10 10 0 250  10 10 250 0"),
    ("shots/cave.pgm", "P2 1 1 255 9"),
    ("shots/night.PPM", "P3 1 1 255 0 0 1"),
    ("shots/snow.pnm", "P2 1 1 255 255"),
    ("shots/war.ppm", "P3 1 1 255 255 0 0"),
    ("shots/notes.txt", "no picture"),
    ("shots/._cave.pgm", "no picture"),
  ]

  scenarios.run(main, autostart: false, files: files, scene)
}

fn mosaic(options: Str, outputs: Str = "-o out.ppm -k key.csv") -> CommandResult {
  run_command("target.pgm shots {outputs} --width 4 --height 2 --tile 2 {options}")
}

fn failure(exit_code: u8, message: Str) -> CommandResult {
  CommandResult { exit_code, stderr: "mosaic: {message}\n" }
}

test "it saves a mosaic and its key" with scenarios {
  with_pictures(() => {
    expect mosaic("--distance 1")
      == CommandResult { stderr: "tiles: 5, screenshots used: 3 of 4, swaps: 0\n" }
    expect read_file("key.csv") == """
      x,y,width,height,screenshot,crop_x,crop_y,crop_size,score
      0,0,2,2,cave.pgm,0,0,1,192
      2,0,1,1,night.PPM,0,0,1,64
      3,0,1,1,snow.pnm,0,0,1,4800
      2,1,1,1,snow.pnm,0,0,1,4800
      3,1,1,1,night.PPM,0,0,1,64

      """
    top: List<u8> = [9, 9, 9, 9, 9, 9, 0, 0, 1, 255, 255, 255]
    bottom: List<u8> = [9, 9, 9, 9, 9, 9, 255, 255, 255, 0, 0, 1]
    expect read_file_bytes("out.ppm") == concat(["P6\n4 2\n255\n", top, bottom])
  })
}

test "the key has a file's own name, even if that isn't UTF-8" with scenarios {
  with_pictures(() => {
    latin1 = concat(["caf", [0xe9], ".pgm"])
    write_file("shots/{system.decode_file_name(latin1)}", "P2 1 1 255 10")
    expect mosaic("--distance 1").exit_code == 0
    expect read_file_bytes("key.csv") is some(key) and key.contains(concat([",", latin1, ","]))
  })
}

test "limits that can't be met are reported, and nothing is saved" with scenarios {
  with_pictures(() => {
    expect mosaic("--max-uses 1")
      == failure(1, "too few screenshots for 5 tiles: raise --max-uses to 2, or use larger tiles")
    expect mosaic("--distance 2")
      == failure(1, "found no way to keep repeats apart: lower --distance, or raise --max-uses")
    expect read_file("out.ppm") is none and read_file("key.csv") is none
  })
}

test "bad input is named" with scenarios {
  with_pictures(() => {
    expect run_command("x shots -o a -k b") == failure(2, "x: no such file or folder")
    expect run_command("target.pgm x -o a -k b") == failure(2, "x: no such file or folder")
    write_file("empty/notes.txt", "")
    expect run_command("target.pgm empty -o a -k b") == failure(2, "empty has no PPM or PGM files")
    expect mosaic("--max-uses 0").exit_code == 2
    write_file("target.pgm", "P6 2 2 255\nabc")
    expect mosaic("") == failure(2, "target.pgm: it ends before its last pixel")
  })
}

// Runs the command on this target and these screenshots. Returns the key's rows too.
fn key_rows(target: Str, shots: [(Str, Str)], options: Str) -> (CommandResult, List<Text>) {
  write_file("t.pgm", target)
  for (name, contents) in shots { write_file("s/{name}", contents) }
  ended = run_command("t.pgm s -o w.ppm -k k.csv {options}")
  key = read_file("k.csv") else {
    expect read_file_bytes("w.ppm") is none
    return (ended, [])
  }

  (ended, key.lines()[1..].map(row => "{row}"))
}

// Runs the command on a row of grays, with a screenshot of one gray for each name.
fn gray_row(target: [Int], shots: [(Str, Int)], options: Str) -> (CommandResult, List<Text>) {
  for (name, gray) in shots { write_file("s/{name}", "P2 1 1 255 {gray}\n") }
  grays = target.map(gray => "{gray}").join(" ")
  key_rows("P2 {target.size} 1 255 {grays}\n", [], "--width {target.size} --height 1 {options}")
}

test "with many uses each, the screenshots go where they gain the most" with scenarios {
  with_pictures(() => {
    shots: List<(Str, Int)> = [("dark.pgm", 60), ("light.pgm", 200)]
    (_, rows) =
      gray_row([90, 95, 80, 85, 70, 10, 20, 30, 5, 15], shots, "--max-uses 5 --distance 0")
    expect rows == [
      "0,0,1,1,light.pgm,0,0,1,2323200",
      "1,0,1,1,light.pgm,0,0,1,2116800",
      "2,0,1,1,light.pgm,0,0,1,2764800",
      "3,0,1,1,light.pgm,0,0,1,2539200",
      "4,0,1,1,light.pgm,0,0,1,3244800",
      "5,0,1,1,dark.pgm,0,0,1,480000",
      "6,0,1,1,dark.pgm,0,0,1,307200",
      "7,0,1,1,dark.pgm,0,0,1,172800",
      "8,0,1,1,dark.pgm,0,0,1,580800",
      "9,0,1,1,dark.pgm,0,0,1,388800",
    ]
  })
}
