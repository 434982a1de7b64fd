// Favorites and pins, as the command's user sees them.
import server/scenarios
import ./command {
  Command, Shots, add_shot, failure, gray, refusal, with_checkerboard, with_pictures,
}

// The left half is calm, and the right half is quartered.
fn with_two_halves(scene: fn(Command)) {
  shots: Shots = [("boss.pgm", gray(10)), ("fog.pgm", gray(100)), ("snow.pgm", gray(200))]
  with_pictures([[100, 100, 10, 200], [100, 100, 200, 200]], shots, scene)
}

// Three cells in a row. Two of the three screenshots are copies.
fn with_three_cells(scene: fn(Command)) {
  shots: Shots = [("cave.pgm", gray(10)), ("zz.pgm", gray(10)), ("fog.pgm", gray(60))]
  with_pictures([[10, 10, 10]], shots, scene)
}

// Favorites

test "a favorite appears, or the command says why it can't" with scenarios {
  with_checkerboard(command => {
    outcome = command.run("--splits 0 -f war.ppm -f war.ppm")
    expect outcome.ended.exit_code == 0
    expect outcome.rows().count(row => row.contains("war.ppm")) == 1
    expect command.run("--splits 0 -f war.ppm -f cave.pgm --favorite snow.pnm").ended
      == failure(1, "3 favorites can't fit in 2 tiles")
    expect command.run("-f notes.txt").ended
      == failure(2, "the favorite notes.txt isn't among the screenshots")
  })
}

test "a favorite gets a roomy tile, and may have small ones too" with scenarios {
  with_two_halves(command => {
    expect command.run("--distance 0 --favorite-size 2 -f boss.pgm").rows() == [
      "0,0,2,2,boss.pgm,0,0,1,1555200",
      "2,0,1,1,boss.pgm,0,0,1,0",
      "3,0,1,1,snow.pgm,0,0,1,0",
      "2,1,1,1,snow.pgm,0,0,1,0",
      "3,1,1,1,snow.pgm,0,0,1,0",
    ]
  })
}

test "the first cell with the least detail is made whole for a favorite" with scenarios {
  shots: Shots = [("boss.pgm", gray(70)), ("cave.pgm", gray(0)), ("snow.pgm", gray(160))]
  with_pictures([[0, 200, 60, 100, 60, 100], [0, 200, 60, 100, 60, 100]], shots, command => {
    expect command.run("--max-uses 9 --distance 0 --favorite-size 2 -f boss.pgm").rows() == [
      "0,0,1,1,cave.pgm,0,0,1,0",
      "1,0,1,1,snow.pgm,0,0,1,307200",
      "2,0,2,2,boss.pgm,0,0,1,96000",
      "4,0,1,1,boss.pgm,0,0,1,19200",
      "5,0,1,1,boss.pgm,0,0,1,172800",
      "0,1,1,1,cave.pgm,0,0,1,0",
      "1,1,1,1,snow.pgm,0,0,1,307200",
      "4,1,1,1,boss.pgm,0,0,1,19200",
      "5,1,1,1,boss.pgm,0,0,1,172800",
    ]
  })
}

test "no room is made for a favorite's copy, or for one that's pinned" with scenarios {
  with_two_halves(command => {
    add_shot("zz.pgm", gray(10))
    options = each("-f boss.pgm -f zz.pgm", "-f boss.pgm --pin 0,0,1,zz.pgm")
    expect command.run("--distance 0 --favorite-size 2 {options}").rows().size == 5
  })
}

test "favorites that can't fit are refused, with how many would" with scenarios {
  with_two_halves(command => {
    (options, reason) = each(
      (
        "2 -f fog.pgm -f snow.pgm --pin 0,0,1,boss.pgm",
        "outside the pins at --favorite-size 2: 1 of 2",
      ),
      ("2 -f fog.pgm -f snow.pgm -f boss.pgm", "at --favorite-size 2: 2 of 3"),
      ("1000000 -f fog.pgm", "at --favorite-size 1000000: 0 of 1"),
    )

    expect command.run("--distance 0 --favorite-size {options}")
      == refusal(1, "the favorites can't fit {reason} would")
  })
}

test "--favorite-size has to be in range, but does nothing without favorites" with scenarios {
  with_two_halves(command => {
    for size in [0, 1_000_001] {
      outcome = command.run("--distance 0 --favorite-size {size}")
      expect outcome.ended.exit_code == 2 and outcome.mosaic is none
    }

    expect command.run("--distance 0 --favorite-size 1000000").rows().size == 5
  })
}

// Pins

test "a pin is one tile with the middle crop, though another matches better" with scenarios {
  target: List<List<Int>> = [
    [20, 20, 10, 10, 10, 10],
    [20, 20, 10, 10, 10, 10],
    [50, 50, 10, 10, 10, 90],
    [50, 50, 10, 10, 10, 90],
  ]

  shots: Shots = [
    ("boss, final.pgm", "P2 3 1 255 10 200 10"),
    ("cave.pgm", gray(30)),
    ("dusk.pgm", gray(60)),
  ]

  with_pictures(target, shots, command => {
    options = "--tile 2 --favorite-size 5 -f 'boss, final.pgm' --pin '3,1,2,boss, final.pgm'"
    expect command.run(options).rows() == [
      "0,0,2,2,cave.pgm,0,0,1,19200",
      `2,0,4,4,"boss, final.pgm",1,0,1,6355200`,
      "0,2,2,2,dusk.pgm,0,0,1,19200",
    ]
  })
}

test "a pin's pixels are those of the middle square" with scenarios {
  shots: Shots = [
    ("boss.pgm", "P2 4 2 255 65 66 67 68 69 70 71 72"),
    ("cave.pgm", gray(48)),
    ("dusk.pgm", gray(57)),
  ]

  with_pictures([[65, 66, 48], [69, 70, 57]], shots, command => {
    expect command.run("--tile 1 --pin 0,0,2,boss.pgm").mosaic?.utf8()
      == "P6\n3 2\n255\nBBBCCC000FFFGGG999"
  })
}

test "a pinned screenshot's other tiles are swapped" with scenarios {
  shots: Shots = [("dark.pgm", gray(40)), ("light.pgm", gray(200)), ("boss.pgm", gray(120))]
  with_pictures([[60, 70, 50, 20, 80, 10, 55]], shots, command => {
    expect command.run("--max-uses 3 --distance 0 --pin 3,0,1,boss.pgm").rows() == [
      "0,0,1,1,boss.pgm,0,0,1,691200",
      "1,0,1,1,boss.pgm,0,0,1,480000",
      "2,0,1,1,dark.pgm,0,0,1,19200",
      "3,0,1,1,boss.pgm,0,0,1,1920000",
      "4,0,1,1,light.pgm,0,0,1,2764800",
      "5,0,1,1,dark.pgm,0,0,1,172800",
      "6,0,1,1,dark.pgm,0,0,1,43200",
    ]
  })
}

test "a pin's repeat may touch its corner at a distance of 1" with scenarios {
  with_pictures([[10, 20], [20, 10]], [("a.pgm", gray(10)), ("b.pgm", gray(200))], command => {
    expect command.run("--tile 1 --distance 1 --pin 0,0,1,a.pgm").rows() == [
      "0,0,1,1,a.pgm,0,0,1,0",
      "1,0,1,1,b.pgm,0,0,1,6220800",
      "0,1,1,1,b.pgm,0,0,1,6220800",
      "1,1,1,1,a.pgm,0,0,1,0",
    ]
  })
}

test "a pinned copy gives its name to the screenshot, and counts toward the limits" with scenarios {
  shots: Shots = [
    ("cave.pgm", gray(10)),
    ("zz.pgm", gray(10)),
    ("dusk.pgm", gray(20)),
    ("fog.pgm", gray(60)),
  ]

  with_pictures([[200, 10, 60, 11, 14]], shots, command => {
    expect command.run("--max-uses 2 --distance 1 --pin 0,0,1,zz.pgm").rows() == [
      "0,0,1,1,zz.pgm,0,0,1,6931200",
      "1,0,1,1,dusk.pgm,0,0,1,19200",
      "2,0,1,1,fog.pgm,0,0,1,0",
      "3,0,1,1,zz.pgm,0,0,1,192",
      "4,0,1,1,dusk.pgm,0,0,1,6912",
    ]
  })
}

test "a favorite whose copy is pinned needs no other tile" with scenarios {
  with_three_cells(command => {
    pins = "--pin 0,0,1,zz.pgm --pin 1,0,1,fog.pgm --pin 2,0,1,fog.pgm"
    rows = command.run("--distance 0 -f cave.pgm {pins}").rows()
    expect rows.map(row => "{row.first_bytes(11)}") == ["0,0,1,1,cav", "1,0,1,1,fog", "2,0,1,1,fog"]
  })
}

// Pins that are refused

test "faulty pins are quoted" with scenarios {
  shots: Shots = [("cave.pgm", gray(10)), ("fog.pgm", gray(60)), ("snow.pgm", gray(255))]
  with_pictures([[10, 10, 10], [10, 10, 10]], shots, command => {
    overlaps = `the pin "0,0,2,cave.pgm" overlaps another; the pin "1,1,1,fog.pgm" overlaps another`
    expect command.run("--tile 1 --distance 0 --pin 0,0,2,cave.pgm --pin 1,1,1,fog.pgm")
      == refusal(2, overlaps)
    expect command.run("--pin -1,0,1,fog.pgm")
      == refusal(2, `the pin "-1,0,1,fog.pgm" isn't X,Y,SPAN,NAME`)
  })
}

test "a pin that's missing or unreadable stops the run, as a favorite does" with scenarios {
  with_three_cells(command => {
    expect command.run("--pin 0,0,1,x.pgm")
      == refusal(2, "the favorite x.pgm isn't among the screenshots")
    add_shot("broken.pgm", "P2 2 2 255 40 40 40\n")
    skipped = "mosaic: skipped broken.pgm: it ends before its last pixel\n"
    expect command.run("--pin 0,0,1,broken.pgm")
      == refusal(2, "the favorite broken.pgm can't be read as a picture", skipped)
  })
}

test "pins that break a limit are refused under the key's name" with scenarios {
  with_three_cells(command => {
    twice = "--pin 0,0,1,zz.pgm --pin 2,0,1,cave.pgm"
    expect command.run("{twice} --distance 2")
      == refusal(1, "cave.pgm is pinned twice within --distance")
    expect command.run("{twice} --distance 1 --max-uses 1")
      == refusal(1, "cave.pgm is pinned more often than --max-uses allows")
    expect command.run("{twice} --distance 1 --max-uses 2").rows()
      == ["0,0,1,1,cave.pgm,0,0,1,0", "1,0,1,1,fog.pgm,0,0,1,480000", "2,0,1,1,cave.pgm,0,0,1,0"]
  })
}

test "if the pins break a limit and the favorites can't fit, both are said" with scenarios {
  with_two_halves(command => {
    too_often = "boss.pgm is pinned more often than --max-uses allows"
    no_room = "the favorites can't fit outside the pins at --favorite-size 1: 0 of 1 would"
    pins = "--pin 0,0,1,boss.pgm --pin 2,0,1,boss.pgm"
    expect command.run("--distance 0 --max-uses 1 {pins} -f fog.pgm")
      == refusal(1, "{too_often}; {no_room}")
  })
}
