// Which screenshots take part, when some files are copies, can't be read or are excluded.
import file_details
import system
import server/scenarios { CommandResult }
import ./command { Command, Outcome, Shots, add_shot, gray, refusal, with_pictures }

const cave = gray(10)
const snow = gray(255)
const cave_and_snow: List<Text> = ["0,0,1,1,cave.pgm,0,0,1,0", "1,0,1,1,snow.pgm,0,0,1,8875200"]
const two_of_two = "tiles: 2, screenshots used: 2 of 2, swaps: 0\n"

const broken = "P2 2 2 255 40 40 40\n"
const skipped_broken = "mosaic: skipped broken.pgm: it ends before its last pixel\n"
const skipped_empty = "mosaic: skipped empty.ppm: it isn't a PPM or PGM picture\n"

// Both cells are dark, so both would like the cave.
fn with_two_cells(shots: Shots, scene: fn(Command)) { with_pictures([[10, 40]], shots, scene) }

// Copies

test "a copy has no uses of its own, and counts in no total" with scenarios {
  with_two_cells([("cave.pgm", cave), ("latest.pgm", cave), ("snow.pgm", snow)], command => {
    outcome = command.run("--max-uses 1")
    expect outcome.rows() == cave_and_snow and outcome.ended == CommandResult { stderr: two_of_two }
  })
}

test "a copy doesn't sit beside its original" with scenarios {
  with_two_cells([("cave.pgm", cave), ("latest.pgm", cave)], command => {
    expect command.run()
      == refusal(1, "found no way to keep repeats apart: lower --distance, or raise --max-uses")
  })
}

test "copies that are favorites count as one, under the first of their names" with scenarios {
  shots: Shots = [("cave.pgm", cave), ("latest.pgm", cave), ("zz.pgm", cave), ("snow.pgm", snow)]
  with_two_cells(shots, command => {
    outcome = command.run("-f zz.pgm -f latest.pgm -f snow.pgm")
    expect outcome.ended.exit_code == 0
    expect outcome.rows() == ["0,0,1,1,latest.pgm,0,0,1,0", "1,0,1,1,snow.pgm,0,0,1,8875200"]
  })
}

test "files that differ only where no crop looks stay separate" with scenarios {
  shots: Shots = [
    ("a.pgm", "P2 7 1 255 10 10 10 10 10 10 10\n"),
    ("b.pgm", "P2 7 1 255 10 99 10 10 10 10 10\n"),
    ("snow.pgm", snow),
  ]

  with_two_cells(shots, command => {
    outcome = command.run("--max-uses 1")
    expect outcome.ended.exit_code == 0
    expect outcome.rows() == ["0,0,1,1,a.pgm,3,0,1,0", "1,0,1,1,b.pgm,3,0,1,172800"]
  })
}

test "of a screenshot's names, the key has the one with the first bytes" with scenarios {
  latin1 = concat([[0xe9], ".pgm"])
  with_pictures([[10]], [(system.decode_file_name(latin1), cave), ("한.pgm", cave)], command => {
    outcome = command.run()
    expect outcome.ended.exit_code == 0
    expect outcome.key is some(key) and key.contains(concat([",", latin1, ","]))
  })
}

test "names that are UTF-8 sort by their bytes too" with scenarios {
  shots: Shots = [
    ("é.pgm", gray(11)),
    ("z.pgm", gray(11)),
    ("😀.pgm", gray(102)),
    ("～.pgm", gray(102)),
    ("한.pgm", gray(203)),
    ("ü.pgm", gray(203)),
  ]

  with_pictures([[10, 100, 200]], shots, command => {
    expect command.run().rows()
      == ["0,0,1,1,z.pgm,0,0,1,192", "1,0,1,1,～.pgm,0,0,1,768", "2,0,1,1,ü.pgm,0,0,1,1728"]
  })
}

// Skipped files

test "what can't be read as a picture is skipped, and counts in no total" with scenarios {
  shots: Shots = [("broken.pgm", broken), ("cave.pgm", cave), ("empty.ppm", ""), ("snow.pgm", snow)]

  with_two_cells(shots, command => {
    add_shot("old.ppm/note.txt", "hi\n")
    outcome = command.run()
    skipped = "{skipped_broken}{skipped_empty}mosaic: skipped old.ppm: it's a folder\n"
    expect outcome.rows() == cave_and_snow
    expect outcome.ended == CommandResult { stderr: skipped + two_of_two }
  })
}

test "a favorite that's skipped stops the run" with scenarios {
  with_two_cells([("broken.pgm", broken), ("cave.pgm", cave), ("snow.pgm", snow)], command => {
    expect command.run("-f broken.pgm")
      == refusal(2, "the favorite broken.pgm can't be read as a picture", skipped_broken)
  })
}

test "the run stops if every file is skipped" with scenarios {
  with_two_cells([("broken.pgm", broken), ("empty.ppm", "")], command => {
    expect command.run()
      == refusal(2, "shots has no screenshots that can be read", skipped_broken + skipped_empty)
  })
}

// Excluded screenshots

const chat = gray(10)
const without_chat: List<Text> = ["0,0,1,1,cave.pgm,0,0,1,76800", "1,0,1,1,snow.pgm,0,0,1,0"]

// The chat would be the best match for the first cell.
fn with_chat(scene: fn(Command)) {
  shots: Shots = [("cave.pgm", gray(30)), ("chat.pgm", chat), ("snow.pgm", gray(200))]
  with_pictures([[10, 200]], shots, scene)
}

test "an excluded screenshot gets no tile, and counts in no total" with scenarios {
  with_chat(command => {
    outcome = command.run("--exclude chat.pgm")
    expect outcome.rows() == without_chat and outcome.ended == CommandResult { stderr: two_of_two }
  })
}

test "excluding any copy of a screenshot excludes them all" with scenarios {
  with_chat(command => {
    other = each("a.pgm", "zz.pgm")
    add_shot(other, chat)
    outcome = command.run("--exclude {each("chat.pgm", other)}")
    expect outcome.rows() == without_chat and outcome.ended == CommandResult { stderr: two_of_two }
  })
}

test "a picture that was saved again isn't excluded with its original" with scenarios {
  shots: Shots = [
    ("chat.pgm", chat),
    ("a_copy.pgm", chat),
    ("saved.pgm", "P2\n1 1\n255\n10\n"),
    ("snow.pgm", gray(197)),
  ]

  with_pictures([[10, 200]], shots, command => {
    expect command.run("--exclude chat.pgm").rows()
      == ["0,0,1,1,saved.pgm,0,0,1,0", "1,0,1,1,snow.pgm,0,0,1,1728"]
  })
}

test "favorites and pins keep their pictures when others are excluded" with scenarios {
  shots: Shots = [
    ("a_chat.pgm", gray(90)),
    ("boss.pgm", gray(80)),
    ("cave.pgm", gray(48)),
    ("dusk.pgm", gray(70)),
    ("fog.pgm", gray(88)),
    ("menu.pgm", gray(91)),
  ]

  with_pictures([[65, 70, 90]], shots, command => {
    options = "-f cave.pgm --pin 0,0,1,boss.pgm --exclude 'a_*' --exclude menu.pgm"
    expect command.run(options).mosaic?.utf8() == "P6\n3 1\n255\nPPP000XXX"
  })
}

test "a favorite or a pin that's excluded under any name stops the run" with scenarios {
  with_chat(command => {
    for name in ["a.pgm", "zz.pgm"] { add_shot(name, chat) }
    options =
      "{each("-f ", "--pin 0,0,1,")}chat.pgm --exclude {each("a.pgm", "chat.pgm", "zz.pgm")}"
    expect command.run(options)
      == refusal(2, "the favorite chat.pgm can't appear, since it or a copy of it is excluded")
  })
}

test "the run stops if every screenshot is excluded" with scenarios {
  with_chat(command => {
    reason = "the screenshots are all excluded"
    expect command.run("--exclude '*'") == refusal(2, reason)
    expect command.run("--exclude '*' -f cave.pgm") == refusal(2, reason)

    // What's left is a copy, and then a file that's no picture too.
    add_shot("zz.pgm", chat)
    expect command.run("--exclude 'c*' --exclude 's*'") == refusal(2, reason)
    add_shot("broken.pgm", broken)
    expect command.run("--exclude 'c*' --exclude 's*'") == refusal(2, reason, skipped_broken)
  })
}

test "too few screenshots may be left to fill the tiles" with scenarios {
  shots: Shots = [("cave.pgm", gray(30)), ("chat.pgm", chat), ("snow.pgm", gray(200))]
  with_pictures([[10, 60, 200]], shots, command => {
    expect command.run("--max-uses 1 --exclude chat.pgm")
      == refusal(1, "too few screenshots for 3 tiles: raise --max-uses to 2, or use larger tiles")
  })
}

// Patterns

test "a pattern matches a whole name, in its own case" with scenarios {
  shots: Shots = [
    ("load.pgm", gray(10)),
    ("load_12.pgm", gray(60)),
    ("a_menu_2.pgm", gray(200)),
    ("reload.pgm", gray(14)),
    ("Load3.pgm", gray(65)),
    ("snow.pgm", gray(190)),
  ]

  with_pictures([[10, 60, 200]], shots, command => {
    expect command.run("--exclude 'load*.pgm' --exclude '*menu*'").rows() == [
      "0,0,1,1,reload.pgm,0,0,1,3072",
      "1,0,1,1,Load3.pgm,0,0,1,4800",
      "2,0,1,1,snow.pgm,0,0,1,19200",
    ]
  })
}

test "only a star is special in a pattern" with scenarios {
  shots: Shots = [
    ("shot[1]?.pgm", gray(10)),
    ("shot1a.pgm", gray(12)),
    ("shot[1]a.pgm", gray(63)),
    ("map.pgm.old.pgm", gray(200)),
    ("map.pgm.pnm", gray(196)),
  ]

  with_pictures([[10, 60, 200]], shots, command => {
    expect command.run("--exclude 'shot[1]?.pgm' --exclude 'map*.pgm'").rows() == [
      "0,0,1,1,shot1a.pgm,0,0,1,768",
      "1,0,1,1,shot[1]a.pgm,0,0,1,1728",
      "2,0,1,1,map.pgm.pnm,0,0,1,3072",
    ]
  })
}

test "patterns that match no screenshot are quoted before any is read" with scenarios {
  with_chat(command => {
    add_shot("broken.pgm", broken)
    for name in ["menu.pgm", "notes.txt", ".hidden.pgm"] { add_shot(name, gray(20)) }
    expect command.run("--exclude 'chat*' --exclude menu")
      == refusal(2, `no screenshot in shots matches --exclude "menu"`)
    expect command.run("--exclude notes.txt --exclude '*' --exclude '.h*' --exclude ''")
      == refusal(2, `no screenshot in shots matches --exclude "notes.txt" or ".h*" or ""`)
  })
}

// Excluded files that can't be read

test "an excluded file that's damaged is a match, and gets no warning" with scenarios {
  shots: Shots = [
    ("cave.pgm", gray(30)),
    ("load1.pgm", gray(10)),
    ("snow.pgm", gray(199)),
    ("torn.pgm", "P2 2 2 255 1\n"),
  ]

  with_pictures([[10, 200]], shots, command => {
    outcome = command.run("--exclude 'load*' --exclude load1.pgm --exclude torn.pgm")
    expect outcome.rows() == ["0,0,1,1,cave.pgm,0,0,1,76800", "1,0,1,1,snow.pgm,0,0,1,192"]
    expect outcome.ended == CommandResult { stderr: two_of_two }
  })
}

test "an excluded file that's no picture stops nothing" with scenarios {
  with_pictures([[10, 200]], [("cave.pgm", gray(30)), ("snow.pgm", gray(198))], command => {
    add_shot("chat1.pgm", "P2 2 2 255 10\n")
    add_shot("chat2.pgm/note.txt", "hello\n")
    outcome = command.run("--exclude 'chat*'")
    expect outcome.rows() == ["0,0,1,1,cave.pgm,0,0,1,76800", "1,0,1,1,snow.pgm,0,0,1,768"]
    expect outcome.ended == CommandResult { stderr: two_of_two }
  })
}

test "excluded files that may not be read stop the run, and each is named" with scenarios {
  with_two_cells([("copy.pgm", cave), ("snow.pgm", snow)], command => {
    for name in ["chat.pgm", "menu.pgm", "other.pgm"] {
      add_shot(name, cave)
      file_details.chmod("shots/{name}", 0)
    }

    denied = "chat.pgm: access is denied; menu.pgm: access is denied"
    expect command.run("--exclude chat.pgm --exclude 'm*'") == refusal(
      2,
      "can't tell which files are copies of these excluded ones: {denied}",
      "mosaic: skipped other.pgm: access is denied\n",
    )
  })
}

// More than a run on three screenshots makes.
const most_calls = 250

test "whichever calls to the disk fail, an excluded picture doesn't appear" with scenarios {
  with_pictures([[10]], [("chat.pgm", chat), ("copy.pgm", chat), ("snow.pgm", snow)], command => {
    (passing, failing) = (each(0..=most_calls), each(1, 2))
    scenarios.main_host()
      .edit_disk(disk => { disk.failing_calls = [passing] + List.filled(failing - 1, 0) })

    Outcome { ended, mosaic, .. } = command.run("--exclude chat.pgm")
    scenarios.main_host().edit_disk(disk => {
      if passing == most_calls { expect disk.failing_calls.size == failing }
      disk.failing_calls = []
    })

    if ended.exit_code == 0 or passing == most_calls or mosaic is not none {
      expect mosaic == concat(["P6\n1 1\n255\n", [255, 255, 255]])
    }
  })
}
