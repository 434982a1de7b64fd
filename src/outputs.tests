// Where the outputs may go, and what's left if one can't be saved. The simulated machine has no
// descriptors or pipes, so test/outputs.py has those.
import server/scenarios { read_file, write_file }
import ./command { Command, failure, gray, refusal, with_checkerboard, with_pictures }

const overwrites_target = "an output would overwrite the target"
const among_screenshots = "the outputs can't go in the screenshots' folder"
const same_file = "--out and --key are the same file"

test "an output can't replace an input or the other output" with scenarios {
  with_checkerboard(command => {
    (out, key, message) = each(
      ("./target.pgm", "b", overwrites_target),
      ("a", "target.pgm", overwrites_target),
      ("shots/war.ppm", "b", among_screenshots),
      ("a", "shots/new", among_screenshots),
      ("a", "./a", same_file),
    )

    expect Command { ..command, out, key }.run().ended == failure(2, message)
  })
}

test "nor can it on a disk that ignores case" with scenarios {
  with_checkerboard(command => {
    scenarios.main_host().edit_disk(disk => { disk.ignores_case = true })
    (out, key, options, message) = each(
      ("TARGET.pgm", "b", "", overwrites_target),
      ("SHOTS/war.ppm", "b", "", among_screenshots),
      ("a", "A", "--distance 0", same_file),
    )

    expect Command { ..command, out, key }.run(options).ended == failure(2, message)
  })
}

test "a new mosaic can't go among the screenshots" with scenarios {
  with_pictures([[60, 40]], [("a.pgm", gray(50)), ("b.pgm", gray(80))], command => {
    expect Command { ..command, out: "shots/wall.ppm" }.run() == refusal(2, among_screenshots)
  })
}

test "if one output's path is wrong, the other isn't saved" with scenarios {
  with_checkerboard(command => {
    expect Command { ..command, out: "no/a" }.run("--distance 0")
      == refusal(3, "no/a: no such file or folder")
    expect Command { ..command, key: "no/b" }.run("--distance 0")
      == refusal(3, "no/b: no such file or folder")
    onto_folder = Command { ..command, key: "." }.run("--distance 0")
    expect onto_folder.ended.exit_code == 3 and onto_folder.mosaic is none
  })
}

// Puts an old mosaic and an old key on a disk that then has this much room.
fn fill_disk(free_bytes: Int) {
  for path in ["out.ppm", "key.csv"] { write_file(path, "old") }
  scenarios.main_host().edit_disk(disk => { disk.free_bytes = free_bytes })
}

fn are_both_old() -> Bool {
  read_file("out.ppm") == "old" and read_file("key.csv") == "old"
}

test "a disk with room for the key but not the mosaic leaves both as they were" with scenarios {
  with_checkerboard(_ => {
    fill_disk(1000)
    expect Command { width: 40, height: 20 }.run("--splits 0").ended
      == failure(3, "out.ppm: the disk is full")
    expect are_both_old()
  })
}

test "wherever the disk fills up, the key is that of the mosaic beside it" with scenarios {
  with_checkerboard(_ => {
    (width, height) = each((4, 2), (40, 20), (300, 150))
    command = Command { width, height }
    with_room = command.run("--splits 0")
    expect with_room.ended.exit_code == 0
    (some(mosaic), some(key)) = (with_room.mosaic, with_room.key) else panic("both were saved")
    needed = mosaic.size + key.size
    room = each(0, 1, key.size, needed / 2, mosaic.size - 1, mosaic.size, needed - 1, needed)

    fill_disk(room)
    outcome = command.run("--splits 0")
    if outcome.ended.exit_code == 0 or room == needed {
      expect outcome == with_room
    } else {
      expect outcome.ended.exit_code == 3 and are_both_old()
    }
  })
}
