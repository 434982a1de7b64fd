// These tests run the real main on a simulated machine.
import file_details
import io
import system
import server/scenarios { CommandResult, read_file, read_file_bytes, run_command, write_file }

// The target is 4 by 2. Its left half is dark, and its right half is a checkerboard.
fn with_pictures(scene: fn()) {
  files: List<(Str, [u8])> = [
    ("target.pgm", "P2 4 2 255  10 10 0 250  10 10 250 0"),
    ("shots/cave.pgm", "P2 1 1 255 9"),
    ("shots/night.PPM", "P3 1 1 255 0 0 1"),
    ("shots/snow.pnm", "P2 1 1 255 255"),
    ("shots/war.ppm", "P3 1 1 255 255 0 0"),
    ("shots/notes.txt", "no picture"),
    ("shots/._cave.pgm", "no picture"),
  ]

  scenarios.run(main, autostart: false, files: files, scene)
}

fn mosaic(options: Str, outputs: Str = "-o out.ppm -k key.csv") -> CommandResult {
  run_command("target.pgm shots {outputs} --width 4 --height 2 --tile 2 {options}")
}

fn failure(exit_code: u8, message: Str) -> CommandResult {
  CommandResult { exit_code, stderr: "mosaic: {message}\n" }
}

test "it saves a mosaic and its key" with scenarios {
  with_pictures(() => {
    expect mosaic("--distance 1")
      == CommandResult { stderr: "tiles: 5, screenshots used: 3 of 4, swaps: 0\n" }
    expect read_file("key.csv") == """
      x,y,width,height,screenshot,crop_x,crop_y,crop_size,score
      0,0,2,2,cave.pgm,0,0,1,192
      2,0,1,1,night.PPM,0,0,1,64
      3,0,1,1,snow.pnm,0,0,1,4800
      2,1,1,1,snow.pnm,0,0,1,4800
      3,1,1,1,night.PPM,0,0,1,64

      """
    top: List<u8> = [9, 9, 9, 9, 9, 9, 0, 0, 1, 255, 255, 255]
    bottom: List<u8> = [9, 9, 9, 9, 9, 9, 255, 255, 255, 0, 0, 1]
    expect read_file_bytes("out.ppm") == concat(["P6\n4 2\n255\n", top, bottom])
  })
}

test "the key has a file's own name, even if that isn't UTF-8" with scenarios {
  with_pictures(() => {
    latin1 = concat(["caf", [0xe9], ".pgm"])
    write_file("shots/{system.decode_file_name(latin1)}", "P2 1 1 255 10")
    expect mosaic("--distance 1").exit_code == 0
    expect read_file_bytes("key.csv") is some(key) and key.contains(concat([",", latin1, ","]))
  })
}

test "limits that can't be met are reported, and nothing is saved" with scenarios {
  with_pictures(() => {
    expect mosaic("--max-uses 1")
      == failure(1, "too few screenshots for 5 tiles: raise --max-uses to 2, or use larger tiles")
    expect mosaic("--distance 2")
      == failure(1, "found no way to keep repeats apart: lower --distance, or raise --max-uses")
    expect read_file("out.ppm") is none and read_file("key.csv") is none
  })
}

test "bad input is named" with scenarios {
  with_pictures(() => {
    expect run_command("x shots -o a -k b") == failure(2, "x: no such file or folder")
    expect run_command("target.pgm x -o a -k b") == failure(2, "x: no such file or folder")
    write_file("empty/notes.txt", "")
    expect run_command("target.pgm empty -o a -k b") == failure(2, "empty has no PPM or PGM files")
    expect mosaic("--max-uses 0").exit_code == 2
    write_file("target.pgm", "P6 2 2 255\nabc")
    expect mosaic("") == failure(2, "target.pgm: it ends before its last pixel")
  })
}

// Runs the command on this target and these screenshots. Returns the key's rows too.
fn key_rows(target: Str, shots: [(Str, Str)], options: Str) -> (CommandResult, List<Text>) {
  write_file("t.pgm", target)
  for (name, contents) in shots { write_file("s/{name}", contents) }
  ended = run_command("t.pgm s -o w.ppm -k k.csv {options}")
  key = read_file("k.csv") else {
    expect read_file_bytes("w.ppm") is none
    return (ended, [])
  }

  (ended, key.lines()[1..].map(row => "{row}"))
}

fn two_tiles(shots: [(Str, Str)], options: Str = "") -> (CommandResult, List<Text>) {
  key_rows("P2 2 1 255 10 40\n", shots, "--width 2 --height 1 {options}")
}

const cave = "P2 1 1 255 10\n"
const snow = "P2 1 1 255 255\n"

test "a copy has no uses of its own, and counts in no total" with scenarios {
  with_pictures(() => {
    (ended, rows) =
      two_tiles([("cave.pgm", cave), ("latest.pgm", cave), ("snow.pgm", snow)], "--max-uses 1")
    expect rows == ["0,0,1,1,cave.pgm,0,0,1,0", "1,0,1,1,snow.pgm,0,0,1,8875200"]
    expect ended == CommandResult { stderr: "tiles: 2, screenshots used: 2 of 2, swaps: 0\n" }
  })
}

test "a copy doesn't sit beside its original" with scenarios {
  with_pictures(() => {
    expect two_tiles([("cave.pgm", cave), ("latest.pgm", cave)]).0
      == failure(1, "found no way to keep repeats apart: lower --distance, or raise --max-uses")
  })
}

test "copies that are favorites count as one, under the first of their names" with scenarios {
  with_pictures(() => {
    shots: List<(Str, Str)> = [
      ("cave.pgm", cave),
      ("latest.pgm", cave),
      ("zz.pgm", cave),
      ("snow.pgm", snow),
    ]
    (ended, rows) = two_tiles(shots, "-f zz.pgm -f latest.pgm -f snow.pgm")
    expect ended.exit_code == 0
    expect rows == ["0,0,1,1,latest.pgm,0,0,1,0", "1,0,1,1,snow.pgm,0,0,1,8875200"]
  })
}

test "files that differ only where no crop looks stay separate" with scenarios {
  with_pictures(() => {
    shots: List<(Str, Str)> = [
      ("a.pgm", "P2 7 1 255 10 10 10 10 10 10 10\n"),
      ("b.pgm", "P2 7 1 255 10 99 10 10 10 10 10\n"),
      ("snow.pgm", snow),
    ]

    (ended, rows) = two_tiles(shots, "--max-uses 1")
    expect ended.exit_code == 0
    expect rows == ["0,0,1,1,a.pgm,3,0,1,0", "1,0,1,1,b.pgm,3,0,1,172800"]
  })
}

const broken = "P2 2 2 255 40 40 40\n"
const skipped_broken = "mosaic: skipped broken.pgm: it ends before its last pixel\n"
const skipped_empty = "mosaic: skipped empty.ppm: it isn't a PPM or PGM picture\n"

test "what can't be read as a picture is skipped, and counts in no total" with scenarios {
  with_pictures(() => {
    (ended, rows) = two_tiles([
      ("broken.pgm", broken),
      ("cave.pgm", cave),
      ("empty.ppm", ""),
      ("old.ppm/note.txt", "hi\n"),
      ("snow.pgm", snow),
    ])

    expect rows == ["0,0,1,1,cave.pgm,0,0,1,0", "1,0,1,1,snow.pgm,0,0,1,8875200"]
    skipped = "{skipped_broken}{skipped_empty}mosaic: skipped old.ppm: it's a folder\n"
    expect ended
      == CommandResult { stderr: "{skipped}tiles: 2, screenshots used: 2 of 2, swaps: 0\n" }
  })
}

test "a favorite that's skipped stops the run" with scenarios {
  with_pictures(() => {
    (ended, _) =
      two_tiles([("broken.pgm", broken), ("cave.pgm", cave), ("snow.pgm", snow)], "-f broken.pgm")
    reason = "mosaic: the favorite broken.pgm can't be read as a picture\n"
    expect ended == CommandResult { exit_code: 2, stderr: "{skipped_broken}{reason}" }
    expect read_file("w.ppm") is none and read_file("k.csv") is none
  })
}

test "the run stops if every file is skipped" with scenarios {
  with_pictures(() => {
    (ended, _) = two_tiles([("broken.pgm", broken), ("empty.ppm", "")])
    reason = "mosaic: s has no screenshots that can be read\n"
    expect ended
      == CommandResult { exit_code: 2, stderr: "{skipped_broken}{skipped_empty}{reason}" }
    expect read_file("w.ppm") is none and read_file("k.csv") is none
  })
}

const dusk = "P2 1 1 255 20\n"

// Runs the command on a row of grays, with a screenshot of one gray for each name.
fn gray_row(target: [Int], shots: [(Str, Int)], options: Str) -> (CommandResult, List<Text>) {
  for (name, gray) in shots { write_file("s/{name}", "P2 1 1 255 {gray}\n") }
  grays = target.map(gray => "{gray}").join(" ")
  key_rows("P2 {target.size} 1 255 {grays}\n", [], "--width {target.size} --height 1 {options}")
}

fn beside_chat(options: Str) -> (CommandResult, List<Text>) {
  gray_row([10, 200], [("cave.pgm", 30), ("chat.pgm", 10), ("snow.pgm", 200)], options)
}

const two_of_two = "tiles: 2, screenshots used: 2 of 2, swaps: 0\n"
const without_chat: List<Text> = ["0,0,1,1,cave.pgm,0,0,1,76800", "1,0,1,1,snow.pgm,0,0,1,0"]

test "with many uses each, the screenshots go where they gain the most" with scenarios {
  with_pictures(() => {
    shots: List<(Str, Int)> = [("dark.pgm", 60), ("light.pgm", 200)]
    (_, rows) =
      gray_row([90, 95, 80, 85, 70, 10, 20, 30, 5, 15], shots, "--max-uses 5 --distance 0")
    expect rows == [
      "0,0,1,1,light.pgm,0,0,1,2323200",
      "1,0,1,1,light.pgm,0,0,1,2116800",
      "2,0,1,1,light.pgm,0,0,1,2764800",
      "3,0,1,1,light.pgm,0,0,1,2539200",
      "4,0,1,1,light.pgm,0,0,1,3244800",
      "5,0,1,1,dark.pgm,0,0,1,480000",
      "6,0,1,1,dark.pgm,0,0,1,307200",
      "7,0,1,1,dark.pgm,0,0,1,172800",
      "8,0,1,1,dark.pgm,0,0,1,580800",
      "9,0,1,1,dark.pgm,0,0,1,388800",
    ]
  })
}

test "an excluded screenshot gets no tile, and counts in no total" with scenarios {
  with_pictures(() => {
    expect beside_chat("--exclude chat.pgm") == (CommandResult { stderr: two_of_two }, without_chat)
  })
}

test "excluding any copy of a screenshot excludes them all" with scenarios {
  with_pictures(() => {
    other = each("a.pgm", "zz.pgm")
    write_file("s/{other}", "P2 1 1 255 10\n")
    expect beside_chat("--exclude {each("chat.pgm", other)}")
      == (CommandResult { stderr: two_of_two }, without_chat)
  })
}

test "a pattern matches a whole name, in its own case" with scenarios {
  with_pictures(() => {
    shots: List<(Str, Int)> = [
      ("load.pgm", 10),
      ("load_12.pgm", 60),
      ("a_menu_2.pgm", 200),
      ("reload.pgm", 14),
      ("Load3.pgm", 65),
      ("snow.pgm", 190),
    ]

    expect gray_row([10, 60, 200], shots, "--exclude 'load*.pgm' --exclude '*menu*'").1 == [
      "0,0,1,1,reload.pgm,0,0,1,3072",
      "1,0,1,1,Load3.pgm,0,0,1,4800",
      "2,0,1,1,snow.pgm,0,0,1,19200",
    ]
  })
}

test "only a star is special in a pattern" with scenarios {
  with_pictures(() => {
    shots: List<(Str, Int)> = [
      ("shot[1]?.pgm", 10),
      ("shot1a.pgm", 12),
      ("shot[1]a.pgm", 63),
      ("map.pgm.old.pgm", 200),
      ("map.pgm.pnm", 196),
    ]

    expect gray_row([10, 60, 200], shots, "--exclude 'shot[1]?.pgm' --exclude 'map*.pgm'").1 == [
      "0,0,1,1,shot1a.pgm,0,0,1,768",
      "1,0,1,1,shot[1]a.pgm,0,0,1,1728",
      "2,0,1,1,map.pgm.pnm,0,0,1,3072",
    ]
  })
}

test "an excluded file that can't be read is a match, and gets no warning" with scenarios {
  with_pictures(() => {
    write_file("s/torn.pgm", "P2 2 2 255 1\n")
    (ended, rows) = gray_row(
      [10, 200],
      [("cave.pgm", 30), ("load1.pgm", 10), ("snow.pgm", 199)],
      "--exclude 'load*' --exclude load1.pgm --exclude torn.pgm",
    )

    expect rows == ["0,0,1,1,cave.pgm,0,0,1,76800", "1,0,1,1,snow.pgm,0,0,1,192"]
    expect ended == CommandResult { stderr: two_of_two }
  })
}

test "excluded files that may not be read stop the run, and each is named" with scenarios {
  with_pictures(() => {
    for name in ["chat.pgm", "copy.pgm", "menu.pgm", "other.pgm"] { write_file("s/{name}", cave) }
    for name in ["chat.pgm", "menu.pgm", "other.pgm"] { file_details.chmod("s/{name}", 0) }
    stderr = """
      mosaic: skipped other.pgm: access is denied
      mosaic: can't tell which files are copies of these excluded ones: chat.pgm: access is denied; menu.pgm: access is denied

      """
    expect two_tiles([("snow.pgm", snow)], "--exclude chat.pgm --exclude 'm*'")
      == (CommandResult { exit_code: 2, stderr }, [])
  })
}

// More than a run on three screenshots makes.
const most_calls = 250

test "whichever calls to the disk fail, an excluded picture doesn't appear" with scenarios {
  with_pictures(() => {
    write_file("t.pgm", cave)
    for name in ["chat.pgm", "copy.pgm"] { write_file("s/{name}", cave) }
    write_file("s/snow.pgm", snow)
    (passing, failing) = (each(0..=most_calls), each(1, 2))
    scenarios.main_host()
      .edit_disk(disk => { disk.failing_calls = [passing] + List.filled(failing - 1, 0) })

    ended = run_command("t.pgm s -o w.ppm -k k.csv --width 1 --height 1 --exclude chat.pgm")
    scenarios.main_host().edit_disk(disk => {
      if passing == most_calls { expect disk.failing_calls.size == failing }
      disk.failing_calls = []
    })

    if ended.exit_code == 0 or passing == most_calls or read_file_bytes("w.ppm") is not none {
      expect read_file_bytes("w.ppm") == concat(["P6\n1 1\n255\n", [255, 255, 255]])
    }
  })
}

test "an excluded file that's no picture stops nothing" with scenarios {
  with_pictures(() => {
    write_file("s/chat1.pgm", "P2 2 2 255 10\n")
    write_file("s/chat2.pgm/note.txt", "hello\n")
    expect gray_row([10, 200], [("cave.pgm", 30), ("snow.pgm", 198)], "--exclude 'chat*'")
      == (
        CommandResult { stderr: two_of_two },
        ["0,0,1,1,cave.pgm,0,0,1,76800", "1,0,1,1,snow.pgm,0,0,1,768"],
      )
  })
}

test "a picture that was saved again isn't excluded with its original" with scenarios {
  with_pictures(() => {
    write_file("s/saved.pgm", "P2\n1 1\n255\n10\n")
    shots: List<(Str, Int)> = [("chat.pgm", 10), ("a_copy.pgm", 10), ("snow.pgm", 197)]
    expect gray_row([10, 200], shots, "--exclude chat.pgm").1
      == ["0,0,1,1,saved.pgm,0,0,1,0", "1,0,1,1,snow.pgm,0,0,1,1728"]
  })
}

test "favorites and pins keep their pictures when others are excluded" with scenarios {
  with_pictures(() => {
    shots: List<(Str, Int)> = [
      ("a_chat.pgm", 90),
      ("boss.pgm", 80),
      ("cave.pgm", 48),
      ("dusk.pgm", 70),
      ("fog.pgm", 88),
      ("menu.pgm", 91),
    ]

    options = "-f cave.pgm --pin 0,0,1,boss.pgm --exclude 'a_*' --exclude menu.pgm"
    _ = gray_row([65, 70, 90], shots, options)
    expect read_file("w.ppm") == "P6\n3 1\n255\nPPP000XXX"
  })
}

test "patterns that match no screenshot are quoted before any is read" with scenarios {
  with_pictures(() => {
    write_file("s/broken.pgm", broken)
    for name in ["menu.pgm", "notes.txt", ".hidden.pgm"] { write_file("s/{name}", dusk) }
    expect beside_chat("--exclude 'chat*' --exclude menu")
      == (failure(2, `no screenshot in s matches --exclude "menu"`), [])
    expect beside_chat("--exclude notes.txt --exclude '*' --exclude '.h*' --exclude ''")
      == (failure(2, `no screenshot in s matches --exclude "notes.txt" or ".h*" or ""`), [])
  })
}

test "the run stops if every screenshot is excluded" with scenarios {
  with_pictures(() => {
    refused = failure(2, "the screenshots are all excluded")
    expect beside_chat("--exclude '*'") == (refused, [])
    expect beside_chat("--exclude '*' -f cave.pgm") == (refused, [])

    // What's left is a copy, and then a file that's no picture too.
    write_file("s/zz.pgm", "P2 1 1 255 10\n")
    expect beside_chat("--exclude 'c*' --exclude 's*'") == (refused, [])
    write_file("s/broken.pgm", broken)
    expect beside_chat("--exclude 'c*' --exclude 's*'")
      == (CommandResult { ..refused, stderr: skipped_broken + refused.stderr }, [])
  })
}

test "too few screenshots may be left to fill the tiles" with scenarios {
  with_pictures(() => {
    shots: List<(Str, Int)> = [("cave.pgm", 30), ("chat.pgm", 10), ("snow.pgm", 200)]
    too_few = "too few screenshots for 3 tiles: raise --max-uses to 2, or use larger tiles"
    expect gray_row([10, 60, 200], shots, "--max-uses 1 --exclude chat.pgm")
      == (failure(1, too_few), [])
  })
}

test "a favorite or a pin that's excluded under any name stops the run" with scenarios {
  with_pictures(() => {
    for name in ["a.pgm", "zz.pgm"] { write_file("s/{name}", "P2 1 1 255 10\n") }
    options =
      "{each("-f ", "--pin 0,0,1,")}chat.pgm --exclude {each("a.pgm", "chat.pgm", "zz.pgm")}"
    reason = "the favorite chat.pgm can't appear, since it or a copy of it is excluded"
    expect beside_chat(options) == (failure(2, reason), [])
  })
}

// The dark ones have the same pixels, so they tie in every cell, but no two have the same bytes.
table Shot    | contents: Str {
  dark        | "P6 1 1 255\n!!!a"
  dark_ending | "P6 1 1 255\n!!!b"
  dark_header | "P6 1 1 255 !!!a"
  dark_text   | "P2 1 1 255 33"
  gray        | "P6 1 1 255\nzzz"
  white       | "P2 1 1 255 255"
}

table Junk         | may_be_picture: Bool | reason: Str {
  empty            | false                | "it isn't a PPM or PGM picture"
  png              | false                | "it isn't a PPM or PGM picture"
  cut_short        | false                | "it ends before its last pixel"
  bad_sample       | false                | "it has an invalid color value"
  forbidden        | true                 | "access is denied"
  forbidden_way    | true                 | "access is denied"
  folder           | false                | "it's a folder"
  forbidden_folder | false                | "access is denied"
  pipe             | false                | "it's a pipe, a socket or a device that can't be used here"
  forbidden_pipe   | false                | "access is denied"
  dangling_link    | false                | "no such file or folder"
  link_below_file  | false                | "it isn't a folder"
  looping_link     | false                | "the path or the operation is invalid"
}

fn add_link(name: Str, to: Str) {
  file_details.make_symlink_below(io.Folder.open_to_edit("messy"), name, to)
}

fn add_junk(name: Str, junk: Junk) {
  path: Path = "messy/{name}"
  match junk {
    :empty => io.save(path, "")
    :png => io.save(path, "\u{89}PNG")
    :cut_short => io.save(path, "P6 1 1 255\n!!")
    :bad_sample => io.save(path, "P2 1 1 15 33")
    :forbidden => {
      io.save(path, "P2 1 1 255 0")
      file_details.chmod(path, 0)
    }
    :forbidden_way => {
      io.make_folders("messy/.{name}")
      io.save("messy/.{name}/a.pgm", "P2 1 1 255 0")
      add_link(name, ".{name}/a.pgm")
      file_details.chmod("messy/.{name}", 0)
    }
    :folder => io.make_folders(path)
    :forbidden_folder => file_details.make_folder(path, 0)
    :pipe => file_details.make_pipe(path, 0o600)
    :forbidden_pipe => file_details.make_pipe(path, 0)
    :dangling_link => file_details.make_symlink("missing.ppm", path)
    :link_below_file => {
      io.save("messy/.{name}", "")
      add_link(name, ".{name}/a.pgm")
    }
    :looping_link => add_link(name, name)
  }
}

type Way = copied | hard_link | link
data Entry { shot: Shot, way: Way, is_favorite: Bool, junk_before: Junk? }
type Entries = List<Entry> where 1 <= it.size <= 20
type FewUses = Int where 1 <= it <= 5

fn add_entry(name: Str, entry: Entry) {
  hidden = ".{entry.shot.name}"
  if not io.exists("messy/{hidden}") { io.save("messy/{hidden}", entry.shot.contents) }
  match entry.way {
    :copied => io.save("messy/{name}", entry.shot.contents)
    :hard_link => file_details.make_hard_link("messy/{hidden}", "messy/{name}")
    :link => add_link(name, hidden)
  }
}

// All that a user gets from a run on this folder.
fn outcome(folder: Str, options: Str) -> (CommandResult, Text?, List<u8>?) {
  outputs = "-o {folder}.ppm -k {folder}.csv"
  ended = run_command("target.pgm {folder} {outputs} --width 4 --height 2 --tile 2 {options}")
  (ended, read_file("{folder}.csv"), read_file_bytes("{folder}.ppm"))
}

test "a folder gives what it would without its extra copies and bad files" (
  entries: Entries,
  max_uses: FewUses,
  are_apart: Bool,
  are_large: Bool,
) with scenarios {
  with_pictures(() => {
    io.make_folders("messy")
    io.make_folders("tidy")
    limits =
      "--max-uses {max_uses} --distance {Int(are_apart)} --favorite-size {1 + Int(are_large)}"
    var messy_options = copy limits, tidy_options = copy limits, skipped = ""
    for number, entry in entries {
      if entry.junk_before is some(junk) {
        add_junk("{10 + number}-junk.ppm", junk)
        skipped.add("mosaic: skipped {10 + number}-junk.ppm: {junk.reason}\n")
      }

      name = "{10 + number}.ppm"
      add_entry(name, entry)
      if entry.is_favorite { messy_options = "-f {name} {messy_options}" }

      first_favorite = entries.find_where(other => other.shot == entry.shot and other.is_favorite)
      if number == (first_favorite else entries.find_where(other => other.shot == entry.shot)) {
        write_file("tidy/{name}", entry.shot.contents)
        if entry.is_favorite { tidy_options.add(" -f {name}") }
      }
    }

    (ended, key, picture) = outcome("messy", messy_options)
    (tidy, tidy_key, tidy_picture) = outcome("tidy", tidy_options)
    expect ended == CommandResult { ..tidy, stderr: skipped + tidy.stderr }
    expect key == tidy_key and picture == tidy_picture
    expect ended.exit_code <= 1

    // Merging too much would change both folders alike.
    shot_count = Set.of(entries.map(entry => entry.shot)).size
    if ended.exit_code == 0 { expect ended.stderr.contains(" of {shot_count},") }
  })
}

// Each pick is the place of an entry to exclude, and of any junk before it.
type Picks = List<Size> where 1 <= it.size <= 3

test "a folder gives what it would without the screenshots that are excluded" (
  entries: Entries,
  picks: Picks,
  max_uses: FewUses,
  are_apart: Bool,
) with scenarios {
  with_pictures(() => {
    io.make_folders("messy")
    io.make_folders("tidy")
    picked = picks.map(pick => pick % entries.size)
    unwanted = picked.map(number => entries[number].shot)
    var options = "--max-uses {max_uses} --distance {Int(are_apart)}", skipped = ""
    var unread = List<Text>()
    for number, entry in entries {
      if entry.junk_before is some(junk) {
        add_junk("{10 + number}-junk.ppm", junk)
        if not picked.has(number) {
          skipped.add("mosaic: skipped {10 + number}-junk.ppm: {junk.reason}\n")
        } else if junk.may_be_picture {
          unread.push("{10 + number}-junk.ppm: {junk.reason}")
        }
      }

      name = "{10 + number}.ppm"
      add_entry(name, entry)
      if unwanted.has(entry.shot) { continue }
      write_file("tidy/{name}", entry.shot.contents)
      if entry.is_favorite { options.add(" -f {name}") }
    }

    patterns = picked.map(number => "--exclude '{10 + number}*'").join(" ")
    (ended, key, picture) = outcome("messy", "{options} {patterns}")
    are_all_matched = Set.of(picked).size == entries.size
    (tidy, tidy_key, tidy_picture) = if not unread.is_empty() and not are_all_matched {
      message = "can't tell which files are copies of these excluded ones: {unread.join("; ")}"
      (failure(2, message), none, none)
    } else if entries.all(entry => unwanted.has(entry.shot)) {
      (failure(2, "the screenshots are all excluded"), none, none)
    } else {
      outcome("tidy", options)
    }

    expect ended == CommandResult { ..tidy, stderr: skipped + tidy.stderr }
    expect key == tidy_key and picture == tidy_picture
  })
}

test "of a screenshot's names, the key has the one with the first bytes" with scenarios {
  with_pictures(() => {
    latin1 = concat([[0xe9], ".pgm"])
    for name in [system.decode_file_name(latin1), "한.pgm"] { write_file("s/{name}", cave) }
    write_file("t.pgm", cave)
    expect run_command("t.pgm s -o w.ppm -k k.csv --width 1 --height 1").exit_code == 0
    expect read_file_bytes("k.csv") is some(key) and key.contains(concat([",", latin1, ","]))
  })
}

test "names that are UTF-8 sort by their bytes too" with scenarios {
  with_pictures(() => {
    shots: List<(Str, Int)> = [
      ("é.pgm", 11),
      ("z.pgm", 11),
      ("😀.pgm", 102),
      ("～.pgm", 102),
      ("한.pgm", 203),
      ("ü.pgm", 203),
    ]
    expect gray_row([10, 100, 200], shots, "").1
      == ["0,0,1,1,z.pgm,0,0,1,192", "1,0,1,1,～.pgm,0,0,1,768", "2,0,1,1,ü.pgm,0,0,1,1728"]
  })
}
