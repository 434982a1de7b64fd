// These tests run the real main on a simulated machine.
import file_details
import io
import system
import server/scenarios { CommandResult, read_file, read_file_bytes, run_command, write_file }

// The target is 4 by 2. Its left half is dark, and its right half is a checkerboard.
fn with_pictures(scene: fn()) {
  files: List<(Str, [u8])> = [
    ("target.pgm", "P2 4 2 255  10 10 0 250  10 10 250 0"),
    ("shots/cave.pgm", "P2 1 1 255 9"),
    ("shots/night.PPM", "P3 1 1 255 0 0 1"),
    ("shots/snow.pnm", "P2 1 1 255 255"),
    ("shots/war.ppm", "P3 1 1 255 255 0 0"),
    ("shots/notes.txt", "no picture"),
    ("shots/._cave.pgm", "no picture"),
  ]

  scenarios.run(main, autostart: false, files: files, scene)
}

fn mosaic(options: Str, outputs: Str = "-o out.ppm -k key.csv") -> CommandResult {
  run_command("target.pgm shots {outputs} --width 4 --height 2 --tile 2 {options}")
}

fn failure(exit_code: u8, message: Str) -> CommandResult {
  CommandResult { exit_code, stderr: "mosaic: {message}\n" }
}

test "it saves a mosaic and its key" with scenarios {
  with_pictures(() => {
    expect mosaic("--distance 1")
      == CommandResult { stderr: "tiles: 5, screenshots used: 3 of 4, swaps: 0\n" }
    expect read_file("key.csv") == """
      x,y,width,height,screenshot,crop_x,crop_y,crop_size,score
      0,0,2,2,cave.pgm,0,0,1,192
      2,0,1,1,night.PPM,0,0,1,64
      3,0,1,1,snow.pnm,0,0,1,4800
      2,1,1,1,snow.pnm,0,0,1,4800
      3,1,1,1,night.PPM,0,0,1,64

      """
    top: List<u8> = [9, 9, 9, 9, 9, 9, 0, 0, 1, 255, 255, 255]
    bottom: List<u8> = [9, 9, 9, 9, 9, 9, 255, 255, 255, 0, 0, 1]
    expect read_file_bytes("out.ppm") == concat(["P6\n4 2\n255\n", top, bottom])
  })
}

test "the key has a file's own name, even if that isn't UTF-8" with scenarios {
  with_pictures(() => {
    latin1 = concat(["caf", [0xe9], ".pgm"])
    write_file("shots/{system.decode_file_name(latin1)}", "P2 1 1 255 10")
    expect mosaic("--distance 1").exit_code == 0
    expect read_file_bytes("key.csv") is some(key) and key.contains(concat([",", latin1, ","]))
  })
}

test "limits that can't be met are reported, and nothing is saved" with scenarios {
  with_pictures(() => {
    expect mosaic("--max-uses 1")
      == failure(1, "too few screenshots for 5 tiles: raise --max-uses to 2, or use larger tiles")
    expect mosaic("--distance 2")
      == failure(1, "found no way to keep repeats apart: lower --distance, or raise --max-uses")
    expect read_file("out.ppm") is none and read_file("key.csv") is none
  })
}

test "bad input is named" with scenarios {
  with_pictures(() => {
    expect run_command("x shots -o a -k b") == failure(2, "x: no such file or folder")
    expect run_command("target.pgm x -o a -k b") == failure(2, "x: no such file or folder")
    write_file("empty/notes.txt", "")
    expect run_command("target.pgm empty -o a -k b") == failure(2, "empty has no PPM or PGM files")
    expect mosaic("--max-uses 0").exit_code == 2
    write_file("target.pgm", "P6 2 2 255\nabc")
    expect mosaic("") == failure(2, "target.pgm: it ends before its last pixel")
  })
}

// Runs the command on this target and these screenshots. Returns the key's rows too.
fn key_rows(target: Str, shots: [(Str, Str)], options: Str) -> (CommandResult, List<Text>) {
  write_file("t.pgm", target)
  for (name, contents) in shots { write_file("s/{name}", contents) }
  ended = run_command("t.pgm s -o w.ppm -k k.csv {options}")
  key = read_file("k.csv") else {
    expect read_file_bytes("w.ppm") is none
    return (ended, [])
  }

  (ended, key.lines()[1..].map(row => "{row}"))
}

// Runs the command on a row of grays, with a screenshot of one gray for each name.
fn gray_row(target: [Int], shots: [(Str, Int)], options: Str) -> (CommandResult, List<Text>) {
  for (name, gray) in shots { write_file("s/{name}", "P2 1 1 255 {gray}\n") }
  grays = target.map(gray => "{gray}").join(" ")
  key_rows("P2 {target.size} 1 255 {grays}\n", [], "--width {target.size} --height 1 {options}")
}

test "with many uses each, the screenshots go where they gain the most" with scenarios {
  with_pictures(() => {
    shots: List<(Str, Int)> = [("dark.pgm", 60), ("light.pgm", 200)]
    (_, rows) =
      gray_row([90, 95, 80, 85, 70, 10, 20, 30, 5, 15], shots, "--max-uses 5 --distance 0")
    expect rows == [
      "0,0,1,1,light.pgm,0,0,1,2323200",
      "1,0,1,1,light.pgm,0,0,1,2116800",
      "2,0,1,1,light.pgm,0,0,1,2764800",
      "3,0,1,1,light.pgm,0,0,1,2539200",
      "4,0,1,1,light.pgm,0,0,1,3244800",
      "5,0,1,1,dark.pgm,0,0,1,480000",
      "6,0,1,1,dark.pgm,0,0,1,307200",
      "7,0,1,1,dark.pgm,0,0,1,172800",
      "8,0,1,1,dark.pgm,0,0,1,580800",
      "9,0,1,1,dark.pgm,0,0,1,388800",
    ]
  })
}

// The dark ones have the same pixels, so they tie in every cell, but no two have the same bytes.
table Shot    | contents: Str {
  dark        | "P6 1 1 255\n!!!a"
  dark_ending | "P6 1 1 255\n!!!b"
  dark_header | "P6 1 1 255 !!!a"
  dark_text   | "P2 1 1 255 33"
  gray        | "P6 1 1 255\nzzz"
  white       | "P2 1 1 255 255"
}

table Junk         | may_be_picture: Bool | reason: Str {
  empty            | false                | "it isn't a PPM or PGM picture"
  png              | false                | "it isn't a PPM or PGM picture"
  cut_short        | false                | "it ends before its last pixel"
  bad_sample       | false                | "it has an invalid color value"
  forbidden        | true                 | "access is denied"
  forbidden_way    | true                 | "access is denied"
  folder           | false                | "it's a folder"
  forbidden_folder | false                | "access is denied"
  pipe             | false                | "it's a pipe, a socket or a device that can't be used here"
  forbidden_pipe   | false                | "access is denied"
  dangling_link    | false                | "no such file or folder"
  link_below_file  | false                | "it isn't a folder"
  looping_link     | false                | "the path or the operation is invalid"
}

fn add_link(name: Str, to: Str) {
  file_details.make_symlink_below(io.Folder.open_to_edit("messy"), name, to)
}

fn add_junk(name: Str, junk: Junk) {
  path: Path = "messy/{name}"
  match junk {
    :empty => io.save(path, "")
    :png => io.save(path, "\u{89}PNG")
    :cut_short => io.save(path, "P6 1 1 255\n!!")
    :bad_sample => io.save(path, "P2 1 1 15 33")
    :forbidden => {
      io.save(path, "P2 1 1 255 0")
      file_details.chmod(path, 0)
    }
    :forbidden_way => {
      io.make_folders("messy/.{name}")
      io.save("messy/.{name}/a.pgm", "P2 1 1 255 0")
      add_link(name, ".{name}/a.pgm")
      file_details.chmod("messy/.{name}", 0)
    }
    :folder => io.make_folders(path)
    :forbidden_folder => file_details.make_folder(path, 0)
    :pipe => file_details.make_pipe(path, 0o600)
    :forbidden_pipe => file_details.make_pipe(path, 0)
    :dangling_link => file_details.make_symlink("missing.ppm", path)
    :link_below_file => {
      io.save("messy/.{name}", "")
      add_link(name, ".{name}/a.pgm")
    }
    :looping_link => add_link(name, name)
  }
}

type Way = copied | hard_link | link
data Entry { shot: Shot, way: Way, is_favorite: Bool, junk_before: Junk? }
type Entries = List<Entry> where 1 <= it.size <= 20
type FewUses = Int where 1 <= it <= 5

fn add_entry(name: Str, entry: Entry) {
  hidden = ".{entry.shot.name}"
  if not io.exists("messy/{hidden}") { io.save("messy/{hidden}", entry.shot.contents) }
  match entry.way {
    :copied => io.save("messy/{name}", entry.shot.contents)
    :hard_link => file_details.make_hard_link("messy/{hidden}", "messy/{name}")
    :link => add_link(name, hidden)
  }
}

// All that a user gets from a run on this folder.
fn outcome(folder: Str, options: Str) -> (CommandResult, Text?, List<u8>?) {
  outputs = "-o {folder}.ppm -k {folder}.csv"
  ended = run_command("target.pgm {folder} {outputs} --width 4 --height 2 --tile 2 {options}")
  (ended, read_file("{folder}.csv"), read_file_bytes("{folder}.ppm"))
}

test "a folder gives what it would without its extra copies and bad files" (
  entries: Entries,
  max_uses: FewUses,
  are_apart: Bool,
  are_large: Bool,
) with scenarios {
  with_pictures(() => {
    io.make_folders("messy")
    io.make_folders("tidy")
    limits =
      "--max-uses {max_uses} --distance {Int(are_apart)} --favorite-size {1 + Int(are_large)}"
    var messy_options = copy limits, tidy_options = copy limits, skipped = ""
    for number, entry in entries {
      if entry.junk_before is some(junk) {
        add_junk("{10 + number}-junk.ppm", junk)
        skipped.add("mosaic: skipped {10 + number}-junk.ppm: {junk.reason}\n")
      }

      name = "{10 + number}.ppm"
      add_entry(name, entry)
      if entry.is_favorite { messy_options = "-f {name} {messy_options}" }

      first_favorite = entries.find_where(other => other.shot == entry.shot and other.is_favorite)
      if number == (first_favorite else entries.find_where(other => other.shot == entry.shot)) {
        write_file("tidy/{name}", entry.shot.contents)
        if entry.is_favorite { tidy_options.add(" -f {name}") }
      }
    }

    (ended, key, picture) = outcome("messy", messy_options)
    (tidy, tidy_key, tidy_picture) = outcome("tidy", tidy_options)
    expect ended == CommandResult { ..tidy, stderr: skipped + tidy.stderr }
    expect key == tidy_key and picture == tidy_picture
    expect ended.exit_code <= 1

    // Merging too much would change both folders alike.
    shot_count = Set.of(entries.map(entry => entry.shot)).size
    if ended.exit_code == 0 { expect ended.stderr.contains(" of {shot_count},") }
  })
}

// Each pick is the place of an entry to exclude, and of any junk before it.
type Picks = List<Size> where 1 <= it.size <= 3

test "a folder gives what it would without the screenshots that are excluded" (
  entries: Entries,
  picks: Picks,
  max_uses: FewUses,
  are_apart: Bool,
) with scenarios {
  with_pictures(() => {
    io.make_folders("messy")
    io.make_folders("tidy")
    picked = picks.map(pick => pick % entries.size)
    unwanted = picked.map(number => entries[number].shot)
    var options = "--max-uses {max_uses} --distance {Int(are_apart)}", skipped = ""
    var unread = List<Text>()
    for number, entry in entries {
      if entry.junk_before is some(junk) {
        add_junk("{10 + number}-junk.ppm", junk)
        if not picked.has(number) {
          skipped.add("mosaic: skipped {10 + number}-junk.ppm: {junk.reason}\n")
        } else if junk.may_be_picture {
          unread.push("{10 + number}-junk.ppm: {junk.reason}")
        }
      }

      name = "{10 + number}.ppm"
      add_entry(name, entry)
      if unwanted.has(entry.shot) { continue }
      write_file("tidy/{name}", entry.shot.contents)
      if entry.is_favorite { options.add(" -f {name}") }
    }

    patterns = picked.map(number => "--exclude '{10 + number}*'").join(" ")
    (ended, key, picture) = outcome("messy", "{options} {patterns}")
    are_all_matched = Set.of(picked).size == entries.size
    (tidy, tidy_key, tidy_picture) = if not unread.is_empty() and not are_all_matched {
      message = "can't tell which files are copies of these excluded ones: {unread.join("; ")}"
      (failure(2, message), none, none)
    } else if entries.all(entry => unwanted.has(entry.shot)) {
      (failure(2, "the screenshots are all excluded"), none, none)
    } else {
      outcome("tidy", options)
    }

    expect ended == CommandResult { ..tidy, stderr: skipped + tidy.stderr }
    expect key == tidy_key and picture == tidy_picture
  })
}
