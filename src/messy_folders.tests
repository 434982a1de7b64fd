// Compares a generated folder that has copies, links and junk with a tidy one that should give the
// same mosaic.
import file_details
import io
import server/scenarios { write_file }
import ./command { Command, Outcome, checkerboard, refusal, with_pictures }

// The dark ones have the same pixels, so they tie in every cell, but no two have the same bytes.
table Shot    | contents: Str {
  dark        | "P6 1 1 255\n!!!a"
  dark_ending | "P6 1 1 255\n!!!b"
  dark_header | "P6 1 1 255 !!!a"
  dark_text   | "P2 1 1 255 33"
  gray        | "P6 1 1 255\nzzz"
  white       | "P2 1 1 255 255"
}

table Junk         | may_be_picture: Bool | reason: Str {
  empty            | false                | "it isn't a PPM or PGM picture"
  png              | false                | "it isn't a PPM or PGM picture"
  cut_short        | false                | "it ends before its last pixel"
  bad_sample       | false                | "it has an invalid color value"
  forbidden        | true                 | "access is denied"
  forbidden_way    | true                 | "access is denied"
  folder           | false                | "it's a folder"
  forbidden_folder | false                | "access is denied"
  pipe             | false                | "it's a pipe, a socket or a device that can't be used here"
  forbidden_pipe   | false                | "access is denied"
  dangling_link    | false                | "no such file or folder"
  link_below_file  | false                | "it isn't a folder"
  looping_link     | false                | "the path or the operation is invalid"
}

fn add_link(name: Str, to: Str) {
  file_details.make_symlink_below(io.Folder.open_to_edit("messy"), name, to)
}

fn add_junk(name: Str, junk: Junk) {
  path: Path = "messy/{name}"
  match junk {
    :empty => io.save(path, "")
    :png => io.save(path, "\u{89}PNG")
    :cut_short => io.save(path, "P6 1 1 255\n!!")
    :bad_sample => io.save(path, "P2 1 1 15 33")
    :forbidden => {
      io.save(path, "P2 1 1 255 0")
      file_details.chmod(path, 0)
    }
    :forbidden_way => {
      io.make_folders("messy/.{name}")
      io.save("messy/.{name}/a.pgm", "P2 1 1 255 0")
      add_link(name, ".{name}/a.pgm")
      file_details.chmod("messy/.{name}", 0)
    }
    :folder => io.make_folders(path)
    :forbidden_folder => file_details.make_folder(path, 0)
    :pipe => file_details.make_pipe(path, 0o600)
    :forbidden_pipe => file_details.make_pipe(path, 0)
    :dangling_link => file_details.make_symlink("missing.ppm", path)
    :link_below_file => {
      io.save("messy/.{name}", "")
      add_link(name, ".{name}/a.pgm")
    }
    :looping_link => add_link(name, name)
  }
}

type Way = copied | hard_link | link
data Entry { shot: Shot, way: Way, is_favorite: Bool, junk_before: Junk? }
type Entries = List<Entry> where 1 <= it.size <= 20
type FewUses = Int where 1 <= it <= 5

fn add_entry(name: Str, entry: Entry) {
  hidden = ".{entry.shot.name}"
  if not io.exists("messy/{hidden}") { io.save("messy/{hidden}", entry.shot.contents) }
  match entry.way {
    :copied => io.save("messy/{name}", entry.shot.contents)
    :hard_link => file_details.make_hard_link("messy/{hidden}", "messy/{name}")
    :link => add_link(name, hidden)
  }
}

// How the names of an entry and its junk start. These sort in the entries' order.
fn stem(number: Int) -> Text { "{10 + number}" }

fn shot_name(number: Int) -> Text { "{stem(number)}.ppm" }

fn junk_name(number: Int) -> Text { "{stem(number)}-junk.ppm" }

// Starts a machine that has the entries in messy/, and nothing in tidy/ yet. The scene gets a
// command for each folder.
fn with_folders(entries: Entries, scene: fn(Command, Command)) {
  with_pictures(checkerboard, [], command => {
    io.make_folders("messy")
    io.make_folders("tidy")
    for number, entry in entries {
      if entry.junk_before is some(junk) { add_junk(junk_name(number), junk) }
      add_entry(shot_name(number), entry)
    }

    scene(
      Command { ..command, folder: "messy", out: "messy.ppm", key: "messy.csv" },
      Command { ..command, folder: "tidy", out: "tidy.ppm", key: "tidy.csv" },
    )
  })
}

// Names each piece of junk that passes the test, and says why it can't be read.
fn describe_junk(entries: Entries, is_wanted: fn(Int, Junk) -> Bool) -> List<Text> {
  var lines = List<Text>()
  for number, entry in entries {
    if entry.junk_before is some(junk) and is_wanted(number, junk) {
      lines.push("{junk_name(number)}: {junk.reason}")
    }
  }

  lines
}

// The same outcome, with a warning about each of these files first.
fn after_skipping(junk: [Text], take outcome: Outcome) -> Outcome {
  outcome.ended.stderr =
    junk.map(line => "mosaic: skipped {line}\n").join("") + outcome.ended.stderr
  outcome
}

test "a folder gives what it would without its extra copies and bad files" (
  entries: Entries,
  max_uses: FewUses,
  are_apart: Bool,
  are_large: Bool,
) with scenarios {
  with_folders(entries, (messy, tidy) => {
    limits =
      "--max-uses {max_uses} --distance {Int(are_apart)} --favorite-size {1 + Int(are_large)}"
    var messy_options = copy limits, tidy_options = copy limits
    for number, entry in entries {
      name = shot_name(number)
      if entry.is_favorite { messy_options = "-f {name} {messy_options}" }

      first_favorite = entries.find_where(other => other.shot == entry.shot and other.is_favorite)
      if number == (first_favorite else entries.find_where(other => other.shot == entry.shot)) {
        write_file("tidy/{name}", entry.shot.contents)
        if entry.is_favorite { tidy_options.add(" -f {name}") }
      }
    }

    outcome = messy.run(messy_options)
    expect outcome == after_skipping(describe_junk(entries, (_, _) => true), tidy.run(tidy_options))
    expect outcome.ended.exit_code <= 1

    // Merging too much would change both folders alike.
    shot_count = Set.of(entries.map(entry => entry.shot)).size
    if outcome.ended.exit_code == 0 { expect outcome.ended.stderr.contains(" of {shot_count},") }
  })
}

// Each pick is the place of an entry to exclude, and of any junk before it.
type Picks = List<Size> where 1 <= it.size <= 3

test "a folder gives what it would without the screenshots that are excluded" (
  entries: Entries,
  picks: Picks,
  max_uses: FewUses,
  are_apart: Bool,
) with scenarios {
  with_folders(entries, (messy, tidy) => {
    picked = picks.map(pick => pick % entries.size)
    unwanted = picked.map(number => entries[number].shot)
    var options = "--max-uses {max_uses} --distance {Int(are_apart)}"
    for number, entry in entries {
      if unwanted.has(entry.shot) { continue }
      write_file("tidy/{shot_name(number)}", entry.shot.contents)
      if entry.is_favorite { options.add(" -f {shot_name(number)}") }
    }

    unread = describe_junk(entries, (number, junk) => picked.has(number) and junk.may_be_picture)
    are_all_matched = Set.of(picked).size == entries.size
    expected = if not unread.is_empty() and not are_all_matched {
      refusal(2, "can't tell which files are copies of these excluded ones: {unread.join("; ")}")
    } else if entries.all(entry => unwanted.has(entry.shot)) {
      refusal(2, "the screenshots are all excluded")
    } else {
      tidy.run(options)
    }

    patterns = picked.map(number => "--exclude '{stem(number)}*'").join(" ")
    skipped = describe_junk(entries, (number, _) => not picked.has(number))
    expect messy.run("{options} {patterns}") == after_skipping(skipped, expected)
  })
}
