// Runs the real main on a simulated machine, for the tests of several subjects.
import server/scenarios { CommandResult, read_file_bytes, run_command, write_file }
import ./main

// A command line, apart from the options that a test is about.
pub data Command {
  width: Int,
  height: Int,
  target: Text = "target.pgm",
  folder: Text = "shots",
  out: Text = "out.ppm",
  key: Text = "key.csv",
}

// How a run ended, and what its outputs' files then held.
pub data Outcome { ended: CommandResult, mosaic: List<u8>? = none, key: List<u8>? = none }

pub fn Command.run(self, options: Str = "") -> Outcome {
  ended = run_command(
    "{@target} {@folder} -o {@out} -k {@key} --width {@width} --height {@height} {options}"
  )

  Outcome { ended, mosaic: read_file_bytes(@out), key: read_file_bytes(@key) }
}

// The key's rows, without its heading.
pub fn Outcome.rows(self) -> List<Text> {
  key = @key else panic("no key was saved: {@ended}")
  key.utf8_lossy().lines()[1..].map(row => "{row}")
}

// How a run ends if it stops with this message, after it has printed `warnings`.
pub fn failure(exit_code: u8, message: Str, warnings: Str = "") -> CommandResult {
  CommandResult { exit_code, stderr: "{warnings}mosaic: {message}\n" }
}

// The same, if neither output's file exists afterward.
pub fn refusal(exit_code: u8, message: Str, warnings: Str = "") -> Outcome {
  Outcome { ended: failure(exit_code, message, warnings) }
}

// The name and the contents of each file in the screenshots' folder.
pub type Shots = List<(Text, Text)>

// A picture of one gray pixel.
pub fn gray(shade: Int) -> Text { "P2 1 1 255 {shade}\n" }

pub fn add_shot(name: Str, contents: Str) { write_file("shots/{name}", contents) }

// Starts a machine that has a target with these rows of grays, and these files in the screenshots'
// folder. The scene's command is for a screen of the target's size.
pub fn with_pictures(target: [List<Int>], shots: Shots, scene: fn(Command)) {
  (width, height) = (target[0].size, target.size)
  shades = target.flat_map(row => row.map(shade => "{shade}")).join(" ")
  scenarios.run(main.main, autostart: false, () => {
    write_file("target.pgm", "P2 {width} {height} 255 {shades}\n")
    for (name, contents) in shots { add_shot(name, contents) }
    scene(Command { width, height })
  })
}

// A target whose left half is dark, and whose right half is a checkerboard.
pub const checkerboard: List<List<Int>> = [[10, 10, 0, 250], [10, 10, 250, 0]]

// That target, with four screenshots and two other files.
pub fn with_checkerboard(scene: fn(Command)) {
  shots: Shots = [
    ("cave.pgm", gray(9)),
    ("night.PPM", "P3 1 1 255 0 0 1"),
    ("snow.pnm", gray(255)),
    ("war.ppm", "P3 1 1 255 255 0 0"),
    ("notes.txt", "no picture"),
    ("._cave.pgm", "no picture"),
  ]

  with_pictures(checkerboard, shots, scene)
}
