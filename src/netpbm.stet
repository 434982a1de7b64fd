// Reads and writes Netpbm's simple pixel files: PPM for color, and PGM for gray.
must only panic explicitly

import ./geometry { Side }
import ./picture { Picture, channels }

pub table Problem | message: Str {
  unknown_format  | "it isn't a PPM or PGM picture"
  bad_size        | "its width and height have to be from 1 to 1,000,000"
  bad_depth       | "its maximum color value has to be from 1 to 65,535"
  bad_sample      | "it has an invalid color value"
  cut_short       | "it ends before its last pixel"
}

table Format   | magic: Str | is_binary: Bool | is_gray: Bool {
  text_gray    | "P2"       | false           | true
  text_color   | "P3"       | false           | false
  binary_gray  | "P5"       | true            | true
  binary_color | "P6"       | true            | false
}

// The value that stands for full brightness.
type Depth = Int where 1 <= it <= 65_535

const whitespace = ascii_set(" \t\n\r\u{b}\u{c}")
const digits = ascii_set("0123456789")
const line_ends = ascii_set("\n\r")

// Returns the end of the comment that starts at `at`, or `at` if none does.
fn skip_comment(file: [u8], at: Size) -> Size {
  require at <= file.size
  claim at <= result <= file.size

  rest = file[at..]
  if rest.starts_with("#") { at + (rest.find_in(line_ends) else rest.size) } else { at }
}

// Reads the next decimal number and moves `at` past it. Fails with `problem` if it isn't one.
fn read_number(file: [u8], edit at: Size, problem: Problem) -> Int {
  require at <= file.size
  claim at <= file.size

  loop {
    next = skip_comment(file, file.skip(at, whitespace))
    if next == at { break }
    at = next
  }

  if at == file.size { fail Problem.cut_short }
  start = at
  at = file.skip(start, digits)
  file[start..at].parse_digits(10) else fail problem
}

// Scales a color value to a byte, rounding to the nearest.
fn to_byte(sample: Int, depth: Depth) -> u8 {
  if not 0 <= sample <= depth { fail Problem.bad_sample }
  u8((sample * 255 + depth / 2) / depth)
}

fn text_samples(raster: [u8], count: Size, depth: Depth) -> List<u8> {
  claim if succeeds { result.size == count }

  var at: Size = 0
  List.filled_by(count, _ => to_byte(read_number(raster, edit at, :bad_sample), depth))
}

fn binary_samples(take raster: List<u8>, count: Size, depth: Depth) -> List<u8> {
  claim if succeeds { result.size == count }

  if depth > 255 {
    if raster.size / 2 < count { fail Problem.cut_short }
    return List.filled_by(count, i => to_byte(raster.load_be16(2 * i), depth))
  }

  if raster.size < count { fail Problem.cut_short }
  raster.truncate(count)
  if depth < 255 {
    for edit sample in raster { sample = to_byte(sample, depth) }
  }

  raster
}

pub type Header {
  pub width: Side,
  pub height: Side,
  pub size: Size,  // how many bytes come before the pixels
  format: Format,
  depth: Depth,
}

// Whether the file has its pixels just as a Picture does, which is the usual kind of file.
pub fn Header.is_raw(self) -> Bool { @format == :binary_color and @depth == 255 }

// `file` may be only the file's start. If this succeeds, the rest couldn't have changed its result.
pub fn read_header(file: [u8]) -> Header {
  claim if succeeds { result.size <= file.size }

  format =
    Format.all.first_where(each => file.starts_with(each.magic)) else fail Problem.unknown_format
  var at: Size = 2
  width = Side.of(read_number(file, edit at, :bad_size)) else fail Problem.bad_size
  height = Side.of(read_number(file, edit at, :bad_size)) else fail Problem.bad_size
  depth = Depth.of(read_number(file, edit at, :bad_depth)) else fail Problem.bad_depth

  // Just one byte of whitespace ends the header, since the next may be a pixel's.
  at = skip_comment(file, at)
  separator = file.get(at) else fail Problem.cut_short
  if not whitespace.has(separator) { fail Problem.bad_depth }
  Header { width, height, size: at + 1, format, depth }
}

// Reads a file's first picture. The usual kind of file keeps its memory, to save a large copy.
pub fn decode(take file: List<u8>) -> Picture {
  Header { width, height, size, format, depth } = read_header(file)
  file.remove_range(0, size)

  // No memory is set aside for more pixels than the file could hold.
  count = width * height * if format.is_gray { 1 } else { channels }
  if count > file.size { fail Problem.cut_short }
  samples = if format.is_binary {
    binary_samples(file, count, depth)
  } else {
    text_samples(file, count, depth)
  }

  if not format.is_gray { return Picture { width, height, pixels: samples } }
  Picture { width, height, pixels: List.filled_by(count * channels, i => samples[i / channels]) }
}

// Passes `add` the pieces of a binary PPM.
pub fn write<E>(picture: Picture, add: fn([u8]) fails E) {
  add("P6\n{picture.width} {picture.height}\n255\n")
  add(picture.pixels)
}
