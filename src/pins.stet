// Reads the --pin options, and finds where each one is on the screen.
import ./geometry { Rect }
import ./grid { Grid }

// A tile that always shows the screenshot with this file name.
pub data Pin { area: Rect, name: Text }

pub data FaultyPins { message: Text }

table Fault  | message: Str {
  malformed  | "isn't X,Y,SPAN,NAME"
  no_span    | "has a SPAN of 0"
  off_screen | "isn't wholly on the screen"
}

data Request { x: Int, y: Int, span: Int, name: Str }

fn cut_number(text: Str) -> (Int, Str)? {
  (digits, rest) = text.cut(',')
  (try digits.parse_digits(10), try rest)
}

fn parse(text: Str) -> Request? {
  (x, after_x) = try cut_number(text)
  (y, after_y) = try cut_number(after_x)
  (span, name) = try cut_number(after_y)
  if name.is_empty() { none } else { Request { x, y, span, name } }
}

fn Pin.read(text: Str, grid: Grid) -> Pin {
  request = parse(text) else fail Fault.malformed
  if request.span == 0 { fail Fault.no_span }
  area = grid.block(request.x, request.y, request.span) else fail Fault.off_screen
  Pin { area, name: request.name }
}

fn overlaps_another(pins: [Pin], index: Size) -> Bool {
  for other in 0..pins.size {
    if other != index and pins[other].area.overlaps(pins[index].area) { return true }
  }

  false
}

// Returns a pin for each text, or fails with a message that quotes all those at fault.
pub fn place(texts: [Text], grid: Grid) -> List<Pin> {
  var pins = List<Pin>(), placed = List<Text>(), faults = List<Text>()
  for text in texts {
    pin = Pin.read(text, grid) catch fault {
      faults.push("the pin \"{text}\" {fault.message}")
      continue
    }

    pins.push(pin)
    placed.push(text)
  }

  for index, text in placed {
    if overlaps_another(pins, index) { faults.push("the pin \"{text}\" overlaps another") }
  }

  if not faults.is_empty() { fail FaultyPins { message: faults.join("; ") } }
  pins
}
