// Reads the --pin options, and finds where each one is on the screen.
import ./geometry { Rect }
import ./grid { Grid }

// A tile that always shows the screenshot with this file name.
pub data Pin { area: Rect, name: Text }

pub data FaultyPins { message: Text }

table Fault  | message: Str {
  malformed  | "isn't X,Y,SPAN,NAME"
  no_span    | "has a SPAN of 0"
  off_screen | "isn't wholly on the screen"
}

data Request { x: Int, y: Int, span: Int, name: Str }

fn cut_number(text: Str) -> (Int, Str)? {
  (digits, rest) = text.cut(',')
  (try digits.parse_digits(10), try rest)
}

fn parse(text: Str) -> Request? {
  (x, after_x) = try cut_number(text)
  (y, after_y) = try cut_number(after_x)
  (span, name) = try cut_number(after_y)
  if name.is_empty() { none } else { Request { x, y, span, name } }
}

// Whether this is the pin that a --pin option asks for.
pub spec fn Pin.is_from(self, text: Str, grid: Grid) -> Bool {
  if parse(text) returns parsed {
    parsed is some(request)
      and @name == request.name
      and grid.is_block(@area, request.x, request.y, request.span)
  }
}

fn Pin.read(text: Str, grid: Grid) -> Pin {
  claim if succeeds { result.is_from(text, grid) and grid.is_aligned(result.area) }

  request = parse(text) else fail Fault.malformed
  if request.span == 0 { fail Fault.no_span }
  area = grid.block(request.x, request.y, request.span) else fail Fault.off_screen
  Pin { area, name: request.name }
}

fn overlaps_another(pins: [Pin], index: Size) -> Bool {
  claim result
    or every other, pin in pins { other == index or not pin.area.overlaps(pins[index].area) }

  for other in 0..pins.size {
    if other != index and pins[other].area.overlaps(pins[index].area) { return true }
  }

  false
}

// Returns a pin for each text, or fails with a message that quotes all those at fault.
pub fn place(texts: [Text], grid: Grid) -> List<Pin> {
  claim if succeeds {
    result.size == texts.size and every i, pin in result { pin.is_from(texts[i], grid) }
  }

  claim if succeeds { grid.are_blocks(result.map(pin => pin.area)) }

  var pins = List<Pin>(), placed = List<Text>(), faults = List<Text>()
  for i, text in texts {
    invariant pins.size == placed.size
    invariant every pin in pins { grid.is_aligned(pin.area) }
    invariant if faults.is_empty() {
      pins.size == i and every done, pin in pins { pin.is_from(texts[done], grid) }
    }

    pin = Pin.read(text, grid) catch fault {
      faults.push("the pin \"{text}\" {fault.message}")
      continue
    }

    pins.push(pin)
    placed.push(text)
  }

  spec were_read = faults.is_empty()
  for index, text in placed {
    invariant if faults.is_empty() {
      were_read and every i in 0..index {
        every j in 0..i { not pins[j].area.overlaps(pins[i].area) }
      }
    }

    if overlaps_another(pins, index) { faults.push("the pin \"{text}\" overlaps another") }
  }

  if not faults.is_empty() { fail FaultyPins { message: faults.join("; ") } }
  pins
}
