// Its columns start at 0, 10 and 20, and its rows at 0 and 10.
fn place_all(texts: List<Text>) -> List<Pin> { place(texts, Grid.new(31, 20, 10)) }

test "pins may touch, and a name is all that follows the third comma" {
  expect place_all(["19,9,2,a, 1,2.ppm", "00,10,1,b.ppm"]) == [
    Pin { area: Rect { x: 10, y: 0, width: 21, height: 20 }, name: "a, 1,2.ppm" },
    Pin { area: Rect { x: 0, y: 10, width: 10, height: 10 }, name: "b.ppm" },
  ]
}

test "a malformed pin is quoted" {
  text = each("", "a", "0,0,1", "0,0,1,", "0,0,a", ",0,1,a", "-1,0,1,a", "0, 0,1,a", "0,0,1.5,a")
  expect place_all([text]) fails FaultyPins { message: "the pin \"{text}\" isn't X,Y,SPAN,NAME" }
}

test "every pin at fault is quoted, and no other" {
  faults: List<Text> = [
    `the pin "0,0,0,b" has a SPAN of 0`,
    `the pin "0,10,2,d" isn't wholly on the screen`,
    `the pin "10,0,2,a" overlaps another`,
    `the pin "30,19,1,e" overlaps another`,
  ]

  expect place_all(["10,0,2,a", "0,0,0,b", "0,0,1,c", "0,10,2,d", "30,19,1,e"]) fails FaultyPins {
    message: faults.join("; "),
  }
}

test "the same pin twice is an overlap" {
  expect place_all(["0,0,1,a", "0,0,1,a"]) fails FaultyPins { .. }
}
