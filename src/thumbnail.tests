import ./samples { gray }

fn detail_of(picture: Picture) -> Int { detail(of(picture, picture.bounds())) }

test "a flat color has no detail" (red: u8, green: u8, blue: u8) {
  expect detail_of(Picture { width: 1, height: 1, pixels: [red, green, blue] }) == 0
}

test "an edge is detail, and fine grain isn't" {
  expect detail_of(gray(16, 16, (x, _) => if x < 8 { 0 } else { 200 })) == 100
  expect detail_of(gray(16, 16, (x, y) => (x + y) % 2 * 200)) == 0
}

test "a score is the sum of the squared differences" {
  var spotted = [u8(10); 192]
  (spotted[0], spotted[191]) = (7, 14)
  expect score(spotted, spotted) == 0
  expect score(spotted, [10; 192]) == 25 and score([10; 192], spotted) == 25
  expect score([0; 192], [255; 192]) == 12_484_800
}
