import sim

type Small = Int where 1 <= it <= 6

fn file(header: Str, raster: [u8] = []) -> List<u8> { concat([header, raster]) }

test "a picture reads back as it was written" (width: Small, height: Small) {
  pixels = List.filled_by(width * height * 3, _ => u8(Sim.below(256)))
  picture = Picture { width, height, pixels }
  var written = List<u8>()
  write(picture, piece => written.extend(piece))
  expect decode(written) == picture
}

test "each format gives the same pixels" {
  expected = Picture { width: 2, height: 1, pixels: [0, 0, 0, 255, 255, 255] }
  expect decode(file("P2 2 1 15 0 15")) == expected
  expect decode(file("P3\n2 1\n255\n0 0 0\n255 255 255\n")) == expected
  expect decode(file("P5 2 1 1\n", [0, 1])) == expected
  expect decode(file("P6 2 1 255\n", [0, 0, 0, 255, 255, 255])) == expected
}

test "deep color is rounded to the nearest byte" {
  expect decode(file("P6 1 1 65535\n", [0, 128, 0, 129, 255, 255])).pixels == [0, 1, 255]
  expect decode(file("P6 1 1 256\n", [0, 0, 0, 128, 1, 0])).pixels == [0, 128, 255]
}

test "the header may have comments, but pixels that look like one are pixels" {
  expect decode(file("P6 # a\n# b\r1# c\n1 255# d\n", [10, 35, 32])).pixels == [10, 35, 32]
}

test "what follows the first picture is ignored" {
  expect decode(file("P6 1 1 255\n", [1, 2, 3, 4])).pixels == [1, 2, 3]
}

test "a damaged file is refused with the reason" {
  expect decode([]) fails :unknown_format
  expect decode(file("P4 1 1\n", [0])) fails :unknown_format
  expect decode(file("P6 0 1 255\n")) fails :bad_size
  expect decode(file("P6 1 -1 255\n")) fails :bad_size
  expect decode(file("P6 1000001 1 255\n")) fails :bad_size
  expect decode(file("P6 99999999999999999999 1 255\n")) fails :bad_size
  expect decode(file("P6 1 1 0\n", [0, 0, 0])) fails :bad_depth
  expect decode(file("P6 1 1 255x", [0, 0, 0])) fails :bad_depth
  expect decode(file("P5 1 1 100\n", [101])) fails :bad_sample
  expect decode(file("P2 1 1 100 x")) fails :bad_sample
  expect decode(file("P6 1 1")) fails :cut_short
  expect decode(file("P6 1 1 255\n", [1, 2])) fails :cut_short
  expect decode(file("P6 1 1 256\n", [0, 0, 0, 0, 0])) fails :cut_short
  expect decode(file("P3 1 1 255 10 20 ")) fails :cut_short
  expect decode(file("P3 1000000 1000000 255 1")) fails :cut_short
}
