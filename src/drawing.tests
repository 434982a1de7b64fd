import file_details
import io
import system { FakeDisk }
import tasks
import ./listing { list_names }
import ./netpbm
import ./precut { Precut }
import ./reader { Unreadable }
import ./samples { noise, plain_screenshot }

with Fs, Disk, FileInfo, FileControl = FakeDisk.new()

// Reads a folder that has just this screenshot, both with and without cutting its tile right away.
fn gallery_of(name: Str, contents: Str) -> Gallery {
  io.make_folders("shots")
  io.save("shots/{name}", contents)
  precuts: [Precut?; 2] = [none, Precut { width: 1, height: 1, least_pixels: 0 }]
  Gallery.read("shots", list_names("shots"), precuts[each(0, 1)])
}

// Draws the first screenshot's top left pixel.
fn draw_pixel(gallery: Gallery) -> List<u8> {
  pixel = Rect { x: 0, y: 0, width: 1, height: 1 }
  one_tile = [Tile { area: pixel, shot: 0, crop: pixel, score: 0 }]
  Plan.new(gallery, "shots", one_tile).draw("shots", 1, 1).picture.pixels
}

// Writes over a file a little later, and puts its modification time back.
fn overwrite(path: Path, bytes: [u8]) {
  before = io.stat(path) else panic("the file exists")
  _ = tasks.sleep(1s)
  io.open_to_write(path).write_at(0, bytes)
  file_details.set_times(path, before.modified, before.modified)
  expect io.stat(path) == before
}

test "a screenshot that changes after it was matched isn't drawn" {
  gallery = gallery_of("a.pgm", "P2 1 1 255 7")
  expect draw_pixel(gallery) == [7, 7, 7]

  io.save("shots/a.pgm", each("P2 1 1 255 8", "P2 2 1 255 7 7", "P6 1 1 255 abc"))
  expect draw_pixel(gallery) fails Changed {
    message: "a.pgm: it changed while the mosaic was being made",
  }

  // It's too late to skip one.
  io.save("shots/a.pgm", "P2 1 1 255")
  expect draw_pixel(gallery) fails Unreadable {
    message: "a.pgm: it ends before its last pixel",
    ..,
  }
}

test "a change in place is noticed, even if the file's size and time stay the same" {
  gallery = gallery_of("a.ppm", "P6 1 1 255 abc")
  overwrite("shots/a.ppm", "P6 1 1 255 abc")
  expect draw_pixel(gallery) == "abc".bytes

  overwrite("shots/a.ppm", "P6 1 1 255 xyz")
  expect draw_pixel(gallery) fails Changed {
    message: "a.ppm: it changed while the mosaic was being made",
  }
}

test "tiles look the same whether they were cut at first or read again" {
  io.make_folders("shots")
  pictures = List.filled_by(12, shot => noise(10 + shot, 10, shot))
  for shot, picture in pictures {
    io.save_with("shots/{10 + shot}.ppm", add => netpbm.write(picture, add))
  }

  names = list_names("shots")
  (least_pixels, job_count) = each((0, 1), (150, 6), (1000, 12))
  gallery = Gallery.read("shots", names, Precut { width: 3, height: 2, least_pixels })
  expect gallery.screenshots == pictures.map(plain_screenshot)

  // Each screenshot has two tiles, and the very last tile is of another size.
  var tiles = List<Tile>(), expected = Picture.black(72, 2)
  for i in 0..24 {
    (shot, area) = (i / 2, Rect { x: 3 * i, y: 0, width: if i < 23 { 3 } else { 2 }, height: 2 })
    crop = gallery.screenshots[shot].crops[i % crop_count].area
    tiles.push(Tile { area, shot, crop, score: 0 })
    expected.paste(area, pictures[shot].scaled(crop, area.width, area.height))
  }

  plan = Plan.new(gallery, "shots", tiles)
  expect plan.jobs.size == job_count
  expect plan.draw("shots", 72, 2).picture == expected
}
