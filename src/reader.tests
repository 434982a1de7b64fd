import sim
import system { FakeDisk }
import ./samples { noise }
import ./screenshot { crop_views }

with Fs, Disk, FileInfo, FileControl = FakeDisk.new()

test "a file gives the views or the message that it would if it were read whole" (seed: u16) {
  picture = noise(1 + Sim.below(70), 1 + Sim.below(30), seed)
  (magic, depth) = sim.one_of([("P6", 255), ("P6", 255), ("P6", 254), ("P5", 255), ("P5", 65_535)])
  comment = "#".repeat(sim.one_of([0, 5, max_header_size - Sim.below(20)]))
  header = "{magic} {comment}\n{picture.width} {picture.height} {depth}\n"
  bytes = concat([header, picture.pixels, "more"])
  io.save("a.ppm", bytes[..bytes.size - sim.one_of([0, 4, 4, 5])])

  var reader = Reader.new(piece_size: Sim.below(2000))
  whole = read_picture("a.ppm", "a") catch expected {
    _ = reader.read_views("a.ppm", "a", crop_views) catch Unreadable(found) {
      expect found == expected
      return
    }

    panic("a damaged file was accepted")
  }

  views = crop_views(whole.width, whole.height)
  seen = reader.read_views("a.ppm", "a", crop_views)
  expect seen.views == views and seen.pictures == views.map(view => whole.scaled(view.area, 8, 8))
}
