import system { FakeDisk }

with Fs, Disk, FileInfo, FileControl = FakeDisk.new()

test "a screenshot that changes after it was matched isn't drawn" {
  io.make_folders("shots")
  io.save("shots/a.pgm", "P2 1 1 255 7")
  names = list_names("shots")
  screenshots = read_screenshots("shots", names)
  pixel = Rect { x: 0, y: 0, width: 1, height: 1 }
  jobs = plan_jobs(names, screenshots, [Tile { area: pixel, shot: 0, crop: pixel, score: 0 }])
  expect draw_mosaic("shots", jobs, 1, 1).pixels == [7, 7, 7]

  io.save("shots/a.pgm", each("P2 1 1 255 8", "P2 2 1 255 7 7"))
  expect draw_mosaic("shots", jobs, 1, 1) fails Unreadable {
    message: "a.pgm: it changed while the mosaic was being made",
  }
}
