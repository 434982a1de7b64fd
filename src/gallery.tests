import system { FakeDisk }
import ./listing { list_names }

with Fs, Disk, FileInfo, FileControl = FakeDisk.new()

test "of several damaged screenshots, each is named in order" {
  io.make_folders("shots")
  for shot in 0..20 {
    io.save("shots/{10 + shot}.pgm", if shot < 7 { "P2 1 1 255 7" } else { "" })
  }

  gallery = Gallery.read("shots", list_names("shots"), none)
  expect gallery.names == List.filled_by(7, shot => "{10 + shot}.pgm")
  expect gallery.skipped.map(file => file.why.message)
    == List.filled_by(13, shot => "{17 + shot}.pgm: it isn't a PPM or PGM picture")
}

test "a good screenshot isn't skipped because too many files are open" {
  io.make_folders("shots")
  io.save("shots/a.pgm", "P2 1 1 255 7")
  Disk.open.answer_next(:failed(:too_many))
  expect Gallery.read("shots", ["a.pgm"], none) fails io.Error { reason: :too_many, .. }
}
