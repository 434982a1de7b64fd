import system { FakeDisk }
import ./samples { screenshot_of }

with Fs, Disk, FileInfo, FileControl = FakeDisk.new()

test "files with the same thumbnails and checksum stay separate if any byte differs" {
  size = each(9, piece_size, 2 * piece_size + 9)
  at = each(0, (size - 9) / 2, size - 9)
  original = List.filled(size, u8(0))

  // Adding the CRC's own polynomial doesn't change a checksum.
  polynomial: [u8; 9] = [0x85, 0x1e, 0x0e, 0xaf, 0x2b, 0xaf, 0xd8, 0x92, 0x01]
  var altered = copy original
  altered[at..at + 9].copy_from(polynomial)
  expect crc.crc64(0, altered) == crc.crc64(0, original)

  io.make_folders("shots")
  for name in ["a", "c"] { io.save("shots/{name}", original) }
  for name in ["b", "d"] { io.save("shots/{name}", altered) }
  names: List<Text> = ["a", "b", "c", "d"]
  copies = find("shots", names, List.filled(4, screenshot_of(_ => [0; 192])), ["d"])
  expect names.map(name => copies.key_name(name)) == ["a", "d", "a", "d"]
}
