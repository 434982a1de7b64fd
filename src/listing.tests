import system { FakeDisk }

with Fs, Disk, FileInfo, FileControl = FakeDisk.new()

// Letters of every length, stray bytes, and what a listing escapes those as.
table Piece   | bytes: [u8] {
  digit       | "7"
  letter      | "z"
  two_bytes   | "é"
  three_bytes | "한"
  four_bytes  | "😀"
  escape      | "\u{10fee9}"
  low_stray   | [0x80]
  first_half  | [0xc3]
  latin1      | [0xe9]
  high_stray  | [0xff]
}

type Pieces = List<Piece> where 1 <= it.size <= 3

test "screenshots are listed in the order of their names' bytes" (stems: List<Pieces>) {
  io.make_folders("shots")
  names = Set.of(stems.map(stem => concat([stem.flat_map(piece => copy piece.bytes), ".pgm"])))
  for name in names { io.save("shots/{system.decode_file_name(name)}", "") }
  expect list_names("shots").map(name => system.raw_name_bytes(name)) == names.keys().sorted()
}
