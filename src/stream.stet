// Sends an output to a place that takes bytes in order, and so can't have a draft.
import file_changes
import file_details
import io
import unix { Terminal }
import ./netpbm
import ./picture { Picture }

pub type Stream = standard_output | pipe | descriptor

// These are written through the program's own descriptors, so their files needn't be opened again.
const standard_paths: List<Text> = ["/dev/stdout", "/dev/stderr", "/dev/fd/1", "/dev/fd/2"]

// Whether this is any other descriptor, such as /dev/fd/3, that's open on a plain file. A save
// would empty that file. It's told from an ordinary link by still being one once it's resolved.
pub fn is_descriptor(path: Path) -> Bool {
  if standard_paths.has(path.display()) or io.stat(path)?.kind != :file { return false }

  // A save doesn't follow such a link at all.
  resolved = file_details.resolve_link(path) catch io.Error { reason: :denied, .. } { return false }
  io.stat_no_follow(resolved)?.kind == :link
}

// Adds to the end of a descriptor's file, even if others are doing so too.
pub fn append(path: Path, bytes: [u8]) {
  claim never uses files except [files.read, file_details.append]
  claim before file_details.append(opened, _, _) { opened == path }
  claim if succeeds { file_details.append(path, bytes, _) returned _ }

  // The file is opened again, so only the link's mode tells if the descriptor is just for reading.
  if file_details.metadata(path, follow: false) is some(link) and link.mode & 0o200 == 0 {
    fail io.error(path, :denied)
  }

  file_details.append(path, bytes, 0o666)
}

// Returns none for any other place. Pixels would garble a terminal.
pub fn of(path: Path) -> Stream? {
  if is_descriptor(path) { return :descriptor }
  if io.stat_no_follow(path)?.kind == :link and io.is_same_file(path, "/dev/stdout") {
    return if Terminal.is_terminal(:output) { none } else { :standard_output }
  }

  if io.stat(path)?.kind == :pipe { :pipe } else { none }
}

// Whether this leads to /dev/null, which drops all that it's sent.
pub fn is_null(path: Path) -> Bool { io.is_same_file(path, "/dev/null") }

// Whether what's sent here would be mixed with the program's messages.
pub fn gets_messages(path: Path) -> Bool {
  io.is_same_file(path, "/dev/stderr") and not is_null(path)
}

// Whether this leads to something that's in no folder, as a shell's pipe is.
pub fn has_no_name(path: Path) -> Bool {
  _ = io.real_path(path) catch io.Error { reason: :missing, .. } {
    return io.stat(path) is not none
  }

  false
}

// Opening /dev/stdout would empty a file that it's appended to, and `io.save_or_print` would end
// the program if its reader left.
pub fn send(stream: Stream, path: Path, mosaic: Picture) {
  claim never uses files except [file_changes.create, io.File.add, io.File.close, append]
  claim never uses Stdout except [io.write_stdout]
  claim before file_changes.create(opened, _) { opened == path }
  claim before append(opened, _) { opened == path }
  claim if succeeds {
    io.write_stdout never failed and io.File.add never failed and append never failed
  }

  match stream {
    :standard_output => netpbm.write(mosaic, piece => io.write_stdout(piece))
    :descriptor => netpbm.write(mosaic, piece => append(path, piece))
    :pipe => {
      pipe = file_changes.create(path)
      netpbm.write(mosaic, piece => pipe.add(piece))
      pipe.close()
    }
  }
}
