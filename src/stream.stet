// Sends the mosaic to a place that takes bytes in order, and so can't have a draft.
import file_changes
import io
import unix { Terminal }
import ./netpbm
import ./picture { Picture }

pub type Stream = standard_output | pipe

// Returns none for any other place. Pixels would garble a terminal, and messages would garble them
// on standard error.
pub fn of(path: Path) -> Stream? {
  if io.stat_no_follow(path)?.kind == :link and io.is_same_file(path, "/dev/stdout") {
    return if Terminal.is_terminal(:output) { none } else { :standard_output }
  }

  if io.stat(path)?.kind == :pipe and not io.is_same_file(path, "/dev/stderr") {
    :pipe
  } else {
    none
  }
}

// Whether this leads to something that's in no folder, as a shell's pipe is.
pub fn has_no_name(path: Path) -> Bool {
  _ = io.real_path(path) catch io.Error { reason: :missing, .. } {
    return io.stat(path) is not none
  }

  false
}

// Opening /dev/stdout would empty a file that it's appended to, and `io.save_or_print` would end
// the program if its reader left.
pub fn send(stream: Stream, path: Path, mosaic: Picture) {
  claim never uses files except [file_changes.create, io.File.add, io.File.close]
  claim never uses Stdout except [io.write_stdout]
  claim before file_changes.create(opened, _) { opened == path }
  claim if succeeds { io.write_stdout never failed and io.File.add never failed }

  match stream {
    :standard_output => netpbm.write(mosaic, piece => io.write_stdout(piece))
    :pipe => {
      pipe = file_changes.create(path)
      netpbm.write(mosaic, piece => pipe.add(piece))
      pipe.close()
    }
  }
}
