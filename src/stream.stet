// Sends an output to a place that takes bytes in order, and so can't have a draft.
import file_changes
import file_details
import io
import ./netpbm
import ./picture { Picture }

// A descriptor is one such as /dev/fd/3 that's open on a plain file.
pub type Stream = standard_output | pipe | descriptor

// Adds to the end of a descriptor's file, even if others are doing so too.
pub fn append(path: Path, bytes: [u8]) {
  claim never uses files except [files.read, file_details.append]
  claim before file_details.append(opened, _, _) { opened == path }
  claim if succeeds { file_details.append(path, bytes, _) returned _ }

  // The file is opened again, so only the link's mode tells if the descriptor is just for reading.
  if file_details.metadata(path, follow: false) is some(link) and link.mode & 0o200 == 0 {
    fail io.error(path, :denied)
  }

  file_details.append(path, bytes, 0o666)
}

// Opening /dev/stdout would empty a file that it's appended to, and `io.save_or_print` would end
// the program if its reader left.
pub fn send(stream: Stream, path: Path, mosaic: Picture) {
  claim never uses files except [file_changes.create, io.File.add, io.File.close, append]
  claim never uses Stdout except [io.write_stdout]
  claim before file_changes.create(opened, _) { opened == path }
  claim before append(opened, _) { opened == path }
  claim if succeeds {
    io.write_stdout never failed and io.File.add never failed and append never failed
  }

  match stream {
    :standard_output => netpbm.write(mosaic, piece => io.write_stdout(piece))
    :descriptor => netpbm.write(mosaic, piece => append(path, piece))
    :pipe => {
      pipe = file_changes.create(path)
      netpbm.write(mosaic, piece => pipe.add(piece))
      pipe.close()
    }
  }
}
