// Reads picture files. The usual kind is scaled a piece at a time, while that piece is still in the
// processor's cache.
import io
import ./geometry { Side }
import ./netpbm { Problem }
import ./picture { Picture, channels }
import ./scaler { Scaler, View }
import ./stamp { Stamp }

// Large enough to make few system calls, and small enough for a second-level cache.
const usual_piece_size = 256 * 1024

// A file with a longer header is read whole.
const max_header_size = 1024

// `read_views` sets `may_be_picture` if access or the disk kept it from seeing what the file holds.
pub data Unreadable { message: Text, may_be_picture: Bool = false }

fn unreadable(name: Str, reason: Str) -> Unreadable { Unreadable { message: "{name}: {reason}" } }

// Why a path couldn't be opened doesn't tell, since access to a folder or a pipe can be denied too.
fn may_be_plain_file(path: Path) -> Bool {
  // These are a link that loops, and one that takes a file for a folder.
  stat = io.stat(path) catch e { return e.reason is not :invalid | :not_folder }
  stat?.kind == :file
}

// Reads a whole picture. `name` is what to call it in a message.
pub fn read_picture(path: Path, name: Str) -> Picture {
  file = io.read(path) catch e { fail Unreadable { message: e.unquoted() } }
  netpbm.decode(file) catch problem { fail unreadable(name, problem.message) }
}

// Some views of a file, and what each of them shows. `stamp` is from before it was read.
pub data Seen { views: List<View>, pictures: List<Picture>, stamp: Stamp }

// Keeps its buffer from one file to the next.
pub type Reader { piece_size: Size, buffer: List<u8> }

pub fn Reader.new(piece_size: Size = usual_piece_size) -> Reader {
  Reader { piece_size, buffer: [] }
}

// Returns none if the file is of an unusual kind, is damaged or changes meanwhile.
fn Reader.read_in_pieces(
  edit self,
  file: io.File,
  before: Stamp,
  choose_views: fn(Side, Side) -> List<View>,
) -> Seen? {
  if before.kind is not :file { return none }

  var start = [u8(0); max_header_size]
  start_size = file.read_at(0, edit start)
  header = netpbm.read_header(start[..start_size]) catch problem {
    if problem is :unknown_format { fail problem }  // It may be too large to read whole.
    return none
  }

  row_size = header.width * channels
  end = header.size + header.height * row_size
  if not header.is_raw() or before.size < end { return none }

  views = choose_views(header.width, header.height)
  if not views.all(view => view.has_small_boxes()) { return none }

  piece_size = (@piece_size / row_size).clamp(1, header.height) * row_size
  @buffer.grow_to(piece_size, 0)

  // allow(slow-guard): there are only a few views.
  var scaler = Scaler.new(header.width, views), at: Int = header.size
  while at < end {
    edit piece = @buffer[..min(piece_size, end - at)]
    if file.read_at(at, edit piece) < piece.size { return none }
    scaler.add_rows(piece)
    at += piece.size
  }

  if stamp.of_file(file) != before { return none }
  Seen { views, pictures: scaler.finish(), stamp: before }
}

// Makes the views that `choose_views` asks for, once it's told the picture's width and height.
// It fails with `Unreadable` only if the fault is the file's.
pub fn Reader.read_views(
  edit self,
  path: Path,
  name: Str,
  choose_views: fn(Side, Side) -> List<View>,
) -> Seen {
  {
    file = io.open(path)
    before = stamp.of_file(file)
    in_pieces = @read_in_pieces(file, before, choose_views)
    if take in_pieces is some(seen) { return seen }

    picture = netpbm.decode(file.read_all())
    views = choose_views(picture.width, picture.height)
    Seen { pictures: scaler.scale(picture, views), views, stamp: before }
  } catch e {
    match e {
      Problem(problem) => fail unreadable(name, problem.message)
      io.Error(error) => {
        if error.reason is :too_many | :canceled { fail error }
        fail Unreadable {
          ..unreadable(name, "{error.reason}"),
          may_be_picture: may_be_plain_file(path),
        }
      }
    }
  }
}
