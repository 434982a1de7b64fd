// Where the mosaic and the key may go, and how each gets there.
import file_changes { Writer }
import file_details
import io
import unix { Terminal }
import ./failure { Failure, bad_input }
import ./listing
import ./netpbm
import ./options { Options }
import ./picture { Picture }
import ./stream { Stream }

// The kind of place that an output's path leads to. `save` and `save_key` have a case for each.
//
//   Place             The mosaic                        The key
//   file              replaces it, after the key        replaces it
//   null              is dropped                        is dropped
//   standard output   is written there, before the key  is written there
//   pipe              is written there, before the key  is refused, if the pipe has a name
//   descriptor        is appended, before the key       is appended
//
// Anything else counts as a file, and is left to the library's save. That writes the key to a
// terminal or another device, and refuses the mosaic.
type Place = file | null | stream(Stream)

fn Place.of(path: Path) -> Place {
  if is_descriptor(path) { return :stream(:descriptor) }
  if io.stat_no_follow(path)?.kind == :link and io.is_same_file(path, "/dev/stdout") {
    // Pixels would garble a terminal.
    return if Terminal.is_terminal(:output) { :file } else { :stream(:standard_output) }
  }

  if io.stat(path)?.kind == :pipe { return :stream(:pipe) }
  if io.is_same_file(path, "/dev/null") { :null } else { :file }
}

// These are written through the program's own descriptors, so their files needn't be opened again.
const standard_paths: List<Text> = ["/dev/stdout", "/dev/stderr", "/dev/fd/1", "/dev/fd/2"]

// Whether this is any other descriptor, such as /dev/fd/3, that's open on a plain file. A save
// would empty that file. It's told from an ordinary link by still being one once it's resolved.
fn is_descriptor(path: Path) -> Bool {
  if standard_paths.has(path.display()) or io.stat(path)?.kind != :file { return false }

  // A save doesn't follow such a link at all.
  resolved = file_details.resolve_link(path) catch io.Error { reason: :denied, .. } { return false }
  io.stat_no_follow(resolved)?.kind == :link
}

// Where an output may not go

// Whether what's sent here would be mixed with the program's messages.
fn gets_messages(path: Path) -> Bool {
  io.is_same_file(path, "/dev/stderr") and not io.is_same_file(path, "/dev/null")
}

// This compares where the paths lead, since the files may not exist yet. A stream or a descriptor
// always exists, but may have no path.
fn check_distinct(out: Path, key: Path) {
  are_same = if Place.of(out) is :stream(_) or Place.of(key) is :stream(:descriptor) {
    io.is_same_file(out, key)
  } else {
    io.is_within(out, key) and io.is_within(key, out)
  }

  if are_same { fail bad_input("--out and --key are the same file") }
}

// Whether this leads to something that has no path to compare with a folder's, such as a shell's
// pipe or a file that was removed.
fn has_no_name(path: Path) -> Bool {
  _ = io.real_path(path) catch io.Error { reason: :missing, .. } {
    return io.stat(path) is not none
  }

  false
}

// A save replaces a hard link, but writes in place through a link to a descriptor, such as
// /dev/stdout. Any other link has been resolved by now.
fn is_open_screenshot(file: Path, folder: Path) -> Bool {
  if io.stat_no_follow(file)?.kind != :link { return false }
  io.stat(file) is some(output) and output.kind is :file and listing.has_file(folder, output)
}

// Whether the system has said that this file isn't the target, and isn't in the screenshots'
// folder.
spec fn is_apart(file: Path, options: Options) -> Bool {
  (target, folder) = (options.target.path(), options.folder.path())
  io.is_same_file(file, target) returned false
    and (io.is_within(file, folder) returned false or has_no_name(file) returned true)
    and is_open_screenshot(file, folder) returned false
}

// An output among the screenshots could replace one, or be taken for one by the next run.
fn check_apart(file: Path, options: Options) {
  claim if succeeds { is_apart(file, options) }

  (target, folder) = (options.target.path(), options.folder.path())
  if io.is_same_file(file, target) { fail bad_input("an output would overwrite the target") }
  if not has_no_name(file) and io.is_within(file, folder) {
    fail bad_input("the outputs can't go in the screenshots' folder")
  }

  if is_open_screenshot(file, folder) { fail bad_input("an output would overwrite a screenshot") }
}

// Whether this is a stream that's apart from the inputs, or the system has named such a file as the
// one that a save of this path would write.
spec fn is_no_input(path: Path, options: Options) -> Bool {
  (Place.of(path) returned :stream(_) and is_apart(path, options))
    or any file_details.resolve_link(named) returned file {
      named == path and is_apart(file, options)
    }
}

// Whether the mosaic has been found not to go where the messages do.
pub spec fn avoids_messages(options: Options) -> Bool {
  gets_messages(options.out.path()) returned false
}

// Fails if an output would harm an input or the other output, or the messages would harm the
// mosaic.
pub fn check(options: Options) {
  claim if succeeds { avoids_messages(options) }
  claim if succeeds {
    is_no_input(options.out.path(), options) and is_no_input(options.key.path(), options)
  }

  (out, key) = (options.out.path(), options.key.path())
  if gets_messages(out) {
    fail bad_input("the mosaic can't go to --out, since standard error goes there")
  }

  // A save follows a link even to a file that isn't there yet, but these comparisons wouldn't.
  out_file = if Place.of(out) is :stream(_) { out } else { file_details.resolve_link(out) }
  key_file = file_details.resolve_link(key)
  check_distinct(out_file, key_file)
  check_apart(out_file, options)
  check_apart(key_file, options)
}

// Saving

fn save_key(path: Path, bytes: [u8]) {
  claim never uses files except [files.read, io.save, stream.append]
  claim before io.save(saved, _, _) { saved == path }
  claim before stream.append(added_to, _) { added_to == path }

  match Place.of(path) {
    :stream(:descriptor) => stream.append(path, bytes)
    :file | :null | :stream(:standard_output | :pipe) => io.save(path, bytes)
  }
}

spec fn may_write(path: Path, options: Options) -> Bool {
  avoids_messages(options) and is_no_input(path, options)
}

// Saves or sends both outputs. It checks them first, since a link may have changed while the mosaic
// was being made.
pub fn save(options: Options, mosaic: Picture, key_bytes: [u8]) {
  // Nothing is written over an input, or while the mosaic would go where the messages do.
  claim never uses files except [
    files.read,
    save_key,
    file_changes.save_by_writer,
    Writer.add,
    Writer.sync,
    stream.send,
  ]
  claim before file_changes.save_by_writer(path, _, _) { may_write(path, options) }
  claim before save_key(path, _) { may_write(path, options) }
  claim before stream.send(_, path, _) { may_write(path, options) }

  // The key isn't saved until all of a streamed mosaic has been written, and is checked again then.
  claim before stream.send(_, _, _) { save_key never called }
  claim before save_key(path, _) {
    if stream.send called {
      stream.send returned _ and after stream.send returned _ { is_no_input(path, options) }
    }
  }

  check(options)
  (out, key) = (options.out.path(), options.key.path())
  {
    match Place.of(out) {
      // The key is saved while the mosaic is a draft that's all on the disk, so that a full disk or
      // a mistake in either path leaves both of the old files as they were.
      :file => file_changes.save_by_writer(out, draft => {
        netpbm.write(mosaic, piece => draft.add(piece))
        draft.sync()
        save_key(key, key_bytes)
        check_distinct(out, key)  // On a disk that ignores case, this only shows once one exists.
      })
      :null => save_key(key, key_bytes)
      :stream(kind) => {
        stream.send(kind, out, mosaic)
        check(options)  // Its reader may have taken any time, in which a link may have changed.
        save_key(key, key_bytes)
      }
    }
  } catch io.Error(e) {
    fail Failure { trouble: :lost_output, message: e.unquoted() }
  }
}
