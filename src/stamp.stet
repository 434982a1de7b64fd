// Tells whether a file may have changed, without reading it.
import file_details
import io
import system { FileKind, FileTime }
import unix { Metadata }

// Unlike an `io.Stat`, this has the time of the file's last change of any kind. Only the system
// sets that, so it also shows a write whose modification time was put back.
pub data Stamp {
  kind: FileKind,
  size: Int,
  modified: FileTime,
  changed: FileTime,
  device: Int,
  inode: Int,
}

fn from_metadata(metadata: Metadata) -> Stamp {
  Metadata { kind, size, modified, changed, device, inode, .. } = metadata
  Stamp { kind, size, modified, changed, device, inode }
}

pub fn of_file(file: io.File) -> Stamp { from_metadata(file_details.metadata_of(file)) }

// Returns none if there's no such file.
pub fn of_path(path: Path) -> Stamp? {
  file_details.metadata(path, follow: true).map(from_metadata)
}
