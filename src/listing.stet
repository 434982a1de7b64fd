// Lists the files in the screenshots' folder, without reading any.
import io
import system
import ./links

// A link that has a screenshot's name, but leads out of the folder.
pub data LinkOut { name: Text }

pub fn path_of(folder: Path, name: Str) -> Path { "{folder}/{name}" }

// Hidden files are left out, since a Mac puts a ._NAME.ppm that's no picture beside each one.
fn is_picture_name(name: Str) -> Bool {
  not name.starts_with(".")
    and [".ppm", ".pgm", ".pnm"].any(ending => name.lower_ascii().ends_with(ending))
}

// The names in the folder that a screenshot could have, sorted by their bytes. As text, a byte
// that isn't UTF-8 would come after every letter.
pub fn list_names(folder: Path) -> List<Text> {
  names = io.list_names(folder)
    .filter(name => is_picture_name(name))
    .sorted_by(name => system.raw_name_bytes(name))
  top = io.Folder.open_to_read(folder)
  if names.first_where(name => links.leads_out(folder, top, name)) is some(name) {
    fail LinkOut { name }
  }

  names
}

// Whether one of those names leads to this file.
pub fn has_file(folder: Path, file: io.Stat) -> Bool {
  list_names(folder).any(name => {
    // These are a link that loops, and one into a subfolder that's closed to us.
    found = io.stat(path_of(folder, name)) catch io.Error { reason: :invalid | :denied, .. } {
      none
    }

    found is some(other) and other.is_same_file(file)
  })
}
