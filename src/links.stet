// Finds the links that lead out of a folder. The runtime refuses to follow one, but it also prints
// advice for programmers, whichever call asked. So this takes the same steps, one name at a time.
import file_details
import io
import system

// Linux takes any longer chain for a loop.
const max_links = 40

fn steps_of(path: Str) -> List<Text> {
  path.split('/').filter(step => step is not "" | ".").map(step => "{step}")
}

// The rest of an absolute path, if it starts with the folder's real path or the one that was given.
// A relative one can't be compared, since the program may not ask for the working folder's path.
fn steps_below(folder: Path, path: Str) -> List<Text>? {
  given = folder.display()
  var starts: List<List<Text>> = [steps_of(io.real_path(folder))]
  if given.starts_with("/") { starts.push(steps_of(given)) }
  steps = steps_of(path)
  start = try starts.first_where(each => steps.first_items(each.size) == each)
  copy steps[start.size..]
}

// Whether following this name leaves the folder at any step. `top` is that folder, opened.
pub fn leads_out(folder: Path, top: io.Folder, name: Str) -> Bool {
  var reached = List<Text>(), to_take: List<Text> = [name], link_count = 0
  while to_take.pop() is some(step) and link_count <= max_links {
    if step == ".." {
      if reached.pop() is none { return true }
      continue
    }

    // If the way is blocked inside the folder, reading the file will say why.
    reached.push(step)
    path = reached.join("/")
    stat = (top.stat(path) catch _ { none }) else return false
    if stat.kind is :folder { continue }
    if stat.kind is not :link { return false }

    link_count += 1
    target = system.decode_file_name(file_details.link_target_in(top, path))
    if target.starts_with("/") {
      steps = steps_below(folder, target) else return true
      reached.clear()
      to_take.append(steps.reversed())
    } else {
      _ = reached.pop()
      to_take.append(steps_of(target).reversed())
    }
  }

  false
}
