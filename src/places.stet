// Tells what kind of place a path leads to. A path that can't be looked at is none of these, since
// saving to it then fails and says why.
import file_details
import io

pub fn is_stdout(path: Path) -> Bool {
  path.display() == "/dev/stdout" or path.display() == "/dev/fd/1"
}

// Whether it's a character device other than the two that are known by name, which are standard
// output and /dev/null.
pub fn is_unknown_device(path: Path) -> Bool {
  if is_stdout(path) or path.display() == "/dev/null" { return false }

  target = io.stat(path) catch _ { return false }
  target is some(stat) and stat.kind is :char_device
}

// Only a standard stream can be asked whether it's a terminal, so any unknown device may be one.
// With no path, it's about standard output.
pub fn may_be_terminal(out: Path?) -> Bool {
  path = out else return Terminal.is_terminal(:output)
  if is_stdout(path) { Terminal.is_terminal(:output) } else { is_unknown_device(path) }
}

pub fn is_one_pipe(first: Path, second: Path) -> Bool {
  (io.stat(first) is some(stat) and stat.kind is :pipe and io.is_same_file(first, second)) catch _ {
    false
  }
}

// Whether saves to these paths would make one file, which needn't exist yet.
pub fn is_same_place(first: Path, second: Path) -> Bool {
  {
    (a, b) = (file_details.resolve_link(first), file_details.resolve_link(second))
    io.is_within(a, b) and io.is_within(b, a)
  } catch _ {
    false
  }
}
