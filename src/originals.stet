// Reads the original, and keeps --out from replacing it, since converting loses detail.
import io
import ./outputs { NotWritten }

pub data WouldBeReplaced {}

pub fn WouldBeReplaced.message(self) -> Text { "--out would replace the original list" }

// Reads standard input if there's no `file`, and fails if `out` may be the original. An io.Error
// is always about the input.
pub fn read(file: Path?, out: Path?) -> List<u8> {
  path = file else return read_standard_input(out)
  found = io.stat(path)
  if found is some(original) { refuse_same_file(original, out) }
  input = io.reader(path).read_all()

  // A pipe can have a name too, such as /dev/stdin.
  if found?.kind != :file { refuse_same_ending(input, out) }
  input
}

fn read_standard_input(out: Path?) -> List<u8> {
  input = if io.open_stdin() is some(redirected) {
    refuse_same_file(redirected.stat(), out)
    redirected.read_all()
  } else {
    io.read_stdin()
  }

  refuse_same_ending(input, out)
  input
}

fn refuse_same_file(original: io.Stat, out: Path?) {
  path = out else return
  found = io.stat(path) catch cause { fail NotWritten { cause } }
  if found is some(existing) and existing.is_same_file(original) { fail WouldBeReplaced {} }
}

// A pipe doesn't say which file it comes from, and a script may have read that file's start itself.
fn refuse_same_ending(input: [u8], out: Path?) {
  path = out else return
  if input.is_empty() { return }
  is_original = file_ends_with(path, input) catch e {
    // The input can't have come from a name that can't be read, but a failing disk proves nothing.
    if e.reason is :missing | :denied | :invalid { return }
    fail NotWritten { cause: e }
  }

  if is_original { fail WouldBeReplaced {} }
}

fn file_ends_with(path: Path, ending: [u8]) -> Bool {
  // Even opening a pipe or a device could disturb it.
  found = io.stat(path) else return false
  if found.kind is not :file or found.size < ending.size { return false }
  io.open(path).read_exact(found.size - ending.size, ending.size) is some(tail) and tail == ending
}
