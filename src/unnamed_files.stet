// Makes the files in which the daemon keeps each run's output and standard input.
//
// Each has a name in the daemon's folder for a moment. That folder may be among a caller's inputs,
// so `is_temporary` has to know every name that's made here, or callers would see a change.
import file_changes
import io

pub fn create(daemon_folder: Path) -> io.File { file_changes.create_unnamed(daemon_folder) }

// Returns a new file open to write, and the same one open only to read, as a shell's `<` gives it.
pub fn create_with_reader(daemon_folder: Path) -> (io.File, io.File) {
  (name, writer) = file_changes.create_temp(daemon_folder)
  path: Path = "{daemon_folder}/{name}"
  reader = io.open(path) catch e {
    io.remove(path, durable: false)
    fail e
  }

  io.remove(path, durable: false)
  (writer, reader)
}

// Whether a name is of the kind that those files have before they're unlinked. Stet makes it of
// "tmp" and four random numbers.
pub fn is_temporary(name: Str) -> Bool {
  name.strip_prefix("tmp-") is some(rest)
    and rest.count("-") == 3
    and rest.split('-').all(number => number.parse_digits(10) is not none)
}
