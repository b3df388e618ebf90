// Paths into /proc/self, which mean one thing to a caller and another to the process that reads
// them.
import file_details
import io
import system { FakeDisk }
import ./disk { path_of }
import ./disk_helpers { link, relink }
import ./finders { NamedDescriptor }
import ./inputs { record }
import ./jobs { Job, Word }

with Fs, Disk, FileInfo, FileControl = FakeDisk.new()

// What the reader has as its own descriptor 9.
type Open = nothing | file | folder | pipe

// Makes /proc as the process `reader` sees it.
fn become(reader: Int, open: Open) {
  Fs.time += 1_000_000_000
  for folder in ["/proc/{reader}", "/proc/{reader}/task/{reader}"] {
    io.make_folders(path_of("{folder}/fd"))
    link("{folder}/root", "/")
    link("{folder}/cwd", "/daemon")
    match open {
      :nothing => {}
      :file => link("{folder}/fd/9", "/daemon/f")
      :folder => link("{folder}/fd/9", "/daemon")
      :pipe => link("{folder}/fd/9", "/daemon/pipe")
    }
  }

  relink("/proc/self", "{reader}")
  relink("/proc/thread-self", "{reader}/task/{reader}")
}

fn set_up() {
  for name in ["/daemon/f", "/dev/zero"] { Fs.write_file(name, "") }
  file_details.make_pipe(path_of("/daemon/pipe"), 0o600)
  link("/dev/fd", "/proc/self/fd")
}

table Start | text: Str {
  dev       | "/dev/fd"
  process   | "/proc/self/fd"
  thread    | "/proc/thread-self/fd"
  root      | "/proc/self/root/proc/self/fd"
  up        | "/proc/thread-self/../../fd"
}

table End | text: Str {
  all     | ""
  one     | "/9"
  through | "/9/f"
  back    | "/9/../here"
}

type Few = Int where 0 <= it <= 2

// A way to a descriptor, whose start is behind this many links.
data Way { start: Start, links: Few, end: End }

fn Way.make(self) -> Word {
  var start: Text = @start.text
  for n in 0..@links {
    link("/link{n}", start)
    start = "/link{n}"
  }

  start + @end.text
}

test "a named descriptor is refused, however it's spelled and whatever the reader has open" (
  way: Way,
  open: Open,
  is_pattern_file: Bool,
) {
  set_up()
  become(7, open)
  path = way.make()
  var job = Job { command: ["check"], folder: "/here" }
  if is_pattern_file { job.exclude_from = [path] } else { job.inputs = [path] }
  expect record(job) fails e and "{e}".starts_with("\"{path}\": it leads to a descriptor")
}

test "a folder's fingerprint doesn't depend on who reads it" (
  way: Way,
  first: Open,
  second: Open,
  has_patterns: Bool,
) {
  set_up()
  link("log", way.make())
  job = Job {
    command: ["check"],
    folder: "/here",
    inputs: [".", "/proc/self/cwd"],
    exclude: if has_patterns { ["*.o"] } else { [] },
  }

  become(7, first)
  before = record(job).fingerprint
  become(8, second)
  Fs.write_file("/daemon/f", "two")
  expect before is not none and record(job).fingerprint == before

  relink("log", "/dev/fd/2")
  expect record(job).fingerprint != before
}

test "a link to one is refused if it's named, even once the walk has met it in a folder" {
  set_up()
  become(7, :nothing)
  link("log", "/dev/fd/9")
  job = Job { command: ["check"], folder: "/here", inputs: ["log", each(".", "z/..")] }
  io.make_folders("z")
  expect record(job) fails NamedDescriptor { input: "/here/log" }
}
