// What a fingerprint covers, however long the ways are that links make.
import file_details
import io
import system { FakeDisk }
import ./disk { path_of }
import ./disk_helpers { fingerprint_of, link }
import ./finders { Finder }
import ./jobs { Job, Word }
import ./pace { Pace }

with Fs, Disk, FileInfo, FileControl = FakeDisk.new()

// How a link gets from one package to another. The system can only follow the first to its end.
type Way = direct | many_links | many_folders | long_names

type Package = Int where 0 <= it < 3
data Link { from: Package, to: Package, way: Way }
type Links = List<Link> where it.size <= 3

// Makes a way to `target` in the new folder `room`, and returns where it starts.
fn make_way(way: Way, room: Str, target: Str) -> Text {
  io.make_folders(path_of(room))
  var start: Text = target
  for n in 0..(match way {
    :direct => 0
    :many_links | :many_folders => 41
    :long_names => 17
  }) {
    next = "{room}/{n}"
    if way is :many_links {
      link(next, start)
    } else {
      io.make_folders(path_of(next))
      link("{next}/{if way is :long_names { "n".repeat(250) } else { "next" }}", start)
    }

    start = next
  }

  start
}

fn reached_from_first(links: [Link]) -> Set<Package> {
  var reached = Set<Package>.of([0])
  for _ in links {
    for Link { from, to, .. } in links {
      if reached.has(from) { reached.add(to) }
    }
  }

  reached
}

type Options = all | all_with_a_pattern | only_the_first | kept_below_the_first

test "a file is compared exactly if a kept path leads to it, however long" (
  links: Links,
  options: Options,
) {
  for package in 0..3 {
    io.make_folders("./{package}")
    io.save("./{package}/f", "one")
  }

  for n, Link { from, to, way } in links {
    link("{from}/link{n}", make_way(way, "/ways/{n}", "/here/{to}"))
  }

  exclude: List<Word> = match options {
    :all | :only_the_first => []
    :all_with_a_pattern => [".git"]
    :kept_below_the_first => ["f", "!/0/**/f"]
  }

  input = if options is :only_the_first { "0" } else { "." }
  job = Job { command: ["check"], folder: "/here", inputs: [input], exclude }
  var before = fingerprint_of(job)
  for package in 0..3 {
    io.open_to_write("./{package}/f").write_at(0, "two")
    is_kept = options is :all | :all_with_a_pattern or reached_from_first(links).has(package)
    after = fingerprint_of(job)
    expect (after != before) == is_kept
    before = after
  }
}

table Name | text: Str {
  a        | "a"
  b        | "b"
  folder   | "folder"
  file     | "file"
  up       | ".."
  dot      | "."
  empty    | ""
}

type Names = List<Name> where 1 <= it.size <= 3
data Spelling { is_absolute: Bool, names: Names }

fn Spelling.text(self) -> Text {
  (if @is_absolute { "/here/" } else { "./" }) + @names.map(name => name.text).join("/")
}

test "a path leads where the system says it does" (a: Spelling, b: Spelling, path: Spelling) {
  io.make_folders("folder/folder")
  for name in ["file", "folder/file"] { io.save(path_of(name), "") }
  for (name, target) in [("a", a), ("b", b), ("folder/a", b)] { link(name, target.text()) }

  whole = path.text().trim_prefix("/here/")
  expected = file_details.metadata(path_of("/here/{whole}"), true) catch _ { none }
  var finder = Finder.new("/here", none), pace = Pace.start()
  for _ in 0..2 {
    expect finder.resolve("/here/{whole}", edit pace).place()?.metadata == expected
  }
}
