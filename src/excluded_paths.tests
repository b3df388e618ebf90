// What a fingerprint covers when a job leaves paths out.
import file_details
import glob
import io
import system { FakeDisk }
import unix
import ./disk { path_of }
import ./disk_helpers { fingerprint_of, link }
import ./inputs { record }
import ./jobs { Job, Word }
import ./pattern_files { BadPattern }
import ./pattern_helpers { Line, Name }

with Fs, Disk, FileInfo, FileControl = FakeDisk.new()

fn leaving_out(exclude: List<Word>, inputs: List<Word> = ["."]) -> Job {
  Job { command: ["check"], folder: "/here", inputs, exclude }
}

fn write(name: Str, text: Str = "two") {
  Fs.time += 1_000_000_000
  io.make_folders(path_of("./{name}".cut_last('/').0))
  io.save(path_of(name), text)
}

fn set_up(names: [Str]) {
  for name in names { write(name, "one") }
}

fn notices<E>(job: Job, change: fn() fails E) -> Bool {
  before = fingerprint_of(job)
  Fs.time += 1_000_000_000
  change()
  fingerprint_of(job) != before
}

fn compares(job: Job, name: Str) -> Bool { notices(job, () => write(name)) }

test "what a command writes among its inputs can be left out" {
  set_up(["m.c"])
  job = leaving_out(["__pycache__/", "*.o"])
  expect not compares(job, "__pycache__/a") and not compares(job, "m.o")
  expect not notices(job, () => io.remove_tree("__pycache__"))
  expect compares(job, "m.c")
  expect compares(leaving_out([]), "m.o")
}

test "a named path is always kept, but a ! can't keep what's in a folder that's left out" {
  set_up(["build/a.o", "build/config.h"])
  named = leaving_out(["build"], [".", "build/config.h"])
  expect not compares(named, "build/a.o") and compares(named, "build/config.h")
  expect not compares(
    leaving_out(["build", "!build/config.h"]),
    each("build/a.o", "build/config.h"),
  )

  folder = leaving_out([each("build", "/build/"), "*.o"], [".", "build"])
  expect not compares(folder, "build/a.o") and compares(folder, "build/config.h")
  expect compares(leaving_out(["*.o"], ["build/a.o"]), "build/a.o")
}

test "a file is compared if any path to it is kept" {
  set_up(["gen/a.c"])
  job = leaving_out(["gen/*.c"])
  expect not compares(job, "gen/a.c")
  (name, target) = each(("alias", "gen"), ("lib", "gen"), ("self", "."), ("a.c", "gen/a.c"))
  link(name, target)
  expect compares(job, "gen/a.c")
}

test "a pattern for folders doesn't match a link to one" {
  set_up(["build/a"])
  expect not compares(leaving_out(["build/", "out/"]), "build/a")
  link("out", "build")
  expect compares(leaving_out(["build/", "out/"]), "build/a")
  expect not compares(leaving_out(["build/", "out"]), "build/a")
}

test "a tied pattern only applies below the job's folder, however that's reached" {
  set_up(["sub/a", "a"])
  job = Job { ..leaving_out(["/a"], [each("/here", "/")]), folder: "/here/sub" }
  expect not compares(job, "sub/a") and compares(job, "a")
  expect not compares(Job { ..job, inputs: [".."] }, "sub/a")
  expect not compares(Job { ..job, inputs: [".."], exclude: ["a"] }, "sub/a")
  expect compares(Job { ..job, inputs: ["/here", ".."], exclude: ["a", "!/a"] }, "sub/a")
}

test "tied patterns count from where a path first is the job's folder, from its last .. on" {
  set_up(["src/a", "src/deep/b"])
  link("self", ".")
  link("/to_src", "/here/src")
  expect compares(leaving_out(["/src/a"], [each("self", "src/deep/..", "/to_src")]), "src/a")
  expect not compares(leaving_out(["/self/src/a"], ["self/src"]), "src/a")
  expect not compares(leaving_out(["/src/a"], ["self/src/../src"]), "src/a")
}

test "a folder's times don't count, but a new folder does, and so do its mode and owner" {
  set_up(["src/a"])
  link("alias", "src")
  job = leaving_out(["*.swp"], [each(".", "src", "alias")])
  expect not notices(job, () => {
    write("src/note.txt")
    io.remove("src/note.txt")
  })

  expect notices(job, () => io.make_folders("src/new"))
  expect notices(job, () => file_details.chmod("src", 0o700))
  expect notices(job, () => file_details.chown("src", 1234, none))
}

test "what's left out can't get a caller refused" {
  set_up(["vendor/a", "secret"])
  for path in ["vendor", "secret"] { file_details.chmod(path_of(path), 0) }
  expect record(leaving_out(["vendor/", "secret"])).fingerprint is not none
  expect record(leaving_out([each("vendor/", "secret")])) fails io.Error { reason: :denied, .. }
}

test "a listing that has no kinds, or old ones, leaves out the same" {
  set_up(["build/a", "b", "c.o"])
  file_details.chmod("build", 0)
  job = leaving_out(["b*/", "*.o"])
  expected = record(job)
  listing = ["c.o", "build.gone", "build", "b"].map(name => {
    unix.Entry { name: copy name.bytes, kind: :unknown }
  })

  for _ in 0..2 {
    FileInfo.read_names.answer_next(:ok(listing))
    FileInfo.read_names.answer_next(:ok([]))
  }

  expect record(job) == expected
  FileInfo.read_names.answer_next(:ok([unix.Entry { name: copy "build".bytes, kind: :file }]))
  FileInfo.read_names.answer_next(:ok([]))
  expect record(job).fingerprint is none
}

test "a bad pattern is refused, even with no inputs" {
  pattern = each("", "a[b", `a\`)
  expect record(leaving_out(["*.o", pattern], [])) fails BadPattern { pattern, .. }
}

fn with_files(exclude_from: List<Word>, exclude: List<Word> = []) -> Job {
  Job { ..leaving_out(exclude), exclude_from }
}

test "a project's .gitignore says what to leave out, and each -x comes after it" {
  set_up([".git/index", "build/a", "src/build/a", "src/x.log", "src/keep.log"])
  write(".gitignore", "# built\n/build/\n*.log\n!keep.log\n")
  job = with_files([".gitignore"], [".git"])
  expect not compares(with_files([".gitignore"], [".git", "keep.log"]), "src/keep.log")
  expect not compares(job, each(".git/index", "build/a", "src/x.log"))
  expect compares(job, each("src/build/a", "src/keep.log", ".gitignore"))
}

test "files count in the order given, and from the job's folder wherever they are" {
  set_up(["a", "rules/a"])
  write("rules/drop", "/a")
  write("rules/keep", "!a")
  expect not compares(with_files(["rules/keep", "rules/drop"]), "a")
  expect compares(with_files(["rules/drop", "rules/keep"]), "a")
  expect compares(with_files(["rules/drop"]), "rules/a")
}

test "a file of patterns is an input, even if it's missing or matches" {
  write("rules", "*")
  link("dangling", "nothing")
  link("loop", "loop")
  job = with_files(["rules", "absent", "dangling", "loop", "rules/below"], ["*"])
  expect not compares(job, "other")
  expect notices(job, () => write(each("rules", "absent", "nothing"), "*"))
}

test "a missing file of patterns still keeps a folder's times from counting" {
  expect not notices(with_files(["nothing"]), () => {
    write("note.txt")
    io.remove("note.txt")
  })
}

test "a file of patterns that can't be used is refused" {
  set_up(["src/a", "secret"])
  write("bad", "# [\n*.o\na[b\n")
  file_details.chmod("secret", 0)
  file_details.make_pipe("pipe", 0o600)
  expect record(with_files(["bad"], ["*"])) fails BadPattern { pattern: "a[b", .. }
  expect record(with_files(["src"], ["*"])) fails io.Error { reason: :is_folder, .. }
  expect record(with_files(["pipe"], ["*"])) fails io.Error { reason: :not_file, .. }
  expect record(with_files(["secret"], ["*"])) fails io.Error { reason: :denied, .. }
}

// Each folder holds the file f, and may get links named a and b.
const folders: [Str] = ["/here", "/here/a", "/here/b", "/here/a/b"]

type Folder = Int where 0 <= it < 4
data Link { from: Folder, is_named_a: Bool, to: Folder }
type Links = List<Link> where it.size <= 3
type Lines = List<Line> where 1 <= it.size <= 4

// Tries every path of up to `depth` more names, and adds the real paths of the files that it keeps.
fn add_kept(rules: glob.Gitignore, above: Str, depth: Int, edit kept: Set<Text>) {
  if depth == 0 { return }
  for entry in io.list(path_of("./{above}")) {
    path = above + entry.name
    if rules.last_match(path, entry.stat.kind is :folder) is :ignored { continue }
    if entry.name == "f" {
      kept.add(io.real_path(path_of(path)))
    } else {
      add_kept(rules, "{path}/", depth - 1, edit kept)
    }
  }
}

test "a file is compared exactly if a plain search finds a kept path" (lines: Lines, links: Links) {
  for folder in reverse folders { write("{folder}/f".trim_prefix("/here/")) }
  for Link { from, is_named_a, to } in links {
    name = folders[from] + if is_named_a { "/a" } else { "/b" }
    if not io.exists(path_of(name)) { link(name, folders[to]) }
  }

  exclude: List<Word> = lines.map(line => line.text())
  var kept = Set<Text>()
  add_kept(glob.parse_gitignore(exclude.join("\n")), "", 9, edit kept)
  for folder in folders {
    file = "{folder}/f"
    expect compares(leaving_out(exclude), file.trim_prefix("/here/")) == kept.has(file)
  }
}

// The command's folder is /here, and `spell` makes the links that these go through.
table Spelling      | text: Str {
  link              | "/alias"
  link_to_a_link    | "/other/second"
  link_above        | "/other/root/here"
  out_and_in        | "../here"
  in_and_out        | "a/.."
  out_by_a_link     | "/alias/../other/second"
  out_of_a_link     | "/other/inner/.."
  found_from_above  | ".."
  found_from_beside | "/beside"
}

fn spell(spelling: Spelling) -> Word {
  for folder in ["/other", "/beside"] { io.make_folders(path_of(folder)) }
  link("/alias", "here")
  link("/other/second", "../alias")
  link("/beside/first", "/alias")
  if spelling is :link_above { link("/other/root", "/") }
  if spelling is :out_of_a_link { link("/other/inner", "/here/a") }
  spelling.text
}

// Returns each folder whose file f is compared. It writes those in place, so no folder changes.
fn compared_folders(job: Job) -> List<Str> {
  folders.filter(folder => notices(job, () => io.open_to_write(path_of("{folder}/f")).add("x")))
}

fn set_up_folders() {
  for folder in folders { Fs.write_file("{folder}/f", "") }
}

test "how the way to the command's folder is spelled never changes what's kept in it" (
  lines: Lines,
  spelling: Spelling,
  is_below: Bool,
) {
  set_up_folders()
  way = spell(spelling)

  // The walk goes through these, so a pattern such as * mustn't leave them out.
  exclude: List<Word> = lines.map(line => line.text()) + ["!here", "!first"]
  below = if is_below and spelling is not :found_from_above | :found_from_beside {
    "/a"
  } else {
    ""
  }

  expect compared_folders(leaving_out(exclude, ["{way}{below}"]))
    == compared_folders(leaving_out(exclude, [".{below}"]))
}

test "**/NAME keeps and leaves out what NAME does, below any input" (
  lines: List<(Bool, Name, Bool)>,
) {
  set_up_folders()
  job = Job { ..leaving_out([], [each("/here", "/here/a/b/..")]), folder: each("/here/a", "/tmp") }
  var plain = copy job, starred = copy job
  for (keeps, name, only_folders) in lines {
    line = Line { keeps, is_rooted: false, names: [name], only_folders }
    plain.exclude.push(line.text())
    starred.exclude.push(Line { ..line, names: [:folders, name] }.text())
  }

  expect compared_folders(starred) == compared_folders(plain)
}

test "links that loop don't multiply the work, however many patterns name them" {
  set_up(["a.c", "a.o"])
  for n in 0..50 { link("link{n}", ".") }
  job = leaving_out(List.filled_by(50, n => "**/link{n}/**/*.o") + ["/a.o"])
  expect not compares(job, "a.o") and compares(job, "a.c")
}
