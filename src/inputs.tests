import file_changes
import file_details
import system { FakeDisk }
import tasks
import ./disk_helpers { fingerprint_of, link, relink }
import ./places

with Fs, Disk, FileInfo, FileControl = FakeDisk.new()

const check = Job { command: ["check"], folder: "/here", inputs: ["a", "src", "absent", "link"] }

fn set_up() {
  io.make_folders("src/deep")
  for name in ["a", "other", "target"] { io.save("./{name}", "one") }
  io.save("src/deep/b", "one")
  io.save("src/.hidden", "one")
  link("link", "target")
  link("src/deep/loop", "/here/src")
  file_details.make_pipe("src/pipe", 0o600)
}

fn overwrite(path: Path, text: Str) { io.open_to_write(path).write_at(0, text) }

type Change =
  | contents
  | changed_and_put_back
  | replaced_by_a_copy
  | mode
  | removed
  | created
  | deep_in_a_folder
  | added_to_a_folder
  | target_of_a_link
  | link_turned_away_and_back
  | hidden_file

fn make(change: Change) {
  Fs.time += 1_000_000_000
  match change {
    :contents => overwrite("a", "two")
    :changed_and_put_back => {
      was = file_details.metadata("a", true) else panic("it was set up")
      overwrite("a", "two")
      overwrite("a", "one")
      file_details.set_times("a", was.modified, was.accessed)
    }
    :replaced_by_a_copy => io.rename("other", "a")
    :mode => file_details.chmod("a", 0o755)
    :removed => io.remove("a")
    :created => io.save("absent", "")
    :deep_in_a_folder => overwrite("src/deep/b", "two")
    :added_to_a_folder => io.save("src/deep/c", "")
    :target_of_a_link => overwrite("target", "two")
    :link_turned_away_and_back => for target in ["other", "target"] { relink("link", target) }
    :hidden_file => overwrite("src/.hidden", "two")
  }
}

test "every kind of change to an input is noticed" {
  set_up()
  before = fingerprint_of(check)
  make(each(Change.all))
  expect fingerprint_of(check) != before
}

test "a change that leaves the stamps alone is noticed" {
  set_up()
  var reading = Reading.start(Context {})
  files = survey(check.normalized("/here"), [], edit reading)
  before = digest(files, edit reading)
  overwrite("a", "two")
  expect digest(files, edit reading) != before and not reading.saw_change
}

test "every part of a large file counts, in any of the inputs" {
  set_up()
  size = 3 << 20
  path: Path = each("a", "src/deep/b", "target")
  io.save(path, List.filled(size, u8(0)))
  var reading = Reading.start(Context {})
  files = survey(check.normalized("/here"), [], edit reading)
  before = digest(files, edit reading)
  io.open_to_write(path).write_at(each(0, size / 2, size - 1), "x")
  expect digest(files, edit reading) != before and not reading.saw_change
}

test "reading an input, or changing another file, is no change" {
  set_up()
  before = fingerprint_of(check)
  Fs.time += 1_000_000_000
  _ = io.read("a")
  overwrite("other", "two")
  io.save("new", "")
  expect fingerprint_of(check) == before
}

test "a folder is the same by any name, but not once it's replaced" {
  io.make_folders("work")
  link("alias", "work")
  job = Job { command: ["check"], folder: "/here/work" }
  before = record(job)
  expect record(Job { ..job, folder: "/here/alias" }) == before

  io.rename("work", "moved")
  io.make_folders("work")
  expect record(job).fingerprint != before.fingerprint
}

test "what can't be recorded is refused" {
  set_up()
  expect record(Job { ..check, folder: "/nowhere" }) fails io.Error { reason: :missing, .. }
  expect record(Job { ..check, folder: "/here/a" }) fails io.Error { reason: :not_folder, .. }
  expect record(Job { ..check, inputs: ["src/pipe"] }) fails io.Error { reason: :not_file, .. }
  file_details.chmod("a", 0)
  expect record(check) fails io.Error { reason: :denied, .. }
}

// Where a link may point without reaching anything.
table DeadEnd    | target: Str {
  missing        | "nothing"
  through_a_file | "/here/a/x"
  itself         | "bad"
  below_itself   | "bad/x"
  into_a_ring    | "/here/ping"
  long_name      | too_long
  below_long     | "/here/long/x"
}

const too_long = "a".repeat(300)

test "a link that leads nowhere is recorded, however it's named, and replacing it is a change" {
  set_up()
  link("ping", "pong")
  link("pong", "ping")
  link("long", too_long)
  link("src/deep/bad", each(DeadEnd.all).target)

  input = each("src", "src/deep/bad", "src/deep/loop/deep/bad", "src/deep/bad/x")
  job = Job { ..check, inputs: [input] }
  before = record(job)
  expect before.fingerprint is not none and record(job) == before

  io.remove("src/deep/bad")
  io.make_folders("src/deep/bad")
  io.save("src/deep/bad/x", "")
  expect record(job).fingerprint != before.fingerprint
}

test "a link to something that can't be read is refused" {
  set_up()
  path: Path = each("target", "src/deep")
  file_details.chmod(path, 0)
  link("deep_link", "src/deep/b")
  expect record(Job { ..check, inputs: ["link", "deep_link"] }) fails io.Error {
    reason: :denied,
    ..,
  }
}

test "a file isn't taken for missing because the way to it is too long, or has too many links" {
  // Each folder has a link to the next.
  name = each("next", "n".repeat(200))
  for n in 0..50 {
    io.make_folders("./{n}")
    link("./{n}/{name}", "/here/{n + 1}")
  }

  io.save("50", "")
  job = Job { ..check, inputs: ["0"] }
  before = record(job).fingerprint
  overwrite("50", "two")
  expect before is not none and record(job).fingerprint != before
}

test "a refusal names the input, and not where its links lead" {
  set_up()
  link("alias", "src")
  (input, locked) = each(("link", "target"), ("alias", "src"), ("alias/deep/b", "src"))
  file_details.chmod(path_of(locked), 0)
  job = Job { ..check, inputs: [], exclude: ["*.o"] }
  expected = io.error(path_of("/here/{input}"), :denied)
  expect record(Job { ..job, inputs: [input] }) fails io.Error(e) and e == expected
  expect record(Job { ..job, exclude_from: [input] }) fails io.Error(e) and e.path == expected.path
}

test "a file that the daemon has yet to unlink is no change, unless it's in another folder" {
  set_up()
  daemon_folder = file_details.metadata("src/deep", true) else panic("it was set up")
  context = Context { daemon_folder_id: places.id_of(daemon_folder) }
  job = Job { ..check, exclude: if each(false, true) { ["*.o"] } else { [] } }
  before = record(job, context)
  Fs.time += 1_000_000_000
  for _ in 0..20 { _ = file_changes.create_temp("src/deep") }
  expect before.fingerprint is not none and record(job, context) == before
  _ = file_changes.create_temp("src")
  expect record(job, context) != before
}

// Its first listings each take this long, and time out after 30 s.
type SlowListings { left: Int, time: Duration }

SlowListings is Fs {
  fn list(edit self, at: system.At) -> Fs.list {
    if @left > 0 {
      @left -= 1
      _ = tasks.sleep(@time)
      if @time >= 30s { return :timed_out }
    }

    Fs.list(at)
  }

  forward begin,
    read,
    write,
    list_with_stat,
    stat_path,
    prefetch,
    mkdir,
    mkdir_above,
    rename,
    remove
}

test "a call that the library gives up on is made again, however often that happens" {
  set_up()
  expected = record(check)
  with Fs = SlowListings { left: each(1, 10), time: 30s } { expect record(check) == expected }
}

test "inputs that are held up at every reading get no fingerprint" {
  set_up()
  with Fs = SlowListings { left: 1000, time: 1s } { expect record(check).fingerprint is none }
  with Fs = SlowListings { left: 1000, time: 400ms } {
    expect record(check).fingerprint is not none
  }
}

test "what's busy without any wait is refused" {
  set_up()
  Fs.list.answer_next(:failed(:busy))
  expect record(check) fails io.Error { reason: :busy, .. }
}

test "a disk that's slow all along still gives a fingerprint" {
  set_up()
  for n in 0..10 { io.make_folders("src/{n}") }
  expected = record(check)
  with Fs = SlowListings { left: 1000, time: 1s } { expect record(check) == expected }
}
