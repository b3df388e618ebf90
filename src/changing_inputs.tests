// Another program changes the inputs just as they're being recorded.
import codec
import file_details
import io
import sim
import server/scenarios { CommandResult, main_host, remove_file, run_command, write_file }
import ./disk { path_of }
import ./inputs
import ./jobs { Job }

with scenarios

const plain = Job { command: ["check"], folder: "/here", inputs: ["a", "src"] }

const with_patterns = Job { ..plain, inputs: ["src"], exclude: ["out/"], exclude_from: ["rules"] }

fn print_fingerprint(job: Job) -> u8 {
  recorded = inputs.record(job) catch _ { return 1 }
  Console.print(recorded.fingerprint.map(digest => codec.hex(digest)) else "changing")
  0
}

const changing = CommandResult { stdout: "changing\n" }

// Runs `scene` on a machine whose command prints this job's fingerprint.
fn with_job(job: Job, scene: fn()) {
  scenarios.run(() => print_fingerprint(job), autostart: false, files: [("rules", "*.o")], scene)
}

// Pauses a reading before this file operation, to make a change. Also returns whether it got there.
fn read_with_change_at(operation: Int, change: fn()) -> (CommandResult, Bool) {
  (printed, changed) =
    sim.pause_at_file_operation(operation, 1m, () => run_command(""), _ => change())
  (printed, changed is not none)
}

// What's printed before a change, with the change in mid-reading, and after it.
data Printed { before: CommandResult, during: CommandResult, after: CommandResult }

// Makes the change at each file operation in turn, until a reading has no more. `set_up` has to
// undo it.
fn change_at_each_operation(set_up: fn(), change: fn(), check: fn(Printed)) {
  var operation = 1
  loop {
    set_up()
    before = run_command("")
    (during, was_changed) = read_with_change_at(operation, change)
    expect before != changing
    check(Printed { before, during, after: run_command("") })
    if not was_changed { break }
    operation += 1
  }

  expect operation > 1
}

fn Printed.is_of_one_moment(self) -> Bool {
  @during.exit_code == 0 and [@before, @after, changing].has(@during)
}

test "a fingerprint is of one moment, and never a mix of old files and new" {
  is_removed = each(false, true)
  with_job(
    plain,
    () => change_at_each_operation(
      () => for name in ["a", "src/b"] { write_file(name, "one") },
      () => {
        write_file("a", "three")
        if is_removed { remove_file("src/b") } else { write_file("src/b", "three") }
      },
      printed => { expect printed.is_of_one_moment() },
    ),
  )
}

fn set_up_build() {
  write_file("rules", "*.o")
  for name in ["src/a", "src/a.o", "src/out/b"] { write_file(name, "") }
  make("src/b.o", :nothing)
}

test "what's left out may change at any point of the reading" {
  with_job(
    with_patterns,
    () => change_at_each_operation(
      set_up_build,
      () => {
        remove_file("src/a.o")
        write_file("src/b.o", "")
        write_file("src/out/b", "two")
      },
      (Printed { before, during, after }) => {
        expect during.exit_code == 0 and during == before and after == before
      },
    ),
  )
}

test "a fingerprint never mixes old patterns with new files" {
  is_removed = each(false, true)
  with_job(
    with_patterns,
    () => change_at_each_operation(
      set_up_build,
      () => if is_removed { remove_file("rules") } else { write_file("rules", "a") },
      printed => { expect printed.is_of_one_moment() },
    ),
  )
}

type Kind = nothing | file | folder | pipe | link_to_file | link_to_folder | link_to_itself

fn make(name: Str, kind: Kind) {
  path = path_of(name)
  main_host()
    .run_function(
      () => {
        io.remove_tree(path)
        match kind {
          :nothing => {}
          :file => io.save(path, "new")
          :folder => {
            io.make_folders(path)
            io.save("{path}/b", "new")
            file_details.make_symlink("b", "{path}/link")
          }
          :pipe => file_details.make_pipe(path, 0o600)
          :link_to_file => file_details.make_symlink("/here/other/b", path)
          :link_to_folder => file_details.make_symlink("/here/other", path)
          :link_to_itself => file_details.make_symlink(path_of("/here/{name}"), path)
        }
      } catch e {
        panic("{name} can't be made: {e}")
      }
    )
}

fn with_tree(job: Job, scene: fn()) {
  with_job(job, () => {
    for name in ["src/z", "other/b"] { write_file(name, "") }
    scene()
  })
}

fn make_unreadable(name: Str) {
  main_host().run_function(() => file_details.chmod(path_of(name), 0) catch e { panic("{e}") })
}

test "whatever a name becomes, at any point of the reading, the caller isn't refused" {
  was = each(Kind.file, Kind.folder, Kind.link_to_folder)
  becomes = each(Kind.all)
  with_tree(
    each(plain, with_patterns),
    () => change_at_each_operation(
      () => make("src/name", was),
      () => make("src/name", becomes),
      printed => { expect printed.during.exit_code == 0 },
    ),
  )
}

test "what can't be read is refused, whatever changes beside it, and whenever" {
  becomes = each(Kind.nothing, Kind.link_to_itself)
  with_tree(each(plain, with_patterns), () => {
    make_unreadable("src/z")
    change_at_each_operation(
      () => make("src/name", :file),
      () => make("src/name", becomes),
      printed => { expect printed.during.exit_code == 1 },
    )
  })
}

test "a file of patterns that's caught half written doesn't get the caller refused" {
  locked = each("src/a.o", "src/b.o")
  with_tree(with_patterns, () => {
    for name in ["rules", "src/a.o", "src/b.o/c"] { write_file(name, "") }
    for n in 0..20 { write_file("src/file{n}", "") }
    make_unreadable(locked)
    expect read_with_change_at(20, () => write_file("rules", "*.o")).0 == changing
  })
}
