// Another program changes the inputs just as they're being recorded.
import codec
import file_details
import io
import sim
import server/scenarios { CommandResult, main_host, remove_file, run_command, write_file }
import ./disk { path_of }
import ./inputs
import ./jobs { Job }

fn print_fingerprint() -> u8 {
  print_fingerprint_of(Job { command: ["check"], folder: "/here", inputs: ["a", "src"] })
}

fn print_fingerprint_of(job: Job) -> u8 {
  recorded = inputs.record(job) catch _ { return 1 }
  Console.print(recorded.fingerprint.map(digest => codec.hex(digest)) else "changing")
  0
}

test "a fingerprint is of one moment, and never a mix of old files and new" with scenarios {
  files: [(Str, [u8])] = [("a", "one"), ("src/b", "one")]
  scenarios.run(print_fingerprint, autostart: false, files: files, () => {
    before = run_command("")
    is_removed = each(false, true)
    operation = each(1..=40)
    (during, change) = sim.pause_at_file_operation(
      operation,
      1m,
      () => run_command(""),
      _ => {
        write_file("a", "three")
        if is_removed { remove_file("src/b") } else { write_file("src/b", "three") }
      },
    )

    if operation == 40 { expect change is none }  // So no operation was left out.
    expect during.exit_code == 0
    expect during == before or during == run_command("") or during.stdout == "changing\n"
  })
}

fn print_kept_fingerprint() -> u8 {
  print_fingerprint_of(Job {
    command: ["check"],
    folder: "/here",
    inputs: ["src"],
    exclude: ["out/"],
    exclude_from: ["rules"],
  })
}

// Gives `check` what's printed before a change, with the change in mid-reading, and after it.
fn change_at_each_operation(change: fn(), check: fn(Str, Str, Str)) {
  files: [(Str, [u8])] = [("rules", "*.o"), ("src/a", ""), ("src/a.o", ""), ("src/out/b", "")]
  scenarios.run(print_kept_fingerprint, autostart: false, files: files, () => {
    before = run_command("")
    operation = each(1..=60)
    (during, changed) =
      sim.pause_at_file_operation(operation, 1m, () => run_command(""), _ => change())
    if operation == 60 { expect changed is none }  // So no operation was left out.
    expect during.exit_code == 0 and before.stdout != "changing\n"
    check(before.stdout, during.stdout, run_command("").stdout)
  })
}

test "what's left out may change at any point of the reading" with scenarios {
  change_at_each_operation(
    () => {
      remove_file("src/a.o")
      write_file("src/b.o", "")
      write_file("src/out/b", "two")
    },
    (before, during, after) => { expect during == before and after == before },
  )
}

test "a fingerprint never mixes old patterns with new files" with scenarios {
  is_removed = each(false, true)
  change_at_each_operation(
    () => if is_removed { remove_file("rules") } else { write_file("rules", "a") },
    (before, during, after) => { expect [before, after, "changing\n"].has(during) },
  )
}

type Kind = nothing | file | folder | pipe | link_to_file | link_to_folder | link_to_itself

fn make(name: Str, kind: Kind) {
  path = path_of(name)
  main_host()
    .run_function(
      () => {
        io.remove_tree(path)
        match kind {
          :nothing => {}
          :file => io.save(path, "new")
          :folder => {
            io.make_folders(path)
            io.save("{path}/b", "new")
            file_details.make_symlink("b", "{path}/link")
          }
          :pipe => file_details.make_pipe(path, 0o600)
          :link_to_file => file_details.make_symlink("/here/other/b", path)
          :link_to_folder => file_details.make_symlink("/here/other", path)
          :link_to_itself => file_details.make_symlink(path_of("/here/{name}"), path)
        }
      } catch e {
        panic("{name} can't be made: {e}")
      }
    )
}

// Has `src/name` change at each file operation of a reading in turn, and gives `check` the result.
fn change_kind_at_each_operation(was: Kind, becomes: Kind, check: fn(CommandResult)) {
  var operation = 1
  loop {
    make("src/name", was)
    (during, change) = sim.pause_at_file_operation(
      operation,
      1m,
      () => run_command(""),
      _ => make("src/name", becomes),
    )

    if change is none { return }
    check(during)
    operation += 1
  }
}

fn with_tree(has_patterns: Bool, scene: fn()) {
  scenarios.run(
    () => if has_patterns { print_kept_fingerprint() } else { print_fingerprint() },
    autostart: false,
    files: [("rules", "*.o"), ("src/z", ""), ("other/b", "")],
    scene,
  )
}

test "whatever a name becomes, at any point of the reading, the caller isn't refused"
    with scenarios {
  was = each(Kind.file, Kind.folder, Kind.link_to_folder)
  becomes = each(Kind.all)
  with_tree(each(false, true), () => change_kind_at_each_operation(was, becomes, during => {
    expect during.exit_code == 0
  }))
}

test "what can't be read is refused, whatever changes beside it, and whenever" with scenarios {
  becomes = each(Kind.nothing, Kind.link_to_itself)
  with_tree(each(false, true), () => {
    main_host().run_function(() => file_details.chmod("src/z", 0) catch e { panic("{e}") })
    change_kind_at_each_operation(:file, becomes, during => { expect during.exit_code == 1 })
  })
}

test "a file of patterns that's caught half written doesn't get the caller refused" with scenarios {
  locked = each("src/a.o", "src/b.o")
  with_tree(true, () => {
    for name in ["rules", "src/a.o", "src/b.o/c"] { write_file(name, "") }
    for n in 0..20 { write_file("src/file{n}", "") }
    main_host().run_function(() => file_details.chmod(path_of(locked), 0) catch e { panic("{e}") })
    (during, _) =
      sim.pause_at_file_operation(20, 1m, () => run_command(""), _ => write_file("rules", "*.o"))
    expect during == CommandResult { stdout: "changing\n" }
  })
}
