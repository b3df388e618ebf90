// Another program changes the inputs just as they're being recorded.
import codec
import sim
import server/scenarios { remove_file, run_command, write_file }
import ./inputs
import ./jobs { Job }

fn print_fingerprint() -> u8 {
  print_fingerprint_of(Job { command: ["check"], folder: "/here", inputs: ["a", "src"] })
}

fn print_fingerprint_of(job: Job) -> u8 {
  recorded = inputs.record(job) catch _ { return 1 }
  Console.print(recorded.fingerprint.map(digest => codec.hex(digest)) else "changing")
  0
}

test "a fingerprint is of one moment, and never a mix of old files and new" with scenarios {
  files: [(Str, [u8])] = [("a", "one"), ("src/b", "one")]
  scenarios.run(print_fingerprint, autostart: false, files: files, () => {
    before = run_command("")
    is_removed = each(false, true)
    operation = each(1..=40)
    (during, change) = sim.pause_at_file_operation(
      operation,
      1m,
      () => run_command(""),
      _ => {
        write_file("a", "three")
        if is_removed { remove_file("src/b") } else { write_file("src/b", "three") }
      },
    )

    if operation == 40 { expect change is none }  // So no operation was left out.
    expect during.exit_code == 0
    expect during == before or during == run_command("") or during.stdout == "changing\n"
  })
}

fn print_kept_fingerprint() -> u8 {
  print_fingerprint_of(Job {
    command: ["check"],
    folder: "/here",
    inputs: ["src"],
    exclude: ["out/"],
    exclude_from: ["rules"],
  })
}

// Gives `check` what's printed before a change, with the change in mid-reading, and after it.
fn change_at_each_operation(change: fn(), check: fn(Str, Str, Str)) {
  files: [(Str, [u8])] = [("rules", "*.o"), ("src/a", ""), ("src/a.o", ""), ("src/out/b", "")]
  scenarios.run(print_kept_fingerprint, autostart: false, files: files, () => {
    before = run_command("")
    operation = each(1..=60)
    (during, changed) =
      sim.pause_at_file_operation(operation, 1m, () => run_command(""), _ => change())
    if operation == 60 { expect changed is none }  // So no operation was left out.
    expect during.exit_code == 0 and before.stdout != "changing\n"
    check(before.stdout, during.stdout, run_command("").stdout)
  })
}

test "what's left out may change at any point of the reading" with scenarios {
  change_at_each_operation(
    () => {
      remove_file("src/a.o")
      write_file("src/b.o", "")
      write_file("src/out/b", "two")
    },
    (before, during, after) => { expect during == before and after == before },
  )
}

test "a fingerprint never mixes old patterns with new files" with scenarios {
  is_removed = each(false, true)
  change_at_each_operation(
    () => if is_removed { remove_file("rules") } else { write_file("rules", "a") },
    (before, during, after) => { expect [before, after, "changing\n"].has(during) },
  )
}
