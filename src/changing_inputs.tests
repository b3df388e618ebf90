// Another program changes the inputs just as they're being recorded.
import codec
import sim
import server/scenarios { remove_file, run_command, write_file }
import ./inputs
import ./jobs { Job }

fn print_fingerprint() -> u8 {
  job = Job { command: ["check"], folder: "/here", inputs: ["a", "src"] }
  recorded = inputs.record(job) catch _ { return 1 }
  Console.print(recorded.fingerprint.map(digest => codec.hex(digest)) else "changing")
  0
}

test "a fingerprint is of one moment, and never a mix of old files and new" with scenarios {
  files: [(Str, [u8])] = [("a", "one"), ("src/b", "one")]
  scenarios.run(print_fingerprint, autostart: false, files: files, () => {
    before = run_command("")
    is_removed = each(false, true)
    operation = each(1..=40)
    (during, change) = sim.pause_at_file_operation(
      operation,
      1m,
      () => run_command(""),
      _ => {
        write_file("a", "three")
        if is_removed { remove_file("src/b") } else { write_file("src/b", "three") }
      },
    )

    if operation == 40 { expect change is none }  // So no operation was left out.
    expect during.exit_code == 0
    expect during == before or during == run_command("") or during.stdout == "changing\n"
  })
}
