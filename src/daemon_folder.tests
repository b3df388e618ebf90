// The daemon's own folder is among the inputs, on the real main.
import exec { Script }
import server/scenarios { start_command, wait, write_file }
import ./daemon_helpers { Setup, with_daemon }

with scenarios

const machine = Setup {
  settings: ["JOINRUN_DIR=/here/state/joinrun", "PATH=/bin"],
  files: [("a.c", "int a;")],
  programs: [
    ("check", Script { steps: [:sleep(100h)] }),
    ("other", Script { steps: [:stdout("a"), :sleep(10s)] }),
  ],
}

fn runs_of_check() -> Int { Exec.calls.count(call => call[0] == "check") }

table Inputs    | options: Str {
  above         | "-i ."
  itself        | "-i state/joinrun"
  from_inside   | "-C state/joinrun -i ."
  with_patterns | "-i . -x *.o"
}

fn ask(inputs: Inputs) {
  _ = start_command("run {inputs.options} check")
  wait(1s)
}

// What may have the daemon do something.
table Errand    | line: Str {
  plain         | "run other"
  piped         | "run --stdin other"
  left_early    | "run -t 1s other"
  refused       | "run -x [ other"
  second_daemon | "serve"
}

test "callers share, whatever the daemon does for others meanwhile" {
  inputs = each(Inputs.all)
  with_daemon(machine, _ => {
    ask(inputs)
    _ = start_command(each(Errand.all).line, piped_input: "hi")
    for _ in 0..3 {
      ask(inputs)
      wait(5s)
    }

    expect runs_of_check() == 1
  })
}

test "any other file in the daemon's folder is compared, and so is one like its own elsewhere" {
  name =
    each("state/joinrun/note", "state/joinrun/tmp-1", "state/joinrun/lock", "state/tmp-1-2-3-4")
  inputs = each(Inputs.above, Inputs.with_patterns)
  with_daemon(machine, _ => {
    ask(inputs)
    write_file(name, "a")
    ask(inputs)
    expect runs_of_check() == 2
  })
}
