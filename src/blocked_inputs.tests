// A mount hangs under one caller, on the real main, while others use the daemon. The fake disk
// never holds up a look at a name, so test/blocked_folder.py covers a job's folder.
import exec { Script }
import server/scenarios { CommandResult, run_command, set_disk_fault, start_command, wait }
import ./daemon_helpers { Setup, with_daemon }

with scenarios

table Stuck | options: Str            | stalled: Str {
  input     | "-i mount/a"            | "mount/a"
  folder_of | "-i mount"              | "mount"
  below     | "-i free -i mount"      | "mount/deep/b"
  both      | "-C mount/deep -i ../a" | "mount"
  patterns  | "-X mount/a"            | "mount/a"
}

const machine = Setup {
  settings: ["JOINRUN_DIR=/run/joinrun", "PATH=/bin"],
  files: [("free", ""), ("mount/a", ""), ("mount/deep/b", "")],
  programs: [
    ("stuck", Script { steps: [:stdout("ran")] }),
    ("quick", Script { steps: [:stdout("ok")] }),
    ("slow", Script { steps: [:stdout("a"), :sleep(5s), :stdout("b")] }),
    ("endless", Script { steps: [:sleep(100h)] }),
  ],
  max_open_files: 50,  // That's room for three runs.
}

fn has_started(program: Str) -> Bool { Exec.calls.any(call => call[0] == program) }

fn check_that_others_are_served() {
  expect run_command("run -t 1s -i free quick") == CommandResult { stdout: "ok" }
  expect run_command("run -t 1s -i . -x mount/ quick") == CommandResult { stdout: "ok" }
}

test "whatever is stuck, others are served, get their output and can stop their commands" {
  stuck = each(Stuck.all)
  with_daemon(machine, _ => {
    following = start_command("run slow")
    leaving = start_command("run endless")
    wait(1s)
    set_disk_fault(:stalled(stuck.stalled))
    waiting = start_command("run {stuck.options} stuck")
    wait(1s)
    check_that_others_are_served()

    leaving.signal(:kill)
    wait(1s)
    expect Exec.signals.has(:term)
    expect following.wait_for_exit(5s) == 0 and following.stdout() == "ab"

    expect waiting.wait_for_exit(5m) is none
    set_disk_fault(:ok)
    expect waiting.wait_for_exit(2s) == 0 and waiting.stdout() == "ran"
  })
}

test "whatever is stuck, its callers can leave, and then take no room and start nothing" {
  stuck = each(Stuck.all)
  times_out = each(true, false)
  with_daemon(machine, _ => {
    set_disk_fault(:stalled(stuck.stalled))
    for _ in 0..6 {
      caller = start_command("run -t 2s {stuck.options} stuck")
      wait(1s)
      if not times_out { caller.signal(:term) }
      expect caller.wait_for_exit(2s) == if times_out { 124 } else { 143 }
    }

    check_that_others_are_served()
    set_disk_fault(:ok)
    wait(1m)
    expect not has_started("stuck")
  })
}

test "whatever is stuck, the daemon stops at once" {
  stuck = each(Stuck.all)
  with_daemon(machine, daemon => {
    set_disk_fault(:stalled(stuck.stalled))
    _ = start_command("run {stuck.options} stuck")
    wait(1s)
    daemon.signal(:term)
    expect daemon.wait_for_exit(1s) == 143
  })
}
