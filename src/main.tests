// These tests run the real main on a simulated machine, with scripted commands. The scripts in
// test/ use real ones.
import exec { Script }
import net
import sim
import server/scenarios {
  CommandResult, HostProcess, main_host, run_command, start_command, wait, write_file,
}
import ./daemon_helpers { Setup, start_daemon, with_daemon }
import ./wire

with scenarios

// It takes 20 s, and writes at the start, the middle and the end.
const slow_check = Script {
  steps: [:stdout("one\n"), :sleep(10s), :stderr("two\n"), :sleep(10s), :stdout("three")],
  code: 3,
}

const machine = Setup { files: [("a.c", "int a;")], programs: [("check", slow_check)] }

// Each program that has been started, apart from the daemon's readers.
fn commands() -> List<List<Text>> { Exec.calls.filter(call => call[0] != "/proc/self/exe") }

// Talks to the daemon directly, as an editor might, and returns all that it sends back.
fn ask(request: Str) -> List<u8> {
  main_host().run_function(() => {
    var reply = List<u8>()
    {
      socket = net.connect_at("/home/ann/.local/state/joinrun/socket")
      socket.add("{request}\n")
      while socket.next() is some(bytes) { reply.extend(bytes) }
    } catch e {
      panic("the call failed: {e}")
    }

    reply
  })
}

test "a request on the socket gets the output in frames, and then the ending" {
  with_daemon(machine, _ => {
    expect ask(`{"job":{"command":["check"],"folder":"/here","inputs":["a.c"]}}`) == concat([
      wire.frame(:stdout, "one\n"),
      wire.frame(:stderr, "two\n"),
      wire.frame(:stdout, "three"),
      wire.ending_frame(:exited(3)),
    ])
  })
}

test "a bad request is refused, and runs nothing" {
  with_daemon(machine, _ => {
    reply = ask(each("", "check", `{"job":{"command":[],"folder":"/here"}}`))
    expect reply.starts_with("x") and reply.contains("the request is invalid")
    expect commands().is_empty()
  })
}

test "a bad stdin gets only a message, and runs nothing" {
  with_daemon(machine, _ => {
    expect ask(`{"job":{"command":["check"],"folder":"/here"},"stdin":"!"}`) == wire.ending_frame(
      :failed("the request is invalid: stdin has to be standard base64, with its padding")
    )

    expect commands().is_empty()
  })
}

test "only one daemon runs at a time, and another can follow it" {
  with_daemon(machine, first => {
    expect run_command("serve") == CommandResult {
      exit_code: 125,
      stderr: "joinrun: a daemon is already running in /home/ann/.local/state/joinrun\n",
    }

    first.signal(each(:term, :kill))
    expect first.wait_for_exit(1s) is not none
    expect start_daemon().exit_code() is none
    expect ask(`{"job":{"command":["check"],"folder":"/here"}}`).contains("three")
  })
}

const whole = CommandResult { exit_code: 3, stdout: "one\nthree", stderr: "two\n" }

fn result_of(caller: HostProcess) -> CommandResult {
  exit_code = caller.wait_for_exit(1m) else panic("the caller is still waiting")
  CommandResult { exit_code, stdout: caller.stdout(), stderr: caller.stderr() }
}

test "a latecomer gets the earlier output, and then follows live" {
  with_daemon(machine, _ => {
    first = start_command("run -i a.c check")
    wait(5s)
    late = start_command("run --input ./a.c -C /here -- check")
    wait(1s)
    expect late.stdout() == "one\n" and late.stderr() == ""
    expect result_of(first) == whole and result_of(late) == whole
    expect commands() == [["check"]]
  })
}

test "a finished result isn't used again" {
  with_daemon(machine, _ => {
    expect run_command("run check") == whole and run_command("run check") == whole
    expect commands().size == 2
  })
}

test "a caller doesn't join once an input has changed, but the next one joins it" {
  with_daemon(machine, _ => {
    first = start_command("run -i a.c check")
    wait(1s)
    write_file("a.c", "int b;")
    callers = [first, start_command("run -i a.c check"), start_command("run -i a.c check")]
    expect callers.all(caller => result_of(caller) == whole) and commands().size == 2
  })
}

table Second       | line: Str                          | joins: Bool {
  same             | "CC=gcc run -e CC check"           | true
  value_given      | "run -e CC=gcc check"              | true
  unnamed_variable | "CC=gcc EDITOR=vi run -e CC check" | true
  later_value      | "run -e CC=clang -e CC=gcc check"  | true
  later_unset      | "run -e CC=gcc -e CC check"        | false
  other_value      | "CC=clang run -e CC check"         | false
  empty_value      | "CC= run -e CC check"              | false
  unset            | "run -e CC check"                  | false
  other_path       | "CC=gcc PATH=/opt run -e CC check" | false
  other_argument   | "CC=gcc run -e CC check -e"        | false
  other_folder     | "CC=gcc run -e CC -C /tmp check"   | false
  other_inputs     | "CC=gcc run -e CC -i a.c check"    | false
  other_patterns   | "CC=gcc run -e CC -x a.o check"    | false
  pattern_file     | "CC=gcc run -e CC -X none check"   | false
  empty_stdin      | "CC=gcc run -e CC --stdin check"   | false
}

test "a caller joins only if it asks for the same thing" {
  second = each(Second.all)
  with_daemon(machine, _ => {
    first = start_command("CC=gcc run -e CC check")
    expect run_command(second.line) == whole and result_of(first) == whole
    expect commands().size == if second.joins { 1 } else { 2 }
  })
}

test "callers share only if they gave the same patterns in the same order, on the socket too" {
  with_daemon(machine, _ => {
    lines = ["-x *.o", "-x *.o -x *.a", "-x *.a -x *.o", "--exclude *.o -x *.a"]
    for line in lines { _ = start_command("run -i . {line} check") }
    wait(1s)
    write_file("a.o", "")
    reply = ask(
      `{"job":{"command":["check"],"folder":"/here","inputs":["."],"exclude":["*.o"],`
        + `"variables":{"PATH":"/bin","HOME":"/home/ann"}}}`
    )

    expect reply.ends_with(wire.ending_frame(:exited(3))) and commands().size == 3
  })
}

test "a bad pattern is quoted, and runs nothing" {
  with_daemon(machine, _ => {
    expect run_command("run -i . -x a[b check") == CommandResult {
      exit_code: 125,
      stderr: "joinrun: the pattern \"a[b\" has an unclosed [\n",
    }

    expect commands().is_empty()
  })
}

test "the caller who started a run can leave without stopping it" {
  with_daemon(machine, _ => {
    first = start_command("run check")
    wait(1s)
    second = start_command("run check")
    wait(1s)
    match each(0..3) {
      0 => first.signal(:int)
      1 => first.signal(:kill)
      else => first.close_output()
    }

    expect result_of(second) == whole and commands().size == 1
  })
}

test "the last caller to leave stops the command, and the next one starts afresh" {
  with_daemon(machine, _ => {
    callers = [start_command("run check"), start_command("run check")]
    for caller in callers {
      wait(1s)
      expect Exec.signals.is_empty()
      caller.signal(:kill)
    }

    wait(100ms)
    expect Exec.signals.has(:term)
    expect run_command("run check") == whole and commands().size == 2
  })
}

test "a caller whose daemon ends doesn't take part of the output for the whole" {
  with_daemon(machine, server => {
    caller = start_command("run check")
    wait(1s)
    server.signal(each(:term, :kill))
    expect result_of(caller) == CommandResult {
      exit_code: 125,
      stdout: "one\n",
      stderr: "joinrun: lost the daemon before the end of the output\n",
    }
  })
}

test "each failure has its exit code" {
  with_daemon(machine, _ => {
    Exec.only_scripts = true
    Exec.register("/proc/self/exe", Script { is_main: true })
    Exec.register("notes.txt", Script { runnable: false })
    expect run_command("run nope")
      == CommandResult { exit_code: 127, stderr: "joinrun: nope: command not found\n" }
    expect run_command("run notes.txt").exit_code == 126
    for line in [
      "run",
      "run -e =1 check",
      "run -C nowhere check",
      "run -C a.c check",
      "JOINRUN_DIR=/tmp run check",
    ] {
      expect run_command(line) is CommandResult { exit_code: 125, stdout: "", stderr }
        and stderr != ""
    }
  })
}

test "each caller has its own timeout" {
  with_daemon(machine, _ => {
    hasty = start_command("run -t 5s check")
    wait(1s)
    patient = start_command("run --timeout 1m check")
    wait(3s)
    expect hasty.exit_code() is none
    expect hasty.wait_for_exit(1500ms) == 124
    expect hasty.stdout() == "one\n" and hasty.stderr() == "joinrun: timed out\n"
    expect result_of(patient) == whole and commands().size == 1
  })
}

test "a timeout stops the command if nobody else wants it" {
  with_daemon(machine, _ => {
    expect run_command("run -t 5s check").exit_code == 124
    wait(100ms)
    expect Exec.signals.has(:term)
  })
}

test "the daemon keeps a caller's time too" {
  with_daemon(machine, _ => {
    reply = ask(`{"job":{"command":["check"],"folder":"/here"},"timeout_ms":5000}`)
    expect reply == wire.frame(:stdout, "one\n")
    wait(100ms)
    expect Exec.signals.has(:term)
  })
}

test "a timeout can be as long as you like, but not zero" {
  with_daemon(machine, _ => {
    expect run_command("run -t 1000000h check") == whole
    longest = `{"job":{"command":["check"],"folder":"/here"},"timeout_ms":9223372036854775807}`
    expect ask(longest).ends_with(wire.ending_frame(:exited(3)))
    expect run_command("run -t 0s check").exit_code == 125
  })
}

test "a command that writes too much is stopped, and all its callers get the same" {
  with_daemon(machine, server => {
    server.signal(:kill)
    expect run_command("serve --max-output lots").exit_code == 125
    _ = start_command("serve --max-output 1K")
    wait(1s)

    Exec.register("flood", Script {
      steps: [:stdout("one\n"), :sleep(5s), :stdout("x".repeat(1024)), :sleep(1h)],
    })

    callers = [start_command("run flood"), start_command("run flood")]
    for caller in callers {
      expect result_of(caller) == CommandResult {
        exit_code: 125,
        stdout: "one\n",
        stderr: "joinrun: the command was stopped, since its output passed the daemon's --max-output of 1024 bytes\n",
      }
    }

    expect Exec.signals.has(:term) and run_command("run check") == whole
  })
}

test "a command isn't run if its output has nowhere to go, but one that's underway is joined" {
  with_daemon(machine, _ => {
    first = start_command("run check")
    wait(1s)
    main_host().edit_disk(disk => disk.denied = ["/home/ann/.local/state/joinrun"])
    refused = run_command("run check more")
    expect refused.exit_code == 125 and refused.stderr.contains("its output can't be stored")
    expect run_command("run check") == whole and result_of(first) == whole
    expect commands().size == 1
  })
}

test "neither end talks to another user" {
  with_daemon(machine, _ => {
    stranger = sockets.Credentials { process: 1, user: 1234, group: 1234 }
    Sockets.peer_credentials.answer_next(:known(stranger))
    Sockets.peer_credentials.answer_next(:known(stranger))
    expect run_command("run check").stderr == "joinrun: the daemon is another user's\n"
    wait(1s)

    // The caller checks first, and then the daemon.
    Sockets.peer_credentials.answer_next(:known(sockets.Credentials { ..stranger, user: 0 }))
    Sockets.peer_credentials.answer_next(:known(stranger))
    expect run_command("run check").stderr.contains("lost the daemon")
    expect commands().is_empty()
  })
}

test "callers who ask at the same moment share one run, in any order of tasks" {
  // With pauses of seconds, the hasty caller could come and go before the others had arrived.
  sim.set_max_delay(100ms)
  with_daemon(machine, _ => {
    results = simulate(only: [], () => tasks.map(["1m", "5s", "1m"], timeout => {
      run_command("run -i a.c -t {timeout} check")
    }))

    expect results[0] == whole and results[1].exit_code == 124 and results[2] == whole
    expect commands().size == 1
  })
}

test "callers who don't fit take turns, in any order of tasks, and leave all the room behind" {
  sim.set_max_delay(100ms)
  limit = each(5, 30)
  with_daemon(machine, server => {
    server.signal(:kill)
    _ = start_daemon(max_open_files: limit)
    lines = ["run check", "run -t 5s check", "run check a", "run check b", "run check"]
    results = simulate(only: [], () => tasks.map(lines, line => run_command(line)))
    for at, result in results {
      expect if at == 1 { result.exit_code == 124 } else { result == whole }
    }

    // However low the limit is, there's room for one run.
    wait(1m)
    earlier = commands().size
    for name in ["a", "b", "c"] { _ = start_command("run check {name}") }
    wait(1s)
    expect commands().size - earlier == if limit == 30 { 2 } else { 1 }
  })
}

test "whatever fails, the command's exit code only comes with all of its output" {
  with_daemon(machine, _ => {
    results = simulate(() => tasks.map_index(2, _ => run_command("run -i a.c -t 5m check")))
    for result in results {
      expect whole.stdout.starts_with(result.stdout)
      if result.exit_code == whole.exit_code { expect result == whole }
    }

    // One fault makes the command itself give up halfway, and callers have to agree on that too.
    // The other codes are for a caller that timed out, was cut off, or got SIGKILL or SIGTERM.
    stayed = results.filter(result => result.exit_code is not 124 | 125 | 137 | 143)
    if commands().size == 1 { expect stayed.all(result => result == stayed[0]) }
    expect stayed.all(result => result.exit_code is 1 | 3)
  })
}

// Restarts the daemon with room for only one run.
fn leave_room_for_one(server: HostProcess) {
  server.signal(:kill)
  _ = start_daemon(max_open_files: 5)
}

// Each is 100 KB, since Linux allows one argument 128 KiB.
fn long_arguments(count: Size) -> Text { " {"a".repeat(100_000)}".repeat(count) }

test "a caller with a long command waits its turn for over 30 s" {
  with_daemon(machine, server => {
    leave_room_for_one(server)
    Exec.register("build", Script { steps: [:sleep(45s)] })
    _ = start_command("run build")
    wait(1s)
    expect run_command("run check{long_arguments(10)}") == whole
  })
}

// What a caller may have to wait for.
type Delay = room | command

test "nothing but a caller's own timeout ends its wait" {
  delay = each(Delay.all)
  time = each(20s, 100s, 48h)
  arguments = long_arguments(each(0, 10))
  is_patient = each(true, false)
  with_daemon(machine, server => {
    leave_room_for_one(server)
    Exec.register("slow", Script { steps: [:sleep(time)], code: 3 })
    Exec.register("quick", Script { code: 3 })
    if delay is :room { _ = start_command("run slow") }
    wait(1s)

    option = if is_patient { "" } else { "-t {(time - 5s).ms()}ms " }
    program = if delay is :room { "quick" } else { "slow" }
    caller = start_command("run {option}{program}{arguments}")
    expect caller.wait_for_exit(time - 6s) is none
    expect caller.wait_for_exit(if is_patient { 7s } else { 2s })
      == if is_patient { 3 } else { 124 }
  })
}

test "callers who ask at the same moment share a run only if they piped the same bytes" {
  sim.set_max_delay(100ms)
  with_daemon(machine, _ => {
    texts = ["a\n", "b\n", "a\n", "a", "", "", "a\n"]
    results = simulate(
      only: [],
      () => tasks.map(texts, text => run_command("run --stdin check", input: text)),
    )

    expect results.all(result => result == whole) and commands().size == 4
  })
}

test "nothing runs until standard input has ended, and then the inputs are as they are" {
  with_daemon(machine, _ => {
    slow = start_command("run --stdin -i a.c check")
    slow.type_text("a")
    wait(1m)
    expect commands().is_empty()

    write_file("a.c", "int b;")
    quick = start_command("run --stdin -i a.c check", piped_input: "ab")
    wait(1s)
    slow.type_text("b")
    slow.close_input()
    expect result_of(slow) == whole and result_of(quick) == whole and commands().size == 1
  })
}

test "a timeout covers the wait for standard input, whether or not that ends" {
  does_end = each(true, false)
  with_daemon(machine, _ => {
    caller = start_command("run --stdin -t 5s check")
    caller.type_text("a")
    wait(4s)
    if does_end { caller.close_input() }
    expect caller.wait_for_exit(900ms) is none and caller.wait_for_exit(200ms) == 124
    expect caller.stderr() == "joinrun: timed out\n"
    wait(1m)
    expect commands().size == if does_end { 1 } else { 0 }
  })
}

test "whatever fails, a command is only started once all of its standard input is stored" {
  text = "line\n".repeat(2000)
  with_daemon(machine, _ => {
    result = simulate(() => run_command("run --stdin -t 5m check", input: text))
    expect whole.stdout.starts_with(result.stdout)
    if result.exit_code == whole.exit_code { expect result == whole }
    if not commands().is_empty() {
      expect Disk.write_at.calls.any(
        call => call.args.data == text.bytes and call.result is some(:done)
      )
    }
  })
}
