import exec { FakeExec, FakeStreams, Script, Scripts }
import system { FakeDisk, FakeLog }
import unix { FakeMachine, FakeProcess }
import ./hub { Ticket }
import ./hub_helpers { join, read_to_end }

with Fs, Disk, FileInfo, FileControl = FakeDisk.new(),
  Exec, Scripts = FakeExec.new(),
  Net = FakeStreams.new(),
  Process = FakeProcess.new(),
  Machine = FakeMachine.new(),
  Log = FakeLog.new(),
  Hub = hub.State.new(".", 1 << 20, 1024)

const make = Job { command: ["make", "all"], folder: "/here" }

fn with_runner(scene: fn()) { tasks.cancel_when(scene, () => run_all(".")) }

test "both streams are stored in order, and then the exit code" {
  Exec.register("make", Script { steps: [:stderr("a"), :sleep(1s), :stdout("b")], code: 3 })
  with_runner(() => {
    (output, ending) = read_to_end(join(make))
    expect output == wire.frame(:stderr, "a") + wire.frame(:stdout, "b") and ending == :exited(3)
  })

  expect Exec.calls == [["make", "all"]]
}

test "a command that can't start ends its run" {
  Exec.only_scripts = true
  with_runner(() => {
    expect read_to_end(join(make)).1 == :not_found("make: command not found")
    Exec.register("make", Script { runnable: false })
    expect read_to_end(join(make)).1 == :not_runnable("make: it isn't a program")
  })
}

test "a folder that can't be entered isn't blamed on the program" {
  at_working_folder = each(true, false)
  Exec.spawn.answer_next(:failed(:not_folder))
  FileInfo.take_cause.answer_next(unix.SystemError { number: 20, at_working_folder })
  with_runner(() => {
    expect read_to_end(join(make)).1
      == if at_working_folder {
        Ending.failed("make couldn't be started: it isn't a folder")
      } else {
        Ending.not_runnable("make: not a directory")
      }
  })
}

test "a command is asked to stop when its last caller leaves, and then killed" {
  Exec.register("make", Script { steps: [:sleep(1h)], ignores_signals: true })
  with_runner(() => {
    first = join(make)
    second = join(make)
    _ = tasks.sleep(1s)
    _ = take first
    _ = tasks.sleep(1m)
    expect Exec.calls.size == 1 and Exec.signals.is_empty()

    _ = take second
    _ = tasks.sleep(1s)
    expect Exec.signals.has(:term) and not Exec.signals.has(:kill)
    _ = tasks.sleep(grace)
    expect Exec.signals.has(:kill)
  })
}

test "a command whose output can't be stored is stopped, and its callers are told" {
  Exec.register("make", Script { steps: [:stdout("building"), :sleep(1h)] })
  Fs.free_bytes = 0
  with_runner(() => {
    expect read_to_end(join(make)) is ([], :failed(why)) and why.contains("stored")
    expect Exec.signals.has(:term)
  })
}

test "a command that's being stopped for its output isn't joined" {
  Exec.register("make", Script { steps: [:stdout("building"), :sleep(1h)], ignores_signals: true })
  Fs.free_bytes = 0
  with_runner(() => {
    first = join(make)
    _ = tasks.sleep(1s)
    expect Exec.signals.has(:term) and Hub.next_piece(first.seat.run, 0) is none
    expect join(make).is_first
  })
}

fn join_with_stdin(take bytes: jobs.StdinBytes) -> Ticket {
  join(Job { ..make, stdin: Frozen.of(bytes) })
}

// A scripted command can't read a file, so test/piping.py checks what a real one gets.
test "a command's standard input is stored in a file, which is then gone" {
  Exec.register("make", Script { code: 3 })
  with_runner(() => {
    expect read_to_end(join_with_stdin(copy "hi".bytes)).1 == :exited(3)
  })

  expect Disk.write_at.calls.map(call => call.args.data) == ["hi".bytes]
  expect Exec.start_settings[0].input is :conn(_)
  expect Fs.open_count() == 0 and io.list_names(".").is_empty()
}

test "a command isn't run if only part of its standard input can be stored" {
  Fs.free_bytes = 5000
  with_runner(() => {
    expect read_to_end(join_with_stdin(List.filled(10_000, u8(0)))) is ([], :failed(why))
      and why.contains("its standard input can't be stored")
  })

  expect Exec.calls.is_empty()
  expect Fs.open_count() == 0 and io.list_names(".").is_empty()
}
