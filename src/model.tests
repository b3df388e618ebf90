// Callers come, go and time out on the real main, and a plain model says what each has been given.
import exec { Script }
import server/scenarios { HostProcess, start_command, wait, write_file }
import ./daemon_helpers { Setup, with_daemon }

// Each row differs from `plain` in one way. `respelled` is the only one that asks for the same.
table Ask     | line: Str                                   | folder: Str | compiler: Str? | inputs: [Str] {
  plain       | "run -i a.c check"                          | "/here"     | none           | ["a.c"]
  respelled   | "run -C sub/.. -e CC -i ./a.c -i a.c check" | "/here"     | none           | ["a.c"]
  argument    | "run -i a.c check lint"                     | "/here"     | none           | ["a.c"]
  in_sub      | "run -C sub -i /here/a.c check"             | "/here/sub" | none           | ["a.c"]
  gcc         | "run -e CC=gcc -i a.c check"                | "/here"     | "gcc"          | ["a.c"]
  clang       | "run -e CC=clang -i a.c check"              | "/here"     | "clang"        | ["a.c"]
  two_inputs  | "run -i a.c -i sub check"                   | "/here"     | none           | ["a.c", "sub/b.c"]
  piped       | "run --stdin -i a.c check"                  | "/here"     | none           | ["a.c"]
  piped_other | "run --stdin -i a.c check"                  | "/here"     | none           | ["a.c"]
  no_inputs   | "run check"                                 | "/here"     | none           | []
}

// Every caller has a standard input, which only matters with --stdin.
fn Ask.input(self) -> Str {
  if self is :piped_other | :respelled { "int b;" } else { "int a;" }
}

fn is_same(one: Ask, other: Ask) -> Bool {
  one == other or (one is :plain | :respelled and other is :plain | :respelled)
}

// Events are 3 s apart and commands write every 10 s, so no two things happen at the same moment.
table Patience | option: Str   | limit: Duration {
  endless      | ""            | 1h
  short        | "-t 4500ms "  | 4500ms
  medium       | "-t 13500ms " | 13500ms
  long         | "-t 1m "      | 1m
}

table File | path: Str {
  top      | "a.c"
  nested   | "sub/b.c"
  unnamed  | "notes"
}

type Event =
  | arrive(Ask, Patience)
  | repeat(u8, Patience)  // Asks for what an earlier caller did, so that joining is common.
  | leave(u8)
  | change(File)
  | idle

type Events = List<Event> where it.size <= 12

// No two runs write the same bytes or exit with the same code.
fn script(run: Size) -> Script {
  Script {
    steps: [
      :stdout("{run} began\n"),
      :sleep(10s),
      :stderr("{run} warned\n"),
      :sleep(10s),
      :stdout("{run} ended"),
    ],
    code: 10 + run,
  }
}

data Run { ask: Ask, began: Duration, is_stale: Bool = false }
data Caller { process: HostProcess, ask: Ask, run: Size, leaves: Duration, leaving_code: Int = 124 }
data Model { runs: List<Run> = [], callers: List<Caller> = [], now: Duration = 0s }

fn Model.ends(self, run: Size) -> Duration { @runs[run].began + 20s }

fn Model.is_wanted_at(self, run: Size, time: Duration) -> Bool {
  @callers.any(caller => caller.run == run and time < caller.leaves)
}

fn Model.run_to_join(self, ask: Ask) -> Size? {
  for at, run in @runs {
    is_underway = @now < @ends(at) and @is_wanted_at(at, @now)
    if is_underway and is_same(run.ask, ask) and not run.is_stale { return at }
  }

  none
}

fn Model.arrive(edit self, ask: Ask, patience: Patience) {
  run = @run_to_join(ask) else @runs.size
  if run == @runs.size {
    Exec.register_once("check", script(run))
    @runs.push(Run { ask, began: @now })
  }

  process =
    start_command(ask.line.replace("run ", "run {patience.option}"), piped_input: ask.input())
  @callers.push(Caller { process, ask, run, leaves: @now + patience.limit })
}

fn Model.pass(edit self, time: Duration) {
  wait(time)
  @now += time
}

fn Model.play(edit self, event: Event) {
  match event {
    :arrive(ask, patience) => @arrive(ask, patience)
    :repeat(which, patience) => {
      ask = if @callers.is_empty() { Ask.plain } else { @callers[Int(which) % @callers.size].ask }
      @arrive(ask, patience)
    }
    :leave(which) => if not @callers.is_empty() {
      edit caller = @callers[Int(which) % @callers.size]
      caller.process.signal(:kill)
      if @now < caller.leaves { (caller.leaves, caller.leaving_code) = (@now, 137) }
    }
    :change(file) => {
      write_file(file.path, "saved at {@now}")
      for edit run in @runs {
        if run.ask.inputs.has(file.path) { run.is_stale = true }
      }
    }
    :idle => @pass(9s)
  }

  @pass(3s)
}

fn Model.check_callers(self) {
  for caller in @callers {
    seen = min(@now, caller.leaves) - @runs[caller.run].began
    has_ended = seen > 20s
    code: Int? = if has_ended {
      10 + caller.run
    } else if caller.leaves < @now {
      caller.leaving_code
    } else {
      none
    }

    expect caller.process.exit_code() == code

    ended = if has_ended { "{caller.run} ended" } else { "" }
    expect caller.process.stdout() == "{caller.run} began\n{ended}"

    warned = if seen > 10s { "{caller.run} warned\n" } else { "" }
    timed_out = if code == 124 { "joinrun: timed out\n" } else { "" }
    expect caller.process.stderr() == "{warned}{timed_out}"
  }
}

fn Model.check_commands(self) {
  starts = List.filled_by(Exec.calls.size, n => n).filter(n => Exec.calls[n][0] != "/proc/self/exe")
  expect starts.size == @runs.size
  var stopped = 0
  for at, run in @runs {
    start = Exec.start_settings[starts[at]]
    expect Exec.calls[starts[at]].join(" ")
      == if run.ask is :argument { "check lint" } else { "check" }
    expect (start.input is :conn(_)) == (run.ask is :piped | :piped_other)
    expect start.folder?.display() == run.ask.folder
    expect start.settings.first_where(setting => setting.name == "CC")?.value == run.ask.compiler
    if not @is_wanted_at(at, min(@now - 1ms, @ends(at))) { stopped += 1 }
  }

  expect Exec.signals.count(signal => signal == :term) == stopped
}

with scenarios

fn check_against_model(events: [Event]) {
  with_daemon(Setup { files: [("a.c", ""), ("sub/b.c", ""), ("notes", "")] }, _ => {
    var model = Model {}
    for event in events + [:idle, :idle] {
      model.play(event)
      model.check_commands()
      model.check_callers()
    }
  })
}

test "callers come and go as a plain model says" (events: Events) { check_against_model(events) }

test "every two requests that overlap get their own run, or the same one" {
  check_against_model([:arrive(each(Ask.all), :endless), :arrive(each(Ask.all), :endless)])
}

test "each change to a file parts just the callers who named it" {
  ask = each(Ask.all)
  check_against_model([:arrive(ask, :medium), :change(each(File.all)), :arrive(ask, :long)])
}
