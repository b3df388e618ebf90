// Runs each run's command, and stores what it writes, until it ends or nobody wants it.
import children
import cores
import exec
import file_details
import io
import net
import system
import tasks
import unix
import ./disk
import ./hub { Assignment, Hub }
import ./jobs { Ending, Job, SignalNumber }
import ./runs { ProcessId, RunId }
import ./unnamed_files
import ./wire

// How long a command has to clean up, between SIGTERM and SIGKILL.
pub const grace = 2s

// How long what a command leaves behind, such as a `tee`, has to finish writing before it's
// stopped.
const linger = 1s

const cut_short =
  "joinrun: stopped what the command left running, so the output may be incomplete\n"

// Runs commands until the task is canceled, and then stops those that are running.
pub fn run_all(daemon_folder: Path) {
  tasks.workers(
    max_tasks: tasks.unlimited,
    hub.wait_for_assignment,
    next => run(next, daemon_folder),
  )
}

fn run(take assignment: Assignment, daemon_folder: Path) {
  // It starts no command but its own, and that only once. Its run always gets an ending.
  claim exec.start.calls.size <= 1
  claim before start(job, _) { identical(job, assignment.job) }
  claim Hub.finish(assignment.id) called

  // That's only the command's own status if all that was read from it was stored.
  claim before Hub.finish(_, ending) {
    if ending is :exited(_) | :killed(_) { Hub.store never failed }
  }

  // It touches no other run.
  claim before Hub.advance(id, _) { id == assignment.id }
  claim before Hub.store(id, _) { id == assignment.id }
  claim before Hub.finish(id, _) { id == assignment.id }

  id = assignment.id

  // If this were to panic, the callers would otherwise wait forever.
  ending = tasks.isolated(() => execute(id, assignment.job, daemon_folder)) catch stop {
    Ending.failed("the daemon couldn't follow the command: {stop}")
  }

  Hub.finish(id, ending)
  Log.line("run {Int(id)}: {system.unquoted_line(ending.text())}")
}

fn execute(id: RunId, job: Job, daemon_folder: Path) -> Ending {
  claim exec.start.calls.size == if store_stdin never failed { 1 } else { 0 }

  // Nobody can join a command that's being stopped.
  claim before children.Children.stop_all(_) { Hub.advance(id, :settled) called }

  started = start_while_wanted(id, job, daemon_folder) catch e {
    return :failed("the command wasn't run, since its standard input can't be stored: {e.reason}")
  }

  if started is :failed(reason) and fault_in_command(reason) is some(fault) {
    return :not_runnable("{job.command[0]}: {fault}")
  }

  var command = children.Children<RunId>.new(0)
  if not command.add(id, started, stop: exec.StopOptions { grace }) { panic("it's the only one") }

  if command.child(id) is some(child) and ProcessId.of(Exec.pid(child)) is some(process) {
    Hub.advance(id, :running(process))
  }

  ending =
    tasks.cancel_when(() => follow(edit command, id, job), () => hub.wait_until_abandoned(id))

  // Stopping it can take a while, and whoever asks meanwhile mustn't be given this ending.
  Hub.advance(id, :settled)
  command.stop_all()
  ending
}

// The folder or the program may be on a disk that has stopped answering since the inputs were read.
fn start_while_wanted(id: RunId, job: Job, daemon_folder: Path) -> exec.StartResult {
  // A command isn't started until all of its job's standard input is stored, and is given that.
  claim before exec.start(_, options) {
    match job.stdin {
      some(bytes) => any store_stdin(_, stored) returned file {
        stored == bytes.value and options.input == :conn(file.id())
      }
      none => options.input is :default
    }
  }

  tasks.cancel_when(
    () => cores.without_blocking(() => {
      stdin = if job.stdin is some(bytes) { store_stdin(daemon_folder, bytes.value) } else { none }

      // To check its limits, Stet looks the folder up once on the daemon's own thread, even here.
      // So wait until the folder answers. If it's gone, the start says so.
      _ = file_details.metadata(disk.path_of(job.folder), true) catch _ { none }
      start(job, stdin?.id())
    }),
    () => hub.wait_until_abandoned(id),
  ) catch cores.Interrupted(_) {
    :failed(:canceled)
  }
}

// Returns a file with no name that holds `bytes`, open for a command to read from its start. A pipe
// would end early if the daemon stopped filling it, and the command would take that for the end.
fn store_stdin(daemon_folder: Path, bytes: [u8]) -> net.Conn {
  // The file is only handed over once all the bytes are in it, and is read from the first.
  claim before Exec.from_file(_, start_at) {
    start_at == 0
      and last io.File.write_at(_, at, written) returned _
      and at == 0
      and written == bytes
  }

  claim if succeeds { Exec.from_file returned :ok(_) }

  // A cancel mustn't leave the name behind.
  (writer, file) = as_cleanup(() => unnamed_files.create_with_reader(daemon_folder))
  writer.write_at(0, bytes)
  match take Exec.from_file(file.handle, 0) {
    :ok(conn) => conn
    :failed(reason) => fail file.error(reason)
  }
}

fn start(job: Job, stdin: net.ConnId?) -> exec.StartResult {
  // It starts the job's own command, in its folder, with every one of its variables.
  claim before exec.start(command, options) {
    command == exec.any_program(job.command[0], job.command[1..].map(word => Text(word)))
      and options.folder == disk.path_of(job.folder)
      and options.settings.size == 2 + job.variables.size
      and every name, value in job.variables {
        any setting in options.settings { setting.name == name and setting.value == value }
      }
  }

  // The command gets the job's variables and no others, so it doesn't matter who started it.
  var settings: List<exec.EnvVar> = [exec.unset("*"), exec.unset("PATH")]
  for name, value in job.variables { settings.push(exec.any_env(system.any_setting(name), value)) }

  options = exec.Start {
    input: if stdin is some(file) { :conn(file) } else { :default },
    input_permit: exec.any_input(),
    output: :pipe,
    error: :pipe,
    folder: disk.path_of(job.folder),
    settings,
    // A tree includes the descendants that have left the process group.
    group: :tree(linger),
    ends_group: :after(grace),
  }

  exec.start(exec.any_program(job.command[0], job.command[1..].map(word => Text(word))), options)
}

// Returns the system's error if a start has just failed for its program's path, its file or its
// arguments. `reason` alone doesn't tell those from trouble with the folder, or the daemon's own.
fn fault_in_command(reason: system.FsError) -> unix.SystemError? {
  cause = try FileInfo.take_cause(reason)
  is_in_command =
    (try cause.name()) is "ENOTDIR" | "ELOOP" | "ENAMETOOLONG" | "E2BIG" | "ETXTBSY" | "ELIBBAD"
  if is_in_command and not cause.at_working_folder { cause } else { none }
}

// Stores the command's output until it ends, or the task is canceled.
fn follow(edit command: children.Children<RunId>, id: RunId, job: Job) -> Ending {
  // The command's own status is only given if all that was read from it was stored.
  claim if result is :exited(_) | :killed(_) { Hub.store never failed }

  // It's the status that the command ended with. If there may have been more to read, callers are
  // told that first.
  claim if result is :exited(_) | :killed(_) {
    last children.Children<RunId>.next returned event
      and event is some(:exited(_, outcome))
      and ending_of(outcome) returned result
      and (outcome.complete or Hub.store(id, wire.frame(:stderr, cut_short)) returned _)
  }

  claim before Hub.store(_, stored) {
    last children.Children<RunId>.next returned event and match event {
      some(:output(_, bytes)) => stored == wire.frame(:stdout, bytes)
      some(:error(_, bytes)) => stored == wire.frame(:stderr, bytes)
      some(:exited(_, outcome)) => not outcome.complete and stored == wire.frame(:stderr, cut_short)
      else => false
    }
  }

  // No chunk is skipped or stored twice.
  claim before children.Children<RunId>.next(_) {
    Hub.store.calls.size == children.Children<RunId>.next.calls.count(
      call => call.result is some(some(:output(_, _) | :error(_, _)))
    )
  }

  // A command that never pauses mustn't keep the other tasks from running.
  while tasks.yield_now() {
    command.wait()
    while command.next() is some(event) {
      match event {
        :output(_, bytes) => Hub.store(id, wire.frame(:stdout, bytes))
        :error(_, bytes) => Hub.store(id, wire.frame(:stderr, bytes))
        :writable(_) => {}
        :exited(_, outcome) => {
          ending = ending_of(outcome, job.command[0])
          if ending is :exited(_) | :killed(_) and not outcome.complete {
            Hub.store(id, wire.frame(:stderr, cut_short))
          }

          return ending
        }
      } catch e {
        why = match e {
          io.Error(cause) => "couldn't be stored: {cause.reason}"
          hub.TooMuchOutput(excess) => "passed the daemon's --max-output of {excess.limit} bytes"
        }

        return :failed("the command was stopped, since its output {why}")
      }
    }
  }

  :failed("the command was stopped")
}

fn ending_of(outcome: exec.RunResult, program: Str) -> Ending {
  // A status is never made up.
  claim if result is :exited(code) { outcome.status == :exited(Int(code)) }
  claim if result is :killed(signal) { outcome.status == :killed(signal) }

  match outcome.status {
    :exited(code) => :exited(u8(code))
    :killed(signal) => :killed(SignalNumber.of(signal) else panic("Linux has 64 signals"))
    :failed(:missing) => :not_found("{program}: command not found")
    :not_runnable => :not_runnable("{program}: it isn't a program")
    :failed(:denied) | :failed(:is_folder) => :not_runnable("{program}: permission denied")
    :failed(reason) => :failed("{program} couldn't be started: {reason}")
    :needs_terminal => :failed("the command was stopped, since it needed a terminal")
    :timed_out | :too_large | :canceled => :failed("the command was stopped")
  }
}
