// joinrun serve [--max-output SIZE]
// joinrun run [OPTION]... PROGRAM [ARGUMENT]...
//
// Lets callers who ask for the same command share one execution of it.
import cli
import cores
import exec
import io
import net
import settings
import sockets
import system
import tasks
import ./client
import ./daemon
import ./home
import ./inputs
import ./jobs { Ending, Job, StdinBytes, VariableName, Word }
import ./reader
import ./runner
import ./session
import ./wire

// Nothing is started except for a run that the hub has handed out, and the daemon's own copies.
claim never uses exec.start except [runner.run, session.serve_apart, reader.ask]

// The second of these is the daemon's reader, whose standard input is the daemon's pipe to it.
claim never uses Stdin except [read_stdin, reader.answer]

// Shares one execution of a command among all who ask for it while it runs.
type Action =
  | serve(Serve)  // run the daemon
  | run(Run)      // run a command, or join it if it's running

data Serve {
  max_output: Text = "4G",  // stop a command that has written this much
}

data Run {
  folder: Word = ".",        // where to run the command
  variables: List<Binding>,  // give it this variable, besides PATH and HOME
  inputs: List<Word>,        // a file or folder that it reads, named from its folder
  exclude: List<Word>,       // leave this out of the input folders, as a .gitignore would
  exclude_from: List<Word>,  // take such patterns from this file, named from its folder
  stdin: Bool,               // give it this standard input, of up to 16 MiB
  timeout: Timeout?,         // leave after this long, as in 30s, and exit with 124
  program: Word,
  arguments: cli.Rest,
}

type Timeout = Duration where it >= 1ms, "has to be at least 1ms"
type Binding = Word where not it.is_empty() and not it.starts_with("="), "needs a variable's name"

Action is cli.Cli

Serve is cli.Cli { max_output as "--max-output SIZE" }

Run is cli.Cli {
  folder as "-C --folder FOLDER"
  variables as "-e --env NAME[=VALUE]"
  inputs as "-i --input PATH"
  exclude as "-x --exclude PATTERN"
  exclude_from as "-X --exclude-from FILE"
  timeout as "-t --timeout DURATION"
  program as "PROGRAM"
  arguments as "ARGUMENT"
}

// joinrun's own failures have the code that timeout(1) and env(1) use, to tell them from a
// command's.
const failed_code: u8 = 125

fn report(message: Str) -> u8 {
  io.report(failed_code, "joinrun: {system.unquoted_line(message)}")
}

fn parse_size(text: Str) -> Size? { Size.of(try settings.SizeBase.binary.parse_size(text)) }

fn serve(daemon_folder: Path, options: Serve) -> u8 {
  max_output =
    parse_size(options.max_output) else return report("--max-output has to be a size, such as 500M")

  // A signal cancels the work, which then needs long enough to stop its commands.
  (code, received) = sockets.until_signal([:int, :term, :hup], runner.grace * 3, () => {
    if session.has_terminal() {
      return session.serve_apart(max_output, runner.grace * 2) catch e {
        if tasks.is_canceled() { 0 } else { report("{e}") }
      }
    }

    daemon.serve(daemon_folder, max_output) catch e {
      return match e {
        daemon.AlreadyRunning(_) =>
          report("a daemon is already running in {daemon_folder.display()}")
        else => report("{e}")
      }
    }

    0
  })

  if received is some(signal) { Signals.exit_with_signal(signal) }
  code
}

// A name with no value takes the caller's own, and is left unset if the caller has none.
fn environment(bindings: [Binding]) -> Map<VariableName, Word> {
  var variables = Map<VariableName, Word>()
  for binding in ["PATH", "HOME"] + bindings {
    (name, given) = binding.cut('=')
    if given is some(value) {
      variables[name] = value
    } else if Env.get_any(name) is some(value) {
      variables[name] = "{value}"
    } else {
      variables.swap_remove(name)
    }
  }

  variables
}

// Reads standard input to its end. If it's a file, its disk may have stopped answering.
fn read_stdin() -> StdinBytes {
  // It only gives what a reading of the whole has returned.
  claim if succeeds {
    io.read_stdin returned result or io.File.read_all returned result
  }

  cores.without_blocking(() => match take io.open_stdin() {
    some(file) => file.read_all(jobs.max_stdin_bytes)
    none => io.read_stdin(jobs.max_stdin_bytes)
  }) catch io.Error(e) {
    fail UnreadStdin { reason: e.reason }
  }
}

data UnreadStdin { reason: system.FsError }

fn job_of(options: Run) -> Job {
  claim if succeeds {
    result.command == [options.program] + options.arguments.texts()
      and result.inputs == options.inputs
      and result.exclude == options.exclude
      and result.exclude_from == options.exclude_from
      and inputs.real_folder(options.folder) returned result.folder
  }

  claim if succeeds {
    match result.stdin {
      some(bytes) => options.stdin and read_stdin returned bytes.value
      none => not options.stdin
    }
  }

  // This can take any length of time, in which a link to the folder could change.
  stdin = if options.stdin { Frozen.of(read_stdin()) } else { none }

  var command: List<Word> = [options.program]
  for argument in options.arguments.texts() { command.push(argument) }
  Job {
    command,
    folder: cores.without_blocking(() => inputs.real_folder(options.folder)),
    variables: environment(options.variables),
    inputs: options.inputs,
    exclude: options.exclude,
    exclude_from: options.exclude_from,
    stdin,
  }
}

// How a caller exits, and what it has to say first.
data Exit { code: u8, message: Text? = none }

const timed_out = Exit { code: 124, message: "timed out" }

fn failure(message: Str) -> Exit { Exit { code: failed_code, message } }

// The codes are a shell's.
fn exit_of(ending: Ending) -> Exit {
  match ending {
    :exited(code) => Exit { code }
    :killed(signal) => Exit { code: u8(128 + signal) }
    :not_found(message) => Exit { code: 127, message }
    :not_runnable(message) => Exit { code: 126, message }
    :failed(message) => failure(message)
  }
}

fn run(daemon_folder: Path, options: Run) -> u8 {
  // A log line waits for its reader, whatever the timeout is.
  claim never uses Log except [client.ErrorStream.write]

  claim if not options.stdin { read_stdin never called }

  began = Clock.monotonic()
  errors = client.ErrorStream.open()
  exit = follow_job(daemon_folder, options, began, errors)
  if exit.message is some(message) {
    // Even a caller that's out of time gets a moment to say so.
    time_left = max((options.timeout else forever) - (Clock.monotonic() - began), 100ms)
    line = "joinrun: {system.unquoted_line(message)}\n"
    _ = tasks.limit_waits(time_left, () => errors.write(line))
  }

  exit.code
}

fn follow_job(
  daemon_folder: Path,
  options: Run,
  began: MonotonicTime,
  errors: client.ErrorStream,
) -> Exit {
  // The daemon is sent the job that the options describe.
  claim before net.Conn.add(_, line) {
    last job_of returned job and any wire.Request.line(request) returned encoded {
      identical(request.job, job) and line == encoded.bytes
    }
  }

  job = tasks.limit_waits(options.timeout else forever, () => job_of(options)) catch e {
    return match e {
      cores.Interrupted(_) => timed_out
      UnreadStdin { reason: :too_large } => failure("standard input is over the limit of 16 MiB")
      UnreadStdin { reason } => failure("couldn't read standard input: {reason}")
      else => failure("{e}")
    }
  }

  // The daemon keeps this caller's time from here on, so it's told how much is left, rounded up.
  asked = Clock.monotonic()
  var request = wire.Request { job }
  if options.timeout is some(timeout) {
    time_left = timeout - (asked - began)
    request.timeout_ms = wire.Milliseconds.of((time_left + 999us).ms()) else return timed_out
  }

  ending = client.follow(daemon_folder, request, asked, errors) catch trouble {
    return match trouble {
      :no_daemon(why) => failure("can't reach the daemon, which `joinrun serve` starts: {why}")
      :other_user => failure("the daemon is another user's")
      :timed_out => timed_out
      :disconnected => failure("lost the daemon before the end of the output")
      :output_closed => Exit { code: 141 }  // This is how SIGPIPE would have ended the command.
      :output_lost(why) => failure("couldn't write the output: {why}")
    }
  }

  exit_of(ending)
}

fn main() -> u8 {
  if Env.args() is [argument] and argument == reader.flag {
    reader.answer() catch e { return report("{e}") }
    return 0
  }

  action = cli.read<Action>("joinrun") catch e {
    return if cli.report(e) == 0 { 0 } else { failed_code }
  }

  daemon_folder = home.daemon_folder() catch e { return report("{e}") }
  match action {
    :serve(options) => serve(daemon_folder, options)
    :run(options) => run(daemon_folder, options)
  }
}
