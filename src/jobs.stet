// What a caller asks the daemon to run. Two callers want the same thing if their Jobs are equal.
import json { Json }

// Text that the system can pass to a program. Bytes that aren't UTF-8 are escaped, as
// `system.decode_file_name` does.
pub type Word = Text where not it.bytes.has(0), "can't contain a NUL"

pub type CommandLine = List<Word> where it.size > 0, "needs a program"

pub type AbsolutePath = Text
  where it.starts_with("/") and not it.bytes.has(0), "has to be an absolute path"

pub type VariableName = Text
  where it.size > 0 and not it.bytes.has('=') and not it.bytes.has(0), "has to be a variable's name"

pub const max_stdin_bytes = 16 << 20

pub type StdinBytes = List<u8> where it.size <= max_stdin_bytes

pub data Job {
  command: CommandLine,
  folder: AbsolutePath,
  // The command's whole environment.
  variables: Map<VariableName, Word> = Map(),
  // Files and folders, named from `folder`.
  inputs: List<Word> = [],
  // Patterns for what to leave out below the inputs, in which the last match decides.
  exclude: List<Word> = [],
  // Files of patterns that come before those, named from `folder`. They're inputs too.
  exclude_from: List<Word> = [],
  // All of the command's standard input. With none, that's /dev/null.
  stdin: Frozen<StdinBytes>? = none,
}

// A daemon from before an option was added can still read a job that doesn't use it. A request
// has `stdin` beside its job, and the process that reads the inputs has no need of it.
pub Job is Json {
  omits_defaults = true
  skip stdin
}

pub fn Job.has_exclusions(self) -> Bool { not @exclude.is_empty() or not @exclude_from.is_empty() }

// Returns the job with its inputs as sorted absolute paths, so that neither their order nor a
// leading ./ keeps two callers apart. Its files of patterns are absolute too, but keep their order.
// `real_folder` is its folder with the links resolved.
pub fn Job.normalized(self, real_folder: AbsolutePath) -> Job {
  claim stands_for(result, self, real_folder)

  var inputs: List<Word> = @inputs.map(input => absolute(real_folder, input))
  inputs.sort()
  inputs.dedup()
  exclude_from: List<Word> = @exclude_from.map(file => absolute(real_folder, file))
  Job { ..self, folder: real_folder, inputs, exclude_from }
}

// Whether `job` is what a caller meant by `asked`: the same command, variables, patterns and
// standard input, in the real folder, with every input that it named and no others.
pub spec fn stands_for(job: Job, asked: Job, real_folder: Str) -> Bool {
  job.command == asked.command
    and identical(job.variables, asked.variables)
    and job.stdin == asked.stdin
    and job.exclude == asked.exclude
    and job.exclude_from.size == asked.exclude_from.size
    and (every at, name in asked.exclude_from {
      job.exclude_from[at] == absolute(real_folder, name)
    })
    and job.folder == real_folder
    and (every name in asked.inputs { job.inputs.has(absolute(real_folder, name)) })
    and (every path in job.inputs {
      any name in asked.inputs { path == absolute(real_folder, name) }
    })
}

// This leaves `..` alone, since after a link it doesn't undo the name before it.
fn absolute(folder: Str, path: Str) -> Word {
  whole: Text = if path.starts_with("/") { path } else { "{folder}/{path}" }
  "/" + whole.split('/').filter(name => name != "" and name != ".").join("/")
}

// A digest of a job's input files, as they were at one moment.
pub type Fingerprint = [u8; 32]

// How a run ended. The last three cases hold a message for the caller.
pub type Ending =
  | exited(u8)
  | killed(SignalNumber)
  | not_found(Text)
  | not_runnable(Text)
  | failed(Text)

pub type SignalNumber = Int where 1 <= it <= 127

pub Ending is Json

pub fn Ending.text(self) -> Text {
  match self {
    :exited(code) => "exited with {code}"
    :killed(signal) => "killed by signal {signal}"
    :not_found(message) | :not_runnable(message) | :failed(message) => message
  }
}
