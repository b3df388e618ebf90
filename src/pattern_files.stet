// Reads a job's files of patterns, and puts those together with its other patterns.
import io
import system
import ./disk { path_of }
import ./exclusions { Exclusions }
import ./finders { Finder }
import ./jobs { Job }
import ./pace { Pace }
import ./patterns
import ./readings { Reading }
import ./stamps { Stamp, stamp_of }

// Its stamp tells two readings apart that both caught it half written.
pub data PatternFile {
  stamp: Stamp? = none,  // This is none if it's missing.
  contents: List<u8> = [],
}

pub data BadPattern { pattern: Text, fault: patterns.Fault }

pub BadPattern is Shown {
  fn text(self) -> LogLine {
    system.unquoted_line("the pattern \"{@pattern}\" {@fault.message}")
  }
}

// Leaves out any that changes as it's being read.
pub fn read_pattern_files(job: Job, edit reading: Reading) -> List<PatternFile> {
  var finder = Finder.new(job.folder, reading.context.caller_process)
  job.exclude_from.filter_map(name => {
    reading.attempt(name, (edit pace) => read_pattern_file(name, edit finder, edit pace))
  })
}

fn read_pattern_file(name: Str, edit finder: Finder, edit pace: Pace) -> PatternFile {
  pace.step()
  :place(file) = finder.resolve_input(name, edit pace).target else return PatternFile {}
  if file.metadata.kind is :folder { fail io.error(path_of(name), :is_folder) }
  var contents = List<u8>()
  disk.read_file(file.path, chunk => contents.extend(chunk))
  PatternFile { stamp: stamp_of(file.metadata), contents }
}

// Whether a job's files of patterns were read whole, and haven't changed since.
pub fn are_current(pattern_files: [PatternFile], job: Job, edit reading: Reading) -> Bool {
  pattern_files.size == job.exclude_from.size
    and read_pattern_files(job, edit reading) == pattern_files
}

pub fn exclusions_of(job: Job, pattern_files: [PatternFile], edit pace: Pace) -> Exclusions? {
  if not job.has_exclusions() { return none }
  var exclusions = Exclusions.new()
  for file in pattern_files {
    for line in patterns.lines_of(file.contents) {
      pace.step()
      exclusions.add(parse_pattern(line))
    }
  }

  for text in job.exclude { exclusions.add(parse_pattern(system.raw_name_bytes(text))) }
  exclusions
}

fn parse_pattern(line: [u8]) -> patterns.Pattern {
  patterns.parse(line) catch fault {
    fail BadPattern { pattern: system.decode_file_name(line), fault }
  }
}
