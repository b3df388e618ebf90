// Records the state of a job's folder and input files, so that two callers' can be compared.
//
// A fingerprint covers both contents and timestamps. The contents catch a write that leaves the
// times alone, as one through a mapping can. The times catch a file that was changed and put back,
// which the command may have read in between.
import io
import ./digests { digest }
import ./disk { path_of }
import ./finders { NamedDescriptor }
import ./jobs { AbsolutePath, Fingerprint, Job }
import ./pattern_files { PatternFile, are_current, read_pattern_files }
import ./readings { Context, Reading }
import ./surveys { survey }

// How often to read inputs that keep being held up, before doing without a fingerprint.
const max_readings = 3

// A normalized job. It has no fingerprint if its inputs changed, or may have, while they were being
// read.
pub data Recorded { job: Job, fingerprint: Fingerprint? }

// Fails if the folder isn't one, a pattern is bad, or an input is a descriptor or can't be read.
pub fn record(asked: Job, context: Context = Context {}) -> Recorded {
  claim if succeeds {
    last read_once(job, _) returned latest
      and identical(job, asked)
      and identical(result.job, latest.job)
      and (result.fingerprint is none or result.fingerprint == latest.fingerprint)
  }

  var held_up = 0
  loop {
    var reading = Reading.start(context)
    recorded = read_once(asked, edit reading) catch e {
      // The library gives up on a call after 30 s or more, but a caller has its own timeout.
      reading.pace.step()
      if e is io.Error { reason: :busy, .. } and reading.pace.longest_step > 20s { continue }
      fail e
    }

    // What was read before a hold-up may have changed during it.
    reading.pace.step()
    if not reading.pace.was_held_up() { return recorded }
    held_up += 1
    if held_up == max_readings { return Recorded { ..recorded, fingerprint: none } }
  }
}

// Takes one reading, however long that is.
fn read_once(asked: Job, edit reading: Reading) -> Recorded {
  claim if succeeds {
    last real_folder(name) returned folder
      and name == asked.folder
      and jobs.stands_for(result.job, asked, folder)
  }

  // A fingerprint is the digest of a survey of that job, which was the same when it was repeated.
  claim before survey(surveyed, _, _) {
    last real_folder returned folder and jobs.stands_for(surveyed, asked, folder)
  }

  claim if succeeds and result.fingerprint is some(fingerprint) {
    last digest(digested, _) returned hash
      and hash == fingerprint
      and last survey returned again
      and again == digested
      and survey.calls.size == 2
  }

  // Nothing was seen to change in any of those steps.
  claim if succeeds and result.fingerprint is not none {
    (every survey(_, _, after) returned _ { not after.saw_change })
      and every digest(_, after) returned _ { not after.saw_change }
  }

  // The files are read between the two surveys.
  claim before digest(_, _) { survey.calls.size == 1 }

  job = asked.normalized(real_folder(asked.folder))
  pattern_files = read_pattern_files(job, edit reading)
  fingerprint = steady_fingerprint(job, pattern_files, edit reading) catch e {
    // Patterns that were caught half written may be bad, or lead into what's meant to be left out.
    if e is NamedDescriptor(_) or are_current(pattern_files, job, edit reading) { fail e }
    none
  }

  Recorded { job, fingerprint }
}

// Reading takes time, in which a file that has been read could change. If the stamps are the same
// before and after, there was a moment when all the files were as they're recorded.
fn steady_fingerprint(
  job: Job,
  pattern_files: [PatternFile],
  edit reading: Reading,
) -> Fingerprint? {
  before = survey(job, pattern_files, edit reading)
  hash = digest(before, edit reading)
  if reading.saw_change or not are_current(pattern_files, job, edit reading) { return none }

  after = survey(job, pattern_files, edit reading)
  if reading.saw_change or after != before { none } else { hash }
}

pub fn real_folder(name: Str) -> AbsolutePath {
  claim before io.real_path(path) { path == path_of(name) }
  claim if succeeds { last io.real_path returned real and real == result }

  AbsolutePath.of(io.real_path(path_of(name))) else panic("a real path is absolute")
}
