// Has a process of its own read each caller's folder and inputs.
//
// A read may never answer, as on a dead mount. Killing the process that's stuck in it costs the
// daemon nothing, whereas a thread would stay, with its open files. `cores.without_blocking` also
// takes several times as long over many files.
import exec
import io
import json { Json }
import ./inputs { Recorded }
import ./jobs { AbsolutePath, Fingerprint, Job }
import ./readings { Context }

// The argument that makes this program a reader, which is sent a Request and answers with a Report.
pub const flag = "--read-inputs"

data Request is Json { job: Job, context: Context }

type Report = recorded(folder: AbsolutePath, fingerprint: Fingerprint?) | refused(why: Text)

Report is Json

pub data Refusal { why: Text }

// Does what `inputs.record` does, but holds up no other task, and stops at once if it's canceled.
pub fn record(asked: Job, context: Context) -> Recorded {
  claim if succeeds {
    last ask(sent, _) returned report
      and identical(sent, asked)
      and report == :recorded(result.job.folder, result.fingerprint)
      and jobs.stands_for(result.job, asked, result.job.folder)
  }

  match ask(asked, context) {
    :recorded(folder, fingerprint) => Recorded { job: asked.normalized(folder), fingerprint }
    :refused(why) => fail Refusal { why }
  }
}

fn ask(job: Job, context: Context) -> Report {
  // It starts nothing but a reader.
  claim before exec.start(started, _) { started == exec.any_program("/proc/self/exe", [flag]) }

  // For a Command that's written out, a server looks at each folder of its PATH, on its own thread.
  command = exec.any_program("/proc/self/exe", [flag])
  options = exec.Start { settings: [exec.unset("*"), exec.unset("PATH")] }

  // A process that's stuck in some disks can't even be killed, so don't wait for that.
  stop = exec.StopOptions { grace: 0s, after_kill: 0s }
  request = json.encode(Request { job, context })
  json.decode<Report>(exec.output(command, options, input: request, stop: stop)) catch e {
    :refused("the inputs couldn't be read: {e}")
  }
}

// This is all that the reader's process does.
pub fn answer() {
  Request { job, context } = json.decode<Request>(io.read_stdin())
  io.write_stdout(json.encode(report_on(job, context)))
}

fn report_on(job: Job, context: Context) -> Report {
  claim if result is :recorded(folder, fingerprint) {
    last inputs.record(asked, _) returned fresh
      and identical(asked, job)
      and fresh.job.folder == folder
      and fresh.fingerprint == fingerprint
  }

  recorded = inputs.record(job, context) catch e { return :refused("{e}") }
  :recorded(recorded.job.folder, recorded.fingerprint)
}
