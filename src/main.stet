// joinrun serve
//
// Lets callers who ask for the same command share one execution of it.
import cli
import io
import sockets
import system
import ./daemon
import ./home
import ./runner

// Shares one execution of a command among all who ask for it while it runs.
type Action =
  | serve  // run the daemon

Action is cli.Cli

// joinrun's own failures have the code that timeout(1) and env(1) use, to tell them from a
// command's.
const failed_code: u8 = 125

fn report(code: u8, message: Str) -> u8 {
  io.report(code, "joinrun: {system.unquoted_line(message)}")
}

fn serve(folder: Path) -> u8 {
  // A signal cancels the work, which then needs long enough to stop its commands.
  (code, received) = sockets.until_signal([:int, :term, :hup], runner.grace * 3, () => {
    daemon.serve(folder) catch e {
      return match e {
        daemon.AlreadyRunning(_) =>
          report(failed_code, "a daemon is already running in {folder.display()}")
        else => report(failed_code, "{e}")
      }
    }

    0
  })

  if received is some(signal) { Signals.exit_with_signal(signal) }
  code
}

fn main() -> u8 {
  action = cli.read<Action>("joinrun") catch e {
    return if cli.report(e) == 0 { 0 } else { failed_code }
  }

  folder = home.folder() catch e { return report(failed_code, "{e}") }
  match action {
    :serve => serve(folder)
  }
}
