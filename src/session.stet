// Keeps the daemon's terminal from its commands, which would be stopped for using it.
//
// A `:tree` stays in its parent's session, and Stet has no call for leaving one. So a daemon that
// has a terminal hands its work to a copy that has none.
import exec
import io

pub fn has_terminal() -> Bool {
  // Whatever keeps this from opening does the same to a command.
  _ = io.open("/dev/tty") catch _ { return false }
  true
}

// Runs the daemon in a new session, and returns its exit code. A cancel gives it `grace` to stop,
// and it dies if this process does.
pub fn serve_apart(max_output: Size, grace: Duration) -> u8 {
  options = exec.Start { output: :inherit, error: :inherit, group: :new_session }
  command: Command = "/proc/self/exe serve --max-output {max_output}"
  u8(exec.run(command, options, stop: exec.StopOptions { grace }).code())
}
