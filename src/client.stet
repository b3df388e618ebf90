// Asks the daemon for a job, and passes on its output as if the command were running here.
import exec
import io
import net
import tasks
import unix
import ./home
import ./jobs { Ending }
import ./wire

// Why a caller didn't get to the end of its run.
pub type Trouble =
  | no_daemon(Text)
  | other_user
  | timed_out
  | disconnected
  | output_closed
  | output_lost(Text)

// Standard error. Where the system can give it as a Conn, a write that nobody is reading can be
// interrupted, which a plain one can't.
pub type ErrorStream { conn: net.ConnId? }

pub fn ErrorStream.open() -> ErrorStream {
  ErrorStream { conn: if Exec.standard_stream(:error) is :ok(conn) { conn } else { none } }
}

pub fn ErrorStream.write(self, bytes: [u8]) -> Bool {
  if @conn is some(conn) { Net.write(conn, bytes) is :sent } else { Stderr.write(bytes) is :done }
}

// Returns the run's ending, once all of its output has been written. The timeout counts from
// `began`.
pub fn follow(
  daemon_folder: Path,
  request: wire.Request,
  began: MonotonicTime,
  errors: ErrorStream,
) -> Ending fails Trouble {
  time_left = request.timeout() - (Clock.monotonic() - began)
  tasks.limit_waits(time_left, () => ask(daemon_folder, request, errors)) catch trouble {
    // A timeout shows up as a failure of whatever it interrupted, or as the daemon hanging up.
    fail if Clock.monotonic() - began >= request.timeout() { Trouble.timed_out } else { trouble }
  }
}

fn ask(daemon_folder: Path, request: wire.Request, errors: ErrorStream) -> Ending fails Trouble {
  // A caller that couldn't write some of the output doesn't go on to report the command's status.
  claim if succeeds { io.write_stdout never failed }
  claim if succeeds {
    every ErrorStream.write(_, _) returned was_written { was_written }
  }

  // What it writes is a frame's payload, on that frame's stream.
  claim before io.write_stdout(bytes) {
    last next_frame returned frame and frame.tag is :stdout and bytes == frame.payload
  }

  claim before ErrorStream.write(_, bytes) {
    last next_frame returned frame and frame.tag is :stderr and bytes == frame.payload
  }

  // Each frame is written once, before the next is read. The ending is the last frame's.
  claim before next_frame(_, _) {
    next_frame.calls.size == io.write_stdout.calls.size + ErrorStream.write.calls.size
  }

  claim if succeeds {
    last next_frame returned frame
      and frame.tag is :ending
      and wire.parse_ending(frame.payload) returned result
  }

  // A full daemon neither accepts nor reads, for any length of time. So these two steps have no
  // time limit but the caller's own.
  daemon = net.connect_within(net.socket_at("{daemon_folder}/socket"), 0, forever) catch e {
    fail Trouble.no_daemon("{e}")
  }

  if not home.is_same_user(daemon) { fail Trouble.other_user }

  tasks.idle_write_timeout(forever, () => daemon.add(request.line())) catch _ {
    fail Trouble.disconnected
  }

  var received = List<u8>()
  loop {
    frame = next_frame(daemon, edit received) catch _ { fail Trouble.disconnected }
    match frame.tag {
      :stdout => io.write_stdout(frame.payload) catch e {
        fail if e.reason is :closed { Trouble.output_closed } else { Trouble.output_lost("{e}") }
      }
      :stderr => if not errors.write(frame.payload) { fail Trouble.output_lost("standard error") }
      :ending => return wire.parse_ending(frame.payload) catch _ { fail Trouble.disconnected }
    }
  }
}

fn next_frame(daemon: net.Conn, edit received: List<u8>) -> wire.Frame {
  loop {
    if wire.take_frame(edit received) is some(frame) { return frame }
    received.append(daemon.next() else fail Trouble.disconnected)
  }
}
