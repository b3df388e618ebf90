// Listens on the socket, and gives each caller a task that lasts as long as its connection.
import file_details
import io
import net
import serving
import streams
import system
import tasks
import ./home
import ./hub { Hub, Pass, Ticket }
import ./jobs { Job }
import ./nesting
import ./places { FileId }
import ./reader
import ./readings { Context }
import ./room
import ./runner
import ./wire

// How long a caller may take to send its request.
const request_time = 30s

pub data AlreadyRunning {}

// Serves callers until the task is canceled, and then stops their commands.
pub fn serve(daemon_folder: Path, max_output: Size) {
  // A call on a file can block every task. The last two leave theirs to another thread or process,
  // and the rest only touch the daemon's own folder, or no disk.
  claim never uses files except [
    io.make_private_folders,
    io.lock,
    identify,
    hub.State.enter,
    hub.State.store,
    hub.State.next_piece,
    room.free_files,
    runner.fault_in_command,
    runner.start_while_wanted,
    reader.ask,
  ]

  io.make_private_folders(daemon_folder)

  // The system releases the lock however this process ends, so it's never left stale.
  _lock = io.lock("{daemon_folder}/lock", 0s) catch io.Error { reason: :busy, .. } {
    fail AlreadyRunning {}
  }

  daemon_folder_id = identify(daemon_folder)
  listener = net.listen_at("{daemon_folder}/socket")
  with Hub = hub.State.new(daemon_folder, max_output, room.free_files()) {
    tasks.all(
      () => attend_all(listener, daemon_folder, daemon_folder_id),
      () => runner.run_all(daemon_folder),
    )
  }
}

fn identify(daemon_folder: Path) -> FileId {
  places.id_of(
    file_details.metadata(daemon_folder, true) else fail io.error(daemon_folder, :missing)
  )
}

fn attend_all(listener: net.Conn, daemon_folder: Path, daemon_folder_id: FileId) {
  // From here on, a log that nobody reads loses lines, and doesn't stop the daemon. The runner has
  // to stay outside this task, since a server's commands can't use sudo.
  _serving = serving.begin()
  Log.line("listening in {daemon_folder}")
  tasks.workers(
    max_tasks: tasks.unlimited,
    () => next_visit(listener),
    visit => attend(visit, daemon_folder_id),
  )
}

data Visit { caller: net.Conn, pass: Pass }

fn next_visit(listener: net.Conn) -> tasks.Next<Visit> {
  :ok(pass) = take hub.wait_for_pass() else return :done
  match take listener.next_client() {
    :ok(caller) => :ok(Visit { caller, pass })
    :not_yet => :not_yet
    :done => :done
  }
}

fn attend(take visit: Visit, daemon_folder_id: FileId) {
  caller = take visit.caller
  var pass = take visit.pass
  if not home.is_same_user(caller) { return Log.line("refused a caller who is another user") }

  context = Context { caller_process: home.process_of(caller), daemon_folder_id }

  // A caller may read as slowly as it likes, as it does when it's piped to a pager.
  tasks.idle_write_timeout(forever, () => answer(caller, context, edit pass)) catch e {
    if not tasks.is_canceled() { Log.line("dropped a caller: {e}") }
  }
}

fn answer(caller: net.Conn, context: Context, edit pass: Pass) {
  claim before take_part(_, _, job, _) {
    last wire.Request.parse returned request and identical(job, request.job)
  }

  // A line that's too long is skipped to its end, since its sender may not read until then.
  var lines = streams.LineReader.new(wire.max_request_bytes)
  has_line = tasks.limit_waits(request_time, () => caller.next_line(edit lines)) catch e {
    if e.cause is not :long_line(_) { fail e }
    return refuse(caller, "the request is over its limit of 64 MiB, and stdin's is 16 MiB")
  }

  if not has_line { return }
  var request = wire.Request.parse(lines.line()) catch e {
    return refuse(caller, "the request is invalid: {e}")
  }

  // A caller leaves by closing its connection, which the system does for one that's killed.
  Net.cancel_on_close(caller, true)

  // `joinrun run` keeps its own time too, but it can't leave while it's suspended.
  tasks.limit_waits(
    request.timeout(),
    () => take_part(caller, context, edit request.job, edit pass),
  )
}

fn take_part(caller: net.Conn, context: Context, edit job: Job, edit pass: Pass) {
  // A caller is seated by the inputs that were read for it, after it asked.
  claim before Hub.enter(entered, fingerprint) {
    last reader.record returned fresh
      and fresh.fingerprint == fingerprint
      and identical(fresh.job, entered)
  }

  // The job is the one that it asked for.
  claim before Hub.enter(entered, _) {
    last reader.record(asked, _) returned _
      and identical(asked, old job)
      and jobs.stands_for(entered, old job, entered.folder)
  }

  var recorded = reader.record(job, context) catch e {
    if tasks.is_canceled() { return }
    return refuse(caller, e.why)
  }

  seated = hub.wait_for_seat(recorded.job, recorded.fingerprint) catch e {
    return refuse(caller, "the command wasn't run, since its output can't be stored: {e.reason}")
  }

  ticket = take seated else return

  // The run has these bytes now, and a crowd shouldn't keep a copy each.
  job.stdin = none
  recorded.job.stdin = none

  may_wait = ticket.may_wait(nesting.lineage(context.caller_process)) else return
  if not may_wait {
    return refuse(caller, "a command can't wait for its own run, even by way of others")
  }

  pass.arrival = none
  if ticket.is_first {
    Log.line("run {Int(ticket.seat.run)}: started {recorded.job.command[0]}")
  } else {
    Log.line("run {Int(ticket.seat.run)}: a caller joined")
  }

  if not relay(ticket, caller) { Log.line("run {Int(ticket.seat.run)}: a caller left") }
}

fn refuse(caller: net.Conn, why: Str) { caller.add(wire.ending_frame(:failed(why))) }

spec fn bytes_written() -> Int { Net.write.calls.sum(call => call.args.bytes.size) }

// Sends the run's output from its start, and then its ending. Returns false if the caller left
// first.
fn relay(ticket: Ticket, caller: net.Conn) -> Bool {
  // Each write is the piece of this run that follows all that's been written, so there's no gap or
  // repeat. Nothing follows a write that failed.
  claim before Net.write(_, bytes) {
    last hub.Ticket.wait_for_piece(asker, at) returned next
      and asker.seat == ticket.seat
      and at == bytes_written()
      and match next {
        some(:output(output)) => bytes == output
        some(:ending(ending)) => bytes == wire.ending_frame(ending)
        none => false
      }
  }

  claim before Net.write(_, _) {
    every Net.write returned outcome { outcome is :sent }
  }

  var sent: Size = 0
  while ticket.wait_for_piece(sent) is some(piece) {
    invariant sent == bytes_written()

    match piece {
      :output(bytes) => {
        if Net.write(caller, bytes) is not :sent { return false }
        sent += bytes.size
      }
      :ending(ending) => return Net.write(caller, wire.ending_frame(ending)) is :sent
    }
  }

  false
}
