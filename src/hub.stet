// The state that the callers' tasks and the commands' tasks share: the runs, and each one's output.
//
// Output is stored once, in a file with no name, and each caller reads that from the start at its
// own pace. So a latecomer is no different from the first caller, and a slow one holds nobody up.
import io
import tasks
import unix
import ./jobs { Ending, Fingerprint, Job }
import ./nesting { Waits }
import ./room { files_per_arrival, files_per_command, files_per_connection }
import ./runs { Arrival, RunId, Runs, Seat, Stage }
import ./unnamed_files

const piece_size = 256 << 10

const files_freed = tasks.Notify.new()
const run_added = tasks.Notify.new()
const stage_changed = tasks.Notify.new()
const run_advanced = tasks.Notify.new()
const run_removed = tasks.Notify.new()

pub shared port Hub = State {
  admit,
  release,
  enter,
  allow_wait,
  leave,
  take_unstarted,
  advance,
  is_wanted,
  store,
  finish,
  next_piece,
}

pub type State {
  daemon_folder: Path,
  // Output is kept until its run is over, so without a limit one runaway command fills the disk.
  max_spool_size: Size,
  max_open_files: Int,
  reserved_files: Int = 0,
  runs: Runs = Runs.new(),
  // The runs whose commands have been started and aren't gone yet, which may outlast their callers.
  commands: Set<RunId> = Set(),
  spools: Map<RunId, io.File> = Map(),
  waits: Waits = Waits.new(),
  // The lineages of callers who may be part of a command whose process isn't known yet.
  unplaced: Map<Seat, Set<Int>> = Map(),
}
  // Each run has a spool from its start, and that goes when the run does.
  claim every id: RunId { @spools.has(id) == @runs.by_id.has(id) }

  // Only a caller's own leaving takes its seat.
  claim every method except [leave] {
    every id, before in old @runs.by_id {
      @runs.by_id.get(id) is some(after)
        and every caller in before.callers { after.callers.has(caller) }
    }
  }

  // A run keeps the same spool, and only `store` adds to its count of output.
  claim every method {
    every id, before in old @spools {
      if @spools.get(id) is some(after) { identical(after, before) }
    }
  }

  claim every method except [store] {
    every id, after in @runs.by_id {
      after.output_size == ((old @runs.by_id).get(id)?.output_size else 0)
    }
  }

pub fn State.new(daemon_folder: Path, max_spool_size: Size, max_open_files: Int) -> State {
  State { daemon_folder, max_spool_size, max_open_files }
}

// Files that are set aside for a caller, until this is dropped.
pub unique type Reservation { files: Int } cleanup Hub.release(files)

// Room for one caller. It keeps `connection` until it leaves, and `arrival` until it has a seat.
pub data Pass { connection: Reservation, arrival: Reservation? }

// Returns none if another caller could need more files than are left.
fn State.admit(edit self) -> Pass? {
  queued = @runs.by_id.count((_, run) => run.stage is :queued)
  spoken_for = @reserved_files + @spools.size + (queued + @commands.size) * files_per_command
  if spoken_for + files_per_connection + files_per_arrival > @max_open_files { return none }
  @reserved_files += files_per_connection + files_per_arrival
  Pass {
    connection: Reservation { files: files_per_connection },
    arrival: Reservation { files: files_per_arrival },
  }
}

fn State.release(edit self, files: Int) {
  @reserved_files -= files
  files_freed.wake_all()
}

// However a caller's task ends, even in a panic, this is dropped and the caller leaves.
pub unique type Ticket { pub readonly seat: Seat, pub readonly is_first: Bool }
  cleanup Hub.leave(seat)

// Returns none while the run that the caller would join is starting, since there's no telling yet
// whether its command has exited.
fn State.enter(edit self, job: Job, fingerprint: Fingerprint?) -> Ticket? fails io.Error {
  // A caller gets a run of its own job and inputs, whose command is yet to start, or has just been
  // seen to be running.
  claim if succeeds and result is some(ticket) {
    @runs.by_id.get(ticket.seat.run) is some(run)
      and run.callers.has(ticket.seat.caller)
      and run.job == job
      and run.fingerprint == fingerprint
      and run.ending is none
      and (run.stage is :queued
        or (run.stage is :running(process) and Machine.process(process) returned :ok(_)))
  }

  // It only gives up on a matching run once the system has failed to find that run's process.
  claim if succeeds and result is some(ticket) and ticket.is_first and fingerprint is not none {
    every _, run in old @runs.by_id {
      if run.job == job and run.fingerprint == fingerprint and run.ending is none {
        run.stage is :settled
          or (run.stage is :running(process) and Machine.process(process) returned :failed(_))
      }
    }
  }

  // A run that was waiting to be started still is.
  claim every id, before in old @runs.by_id {
    if before.stage is :queued {
      @runs.by_id.get(id) is some(after) and after.stage is :queued
    }
  }

  // The runner only hears of a command's exit once all that it left running has gone too. So ask
  // the system, to which a process that has exited is missing.
  while @runs.find(job, fingerprint) is some(id) {
    invariant every other, before in old @runs.by_id {
      @runs.by_id.get(other) is some(after)
        and identical(after, runs.Run { ..before, stage: after.stage })
        and (after.stage == before.stage
          or (before.stage is :running(process) and Machine.process(process) returned :failed(_)))
    }

    match @runs.by_id[id].stage {
      :starting => return none
      :running(process) if Machine.process(process) is not :ok(_) => @runs.advance(id, :settled)
      else => break
    }
  }

  // The spool is opened first, so that a command that has started needs no more files.
  is_new = @runs.find(job, fingerprint) is none
  spool = if is_new { unnamed_files.create(@daemon_folder) } else { none }
  Arrival { seat, is_first } = @runs.enter(job, fingerprint)
  if take spool is some(file) {
    @spools[seat.run] = file
    run_added.wake_all()
  }

  Ticket { seat, is_first }
}

// Returns false if the caller is part of a command that its run is waiting for. Returns none while
// one of those is starting, since its process, and so what it waits for, isn't known yet.
fn State.allow_wait(edit self, seat: Seat, lineage: Set<Int>) -> Bool? {
  if lineage.is_empty() { return true }
  needed = @waits.needed_by(seat.run)
  if @runs.by_id.any((id, run) => run.stage is :starting and needed.has(id)) { return none }
  for id, run in @runs.by_id {
    if run.stage is :running(process) and nesting.is_part_of(lineage, process) {
      return @waits.add(seat, id)
    }
  }

  @unplaced[seat] = lineage
  true
}

fn State.leave(edit self, seat: Seat) {
  claim Runs.leave(_, seat) called and Runs.leave.calls.size == 1

  @runs.leave(seat)
  @waits.remove(seat)
  @unplaced.swap_remove(seat)
  if @runs.by_id.has(seat.run) { return }
  _ = @spools.swap_remove(seat.run)
  files_freed.wake_all()
  run_removed.derive(Int(seat.run)).wake_all()
}

fn State.is_wanted(self, id: RunId) -> Bool { @runs.by_id.has(id) }

pub data Assignment { id: RunId, job: Job }

fn State.take_unstarted(edit self) -> Assignment? {
  // A run is handed out once, with its own job.
  claim (result is none) == every _, run in old @runs.by_id { run.stage is not :queued }
  claim if result is some(assignment) {
    (old @runs.by_id).get(assignment.id) is some(run)
      and run.stage is :queued
      and identical(assignment.job, run.job)
      and @runs.by_id[assignment.id].stage is :starting
  }

  id = try @runs.take_queued()
  @commands.add(id)
  Assignment { id, job: @runs.by_id[id].job }
}

fn State.advance(edit self, id: RunId, stage: Stage) {
  @runs.advance(id, stage)
  if stage is :running(process) {
    for seat, lineage in @unplaced {
      // This closes no ring, since nobody was let in to wait for this run while it was starting.
      if nesting.is_part_of(lineage, process) { _ = @waits.add(seat, id) }
    }
  }

  stage_changed.wake_all()
}

pub data TooMuchOutput { limit: Size }

// Adds to a run's output. If it fails, no caller sees any of these bytes.
fn State.store(edit self, id: RunId, bytes: [u8]) fails io.Error | TooMuchOutput {
  // The bytes go in the run's own spool, just after those that are counted.
  claim before io.File.write_at(file, at, written) {
    (old @runs.by_id).get(id) is some(run)
      and identical(file, (old @spools)[id])
      and at == run.output_size
      and written == bytes
  }

  // They're counted exactly if they were written, and no other run's count changes.
  claim if succeeds and (old @runs.by_id).has(id) { io.File.write_at returned _ }
  claim if succeeds { io.File.write_at never failed }
  claim every other, before in old @runs.by_id {
    added = if succeeds and other == id and before.ending is none { bytes.size } else { 0 }
    @runs.by_id.get(other) is some(after) and after.output_size == before.output_size + added
  }

  stored = @runs.by_id.get(id)?.output_size else return
  if stored + bytes.size > @max_spool_size { fail TooMuchOutput { limit: @max_spool_size } }
  @spools[id].write_at(stored, bytes)
  @runs.add_output(id, bytes.size)
  run_advanced.derive(Int(id)).wake_all()
}

fn State.finish(edit self, id: RunId, ending: Ending) {
  // The run gets the ending that it's given, unless it had one. No other run's changes.
  claim every other, before in old @runs.by_id {
    @runs.by_id.get(other) is some(after)
      and after.ending == if other == id and before.ending is none { ending } else { before.ending }
  }

  @runs.finish(id, ending)
  @commands.swap_remove(id)
  files_freed.wake_all()
  stage_changed.wake_all()
  run_advanced.derive(Int(id)).wake_all()
}

pub type Piece = output(List<u8>) | ending(Ending)

fn State.next_piece(self, id: RunId, sent: Size) -> Piece? fails io.Error {
  claim if succeeds {
    @runs.by_id.get(id) is some(run) and match result {
      // Output is what the run's own spool has from `sent` on, and all of it has been counted.
      some(:output(bytes)) => 0 < bytes.size <= run.output_size - sent
        and last io.File.read_exact(file, at, _) returned got
        and identical(file, @spools[id])
        and at == sent
        and got == bytes
      some(:ending(ending)) => sent >= run.output_size and run.ending == ending
      none => sent >= run.output_size and run.ending is none
    }
  }

  run = @runs.by_id.get(id) else panic("a run lasts as long as its callers' tickets")
  match run.next_step(sent) {
    :output(end) => {
      spool = @spools[id]
      :output(spool.read_exact(sent, min(end - sent, piece_size)) else fail spool.error(:changed))
    }
    :ending(ending) => :ending(ending)
    :wait => none
  }
}

// Waits until there's room for another caller.
pub fn wait_for_pass() -> tasks.Next<Pass> { files_freed.wait_for_item(() => Hub.admit()) }

// Seats a caller, which only takes a wait if its run is starting. Returns none if it's canceled.
pub fn wait_for_seat(job: Job, fingerprint: Fingerprint?) -> Ticket? {
  :ok(ticket) = take stage_changed.wait_for_item(() => Hub.enter(job, fingerprint)) else return none
  ticket
}

// Whether a caller with this lineage may keep its seat. Returns none if it's canceled.
pub fn Ticket.may_wait(self, lineage: Set<Int>) -> Bool? {
  :ok(may) = stage_changed.wait_for_item(() => Hub.allow_wait(@seat, lineage)) else return none
  may
}

// Waits for what follows the first `sent` bytes of the output. Returns none if it's canceled.
pub fn Ticket.wait_for_piece(self, sent: Size) -> Piece? {
  claim before Hub.next_piece(id, at) { id == @seat.run and at == sent }
  claim if succeeds and result is not none { last Hub.next_piece returned next and next == result }

  id = @seat.run
  :ok(piece) =
    run_advanced.derive(Int(id)).wait_for_item(() => Hub.next_piece(id, sent)) else return none
  piece
}

// Waits for a run whose command has to be started.
pub fn wait_for_assignment() -> tasks.Next<Assignment> {
  run_added.wait_for_item(() => Hub.take_unstarted())
}

// Waits until the run's last caller has left, or this task is canceled.
pub fn wait_until_abandoned(id: RunId) {
  _ = run_removed.derive(Int(id)).wait_until(forever, () => not Hub.is_wanted(id))
}
