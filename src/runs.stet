// Who is following which run, and how far each run has got. These rules use no ports.
//
// A run exists for exactly as long as it has a caller. Its command is stopped once it's gone.
must only panic explicitly

import ./jobs { Ending, Fingerprint, Job }

pub type RunId = distinct Int

// One caller's place in a run.
pub data Seat { run: RunId, caller: Int }

// How far a run's command has got. A run is `settled` once its command has exited or is being
// stopped. That can be seconds before it has an ending, which waits for all of its processes.
pub type Stage = queued | starting | running(process: ProcessId) | settled

pub type ProcessId = Int where it > 0

table rank(stage: Stage) -> Int {
  :queued     => 0
  :starting   => 1
  :running(_) => 2
  :settled    => 3
}

pub data Run {
  job: Job,
  // This is none if the inputs were changing as they were read. Nobody can join such a run.
  fingerprint: Fingerprint?,
  callers: Set<Int>,
  stage: Stage = :queued,
  output_size: Size = 0,
  ending: Ending? = none,
}

pub type Runs { pub readonly by_id: Map<RunId, Run> = Map(), callers_so_far: Int = 0 }
  // No run is kept, finished or not, once it has no caller.
  claim every _, run in @by_id { run.callers.size > 0 }

  // Numbers aren't used again, so a late call about a run or a caller can't reach another.
  claim every id, run in @by_id {
    Int(id) <= @callers_so_far and every caller in run.callers { caller <= @callers_so_far }
  }

  // Whatever happens to a run, it stays the same run.
  claim every method {
    every id, before in old @by_id {
      if @by_id.get(id) is some(after) { continues(before, after) }
    }
  }

  // Only these two move a run on, so nothing else can keep its command from being started.
  claim every method except [take_queued, advance] {
    every id, before in old @by_id {
      if @by_id.get(id) is some(after) { after.stage == before.stage }
    }
  }

// A run never goes back to an earlier stage. Output is only added, and once a run has ended,
// neither that nor its ending changes.
spec fn continues(before: Run, after: Run) -> Bool {
  identical(after.job, before.job)
    and after.fingerprint == before.fingerprint
    and (after.stage == before.stage or rank(after.stage) > rank(before.stage))
    and after.output_size >= before.output_size
    and if before.ending is not none {
      after.ending == before.ending and after.output_size == before.output_size
    }
}

pub fn Runs.new() -> Runs { Runs {} }

fn Run.can_serve(self, job: Job, fingerprint: Fingerprint?) -> Bool {
  @stage is not :settled
    and @ending is none
    and fingerprint is not none
    and @fingerprint == fingerprint
    and @job == job
}

// Whether a caller got a seat in a run that was underway, or in a new one that has to be started.
pub data Arrival { seat: Seat, is_first: Bool }

// Seats a caller who wants `job`, and whose input files now have this fingerprint.
pub fn Runs.enter(edit self, job: Job, fingerprint: Fingerprint?) -> Arrival {
  // The caller gets a run of its own job and inputs, and never a settled or finished one.
  claim @by_id.get(result.seat.run) is some(run)
    and run.callers.has(result.seat.caller)
    and run.job == job
    and run.fingerprint == fingerprint
    and run.stage is not :settled
    and run.ending is none
    and if result.is_first { run.stage is :queued and run.output_size == 0 }

  // It joins a run exactly if there's such a run, and the inputs are known.
  claim result.is_first == not (old @by_id).has(result.seat.run)
  claim result.is_first
    == (fingerprint is none or every _, run in old @by_id {
      run.job != job
        or run.fingerprint != fingerprint
        or run.stage is :settled
        or run.ending is not none
    })

  // It takes nobody's seat, and ends nobody's run.
  claim every id, before in old @by_id {
    @by_id.get(id) is some(after)
      and after.ending == before.ending
      and not before.callers.has(result.seat.caller)
      and every caller in before.callers { after.callers.has(caller) }
  }

  // It adds no other seat, which nobody would ever give up.
  claim every id, after in @by_id {
    every caller in after.callers {
      (id == result.seat.run and caller == result.seat.caller)
        or ((old @by_id).get(id) is some(before) and before.callers.has(caller))
    }
  }

  caller = @callers_so_far.checked_add(1) else panic("no daemon lives to see 2^63 callers")
  @callers_so_far = caller
  if @find(job, fingerprint) is some(id) {
    @by_id[id].callers.add(caller)
    return Arrival { seat: Seat { run: id, caller }, is_first: false }
  }

  id = RunId(caller)
  @by_id[id] = Run { job, fingerprint, callers: Set.of([caller]) }
  Arrival { seat: Seat { run: id, caller }, is_first: true }
}

// Returns the run that `enter` would join.
pub fn Runs.find(self, job: Job, fingerprint: Fingerprint?) -> RunId? {
  for id, run in @by_id {
    if run.can_serve(job, fingerprint) { return id }
  }

  none
}

// Gives up a seat. It's harmless to do so twice.
pub fn Runs.leave(edit self, seat: Seat) {
  // Nobody else loses a seat, and so their runs go on.
  claim every id, before in old @by_id {
    every caller in before.callers {
      if id != seat.run or caller != seat.caller {
        @by_id.get(id) is some(after)
          and after.callers.has(caller)
          and after.ending == before.ending
      }
    }
  }

  // The run is left with only its other callers, and so it's gone if there were none.
  claim if @by_id.get(seat.run) is some(after) {
    (old @by_id).get(seat.run) is some(before)
      and every caller in after.callers { caller != seat.caller and before.callers.has(caller) }
  }

  edit run = @by_id.get(seat.run) else return
  run.callers.swap_remove(seat.caller)
  if run.callers.is_empty() { @by_id.swap_remove(seat.run) }
}

// Returns a run whose command has to be started, which is `starting` from now on.
pub fn Runs.take_queued(edit self) -> RunId? {
  // No run is passed over. Since none goes back to being queued, none is returned twice.
  claim (result is none) == every _, run in old @by_id { run.stage is not :queued }
  claim if result is some(id) { (old @by_id).get(id) is some(run) and run.stage is :queued }
  claim every id, before in old @by_id {
    @by_id.get(id) is some(after) and identical(after, Run {
      ..before,
      stage: if result == id { :starting } else { before.stage },
    })
  }

  for id, edit run in @by_id {
    if run.stage is :queued {
      run.stage = :starting
      return id
    }
  }

  none
}

// Moves a run on to a later stage. That has no effect on one that's past it or gone.
pub fn Runs.advance(edit self, id: RunId, stage: Stage) {
  claim every other, before in old @by_id {
    moves = other == id and rank(stage) > rank(before.stage)
    @by_id.get(other) is some(after)
      and identical(after, Run { ..before, stage: if moves { stage } else { before.stage } })
  }

  edit run = @by_id.get(id) else return
  if rank(stage) > rank(run.stage) { run.stage = stage }
}

// Counts output that has been stored. That has no effect on a run that has ended or is gone.
pub fn Runs.add_output(edit self, id: RunId, size: Size) {
  claim every other, before in old @by_id {
    added = if other == id and before.ending is none { size } else { 0 }
    @by_id.get(other) is some(after)
      and after.output_size == before.output_size + added
      and after.ending == before.ending
      and after.callers == before.callers
  }

  edit run = @by_id.get(id) else return
  if run.ending is not none { return }
  run.output_size = Size.of(run.output_size + size) else panic("no disk holds 2^56 bytes")
}

// Records how a run ended. Only the first ending counts.
pub fn Runs.finish(edit self, id: RunId, ending: Ending) {
  claim every other, before in old @by_id {
    @by_id.get(other) is some(after)
      and after.ending == if other == id and before.ending is none { ending } else { before.ending }
      and after.output_size == before.output_size
      and after.callers == before.callers
  }

  edit run = @by_id.get(id) else return
  if run.ending is none { run.ending = ending }
}

// What's next for a caller: more of the output, which goes on up to that offset, or the ending.
pub type Step = output(end: Size) | ending(Ending) | wait

// Returns the next step for a caller who has been sent the first `sent` bytes of the output.
pub fn Run.next_step(self, sent: Size) -> Step {
  claim match result {
    :output(end) => sent < end and end == @output_size
    // Nobody is told the ending before they have had all of the output.
    :ending(ending) => sent >= @output_size and @ending == ending
    :wait => sent >= @output_size and @ending is none
  }

  if sent < @output_size { return :output(@output_size) }
  if @ending is some(ending) { :ending(ending) } else { :wait }
}
