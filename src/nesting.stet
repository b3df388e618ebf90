// A command may be a caller too, and then keeps another run alive. If such waits formed a ring, its
// runs would never end, and would still have callers after every user had left.
import unix
import ./runs { ProcessId, RunId, Seat }

// For each seat that a command holds, that command's own run.
pub type Waits { holders: Map<Seat, RunId> = Map() }

pub fn Waits.new() -> Waits { Waits {} }

// Records that the command of `holder` has this seat. Returns false if that would close a ring.
pub fn Waits.add(edit self, seat: Seat, holder: RunId) -> Bool {
  if @needed_by(seat.run).has(holder) { return false }
  @holders[seat] = holder
  true
}

pub fn Waits.remove(edit self, seat: Seat) { @holders.swap_remove(seat) }

// Returns this run and all that it waits for, directly or by way of others.
pub fn Waits.needed_by(self, first: RunId) -> Set<RunId> {
  var found = Set.of([first]), pending: List<RunId> = [first]
  while pending.pop() is some(run) {
    for seat, holder in @holders {
      if holder == run and found.add(seat.run) { pending.push(seat.run) }
    }
  }

  found
}

// Returns the caller's process and its ancestors below the daemon, or nothing if it doesn't descend
// from the daemon.
pub fn lineage(caller_process: Int?) -> Set<Int> {
  var found = Set<Int>(), process = caller_process else return Set()
  while process != Process.pid() {
    if not found.add(process) { return Set() }
    process = parent_of(process) else return Set()
  }

  found
}

// Whether a caller with this lineage is part of the command whose own process is `command`. The
// command's parent is the process that watches its tree, which also adopts its orphans.
pub fn is_part_of(lineage: Set<Int>, command: ProcessId) -> Bool {
  parent_of(command) is some(watcher) and lineage.has(watcher)
}

fn parent_of(process: Int) -> Int? {
  :ok(details) = Machine.process(try ProcessId.of(process)) else return none
  details.parent
}
