import system { FakeDisk }
import unix { FakeMachine, FakeProcess }
import ./hub_helpers { join, read_to_end }

with Fs, Disk, FileInfo, FileControl = FakeDisk.new(),
  Process = FakeProcess.new(),
  Machine = FakeMachine.new(),
  Hub = State.new(".", 1 << 20, 30)

const make = Job { command: ["make"], folder: "/work" }

test "callers who come at different times read the same output" {
  chunks = List.filled_by(4, n => List.filled(piece_size / 2 + 1, u8(n)))
  (_, results) = simulate(
    only: [],
    () => tasks.all(
      () => {
        :ok(assignment) = wait_for_assignment() else panic("nothing cancels it")
        Process.live_pids = [7]
        Hub.advance(assignment.id, :running(7))
        for chunk in chunks {
          Hub.store(assignment.id, chunk)
          _ = tasks.sleep(10s)
        }

        Hub.finish(assignment.id, :exited(3))
      },
      () => tasks.map([0s, 0s, 15s, 35s], delay => {
        _ = tasks.sleep(delay)
        read_to_end(join(make))
      }),
    ),
  )

  expect results.all(result => result == (chunks.flat_map(chunk => chunk), Ending.exited(3)))
  expect Hub.take_unstarted() is none
  expect Fs.open_count() == 0 and io.list_names(".").is_empty()
}

test "a run whose caller has left already isn't started" {
  _ = join(make)
  expect Hub.take_unstarted() is none
}

test "output that was only partly stored isn't passed on" {
  ticket = join(make)
  Hub.store(ticket.seat.run, "kept")
  Fs.free_bytes = 2
  expect Hub.store(ticket.seat.run, List.filled(10_000, u8(0))) fails io.Error { reason: :full, .. }
  Hub.finish(ticket.seat.run, :failed("full"))
  expect read_to_end(ticket) == (copy "kept".bytes, Ending.failed("full"))
}

test "a run is joined until its command has exited, though the runner hasn't heard of that" {
  first = join(make)
  Process.live_pids = [7]
  Hub.advance(first.seat.run, :running(7))
  expect not join(make).is_first

  Process.live_pids = []
  second = join(make)
  expect second.is_first and join(make).seat.run == second.seat.run
  expect Hub.is_wanted(first.seat.run)
}

test "a caller who comes as a command is starting waits to see what became of it" {
  first = join(make)
  _ = Hub.take_unstarted()
  outcome = each("running", "exited", "not found")
  (second, _) = tasks.all(
    () => join(make),
    () => {
      _ = tasks.sleep(1s)
      if outcome == "running" { Process.live_pids = [7] }
      if outcome == "not found" {
        Hub.finish(first.seat.run, :not_found("make"))
      } else {
        Hub.advance(first.seat.run, :running(7))
      }
    },
  )

  expect second.is_first == (outcome != "running")
}

// Lets callers in until there's no room, and returns how many that was. They then all leave.
fn room_for_joiners() -> Size {
  var inside = List<(Reservation, Ticket)>()
  while take Hub.admit() is some(pass) { inside.push((take pass.connection, join(make))) }
  inside.size
}

test "a joiner takes one file, and a command keeps its own until it's gone" {
  // Of the 30 files, the run takes 9, and the last caller in needed room for another run.
  expect room_for_joiners() == 12

  first = join(make)
  id = first.seat.run
  _ = Hub.take_unstarted()
  _ = take first
  expect room_for_joiners() == 4

  Hub.finish(id, :killed(15))
  expect room_for_joiners() == 12
}

test "callers who have no seat yet each have room for a run, and the next waits for it" {
  var passes = List.filled_by(3, _ => Hub.admit() else panic("there's room for three"))
  expect Hub.admit() is none
  (_, next) = tasks.all(() => {
    _ = tasks.sleep(1s)
    _ = passes.pop()
  }, wait_for_pass)

  expect next is :ok(_)
}

test "a caller who may be part of a command that's starting waits to see if it is" {
  first = join(make)
  _ = Hub.take_unstarted()
  expect first.may_wait(Set()) == true

  watcher = each(6, 16)
  Machine.processes[7] = unix.ProcessInfo { name: "make", parent: watcher, memory: none }
  (may_wait, _) = tasks.all(
    () => first.may_wait(Set.of([8, 6])),
    () => {
      _ = tasks.sleep(1s)
      Hub.advance(first.seat.run, :running(7))
    },
  )

  expect may_wait == (watcher != 6)
}

fn join_job(name: jobs.Word) -> Ticket { join(Job { ..make, command: [name] }) }

// Has a run's command be this process, whose watcher's number is one less.
fn mark_running(ticket: Ticket, process: runs.ProcessId) {
  Process.live_pids.push(process)
  Machine.processes[process] = unix.ProcessInfo { name: "make", parent: process - 1, memory: none }
  Hub.advance(ticket.seat.run, :running(process))
}

test "a start only holds up callers whose runs need it, and a ring through it is still refused" {
  running = join_job("running")
  _ = Hub.take_unstarted()
  mark_running(running, 11)

  // The command of `starting` asks for `running`, before its own process is known.
  (starting, between) = (join_job("starting"), join_job("between"))
  inner = join_job("starting")
  _ = Hub.take_unstarted()
  early = join_job("running")
  expect Hub.allow_wait(early.seat, Set.of([20])) == true

  // The command of `running` closes the ring, directly or by way of `between`.
  is_direct = each(true, false)
  if not is_direct {
    _ = Hub.take_unstarted()
    mark_running(between, 31)
  }

  last = join_job("between")
  if not is_direct { expect Hub.allow_wait(last.seat, Set.of([10])) == true }
  lineage = Set.of([if is_direct { 10 } else { 30 }])
  expect Hub.allow_wait(inner.seat, lineage) is none
  mark_running(starting, 21)
  expect Hub.allow_wait(inner.seat, lineage) == false
}
