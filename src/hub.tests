import system { FakeDisk }

with Fs, Disk, FileInfo, FileControl = FakeDisk.new(), Hub = State.new(".", 1 << 20)

const make = Job { command: ["make"], folder: "/work" }
const unchanged: Fingerprint = [0; 32]

fn read_to_end(ticket: Ticket) -> (List<u8>, Ending) {
  var output = List<u8>()
  loop {
    match ticket.wait_for_piece(output.size) else panic("nothing cancels it") {
      :output(bytes) => output.extend(bytes)
      :ending(ending) => return (output, ending)
    }
  }
}

test "callers who come at different times read the same output" {
  chunks = List.filled_by(4, n => List.filled(piece_size / 2 + 1, u8(n)))
  (_, results) = simulate(
    only: [],
    () => tasks.all(
      () => {
        :ok(assignment) = wait_for_assignment() else panic("nothing cancels it")
        for chunk in chunks {
          Hub.store(assignment.id, chunk)
          _ = tasks.sleep(10s)
        }

        Hub.finish(assignment.id, :exited(3))
      },
      () => tasks.map([0s, 0s, 15s, 35s], delay => {
        _ = tasks.sleep(delay)
        read_to_end(Hub.enter(make, unchanged))
      }),
    ),
  )

  expect results.all(result => result == (chunks.flat_map(chunk => chunk), Ending.exited(3)))
  expect Hub.take_unstarted() is none
  expect Fs.open_count() == 0 and io.list_names(".").is_empty()
}

test "a run whose caller has left already isn't started" {
  _ = Hub.enter(make, unchanged)
  expect Hub.take_unstarted() is none
}

test "output that was only partly stored isn't passed on" {
  ticket = Hub.enter(make, unchanged)
  Hub.store(ticket.seat.run, "kept")
  Fs.free_bytes = 2
  expect Hub.store(ticket.seat.run, List.filled(10_000, u8(0))) fails io.Error { reason: :full, .. }
  Hub.finish(ticket.seat.run, :failed("full"))
  expect read_to_end(ticket) == (copy "kept".bytes, Ending.failed("full"))
}
