// Helpers for the tests that play a caller of the hub.
import ./hub { Ticket }
import ./jobs { Ending, Fingerprint, Job }

const unchanged: Fingerprint = [0; 32]

// Seats a caller whose inputs are the same as everyone else's.
pub fn join(job: Job) -> Ticket {
  hub.wait_for_seat(job, unchanged) else panic("nothing cancels it")
}

pub fn read_to_end(ticket: Ticket) -> (List<u8>, Ending) {
  var output = List<u8>()
  loop {
    match ticket.wait_for_piece(output.size) else panic("nothing cancels it") {
      :output(bytes) => output.extend(bytes)
      :ending(ending) => return (output, ending)
    }
  }
}
