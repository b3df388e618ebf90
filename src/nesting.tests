type Number = Int where 0 <= it < 5
type Event = ask(holder: Number, wanted: Number) | leave(u8)

// Whether every run stops once its users have left. A run stops when no command waits for it.
fn all_would_stop(seats: [(Seat, RunId)]) -> Bool {
  var left = copy seats
  for _ in seats {
    wanted = left.map(((seat, _)) => seat.run)
    left.retain(((_, holder)) => wanted.has(holder))
  }

  left.is_empty()
}

test "a command is refused just when runs would outlive their users" (events: List<Event>) {
  var waits = Waits.new(), seats = List<(Seat, RunId)>()
  for caller, event in events {
    match event {
      :ask(number, wanted) => {
        (seat, holder) = (Seat { run: RunId(wanted), caller }, RunId(number))
        is_harmless = all_would_stop(seats + [(seat, holder)])
        expect waits.add(seat, holder) == is_harmless
        if is_harmless { seats.push((seat, holder)) }
      }
      :leave(which) => if not seats.is_empty() {
        waits.remove(seats.remove(Int(which) % seats.size).0)
      }
    }
  }
}
