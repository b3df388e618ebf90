const make = Job { command: ["make"], folder: "/work" }
const before_edit: Fingerprint = [1; 32]
const after_edit: Fingerprint = [2; 32]

test "a run is shared until its last caller leaves" {
  var runs = Runs.new()
  first = runs.enter(make, before_edit)
  second = runs.enter(make, before_edit)
  expect first.is_first and not second.is_first and second.seat.run == first.seat.run

  runs.leave(first.seat)
  runs.leave(first.seat)
  expect runs.by_id.has(second.seat.run)
  runs.leave(second.seat)
  expect runs.by_id.is_empty()
}

test "any difference makes a new run" {
  var runs = Runs.new()
  _ = runs.enter(make, before_edit)
  expect runs.enter(make, after_edit).is_first
  expect runs.enter(Job { ..make, command: ["make", ""] }, before_edit).is_first
  expect runs.enter(Job { ..make, folder: "/" }, before_edit).is_first
  expect runs.enter(Job { ..make, variables: Map.of_pairs([("A", "")]) }, before_edit).is_first
  expect runs.enter(Job { ..make, inputs: ["/work/a"] }, before_edit).is_first
  expect runs.enter(Job { ..make, stdin: Frozen.of([]) }, before_edit).is_first
  expect runs.enter(Job { ..make, stdin: Frozen.of([0]) }, before_edit).is_first
  expect runs.enter(Job { ..make, stdin: Frozen.of([1]) }, before_edit).is_first
}

test "two callers whose inputs were changing don't share" {
  var runs = Runs.new()
  expect runs.enter(make, none).is_first and runs.enter(make, none).is_first
}

test "a finished run isn't joined, even while someone is still reading it" {
  var runs = Runs.new()
  id = runs.enter(make, before_edit).seat.run
  runs.add_output(id, 5)
  runs.finish(id, :exited(3))
  runs.add_output(id, 1)
  runs.finish(id, :exited(0))
  expect runs.enter(make, before_edit).is_first
  expect runs.by_id[id].next_step(0) == :output(5)
  expect runs.by_id[id].next_step(5) == :ending(:exited(3))
}

test "news of an abandoned run doesn't reach the next one of that job" {
  var runs = Runs.new()
  abandoned = runs.enter(make, before_edit).seat
  runs.leave(abandoned)
  id = runs.enter(make, before_edit).seat.run
  runs.add_output(abandoned.run, 5)
  runs.finish(abandoned.run, :killed(15))
  runs.leave(abandoned)
  expect runs.by_id[id].next_step(0) == :wait
}
