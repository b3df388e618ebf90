test "the format is as the README gives it" {
  expect frame(:stdout, "hi") == "o\u{0}\u{0}\u{0}\u{2}hi".bytes
  expect frame(:stderr, "") == "e\u{0}\u{0}\u{0}\u{0}".bytes
  expect ending_frame(:exited(3)) == concat(["x\u{0}\u{0}\u{0}\u{c}", `{"exited":3}`])
  expect Request.parse(`{"job":{"command":["make"],"folder":"/work"}}`).job.command == ["make"]
}

test "frames read back, however they're cut up on the way" (frames: List<Frame>, step: u8) {
  var received = List<u8>(), found = List<Frame>()
  for chunk in frames.flat_map(sent => frame(sent.tag, sent.payload)).chunks(Int(step) + 1) {
    received.extend(chunk)
    while take_frame(edit received) is some(next) { found.push(next) }
  }

  expect found == frames and received.is_empty()
}

test "a request reads back, and is one line" (request: Request) {
  expect request.line().count("\n") == 1
  expect Request.parse(request.line()) == request
}

test "an ending reads back" (ending: Ending) {
  var received = ending_frame(ending)
  expect take_frame(edit received) is some(found) and parse_ending(found.payload) == ending
}

test "nonsense is refused" {
  var received = copy "HTTP/1.1 400".bytes
  expect take_frame(edit received) fails Garbled {}
  expect parse_ending(`{"exited":256}`) fails Garbled {}
  expect Request.parse(`{"job":{"command":["make"],"folder":"/","input":["a"]}}`) fails _
}

fn with_stdin(json_value: Str) -> Text {
  `{"job":{"command":["cat"],"folder":"/"},"stdin":` + json_value + "}"
}

test "stdin goes beside the job, and only if there is one" {
  job = Job { command: ["cat"], folder: "/" }
  expect Request { job }.line() == `{"job":{"command":["cat"],"folder":"/"}}` + "\n"

  (bytes, encoded) = each(("hi\n", `"aGkK"`), ("", `""`), ("~~~??", `"fn5+Pz8="`))
  request = Request {
    job: Job { ..job, stdin: Frozen.of(StdinBytes.of(copy bytes.bytes) else return) },
  }

  expect request.line() == with_stdin(encoded) + "\n"
  expect Request.parse(with_stdin(encoded)) == request
  expect Request.parse(`{"job":{"command":["cat"],"folder":"/","stdin":"aGkK"}}`) fails _
}

test "stdin that isn't standard base64 is refused" {
  text = each("!", "a", "aGk", "aGk==", "aG=k", "aGk=aGk=", "fn5-", "aGkK ", `aGkK\naGkK`, "aGl=")
  expect Request.parse(with_stdin("\"{text}\"")) fails BadStdin.malformed
}
