// What goes over the socket. A caller sends one line of JSON, and the daemon answers with frames:
// any number of output, and then one ending. A frame is a tag, a 32-bit size and that many bytes.
import codec
import json { Json }
import ./jobs { Ending, Job, StdinBytes }

// This is more than the longest command line and standard input, even once they're encoded.
pub const max_request_bytes = 64 << 20

pub type Milliseconds = Int where it > 0

// Once `timeout_ms` have passed, the daemon closes the connection, and the caller has left.
pub data Request { job: Job, timeout_ms: Milliseconds? = none }

// A request as it's written, with its job's standard input in base64.
data Line is Json { job: Job, timeout_ms: Milliseconds? = none, stdin: Text? = none }

pub table BadStdin | message: LogLine {
  malformed        | "stdin has to be standard base64, with its padding"
  too_large        | "stdin is over the limit of 16 MiB"
}

pub BadStdin is Shown {
  fn text(self) -> LogLine { @message }
}

pub fn Request.timeout(self) -> Duration {
  @timeout_ms.map(ms => Duration.from_ms(ms)) else forever
}

pub fn Request.line(self) -> Text {
  stdin = @job.stdin.map(bytes => codec.base64(bytes.value))
  json.encode(Line { job: @job, timeout_ms: @timeout_ms, stdin }) + "\n"
}

// It's strict, so that a misspelled "inputs" isn't taken for a job that has none.
pub fn Request.parse(line: [u8]) -> Request {
  Line { job, timeout_ms, stdin: encoded } = json.decode_strict<Line>(line)
  text = encoded else return Request { job, timeout_ms }
  Request { job: Job { ..job, stdin: Frozen.of(parse_stdin(text)) }, timeout_ms }
}

fn parse_stdin(text: Str) -> StdinBytes {
  standard = codec.Base64Options { url: false, padded: true }
  bytes = codec.from_base64_exact(text, standard) else fail BadStdin.malformed
  StdinBytes.of(bytes) else fail BadStdin.too_large
}

pub table Tag | byte: u8 {
  stdout      | 'o'
  stderr      | 'e'
  ending      | 'x'
}

pub data Frame { tag: Tag, payload: List<u8> }

pub data Garbled {}

const header_size = 5

spec fn is_frame(bytes: [u8], tag: Tag, payload: [u8]) -> Bool {
  bytes.size == 5 + payload.size
    and bytes[0] == tag.byte
    and big_endian(bytes[1..5]) == payload.size
    and bytes[5..] == payload
}

pub fn frame(tag: Tag, payload: [u8]) -> List<u8> {
  require payload.size <= u32.max_value()

  claim is_frame(result, tag, payload)

  var out: List<u8> = [tag.byte]
  out.put_be32(u32(payload.size))
  out.extend(payload)
  out
}

// Removes the first frame from `received`, or returns none if it hasn't all arrived.
pub fn take_frame(edit received: List<u8>) -> Frame? {
  // It takes exactly one whole frame off the front, or else nothing.
  claim if succeeds and result is some(found) {
    end = 5 + found.payload.size
    end <= old received.size
      and is_frame((old received)[..end], found.tag, found.payload)
      and received == (old received)[end..]
  }

  claim if succeeds and result is none {
    received == old received
      and (received.size < 5 or received.size < 5 + big_endian(received[1..5]))
  }

  size = try received.be32(1)
  tag = Tag.all.first_where(tag => tag.byte == received[0]) else fail Garbled {}
  end = header_size + Int(size)
  if received.size < end { return none }
  found = Frame { tag, payload: copy received[header_size..end] }
  received.remove_range(0, end)
  found
}

pub fn ending_frame(ending: Ending) -> List<u8> { frame(:ending, json.encode(ending)) }

pub fn parse_ending(payload: [u8]) -> Ending {
  json.decode<Ending>(payload) catch _ { fail Garbled {} }
}
