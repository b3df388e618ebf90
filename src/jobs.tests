import json

test absolute {
  "/work", "a.c"        => "/work/a.c"
  "/work", "./src//a.c" => "/work/src/a.c"
  "/work", "src/"       => "/work/src"
  "/work", "."          => "/work"
  "/work", "link/../a"  => "/work/link/../a"
  "/work", "/etc/hosts" => "/etc/hosts"
  "/", "a"              => "/a"
  "/", "."              => "/"
}

test "the order and spelling of inputs don't matter" {
  one = Job { command: ["make"], folder: "/link", inputs: ["b", "./a", "a"] }
  other = Job { command: ["make"], folder: "/work", inputs: ["/work/a", "b"] }
  expect one.normalized("/work") == other.normalized("/work")
  expect one.normalized("/work").inputs == ["/work/a", "/work/b"]
}

test "files of patterns keep their order, but not their spelling" {
  job = Job { command: ["make"], folder: "/work", exclude_from: ["b", "./a", "/work/b"] }
  expect job.normalized("/work").exclude_from == ["/work/b", "/work/a", "/work/b"]
}

test "the order of variables doesn't matter, but their values do" {
  job = json.decode<Job>(`{"command":["make"],"folder":"/","variables":{"A":"1","B":""}}`)
  expect job == Job { ..job, variables: Map.of_pairs([("B", ""), ("A", "1")]) }
  expect job != Job { ..job, variables: Map.of_pairs([("A", "1")]) }
  expect job != Job { ..job, variables: Map.of_pairs([("A", "2"), ("B", "")]) }
}

test "a job that leaves nothing out is sent as an older daemon expects" {
  expect not json.encode(Job { command: ["make"], folder: "/" }).contains("exclude")
}

test "a job that no program could be given isn't read" {
  text = each(
    `{"command":[],"folder":"/"}`,
    `{"command":["a\u0000b"],"folder":"/"}`,
    `{"command":["make"],"folder":"work"}`,
    `{"command":["make"],"folder":"/","variables":{"A=B":"1"}}`,
    `{"command":["make"],"folder":"/","variables":{"":"1"}}`,
    `{"command":["make"],"folder":"/","inputs":["\u0000"]}`,
  )
  expect json.try_decode<Job>(text) is none
}

table Name | spelling: Str {
  empty    | ""
  dot      | "."
  up       | ".."
  hidden   | ".a"
  dotted   | "a."
  spaced   | " "
}

test "a path loses no name but an empty one or a dot" (names: List<Name>) {
  var expected = "/work"
  for name in names {
    if name is not :empty | :dot { expected.add("/{name.spelling}") }
  }

  path = names.map(name => name.spelling).join("/")
  expect absolute("/work", "./{path}") == expected
  expect absolute("/elsewhere", "/work/{path}") == expected
}
