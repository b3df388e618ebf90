import glob

fn exclusions_of(lines: Str, folder: Str = "/work") -> Exclusions {
  var exclusions = Exclusions.new(folder)
  for line in patterns.lines_of(lines) { exclusions.add(patterns.parse(line)) }
  exclusions
}

// A slash at the end of `path` means that it's a folder.
fn Exclusions.is_left_out(self, path: Str) -> Bool {
  (folder, some(name)) = path.trim_suffix("/").cut_last('/') else panic("it's absolute")
  @leaves_out(@scope_of(folder), name, path.ends_with("/"))
}

fn is_left_out(lines: Str, path: Str) -> Bool { exclusions_of(lines).is_left_out(path) }

test is_left_out {
  "a", "/work/src/a"                   => true
  "a", "/elsewhere/a"                  => true
  "a", "/work/../a"                    => true
  "a", "/work/a/b"                     => false
  "a/", "/work/a"                      => false
  "a/", "/work/a/"                     => true
  "/a", "/work/a"                      => true
  "./a", "/work/a"                     => true
  "./a", "/work/src/a"                 => false
  "/a", "/a"                           => false
  "/*", "/workshop/a"                  => false
  "*/a", "/work/../a"                  => false
  "**/a", "/work/a"                    => true
  "**/a", "/elsewhere/a"               => false
  "**/a", "/work/src/../src/a"         => false
  "a/*", "/work/a/b/c"                 => false
  "a/**", "/work/a/"                   => false
  "a/**", "/work/a/b/c"                => true
  "a/**/c", "/work/a/c"                => true
  "*.log\n!keep.log", "/work/keep.log" => false
  "!keep.log\n*.log", "/work/keep.log" => true
  "a\n!/a\nb", "/work/a"               => false
  "a\n!a/", "/work/a"                  => true
  "/\n./\n!\n \na\\/", "/work/a/"      => false
}

test "a job's folder may be the root" {
  exclusions = exclusions_of("/a", "/")
  expect exclusions.is_left_out("/a") and not exclusions.is_left_out("/b/a")
}

table Piece | text: Str {
  a         | "a"
  b         | "b"
  star      | "*"
  folders   | "**"
}

type Pieces = List<Piece> where 1 <= it.size <= 3
data Line { keeps: Bool, is_rooted: Bool, pieces: Pieces, only_folders: Bool }

fn text_of(lines: [Line]) -> Text {
  var text = ""
  for line in lines {
    if line.keeps { text.add("!") }
    if line.is_rooted { text.add("/") }
    text.add(line.pieces.map(piece => piece.text).join("/"))
    text.add(if line.only_folders { "/\n" } else { "\n" })
  }

  text
}

const folders: [Str] = ["", "a/", "b/", "a/a/", "a/b/", "b/a/", "b/b/", "a/b/a/", "b/a/b/"]
const names: [Str] = ["a", "b", "a/", "b/"]

test "a path is decided as it is by lib/glob" (lines: List<Line>) {
  exclusions = exclusions_of(text_of(lines))
  model = glob.parse_gitignore(text_of(lines))
  for path in folders.flat_map(folder => names.map(name => folder + name)) {
    expect exclusions.is_left_out("/work/{path}") == (model.last_match(path, false) is :ignored)
  }
}

test "a scope is the same if it's worked out from the one above" (lines: List<Line>) {
  exclusions = exclusions_of(text_of(lines), each("/", "/a", "/a/b"))
  for folder in folders {
    for name in ["a", "b"] {
      stepped = exclusions.scope_below(exclusions.scope_of("/{folder}"), "/{folder}{name}")
      whole = exclusions.scope_of("/{folder}{name}")
      expect stepped.steps.list() == whole.steps.list() and stepped.is_above == whole.is_above
    }
  }
}

test "a scope that covers another keeps all that it does, at any depth" (lines: List<Line>) {
  exclusions = exclusions_of(text_of(lines), "/a")
  paths = folders.flat_map(folder => names.map(name => folder + name))
  for one in folders {
    for other in folders {
      covers = exclusions.covers(exclusions.scope_of("/{one}"), exclusions.scope_of("/{other}"))
      if one == other and one != "" { expect covers }
      if not covers { continue }
      for path in paths {
        expect exclusions.is_left_out("/{other}{path}")
          or not exclusions.is_left_out("/{one}{path}")
      }
    }
  }
}
