import glob
import ./pattern_helpers { Line }

data Rules { exclusions: Exclusions, folder: Text }

fn exclusions_of(lines: Str, folder: Str = "/work") -> Rules {
  var exclusions = Exclusions.new()
  for line in patterns.lines_of(lines) { exclusions.add(patterns.parse(line)) }
  Rules { exclusions, folder: folder.trim_suffix("/") }
}

// Takes a folder's path from `start`, in a tree with no links.
fn Rules.scope_from(self, start: Scope, path: Str) -> Scope {
  var scope = start, real = ""
  for name in path.split('/').filter(name => name != "") {
    real = if name == ".." { real.cut_last('/').0 } else { "{real}/{name}" }
    scope = @exclusions.scope_below(scope, name, real == @folder)
  }

  scope
}

fn Rules.root(self) -> Scope { @exclusions.first_scope(@folder == "") }

// A slash at the end of `path` means that it's a folder.
fn Rules.is_left_out_from(self, start: Scope, path: Str) -> Bool {
  (folder, some(name)) = path.trim_suffix("/").cut_last('/') else panic("it's absolute")
  @exclusions.leaves_out(@scope_from(start, folder), name, path.ends_with("/"))
}

fn Rules.is_left_out(self, path: Str) -> Bool { @is_left_out_from(@root(), path) }

fn is_left_out(lines: Str, path: Str) -> Bool { exclusions_of(lines).is_left_out(path) }

test is_left_out {
  "a", "/work/src/a"                   => true
  "a", "/elsewhere/a"                  => true
  "a", "/work/../a"                    => true
  "a", "/work/a/b"                     => false
  "a/", "/work/a"                      => false
  "a/", "/work/a/"                     => true
  "/a", "/work/a"                      => true
  "./a", "/work/a"                     => true
  "./a", "/work/src/a"                 => false
  "/a", "/a"                           => false
  "/*", "/workshop/a"                  => false
  "*/a", "/work/../a"                  => false
  "**/a", "/work/a"                    => true
  "**/a", "/elsewhere/a"               => true
  "**/a", "/work/src/../src/a"         => true
  "**/a/b", "/elsewhere/a/b"           => false
  "/src/a", "/work/src/../src/a"       => true
  "/src/a", "/work/../work/src/a"      => true
  "/src/a", "/work/src/b/../a"         => false
  "a/*", "/work/a/b/c"                 => false
  "a/**", "/work/a/"                   => false
  "a/**", "/work/a/b/c"                => true
  "a/**/c", "/work/a/c"                => true
  "*.log\n!keep.log", "/work/keep.log" => false
  "!keep.log\n*.log", "/work/keep.log" => true
  "a\n!/a\nb", "/work/a"               => false
  "a\n!a/", "/work/a"                  => true
  "/\n./\n!\n \na\\/", "/work/a/"      => false
}

test "a job's folder may be the root" {
  exclusions = exclusions_of("/a", "/")
  expect exclusions.is_left_out("/a") and not exclusions.is_left_out("/b/a")
}

fn text_of(lines: [Line]) -> Text { lines.map(line => "{line.text()}\n").join("") }

const folders: [Str] = ["", "a/", "b/", "a/a/", "a/b/", "b/a/", "b/b/", "a/b/a/", "b/a/b/"]
const names: [Str] = ["a", "b", "f", "a/", "b/", "f/"]

test "a path is decided as it is by lib/glob" (lines: List<Line>) {
  exclusions = exclusions_of(text_of(lines))
  model = glob.parse_gitignore(text_of(lines))
  for path in folders.flat_map(folder => names.map(name => folder + name)) {
    expect exclusions.is_left_out("/work/{path}") == (model.last_match(path, false) is :ignored)
  }
}

test "a scope that covers another keeps all that it does, at any depth" (lines: List<Line>) {
  rules = exclusions_of(text_of(lines), "/a")
  paths = folders.flat_map(folder => names.map(name => folder + name))
  scopes = folders.map(folder => rules.scope_from(rules.root(), folder))
  for at, one in scopes {
    for other_at, other in scopes {
      covers = rules.exclusions.covers(one, other)
      if at == other_at { expect covers }
      if not covers { continue }

      // They're two ways to one folder, whose `a` leads to the job's folder.
      for path in paths {
        expect rules.is_left_out_from(other, "/{path}")
          or not rules.is_left_out_from(one, "/{path}")
      }
    }
  }
}
