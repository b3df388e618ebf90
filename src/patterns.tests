import glob

fn matches(pattern: [u8], name: [u8]) -> Bool {
  [part] = parse(pattern).parts else return false
  part.glob.matches(name)
}

test matches {
  "*.o", ".hidden.o"    => true
  "*.o", "a.old"        => false
  "?a", ".a"            => true
  "a*a", "a"            => false
  "a**b*c", "abbcc"     => true
  "?", "é"              => false
  "??", "é"             => true
  "a?", ['a', 0xff]     => true
  "A", "a"              => false
  `\*`, "a"             => false
  `\!\#\[\\`, `!#[\`    => true
  "#*#", "#a#"          => true
  "a  ", "a"            => true
  `a\  `, "a "          => true
  `a\\ `, `a\`          => true
  "[a-c]", "c"          => true
  "[!a-c]", "c"         => false
  "[^a-c]", "d"         => true
  "[c-a]", "c"          => true
  "[c-a]", "b"          => false
  "[]a]", "]"           => true
  `[a\]]`, "]"          => true
  "[a-]", "-"           => true
  "[a-c-e]", "d"        => false
  "[[:digit:]x]", "7"   => true
  "[[:digit]", ":"      => true
  "[![:nothing:]]", "a" => false
  `{a,b}`, "a"          => false
}

test "a pattern that's empty or cut short is refused" {
  expect parse("") fails Fault.empty
  expect parse(
    each("a[b", "[", "[]", "[!]", "[a-", `[a\]`, `[a\`, "[[:digit:]", "!a/[b/")
  ) fails Fault.unclosed_set
  expect parse(each(`\`, `a\`, `a/b\\\`)) fails Fault.lone_backslash
}

// Spells out a pattern's flags, and then each part as `name`, or `**name` if it's at any depth.
fn shape(line: Str) -> Text {
  pattern = parse(line)
  var words = List<Str>()
  if pattern.keeps { words.push("keep") }
  if pattern.only_folders { words.push("folders") }
  if pattern.is_tied { words.push("tied") }
  for part in pattern.parts {
    words.push(if part.at_any_depth { "**name" } else { "name" })
  }

  words.join(" ")
}

test shape {
  "a"         => "**name"
  "!a/"       => "keep folders **name"
  "/a"        => "tied name"
  "!./a/ "    => "keep folders tied name"
  "a/b"       => "tied name name"
  `a\/b`      => "tied name name"
  "[a/b]"     => "tied name"
  "**/a"      => "**name"
  "!**/**/a/" => "keep folders **name"
  "/**/a"     => "tied **name"
  "**/a/b"    => "tied **name name"
  "a/**"      => "tied name **name"
  "a/**/**/b" => "tied name **name"
  "a**/**b"   => "tied name name"
}

test "a file may have comments, blank lines, a byte-order mark and CR LF" {
  lines = lines_of("\u{feff}a\r\n# b[\n\n\r\n #c\n\\#d\ne\u{0}f\ng")
  expect lines.map(line => line.utf8_lossy()) == ["a", " #c", `\#d`, "e", "g"]
}

test "many stars take no time" {
  expect not matches("*a".repeat(40) + each("*b", "*b*"), "a".repeat(255))
}

table Piece | text: Str {
  a         | "a"
  b         | "b"
  star      | "*"
  question  | "?"
  set       | "[ab]"
  others    | "[!a]"
}

test "a name matches as it does for lib/glob" (pieces: List<Piece>, letters: List<Bool>) {
  pattern = pieces.map(piece => piece.text).join("")
  name = letters.map(is_a => if is_a { "a" } else { "b" }).join("")
  if pattern.is_empty() or name.is_empty() { return }
  expect matches(pattern, name) == glob.parse_gitignore(pattern).ignores(name, false)
}

test "any bytes are read or refused" (file: List<u8>, name: List<u8>) {
  for line in lines_of(file) {
    _ = matches(line, name) catch fault { fault is :empty }
  }
}
