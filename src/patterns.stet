// Reads patterns as git reads a .gitignore, and matches their parts against single names.
//
// lib/glob only matches whole paths that are UTF-8. A walk that follows links has to know how far
// each pattern has got, and names can be any bytes.
import bitset { BitSet }

pub data Pattern {
  keeps: Bool,         // It starts with `!`.
  only_folders: Bool,  // It ends with `/`.
  is_tied: Bool,       // It starts from the job's folder.
  parts: List<Part>,   // One for each name.
}

// If it's `at_any_depth`, any number of folders may come before its name.
pub data Part { glob: Glob, at_any_depth: Bool }

// What a name has to look like: `start`, and then any bytes before each of `after_stars`.
pub type Glob { start: List<Unit> = [], after_stars: List<List<Unit>> = [] }

// It matches one byte.
type Unit = exactly(u8) | one_of(BitSet)

pub table Fault  | message: Str {
  empty          | "is empty"
  unclosed_set   | "has an unclosed ["
  lone_backslash | "ends with a lone \\"
}

// Returns the lines of a file that aren't blank or comments.
pub fn lines_of(file: [u8]) -> List<[u8]> {
  (file.strip_prefix("\u{feff}") else file).split('\n')
    .map(line => (line.strip_suffix("\r") else line).cut(0).0)
    .filter(line => not line.is_empty() and not line.starts_with("#"))
}

pub fn parse(line: [u8]) -> Pattern fails Fault {
  if line.is_empty() { fail Fault.empty }
  var text = line
  while ends_with_unescaped(text, ' ') { text = text[..text.size - 1] }

  keeps = text.starts_with("!")
  if keeps { text = text[1..] }
  only_folders = ends_with_unescaped(text, '/')
  if only_folders { text = text[..text.size - 1] }
  has_slash = text.has('/')
  relative = text.strip_prefix("/") else text.strip_prefix("./") else text
  parts = parse_parts(relative, at_any_depth: not has_slash)

  // `**/NAME` is another way to write NAME.
  is_any_name = text.starts_with("**") and parts is [part] and part.at_any_depth
  Pattern { keeps, only_folders, is_tied: has_slash and not is_any_name, parts }
}

fn ends_with_unescaped(text: [u8], byte: u8) -> Bool {
  if text.last() != byte { return false }
  before = text[..text.size - 1]
  (before.size - before.trim_end_chars("\\").size) % 2 == 0
}

fn parse_parts(text: [u8], at_any_depth: Bool) -> List<Part> fails Fault {
  var parts = List<Part>(), rest = text, follows_folders = at_any_depth
  loop {
    after_stars = rest.trim_start_chars("*")
    is_double = rest.size - after_stars.size >= 2
    if is_double and after_stars.starts_with("/") {
      (rest, follows_folders) = (after_stars[1..], true)
      continue
    }

    // Without a plain slash after it, `**` stands for at least one name.
    is_whole_name = after_stars.is_empty() or after_stars.starts_with("\\/")
    (glob, next) = parse_name(rest)
    parts.push(Part { glob, at_any_depth: follows_folders or (is_double and is_whole_name) })
    rest = next else return parts
    follows_folders = false
  }
}

// Reads up to a slash that's outside any set, and returns what follows that too.
fn parse_name(text: [u8]) -> (Glob, [u8]?) fails Fault {
  var glob = Glob {}, at = 0
  while at < text.size {
    match text[at] {
      '*' => {
        glob.after_stars.push([])
        at += 1
      }
      '?' => {
        glob.add(:one_of(BitSet.new().complement(256)))
        at += 1
      }
      '[' => glob.add(:one_of(parse_set(text, edit at) else fail Fault.unclosed_set))
      else => {
        byte = parse_byte(text, edit at) else fail Fault.lone_backslash
        if byte == '/' { return (glob, text[at..]) }
        glob.add(:exactly(byte))
      }
    }
  }

  (glob, none)
}

fn Glob.add(edit self, take unit: Unit) {
  if edit @after_stars.last() is some(units) { units.push(unit) } else { @start.push(unit) }
}

// Reads a byte, which may be escaped.
fn parse_byte(text: [u8], edit at: Int) -> u8? {
  if text.get(at) == '\\' { at += 1 }
  at += 1
  text.get(at - 1)
}

// Reads from a `[` to its `]`, or returns none if there isn't one.
fn parse_set(text: [u8], edit at: Int) -> BitSet? {
  is_negated = text.get(at + 1) is some('!' | '^')
  first = at + if is_negated { 2 } else { 1 }
  var members = BitSet.new(), are_classes_known = true
  at = first
  while at == first or text.get(at) != ']' {
    if class_at(text[at..]) is some(name) {
      at += name.size + "[::]".size
      match Class.all.first_where(class => class.name.bytes == name) {
        some(class) => for ends in class.ranges.bytes.chunks(2) {
          _ = members.add_range(ends[0], Int(ends[1]) + 1)
        }
        none => are_classes_known = false
      }

      continue
    }

    low = try parse_byte(text, edit at)
    members.add(low)
    if text.get(at) == '-' and text.get(at + 1) != ']' {
      at += 1
      high = try parse_byte(text, edit at)
      if low <= high { _ = members.add_range(low, Int(high) + 1) }
    }
  }

  at += 1
  if not are_classes_known { return BitSet.new() }
  if is_negated { members.complement(256) } else { members }
}

// Returns "digit" for a text that starts with "[:digit:]".
fn class_at(text: [u8]) -> [u8]? {
  (inside, some(_)) = (try text.strip_prefix("[:")).cut(']') else return none
  inside.strip_suffix(":")
}

// Each two bytes are the ends of a range.
table Class | ranges: Str {
  alnum     | "09AZaz"
  alpha     | "AZaz"
  blank     | "\t\t  "
  cntrl     | "\u{0}\u{1f}\u{7f}\u{7f}"
  digit     | "09"
  graph     | "!~"
  lower     | "az"
  print     | " ~"
  punct     | "!/:@[`\{~"
  space     | "\t\n\r\r  "
  upper     | "AZ"
  xdigit    | "09AFaf"
}

// This never goes back, so it takes at most the name's size times the glob's.
pub fn Glob.matches(self, name: [u8]) -> Bool {
  claim never panics

  if not fits(@start, name, 0) { return false }
  ending = @after_stars.last() else return name.size == @start.size
  end = name.size - ending.size
  if end < @start.size or not fits(ending, name, end) { return false }

  // Whatever is between two stars can go at the first place where it fits.
  var at: Int = @start.size
  for units in @after_stars[..@after_stars.size - 1] {
    at = (find(units, name[..end], at) else return false) + units.size
  }

  true
}

fn find(units: [Unit], name: [u8], from: Size) -> Size? {
  var at = from
  while at + units.size <= name.size {
    if units.first() is some(:exactly(byte)) { at += try name[at..].find(byte) }
    if fits(units, name, at) { return at }
    at += 1
  }

  none
}

fn fits(units: [Unit], name: [u8], at: Size) -> Bool {
  if at + units.size > name.size { return false }
  for offset, unit in units {
    is_match = match unit {
      :exactly(byte) => name[at + offset] == byte
      :one_of(bytes) => bytes.has(name[at + offset])
    }

    if not is_match { return false }
  }

  true
}
