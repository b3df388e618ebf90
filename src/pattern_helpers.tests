// Patterns for tests to draw. There are few names, so that they often match.

pub table Name | text: Str {
  a            | "a"
  b            | "b"
  f            | "f"
  star         | "*"
  folders      | "**"
}

pub type Names = List<Name> where 1 <= it.size <= 3
pub data Line { keeps: Bool, is_rooted: Bool, names: Names, only_folders: Bool }

pub fn Line.text(self) -> Text {
  names = @names.map(name => name.text).join("/")
  start = (if @keeps { "!" } else { "" }) + if @is_rooted { "/" } else { "" }
  start + names + if @only_folders { "/" } else { "" }
}
