// The calls by which inputs are read. Each takes a real path, which may be of any length.
//
// Others may change what's there at any time. A call that fails for that fails with Changed, so an
// io.Error means that it really can't be read.
import file_details
import io
import system
import unix
import ./proc

// Linux allows 4,095, and a call on a Folder a few less.
const max_path_bytes = 4090

// A link that comes and goes within one call can make it fail, and leave no trace. That has to
// happen this many times in a row for a caller to be refused.
const max_tries = 20

// What's at a path is no longer what was found there.
pub data Changed {}

// A caller is this same user, and may name any file.
pub fn path_of(text: Str) -> Path { system.any_path(text) }

// The system takes no longer path.
fn is_too_long(path: Str) -> Bool { path.size > max_path_bytes }

// Makes one call on a path of any length. If the system can't take it `whole`, this goes down it a
// piece at a time, and makes the call on the last piece.
fn at_any_length<T: Owned>(
  path: Str,
  whole: fn(Path) -> T fails io.Error,
  last_piece: fn(io.Folder, Str) -> T fails io.Error,
) -> T {
  if not is_too_long(path) { return whole(path_of(path)) }

  var folder = io.Folder.open_to_read(path_of("/")), rest = path.trim_prefix("/")
  while is_too_long(rest) {
    (piece, some(_)) = rest.first_bytes(max_path_bytes).cut_last('/') else break
    folder = folder.subfolder(piece)
    rest = rest[piece.size + 1..]
  }

  last_piece(folder, rest)
}

// Makes a call that counts on `path` being there, with no link in it.
fn attempt<T: Owned>(path: Str, call: fn() -> T fails io.Error) -> T {
  var tries = 0
  loop {
    return call() catch e {
      if is_gone(e.reason) or has_link(path) { fail Changed {} }
      tries += 1
      if e.reason is :denied | :invalid and tries < max_tries { continue }
      fail e
    }
  }
}

fn is_gone(reason: system.FsError) -> Bool {
  reason is :missing | :not_folder | :is_folder | :not_file | :link
}

// Whether a link has taken the place of some name in a real path.
fn has_link(path: Str) -> Bool {
  if proc.may_have_stand_in(path) { return false }
  var start = ""
  for name in path.trim_prefix("/").split('/') {
    start.add("/{name}")
    found = metadata_once(start) catch _ { return false }
    if found?.kind is some(:link) { return true }
  }

  false
}

// It describes a link itself, and returns none if nothing is there.
pub fn metadata(path: Str) -> unix.Metadata? { attempt(path, () => metadata_once(path)) }

fn metadata_once(path: Str) -> unix.Metadata? {
  at_any_length(path, whole => file_details.metadata(whole, false), file_details.metadata_in)
}

pub fn link_text(path: Str) -> Text {
  bytes = attempt(
    path.cut_last('/').0,
    () => at_any_length(path, file_details.link_target, file_details.link_target_in),
  ) catch io.Error { reason: :invalid, .. } {
    fail Changed {}  // It's no longer a link.
  }

  system.decode_file_name(bytes)
}

// Gives `visit` a regular file's contents, a piece at a time.
pub fn read_file(path: Str, visit: fn([u8])) {
  claim if succeeds {
    file_details.open_regular_file(path_of(path)) returned _
      or (is_too_long(path) and io.Folder.open returned _)
  }

  file = attempt(path, () => at_any_length(path, file_details.open_regular_file, io.Folder.open))
  file.read_with(chunk => visit(chunk)) catch e {
    // Stet, and not the system, says this of a file that has become shorter.
    if e.reason is :busy and FileInfo.take_cause(:busy) is none { fail Changed {} }
    fail e
  }
}

// Returns a folder's names, sorted.
pub fn list_names(path: Str) -> List<Text> {
  attempt(path, () => at_any_length(path, io.list_names, io.Folder.list_names))
}

// Unlike `io.list`, this learns each name's kind without looking it up, which could hang or fail.
// It also reads a few at a time, so that millions which are left out don't look like a hold-up.
pub fn for_each_name(path: Str, visit: fn(unix.Entry) fails io.Error | Changed) {
  folder = attempt(path, () => at_any_length(path, io.Folder.open_to_read, io.Folder.subfolder))
  var is_first = true
  loop {
    match FileInfo.read_names(folder.handle, is_first) {
      :ok([]) => return
      :ok(entries) => for entry in entries { visit(entry) }
      :failed(reason) if is_gone(reason) => fail Changed {}
      :failed(reason) => fail io.error(path_of(path), reason)
    }

    is_first = false
  }
}
