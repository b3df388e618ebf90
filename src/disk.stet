// The calls by which inputs are read. Each takes a real path, which may be of any length.
import file_details
import io
import system
import unix

// A caller is this same user, and may name any file.
pub fn path_of(text: Str) -> Path { system.any_path(text) }

// The system takes no longer path, but a call on an open Folder goes down a piece at a time.
fn is_too_long(path: Str) -> Bool { path.size > 4095 }

fn root() -> io.Folder { io.Folder.open_to_read(path_of("/")) }

// It describes a link itself, and returns none if nothing is there.
pub fn metadata(path: Str) -> unix.Metadata? {
  if is_too_long(path) {
    return file_details.metadata_in(root(), path.trim_prefix("/"))
  }

  file_details.metadata(path_of(path), false)
}

pub fn link_text(path: Str) -> Text {
  bytes = if is_too_long(path) {
    file_details.link_target_in(root(), path.trim_prefix("/"))
  } else {
    file_details.link_target(path_of(path))
  }

  system.decode_file_name(bytes)
}

pub fn open_file(path: Str) -> io.File {
  claim if succeeds {
    file_details.open_regular_file(path_of(path)) returned _
      or io.Folder.open(_, path.trim_prefix("/")) returned _
  }

  if is_too_long(path) { return root().open(path.trim_prefix("/")) }
  file_details.open_regular_file(path_of(path))
}

// Returns a folder's names, sorted.
pub fn list_names(path: Str) -> List<Text> {
  if is_too_long(path) { return root().list_names(path.trim_prefix("/")) }
  io.list_names(path_of(path))
}

fn open_folder(path: Str) -> io.Folder {
  if is_too_long(path) { return root().subfolder(path.trim_prefix("/")) }
  io.Folder.open_to_read(path_of(path))
}

// Unlike `io.list`, this learns each name's kind without looking it up, which could hang or fail.
// It also reads a few at a time, so that millions which are left out don't look like a hold-up.
pub fn for_each_name(path: Str, visit: fn(unix.Entry) fails io.Error) {
  folder = open_folder(path)
  var is_first = true
  loop {
    match FileInfo.read_names(folder.handle, is_first) {
      :ok([]) => return
      :ok(entries) => for entry in entries { visit(entry) }
      :failed(reason) => fail io.error(path_of(path), reason)
    }

    is_first = false
  }
}
