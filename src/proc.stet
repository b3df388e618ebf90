// All that's special about inputs that lead into /proc. There are two things.
//
// First, /proc/self is whoever reads it. That's the daemon's reader, which the caller didn't mean.
//
// Second, Stet doesn't give the text of a link there, so the system has to follow it. It can lead
// to what has no real path, such as a pipe or another container's files. The link's own path is
// then a
// *stand-in* for one.
import file_details
import io
import ./disk { path_of }
import ./places { Place, Target, folder_of, look_up_on_disk, path_below }

// What /proc/self has to mean for one caller.
pub data Viewpoint { job_folder: Text, caller_process: Int? }

// Takes any real path. /proc/self is a link, so by now it has become the reader's number.
pub fn Viewpoint.look_up_as_caller(self, path: Str) -> Target {
  in_proc = path.strip_prefix("/proc/") else return look_up_on_disk(path)
  match in_proc.split('/').list() {
    [process, name] | [process, "task", _, name] => {
      if name is "fd" | "fdinfo" and (@is_caller(process) or is_reader(process)) {
        return :descriptor
      }

      if name == "cwd" and is_reader(process) { return look_up_on_disk(@job_folder) }
    }
    // This was /proc/self/task/$$. The reader has no thread of that number, but the caller does.
    [process, "task", thread] => if @is_caller(thread) and is_reader(process) {
      return look_up_on_disk("/proc/{thread}/task/{thread}")
    }
    else => {}
  }

  look_up_on_disk(path)
}

fn Viewpoint.is_caller(self, process: Str) -> Bool {
  @caller_process is some(id) and process == "{id}"
}

fn is_reader(process: Str) -> Bool { io.real_path(path_of("/proc/self")) == "/proc/{process}" }

pub type Link = text(Text) | followed(Target)

// Takes any link that has just been looked up. Reading one needs no more permission than that did,
// so a denial is Stet withholding its text. If permissions did just change, following it fails too.
pub fn read_or_follow(link: Str) -> Link {
  Link.text(disk.link_text(link)) catch io.Error { reason: :denied, .. } {
    Link.followed(follow(link))
  }
}

fn follow(link: Str) -> Target {
  metadata = file_details.metadata(path_of(link), true) else return :nothing

  // The path that the system gives may be of another file, as in another container.
  real = look_up_on_disk(io.real_path(path_of(link))) catch _ { Target.nothing }
  if real is :place(place) and place.metadata.is_same_file(metadata) { return real }
  :place(Place { path: link, metadata, is_stand_in: true })
}

// Cutting the last name off a stand-in would give the link's folder, so `..` is left to the system.
pub fn path_above(folder: Place) -> Text {
  if folder.is_stand_in { path_below(folder.path, "..") } else { folder_of(folder.path) }
}

// Whether a real path may go through a stand-in. A link in it is then no sign of a change.
pub fn may_have_stand_in(path: Str) -> Bool { path.starts_with("/proc/") }
