// Finds where paths lead, a name at a time.
//
// The system gives up on a path that has over 40 links or 4,095 bytes, though a short one may lead
// to the same file. So links are followed here, and the system is only given real paths.
import file_details
import io
import unix
import ./disk { path_of }
import ./pace { Pace }

const max_name_bytes = 255

// A file, a folder or a link. Nothing before the last name in its path is a link, unless it's one
// that only the system can follow.
pub data Place { path: Text, metadata: unix.Metadata }

pub data Found {
  link: unix.Metadata? = none,  // This is none unless the last name is a symbolic link.
  target: Place? = none,        // This is none if nothing is there.
}

// A device and an inode, which are the same by every path to a file.
pub type FileId = (Int, Int)

pub fn id_of(metadata: unix.Metadata) -> FileId { (metadata.device, metadata.inode) }

// It remembers what it has seen, so each survey needs a new one.
pub type Finder {
  folders: Map<Text, unix.Metadata> = Map(),
  link_targets: Map<Text, Place?> = Map(),
}

pub fn Finder.new() -> Finder { Finder {} }

// Takes any absolute path.
pub fn Finder.find(edit self, path: Str, edit pace: Pace) -> Found {
  var found = Found { target: @place_at("/") }
  for name in path.split('/') {
    folder = found.target else return Found {}
    found = @follow(@step(folder, name), edit pace)
  }

  found
}

// Takes the path of a name in a Place.
pub fn Finder.find_listed(edit self, path: Str, edit pace: Pace) -> Found {
  @follow(look_up(path), edit pace)
}

fn Finder.follow(edit self, take place: Place?, edit pace: Pace) -> Found {
  if place is some(link) and link.metadata.kind is :link {
    return Found { link: link.metadata, target: @target_of(link, edit pace) }
  }

  Found { target: place }
}

type Move = to_name(Text) | past_link(Text)

// Returns none for a link that dangles, loops or points to too long a name.
fn Finder.target_of(edit self, first: Place, edit pace: Pace) -> Place? {
  var at: Place? = first, moves = List<Move>()
  loop {
    pace.step()
    if at is some(link) and link.metadata.kind is :link {
      at = @enter_link(link.path, edit moves)
      continue
    }

    match take (moves.pop() else return at) {
      :to_name(name) => if at is some(folder) {
        at = @step(folder, name) catch e {
          if e.reason is :invalid and name.size > max_name_bytes { none } else { fail e }
        }
      }
      :past_link(path) => @link_targets[path] = at
    }
  }
}

// Adds the moves that a link stands for, last first, and returns where they start.
fn Finder.enter_link(edit self, link: Str, edit moves: List<Move>) -> Place? {
  if @link_targets.get(link) is some(known) { return known }

  // A link that's met again before its last move is a loop.
  @link_targets[link] = none
  moves.push(:past_link(link))
  text = disk.link_text(link) catch io.Error { reason: :denied, .. } { return system_target(link) }
  for name in reverse text.split('/').list() { moves.push(:to_name(name)) }
  @place_at(if text.starts_with("/") { "/" } else { folder_of(link) })
}

// Stet doesn't give the text of a link in /proc, so the system has to follow it. It can lead to
// what has no real path, such as a pipe or another container's files, and then stands for that
// itself.
fn system_target(link: Str) -> Place? {
  metadata = try file_details.metadata(path_of(link), true)
  real = look_up(io.real_path(path_of(link))) catch _ { none }
  if real is some(place) and place.metadata.is_same_file(metadata) { return place }
  Place { path: link, metadata }
}

// Looks up one name, and doesn't follow it.
fn Finder.step(edit self, from: Place, name: Str) -> Place? {
  if from.metadata.kind is not :folder { return none }
  if name is "" | "." { return from }
  is_parent = name == ".." and not @link_targets.has(from.path)
  @place_at(if is_parent { folder_of(from.path) } else { path_below(from.path, name) })
}

fn Finder.place_at(edit self, path: Str) -> Place? {
  if @folders.get(path) is some(metadata) { return Place { path, metadata } }
  place = try look_up(path)
  if place.metadata.kind is :folder { @folders[path] = place.metadata }
  place
}

pub fn path_below(folder: Str, name: Str) -> Text { "{folder.trim_suffix("/")}/{name}" }

fn folder_of(path: Str) -> Str {
  folder = path.cut_last('/').0
  if folder.is_empty() { "/" } else { folder }
}

fn look_up(path: Str) -> Place? { Place { path, metadata: try disk.metadata(path) } }
