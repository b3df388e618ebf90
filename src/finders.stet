// Finds where paths lead, a name at a time.
//
// The system gives up on a path that has over 40 links or 4,095 bytes, though a short one may lead
// to the same file. So links are followed here, and the system is only given real paths.
//
// To *resolve* a path is to follow its links. To *look up* a real path is to ask what's there,
// which may be a link.
import io
import system
import unix
import ./disk { path_of }
import ./pace { Pace }
import ./places { Found, Place, Target, folder_of, name_of, path_below }
import ./proc

const max_name_bytes = 255

pub data NamedDescriptor { input: Text }

pub NamedDescriptor is Shown {
  fn text(self) -> LogLine {
    system.unquoted_line(
      "\"{@input}\": it leads to a descriptor of the caller, which can't be compared"
    )
  }
}

// It remembers what it has seen, so each survey needs a new one.
pub type Finder {
  viewpoint: proc.Viewpoint,
  folders: Map<Text, unix.Metadata> = Map(),
  link_targets: Map<Text, Target> = Map(),
}

pub fn Finder.new(job_folder: Str, caller_process: Int?) -> Finder {
  Finder { viewpoint: proc.Viewpoint { job_folder, caller_process } }
}

// Resolves a path that the caller named. What a descriptor, a pipe or a device will give can't be
// compared, so it's refused. One that just happens to be in a folder is unlikely to be read.
pub fn Finder.resolve_input(edit self, input: Str, edit pace: Pace) -> Found {
  found = @resolve(input, edit pace)
  match found.target {
    :descriptor => fail NamedDescriptor { input }
    :place(place) if place.metadata.kind is not :file | :folder =>
      fail io.error(path_of(input), :not_file)
    :place(_) | :nothing => found
  }
}

// Takes any absolute path.
pub fn Finder.resolve(edit self, path: Str, edit pace: Pace) -> Found {
  folder = folder_of(path)
  if not @folders.has(folder) {
    return @trace(path, edit pace, (_, _) => {})
  }

  @follow(@step(@look_up_cached(folder), name_of(path)), edit pace)
}

// Does what `resolve` does, and gives `visit` each name that leads somewhere, with what it leads
// to.
pub fn Finder.trace(edit self, path: Str, edit pace: Pace, visit: fn(Str, Place)) -> Found {
  var found = Found { target: @look_up_cached("/") }
  for name in path.split('/') {
    found = @follow(@step(found.target, name), edit pace)
    if found.target is :place(place) { visit(name, place) }
  }

  found
}

// Takes the path of a name in a Place, so that only this name can be a link.
pub fn Finder.resolve_last_name(edit self, path: Str, edit pace: Pace) -> Found {
  @follow(@viewpoint.look_up_as_caller(path), edit pace)
}

fn Finder.follow(edit self, take target: Target, edit pace: Pace) -> Found {
  if target is :place(link) and link.metadata.kind is :link {
    return Found { link: link.metadata, target: @target_of(link, edit pace) }
  }

  Found { target }
}

type Move = to_name(Text) | past_link(Text)

// A link that loops, or that points to too long a name, leads to nothing.
fn Finder.target_of(edit self, first: Place, edit pace: Pace) -> Target {
  var at = Target.place(first), moves = List<Move>()
  loop {
    pace.step()
    if at is :place(link) and link.metadata.kind is :link {
      at = @enter_link(link.path, edit moves)
      continue
    }

    match take (moves.pop() else return at) {
      :to_name(name) => at = @step(at, name) catch io.Error(e) {
        if e.reason is :invalid and name.size > max_name_bytes { :nothing } else { fail e }
      }
      :past_link(path) => @link_targets[path] = at
    }
  }
}

// Adds the moves that a link stands for, last first, and returns where they start.
fn Finder.enter_link(edit self, link: Str, edit moves: List<Move>) -> Target {
  if @link_targets.get(link) is some(known) { return known }

  // A link that's met again before its last move is a loop.
  @link_targets[link] = :nothing
  moves.push(:past_link(link))
  text = match take proc.read_or_follow(link) {
    :text(text) => text
    :followed(target) => return target
  }

  for name in reverse text.split('/').list() { moves.push(:to_name(name)) }
  @look_up_cached(if text.starts_with("/") { "/" } else { folder_of(link) })
}

// Looks up one name, and doesn't follow it.
fn Finder.step(edit self, from: Target, name: Str) -> Target {
  :place(folder) = from else return from
  if folder.metadata.kind is not :folder { return :nothing }
  if name is "" | "." { return from }
  @look_up_cached(
    if name == ".." { proc.path_above(folder) } else { path_below(folder.path, name) }
  )
}

// Does what `look_up_as_caller` does, but only once for a folder.
fn Finder.look_up_cached(edit self, path: Str) -> Target {
  if @folders.get(path) is some(metadata) { return :place(Place { path, metadata }) }
  target = @viewpoint.look_up_as_caller(path)
  if target is :place(place) and place.metadata.kind is :folder {
    @folders[place.path] = place.metadata
  }

  target
}
