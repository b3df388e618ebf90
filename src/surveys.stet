// Walks a job's inputs, and stamps all that's kept in them. It reads no file's contents.
import file_details
import io
import json { Json }
import ./disk { path_of }
import ./finders { Finder }
import ./jobs { Job }
import ./listers { Lister, Pending }
import ./pace { Pace }
import ./pattern_files { PatternFile, exclusions_of }
import ./places { Found }
import ./readings { Reading }
import ./stamps { Stamp, stamp_of }
import ./unnamed_files

pub data Entry {
  path: Text,          // An input as it's named, or a name in a folder's real path.
  link: Stamp?,        // This is none unless the path is a symbolic link.
  target: Stamp?,      // This is none if the file is missing.
  file: Text? = none,  // The real path of the target, if that's a regular file.
}

pub data Survey { folder_device: Int, folder_inode: Int, entries: List<Entry> }

pub Survey is Json
pub Entry is Json { skip file }

pub fn survey(job: Job, pattern_files: [PatternFile], edit reading: Reading) -> Survey {
  // No named input or file of patterns is left out, even if it's missing or a pattern matches it.
  claim if succeeds {
    every input in job.inputs + job.exclude_from {
      any entry in result.entries { entry.path == input }
    }
  }

  path = path_of(job.folder)
  folder = file_details.metadata(path, true) else fail io.error(path, :missing)
  if folder.kind is not :folder { fail io.error(path, :not_folder) }
  exclusions = exclusions_of(job, pattern_files, edit reading.pace)
  var walk = Walk {
    finder: Finder.new(job.folder, reading.context.caller_process),
    lister: Lister.new(exclusions, places.id_of(folder)),
  }

  entries = walk.entries(job.inputs + job.exclude_from, edit reading)
  Survey { folder_device: folder.device, folder_inode: folder.inode, entries }
}

type Walk { finder: Finder, lister: Lister }

// Lists the inputs and everything that's kept below them. It follows links, as the command would.
fn Walk.entries(edit self, inputs: [Text], edit reading: Reading) -> List<Entry> {
  var entries = List<Entry>(), pending = inputs.map(path => Pending { path, is_named: true })
  while pending.pop() is some(next) {
    invariant every input in inputs {
      (any later in pending { later.path == input }) or any entry in entries { entry.path == input }
    }

    reading.pace.step()
    (visited, below) = @visit(next, edit reading)
    entries.push(visited)
    pending.append(below)
  }

  entries
}

// Returns a path's entry, and what has to be visited below it.
fn Walk.visit(edit self, next: Pending, edit reading: Reading) -> (Entry, List<Pending>) {
  found = reading.attempt(next.path, (edit pace) => resolve(next, edit @finder, edit pace))
    else Found { target: :nothing }
  var entry = entry_of(next.path, found)
  folder = found.place_of_kind(:folder) else return (entry, [])
  var below = reading.attempt(next.path, (edit pace) => {
    @lister.paths_below(next, folder, found.link is not none, edit @finder, edit pace)
  }) else []

  // The daemon's own files come and go in its folder. Like anything else that's left out of a
  // folder, they would also change its times.
  is_daemon_folder = places.id_of(folder.metadata) == reading.context.daemon_folder_id
  if is_daemon_folder {
    below.retain(child => not unnamed_files.is_temporary(places.name_of(child.path)))
  }

  if is_daemon_folder or @lister is :filtering(_) {
    entry.target = stamp_of(folder.metadata).without_writes()
  }

  (entry, below)
}

fn resolve(next: Pending, edit finder: Finder, edit pace: Pace) -> Found {
  if next.is_named {
    finder.resolve_input(next.path, edit pace)
  } else {
    finder.resolve_last_name(next.path, edit pace)
  }
}

fn entry_of(path: Str, found: Found) -> Entry {
  Entry {
    path,
    link: found.link.map(metadata => stamp_of(metadata)),
    target: found.place().map(place => stamp_of(place.metadata)),
    file: found.place_of_kind(:file)?.path,
  }
}
