// Walks a job's inputs, and stamps all that's kept in them. It reads no file's contents.
import file_details
import io
import json { Json }
import ./disk { path_of }
import ./home
import ./jobs { Job }
import ./listers { Lister, Pending }
import ./pace { Pace }
import ./pattern_files { PatternFile, exclusions_of }
import ./places { FileId, Finder, Found, find_named }
import ./readings { Reading }
import ./stamps { Stamp, stamp_of }

pub data Entry {
  path: Text,          // An input as it's named, or a name in a folder's real path.
  link: Stamp?,        // This is none unless the path is a symbolic link.
  target: Stamp?,      // This is none if the file is missing.
  file: Text? = none,  // The real path of the target, if that's a regular file.
}

pub data Survey { folder_device: Int, folder_inode: Int, entries: List<Entry> }

pub Survey is Json
pub Entry is Json { skip file }

pub fn survey(job: Job, pattern_files: [PatternFile], edit reading: Reading) -> Survey {
  // No named input or file of patterns is left out, even if it's missing or a pattern matches it.
  claim if succeeds {
    every input in job.inputs + job.exclude_from {
      any entry in result.entries { entry.path == input }
    }
  }

  path = path_of(job.folder)
  folder = file_details.metadata(path, true) else fail io.error(path, :missing)
  if folder.kind is not :folder { fail io.error(path, :not_folder) }
  var walk = Walk {
    finder: Finder.new(job.folder, reading.context.caller),
    lister: Lister.new(exclusions_of(job, pattern_files, edit reading.pace), places.id_of(folder)),
    daemon_folder: reading.context.daemon_folder,
  }

  entries = walk.entries(job.inputs + job.exclude_from, edit reading)
  Survey { folder_device: folder.device, folder_inode: folder.inode, entries }
}

type Walk { finder: Finder, lister: Lister, daemon_folder: FileId? }

// Lists the inputs and everything that's kept below them. It follows links, as the command would.
fn Walk.entries(edit self, inputs: [Text], edit reading: Reading) -> List<Entry> {
  var entries = List<Entry>(), pending = inputs.map(path => Pending { path, is_named: true })
  while pending.pop() is some(next) {
    invariant every input in inputs {
      (any later in pending { later.path == input }) or any entry in entries { entry.path == input }
    }

    reading.pace.step()
    found = reading.attempt(next.path, (edit pace) => find(next, edit @finder, edit pace))
      else Found { target: :nothing }
    entries.push(@entry_of(next.path, found))
    var below = reading.attempt(
      next.path,
      (edit pace) => @lister.paths_below(next, found, edit @finder, edit pace),
    ) else continue

    if @is_daemon_folder(found) {
      below.retain(child => not home.is_temporary(places.name_of(child.path)))
    }

    pending.append(below)
  }

  entries
}

fn find(next: Pending, edit finder: Finder, edit pace: Pace) -> Found {
  if next.is_named {
    find_named(next.path, edit finder, edit pace)
  } else {
    finder.find_listed(next.path, edit pace)
  }
}

fn Walk.entry_of(self, path: Str, found: Found) -> Entry {
  target = found.place()
  counts_folder_writes = @lister is :plain(_) and not @is_daemon_folder(found)
  Entry {
    path,
    link: found.link.map(metadata => stamp_of(metadata, counts_folder_writes)),
    target: target.map(place => stamp_of(place.metadata, counts_folder_writes)),
    file: if target is some(place) and place.metadata.kind is :file { place.path } else { none },
  }
}

fn Walk.is_daemon_folder(self, found: Found) -> Bool {
  found.target is :place(place) and places.id_of(place.metadata) == @daemon_folder
}
