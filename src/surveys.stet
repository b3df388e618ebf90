// Walks a job's inputs, and stamps all that's kept in them. It reads no file's contents.
import file_details
import io
import json { Json }
import system
import ./disk { path_of }
import ./exclusions { Exclusions, Scope }
import ./home
import ./jobs { Job }
import ./pace { Pace }
import ./pattern_files { PatternFile, exclusions_of }
import ./places { FileId, Finder, Found, Place, find_named, path_below }
import ./readings { Reading }
import ./stamps { Stamp, stamp_of }

pub data Entry {
  path: Text,          // An input as it's named, or a name in a folder's real path.
  link: Stamp?,        // This is none unless the path is a symbolic link.
  target: Stamp?,      // This is none if the file is missing.
  file: Text? = none,  // The real path of the target, if that's a regular file.
}

pub data Survey { folder_device: Int, folder_inode: Int, entries: List<Entry> }

pub Survey is Json
pub Entry is Json { skip file }

pub fn survey(job: Job, pattern_files: [PatternFile], edit reading: Reading) -> Survey {
  // No named input or file of patterns is left out, even if it's missing or a pattern matches it.
  claim if succeeds {
    every input in job.inputs + job.exclude_from {
      any entry in result.entries { entry.path == input }
    }
  }

  path = path_of(job.folder)
  folder = file_details.metadata(path, true) else fail io.error(path, :missing)
  if folder.kind is not :folder { fail io.error(path, :not_folder) }
  var walk = Walk {
    finder: Finder.new(job.folder, reading.context.caller),
    exclusions: exclusions_of(job, pattern_files, edit reading.pace),
    job_folder: places.id_of(folder),
    daemon_folder: reading.context.daemon_folder,
  }

  entries = walk.entries(job.inputs + job.exclude_from, edit reading)
  Survey { folder_device: folder.device, folder_inode: folder.inode, entries }
}

// A path that the walk has yet to look up.
data Pending {
  path: Text,
  is_named: Bool = false,
  // The scope of the folder that listed it. It's none for a named input, or if nothing is left out.
  above: Frozen<Scope>? = none,
}

type Walk {
  finder: Finder,
  exclusions: Exclusions?,
  job_folder: FileId,
  daemon_folder: FileId?,
  // The folders that have been listed. The second is used if the job leaves things out.
  folders_seen: Set<FileId> = Set(),
  scopes_seen: Map<FileId, List<Scope>> = Map(),
}

// Lists the inputs and everything that's kept below them. It follows links, as the command would.
fn Walk.entries(edit self, inputs: [Text], edit reading: Reading) -> List<Entry> {
  var entries = List<Entry>(), pending = inputs.map(path => Pending { path, is_named: true })
  while pending.pop() is some(next) {
    invariant every input in inputs {
      (any later in pending { later.path == input }) or any entry in entries { entry.path == input }
    }

    reading.pace.step()
    found = reading.attempt(next.path, (edit pace) => next.find(edit @finder, edit pace))
      else Found { target: :nothing }
    entries.push(@entry_of(next.path, found))
    var below =
      reading.attempt(next.path, (edit pace) => @paths_below(next, found, edit pace)) else continue

    if @is_daemon_folder(found) {
      below.retain(child => not home.is_temporary(places.name_of(child.path)))
    }

    pending.append(below)
  }

  entries
}

fn Pending.find(self, edit finder: Finder, edit pace: Pace) -> Found {
  if @is_named {
    find_named(@path, edit finder, edit pace)
  } else {
    finder.find_listed(@path, edit pace)
  }
}

fn Walk.entry_of(self, path: Str, found: Found) -> Entry {
  target = found.place()
  counts_folder_writes = @exclusions is none and not @is_daemon_folder(found)
  Entry {
    path,
    link: found.link.map(metadata => stamp_of(metadata, counts_folder_writes)),
    target: target.map(place => stamp_of(place.metadata, counts_folder_writes)),
    file: if target is some(place) and place.metadata.kind is :file { place.path } else { none },
  }
}

fn Walk.is_daemon_folder(self, found: Found) -> Bool {
  found.target is :place(place) and places.id_of(place.metadata) == @daemon_folder
}

// Returns what's kept directly below a path, unless the walk already has it.
fn Walk.paths_below(edit self, next: Pending, found: Found, edit pace: Pace) -> List<Pending> {
  :place(Place { path, metadata }) = found.target else return []
  if metadata.kind is not :folder { return [] }
  id = places.id_of(metadata)
  exclusions = @exclusions else {
    if not @folders_seen.add(id) { return [] }
    return disk.list_names(path).map(name => Pending { path: path_below(path, name) })
  }

  var scope = exclusions.first_scope(false)
  if next.above is some(above) {
    // A folder that's left out may have replaced a kept file since that was listed.
    name = system.raw_name_bytes(places.name_of(next.path))
    if found.link is none and exclusions.leaves_out(above, name, true) { return [] }
    scope = exclusions.scope_below(above, name, id == @job_folder)
  } else {
    _ = @finder.trace(next.path, edit pace, (name, place) => {
      is_job_folder = places.id_of(place.metadata) == @job_folder
      scope = exclusions.scope_below(scope, system.raw_name_bytes(name), is_job_folder)
    })
  }

  names =
    newly_kept_names(path, exclusions, scope, edit @scopes_seen.get_or_insert(id, []), edit pace)
  above = Frozen.of(scope)
  names.map(name => Pending { path: path_below(path, name), above })
}

// Returns the names in a folder that are kept, sorted. Links can lead to it again by a path that
// keeps more, so `earlier` has the scopes in which it has been listed. Their files aren't repeated.
fn newly_kept_names(
  folder: Str,
  exclusions: Exclusions,
  scope: Scope,
  edit earlier: List<Scope>,
  edit pace: Pace,
) -> List<Text> {
  if earlier.any(seen => exclusions.covers(seen, scope)) { return [] }

  var kept = List<Text>()
  disk.for_each_name(folder, entry => {
    pace.step()
    name = entry.name
    var kind = entry.kind
    if kind is :unknown {
      if exclusions.leaves_out(scope, name, true) and exclusions.leaves_out(scope, name, false) {
        return
      }

      kind = disk.metadata(path_below(folder, entry.text()))?.kind else return
    }

    if exclusions.leaves_out(scope, name, kind is :folder) { return }
    if kind is :file and earlier.any(seen => not exclusions.leaves_out(seen, name, false)) {
      return
    }

    kept.push(entry.text())
  })

  earlier.push(scope)
  kept.sorted()
}
