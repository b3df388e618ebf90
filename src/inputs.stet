// Records the state of a job's folder and input files, so that two callers' can be compared.
//
// A fingerprint covers both contents and timestamps. The contents catch a write that leaves the
// times alone, as one through a mapping can. The times catch a file that was changed and put back,
// which the command may have read in between.
import file_details
import io
import json { Json }
import sha256
import system
import unix
import ./disk { path_of }
import ./exclusions { Exclusions, Scope }
import ./home
import ./jobs { AbsolutePath, Fingerprint, Job }
import ./pace { Pace }
import ./patterns
import ./places { FileId, Finder, Found, Place, path_below }
import ./readings { Context, Reading }

// How often to read inputs that keep being held up, before doing without a fingerprint.
const max_readings = 3

// A normalized job. It has no fingerprint if its inputs changed, or may have, while they were being
// read.
pub data Recorded { job: Job, fingerprint: Fingerprint? }

// All that the system says of a file, apart from what changes when it's only read.
data Stamp {
  device: Int,
  inode: Int,
  mode: Int,
  user: Int,
  group: Int,
  // This is none for a folder that has names which aren't compared, since those change it too.
  writes: Writes?,
}

data Writes { size: Int, modified: system.FileTime, changed: system.FileTime }

data Entry {
  path: Text,          // An input as it's named, or a name in a folder's real path.
  link: Stamp?,        // This is none unless the path is a symbolic link.
  target: Stamp?,      // This is none if the file is missing.
  file: Text? = none,  // The real path of the target, if that's a regular file.
}

// Its stamp tells two readings apart that both caught it half written.
data PatternFile {
  stamp: Stamp? = none,  // This is none if it's missing.
  contents: List<u8> = [],
}

data Survey { folder_device: Int, folder_inode: Int, entries: List<Entry> }

Survey is Json
Entry is Json { skip file }

pub data BadPattern { pattern: Text, fault: patterns.Fault }

pub BadPattern is Shown {
  fn text(self) -> LogLine {
    system.unquoted_line("the pattern \"{@pattern}\" {@fault.message}")
  }
}

pub data NamedDescriptor { input: Text }

pub NamedDescriptor is Shown {
  fn text(self) -> LogLine {
    system.unquoted_line(
      "\"{@input}\": it leads to a descriptor of the caller, which can't be compared"
    )
  }
}

// Fails if the folder isn't one, a pattern is bad, or an input is a descriptor or can't be read.
pub fn record(asked: Job, context: Context = Context {}) -> Recorded {
  claim if succeeds {
    last read_once(job, _) returned latest
      and identical(job, asked)
      and identical(result.job, latest.job)
      and (result.fingerprint is none or result.fingerprint == latest.fingerprint)
  }

  var held_up = 0
  loop {
    var reading = Reading.start(context)
    recorded = read_once(asked, edit reading) catch e {
      // The library gives up on a call after 30 s or more, but a caller has its own timeout.
      reading.pace.step()
      if e is io.Error { reason: :busy, .. } and reading.pace.longest_step > 20s { continue }
      fail e
    }

    // What was read before a hold-up may have changed during it.
    reading.pace.step()
    if not reading.pace.was_held_up() { return recorded }
    held_up += 1
    if held_up == max_readings { return Recorded { ..recorded, fingerprint: none } }
  }
}

// Takes one reading, however long that is.
fn read_once(asked: Job, edit reading: Reading) -> Recorded {
  claim if succeeds {
    last real_folder(name) returned folder
      and name == asked.folder
      and jobs.stands_for(result.job, asked, folder)
  }

  // A fingerprint is the digest of a survey of that job, which was the same when it was repeated.
  claim before survey(surveyed, _, _) {
    last real_folder returned folder and jobs.stands_for(surveyed, asked, folder)
  }

  claim if succeeds and result.fingerprint is some(fingerprint) {
    last digest(digested, _) returned hash
      and hash == fingerprint
      and last survey returned again
      and again == digested
      and survey.calls.size == 2
  }

  // Nothing was seen to change in any of those steps.
  claim if succeeds and result.fingerprint is not none {
    (every survey(_, _, after) returned _ { not after.saw_change })
      and every digest(_, after) returned _ { not after.saw_change }
  }

  // The files are read between the two surveys.
  claim before digest(_, _) { survey.calls.size == 1 }

  job = asked.normalized(real_folder(asked.folder))
  pattern_files = read_pattern_files(job, edit reading)
  fingerprint = steady_fingerprint(job, pattern_files, edit reading) catch e {
    // Patterns that were caught half written may be bad, or lead into what's meant to be left out.
    if e is NamedDescriptor(_) or are_current(pattern_files, job, edit reading) { fail e }
    none
  }

  Recorded { job, fingerprint }
}

// Reading takes time, in which a file that has been read could change. If the stamps are the same
// before and after, there was a moment when all the files were as they're recorded.
fn steady_fingerprint(
  job: Job,
  pattern_files: [PatternFile],
  edit reading: Reading,
) -> Fingerprint? {
  before = survey(job, pattern_files, edit reading)
  hash = digest(before, edit reading)
  if reading.saw_change or not are_current(pattern_files, job, edit reading) { return none }

  after = survey(job, pattern_files, edit reading)
  if reading.saw_change or after != before { none } else { hash }
}

pub fn real_folder(name: Str) -> AbsolutePath {
  claim before io.real_path(path) { path == path_of(name) }
  claim if succeeds { last io.real_path returned real and real == result }

  AbsolutePath.of(io.real_path(path_of(name))) else panic("a real path is absolute")
}

fn survey(job: Job, pattern_files: [PatternFile], edit reading: Reading) -> Survey {
  // No named input or file of patterns is left out, even if it's missing or a pattern matches it.
  claim if succeeds {
    every input in job.inputs + job.exclude_from {
      any entry in result.entries { entry.path == input }
    }
  }

  path = path_of(job.folder)
  folder = file_details.metadata(path, true) else fail io.error(path, :missing)
  if folder.kind is not :folder { fail io.error(path, :not_folder) }
  var walk = Walk {
    finder: Finder.new(job.folder, reading.context.caller),
    exclusions: exclusions_of(job, pattern_files, edit reading.pace),
    job_folder: places.id_of(folder),
    daemon_folder: reading.context.daemon_folder,
  }

  entries = walk.entries(job.inputs + job.exclude_from, edit reading)
  Survey { folder_device: folder.device, folder_inode: folder.inode, entries }
}

// Leaves out any that changes as it's being read.
fn read_pattern_files(job: Job, edit reading: Reading) -> List<PatternFile> {
  var finder = Finder.new(job.folder, reading.context.caller)
  job.exclude_from.filter_map(name => {
    reading.attempt(name, (edit pace) => read_pattern_file(name, edit finder, edit pace))
  })
}

fn read_pattern_file(name: Str, edit finder: Finder, edit pace: Pace) -> PatternFile {
  pace.step()
  :place(file) = find_named(name, edit finder, edit pace).target else return PatternFile {}
  if file.metadata.kind is :folder { fail io.error(path_of(name), :is_folder) }
  var contents = List<u8>()
  disk.read_file(file.path, chunk => contents.extend(chunk))
  PatternFile { stamp: stamp_of(file.metadata, true), contents }
}

// Whether a job's files of patterns were read whole, and haven't changed since.
fn are_current(pattern_files: [PatternFile], job: Job, edit reading: Reading) -> Bool {
  pattern_files.size == job.exclude_from.size
    and read_pattern_files(job, edit reading) == pattern_files
}

fn exclusions_of(job: Job, pattern_files: [PatternFile], edit pace: Pace) -> Exclusions? {
  if not job.has_exclusions() { return none }
  var exclusions = Exclusions.new()
  for file in pattern_files {
    for line in patterns.lines_of(file.contents) {
      pace.step()
      exclusions.add(parse_pattern(line))
    }
  }

  for text in job.exclude { exclusions.add(parse_pattern(system.raw_name_bytes(text))) }
  exclusions
}

fn parse_pattern(line: [u8]) -> patterns.Pattern {
  patterns.parse(line) catch fault {
    fail BadPattern { pattern: system.decode_file_name(line), fault }
  }
}

// A path that the walk has yet to look up.
data Pending {
  path: Text,
  is_named: Bool = false,
  // The scope of the folder that listed it. It's none for a named input, or if nothing is left out.
  above: Frozen<Scope>? = none,
}

type Walk {
  finder: Finder,
  exclusions: Exclusions?,
  job_folder: FileId,
  daemon_folder: FileId?,
  // The folders that have been listed. The second is used if the job leaves things out.
  folders_seen: Set<FileId> = Set(),
  scopes_seen: Map<FileId, List<Scope>> = Map(),
}

// Lists the inputs and everything that's kept below them. It follows links, as the command would.
fn Walk.entries(edit self, inputs: [Text], edit reading: Reading) -> List<Entry> {
  var entries = List<Entry>(), pending = inputs.map(path => Pending { path, is_named: true })
  while pending.pop() is some(next) {
    invariant every input in inputs {
      (any later in pending { later.path == input }) or any entry in entries { entry.path == input }
    }

    reading.pace.step()
    found = reading.attempt(next.path, (edit pace) => next.find(edit @finder, edit pace))
      else Found { target: :nothing }
    entries.push(@entry_of(next.path, found))
    var below =
      reading.attempt(next.path, (edit pace) => @paths_below(next, found, edit pace)) else continue

    if @is_daemon_folder(found) {
      below.retain(child => not home.is_temporary(places.name_of(child.path)))
    }

    pending.append(below)
  }

  entries
}

fn Pending.find(self, edit finder: Finder, edit pace: Pace) -> Found {
  if @is_named {
    find_named(@path, edit finder, edit pace)
  } else {
    finder.find_listed(@path, edit pace)
  }
}

// What a descriptor, a pipe or a device will give can't be compared, so it's refused. One that just
// happens to be in a folder is unlikely to be read.
fn find_named(input: Str, edit finder: Finder, edit pace: Pace) -> Found {
  found = finder.find(input, edit pace)
  match found.target {
    :descriptor => fail NamedDescriptor { input }
    :place(place) if place.metadata.kind is not :file | :folder =>
      fail io.error(path_of(input), :not_file)
    :place(_) | :nothing => found
  }
}

fn Walk.entry_of(self, path: Str, found: Found) -> Entry {
  target = found.place()
  counts_folder_writes = @exclusions is none and not @is_daemon_folder(found)
  Entry {
    path,
    link: found.link.map(metadata => stamp_of(metadata, counts_folder_writes)),
    target: target.map(place => stamp_of(place.metadata, counts_folder_writes)),
    file: if target is some(place) and place.metadata.kind is :file { place.path } else { none },
  }
}

fn Walk.is_daemon_folder(self, found: Found) -> Bool {
  found.target is :place(place) and places.id_of(place.metadata) == @daemon_folder
}

// Returns what's kept directly below a path, unless the walk already has it.
fn Walk.paths_below(edit self, next: Pending, found: Found, edit pace: Pace) -> List<Pending> {
  :place(Place { path, metadata }) = found.target else return []
  if metadata.kind is not :folder { return [] }
  id = places.id_of(metadata)
  exclusions = @exclusions else {
    if not @folders_seen.add(id) { return [] }
    return disk.list_names(path).map(name => Pending { path: path_below(path, name) })
  }

  var scope = exclusions.first_scope(false)
  if next.above is some(above) {
    // A folder that's left out may have replaced a kept file since that was listed.
    name = system.raw_name_bytes(places.name_of(next.path))
    if found.link is none and exclusions.leaves_out(above, name, true) { return [] }
    scope = exclusions.scope_below(above, name, id == @job_folder)
  } else {
    _ = @finder.trace(next.path, edit pace, (name, place) => {
      is_job_folder = places.id_of(place.metadata) == @job_folder
      scope = exclusions.scope_below(scope, system.raw_name_bytes(name), is_job_folder)
    })
  }

  names =
    newly_kept_names(path, exclusions, scope, edit @scopes_seen.get_or_insert(id, []), edit pace)
  above = Frozen.of(scope)
  names.map(name => Pending { path: path_below(path, name), above })
}

// Returns the names in a folder that are kept, sorted. Links can lead to it again by a path that
// keeps more, so `earlier` has the scopes in which it has been listed. Their files aren't repeated.
fn newly_kept_names(
  folder: Str,
  exclusions: Exclusions,
  scope: Scope,
  edit earlier: List<Scope>,
  edit pace: Pace,
) -> List<Text> {
  if earlier.any(seen => exclusions.covers(seen, scope)) { return [] }

  var kept = List<Text>()
  disk.for_each_name(folder, entry => {
    pace.step()
    name = entry.name
    var kind = entry.kind
    if kind is :unknown {
      if exclusions.leaves_out(scope, name, true) and exclusions.leaves_out(scope, name, false) {
        return
      }

      kind = disk.metadata(path_below(folder, entry.text()))?.kind else return
    }

    if exclusions.leaves_out(scope, name, kind is :folder) { return }
    if kind is :file and earlier.any(seen => not exclusions.leaves_out(seen, name, false)) {
      return
    }

    kept.push(entry.text())
  })

  earlier.push(scope)
  kept.sorted()
}

fn stamp_of(metadata: unix.Metadata, counts_folder_writes: Bool) -> Stamp {
  unix.Metadata { kind, device, inode, mode, user, group, size, modified, changed, .. } = metadata
  counts = counts_folder_writes or kind is not :folder
  writes = if counts { Writes { size, modified, changed } } else { none }
  Stamp { device, inode, mode, user, group, writes }
}

// The result means nothing if the reading has seen a change.
fn digest(files: Survey, edit reading: Reading) -> Fingerprint {
  // Every file is opened. What the hashes then make of it is only tested.
  claim if succeeds and not reading.saw_change {
    every entry in files.entries {
      if entry.file is some(path) { disk.read_file(path, _) returned _ }
    }
  }

  var whole = sha256.Sha256.new()
  whole.add(json.encode(files))
  for entry in files.entries {
    path = entry.file else continue
    hash = reading.attempt(entry.path, (edit pace) => hash_of(path, edit pace)) else continue
    whole.add(hash)
  }

  whole.digest()
}

fn hash_of(file: Str, edit pace: Pace) -> [u8; 32] {
  var contents = sha256.Sha256.new()
  pace.step()
  disk.read_file(file, chunk => {
    contents.add(chunk)
    pace.step()
  })

  contents.digest()
}
