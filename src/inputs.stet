// Records the state of a job's folder and input files, so that two callers' can be compared.
//
// A fingerprint covers both contents and timestamps. The contents catch a write that leaves the
// times alone, as one through a mapping can. The times catch a file that was changed and put back,
// which the command may have read in between.
import file_details
import io
import json { Json }
import sha256
import system
import unix
import ./exclusions { Exclusions, Scope, last_name }
import ./jobs { AbsolutePath, Fingerprint, Job }
import ./pace { Pace }
import ./patterns

// How often to read inputs that keep being held up, before doing without a fingerprint.
const max_readings = 3

// A normalized job. It has no fingerprint if its inputs changed, or may have, while they were being
// read.
pub data Recorded { job: Job, fingerprint: Fingerprint? }

// All that the system says of a file, apart from what changes when it's only read.
data Stamp {
  device: Int,
  inode: Int,
  mode: Int,
  user: Int,
  group: Int,
  // This is none for a folder if the job leaves things out, since those change it too.
  writes: Writes?,
}

data Writes { size: Int, modified: system.FileTime, changed: system.FileTime }

data Entry {
  path: Text,
  link: Stamp?,    // This is none unless the path is a symbolic link.
  target: Stamp?,  // This is none if the file is missing.
  is_file: Bool,
}

data Survey {
  folder_device: Int,
  folder_inode: Int,
  // What the files of patterns held just before the walk. It's here so that two surveys differ if
  // one of them went by patterns that were about to change.
  pattern_files: List<List<u8>>,
  entries: List<Entry>,
}

Survey is Json

pub data BadPattern { pattern: Text, fault: patterns.Fault }

pub BadPattern is Shown {
  fn text(self) -> LogLine {
    system.unquoted_line("the pattern \"{@pattern}\" {@fault.message}")
  }
}

// Fails if the folder isn't one, a pattern is bad, or an input is there but can't be read.
pub fn record(asked: Job) -> Recorded {
  claim if succeeds {
    last read_once(job, _) returned latest
      and identical(job, asked)
      and identical(result.job, latest.job)
      and (result.fingerprint is none or result.fingerprint == latest.fingerprint)
  }

  var readings = 0
  loop {
    var pace = Pace.start()
    recorded = read_once(asked, edit pace) catch e {
      // The library gives up on a call after 30 s or more, but a caller has its own timeout.
      pace.step()
      if e is io.Error { reason: :busy, .. } and pace.longest_step > 20s { continue }
      fail e
    }

    // What was read before a hold-up may have changed during it.
    pace.step()
    if not pace.was_held_up() { return recorded }
    readings += 1
    if readings == max_readings { return Recorded { ..recorded, fingerprint: none } }
  }
}

// Takes one reading, however long that is.
fn read_once(asked: Job, edit pace: Pace) -> Recorded {
  claim if succeeds {
    last real_folder(name) returned folder
      and name == asked.folder
      and jobs.stands_for(result.job, asked, folder)
  }

  // A fingerprint is the digest of a survey of that job, which was the same when it was repeated.
  claim before survey(surveyed, _) {
    last real_folder returned folder and jobs.stands_for(surveyed, asked, folder)
  }

  claim if succeeds and result.fingerprint is some(fingerprint) {
    last digest(digested, _) returned hash
      and hash == fingerprint
      and last survey returned again
      and again == digested
      and survey.calls.size == 2
  }

  // The files are read between the two surveys.
  claim before digest(_, _) { survey.calls.size == 1 }

  job = asked.normalized(real_folder(asked.folder))

  // Reading takes time, in which a file that has been read could change. If the stamps are the same
  // before and after, there was a moment when all the files were as they're recorded.
  before = survey(job, edit pace)
  fingerprint = digest(before, edit pace) catch e {
    if survey(job, edit pace) == before { fail e }
    return Recorded { job, fingerprint: none }
  }

  Recorded { job, fingerprint: if survey(job, edit pace) == before { fingerprint } else { none } }
}

pub fn real_folder(name: Str) -> AbsolutePath {
  claim before io.real_path(path) { path == path_of(name) }
  claim if succeeds { last io.real_path returned real and real == result }

  AbsolutePath.of(io.real_path(path_of(name))) else panic("a real path is absolute")
}

// A caller is this same user, and may name any file.
pub fn path_of(text: Str) -> Path { system.any_path(text) }

fn survey(job: Job, edit pace: Pace) -> Survey {
  // No named input or file of patterns is left out, even if it's missing or a pattern matches it.
  claim if succeeds {
    every input in job.inputs + job.exclude_from {
      any entry in result.entries { entry.path == input }
    }
  }

  path = path_of(job.folder)
  folder = file_details.metadata(path, true) else fail io.error(path, :missing)
  if folder.kind is not :folder { fail io.error(path, :not_folder) }
  var pattern_files = List<List<u8>>()
  for name in job.exclude_from {
    pace.step()
    pattern_files.push(read_pattern_file(name))
  }

  exclusions = exclusions_of(job, pattern_files, edit pace)
  entries = walk(job.inputs + job.exclude_from, exclusions, edit pace)
  Survey { folder_device: folder.device, folder_inode: folder.inode, pattern_files, entries }
}

fn read_pattern_file(name: Str) -> List<u8> {
  if look_up(name, follow: true) is none { return [] }

  // If it has just been removed or is being rewritten, the next survey will differ.
  file_details.open_regular_file(path_of(name)).read_all() catch io.Error {
    reason: :missing | :not_folder | :changed,
    ..,
  } {
    []
  }
}

fn exclusions_of(job: Job, pattern_files: [List<u8>], edit pace: Pace) -> Exclusions? {
  if not job.has_exclusions() { return none }
  var exclusions = Exclusions.new(job.folder)
  for file in pattern_files {
    for line in patterns.lines_of(file) {
      pace.step()
      exclusions.add(parse_pattern(line))
    }
  }

  for text in job.exclude { exclusions.add(parse_pattern(system.raw_name_bytes(text))) }
  exclusions
}

fn parse_pattern(line: [u8]) -> patterns.Pattern {
  patterns.parse(line) catch fault {
    fail BadPattern { pattern: system.decode_file_name(line), fault }
  }
}

// A path that the walk has yet to look up.
data Pending {
  path: Text,
  // The scope of the folder that listed it. It's none for a named input, or if nothing is left out.
  above: Frozen<Scope>? = none,
}

// Lists the inputs and everything that's kept below them. It follows links, as the command would.
fn walk(inputs: [Text], exclusions: Exclusions?, edit pace: Pace) -> List<Entry> {
  var entries = List<Entry>(), pending = inputs.map(path => Pending { path })
  var folders_seen = Set<(Int, Int)>(), scopes_seen = Map<(Int, Int), List<Scope>>()
  while pending.pop() is some(next) {
    invariant every input in inputs {
      (any later in pending { later.path == input }) or any entry in entries { entry.path == input }
    }

    pace.step()
    name = next.path
    path = path_of(name)
    link = look_up(name, follow: false)
    is_link = link?.kind is some(:link)
    target = if is_link { look_up(name, follow: true) } else { link }
    entries.push(Entry {
      path: name,
      link: if is_link { link.map(found => stamp_of(found, exclusions is none)) } else { none },
      target: target.map(found => stamp_of(found, exclusions is none)),
      is_file: target?.kind is some(:file),
    })

    found = target else continue
    id = (found.device, found.inode)
    match found.kind {
      :file => {}
      :folder => if exclusions is some(rules) {
        scope = Frozen.of(scope_to_enter(rules, next, is_link) else continue)
        below =
          newly_kept_names(name, rules, scope, edit scopes_seen.get_or_insert(id, []), edit pace)
        for child in below {
          pending.push(Pending { path: path_below(name, child), above: scope })
        }
      } else if folders_seen.add(id) {
        // If it has just been removed, the next survey will differ.
        below = io.list_names(path) catch io.Error { reason: :missing | :not_folder, .. } { [] }
        for child in below { pending.push(Pending { path: path_below(name, child) }) }
      }
      // What a pipe or a device will give can't be compared. One that just happens to be in a
      // folder is unlikely to be read.
      else => if inputs.has(name) { fail io.error(path, :not_file) }
    }
  }

  entries
}

fn path_below(folder: Str, name: Str) -> Text { "{folder.trim_suffix("/")}/{name}" }

// Returns none for a folder that's left out, but has replaced a kept file since that was listed.
fn scope_to_enter(exclusions: Exclusions, next: Pending, is_link: Bool) -> Scope? {
  above = next.above else return exclusions.scope_of(next.path)
  if not is_link and exclusions.leaves_out(above, last_name(next.path), true) { return none }
  exclusions.scope_below(above, next.path)
}

// Returns the names in a folder that are kept, sorted. Links can lead to it again by a path that
// keeps more, so `earlier` has the scopes in which it has been listed. Their files aren't repeated.
fn newly_kept_names(
  folder: Str,
  exclusions: Exclusions,
  scope: Scope,
  edit earlier: List<Scope>,
  edit pace: Pace,
) -> List<Text> {
  if earlier.any(seen => exclusions.covers(seen, scope)) { return [] }

  var kept = List<Text>()
  for_each_name(folder, entry => {
    pace.step()
    name = entry.name
    var kind = entry.kind
    if kind is :unknown {
      if exclusions.leaves_out(scope, name, true) and exclusions.leaves_out(scope, name, false) {
        return
      }

      kind = look_up(path_below(folder, entry.text()), follow: false)?.kind else return
    }

    if exclusions.leaves_out(scope, name, kind is :folder) { return }
    if kind is :file and earlier.any(seen => not exclusions.leaves_out(seen, name, false)) {
      return
    }

    kept.push(entry.text())
  }) catch io.Error { reason: :missing | :not_folder, .. } {
    return []  // It has just been removed, and the next survey will differ.
  }

  earlier.push(scope)
  kept.sorted()
}

// Unlike `io.list`, this learns each name's kind without looking it up, which could hang or fail.
// It also reads a few at a time, so that millions which are left out don't look like a hold-up.
fn for_each_name(path: Str, visit: fn(unix.Entry) fails io.Error) {
  folder = io.Folder.open_to_read(path_of(path))
  var is_first = true
  loop {
    match FileInfo.read_names(folder.handle, is_first) {
      :ok([]) => return
      :ok(entries) => for entry in entries { visit(entry) }
      :failed(reason) => fail io.error(path_of(path), reason)
    }

    is_first = false
  }
}

// Returns none if nothing is there, as when the path goes through a link that leads nowhere.
fn look_up(name: Str, follow: Bool) -> unix.Metadata? {
  path = path_of(name)
  file_details.metadata(path, follow) catch io.Error { reason: :invalid, .. } {
    // This fails as the first call did, unless a bad link has just been replaced.
    if has_bad_link(name) { none } else { file_details.metadata(path, follow) }
  }
}

// Whether an absolute path has a link that loops, or that points to too long a name. It goes a name
// at a time, since a path to a real file is invalid too if it's very long or has many good links.
fn has_bad_link(path: Str) -> Bool {
  var folder = "/"
  for name in path.split('/') {
    next = path_of("{folder}/{name}")
    folder = io.real_path(next) catch e {
      found = file_details.metadata(next, false) catch _ { return false }
      return e.reason is :invalid and found?.kind is some(:link)
    }
  }

  false
}

fn stamp_of(metadata: unix.Metadata, counts_folder_writes: Bool) -> Stamp {
  unix.Metadata { kind, device, inode, mode, user, group, size, modified, changed, .. } = metadata
  counts = counts_folder_writes or kind is not :folder
  writes = if counts { Writes { size, modified, changed } } else { none }
  Stamp { device, inode, mode, user, group, writes }
}

fn digest(files: Survey, edit pace: Pace) -> Fingerprint {
  // Every file is opened. What the hashes then make of it is only tested.
  claim if succeeds {
    every entry in files.entries {
      if entry.is_file {
        file_details.open_regular_file(path_of(entry.path)) returned _
      }
    }
  }

  var whole = sha256.Sha256.new()
  whole.add(json.encode(files))
  for entry in files.entries {
    if not entry.is_file { continue }
    var contents = sha256.Sha256.new()
    pace.step()
    file_details.open_regular_file(path_of(entry.path)).read_with(chunk => {
      contents.add(chunk)
      pace.step()
    })

    whole.add(contents.digest())
  }

  whole.digest()
}
