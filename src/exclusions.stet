// Decides which of the names below a job's input folders are left out. These rules use no ports.
import bitset { BitSet }
import system
import ./patterns { Part, Pattern }

// One part of a pattern. Unless it's the last, a folder that matches it leads to the next step.
data Step { part: Part, is_last: Bool, keeps: Bool, only_folders: Bool }

// A job's patterns. Each set holds positions in `steps`, which is in the patterns' order.
pub type Exclusions {
  folder: Text,  // The job's folder, with a slash at its end.
  steps: List<Step> = [],
  untied: BitSet = BitSet.new(),
  tied_starts: BitSet = BitSet.new(),
}

// All that matters about the path by which a folder was reached.
pub type Scope {
  steps: BitSet,   // Those that its names are matched against.
  is_above: Bool,  // It's on the way to the job's folder, where the tied patterns start.
}

pub fn Exclusions.new(folder: Str) -> Exclusions { Exclusions { folder: with_slash(folder) } }

fn with_slash(folder: Str) -> Text { folder.trim_suffix("/") + "/" }

// Adds a pattern that overrides those before it.
pub fn Exclusions.add(edit self, pattern: Pattern) {
  Pattern { keeps, only_folders, is_tied, parts } = pattern
  if is_tied { @tied_starts.add(@steps.size) } else { @untied.add(@steps.size) }
  for at, part in parts {
    @steps.push(Step { part, is_last: at == parts.size - 1, keeps, only_folders })
  }
}

// Takes a folder's absolute path. Whether that folder or one above it matches makes no difference.
pub fn Exclusions.scope_of(self, path: Str) -> Scope {
  folder = with_slash(path)
  var steps = BitSet.new()
  if folder.strip_prefix(@folder) is some(below) and not below.split('/').has("..") {
    steps = @tied_starts
    for name in system.raw_name_bytes(below).split('/') {
      if not name.is_empty() { steps = @steps_below(steps, name) }
    }
  }

  steps.add_all(@untied)
  Scope { steps, is_above: folder != @folder and @folder.starts_with(folder) }
}

// Gives what `scope_of` does, but sooner, from the scope of the folder that `path` was listed in.
pub fn Exclusions.scope_below(self, above: Scope, path: Str) -> Scope {
  if above.is_above { return @scope_of(path) }
  Scope { steps: @steps_below(above.steps, last_name(path)), is_above: false }
}

pub fn last_name(path: Str) -> List<u8> { system.raw_name_bytes(path.cut_last('/').1 else path) }

fn Exclusions.steps_below(self, steps: BitSet, name: [u8]) -> BitSet {
  var below = BitSet.new()
  for at in steps.iter() {
    step = @steps[at]
    if step.part.at_any_depth { below.add(at) }
    if not step.is_last and step.part.glob.matches(name) { below.add(at + 1) }
  }

  below
}

fn Step.decides(self, name: [u8], is_folder: Bool) -> Bool {
  @is_last and (is_folder or not @only_folders) and @part.glob.matches(name)
}

spec fn Exclusions.applies(self, scope: Scope, at: Int, name: [u8], is_folder: Bool) -> Bool {
  scope.steps.has(at)
    and @steps.get(at) is some(step)
    and step.is_last
    and step.part.glob.matches(name)
    and if step.only_folders { is_folder }
}

// Whether a name in a folder is left out. A link to a folder isn't one.
pub fn Exclusions.leaves_out(self, scope: Scope, name: [u8], is_folder: Bool) -> Bool {
  // It's left out exactly if a pattern matches it, and no `!` from there on does.
  claim result == any at in 0..@steps.size {
    @applies(scope, at, name, is_folder) and every later in at..@steps.size {
      not (@steps[later].keeps and @applies(scope, later, name, is_folder))
    }
  }

  for at, step in reverse @steps {
    if scope.steps.has(at) and step.decides(name, is_folder) { return not step.keeps }
  }

  false
}

// True only if all that `other` keeps below a folder, at any depth, `scope` keeps too. Every scope
// covers itself unless it's above the job's folder, so a walk that skips those that are covered
// ends, however its links loop.
pub fn Exclusions.covers(self, scope: Scope, other: Scope) -> Bool {
  if scope.is_above or other.is_above { return false }

  // Where they differ, `scope` has to have the steps that keep, and lack those that leave out.
  for at, step in @steps {
    if scope.steps.has(at) != other.steps.has(at) and scope.steps.has(at) != step.keeps {
      return false
    }
  }

  true
}

// A folder that's skipped as covered has no name that only this path to it would have kept.
pub proof fn covering_loses_no_name(
  exclusions: Exclusions,
  scope: Scope,
  other: Scope,
  name: [u8],
  is_folder: Bool,
) {
  claim if exclusions.covers(scope, other) and exclusions.leaves_out(scope, name, is_folder) {
    exclusions.leaves_out(other, name, is_folder)
  }
}
