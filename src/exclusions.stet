// Decides which of the names below a job's input folders are left out. These rules use no ports.
import bitset { BitSet }
import ./patterns { Part, Pattern }

// One part of a pattern. Unless it's the last, a folder that matches it leads to the next step.
data Step { part: Part, is_last: Bool, keeps: Bool, only_folders: Bool }

// A job's patterns. Each set holds positions in `steps`, which is in the patterns' order.
pub type Exclusions {
  steps: List<Step> = [],
  untied: BitSet = BitSet.new(),
  tied_starts: BitSet = BitSet.new(),
}

// All that matters about the path by which a folder was reached.
pub type Scope {
  steps: BitSet,     // Those that its names are matched against.
  is_waiting: Bool,  // Tied patterns will start if the path comes to the job's folder.
}

pub fn Exclusions.new() -> Exclusions { Exclusions {} }

// Adds a pattern that overrides those before it.
pub fn Exclusions.add(edit self, pattern: Pattern) {
  Pattern { keeps, only_folders, is_tied, parts } = pattern
  if is_tied { @tied_starts.add(@steps.size) } else { @untied.add(@steps.size) }
  for at, part in parts {
    @steps.push(Step { part, is_last: at == parts.size - 1, keeps, only_folders })
  }
}

// The scope of a folder from which a path starts: the root, or where a `..` has led.
pub fn Exclusions.first_scope(self, is_job_folder: Bool) -> Scope {
  var steps = @untied
  if is_job_folder { steps.add_all(@tied_starts) }
  Scope { steps, is_waiting: not is_job_folder and not @tied_starts.is_empty() }
}

// The scope of the folder that's one name further. Whether that name is left out makes no
// difference.
pub fn Exclusions.scope_below(self, above: Scope, name: [u8], is_job_folder: Bool) -> Scope {
  if above.is_waiting or name == ".." { return @first_scope(is_job_folder) }
  Scope { steps: @steps_below(above.steps, name), is_waiting: false }
}

fn Exclusions.steps_below(self, steps: BitSet, name: [u8]) -> BitSet {
  var below = BitSet.new()
  for at in steps.iter() {
    step = @steps[at]
    if step.part.at_any_depth { below.add(at) }
    if not step.is_last and step.part.glob.matches(name) { below.add(at + 1) }
  }

  below
}

fn Step.decides(self, name: [u8], is_folder: Bool) -> Bool {
  @is_last and (is_folder or not @only_folders) and @part.glob.matches(name)
}

spec fn Exclusions.applies(self, scope: Scope, at: Int, name: [u8], is_folder: Bool) -> Bool {
  scope.steps.has(at)
    and @steps.get(at) is some(step)
    and step.is_last
    and step.part.glob.matches(name)
    and if step.only_folders { is_folder }
}

// Whether a name in a folder is left out. A link to a folder isn't one.
pub fn Exclusions.leaves_out(self, scope: Scope, name: [u8], is_folder: Bool) -> Bool {
  // It's left out exactly if a pattern matches it, and no `!` from there on does.
  claim result == any at in 0..@steps.size {
    @applies(scope, at, name, is_folder) and every later in at..@steps.size {
      not (@steps[later].keeps and @applies(scope, later, name, is_folder))
    }
  }

  for at, step in reverse @steps {
    if scope.steps.has(at) and step.decides(name, is_folder) { return not step.keeps }
  }

  false
}

// True only if all that `other` keeps below a folder, at any depth, `scope` keeps too. Every scope
// covers itself, so a walk that skips those that are covered ends, however its links loop.
pub fn Exclusions.covers(self, scope: Scope, other: Scope) -> Bool {
  if scope.is_waiting != other.is_waiting { return false }

  // Where they differ, `scope` has to have the steps that keep, and lack those that leave out.
  for at, step in @steps {
    if scope.steps.has(at) != other.steps.has(at) and scope.steps.has(at) != step.keeps {
      return false
    }
  }

  true
}

// A folder that's skipped as covered has no name that only this path to it would have kept.
pub proof fn covering_loses_no_name(
  exclusions: Exclusions,
  scope: Scope,
  other: Scope,
  name: [u8],
  is_folder: Bool,
) {
  claim if exclusions.covers(scope, other) and exclusions.leaves_out(scope, name, is_folder) {
    exclusions.leaves_out(other, name, is_folder)
  }
}
