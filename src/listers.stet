// Says what a walk has to visit in each folder. Links can lead to a folder again and again, so a
// lister remembers what it has given.
import system
import ./disk
import ./exclusions { Exclusions, Scope }
import ./finders { Finder }
import ./pace { Pace }
import ./places { FileId, Place, path_below }

// A path that the walk has yet to visit.
pub data Pending {
  path: Text,
  is_named: Bool = false,
  // The scope of the folder that listed it. It's none for a named input, or if nothing is left out.
  above: Frozen<Scope>? = none,
}

pub type Lister = plain(PlainLister) | filtering(FilteringLister)

pub fn Lister.new(take exclusions: Exclusions?, job_folder_id: FileId) -> Lister {
  match take exclusions {
    some(given) => :filtering(FilteringLister { exclusions: given, job_folder_id })
    none => :plain(PlainLister {})
  }
}

// Returns what's kept directly in the folder that `next` has led to, unless the walk already has
// it.
pub fn Lister.paths_below(
  edit self,
  next: Pending,
  folder: Place,
  is_link: Bool,
  edit finder: Finder,
  edit pace: Pace,
) -> List<Pending> {
  match edit self {
    :plain(lister) => lister.paths_in(folder)
    :filtering(lister) => {
      scope = match next.above {
        some(above) => lister.scope_of_listed(above, folder, next.path, is_link) else return []
        none => lister.scope_of_input(next.path, edit finder, edit pace)
      }

      lister.paths_in(folder, scope, edit pace)
    }
  }
}

// For a job that leaves nothing out. It lists each folder once.
pub type PlainLister { folders_seen: Set<FileId> = Set() }

fn PlainLister.paths_in(edit self, folder: Place) -> List<Pending> {
  if not @folders_seen.add(places.id_of(folder.metadata)) { return [] }
  disk.list_names(folder.path).map(name => Pending { path: path_below(folder.path, name) })
}

// For a job that has patterns. It lists a folder again if it's reached by a path that keeps more.
pub type FilteringLister {
  exclusions: Exclusions,
  job_folder_id: FileId,
  scopes_seen: Map<FileId, List<Scope>> = Map(),
}

// Every name on the way to an input counts, though none of them can be left out.
fn FilteringLister.scope_of_input(self, path: Str, edit finder: Finder, edit pace: Pace) -> Scope {
  var scope = @exclusions.first_scope(false)
  _ = finder.trace(path, edit pace, (name, place) => {
    scope = @exclusions.scope_below(scope, system.raw_name_bytes(name), @is_job_folder(place))
  })

  scope
}

// Returns none for a folder that's left out. One may have replaced a kept file since the listing.
fn FilteringLister.scope_of_listed(
  self,
  above: Scope,
  folder: Place,
  path: Str,
  is_link: Bool,
) -> Scope? {
  name = system.raw_name_bytes(places.name_of(path))
  if not is_link and @exclusions.leaves_out(above, name, true) { return none }
  @exclusions.scope_below(above, name, @is_job_folder(folder))
}

fn FilteringLister.is_job_folder(self, place: Place) -> Bool {
  places.id_of(place.metadata) == @job_folder_id
}

fn FilteringLister.paths_in(
  edit self,
  folder: Place,
  take scope: Scope,
  edit pace: Pace,
) -> List<Pending> {
  edit earlier = @scopes_seen.get_or_insert(places.id_of(folder.metadata), [])
  if earlier.any(seen => @exclusions.covers(seen, scope)) { return [] }
  names = newly_kept_names(folder.path, @exclusions, scope, earlier, edit pace)
  earlier.push(scope)
  above = Frozen.of(scope)
  names.map(name => Pending { path: path_below(folder.path, name), above })
}

// Returns the names in a folder that are kept, sorted. It doesn't repeat the files that were kept
// in the `earlier` scopes.
fn newly_kept_names(
  folder: Str,
  exclusions: Exclusions,
  scope: Scope,
  earlier: [Scope],
  edit pace: Pace,
) -> List<Text> {
  var kept = List<Text>()
  disk.for_each_name(folder, entry => {
    pace.step()
    name = entry.name
    var kind = entry.kind
    if kind is :unknown {
      if exclusions.leaves_out(scope, name, true) and exclusions.leaves_out(scope, name, false) {
        return
      }

      kind = disk.metadata(path_below(folder, entry.text()))?.kind else return
    }

    if exclusions.leaves_out(scope, name, kind is :folder) { return }
    if kind is :file and earlier.any(seen => not exclusions.leaves_out(seen, name, false)) {
      return
    }

    kept.push(entry.text())
  })

  kept.sorted()
}
