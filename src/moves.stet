// Decides where each tracked file has ended up, once the tree is quiet.
//
// The system's reports have gaps: a folder isn't watched for a moment after it's made or renamed,
// and the queue can overflow. So the tracker's trail is checked against the disk, and a file that
// isn't at the end of its trail is looked for by its identity.
import ./names
import ./renumberings { Renumberings }
import ./routes { name_of, parent_of }
import ./tracker { Identity, Tracker }
import ./tree { Tree }

// `paths` has the new path of each tracked file that's still in the tree, even if it didn't move.
pub type Moves {
  paths: Map<Text, Text>,
  origins: Map<Text, Text>,
  gone: Set<Text> = Set(),
  pub readonly renumberings: Renumberings = Renumberings.of([]),
}

pub data Move { from: Text, to: Text }

spec fn lead_into(paths: Map<Text, Text>, now: Tree) -> Bool {
  every origin, path in paths { path == origin or now.entries.has(path) }
}

spec fn has_stayed(origin: Text, trails: Tracker, now: Tree) -> Bool {
  trails.places.get(origin) == origin
    and trails.identities.get(origin)?.is_folder == false
    and not now.is_folder(origin)
    and may_be_at(trails, origin, origin, now)
}

spec fn keep_what_stayed(paths: Map<Text, Text>, trails: Tracker, now: Tree) -> Bool {
  every origin: Text {
    if has_stayed(origin, trails, now) { paths.get(origin) == origin }
  }
}

// `unlisted` has files that left earlier, if their links haven't been listed as broken yet.
pub fn decide(trails: Tracker, now: Tree, unlisted: [Text] = []) -> Moves {
  // Nothing moves to a name that the scan left out, such as a backup's.
  claim lead_into(result.paths, now)

  // A file whose trail ends at its old name hasn't moved, wherever its backup is.
  claim keep_what_stayed(result.paths, trails, now)

  var moves = Moves { paths: Map(), origins: Map() }
  paths_by_identity = Map.of_pairs(now.entries.map((path, entry) => (entry.identity, path)))
  prove every _, path in paths_by_identity { now.entries.has(path) }

  // Editors don't save folders, so for a folder the identity counts before the trail.
  for origin, identity in trails.identities {
    invariant lead_into(moves.paths, now)
    invariant every name: Text {
      if has_stayed(name, trails, now) { not moves.paths.has(name) and not moves.origins.has(name) }
    }

    path = paths_by_identity.get(identity) else continue
    if identity.is_folder and now.is_folder(path) { moves.add(origin, path) }
  }

  for origin, place in trails.places {
    invariant lead_into(moves.paths, now)
    invariant every name: Text {
      if has_stayed(name, trails, now) {
        if _rest.has(name) {
          not moves.paths.has(name) and not moves.origins.has(name)
        } else {
          moves.paths.get(name) == name
        }
      }
    }

    if may_be_at(trails, origin, place, now) { moves.add(origin, place) }
  }

  for origin, _ in trails.identities {
    invariant lead_into(moves.paths, now) and keep_what_stayed(moves.paths, trails, now)

    if moves.paths.has(origin) { continue }
    if may_be_at(trails, origin, origin, now) { moves.add(origin, origin) }
    if trails.latest(origin) is some(latest) and paths_by_identity.get(latest) is some(path) {
      moves.add(origin, path)
    }
  }

  // A page that was saved unseen is still known by its name, if its folder was found.
  for origin, _ in trails.identities {
    invariant lead_into(moves.paths, now) and keep_what_stayed(moves.paths, trails, now)

    if moves.paths.has(origin) { continue }
    path = moves.new_path(origin)
    if may_be_at(trails, origin, path, now) { moves.add(origin, path) }
  }

  moves.keep_folders_of_saved_files(trails, trails.unlinked)
  moves.gone = Set.of(trails.identities.keys().filter(origin => moves.has_lost(origin, trails)))
  moves.gone.extend(unlisted)
  moves.renumberings = renumberings_in(moves.paths)
  moves
}

// Returns the moves in which each file is where it was `found`. One that wasn't is gone, if it was
// `sought` or these moves know of it, unless it's `replaceable` and has a new version.
pub fn Moves.revise(
  self,
  found: Map<Text, Text>,
  sought: [Text],
  replaceable: [Text],
  trails: Tracker,
  now: Tree,
  unlinked: Set<Text>,
) -> Moves {
  claim lead_into(result.paths, now)

  var moves = Moves { paths: Map(), origins: Map() }
  for origin, path in found {
    if not now.entries.has(path) { continue }
    moves.paths[origin] = path
    moves.origins[path] = origin
  }

  moves.keep_folders_of_saved_files(trails, unlinked)
  for origin in replaceable { moves.find_new_version(origin, now, unlinked) }
  moves.gone =
    Set.of((@paths.keys() + @gone.keys() + sought).filter(origin => not moves.paths.has(origin)))
  moves.renumberings = renumberings_in(moves.paths)
  moves
}

// An unlinked file that's found at the name of one that isn't is its new version. Its own old name
// leads there too, since a link to that may just have been added.
fn Moves.find_new_version(edit self, origin: Str, now: Tree, unlinked: Set<Text>) {
  path = @new_path(origin)
  version = @origins.get(path) else return
  if not unlinked.has(version) or not now.entries.has(path) { return }
  @paths[origin] = path
  @origins[path] = origin
}

fn renumberings_in(paths: Map<Text, Text>) -> Renumberings {
  Renumberings.of(paths.filter_map((from, to) => if from == to { none } else { Move { from, to } }))
}

fn may_be_at(trails: Tracker, origin: Str, path: Str, now: Tree) -> Bool {
  now.entries.get(path) is some(entry) and trails.may_be(origin, entry.identity)
}

// A file isn't lost if an unlinked one has its name, and for all we know was moved straight over
// it.
fn Moves.has_lost(self, origin: Str, trails: Tracker) -> Bool {
  if @paths.has(origin) { return false }
  other = @origins.get(@new_path(origin)) else return true
  trails.has_vanished(origin) or not trails.unlinked.has(other)
}

// The first answer for an origin, or for a path, is the one that counts.
fn Moves.add(edit self, origin: Str, path: Str) {
  if @paths.has(origin) or @origins.has(path) { return }
  @paths[origin] = path
  @origins[path] = origin
}

// A folder's name has come back only if one of its files' names has, as when a generator puts a new
// copy in its place. An empty folder of the same name doesn't undo a move, and nor does one that
// was already in the tree.
fn Moves.keep_folders_of_saved_files(edit self, trails: Tracker, unlinked: Set<Text>) {
  claim every origin, path in @paths { path == origin or (old @paths).get(origin) == path }
  claim every origin, path in old @paths {
    if path == origin { @paths.get(origin) == origin }
  }

  var kept = Set<Text>()
  for origin, path in @paths {
    if origin == path and not unlinked.has(origin) and parent_of(path) is some(folder) {
      kept.add(folder)
    }
  }

  for innermost in kept.keys() {
    kept.extend(routes.ancestors_of(innermost).map(folder => copy folder))
  }

  kept.retain(folder => {
    holder = @origins.get(folder) else return true
    holder == folder or trails.is_new_folder(holder)
  })

  for folder in kept {
    if @paths.get(folder) is some(path) and @origins.get(path) == folder {
      @origins.swap_remove(path)
    }

    @paths[folder] = folder
    @origins[folder] = folder
  }
}

// Returns what `path` has become. What isn't tracked, or is gone, goes along with its folder.
pub fn Moves.new_path(self, path: Str) -> Text {
  claim if @paths.get(path) is some(moved) { result == moved }
  claim if not @paths.has(path) { name_of(result) == name_of(path) }

  var next: Str? = path
  while next is some(prefix) {
    invariant if next is some(part) {
      part == path or (path.starts_with(part) and path.get(part.size) == '/')
    }

    if @paths.get(prefix) is some(moved) {
      below = path.trim_prefix(prefix)
      new = "{moved}{below}"
      prove if prefix != path { name_of(new) == name_of(path) } by {
        routes.name_is_kept(new, below)
      }

      return new
    }

    next = parent_of(prefix)
  }

  path
}

// Like `new_path`, but returns none if another file has moved to that place.
pub fn Moves.own_new_path(self, path: Str) -> Text? {
  new = @new_path(path)
  if (@origin_of(new) else path) == path { new } else { none }
}

// True if the file that was at `path` is gone, and another has moved into its place.
pub fn Moves.is_displaced(self, path: Str) -> Bool {
  @gone.has(path) and @origins.has(@new_path(path))
}

// Returns where the files that are gone would be, if nothing has their names.
pub fn Moves.gaps(self, now: Tree) -> List<Text> {
  @gone.map(path => @new_path(path)).filter(path => not now.has(path))
}

// Returns none if the file that was at `origin` wasn't found.
pub fn Moves.path_of(self, origin: Str) -> Str? { try @paths.get(origin) }

// Returns none if the file at `path` is new.
pub fn Moves.origin_of(self, path: Str) -> Str? { try @origins.get(path) }

// Leaves out the files that only went along with their folders, or are back at their old paths.
pub fn Moves.list(self) -> List<Move> {
  var listed = List<Move>()
  for from, to in @paths {
    folder = parent_of(from) else ""
    carried = "{@new_path(folder)}{from.trim_prefix(folder)}"
    if to != carried and to != from { listed.push(Move { from, to }) }
  }

  listed.sorted_by(move => move.from[..])
}

// Whatever the system reports, a file is never followed to a hidden name or a backup's.
pub proof fn never_followed_to_a_backup(trails: Tracker, now: Tree, unlisted: [Text], path: Str) {
  claim if decide(trails, now, unlisted).new_path(path) returns to {
    name_of(to) == name_of(path)
      or (now.entries.has(to) and not names.is_ignored(to, now.is_folder(to)))
  }
}
