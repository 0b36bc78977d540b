// Decides where each tracked file has ended up, once the tree is quiet.
//
// The system's reports have gaps: a folder isn't watched for a moment after it's made or renamed,
// and the queue can overflow. So the tracker's trail is checked against the disk, and a file that
// isn't at the end of its trail is looked for by its identity.
import ./names
import ./pairs { Pairs }
import ./renumberings { Renumberings }
import ./routes { name_of, parent_of }
import ./tracker { Tracker }
import ./tree { Tree }

// `pairs` has the new path of each tracked file that's still in the tree, even if it didn't move.
// The `merged` lead to paths that count as others', as a new version leads to its picture's.
pub type Moves {
  pairs: Pairs = Pairs(),
  merged: Map<Text, Text> = Map(),
  gone: Set<Text> = Set(),
  pub readonly renumberings: Renumberings = Renumberings.of([]),
}

pub data Move { from: Text, to: Text }

// What a round has found to have moved. The moves of the `unlinked` files aren't logged. With a
// memory, it may have to be judged again after a wait, or once some more pages have been read.
pub data Decision {
  moved: Moves,
  unlinked: Set<Text>,
  starts_wait: Bool = false,
  pages_to_read: List<Text> = [],
}

spec fn lead_into(moves: Moves, now: Tree) -> Bool {
  every origin: Text {
    if moves.path_of(origin) is some(path) { path == origin or now.entries.has(path) }
  }
}

spec fn has_stayed(origin: Text, trails: Tracker, now: Tree) -> Bool {
  trails.places.of(origin) == origin
    and trails.versions.first_files.get(origin)?.is_folder == false
    and not now.is_folder(origin)
    and may_be_at(trails, origin, origin, now)
}

spec fn keep_what_stayed(moves: Moves, trails: Tracker, now: Tree) -> Bool {
  every origin: Text {
    if has_stayed(origin, trails, now) { moves.path_of(origin) == origin }
  }
}

// `unlisted` has files that left earlier, if their links haven't been listed as broken yet.
pub fn decide(trails: Tracker, now: Tree, unlisted: [Text] = []) -> Moves {
  // Nothing moves to a name that the scan left out, such as a backup's.
  claim lead_into(result, now)

  // A file whose trail ends at its old name hasn't moved, wherever its backup is.
  claim keep_what_stayed(result, trails, now)

  var moves = Moves {}
  paths_by_identity = Map.of_pairs(now.entries.map((path, entry) => (entry.identity, path)))
  prove every _, path in paths_by_identity { now.entries.has(path) }

  // Editors don't save folders, so for a folder the identity counts before the trail.
  for origin, identity in trails.versions.first_files {
    invariant lead_into(moves, now)
    invariant every name: Text {
      if has_stayed(name, trails, now) {
        not moves.pairs.paths.has(name) and not moves.pairs.origins.has(name)
      }
    }

    path = paths_by_identity.get(identity) else continue
    if identity.is_folder and now.is_folder(path) { moves.pairs.add(origin, path) }
  }

  for origin, place in trails.places.in_sight.paths {
    invariant lead_into(moves, now)
    invariant every name: Text {
      if has_stayed(name, trails, now) {
        if _rest.has(name) {
          not moves.pairs.paths.has(name) and not moves.pairs.origins.has(name)
        } else {
          moves.pairs.paths.get(name) == name
        }
      }
    }

    if may_be_at(trails, origin, place, now) { moves.pairs.add(origin, place) }
  }

  for origin, _ in trails.versions.first_files {
    invariant lead_into(moves, now) and keep_what_stayed(moves, trails, now)

    if moves.pairs.paths.has(origin) { continue }
    if may_be_at(trails, origin, origin, now) { moves.pairs.add(origin, origin) }
    if trails.versions.latest(origin) is some(latest)
        and paths_by_identity.get(latest) is some(path) {
      moves.pairs.add(origin, path)
    }
  }

  // A page that was saved unseen is still known by its name, if its folder was found.
  for origin, _ in trails.versions.first_files {
    invariant lead_into(moves, now) and keep_what_stayed(moves, trails, now)

    if moves.pairs.paths.has(origin) { continue }
    path = moves.new_path(origin)
    if may_be_at(trails, origin, path, now) { moves.pairs.add(origin, path) }
  }

  moves.keep_folders_of_saved_files(trails, trails.places.unlinked)
  moves.gone =
    Set.of(trails.versions.first_files.keys().filter(origin => moves.has_lost(origin, trails)))
  moves.gone.extend(unlisted)
  moves.renumberings = Renumberings.of(moves.all())
  moves
}

// Returns the moves in which each file is where it was `found`. One that wasn't is gone, if it was
// `sought` or these moves know of it, unless it's `replaceable` and has a new version.
pub fn Moves.revise(
  self,
  found: Map<Text, Text>,
  sought: [Text],
  replaceable: [Text],
  trails: Tracker,
  now: Tree,
  unlinked: Set<Text>,
) -> Moves {
  claim lead_into(result, now)

  var moves = Moves {}
  for origin, path in found {
    if now.entries.has(path) { moves.hand_over(origin, path) }
  }

  moves.keep_folders_of_saved_files(trails, unlinked)
  for origin in replaceable { moves.find_new_version(origin, now, unlinked) }
  known = @pairs.paths.keys() + @merged.keys() + @gone.keys() + sought
  moves.gone = Set.of(known.filter(origin => moves.path_of(origin) is none))
  moves.renumberings = Renumberings.of(moves.all())
  moves
}

// An unlinked file that's found at the name of one that isn't is its new version. Its own old name
// leads there too, since a link to that may just have been added.
fn Moves.find_new_version(edit self, origin: Str, now: Tree, unlinked: Set<Text>) {
  path = @new_path(origin)
  version = @pairs.origins.get(path) else return
  if unlinked.has(version) and now.entries.has(path) { @hand_over(origin, path) }
}

// The files that aren't at their old paths, even those that only went along with their folders.
fn Moves.all(self) -> List<Move> { moves_in(@pairs.paths) + moves_in(@merged) }

fn moves_in(paths: Map<Text, Text>) -> List<Move> {
  paths.filter_map((from, to) => if from == to { none } else { Move { from, to } })
}

fn may_be_at(trails: Tracker, origin: Str, path: Str, now: Tree) -> Bool {
  now.entries.get(path) is some(entry) and trails.may_be(origin, entry.identity)
}

// A file isn't lost if an unlinked one has its name, and for all we know was moved straight over
// it.
fn Moves.has_lost(self, origin: Str, trails: Tracker) -> Bool {
  if @path_of(origin) is not none { return false }
  other = @pairs.origins.get(@new_path(origin)) else return true
  trails.places.has_vanished(origin) or not trails.places.unlinked.has(other)
}

// Any other file that has this path still leads there, but is no longer the one that's found there.
fn Moves.hand_over(edit self, origin: Str, path: Str) {
  claim @path_of(origin) == path
  claim every other: Text {
    other == origin or @path_of(other) == (old self).path_of(other)
  }

  if @pairs.origins.get(path) is some(holder) { @merged[holder] = path }
  @merged.swap_remove(origin)
  @pairs.put(origin, path)
}

// A folder's name has come back only if one of its files' names has, as when a generator puts a new
// copy in its place. An empty folder of the same name doesn't undo a move, and nor does one that
// was already in the tree.
fn Moves.keep_folders_of_saved_files(edit self, trails: Tracker, unlinked: Set<Text>) {
  claim every origin: Text {
    @path_of(origin) == origin or @path_of(origin) == (old self).path_of(origin)
  }

  claim every origin: Text {
    if (old self).path_of(origin) == origin { @path_of(origin) == origin }
  }

  var kept = folders_of_unmoved(@pairs.paths, unlinked)
  kept.add_all(folders_of_unmoved(@merged, unlinked))
  for innermost in kept.keys() {
    kept.extend(routes.ancestors_of(innermost).map(folder => copy folder))
  }

  kept.retain(folder => {
    holder = @pairs.origins.get(folder) else return true
    holder == folder or trails.is_new_folder(holder)
  })

  for folder in kept { @hand_over(folder, folder) }
}

fn folders_of_unmoved(paths: Map<Text, Text>, unlinked: Set<Text>) -> Set<Text> {
  var folders = Set<Text>()
  for origin, path in paths {
    if origin == path and not unlinked.has(origin) and parent_of(path) is some(folder) {
      folders.add(folder)
    }
  }

  folders
}

// Returns what `path` has become. What isn't tracked, or is gone, goes along with its folder.
pub fn Moves.new_path(self, path: Str) -> Text {
  claim if @path_of(path) is some(moved) { result == moved }
  claim if @path_of(path) is none { name_of(result) == name_of(path) }

  var next: Str? = path
  while next is some(prefix) {
    invariant if next is some(part) {
      part == path or (path.starts_with(part) and path.get(part.size) == '/')
    }

    invariant next == path or @path_of(path) is none

    if @path_of(prefix) is some(moved) {
      below = path.trim_prefix(prefix)
      new = "{moved}{below}"

      // A file that only goes along with a folder keeps its name.
      prove if prefix != path { name_of(new) == name_of(path) } by {
        routes.name_is_kept(new, below)
      }

      return new
    }

    next = parent_of(prefix)
  }

  path
}

// Like `new_path`, but returns none if another file has moved to that place.
pub fn Moves.own_new_path(self, path: Str) -> Text? {
  new = @new_path(path)
  if (@origin_of(new) else path) == path { new } else { none }
}

// True if the file that was at `path` is gone, and another has moved into its place.
pub fn Moves.is_displaced(self, path: Str) -> Bool {
  @gone.has(path) and @pairs.origins.has(@new_path(path))
}

// Returns where the files that are gone would be, if nothing has their names.
pub fn Moves.gaps(self, now: Tree) -> List<Text> {
  @gone.map(path => @new_path(path)).filter(path => not now.has(path))
}

// Returns none if the file that was at `origin` wasn't found.
pub fn Moves.path_of(self, origin: Str) -> Str? {
  if @pairs.paths.get(origin) is some(path) { return path }
  try @merged.get(origin)
}

// Returns none if the file at `path` is new.
pub fn Moves.origin_of(self, path: Str) -> Str? { try @pairs.origins.get(path) }

// Leaves out the files that only went along with their folders, or are back at their old paths.
pub fn Moves.list(self) -> List<Move> {
  listed = @all().filter(move => {
    folder = parent_of(move.from) else ""
    move.to != "{@new_path(folder)}{move.from.trim_prefix(folder)}"
  })

  listed.sorted_by(move => move.from[..])
}

// Whatever the system reports, a file is never followed to a hidden name or a backup's.
pub proof fn never_followed_to_a_backup(trails: Tracker, now: Tree, unlisted: [Text], path: Str) {
  claim if decide(trails, now, unlisted).new_path(path) returns to {
    name_of(to) == name_of(path)
      or (now.entries.has(to) and not names.is_ignored(to, now.is_folder(to)))
  }
}
