// Looks for the remembered files in the tree, and weighs what's found against the trails.
import ../handbook { Handbook }
import ../matching { Content, Files, Marks }
import ../memory { Version }
import ../memory_file { Knowledge }
import ../moves { Moves }
import ../tracker { Identity, Tracker }
import ../tree { Tree }

// What one round has to go by. `book` is still as the last round left it, and `present` has the
// marks of the files that are in the tree `now`.
pub data Search {
  known: read Knowledge,
  unrepaired: read Map<Text, Version>,
  book: read Handbook,
  unlinked: read Set<Text>,
  now: read Tree,
  present: Files,
}

// Adds what the memory shows to the moves that were `seen` by the trails.
pub fn Search.complete(self, seen: Moves, trails: Tracker) -> Moves {
  var sought = @sought(seen, trails)
  for backup in @overwritten_backups(sought) { sought[backup].content = :nothing }
  var settled = @settled(seen, trails), found = Map<Text, Text>()
  loop {
    found = matching.find(sought, @present, settled, @known.departed)
    count = settled.size
    for origin, path in @upheld_trails(seen, found, sought) { settled[origin] = path }

    if settled.size == count { break }
  }

  // A temporary file mustn't seem old because an earlier one had its name.
  found.retain((origin, path) => {
    origin != path or not trails.places.unlinked.has(origin) or seen.path_of(origin) == path
  })

  // For all we know, another file was moved straight over one that wasn't seen to leave.
  replaceable = @known.files.filter_map((origin, marks) => {
    is_ruled_out =
      marks.identity.is_folder or @unlinked.has(origin) or trails.places.has_vanished(origin)
    if is_ruled_out or found.has(origin) { none } else { copy origin }
  })

  seen.revise(found, @known.files.keys() + @known.unlisted, replaceable, trails, @now, @unlinked)
}

// A save that goes back to the bytes of the backup that it overwrites looks like a trade of names.
// It counts as a save if nothing links to that backup.
fn Search.overwritten_backups(self, known: Files) -> List<Text> {
  owners = Map.of_pairs(known.map((path, marks) => (marks.identity, path)))
  backups = known.keys().filter(backup => {
    identity = @present.get(backup)?.identity else return false
    identity != known[backup].identity
      and owners.get(identity) is some(saved)
      and @present.get(saved)?.has_bytes_of(known[backup]) == true
  })

  if backups.is_empty() { return backups }
  targets = @book.targets()
  backups.filter(backup => not targets.has(backup))
}

// Returns the trails that stand against what was `found`. One only gives way if the file at its end
// is another's copy. Even then, a copy of an unlinked file is a new version of one that's not
// found.
fn Search.upheld_trails(
  self,
  seen: Moves,
  found: Map<Text, Text>,
  sought: Files,
) -> Map<Text, Text> {
  var copies = Map<Text, Text>(), upheld = Map<Text, Text>()
  for origin, path in found {
    if origin != path and @present[path].is_like(sought[origin]) { copies[path] = origin }
  }

  for origin, marks in sought {
    path = seen.path_of(origin) else continue
    if found.get(origin) == path or marks.identity.is_folder { continue }
    gives_way = copies.get(path) is some(other) and (found.has(origin) or not @unlinked.has(other))
    if not gives_way { upheld[origin] = path }
  }

  upheld
}

// Leaves out a file that the trails have lost, if all that's left of it is a save's backup or
// another's new version.
fn Search.sought(self, seen: Moves, trails: Tracker) -> Files {
  identities = Set.of(@present.map((_, marks) => marks.identity))
  var sought = copy @known.files
  for origin, identity in trails.versions.first_files {
    is_backup = trails.versions.latest(origin) != identity and identities.has(identity)
    if (is_backup or trails.versions.is_superseded(origin)) and seen.path_of(origin) is none {
      sought.swap_remove(origin)
    }
  }

  // A page may have been copied just before its repair.
  for origin, version in @unrepaired {
    if edit sought.get(origin) is some(marks) {
      marks.other_version = marks.other_version else version.digest
    }
  }

  // One that left earlier is forgotten once another has its name.
  for origin, marks in @known.departed {
    holder = @present.get(origin) else marks
    if holder.identity == marks.identity or holder.has_bytes_of(marks) { sought[origin] = marks }
  }

  sought
}

// The trails have the last word on each file that they find, unless it seems to have been saved.
// Its new file may then be another that was copied there, so long as that wasn't a temporary one,
// or one that only seems to be a backup because a copy took its name.
fn Search.settled(self, seen: Moves, trails: Tracker) -> Map<Text, Text> {
  var versions = Set<Identity>(), temporary = Set<Content>()
  for origin, marks in @known.files {
    if seen.path_of(origin) is none { versions.add(marks.identity) }
    if marks.content is not :bytes(_) { continue }
    if trails.has_left_as_newcomer(origin) { temporary.add(marks.content) }
  }

  var settled = Map<Text, Text>()
  for origin, earlier in @known.files {
    path = seen.path_of(origin) else continue
    Marks { identity, content, .. } = @present[path]
    may_be_another = path == origin or content != earlier.content
    is_known = identity == earlier.identity or versions.has(identity)
    if not may_be_another or is_known or temporary.has(content) { settled[origin] = path }
  }

  settled
}
