// Finds remembered files and folders in the tree as it is now, with no reports to go by.
import io
import ./homes { Homes }
import ./pairs { Pairs }
import ./routes { name_of }
import ./tracker { Identity }
import ./twins

pub type Digest = [u8; 32]

// A file's content is `unknown` if it couldn't be read whole. An empty file, a folder and a
// symbolic link have `nothing`.
pub type Content = unknown | nothing | bytes(Digest)

// What a file is known by.
pub data Marks {
  identity: Identity,
  content: Content,
  stat: io.Stat? = none,          // While it still has this, it needn't be read again.
  other_version: Digest? = none,  // the bytes on the other side of a repair
}

// By path.
pub type Files = Map<Text, Marks>

fn Marks.digests(self) -> List<Digest> {
  var digests = List<Digest>()
  if @other_version is some(digest) { digests.push(digest) }
  if @content is :bytes(digest) { digests.push_unique(digest) }
  digests
}

pub fn Marks.has_bytes_of(self, known: Marks) -> Bool {
  @content is :bytes(digest) and (known.content == @content or known.other_version == digest)
}

// Like `has_bytes_of`, but two empty files are alike too.
pub fn Marks.is_like(self, known: Marks) -> Bool {
  @has_bytes_of(known)
    or (@content is :nothing and known.content is :nothing and not @identity.is_folder)
}

// Returns the path of each of the `known` that's found among the `present`. Those that were `seen`
// to end up somewhere are taken as given, unless they only seem to have stayed as their folders
// were copied. The `departed` left before the others did.
pub fn find(
  known: Files,
  present: Files,
  seen: Map<Text, Text> = Map(),
  departed: Files = Map(),
) -> Map<Text, Text> {
  var given = copy seen, pairs = find_files(known, present, seen)
  if pairs.paths.any((origin, path) => origin != path) {
    var recent = copy known
    recent.retain((origin, _) => not departed.has(origin))
    renamed = renames(known, present, seen, pairs.paths)
    carried = twins.follow(recent, present, pairs.paths, renamed)
    for origin, path in carried { given[origin] = path }
    if not carried.is_empty() { pairs = find_files(known, present, given) }
  }

  var paths = find_folders(known, present, given, pairs.paths)
  keep_saved(edit pairs, old_names(known, present, given, paths))
  for origin, path in pairs.paths { paths[origin] = path }
  paths
}

// The files and folders that have new paths, and aren't copies. `files` has those that were found.
fn renames(
  known: Files,
  present: Files,
  seen: Map<Text, Text>,
  files: Map<Text, Text>,
) -> Map<Text, Text> {
  folders = folders_by_identity(present)
  var renamed = Map<Text, Text>()
  for origin, marks in known {
    path = (seen.get(origin) else files.get(origin) else folders.get(marks.identity)) else continue
    if path != origin and (seen.has(origin) or present[path].identity == marks.identity) {
      renamed[origin] = path
    }
  }

  renamed
}

fn folders_by_identity(files: Files) -> Map<Identity, Text> {
  var folders = Map<Identity, Text>()
  for path, marks in files {
    if marks.identity.is_folder { folders[marks.identity] = path }
  }

  folders
}

fn find_files(known: Files, present: Files, seen: Map<Text, Text>) -> Pairs {
  var pairs = Pairs()
  add_same_files(edit pairs, known, present, seen, marks => marks.content is not :unknown)
  for origin, marks in known {
    if present.get(origin)?.has_bytes_of(marks) == true { pairs.add(origin, origin) }
  }

  // A file that was saved unchanged mustn't be taken for the earlier backup that the save
  // overwrote.
  var candidates = copy present
  candidates.retain((path, marks) => not (known.get(path) is some(own) and marks.has_bytes_of(own)))
  add_alike(edit pairs, known, candidates, marks => marks.digests(), marks => marks.digests())

  // These come last, since a file that was only half written may have become a copy of another.
  add_same_files(edit pairs, known, present, seen, marks => marks.content is :unknown)
  pairs
}

fn add_same_files(
  edit pairs: Pairs,
  known: Files,
  present: Files,
  seen: Map<Text, Text>,
  is_sought: fn(Marks) -> Bool,
) {
  for origin, marks in known {
    if marks.identity.is_folder or not is_sought(marks) { continue }
    if seen.get(origin) is some(path) { pairs.add(origin, path) }
  }

  // Hard links share an identity, so those that have stayed come first.
  for origin, marks in known {
    if marks.identity.is_folder or not is_sought(marks) { continue }
    if present.get(origin)?.identity == marks.identity { pairs.add(origin, origin) }
  }

  add_alike(
    edit pairs,
    known,
    present,
    marks => if is_sought(marks) { file_identities(marks) } else { [] },
    marks => file_identities(marks),
  )
}

fn file_identities(marks: Marks) -> List<Identity> {
  if marks.identity.is_folder { [] } else { [marks.identity] }
}

// The missing files that have something in common, and those with it that are unaccounted for.
data Group { origins: List<Text> = [], paths: List<Text> = [] }

// Pairs any two that alone share a key, or a key and a file name.
fn add_alike<K: Key + Copy>(
  edit pairs: Pairs,
  known: Files,
  present: Files,
  keys_then: fn(Marks) -> List<K>,
  keys_now: fn(Marks) -> List<K>,
) {
  var groups = Map<(K, Text?), Group>()
  for origin, marks in known {
    if pairs.paths.has(origin) { continue }
    for key in keys_then(marks) {
      groups.get_or_insert((key, name_of(origin)), Group {}).origins.push(origin)
      groups.get_or_insert((key, none), Group {}).origins.push(origin)
    }
  }

  for path, marks in present {
    if pairs.origins.has(path) { continue }
    for key in keys_now(marks) {
      groups.get_or_insert((key, name_of(path)), Group {}).paths.push(path)
      groups.get_or_insert((key, none), Group {}).paths.push(path)
    }
  }

  for _, group in groups {
    if group.origins is [origin] and group.paths is [path] { pairs.add(origin, path) }
  }
}

// Returns each origin with its old name, if a file has that now. A name also goes along with its
// folder, and those come first, since renumbered folders may each have an index.md.
fn old_names(
  known: Files,
  present: Files,
  seen: Map<Text, Text>,
  folders: Map<Text, Text>,
) -> List<(Text, Text)> {
  var carried = List<(Text, Text)>(), plain = List<(Text, Text)>()
  for origin, marks in known {
    if marks.identity.is_folder or seen.has(origin) { continue }
    plain.push((origin, origin))
    folder =
      routes.ancestors_of(origin).first_where(ancestor => folders.has(ancestor)) else continue
    if folders[folder] != folder {
      carried.push((origin, "{folders[folder]}{origin.trim_prefix(folder)}"))
    }
  }

  (carried + plain).filter(((_, name)) => present.get(name)?.identity.is_folder == false)
}

// The file's own name has a file that no rule found, and no folder has brought another's there.
spec fn was_saved(origin: Text, names: [(Text, Text)], found: Pairs) -> Bool {
  names.has((origin, origin))
    and not found.origins.has(origin)
    and every other in names { other.1 != origin or other.0 == origin }
}

// A file whose old name holds one that no rule found was saved, and hasn't moved.
fn keep_saved(edit pairs: Pairs, names: [(Text, Text)]) {
  claim every origin: Text {
    if was_saved(origin, names, old pairs) { pairs.paths.get(origin) == origin }
  }

  found = copy pairs
  for at, (origin, name) in names {
    invariant every saved: Text {
      if was_saved(saved, names, found) {
        pairs.paths.get(saved) == saved
          or (not pairs.origins.has(saved) and names[at..].has((saved, saved)))
      }
    }

    if found.origins.has(name) or pairs.origins.has(name) or pairs.paths.get(origin) == origin {
      continue
    }

    pairs.put(origin, name)
  }

  // A save's backup is a new version of the one that it overwrote.
  for (origin, name) in names { pairs.add(origin, name) }
}

// `files` has the files that were found.
fn find_folders(
  known: Files,
  present: Files,
  seen: Map<Text, Text>,
  files: Map<Text, Text>,
) -> Map<Text, Text> {
  by_identity = folders_by_identity(present)
  (homes, filled) = (Homes.by_all_files(files), folders_with_files(known))
  var found = Map<Text, Text>(), heirs = Map<Text, List<Text>>()
  var occupied = Set<Text>(), namesakes = Set<Text>()
  for folder, marks in known {
    if not marks.identity.is_folder { continue }
    home = homes.of(folder)?.path
    if (seen.get(folder) else by_identity.get(marks.identity)) is some(path) {
      found[folder] = path
      if filled.has(folder) { occupied.add(path) }
    } else if present.get(folder)?.identity.is_folder == true {
      found[folder] = folder
      if not filled.has(folder) { continue }
      namesakes.add(folder)
      if (home else folder) == folder { occupied.add(folder) }
    } else if home is some(path) and not present.has(folder) {
      heirs.get_or_insert(path, []).push(folder)
    }
  }

  // Folders that were merged haven't moved. But one may move into an empty one that was made for
  // it.
  for path, folders in heirs {
    if folders is [folder] and not occupied.has(path) { found[folder] = path }
  }

  // A folder hasn't stayed if what has its name is another that has moved.
  taken = Set.of(found.filter_map((folder, path) => if folder != path { copy path } else { none }))
  found.retain((folder, _) => not (namesakes.has(folder) and taken.has(folder)))
  found
}

fn folders_with_files(files: Files) -> Set<Str> {
  var folders = Set<Str>()
  for path, marks in files {
    if not marks.identity.is_folder { folders.extend(routes.ancestors_of(path)) }
  }

  folders
}
