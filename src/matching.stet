// Finds remembered files and folders in the tree as it is now, with no reports to go by.
import ./routes { name_of, parent_of }
import ./tracker { Identity }

pub type Digest = [u8; 32]

// A file's content is `unknown` if it couldn't be read whole. An empty file, a folder and a
// symbolic link have `nothing`.
pub type Content = unknown | nothing | bytes(Digest)

// What a file is known by. A repair that was about to be made may have given it the `planned`
// bytes.
pub data Marks { identity: Identity, content: Content, planned: Digest? = none }

// By path.
pub type Files = Map<Text, Marks>

fn Marks.digests(self) -> List<Digest> {
  var digests = List<Digest>()
  if @planned is some(digest) { digests.push(digest) }
  if @content is :bytes(digest) { digests.push_unique(digest) }
  digests
}

pub fn Marks.has_bytes_of(self, known: Marks) -> Bool {
  @content is :bytes(digest) and (known.content == @content or known.planned == digest)
}

type Pairs { paths: Map<Text, Text> = Map(), origins: Map<Text, Text> = Map() }
  // No file is taken for two.
  claim every origin, path in @paths { @origins.get(path) == origin }

// The first answer for an origin, or for a path, is the one that counts.
fn Pairs.add(edit self, origin: Str, path: Str) {
  if @paths.has(origin) or @origins.has(path) { return }
  @paths[origin] = path
  @origins[path] = origin
}

// Returns the path of each of the `known` that's found among the `present`. Those that were `seen`
// to end up somewhere are taken as given.
pub fn find(known: Files, present: Files, seen: Map<Text, Text> = Map()) -> Map<Text, Text> {
  var pairs = find_files(known, present, seen)
  pairs.keep_saved(known, present, seen, origin => origin)
  take pairs.paths
}

fn find_files(known: Files, present: Files, seen: Map<Text, Text>) -> Pairs {
  var pairs = Pairs {}
  pairs.add_same_files(known, present, seen, marks => marks.content is not :unknown)
  for origin, marks in known {
    if present.get(origin)?.has_bytes_of(marks) == true { pairs.add(origin, origin) }
  }

  pairs.add_alike(known, present, marks => marks.digests(), marks => marks.digests())

  // These come last, since a file that was only half written may have become a copy of another.
  pairs.add_same_files(known, present, seen, marks => marks.content is :unknown)
  pairs
}

fn Pairs.add_same_files(
  edit self,
  known: Files,
  present: Files,
  seen: Map<Text, Text>,
  is_sought: fn(Marks) -> Bool,
) {
  for origin, marks in known {
    if marks.identity.is_folder or not is_sought(marks) { continue }
    if seen.get(origin) is some(path) { @add(origin, path) }
  }

  // Hard links share an identity, so those that have stayed come first.
  for origin, marks in known {
    if marks.identity.is_folder or not is_sought(marks) { continue }
    if present.get(origin)?.identity == marks.identity { @add(origin, origin) }
  }

  @add_alike(
    known,
    present,
    marks => if is_sought(marks) { file_identities(marks) } else { [] },
    marks => file_identities(marks),
  )
}

fn file_identities(marks: Marks) -> List<Identity> {
  if marks.identity.is_folder { [] } else { [marks.identity] }
}

// The missing files that have something in common, and those with it that are unaccounted for.
data Group { origins: List<Text> = [], paths: List<Text> = [] }

// Pairs any two that alone share a key, or a key and a file name.
fn Pairs.add_alike<K: Key + Copy>(
  edit self,
  known: Files,
  present: Files,
  keys_then: fn(Marks) -> List<K>,
  keys_now: fn(Marks) -> List<K>,
) {
  var groups = Map<(K, Text?), Group>()
  for origin, marks in known {
    if @paths.has(origin) { continue }
    for key in keys_then(marks) {
      groups.get_or_insert((key, name_of(origin)), Group {}).origins.push(origin)
      groups.get_or_insert((key, none), Group {}).origins.push(origin)
    }
  }

  for path, marks in present {
    if @origins.has(path) { continue }
    for key in keys_now(marks) {
      groups.get_or_insert((key, name_of(path)), Group {}).paths.push(path)
      groups.get_or_insert((key, none), Group {}).paths.push(path)
    }
  }

  for _, group in groups {
    if group.origins is [origin] and group.paths is [path] { @add(origin, path) }
  }
}

// A file whose old name holds one that no rule found was saved, and hasn't moved.
fn Pairs.keep_saved(
  edit self,
  known: Files,
  present: Files,
  seen: Map<Text, Text>,
  old_name: fn(Str) -> Text,
) {
  var names = List<(Text, Text)>()
  for origin, marks in known {
    if marks.identity.is_folder or seen.has(origin) or @paths.get(origin) == origin { continue }
    name = old_name(origin)
    if present.get(name)?.identity.is_folder == false { names.push((origin, name)) }
  }

  saves = names.filter(((_, name)) => not @origins.has(name))
  for (origin, name) in saves { @redirect(origin, name) }

  // A save's backup is a new version of the one that it overwrote.
  for (origin, name) in names { @add(origin, name) }
}

fn Pairs.redirect(edit self, origin: Str, path: Str) {
  if @paths.swap_remove(origin) is some(backup) { @origins.swap_remove(backup) }
  @add(origin, path)
}
