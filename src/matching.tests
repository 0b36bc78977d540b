import system

fn marks_of(inode: Int, byte: u8?, is_folder: Bool = false) -> Marks {
  content: Content = match byte {
    none => :nothing
    some('?') => :unknown
    some(other) => :bytes([other; 32])
  }

  Marks {
    identity: Identity { device: 1, inode, born: system.FileTime.from_seconds(0), is_folder },
    content,
  }
}

// Reads a list such as "d/:1 d/a:2x", which has a folder with inode 1, and a file with inode 2 that
// holds x. A ? stands for bytes that aren't known.
fn files_of(list: Str) -> Files {
  Map.of(list.words().list(), file => {
    (path, some(rest)) = file.cut(':') else panic("{file} has no inode")
    (copy path.trim_suffix("/"), marks_of(rest[0], rest.get(1), path.ends_with("/")))
  })
}

// Lists what has moved or left.
fn found(before: Str, after: Str) -> Text {
  paths = find(files_of(before), files_of(after))
  changed = files_of(before).keys().filter(origin => paths.get(origin) != origin)
  changed.map(origin => "{origin}>{paths.get(origin) else "gone"}").join(" ")
}

test "the same file is found first, then the same bytes at its name, and then elsewhere" {
  expect found("a:1x", "b:1y c:2x") == "a>b"
  expect found("a:1x", "a:2x b:3x") == ""
  expect found("a:1x b:2y", "b:3x c:4y") == "a>b b>c"
  expect found("a:1x", "b:2y") == "a>gone"
}

test "files that are alike are only paired by their names" {
  expect found("a:1x b:2x", "d/a:3x d/b:4x") == "a>d/a b>d/b"
  expect found("a:1x b:2x", "c:3x") == "a>gone b>gone"
  expect found("a:1x", "b:2x c:3x") == "a>gone"
  expect found("a:1x", "b:2x d/a:3x") == "a>d/a"
  expect found("a:1x", "d/a:2x e/a:3x") == "a>gone"
  expect found("a:1x b:2x", "d/a:3x c:4x") == "a>d/a b>gone"
  expect found("a:1x b:2x", "b:2x") == "a>gone"
}

test "an empty file is only found if it's the same file" {
  expect found("a:1 b:2", "d/a:3 c:2") == "a>gone b>c"
}

test "hard links are told apart by their names" {
  expect found("a:1x b:1x", "b:1x c:1x") == "a>c"
  expect found("a:1x b:1x", "d/b:1y d/a:1y") == "a>d/a b>d/b"
}

test "a new file at the old name is a save, and a known one isn't" {
  expect found("a:1x", "a-old:1x a:2{each("x", "y", "", "?")}") == ""
  expect found("a:1x a-old:2y", "a-old:1x a:3z") == ""
  expect found("a:1x b:2y", "a:3y b:4z") == ""
  expect found("a:1x b:2y", "a:3z b:1x c:2y") == "b>c"
  expect found("a:1x b:2y", "a:2y") == "a>gone b>a"
  expect found("a:1x", "a/:2 a/a:1x") == "a>a/a"
}

test "a file that was half written may turn out to be a copy" {
  expect found("a:1x b:2?", "b:2x") == "a>b b>gone"
  expect found("a:1x b:2?", "a:1x c:2x") == "b>c"
}

test "a folder is found if it's the same one, or where all its found files kept their places" {
  expect found("d/:1 d/a:2x", "e/:1 a:2x") == "d>e d/a>a"
  expect found("d/:1 d/e/:2 d/e/a:3x d/b:4y", "f/:5 f/e/:6 f/e/a:7x")
    == "d>f d/e>f/e d/e/a>f/e/a d/b>gone"
  expect found("d/:1 d/a:2x e/:3", "e/:3 e/a:4x") == "d>e d/a>e/a"
  expect found("d/:1 d/a:2x", "d/:3 e/:4 e/a:5x") == "d/a>e/a"
}

test "a folder has left if its files were scattered, renamed, lost or merged with others" {
  expect found("d/:1 d/a:2x d/b:3y", "e/:4 e/a:2x b:3y").starts_with("d>gone")
  expect found("d/:1 d/a:2x", each("e/:3 e/b:2x", "e/:3", "a:2x")).starts_with("d>gone")
  before = "d/:1 d/a:2x e/:3 e/b:4y"
  expect found(before, "e/:{each(3, 5)} e/a:2x e/b:4y") == "d>gone d/a>e/a"
  expect found(before, "f/:5 f/a:2x f/b:4y") == "d>gone d/a>f/a e>gone e/b>f/b"
  expect found(before, "e/:1 e/a:2x") == "d>e d/a>e/a e>gone e/b>gone"
}

test "a file's old name goes along with its folder" {
  expect found("d/:1 d/a:2x", "e/:1 e/a:3y {each("", "e/a-old:2x")}") == "d>e d/a>e/a"
  expect found("d/:1 d/a:2x e/:3 e/a:4y", "e/:1 e/a:5z f/:3 f/a:4y") == "d>e d/a>e/a e>f e/a>f/a"
}

test "files that are alike only go along with their folders if each then has a place of its own" {
  before = "1/a:1a 1/q:2q 2/b:3b 2/q:4q"
  expect found(before, "2/a:5a 2/q:4q 3/b:6b 3/q:7q") == "1/a>2/a 1/q>2/q 2/b>3/b 2/q>3/q"
  expect found(before, "2/a:5a 3/b:6b 3/q:7q") == "1/a>2/a 1/q>gone 2/b>3/b 2/q>gone"
  expect found(before, "3/a:5a 3/b:6b 3/q:7q") == "1/a>3/a 1/q>gone 2/b>3/b 2/q>gone"
  expect found(before, "1/b:6b 1/q:2q") == "1/a>gone 2/b>1/b 2/q>gone"
}

test "folders may be renumbered inside others that are" {
  before = "1/:1 1/q:2q 1/1/:3 1/1/a:4a 1/1/q:5q 2/:6 2/b:7b 2/q:8q"
  after = "2/:6 2/q:8q 2/2/:A 2/2/a:Ba 2/2/q:Cq 3/:D 3/b:Eb 3/q:Fq"
  expect found(before, after) == "1>2 1/q>2/q 1/1>2/2 1/1/a>2/2/a 1/1/q>2/2/q 2>3 2/b>3/b 2/q>3/q"
}

type Small = Int where 0 <= it < 6
type Bytes = u8 where it < 3  // 0 is an empty file.
type Drawn = List<(Small, Small, Bytes)>

// Each name and each inode is used once, and each file name is in two folders.
fn files_from(drawn: Drawn) -> Files {
  var files = Files(), inodes = Set<Int>()
  for (name, inode, byte) in drawn {
    if inodes.has(inode) { continue }
    inodes.add(inode)
    files["{name / 3}/{name % 3}"] = marks_of(inode, if byte == 0 { none } else { byte })
  }

  files
}

// README.md's three rules, one file at a time, for the files that aren't `carried`. Returns what
// they find, before any save undoes it.
fn find_slowly(known: Files, present: Files, carried: Map<Text, Text> = Map()) -> Map<Text, Text> {
  var paths = copy carried
  for origin, then in known {
    for path, now in present {
      is_free = not paths.has(origin) and not paths.values().has(path)
      if is_free and now.identity == then.identity { paths[origin] = path }
    }
  }

  for origin, then in known {
    is_free = not paths.has(origin) and not paths.values().has(origin)
    if is_free and present.get(origin)?.content == then.content { paths[origin] = origin }
  }

  missing = known.keys().filter(origin => not paths.has(origin))
  var unaccounted = present.keys().filter(path => not paths.values().has(path))

  // NOTES.md adds this, so that a save changes no links.
  unaccounted.retain(path => known.get(path)?.content != present[path].content)

  for origin in missing {
    content = known[origin].content
    var rivals = missing.filter(other => known[other].content == content)
    var alike = unaccounted.filter(path => present[path].content == content)
    if rivals.size > 1 or alike.size > 1 {
      rivals.retain(other => other[2] == origin[2])
      alike.retain(path => path[2] == origin[2])
    }

    if content is :bytes(_) and rivals.size == 1 and alike is [path] { paths[origin] = path }
  }

  paths
}

// `paths` is what the three rules find, and `rest` has the files with bytes of their own.
data Model { known: Files, present: Files, paths: Map<Text, Text>, rest: List<Text> }

fn Model.is_same_file(self, origin: Str) -> Bool {
  @paths.get(origin) is some(path) and @present[path].identity == @known[origin].identity
}

// Returns the file's place, and whether any of the rest of its folder was copied.
fn Model.place_of(self, origin: Str, saved: [Text]) -> (Text?, Bool) {
  var went = Set<Text>(), is_copy = false
  for other in @rest.filter(name => name[0] == origin[0]) {
    path = if saved.has(other) { other } else { @paths.get(other) else continue }
    went.add("{path.first_bytes(2)}{origin.last_bytes(1)}")
    if path != other and not @is_same_file(other) { is_copy = true }
  }

  content = @known[origin].content
  is_held = @is_same_file(origin) and not (is_copy and @present[origin].content == content)
  if went.keys() is [place] and @present.get(place)?.content == content and not is_held {
    return (place, is_copy)
  }

  (if @present.has(origin) { origin } else { none }, is_copy)
}

// The files with the same bytes that go where the rest of their folder went.
fn carry_slowly(known: Files, present: Files) -> Map<Text, Text> {
  rest = known.keys().filter(origin => {
    known[origin].content is :bytes(_)
      and known.count((_, other) => other.content == known[origin].content) == 1
  })

  var model = Model { known, present, paths: find_slowly(known, present), rest }
  movable = known.keys().filter(origin => {
    not rest.has(origin) and not (model.is_same_file(origin) and model.paths[origin] != origin)
  })

  taken = model.paths.values() + movable.filter_map(origin => model.place_of(origin, []).0)
  saved = rest.filter(origin => present.has(origin) and not taken.has(origin))
  for origin in saved { model.paths[origin] = origin }

  var carried = Map<Text, Text>()
  for origin in movable {
    alike = movable.filter(other => known[other].content == known[origin].content)
    var places = Set.of(alike.filter_map(other => model.place_of(other, saved).0))
    places.retain(place => model.paths.all((other, path) => path != place or alike.has(other)))
    has_copy = alike.any(other => model.place_of(other, saved).1 or not present.has(other))
    place = model.place_of(origin, saved).0 else continue
    if has_copy and places.size == alike.size and place != origin { carried[origin] = place }
  }

  carried
}

test "each file is found where a slow model of README.md's rules finds it" (
  before: Drawn,
  after: Drawn,
  new_inodes: Set<Small>,
) {
  known = files_from(before)
  var present = files_from(after)
  for path in present.keys() {
    if new_inodes.has(Small(present[path].identity.inode)) { present[path].identity.inode += 6 }
  }

  carried = carry_slowly(known, present)
  (expected, paths) = (find_slowly(known, present, carried), find(known, present))
  saved = known.keys().filter(origin => {
    present.has(origin) and not expected.values().has(origin) and not carried.has(origin)
  })

  for origin, _ in known {
    holds_backup = saved.any(other => expected.get(other) == origin) and not expected.has(origin)
    if saved.has(origin) or holds_backup {
      expect paths.get(origin) == origin
    } else {
      expect paths.get(origin) == expected.get(origin)
    }
  }
}
