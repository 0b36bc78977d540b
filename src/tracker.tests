const start = MonotonicTime.distant_past()

fn identity(inode: Int) -> Identity {
  Identity { device: 1, inode, born: system.FileTime.from_seconds(0) }
}

// A tracker, and the inodes that it sees on the disk. Only the tests that need those set them.
type Scene { tracker: Tracker, inodes: Map<Text, Int> = Map(), now: MonotonicTime = start }

fn Scene.new() -> Scene {
  files: List<(Text, Identity)> = [
    ("a.md", identity(1)),
    ("b.md", identity(2)),
    ("d", identity(3)),
    ("d/c.md", identity(4)),
  ]
  Scene { tracker: Tracker(Map.of_pairs(files), 1s) }
}

fn Scene.report(
  edit self,
  kind: unix.ChangeKind,
  name: Str,
  is_folder: Bool = false,
  was_listed: Bool = false,
) {
  change = unix.Change { id: 1, kind, is_folder, move_id: 7, name: name.bytes, was_listed }
  @tracker.note_batch([change], @now, path => @inodes.get(path).map(inode => identity(inode)))
}

fn Scene.rename(edit self, from: Str, to: Str, is_folder: Bool = false) {
  @report(:moved_away, from, is_folder)
  @report(:moved_here, to, is_folder)
}

fn Scene.wait(edit self, time: Duration) {
  @now += time
  @tracker.note_caught_up(@now)
}

fn Scene.place(self, origin: Str) -> Str { @tracker.places.of(origin) else "nowhere" }

test "a page is followed from rename to rename, and the wait runs from the last" {
  var scene = Scene()
  scene.rename("a.md", "d/a.md")
  scene.now += 500ms
  scene.rename("d", "e", is_folder: true)
  expect scene.place("a.md") == "e/a.md" and scene.place("d/c.md") == "e/c.md"
  expect scene.tracker.undecided_until() == start + 1500ms
}

test "a rename was a save if the old name comes back in time" {
  var scene = Scene()
  scene.rename("a.md", each("a.md~", "a-old.md", "d/a.md"))
  scene.wait(1s)
  made = each("a.md", "new")
  scene.report(:created, made)
  if made == "new" { scene.rename("new", "a.md") }
  expect scene.place("a.md") == "a.md" and scene.tracker.undecided_until() is none
}

test "a name doesn't come back with a file that's on no trail and that nothing shows to be new" {
  var scene = Scene()
  scene.rename("a.md", "z.md")
  scene.rename("d/t.md", "a.md")
  expect scene.place("a.md") == "z.md"
}

test "a name comes back with a file that wasn't seen to be made, once the disk shows that it's new" {
  var scene = Scene()
  scene.rename("a.md", each("a.md~", "a-old.md", "d/a.md"))
  is_shown_at_once = each(true, false)
  if is_shown_at_once { scene.inodes["a.md"] = 9 }
  if each("tmp1", "d/t.md", none) is some(temporary) { scene.report(:moved_away, temporary) }
  scene.report(:moved_here, "a.md")
  if not is_shown_at_once {
    scene.tracker.note_scan(Map.of_pairs([("a.md", identity(9))]))
  }

  expect scene.place("a.md") == "a.md"
}

test "a new page that takes the old name later is another page" {
  var scene = Scene()
  scene.rename("a.md", "z.md")
  scene.wait(1001ms)
  scene.report(:created, "a.md")
  expect scene.place("a.md") == "z.md"
}

test "a page isn't followed to a backup name" {
  var scene = Scene()
  scene.rename("a.md", "a.md~")
  expect scene.place("a.md") == "nowhere"
}

test "two pages may trade names" {
  var scene = Scene()
  for (from, to) in [("a.md", "t.md"), ("b.md", "a.md"), ("t.md", "b.md")] {
    scene.rename(from, to)
  }

  expect scene.place("a.md") == "b.md" and scene.place("b.md") == "a.md"
}

test "a page is recognized in a folder that was too new to be watched" {
  var scene = Scene()
  scene.inodes["x/a.md"] = 1
  scene.report(:created, "x/a.md", was_listed: true)
  scene.report(:moved_away, "a.md")
  expect scene.place("a.md") == "x/a.md"
}

test "a hard link isn't a move" {
  var scene = Scene()
  for path in ["a.md", "x/a.md"] { scene.inodes[path] = 1 }
  scene.report(:created, "x/a.md", was_listed: true)
  expect scene.place("a.md") == "a.md"
}

test "a saved page's new file may have the identity that another has given up" {
  var scene = Scene()
  scene.inodes["a.md"] = 9
  scene.inodes["b.md"] = 1
  for page in ["a.md", "b.md"] { scene.rename("unsaved", page) }
  expect scene.tracker.may_be("b.md", identity(1))
}

test "a name that came back while events were lost was a save" {
  var scene = Scene()
  scene.rename("a.md", "a-old.md")
  scene.inodes["a.md"] = 9
  scene.report(:events_lost, "")
  expect scene.place("a.md") == "a.md"
}

test "a repair's own swap disturbs nothing" {
  var scene = Scene()
  scene.rename(".relink-1", "a.md")
  scene.rename("a.md", ".relink-1")
  expect scene.place("a.md") == "a.md"
  expect scene.tracker.disturbances() == 0 and scene.tracker.undecided_until() is none
}

test "a rename disturbs from its first half on, unless its file is unlinked" {
  is_unlinked = each(false, true)
  files = Map.of_pairs<Text, Identity>([("a.png", identity(1))])
  unlinked = if is_unlinked { Set.of(files.keys()) } else { Set() }
  var scene = Scene { tracker: Tracker(files, 1s, unlinked: unlinked) }
  for (kind, name) in [(unix.ChangeKind.moved_away, "a.png"), (:moved_here, "b.png")] {
    scene.report(kind, name)
    expect scene.tracker.disturbances() == if is_unlinked { 0 } else { 1 }
  }
}

test "a repair's swap doesn't bring back a page that has moved since" {
  var scene = Scene()
  scene.inodes["x/a.md"] = 1
  scene.report(:created, "x/a.md", was_listed: true)
  scene.rename(".relink-1", "a.md")
  scene.rename("a.md", ".relink-1")
  expect scene.place("a.md") == "x/a.md"
}

test "renames that are reported after a listing has shown their outcome aren't saves" {
  var scene = Scene()
  scene.inodes["x/a.md"] = 1
  scene.inodes["a.md"] = 2
  scene.report(:created, "x/a.md", was_listed: true)
  for (from, to) in [("b.md", "t.md"), ("a.md", "b.md"), ("t.md", "a.md")] {
    scene.rename(from, to)
  }

  scene.report(:moved_away, "b.md")
  expect scene.place("a.md") == "x/a.md" and scene.place("b.md") == "a.md"
}

test "renames that are reported after a listing aren't saves if the page has just been repaired" {
  var scene = Scene()
  scene.report(:created, ".relink-1")
  scene.rename(".relink-1", "a.md")
  scene.rename("a.md", ".relink-1")
  scene.inodes["x/a.md"] = 1
  scene.report(:created, "x/a.md", was_listed: true)
  scene.rename("b.md", "c.md")
  scene.rename("a.md", "b.md")
  expect scene.place("a.md") == "x/a.md" and scene.place("b.md") == "c.md"
}

test "a swap is told from a rename over another page and back" {
  var scene = Scene()
  is_swap = each(false, true)
  scene.inodes["a.md"] = if is_swap { 2 } else { 1 }
  if is_swap { scene.inodes["b.md"] = 1 }
  scene.rename("a.md", "b.md")
  scene.rename("b.md", "a.md")
  expect scene.place("a.md") == if is_swap { "b.md" } else { "a.md" }
  expect scene.place("b.md") == if is_swap { "a.md" } else { "nowhere" }
}
