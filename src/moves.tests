import unix
import ./helpers { tracker_of, tree_of }

fn moved(before: Str, after: Str, renames: [(Str, Str)] = []) -> Text {
  moves = decide(tracker_of(before, renames), tree_of(after))
  moves.list().map(move => "{move.from}>{move.to}").join(" ")
}

test "a page that was saved after it moved is found by its trail" {
  expect moved("a.md:1", "b.md:9", [("a.md", "b.md")]) == "a.md>b.md"
  expect moved("a.md:1", "b.md:9") == ""
}

test "a move that wasn't reported is found by identity" {
  expect moved("a.md:1 b.md:2", "a.md:2 b.md:1") == "a.md>b.md b.md>a.md"
  expect moved("a.md:1", "c.md:1", [("a.md", "b.md")]) == "a.md>c.md"
}

test "a save that wasn't reported is no move, even if its backup is a page" {
  expect moved("a.md:1", "a.md:9 a-old.md:1") == ""
}

test "a page that's moved over another takes its place" {
  moves = decide(tracker_of("a.md:1 b.md:2", [("a.md", "b.md")]), tree_of("b.md:1"))
  expect moves.origin_of("b.md") == "a.md"
  expect moves.new_path("a.md") == "b.md" and moves.new_path("b.md") == "b.md"
}

test "a folder's move is listed once, and takes along what isn't tracked" {
  (before, after) = ("d/:1 d/a.md:2", "e/:1 e/a.md:2")
  expect moved(before, after) == "d>e"
  moves = decide(tracker_of(before), tree_of(after))
  expect moves.new_path("d/.pictures/a.png") == "e/.pictures/a.png"
  expect moves.new_path("dd/a.md") == "dd/a.md" and moves.new_path("../d") == "../d"
}

test "a page that was saved unseen is known by its name in a folder that moved" {
  moves = decide(tracker_of("d/:1 d/a.md:2"), tree_of("new/:8 new/d/:1 new/d/a.md:9"))
  expect moves.origin_of("new/d/a.md") == "d/a.md"
}

test "a folder's name comes back only with its files" {
  expect moved("d/:1 d/a.md:2", "e/:1 e/a.md:2 d/:8") == "d>e"
  expect moved("d/:1 d/a.md:2", "e/:1 e/a.md:2 d/:8 d/a.md:9") == ""
}

test "pages that were saved or repaired, and then swapped while events were lost, are told apart" {
  var trails = tracker_of("a.md:1 b.md:2")
  (saved, now) = (tree_of("a.md:8 b.md:9"), MonotonicTime.distant_past())
  is_repair = each(false, true)
  for path, entry in saved.entries {
    if is_repair { trails.note_repair(path, entry.identity) }
    trails.note_batch(
      [unix.Change { id: 1, kind: :created, name: path.bytes }],
      now,
      _ => entry.identity,
    )
  }

  trails.note_batch([unix.Change { id: -1, kind: :events_lost }], now, _ => none)
  moves = decide(trails, tree_of("a.md:9 b.md:8"))
  expect moves.new_path("a.md") == "b.md" and moves.new_path("b.md") == "a.md"
}

type Folder = Int where 0 <= it < 3
type Number = Int where 0 <= it < 4

// Folder n holds the page n.md, and so does the folder that's inside it. Each folder is given a
// number, and each page a folder.
test "when folders only take each other's names, each is followed, wherever the pages end up" (
  numbers: [Number; 3],
  holders: [Folder; 3],
  inner_holders: [Folder; 3],
) {
  if Set.of(numbers).size < 3 { return }
  var before = "", after = ""
  for n in 0..3 {
    before.add("{n}/:1{n} {n}/in/:2{n} {n}/{n}.md:3{n} {n}/in/{n}.md:4{n} ")
    after.add("{numbers[n]}/:1{n} {numbers[n]}/in/:2{n} ")
    after.add("{numbers[holders[n]]}/{n}.md:3{n} {numbers[inner_holders[n]]}/in/{n}.md:4{n} ")
  }

  moves = decide(tracker_of(before), tree_of(after))
  for n in 0..3 {
    expect moves.new_path("{n}") == "{numbers[n]}" and moves.origin_of("{numbers[n]}") == "{n}"
    expect moves.new_path("{n}/in") == "{numbers[n]}/in"
  }

  expect moves.list().all(move => move.from != move.to)
}

type File = Int where 0 <= it < 5
type Delay = Int where 0 <= it < 4

// A file goes to a free name. Either half of the report may be lost, and a listing may show the
// file instead. The tracker looks at the disk when `delay` more renames have been made.
data Rename { file: File, name: Number, is_left_seen: Bool, arrival: Arrival, delay: Delay }
type Arrival = seen | listed | lost
type Renames = List<Rename> where it.size <= 10

fn tree_with(paths: [Text]) -> Tree {
  tree_of(List.filled_by(paths.size, file => "{paths[file]}:{file}").join(" "))
}

test "if files are only renamed, each is found, whichever reports are lost or late" (
  drawn: Renames,
) {
  first: List<Text> = ["0.md", "1.md", "0.png", "1.png", "2.png"]
  var states: List<List<Text>> = [first], renames = List<Rename>()
  for rename in drawn {
    var paths = copy states[renames.size]
    to = "{rename.name}{if rename.file < 2 { ".md" } else { ".png" }}"
    if paths.has(to) { continue }
    paths[rename.file] = to
    states.push(paths)
    renames.push(rename)
  }

  var trails = Tracker(tree_with(first).identities(), 1s, unlinked: Set.of(first[4..]))
  for at, rename in renames {
    (from, to) = (states[at][rename.file].bytes, states[at + 1][rename.file].bytes)
    var changes = List<unix.Change>()
    if rename.is_left_seen {
      changes.push(unix.Change { id: 1, kind: :moved_away, move_id: at, name: from })
    }

    match rename.arrival {
      :seen => changes.push(unix.Change { id: 1, kind: :moved_here, move_id: at, name: to })
      :listed => changes.push(unix.Change { id: 1, kind: :created, name: to, was_listed: true })
      :lost => {}
    }

    disk = tree_with(states[min(at + 1 + rename.delay, renames.size)])
    trails.note_batch(
      changes,
      MonotonicTime.distant_past(),
      path => disk.entries.get(path)?.identity,
    )
  }

  last = states[renames.size]
  now = tree_with(last)
  trails.note_scan(now.identities())
  moves = decide(trails, now)
  for file in 0..4 { expect moves.path_of(first[file]) == last[file] }
}
