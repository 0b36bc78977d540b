// Tells whether the writer has already renumbered a page. A *renumbering* is a group of moves that
// are joined by shared names, or a single move.
import graph
import ./moves { Move }

// Each renumbering is known by one of its names, its *leader*.
pub type Renumberings { leaders: Map<Text, Text> = Map() }

pub fn Renumberings.of(moves: [Move]) -> Renumberings {
  var numbers = Map<Text, Size>(), joined = graph.UnionFind()
  for move in moves {
    from = copy numbers.get_or_insert(move.from, numbers.size)
    to = copy numbers.get_or_insert(move.to, numbers.size)
    _ = joined.union(from, to)
  }

  names = numbers.keys()
  var leaders = Map<Text, Text>()
  for number, name in names { leaders[name] = names[joined.find(number)] }
  Renumberings { leaders }
}

// A name that no file moved from or to is its own leader.
fn Renumberings.leader_of(self, name: Str) -> Str { @leaders.get(name) else name }

// Returns the renumberings of just these names and moves, with any that the moves join as one.
pub fn Renumberings.joined_by(self, moves: [Move], names: [Text]) -> Renumberings {
  to_leaders = (names + moves.flat_map(move => [move.from, move.to])).map(name => {
    Move { from: name, to: @leader_of(name) }
  })

  Renumberings.of(to_leaders + moves)
}

// A page linked to the names `before`, and now links to those `after`. `targets` has the new name
// of each moved file, once for each link that the page had to it. Returns the names among `after`
// for which the page is already renumbered.
pub fn Renumberings.finished(self, targets: [Text], before: [Text], after: [Text]) -> Set<Text> {
  (wanted, found, earlier) = (tally(targets), tally(after), Set.of(before))
  var changed = Set<Text>(), linked = Set<Text>(), short = Set<Text>()
  for name in before + after {
    if earlier.has(name) != found.has(name) { changed.add(@leader_of(name)) }
  }

  for name, count in wanted {
    linked.add(@leader_of(name))
    if (found.get(name) else 0) < count { short.add(@leader_of(name)) }
  }

  Set.of(after.filter(name => {
    leader = @leader_of(name)
    changed.has(leader) and linked.has(leader) and not short.has(leader)
  }))
}

fn tally(names: [Text]) -> Map<Text, Int> {
  var counts = Map<Text, Int>()
  for name in names { counts.increment(name) }
  counts
}
