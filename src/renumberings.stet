// Tells whether the writer has already renumbered a page. A *renumbering* is a group of moves that
// are joined by shared names, or a single move.
import graph
import ./moves { Move }

// Each renumbering is known by one of its names, its *leader*.
pub type Renumberings { leaders: Map<Text, Text> = Map() }

pub fn Renumberings.of(moves: [Move]) -> Renumberings {
  var numbers = Map<Text, Size>(), joined = graph.UnionFind()
  for move in moves {
    from = copy numbers.get_or_insert(move.from, numbers.size)
    to = copy numbers.get_or_insert(move.to, numbers.size)
    _ = joined.union(from, to)
  }

  names = numbers.keys()
  var leaders = Map<Text, Text>()
  for number, name in names { leaders[name] = names[joined.find(number)] }
  Renumberings { leaders }
}

// A name that no file moved from or to is its own leader.
fn Renumberings.leader_of(self, name: Str) -> Str { @leaders.get(name) else name }

// Returns the renumberings of just these names and moves, with any that the moves join as one.
pub fn Renumberings.joined_by(self, moves: [Move], names: [Text]) -> Renumberings {
  to_leaders = (names + moves.flat_map(move => [move.from, move.to])).map(name => {
    Move { from: name, to: @leader_of(name) }
  })

  Renumberings.of(to_leaders + moves)
}

spec fn count_of(name: Text, names: [Text]) -> Int { names.count(other => other == name) }

// A page linked to the names `before`, and now links to those `after`. `targets` has the new name
// of each moved file, once for each link that the page had to it. Returns the names among `after`
// for which the page is already renumbered.
pub fn Renumberings.finished(self, targets: [Text], before: [Text], after: [Text]) -> Set<Text> {
  claim every name in after {
    result.has(name)
      == (@has_changed(@leader_of(name), before, after)
        and @has_every_link(@leader_of(name), targets, after))
  }

  // A page isn't left alone if it has no link to one of the files that it linked to.
  claim every target in targets {
    after.has(target) or every name in result { @leader_of(name) != @leader_of(target) }
  }

  (changed, complete) = (@changed(before, after), @complete(targets, after))
  Set.of(after.filter(name => changed.has(@leader_of(name)) and complete.has(@leader_of(name))))
}

// Among this renumbering's names, the set that's linked to has changed.
spec fn Renumberings.has_changed(self, leader: Text, before: [Text], after: [Text]) -> Bool {
  (any other in before { @leader_of(other) == leader and not after.has(other) })
    or (any other in after { @leader_of(other) == leader and not before.has(other) })
}

// The page linked to some of that renumbering's files, and has as many links to each as it had.
spec fn Renumberings.has_every_link(self, leader: Text, targets: [Text], after: [Text]) -> Bool {
  (any target in targets { @leader_of(target) == leader }) and every target in targets {
    if @leader_of(target) == leader { count_of(target, after) >= count_of(target, targets) }
  }
}

fn Renumberings.changed(self, before: [Text], after: [Text]) -> Set<Text> {
  claim every leader: Text { result.has(leader) == @has_changed(leader, before, after) }

  (earlier, current) = (Set.of(before), Set.of(after))
  (dropped, added) =
    (before.filter(name => not current.has(name)), after.filter(name => not earlier.has(name)))
  prove every name in dropped { before.has(name) and not after.has(name) }
  prove every name in added { after.has(name) and not before.has(name) }
  @leaders_of(dropped).union(@leaders_of(added))
}

fn Renumberings.complete(self, targets: [Text], after: [Text]) -> Set<Text> {
  claim every leader: Text {
    result.has(leader) == @has_every_link(leader, targets, after)
  }

  (wanted, found) = (tally(targets), tally(after))
  short = targets.filter(name => (found.get(name) else 0) < wanted[name])
  prove every name in short {
    targets.has(name) and count_of(name, after) < count_of(name, targets)
  }

  @leaders_of(targets).difference(@leaders_of(short))
}

fn Renumberings.leaders_of(self, names: [Text]) -> Set<Text> {
  claim every leader: Text {
    result.has(leader) == any name in names { @leader_of(name) == leader }
  }

  Set.of(names.map(name => copy @leader_of(name)))
}

fn tally(names: [Text]) -> Map<Text, Int> {
  claim every name: Text {
    result.get(name) == if names.has(name) { some(count_of(name, names)) } else { none }
  }

  var counts = Map<Text, Int>()
  for name in names { counts.increment(name) }
  counts
}
