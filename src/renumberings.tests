type Name = Int where 0 <= it < 8
type Pairs = List<(Name, Name)> where it.size <= 6

fn moves_of(pairs: Pairs) -> List<Move> {
  pairs.map(((from, to)) => Move { from: "{from}", to: "{to}" })
}

test "two names are in one renumbering just if a chain of moves joins them" (
  in_tree: Pairs,
  in_page: Pairs,
  first: Name,
  second: Name,
) {
  var reached = Set.of([first])
  for _ in 0..8 {
    for (from, to) in in_tree + in_page {
      if reached.has(from) or reached.has(to) { reached.extend([from, to]) }
    }
  }

  names: List<Text> = ["{first}", "{second}"]
  joined = Renumberings.of(moves_of(in_tree)).joined_by(moves_of(in_page), names)
  expect (joined.leader_of(names[0]) == joined.leader_of(names[1])) == reached.has(second)
}
