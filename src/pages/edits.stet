// Matches an edited page's links with those that it had, so that each keeps its target.
//
// After a renumbering, a link that the writer has repaired may look just as another did. Two tests
// keep it from being repaired twice:
// - `already_renumbered` is README.md's rule, and comes first. It judges a whole renumbering of the
//   tree, allows for added links, and also keeps those links from being listed.
// - `repaired_chains` is a guess, for when the links can't be matched in order. It goes by the
//   page's own links alone, so it can tell a part of a renumbering that's done from one that isn't.
part of pages

spec fn is_target(path: Text, links: [Link]) -> Bool {
  any link in links { link.target == path }
}

// Takes in the page's current bytes. A link that was already there keeps its target, unless the
// writer has renumbered the page. `exists` returns none if it can't tell.
pub fn Page.reread(edit self, bytes: [u8], moves: Moves, now: Tree, exists: fn(Str) -> Bool?) {
  claim are_written_in(@links, bytes) and @path == old @path

  // An edit can't send a link anywhere that the scan left out, unless one was for there already.
  claim every link in @links {
    link.target == link.reaches or now.has(link.target) or is_target(link.target, old @links)
  }

  // If the writer has touched no link, each still follows its file, and none is let off the list.
  claim if are_untouched(old @links, @links) {
    (every i, link in old @links { @links[i].target == link.target })
      and identical(@displaced, old @displaced)
  }

  // A link for which the page is already renumbered is neither changed nor listed.
  claim every Page.already_renumbered returned finished {
    every link in @links {
      if finished.has(link.reaches) { not link.is_stale() and not @is_displaced(link) }
    }
  }

  var links = parse(now.top, @path, bytes)
  is_untouched = are_untouched(@links, links)
  @review_edit(edit links, is_untouched, moves, now)
  prove is_untouched == are_untouched(@links, links)
  earlier = Earlier.of(@links, links)
  is_in_step = is_untouched or are_in_step(@links, links)
  finished = if is_untouched { Set<Text>() } else { @already_renumbered(links, moves, exists) }
  for at, edit link in links {
    invariant every done in links[..at] {
      done.target == done.reaches or now.has(done.target) or is_target(done.target, @links)
    }

    invariant every done in links[..at] {
      if finished.has(done.reaches) {
        done.target == done.reaches and not @displaced.has(done.path)
      }
    }

    target = if finished.has(link.reaches) {
      @displaced.swap_remove(link.path)
      link.reaches
    } else if is_in_step {
      @links[at].target
    } else {
      earlier.target_of(link) else @new_target(link, moves, now)
    }

    link.aim_at(target, now)
  }

  prove is_untouched == are_untouched(@links, links)
  prove if is_untouched {
    every i, link in @links { links[i].target == link.target }
  }

  @adopt(links)
}

// Returns the working names that the `current` links reach, and for which the page is already
// renumbered. Its earlier links are read from where it is now, so its own move isn't a change.
fn Page.already_renumbered(
  self,
  current: [Link],
  moves: Moves,
  exists: fn(Str) -> Bool?,
) -> Set<Text> {
  moved = @moved_targets.filter(move => exists(move.to) == true)
  if moved.is_empty() { return Set() }
  (before, after) = (@links.map(link => link.reaches), current.map(link => link.reaches))
  moves.renumberings.joined_by(moved, before + after)
    .finished(moved.map(move => move.to), before, after)
    .filter(name => exists(name) == true)
}

// True if the page has just the same links in the same order, whatever the text around them is.
fn are_untouched(before: [Link], after: [Link]) -> Bool {
  before.size == after.size
    and every i in 0..before.size { after[i].label_and_path() == before[i].label_and_path() }
}

// True if the page has the same links in the same order, though some may have been repaired.
fn are_in_step(before: [Link], after: [Link]) -> Bool {
  before.size == after.size and every i in 0..before.size {
    after[i].lead == before[i].lead
      and (after[i].path == before[i].path or after[i].reaches == before[i].target)
  }
}

// A *chain* is a series of the page's stale links, each of which has the path that the one before
// it should have. Repairing one shows only in the whole: no link leads to its first old name, and
// each new name has just its share of links. Returns the targets in the chains that the writer
// repaired.
fn repaired_chains(before: [Link], after: [Link]) -> Set<Text> {
  var wanted = Map<Text, Int>(), found = Map<Text, Int>(), repaired = Set<Text>()
  var next = Map.of(before.filter(link => link.is_stale()), link => (link.reaches, link.target))
  for link in before { wanted.increment(link.target) }
  for link in after { found.increment(link.reaches) }

  for first in next.keys() {
    if found.has(first) { continue }
    var chain: List<Text> = [first]
    while next.swap_remove(chain[chain.size - 1]) is some(target) { chain.push(target) }
    if chain[1..].all(name => found.get(name) == wanted.get(name)) { repaired.extend(chain[1..]) }
  }

  repaired
}

// A page's links before it was edited.
type Earlier {
  in_repaired_chains: Set<Text>,
  by_lead_and_path: Map<(List<u8>, List<u8>), Text>,
  leads_and_targets: Set<(List<u8>, Text)>,
  by_path: Map<List<u8>, Text>,  // only those that may have been reworded
}

fn Earlier.of(links: [Link], current: [Link]) -> Earlier {
  claim every _, target in result.by_lead_and_path { is_target(target, links) }
  claim every _, target in result.by_path { is_target(target, links) }

  var intact = Map<(List<u8>, List<u8>), Int>(), by_path = Map<List<u8>, Text>()
  for link in current { intact.increment((link.lead, link.path)) }
  for link in links {
    edit count = intact.get_or_insert((link.lead, link.path), 0)
    if count > 0 { count -= 1 } else { by_path[link.path] = link.target }
  }

  Earlier {
    in_repaired_chains: repaired_chains(links, current),
    by_lead_and_path: Map.of(links, link => ((link.lead, link.path), link.target)),
    leads_and_targets: Set.of(links.map(link => (link.lead, link.target))),
    by_path,
  }
}

fn Earlier.target_of(self, link: Link) -> Text? {
  if @in_repaired_chains.has(link.reaches) { return link.reaches }
  if @by_lead_and_path.get((link.lead, link.path)) is some(target) { return target }

  // The writer or their editor has already repaired it. After chapters are renumbered, its new path
  // may be another link's old one, and it mustn't be repaired twice.
  if @leads_and_targets.has((link.lead, link.reaches)) { return link.reaches }
  try @by_path.get(link.path)
}

// A new link means what it says, unless it leads nowhere and was written before a move.
fn Page.new_target(self, link: Link, moves: Moves, now: Tree) -> Text {
  claim result == link.reaches or now.has(result)

  if now.has(link.reaches) { return link.reaches }
  before =
    @replaced.get(link.label_and_path()) else moves.new_path(link.meaning_at(@origin, now.top))
  if now.has(before) { before } else { link.reaches }
}
