// A page's links, and what each is meant to reach as files move.
import bytes as binary
import ./markdown/links as markdown
import ./moves { Move, Moves }
import ./routes { Route, Top }
import ./splice { Edit }
import ./tree { Tree }
import ./urls

part pages/reading, pages/short_links, pages/edits, pages/repairs

// A relative link, whose `path` is written at the offset `start`.
pub data Link {
  line: Int,
  start: Size,
  lead: List<u8>,  // what comes before it on its line, which usually ends with its label
  path: List<u8>,
  section: List<u8>,  // the rest of the destination, from any ? or #
  route: Route,
  reaches: Text,              // where it leads, as it's written
  target: Text,               // where it should lead
  is_short: Bool = false,     // It was written without its target's .md (see short_links.stet).
  stays_short: Bool = false,  // So would its repair be.
}

// `replaced` has the targets of the links that have gone from the page, by label and path, if they
// were stale. An editor that had the page open during a repair will write them back.
// `moved_targets` has a move for each link whose file has moved since the page was last right.
pub type Page {
  pub readonly path: Text,
  pub readonly links: List<Link> = [],
  origin: Text = "",  // its path before the latest moves
  replaced: Map<(List<u8>, List<u8>), Text> = Map(),
  displaced: Set<List<u8>> = Set(),  // the paths whose targets those moves displaced
  moved_targets: List<Move> = [],
  replaced_short: Set<(List<u8>, List<u8>)> = Set(),  // those in `replaced` that were short
}

// `follow` sets the fields that are skipped.
pub Page is binary.Bytes {
  is_saved = true
  skip origin
  skip displaced
}

pub fn Link.is_stale(self) -> Bool { @reaches != @target }
pub fn Link.destination(self) -> List<u8> { @path + @section }

// The label runs from the link's own [, or the < of its tag, so it leaves out the text before that.
fn Link.label_and_path(self) -> (List<u8>, List<u8>) {
  opening = @lead.strip_suffix("<") else @lead
  label_start = opening.find_last_where(byte => byte is '[' | '<') else 0
  (opening[label_start..], @path)
}

pub fn Page.new(path: Str) -> Page { Page { path, origin: path } }
pub fn Page.is_stale(self) -> Bool { @links.any(link => link.is_stale()) }
pub fn Page.is_displaced(self, link: Link) -> Bool { @displaced.has(link.path) }

// Takes in the moves of the page, which is now at `path`, and of its links' targets.
pub fn Page.follow(edit self, path: Str, moves: Moves, top: Top) {
  claim @path == path and @links.size == (old @links).size
  claim every i, link in old @links { @links[i].target == moves.new_path(link.target) }
  claim if path == old @path {
    every i, link in old @links { @links[i].reaches == link.reaches }
  }

  if not @is_stale() { @moved_targets = [] }
  @origin = replace(edit @path, path)
  if @path != @origin {
    for edit link in @links { link.reaches = link.meaning_at(path, top) }
  }

  @moved_targets = moved_targets_after(moves, @moved_targets, @links)
  @displaced = Set()
  for edit link in @links {
    if moves.is_displaced(link.target) { @displaced.add(link.path) }
    link.target = moves.new_path(link.target)
  }

  for target in @replaced.entry_list() { @replaced[target.key] = moves.new_path(target.value) }
}

// Adds the latest moves to the `earlier` ones, whose repair has had to wait.
fn moved_targets_after(moves: Moves, earlier: [Move], links: [Link]) -> List<Move> {
  counted = Set.of(earlier.map(move => move.to))
  var all =
    earlier.filter_map(move => Move { from: move.from, to: try moves.own_new_path(move.to) })
  for link in links {
    to = moves.own_new_path(link.target) else continue
    if to == link.target or counted.has(link.target) { continue }

    // If the page has moved too, the file's old name goes along with it, unless that's taken.
    is_taken = moves.path_of(link.reaches) == link.reaches
    all.push(Move { from: if is_taken { link.target } else { link.reaches }, to })
  }

  all
}

// A link that works as it's written isn't rewritten to lead nowhere. Its target may have moved
// along unseen, as a hidden file does. `exists` returns none if it can't tell, and `gaps` has the
// places of the files that have just left the tree.
pub fn Page.keep_working_links(edit self, gaps: Set<Text>, now: Tree, exists: fn(Str) -> Bool?) {
  for edit link in @links {
    if link.is_stale() and exists(link.target) == false and exists(link.reaches) == true {
      if gaps.has(link.target) { @displaced.add(link.path) }
      link.aim_at(link.reaches, now)
    }
  }
}

// Makes these the page's links.
pub fn Page.adopt(edit self, take links: List<Link>) {
  for link in @links {
    if not link.is_stale() { continue }
    key = link.label_and_path()
    @replaced[key] = link.target
    if link.is_short { @replaced_short.add(key) } else { @replaced_short.swap_remove(key) }
  }

  @links = links
}
