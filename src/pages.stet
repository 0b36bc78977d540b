// A page's links, what each is meant to reach, and the repair that makes it do so.
import bytes as binary
import ./markdown/links as markdown
import ./moves { Move, Moves }
import ./routes { Route, Top }
import ./splice { Edit }
import ./tree { Tree }
import ./urls

// How much of the text before a link is kept to know it by.
const max_lead_size = 80

// A relative link, whose `path` is written at the offset `start`.
pub data Link {
  line: Int,
  start: Size,
  lead: List<u8>,  // what comes before it on its line, which usually ends with its label
  path: List<u8>,
  section: List<u8>,  // the rest of the destination, from any ? or #
  route: Route,
  reaches: Text,              // where it leads, as it's written
  target: Text,               // where it should lead
  is_short: Bool = false,     // It was written without its target's .md.
  stays_short: Bool = false,  // So would its repair be.
}

// `replaced` has the targets of the links that have gone from the page, by label and path, if they
// were stale. An editor that had the page open during a repair will write them back.
// `moved_targets` has a move for each link whose file has moved since the page was last right.
pub type Page {
  pub readonly path: Text,
  pub readonly links: List<Link> = [],
  origin: Text = "",  // its path before the latest moves
  replaced: Map<(List<u8>, List<u8>), Text> = Map(),
  displaced: Set<List<u8>> = Set(),  // the paths whose targets those moves displaced
  moved_targets: List<Move> = [],
  replaced_short: Set<(List<u8>, List<u8>)> = Set(),  // those in `replaced` that were short
}

// `follow` sets the fields that are skipped.
pub Page is binary.Bytes {
  is_saved = true
  skip origin
  skip displaced
}

// A page's new bytes, and the links that they have.
pub data Repair { bytes: List<u8>, links: List<Link> }

// The new paths would change how the text around them is read, so the page is left alone.
pub data Unrepairable {}

pub fn Link.is_stale(self) -> Bool { @reaches != @target }
pub fn Link.destination(self) -> List<u8> { @path + @section }

// Where it would lead from the page at `page`, if it's read as it was meant.
fn Link.meaning_at(self, page: Str, top: Top) -> Text {
  named = top.resolve(page, @route)
  if @is_short { "{named}.md" } else { named }
}

fn Link.has_ending_added(self) -> Bool {
  routes.name_of(@reaches).strip_suffix(".md") is some(name) and @route.names.last() == name
}

// The path that it names, with nothing added.
fn Link.named(self) -> Str {
  if @has_ending_added() { @reaches.trim_suffix(".md") } else { @reaches }
}

// Works out whether it `reaches` the path that it names, or that with .md. A short link goes on
// pointing at its page's place while that's empty. One that has its .md never gets a second.
fn Link.read_in(edit self, now: Tree) {
  spec path = (old @named())

  // A file or a folder with the exact name comes first, and no other ending is tried.
  claim @reaches == path or @reaches == "{path}.md"
  claim if now.has(path) or not urls.ends_in_name(@path) { @reaches == path }
  claim if not @is_short and not now.is_short(path) { @reaches == path }
  claim if now.is_short(path)
      and urls.ends_in_name(@path)
      and (@is_short or not path.ends_with(".md")) {
    @reaches == "{path}.md"
  }

  named = copy @named()
  adds_ending = if @is_short {
    now.can_shorten("{named}.md")
  } else {
    not named.ends_with(".md") and now.is_short(named)
  }

  @reaches = if adds_ending and urls.ends_in_name(@path) { "{named}.md" } else { named }
}

// A short link stays short, unless it would then reach something else.
fn Link.aim_at(edit self, take target: Text, now: Tree) {
  claim self
    == Link { ..old self, target: old target, is_short: @is_short, stays_short: @stays_short }

  // A repair only leaves the .md off if the link was short, and nothing has the shorter name.
  claim if @is_stale() and @stays_short { old @is_short }
  claim if @stays_short {
    @target.strip_suffix(".md") is some(path) and not now.has(path)
  }

  claim if @is_stale() and old @is_short and @target.strip_suffix(".md") is some(path) {
    if now.is_file(@target) and not now.is_taken(path) { @stays_short }
  }

  @target = target
  if not @is_stale() { @is_short = @has_ending_added() }
  @stays_short = @is_short and now.can_shorten(@target)
}

// True if its target is missing, and it reads as a short link, or will once it's repaired. A repair
// keeps a final slash, but not final dots.
fn Link.turns_short(self, now: Tree) -> Bool {
  if not now.is_short(@target) { return false }
  urls.ends_in_name(@path)
    or (@is_stale() and not now.is_taken(@reaches) and not @path.ends_with("/"))
}

// The route that its repair has, in a page that's in `folder`.
fn Link.new_route(self, folder: [Text]) -> Route {
  routes.between(
    folder,
    Route.parse(if @stays_short { @target.trim_suffix(".md") } else { @target }),
  )
}

// The label runs from the link's own [, or the < of its tag, so it leaves out the text before that.
fn Link.label_and_path(self) -> (List<u8>, List<u8>) {
  opening = @lead.strip_suffix("<") else @lead
  label_start = opening.find_last_where(byte => byte is '[' | '<') else 0
  (opening[label_start..], @path)
}

pub fn Page.new(path: Str) -> Page { Page { path, origin: path } }
pub fn Page.is_stale(self) -> Bool { @links.any(link => link.is_stale()) }
pub fn Page.is_displaced(self, link: Link) -> Bool { @displaced.has(link.path) }

spec fn end_of(link: Link) -> Int { link.start + link.path.size + link.section.size }

// The page has the link's path at its `start`, and then its section, and they end on its `line`.
pub spec fn is_written_in(link: Link, bytes: [u8]) -> Bool {
  path_end = link.start + link.path.size
  end = end_of(link)
  end <= bytes.size
    and bytes[link.start..path_end] == link.path
    and bytes[path_end..end] == link.section
    and link.line == 1 + bytes[..end].count(byte => byte == '\n')
}

// Each is written there, after the one before it.
pub spec fn are_written_in(links: [Link], bytes: [u8]) -> Bool {
  (every link in links { is_written_in(link, bytes) })
    and every i in 1..links.size { end_of(links[i - 1]) <= links[i].start }
}

fn parse(top: Top, page: Str, bytes: [u8]) -> List<Link> {
  claim are_written_in(result, bytes)
  claim every link in result {
    any found in markdown.find(bytes) {
      found.span.start == link.start and found.span.end == end_of(link)
    }
  }

  var links = List<Link>(), line = 1, previous_end: Size = 0
  for found in markdown.find(bytes) {
    invariant previous_end <= bytes.size
      and line == 1 + bytes[..previous_end].count(byte => byte == '\n')
    invariant are_written_in(links, bytes)  // the first claim, for the links so far
    invariant every link in links { end_of(link) <= previous_end }

    (start, end) = (found.span.start, found.span.end)
    before = bytes[previous_end..start]
    line += bytes[previous_end..end].count(byte => byte == '\n')
    previous_end = end

    url = urls.parse(bytes[start..end], found.syntax) else continue
    target = top.resolve(page, url.route)
    links.push(Link {
      line,
      start,
      lead: before[(before.find_last('\n') else -1) + 1..].last_items(max_lead_size),
      path: bytes[start..start + url.size],
      section: bytes[start + url.size..end],
      route: url.route,
      reaches: target,
      target,
    })
  }

  links
}

// Takes in the moves of the page, which is now at `path`, and of its links' targets.
pub fn Page.follow(edit self, path: Str, moves: Moves, top: Top) {
  claim @path == path and @links.size == (old @links).size
  claim every i, link in old @links { @links[i].target == moves.new_path(link.target) }
  claim if path == old @path {
    every i, link in old @links { @links[i].reaches == link.reaches }
  }

  if not @is_stale() { @moved_targets = [] }
  @origin = replace(edit @path, path)
  if @path != @origin {
    for edit link in @links { link.reaches = link.meaning_at(path, top) }
  }

  @moved_targets = moved_targets_after(moves, @moved_targets, @links)
  @displaced = Set()
  for edit link in @links {
    if moves.is_displaced(link.target) { @displaced.add(link.path) }
    link.target = moves.new_path(link.target)
  }

  for target in @replaced.entry_list() { @replaced[target.key] = moves.new_path(target.value) }
}

// Call this after `follow`, since what a path reaches depends on which names are taken `now`.
// `gaps` has the places of the files that have just left the tree.
pub fn Page.review(edit self, now: Tree, gaps: Set<Text> = Set()) {
  claim @links.size == (old @links).size

  // A link keeps a target that's in the tree, whatever has taken its path.
  claim every i, link in old @links {
    if now.has(link.target) { @links[i].target == link.target }
  }

  // No link is left for a missing file if it's a short link to a page, so it isn't listed as
  // broken.
  claim every link in @links {
    if urls.ends_in_name(link.path) and not link.stays_short { not now.is_short(link.target) }
  }

  for edit link in @links {
    if not link.is_short and not link.is_stale() and now.has(link.target) { continue }
    link.read_in(now)
    link.aim_at(link.target, now)
    if link.stays_short or not link.turns_short(now) { continue }

    if gaps.has(link.target) { @displaced.add(link.path) }
    link.is_short = true
    link.read_in(now)
    link.aim_at("{link.target}.md", now)
  }
}

// Takes each link for a short one if `is_short` says so of its target. That's for pages which the
// tree can't show, since they've moved or left.
pub fn Page.find_short_links(edit self, is_short: fn(Str) -> Bool) {
  for edit link in @links {
    if link.is_short or not is_short(link.target) or not urls.ends_in_name(link.path) { continue }
    link.reaches = "{link.named()}.md"
    link.target.add(".md")
    link.is_short = true
    link.stays_short = true
  }

  for entry in @replaced.entry_list() {
    if @replaced_short.has(entry.key) or not is_short(entry.value) { continue }
    if not urls.ends_in_name(entry.key.1) { continue }
    @replaced[entry.key].add(".md")
    @replaced_short.add(entry.key)
  }
}

// Adds the latest moves to the `earlier` ones, whose repair has had to wait.
fn moved_targets_after(moves: Moves, earlier: [Move], links: [Link]) -> List<Move> {
  counted = Set.of(earlier.map(move => move.to))
  var all =
    earlier.filter_map(move => Move { from: move.from, to: try moves.own_new_path(move.to) })
  for link in links {
    to = moves.own_new_path(link.target) else continue
    if to == link.target or counted.has(link.target) { continue }

    // If the page has moved too, the file's old name goes along with it, unless that's taken.
    is_taken = moves.path_of(link.reaches) == link.reaches
    all.push(Move { from: if is_taken { link.target } else { link.reaches }, to })
  }

  all
}

// True if `bytes` still has each of the page's links, though it may have others too.
pub fn Page.has_all_links_in(self, bytes: [u8], top: Top) -> Bool {
  var missing = Map<List<u8>, Int>()
  for link in @links { missing.increment(link.path) }
  for link in parse(top, @path, bytes) { missing.get_or_insert(link.path, 0) -= 1 }
  missing.all((_, count) => count <= 0)
}

spec fn is_target(path: Text, links: [Link]) -> Bool {
  any link in links { link.target == path }
}

// Takes in the page's current bytes. A link that was already there keeps its target, unless the
// writer has renumbered the page. `exists` returns none if it can't tell.
pub fn Page.reread(edit self, bytes: [u8], moves: Moves, now: Tree, exists: fn(Str) -> Bool?) {
  claim are_written_in(@links, bytes) and @path == old @path

  // An edit can't send a link anywhere that the scan left out, unless one was for there already.
  claim every link in @links {
    link.target == link.reaches or now.has(link.target) or is_target(link.target, old @links)
  }

  // If the writer has touched no link, each still follows its file, and none is let off the list.
  claim if are_untouched(old @links, @links) {
    (every i, link in old @links { @links[i].target == link.target })
      and identical(@displaced, old @displaced)
  }

  // A link for which the page is already renumbered is neither changed nor listed.
  claim every Page.already_renumbered returned finished {
    every link in @links {
      if finished.has(link.reaches) { not link.is_stale() and not @is_displaced(link) }
    }
  }

  var links = parse(now.top, @path, bytes)
  is_untouched = are_untouched(@links, links)
  @read_short_links(edit links, is_untouched, moves, now)
  prove is_untouched == are_untouched(@links, links)
  earlier = Earlier.of(@links, links)
  is_in_step = is_untouched or are_in_step(@links, links)
  finished = if is_untouched { Set<Text>() } else { @already_renumbered(links, moves, exists) }
  for at, edit link in links {
    invariant every done in links[..at] {
      done.target == done.reaches or now.has(done.target) or is_target(done.target, @links)
    }

    invariant every done in links[..at] {
      if finished.has(done.reaches) {
        done.target == done.reaches and not @displaced.has(done.path)
      }
    }

    target = if finished.has(link.reaches) {
      @displaced.swap_remove(link.path)
      link.reaches
    } else if is_in_step {
      @links[at].target
    } else {
      earlier.target_of(link) else @new_target(link, moves, now)
    }

    link.aim_at(target, now)
  }

  prove is_untouched == are_untouched(@links, links)
  prove if is_untouched {
    every i, link in @links { links[i].target == link.target }
  }

  @adopt(links)
}

// Finds the short ones among the `current` links. A path that the page had is meant as it was.
fn Page.read_short_links(
  self,
  edit current: List<Link>,
  is_untouched: Bool,
  moves: Moves,
  now: Tree,
) {
  claim current.size == (old current).size
  claim every i, link in old current {
    current[i] == Link { ..link, reaches: current[i].reaches, is_short: current[i].is_short }
  }

  were_short = if is_untouched { Map() } else { Map.of(@links, link => (link.path, link.is_short)) }
  for at, edit link in current {
    is_exact = now.is_taken(link.reaches)
    link.is_short = if is_untouched {
      @links[at].is_short
    } else {
      were_short.get(link.path) else (not is_exact and @is_new_link_short(link, moves, now))
    }

    if not is_exact { link.read_in(now) }
  }
}

// This is for a link whose path names nothing. It may have been written before a move.
fn Page.is_new_link_short(self, link: Link, moves: Moves, now: Tree) -> Bool {
  if not urls.ends_in_name(link.path) { return false }
  if now.is_short(link.reaches) { return true }
  if @replaced.has(link.label_and_path()) { return @replaced_short.has(link.label_and_path()) }
  before = now.top.resolve(@origin, link.route)
  not now.is_taken(moves.new_path(before)) and now.is_file(moves.new_path("{before}.md"))
}

// Returns the working names that the `current` links reach, and for which the page is already
// renumbered. Its earlier links are read from where it is now, so its own move isn't a change.
fn Page.already_renumbered(
  self,
  current: [Link],
  moves: Moves,
  exists: fn(Str) -> Bool?,
) -> Set<Text> {
  moved = @moved_targets.filter(move => exists(move.to) == true)
  if moved.is_empty() { return Set() }
  (before, after) = (@links.map(link => link.reaches), current.map(link => link.reaches))
  moves.renumberings.joined_by(moved, before + after)
    .finished(moved.map(move => move.to), before, after)
    .filter(name => exists(name) == true)
}

// True if the page has just the same links in the same order, whatever the text around them is.
fn are_untouched(before: [Link], after: [Link]) -> Bool {
  before.size == after.size
    and every i in 0..before.size { after[i].label_and_path() == before[i].label_and_path() }
}

// True if the page has the same links in the same order, though some may have been repaired.
fn are_in_step(before: [Link], after: [Link]) -> Bool {
  before.size == after.size and every i in 0..before.size {
    after[i].lead == before[i].lead
      and (after[i].path == before[i].path or after[i].reaches == before[i].target)
  }
}

// After chapters are renumbered, a repaired link may look just like the next one did. It shows only
// in the whole run: no link leads to the first old name, and each new name has its share of links.
// Returns the targets in such runs.
fn renumbered_targets(before: [Link], after: [Link]) -> Set<Text> {
  var wanted = Map<Text, Int>(), found = Map<Text, Int>(), renumbered = Set<Text>()
  var next = Map.of(before.filter(link => link.is_stale()), link => (link.reaches, link.target))
  for link in before { wanted.increment(link.target) }
  for link in after { found.increment(link.reaches) }

  for first in next.keys() {
    if found.has(first) { continue }
    var run: List<Text> = [first]
    while next.swap_remove(run[run.size - 1]) is some(target) { run.push(target) }
    if run[1..].all(name => found.get(name) == wanted.get(name)) { renumbered.extend(run[1..]) }
  }

  renumbered
}

// A page's links before it was edited.
type Earlier {
  renumbered: Set<Text>,
  by_lead_and_path: Map<(List<u8>, List<u8>), Text>,
  leads_and_targets: Set<(List<u8>, Text)>,
  by_path: Map<List<u8>, Text>,  // only those that may have been reworded
}

fn Earlier.of(links: [Link], current: [Link]) -> Earlier {
  claim every _, target in result.by_lead_and_path { is_target(target, links) }
  claim every _, target in result.by_path { is_target(target, links) }

  var intact = Map<(List<u8>, List<u8>), Int>(), by_path = Map<List<u8>, Text>()
  for link in current { intact.increment((link.lead, link.path)) }
  for link in links {
    edit count = intact.get_or_insert((link.lead, link.path), 0)
    if count > 0 { count -= 1 } else { by_path[link.path] = link.target }
  }

  Earlier {
    renumbered: renumbered_targets(links, current),
    by_lead_and_path: Map.of(links, link => ((link.lead, link.path), link.target)),
    leads_and_targets: Set.of(links.map(link => (link.lead, link.target))),
    by_path,
  }
}

fn Earlier.target_of(self, link: Link) -> Text? {
  if @renumbered.has(link.reaches) { return link.reaches }
  if @by_lead_and_path.get((link.lead, link.path)) is some(target) { return target }

  // The writer or their editor has already repaired it. After chapters are renumbered, its new path
  // may be another link's old one, and it mustn't be repaired twice.
  if @leads_and_targets.has((link.lead, link.reaches)) { return link.reaches }
  try @by_path.get(link.path)
}

// A new link means what it says, unless it leads nowhere and was written before a move.
fn Page.new_target(self, link: Link, moves: Moves, now: Tree) -> Text {
  claim result == link.reaches or now.has(result)

  if now.has(link.reaches) { return link.reaches }
  before =
    @replaced.get(link.label_and_path()) else moves.new_path(link.meaning_at(@origin, now.top))
  if now.has(before) { before } else { link.reaches }
}

// A link that works as it's written isn't rewritten to lead nowhere. Its target may have moved
// along unseen, as a hidden file does. `exists` returns none if it can't tell, and `gaps` has the
// places of the files that have just left the tree.
pub fn Page.keep_working_links(edit self, gaps: Set<Text>, now: Tree, exists: fn(Str) -> Bool?) {
  for edit link in @links {
    if link.is_stale() and exists(link.target) == false and exists(link.reaches) == true {
      if gaps.has(link.target) { @displaced.add(link.path) }
      link.aim_at(link.reaches, now)
    }
  }
}

// Makes these the page's links.
pub fn Page.adopt(edit self, take links: List<Link>) {
  for link in @links {
    if not link.is_stale() { continue }
    key = link.label_and_path()
    @replaced[key] = link.target
    if link.is_short { @replaced_short.add(key) } else { @replaced_short.swap_remove(key) }
  }

  @links = links
}

// The page with the links that its repair would have, though not at their offsets.
pub fn Page.as_repaired(self) -> Page {
  folder = routes.folders_of(@path)
  var page = self
  page.adopt(@links.map(link => {
    if not link.is_stale() { return link }
    route = link.new_route(folder)
    path = urls.spell(route, like: link.path)
    Link { ..link, path, route, reaches: link.target, is_short: link.stays_short }
  }))

  page
}

// True if `bytes` has all of the page's links, in their order and with the same text before them.
pub fn Page.has_links_in_order(self, bytes: [u8], top: Top) -> Bool {
  var count = 0
  for link in parse(top, @path, bytes) {
    next = @links.get(count) else break
    if next.lead == link.lead and next.path == link.path { count += 1 }
  }

  count == @links.size
}

// Repairs `bytes`, which must be what the page last reread.
pub fn Page.repair(self, bytes: [u8], now: Tree) -> Repair {
  proved require are_written_in(@links, bytes)

  // Read afresh, the new page's links reach the targets and sections that the old ones were for.
  claim if succeeds { are_repaired(@links, @parse_repair(result.bytes, now)) }
  claim if succeeds {
    result.bytes == splice.apply(bytes, edits_for(@path, @links))
  }

  claim if succeeds {
    are_written_in(result.links, result.bytes) and are_repaired(@links, result.links)
  }

  claim if succeeds and not @is_stale() { result.bytes == bytes }

  repaired = splice.apply(bytes, edits_for(@path, @links))
  links = @parse_repair(repaired, now)
  if not are_repaired(@links, links) { fail Unrepairable {} }
  Repair { bytes: repaired, links }
}

// Only a link whose page is missing needs the old one to say that it's short.
fn Page.parse_repair(self, bytes: [u8], now: Tree) -> List<Link> {
  var links = parse(now.top, @path, bytes)
  for at, edit link in links {
    link.is_short = now.is_short(link.reaches) or @links.get(at)?.stays_short == true
    link.read_in(now)
    link.aim_at(link.reaches, now)
  }

  links
}

fn are_repaired(before: [Link], after: [Link]) -> Bool {
  before.size == after.size and every i in 0..before.size {
    after[i].reaches == before[i].target and after[i].section == before[i].section
  }
}

fn edits_for(page: Str, links: [Link]) -> List<Edit> {
  // Only the path of a link that misses its target is ever replaced.
  claim every change in result {
    any link in links {
      link.reaches != link.target
        and change.start == link.start
        and change.end == link.start + link.path.size
    }
  }

  claim result.size == links.count(link => link.reaches != link.target)

  folder = routes.folders_of(page)
  links.filter(link => link.is_stale()).map(link => Edit {
    start: link.start,
    end: link.start + link.path.size,
    bytes: urls.spell(link.new_route(folder), like: link.path),
  })
}

// With `repair`'s claims, this says that the only bytes that go are the paths of stale links.
pub proof fn edits_replace_only_paths(page: Str, links: [Link], bytes: [u8]) {
  require are_written_in(links, bytes)

  claim every change in edits_for(page, links) {
    change.end <= bytes.size and any link in links {
      link.reaches != link.target
        and change.start == link.start
        and bytes[change.start..change.end] == link.path
    }
  }
}
