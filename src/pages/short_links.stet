// Decides which links are short. A link `is_short` if it's meant for the page that its path names
// once .md is added. A scan, an edit or a repair can change that, and each has its review here:
// - `review`: a link turns short when its own file is missing and such a page is there.
//   `review_by` does the same for a page that the tree can't show.
// - `review_edit`: a path that the page had is meant as it was, and a new one as it reads.
// - `review_repair`: a repaired link is short if it reads so, or its repair was meant to be.
//
// Given that, `read_in` says what a link reaches, and `aim_at` which form its repair would take.
part of pages

// Where it would lead from the page at `page`, if it's read as it was meant.
fn Link.meaning_at(self, page: Str, top: Top) -> Text {
  named = top.resolve(page, @route)
  if @is_short { "{named}.md" } else { named }
}

fn Link.has_ending_added(self) -> Bool {
  routes.name_of(@reaches).strip_suffix(".md") is some(name) and @route.names.last() == name
}

// The path that it names, with nothing added.
fn Link.named(self) -> Str {
  if @has_ending_added() { @reaches.trim_suffix(".md") } else { @reaches }
}

// Works out whether it `reaches` the path that it names, or that with .md. A short link goes on
// pointing at its page's place while that's empty. One that has its .md never gets a second.
fn Link.read_in(edit self, now: Tree) {
  spec path = (old @named())

  // A file or a folder with the exact name comes first, and no other ending is tried.
  claim @reaches == path or @reaches == "{path}.md"
  claim if now.has(path) or not urls.ends_in_name(@path) { @reaches == path }
  claim if not @is_short and not now.is_short(path) { @reaches == path }
  claim if now.is_short(path)
      and urls.ends_in_name(@path)
      and (@is_short or not path.ends_with(".md")) {
    @reaches == "{path}.md"
  }

  named = copy @named()
  adds_ending = if @is_short {
    now.can_shorten("{named}.md")
  } else {
    not named.ends_with(".md") and now.is_short(named)
  }

  @reaches = if adds_ending and urls.ends_in_name(@path) { "{named}.md" } else { named }
}

// A short link stays short, unless it would then reach something else.
fn Link.aim_at(edit self, take target: Text, now: Tree) {
  claim self
    == Link { ..old self, target: old target, is_short: @is_short, stays_short: @stays_short }

  // A repair only leaves the .md off if the link was short, and nothing has the shorter name.
  claim if @is_stale() and @stays_short { old @is_short }
  claim if @stays_short {
    @target.strip_suffix(".md") is some(path) and not now.has(path)
  }

  claim if @is_stale() and old @is_short and @target.strip_suffix(".md") is some(path) {
    if now.is_file(@target) and not now.is_taken(path) { @stays_short }
  }

  @target = target
  if not @is_stale() { @is_short = @has_ending_added() }
  @stays_short = @is_short and now.can_shorten(@target)
}

// Call this after `follow`, since what a path reaches depends on which names are taken `now`.
// `gaps` has the places of the files that have just left the tree.
pub fn Page.review(edit self, now: Tree, gaps: Set<Text> = Set()) {
  claim @links.size == (old @links).size

  // A link keeps a target that's in the tree, whatever has taken its path.
  claim every i, link in old @links {
    if now.has(link.target) { @links[i].target == link.target }
  }

  // No link is left for a missing file if it's a short link to a page, so it isn't listed as
  // broken.
  claim every link in @links {
    if urls.ends_in_name(link.path) and not link.stays_short { not now.is_short(link.target) }
  }

  for edit link in @links {
    if not link.is_short and not link.is_stale() and now.has(link.target) { continue }
    link.read_in(now)
    link.aim_at(link.target, now)
    has_left = gaps.has(link.target)
    if link.turn_short(now) and has_left { @displaced.add(link.path) }
  }
}

// Makes this a link to the page, if its target is missing and it reads as a short link, or will
// once it's repaired. A repair keeps a final slash, but not final dots. Returns true if it does.
fn Link.turn_short(edit self, now: Tree) -> Bool {
  if @stays_short or not now.is_short(@target) { return false }
  loses_dots = @is_stale() and not now.is_taken(@reaches) and not @path.ends_with("/")
  if not urls.ends_in_name(@path) and not loses_dots { return false }
  @is_short = true
  @read_in(now)
  @aim_at("{@target}.md", now)
  true
}

// Takes each link for a short one if `is_short` says so of its target. That's for a page that has
// left, or whose links have to be read against the tree as it was.
pub fn Page.review_by(edit self, is_short: fn(Str) -> Bool) {
  for edit link in @links {
    if link.is_short or not is_short(link.target) or not urls.ends_in_name(link.path) { continue }
    link.reaches = "{link.named()}.md"
    link.target.add(".md")
    link.is_short = true
    link.stays_short = true
  }

  for entry in @replaced.entry_list() {
    if @replaced_short.has(entry.key) or not is_short(entry.value) { continue }
    if not urls.ends_in_name(entry.key.1) { continue }
    @replaced[entry.key].add(".md")
    @replaced_short.add(entry.key)
  }
}

// `current` has the links that were just read from the page.
fn Page.review_edit(self, edit current: List<Link>, is_untouched: Bool, moves: Moves, now: Tree) {
  claim current.size == (old current).size
  claim every i, link in old current {
    current[i] == Link { ..link, reaches: current[i].reaches, is_short: current[i].is_short }
  }

  were_short = if is_untouched { Map() } else { Map.of(@links, link => (link.path, link.is_short)) }
  for at, edit link in current {
    was_short = if is_untouched {
      some(@links[at].is_short)
    } else {
      copy were_short.get(link.path)
    }

    if now.is_taken(link.reaches) {
      link.is_short = was_short == true
    } else {
      link.is_short = was_short else @is_meant_short(link, moves, now)
      link.read_in(now)
    }
  }
}

// This is for a link that's new to the page, and whose path names nothing. An editor may have
// written it back, or it may have been written before a move.
fn Page.is_meant_short(self, link: Link, moves: Moves, now: Tree) -> Bool {
  if not urls.ends_in_name(link.path) { return false }
  if now.is_short(link.reaches) { return true }
  if @replaced.has(link.label_and_path()) { return @replaced_short.has(link.label_and_path()) }
  before = now.top.resolve(@origin, link.route)
  not now.is_taken(moves.new_path(before)) and now.is_file(moves.new_path("{before}.md"))
}

// Only a link whose page is missing needs the one that it repairs to say that it's short.
fn Page.review_repair(self, edit repaired: List<Link>, now: Tree) {
  for at, edit link in repaired {
    link.is_short = now.is_short(link.reaches) or @links.get(at)?.stays_short == true
    link.read_in(now)
    link.aim_at(link.reaches, now)
  }
}
