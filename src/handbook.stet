// The tree as it was when it last settled, and the links of all its pages.
import ./moves { Moves }
import ./names
import ./pages { Page }
import ./routes { Top }
import ./tracker { Identity, Tracker }
import ./tree { Tree }

pub type Handbook {
  pub readonly tree: Tree,
  pub pages: List<Page>,
  arrivals: Map<Text, MonotonicTime> = Map(),  // when each recent file or folder was first seen
}

pub fn Handbook.empty(top: Top) -> Handbook { Handbook { tree: Tree(top), pages: [] } }

// What a round has found on the disk. `contents` has the bytes of the pages that may have changed.
// Those that are `unfinished` couldn't be read whole, so they can gain links but not lose any.
pub data Scan { tree: Tree, contents: Map<Text, List<u8>>, unfinished: Set<Text> }

// Brings it up to date, and returns the pages that are no longer in the tree.
pub fn Handbook.update(
  edit self,
  take scan: Scan,
  moved: Moves,
  exists: fn(Tree, Str) -> Bool?,
) -> List<Page> {
  Scan { tree: now, contents, unfinished } = take scan
  var earlier = Map<Text, Page>()
  for page in take replace(edit @pages, []) { earlier.put(copy page.path, page) }

  gaps = Set.of(moved.gaps(now))
  for path in page_paths(now) {
    var page = earlier.swap_remove(moved.origin_of(path) else "") else Page(path)
    page.follow(path, moved, now.top)
    page.review(now, gaps)
    if contents.get(path) is some(bytes) {
      if not unfinished.has(path) or page.has_all_links_in(bytes, now.top) {
        page.reread(bytes, moved, now, name => exists(now, name))
      }
    }

    page.keep_working_links(gaps, now, name => exists(now, name))
    @pages.push(page)
  }

  @tree = now
  earlier.values()
}

// Call this before `update`. What was first seen more than `wait` ago is no longer recent.
pub fn Handbook.note_arrivals(
  edit self,
  now: Tree,
  moved: Moves,
  time: MonotonicTime,
  wait: Duration,
) {
  if @tree.entries.is_empty() { return }  // There's no telling how old the first scan's files are.
  earlier = replace(edit @arrivals, Map())
  for path, entry in now.entries {
    // An unlinked file's trail may be ahead of the scan, so an unchanged file counts for more.
    has_stayed = @tree.entries.get(path)?.identity == entry.identity
    origin: Str? = if has_stayed { path } else { moved.origin_of(path) }
    first_seen = if origin is some(known) { earlier.get(known) else continue } else { time }
    if time - first_seen <= wait { @arrivals[path] = first_seen }
  }
}

// The recent arrivals that no older page links to. Any of them may be a save's temporary file.
fn Handbook.newcomers(self) -> Map<Text, MonotonicTime> {
  var newcomers = copy @arrivals
  for page in @pages {
    if newcomers.is_empty() or @arrivals.has(page.path) { continue }
    for link in page.links { newcomers.swap_remove(link.target) }
  }

  newcomers
}

pub fn page_paths(now: Tree) -> List<Text> {
  now.entries.filter_map((path, entry) => {
    if entry.stat.kind is :file and names.is_page(path) { path } else { none }
  })
}

// Starts to track the tree's files from here.
pub fn Handbook.tracker(self, wait: Duration) -> Tracker {
  var identities = Map<Text, Identity>(), files = List<Text>()
  for path, entry in @tree.entries {
    identities[path] = entry.identity
    if entry.stat.kind is not :folder { files.push(path) }
  }

  Tracker(identities, wait, @newcomers(), @unlinked_among(files))
}

// Returns those that aren't pages, and have no links to them.
pub fn Handbook.unlinked_among(self, files: [Text]) -> Set<Text> {
  var unlinked = Set.of(files.filter(path => not names.is_page(path)))
  for page in @pages {
    for link in page.links { unlinked.swap_remove(link.target) }
  }

  unlinked
}

// True if a file or a folder has appeared at the path of a short link.
pub fn Handbook.has_short_path_taken(self, now: Tree) -> Bool {
  @pages.any(page => {
    page.links.any(link => link.stays_short and now.is_taken(link.target.trim_suffix(".md")))
  })
}

// The paths that links are for.
pub fn Handbook.targets(self) -> Set<Text> {
  var targets = Set<Text>()
  for page in @pages {
    for link in page.links { targets.add(link.target) }
  }

  targets
}
