// What's known of the tree from one run to the next. A round calls these steps, in this order:
// 1. `examine` reads the files of a scan.
// 2. `decide` says what has moved. The round may then be put off, and start again.
// 3. `update` takes in the moves. Until then, what's remembered is still about the old tree.
// 4. `plan_repairs` and `save` record what's about to be changed, before any page is.
// 5. `note_repairs` and `save` record what was.
import io
import sha256
import ./handbook { Handbook, Scan }
import ./matching { Content, Digest, Files, Marks }
import ./memory/contents { Contents }
import ./memory/search { Search }
import ./memory/waits { Waits }
import ./memory_file { Knowledge, MemoryFile, Mount }
import ./moves { Decision, Moves }
import ./names
import ./nesting { Side }
import ./pages { Page }
import ./routes
import ./survey
import ./tracker { Tracker }
import ./tree { Tree }

pub type Memory {
  file: MemoryFile,
  known: Knowledge,
  contents: Contents,
  waits: Waits = Waits(),
  unrepaired: Map<Text, Version> = Map(),  // the last round's stale pages, before their repairs
  pub readonly is_behind: Bool = false,    // The last write failed.
  saved_names: Set<Text> = Set(),          // the paths in the last write that didn't
  has_reused_name: Bool = false,           // A file has moved to one of those since.
}

pub data Version { page: Page, digest: Digest }

// The memory was made for a folder on this side of the tree's top.
pub data WrongFolder { name: Text, side: Side }

// `top_path` is the real path of `root`. Also returns the pages as they were remembered.
pub fn open(path: Path, root: io.Folder, top_path: Str) -> (Memory, List<Page>) {
  folder = root.stat() else fail root.error("", :missing)
  top = Mount { device: folder.device, inode: folder.inode }
  (file, saved, saved_pages) = memory_file.open(path, knowledge => {
    side = nesting.side_of(knowledge, root, top_path, top) else return
    fail WrongFolder { name: "{path}", side }
  })

  var known = saved, known_pages = saved_pages
  if not known.has_read_short_links { upgrade_to_short_links(edit known, edit known_pages, root) }
  known.remount(top)
  known.top_path = top_path

  contents = Contents.of(known.files)
  (Memory { file, known, contents }, known_pages)
}

// Earlier versions took short links for links to missing files. Their pages may have moved since,
// so they're read against the files as they were then. A memory has no backups, so the disk is
// asked about those.
fn upgrade_to_short_links(edit known: Knowledge, edit known_pages: List<Page>, root: io.Folder) {
  var short_paths = Set<Text>()
  for page in known_pages.map(page => page.path) + known.departed_pages.map(page => page.path) {
    path = page.strip_suffix(".md") else continue
    is_backup = names.is_ignored(path, false) and (root.exists(path) catch _ { false })
    if not is_backup and not known.files.has(path) { short_paths.add(path) }
  }

  for path in known.unlisted { short_paths.swap_remove(path) }
  for edit page in known_pages { page.review_by(path => short_paths.has(path)) }
  for edit page in known.departed_pages { page.review_by(path => short_paths.has(path)) }
  known.has_read_short_links = true
}

// Reads the files that are new, have changed or were `touched`. It's part of the scan, so that a
// move that's made meanwhile drops both.
pub fn Memory.examine(edit self, root: io.Folder, scan: Scan, touched: Set<Text>) {
  @contents.examine(root, scan, touched)
}

// Adds what the memory shows to the moves that were `seen` by the trails.
pub fn Memory.decide(
  edit self,
  seen: Moves,
  trails: Tracker,
  scan: Scan,
  book: Handbook,
) -> Decision {
  unlinked = @unlinked(book)
  search = Search {
    known: @known,
    unrepaired: @unrepaired,
    book,
    unlinked,
    now: scan.tree,
    present: @contents.files_in(scan.tree),
  }

  moved = search.complete(seen, trails)
  starts_wait = @waits.starts_wait(moved, search)

  // A page that hasn't changed is still a new one if its twin has moved on, so it has to be read.
  pages_to_read = handbook.page_paths(scan.tree).filter(path => {
    moved.origin_of(path) is none and not scan.contents.has(path) and not scan.unfinished.has(path)
  })

  Decision { moved, unlinked, starts_wait, pages_to_read }
}

// The remembered files that aren't pages, and have no links to them.
fn Memory.unlinked(self, book: Handbook) -> Set<Text> {
  book.unlinked_among(@all_files().filter_map(file => {
    if file.value.identity.is_folder { none } else { copy file.key }
  }))
}

fn Memory.all_files(self) -> List<MapEntry<Text, Marks>> {
  @known.departed.entry_list() + @known.files.entry_list()
}

// Brings both the handbook and the memory up to date.
pub fn Memory.update(
  edit self,
  edit book: Handbook,
  take scan: Scan,
  moved: Moves,
  exists: fn(Tree, Str) -> Bool?,
) {
  @choose_versions(edit book.pages, scan, moved)
  book.pages.append(replace(edit @known.departed_pages, []))  // They may have been found.
  dropped = book.update(scan, moved, exists)
  @keep_departed(edit book, moved, dropped)

  if @saved_names.any(name => (moved.origin_of(name) else name) != name) { @has_reused_name = true }
  @known.files = @contents.files_in(book.tree)
  @contents.keep_only(book.tree)
  @waits.end_round()
  @unrepaired = Map()
}

// A page may be found as it was before its repair, or after one that a killed run never recorded.
// Its links have to be that version's before they follow any later moves.
fn Memory.choose_versions(self, edit known_pages: List<Page>, scan: Scan, moved: Moves) {
  now = scan.tree
  for edit page in known_pages {
    path = moved.path_of(page.path) else continue
    bytes = scan.contents.get(path) else continue
    marks = @known.files[page.path]
    if @unrepaired.get(page.path) is some(version) {
      if path != page.path and version.digest == sha256.sha256(bytes) { page = version.page }
    } else if marks.other_version is some(planned)
        and now.entries[path].identity != marks.identity {
      // It may have been edited since, too.
      repaired = page.as_repaired()
      looks_repaired =
        repaired.has_links_in_order(bytes, now.top) and not page.has_links_in_order(bytes, now.top)
      if looks_repaired or planned == sha256.sha256(bytes) { page = repaired }
    }
  }
}

// `dropped` has the pages that the handbook has just let go of.
fn Memory.keep_departed(edit self, edit book: Handbook, moved: Moves, take dropped: List<Page>) {
  @known.departed = @departed_after(moved, edit book)
  var kept = dropped
  for edit page in kept {
    page.follow(moved.new_path(page.path), moved, book.tree.top)
    page.review(book.tree)
  }

  kept.retain(page => @known.departed.has(page.path))
  @known.departed_pages = kept
}

// What has left is looked for while its name is empty and linked to, or its folder's is. A short
// link counts, even if it was written after its page left.
fn Memory.departed_after(self, moved: Moves, edit book: Handbook) -> Files {
  var missing = Files()
  for file in @all_files() {
    if moved.path_of(file.key) is none { missing[moved.new_path(file.key)] = file.value }
  }

  if missing.is_empty() { return missing }
  for edit page in book.pages {
    page.review_by(path => {
      not book.tree.is_taken(path)
        and not missing.has(path)
        and missing.get("{path}.md")?.identity.is_folder == false
        and book.tree.can_shorten("{path}.md")
    })
  }

  var gaps = book.targets()
  gaps.retain(target => not book.tree.has(target))
  missing.retain((name, _) => routes.is_at_or_below(name, gaps))
  missing
}

// A repair makes its page a new file with other bytes. If the run is killed just after that, only
// these bytes tell the next one which page it is.
pub fn Memory.plan_repairs(edit self, root: io.Folder, book: Handbook, moved: Moves) {
  for page in book.pages {
    if not page.is_stale() { continue }

    // Any failure is left for the repair to report. Another page may have just moved here.
    bytes = root.read(page.path) catch _ { continue }
    if survey.identify(root, page.path) != @known.files[page.path].identity { continue }
    var current = copy page
    current.reread(bytes, moved, book.tree, path => survey.exists(root, book.tree, path))
    repair = current.repair(bytes, book.tree) catch _ { continue }
    @known.files[page.path].other_version = sha256.sha256(repair.bytes)
    @unrepaired[page.path] = Version { page: current, digest: sha256.sha256(bytes) }
  }
}

// Takes in the new files that the repairs have made.
pub fn Memory.note_repairs(edit self, trails: Tracker) {
  for path, identity in trails.versions.first_files {
    edit marks = @known.files[path]
    if identity == marks.identity { continue }
    marks = Marks {
      identity,
      content: marks.other_version.map(digest => Content.bytes(digest)) else :unknown,
    }
  }
}

// `unlisted` has the files that have left, and whose links haven't been listed yet.
pub fn Memory.save(edit self, book: Handbook, unlisted: [Text]) {
  @known.unlisted = unlisted
  @is_behind = true
  @file.save(@known, book.pages)
  @is_behind = false
  @saved_names = Set.of(@known.files.keys() + @known.departed.keys())
  @has_reused_name = false
}

// While the file is behind, a later run would have only its old state to go by. Returns the pages
// whose repairs have to wait, since they could mislead that run.
pub fn Memory.held_pages(self, book: Handbook) -> Set<Text> {
  var held = Set<Text>()
  if not @is_behind { return held }
  for page in book.pages {
    // A repaired link may look just as another did, and be repaired twice.
    if @has_reused_name { held.add(page.path) }

    // A moved page can't be found once it's repaired, so the links to it have to come first.
    for link in page.links {
      if link.is_stale() and link.target != page.path and not @saved_names.has(link.target) {
        held.add(link.target)
      }
    }
  }

  held
}
