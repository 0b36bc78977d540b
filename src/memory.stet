// What's known of the tree from one run to the next, and the moves that it shows.
import io
import sha256
import ./handbook { Handbook }
import ./matching { Content, Digest, Files, Marks }
import ./memory_file { Knowledge, MemoryFile, Mount }
import ./moves { Moves }
import ./names
import ./nesting { Side }
import ./pages { Page }
import ./routes
import ./survey
import ./tracker { Identity, Tracker }
import ./tree { Entry, Tree }

pub type Memory {
  file: MemoryFile,
  known: Knowledge,
  contents: Map<Entry, Content>,  // so that a file is only read once, even if its scan is dropped
  unrepaired: Map<Text, Version> = Map(),  // the last round's stale pages, before their repairs
  has_caught_up: Bool = false,
  awaited: Set<Text> = Set(),            // the paths for which this round has been put off
  pub readonly is_behind: Bool = false,  // The last write failed.
  saved_names: Set<Text> = Set(),        // the paths in the last write that didn't
  has_reused_name: Bool = false,         // A file has moved to one of those since.
}

data Version { page: Page, digest: Digest }

// The memory was made for a folder on this side of the tree's top.
pub data WrongFolder { name: Text, side: Side }

// `top_path` is the real path of `root`. Also returns the pages as they were remembered.
pub fn open(path: Path, root: io.Folder, top_path: Str) -> (Memory, List<Page>) {
  folder = root.stat() else fail root.error("", :missing)
  top = Mount { device: folder.device, inode: folder.inode }
  (file, saved, saved_pages) = memory_file.open(path, knowledge => {
    side = nesting.side_of(knowledge, root, top_path, top) else return
    fail WrongFolder { name: "{path}", side }
  })

  var known = saved, known_pages = saved_pages
  if not known.has_read_short_links { read_short_links(edit known, edit known_pages, root) }
  known.remount(top)
  known.top_path = top_path

  var contents = Map<Entry, Content>()
  for _, marks in known.files {
    if marks.stat is some(stat) {
      contents[Entry { identity: marks.identity, stat }] = marks.content
    }
  }

  (Memory { file, known, contents }, known_pages)
}

// Their pages may have moved since, so the links are read against the files as they were then. A
// memory has no backups, so the disk is asked about those.
fn read_short_links(edit known: Knowledge, edit known_pages: List<Page>, root: io.Folder) {
  var short_paths = Set<Text>()
  for page in known_pages.map(page => page.path) + known.departed_pages.map(page => page.path) {
    path = page.strip_suffix(".md") else continue
    is_backup = names.is_ignored(path, false) and (root.exists(path) catch _ { false })
    if not is_backup and not known.files.has(path) { short_paths.add(path) }
  }

  for path in known.unlisted { short_paths.swap_remove(path) }
  for edit page in known_pages { page.find_short_links(path => short_paths.has(path)) }
  for edit page in known.departed_pages { page.find_short_links(path => short_paths.has(path)) }
  known.has_read_short_links = true
}

// Reads the files that are new, have changed or were `touched`. The pages have been read already.
pub fn Memory.examine(
  edit self,
  root: io.Folder,
  now: Tree,
  page_bytes: Map<Text, List<u8>>,
  unfinished: Set<Text>,
  touched: Set<Text>,
) {
  for path, entry in now.entries {
    if entry.stat.kind is not :file { continue }
    if names.is_page(path) {
      if page_bytes.get(path) is some(bytes) and not unfinished.has(path) {
        @contents[entry] = if bytes.is_empty() { :nothing } else { :bytes(sha256.sha256(bytes)) }
      }
    } else if touched.has(path) or not @contents.has(entry) {
      // One that can't be read is still known by its identity, and is tried again in the next
      // round.
      @contents.swap_remove(entry)
      @contents[entry] = read_content(root, path, entry.stat) catch _ { continue }
    }
  }
}

fn read_content(root: io.Folder, path: Str, scanned: io.Stat) -> Content {
  if root.is_open_for_writing(path) == true { fail root.error(path, :busy) }
  file = root.open(path)
  var hash = sha256.Sha256()
  file.read_with(chunk => hash.add(chunk))
  if file.stat() != scanned { fail root.error(path, :changed) }
  if scanned.size == 0 { :nothing } else { :bytes(hash.digest()) }
}

fn Memory.files_in(self, now: Tree) -> Files {
  var files = Files()
  for path, entry in now.entries {
    is_file = entry.stat.kind is :file
    content = if is_file { @contents.get(entry) else :unknown } else { Content.nothing }
    is_reusable = is_file and content is not :unknown and not names.is_page(path)
    files[path] = Marks {
      identity: entry.identity,
      content,
      stat: if is_reusable { entry.stat } else { none },
    }
  }

  files
}

// Adds what the memory shows to the moves that were `seen` by the trails.
pub fn Memory.complete(
  self,
  seen: Moves,
  trails: Tracker,
  now: Tree,
  book: Handbook,
  unlinked: Set<Text>,
) -> Moves {
  present = @files_in(now)
  var sought = @sought(seen, trails, present)
  for backup in overwritten_backups(sought, present, book) { sought[backup].content = :nothing }
  var settled = @settled(seen, trails, present), found = Map<Text, Text>()
  loop {
    found = matching.find(sought, present, settled, @known.departed)
    count = settled.size
    for origin, path in upheld_trails(seen, found, sought, present, unlinked) {
      settled[origin] = path
    }

    if settled.size == count { break }
  }

  // A temporary file mustn't seem old because an earlier one had its name.
  found.retain((origin, path) => {
    origin != path or not trails.places.unlinked.has(origin) or seen.path_of(origin) == path
  })

  // For all we know, another file was moved straight over one that wasn't seen to leave.
  replaceable = @known.files.filter_map((origin, marks) => {
    is_ruled_out =
      marks.identity.is_folder or unlinked.has(origin) or trails.places.has_vanished(origin)
    if is_ruled_out or found.has(origin) { none } else { copy origin }
  })

  seen.revise(found, @known.files.keys() + @known.unlisted, replaceable, trails, now, unlinked)
}

// A save that goes back to the bytes of the backup that it overwrites looks like a trade of names.
// It counts as a save if nothing links to that backup.
fn overwritten_backups(known: Files, present: Files, book: Handbook) -> List<Text> {
  owners = Map.of_pairs(known.map((path, marks) => (marks.identity, path)))
  backups = known.keys().filter(backup => {
    identity = present.get(backup)?.identity else return false
    identity != known[backup].identity
      and owners.get(identity) is some(saved)
      and present.get(saved)?.has_bytes_of(known[backup]) == true
  })

  if backups.is_empty() { return backups }
  targets = book.targets()
  backups.filter(backup => not targets.has(backup))
}

// Returns the trails that stand against what was `found`. One only gives way if the file at its end
// is another's copy. Even then, a copy of an unlinked file is a new version of one that's not
// found.
fn upheld_trails(
  seen: Moves,
  found: Map<Text, Text>,
  sought: Files,
  present: Files,
  unlinked: Set<Text>,
) -> Map<Text, Text> {
  var copies = Map<Text, Text>(), upheld = Map<Text, Text>()
  for origin, path in found {
    if origin != path and present[path].is_like(sought[origin]) { copies[path] = origin }
  }

  for origin, marks in sought {
    path = seen.path_of(origin) else continue
    if found.get(origin) == path or marks.identity.is_folder { continue }
    gives_way = copies.get(path) is some(other) and (found.has(origin) or not unlinked.has(other))
    if not gives_way { upheld[origin] = path }
  }

  upheld
}

// Leaves out a file that the trails have lost, if all that's left of it is a save's backup or
// another's new version.
fn Memory.sought(self, seen: Moves, trails: Tracker, present: Files) -> Files {
  identities = Set.of(present.map((_, marks) => marks.identity))
  var sought = copy @known.files
  for origin, identity in trails.versions.first_files {
    is_backup = trails.versions.latest(origin) != identity and identities.has(identity)
    if (is_backup or trails.versions.is_superseded(origin)) and seen.path_of(origin) is none {
      sought.swap_remove(origin)
    }
  }

  // A page may have been copied just before its repair.
  for origin, version in @unrepaired {
    if edit sought.get(origin) is some(marks) {
      marks.other_version = marks.other_version else version.digest
    }
  }

  // One that left earlier is forgotten once another has its name.
  for origin, marks in @known.departed {
    holder = present.get(origin) else marks
    if holder.identity == marks.identity or holder.has_bytes_of(marks) { sought[origin] = marks }
  }

  sought
}

// The trails have the last word on each file that they find, unless it seems to have been saved.
// Its new file may then be another that was copied there, so long as that wasn't a temporary one,
// or one that only seems to be a backup because a copy took its name.
fn Memory.settled(self, seen: Moves, trails: Tracker, present: Files) -> Map<Text, Text> {
  var versions = Set<Identity>(), temporary = Set<Content>()
  for origin, marks in @known.files {
    if seen.path_of(origin) is none { versions.add(marks.identity) }
    if marks.content is not :bytes(_) { continue }
    if trails.has_left_as_newcomer(origin) { temporary.add(marks.content) }
  }

  var settled = Map<Text, Text>()
  for origin, earlier in @known.files {
    path = seen.path_of(origin) else continue
    Marks { identity, content, .. } = present[path]
    may_be_another = path == origin or content != earlier.content
    is_known = identity == earlier.identity or versions.has(identity)
    if not may_be_another or is_known or temporary.has(content) { settled[origin] = path }
  }

  settled
}

// True if these moves may be only half of what's going on, so that they should be judged again
// after a wait. That's only so once for each path.
pub fn Memory.starts_wait(
  edit self,
  moved: Moves,
  now: Tree,
  book: Handbook,
  unlinked: Set<Text>,
) -> Bool {
  count = @awaited.size
  @awaited.extend(@names_that_may_come_back(moved, now, unlinked))
  if @has_caught_up { @awaited.extend(@new_copies(moved, now, book)) }
  @awaited.size > count
}

// A run may start in the middle of a save, and a slow save's temporary file may seem to be the page
// that has left.
fn Memory.names_that_may_come_back(
  self,
  moved: Moves,
  now: Tree,
  unlinked: Set<Text>,
) -> List<Text> {
  moved.list().filter_map(move => {
    is_unseen = not @has_caught_up or @known.departed.has(move.from)
    is_settled = now.has(move.from) or now.is_folder(move.to) or unlinked.has(move.from)
    if is_unseen and not is_settled { copy move.from } else { none }
  })
}

// The new copies of files, and hard links to them, whose originals may be about to be removed. They
// only count if that would matter to a link.
fn Memory.new_copies(self, moved: Moves, now: Tree, book: Handbook) -> List<Text> {
  targets = book.targets()
  var changed = Files(), originals = Set<Content>()
  var linked_contents = Set<Content>(), linked_identities = Set<Identity>()
  for path, marks in @files_in(now) {
    if moved.origin_of(path) is some(origin)
        and @known.files.get(origin)?.content == marks.content {
      originals.add(marks.content)
      if not names.is_page(origin) and not is_at_or_below(origin, targets) { continue }
      linked_contents.add(marks.content)
      linked_identities.add(marks.identity)
      if @unrepaired.get(origin) is some(version) { linked_contents.add(:bytes(version.digest)) }
    } else {
      changed[path] = marks
    }
  }

  changed.retain((path, marks) => {
    is_copy =
      linked_contents.has(marks.content) or (originals.has(marks.content) and targets.has(path))
    may_be_half_copied =
      marks.content is :unknown and names.is_page(path) and moved.origin_of(path) is none
    may_be_half_copied
      or linked_identities.has(marks.identity)
      or (is_copy and marks.content is :bytes(_))
  })

  changed.keys()
}

fn is_at_or_below(path: Str, places: Set<Text>) -> Bool {
  places.has(path) or routes.ancestors_of(path).any(folder => places.has(folder))
}

// The remembered files that aren't pages, and have no links to them.
pub fn Memory.unlinked(self, book: Handbook) -> Set<Text> {
  book.unlinked_among(@all_files().filter_map(file => {
    if file.value.identity.is_folder { none } else { copy file.key }
  }))
}

fn Memory.all_files(self) -> List<MapEntry<Text, Marks>> {
  @known.departed.entry_list() + @known.files.entry_list()
}

// Give these back to the handbook before it's updated, in case they've been found.
pub fn Memory.take_departed_pages(edit self) -> List<Page> {
  replace(edit @known.departed_pages, [])
}

// What has left is looked for while its name is empty and linked to, or its folder's is. A short
// link counts, even if it was written after its page left.
fn Memory.departed_after(self, moved: Moves, edit book: Handbook) -> Files {
  var missing = Files()
  for file in @all_files() {
    if moved.path_of(file.key) is none { missing[moved.new_path(file.key)] = file.value }
  }

  if missing.is_empty() { return missing }
  for edit page in book.pages {
    page.find_short_links(path => {
      not book.tree.is_taken(path)
        and not missing.has(path)
        and missing.get("{path}.md")?.identity.is_folder == false
        and book.tree.can_shorten("{path}.md")
    })
  }

  var gaps = book.targets()
  gaps.retain(target => not book.tree.has(target))
  missing.retain((name, _) => is_at_or_below(name, gaps))
  missing
}

// Call this when the handbook has been brought up to date, with the pages that it has dropped.
pub fn Memory.update(edit self, edit book: Handbook, moved: Moves, take dropped: List<Page>) {
  @known.departed = @departed_after(moved, edit book)
  var kept = dropped
  for edit page in kept {
    page.follow(moved.new_path(page.path), moved, book.tree.top)
    page.review(book.tree)
  }

  kept.retain(page => @known.departed.has(page.path))
  @known.departed_pages = kept

  if @saved_names.any(name => (moved.origin_of(name) else name) != name) { @has_reused_name = true }
  @known.files = @files_in(book.tree)
  current = Set.of(book.tree.entries.values())
  @contents.retain((entry, _) => current.has(entry))
  @has_caught_up = true
  @awaited = Set()
  @unrepaired = Map()
}

// A repair makes its page a new file with other bytes. If the run is killed just after that, only
// these bytes tell the next one which page it is.
pub fn Memory.plan_repairs(edit self, root: io.Folder, book: Handbook, moved: Moves) {
  for page in book.pages {
    if not page.is_stale() { continue }

    // Any failure is left for the repair to report. Another page may have just moved here.
    bytes = root.read(page.path) catch _ { continue }
    if survey.identify(root, page.path) != @known.files[page.path].identity { continue }
    var current = copy page
    current.reread(bytes, moved, book.tree, path => survey.exists(root, book.tree, path))
    repair = current.repair(bytes, book.tree) catch _ { continue }
    @known.files[page.path].other_version = sha256.sha256(repair.bytes)
    @unrepaired[page.path] = Version { page: current, digest: sha256.sha256(bytes) }
  }
}

// A page may be found as it was before its repair, or after one that a killed run never recorded.
// Its links have to be that version's before they follow any later moves.
pub fn Memory.choose_versions(
  self,
  edit known_pages: List<Page>,
  moved: Moves,
  now: Tree,
  page_bytes: Map<Text, List<u8>>,
) {
  for edit page in known_pages {
    path = moved.path_of(page.path) else continue
    bytes = page_bytes.get(path) else continue
    marks = @known.files[page.path]
    if @unrepaired.get(page.path) is some(version) {
      if path != page.path and version.digest == sha256.sha256(bytes) { page = version.page }
    } else if marks.other_version is some(planned)
        and now.entries[path].identity != marks.identity {
      // It may have been edited since, too.
      repaired = page.as_repaired()
      looks_repaired =
        repaired.has_links_in_order(bytes, now.top) and not page.has_links_in_order(bytes, now.top)
      if looks_repaired or planned == sha256.sha256(bytes) { page = repaired }
    }
  }
}

// Takes in the new files that the repairs have made.
pub fn Memory.note_repairs(edit self, trails: Tracker) {
  for path, identity in trails.versions.first_files {
    edit marks = @known.files[path]
    if identity == marks.identity { continue }
    marks = Marks {
      identity,
      content: marks.other_version.map(digest => Content.bytes(digest)) else :unknown,
    }
  }
}

// `unlisted` has the files that have left, and whose links haven't been listed yet.
pub fn Memory.save(edit self, book: Handbook, unlisted: [Text]) {
  @known.unlisted = unlisted
  @is_behind = true
  @file.save(@known, book.pages)
  @is_behind = false
  @saved_names = Set.of(@known.files.keys() + @known.departed.keys())
  @has_reused_name = false
}

// While the file is behind, a later run would have only its old state to go by. Returns the pages
// whose repairs have to wait, since they could mislead that run.
pub fn Memory.held_pages(self, book: Handbook) -> Set<Text> {
  var held = Set<Text>()
  if not @is_behind { return held }
  for page in book.pages {
    // A repaired link may look just as another did, and be repaired twice.
    if @has_reused_name { held.add(page.path) }

    // A moved page can't be found once it's repaired, so the links to it have to come first.
    for link in page.links {
      if link.is_stale() and link.target != page.path and not @saved_names.has(link.target) {
        held.add(link.target)
      }
    }
  }

  held
}
