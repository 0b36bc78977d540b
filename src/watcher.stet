// The event loop. It works in rounds: once the tree is quiet, it scans it, works out what has
// moved, repairs the pages that need it, and lists what's still broken.
import io
import system
import tasks
import unix
import ./feed { Feed }
import ./handbook { Handbook }
import ./memory { Memory }
import ./memory_file
import ./moves { Moves }
import ./names
import ./pages { Page }
import ./replacing
import ./report { Findings }
import ./routes { Top }
import ./survey
import ./tree { Tree }

// A page that keeps changing under its repair is left for the next round after this many tries.
const tries_per_round = 3

// Unlinked files may never stop moving, so they only get this many scans dropped in a row.
const max_rescans = 2

// No change may be reported when a full disk has room again, so a failed repair is also retried.
const retry_interval = 10s

// Files began to move again, so a path may no longer name the page that it did.
data Interrupted {}

type Watcher {
  root: io.Folder,
  wait: Duration,
  is_once: Bool,
  changes: Feed,
  book: Handbook,
  recall: Memory? = none,
  unread: Set<Text> = Set(),   // files to look at in the next round, even if they look unchanged
  unlisted: List<Text> = [],   // files that have left, and whose links haven't been listed yet
  reported: Findings? = none,  // none until the first round has finished
  retry_at: MonotonicTime? = none,
  rescans: Int = 0,
  has_awaited_short_path: Bool = false,  // in this round
  has_listed_displaced: Bool = false,
}

// Another watcher holds the tree's lock.
pub data AlreadyWatched {}

// Watches the tree at `top` until the task is canceled, or for just one round. After a rename, the
// old name has `wait` to come back. Returns true if a link is left broken or unrepaired.
pub fn run(top: Path, wait: Duration, memory_path: Path?, is_once: Bool) -> Bool {
  claim never uses files except [
    files.read,
    io.Folder.open_to_edit,
    io.Folder.lock,
    repair_page,
    memory_file.MemoryFile.write,
  ]

  root = io.Folder.open_to_edit(top)

  // Without a memory, one round knows of no moves, so it only reads.
  _lock = if is_once and memory_path is none {
    none
  } else {
    some(root.lock(0s) catch io.Error { reason: :busy, .. } { fail AlreadyWatched {} })
  }

  top_path = io.real_path(top)
  var watcher = Watcher {
    root,
    wait,
    is_once,
    changes: Feed.start(top, wait, has_memory: memory_path is not none),
    book: Handbook.empty(Top(top_path)),
  }

  if memory_path is some(path) {
    (recall, known_pages) = memory.open(path, watcher.root, top_path)
    watcher.recall = recall
    watcher.book.pages = known_pages
  }

  while not tasks.is_canceled() {
    watcher.changes.idle(watcher.root, watcher.time_to_next_round())
    has_run = tasks.uncanceled(forever, () => watcher.run_round_if_due())
    if has_run and is_once { return watcher.has_bad_links() }
  }

  tasks.uncanceled(forever, () => watcher.finish())
  watcher.has_bad_links()
}

fn Watcher.has_bad_links(self) -> Bool {
  @has_listed_displaced
    or @reported?.has_broken_links() == true
    or @book.pages.any(page => page.is_stale())
}

// The next run couldn't know what has moved, so this one repairs the moves that it has seen.
fn Watcher.finish(edit self) {
  _ = @changes.catch_up(@root)
  while @changes.due() is not none and not @run_round_if_due() {
    @changes.idle(@root, @time_to_next_round())
  }

  if @recall?.is_behind == true { @try_to_remember() }
}

fn Watcher.time_to_next_round(self) -> Duration {
  ((@changes.due() else @retry_at) else return forever) - Clock.monotonic()
}

// Returns true if it ran a round to the end.
fn Watcher.run_round_if_due(edit self) -> Bool {
  // A later run has to know what each link is for, before any of them is changed.
  claim before Watcher.repair_pages(watcher, _, _) {
    watcher.recall is none or (Memory.plan_repairs returned _ and Memory.save called)
  }

  if @time_to_next_round() > 0s { return false }
  var findings = Findings()
  moved = @settle(edit findings) else return false
  if edit @recall is some(recall) {
    recall.plan_repairs(@root, @book, moved)
    if @reported is none { recall.save(@book, @unlisted) } else { @try_to_remember() }
  }

  @repair_pages(moved, edit findings) catch Interrupted(_) {
    @changes.look_again()
    return false
  }

  @find_broken_links(edit findings)
  findings.print_new(since: @reported else Findings())
  if edit @recall is some(recall) { recall.note_repairs(@changes.trails) }
  @try_to_remember()
  if @reported is none { report.started(@book.pages.size, @is_once) }
  @reported = findings

  has_work_left =
    not @unread.is_empty() or @recall?.is_behind == true or @book.pages.any(page => page.is_stale())
  @retry_at = if has_work_left { Clock.monotonic() + retry_interval } else { none }
  true
}

fn Watcher.try_to_remember(edit self) {
  edit recall = @recall else return
  has_warned = recall.is_behind
  recall.save(@book, @unlisted) catch e {
    if not has_warned { report.unremembered(e) }
  }
}

// Brings the handbook up to date with the disk. Returns none, and leaves it as it was, if something
// moved meanwhile, since the scan may then have missed a file or read the wrong one.
fn Watcher.settle(edit self, edit findings: Findings) -> Moves? {
  (disturbances, wait_end) = (@changes.trails.disturbances(), @changes.trails.undecided_until())
  @unread.add_all(@changes.take_changes())
  var found = survey.scan(@root, @book.tree, @unread)
  (contents, unread) = @read_changed_pages(found.tree, edit findings)
  if edit @recall is some(recall) {
    recall.examine(@root, found.tree, contents, unfinished: unread, touched: @unread)
  }

  since_scan = @changes.catch_up(@root)
  has_departures = since_scan.any(change => is_departure(change, found.tree))
  if has_departures or @changes.trails.disturbances() != disturbances { return none }
  if @changes.trails.undecided_until() != wait_end { return none }
  if @rescans < max_rescans and since_scan.any(change => @may_hide_file(change, found.tree)) {
    @rescans += 1
    return none
  }

  @rescans = 0
  @add_missed_files(edit found.tree, since_scan)

  for failure in found.failures { findings.add_warning("can't look at {failure.unquoted()}") }
  for draft in found.drafts {
    findings.add_warning(
      "an interrupted repair left {draft}: compare it with the page, and remove it"
    )
  }

  @changes.trails.note_scan(found.tree.identities())
  var moved = moves.decide(@changes.trails, found.tree, @unlisted)
  unlinked = @recall?.unlinked(@book) else @changes.trails.places.unlinked
  if edit @recall is some(recall) {
    moved = recall.complete(moved, @changes.trails, found.tree, @book, unlinked)
    if recall.starts_wait(moved, found.tree, @book, unlinked) and @changes.put_off(@wait) {
      return none
    }

    // A page that hasn't changed is still a new one if its twin has moved on, so it has to be read.
    unknown = handbook.page_paths(found.tree).filter(path => {
      moved.origin_of(path) is none and not contents.has(path) and not unread.has(path)
    })

    if not unknown.is_empty() {
      @unread.extend(unknown)
      @changes.look_again()
      return none
    }
  }

  // What has taken a short link's path may be part of a save, or a folder for the page to move to.
  if not @has_awaited_short_path and @book.has_short_path_taken(found.tree) {
    @has_awaited_short_path = true
    if @changes.put_off(@wait) { return none }
  }

  @has_awaited_short_path = false
  @unlisted = moved.gaps(found.tree)
  @book.note_arrivals(found.tree, moved, Clock.monotonic(), @wait)
  if edit @recall is some(recall) {
    recall.choose_versions(edit @book.pages, moved, found.tree, contents)
    @book.pages.append(recall.take_departed_pages())
  }

  dropped = @book.update(found.tree, moved, contents, unread, (now, path) => {
    survey.exists(@root, now, path)
  })

  gaps = Set.of(@unlisted)
  for edit page in @book.pages {
    page.keep_working_links(gaps, @book.tree, path => survey.exists(@root, @book.tree, path))
  }

  if edit @recall is some(recall) { recall.update(edit @book, moved, dropped) }
  @report_moves(moved, unlinked)
  if edit @reported is some(earlier) { earlier.forget_moved_pages(moved) }
  @changes.restart(@book.tracker(@wait), since_scan, @root)
  @unread = unread
  moved
}

// True if this change, made under a scan, may have hidden a file from it. In the first scan that
// may be any file, and with a memory any may be a known file's copy.
fn Watcher.may_hide_file(self, change: unix.Change, scanned: Tree) -> Bool {
  path = system.decode_file_name(change.name)
  if @recall is not none {
    return change.kind is :moved_away | :removed and not names.is_ignored(path, change.is_folder)
  }

  change.kind is :moved_away and (scanned.has(path) or @book.tree.has(path) or @reported is none)
}

// A scan may miss an unlinked file that's renamed under it, and the file would later seem new.
fn Watcher.add_missed_files(self, edit scanned: Tree, since_scan: [unix.Change]) {
  for change in since_scan {
    path = system.decode_file_name(change.name)
    origin = @changes.trails.places.origin_at(path) else continue
    if change.kind is :moved_here
        and @changes.trails.places.unlinked.has(origin)
        and not scanned.has(path) {
      scanned.add(path, @book.tree.entries[origin])
    }
  }
}

// After `rm 2.md; mv 3.md 2.md`, a link to 2.md has lost its target but doesn't look broken. So
// this is the only chance to list it.
fn Watcher.report_moves(edit self, moved: Moves, unlinked: Set<Text>) {
  for move in moved.list() {
    if not unlinked.has(move.from) { report.moved(move) }
  }

  for page in @book.pages {
    for link in page.links {
      if not page.is_displaced(link) { continue }
      report.displaced(page.path, link)
      @has_listed_displaced = true
    }
  }
}

// The tracker doesn't know the pages and folders that this scan is the first to see.
fn is_departure(change: unix.Change, scanned: Tree) -> Bool {
  path = system.decode_file_name(change.name)
  change.kind is :moved_away | :removed
    and scanned.has(path)
    and (change.is_folder or names.is_page(path))
}

// Returns the bytes of each page that may have changed, and the paths of those that it couldn't
// read whole. A writer may keep a page open for hours, so what's there so far is returned too.
fn Watcher.read_changed_pages(
  self,
  now: Tree,
  edit findings: Findings,
) -> (Map<Text, List<u8>>, Set<Text>) {
  var contents = Map<Text, List<u8>>(), unread = Set<Text>()
  for path in handbook.page_paths(now) {
    if @book.tree.entries.get(path) == now.entries.get(path) and not @unread.has(path) { continue }
    contents[path] = survey.read_whole(@root, path) catch e {
      if e.reason is not :busy | :changed | :missing {
        findings.add_warning("can't read {e.unquoted()}")
      }

      unread.add(path)
      if e.reason is not :busy { continue }
      @root.read(path) catch _ { continue }
    }
  }

  (contents, unread)
}

fn Watcher.repair_pages(edit self, moved: Moves, edit findings: Findings) {
  held = @recall?.held_pages(@book) else Set()
  for edit page in @book.pages {
    if not page.is_stale() { continue }
    if held.has(page.path) {
      findings.add_warning("can't repair {page.path} yet: the memory can't be written")
      continue
    }

    repair_page(edit page, @root, edit @changes, moved, @book.tree) catch e {
      reason = match e {
        Interrupted(stop) => fail stop
        feed.TopIsGone(stop) => fail stop
        io.Error(failure) if failure.reason is :missing => fail Interrupted {}
        io.Error(failure) => "{failure.reason}"
        pages.Unrepairable(_) => "its new links would change how it's read"
      }

      findings.add_warning("can't repair {page.path} yet: {reason}")
    }
  }
}

fn repair_page(edit page: Page, root: io.Folder, edit changes: Feed, moved: Moves, now: Tree) {
  // What's replaced is what was last read, and what replaces it is the repair of just those bytes.
  claim before replacing.replace(_, path, expected, new) {
    last read_in_place(path) returned found
      and found == expected
      and last Page.reread(bytes: expected) returned _
      and last Page.repair(bytes: expected) returned made
      and made.bytes == new
  }

  claim never uses files except [files.read, replacing.replace]

  // Each replacement is logged once, with the links of the bytes that went and of those that came.
  claim after replacing.replace returned _ { report.repaired called }
  claim report.repaired.calls.size <= 1
  claim before report.repaired(logged, repair) {
    last replacing.replace(_, path, expected, new) returned _
      and path == logged.path
      and pages.are_written_in(logged.links, expected)
      and pages.are_written_in(repair.links, new)
  }

  for _ in 0..tries_per_round {
    bytes = read_in_place(page.path, root, edit changes)
    page.reread(bytes, moved, now, path => survey.exists(root, now, path))
    if not page.is_stale() { return }

    repair = page.repair(bytes, now)
    replaced = replacing.replace(
      root, page.path, bytes, repair.bytes,
    ) catch io.Error { reason: :changed, .. } {
      continue
    }

    report.repaired(page, repair)
    if replaced.failure is some(failure) { report.unfinished(page.path, failure) }
    page.adopt(repair.links)
    if replaced.identity is some(new) { changes.trails.note_repair(page.path, new) }
    return
  }

  fail root.error(page.path, :changed)
}

// Reads a page, unless files have begun to move again. The report of a move may not have come in
// yet, so it also checks that the path still names this page and not another.
fn read_in_place(path: Str, root: io.Folder, edit changes: Feed) -> List<u8> {
  _ = changes.wait(root, 0s)
  if changes.trails.disturbances() > 0 { fail Interrupted {} }

  (bytes, source) = survey.read_identified(root, path)
  found = survey.identify(root, path) else fail Interrupted {}

  // Only the reports can say whether a new file is this page's save, or another's that has moved.
  if changes.trails.versions.first_files.get(path) != found or source != found {
    _ = changes.catch_up(root)
  }

  is_same_page = changes.trails.disturbances() == 0
    and changes.trails.may_be(path, source)
    and changes.trails.may_be(path, found)
  if not is_same_page { fail Interrupted {} }
  bytes
}

fn Watcher.find_broken_links(edit self, edit findings: Findings) {
  var unscanned = Set<Text>()
  for page in @book.pages {
    for link in page.links {
      if @book.tree.has(link.target) { continue }
      if survey.exists(@root, @book.tree, link.target) == false {
        findings.add_broken(page.path, link)
      } else {
        unscanned.add(link.target)
      }
    }
  }

  // Another page may have just moved into one's place, which the next round will find.
  @unlisted.retain(path => unscanned.has(path))
}
