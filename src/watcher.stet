// The event loop. It works in rounds: once the tree is quiet, it scans it, works out what has
// moved, repairs the pages that need it, and lists what's still broken.
import io
import system
import tasks
import unix
import ./feed { Feed }
import ./handbook { Handbook, Scan }
import ./memory { Memory }
import ./memory_file
import ./moves { Decision, Moves }
import ./names
import ./pages { Page }
import ./replacing
import ./report { Findings }
import ./routes { Top }
import ./survey { Survey }
import ./tree { Tree }

part watcher/scanning, watcher/repairing

// No change may be reported when a full disk has room again, so a failed repair is also retried.
const retry_interval = 10s

type Watcher {
  root: io.Folder,
  wait: Duration,
  is_once: Bool,
  changes: Feed,
  book: Handbook,
  recall: Memory? = none,
  unread: Set<Text> = Set(),   // files to look at in the next round, even if they look unchanged
  unlisted: List<Text> = [],   // files that have left, and whose links haven't been listed yet
  reported: Findings? = none,  // none until the first round has finished
  retry_at: MonotonicTime? = none,
  rescans: Int = 0,
  has_awaited_short_path: Bool = false,  // in this round
  has_listed_displaced: Bool = false,
}

// Another watcher holds the tree's lock.
pub data AlreadyWatched {}

// Watches the tree at `top` until the task is canceled, or for just one round. After a rename, the
// old name has `wait` to come back. Returns true if a link is left broken or unrepaired.
pub fn run(top: Path, wait: Duration, memory_path: Path?, is_once: Bool) -> Bool {
  claim never uses files except [
    files.read,
    io.Folder.open_to_edit,
    io.Folder.lock,
    repair_page,
    memory_file.MemoryFile.write,
  ]

  root = io.Folder.open_to_edit(top)

  // Without a memory, one round knows of no moves, so it only reads.
  _lock = if is_once and memory_path is none {
    none
  } else {
    some(root.lock(0s) catch io.Error { reason: :busy, .. } { fail AlreadyWatched {} })
  }

  top_path = io.real_path(top)
  var watcher = Watcher {
    root,
    wait,
    is_once,
    changes: Feed.start(top, wait, has_memory: memory_path is not none),
    book: Handbook.empty(Top(top_path)),
  }

  if memory_path is some(path) {
    (recall, known_pages) = memory.open(path, watcher.root, top_path)
    watcher.recall = recall
    watcher.book.pages = known_pages
  }

  while not tasks.is_canceled() {
    watcher.changes.idle(watcher.root, watcher.time_to_next_round())
    has_run = tasks.uncanceled(forever, () => watcher.run_round_if_due())
    if has_run and is_once { return watcher.has_bad_links() }
  }

  tasks.uncanceled(forever, () => watcher.finish())
  watcher.has_bad_links()
}

fn Watcher.has_bad_links(self) -> Bool {
  @has_listed_displaced
    or @reported?.has_broken_links() == true
    or @book.pages.any(page => page.is_stale())
}

// The next run couldn't know what has moved, so this one repairs the moves that it has seen.
fn Watcher.finish(edit self) {
  _ = @changes.catch_up(@root)
  while @changes.due() is not none and not @run_round_if_due() {
    @changes.idle(@root, @time_to_next_round())
  }

  if @recall?.is_behind == true { @try_to_remember() }
}

fn Watcher.time_to_next_round(self) -> Duration {
  ((@changes.due() else @retry_at) else return forever) - Clock.monotonic()
}

// Returns true if it ran a round to the end.
fn Watcher.run_round_if_due(edit self) -> Bool {
  // A later run has to know what each link is for, before any of them is changed.
  claim before Watcher.repair_pages(watcher, _, _) {
    watcher.recall is none or (Memory.plan_repairs returned _ and Memory.save called)
  }

  if @time_to_next_round() > 0s { return false }
  var findings = Findings()
  moved = @settle(edit findings) else return false
  if edit @recall is some(recall) {
    recall.plan_repairs(@root, @book, moved)
    if @reported is none { recall.save(@book, @unlisted) } else { @try_to_remember() }
  }

  @repair_pages(moved, edit findings) catch Interrupted(_) {
    @changes.look_again()
    return false
  }

  @find_broken_links(edit findings)
  findings.print_new(since: @reported else Findings())
  if edit @recall is some(recall) { recall.note_repairs(@changes.trails) }
  @try_to_remember()
  if @reported is none { report.started(@book.pages.size, @is_once) }
  @reported = findings

  has_work_left =
    not @unread.is_empty() or @recall?.is_behind == true or @book.pages.any(page => page.is_stale())
  @retry_at = if has_work_left { Clock.monotonic() + retry_interval } else { none }
  true
}

fn Watcher.try_to_remember(edit self) {
  edit recall = @recall else return
  has_warned = recall.is_behind
  recall.save(@book, @unlisted) catch e {
    if not has_warned { report.unremembered(e) }
  }
}

// Brings the handbook up to date with the disk, and logs the moves. Returns none, and leaves it as
// it was, if the round has to start again.
fn Watcher.settle(edit self, edit findings: Findings) -> Moves? {
  // The memory examines before it decides, and a decision that's put off isn't acted on.
  claim before Memory.decide(_, _, _, _, _) { Memory.examine called }
  claim before Watcher.update(_, _, _) { last Watcher.puts_off returned false }

  (scan, since_scan) = try @scan(edit findings)
  decision = @decide(scan)
  if @puts_off(decision, scan.tree) { return none }

  @update(scan, decision.moved)
  @report_moves(decision)
  @changes.restart(@book.tracker(@wait), since_scan, @root)
  decision.moved
}

// Works out what has moved, by the trails and then by any memory.
fn Watcher.decide(edit self, scan: Scan) -> Decision {
  @changes.trails.note_scan(scan.tree.identities())
  seen = moves.decide(@changes.trails, scan.tree, @unlisted)
  edit recall = @recall
    else return Decision { moved: seen, unlinked: @changes.trails.places.unlinked }
  recall.decide(seen, @changes.trails, scan, @book)
}

// Returns true if it's too soon to act on the decision, and asks for another round.
fn Watcher.puts_off(edit self, decision: Decision, now: Tree) -> Bool {
  if decision.starts_wait and @changes.put_off(@wait) { return true }
  if not decision.pages_to_read.is_empty() {
    @unread.extend(decision.pages_to_read)
    @changes.look_again()
    return true
  }

  // What has taken a short link's path may be part of a save, or a folder for the page to move to.
  if not @has_awaited_short_path and @book.has_short_path_taken(now) {
    @has_awaited_short_path = true
    if @changes.put_off(@wait) { return true }
  }

  @has_awaited_short_path = false
  false
}

fn Watcher.update(edit self, take scan: Scan, moved: Moves) {
  @unread = scan.unfinished
  @unlisted = moved.gaps(scan.tree)
  @book.note_arrivals(scan.tree, moved, Clock.monotonic(), @wait)
  if edit @recall is some(recall) {
    recall.update(edit @book, scan, moved, (now, path) => survey.exists(@root, now, path))
  } else {
    _ = @book.update(scan, moved, (now, path) => survey.exists(@root, now, path))
  }
}

// After `rm 2.md; mv 3.md 2.md`, a link to 2.md has lost its target but doesn't look broken. So
// this is the only chance to list it.
fn Watcher.report_moves(edit self, decision: Decision) {
  for move in decision.moved.list() {
    if not decision.unlinked.has(move.from) { report.moved(move) }
  }

  if edit @reported is some(earlier) { earlier.forget_moved_pages(decision.moved) }

  for page in @book.pages {
    for link in page.links {
      if not page.is_displaced(link) { continue }
      report.displaced(page.path, link)
      @has_listed_displaced = true
    }
  }
}

fn Watcher.find_broken_links(edit self, edit findings: Findings) {
  var unscanned = Set<Text>()
  for page in @book.pages {
    for link in page.links {
      if @book.tree.has(link.target) { continue }
      if survey.exists(@root, @book.tree, link.target) == false {
        findings.add_broken(page.path, link)
      } else {
        unscanned.add(link.target)
      }
    }
  }

  // Another page may have just moved into one's place, which the next round will find.
  @unlisted.retain(path => unscanned.has(path))
}
