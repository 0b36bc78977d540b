// The system's reports of changes, and when it's time to act on them.
import file_trees
import file_watch
import io
import system
import tasks
import unix
import ./names
import ./routes
import ./survey
import ./tracker { Tracker }

// Changes come in bursts, so even one that can't be a move waits this long for the rest.
const burst = 50ms

// A wait of no time at all would be canceled before it had looked for changes.
const shortest_wait = 1ms

// While a name may come back, the tracker is told this often that it hasn't.
const lull = 20ms

// A file that's written without a pause mustn't keep `catch_up` from returning.
const max_batches = 8

// The top folder was removed, moved or unmounted.
pub data TopIsGone {}

pub type Feed {
  watch: file_watch.TreeWatch,
  has_memory: Bool,
  pub trails: Tracker,
  changed_at: MonotonicTime?,       // the time of the first change that hasn't been acted on
  latest_change_at: MonotonicTime,  // or else the start
  touched: Set<Text> = Set(),       // the pages that were written since then, and the new files
}

// Start this before the first scan, so that nothing can change unseen between the two.
pub fn Feed.start(top: Path, wait: Duration, has_memory: Bool) -> Feed {
  watch = file_watch.watch_tree_filtered(top, [], is_hidden_folder)
  now = Clock.monotonic()
  Feed { watch, has_memory, trails: Tracker(Map(), wait), changed_at: now, latest_change_at: now }
}

// Hidden files are watched, because a rename to one is half of a save or a repair.
fn is_hidden_folder(path: [u8], is_folder: Bool) -> Bool {
  is_folder and names.is_ignored(system.decode_file_name(path), is_folder)
}

// Returns when the tree should next be looked at, or none if nothing has changed.
pub fn Feed.due(self) -> MonotonicTime? {
  claim if result is some(time) and @trails.undecided_until() is some(end) { time >= end }

  after_burst = (try @changed_at) + burst
  max(after_burst, @trails.undecided_until() else after_burst)
}

// Asks for another look at the tree, as if something had changed.
pub fn Feed.look_again(edit self) { @changed_at = @changed_at else Clock.monotonic() }

// Asks for another look once the latest change is `wait` old. Returns false if it is already.
pub fn Feed.put_off(edit self, wait: Duration) -> Bool {
  if Clock.monotonic() - @latest_change_at >= wait { return false }
  @changed_at = @latest_change_at + wait
  true
}

// Call this before a scan. It returns the paths that have changed, whose times may not show it.
pub fn Feed.take_changes(edit self) -> Set<Text> {
  @changed_at = none
  replace(edit @touched, Set())
}

// Starts again from a scan. The new tracker is told of the changes since then, or it wouldn't know
// a page that one of them saved.
pub fn Feed.restart(edit self, take trails: Tracker, since_scan: [unix.Change], root: io.Folder) {
  @trails = trails
  @trails.note_batch(since_scan, Clock.monotonic(), path => survey.identify(root, path))
}

// Takes in the next changes and returns them. There are none if `limit` passes first.
pub fn Feed.wait(edit self, root: io.Folder, limit: Duration) -> List<unix.Change> {
  started = Clock.monotonic()

  // A deadline could pass before the watch was even read, if this process were held up.
  changes = tasks.cancel_when(
    () => @watch.next_skipping(is_hidden_folder),
    () => { _ = tasks.sleep(max(limit, shortest_wait)) },
  ) else []

  if changes.is_empty() and not tasks.is_canceled() { @trails.note_caught_up(started) }
  if changes.any(change => change.kind is :watch_ended) { fail TopIsGone {} }
  @trails.note_batch(changes, Clock.monotonic(), path => survey.identify(root, path))
  for change in changes { @note(change) }
  changes
}

// Waits between rounds. It may return before `limit` with nothing new.
pub fn Feed.idle(edit self, root: io.Folder, limit: Duration) {
  _ = @wait(root, if @trails.undecided_until() is none { limit } else { min(limit, lull) })
}

fn Feed.note(edit self, change: unix.Change) {
  path = system.decode_file_name(change.name)
  if change.kind is :written | :closed_after_write {
    is_remembered =
      @has_memory and change.kind is :closed_after_write and not names.is_ignored(path, false)
    if not names.is_page(path) and not is_remembered { return }
    @touched.add(path)
  }

  if change.kind is :created | :moved_here { @touched.add(path) }

  // If a draft counted, a repair that failed would start the next try at once, for ever. So would a
  // failed write of a memory that's in the tree.
  is_memory_draft = @has_memory and file_trees.is_unfinished(routes.name_of(path))
  if not names.is_draft(path) and not is_memory_draft {
    @latest_change_at = Clock.monotonic()
    @look_again()
  }
}

// Takes in the changes that have been reported so far, and returns them. Only a wait that finds
// nothing shows that there are no more, so this is too slow to call for each page.
pub fn Feed.catch_up(edit self, root: io.Folder) -> List<unix.Change> {
  var changes = List<unix.Change>()
  for _ in 0..max_batches {
    more = @wait(root, burst)
    if more.is_empty() { break }
    changes.extend(more)
  }

  changes
}
