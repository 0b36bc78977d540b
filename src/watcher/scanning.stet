// A round's look at the disk. It only counts if nothing moved under it, since it may otherwise have
// missed a file or read the wrong one.
part of watcher

// Unlinked files may never stop moving, so they only get this many scans dropped in a row.
const max_rescans = 2

// Returns what's on the disk and the changes since, or none if the scan has to be dropped.
fn Watcher.scan(edit self, edit findings: Findings) -> (Scan, List<unix.Change>)? {
  (disturbances, wait_end) = (@changes.trails.disturbances(), @changes.trails.undecided_until())
  @unread.add_all(@changes.take_changes())
  Survey { tree, drafts, failures } = take survey.scan(@root, @book.tree, @unread)
  var scan = @read_changed_pages(tree, edit findings)
  if edit @recall is some(recall) { recall.examine(@root, scan, touched: @unread) }

  since_scan = @changes.catch_up(@root)
  has_moved = since_scan.any(change => is_departure(change, scan.tree))
    or @changes.trails.disturbances() != disturbances
    or @changes.trails.undecided_until() != wait_end
  if has_moved { return none }
  if @rescans < max_rescans and since_scan.any(change => @may_hide_file(change, scan.tree)) {
    @rescans += 1
    return none
  }

  @rescans = 0
  @add_missed_files(edit scan.tree, since_scan)
  for failure in failures { findings.add_warning("can't look at {failure.unquoted()}") }
  for draft in drafts {
    findings.add_warning(
      "an interrupted repair left {draft}: compare it with the page, and remove it"
    )
  }

  (scan, since_scan)
}

// Reads each page that may have changed. A writer may keep one open for hours, so it also takes
// what's there so far.
fn Watcher.read_changed_pages(self, take now: Tree, edit findings: Findings) -> Scan {
  var contents = Map<Text, List<u8>>(), unfinished = Set<Text>()
  for path in handbook.page_paths(now) {
    if @book.tree.entries.get(path) == now.entries.get(path) and not @unread.has(path) { continue }
    contents[path] = survey.read_whole(@root, path) catch e {
      if e.reason is not :busy | :changed | :missing {
        findings.add_warning("can't read {e.unquoted()}")
      }

      unfinished.add(path)
      if e.reason is not :busy { continue }
      @root.read(path) catch _ { continue }
    }
  }

  Scan { tree: now, contents, unfinished }
}

// The tracker doesn't know the pages and folders that this scan is the first to see.
fn is_departure(change: unix.Change, scanned: Tree) -> Bool {
  path = system.decode_file_name(change.name)
  change.kind is :moved_away | :removed
    and scanned.has(path)
    and (change.is_folder or names.is_page(path))
}

// True if this change, made under a scan, may have hidden a file from it. In the first scan that
// may be any file, and with a memory any may be a known file's copy.
fn Watcher.may_hide_file(self, change: unix.Change, scanned: Tree) -> Bool {
  path = system.decode_file_name(change.name)
  if @recall is not none {
    return change.kind is :moved_away | :removed and not names.is_ignored(path, change.is_folder)
  }

  change.kind is :moved_away and (scanned.has(path) or @book.tree.has(path) or @reported is none)
}

// A scan may miss an unlinked file that's renamed under it, and the file would later seem new.
fn Watcher.add_missed_files(self, edit scanned: Tree, since_scan: [unix.Change]) {
  for change in since_scan {
    path = system.decode_file_name(change.name)
    origin = @changes.trails.places.origin_at(path) else continue
    if change.kind is :moved_here
        and @changes.trails.places.unlinked.has(origin)
        and not scanned.has(path) {
      scanned.add(path, @book.tree.entries[origin])
    }
  }
}
