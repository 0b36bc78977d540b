// Repairs the pages whose links miss their targets, for as long as nothing else moves.
part of watcher

// A page that keeps changing under its repair is left for the next round after this many tries.
const tries_per_round = 3

// Files began to move again, so a path may no longer name the page that it did.
data Interrupted {}

fn Watcher.repair_pages(edit self, moved: Moves, edit findings: Findings) {
  held = @recall?.held_pages(@book) else Set()
  for edit page in @book.pages {
    if not page.is_stale() { continue }
    if held.has(page.path) {
      findings.add_warning("can't repair {page.path} yet: the memory can't be written")
      continue
    }

    repair_page(edit page, @root, edit @changes, moved, @book.tree) catch e {
      reason = match e {
        Interrupted(stop) => fail stop
        feed.TopIsGone(stop) => fail stop
        io.Error(failure) if failure.reason is :missing => fail Interrupted {}
        io.Error(failure) => "{failure.reason}"
        pages.Unrepairable(_) => "its new links would change how it's read"
      }

      findings.add_warning("can't repair {page.path} yet: {reason}")
    }
  }
}

fn repair_page(edit page: Page, root: io.Folder, edit changes: Feed, moved: Moves, now: Tree) {
  // What's replaced is what was last read, and what replaces it is the repair of just those bytes.
  claim before replacing.replace(_, path, expected, new) {
    last read_in_place(path) returned found
      and found == expected
      and last Page.reread(bytes: expected) returned _
      and last Page.repair(bytes: expected) returned made
      and made.bytes == new
  }

  claim never uses files except [files.read, replacing.replace]

  // Each replacement is logged once, with the links of the bytes that went and of those that came.
  claim after replacing.replace returned _ { report.repaired called }
  claim report.repaired.calls.size <= 1
  claim before report.repaired(logged, repair) {
    last replacing.replace(_, path, expected, new) returned _
      and path == logged.path
      and pages.are_written_in(logged.links, expected)
      and pages.are_written_in(repair.links, new)
  }

  for _ in 0..tries_per_round {
    bytes = read_in_place(page.path, root, edit changes)
    page.reread(bytes, moved, now, path => survey.exists(root, now, path))
    if not page.is_stale() { return }

    repair = page.repair(bytes, now)
    replaced = replacing.replace(
      root, page.path, bytes, repair.bytes,
    ) catch io.Error { reason: :changed, .. } {
      continue
    }

    report.repaired(page, repair)
    if replaced.failure is some(failure) { report.unfinished(page.path, failure) }
    page.adopt(repair.links)
    if replaced.identity is some(new) { changes.trails.note_repair(page.path, new) }
    return
  }

  fail root.error(page.path, :changed)
}

// Reads a page, unless files have begun to move again. The report of a move may not have come in
// yet, so it also checks that the path still names this page and not another.
fn read_in_place(path: Str, root: io.Folder, edit changes: Feed) -> List<u8> {
  _ = changes.wait(root, 0s)
  if changes.trails.disturbances() > 0 { fail Interrupted {} }

  (bytes, source) = survey.read_identified(root, path)
  found = survey.identify(root, path) else fail Interrupted {}

  // Only the reports can say whether a new file is this page's save, or another's that has moved.
  if changes.trails.versions.first_files.get(path) != found or source != found {
    _ = changes.catch_up(root)
  }

  is_same_page = changes.trails.disturbances() == 0
    and changes.trails.may_be(path, source)
    and changes.trails.may_be(path, found)
  if not is_same_page { fail Interrupted {} }
  bytes
}
