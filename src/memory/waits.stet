// Decides when what the memory shows may be only half of what's going on, such as a save or a copy
// whose original is about to be removed. The round is then put off for a wait.
import ../matching { Content, Files }
import ../moves { Moves }
import ../names
import ../routes
import ../tracker { Identity }
import ./search { Search }

pub type Waits {
  has_caught_up: Bool = false,  // A round has been finished since the start.
  awaited: Set<Text> = Set(),   // the paths for which this round has been put off
}

pub fn Waits.new() -> Waits { Waits {} }

// True if these moves should be judged again after a wait. That's only so once for each path.
pub fn Waits.starts_wait(edit self, moved: Moves, search: Search) -> Bool {
  count = @awaited.size
  @awaited.extend(@names_that_may_come_back(moved, search))
  if @has_caught_up { @awaited.extend(new_copies(moved, search)) }
  @awaited.size > count
}

pub fn Waits.end_round(edit self) {
  @has_caught_up = true
  @awaited = Set()
}

// A run may start in the middle of a save, and a slow save's temporary file may seem to be the page
// that has left.
fn Waits.names_that_may_come_back(self, moved: Moves, search: Search) -> List<Text> {
  moved.list().filter_map(move => {
    is_unseen = not @has_caught_up or search.known.departed.has(move.from)
    is_settled =
      search.now.has(move.from) or search.now.is_folder(move.to) or search.unlinked.has(move.from)
    if is_unseen and not is_settled { copy move.from } else { none }
  })
}

// The new copies of files, and hard links to them, whose originals may be about to be removed. They
// only count if that would matter to a link.
fn new_copies(moved: Moves, search: Search) -> List<Text> {
  targets = search.book.targets()
  var changed = Files(), originals = Set<Content>()
  var linked_contents = Set<Content>(), linked_identities = Set<Identity>()
  for path, marks in search.present {
    if moved.origin_of(path) is some(origin)
        and search.known.files.get(origin)?.content == marks.content {
      originals.add(marks.content)
      if not names.is_page(origin) and not routes.is_at_or_below(origin, targets) { continue }
      linked_contents.add(marks.content)
      linked_identities.add(marks.identity)
      if search.unrepaired.get(origin) is some(version) {
        linked_contents.add(:bytes(version.digest))
      }
    } else {
      changed[path] = marks
    }
  }

  changed.retain((path, marks) => {
    is_copy =
      linked_contents.has(marks.content) or (originals.has(marks.content) and targets.has(path))
    may_be_half_copied =
      marks.content is :unknown and names.is_page(path) and moved.origin_of(path) is none
    may_be_half_copied
      or linked_identities.has(marks.identity)
      or (is_copy and marks.content is :bytes(_))
  })

  changed.keys()
}
