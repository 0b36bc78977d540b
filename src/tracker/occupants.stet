// What the reports say of the file that has each name, whatever the trails say. A trail can have a
// gap, so a file that's on none may still be a tracked one.
import ../names

pub type Occupant =
  | new            // It was seen to be made, so it's no tracked file.
  | maybe_tracked  // Nothing has shown that it's new.
  | unseen         // It may be tracked, and how it got there is unknown until the disk is asked.

pub type Occupants {
  arrivals: Map<Text, Occupant> = Map(),  // the file that last came to each name
  to_check: Set<Text> = Set(),            // These are `unseen` until the end of the batch.
}

pub fn Occupants.new() -> Occupants { Occupants {} }

// "" stands for somewhere out of sight. A file can reach an ordinary name with no report or
// listing, so one there is only new if it was seen to be.
pub fn Occupants.at(self, path: Str) -> Occupant {
  if path.is_empty() or @to_check.has(path) { return :unseen }
  @arrivals.get(path) else (if names.is_ignored(path, false) { :new } else { :maybe_tracked })
}

// Unlike `at`, this takes a report's word even if the name is still to be checked.
pub fn Occupants.was_reported_new(self, path: Str) -> Bool { @arrivals.get(path) == :new }

pub fn Occupants.note_new(edit self, path: Str) { @arrivals[path] = :new }
pub fn Occupants.note_maybe_tracked(edit self, path: Str) { @arrivals[path] = :maybe_tracked }

// A draft is a new file, but the page that it repairs isn't.
pub fn Occupants.note_rename(edit self, from: Str, to: Str) {
  is_new = @at(from) is :new and not names.is_draft(from)
  @arrivals[to] = if is_new { :new } else { :maybe_tracked }
}

// No trail accounts for this path, so the disk has to be asked which file has it.
pub fn Occupants.check_later(edit self, path: Str) { @to_check.add(path) }

// Call this at the end of a batch.
pub fn Occupants.take_unchecked(edit self) -> Set<Text> { replace(edit @to_check, Set()) }
