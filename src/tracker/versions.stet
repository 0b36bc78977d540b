// Which file on the disk each tracked one is now. An editor's save may put a new file in a page's
// place, so a page is known by its *first* file, or by the *successor* that was found there since.
import ../names
import ../tracker { Identity }

// What the reports have shown of a file's saves.
type Save =
  | unseen      // It has none, or its successor is only a guess.
  | kept_file   // It was written in place, or its first file was found there again.
  | other_file  // Its first file is only a backup now, whether or not it has a successor yet.

// What has become of one file. Any kind of save goes with or without a successor, since a disk with
// no birth times gives a file another identity at each edit.
data History {
  save: Save = :unseen,
  successor: Identity? = none,
  stand_in: Text? = none,       // the origin of the unlinked file that came as its new version
  is_superseded: Bool = false,  // It was once seen to become a backup, or another's new version.
}

pub type Versions {
  pub readonly first_files: Map<Text, Identity>,  // by origin
  owners: Map<Identity, Text>,                    // the reverse
  histories: Map<Text, History> = Map(),          // by origin, for those that have any
  successor_owners: Map<Identity, Text> = Map(),
  // The files whose successors are still to be looked for, in that order.
  pub readonly to_identify: Set<Text> = Set(),
  // A file was seen to be made, so the changes haven't all been renames.
  pub readonly has_new_file: Bool = false,
}
  // A page's save is never undone, so it has no stand-in to give back. Nor has an unsaved file.
  claim every origin, history in @histories {
    if history.stand_in is not none { not names.is_page(origin) and history.save is not :unseen }
  }

pub fn Versions.new(take first_files: Map<Text, Identity>, unlinked: Set<Text>) -> Versions {
  var owners = Map<Identity, Text>()
  for path, identity in first_files {
    // Hard links share an identity, and it's the one with links that has to be recognized.
    if not (owners.has(identity) and unlinked.has(path)) { owners[identity] = path }
  }

  Versions { first_files, owners }
}

fn Versions.save_of(self, origin: Str) -> Save { @histories.get(origin)?.save else :unseen }

pub fn Versions.is_replaced(self, origin: Str) -> Bool { @save_of(origin) is :other_file }

pub fn Versions.successor_of(self, origin: Str) -> Identity? {
  (try @histories.get(origin)).successor
}

pub fn Versions.stand_in_of(self, origin: Str) -> Text? { (try @histories.get(origin)).stand_in }

pub fn Versions.is_superseded(self, origin: Str) -> Bool {
  @histories.get(origin)?.is_superseded == true
}

// Returns the file that a page was last known to be, or none if that has been replaced since.
pub fn Versions.latest(self, origin: Str) -> Identity? {
  if @successor_of(origin) is some(successor) { return successor }
  if @is_replaced(origin) { none } else { try @first_files.get(origin) }
}

pub fn Versions.first_owner_of(self, identity: Identity) -> Str? { try @owners.get(identity) }

pub fn Versions.successor_owner_of(self, identity: Identity) -> Str? {
  try @successor_owners.get(identity)
}

// Once a page has been saved, the file that it used to be is only a backup.
pub fn Versions.owner_of(self, identity: Identity) -> Str? {
  if @successor_owner_of(identity) is some(origin) { return origin }
  origin = try @first_owner_of(identity)
  if @latest(origin) == identity { origin } else { none }
}

// A page that has been saved has let go of its file. A new one can get the same identity, since a
// disk's times are coarse.
pub fn Versions.is_taken(self, identity: Identity) -> Bool {
  origin = @first_owner_of(identity) else return false
  not @is_replaced(origin) and @successor_of(origin) is none
}

pub fn Versions.note_new_file(edit self) { @has_new_file = true }

pub fn Versions.note_write(edit self, origin: Str) {
  edit history = @histories.get_or_insert(origin, History {})
  if history.save is :unseen { history.save = :kept_file }
}

// Stops knowing a page by any file that it has been.
pub fn Versions.disown(edit self, origin: Str) {
  @forget_successor(origin)
  edit history = @histories.get_or_insert(origin, History {})
  history.save = :other_file
  history.stand_in = none
}

pub fn Versions.supersede(edit self, origin: Str) {
  @histories.get_or_insert(origin, History {}).is_superseded = true
}

// For a page, that's a save. Two pictures may yet turn out to be trading names.
pub fn Versions.note_stand_in(edit self, origin: Str, stand_in: Str) {
  @disown(stand_in)
  @supersede(stand_in)
  @disown(origin)
  if not names.is_page(origin) { @histories[origin].stand_in = stand_in }
  @look_for_successor(origin)
}

pub fn Versions.look_for_successor(edit self, origin: Str) { @to_identify.add(origin) }
pub fn Versions.stop_looking(edit self, origin: Str) { @to_identify.swap_remove(origin) }

// Takes in the file that was found in a page's place. A look may come too late and find another
// page's file, and then this page is still to be identified.
pub fn Versions.note_successor(
  edit self,
  origin: Str,
  identity: Identity,
  is_in_sight: fn(Str) -> Bool,
) {
  if not @owners.has(identity) { @note_new_file() }
  is_first_file = @first_files.get(origin) == identity
  if @is_taken(identity) and not is_first_file { return }

  // A page that was seen to be saved takes the file from one that was found with it earlier, if
  // that was only a guess or can be looked for again.
  if @successor_owners.get(identity) is some(other) and other != origin {
    if @save_of(origin) is :unseen { return }
    if @save_of(other) is not :unseen and not is_in_sight(other) { return }
    @to_identify.add(other)
    @forget_successor(copy other)
  }

  @stop_looking(origin)
  if is_first_file { return @go_back_to_first_file(origin) }
  @forget_successor(origin)
  @histories.get_or_insert(origin, History {}).successor = identity
  @successor_owners[identity] = origin
}

// The file that a repair has made counts as the page's first.
pub fn Versions.note_repair(edit self, origin: Str, identity: Identity) {
  @go_back_to_first_file(origin)
  @first_files[origin] = identity
  @owners[identity] = origin
}

// Knows each file by its first one again. A folder that was superseded stays so.
pub fn Versions.forget_replacements(edit self) {
  for origin in @histories.keys() {
    @go_back_to_first_file(origin)
    edit history = @histories[origin]
    history.stand_in = none
    history.is_superseded = history.is_superseded and @first_files[origin].is_folder
  }
}

fn Versions.go_back_to_first_file(edit self, origin: Str) {
  @forget_successor(origin)
  edit history = @histories.get(origin) else return
  if history.save is :other_file { history.save = :kept_file }
}

fn Versions.forget_successor(edit self, origin: Str) {
  edit history = @histories.get(origin) else return
  if history.successor.take() is some(previous) { @successor_owners.swap_remove(previous) }
}
