// Decides what a rename means, once both of its halves are in, and acts on that.
part of tracker

// `carried` has each tracked file's origin, by its path below the renamed one. `from` is empty if
// the file came from out of sight.
data Rename { from: Text, to: Text, is_folder: Bool, carried: Map<Text, Text> }

// A rename over the file with this origin.
data Overwrite { from: Text, to: Text, origin: Text }

// Each Text is a file's origin. A repair swaps a page with its draft, in two renames.
type Meaning =
  | into_draft(Text)      // The page goes to its draft's name, so it's really still in place.
  | of_draft              // It's any other rename to or from a draft's name, and moves nothing.
  | aside                 // The file goes to a hidden or backup name.
  | stranger              // It isn't on any trail.
  | swap_back(Text)       // It goes straight back from over another, as in a swap.
  | new_version           // It was only just made, and takes an older file's name.
  | stand_in(Text, Text)  // The second has no links, and replaces the first.
  | move

// Returns the origin of the file or the folder that was itself renamed.
fn Rename.origin(self) -> Str? { try @carried.get("") }

// The first meaning that fits is the one that counts.
fn Tracker.meaning_of(self, rename: Rename, now: MonotonicTime) -> Meaning {
  claim if result is :stand_in(_, stand_in) {
    rename.origin() == stand_in and @places.unlinked.has(stand_in)
  }

  if names.is_draft(rename.to) { return :into_draft(rename.origin() else return :of_draft) }
  if names.is_ignored(rename.to, rename.is_folder) { return :aside }
  if names.is_draft(rename.from) { return :of_draft }
  if rename.carried.is_empty() { return :stranger }
  if @overwrite is some(first) and first.from == rename.to and first.to == rename.from {
    return :swap_back(first.origin)
  }

  if @is_new_version(rename, now) { return :new_version }
  older = @replaced_by_unlinked(rename) else return :move
  :stand_in(older, rename.origin() else return :move)
}

// If a file that's on no trail comes in time to an ordinary name, returns the one that it's for.
spec fn Tracker.awaiting(self, rename: Rename) -> Text? {
  if not rename.is_folder
      and rename.carried.is_empty()
      and not names.is_draft(rename.from)
      and not names.is_ignored(rename.to, false)
      and not names.is_draft(rename.to)
      and @places.is_in_time(rename.to) {
    @places.holder_of(rename.to)
  } else {
    none
  }
}

fn Tracker.finish_rename(
  edit self,
  rename: Rename,
  now: MonotonicTime,
  identify: fn(Str) -> Identity?,
) {
  // A file keeps its hold on the name that it has just left.
  claim if (old @places.vacancies).get(rename.from)?.origin is some(origin)
      and not @places.unlinked.has(origin)
      and (old @places).may_come_back(origin, rename.from)
      and rename.carried.get("") == origin
      and (every below, _ in rename.carried { below == "" })
      and not (old @places).has(origin)
      and not rename.is_folder
      and rename.to != rename.from
      and not names.is_draft(rename.from)
      and (old self).may_be_backup(origin, rename.from, rename.to) {
    @places.holder_of(rename.from) == origin
      and (if @places.vacancies.has(rename.from) {
        @places.vacancies.get(rename.from) == (old @places.vacancies).get(rename.from)
      })
  }

  // A file that's surely new brings back a name that's awaited.
  claim if (old self).awaiting(rename) is some(origin)
      and (old @occupants).at(rename.from) is :new {
    @places.origin_at(rename.to) == origin
  }

  // So does one that only the disk shows to be new. This one supposes that the disk stays as it is.
  claim if (old self).awaiting(rename) is some(origin)
      and (old self).is_unknown(identify(rename.to)) {
    @places.origin_at(rename.to) == origin
  }

  (meaning, occupant) = (@meaning_of(rename, now), @occupants.at(rename.from))
  @overwrite = none
  @occupants.note_rename(rename.from, rename.to)
  if meaning is not :into_draft(_) and @has_linked(rename.carried) { @disturbed += 1 }
  if meaning is :move { @release_stand_in(rename, identify) }
  if @shows_new_file(rename, meaning, occupant, now) { @versions.note_new_file() }

  match meaning {
    :into_draft(page) => @places.settle_at(page, rename.from)
    :of_draft => {}
    :aside => if rename.origin() is some(origin) { @places.put_aside(origin, rename.to) }
    :stranger => if not rename.is_folder {
      @note_stranger(rename.to, occupant is not :new, identify(rename.to))
    }
    :swap_back(other) => @note_swap(rename, other)
    :new_version => @note_new_version(rename)
    :stand_in(older, stand_in) => @stand_in_for(older, stand_in, rename.to, now)
    :move => @follow_move(rename, now)
  }

  if meaning is :aside | :move and occupant is :unseen { @occupants.check_later(rename.to) }
}

// True if the rename puts a file that was only just made in an ordinary place, or may be a swap
// that does. An empty folder doesn't count.
fn Tracker.shows_new_file(
  self,
  rename: Rename,
  meaning: Meaning,
  occupant: Occupant,
  now: MonotonicTime,
) -> Bool {
  match meaning {
    :stranger => not rename.is_folder and occupant is :new
    :new_version => not rename.is_folder or rename.carried.size > 1
    :move => @places.origin_at(rename.to) is some(other)
      and @is_newcomer(other, now)
      and @may_be_swapping_in(rename, other, now)
    :into_draft(_) | :of_draft | :aside | :swap_back(_) | :stand_in(_, _) => false
  }
}

// Handles a file that isn't on any trail. It's usually an editor's temporary file, but a suspect
// may be a page of ours whose trail has a gap, and then no name has come back.
fn Tracker.note_stranger(edit self, path: Str, is_suspect: Bool, identity: Identity?) {
  claim keeps_other_names(old @places, @places, path)
  claim if (not is_suspect or (old self).is_unknown(identity))
      and (old @places).is_in_time(path)
      and (old @places).holder_of(path) is some(origin) {
    @places.origin_at(path) == origin
  }

  if is_suspect {
    @occupants.check_later(path)
    if identity is some(found) and @versions.owner_of(found) is not none { return }

    // It has already moved on, so there's no telling. A page that's in sight keeps its trail.
    if identity is none and @places.vacancies.get(path) is some(left) and @places.has(left.origin) {
      return
    }
  }

  @welcome(path)
  if not is_suspect { @disown_at(path) }

  // If the save is only a guess, a page keeps the file that it's known by, unless the disk shows
  // one that's new.
  if is_suspect and identity is none and @places.origin_at(path) is some(origin) {
    if @versions.successor_of(origin) is not none { @versions.stop_looking(origin) }
  }

  if @places.origin_at(path) is none { @occupants.check_later(path) }
}

// A swap is reported as a rename there and back. The disk will show if it really was just that.
fn Tracker.note_swap(edit self, rename: Rename, other: Str) {
  @places.settle_at(other, rename.to)
  if rename.origin() is some(origin) { @places.settle_at(origin, rename.from) }
  @occupants.check_later(rename.to)
}

// True if what's renamed was only just made, and takes the name of something older. That's a save,
// whether or not a scan happened to see its temporary file.
fn Tracker.is_new_version(self, rename: Rename, now: MonotonicTime) -> Bool {
  (older, left_at) = match (@places.origin_at(rename.to), @places.vacancies.get(rename.to)) {
    (some(origin), _) => (origin, now)
    (none, some(vacancy)) if not @places.has_expired(vacancy) => (vacancy.origin, vacancy.since)
    else => return false
  }

  is_lasting = not @is_newcomer(older, left_at) and not @places.unlinked.has(older)
  @are_newcomers(rename, left_at) and (is_lasting or not @has_linked(rename.carried))
}

fn Tracker.are_newcomers(self, rename: Rename, time: MonotonicTime) -> Bool {
  rename.carried.all((_, origin) => @is_newcomer(origin, time))
}

fn Tracker.note_new_version(edit self, rename: Rename) {
  claim keeps_other_names(old @places, @places, rename.to)
  claim if rename.origin() is some(temporary) { @places.exits.get(temporary) == :removed }

  for _, temporary in rename.carried {
    @versions.disown(temporary)
    @versions.supersede(temporary)
  }

  if not rename.is_folder { @note_stranger(rename.to, false, none) }
  if rename.origin() is some(temporary) { @places.note_exit(temporary, :removed) }
}

// An unlinked file of any age is a new version of one that it's moved straight over, or that left
// the name for a backup. Returns the origin of that one.
fn Tracker.replaced_by_unlinked(self, rename: Rename) -> Text? {
  holder = @places.origin_at(rename.to)
  older = try (holder else @places.vacancies.get(rename.to)?.origin)
  if holder is none and @places.exits.get(older) != :set_aside { return none }
  if @places.unlinked.has(older) or @has_linked(rename.carried) { none } else { older }
}

fn Tracker.stand_in_for(edit self, origin: Str, stand_in: Str, place: Str, now: MonotonicTime) {
  @name_taken_at = now
  @versions.note_stand_in(origin, stand_in)
  @places.settle_at(origin, place)
  if names.is_page(origin) { @occupants.note_new(place) }
}

fn Tracker.has_stand_in_from(self, origin: Str, path: Str) -> Bool {
  @versions.stand_in_of(origin) is some(stand_in)
    and @places.vacancies.get(path)?.origin == stand_in
}

// A file wasn't replaced after all if it moves on from its backup name, or if this is the second
// half of a swap. Then its stand-in is itself again, and both files are looked at afresh.
fn Tracker.release_stand_in(edit self, rename: Rename, identify: fn(Str) -> Identity?) {
  claim if rename.origin() is some(origin)
      and not (old @places).has(origin)
      and (names.is_page(origin) or not (old self).has_stand_in_from(origin, rename.to)) {
    identical(@places, old @places)
  }

  origin = rename.origin() else return
  stand_in = @versions.stand_in_of(origin) else return
  is_swap = @has_stand_in_from(origin, rename.to)
    and identify(rename.to) != @versions.first_files.get(stand_in)
  if not @places.has(origin) and not is_swap { return }
  place = copy (@places.of(origin) else rename.from)
  @places.settle_at(stand_in, place)
  @versions.disown(origin)
  @versions.look_for_successor(origin)
  @versions.look_for_successor(stand_in)
}

fn Tracker.follow_move(edit self, rename: Rename, now: MonotonicTime) {
  claim if rename.origin() is some(origin) and (every below, _ in rename.carried { below == "" }) {
    keeps_other_names(old @places, @places, rename.to) and not @places.exits.has(origin)
  }

  if @places.origin_at(rename.to) is some(other) {
    if @may_be_swapping_in(rename, other, now) {
      @versions.disown(other)
    } else if not rename.is_folder {
      @overwrite = Overwrite { from: rename.from, to: rename.to, origin: other }
    }
  }

  if @places.vacancies.get(rename.to) is some(left) and @places.is_missed(left.origin) {
    if rename.origin() != left.origin { @name_taken_at = now }
  }

  spec before = @places
  for below, origin in rename.carried {
    invariant if (every name, _ in rename.carried { name == "" }) {
      keeps_other_names(before, @places, rename.to)
        and (if rename.origin() is some(moved) { _rest.has("") or not @places.exits.has(moved) })
    }

    @places.settle_at(origin, "{rename.to}{below}")
  }
}

// True if a rename over `other` may be half of a swap that makes that the file's new version.
fn Tracker.may_be_swapping_in(self, rename: Rename, other: Str, now: MonotonicTime) -> Bool {
  (@is_newcomer(other, now) and not @are_newcomers(rename, now))
    or (@places.unlinked.has(other) and names.is_page(rename.from))
}
