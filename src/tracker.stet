// Follows files through the renames that the system reports, and tells a move from a save.
//
// A file's *origin* is its path when the tree was last settled, and its *place* is its path now.
// An *unlinked* file isn't a page or a link's target. It's only followed to tell it from a new
// file.
import system
import unix
import ./names
import ./tracker/occupants { Occupants }
import ./tracker/places { Places, keeps_other_names }
import ./tracker/versions { Versions }

part proofs/saving

// What stays the same when a file is renamed. A disk reuses inodes, so it includes a time.
pub data Identity { device: Int, inode: Int, born: system.FileTime, is_folder: Bool = false }

// A rename over the file with this origin.
data Overwrite { from: Text, to: Text, origin: Text }

// The first half of a rename. `carried` has each file's origin, by its path below the renamed one.
data Departure { from: Text, carried: Map<Text, Text> }

pub type Tracker {
  pub readonly places: Places,
  pub readonly versions: Versions,
  occupants: Occupants = Occupants(),
  newcomers: Map<Text, MonotonicTime>,  // when each file that may be a temporary one was first seen
  departures: Map<Int, Departure> = Map(),  // by the number that both halves of a rename share
  overwrite: Overwrite? = none,  // the last rename, if it may be the first half of a swap
  lost_events_at: MonotonicTime? = none,
  // When another file last took a name that was missed. That may leave no vacancy to wait for.
  name_taken_at: MonotonicTime? = none,
  // If this hasn't changed, every file is still where it was, apart from unlinked ones.
  pub readonly disturbances: Int = 0,
}

// Tracks the files at these paths. A name counts as having come back if it does so within `wait`.
pub fn Tracker.new(
  take identities: Map<Text, Identity>,
  wait: Duration,
  take newcomers: Map<Text, MonotonicTime> = Map(),
  take unlinked: Set<Text> = Set(),
) -> Tracker {
  places = Places(identities.keys(), wait, unlinked)
  versions = Versions(identities, places.unlinked)
  Tracker { places, versions, newcomers }
}

// Returns when no more names can come back, or none if there are none to wait for.
pub fn Tracker.undecided_until(self) -> MonotonicTime? {
  claim every _, vacancy in @places.vacancies {
    if not @places.unlinked.has(vacancy.origin) or @places.exits.get(vacancy.origin) == :set_aside {
      result is some(time) and time >= vacancy.since + @places.wait
    }
  }

  var latest = @lost_events_at
  if @name_taken_at is some(time) { latest = max(latest else time, time) }
  for _, vacancy in @places.vacancies {
    if @places.is_missed(vacancy.origin) { latest = max(latest else vacancy.since, vacancy.since) }
  }

  latest.map(time => time + @places.wait)
}

pub fn Tracker.note_caught_up(edit self, time: MonotonicTime) { @places.note_caught_up(time) }

// A file that's new to us may be a saved version of this one, but another tracked file isn't.
pub fn Tracker.may_be(self, origin: Str, identity: Identity) -> Bool {
  if @versions.first_files.get(origin) == identity { return true }
  if @places.unlinked.has(origin) and not @places.has(origin) { return false }

  // A successor is identified a moment late, and may be wrong, so a whole trail counts for more.
  if @lost_events_at is not none and @versions.successor_owner_of(identity) is some(owner) {
    return owner == origin
  }

  not @versions.is_taken(identity)
}

// Takes in changes that were reported together. `identify` says which file has a path now, which
// may be well after a change. So the renames come first, and then what the disk shows.
pub fn Tracker.note_batch(
  edit self,
  changes: [unix.Change],
  now: MonotonicTime,
  identify: fn(Str) -> Identity?,
) {
  var last_exits = Map<List<u8>, Int>()
  for index, change in changes {
    if change.kind is :moved_away | :removed { last_exits[change.name] = index }
  }

  for index, change in changes {
    if change.was_listed { continue }

    // If the file has left again since, any that has its name now is another.
    has_left = last_exits.get(change.name) is some(exit) and exit > index
    @note(change, now, path => if has_left { none } else { identify(path) })
  }

  @identify_saved_files(identify)
  for change in changes {
    if change.was_listed { @note(change, now, identify) }
  }

  for path in @occupants.take_unchecked() { @recognize(path, false, now, identify) }
}

// A swap is reported as two renames, and the second seems to leave a name that's still there. So a
// name has come back if a scan finds a new file there that no report accounts for.
pub fn Tracker.note_scan(edit self, scanned: Map<Text, Identity>) {
  for path in @places.vacancies.keys() {
    identity = scanned.get(path) else continue
    origin = copy @places.vacancies[path].origin
    is_new = @versions.owner_of(identity) is none or @versions.successor_of(origin) == identity
    if is_new and not identity.is_folder and @places.may_come_back(origin, path) {
      @places.settle_at(origin, path)
    }
  }

  if @was_only_renamed(scanned) { @go_by_identities(scanned) }
}

// True if the scan found no new file, and every page and linked file as it was.
fn Tracker.was_only_renamed(self, scanned: Map<Text, Identity>) -> Bool {
  if @versions.has_new_file { return false }
  var found = Set<Identity>()
  for path, identity in scanned {
    if identity.is_folder { continue }
    owner = @versions.first_owner_of(identity) else return false
    found.add(identity)

    // An unlinked file of any age may have been swapped in as a page's new version.
    is_version = @places.unlinked.has(owner) and @versions.is_replaced(owner)
    if is_version and @places.origin_at(path) is some(origin) and names.is_page(origin) {
      return false
    }
  }

  @versions.first_files.all((origin, identity) => {
    identity.is_folder or @places.unlinked.has(origin) or found.has(identity)
  })
}

// A trail with a gap can make one file seem to be another, or to replace it. This undoes all that.
fn Tracker.go_by_identities(edit self, scanned: Map<Text, Identity>) {
  @versions.forget_replacements()
  for path, identity in scanned {
    origin = copy (@versions.first_owner_of(identity) else continue)
    if identity.is_folder or @places.unlinked.has(origin) { continue }

    // Hard links share an identity, so one that's at the end of its trail is left there.
    is_claimed =
      @places.origin_at(path) is some(holder) and @versions.first_files[holder] == identity
    is_placed = @places.of(origin) is some(place) and scanned.get(place) == identity
    if not is_claimed and not is_placed { @places.settle_at(origin, path) }
  }
}

fn Tracker.note(
  edit self,
  change: unix.Change,
  now: MonotonicTime,
  identify: fn(Str) -> Identity?,
) {
  path = system.decode_file_name(change.name)
  set_aside = @places.forget_aside(path)  // After any change but a rename, it's another file.
  match change.kind {
    :moved_away => {
      var carried = @vacate(path, change.is_folder, now)
      if set_aside is some(origin) and carried.is_empty() and @pick_up(origin, now) {
        carried[""] = origin
      }

      @departures[change.move_id] = Departure { from: path, carried }
    }
    :removed => {
      // A successor may be so new that the next file to be made gets its inode and its time.
      // But if the trail is only a guess, it may be another file that has gone.
      if @places.origin_at(path) is some(origin)
          and @versions.successor_of(origin) is not none
          and @occupants.at(path) is not :unseen {
        @versions.disown(copy origin)
      }

      for _, origin in @vacate(path, false, now) { @places.note_exit(origin, :removed) }
    }
    :moved_here => {
      departure = @departures.swap_remove(change.move_id)
        else Departure { from: "", carried: Map() }
      @finish_rename(departure, path, change.is_folder, now, identify)
    }
    :created if change.was_listed => {
      @occupants.note_maybe_tracked(path)
      @recognize(path, change.is_folder, now, identify)
    }
    :created => if not change.is_folder {
      @occupants.note_new(path)
      @welcome(path)
      @note_new_file(path)
    }
    :events_lost => {
      @lost_events_at = now
      @disturbances += 1
      for vacant in @places.vacancies.keys() {
        if identify(vacant) is not none { @welcome(vacant) }
      }
    }
    // On a disk with no birth times, an edit changes a file's identity.
    :closed_after_write if not change.was_listed => {
      if @places.origin_at(path) is some(origin) { @versions.note_write(origin) }
      @note_save(path)
    }
    :written | :closed_after_write | :metadata_changed | :watch_ended | :unreadable => {}
  }
}

// A file that was set aside is moving on. Unless a new file took its name, it wasn't a backup.
fn Tracker.pick_up(edit self, origin: Str, now: MonotonicTime) -> Bool {
  if @places.of(origin) is some(place) and @versions.stand_in_of(origin) is none {
    if @occupants.was_reported_new(place) { return false }

    // If the unknown file that took its name was new after all, the scan will find it there.
    _ = @places.leave(copy place, now)
  }

  if not @places.has(origin) { @places.note_exit(origin, :out_of_sight) }
  if not @places.unlinked.has(origin) { @disturbances += 1 }
  true
}

// Records the file that a repair has put in the place of the page at `path`.
pub fn Tracker.note_repair(edit self, path: Str, identity: Identity) {
  origin = copy (@places.origin_at(path) else return)
  @versions.note_repair(origin, identity)
}

// Links mustn't follow the page's old file from now on, even if the new one is never seen.
fn Tracker.note_new_file(edit self, path: Str) {
  if not names.is_ignored(path, false) { @versions.note_new_file() }
  if @places.origin_at(path) is some(origin) { @versions.disown(copy origin) }
}

fn Tracker.note_save(edit self, path: Str) {
  if @places.origin_at(path) is some(origin) { @versions.look_for_successor(origin) }
}

// Looks for each saved page's new file at the end of its trail, since another may have the path
// where it was saved by now. One that has moved on again is looked for after the next batch.
fn Tracker.identify_saved_files(edit self, identify: fn(Str) -> Identity?) {
  for origin in @versions.to_identify.keys() {
    if @places.of(origin) is some(place) and identify(place) is some(identity) {
      @note_successor(origin, identity)
    }
  }
}

fn Tracker.note_successor(edit self, origin: Str, identity: Identity) {
  @versions.note_successor(origin, identity, other => @places.has(other))
}

fn Tracker.vacate(edit self, path: Str, is_folder: Bool, now: MonotonicTime) -> Map<Text, Text> {
  carried = @places.vacate(path, is_folder, now)
  if carried.any((_, origin) => not @places.unlinked.has(origin)) { @disturbances += 1 }
  carried
}

fn Tracker.finish_rename(
  edit self,
  departure: Departure,
  to: Str,
  is_folder: Bool,
  now: MonotonicTime,
  identify: fn(Str) -> Identity?,
) {
  // A file keeps its hold on the name that it has just left.
  claim if (old @places.vacancies).get(departure.from)?.origin is some(origin)
      and not @places.unlinked.has(origin)
      and (old @places).may_come_back(origin, departure.from)
      and departure.carried.get("") == origin
      and (every below, _ in departure.carried { below == "" })
      and not (old @places).has(origin)
      and not is_folder
      and to != departure.from
      and not names.is_draft(departure.from)
      and (old self).may_be_backup(origin, departure.from, to) {
    @places.holder_of(departure.from) == origin
      and (if @places.vacancies.has(departure.from) {
        @places.vacancies.get(departure.from) == (old @places.vacancies).get(departure.from)
      })
  }

  // A file that's surely new brings back a name that's awaited.
  claim if not is_folder
      and departure.carried.is_empty()
      and (old @occupants).at(departure.from) is :new
      and not names.is_draft(departure.from)
      and not names.is_ignored(to, false)
      and not names.is_draft(to)
      and (old @places).is_in_time(to)
      and (old @places).holder_of(to) is some(origin) {
    @places.origin_at(to) == origin
  }

  previous = @overwrite.take()
  occupant = @occupants.at(departure.from)
  if occupant is :new and not names.is_draft(departure.from) {
    @occupants.note_new(to)
  } else {
    @occupants.note_maybe_tracked(to)  // A repaired page isn't new.
  }

  if names.is_draft(to) {
    // A repair swapped the page with its draft, which Linux reports as two renames.
    origin = departure.carried.get("") else return
    @places.settle_at(origin, departure.from)
    @disturbances -= 1
  } else if names.is_ignored(to, is_folder) {
    if departure.carried.get("") is some(origin) { @places.put_aside(origin, to) }
    if occupant is :unseen { @occupants.check_later(to) }
  } else if names.is_draft(departure.from) {
    return
  } else if departure.carried.is_empty() {
    if not is_folder { @note_stranger(to, occupant is not :new, identify(to)) }
  } else if previous is some(first) and first.from == to and first.to == departure.from {
    // A swap is reported as a rename there and back. The disk will show if it really was just that.
    @places.settle_at(first.origin, to)
    if departure.carried.get("") is some(origin) { @places.settle_at(origin, departure.from) }
    @occupants.check_later(to)
  } else if @is_new_version(departure, to, now) {
    @note_new_version(departure, to, is_folder)
  } else if @replaced_by(departure, to) is some((older, stand_in)) {
    @name_taken_at = now
    @stand_in_for(older, stand_in, to)
  } else {
    @follow_move(departure, to, is_folder, now, identify)
    if occupant is :unseen { @occupants.check_later(to) }
  }
}

fn Tracker.note_new_version(edit self, departure: Departure, to: Str, is_folder: Bool) {
  claim keeps_other_names(old @places, @places, to)
  claim if departure.carried.get("") is some(temporary) { @places.exits.get(temporary) == :removed }

  for _, temporary in departure.carried {
    @versions.disown(temporary)
    @versions.supersede(temporary)
  }

  if departure.carried.size > 1 { @versions.note_new_file() }  // It's a folder with files in it.
  if not is_folder { @note_stranger(to, false, none) }
  if departure.carried.get("") is some(temporary) { @places.note_exit(temporary, :removed) }
}

fn Tracker.follow_move(
  edit self,
  departure: Departure,
  to: Str,
  is_folder: Bool,
  now: MonotonicTime,
  identify: fn(Str) -> Identity?,
) {
  claim if departure.carried.get("") is some(origin)
      and (every below, _ in departure.carried { below == "" })
      and not (old @places).has(origin)
      and not (old self).has_stand_in_from(origin, to) {
    keeps_other_names(old @places, @places, to) and not @places.exits.has(origin)
  }

  @release_stand_in(departure, to, identify)
  if @places.origin_at(to) is some(other) {
    if @may_be_swapping_in(departure, other, now) {
      if @is_newcomer(other, now) { @versions.note_new_file() }
      @versions.disown(copy other)
    } else if not is_folder {
      @overwrite = Overwrite { from: departure.from, to, origin: other }
    }
  }

  if @places.vacancies.get(to) is some(left) and @places.is_missed(left.origin) {
    if departure.carried.get("") != left.origin { @name_taken_at = now }
  }

  spec before = @places
  for below, origin in departure.carried {
    invariant if (every name, _ in departure.carried { name == "" }) {
      keeps_other_names(before, @places, to)
        and (if departure.carried.get("") is some(moved) {
          _rest.has("") or not @places.exits.has(moved)
        })
    }

    @places.settle_at(origin, "{to}{below}")
  }
}

// True if what's renamed was only just made, and takes the name of something older. That's a save,
// whether or not a scan happened to see its temporary file.
fn Tracker.is_new_version(self, departure: Departure, to: Str, now: MonotonicTime) -> Bool {
  (older, left_at) = match (@places.origin_at(to), @places.vacancies.get(to)) {
    (some(origin), _) => (origin, now)
    (none, some(vacancy)) if not @places.has_expired(vacancy) => (vacancy.origin, vacancy.since)
    else => return false
  }

  @are_newcomers(departure, left_at)
    and (@is_unlinked(departure)
      or not (@is_newcomer(older, left_at) or @places.unlinked.has(older)))
}

// True if a rename over `other` may be half of a swap that makes that the file's new version.
fn Tracker.may_be_swapping_in(self, departure: Departure, other: Str, now: MonotonicTime) -> Bool {
  (@is_newcomer(other, now) and not @are_newcomers(departure, now))
    or (@places.unlinked.has(other) and names.is_page(departure.from))
}

fn Tracker.is_unlinked(self, departure: Departure) -> Bool {
  departure.carried.all((_, origin) => @places.unlinked.has(origin))
}

// An unlinked file of any age is a new version of one that it's moved straight over, or that left
// the name for a backup. Returns the origins of the old version and the new.
fn Tracker.replaced_by(self, departure: Departure, to: Str) -> (Text, Text)? {
  older = try (@places.origin_at(to) else @places.vacancies.get(to)?.origin)
  if @places.origin_at(to) is none and @places.exits.get(older) != :set_aside { return none }
  if @places.unlinked.has(older) or not @is_unlinked(departure) { return none }
  (older, try departure.carried.get(""))
}

fn Tracker.stand_in_for(edit self, origin: Str, stand_in: Str, place: Str) {
  @versions.note_stand_in(origin, stand_in)
  @places.settle_at(origin, place)
  if names.is_page(origin) { @occupants.note_new(place) }
}

fn Tracker.has_stand_in_from(self, origin: Str, path: Str) -> Bool {
  @versions.stand_in_of(origin) is some(stand_in)
    and @places.vacancies.get(path)?.origin == stand_in
}

// A file wasn't replaced after all if it moves on from its backup name, or if this is the second
// half of a swap. Then its stand-in is itself again, and both files are looked at afresh.
fn Tracker.release_stand_in(
  edit self,
  departure: Departure,
  to: Str,
  identify: fn(Str) -> Identity?,
) {
  origin = departure.carried.get("") else return
  stand_in = copy (@versions.stand_in_of(origin) else return)
  is_swap = @has_stand_in_from(origin, to) and identify(to) != @versions.first_files.get(stand_in)
  if not @places.has(origin) and not is_swap { return }
  place = copy (@places.of(origin) else departure.from)
  @places.settle_at(stand_in, place)
  @versions.disown(origin)
  @versions.look_for_successor(origin)
  @versions.look_for_successor(stand_in)
}

fn Tracker.are_newcomers(self, departure: Departure, time: MonotonicTime) -> Bool {
  departure.carried.all((_, origin) => @is_newcomer(origin, time))
}

// True if the file left its name so soon that it may have been a save's temporary file.
pub fn Tracker.has_left_as_newcomer(self, origin: Str) -> Bool {
  @places.vacancies.get(origin) is some(vacancy) and @is_newcomer(origin, vacancy.since)
}

// True if the folder was renamed so soon after it was made that it may be another's new version.
pub fn Tracker.is_new_folder(self, origin: Str) -> Bool {
  @versions.is_superseded(origin) or @has_left_as_newcomer(origin)
}

fn Tracker.is_newcomer(self, origin: Str, time: MonotonicTime) -> Bool {
  @newcomers.get(origin) is some(first_seen) and time - first_seen <= @places.wait
}

// Handles the rename of a file that isn't on any trail. It's usually an editor's temporary file,
// but a suspect may be a page of ours whose trail has a gap, and then no name has come back.
fn Tracker.note_stranger(edit self, path: Str, is_suspect: Bool, identity: Identity?) {
  claim keeps_other_names(old @places, @places, path)
  claim if not is_suspect
      and (old @places).is_in_time(path)
      and (old @places).holder_of(path) is some(origin) {
    @places.origin_at(path) == origin
  }

  if is_suspect {
    @occupants.check_later(path)
    if identity is some(found) and @versions.owner_of(found) is not none { return }

    // It has already moved on, so there's no telling. A page that's in sight keeps its trail.
    if identity is none and @places.vacancies.get(path) is some(left) and @places.has(left.origin) {
      return
    }
  }

  @welcome(path)
  if not is_suspect { @note_new_file(path) }

  // If the save is only a guess, a page keeps the file that it's known by, unless the disk shows
  // one that's new.
  if is_suspect and identity is none and @places.origin_at(path) is some(origin) {
    if @versions.successor_of(origin) is not none { @versions.stop_looking(origin) }
  }

  if @places.origin_at(path) is none { @occupants.check_later(path) }
}

// Handles a file that came from nowhere that the watch could see. It may still be one of ours:
// after `mkdir x; mv a.md x`, the second half of the rename is lost if x wasn't watched yet.
fn Tracker.recognize(
  edit self,
  path: Str,
  is_folder: Bool,
  now: MonotonicTime,
  identify: fn(Str) -> Identity?,
) {
  identity = identify(path) else return
  if names.is_ignored(path, is_folder) {
    aside = copy (@versions.owner_of(identity) else return)
    went_unseen = @places.exits.get(aside) == :out_of_sight
    @places.put_aside(aside, path)

    // A page may have ended its detour on the way here.
    if went_unseen and names.is_page(aside) and @places.detours.has(aside) {
      @places.note_exit(aside, :out_of_sight)
    }

    return
  }

  origin = copy (@owner_at(path, identity, identify) else {
    if is_folder { return }
    @welcome(path)
    if @places.origin_at(path) is some(saved) { @note_successor(copy saved, identity) }
    return
  })

  if @places.of(origin) is some(place) {
    if identify(place) == identity { return }  // It hasn't moved, or this is a hard link to it.
    _ = @vacate(copy place, false, now)
  }

  @places.settle_at(origin, path)
}

// A page that has a new file where its trail ends was saved there. So it hasn't moved over another
// page, though that one's path has its backup, or a new file with the same identity.
fn Tracker.owner_at(self, path: Str, identity: Identity, identify: fn(Str) -> Identity?) -> Str? {
  origin = try @versions.owner_of(identity)
  if @places.origin_at(path) is not none
      and @places.of(origin) is some(place)
      and identify(place) is some(found) {
    if @versions.owner_of(found) is none { return none }
  }

  origin
}

// Handles a new file. If its name was only just left, that was a save and not a move.
fn Tracker.welcome(edit self, path: Str) {
  claim if (old @places).is_in_time(path) and (old @places).holder_of(path) is some(origin) {
    @places.origin_at(path) == origin
  }

  claim keeps_other_names(old @places, @places, path)

  if @places.vacancies.get(path) is some(vacancy) and @places.may_come_back(vacancy.origin, path) {
    // It may have gone on unseen to a name of its first kind, so that's left for the scan to
    // decide.
    is_out_of_sight = @places.exits.get(vacancy.origin) == :out_of_sight
    if is_out_of_sight and not names.are_of_one_kind(vacancy.origin, path) { return }

    if not @places.has_expired(vacancy) or not @places.has(vacancy.origin) {
      if @places.exits.get(vacancy.origin) != :removed { @versions.supersede(vacancy.origin) }
      @places.settle_at(copy vacancy.origin, path)
    }
  }

  @places.stop_awaiting(path)
  @note_save(path)
}
