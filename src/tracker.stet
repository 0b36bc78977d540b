// Follows files through the renames that the system reports, and tells a move from a save.
//
// A file's *origin* is its path when the tree was last settled, and its *place* is its path now.
// Its *trail* is what the reports say of the way between the two. An *unlinked* file isn't a page
// or a link's target. It's only followed to tell it from a new file.
//
// `places` knows where each file is, `versions` which file on the disk it is, and `occupants` what
// else may have a name. This file hands each report on to those.
import system
import unix
import ./names
import ./tracker/occupants { Occupant, Occupants }
import ./tracker/places { Places, keeps_other_names }
import ./tracker/versions { Versions }

part tracker/renames, tracker/looks, proofs/saving

// What stays the same when a file is renamed. A disk reuses inodes, so it includes a time.
pub data Identity { device: Int, inode: Int, born: system.FileTime, is_folder: Bool = false }

// The first half of a rename. `carried` has each file's origin, by its path below the renamed one.
data Departure { from: Text = "", carried: Map<Text, Text> = Map() }

pub type Tracker {
  pub readonly places: Places,
  pub readonly versions: Versions,
  occupants: Occupants = Occupants(),
  newcomers: Map<Text, MonotonicTime>,  // when each file that may be a temporary one was first seen
  departures: Map<Int, Departure> = Map(),  // by the number that both halves of a rename share
  overwrite: Overwrite? = none,  // the last rename, if it may be the first half of a swap
  lost_events_at: MonotonicTime? = none,
  // When another file last took a name that was missed. That may leave no vacancy to wait for.
  name_taken_at: MonotonicTime? = none,
  disturbed: Int = 0,  // how often a page, a folder or a linked file may have moved or left
  unfinished: Set<Int> = Set(),  // the `departures` of those, which may yet prove to be a repair's
}

// Tracks the files at these paths. A name counts as having come back if it does so within `wait`.
pub fn Tracker.new(
  take identities: Map<Text, Identity>,
  wait: Duration,
  take newcomers: Map<Text, MonotonicTime> = Map(),
  take unlinked: Set<Text> = Set(),
) -> Tracker {
  places = Places(identities.keys(), wait, unlinked)
  versions = Versions(identities, places.unlinked)
  Tracker { places, versions, newcomers }
}

// Returns when no more names can come back, or none if there are none to wait for.
pub fn Tracker.undecided_until(self) -> MonotonicTime? {
  claim every _, vacancy in @places.vacancies {
    if not @places.unlinked.has(vacancy.origin) or @places.exits.get(vacancy.origin) == :set_aside {
      result is some(time) and time >= vacancy.since + @places.wait
    }
  }

  var latest = @lost_events_at
  if @name_taken_at is some(time) { latest = max(latest else time, time) }
  for _, vacancy in @places.vacancies {
    if @places.is_missed(vacancy.origin) { latest = max(latest else vacancy.since, vacancy.since) }
  }

  latest.map(time => time + @places.wait)
}

// If this hasn't changed, every file is still where it was, apart from unlinked ones.
pub fn Tracker.disturbances(self) -> Int { @disturbed + @unfinished.size }

pub fn Tracker.note_caught_up(edit self, time: MonotonicTime) { @places.note_caught_up(time) }

// A file that's new to us may be a saved version of this one, but another tracked file isn't.
pub fn Tracker.may_be(self, origin: Str, identity: Identity) -> Bool {
  if @versions.first_files.get(origin) == identity { return true }
  if @places.unlinked.has(origin) and not @places.has(origin) { return false }

  // A successor is identified a moment late, and may be wrong, so a whole trail counts for more.
  if @lost_events_at is not none and @versions.successor_owner_of(identity) is some(owner) {
    return owner == origin
  }

  not @versions.is_taken(identity)
}

// Takes in changes that were reported together. `identify` says which file has a path now, which
// may be well after a change. So the renames come first, and then what the disk shows.
pub fn Tracker.note_batch(
  edit self,
  changes: [unix.Change],
  now: MonotonicTime,
  identify: fn(Str) -> Identity?,
) {
  var last_exits = Map<List<u8>, Int>()
  for index, change in changes {
    if change.kind is :moved_away | :removed { last_exits[change.name] = index }
  }

  for index, change in changes {
    if change.was_listed { continue }

    // If the file has left again since, any that has its name now is another.
    has_left = last_exits.get(change.name) is some(exit) and exit > index
    @note(change, now, path => if has_left { none } else { identify(path) })
  }

  @identify_saved_files(identify)
  for change in changes {
    if change.was_listed { @note(change, now, identify) }
  }

  for path in @occupants.take_unchecked() { @recognize(path, false, now, identify) }
}

fn Tracker.note(
  edit self,
  change: unix.Change,
  now: MonotonicTime,
  identify: fn(Str) -> Identity?,
) {
  path = system.decode_file_name(change.name)
  set_aside = @places.forget_aside(path)  // After any change but a rename, it's another file.
  match change.kind {
    :moved_away => {
      var carried = @places.vacate(path, change.is_folder, now)
      if set_aside is some(origin) and carried.is_empty() and @pick_up(origin, now) {
        carried[""] = origin
      }

      if @has_linked(carried) { @unfinished.add(change.move_id) }
      @departures[change.move_id] = Departure { from: path, carried }
    }
    :removed => {
      // A successor may be so new that the next file to be made gets its inode and its time.
      // But if the trail is only a guess, it may be another file that has gone.
      if @places.origin_at(path) is some(origin)
          and @versions.successor_of(origin) is not none
          and @occupants.at(path) is not :unseen {
        @versions.disown(copy origin)
      }

      for _, origin in @vacate(path, now) { @places.note_exit(origin, :removed) }
    }
    :moved_here => {
      @unfinished.swap_remove(change.move_id)
      Departure { from, carried } = (@departures.swap_remove(change.move_id) else Departure {})
      @finish_rename(Rename { from, to: path, is_folder: change.is_folder, carried }, now, identify)
    }
    :created if change.was_listed => {
      @occupants.note_maybe_tracked(path)
      @recognize(path, change.is_folder, now, identify)
    }
    :created => if not change.is_folder {
      @occupants.note_new(path)
      @welcome(path)
      @disown_at(path)
      if not names.is_ignored(path, false) { @versions.note_new_file() }
    }
    :events_lost => {
      @lost_events_at = now
      @disturbed += 1
      for vacant in @places.vacancies.keys() {
        if identify(vacant) is not none { @welcome(vacant) }
      }
    }
    // On a disk with no birth times, an edit changes a file's identity.
    :closed_after_write if not change.was_listed => {
      if @places.origin_at(path) is some(origin) { @versions.note_write(origin) }
      @note_save(path)
    }
    :written | :closed_after_write | :metadata_changed | :watch_ended | :unreadable => {}
  }
}

// A file that was set aside is moving on. Unless a new file took its name, it wasn't a backup.
fn Tracker.pick_up(edit self, origin: Str, now: MonotonicTime) -> Bool {
  if @places.of(origin) is some(place) and @versions.stand_in_of(origin) is none {
    if @occupants.was_reported_new(place) { return false }

    // If the unknown file that took its name was new after all, the scan will find it there.
    _ = @places.leave(copy place, now)
  }

  if not @places.has(origin) { @places.note_exit(origin, :out_of_sight) }
  true
}

// Records the file that a repair has put in the place of the page at `path`.
pub fn Tracker.note_repair(edit self, path: Str, identity: Identity) {
  origin = copy (@places.origin_at(path) else return)
  @versions.note_repair(origin, identity)
}

// Handles a new file. If its name was only just left, that was a save and not a move.
fn Tracker.welcome(edit self, path: Str) {
  claim if (old @places).is_in_time(path) and (old @places).holder_of(path) is some(origin) {
    @places.origin_at(path) == origin
  }

  claim keeps_other_names(old @places, @places, path)

  if @places.vacancies.get(path) is some(vacancy) and @places.may_come_back(vacancy.origin, path) {
    // It may have gone on unseen to a name of its first kind, so that's left for the scan to
    // decide.
    is_out_of_sight = @places.exits.get(vacancy.origin) == :out_of_sight
    if is_out_of_sight and not names.are_of_one_kind(vacancy.origin, path) { return }

    if not @places.has_expired(vacancy) or not @places.has(vacancy.origin) {
      if @places.exits.get(vacancy.origin) != :removed { @versions.supersede(vacancy.origin) }
      @places.settle_at(copy vacancy.origin, path)
    }
  }

  @places.stop_awaiting(path)
  @note_save(path)
}

// Links mustn't follow the page's old file from now on, even if the new one is never seen.
fn Tracker.disown_at(edit self, path: Str) {
  if @places.origin_at(path) is some(origin) { @versions.disown(copy origin) }
}

fn Tracker.note_save(edit self, path: Str) {
  if @places.origin_at(path) is some(origin) { @versions.look_for_successor(origin) }
}

// Takes a file from its place, other than by a rename.
fn Tracker.vacate(edit self, path: Str, now: MonotonicTime) -> Map<Text, Text> {
  carried = @places.vacate(path, false, now)
  if @has_linked(carried) { @disturbed += 1 }
  carried
}

fn Tracker.has_linked(self, carried: Map<Text, Text>) -> Bool {
  carried.any((_, origin) => not @places.unlinked.has(origin))
}

// True if the file left its name so soon that it may have been a save's temporary file.
pub fn Tracker.has_left_as_newcomer(self, origin: Str) -> Bool {
  @places.vacancies.get(origin) is some(vacancy) and @is_newcomer(origin, vacancy.since)
}

// True if the folder was renamed so soon after it was made that it may be another's new version.
pub fn Tracker.is_new_folder(self, origin: Str) -> Bool {
  @versions.is_superseded(origin) or @has_left_as_newcomer(origin)
}

fn Tracker.is_newcomer(self, origin: Str, time: MonotonicTime) -> Bool {
  @newcomers.get(origin) is some(first_seen) and time - first_seen <= @places.wait
}
