// An editor's save, replayed for the prover. Nothing calls this. It holds for any page and any
// backup name, whatever the tracker has seen before.
part of tracker

// How the new file gets the page's name. It may come from a folder that isn't watched yet, and then
// only the second half of its rename is reported.
pub type Arrival = made | renamed(temporary: List<u8>) | from_out_of_sight

// The page is renamed to `backup`, and at most a wait later a new file gets its name. Returns true
// if the page's trail ends at its own name, or if this isn't such a save.
pub fn save_keeps_its_place(
  take tracker: Tracker,
  page: List<u8>,
  backup: List<u8>,
  arrival: Arrival,
  left_at: MonotonicTime,
  back_at: MonotonicTime,
  identify: fn(Str) -> Identity?,
) -> Bool {
  claim result

  var trails = tracker
  (path, to) = (system.decode_file_name(page), system.decode_file_name(backup))
  origin = copy (trails.places.origin_at(path) else return true)
  if back_at - left_at > trails.places.wait or names.is_ignored(path, false) { return true }
  if to == path or names.is_draft(path) or trails.places.unlinked.has(origin) { return true }
  if not trails.may_be_backup(origin, path, to) { return true }

  trails.note(unix.Change { id: 1, kind: :moved_away, move_id: 1, name: page }, left_at, identify)
  prove not trails.places.unlinked.has(origin)
  prove trails.places.vacancies.get(path)?.origin == origin
  prove trails.places.may_come_back(origin, path) and trails.may_be_backup(origin, path, to)
  trails.note(unix.Change { id: 1, kind: :moved_here, move_id: 1, name: backup }, left_at, identify)
  trails.note_caught_up(back_at)
  prove trails.places.holder_of(path) == origin and trails.places.is_in_time(path)

  if arrival is :made {
    trails.note(unix.Change { id: 1, kind: :created, name: page }, back_at, identify)
    return trails.places.of(origin) == path
  }

  var from = ""
  if arrival is :renamed(name) {
    from = system.decode_file_name(name)
    if not trails.is_temporary(from) { return true }
    trails.note(unix.Change { id: 1, kind: :moved_away, move_id: 2, name }, back_at, identify)
  } else if trails.departures.has(2) {
    return true
  }

  // Either the reports or the disk have to show that the file is new.
  if trails.occupants.at(from) is not :new and not trails.is_unknown(identify(path)) { return true }
  prove trails.places.holder_of(path) == origin and trails.places.is_in_time(path)
  prove if trails.departures.get(2) is some(departure) {
    departure.carried.is_empty() and departure.from == from
  } else {
    from == ""
  }

  prove not names.is_draft(from)
  trails.note(unix.Change { id: 1, kind: :moved_here, move_id: 2, name: page }, back_at, identify)
  prove trails.places.origin_at(path) == origin
  trails.places.of(origin) == path
}

// The disk shows a file, and it's no tracked one.
fn Tracker.is_unknown(self, identity: Identity?) -> Bool {
  identity is some(found) and @versions.owner_of(found) is none
}

// The rename isn't a repair's swap, or a picture's swap with an unlinked file. Nor does it take the
// file on from a name of another kind to one of its first kind.
fn Tracker.may_be_backup(self, origin: Str, from: Str, to: Str) -> Bool {
  not names.is_draft(to)
    and (names.is_page(origin) or not @has_stand_in_from(origin, to))
    and (names.are_of_one_kind(origin, from)
      or not names.are_of_one_kind(origin, to)
      or names.is_ignored(to, false))
}

// It isn't a repair's draft, and no trail ends there.
fn Tracker.is_temporary(self, path: Str) -> Bool {
  @places.origin_at(path) is none and not @places.set_aside.has(path) and not names.is_draft(path)
}
