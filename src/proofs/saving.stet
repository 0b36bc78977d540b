// An editor's save, replayed for the prover. Nothing calls this. It holds for any page and any
// backup name, whatever the tracker has seen before.
part of tracker

// The page is renamed to `backup`, and at most a wait later a new file gets its name. That file is
// made there, or is renamed from `temporary`. Returns true if the page's trail ends at its own
// name, or if this isn't such a save.
pub fn save_keeps_its_place(
  take tracker: Tracker,
  page: List<u8>,
  backup: List<u8>,
  temporary: List<u8>?,
  left_at: MonotonicTime,
  back_at: MonotonicTime,
  identify: fn(Str) -> Identity?,
) -> Bool {
  claim result

  var trails = tracker
  (path, to) = (system.decode_file_name(page), system.decode_file_name(backup))
  origin = copy (trails.places.origin_at(path) else return true)
  if back_at - left_at > trails.places.wait or names.is_ignored(path, false) { return true }
  if to == path or names.is_draft(path) or trails.places.unlinked.has(origin) { return true }
  if not trails.may_be_backup(origin, path, to) { return true }

  trails.note(unix.Change { id: 1, kind: :moved_away, move_id: 1, name: page }, left_at, identify)
  prove trails.places.may_come_back(origin, path) and trails.may_be_backup(origin, path, to)
  trails.note(unix.Change { id: 1, kind: :moved_here, move_id: 1, name: backup }, left_at, identify)
  trails.note_caught_up(back_at)
  prove trails.places.holder_of(path) == origin and trails.places.is_in_time(path)

  if temporary is some(name) {
    if not trails.is_temporary(system.decode_file_name(name)) { return true }
    trails.note(unix.Change { id: 1, kind: :moved_away, move_id: 2, name }, back_at, identify)

    // What's being renamed is surely a new file.
    prove trails.departures.get(2) is some(departure)
      and departure.carried.is_empty()
      and trails.occupants.at(departure.from) is :new
      and not names.is_draft(departure.from)

    trails.note(unix.Change { id: 1, kind: :moved_here, move_id: 2, name: page }, back_at, identify)
    prove trails.places.origin_at(path) == origin
  } else {
    trails.note(unix.Change { id: 1, kind: :created, name: page }, back_at, identify)
  }

  trails.places.of(origin) == path
}

// The rename isn't a repair's swap, or a picture's swap with an unlinked file. Nor does it take the
// file on from a name of another kind to one of its first kind.
fn Tracker.may_be_backup(self, origin: Str, from: Str, to: Str) -> Bool {
  not names.is_draft(to)
    and (names.is_page(origin) or not @has_stand_in_from(origin, to))
    and (names.are_of_one_kind(origin, from)
      or not names.are_of_one_kind(origin, to)
      or names.is_ignored(to, false))
}

// It isn't a repair's draft, or a name that may hold a tracked file.
fn Tracker.is_temporary(self, path: Str) -> Bool {
  not (@places.in_sight.origins.has(path)
    or @places.set_aside.has(path)
    or @occupants.at(path) is not :new
    or names.is_draft(path))
}
