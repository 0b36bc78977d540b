// Sets the trails against the disk, since the reports have gaps. The tracker looks at single files
// after each batch of reports, and at a scan of the whole tree once that's quiet.
part of tracker

// Looks for each saved page's new file at the end of its trail, since another may have the path
// where it was saved by now. One that has moved on again is looked for after the next batch.
fn Tracker.identify_saved_files(edit self, identify: fn(Str) -> Identity?) {
  for origin in @versions.to_identify.keys() {
    if @places.of(origin) is some(place) and identify(place) is some(identity) {
      @note_successor(origin, identity)
    }
  }
}

fn Tracker.note_successor(edit self, origin: Str, identity: Identity) {
  @versions.note_successor(origin, identity, other => @places.has(other))
}

// Handles a file that came from nowhere that the watch could see. It may still be one of ours:
// after `mkdir x; mv a.md x`, the second half of the rename is lost if x wasn't watched yet.
fn Tracker.recognize(
  edit self,
  path: Str,
  is_folder: Bool,
  now: MonotonicTime,
  identify: fn(Str) -> Identity?,
) {
  identity = identify(path) else return
  if names.is_ignored(path, is_folder) {
    aside = copy (@versions.owner_of(identity) else return)
    went_unseen = @places.exits.get(aside) == :out_of_sight
    @places.put_aside(aside, path)

    // A page may have ended its detour on the way here.
    if went_unseen and names.is_page(aside) and @places.detours.has(aside) {
      @places.note_exit(aside, :out_of_sight)
    }

    return
  }

  origin = copy (@owner_at(path, identity, identify) else {
    if is_folder { return }
    @welcome(path)
    if @places.origin_at(path) is some(saved) { @note_successor(copy saved, identity) }
    return
  })

  if @places.of(origin) is some(place) {
    if identify(place) == identity { return }  // It hasn't moved, or this is a hard link to it.
    _ = @vacate(copy place, now)
  }

  @places.settle_at(origin, path)
}

// A page that has a new file where its trail ends was saved there. So it hasn't moved over another
// page, though that one's path has its backup, or a new file with the same identity.
fn Tracker.owner_at(self, path: Str, identity: Identity, identify: fn(Str) -> Identity?) -> Str? {
  origin = try @versions.owner_of(identity)
  if @places.origin_at(path) is not none
      and @places.of(origin) is some(place)
      and identify(place) is some(found) {
    if @versions.owner_of(found) is none { return none }
  }

  origin
}

// A swap is reported as two renames, and the second seems to leave a name that's still there. So a
// name has come back if a scan finds a new file there that no report accounts for.
pub fn Tracker.note_scan(edit self, scanned: Map<Text, Identity>) {
  for path in @places.vacancies.keys() {
    identity = scanned.get(path) else continue
    origin = copy @places.vacancies[path].origin
    is_new = @versions.owner_of(identity) is none or @versions.successor_of(origin) == identity
    if is_new and not identity.is_folder and @places.may_come_back(origin, path) {
      @places.settle_at(origin, path)
    }
  }

  if @was_only_renamed(scanned) { @go_by_identities(scanned) }
}

// True if nothing has shown a new file, and the scan found every page and linked file as it was.
// Only a save can give a file another identity, so then the identities count for more than trails.
fn Tracker.was_only_renamed(self, scanned: Map<Text, Identity>) -> Bool {
  if @versions.has_new_file { return false }
  var found = Set<Identity>()
  for path, identity in scanned {
    if identity.is_folder { continue }
    owner = @versions.first_owner_of(identity) else return false
    found.add(identity)

    // An unlinked file of any age may have been swapped in as a page's new version.
    is_version = @places.unlinked.has(owner) and @versions.is_replaced(owner)
    if is_version and @places.origin_at(path) is some(origin) and names.is_page(origin) {
      return false
    }
  }

  @versions.first_files.all((origin, identity) => {
    identity.is_folder or @places.unlinked.has(origin) or found.has(identity)
  })
}

// A trail with a gap can make one file seem to be another, or to replace it. This undoes all that.
fn Tracker.go_by_identities(edit self, scanned: Map<Text, Identity>) {
  @versions.forget_replacements()
  for path, identity in scanned {
    origin = copy (@versions.first_owner_of(identity) else continue)
    if identity.is_folder or @places.unlinked.has(origin) { continue }

    // Hard links share an identity, so one that's at the end of its trail is left there.
    is_claimed =
      @places.origin_at(path) is some(holder) and @versions.first_files[holder] == identity
    is_placed = @places.of(origin) is some(place) and scanned.get(place) == identity
    if not is_claimed and not is_placed { @places.settle_at(origin, path) }
  }
}
