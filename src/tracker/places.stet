// Where each tracked file is, and which of the names that it has left may yet come back.
import ../names
import ../pairs { Pairs }

// A name that a tracked file has left.
pub data Vacancy { origin: Text, since: MonotonicTime }

// How a file that has no place was seen to leave its last one.
pub type Exit = removed | out_of_sight | set_aside

pub type Places {
  pub readonly wait: Duration,  // how long a name has to come back
  pub readonly unlinked: Set<Text>,
  pub readonly in_sight: Pairs,
  pub readonly vacancies: Map<Text, Vacancy> = Map(),
  pub readonly exits: Map<Text, Exit> = Map(),  // by origin
  // The names of another kind that each file has left since it last had one of its first kind.
  pub readonly detours: Map<Text, Set<Text>> = Map(),
  // The origins of the files that were renamed to hidden or backup names, by those names.
  pub readonly set_aside: Map<Text, Text> = Map(),
  caught_up_at: MonotonicTime? = none,  // every change before this time has been taken in
}

pub fn Places.new(origins: [Text], wait: Duration, take unlinked: Set<Text>) -> Places {
  Places { wait, unlinked, in_sight: Pairs.unmoved(origins) }
}

pub fn Places.has(self, origin: Str) -> Bool { @in_sight.paths.has(origin) }
pub fn Places.of(self, origin: Str) -> Str? { try @in_sight.paths.get(origin) }
pub fn Places.origin_at(self, place: Str) -> Str? { try @in_sight.origins.get(place) }

// Unlinked files may come and go all the time, so one's name is only awaited while it's set aside.
pub fn Places.is_missed(self, origin: Str) -> Bool {
  not @unlinked.has(origin) or @exits.get(origin) == :set_aside
}

// A page that went on from a name such as `tmp` to a page's name wasn't being saved there.
pub fn Places.may_come_back(self, origin: Str, path: Str) -> Bool {
  @is_missed(origin)
    and (names.are_of_one_kind(origin, path) or @detours.get(origin)?.has(path) == true)
}

// True if the file was seen to be removed, or to be moved out of sight.
pub fn Places.has_vanished(self, origin: Str) -> Bool {
  @exits.get(origin) is some(:removed | :out_of_sight)
}

// Records that no change from before `time` is still to be reported.
pub fn Places.note_caught_up(edit self, time: MonotonicTime) { @caught_up_at = time }

// Reports carry no times, and this process may be held up. So a name only comes back too late if
// it was seen to be still missing after its wait.
pub fn Places.has_expired(self, vacancy: Vacancy) -> Bool {
  @caught_up_at is some(time) and time - vacancy.since > @wait
}

// Returns the origin of the file that has this name, or has left it and would get it back.
pub spec fn Places.holder_of(self, path: Str) -> Text? {
  origin = @vacancies.get(path)?.origin else return try @in_sight.origins.get(path)
  is_on_detour = @detours.get(origin)?.has(path) == true and @exits.get(origin) != :out_of_sight
  if not @unlinked.has(origin) and (names.are_of_one_kind(origin, path) or is_on_detour) {
    origin
  } else {
    none
  }
}

pub spec fn Places.is_in_time(self, path: Str) -> Bool {
  if @vacancies.get(path) is some(vacancy) and @caught_up_at is some(time) {
    time - vacancy.since <= @wait
  }
}

// What happened at `path` left other names as they were, apart from ending detours to its kind.
pub spec fn keeps_other_names(before: Places, after: Places, path: Str) -> Bool {
  (every name: Text {
    name == path or after.vacancies.get(name) == before.vacancies.get(name)
  })
    and (every origin: Text {
      names.are_of_one_kind(origin, path)
        or identical(after.detours.get(origin), before.detours.get(origin))
    })
}

// Takes away the file or the folder at `path`. Returns the origin of each tracked file that goes,
// by its path below that one.
pub fn Places.vacate(edit self, path: Str, is_folder: Bool, now: MonotonicTime) -> Map<Text, Text> {
  claim if not is_folder {
    if (old @in_sight).origins.get(path) is some(origin) {
      @vacancies.get(path) == Vacancy { origin, since: now }
        and not @has(origin)
        and (@unlinked.has(origin) or @may_come_back(origin, path))
        and result.size == 1
        and result.get("") == origin
    } else {
      result.is_empty() and identical(@vacancies, old @vacancies)
    }
  }

  var carried = Map<Text, Text>()
  if @leave(path, now) is some(origin) { carried[""] = origin }
  if is_folder {
    prefix = "{path}/"
    var inside = List<Text>()
    for place, _ in @in_sight.origins {
      if place.starts_with(prefix) { inside.push(place) }
    }

    for place in inside {
      if @leave(place, now) is some(origin) { carried[place.trim_prefix(path)] = origin }
    }
  }

  carried
}

// Returns the origin of the file that was at `place`.
pub fn Places.leave(edit self, place: Str, now: MonotonicTime) -> Text? {
  origin = try @in_sight.vacate(place)
  @vacancies[place] = Vacancy { origin, since: now }
  @exits[origin] = :out_of_sight  // until the rest of the change is taken in
  if not names.are_of_one_kind(origin, place) { @detours.get_or_insert(origin, Set()).add(place) }
  origin
}

pub fn Places.note_exit(edit self, origin: Str, exit: Exit) { @exits[origin] = exit }

pub fn Places.put_aside(edit self, origin: Str, path: Str) {
  @set_aside[path] = origin
  if not @has(origin) { @exits[origin] = :set_aside }
}

// Returns the origin of the file that was set aside under this name.
pub fn Places.forget_aside(edit self, path: Str) -> Text? { @set_aside.swap_remove(path) }

pub fn Places.settle_at(edit self, origin: Str, place: Str) {
  claim @of(origin) == place
  claim keeps_other_names(old self, self, place)

  @in_sight.put(origin, place)
  @stop_awaiting(place)
  @exits.swap_remove(origin)
  if names.are_of_one_kind(origin, place) { @detours.swap_remove(origin) }
}

pub fn Places.stop_awaiting(edit self, path: Str) { @vacancies.swap_remove(path) }
