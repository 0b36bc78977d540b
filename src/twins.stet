// Follows the folders whose files arrive as copies, as they do from git. A *twin* is a file that
// its bytes don't tell from others, since it's empty or another has them too. The *rest* have bytes
// of their own, and show where their folders went.
import ./homes { Home, Homes }
import ./matching { Content, Files }
import ./routes

// `found` has the files that the other rules found, and `renamed` those files and folders that
// really were renamed.
data Scene {
  known: read Files,
  present: read Files,
  found: Map<Text, Text>,
  renamed: Map<Text, Text>,
}

// Returns the new paths of the twins that go along with their folders, and of the folders that were
// renumbered by copying.
pub fn follow(
  known: Files,
  present: Files,
  take found: Map<Text, Text>,
  take renamed: Map<Text, Text>,
) -> Map<Text, Text> {
  var scene = Scene { known, present, found, renamed }
  (groups, rest) = scene.sort_out()

  // One of the rest was saved if its old name holds a file that's neither found nor a twin's.
  var taken = Set.of(scene.found.values())
  first_homes = scene.homes(rest)
  for group in groups {
    taken.extend(group.filter_map(twin => scene.place_of(twin, first_homes)))
  }

  for origin in rest {
    if scene.has_file(origin) and not taken.has(origin) { scene.found[origin] = origin }
  }

  homes = scene.homes(rest)
  owners = Map.of_pairs(scene.found.map((origin, path) => (path, origin)))
  var moved = Map<Text, Text>()
  for group in groups {
    for twin, place in scene.places_of(group, homes, owners) else continue {
      scene.found[twin] = place
      if place != twin { moved[twin] = place }
    }
  }

  for folder, path in scene.renumbered_folders(homes) { moved[folder] = path }
  moved
}

fn Scene.has_file(self, path: Str) -> Bool { @present.get(path)?.identity.is_folder == false }

fn Scene.has_bytes(self, path: Str, of: Str) -> Bool {
  @present.get(path)?.is_like(@known[of]) == true
}

// Returns the twins that weren't renamed, in groups with the same bytes, and then the rest.
fn Scene.sort_out(self) -> (List<List<Text>>, List<Text>) {
  var alike = Map<Content, List<Text>>(), groups = List<List<Text>>(), rest = List<Text>()
  for origin, marks in @known {
    if not marks.identity.is_folder { alike.get_or_insert(marks.content, []).push(origin) }
  }

  for content, origins in alike {
    if content is :unknown or (content is :bytes(_) and origins.size == 1) {
      rest.extend(origins)
    } else {
      groups.push(origins.filter(twin => not @renamed.has(twin)))
    }
  }

  (groups, rest)
}

fn Scene.homes(self, rest: [Text]) -> Homes {
  var voters = List<(Str, Home)>()
  for origin in rest {
    path = @found.get(origin) else continue
    voters.push((origin, Home { path, is_copy: path != origin and not @renamed.has(origin) }))
  }

  Homes.by_nearest_files(voters, @known.keys().filter(path => @known[path].identity.is_folder))
}

// A twin that's still the same file, at its own name, only leaves if its folder was copied.
fn Scene.place_of(self, twin: Str, homes: Homes) -> Text? {
  home = homes.carry(twin)
  is_same_file = @present.get(twin)?.identity == @known[twin].identity
  may_leave = not is_same_file or (home.is_copy and @has_bytes(twin, of: twin))
  if may_leave and home.path is some(path) and @has_bytes(path, of: twin) { return path }
  if @has_file(twin) { twin } else { none }
}

// Returns none unless each of the group gets a place of its own. `owners` is the reverse of
// `found`.
fn Scene.places_of(self, group: [Text], homes: Homes, owners: Map<Text, Text>) -> Map<Text, Text>? {
  // With no sign of a copy, new files at the old names are saves.
  if group.all(twin => @has_file(twin) and not homes.carry(twin).is_copy) { return none }

  members = Set.of(group)
  var places = Map<Text, Text>(), taken = Set<Text>()
  for twin in group {
    place = try @place_of(twin, homes)
    if taken.has(place) or not members.has(owners.get(place) else twin) { return none }
    taken.add(place)
    places[twin] = place
  }

  places
}

// A name that's still a folder's hides that folder's move from the other rules. So this returns the
// folders that were copied whole, and took a name from another or left theirs to one.
fn Scene.renumbered_folders(self, homes: Homes) -> Map<Text, Text> {
  var occupied = Set<Str>(), copied = Map<Text, Text>(), arrivals = Map<Text, Int>()
  for origin, path in @found {
    if origin == path { occupied.extend(routes.ancestors_of(origin)) }
  }

  for folder, marks in @known {
    if not marks.identity.is_folder or @renamed.has(folder) { continue }
    home = homes.of(folder) else homes.carry(folder)
    Home { path: some(path), is_copy: true } = home else continue
    is_free = @present.get(path)?.identity.is_folder == true and not occupied.has(path)
    if is_free and path != folder and not occupied.has(folder) { copied[folder] = path }
  }

  for path in copied.values() + @renamed.values() { arrivals.increment(path) }
  left = Set.of(copied.keys() + @renamed.keys())
  copied.retain((folder, path) => arrivals[path] == 1 and (arrivals.has(folder) or left.has(path)))
  copied
}
