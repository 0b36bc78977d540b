// A two-way map between the paths that files had, their *origins*, and the paths that they have.

pub type Pairs {
  pub readonly paths: Map<Text, Text> = Map(),    // by origin
  pub readonly origins: Map<Text, Text> = Map(),  // by path
}
  // No file is taken for two, and no two files are thought to be in one place.
  claim every origin, path in @paths { @origins.get(path) == origin }
  claim every path, origin in @origins { @paths.get(origin) == path }

pub fn Pairs.new() -> Pairs { Pairs {} }

// Each of these files is still at its origin.
pub fn Pairs.unmoved(origins: [Text]) -> Pairs {
  paths = Map.of(origins, origin => (origin, origin))
  Pairs { paths, origins: paths }
}

// The first answer for an origin, or for a path, is the one that counts.
pub fn Pairs.add(edit self, origin: Str, path: Str) {
  if @paths.has(origin) or @origins.has(path) { return }
  @paths[origin] = path
  @origins[path] = origin
}

// Here the last answer counts. The file leaves any other path, and any other file loses this one.
pub fn Pairs.put(edit self, origin: Str, path: Str) {
  if @paths.get(origin) is some(previous) { @origins.swap_remove(previous) }
  if @origins.get(path) is some(replaced) { @paths.swap_remove(replaced) }
  @paths[origin] = path
  @origins[path] = origin
}

// Returns the origin of the file that was at `path`.
pub fn Pairs.vacate(edit self, path: Str) -> Text? {
  origin = try @origins.swap_remove(path)
  @paths.swap_remove(origin)
  origin
}

test "an added pair gives way to earlier ones, and one that's put takes their places" {
  var pairs = Pairs.unmoved(["a", "b"])
  pairs.add(each("a", "c"), "b")
  expect pairs == Pairs.unmoved(["a", "b"])
  pairs.put("a", "b")
  expect pairs.paths.keys() == ["a"] and pairs.origins.keys() == ["b"]
  expect pairs.vacate("a") is none and pairs.vacate("b") == "a" and pairs == Pairs()
}
