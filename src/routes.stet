// Relative paths. A path in the tree is text such as "guide/a.md", and "" is the top folder. A path
// outside the tree begins with "..".

// The way from a folder to a file: some steps up, and then down through `names`.
pub data Route { ups: Size, names: List<Text> }

// Dots are resolved by spelling, as a browser does, without looking at the disk.
pub fn Route.parse(path: Str) -> Route {
  var route = Route { ups: 0, names: [] }
  for name in path.split('/') {
    match name {
      "" | "." => {}
      ".." => if route.names.pop() is none { route.ups += 1 }
      else => route.names.push(name)
    }
  }

  route
}

pub fn Route.text(self) -> Text {
  up: Text = ".."
  (List.filled(@ups, up) + @names).join("/")
}

// Returns where `route` leads from `folder`, as a route from the top.
pub fn follow(folder: [Text], route: Route) -> Route {
  if route.ups > folder.size {
    return Route { ups: route.ups - folder.size, names: route.names }
  }

  Route { ups: 0, names: folder[..folder.size - route.ups] + route.names }
}

// Returns the shortest route from `folder` to `target`, which is a route from the top.
pub fn between(folder: [Text], target: Route) -> Route {
  claim follow(folder, result) == target

  if target.ups > 0 {
    return Route { ups: folder.size + target.ups, names: target.names }
  }

  var common = 0
  while common < min(folder.size, target.names.size) and folder[common] == target.names[common] {
    common += 1
  }

  Route { ups: folder.size - common, names: target.names[common..] }
}

// The names of the folders that lead to `path`.
pub fn folders_of(path: Str) -> List<Text> { Route.parse("{path}/..").names }

pub fn name_of(path: Str) -> Str {
  (before, after) = path.cut_last('/')
  after else before
}

// A file's name doesn't depend on its folder.
pub proof fn name_is_kept(path: Str, below: Str) {
  require below.get(0) == '/' and path.ends_with(below)

  claim name_of(path) == name_of(below)
}

// Returns none for a name in the top folder.
pub fn parent_of(path: Str) -> Str? {
  (before, after) = path.cut_last('/')
  if after is none { none } else { before }
}

// The paths of the folders that hold `path`, from the innermost, without the top.
pub fn ancestors_of(path: Str) -> List<Str> {
  var ancestors = List<Str>(), next = parent_of(path)
  while next is some(folder) {
    ancestors.push(folder)
    next = parent_of(folder)
  }

  ancestors
}

pub fn is_at_or_below(path: Str, places: Set<Text>) -> Bool {
  places.has(path) or ancestors_of(path).any(folder => places.has(folder))
}

pub fn is_outside(path: Str) -> Bool { path == ".." or path.starts_with("../") }

// The top folder of the tree. It knows its own absolute path, because a link such as
// ../handbook/a.md leaves the tree and comes back in.
pub type Top { names: List<Text> }

pub fn Top.new(absolute_path: Str) -> Top { Top { names: Route.parse(absolute_path).names } }

// Returns the path that `route` reaches from the page at `page`.
pub fn Top.resolve(self, page: Str, route: Route) -> Text {
  target = follow(folders_of(page), route)
  if target.ups == 0 or target.ups > @names.size { return target.text() }
  between(@names, follow(@names, target)).text()
}
