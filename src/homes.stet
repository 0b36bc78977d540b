// Works out where folders went, from where their files did. Files vote for a folder's *home*, and
// it only has one if they all agree. The two rules below differ only in who votes, and for what.
import ./routes

// `path` is none if the votes disagree. It `is_copy` if any of the voters arrived as a copy.
pub data Home { path: Text?, is_copy: Bool = false }

pub type Homes { by_folder: Map<Text, Home> = Map() }

fn Homes.vote(edit self, folder: Str, home: Home) {
  edit agreed = @by_folder.get_or_insert_by(folder, () => home)
  if agreed.path != home.path { agreed.path = none }
  agreed.is_copy = agreed.is_copy or home.is_copy
}

// Each file that was `found` votes in every folder above it, for the one in which it has kept its
// place. So a folder has no home if any of its files was renamed.
pub fn Homes.by_all_files(found: Map<Text, Text>) -> Homes {
  var homes = Homes {}
  for origin, path in found {
    for folder in routes.ancestors_of(origin) {
      homes.vote(folder, Home { path: path.strip_suffix(origin.trim_prefix(folder)) })
    }
  }

  homes
}

// Each of the `files` votes in its own folder, for the one that it's in now, whatever its name. In
// a folder with no such vote, the `folders` inside it vote in the same way.
pub fn Homes.by_nearest_files(files: [(Str, Home)], folders: [Text]) -> Homes {
  var homes = Homes {}
  for (origin, went) in files { homes.vote_in_parent(origin, went) }

  decided = Set.of(homes.by_folder.keys())
  for folder in folders.sorted_by(path => -path.size) {
    went = homes.of(folder) else continue
    if not decided.has(folder_of(folder)) { homes.vote_in_parent(folder, went) }
  }

  homes
}

fn Homes.vote_in_parent(edit self, origin: Str, went: Home) {
  path = went.path else return
  @vote(folder_of(origin), Home { path: folder_of(path), is_copy: went.is_copy })
}

fn folder_of(path: Str) -> Str { routes.parent_of(path) else "" }

// Returns none if the folder had no votes.
pub fn Homes.of(self, folder: Str) -> Home? { try @by_folder.get(folder) }

// Returns where this would be if it went along with the nearest folder that had any votes.
pub fn Homes.carry(self, origin: Str) -> Home {
  folder = routes.ancestors_of(origin).first_where(ancestor => @by_folder.has(ancestor)) else ""
  home = @by_folder.get(folder) else return Home { path: origin }
  below = origin.trim_prefix(folder).trim_prefix("/")
  Home { ..home, path: home.path.map(path => copy "{path}/{below}".trim_prefix("/")) }
}

test "a renamed file scatters a folder by the rule for all files, but not for the nearest" {
  all = Homes.by_all_files(Map.of_pairs([("a/b/1", "c/b/1"), ("a/2", "c/3")]))
  expect all.of("a/b") == Home { path: "c/b" } and all.of("a") == Home { path: none }

  nearest = Homes.by_nearest_files([("a/b/2", Home { path: "c/b/3" })], ["a", "a/b"])
  expect nearest.of("a") == Home { path: "c" } and nearest.carry("a/4") == Home { path: "c/4" }
}
