fn path_of(destination: Str, syntax: Syntax = :markdown) -> (Int, Text)? {
  path = try parse(destination, syntax)
  (path.size, path.route.text())
}

fn respell(path: Str, like: Str) -> Text { spell(Route.parse(path), like).utf8_lossy() }

test "only relative paths count" {
  expect path_of(each("", "#top", "?q", "/a.md", "//host/a", "https://host/a.md", "mailto:a"))
    is none
  expect path_of(each("\{\{base}}/a.md", "\{%link%}", "a%2Fb.md", "a%00.md")) is none
  expect path_of("./a:b.md") == (8, "a:b.md")
}

test "the path ends at the query or the section" {
  expect path_of("a.md#x/y") == (4, "a.md")
  expect path_of("../a.md?raw#x") == (7, "../a.md")
  expect path_of(`a.md\#x`) == (4, "a.md")
  expect path_of("a.md&#35;x") == (4, "a.md")
}

test "escapes are undone" {
  expect path_of("a%20b%23.md") == (11, "a b#.md")
  expect path_of("100%.md") == (7, "100%.md")
  expect path_of(`a\(b.md`) == (7, "a(b.md")
  expect path_of(`a\(b.md`, :html) == (7, `a\(b.md`)
  expect path_of("q&amp;a&#32;.md") == (15, "q&a .md")
  expect path_of("q&amp.md") == (8, "q&amp.md")
}

test "a path doesn't end in a name if it ends in a slash or in dots" {
  expect ends_in_name(each("a", "../a", "v1.2", "a.", "a&#47;b", "C%23"))
  expect not ends_in_name(each("a/", `a\/`, "a&#47;", "a&sol;.", ".", "a/.", "a/b/..", "a/%2E"))
}

test "a new path keeps the old one's style" {
  expect respell("x/a.md", like: "./a.md") == "./x/a.md"
  expect respell("../a.md", like: "./a.md") == "../a.md"
  expect respell("x/y", like: "y/") == "x/y/"
  expect respell("", like: "y/") == "./" and respell("", like: "y") == "."
  expect respell("x/café.md", like: "a.md") == "x/café.md"
  expect respell("x/café.md", like: "caf%C3%A9.md") == "x/caf%C3%A9.md"
  expect respell("a (1): #2?.md", like: "a.md") == "a%20%281%29%3A%20%232%3F.md"
}

test "any file name reads back as it was spelled" (ups: u8, names: List<List<u8>>, like: List<u8>) {
  possible = names
    .filter(name => not name.has('/') and not name.has(0))
    .map(name => system.decode_file_name(name))
    .filter(name => name is not "" | "." | "..")
  route = Route { ups: ups % 4, names: possible }
  spelled = spell(route, like)
  expect parse(spelled, each(Syntax.all)) == UrlPath { size: spelled.size, route }
}
