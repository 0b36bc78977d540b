fn resolve(page: Str, link: Str) -> Text { Top("/home/handbook").resolve(page, Route.parse(link)) }
fn link(page: Str, target: Str) -> Text { between(folders_of(page), Route.parse(target)).text() }

test "a link is resolved from its page's folder" {
  expect resolve("a.md", "b.md") == "b.md"
  expect resolve("x/y/a.md", "../b.md") == "x/b.md"
  expect resolve("x/a.md", "./y//z/../b.md") == "x/y/b.md"
  expect resolve("x/a.md", "..") == ""
}

test "a link may leave the tree, and may come back in" {
  expect resolve("x/a.md", "../../src/main.c") == "../src/main.c"
  expect resolve("a.md", "../handbook/b.md") == "b.md"
  expect resolve("a.md", "../../home/handbook/b.md") == "b.md"
  expect resolve("a.md", "../../../../issues") == "../../../../issues"
}

test "a new link takes the shortest way" {
  expect link("x/y/a.md", "x/z/b.md") == "../z/b.md"
  expect link("x/a.md", "x/a.md") == "a.md"
  expect link("x/a.md", "x") == ""
  expect link("x/a.md", "../src/main.c") == "../../src/main.c"
}

expect name_of("x/y/a.md") == "a.md" and name_of("a.md") == "a.md"
expect parent_of("x/y/a.md") == "x/y" and parent_of("a.md") is none
expect is_outside("../a") and is_outside("..") and not is_outside("..a")
