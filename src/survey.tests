import file_details
import system { FakeDisk }
import ./helpers { tree_of }

with Fs, Disk, FileInfo, FileControl = FakeDisk.new()

fn folder_with(paths: [Str]) -> io.Folder {
  for path in paths { Fs.files["docs/{path}"] = [] }
  io.Folder.open_to_edit("docs")
}

test "a scan leaves out hidden files and backups, and notes drafts" {
  root = folder_with(["a.md", "a.md~", ".git/b.md", "x/c.png", "x/.relink-1-c.md"])
  found = scan(root, tree_of(""))
  expect found.tree.entries.keys() == ["a.md", "x", "x/c.png"]
  expect found.drafts == ["x/.relink-1-c.md"]
}

test "a file keeps its identity through a rename, but not through a save" {
  root = folder_with(["a.md"])
  first = identify(root, "a.md")
  root.rename("a.md", "b.md")
  expect first is not none and identify(root, "b.md") == first and identify(root, "a.md") is none
  root.save("b.md", "new")
  expect identify(root, "b.md") != first
}

test "a path through a symbolic link isn't called missing" {
  root = folder_with(["x/a.md"])
  file_details.make_symlink_below(root, "shortcut", "x")
  expect exists(root, tree_of(""), "x/b.md") == false
  expect exists(root, tree_of(""), "x/a.md") == true
  expect exists(root, tree_of(""), each("shortcut/a.md", "../a.md")) is none
}
