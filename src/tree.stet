// What one look at the disk found.
import io
import ./names
import ./routes { Top }
import ./tracker { Identity }

pub data Entry { identity: Identity, stat: io.Stat }

// `entries` has every file and folder by its path, apart from hidden ones and backups.
pub type Tree {
  pub readonly top: Top,
  pub readonly entries: Map<Text, Entry> = Map(),
  left_out: Set<Text> = Set(),  // the paths of those
}
  claim every path, entry in @entries { not names.is_ignored(path, entry.stat.kind is :folder) }

pub fn Tree.new(top: Top) -> Tree { Tree { top } }

// Leaves out a hidden file or a backup.
pub fn Tree.add(edit self, path: Str, entry: Entry) {
  if not names.is_ignored(path, entry.stat.kind is :folder) { @entries[path] = entry }
}

pub fn Tree.leave_out(edit self, path: Str) { @left_out.add(path) }

pub fn Tree.identities(self) -> Map<Text, Identity> {
  Map.of_pairs(@entries.map((path, entry) => (path, entry.identity)))
}

pub fn Tree.has(self, path: Str) -> Bool { path.is_empty() or @entries.has(path) }
pub fn Tree.is_folder(self, path: Str) -> Bool { @entries.get(path)?.stat.kind == :folder }
pub fn Tree.is_file(self, path: Str) -> Bool { @entries.get(path)?.stat.kind == :file }

// True if any file or folder has this name, even a backup.
pub fn Tree.is_taken(self, path: Str) -> Bool { @has(path) or @left_out.has(path) }

// True if the path names no file or folder, but names a page once .md is added.
pub fn Tree.is_short(self, path: Str) -> Bool { not @is_taken(path) and @is_file("{path}.md") }

// True if a link can leave the .md off this page's path, or could if the page weren't missing.
pub fn Tree.can_shorten(self, page: Str) -> Bool {
  path = page.strip_suffix(".md") else return false
  not @is_taken(path) and (@is_file(page) or not @has(page))
}
