// What one look at the disk found.
import io
import ./names
import ./routes { Top }
import ./tracker { Identity }

pub data Entry { identity: Identity, stat: io.Stat }

// `entries` has every file and folder by its path, apart from hidden ones and backups.
pub type Tree { pub readonly top: Top, pub readonly entries: Map<Text, Entry> = Map() }
  claim every path, entry in @entries { not names.is_ignored(path, entry.stat.kind is :folder) }

pub fn Tree.new(top: Top) -> Tree { Tree { top } }

// Leaves out a hidden file or a backup.
pub fn Tree.add(edit self, path: Str, entry: Entry) {
  if not names.is_ignored(path, entry.stat.kind is :folder) { @entries[path] = entry }
}

pub fn Tree.has(self, path: Str) -> Bool { path.is_empty() or @entries.has(path) }
pub fn Tree.is_folder(self, path: Str) -> Bool { @entries.get(path)?.stat.kind == :folder }
