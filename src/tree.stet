// What one look at the disk found.
import io
import ./routes { Top }
import ./tracker { Identity }

pub data Entry { identity: Identity, stat: io.Stat }

// `entries` has every file and folder by its path, apart from hidden ones and backups.
pub data Tree { top: Top, entries: Map<Text, Entry> }

pub fn Tree.has(self, path: Str) -> Bool { path.is_empty() or @entries.has(path) }
pub fn Tree.is_folder(self, path: Str) -> Bool { @entries.get(path)?.stat.kind == :folder }
