// Trees and moves for the tests of the pure modules. Each file is written as its path and inode.
import io
import system
import unix
import ./routes { Top }
import ./tracker { Identity, Tracker }
import ./tree { Entry, Tree }

// Reads a list such as "d/:1 d/a.md:2", where a final slash marks a folder.
pub fn tree_of(files: Str) -> Tree {
  time = system.FileTime.from_seconds(0)
  var tree = Tree(Top("/handbook"))
  for file in files.words() {
    (path, digits) = file.cut(':')
    inode = digits?.to_int() else panic("{file} has no inode")
    kind: system.FileKind = if path.ends_with("/") { :folder } else { :file }
    tree.add(path.trim_suffix("/"), Entry {
      identity: Identity { device: 1, inode, born: time, is_folder: kind is :folder },
      stat: io.Stat { kind, size: 0, modified: time, device: 1, inode },
    })
  }

  tree
}

// A tracker of these files, which has seen these renames.
pub fn tracker_of(files: Str, renames: [(Str, Str)] = []) -> Tracker {
  var trails = Tracker(tree_of(files).identities(), 1s)
  for (from, to) in renames {
    for (kind, name) in [(unix.ChangeKind.moved_away, from), (unix.ChangeKind.moved_here, to)] {
      change = unix.Change { id: 1, kind, name: name.bytes }
      trails.note_batch([change], MonotonicTime.distant_past(), _ => none)
    }
  }

  trails
}
