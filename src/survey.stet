// Reads the tree and its pages from the disk. It follows no symbolic links.
import io
import system
import ./names
import ./tracker { Identity }
import ./tree { Entry, Tree }

// `drafts` are the files that earlier repairs left behind, and `failures` the unreadable folders.
pub data Survey { tree: Tree, drafts: List<Text>, failures: List<io.Error> }

// Lists the tree. It opens only the files that have changed since `previous`.
pub fn scan(root: io.Folder, previous: Tree) -> Survey {
  var failures = List<io.Error>()
  listing = root.walk(
    enter: path => not names.is_ignored(path, is_folder: true),
    on_failure: (_, failure) => failures.push(failure),
  )

  var entries = Map<Text, Entry>(), drafts = List<Text>()
  for found in listing {
    if names.is_draft(found.name) { drafts.push(found.name) }
    if names.is_ignored(found.name, found.stat.kind is :folder) { continue }
    entries[found.name] = match previous.entries.get(found.name) {
      some(entry) if entry.stat == found.stat => entry
      else => Entry { identity: identity_of(root, found.name, found.stat), stat: found.stat }
    }
  }

  Survey { tree: Tree { top: previous.top, entries }, drafts, failures }
}

// Returns none if nothing can be seen at `path`.
pub fn identify(root: io.Folder, path: Str) -> Identity? {
  stat = try (root.stat(path) catch _ { none })
  identity_of(root, path, stat)
}

// Without a birth time, the modification time will do. A rename keeps that too, so the file is only
// lost sight of if it's also edited while its move goes unreported.
fn identity_of(root: io.Folder, path: Str, stat: io.Stat) -> Identity {
  born = birth_time(root, path, stat.kind) catch _ { none }
  Identity { device: stat.device, inode: stat.inode, born: born else stat.modified }
}

fn birth_time(root: io.Folder, path: Str, kind: system.FileKind) -> system.FileTime? {
  handle = match kind {
    :file => root.open(path).into_handle()
    :folder => root.subfolder(path).into_handle()
    else => return none
  }

  :ok(details) = FileInfo.id_of(handle) else return none
  system.FileTime.from_nanos(try details.created)
}

// Fails with `busy` while another program is writing the file, as it may be only half there.
pub fn read_whole(folder: io.Folder, path: Str) -> List<u8> {
  if folder.is_open_for_writing(path) == true { fail folder.error(path, :busy) }
  folder.read(path)
}

// True only if it's certain. A path through a symbolic link or a closed folder may lead somewhere.
pub fn is_missing(root: io.Folder, path: Str) -> Bool {
  (root.stat(path) is none) catch _ { false }
}
