// Reads the tree and its pages from the disk. It follows no symbolic links.
import io
import system
import tasks
import ./names
import ./routes
import ./tracker { Identity }
import ./tree { Entry, Tree }

// `drafts` are the files that earlier repairs left behind, and `failures` what it couldn't see.
pub data Survey { tree: Tree, drafts: List<Text>, failures: List<io.Error> }

// A disk error may be over in this time.
const pause_after_error = 1s

// Lists the tree. It opens only the files that differ from `previous`, or are known to be
// `touched`. What an error hides would seem to have left the tree, so it then looks a second time.
pub fn scan(root: io.Folder, previous: Tree, touched: Set<Text> = Set()) -> Survey {
  first = scan_once(root, previous, touched) catch _ { none }
  if first is some(found) and found.failures.all(failure => failure.reason is :denied | :missing) {
    return found
  }

  _ = tasks.sleep(pause_after_error)
  scan_once(root, previous, touched)
}

fn scan_once(root: io.Folder, previous: Tree, touched: Set<Text>) -> Survey {
  var failures = List<io.Error>()
  listing = root.walk(
    enter: path => not names.is_ignored(path, is_folder: true),
    on_failure: (_, failure) => failures.push(failure),
  )

  var tree = Tree(previous.top), drafts = List<Text>()
  for found in listing {
    if names.is_draft(found.name) { drafts.push(found.name) }
    if names.is_ignored(found.name, found.stat.kind is :folder) {
      tree.leave_out(found.name)
      continue
    }

    entry = match previous.entries.get(found.name) {
      some(known) if known.stat == found.stat and not touched.has(found.name) => known
      else => {
        examined = examine(root, found.name, found.stat) catch e {
          failures.push(e)
          none
        }

        examined else continue
      }
    }

    tree.add(found.name, entry)
  }

  Survey { tree, drafts, failures }
}

// Returns none if nothing can be seen at `path`.
pub fn identify(root: io.Folder, path: Str) -> Identity? {
  examine(root, path, try root.stat(path))?.identity catch _ { none }
}

// Returns none if the file has gone since it was `seen`. Another may have taken its name, so the
// whole answer comes from one open file.
fn examine(root: io.Folder, path: Str, seen: io.Stat) -> Entry? {
  if seen.kind is not :file | :folder { return entry_of(seen, none) }
  {
    file = if seen.kind is :file {
      root.open(path)
    } else {
      io.File.of(root.subfolder(path).into_handle(), path)
    }

    entry_of_open(file)
  } catch e {
    match e.reason {
      :denied => entry_of(seen, none)
      :missing | :changed | :link | :is_folder | :not_folder | :not_file => none
      else => fail e
    }
  }
}

fn entry_of_open(file: io.File) -> Entry {
  born = if FileInfo.id_of(file.handle) is :ok(details) { details.created } else { none }
  entry_of(file.stat(), born.map(nanos => system.FileTime.from_nanos(nanos)))
}

// Without a birth time, the modification time will do, since a rename keeps that too.
fn entry_of(stat: io.Stat, born: system.FileTime?) -> Entry {
  Entry {
    identity: Identity {
      device: stat.device,
      inode: stat.inode,
      born: born else stat.modified,
      is_folder: stat.kind is :folder,
    },
    stat,
  }
}

// Fails with `busy` while another program is writing the file, as it may be only half there.
pub fn read_whole(folder: io.Folder, path: Str) -> List<u8> {
  if folder.is_open_for_writing(path) == true { fail folder.error(path, :busy) }
  folder.read(path)
}

// Like `read_whole`, but also says which file the bytes are from. Another may have the path for
// just a moment.
pub fn read_identified(folder: io.Folder, path: Str) -> (List<u8>, Identity) {
  if folder.is_open_for_writing(path) == true { fail folder.error(path, :busy) }
  file = folder.open(path)
  (file.read_all(), entry_of_open(file).identity)
}

// Returns none if it isn't certain. A path that leaves the tree, or goes through a symbolic link or
// a closed folder, may lead somewhere.
pub fn exists(root: io.Folder, scanned: Tree, path: Str) -> Bool? {
  if scanned.has(path) { return true }
  if routes.is_outside(path) { return none }

  // The scan leaves out hidden files, so the disk has the last word.
  stat = root.stat(path) catch _ { return none }
  stat is not none
}
