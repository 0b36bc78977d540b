// Replaces a page without losing what a writer saves at the same moment.
//
// No system call replaces a file only if it's unchanged. So the page is swapped with its draft in
// one step, and what came out is checked before it's removed. If someone got in first, it goes
// back.
import file_details
import io
import unix
import ./names
import ./survey
import ./tracker { Identity }

// `identity` is the new file's. `failure` is from a later step, such as the sync or the removal of
// the draft, and doesn't undo the replacement.
pub data Replaced { identity: Identity?, failure: io.Error? }

// Puts `new` in place of the page. Fails with `changed` unless the page still has the bytes
// `expected`, and with `denied` if it's read-only, or another user may have it open unseen.
pub fn replace(root: io.Folder, path: Str, expected: [u8], new: [u8]) -> Replaced {
  claim succeeds == replace_in returned _

  root.with_parent(path, (folder, name) => replace_in(folder, name, expected, new))
}

fn replace_in(folder: io.Folder, name: Str, expected: [u8], new: [u8]) -> Replaced {
  claim never uses files except [
    files.read,
    io.Folder.stage,
    io.Folder.sync,
    put_in_place,
    remove_if_holds,
  ]
  claim before io.Folder.stage(_, _, bytes, _, _, _, _) { bytes == new }
  claim before put_in_place(_, _, to, bytes) { to == name and (bytes == expected or bytes == new) }
  claim before remove_if_holds(_, _, bytes) { bytes == expected or bytes == new }

  // Only the name that the draft was written to is ever swapped in or removed.
  claim before put_in_place(_, from, _, _) { last io.Folder.stage(at: from) returned _ }
  claim before remove_if_holds(_, removed, _) { last io.Folder.stage(at: removed) returned _ }

  // It only fails if the page was never replaced, or was put back. Otherwise a repair could go
  // unlogged.
  claim put_in_place.calls.size <= 2
  claim succeeds == (put_in_place.calls.count(call => call.result is not none) == 1)

  metadata = file_details.metadata_in(folder, name) else fail folder.error(name, :changed)
  if (metadata.mode & 0o222) == 0 or may_be_open_unseen(folder, name) {
    fail folder.error(name, :denied)
  }

  draft = "{names.draft_prefix}{Random.below(1 << 32).hex(8)}-{name.first_bytes(100)}"
  folder.stage(name, new, at: draft)
  identity = survey.identify(folder, draft)
  was_swapped = put_in_place(folder, draft, name, expected) catch e {
    _ = remove_if_holds(folder, draft, new)
    fail e
  }

  if not was_swapped { return Replaced { identity, failure: try_sync(folder) } }
  if (holds(folder, draft, expected) catch _ { false }) {
    // The sync also gives time to a writer who was opening the old file during the swap.
    failure = try_sync(folder)
    was_removed = remove_if_holds(folder, draft, expected) catch e {
      return Replaced { identity, failure: e }
    }

    if was_removed { return Replaced { identity, failure } }
  }

  // If both versions have been edited by now, both are kept, and the next scan reports the draft.
  _ = put_in_place(folder, draft, name, new) catch e { return Replaced { identity, failure: e } }
  _ = remove_if_holds(folder, draft, new)
  fail folder.error(name, :changed)
}

fn try_sync(folder: io.Folder) -> io.Error? {
  folder.sync() catch e { return e }
  none
}

// Swaps the two files. On a disk that can't, such as NFS, it renames the draft and returns false.
fn put_in_place(folder: io.Folder, draft: Str, name: Str, expected: [u8]) -> Bool {
  claim never uses files except [files.read, io.Folder.swap, io.Folder.rename]
  claim before io.Folder.swap(_, _, to, _) { last holds(_, to, expected) returned true }
  claim before io.Folder.rename(_, _, to, _, _) { last holds(_, to, expected) returned true }
  claim before io.Folder.swap(_, from, to, _) { from == draft and to == name }
  claim before io.Folder.rename(_, from, to, _, _) { from == draft and to == name }
  claim succeeds == (io.Folder.swap returned true or io.Folder.rename returned _)

  if not holds(folder, name, expected) { fail folder.error(name, :changed) }
  if folder.swap(draft, name, durable: false) { return true }
  folder.rename(draft, name, durable: false)
  false
}

fn remove_if_holds(folder: io.Folder, draft: Str, bytes: [u8]) -> Bool {
  claim never uses files except [files.read, io.Folder.remove]
  claim before io.Folder.remove(_, path, _) {
    path == draft and last holds(_, path, bytes) returned true
  }

  if not holds(folder, draft, bytes) { return false }
  folder.remove(draft, durable: false)
  true
}

// True if the file is another user's, and the system won't say whether it's open for writing.
fn may_be_open_unseen(folder: io.Folder, name: Str) -> Bool {
  owner = file_details.metadata_in(folder, name)?.user else return false
  owner != Process.user() and folder.is_open_for_writing(name) is none
}

// True if the file has exactly these bytes, and nobody is writing to it.
fn holds(folder: io.Folder, name: Str, bytes: [u8]) -> Bool {
  claim if succeeds and result {
    last survey.read_whole(_, name) returned found and found == bytes
  }

  (not may_be_open_unseen(folder, name) and survey.read_whole(folder, name) == bytes) catch e {
    if e.reason is not :missing | :busy | :changed | :is_folder | :link | :not_file { fail e }
    false
  }
}
