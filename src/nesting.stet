// Tells whether a memory was made for a folder above or below the tree's top. To such a memory,
// every file would seem to have moved.
import io
import sha256
import ./matching { Marks }
import ./memory_file { Knowledge, Mount }
import ./names
import ./survey

// Where the memory's own folder is.
pub type Side = above | below

// `path` is the real path of `root`. Returns none if the memory may be that folder's, or a moved or
// copied one's.
pub fn side_of(known: Knowledge, root: io.Folder, path: Str, top: Mount) -> Side? {
  own_top = try known.top
  own_path = known.top_path else path
  if own_top == top and own_path == path { return none }
  if own_top.inode == top.inode and has_known_file(known, "", root, "") { return none }

  // The folders' numbers show it wherever they've moved to.
  for folder, marks in known.files {
    if marks.identity.inode == top.inode and has_known_file(known, "{folder}/", root, "") {
      return :above
    }
  }

  listing = root.walk(
    enter: folder => not names.is_ignored(folder, is_folder: true),
    on_failure: (_, _) => {},  // The first scan reports these.
  )

  for entry in listing {
    if entry.stat.inode == own_top.inode and has_known_file(known, "", root, "{entry.name}/") {
      return :below
    }
  }

  // Their paths show it if they're new folders, as in a fresh clone.
  if below(own_path, path) is some(folder) and root.stat(folder)?.kind == :folder { return :below }
  folder = try below(path, own_path)
  if known.files.has(folder) or not is_copy(known, root) { :above } else { none }
}

// Returns the way down from `folder` to `path`.
fn below(path: Str, folder: Str) -> Str? {
  if path == folder { none } else { path.strip_prefix("{folder.trim_suffix("/")}/") }
}

// True if the remembered file is now at `path`. Its disk may have got another number.
fn is_at(marks: Marks, root: io.Folder, path: Str) -> Bool {
  found = survey.identify(root, path) else return false
  found.inode == marks.identity.inode and found.born == marks.identity.born
}

// A new folder may get a removed one's number. So the one at `now` is only the one that was at
// `then` if it still has one of its files. Both are empty, or end in a slash.
fn has_known_file(known: Knowledge, then: Str, root: io.Folder, now: Str) -> Bool {
  known.files.any((origin, marks) => {
    origin.strip_prefix(then) is some(name) and is_at(marks, root, "{now}{name}")
  })
}

// True if at least half of the remembered pages have copies at their own paths.
fn is_copy(known: Knowledge, root: io.Folder) -> Bool {
  pages = known.files.keys().filter(page => names.is_page(page))
  copies = pages.count(page => {
    bytes = root.read(page) catch _ { return false }
    marks = known.files[page]
    marks.content == :bytes(sha256.sha256(bytes)) and not is_at(marks, root, page)
  })

  2 * copies >= pages.size
}
