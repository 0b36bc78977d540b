// What each file holds, so that a file is only read once, even if its scan is dropped.
import io
import sha256
import ../handbook { Scan }
import ../matching { Content, Files, Marks }
import ../names
import ../tree { Entry, Tree }

pub type Contents { by_entry: Map<Entry, Content> }

// Starts from what's remembered of these files.
pub fn Contents.of(files: Files) -> Contents {
  var by_entry = Map<Entry, Content>()
  for _, marks in files {
    if marks.stat is some(stat) {
      by_entry[Entry { identity: marks.identity, stat }] = marks.content
    }
  }

  Contents { by_entry }
}

// Reads the files that are new, have changed or were `touched`. The pages have been read already.
pub fn Contents.examine(edit self, root: io.Folder, scan: Scan, touched: Set<Text>) {
  for path, entry in scan.tree.entries {
    if entry.stat.kind is not :file { continue }
    if names.is_page(path) {
      if scan.contents.get(path) is some(bytes) and not scan.unfinished.has(path) {
        @by_entry[entry] = if bytes.is_empty() { :nothing } else { :bytes(sha256.sha256(bytes)) }
      }
    } else if touched.has(path) or not @by_entry.has(entry) {
      // One that can't be read is still known by its identity, and is tried again in the next
      // round.
      @by_entry.swap_remove(entry)
      @by_entry[entry] = read_content(root, path, entry.stat) catch _ { continue }
    }
  }
}

fn read_content(root: io.Folder, path: Str, scanned: io.Stat) -> Content {
  if root.is_open_for_writing(path) == true { fail root.error(path, :busy) }
  file = root.open(path)
  var hash = sha256.Sha256()
  file.read_with(chunk => hash.add(chunk))
  if file.stat() != scanned { fail root.error(path, :changed) }
  if scanned.size == 0 { :nothing } else { :bytes(hash.digest()) }
}

pub fn Contents.files_in(self, now: Tree) -> Files {
  var files = Files()
  for path, entry in now.entries {
    is_file = entry.stat.kind is :file
    content = if is_file { @by_entry.get(entry) else :unknown } else { Content.nothing }
    is_reusable = is_file and content is not :unknown and not names.is_page(path)
    files[path] = Marks {
      identity: entry.identity,
      content,
      stat: if is_reusable { entry.stat } else { none },
    }
  }

  files
}

// Forgets the files that are no longer in the tree as they were.
pub fn Contents.keep_only(edit self, now: Tree) {
  current = Set.of(now.entries.values())
  @by_entry.retain((entry, _) => current.has(entry))
}
