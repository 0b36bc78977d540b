// The file that --memory names: a heading, what's known of the files, the pages, and a checksum.
import bytes { Bytes }
import file_details
import io
import sha256
import ./matching { Files }
import ./pages { Page }
import ./routes { Route }

const heading = "relink's memory\n"
const checksum_size = 32

pub data Knowledge {
  top: Mount? = none,
  files: Files = Map(),
  unlisted: List<Text> = [],  // files that have left, and whose links haven't been listed yet
  departed: Files = Map(),    // those that have left, and are still looked for
  departed_pages: List<Page> = [],
  has_read_short_links: Bool = false,  // Earlier versions took them for links to missing files.
  // the real path of the tree's top folder, which earlier versions left out
  top_path: Text? = none,
}

pub Knowledge is Bytes { is_saved = true }

// The numbers of the tree's top folder.
pub data Mount { device: Int, inode: Int }

// A disk may get another number each time that it's mounted, and its files are still the same ones.
pub fn Knowledge.remount(edit self, top: Mount) {
  earlier = replace(edit @top, top) else return
  if earlier.inode != top.inode or earlier.device == top.device { return }
  renumber(edit @files, earlier.device, top.device)
  renumber(edit @departed, earlier.device, top.device)
}

fn renumber(edit files: Files, from: Int, to: Int) {
  for path in files.keys() {
    edit marks = files[path]
    if marks.identity.device != from { continue }
    marks.identity.device = to
    if edit marks.stat is some(stat) { stat.device = to }
  }
}

// The file is damaged, or was never a memory.
pub data NotAMemory { name: Text }

// `checksum` is that of the last write, if it succeeded.
pub type MemoryFile { path: Path, checksum: List<u8> = [] }

// True if the file is in the tree at `top`, or would be, and isn't under a hidden name or folder.
pub fn is_in_sight(file: Path, top: Path) -> Bool {
  if not io.exists(file) {
    return io.is_within(file, top) and not would_be_hidden(file, top)
  }

  below = io.real_path(file).trim_prefix(io.real_path(top))
  io.is_within(file, top) and not below.split('/').any(name => name.starts_with("."))
}

// A missing file has no real path, so this goes down the folders that it would be in.
fn would_be_hidden(file: Path, folder: Path) -> Bool {
  for entry in io.list(folder) {
    below: Path = "{folder}/{entry.name}"
    if entry.stat.kind is :folder and io.is_within(file, below) {
      return entry.name.starts_with(".") or would_be_hidden(file, below)
    }
  }

  for name in Route.parse("{file}").names {
    if name.starts_with(".") and io.is_within(file, "{folder}/{name}") { return true }
  }

  false
}

// Makes the file if it's missing. Otherwise it's written back, to find out now whether it can be.
// It's left alone if `check` fails.
pub fn open<E>(path: Path, check: fn(Knowledge) fails E) -> (MemoryFile, Knowledge, List<Page>) {
  // What's there is never overwritten unless it was found to be a memory.
  claim before MemoryFile.write(_, written) { last decode(written) returned some(_) }

  saved = match io.stat(path)?.kind {
    none => encode(Knowledge {}, [])
    some(:file) => io.read(path)
    else => fail NotAMemory { name: "{path}" }
  }

  (knowledge, known_pages) = decode(saved) else fail NotAMemory { name: "{path}" }
  check(knowledge)
  var file = MemoryFile { path }
  file.write(saved)
  (file, knowledge, known_pages)
}

// Does nothing if the file has just this already.
pub fn MemoryFile.save(edit self, knowledge: Knowledge, known_pages: List<Page>) {
  @write(encode(knowledge, known_pages))
}

pub fn MemoryFile.write(edit self, encoded: [u8]) {
  claim never uses files except [files.read, io.save]
  claim before io.save(to, written, _) { identical(to, old @path) and written == encoded }

  checksum = encoded.last_items(checksum_size)
  if @checksum == checksum { return }
  @checksum = []

  // As with a page, a read-only file is left alone even by root.
  if file_details.metadata(@path, follow: true) is some(metadata) and (metadata.mode & 0o222) == 0 {
    fail io.error(@path, :denied)
  }

  io.save(@path, encoded)
  @checksum = checksum
}

fn encode(knowledge: Knowledge, known_pages: List<Page>) -> List<u8> {
  var encoded = copy heading.bytes
  bytes.encode_to(knowledge, edit encoded)
  bytes.encode_to(known_pages, edit encoded)
  encoded.extend(sha256.sha256(encoded))
  encoded
}

fn decode(encoded: [u8]) -> (Knowledge, List<Page>)? {
  if not encoded.starts_with(heading) { return none }
  body = try encoded.slice(0, encoded.size - checksum_size)
  if not encoded.ends_with(sha256.sha256(body)) { return none }

  var at: Int = heading.size
  knowledge = try bytes.try_decode_at<Knowledge>(body, edit at)
  (knowledge, try bytes.try_decode<List<Page>>(body[at..]))
}
