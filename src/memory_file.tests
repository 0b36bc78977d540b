import system { FakeDisk }
import ./helpers { tracker_of, tree_of }
import ./matching { Marks }
import ./moves

with Fs, Disk, FileInfo, FileControl = FakeDisk.new()

fn sample() -> (Knowledge, List<Page>) {
  tree = tree_of("a.md:1")
  var page = Page("a.md")
  page.reread("[b](b.md#c)", moves.decide(tracker_of("a.md:1"), tree), tree, path => tree.has(path))
  marks = Marks { identity: tree.entries["a.md"].identity, content: :bytes([7; 32]) }
  (Knowledge { files: Map.of_pairs([("a.md", marks)]) }, [page])
}

test "a missing memory is made, and what's saved in it is read back" {
  (knowledge, known_pages) = sample()
  var file = open("mem", _ => {}).0
  expect Fs.files.has("mem") and open("mem", _ => {}).1 == Knowledge {}
  file.save(knowledge, known_pages)
  (_, read_knowledge, read_pages) = open("mem", _ => {})
  expect read_knowledge == knowledge
  expect read_pages is [page] and page.path == "a.md" and page.links == known_pages[0].links
}

test "a memory is refused if it's cut anywhere, added to, or has any byte changed" {
  (knowledge, known_pages) = sample()
  whole = encode(knowledge, known_pages)
  expect decode(whole + [0]) is none
  for at in 0..whole.size {
    var changed = copy whole
    changed[at] ^= 1
    expect decode(changed) is none and decode(whole[..at]) is none
  }
}

test "a memory that can't be written is refused, though nothing has changed" {
  _ = open("mem", _ => {})
  Fs.free_bytes = 0
  expect open("mem", _ => {}) fails io.Error { reason: :full, .. }
}

test "files are the same ones if their disk has a new number, but not if they're on another" {
  var knowledge = sample().0
  knowledge.remount(Mount { device: 1, inode: 9 })
  inode = each(9, 10)
  knowledge.remount(Mount { device: 2, inode })
  expect knowledge.files["a.md"].identity.device == if inode == 9 { 2 } else { 1 }
}
