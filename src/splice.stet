// Replaces parts of a page, and leaves the rest alone.

// Puts `bytes` in place of the page's bytes from `start` up to `end`.
pub data Edit { start: Size, end: Size, bytes: List<u8> } where start <= end

spec fn end_of(edits: [Edit]) -> Int { edits.last()?.end else 0 }

spec fn between(page: [u8], start: Int, end: Int) -> [u8] {
  if 0 <= start <= end <= page.size { page[start..end] } else { [] }
}

// The new page up to the end of the last edit: each edit's bytes, after the text before them.
spec fn edited(page: [u8], edits: [Edit]) -> [u8] {
  last = edits.last() else return []
  earlier = edits[..edits.size - 1]
  edited(page, earlier) + between(page, end_of(earlier), last.start) + last.bytes
}

spec fn changes_nothing(page: [u8], change: Edit) -> Bool {
  change.end <= page.size and change.bytes == page[change.start..change.end]
}

pub fn apply(page: [u8], edits: [Edit]) -> List<u8> {
  claim result == edited(page, edits) + page[end_of(edits)..]

  // However the edits are placed, the page can't change unless one of them holds something new.
  claim if every change in edits { changes_nothing(page, change) } { result == page }

  var out = List<u8>(), copied: Size = 0
  for change in edits {
    out.extend(page[copied..change.start])
    out.extend(change.bytes)
    copied = change.end
  }

  out.extend(page[copied..])
  out
}

expect apply("abcdef", [
  Edit { start: 1, end: 3, bytes: ['X'] },
  Edit { start: 5, end: 5, bytes: ['Y'] },
]) == "aXdeYf"
