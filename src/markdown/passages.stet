// Finds the Markdown in a block of HTML. As in MkDocs, that's what an element with the `markdown`
// attribute holds.
import ./blocks { Block }
import ./tags { Tag, space }

const empty_elements = "area base br col embed hr img input link meta param source track wbr"

// The next of its kind ends one of these, if it has no closing tag.
const siblings = "dd dt li p td th tr"

// The names of the open elements, from the outermost, and how many there are of each.
type Elements { names: List<List<u8>> = [], counts: Map<List<u8>, Int> = Map() }

// Splits the block, which runs from `from` to the end of `text`, into HTML and passages.
pub fn split(text: [u8], from: Size) -> List<Block> {
  var parts = List<Block>(), part = Block { kind: :html, start: from, end: text.size }
  var open = Elements {}, at = from
  var depth = 0  // In a passage, this many elements are open, or more.
  while tags.next_tag(text, at) is some((start, tag)) {
    if part.kind is :passage and text[start - 1] == '`' and text.get(tag.end) == '`' {
      at = tag.end
      continue
    }

    at = tags.skip_tag(text, tag)
    if tag.is_closing or (is_among(siblings, tag) and open.names.last() == tag.name) {
      open.close(tag.name)
    }

    if part.kind is :passage and open.names.size < depth {
      parts.push(Block { ..part, end: start })
      part = Block { kind: :html, start, end: text.size }
    }

    if tag.is_closing or is_among(empty_elements, tag) or text[tag.end - 2] == '/' { continue }
    open.add(tag.name)
    if part.kind is :html and tag.has_markdown and not tags.holds_plain_text(tag) {
      parts.push(Block { ..part, end: tag.end })
      part = Block { kind: :passage, start: text.skip(tag.end, space), end: text.size }
      depth = open.names.size
    }
  }

  parts.push(part)
  parts
}

fn is_among(names: Str, tag: Tag) -> Bool { names.words().any(name => name.bytes == tag.name) }

fn Elements.add(edit self, name: [u8]) {
  @names.push(name)
  @counts.increment(name)
}

// Closes the innermost element with this name, if there is one, and all that are inside it.
fn Elements.close(edit self, name: [u8]) {
  if (@counts.get(name) else 0) == 0 { return }
  while @names.pop() is some(inner) {
    @counts[inner] -= 1
    if inner == name { return }
  }
}
