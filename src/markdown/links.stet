// Finds where a page's links are written: inline links and pictures, definitions and HTML.
import unicode
import ../urls { Syntax }
import ./blocks { Block }
import ./passages
import ./tags { Span, space }
import ./verbatim { Skipper, step }

// Where a link's destination is written, without any angle brackets or quotes.
pub data Destination { span: Span, syntax: Syntax }

// These two limits are CommonMark's. They also keep a page of unclosed links from being slow.
const max_label_size = 999
const max_parentheses = 32

const special = ascii_set("\\`<[]!$")
const blank = ascii_set(" \t")
const autolink_ends = ascii_set(" \t\r\n<>")

// An unclosed [ or ![, and where the text after it starts.
data Opener { start: Size, is_picture: Bool }

type Finder {
  found: List<Destination> = [],
  labels: Set<Text> = Set(),
  openers: List<Opener> = [],
  last_link: Size = 0,  // Links don't nest, so no [ before this offset can begin one.
  // This saves searching the rest of the block again for what isn't there.
  has_unclosed_comment: Bool = false,
}

// Returns the destinations in the order that they're written.
pub fn find(page: [u8]) -> List<Destination> {
  outline = blocks.outline(page)
  var parts = outline.blocks.flat_map(block => parts_of(block, outline.text)), finder = Finder {}

  // A label may be used before it's defined, so the definitions are read first.
  for edit block in parts {
    if block.kind is not :paragraph | :passage { continue }
    while finder.read_definition(outline.text[..block.end], block.start) is some(next) {
      block.start = next
    }
  }

  for block in parts {
    text = outline.text[..block.end]
    match block.kind {
      :paragraph | :heading | :note_title | :row => finder.read_text(text, block.start)
      :passage => finder.read_text(text, block.start, is_in_html: true)
      :html => finder.add_html(tags.find_links(text, block.start))
    }
  }

  finder.found.sort_by_int(destination => destination.span.start)
  take finder.found
}

// Splits a block into the parts that are each read by themselves.
fn parts_of(block: Block, text: [u8]) -> List<Block> {
  match block.kind {
    :html => passages.split(text[..block.end], block.start)
    :row => blocks.cells_of(block, text)
    :paragraph | :heading | :note_title | :passage => [block]
  }
}

fn Finder.add_html(edit self, spans: [Span]) {
  for span in spans { @found.push(Destination { span, syntax: :html }) }
}

// Reads a definition such as `[label]: a.md "title"`, and returns where the next line's text
// starts.
fn Finder.read_definition(edit self, text: [u8], start: Size) -> Size? {
  label_end = try skip_label(text, start)
  label = normalize(text[start + 1..label_end - 1])
  if label.is_empty() or text.get(label_end) != ':' { return none }

  from = text.skip(label_end + 1, space)
  (span, end) = try read_destination(text, from)
  if end == from { return none }
  after_title = if skip_title(text, end) is some(at) { skip_line_end(text, at) } else { none }
  next = try (after_title else skip_line_end(text, end))

  @labels.add(label)
  @found.push(Destination { span, syntax: :markdown })
  next
}

fn skip_line_end(text: [u8], from: Size) -> Size? {
  at = text.skip(from, blank)
  if at == text.size or space.has(text[at]) { text.skip(at, space) } else { none }
}

fn normalize(label: [u8]) -> Text { unicode.lower(label.utf8_lossy()).words().list().join(" ") }

fn Finder.read_text(edit self, text: [u8], start: Size, is_in_html: Bool = false) {
  @openers.clear()
  @has_unclosed_comment = false
  var at = start, skipper = Skipper()
  while text[at..].find_in(special) is some(distance) {
    at += distance
    at = match text[at] {
      '`' => skipper.skip_code(text, at)
      '$' => skipper.skip_formula(text, at) else (at + 1)
      '<' if is_in_html => @read_html(text, at) else @read_angle_bracket(text, at)
      '<' => @read_angle_bracket(text, at)
      '[' => @open(Opener { start: at + 1, is_picture: false })
      '!' if text.get(at + 1) == '[' => @open(Opener { start: at + 2, is_picture: true })
      ']' => @close(text, at + 1)
      else => step(text, at)
    }
  }
}

fn Finder.open(edit self, opener: Opener) -> Size {
  @openers.push(opener)
  opener.start
}

// Handles the ] just before `at`, and returns where to go on.
fn Finder.close(edit self, text: [u8], at: Size) -> Size {
  opener = @openers.pop() else return at
  if opener.start < @last_link and not opener.is_picture { return at }
  end = (@read_inline_link(text, at) else @skip_reference(text, opener, at)) else return at
  if not opener.is_picture { @last_link = at }
  end
}

// Reads the part of a link that's like `(a.md "title")`.
fn Finder.read_inline_link(edit self, text: [u8], start: Size) -> Size? {
  if text.get(start) != '(' { return none }
  (span, end) = try read_destination(text, text.skip(start + 1, space))
  close = text.skip(skip_title(text, end) else end, space)
  if text.get(close) != ')' { return none }
  @found.push(Destination { span, syntax: :markdown })
  close + 1
}

// Returns the end of a link that names a definition: [text][label], [label][] or [label].
fn Finder.skip_reference(self, text: [u8], opener: Opener, at: Size) -> Size? {
  end = skip_label(text, at) else at
  label = if end > at + 2 { text[at + 1..end - 1] } else { text[opener.start..at - 1] }
  if label.size <= max_label_size and @labels.has(normalize(label)) { end } else { none }
}

// A passage's comments, scripts and tags with a slip are still read as a browser reads them.
fn Finder.read_html(edit self, text: [u8], start: Size) -> Size? {
  if tags.opens_comment(text, start) { return tags.skip_comment(text, start) else text.size }

  tag = try tags.read_tag(text, start, :loose)
  if tag.links.is_empty() and not tags.holds_plain_text(tag) { return none }
  @add_html(tag.links)
  tags.skip_tag(text, tag)
}

fn Finder.read_angle_bracket(edit self, text: [u8], start: Size) -> Size {
  if tags.opens_comment(text, start) and not @has_unclosed_comment {
    if tags.skip_comment(text, start) is some(end) { return end }
    @has_unclosed_comment = true
  }

  if tags.read_tag(text, start) is some(tag) {
    @add_html(tag.links)
    return tag.end
  }

  rest = text[start + 1..]
  size = rest.find_in(autolink_ends) else return start + 1
  if rest[size] == '>' and urls.has_scheme(rest[..size]) { start + size + 2 } else { start + 1 }
}

// Skips from `open` at `start` to just past `close`. Between them, either has to be escaped.
fn skip_enclosed(text: [u8], start: Size, open: u8, close: u8) -> Size? {
  if text.get(start) != open { return none }
  var at = start + 1
  while text.get(at) is some(byte) {
    if byte == close { return at + 1 }
    if byte == open { break }
    at = step(text, at)
  }

  none
}

fn skip_label(text: [u8], start: Size) -> Size? {
  skip_enclosed(text.first_items(start + max_label_size + 2), start, '[', ']')
}

// Skips some space, and then a title.
fn skip_title(text: [u8], from: Size) -> Size? {
  start = text.skip(from, space)
  open = try text.get(start)
  if start == from or open is not '"' | '\'' | '(' { return none }
  skip_enclosed(text, start, open, if open == '(' { ')' } else { open })
}

// Returns the destination, and where it ends with any angle brackets.
fn read_destination(text: [u8], start: Size) -> (Span, Size)? {
  if text.get(start) == '<' {
    end = try skip_enclosed(text, start, '<', '>')
    if text[start..end].any(byte => byte is '\r' | '\n') { return none }
    return (Span { start: start + 1, end: end - 1 }, end)
  }

  var at = start, depth = 0
  while text.get(at) is some(byte) and byte > ' ' and (byte != ')' or depth > 0) {
    if byte == '(' { depth += 1 }
    if byte == ')' { depth -= 1 }
    if depth > max_parentheses { return none }
    at = step(text, at)
  }

  if depth == 0 { (Span { start, end: at }, at) } else { none }
}
