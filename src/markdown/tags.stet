// The HTML in a Markdown page, and the links in its attributes.

pub const space = ascii_set(" \t\r\n")
const name_bytes = ascii_set_where(c => c.is_letter() or c.is_digit() or c == '-')
const attribute_bytes = ascii_set_where(c => name_bytes.has(c) or c is '_' | ':' | '.')
const bare_value_ends = ascii_set(" \t\r\n\"'=<>`")
const loose_attribute_ends = ascii_set(" \t\r\n\"'=<>`/\{}")
const loose_value_ends = ascii_set(" \t\r\n\"'<>`")

// CommonMark only takes a well-formed tag for HTML. But it passes a whole block of HTML on to the
// browser, which forgives a slip such as a comma or a missing space between attributes.
pub type Rules = strict | loose

// The bytes from `start` up to `end`.
pub data Span { start: Size, end: Size }

// `name` is in lower case, and `links` are the destinations in its attributes. A tag
// `has_markdown` if that attribute is there, and isn't 0.
pub data Tag {
  name: List<u8>,
  is_closing: Bool,
  end: Size,
  links: List<Span>,
  has_markdown: Bool = false,
}

// Returns the name of the tag that begins at `start`, and where the name ends.
pub fn read_name(text: [u8], start: Size) -> (List<u8>, Size) {
  from = if text[start..].starts_with("</") { start + 2 } else { start + 1 }
  end = text.skip(from, name_bytes)
  (text[from..end].lower_ascii(), end)
}

// Reads the tag whose < is at `start`, or returns none if it isn't well formed.
pub fn read_tag(text: [u8], start: Size, rules: Rules = :strict) -> Tag? {
  (name, name_end) = read_name(text, start)
  if not (try name.first()).is_letter() { return none }
  var tag = Tag { name, is_closing: text[start + 1] == '/', end: name_end, links: [] }
  loop {
    at = text.skip(tag.end, space)
    if text[at..].starts_with(">") { return Tag { ..tag, end: at + 1 } }
    if tag.is_closing { return none }
    if text[at..].starts_with("/>") { return Tag { ..tag, end: at + 2 } }
    if at == tag.end and not (rules is :loose and text[at - 1] is '"' | '\'') { return none }
    tag.end = try read_attribute(text, at, rules, edit tag)
  }
}

// Returns where the attribute ends.
fn read_attribute(text: [u8], start: Size, rules: Rules, edit tag: Tag) -> Size? {
  name_end = match rules {
    :strict => text.skip(start, attribute_bytes)
    :loose => start + try text[start..].find_in(loose_attribute_ends)
  }

  if name_end == start { return none }
  name = text[start..name_end].lower_ascii()
  if name == "markdown" { tag.has_markdown = true }
  equals = text.skip(name_end, space)
  if text.get(equals) != '=' { return name_end }

  value_start = text.skip(equals + 1, space)
  (value, end) = try read_value(text, value_start, rules)
  if text[value_start] == '{' { return end }  // Without quotes, it's a template's expression.

  if name == "markdown" and text[value.start..value.end] == "0" { tag.has_markdown = false }
  if name == "href" or name == "src" or name == "poster" { tag.links.push(trim(text, value)) }
  if name == "srcset" {
    tag.links.append(read_source_set(text[..value.end], value.start))
  }

  end
}

// Returns the value without its quotes, and where it ends with them.
fn read_value(text: [u8], start: Size, rules: Rules) -> (Span, Size)? {
  first = try text.get(start)
  if first is '"' | '\'' {
    end = start + 1 + try text[start + 1..].find(first)
    return (Span { start: start + 1, end }, end + 1)
  }

  size = try text[start..].find_in(if rules is :loose { loose_value_ends } else { bare_value_ends })
  if size == 0 { none } else { (Span { start, end: start + size }, start + size) }
}

fn trim(text: [u8], span: Span) -> Span {
  start = text[..span.end].skip(span.start, space)
  Span { start, end: start + text[start..span.end].trim_end().size }
}

// Finds the pictures in a list such as "small.png 1x, large.png 2x".
fn read_source_set(text: [u8], from: Size) -> List<Span> {
  var links = List<Span>(), start = text.skip(from, space)
  while start < text.size {
    word = text[start..start + (text[start..].find_in(space) else text.size - start)]
    end = if word.ends_with(",") { start + word.size - 1 } else { start + word.size }
    links.push(Span { start, end })
    comma = text[end..].find(',') else break
    start = text.skip(end + comma + 1, space)
  }

  links
}

// Finds the links in a block of HTML, which runs from `from` to the end of `text`.
pub fn find_links(text: [u8], from: Size) -> List<Span> {
  var links = List<Span>(), at = from
  while next_tag(text, at) is some((_, tag)) {
    links.extend(tag.links)
    at = skip_tag(text, tag)
  }

  links
}

// Returns the next tag in a block of HTML that isn't in a comment, and where it starts.
pub fn next_tag(text: [u8], from: Size) -> (Size, Tag)? {
  var at = from
  loop {
    start = at + try text[at..].find('<')
    if opens_comment(text, start) {
      at = try skip_comment(text, start)
    } else if read_tag(text, start, :loose) is some(tag) {
      return (start, tag)
    } else {
      at = start + 1
    }
  }
}

pub fn opens_comment(text: [u8], start: Size) -> Bool { text[start..].starts_with("<!--") }

// Returns the end of the comment that opens at `start`, or none if nothing closes it.
pub fn skip_comment(text: [u8], start: Size) -> Size? {
  // The two marks may share their dashes, so <!--> and <!---> are whole comments.
  dashes = start + "<!".size
  dashes + (try text[dashes..].find_bytes("-->")) + "-->".size
}

// Skips the tag, and all of a script or the like that it opens.
pub fn skip_tag(text: [u8], tag: Tag) -> Size {
  if holds_plain_text(tag) { find_closing(text, tag) } else { tag.end }
}

pub fn holds_plain_text(tag: Tag) -> Bool {
  not tag.is_closing and (tag.name == "script" or tag.name == "style" or tag.name == "textarea")
}

fn find_closing(text: [u8], tag: Tag) -> Size {
  var at = tag.end
  while text[at..].find_bytes("</") is some(distance) {
    if read_name(text, at + distance).0 == tag.name { return at + distance }
    at += distance + 2
  }

  text.size
}
