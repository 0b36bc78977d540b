// How a link's destination is spelled: its escapes, and where its path ends.
import html
import system
import ./routes { Route }

// HTML has no backslash escapes.
pub type Syntax = markdown | html

pub const punctuation = ascii_set_where(c => c is '!'..='/' | ':'..='@' | '['..='`' | '{'..='~')

// These bytes need no escape in any kind of link, with or without quotes or angle brackets.
const plain =
  ascii_set_where(c => c.is_letter() or c.is_digit() or c is '-' | '.' | '_' | '~' | '+' | '@')

const scheme_bytes = ascii_set_where(c => c.is_letter() or c.is_digit() or c is '+' | '-' | '.')

// The path at the start of a destination. It takes `size` bytes there, and what follows them is
// the query and the section.
pub data UrlPath { size: Size, route: Route }

// Returns none unless the destination is a relative path.
pub fn parse(destination: [u8], syntax: Syntax) -> UrlPath? {
  // A site generator fills these in, so there's no knowing where they lead.
  if destination.contains("\{\{") or destination.contains("\{%") { return none }
  (size, path) = unescape_path(destination, syntax)
  if path.is_empty() or path[0] == '/' or has_scheme(path) { return none }

  names = path.split('/').map(name => system.decode_file_name(percent_decode(name)))
  if names.any(name => name.has('/') or name.has(0)) { return none }  // No file has such a name.
  UrlPath { size, route: Route.parse(names.join("/")) }
}

pub fn has_scheme(path: [u8]) -> Bool {
  path.first() is some(first) and first.is_letter() and path.get(path.skip(0, scheme_bytes)) == ':'
}

// False if the path ends in a slash or in dots, however they're spelled.
pub fn ends_in_name(path: [u8]) -> Bool {
  (folder, name) = path.cut_last('/')
  unescaped = unescape_path(name else folder, :markdown).1
  last = percent_decode(unescaped.cut_last('/').1 else unescaped)
  last != "" and last != "." and last != ".."
}

// Returns the size of the path as it's written, and its bytes without Markdown's or HTML's escapes.
fn unescape_path(destination: [u8], syntax: Syntax) -> (Size, List<u8>) {
  var path = List<u8>(), at: Size = 0
  while at < destination.size {
    (bytes, size) = unescape_first(destination[at..], syntax)
    if bytes == "#" or bytes == "?" { break }
    path.extend(bytes)
    at += size
  }

  (at, path)
}

fn unescape_first(text: [u8], syntax: Syntax) -> (List<u8>, Int) {
  if text[0] == '\\'
      and syntax is :markdown
      and text.get(1) is some(next)
      and punctuation.has(next) {
    return ([next], 2)
  }

  if text[0] == '&' and html.parse_reference(text[1..], in_attribute: true) is some((value, size)) {
    if syntax is :html or text[size] == ';' { return (value.into_bytes(), size + 1) }
  }

  ([text[0]], 1)
}

// As in a browser, a % that begins no escape stands for itself.
fn percent_decode(name: [u8]) -> List<u8> {
  var bytes = List<u8>(), at = 0
  while at < name.size {
    if name[at] == '%' and name.slice(at, at + 3)?.percent_decode() is some(escaped) {
      bytes.append(escaped)
      at += 3
    } else {
      bytes.push(name[at])
      at += 1
    }
  }

  bytes
}

// Spells a route in the style of the path that it replaces, with the same "./" and final slash.
pub fn spell(route: Route, like: [u8]) -> List<u8> {
  var parts = List<Text>()
  if route.ups == 0 and (route.names.is_empty() or like.starts_with("./")) { parts.push(".") }
  parts.grow_by(route.ups, "..")
  for name in route.names { parts.push(spell_name(name, like)) }
  if like.ends_with("/") { parts.push("") }
  parts.join("/").into_bytes()
}

fn spell_name(name: Str, like: [u8]) -> Text {
  bytes = system.raw_name_bytes(name)
  escaped = bytes.percent_encode(plain)
  text = bytes.utf8() else return escaped
  if like.contains(escaped) { return escaped }

  // Letters of other alphabets stay readable, unless the writer had escaped them.
  var spelled = ""
  for char in text.chars {
    if Int(char) < 128 or char.is_space() or char.is_unsafe_to_print() {
      spelled.add("{char}".bytes.percent_encode(plain))
    } else {
      spelled.push_char(char)
    }
  }

  spelled
}
