// Reads the links from a page's bytes. Each is taken to mean just what it says.
part of pages

// How much of the text before a link is kept to know it by.
const max_lead_size = 80

spec fn end_of(link: Link) -> Int { link.start + link.path.size + link.section.size }

// The page has the link's path at its `start`, and then its section, and they end on its `line`.
pub spec fn is_written_in(link: Link, bytes: [u8]) -> Bool {
  path_end = link.start + link.path.size
  end = end_of(link)
  end <= bytes.size
    and bytes[link.start..path_end] == link.path
    and bytes[path_end..end] == link.section
    and link.line == 1 + bytes[..end].count(byte => byte == '\n')
}

// Each is written there, after the one before it.
pub spec fn are_written_in(links: [Link], bytes: [u8]) -> Bool {
  (every link in links { is_written_in(link, bytes) })
    and every i in 1..links.size { end_of(links[i - 1]) <= links[i].start }
}

fn parse(top: Top, page: Str, bytes: [u8]) -> List<Link> {
  claim are_written_in(result, bytes)
  claim every link in result {
    any found in markdown.find(bytes) {
      found.span.start == link.start and found.span.end == end_of(link)
    }
  }

  var links = List<Link>(), line = 1, previous_end: Size = 0
  for found in markdown.find(bytes) {
    invariant previous_end <= bytes.size
      and line == 1 + bytes[..previous_end].count(byte => byte == '\n')
    invariant are_written_in(links, bytes)  // the first claim, for the links so far
    invariant every link in links { end_of(link) <= previous_end }

    (start, end) = (found.span.start, found.span.end)
    before = bytes[previous_end..start]
    line += bytes[previous_end..end].count(byte => byte == '\n')
    previous_end = end

    url = urls.parse(bytes[start..end], found.syntax) else continue
    target = top.resolve(page, url.route)
    links.push(Link {
      line,
      start,
      lead: before[(before.find_last('\n') else -1) + 1..].last_items(max_lead_size),
      path: bytes[start..start + url.size],
      section: bytes[start + url.size..end],
      route: url.route,
      reaches: target,
      target,
    })
  }

  links
}

// True if `bytes` still has each of the page's links, though it may have others too.
pub fn Page.has_all_links_in(self, bytes: [u8], top: Top) -> Bool {
  var missing = Map<List<u8>, Int>()
  for link in @links { missing.increment(link.path) }
  for link in parse(top, @path, bytes) { missing.get_or_insert(link.path, 0) -= 1 }
  missing.all((_, count) => count <= 0)
}

// True if `bytes` has all of the page's links, in their order and with the same text before them.
pub fn Page.has_links_in_order(self, bytes: [u8], top: Top) -> Bool {
  var count = 0
  for link in parse(top, @path, bytes) {
    next = @links.get(count) else break
    if next.lead == link.lead and next.path == link.path { count += 1 }
  }

  count == @links.size
}
