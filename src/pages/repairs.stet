// Works out a page's new bytes.
part of pages

// A page's new bytes, and the links that they have.
pub data Repair { bytes: List<u8>, links: List<Link> }

// The new paths would change how the text around them is read, so the page is left alone.
pub data Unrepairable {}

// Repairs `bytes`, which must be what the page last reread.
pub fn Page.repair(self, bytes: [u8], now: Tree) -> Repair {
  proved require are_written_in(@links, bytes)

  // Read afresh, the new page's links reach the targets and sections that the old ones were for.
  claim if succeeds { are_repaired(@links, @parse_repair(result.bytes, now)) }
  claim if succeeds {
    result.bytes == splice.apply(bytes, edits_for(@path, @links))
  }

  claim if succeeds {
    are_written_in(result.links, result.bytes) and are_repaired(@links, result.links)
  }

  claim if succeeds and not @is_stale() { result.bytes == bytes }

  repaired = splice.apply(bytes, edits_for(@path, @links))
  links = @parse_repair(repaired, now)
  if not are_repaired(@links, links) { fail Unrepairable {} }
  Repair { bytes: repaired, links }
}

fn Page.parse_repair(self, bytes: [u8], now: Tree) -> List<Link> {
  var links = parse(now.top, @path, bytes)
  @review_repair(edit links, now)
  links
}

fn are_repaired(before: [Link], after: [Link]) -> Bool {
  before.size == after.size and every i in 0..before.size {
    after[i].reaches == before[i].target and after[i].section == before[i].section
  }
}

fn edits_for(page: Str, links: [Link]) -> List<Edit> {
  // Only the path of a link that misses its target is ever replaced.
  claim every change in result {
    any link in links {
      link.reaches != link.target
        and change.start == link.start
        and change.end == link.start + link.path.size
    }
  }

  claim result.size == links.count(link => link.reaches != link.target)

  folder = routes.folders_of(page)
  links.filter(link => link.is_stale()).map(link => Edit {
    start: link.start,
    end: link.start + link.path.size,
    bytes: urls.spell(link.new_route(folder), like: link.path),
  })
}

// With `repair`'s claims, this says that the only bytes that go are the paths of stale links.
pub proof fn edits_replace_only_paths(page: Str, links: [Link], bytes: [u8]) {
  require are_written_in(links, bytes)

  claim every change in edits_for(page, links) {
    change.end <= bytes.size and any link in links {
      link.reaches != link.target
        and change.start == link.start
        and bytes[change.start..change.end] == link.path
    }
  }
}

// The route that its repair has, in a page that's in `folder`.
fn Link.new_route(self, folder: [Text]) -> Route {
  routes.between(
    folder,
    Route.parse(if @stays_short { @target.trim_suffix(".md") } else { @target }),
  )
}

// The page with the links that its repair would have, though not at their offsets.
pub fn Page.as_repaired(self) -> Page {
  folder = routes.folders_of(@path)
  var page = self
  page.adopt(@links.map(link => {
    if not link.is_stale() { return link }
    route = link.new_route(folder)
    path = urls.spell(route, like: link.path)
    Link { ..link, path, route, reaches: link.target, is_short: link.stays_short }
  }))

  page
}
