// The tree as it was when it last settled, and the links of all its pages.
import ./moves { Moves }
import ./names
import ./pages { Page }
import ./routes { Top }
import ./tracker { Identity }
import ./tree { Tree }

pub type Handbook { pub readonly tree: Tree, pub pages: List<Page> }

pub fn Handbook.empty(top: Top) -> Handbook { Handbook { tree: Tree(top), pages: [] } }

// Brings it up to date. `contents` has the bytes of the pages that may have changed.
pub fn Handbook.update(edit self, take now: Tree, moved: Moves, contents: Map<Text, List<u8>>) {
  var earlier = Map<Text, Page>()
  for page in take replace(edit @pages, []) { earlier.put(copy page.path, page) }

  for path in page_paths(now) {
    var page = earlier.swap_remove(moved.origin_of(path) else "") else Page(path)
    page.follow(path, moved, now.top)
    if contents.get(path) is some(bytes) { page.reread(bytes, moved, now) }
    @pages.push(page)
  }

  @tree = now
}

pub fn page_paths(now: Tree) -> List<Text> {
  now.entries.filter_map((path, entry) => {
    if entry.stat.kind is :file and names.is_page(path) { path } else { none }
  })
}

// The files whose moves matter: pages, folders and the targets of links. Leaving out the rest means
// that an editor's temporary file counts as new, even if a scan has seen it.
pub fn Handbook.files_to_track(self) -> Map<Text, Identity> {
  var linked = Set<Text>()
  for page in @pages {
    for link in page.links { linked.add(link.target) }
  }

  var tracked = Map<Text, Identity>()
  for path, entry in @tree.entries {
    if entry.stat.kind is :folder or names.is_page(path) or linked.has(path) {
      tracked[path] = entry.identity
    }
  }

  tracked
}
