// Which links are listed as broken, and when.
import io
import server/scenarios { write_file }
import ./book { log, move, page, watch }
import ./sample { index, with_handbook, with_watcher }

test "links that are broken at the start are listed" with scenarios {
  with_handbook(() => {
    write_file("book/.hidden/a.png", "")
    write_file("book/faq.md", "[a](.hidden/a.png) [b](../outside.md)\n[c](gone.md#c)")
    expect watch().stdout() == "broken faq.md:2: gone.md#c\nwatching 4 pages\n"
  })
}

test "links to a page that leaves the tree are listed once, and left alone" with scenarios {
  with_watcher(process => {
    match each(0..3) {
      0 => scenarios.remove_file("book/setup.md")
      1 => io.rename("book/setup.md", "setup.md") catch e { panic("{e}") }
      else => move("setup.md", ".setup.md")
    }

    broken = "broken guide/style.md:1: ../setup.md\nbroken index.md:1: setup.md#linux\n"
    expect log(process) == broken and page("index.md") == index
    write_file("book/index.md", "\n{index}")
    expect log(process) == broken
  })
}

test "a second link to a missing page is listed too" with scenarios {
  with_watcher(process => {
    write_file("book/faq.md", "[a](gone.md)\n")
    expect log(process) == "broken faq.md:1: gone.md\n"
    destination = each("gone.md", "gone.md#b")
    write_file("book/faq.md", "[a](gone.md)\n[b]({destination})\n")
    expect log(process).ends_with("broken faq.md:2: {destination}\n")
  })
}

test "a link is listed if a file has taken the place of its target's folder" with scenarios {
  with_watcher(process => {
    io.rename("book/guide", "guide") catch e { panic("{e}") }
    write_file("book/guide", "")
    expect log(process) == "broken index.md:1: guide/style.md\nbroken setup.md:3: guide/logo.png\n"
  })
}

test "a link is listed if another page takes the place of its target" with scenarios {
  with_watcher(process => {
    scenarios.remove_file("book/setup.md")
    move("guide/style.md", "setup.md")
    expect log(process)
      .contains("broken index.md:1: setup.md#linux (another file has taken its place)\n")
    expect page("index.md") == "[Setup](setup.md#linux) and [Style](setup.md)\n"
  })
}
