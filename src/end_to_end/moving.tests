// Pages and folders move under a watcher.
import io
import server/scenarios { write_file }
import ./book { book_folder, log, move, page, try_with_and_without_swaps, watch }
import ./sample { index, setup, style, with_handbook, with_two_targets, with_watcher }

test "a page's move repairs the links to it and in it, and each is logged" with scenarios {
  with_watcher(process => {
    try_with_and_without_swaps()
    move("setup.md", "guide/install.md")
    expect log(process) == """
      moved setup.md -> guide/install.md
      repaired guide/install.md:3: index.md -> ../index.md
      repaired guide/install.md:3: guide/logo.png -> logo.png
      repaired guide/style.md:1: ../setup.md -> install.md
      repaired index.md:1: setup.md#linux -> guide/install.md#linux

      """
    expect page("index.md") == "[Setup](guide/install.md#linux) and [Style](guide/style.md)\n"
    expect page("guide/install.md") == "# Setup\n\n[Home](../index.md) ![](logo.png)\n"
    expect page("guide/style.md") == "[Setup](install.md) ![](logo.png)\n"
  })
}

test "a folder's move leaves the links within it alone" with scenarios {
  with_watcher(process => {
    book_folder().make_folders("team") catch e { panic("{e}") }
    move("guide", "team/rules")
    expect log(process).starts_with("moved guide -> team/rules\nrepaired ")
    expect page("team/rules/style.md") == "[Setup](../../setup.md) ![](logo.png)\n"
    expect page("setup.md") == "# Setup\n\n[Home](index.md) ![](team/rules/logo.png)\n"
  })
}

test "a new page that takes the old name after the wait doesn't take the links" with scenarios {
  with_watcher(process => {
    move("setup.md", "install.md")
    scenarios.wait(900ms)
    move("guide/logo.png", "logo.png")  // This puts off the repairs.
    scenarios.wait(each(150ms, 900ms))
    write_file("book/setup.md", "Another page.")
    _ = log(process)
    expect page("index.md") == "[Setup](install.md#linux) and [Style](guide/style.md)\n"
  })
}

test "a page that's older than the wait, or is linked to, isn't a temporary file" with scenarios {
  with_watcher(process => {
    is_linked = each(false, true)
    write_file("book/draft.md", "")
    if is_linked { write_file("book/guide/style.md", "[Draft](../draft.md)") }
    scenarios.wait(if is_linked { 300ms } else { 2s })
    move("setup.md", "install.md")
    move("draft.md", "setup.md")
    expect log(process).starts_with("moved draft.md -> setup.md\nmoved setup.md -> install.md\n")
  })
}

test "a page that's saved during a scan is still known when it moves to a new folder"
    with scenarios {
  with_watcher(process => {
    write_file("book/index.md", index)
    scenarios.wait(Duration.from_ms(10 * each(0..15)))
    write_file("book/setup.md", setup)
    scenarios.wait(20ms)
    io.make_folders("book/new/deep", durable: false) catch e { panic("{e}") }
    book_folder().rename("setup.md", "new/deep/setup.md", durable: false) catch e { panic("{e}") }
    expect log(process).starts_with("moved setup.md -> new/deep/setup.md\n")
  })
}

// The same reports would come from moving the page out of the tree, and making another.
test "links are only listed if a page is saved and moved to a new folder in one go" with scenarios {
  with_watcher(process => {
    {
      book_folder().save("setup.md", "Saved.", durable: false)
      book_folder().make_folders("new", durable: false)
      book_folder().rename("setup.md", "new/setup.md", durable: false)
    } catch e {
      panic("{e}")
    }

    expect log(process)
      == "broken guide/style.md:1: ../setup.md\nbroken index.md:1: setup.md#linux\n"
  })
}

test "links follow two pages that trade places through a backup name" with scenarios {
  with_watcher(process => {
    move("setup.md", "setup.md~")
    move("guide/style.md", "setup.md")
    move("setup.md~", "guide/style.md")
    expect not log(process).contains("broken")
    expect page("index.md") == "[Setup](guide/style.md#linux) and [Style](setup.md)\n"
  })
}

test "a page isn't taken for the next file to use a temporary name that it had" with scenarios {
  with_watcher(process => {
    move("setup.md", "tmp")
    move("tmp", "install.md")
    scenarios.wait(100ms)
    write_file("book/tmp", style)
    scenarios.wait(100ms)
    move("tmp", "guide/style.md")
    expect log(process).starts_with("moved setup.md -> install.md\n")
    expect page("index.md") == "[Setup](install.md#linux) and [Style](guide/style.md)\n"
  })
}

test "a name of another kind doesn't come back once its page has gone on to a page's"
    with scenarios {
  with_two_targets(process => {
    to = each("b.md", "new/b.md")
    last_stop = each("tmp", "tmp2", "tmp~")
    {
      book_folder().rename("a.md", "tmp", durable: false)
      if last_stop != "tmp" { book_folder().rename("tmp", last_stop, durable: false) }
      book_folder().make_folders("new", durable: false)
      book_folder().rename(last_stop, to, durable: false)
      book_folder().open_to_write("tmp", durable: false).close()
      book_folder().rename("tmp", "c.md", durable: false)
    } catch e {
      panic("{e}")
    }

    expect not log(process).contains("broken") and page("index.md") == "[a]({to}) [c](c.md)"
  })
}

test "a page that moves along with its hidden pictures keeps its links to them" with scenarios {
  with_watcher(process => {
    write_file("book/.assets/map.png", "")
    write_file("book/faq.md", "![](.assets/map.png)")
    _ = log(process)
    move("faq.md", "guide/faq.md")
    move(".assets", "guide/.assets")
    expect log(process) == "moved faq.md -> guide/faq.md\n"
    expect page("guide/faq.md") == "![](.assets/map.png)"
  })
}

test "a page that's moved back to where its links work isn't changed" with scenarios {
  with_handbook(() => {
    move("setup.md", "guide/setup.md")
    process = watch()
    listed = log(process)
    move("guide/setup.md", "setup.md")
    expect log(process) == "{listed}moved guide/setup.md -> setup.md\n"
    expect page("setup.md") == setup and page("index.md") == index
  })
}

type Fate = stays | moves_along | is_copied_along | is_removed

test "a moved page's link reaches its file if that's beside either of the page's places"
    with scenarios {
  with_watcher(process => {
    name = each("map.png", ".map.png", "map.png.old", "maps/a.png", ".maps/a.png")
    write_file("book/{name}", "map")
    write_file("book/faq.md", "![]({name})")
    _ = log(process)

    fate = each(Fate.all)
    move("faq.md", "guide/faq.md")
    if fate is :moves_along { move(name.cut('/').0, "guide/{name.cut('/').0}") }
    if fate is :is_copied_along { write_file("book/guide/{name}", "map") }
    if fate is :is_copied_along | :is_removed { scenarios.remove_file("book/{name}") }

    // A link is listed if its target has left the tree, even if another file is there now.
    was_in_tree = name is "map.png" | "maps/a.png"
    is_listed = fate is :is_removed or (fate is :is_copied_along and was_in_tree)
    expect log(process).count("broken guide/faq.md:1: ") == if is_listed { 1 } else { 0 }
    expect page("guide/faq.md")
      == if fate is :stays | :is_removed { "![](../{name})" } else { "![]({name})" }
  })
}
