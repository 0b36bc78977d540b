// An editor's save, under a watcher, isn't a move.
import io
import sim
import server/scenarios { write_file }
import ./book {
  Report, Witness, book_folder, give, log, move, page, watch, watch_with_memory, with_book,
  with_watcher_of,
}
import ./sample { index, setup, style, with_two_targets, with_watcher }

test "a save changes no links, whatever its backup is called" with scenarios {
  with_watcher(process => {
    backup = each("setup.md~", ".setup.md", "setup.md.1", "setup-old.md", "guide/setup.txt")
    uses_temporary_file = each(false, true)
    if uses_temporary_file { write_file("book/sed1a2b", "{setup}More.") }
    scenarios.wait(200ms)
    move("setup.md", backup)
    scenarios.wait(each(0s, 900ms))
    if uses_temporary_file {
      move("sed1a2b", "setup.md")
    } else {
      write_file("book/setup.md", "{setup}More.")
    }

    expect log(process) == ""
    expect page("index.md") == index
      and page("setup.md") == "{setup}More."
      and page(backup) == setup
  })
}

test "a save changes no links, even if the watcher is held up in the middle of it" with scenarios {
  with_watcher(process => {
    move("setup.md", "setup-old.md")
    scenarios.wait(each(10ms, 800ms))
    scenarios.main_host().pause(3s)
    scenarios.wait(100ms)
    write_file("book/setup.md", setup)
    scenarios.wait(3s)
    expect log(process) == "" and page("index.md") == index
  })
}

test "a save that outlasts the wait still changes no links" with scenarios {
  with_watcher(process => {
    move("setup.md", "setup.md~")
    scenarios.wait(1m)
    write_file("book/setup.md", setup)
    expect not log(process).contains("repaired") and page("index.md") == index
  })
}

test "saves that never pause don't hold up a repair" with scenarios {
  with_watcher(_ => {
    move("guide/logo.png", "logo.png")
    for _ in 0..10 {
      move("index.md", "index.md~")
      write_file("book/index.md", index)
      scenarios.wait(300ms)
    }

    expect page("setup.md") == "# Setup\n\n[Home](index.md) ![](logo.png)\n"
  })
}

test "a save changes no links if its temporary file has a page's name" with scenarios {
  with_watcher(process => {
    write_file("book/setup.new.md", "{setup}More.")
    scenarios.wait(300ms)
    move("setup.md", "setup.old.md")
    move("setup.new.md", "setup.md")
    expect log(process) == "" and page("index.md") == index
  })
}

fn exchange(a: Str, b: Str) {
  expect book_folder().swap(a, b) catch e { panic("{e}") }
}

test "a save changes no links if it swaps the page with its new version" with scenarios {
  with_watcher(process => {
    write_file("book/setup.prev", "{setup}More.")
    exchange("setup.prev", "setup.md")
    expect log(process) == "" and page("index.md") == index
  })
}

type Finish = replaces | after_backup | after_ordinary_backup | swaps_in | is_swapped_with

test "no way of putting a new file in a page's place changes a link" with scenarios {
  with_watcher(process => {
    temporary = each("sed1a2b", ".setup.md", "setup.new.md", "guide/setup.md")
    write_file("book/{temporary}", "{setup}More.")
    scenarios.wait(each(0s, 300ms))
    finish = each(Finish.all)
    if finish is :after_backup { move("setup.md", "setup.md~") }
    if finish is :after_ordinary_backup { move("setup.md", "setup-old.md") }
    match finish {
      :replaces => move(temporary, "setup.md")
      :after_backup | :after_ordinary_backup => {
        scenarios.wait(each(0s, 900ms))
        move(temporary, "setup.md")
      }
      :swaps_in => exchange(temporary, "setup.md")
      :is_swapped_with => exchange("setup.md", temporary)
    }

    // The copy in another folder is a page whose own links lead nowhere.
    expect log(process).lines().all(line => line.starts_with("broken guide/setup.md:"))
    expect page("index.md") == index and page("setup.md") == "{setup}More."
  })
}

test "putting a new copy in a folder's place changes no links" with scenarios {
  with_watcher(process => {
    write_file("book/next/style.md", style)
    write_file("book/next/logo.png", "")
    is_scanned = each(false, true)
    if is_scanned { scenarios.wait(300ms) }
    move("guide", "guide.old")
    move("next", "guide")
    expect log(process) == if is_scanned { "moved next -> guide\n" } else { "" }
    expect page("index.md") == index and page("setup.md") == setup
  })
}

test "links don't follow a backup that's renamed after the save, wherever the new file was made"
    with scenarios {
  with_watcher(process => {
    temporary = each("new", "book/new", "book/.drafts/new")
    write_file(temporary, "{setup}More.")
    _ = log(process)
    pause = each(0s, 100ms)
    for (from, to) in [
      ("book/setup.md", "book/setup.md~"),
      (temporary, "book/setup.md"),
      ("book/setup.md~", "book/setup-old.md"),
    ] {
      io.Folder.open_to_edit(".").rename(from, to, durable: false) catch e { panic("{e}") }
      if pause > 0s { scenarios.wait(pause) }
    }

    expect log(process) == "" and page("index.md") == index
  })
}

test "a temporary file doesn't grow old by being renamed, or by having its name reused"
    with scenarios {
  with_watcher(process => {
    first_name = each("unsaved", "partial")
    for _ in 0..6 {
      write_file("book/{first_name}", setup)
      scenarios.wait(200ms)
      if first_name != "unsaved" { move(first_name, "unsaved") }
      scenarios.wait(200ms)
      move("setup.md", "backup.txt")
      move("unsaved", "setup.md")
    }

    expect log(process) == "" and page("index.md") == index
  })
}

test "a save by a backup name or a swap changes no links, however old its temporary file is"
    with scenarios {
  with_watcher(process => {
    write_file("book/unsaved", "{setup}More.")
    _ = log(process)
    move("setup.md", "install.md")
    finish = each(Finish.replaces, :after_backup, :swaps_in, :is_swapped_with)
    if finish is :after_backup { move("install.md", "install.md~") }
    match finish {
      :swaps_in => exchange("unsaved", "install.md")
      :is_swapped_with => exchange("install.md", "unsaved")
      else => move("unsaved", "install.md")
    }

    expect not log(process).contains("broken")
    expect page("index.md") == index.replace("setup.md", "install.md")
  })
}

test "a page that's saved just after a change of ending keeps its links" with scenarios {
  with_two_targets(process => {
    move("a.md", "a.mdx")
    scenarios.wait(300ms)
    backup = each("a.mdx~", "a-copy.mdx")
    move("a.mdx", backup)
    write_file("book/a.mdx", "new")
    if backup == "a.mdx~" { scenarios.remove_file("book/a.mdx~") }
    expect not log(process).contains("broken") and page("index.md") == "[a](a.mdx) [c](c.md)"
  })
}

test "links end at a file's new name, whatever its kind, and however it's then saved"
    with scenarios {
  first = each("a.md", "a.png")
  with_watcher_of([("index.md", "[a]({first})"), ("c.md", ""), (first, "")], process => {
    name = each("a.mdx", "a.jpg", "README")
    move(first, name)
    scenarios.wait(300ms)
    backup = each("book/{name}~", "book/.{first}", "book/copy-{name}", "outside", "")
    if backup.is_empty() {
      scenarios.remove_file("book/{name}")
    } else {
      io.Folder.open_to_edit(".").rename("book/{name}", backup) catch e { panic("{e}") }
    }

    temporary = each(name, "unsaved")
    write_file("book/{temporary}", "new")
    scenarios.wait(100ms)
    if temporary != name { move(temporary, name) }
    expect not log(process).contains("broken") and page("index.md") == "[a]({name})"
  })
}

test "a save changes no links if its temporary file is made in a folder that isn't watched yet"
    with scenarios {
  with_book([("index.md", "[a](a.md)"), ("a.md", "A")], () => {
    (temporary, backup) = (each("w/tmp1", "w/a.md", "w/x/tmp1"), each("a-old.md", "a.md~", "w/old"))
    save = "echo B > {temporary}; mv a.md {backup}; mv {temporary} a.md"
    expect each(Witness.all).observe(() => give(save)) == Report { log: "" }
    expect page("index.md") == "[a](a.md)" and page("a.md") == "B"
  })
}

test "a save from a new folder changes no links, whichever of the watcher's steps it comes between"
    with scenarios {
  with_book([("index.md", "[a](a.md)"), ("a.md", "A")], () => {
    process = if each(true, false) { watch() } else { watch_with_memory() }
    (_, renamed) = sim.pause_at_file_operation(
      each(1..=20),
      1m,
      () => {
        give("echo B > w/tmp1")
        scenarios.wait(2s)
      },
      _ => give("mv a.md a-old.md; mv w/tmp1 a.md"),
    )

    expect renamed is not none and log(process) == "" and page("index.md") == "[a](a.md)"
  })
}

// A run needs birth times to know this folder, so test/memory.py has the case that isn't seen.
test "a page that's saved in a folder that was just renamed has only moved with it" with scenarios {
  with_book([("index.md", "[a](guide/a.md)"), ("guide/a.md", "A")], () => {
    save = "echo B > @tmp1; mv @a.md @a.md~; mv @tmp1 @a.md; rm @a.md~".replace("@", "manual/")
    expect each(Witness.watcher, :watcher_with_memory)
        .observe(() => give("mv guide manual; {save}"))
      == Report { log: "moved guide -> manual\nrepaired index.md:1: guide/a.md -> manual/a.md\n" }
  })
}
