// Pictures that nothing links to move among those with links.
import io
import sim
import server/scenarios { HostProcess, write_file }
import ./book { book_folder, log, move, page, with_watcher_of }

fn with_pictures(scene: fn(HostProcess)) {
  with_watcher_of(
    [("index.md", "![two](2.png)"), ("a.md", ""), ("1.png", "1"), ("2.png", "2")],
    scene,
  )
}

test "a link follows a renumbered picture, though nothing links to the one that takes its name"
    with scenarios {
  with_pictures(process => {
    move("2.png", "3.png")
    move("1.png", "2.png")
    expect log(process) == "moved 2.png -> 3.png\nrepaired index.md:1: 2.png -> 3.png\n"
    expect page("index.md") == "![two](3.png)"
  })
}

test "replacing a picture with an unlinked one, or with a copy, changes and lists no links"
    with scenarios {
  with_pictures(process => {
    match each(0..4) {
      0 => move("1.png", "2.png")
      1 => {
        move("2.png", each("2.png.bak", ".2.png"))
        move("1.png", "2.png")
      }
      2 => {
        move("2.png", "2.png.bak")
        scenarios.remove_file("book/2.png.bak")
        move("1.png", "2.png")
      }
      else => {
        move("2.png", "2-old.png")
        write_file("book/2.png", "1")
      }
    }

    expect log(process) == "" and page("index.md") == "![two](2.png)"
  })
}

test "a link is listed if its picture is removed, and an unlinked one takes the name"
    with scenarios {
  with_pictures(process => {
    scenarios.remove_file("book/2.png")
    move("1.png", "2.png")
    expect log(process) == "broken index.md:1: 2.png (another file has taken its place)\n"
  })
}

test "a replaced picture can be saved by way of the name that its replacement had" with scenarios {
  with_pictures(process => {
    move("1.png", "2.png")
    move("2.png", "1.png")
    write_file("book/2.png", "new")
    expect log(process) == ""
  })
}

test "a picture stays replaced if its backup is then put away" with scenarios {
  with_pictures(process => {
    move("2.png", "2.png.bak")
    move("1.png", "2.png")
    to = each("book/2.png.old", "trash")
    io.Folder.open_to_edit(".").rename("book/2.png.bak", to) catch e { panic("{e}") }
    expect log(process) == ""
  })
}

test "pictures are renumbered or replaced in a folder that was only just renamed" with scenarios {
  with_watcher_of(
    [("index.md", "![](x/2.png)"), ("a.md", ""), ("x/1.png", ""), ("x/2.png", "")],
    process => {
      is_renumbered = each(false, true)
      {
        book_folder().rename("x", "y", durable: false)
        if is_renumbered { book_folder().rename("y/2.png", "y/3.png", durable: false) }
        book_folder().rename("y/1.png", "y/2.png", durable: false)
      } catch e {
        panic("{e}")
      }

      expect not log(process).contains("broken")
      expect page("index.md") == if is_renumbered { "![](y/3.png)" } else { "![](y/2.png)" }
    },
  )
}

test "an unlinked file that keeps moving isn't logged, and doesn't hold up a repair"
    with scenarios {
  with_pictures(process => {
    move("2.png", "3.png")
    pause = each(10ms, 100ms)
    for _ in 0..(1s).ms() / pause.ms() {
      for (from, to) in [("1.png", "0.png"), ("0.png", "1.png")] {
        move(from, to)
        scenarios.wait(pause)
      }
    }

    expect page("index.md") == "![two](3.png)"
    expect log(process) == "moved 2.png -> 3.png\nrepaired index.md:1: 2.png -> 3.png\n"
  })
}

test "an unlinked picture stays old if it's renamed at any point in a scan" with scenarios {
  with_pictures(process => {
    move("1.png", "0.png")
    operation = each(1..=60)
    (_, renamed) = sim.pause_at_file_operation(
      operation,
      1m,
      () => scenarios.wait(300ms),
      _ => move("0.png", "9.png"),
    )

    if operation == 60 { expect renamed is none }  // So no operation was left out.
    move("2.png", "3.png")
    move(if renamed is none { "0.png" } else { "9.png" }, "2.png")
    expect log(process) == "moved 2.png -> 3.png\nrepaired index.md:1: 2.png -> 3.png\n"
  })
}

test "an unlinked picture stays old if it's renamed all through many scans" with scenarios {
  with_pictures(process => {
    move("1.png", "x0.png")
    for n in 0..200 {
      move("x{n}.png", "x{n + 1}.png")
      scenarios.wait(3ms)
    }

    move("2.png", "3.png")
    move("x200.png", "2.png")
    expect log(process) == "moved 2.png -> 3.png\nrepaired index.md:1: 2.png -> 3.png\n"
  })
}
