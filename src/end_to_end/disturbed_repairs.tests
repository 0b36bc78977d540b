// A repair meets an edit, an open page or a failing disk.
import file_details
import io
import sim
import server/scenarios { write_file }
import ./book { book_folder, log, move, page, try_with_and_without_swaps, watch, with_watcher_of }
import ./sample { index, with_handbook, with_watcher }

test "a page that's edited at any point in a repair is reread" with scenarios {
  with_watcher(process => {
    move("guide/style.md", "guide/tone.md")
    operation = each(1..=150)
    (_, came_first) = sim.pause_at_file_operation(
      operation,
      1m,
      () => scenarios.wait(2s),
      _ => {
        is_unrepaired = page("index.md") == index
        write_file("book/index.md", "[New](guide/style.md#new)\n{index}")
        is_unrepaired
      },
    )

    if operation == 150 { expect came_first is none }  // So no operation was left out.
    first_line = match came_first {
      none => ""
      some(true) => "[New](guide/tone.md#new)\n"
      // It's new since the repair, so it's only listed.
      some(false) => "[New](guide/style.md#new)\n"
    }

    _ = log(process)
    expect page("index.md") == "{first_line}[Setup](setup.md#linux) and [Style](guide/tone.md)\n"
  })
}

test "a page isn't taken for another that's saved and moved to its name during a repair"
    with scenarios {
  with_watcher(process => {
    move("guide/logo.png", "logo.png")
    operation = each(1..=200)
    (_, changed) = sim.pause_at_file_operation(
      operation,
      1m,
      () => scenarios.wait(2s),
      _ => {
        {
          book_folder().rename("guide/style.md", "guide/tone.md", durable: false)
          book_folder().save("index.md", index, durable: false)
          book_folder().rename("index.md", "guide/style.md", durable: false)
        } catch e {
          panic("{e}")
        }
      },
    )

    if operation == 200 { expect changed is none }  // So no operation was left out.
    expect not log(process).contains("broken")
    if changed is not none {
      expect page("guide/tone.md") == "[Setup](../setup.md) ![](../logo.png)\n"
      expect page("guide/style.md") == "[Setup](../setup.md#linux) and [Style](tone.md)\n"
    }
  })
}

test "old links that an editor writes back are repaired again" with scenarios {
  with_watcher(process => {
    move("guide/style.md", "guide/tone.md")
    _ = log(process)
    write_file("book/index.md", "{index}[To come](guide/style.md)")
    expect log(process).ends_with("broken index.md:2: guide/style.md\n")
    expect page("index.md")
      == "[Setup](setup.md#linux) and [Style](guide/tone.md)\n[To come](guide/style.md)"
  })
}

test "an old link that's written back is repaired again, though its line was edited"
    with scenarios {
  with_watcher(process => {
    move("guide/style.md", "guide/tone.md")
    _ = log(process)
    write_file("book/index.md", "[Setup](setup.md#linux) or else [Style](guide/style.md)\n")
    expect not log(process).contains("broken")
    expect page("index.md") == "[Setup](setup.md#linux) or else [Style](guide/tone.md)\n"
  })
}

fn hold_open(path: Str) -> io.File {
  book_folder().open_to_write(path) catch e { panic("{e}") }
}

test "a page that has been open for writing since the start is repaired once it's closed"
    with scenarios {
  with_handbook(() => {
    file = hold_open("index.md")
    process = watch()
    move("guide/style.md", "guide/tone.md")
    _ = log(process)
    expect process.stderr().contains("can't repair index.md yet")
    file.close() catch e { panic("{e}") }
    _ = log(process)
    expect page("index.md") == "[Setup](setup.md#linux) and [Style](guide/tone.md)\n"
  })
}

test "a link follows a move, however much of its page an open writer has written by then"
    with scenarios {
  with_handbook(() => {
    text = "{index}[Tone](guide/style.md)\n"
    is_started = each(false, true)
    running = if is_started { some(watch()) } else { none }
    file = hold_open("index.md")
    process = running else watch()

    // The writer starts the page again, and stops before, between or after its links.
    written = text.first_bytes(each(0, 24, index.size, text.size))
    {
      file.resize(0)
      file.write_at(0, written)
      _ = log(process)
      move("guide/style.md", "guide/tone.md")
      _ = log(process)
      expect page("index.md") == written
      file.write_at(0, text)
      file.close()
    } catch e {
      panic("{e}")
    }

    // A link that's written after the move means what it says.
    _ = log(process)
    expect page("index.md")
      == if written == text {
        text.replace("style.md", "tone.md")
      } else {
        "[Setup](setup.md#linux) and [Style](guide/tone.md)\n[Tone](guide/style.md)\n"
      }
  })
}

fn set_mode(path: Str, mode: Int) {
  file_details.set_metadata(book_folder(), path, mode) catch e { panic("{e}") }
}

test "a repair that fails is reported once, and made when it can be" with scenarios {
  with_watcher(process => {
    is_disk_full = each(false, true)
    move("guide/style.md", "guide/tone.md")
    if is_disk_full { scenarios.set_disk_fault(:full) } else { set_mode("index.md", 0o444) }
    scenarios.wait(1m)
    expect process.stderr().count("can't repair index.md yet") == 1 and page("index.md") == index

    if is_disk_full { scenarios.set_disk_fault(:ok) } else { set_mode("index.md", 0o644) }
    scenarios.wait(15s)
    expect page("index.md") == "[Setup](setup.md#linux) and [Style](guide/tone.md)\n"
  })
}

// Both links have the same label, so a watcher that forgot its repair would make it a second time.
test "a repair is made and logged just once, whichever of its writes fails" with scenarios {
  pictures = "![](1.png)\n![](2.png)\n"
  with_watcher_of(
    [("index.md", pictures), ("other.md", ""), ("1.png", ""), ("2.png", "")],
    process => {
      try_with_and_without_swaps()
      move("2.png", "3.png")
      move("1.png", "2.png")
      change = each(0..=12)
      scenarios.main_host().edit_disk(disk => { disk.failing_changes = [change] })
      scenarios.wait(15s)
      is_unused = scenarios.main_host().edit_disk(disk => disk.failing_changes.pop() is not none)

      if change == 12 { expect is_unused }  // So no write was left out.
      expect page("index.md") == "![](2.png)\n![](3.png)\n"
      expect log(process) == """
        moved 1.png -> 2.png
        moved 2.png -> 3.png
        repaired index.md:1: 1.png -> 2.png
        repaired index.md:2: 2.png -> 3.png

        """
      has_draft = book_folder().list_names().any(name => name.starts_with(".")) catch e {
        panic("{e}")
      }

      expect has_draft == process.stderr().contains("an interrupted repair left .relink-")
    },
  )
}

test "a repair whose folder can't be synced is logged, with a warning" with scenarios {
  with_watcher(process => {
    move("guide/style.md", "guide/tone.md")
    scenarios.set_disk_fault(:error_after(2), checks_next_run: false)  // The draft takes two.
    expect log(process).ends_with("repaired index.md:1: guide/style.md -> guide/tone.md\n")
    expect process.stderr()
      == "relink: repaired index.md, but a later step failed: the system reported an error\n"
  })
}

test "a move isn't lost if a disk error hides its page from the scan" with scenarios {
  with_watcher(process => {
    move("guide/style.md", "guide/tone.md")
    scenarios.wait(500ms)
    scenarios.main_host().edit_disk(disk => { disk.failing_calls = [6] })
    expect not log(process).contains("broken")
    expect page("index.md") == "[Setup](setup.md#linux) and [Style](guide/tone.md)\n"
  })
}

test "a move is repaired, whichever one call of its round fails" with scenarios {
  with_watcher(process => {
    move("setup.md", "guide/install.md")
    scenarios.wait(500ms)
    call = each(0..=300)
    scenarios.main_host().edit_disk(disk => { disk.failing_calls = [call] })
    scenarios.wait(15s)
    is_unused = scenarios.main_host().edit_disk(disk => disk.failing_calls.pop() is not none)

    if call == 300 { expect is_unused }  // So no call was left out.
    expect not log(process).contains("broken")
    expect page("index.md") == "[Setup](guide/install.md#linux) and [Style](guide/style.md)\n"
    expect page("guide/install.md") == "# Setup\n\n[Home](../index.md) ![](logo.png)\n"
    expect page("guide/style.md") == "[Setup](install.md) ![](logo.png)\n"
  })
}
