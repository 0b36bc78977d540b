// These tests run the real main on a simulated machine, and play the writer.
import file_details
import sim
import server/scenarios {
  CommandResult, HostProcess, read_file, run_command, start_command, write_file,
}

const index = "[Setup](setup.md#linux) and [Style](guide/style.md)\n"
const setup = "# Setup\n\n[Home](index.md) ![](guide/logo.png)\n"
const style = "[Setup](../setup.md) ![](logo.png)\n"

fn with_handbook(scene: fn()) {
  files: List<(Str, [u8])> = [
    ("docs/index.md", index),
    ("docs/setup.md", setup),
    ("docs/guide/style.md", style),
    ("docs/guide/logo.png", ""),
  ]
  scenarios.run(main, autostart: false, files: files, scene)
}

fn start() -> HostProcess {
  process = start_command("docs")
  scenarios.wait_for(5s, () => process.stdout().contains("watching"))
  process
}

fn with_watcher(scene: fn(HostProcess)) { with_handbook(() => scene(start())) }

// Watches a tree of just these files.
fn with_files(files: [(Str, Str)], scene: fn(HostProcess)) {
  scenarios.run(main, autostart: false, () => {
    for (path, text) in files { write_file("docs/{path}", text) }
    scene(start())
  })
}

fn docs() -> io.Folder {
  io.Folder.open_to_edit("docs") catch e { panic("{e}") }
}

fn move(from: Str, to: Str) {
  docs().rename(from, to) catch e { panic("{e}") }
}

fn set_mode(path: Str, mode: Int) {
  file_details.set_metadata(docs(), path, mode) catch e { panic("{e}") }
}

// NFS is one of the disks that can't swap two files.
fn try_with_and_without_swaps() {
  can_swap = each(true, false)
  scenarios.main_host().edit_disk(disk => { disk.supports_swaps = can_swap })
}

fn page(path: Str) -> Text { read_file("docs/{path}") else "missing" }

// Lets the watcher finish, and returns all that it has printed since it started watching.
fn log(process: HostProcess) -> Text {
  scenarios.wait(3s)
  process.stdout().cut_text(" pages\n").1 else panic("it hasn't started")
}

test "links that are broken at the start are listed" with scenarios {
  with_handbook(() => {
    write_file("docs/.hidden/a.png", "")
    write_file("docs/faq.md", "[a](.hidden/a.png) [b](../outside.md)\n[c](gone.md#c)")
    expect start().stdout() == "broken faq.md:2: gone.md#c\nwatching 4 pages\n"
  })
}

test "links to a page that leaves the tree are listed once, and left alone" with scenarios {
  with_watcher(process => {
    match each(0..3) {
      0 => scenarios.remove_file("docs/setup.md")
      1 => io.rename("docs/setup.md", "setup.md") catch e { panic("{e}") }
      else => move("setup.md", ".setup.md")
    }

    broken = "broken guide/style.md:1: ../setup.md\nbroken index.md:1: setup.md#linux\n"
    expect log(process) == broken and page("index.md") == index
    write_file("docs/index.md", "\n{index}")
    expect log(process) == broken
  })
}

test "a second link to a missing page is listed too" with scenarios {
  with_watcher(process => {
    write_file("docs/faq.md", "[a](gone.md)\n")
    expect log(process) == "broken faq.md:1: gone.md\n"
    destination = each("gone.md", "gone.md#b")
    write_file("docs/faq.md", "[a](gone.md)\n[b]({destination})\n")
    expect log(process).ends_with("broken faq.md:2: {destination}\n")
  })
}

test "a link is listed if a file has taken the place of its target's folder" with scenarios {
  with_watcher(process => {
    io.rename("docs/guide", "guide") catch e { panic("{e}") }
    write_file("docs/guide", "")
    expect log(process) == "broken index.md:1: guide/style.md\nbroken setup.md:3: guide/logo.png\n"
  })
}

test "a folder that's missing, or goes missing, ends the run" with scenarios {
  with_watcher(process => {
    expect run_command("nowhere").exit_code == 1
    io.rename("docs", "elsewhere") catch e { panic("{e}") }
    expect process.wait_for_exit(5s) == 1
    expect process.stderr() == "relink: docs was moved or removed\n"
  })
}

test "the command line is checked" with scenarios {
  with_handbook(() => {
    expect run_command(each("", "docs --wait 0s", "docs --wait soon")).exit_code == 2
    expect run_command("--help").stdout.contains("--wait DURATION")
  })
}

test "a page's move repairs the links to it and in it, and each is logged" with scenarios {
  with_watcher(process => {
    try_with_and_without_swaps()
    move("setup.md", "guide/install.md")
    expect log(process) == """
      moved setup.md -> guide/install.md
      repaired guide/install.md:3: index.md -> ../index.md
      repaired guide/install.md:3: guide/logo.png -> logo.png
      repaired guide/style.md:1: ../setup.md -> install.md
      repaired index.md:1: setup.md#linux -> guide/install.md#linux

      """
    expect page("index.md") == "[Setup](guide/install.md#linux) and [Style](guide/style.md)\n"
    expect page("guide/install.md") == "# Setup\n\n[Home](../index.md) ![](logo.png)\n"
    expect page("guide/style.md") == "[Setup](install.md) ![](logo.png)\n"
  })
}

test "a folder's move leaves the links within it alone" with scenarios {
  with_watcher(process => {
    docs().make_folders("team") catch e { panic("{e}") }
    move("guide", "team/rules")
    expect log(process).starts_with("moved guide -> team/rules\nrepaired ")
    expect page("team/rules/style.md") == "[Setup](../../setup.md) ![](logo.png)\n"
    expect page("setup.md") == "# Setup\n\n[Home](index.md) ![](team/rules/logo.png)\n"
  })
}

test "a save changes no links, whatever its backup is called" with scenarios {
  with_watcher(process => {
    backup = each("setup.md~", ".setup.md", "setup.md.1", "setup-old.md", "guide/setup.txt")
    uses_temporary_file = each(false, true)
    if uses_temporary_file { write_file("docs/sed1a2b", "{setup}More.") }
    scenarios.wait(200ms)
    move("setup.md", backup)
    scenarios.wait(each(0s, 900ms))
    if uses_temporary_file {
      move("sed1a2b", "setup.md")
    } else {
      write_file("docs/setup.md", "{setup}More.")
    }

    expect log(process) == ""
    expect page("index.md") == index
      and page("setup.md") == "{setup}More."
      and page(backup) == setup
  })
}

test "a save changes no links, even if the watcher is held up in the middle of it" with scenarios {
  with_watcher(process => {
    move("setup.md", "setup-old.md")
    scenarios.wait(each(10ms, 800ms))
    scenarios.main_host().pause(3s)
    scenarios.wait(100ms)
    write_file("docs/setup.md", setup)
    scenarios.wait(3s)
    expect log(process) == "" and page("index.md") == index
  })
}

test "a new page that takes the old name after the wait doesn't take the links" with scenarios {
  with_watcher(process => {
    move("setup.md", "install.md")
    scenarios.wait(900ms)
    move("guide/logo.png", "logo.png")  // This puts off the repairs.
    scenarios.wait(each(150ms, 900ms))
    write_file("docs/setup.md", "Another page.")
    _ = log(process)
    expect page("index.md") == "[Setup](install.md#linux) and [Style](guide/style.md)\n"
  })
}

test "a save that outlasts the wait still changes no links" with scenarios {
  with_watcher(process => {
    move("setup.md", "setup.md~")
    scenarios.wait(1m)
    write_file("docs/setup.md", setup)
    expect not log(process).contains("repaired") and page("index.md") == index
  })
}

test "saves that never pause don't hold up a repair" with scenarios {
  with_watcher(_ => {
    move("guide/logo.png", "logo.png")
    for _ in 0..10 {
      move("index.md", "index.md~")
      write_file("docs/index.md", index)
      scenarios.wait(300ms)
    }

    expect page("setup.md") == "# Setup\n\n[Home](index.md) ![](logo.png)\n"
  })
}

test "a page that's edited at any point in a repair is reread" with scenarios {
  with_watcher(process => {
    move("guide/style.md", "guide/tone.md")
    operation = each(1..=150)
    (_, came_first) = sim.pause_at_file_operation(
      operation,
      1m,
      () => scenarios.wait(2s),
      _ => {
        is_unrepaired = page("index.md") == index
        write_file("docs/index.md", "[New](guide/style.md#new)\n{index}")
        is_unrepaired
      },
    )

    if operation == 150 { expect came_first is none }  // So no operation was left out.
    first_line = match came_first {
      none => ""
      some(true) => "[New](guide/tone.md#new)\n"
      // It's new since the repair, so it's only listed.
      some(false) => "[New](guide/style.md#new)\n"
    }

    _ = log(process)
    expect page("index.md") == "{first_line}[Setup](setup.md#linux) and [Style](guide/tone.md)\n"
  })
}

test "old links that an editor writes back are repaired again" with scenarios {
  with_watcher(process => {
    move("guide/style.md", "guide/tone.md")
    _ = log(process)
    write_file("docs/index.md", "{index}[To come](guide/style.md)")
    expect log(process).ends_with("broken index.md:2: guide/style.md\n")
    expect page("index.md")
      == "[Setup](setup.md#linux) and [Style](guide/tone.md)\n[To come](guide/style.md)"
  })
}

test "a repair that fails is reported once, and made when it can be" with scenarios {
  with_watcher(process => {
    is_disk_full = each(false, true)
    move("guide/style.md", "guide/tone.md")
    if is_disk_full { scenarios.set_disk_fault(:full) } else { set_mode("index.md", 0o444) }
    scenarios.wait(1m)
    expect process.stderr().count("can't repair index.md yet") == 1 and page("index.md") == index

    if is_disk_full { scenarios.set_disk_fault(:ok) } else { set_mode("index.md", 0o644) }
    scenarios.wait(15s)
    expect page("index.md") == "[Setup](setup.md#linux) and [Style](guide/tone.md)\n"
  })
}

// Both links have the same label, so a watcher that forgot its repair would make it a second time.
test "a repair is made and logged just once, whichever of its writes fails" with scenarios {
  files: List<(Str, [u8])> = [
    ("docs/index.md", "![](1.png)\n![](2.png)\n"),
    ("docs/other.md", ""),
    ("docs/1.png", ""),
    ("docs/2.png", ""),
  ]
  scenarios.run(main, autostart: false, files: files, () => {
    process = start()
    try_with_and_without_swaps()
    move("2.png", "3.png")
    move("1.png", "2.png")
    change = each(0..=12)
    scenarios.main_host().edit_disk(disk => { disk.failing_changes = [change] })
    scenarios.wait(15s)
    is_unused = scenarios.main_host().edit_disk(disk => disk.failing_changes.pop() is not none)

    if change == 12 { expect is_unused }  // So no write was left out.
    expect page("index.md") == "![](2.png)\n![](3.png)\n"
    expect log(process) == """
      moved 1.png -> 2.png
      moved 2.png -> 3.png
      repaired index.md:1: 1.png -> 2.png
      repaired index.md:2: 2.png -> 3.png

      """
    has_draft = docs().list_names().any(name => name.starts_with(".")) catch e { panic("{e}") }
    expect has_draft == process.stderr().contains("an interrupted repair left .relink-")
  })
}

test "a repair whose folder can't be synced is logged, with a warning" with scenarios {
  with_watcher(process => {
    move("guide/style.md", "guide/tone.md")
    scenarios.set_disk_fault(:error_after(2), checks_next_run: false)  // The draft takes two.
    expect log(process).ends_with("repaired index.md:1: guide/style.md -> guide/tone.md\n")
    expect process.stderr()
      == "relink: repaired index.md, but a later step failed: the system reported an error\n"
  })
}

test "a move that's still waiting is repaired before a signal ends the run" with scenarios {
  with_watcher(process => {
    move("guide/style.md", "guide/tone.md")
    scenarios.wait(each(0s, 500ms, 1s))
    process.signal(:term)
    expect process.wait_for_exit(5s) == 143
    expect page("index.md") == "[Setup](setup.md#linux) and [Style](guide/tone.md)\n"
  })
}

test "a signal in the middle of a save doesn't make it a move" with scenarios {
  with_watcher(process => {
    move("setup.md", "setup-old.md")
    process.signal(:int)
    scenarios.wait(500ms)
    write_file("docs/setup.md", setup)
    expect process.wait_for_exit(5s) == 130 and page("index.md") == index
  })
}

test "a second watcher refuses to start" with scenarios {
  with_watcher(_ => {
    second = run_command("docs")
    expect second.exit_code == 1 and second.stderr == "relink: another relink is watching docs\n"
  })
}

test "a page that's saved during a scan is still known when it moves to a new folder"
    with scenarios {
  with_watcher(process => {
    write_file("docs/index.md", index)
    scenarios.wait(Duration.from_ms(10 * each(0..15)))
    write_file("docs/setup.md", setup)
    scenarios.wait(20ms)
    io.make_folders("docs/new/deep", durable: false) catch e { panic("{e}") }
    docs().rename("setup.md", "new/deep/setup.md", durable: false) catch e { panic("{e}") }
    expect log(process).starts_with("moved setup.md -> new/deep/setup.md\n")
  })
}

// The same reports would come from moving the page out of the tree, and making another.
test "links are only listed if a page is saved and moved to a new folder in one go" with scenarios {
  with_watcher(process => {
    {
      docs().save("setup.md", "Saved.", durable: false)
      docs().make_folders("new", durable: false)
      docs().rename("setup.md", "new/setup.md", durable: false)
    } catch e {
      panic("{e}")
    }

    expect log(process)
      == "broken guide/style.md:1: ../setup.md\nbroken index.md:1: setup.md#linux\n"
  })
}

test "a page isn't taken for another that's saved and moved to its name during a repair"
    with scenarios {
  with_watcher(process => {
    move("guide/logo.png", "logo.png")
    operation = each(1..=200)
    (_, changed) = sim.pause_at_file_operation(
      operation,
      1m,
      () => scenarios.wait(2s),
      _ => {
        {
          docs().rename("guide/style.md", "guide/tone.md", durable: false)
          docs().save("index.md", index, durable: false)
          docs().rename("index.md", "guide/style.md", durable: false)
        } catch e {
          panic("{e}")
        }
      },
    )

    if operation == 200 { expect changed is none }  // So no operation was left out.
    expect not log(process).contains("broken")
    if changed is not none {
      expect page("guide/tone.md") == "[Setup](../setup.md) ![](../logo.png)\n"
      expect page("guide/style.md") == "[Setup](../setup.md#linux) and [Style](tone.md)\n"
    }
  })
}

test "a link is listed if another page takes the place of its target" with scenarios {
  with_watcher(process => {
    scenarios.remove_file("docs/setup.md")
    move("guide/style.md", "setup.md")
    expect log(process)
      .contains("broken index.md:1: setup.md#linux (another file has taken its place)\n")
    expect page("index.md") == "[Setup](setup.md#linux) and [Style](setup.md)\n"
  })
}

test "links follow two pages that trade places through a backup name" with scenarios {
  with_watcher(process => {
    move("setup.md", "setup.md~")
    move("guide/style.md", "setup.md")
    move("setup.md~", "guide/style.md")
    expect not log(process).contains("broken")
    expect page("index.md") == "[Setup](guide/style.md#linux) and [Style](setup.md)\n"
  })
}

test "a page isn't taken for the next file to use a temporary name that it had" with scenarios {
  with_watcher(process => {
    move("setup.md", "tmp")
    move("tmp", "install.md")
    scenarios.wait(100ms)
    write_file("docs/tmp", style)
    scenarios.wait(100ms)
    move("tmp", "guide/style.md")
    expect log(process).starts_with("moved setup.md -> install.md\n")
    expect page("index.md") == "[Setup](install.md#linux) and [Style](guide/style.md)\n"
  })
}

test "a page that moves along with its hidden pictures keeps its links to them" with scenarios {
  with_watcher(process => {
    write_file("docs/.assets/map.png", "")
    write_file("docs/faq.md", "![](.assets/map.png)")
    _ = log(process)
    move("faq.md", "guide/faq.md")
    move(".assets", "guide/.assets")
    expect log(process) == "moved faq.md -> guide/faq.md\n"
    expect page("guide/faq.md") == "![](.assets/map.png)"
  })
}

test "a page that's moved back to where its links work isn't changed" with scenarios {
  with_handbook(() => {
    move("setup.md", "guide/setup.md")
    process = start()
    move("guide/setup.md", "setup.md")
    expect log(process) == "moved guide/setup.md -> setup.md\n"
    expect page("setup.md") == setup and page("index.md") == index
  })
}

type Fate = stays | moves_along | is_copied_along | is_removed

test "a moved page's link reaches its file if that's beside either of the page's places"
    with scenarios {
  with_watcher(process => {
    name = each("map.png", ".map.png", "map.png.old", "maps/a.png", ".maps/a.png")
    write_file("docs/{name}", "map")
    write_file("docs/faq.md", "![]({name})")
    _ = log(process)

    fate = each(Fate.all)
    move("faq.md", "guide/faq.md")
    if fate is :moves_along { move(name.cut('/').0, "guide/{name.cut('/').0}") }
    if fate is :is_copied_along { write_file("docs/guide/{name}", "map") }
    if fate is :is_copied_along | :is_removed { scenarios.remove_file("docs/{name}") }

    // A link is listed if its target has left the tree, even if another file is there now.
    was_in_tree = name is "map.png" | "maps/a.png"
    is_listed = fate is :is_removed or (fate is :is_copied_along and was_in_tree)
    expect log(process).count("broken guide/faq.md:1: ") == if is_listed { 1 } else { 0 }
    expect page("guide/faq.md")
      == if fate is :stays | :is_removed { "![](../{name})" } else { "![]({name})" }
  })
}

test "a save changes no links if its temporary file has a page's name" with scenarios {
  with_watcher(process => {
    write_file("docs/setup.new.md", "{setup}More.")
    scenarios.wait(300ms)
    move("setup.md", "setup.old.md")
    move("setup.new.md", "setup.md")
    expect log(process) == "" and page("index.md") == index
  })
}

fn exchange(a: Str, b: Str) {
  expect docs().swap(a, b) catch e { panic("{e}") }
}

test "a save changes no links if it swaps the page with its new version" with scenarios {
  with_watcher(process => {
    write_file("docs/setup.prev", "{setup}More.")
    exchange("setup.prev", "setup.md")
    expect log(process) == "" and page("index.md") == index
  })
}

type Finish = replaces | after_backup | after_ordinary_backup | swaps_in | is_swapped_with

test "no way of putting a new file in a page's place changes a link" with scenarios {
  with_watcher(process => {
    temporary = each("sed1a2b", ".setup.md", "setup.new.md", "guide/setup.md")
    write_file("docs/{temporary}", "{setup}More.")
    scenarios.wait(each(0s, 300ms))
    finish = each(Finish.all)
    if finish is :after_backup { move("setup.md", "setup.md~") }
    if finish is :after_ordinary_backup { move("setup.md", "setup-old.md") }
    match finish {
      :replaces => move(temporary, "setup.md")
      :after_backup | :after_ordinary_backup => {
        scenarios.wait(each(0s, 900ms))
        move(temporary, "setup.md")
      }
      :swaps_in => exchange(temporary, "setup.md")
      :is_swapped_with => exchange("setup.md", temporary)
    }

    // The copy in another folder is a page whose own links lead nowhere.
    expect log(process).lines().all(line => line.starts_with("broken guide/setup.md:"))
    expect page("index.md") == index and page("setup.md") == "{setup}More."
  })
}

test "nor does putting a new copy in a folder's place" with scenarios {
  with_watcher(process => {
    write_file("docs/next/style.md", style)
    write_file("docs/next/logo.png", "")
    is_scanned = each(false, true)
    if is_scanned { scenarios.wait(300ms) }
    move("guide", "guide.old")
    move("next", "guide")
    expect log(process) == if is_scanned { "moved next -> guide\n" } else { "" }
    expect page("index.md") == index and page("setup.md") == setup
  })
}

test "a page that's older than the wait, or is linked to, isn't a temporary file" with scenarios {
  with_watcher(process => {
    is_linked = each(false, true)
    write_file("docs/draft.md", "")
    if is_linked { write_file("docs/guide/style.md", "[Draft](../draft.md)") }
    scenarios.wait(if is_linked { 300ms } else { 2s })
    move("setup.md", "install.md")
    move("draft.md", "setup.md")
    expect log(process).starts_with("moved draft.md -> setup.md\nmoved setup.md -> install.md\n")
  })
}

fn hold_open(path: Str) -> io.File {
  docs().open_to_write(path) catch e { panic("{e}") }
}

test "a page that has been open for writing since the start is repaired once it's closed"
    with scenarios {
  with_handbook(() => {
    file = hold_open("index.md")
    process = start()
    move("guide/style.md", "guide/tone.md")
    _ = log(process)
    expect process.stderr().contains("can't repair index.md yet")
    file.close() catch e { panic("{e}") }
    _ = log(process)
    expect page("index.md") == "[Setup](setup.md#linux) and [Style](guide/tone.md)\n"
  })
}

test "a link follows a move, however much of its page an open writer has written by then"
    with scenarios {
  with_handbook(() => {
    text = "{index}[Tone](guide/style.md)\n"
    is_started = each(false, true)
    running = if is_started { some(start()) } else { none }
    file = hold_open("index.md")
    process = running else start()

    // The writer starts the page again, and stops before, between or after its links.
    written = text.first_bytes(each(0, 24, index.size, text.size))
    {
      file.resize(0)
      file.write_at(0, written)
      _ = log(process)
      move("guide/style.md", "guide/tone.md")
      _ = log(process)
      expect page("index.md") == written
      file.write_at(0, text)
      file.close()
    } catch e {
      panic("{e}")
    }

    // A link that's written after the move means what it says.
    _ = log(process)
    expect page("index.md")
      == if written == text {
        text.replace("style.md", "tone.md")
      } else {
        "[Setup](setup.md#linux) and [Style](guide/tone.md)\n[Tone](guide/style.md)\n"
      }
  })
}

test "a move isn't lost if a disk error hides its page from the scan" with scenarios {
  with_watcher(process => {
    move("guide/style.md", "guide/tone.md")
    scenarios.wait(500ms)
    scenarios.main_host().edit_disk(disk => { disk.failing_calls = [6] })
    expect not log(process).contains("broken")
    expect page("index.md") == "[Setup](setup.md#linux) and [Style](guide/tone.md)\n"
  })
}

test "a move is repaired, whichever one call of its round fails" with scenarios {
  with_watcher(process => {
    move("setup.md", "guide/install.md")
    scenarios.wait(500ms)
    call = each(0..=300)
    scenarios.main_host().edit_disk(disk => { disk.failing_calls = [call] })
    scenarios.wait(15s)
    is_unused = scenarios.main_host().edit_disk(disk => disk.failing_calls.pop() is not none)

    if call == 300 { expect is_unused }  // So no call was left out.
    expect not log(process).contains("broken")
    expect page("index.md") == "[Setup](guide/install.md#linux) and [Style](guide/style.md)\n"
    expect page("guide/install.md") == "# Setup\n\n[Home](../index.md) ![](logo.png)\n"
    expect page("guide/style.md") == "[Setup](install.md) ![](logo.png)\n"
  })
}

test "an old link that's written back is repaired again, though its line was edited"
    with scenarios {
  with_watcher(process => {
    move("guide/style.md", "guide/tone.md")
    _ = log(process)
    write_file("docs/index.md", "[Setup](setup.md#linux) or else [Style](guide/style.md)\n")
    expect not log(process).contains("broken")
    expect page("index.md") == "[Setup](setup.md#linux) or else [Style](guide/tone.md)\n"
  })
}

test "links don't follow a backup that's renamed after the save, wherever the new file was made"
    with scenarios {
  with_watcher(process => {
    temporary = each("new", "docs/new", "docs/.drafts/new")
    write_file(temporary, "{setup}More.")
    _ = log(process)
    pause = each(0s, 100ms)
    for (from, to) in [
      ("docs/setup.md", "docs/setup.md~"),
      (temporary, "docs/setup.md"),
      ("docs/setup.md~", "docs/setup-old.md"),
    ] {
      io.Folder.open_to_edit(".").rename(from, to, durable: false) catch e { panic("{e}") }
      if pause > 0s { scenarios.wait(pause) }
    }

    expect log(process) == "" and page("index.md") == index
  })
}

test "a moved page's formulas and expressions are neither changed nor listed" with scenarios {
  text = "$f[x](y)$ <img src=\{logo}> [Home](@index.md) [Later](@later.md)\n\n$$\nE[X](t)\n$$\n"
  with_files([("index.md", ""), ("a.md", text.replace("@", "")), ("guide/.keep", "")], process => {
    expect process.stdout() == "broken a.md:1: later.md\nwatching 2 pages\n"
    move("a.md", "guide/a.md")
    expect log(process) == """
      moved a.md -> guide/a.md
      repaired guide/a.md:1: index.md -> ../index.md
      repaired guide/a.md:1: later.md -> ../later.md
      broken guide/a.md:1: ../later.md

      """
    expect page("guide/a.md") == text.replace("@", "../")
  })
}

test "links between prices and shell variables are repaired" with scenarios {
  text = "$5 for [a](a.md), or US$6. Set $HOME, see [a](a.md) ($PATH)."
  with_files([("index.md", text), ("a.md", "")], process => {
    move("a.md", "b.md")
    expect log(process).count("repaired") == 2 and page("index.md") == text.replace("a.md", "b.md")
  })
}

fn with_pictures(scene: fn(HostProcess)) {
  with_files([("index.md", "![two](2.png)"), ("a.md", ""), ("1.png", "1"), ("2.png", "2")], scene)
}

test "a link follows a renumbered picture, though nothing links to the one that takes its name"
    with scenarios {
  with_pictures(process => {
    move("2.png", "3.png")
    move("1.png", "2.png")
    expect log(process) == "moved 2.png -> 3.png\nrepaired index.md:1: 2.png -> 3.png\n"
    expect page("index.md") == "![two](3.png)"
  })
}

test "replacing a picture with an unlinked one, or with a copy, changes and lists no links"
    with scenarios {
  with_pictures(process => {
    match each(0..4) {
      0 => move("1.png", "2.png")
      1 => {
        move("2.png", each("2.png.bak", ".2.png"))
        move("1.png", "2.png")
      }
      2 => {
        move("2.png", "2.png.bak")
        scenarios.remove_file("docs/2.png.bak")
        move("1.png", "2.png")
      }
      else => {
        move("2.png", "2-old.png")
        write_file("docs/2.png", "1")
      }
    }

    expect log(process) == "" and page("index.md") == "![two](2.png)"
  })
}

test "an unlinked file that keeps moving isn't logged, and doesn't hold up a repair"
    with scenarios {
  with_pictures(process => {
    move("2.png", "3.png")
    pause = each(10ms, 100ms)
    for _ in 0..(1s).ms() / pause.ms() {
      for (from, to) in [("1.png", "0.png"), ("0.png", "1.png")] {
        move(from, to)
        scenarios.wait(pause)
      }
    }

    expect page("index.md") == "![two](3.png)"
    expect log(process) == "moved 2.png -> 3.png\nrepaired index.md:1: 2.png -> 3.png\n"
  })
}

test "a temporary file doesn't grow old by being renamed, or by having its name reused"
    with scenarios {
  with_watcher(process => {
    first_name = each("unsaved", "partial")
    for _ in 0..6 {
      write_file("docs/{first_name}", setup)
      scenarios.wait(200ms)
      if first_name != "unsaved" { move(first_name, "unsaved") }
      scenarios.wait(200ms)
      move("setup.md", "backup.txt")
      move("unsaved", "setup.md")
    }

    expect log(process) == "" and page("index.md") == index
  })
}

test "a save by a backup name or a swap changes no links, however old its temporary file is"
    with scenarios {
  with_watcher(process => {
    write_file("docs/unsaved", "{setup}More.")
    _ = log(process)
    move("setup.md", "install.md")
    finish = each(Finish.replaces, :after_backup, :swaps_in, :is_swapped_with)
    if finish is :after_backup { move("install.md", "install.md~") }
    match finish {
      :swaps_in => exchange("unsaved", "install.md")
      :is_swapped_with => exchange("install.md", "unsaved")
      else => move("unsaved", "install.md")
    }

    expect not log(process).contains("broken")
    expect page("index.md") == index.replace("setup.md", "install.md")
  })
}

test "a link is listed if its picture is removed, and an unlinked one takes the name"
    with scenarios {
  with_pictures(process => {
    scenarios.remove_file("docs/2.png")
    move("1.png", "2.png")
    expect log(process) == "broken index.md:1: 2.png (another file has taken its place)\n"
  })
}

test "an unlinked picture stays old if it's renamed at any point in a scan" with scenarios {
  with_pictures(process => {
    move("1.png", "0.png")
    operation = each(1..=60)
    (_, renamed) = sim.pause_at_file_operation(
      operation,
      1m,
      () => scenarios.wait(300ms),
      _ => move("0.png", "9.png"),
    )

    if operation == 60 { expect renamed is none }  // So no operation was left out.
    move("2.png", "3.png")
    move(if renamed is none { "0.png" } else { "9.png" }, "2.png")
    expect log(process) == "moved 2.png -> 3.png\nrepaired index.md:1: 2.png -> 3.png\n"
  })
}

test "a replaced picture can be saved by way of the name that its replacement had" with scenarios {
  with_pictures(process => {
    move("1.png", "2.png")
    move("2.png", "1.png")
    write_file("docs/2.png", "new")
    expect log(process) == ""
  })
}

test "an unlinked picture stays old if it's renamed all through many scans" with scenarios {
  with_pictures(process => {
    move("1.png", "x0.png")
    for n in 0..200 {
      move("x{n}.png", "x{n + 1}.png")
      scenarios.wait(3ms)
    }

    move("2.png", "3.png")
    move("x200.png", "2.png")
    expect log(process) == "moved 2.png -> 3.png\nrepaired index.md:1: 2.png -> 3.png\n"
  })
}

test "a picture stays replaced if its backup is then put away" with scenarios {
  with_pictures(process => {
    move("2.png", "2.png.bak")
    move("1.png", "2.png")
    to = each("docs/2.png.old", "trash")
    io.Folder.open_to_edit(".").rename("docs/2.png.bak", to) catch e { panic("{e}") }
    expect log(process) == ""
  })
}

test "pictures are renumbered or replaced in a folder that was only just renamed" with scenarios {
  with_files(
    [("index.md", "![](x/2.png)"), ("a.md", ""), ("x/1.png", ""), ("x/2.png", "")],
    process => {
      is_renumbered = each(false, true)
      {
        docs().rename("x", "y", durable: false)
        if is_renumbered { docs().rename("y/2.png", "y/3.png", durable: false) }
        docs().rename("y/1.png", "y/2.png", durable: false)
      } catch e {
        panic("{e}")
      }

      expect not log(process).contains("broken")
      expect page("index.md") == if is_renumbered { "![](y/3.png)" } else { "![](y/2.png)" }
    },
  )
}

test "links in MkDocs' notes and in tables are repaired, but not those in a note's code"
    with scenarios {
  text = """
    !!! note "Before you start"

        See [a](@).

        ??? tip

            Also [a](@).

        ```
        [a](a.md)

        more
        ```

            [a](a.md)

    | Key | Use |
    |-|-|
    | ` | console |
    | F1 | [help](@) |
    | Ctrl+` | terminal |
    """
  with_files([("index.md", text.replace("@", "a.md")), ("a.md", "")], process => {
    move("a.md", "b.md")
    repairs = [3, 7, 20].map(line => "repaired index.md:{line}: a.md -> b.md\n").join("")
    expect log(process) == "moved a.md -> b.md\n{repairs}"
    expect page("index.md") == text.replace("@", "b.md")
  })
}

test "a picture is repaired in an element of HTML that has a markdown attribute" with scenarios {
  text = """
    <figure markdown="span">
      ![Login](@)\{ width="300" }
      <figcaption>Type `[x](t.png)`</figcaption>
    </figure>

    <div markdown>
    [Big](@)
    </div>

    <div>
    [x](t.png)
    </div>
    """
  with_files([("index.md", text.replace("@", "t.png")), ("t.png", ""), ("a.md", "")], process => {
    move("t.png", "u.png")
    repairs = [2, 7].map(line => "repaired index.md:{line}: t.png -> u.png\n").join("")
    expect log(process) == "moved t.png -> u.png\n{repairs}"
    expect page("index.md") == text.replace("@", "u.png")
  })
}

test "a link in a table is repaired, whatever the cells beside it hold" with scenarios {
  text = """
    | A | B | C |
    |-|-|-|
    | $$ | [T](@) | $$$ |
    |$5|[T](@)|$|
    | Ctrl+` | [T](@) | Cmd+` |
    | `a \\| [x](t.md)` | $[f](t.md)$ | c |
    """
  with_files([("index.md", text.replace("@", "t.md")), ("t.md", "")], process => {
    move("t.md", "u.md")
    repairs = [3, 4, 5].map(line => "repaired index.md:{line}: t.md -> u.md\n").join("")
    expect log(process) == "moved t.md -> u.md\n{repairs}"
    expect page("index.md") == text.replace("@", "u.md")
  })
}

fn with_two_targets(scene: fn(HostProcess)) {
  with_files([("index.md", "[a](a.md) [c](c.md)"), ("a.md", ""), ("c.md", "")], scene)
}

test "a page that's saved just after a change of ending keeps its links" with scenarios {
  with_two_targets(process => {
    move("a.md", "a.mdx")
    scenarios.wait(300ms)
    backup = each("a.mdx~", "a-copy.mdx")
    move("a.mdx", backup)
    write_file("docs/a.mdx", "new")
    if backup == "a.mdx~" { scenarios.remove_file("docs/a.mdx~") }
    expect not log(process).contains("broken") and page("index.md") == "[a](a.mdx) [c](c.md)"
  })
}

test "links end at a file's new name, whatever its kind, and however it's then saved"
    with scenarios {
  first = each("a.md", "a.png")
  with_files([("index.md", "[a]({first})"), ("c.md", ""), (first, "")], process => {
    name = each("a.mdx", "a.jpg", "README")
    move(first, name)
    scenarios.wait(300ms)
    backup = each("docs/{name}~", "docs/.{first}", "docs/copy-{name}", "outside", "")
    if backup.is_empty() {
      scenarios.remove_file("docs/{name}")
    } else {
      io.Folder.open_to_edit(".").rename("docs/{name}", backup) catch e { panic("{e}") }
    }

    temporary = each(name, "unsaved")
    write_file("docs/{temporary}", "new")
    scenarios.wait(100ms)
    if temporary != name { move(temporary, name) }
    expect not log(process).contains("broken") and page("index.md") == "[a]({name})"
  })
}

test "a name of another kind doesn't come back once its page has gone on to a page's"
    with scenarios {
  with_two_targets(process => {
    to = each("b.md", "new/b.md")
    last_stop = each("tmp", "tmp2", "tmp~")
    {
      docs().rename("a.md", "tmp", durable: false)
      if last_stop != "tmp" { docs().rename("tmp", last_stop, durable: false) }
      docs().make_folders("new", durable: false)
      docs().rename(last_stop, to, durable: false)
      docs().open_to_write("tmp", durable: false).close()
      docs().rename("tmp", "c.md", durable: false)
    } catch e {
      panic("{e}")
    }

    expect not log(process).contains("broken") and page("index.md") == "[a]({to}) [c](c.md)"
  })
}

test "each line of the log is on one of the outputs, whenever the reader leaves" with scenarios {
  with_watcher(process => {
    move("setup.md", "guide/install.md")
    operation = 5 * each(1..=60)
    (_, closed) = sim.pause_at_file_operation(
      operation,
      1m,
      () => scenarios.wait(2s),
      _ => process.close_output(),
    )

    if operation == 300 { expect closed is none }  // So the whole round was tried.
    whole = """
      moved setup.md -> guide/install.md
      repaired guide/install.md:3: index.md -> ../index.md
      repaired guide/install.md:3: guide/logo.png -> logo.png
      repaired guide/style.md:1: ../setup.md -> install.md
      repaired index.md:1: setup.md#linux -> guide/install.md#linux

      """
    rest = whole.strip_prefix(log(process)) else panic("the log is wrong")
    warning = "relink: the log can't be written to standard output, so it goes on here\n"
    expect process.stderr() == if rest.is_empty() { "" } else { warning + rest }
    expect process.exit_code() == if rest.is_empty() { none } else { some(141) }
  })
}

test "a moved page's long formula is left alone, and a link between a price and code is repaired"
    with scenarios {
  text = "$$\na\n+ f[x](y)\n$$\n\nIt's $5, see [b](b.md) and run `$ make`.\n"
  with_files([("a.md", text), ("b.md", ""), ("guide/.keep", "")], process => {
    move("a.md", "guide/a.md")
    expect log(process) == "moved a.md -> guide/a.md\nrepaired guide/a.md:6: b.md -> ../b.md\n"
    expect not process.stdout().contains("broken")
    expect page("guide/a.md") == text.replace("b.md", "../b.md")
  })
}

test "--once lists the broken links, changes nothing, and says whether there were any"
    with scenarios {
  with_handbook(() => {
    expect run_command("docs --once") == CommandResult { stdout: "checked 3 pages\n" }
    move("guide/style.md", "guide/tone.md")
    expect run_command("docs --once") == CommandResult {
      exit_code: 3,
      stdout: "broken index.md:1: guide/style.md\nchecked 3 pages\n",
    }

    expect page("index.md") == index
  })
}

test "--once may run beside a watcher, and leaves the repairs to it" with scenarios {
  with_watcher(process => {
    check = start_command("docs --once")
    scenarios.wait(Duration.from_ms(10 * each(0..15)))
    move("guide/style.md", "guide/tone.md")
    exit_code = check.wait_for_exit(5s)
    expect (exit_code, check.stdout()[..]) is (0, "checked 3 pages\n")
      | (3, "broken index.md:1: guide/style.md\nchecked 3 pages\n")
    expect log(process).ends_with("repaired index.md:1: guide/style.md -> guide/tone.md\n")
  })
}
