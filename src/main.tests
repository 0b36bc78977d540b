// These tests run the real main on a simulated machine, and play the writer.
import server/scenarios { HostProcess, read_file, run_command, start_command, write_file }

const index = "[Setup](setup.md#linux) and [Style](guide/style.md)\n"
const setup = "# Setup\n\n[Home](index.md) ![](guide/logo.png)\n"
const style = "[Setup](../setup.md) ![](logo.png)\n"

fn with_handbook(scene: fn()) {
  files: List<(Str, [u8])> = [
    ("docs/index.md", index),
    ("docs/setup.md", setup),
    ("docs/guide/style.md", style),
    ("docs/guide/logo.png", ""),
  ]
  scenarios.run(main, autostart: false, files: files, scene)
}

fn start() -> HostProcess {
  process = start_command("docs")
  scenarios.wait_for(5s, () => process.stdout().contains("watching"))
  process
}

fn with_watcher(scene: fn(HostProcess)) { with_handbook(() => scene(start())) }

fn docs() -> io.Folder {
  io.Folder.open_to_edit("docs") catch e { panic("{e}") }
}

fn move(from: Str, to: Str) {
  docs().rename(from, to) catch e { panic("{e}") }
}

fn page(path: Str) -> Text { read_file("docs/{path}") else "missing" }

// Lets the watcher finish, and returns all that it has printed since it started watching.
fn log(process: HostProcess) -> Text {
  scenarios.wait(3s)
  process.stdout().cut_text(" pages\n").1 else panic("it hasn't started")
}

test "links that are broken at the start are listed" with scenarios {
  with_handbook(() => {
    write_file("docs/.hidden/a.png", "")
    write_file("docs/faq.md", "[a](.hidden/a.png) [b](../outside.md)\n[c](gone.md#c)")
    expect start().stdout() == "broken faq.md:2: gone.md#c\nwatching 4 pages\n"
  })
}

test "links to a page that leaves the tree are listed once, and left alone" with scenarios {
  with_watcher(process => {
    match each(0..3) {
      0 => scenarios.remove_file("docs/setup.md")
      1 => io.rename("docs/setup.md", "setup.md") catch e { panic("{e}") }
      else => move("setup.md", ".setup.md")
    }

    broken = "broken guide/style.md:1: ../setup.md\nbroken index.md:1: setup.md#linux\n"
    expect log(process) == broken and page("index.md") == index
    write_file("docs/index.md", "\n{index}")
    expect log(process) == broken
  })
}

test "a folder that's missing, or goes missing, ends the run" with scenarios {
  with_watcher(process => {
    expect run_command("nowhere").exit_code == 1
    io.rename("docs", "elsewhere") catch e { panic("{e}") }
    expect process.wait_for_exit(5s) == 1
    expect process.stderr() == "relink: docs was moved or removed\n"
  })
}

test "the command line is checked" with scenarios {
  with_handbook(() => {
    expect run_command(each("", "docs --wait 0s", "docs --wait soon")).exit_code == 2
    expect run_command("--help").stdout.contains("--wait DURATION")
  })
}
