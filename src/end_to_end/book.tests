// What the end-to-end tests share. They run the real main on a simulated machine, and play the
// writer in the folder book.
import file_details
import io
import sim
import server/scenarios {
  CommandResult, HostProcess, read_file, run_command, start_command, write_file,
}
import ../main

// Makes these files in the folder book.
pub fn with_files(files: [(Str, Str)], scene: fn()) {
  scenarios.run(main.main, autostart: false, () => {
    for (path, text) in files { write_file("book/{path}", text) }
    scene()
  })
}

// Makes these files, and then a memory of them.
pub fn with_book(files: [(Str, Str)], scene: fn()) {
  with_files(files, () => {
    count = files.count(file => file.0.ends_with(".md") or file.0.ends_with(".markdown"))
    expect run() == CommandResult { stdout: "checked {count.with_noun("page", "pages")}\n" }
    scene()
  })
}

pub fn page(path: Str) -> Text { read_file("book/{path}") else "missing" }

pub fn book_folder() -> io.Folder {
  io.Folder.open_to_edit("book") catch e { panic("{e}") }
}

// Unlike `give`, this syncs the folder, which gives a watcher a turn.
pub fn move(from: Str, to: Str) {
  book_folder().rename(from, to) catch e { panic("{e}") }
}

// NFS is one of the disks that can't swap two files.
pub fn try_with_and_without_swaps() {
  can_swap = each(true, false)
  scenarios.main_host().edit_disk(disk => { disk.supports_swaps = can_swap })
}

fn path_of(name: Str) -> Text { name.strip_prefix("../") else "book/{name}" }

// Gives commands like a shell's in book, with a `gap` after each. Files have to be named in full,
// with ␣ for a space.
pub fn give(commands: Str, gap: Duration = 0s) {
  for command in commands.split(';') {
    give_one(command.words().map(word => word.replace("␣", " "))) catch e { panic("{e}") }
    if gap > 0s { scenarios.wait(gap) }
  }
}

fn give_one(words: [Text]) {
  here = io.Folder.open_to_edit(".")
  last = path_of(words[words.size - 1])
  if last.cut_last('/') is (folder, some(_)) { here.make_folders(folder, durable: false) }
  match words {
    ["mv", from, _] => here.rename(path_of(from), last, durable: false)
    ["cp", from, _] => write(here, last, here.read(path_of(from)))
    ["cp", "-r", from, _] => {
      here.make_folders(last, durable: false)
      for entry in here.subfolder(path_of(from)).walk(enter: _ => true) {
        if entry.stat.kind is :folder {
          here.make_folders("{last}/{entry.name}", durable: false)
        } else {
          write(here, "{last}/{entry.name}", here.read("{path_of(from)}/{entry.name}"))
        }
      }
    }
    ["echo", text, ">", _] => write(here, last, text)
    ["rm", _] => here.remove_tree(last, durable: false)
    ["chmod", "-w", _] => file_details.set_metadata(here, last, 0o444)
    ["chmod", "+w", _] => file_details.set_metadata(here, last, 0o644)
    else => panic("there's no such command")
  }
}

fn write(folder: io.Folder, path: Str, bytes: [u8]) {
  file = folder.open_to_write(path, durable: false)
  file.resize(0)
  file.write_at(0, bytes)
  file.close()
}

pub fn run() -> CommandResult { run_command("book --memory mem --once") }

// Ends a run at one of its file operations. Returns false if it had finished by then.
pub fn cut_run_short(operation: Int, cuts_power: Bool = false) -> Bool {
  (_, cut) = sim.pause_at_file_operation(
    operation,
    1m,
    () => start_command("book --memory mem --once").wait_for_exit(1m),
    _ => if cuts_power { scenarios.power_loss() } else { scenarios.kill() },
  )

  cut is not none
}

pub fn watch() -> HostProcess { start_watcher("book") }
pub fn watch_with_memory(file: Str = "mem") -> HostProcess { start_watcher("book --memory {file}") }

// Watches a folder of just these files.
pub fn with_watcher_of(files: [(Str, Str)], scene: fn(HostProcess)) {
  with_files(files, () => scene(watch()))
}

fn start_watcher(arguments: Str) -> HostProcess {
  process = start_command(arguments)
  scenarios.wait_for(5s, () => process.stdout().contains("watching"))
  process
}

// Lets the watcher finish, and returns all that it has printed but its count of pages.
pub fn log(process: HostProcess) -> Text {
  scenarios.wait(3s)
  printed = process.stdout()
  scenarios.wait(2s)
  expect process.stdout() == printed
  without_count(printed, "watching ")
}

fn without_count(printed: Str, verb: Str) -> Text {
  (before, some(rest)) = printed.cut_text(verb) else panic("it hasn't started")
  "{before}{rest.cut('\n').1 else ""}"
}

// Who sees the writer's changes. Most have to end the same, whoever it is.
pub type Witness = next_run | watcher | watcher_with_memory

// `log` is all that a witness printed but its count of pages.
pub data Report { log: Text, warnings: Text = "" }

pub fn Witness.is_watching(self) -> Bool { self is not :next_run }
pub fn Witness.has_memory(self) -> Bool { self is not :watcher }

// Call this inside `with_book`. It lets the witness deal with the `changes`, and then ends it.
pub fn Witness.observe(self, changes: fn()) -> Report {
  if self is :next_run {
    changes()
    result = run()
    has_bad_links = result.stdout.lines().any(line => line.starts_with("broken"))
      or result.stderr.contains("can't repair")
    expect result.exit_code == if has_bad_links { 3 } else { 0 }
    return Report { log: without_count(result.stdout, "checked "), warnings: result.stderr }
  }

  process = if @has_memory() { watch_with_memory() } else { watch() }
  scenarios.wait(2s)
  changes()
  report = Report { log: log(process), warnings: process.stderr() }
  scenarios.kill()
  report
}
