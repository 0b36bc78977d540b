// Reorganizes a handbook at random, and then follows its links as a reader would. Each page says
// which one it is, and each link says which page it's for, so this needs none of the program's
// code.
import io
import server/scenarios { read_file, start_command, write_file }
import ./main

table Folder | prefix: Str {
  top        | ""
  x          | "x/"
  y          | "y/"
  xy         | "x/y/"
}

type Name = a | b | c | d
type PageNumber = Int where 0 <= it < 3

type Step =
  | move_page(PageNumber, Folder, Name)
  | move_folder(Folder, Folder)
  | save(PageNumber, Saving, Edit)

type Saving = in_place | by_rename | with_backup(Backup)
type Edit = unchanged | add_text

// A slow editor takes most of the watcher's wait to bring the name back.
data Backup { name: BackupName, is_slow: Bool, uses_temporary_file: Bool, is_kept: Bool }
type BackupName = tilde | hidden | numbered | other_file | other_page | in_new_folder

// `one_wait` ends during the scan, `in_repairs` that many milliseconds after the scan is over, and
// `long` once the watcher has finished.
type Pause = no_pause | short | one_wait | in_repairs(Milliseconds) | long
type Milliseconds = Int where 0 <= it < 40

// The steps of a script follow each other without a pause.
type Script = List<Step> where 1 <= it.size <= 4
type Scripts = List<(Script, Pause)> where it.size <= 12

// What the writer has written, apart from the paths of the links.
type Line = text(Text) | link(target: Int)
data Page { path: Text, lines: List<Line> }
data Writer { docs: io.Folder, pages: List<Page>, burst: Burst = Burst {} }

// What has happened since the watcher last caught up: the folders that were made or renamed, both
// ends of each page's moves, and the pages that were saved.
data Burst { folders: List<Text> = [], move_ends: List<(Int, Text)> = [], saved: List<Int> = [] }

// The watcher catches up in this time, even if it was in the middle of a scan.
const turn = 100ms

fn Pause.time(self) -> Duration {
  match self {
    :no_pause => 0s
    :short => 5ms
    :one_wait => 1003ms
    :in_repairs(ms) => Duration.from_ms(1050 + ms)
    :long => 2s
  }
}

fn BackupName.path_for(self, page: Str) -> Text {
  match self {
    :tilde => "{page}~"
    :hidden => ".backup"
    :numbered => "{page}.1"
    :other_file => "backup.txt"
    :other_page => "{page.trim_suffix(".md")}-old.md"
    :in_new_folder => "backups/page.txt"
  }
}

fn Page.text(self, paths: [Text]) -> Text {
  var text = ""
  for index, line in @lines {
    text.add(match line {
      :text(words) => "{words}\n"
      :link(target) => "[{target}]({paths[index]}#s{target})\n"
    })
  }

  text
}

// Returns the path in each line's link, or "" if it has none.
fn paths_in(text: Str) -> List<Text> {
  text.lines().map(line => copy (line.cut('(').1 else "").cut('#').0)
}

fn read_page(path: Str) -> Text { read_file("docs/{path}") else panic("{path} is missing") }

fn follow_link(page: Str, link: Str) -> Text {
  var names = page.split('/').map(name => copy name)
  _ = names.pop()
  for name in link.split('/') {
    if name == ".." { expect names.pop() is not none } else { names.push(name) }
  }

  names.join("/")
}

fn Writer.start() -> Writer {
  var pages = List<Page>()
  for number, path in ["a.md", "b.md", "x/a.md"] {
    page = Page { path, lines: [:text("page {number}"), :link(0), :link(1), :link(2)] }
    text = page.text(
      if number < 2 { ["", "a.md", "b.md", "x/a.md"] } else { ["", "../a.md", "../b.md", "a.md"] }
    )

    write_file("docs/{path}", text)
    pages.push(page)
  }

  Writer { docs: io.Folder.open_to_edit("docs"), pages }
}

// Nothing is synced, since that would give the watcher a turn.
fn Writer.rename(self, from: Str, to: Str) { @docs.rename(from, to, durable: false) }

// `write_file` won't do, since its change is reported after those that follow it.
fn Writer.write(self, path: Str, text: Str) {
  file = @docs.open_to_write(path, durable: false)
  file.resize(0)
  file.write_at(0, text)
  file.close()
}

fn Writer.make_folders_for(edit self, path: Str) {
  (folder, some(_)) = path.cut_last('/') else return
  if @docs.exists(folder) { return }
  @make_folders_for(folder)
  @prepare_for(Burst { folders: ["{folder}/"] })
  @docs.make_folders(folder, durable: false)
}

fn Writer.pause(edit self, time: Duration) {
  scenarios.wait(time)
  if time >= turn { @burst = Burst {} }
}

// Moves within those folders aren't reported, so such a page has to be known by its file. If it was
// saved too, nothing tells it from a new page (see NOTES.md). Only then does a script have to
// pause.
fn Writer.prepare_for(edit self, next: Burst) {
  both = Burst {
    folders: @burst.folders + next.folders,
    move_ends: @burst.move_ends + next.move_ends,
    saved: @burst.saved + next.saved,
  }

  leaves_no_trace = both.move_ends.any(((number, path)) => {
    both.saved.has(number) and both.folders.any(folder => path.starts_with(folder))
  })

  if leaves_no_trace { @pause(turn) }
  @burst = if leaves_no_trace { next } else { both }
}

fn Writer.take_step(edit self, step: Step) {
  match step {
    :move_page(number, folder, name) => {
      to = "{folder.prefix}{name.name}.md"
      if @docs.exists(to) { return }
      @make_folders_for(to)
      @prepare_for(Burst { move_ends: [(number, @pages[number].path), (number, to)] })
      @rename(copy @pages[number].path, to)
      @pages[number].path = to
    }
    :move_folder(from, to) => {
      (source, target) = (from.prefix.trim_suffix("/"), to.prefix.trim_suffix("/"))
      if to.prefix.starts_with(from.prefix) or to is :top { return }
      if not @docs.exists(source) or @docs.exists(target) { return }
      var move = Burst { folders: [from.prefix, to.prefix] }
      for number, page in @pages {
        if page.path.starts_with(from.prefix) {
          move.move_ends.append([(number, source), (number, target)])
        }
      }

      @make_folders_for(target)
      @prepare_for(move)
      @rename(source, target)
      for edit page in @pages {
        if page.path.strip_prefix(from.prefix) is some(rest) { page.path = "{to.prefix}{rest}" }
      }
    }
    :save(number, saving, change) => {
      @prepare_for(Burst { saved: [number] })
      edit page = @pages[number]
      var paths = paths_in(read_page(page.path))
      if change is :add_text {
        page.lines.insert(1, :text("line {page.lines.size}"))
        paths.insert(1, "")
      }

      (path, text) = (copy page.path, page.text(paths))
      @save(path, text, saving)
      @burst.saved.push(number)  // A slow save ends in a later burst.
    }
  }
}

fn Writer.save(edit self, path: Str, text: Str, saving: Saving) {
  match saving {
    :in_place => @write(path, text)
    :by_rename => {
      @write("unsaved", text)
      @rename("unsaved", path)
    }
    :with_backup(backup) => {
      @make_folders_for(backup.name.path_for(path))
      @rename(path, backup.name.path_for(path))
      if backup.is_slow { @pause(900ms) }
      @save(path, text, if backup.uses_temporary_file { :by_rename } else { :in_place })
      if not backup.is_kept { @docs.remove(backup.name.path_for(path), durable: false) }
    }
  }
}

fn Writer.check_links(self) {
  for page in @pages {
    text = read_page(page.path)
    paths = paths_in(text)
    expect paths.size == page.lines.size and text == page.text(paths)
    for index, line in page.lines {
      if line is :link(target) {
        expect follow_link(page.path, paths[index]) == @pages[target].path
      }
    }
  }
}

fn play(scripts: [(Script, Pause)]) {
  var writer = Writer.start()
  process = start_command("docs")
  scenarios.wait(1s)
  for (script, pause) in scripts {
    for step in script { writer.take_step(step) }
    if pause is not :no_pause { writer.pause(pause.time()) }
  }

  scenarios.wait(5s)
  writer.check_links()

  // A backup that's named like a page is a new page, whose links may have been stale when it was
  // made.
  broken = process.stdout().lines().filter(line => line.starts_with("broken"))
  expect broken.all(line => line.contains("-old.md:")) and process.stderr() == ""
}

fn reorganize(scripts: [(Script, Pause)]) {
  scenarios.run(main.main, autostart: false, () => play(scripts) catch e { panic("{e}") })
}

test "every link reaches its page and section after any reorganization" (scripts: Scripts)
    with scenarios {
  reorganize(scripts)
}

// The rest are inputs that have failed, or are like them.
fn without_pauses(steps: List<Step>) { reorganize(steps.map(step => ([step], Pause.no_pause))) }

fn save(number: PageNumber) -> Step { :save(number, :by_rename, :add_text) }

fn save_with(number: PageNumber, name: BackupName) -> Step {
  backup = Backup { name, is_slow: false, uses_temporary_file: false, is_kept: true }
  :save(number, :with_backup(backup), :add_text)
}

test "a page that's saved and renamed at once is known when it moves to a new folder"
    with scenarios {
  reorganize([([save(1), :move_page(1, :top, :c)], :one_wait), ([:move_page(1, :y, :a)], :long)])
}

test "a folder's listing isn't undone by the renames that came before it" with scenarios {
  without_pauses([:move_page(0, :y, :d), :move_folder(:y, :xy), :move_page(0, :y, :d), save(0)])
}

test "a page that passes through a new folder is picked up again" with scenarios {
  without_pauses([:move_page(1, :xy, :a), :move_page(1, :top, :b), :move_page(1, :x, :c), save(1)])
}

test "a page that passes through another's old name doesn't take its links" with scenarios {
  without_pauses([
    :move_page(2, :x, :b),
    :move_page(0, :xy, :b),
    :move_page(0, :x, :a),
    :move_page(0, :xy, :c),
    save(2),
  ])
}

test "a saved page isn't taken for one that had its path earlier in the script" with scenarios {
  reorganize([
    ([:move_page(2, :y, :c), :move_page(0, :x, :a), :move_page(2, :top, :c)], :long),
    ([save(0), :move_page(1, :y, :a), :move_folder(:y, :xy), :move_folder(:x, :y)], :long),
  ])
}

test "links don't follow a backup out of a folder that was just renamed" with scenarios {
  without_pauses([:move_folder(:x, :y), save_with(2, each(BackupName.all))])
}

test "saves that reuse each other's inodes change no links" with scenarios {
  reorganize([
    ([:save(1, :in_place, :add_text), save(0)], :short),
    ([save(1), save(0), save_with(1, :other_page)], :short),
  ])
}
