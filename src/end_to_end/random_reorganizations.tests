// Reorganizes a handbook at random, and then follows its links and reads the log as a person would.
// Each link's section says which page it's in and which it's for, so this needs none of the
// program's code.
import io
import server/scenarios { HostProcess, read_file, start_command, write_file }
import ../main

table Folder | prefix: Str {
  top        | ""
  x          | "x/"
  y          | "y/"
  xy         | "x/y/"
}

type Name = a | b | c | d
type PageNumber = Int where 0 <= it < 4
type Removable = Int where 2 <= it < 4  // Otherwise a long run would soon have no pages left.

type Step =
  | move_page(PageNumber, Folder, Name)
  | move_folder(Folder, Folder)
  | trade_places(PageNumber, PageNumber, Stopover)
  | save(PageNumber, Saving, Edit)
  | remove(Removable, Removal)

// Where the first of two pages waits while the second takes its name.
type Stopover = backup_name | hidden_name | temporary_name | page_name

type Removal = delete | move_outside | hide
type Saving = in_place | by_rename | with_backup(Backup)
type Edit = unchanged | add_text | reword_links

// A slow editor takes most of the watcher's wait to bring the name back.
data Backup { name: BackupName, is_slow: Bool, uses_temporary_file: Bool, is_kept: Bool }
type BackupName = tilde | hidden | numbered | other_file | other_page | in_new_folder

// `one_wait` ends during the scan, `in_repairs` that many milliseconds after the scan is over, and
// `long` once the watcher has finished.
type Pause = no_pause | short | one_wait | in_repairs(Milliseconds) | long
type Milliseconds = Int where 0 <= it < 40

// The steps of a script follow each other without a pause.
type Script = List<Step> where 1 <= it.size <= 4
type Scripts = List<(Script, Pause)> where it.size <= 12

// What the writer has written, apart from the paths of the links.
type Line = text(Text) | link(target: Int)
data Page { number: Int, path: Text, lines: List<Line>, wording: Int = 0, is_removed: Bool = false }
data Writer { docs: io.Folder, pages: List<Page>, burst: Burst = Burst {} }

// What the log has said about a link.
data Account {
  path: Text,                       // its path after the repairs so far
  listed_as: (Text, Text)? = none,  // its page and path when it was last listed as broken
  // The rest are about the time since the log was last read.
  was_broken: Bool = false,
  was_listed: Bool = false,
  positions: Set<Text> = Set(),  // each PAGE:LINE that it has had
}

data Reader {
  process: HostProcess,
  lines_read: Size = 0,
  accounts: Map<Text, Account>,  // by section
  has_anything_moved: Bool = false,
}

// What has happened since the watcher last caught up: the folders that were made or renamed, both
// ends of each page's moves, and the pages that were saved.
data Burst { folders: List<Text> = [], move_ends: List<(Int, Text)> = [], saved: List<Int> = [] }

// The watcher catches up in this time, even if it was in the middle of a scan.
const turn = 100ms

fn Pause.time(self) -> Duration {
  match self {
    :no_pause => 0s
    :short => 5ms
    :one_wait => 1003ms
    :in_repairs(ms) => Duration.from_ms(1050 + ms)
    :long => 2s
  }
}

fn BackupName.path_for(self, page: Str) -> Text {
  match self {
    :tilde => "{page}~"
    :hidden => ".backup"
    :numbered => "{page}.1"
    :other_file => "backup.txt"
    :other_page => "{page.trim_suffix(".md")}-old.md"
    :in_new_folder => "backups/page.txt"
  }
}

// All but the last are names that saves use too.
fn Stopover.path_for(self, page: Str) -> Text {
  match self {
    :backup_name => BackupName.tilde.path_for(page)
    :hidden_name => BackupName.hidden.path_for(page)
    :temporary_name => "unsaved"
    :page_name => "spare.md"
  }
}

fn Page.section(self, target: Int) -> Text { "from{@number}to{target}" }

fn Page.text(self, paths: [Text]) -> Text {
  var text = ""
  for index, line in @lines {
    text.add(match line {
      :text(words) => "{words}\n"
      :link(target) => "[page {target}, wording {@wording}]({paths[index]}#{@section(target)})\n"
    })
  }

  text
}

// Returns the path in each line's link, or "" if it has none.
fn paths_in(text: Str) -> List<Text> {
  text.lines().map(line => copy (line.cut('(').1 else "").cut('#').0)
}

fn read_page(path: Str) -> Text { read_file("docs/{path}") else panic("{path} is missing") }

fn follow_link(page: Str, link: Str) -> Text {
  var names = page.split('/').map(name => copy name)
  _ = names.pop()
  for name in link.split('/') {
    if name == ".." { expect names.pop() is not none } else { names.push(name) }
  }

  "{names.join("/").trim_suffix(".md")}.md"
}

// The links to the pages that are `shortened` leave the .md off.
fn Writer.start(shortened: Set<PageNumber>) -> Writer {
  var pages = List<Page>()
  from_top: List<Text> = ["", "a.md", "b.md", "x/a.md", "x/d.md"]
  from_x: List<Text> = ["", "../a.md", "../b.md", "a.md", "d.md"]
  for number, path in from_top[1..] {
    page = Page {
      number,
      path,
      lines: [:text("page {number}"), :link(0), :link(1), :link(2), :link(3)],
    }

    var paths = copy (if number < 2 { from_top } else { from_x })
    for target in shortened { paths[target + 1] = paths[target + 1].trim_suffix(".md") }
    text = page.text(paths)
    write_file("docs/{path}", text)
    pages.push(page)
  }

  Writer { docs: io.Folder.open_to_edit("docs"), pages }
}

// Nothing is synced, since that would give the watcher a turn.
fn Writer.rename(self, from: Str, to: Str) { @docs.rename(from, to, durable: false) }

// `write_file` won't do, since its change is reported after those that follow it.
fn Writer.write(self, path: Str, text: Str) {
  file = @docs.open_to_write(path, durable: false)
  file.resize(0)
  file.write_at(0, text)
  file.close()
}

fn Writer.make_folders_for(edit self, path: Str) {
  (folder, some(_)) = path.cut_last('/') else return
  if @docs.exists(folder) { return }
  @make_folders_for(folder)
  @prepare_for(Burst { folders: ["{folder}/"] })
  @docs.make_folders(folder, durable: false)
}

fn Writer.pause(edit self, time: Duration) {
  scenarios.wait(time)
  if time >= turn { @burst = Burst {} }
}

// Moves within those folders aren't reported, so such a page has to be known by its file. If it was
// saved too, nothing tells it from a new page (see NOTES.md). Only then does a script have to
// pause.
fn Writer.prepare_for(edit self, next: Burst) {
  both = Burst {
    folders: @burst.folders + next.folders,
    move_ends: @burst.move_ends + next.move_ends,
    saved: @burst.saved + next.saved,
  }

  leaves_no_trace = both.move_ends.any(((number, path)) => {
    both.saved.has(number) and both.folders.any(folder => path.starts_with(folder))
  })

  if leaves_no_trace { @pause(turn) }
  @burst = if leaves_no_trace { next } else { both }
}

fn Writer.take_step(edit self, step: Step) {
  match step {
    :move_page(number, _, _) | :save(number, _, _) if @pages[number].is_removed => {}
    :remove(number, _) if @pages[number].is_removed => {}
    :remove(number, removal) => {
      path = copy @pages[number].path
      @prepare_for(Burst { move_ends: [(number, path)] })
      match removal {
        :delete => @docs.remove(path, durable: false)
        :move_outside => io.Folder.open_to_edit(".").rename("docs/{path}", "gone", durable: false)
        :hide => @rename(path, ".gone")
      }

      @pages[number].is_removed = true
    }
    :move_page(number, folder, name) => {
      to = "{folder.prefix}{name.name}.md"
      if @docs.exists(to) { return }
      @make_folders_for(to)
      @prepare_for(Burst { move_ends: [(number, @pages[number].path), (number, to)] })
      @rename(copy @pages[number].path, to)
      @pages[number].path = to
    }
    :trade_places(first, second, stopover) => {
      if first == second or @pages[first].is_removed or @pages[second].is_removed { return }
      (a, b) = (copy @pages[first].path, copy @pages[second].path)
      @prepare_for(Burst { move_ends: [(first, a), (first, b), (second, a), (second, b)] })
      @rename(a, stopover.path_for(a))
      @rename(b, a)
      @rename(stopover.path_for(a), b)
      @pages[first].path = b
      @pages[second].path = a
    }
    :move_folder(from, to) => {
      (source, target) = (from.prefix.trim_suffix("/"), to.prefix.trim_suffix("/"))
      if to.prefix.starts_with(from.prefix) or to is :top { return }
      if not @docs.exists(source) or @docs.exists(target) { return }
      var move = Burst { folders: [from.prefix, to.prefix] }
      for number, page in @pages {
        if page.path.starts_with(from.prefix) {
          move.move_ends.append([(number, source), (number, target)])
        }
      }

      @make_folders_for(target)
      @prepare_for(move)
      @rename(source, target)
      for edit page in @pages {
        if page.path.strip_prefix(from.prefix) is some(rest) { page.path = "{to.prefix}{rest}" }
      }
    }
    :save(number, saving, change) => {
      // A second save moves the first one's file, and an ordinary backup may then be taken for it.
      if saving is :with_backup(Backup { name: :other_file | :other_page | :in_new_folder, .. })
          and @burst.saved.has(number) {
        @prepare_for(Burst { move_ends: [(number, @pages[number].path)] })
      }

      @prepare_for(Burst { saved: [number] })
      edit page = @pages[number]
      var paths = paths_in(read_page(page.path))
      if change is :reword_links { page.wording += 1 }
      if change is :add_text {
        page.lines.insert(1, :text("line {page.lines.size}"))
        paths.insert(1, "")
      }

      (path, text) = (copy page.path, page.text(paths))
      @save(path, text, saving)
      @burst.saved.push(number)  // A slow save ends in a later burst.
    }
  }
}

fn Writer.save(edit self, path: Str, text: Str, saving: Saving) {
  match saving {
    :in_place => @write(path, text)
    :by_rename => {
      @write("unsaved", text)
      @rename("unsaved", path)
    }
    :with_backup(backup) => {
      @make_folders_for(backup.name.path_for(path))
      @rename(path, backup.name.path_for(path))
      if backup.is_slow { @pause(900ms) }
      @save(path, text, if backup.uses_temporary_file { :by_rename } else { :in_place })
      if not backup.is_kept { @docs.remove(backup.name.path_for(path), durable: false) }
    }
  }
}

// One link of a page that's still in the tree, as it's written now.
data Link { section: Text, page: Text, line: Int, path: Text, target: Page }

// It also checks that nothing but the paths of the links has changed.
fn Writer.links(self) -> List<Link> {
  var links = List<Link>()
  for page in @pages {
    if page.is_removed { continue }
    text = read_page(page.path)
    paths = paths_in(text)
    expect paths.size == page.lines.size and text == page.text(paths)
    for index, line in page.lines {
      :link(target) = line else continue
      links.push(Link {
        section: page.section(target),
        page: page.path,
        line: index + 1,
        path: paths[index],
        target: @pages[target],
      })
    }
  }

  links
}

fn Reader.note_positions(edit self, links: [Link]) {
  for link in links {
    @accounts[link.section].positions.add("{link.page}:{link.line}")
  }
}

// Takes in a line such as "repaired a.md:2: b.md#s -> c.md#s" or "broken a.md:2: b.md#s".
fn Reader.read_line(edit self, line: Str) {
  words = line.words().list()
  if words[0] is "watching" | "moved" { return }
  position = words[1].trim_suffix(":")
  page = position.cut(':').0
  if page.ends_with("-old.md") { return }  // This backup is a new page, with another's sections.

  (path, some(section)) = words[2].cut('#') else panic("{line} has no section")
  edit account = @accounts[section]
  expect account.positions.has(position) and path == account.path
  if words[0] == "broken" {
    account.listed_as = (page, path)
    account.was_listed = true
  } else {
    account.path = words[4].cut('#').0
    expect line == "repaired {position}: {path}#{section} -> {account.path}#{section}"
    expect account.path != path and account.path.ends_with(".md") == path.ends_with(".md")
  }
}

// Call this when the watcher has finished.
fn Reader.check(edit self, links: [Link]) {
  lines = @process.stdout().lines().map(line => copy line)
  for line in lines[@lines_read..] { @read_line(line) }
  expect @process.stderr() == ""

  for link in links {
    account = copy @accounts[link.section]
    reaches = follow_link(link.page, link.path)
    is_broken = read_file("docs/{reaches}") is none
    if not link.target.is_removed { expect reaches == link.target.path }
    expect link.path == account.path  // So the log has every change, and no other.

    expect link.target.is_removed == (account.listed_as is not none)
    if is_broken { expect account.listed_as == (link.page, link.path) }
    if is_broken and not account.was_broken { expect account.was_listed }
    if not @has_anything_moved { expect not account.was_listed }
    @accounts[link.section] = Account {
      path: link.path,
      listed_as: account.listed_as,
      was_broken: is_broken,
    }
  }

  @lines_read = lines.size
  @has_anything_moved = false
  @note_positions(links)
}

fn play(scripts: [(Script, Pause)], shortened: Set<PageNumber>) {
  var writer = Writer.start(shortened)
  accounts = Map.of(writer.links(), link => (link.section, Account { path: link.path }))
  var reader = Reader { process: start_command(each("docs", "docs --memory mem")), accounts }
  reader.note_positions(writer.links())
  scenarios.wait(1s)

  for (script, pause) in scripts {
    for step in script {
      writer.take_step(step)
      reader.note_positions(writer.links())
      if step is not :save(_, _, _) { reader.has_anything_moved = true }
    }

    if pause is not :no_pause { writer.pause(pause.time()) }
    if pause is :long { reader.check(writer.links()) }
  }

  scenarios.wait(5s)
  reader.check(writer.links())
}

fn reorganize(scripts: [(Script, Pause)], shortened: Set<PageNumber> = Set()) {
  scenarios.run(main.main, autostart: false, () => play(scripts, shortened) catch e {
    panic("{e}")
  })
}

test "after any reorganization, each link reaches its page or is listed, and the log is true" (
  scripts: Scripts,
) with scenarios {
  reorganize(scripts)
}

test "after any reorganization, each short link reaches its page or is listed, and keeps its form" (
  scripts: Scripts,
  shortened: Set<PageNumber>,
) with scenarios {
  reorganize(scripts, shortened)
}

// The rest are inputs that have failed, or are like them.
fn without_pauses(steps: List<Step>) { reorganize(steps.map(step => ([step], Pause.no_pause))) }

fn save(number: PageNumber) -> Step { :save(number, :by_rename, :add_text) }

fn save_with(number: PageNumber, name: BackupName) -> Step {
  backup = Backup { name, is_slow: false, uses_temporary_file: false, is_kept: true }
  :save(number, :with_backup(backup), :add_text)
}

test "a page that's saved and renamed at once is known when it moves to a new folder"
    with scenarios {
  reorganize([([save(1), :move_page(1, :top, :c)], :one_wait), ([:move_page(1, :y, :a)], :long)])
}

test "a folder's listing isn't undone by the renames that came before it" with scenarios {
  without_pauses([:move_page(0, :y, :d), :move_folder(:y, :xy), :move_page(0, :y, :d), save(0)])
}

test "a page that passes through a new folder is picked up again" with scenarios {
  without_pauses([:move_page(1, :xy, :a), :move_page(1, :top, :b), :move_page(1, :x, :c), save(1)])
}

test "a page that passes through another's old name doesn't take its links" with scenarios {
  without_pauses([
    :move_page(2, :x, :b),
    :move_page(0, :xy, :b),
    :move_page(0, :x, :a),
    :move_page(0, :xy, :c),
    save(2),
  ])
}

test "a saved page isn't taken for one that had its path earlier in the script" with scenarios {
  reorganize([
    ([:move_page(2, :y, :c), :move_page(0, :x, :a), :move_page(2, :top, :c)], :long),
    ([save(0), :move_page(1, :y, :a), :move_folder(:y, :xy), :move_folder(:x, :y)], :long),
  ])
}

test "links don't follow a backup out of a folder that was just renamed" with scenarios {
  without_pauses([:move_folder(:x, :y), save_with(2, each(BackupName.all))])
}

test "saves that reuse each other's inodes change no links" with scenarios {
  reorganize([
    ([:save(1, :in_place, :add_text), save(0)], :short),
    ([save(1), save(0), save_with(1, :other_page)], :short),
  ])
}

test "links don't follow the backup of a page that's saved and then removed" with scenarios {
  without_pauses([save_with(2, each(BackupName.all)), :remove(2, each(Removal.all))])
}

test "links don't follow a removed page's inode to a new folder" with scenarios {
  reorganize([
    ([save(2)], :short),
    ([:remove(2, each(Removal.all)), :remove(3, :hide), :move_page(0, :xy, :c)], :long),
  ])
}

test "a link whose target is displaced is listed on the line where it is now" with scenarios {
  without_pauses([:remove(2, :delete), save(0), :move_page(0, :x, :a)])
}

test "a broken link is listed again if its page takes the name of another that had it"
    with scenarios {
  reorganize([
    ([:remove(2, :delete)], :long),
    ([:move_page(1, :top, :c), :move_page(0, :top, :b)], :long),
  ])
}

test "a link is listed if its target is displaced during the repairs of other moves"
    with scenarios {
  reorganize([
    ([:remove(2, :delete), :move_page(0, :top, :c)], :in_repairs(each(0..40))),
    ([:move_page(1, :x, :a)], :long),
  ])
}

test "pages trade places through any name, even in a folder that was just made" with scenarios {
  without_pauses([
    :move_page(0, :y, :b),
    :trade_places(each(0, 1), each(0, 1), each(Stopover.all)),
    save(each(0, 1)),
  ])
}

test "a saved page's file isn't forgotten when its trail runs into another's" with scenarios {
  reorganize([
    ([save(1), :remove(2, :hide)], :in_repairs(0)),
    (
      [:move_page(0, :xy, :c), :trade_places(0, 1, :temporary_name), :move_page(0, :top, :c)],
      :long,
    ),
  ])
}

test "a removed page isn't brought back by a temporary name that it had" with scenarios {
  without_pauses([:trade_places(2, 0, :temporary_name), :remove(2, each(Removal.all)), save(0)])
}

test "a saved page isn't taken for another that passes through its name and is removed"
    with scenarios {
  reorganize([
    ([:save(0, :in_place, :add_text), :remove(2, :delete)], :one_wait),
    ([:move_page(3, :y, :d), :trade_places(3, 0, each(Stopover.all)), :remove(3, :delete)], :long),
  ])
}

test "pages that trade places aren't lost if a new folder's listing is ahead of the reports"
    with scenarios {
  reorganize([
    ([:remove(2, :move_outside)], :one_wait),
    ([:move_page(1, :xy, :a), :move_page(1, :y, :c)], :short),
    ([:trade_places(3, 0, each(Stopover.all)), :move_page(0, :y, :d)], :long),
  ])
}

test "a page whose trail has a gap isn't taken for a new file later in the script" with scenarios {
  without_pauses([
    :move_page(2, :y, :a),
    :trade_places(0, 2, :hidden_name),
    :trade_places(2, 0, :temporary_name),
    :trade_places(1, 0, :hidden_name),
    :trade_places(2, 0, :page_name),
    :remove(2, :move_outside),
  ])
}

test "a page that's set aside isn't taken for an unknown file that passes through its name"
    with scenarios {
  reorganize([
    ([:move_page(0, :y, :c)], :short),
    ([:remove(2, :move_outside)], :one_wait),
    ([:move_page(1, :xy, :a), :move_page(1, :y, :d), :trade_places(0, 1, :backup_name)], :no_pause),
    ([:move_page(1, :top, :d), :save(0, :in_place, :add_text)], :long),
  ])
}

test "a page isn't given the new file of another that takes its name and is saved" with scenarios {
  reorganize([
    ([:move_page(0, :xy, :a)], :one_wait),
    ([:move_page(0, :y, :b), :move_page(0, :top, :a)], :short),
    ([:move_page(0, :y, :b), :move_page(1, :top, :a), save(1)], :long),
  ])
}

test "a page that passes through a name isn't taken for the new file that ends up there"
    with scenarios {
  without_pauses([
    :move_page(0, :y, :d),
    :trade_places(0, 2, :hidden_name),
    :trade_places(1, 0, :page_name),
    save_with(1, :in_new_folder),
    :trade_places(0, 1, :backup_name),
  ])
}

test "a saved page that trades places is still known when it moves to a new folder" with scenarios {
  backup = Backup { name: :hidden, is_slow: false, uses_temporary_file: false, is_kept: false }
  reorganize([
    ([:remove(3, :delete)], :one_wait),
    ([:move_page(0, :x, :d), :save(1, :with_backup(backup), :add_text)], :short),
    ([:trade_places(1, 0, :backup_name)], :short),
    ([:save(0, :in_place, :unchanged)], :one_wait),
    ([:move_page(1, :xy, :c)], :long),
  ])
}

test "two saved pages that trade places aren't left with each other's files" with scenarios {
  backup = Backup { name: :tilde, is_slow: false, uses_temporary_file: false, is_kept: false }
  reorganize([
    ([:remove(3, :hide)], :one_wait),
    ([:save(2, :with_backup(backup), :unchanged)], :short),
    ([:trade_places(2, 0, :temporary_name), :save(0, :in_place, :reword_links)], :short),
    ([:move_page(0, :xy, :d), :move_folder(:xy, :y)], :long),
  ])
}

test "a saved page isn't displaced because its new file has an inode that another gave up"
    with scenarios {
  backup = Backup { name: :other_file, is_slow: false, uses_temporary_file: false, is_kept: false }
  reorganize([
    (
      [:move_page(1, :xy, :b), :trade_places(2, 0, :hidden_name), :save(0, :in_place, :add_text)],
      :short,
    ),
    ([:remove(2, :hide)], :short),
    ([save(1), :move_folder(:x, :y)], :short),
    ([:move_folder(:y, :x), save(1), :save(0, :with_backup(backup), :add_text)], :long),
  ])
}

test "a removed page whose trail is only guessed doesn't take a saved page's file" with scenarios {
  reorganize([
    ([:move_page(0, :y, :a), :trade_places(2, 0, :page_name)], :short),
    ([:trade_places(2, 1, :page_name)], :one_wait),
    (
      [
        :remove(2, :move_outside),
        :save(0, :in_place, :add_text),
        :trade_places(1, 0, :backup_name),
      ],
      :one_wait,
    ),
    ([:move_folder(:y, :xy), :trade_places(0, 1, :page_name)], :long),
  ])
}

test "a page that's saved unchanged, with a backup just like it, is repaired after one wait"
    with scenarios {
  backup = Backup { name: :other_page, is_slow: false, uses_temporary_file: false, is_kept: true }
  reorganize([([:save(0, :with_backup(backup), :unchanged), :move_page(0, :xy, :d)], :long)])
}

test "links don't follow a backup with the bytes of a page that's saved twice and removed"
    with scenarios {
  backup = Backup { name: :other_file, is_slow: false, uses_temporary_file: false, is_kept: true }
  reorganize([
    ([:save(2, each(Saving.in_place, :by_rename), :unchanged)], :short),
    ([:save(2, :with_backup(backup), :unchanged)], :one_wait),
    ([:remove(2, :hide)], :short),
  ])
}

test "links don't follow a backup in a new folder, if its page is saved twice and removed"
    with scenarios {
  without_pauses([
    :save(2, :in_place, :unchanged),
    save_with(2, :in_new_folder),
    :remove(2, :delete),
  ])
}

test "a page that's hidden unseen isn't brought back by a temporary name that it had"
    with scenarios {
  reorganize([
    ([:move_page(0, :y, :d), :trade_places(2, 0, :temporary_name), :remove(2, :hide)], :short),
    ([save(0)], :one_wait),
  ])
}

test "a page isn't known by the bytes of another that took its name as repairs began"
    with scenarios {
  reorganize([
    ([:move_page(1, :y, :a)], :in_repairs(each(0..40))),
    ([:remove(2, :move_outside), :move_page(1, :x, :a)], :one_wait),
    ([save_with(1, :other_page)], :long),
  ])
}

test "a page isn't given the links of another that has its name just while it's read"
    with scenarios {
  reorganize([
    ([:trade_places(2, 1, :page_name)], :short),
    ([:trade_places(2, 0, :page_name)], :long),
    ([:move_page(3, :xy, :b), :move_page(1, :xy, :a)], :short),
    (
      [
        :trade_places(0, 1, :page_name),
        :trade_places(2, 0, :hidden_name),
        :save(0, :in_place, :reword_links),
      ],
      :one_wait,
    ),
    ([:trade_places(1, 2, :page_name)], :short),
    ([:trade_places(2, 1, :backup_name)], :short),
  ])
}

test "a page isn't given another's links, whenever in the repairs the two trade names and trade back"
    with scenarios {
  trade = Step.trade_places(each(0, 1), 2, :page_name)
  reorganize([
    ([:move_page(3, :top, :c), :trade_places(0, 1, :page_name)], :in_repairs(each(0..40))),
    ([trade], :short),
    ([trade], :long),
  ])
}

test "two saved pages that trade places in a folder that was just renamed are told apart"
    with scenarios {
  reorganize([
    ([:save(1, :in_place, :add_text)], :short),
    ([save(0), :move_page(1, :y, :b)], :short),
    (
      [:move_folder(:y, :xy), :trade_places(1, 0, :hidden_name), :move_page(1, :top, :d)],
      :no_pause,
    ),
  ])
}

test "a page that's saved on both sides of its folder's move needs a pause, and is then listed"
    with scenarios {
  reorganize([
    ([:save(2, :by_rename, :unchanged), :move_folder(:x, :y), save_with(2, :other_file)], :short),
    ([:remove(2, :move_outside)], :long),
  ])
}
