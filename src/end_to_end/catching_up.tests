// These tests run the real main with a memory, on a simulated machine. Its disk has no birth times,
// so test/memory.py has the cases in which a file is both moved and edited.
import codec
import file_details
import io
import sim
import server/scenarios { CommandResult, run_command, start_command, write_file }
import ./book { cut_run_short, give, log, page, run, watch_with_memory, with_book, with_files }

const handbook: List<(Str, Str)> = [
  ("index.md", "[Setup](setup.md#linux) [Guide](guide/)"),
  ("setup.md", "[Home](index.md) ![s](img/s.png)"),
  ("guide/rules.md", "[Setup](../setup.md)"),
  ("img/s.png", "png"),
]

const setup_moved = """
  moved setup.md -> guide/setup.md
  repaired guide/rules.md:1: ../setup.md -> setup.md
  repaired guide/setup.md:1: index.md -> ../index.md
  repaired guide/setup.md:1: img/s.png -> ../img/s.png
  repaired index.md:1: setup.md#linux -> guide/setup.md#linux

  """

const copying_guide = "cp guide/rules.md all/guide/rules.md; rm guide"
const guide_moved = """
  moved guide -> all/guide
  repaired all/guide/rules.md:1: ../setup.md -> ../../setup.md
  repaired index.md:1: guide/ -> all/guide/

  """

const album: List<(Str, Str)> = [
  ("index.md", "![one](1.png) ![two](2.png)"),
  ("1.png", "1"),
  ("2.png", "2"),
]

const renaming = "mv 2.png 3.png; mv 1.png 2.png"
const copying = "cp 2.png 3.png; rm 2.png; cp 1.png 2.png; rm 1.png"
const renumbered = "![one](2.png) ![two](3.png)"

test "a move that wasn't seen is repaired and logged, once, if there's a memory" with scenarios {
  with_book(handbook, () => {
    give(each("mv setup.md guide/setup.md", "cp setup.md guide/setup.md; rm setup.md"))
    plain = run_command("book --once")
    expect plain.exit_code == 3 and plain.stdout.count("broken") == 4
    expect run() == CommandResult { stdout: "{setup_moved}checked 3 pages\n" }
    expect run() == CommandResult { stdout: "checked 3 pages\n" }
  })
}

test "a folder that was copied and removed has moved" with scenarios {
  with_book(handbook, () => {
    give(copying_guide)
    expect run() == CommandResult { stdout: "{guide_moved}checked 3 pages\n" }
  })
}

test "links follow renumbered pictures, unless the writer has repaired them" with scenarios {
  with_book(album, () => {
    give(each(renaming, copying))
    is_repaired = each(false, true)
    if is_repaired { write_file("book/index.md", renumbered) }
    result = run()
    expect result.exit_code == 0
      and result.stdout.count("repaired") == if is_repaired { 0 } else { 2 }
    expect run() == CommandResult { stdout: "checked 1 page\n" } and page("index.md") == renumbered
  })
}

test "a page that can't be repaired yet is repaired by a later run" with scenarios {
  with_book(album, () => {
    give("chmod -w index.md; {renaming}")
    for _ in 0..2 {
      result = run()
      expect result.exit_code == 3 and result.stderr.contains("can't repair index.md yet")
    }

    give("chmod +w index.md")
    expect run().exit_code == 0 and page("index.md") == renumbered
  })
}

test "a save that wasn't seen changes no links" with scenarios {
  with_book(handbook, () => {
    give("mv setup.md setup-old.md; {each("echo new >", "cp setup-old.md")} setup.md")
    expect run() == CommandResult { stdout: "checked 4 pages\n" }
  })
}

test "pictures that are alike are only paired by their names" with scenarios {
  text = "![a](a.png) ![b](b.png)"
  with_book([("index.md", text), ("a.png", "png"), ("b.png", "png")], () => {
    if each(true, false) {
      give("cp a.png img/a.png; cp b.png img/b.png; rm a.png; rm b.png")
      expect run().exit_code == 0 and page("index.md") == "![a](img/a.png) ![b](img/b.png)"
    } else {
      give("cp a.png x.png; rm a.png; rm b.png")
      stdout = "broken index.md:1: a.png\nbroken index.md:1: b.png\nchecked 1 page\n"
      expect run() == CommandResult { exit_code: 3, stdout } and page("index.md") == text
    }
  })
}

test "an unlinked file's move isn't logged, but a link whose target it displaced is"
    with scenarios {
  with_book(album + [("0.png", "0")], () => {
    process = watch_with_memory()
    give("rm 1.png; mv 0.png 1.png")
    expect log(process) == "broken index.md:1: 1.png (another file has taken its place)\n"
  })
}

test "an unlinked file that takes a name unseen is a new version, even of a page" with scenarios {
  with_book(album + [("0.png", "0"), ("draft.txt", album[0].1)], () => {
    give("rm 1.png; mv 0.png 1.png; mv draft.txt index.md; mv 2.png 3.png")
    stdout = "moved 2.png -> 3.png\nrepaired index.md:1: 2.png -> 3.png\nchecked 1 page\n"
    expect run() == CommandResult { stdout }
  })
}

test "a link that was added to the new version's old name still follows it" with scenarios {
  with_book(album + [("0.png", "0")], () => {
    write_file("book/index.md", "![one](0.png) ![two](2.png)")
    give("mv 0.png 1.png")
    expect run().exit_code == 0 and page("index.md") == album[0].1
  })
}

test "a linked file or a page isn't a new version of the one that it displaced" with scenarios {
  files = album + [("faq.md", "[Home](index.md)"), ("new.md", "New")]
  with_book(files, () => {
    (command, link) =
      each(("mv 2.png 1.png", "index.md:1: 1.png"), ("mv new.md index.md", "faq.md:1: index.md"))
    give(command)
    result = run()
    expect result.exit_code == 3
      and result.stdout.contains("broken {link} (another file has taken its place)")
  })
}

test "a memory still serves after the folder is moved or copied" with scenarios {
  with_book(handbook, () => {
    if each(true, false) {
      give("mv ../book ../other")
    } else {
      for (path, _) in handbook { give("cp {path} ../other/{path}") }
    }

    give("mv ../other/setup.md ../other/guide/setup.md")
    expect run_command("other --memory mem --once")
      == CommandResult { stdout: "{setup_moved}checked 3 pages\n" }
  })
}

test "nothing changes if the memory is damaged, isn't one or can't be written" with scenarios {
  with_book(handbook, () => {
    whole = scenarios.read_file_bytes("mem") else panic("there's no memory")
    match each(0..3) {
      0 => write_file("mem", whole[..whole.size / 2])
      1 => write_file("mem", each("my notes", ""))
      else => give("chmod -w ../mem")
    }

    before = scenarios.read_file_bytes("mem")
    give("mv setup.md guide/setup.md")
    result = run()
    expect result.exit_code == 1
      and result.stdout == ""
      and result.stderr.words().any(word => word.trim_chars(ascii_set("\":")) == "mem")
    give("mv guide/setup.md setup.md")
    expect scenarios.read_file_bytes("mem") == before
    expect handbook.all(((path, text)) => page(path) == text)
  })
}

test "a memory may only lie in the folder under a hidden name or folder" with scenarios {
  with_book(handbook + [(".state/keep", "")], () => {
    file_details.make_symlink("book", "link") catch e { panic("{e}") }
    top = each("book", "link")
    seen = each("mem", "mem~", "guide/mem", "./mem", ".state/../mem", "new/mem", "index.md", ".")
    expect run_command("book --once --memory {top}/{seen}").exit_code == 2
      and page("mem") == "missing"

    hidden = each(".mem", "guide/.mem", ".state/mem")
    expect run_command("book --once --memory {top}/{hidden}").exit_code == 0
    expect scenarios.read_file_bytes("book/{hidden}") is not none
  })
}

// Once the pictures have traded names, each of two pages' repairs has the other's old bytes.
const twins: List<(Str, Str)> = [
  ("a.md", "![](1.png)"),
  ("b.md", "![](2.png)"),
  ("c.md", "[a](a.md)"),
  ("index.md", "[a](a.md) [b](b.md) [c](c.md)"),
  ("1.png", "1"),
  ("2.png", "2"),
]

fn move_twins() {
  give("mv 1.png 3.png; mv 2.png 1.png; mv 3.png 2.png; mv c.md d/c.md")
  io.sync_tree("book") catch e { panic("{e}") }
}

fn check_twins(c: Str) {
  expect run().exit_code == 0
  expect page("a.md") == "![](2.png)" and page("b.md") == "![](1.png)"
  expect page(c) == "[a](../a.md)" and page("index.md") == "[a](a.md) [b](b.md) [c]({c})"
  expect run().stdout == "checked 4 pages\n"
}

test "wherever a run is killed or loses power, the next makes just the repairs that are left"
    with scenarios {
  set_time_limit(120s)
  with_book(twins, () => {
    move_twins()
    operation = each(1..=400)
    was_cut = cut_run_short(operation, cuts_power: each(false, true))
    if operation == 400 { expect not was_cut }  // So no operation was left out.

    give("mv d/c.md e/c.md")  // It may be a new file with other bytes by now.
    check_twins("e/c.md")
  })
}

type Operation = Int where 1 <= it <= 300
type Kills = List<Operation> where it.size <= 6

test "after any number of kills, the next run makes just the repairs that are left" (kills: Kills)
    with scenarios {
  with_book(twins, () => {
    move_twins()
    for operation in kills { _ = cut_run_short(operation) }
    check_twins("d/c.md")
  })
}

test "a run that starts in the middle of a save changes no links" with scenarios {
  with_book(handbook, () => {
    give("mv setup.md setup-old.md")
    process = start_command("book --memory mem --once")
    scenarios.wait(Duration.from_ms(each(0, 50, 60, 100, 110, 500, 900)))
    give("echo new > setup.md")
    expect process.wait_for_exit(5s) == 0 and process.stdout() == "checked 4 pages\n"
  })
}

test "a watcher pairs a folder with its copy, and lists nothing first" with scenarios {
  with_book(handbook, () => {
    process = watch_with_memory(each("mem", "book/.mem"))
    give(copying_guide, gap: each(0s, 55ms, 300ms, 950ms))
    expect log(process) == guide_moved and process.stderr() == ""
  })
}

test "a watcher pairs a page that leaves with a copy that then appears" with scenarios {
  with_book(handbook, () => {
    process = watch_with_memory()
    give("mv setup.md ../setup.md; cp ../setup.md guide/setup.md", gap: each(0s, 300ms, 950ms))
    expect log(process) == setup_moved
  })
}

test "a copy that's older than the wait is a file of its own" with scenarios {
  with_book(handbook, () => {
    process = watch_with_memory()
    give(copying_guide, gap: 1500ms)
    expect log(process) == "broken all/guide/rules.md:1: ../setup.md\nbroken index.md:1: guide/\n"
  })
}

test "a watcher follows pictures that are renumbered by copying, with or without links"
    with scenarios {
  (before, after) = each((album[0].1, renumbered), ("![two](2.png)", "![two](3.png)"))
  with_book([("index.md", before)] + album[1..], () => {
    process = watch_with_memory()
    give(copying, gap: each(0s, 55ms, 300ms, 500ms, 900ms))
    expect not log(process).contains("broken") and page("index.md") == after
  })
}

test "a watcher knows a picture by its latest bytes" with scenarios {
  with_book(album, () => {
    process = watch_with_memory()
    give("echo 9 > 2.png; cp 2.png 3.png; rm 2.png", gap: 300ms)
    expect log(process) == "moved 2.png -> 3.png\nrepaired index.md:1: 2.png -> 3.png\n"
  })
}

test "a copy appears when it's finished, however long that takes" with scenarios {
  with_book(album, () => {
    process = watch_with_memory()
    {
      file = io.open_to_write("book/3.png")
      scenarios.wait(each(300ms, 5s))
      file.write_at(0, "2")
      file.close()
    } catch e {
      panic("{e}")
    }

    scenarios.wait(each(0s, 500ms))
    give("rm 2.png")
    expect log(process) == "moved 2.png -> 3.png\nrepaired index.md:1: 2.png -> 3.png\n"
  })
}

test "a save that copies its temporary file changes no links" with scenarios {
  with_book(handbook, () => {
    process = watch_with_memory()
    give("echo new > tmp; mv setup.md setup-old.md; cp tmp setup.md; rm tmp", gap: each(0s, 200ms))
    expect log(process) == ""
  })
}

test "whenever a watcher is stopped or killed, the next run finishes its work" with scenarios {
  with_book(album, () => {
    process = watch_with_memory()
    give(each(renaming, copying), gap: each(0s, 200ms))
    scenarios.wait(Duration.from_ms(50 * each(0..30)))
    if each(true, false) { scenarios.kill() } else { process.signal(:term) }
    _ = process.wait_for_exit(5s)
    expect run().exit_code == 0 and page("index.md") == renumbered
  })
}

const setup_left = "broken guide/rules.md:1: ../setup.md\nbroken index.md:1: setup.md#linux\n"

test "a page that has left is found when it appears in a later run" with scenarios {
  with_book(handbook, () => {
    give("mv setup.md ../setup.md")
    for _ in 0..each(1, 2) {
      expect run() == CommandResult { exit_code: 3, stdout: "{setup_left}checked 2 pages\n" }
    }

    give("{each("cp", "mv")} ../setup.md guide/setup.md")
    expect run() == CommandResult { stdout: "{setup_moved}checked 3 pages\n" }
  })
}

// What an earlier version remembered of the book below, once old.md had left it, in base64.
const earlier_memory = """
  cmVsaW5rJ3MgbWVtb3J5CoceA4JqLHt3fgOH4Zg900ovaGVyZS9ib29rAYIFB4OmBwFoQWeEfFPMg96drOHA9/zghHkGBQfN
  hIOmYhuPM4VrG4NFfDsKAQHgRmcvay5tZIR8U8yD3p2s4cG1tVggglTDKakoUPbVOd03b0gW7idkUX2l4CNVFK9DMWRIDXrg
  hHkGBQfNhIOmYhuPM4VrG4NFfDsLAAHgSGluZGV4Lm1khHxTzIPenazhwbW1WCBMwAjeJO2GukZrCEzSExRpV7eKC1hVwPzn
  /rEnede58uCEeQYFB82Eg6ZiG48zhWsbhEV8OwwAAeBIc2V0dXAubWSEfFPMg96drOHBtbVYIHATr0xC/kOAKp6LCv/E9SH8
  0SYWBWmWn7LsCeG3xCKx4IR5BgUHzYSDpmIbjzOFaxuBRXw7CAAB4KEFJHNrhbiVHaCxyaEK/AG3MyI59GEEjfGTKLqxyWfu
  EfABAAALgmqXI+ZhSGluZGV4Lm1kAEhpbmRleC5tZEhpbmRleC5tZEhpbmRleC5tZEtPbGQgW0hvbWVdKEBgYGBGb2xkLm1k
  YGJGb2xkLm1khHxTzIPenazhwbW1WCAg+o74JHwpHAfXhv2q/NNVVeJ2Dw0drkuE8nkEweXIo+CEeQYFB82Eg6ZiG48zhWsb
  gkV8OwkAAeCjBSRza4W4lR2gsclgYGBgRmcvay5tZKIK/AG3MyI59GEEjfGTKLqxyWfuEfABAQEEgmqXI+ZhRXNldHVwAEhz
  ZXR1cC5tZEhzZXR1cC5tZEVzZXR1cERbYV0oQAEAAA+Capcj5mFGb2xkLm1kAEZvbGQubWRGb2xkLm1kRm9sZC5tZEYpIFti
  XShAYGBgSGluZGV4Lm1kYGBgYEhzZXR1cC5tZK/1cqH3W+zG63eBR2/PZ9pmS81RTr6xuxlpx5QReAw6
  """

test "a page that has left is found with a memory that an earlier version wrote" with scenarios {
  files: List<(Str, Str)> = [
    ("setup.md", "Setup"),
    ("old.md", "Old [Home](index.md)"),
    ("g/k.md", "k"),
    ("index.md", "[a](setup) [b](old.md)"),
  ]
  with_files(files, () => {
    write_file("mem", codec.from_base64(earlier_memory) else panic("it isn't base64"))
    give("mv old.md ../old.md; mv ../old.md g/new.md; mv setup.md g/setup.md")
    expect run() == CommandResult {
      stdout: """
        moved old.md -> g/new.md
        moved setup.md -> g/setup.md
        repaired g/new.md:1: index.md -> ../index.md
        repaired index.md:1: setup -> g/setup
        repaired index.md:1: old.md -> g/new.md
        checked 4 pages

        """,
    }
  })
}

test "a watcher finds a page that has left when it appears, long after the wait" with scenarios {
  with_book(handbook, () => {
    process = watch_with_memory()
    give("mv setup.md ../setup.md; {each("cp", "mv")} ../setup.md guide/setup.md", gap: 1m)
    expect log(process) == setup_left + setup_moved
  })
}

test "a file isn't looked for once its name has been filled, or has had no link" with scenarios {
  with_book(album, () => {
    give("mv 2.png ../2.png")
    expect run().exit_code == 3
    is_filled = each(true, false)
    give(if is_filled { "echo new > 2.png" } else { "echo none > index.md" })
    expect run().exit_code == 0

    write_file("book/index.md", album[0].1)
    give("rm 2.png; mv ../2.png 3.png")
    expect run().stdout == "broken index.md:1: 2.png\nchecked 1 page\n"
  })
}

test "a page that comes back is repaired for what moved while it was away" with scenarios {
  with_book(handbook, () => {
    for command in ["mv setup.md ../setup.md", "mv img pictures"] {
      give(command)
      expect run().exit_code == 3
    }

    name = each("setup.md", "install.md")
    give("cp ../setup.md {name}")
    expect run().exit_code == 0 and page(name) == "[Home](index.md) ![s](pictures/s.png)"
  })
}

test "a linked folder that has left is looked for with all that it held" with scenarios {
  with_book(handbook, () => {
    give("mv guide ../guide")
    expect run().exit_code == 3
    give(each("mv ../guide all/guide", "cp ../guide/rules.md all/guide/rules.md"))
    expect run() == CommandResult { stdout: "{guide_moved}checked 3 pages\n" }
  })
}

test "if the memory can't be written later, it warns once, goes on, and tries again"
    with scenarios {
  with_book(handbook, () => {
    process = watch_with_memory()
    before = scenarios.read_file_bytes("mem")
    give("chmod -w ../mem; mv setup.md guide/setup.md")
    scenarios.wait(1m)
    expect log(process).lines().sorted() == setup_moved.lines().sorted()
    expect process.stderr().count("can't write the memory, and will try again: mem") == 1

    give("chmod +w ../mem")
    if each(true, false) { process.signal(:term) }
    scenarios.wait(11s)
    expect scenarios.read_file_bytes("mem") != before
  })
}

test "a memory that's behind leads to no repair being missed or made twice" with scenarios {
  set_time_limit(120s)
  chapters: List<(Str, Str)> = [
    ("1.md", "[two](2.md)"),
    ("2.md", "Two"),
    ("3.md", "Three"),
    ("index.md", "[one](1.md) [two](2.md) [three](3.md)"),
  ]
  with_book(chapters, () => {
    _ = watch_with_memory()
    (one, two) = each(("2.md", "3.md"), ("a.md", "b.md"))
    give("chmod -w ../mem; mv 3.md 4.md; mv 2.md {two}; mv 1.md {one}")
    operation = 2 * each(1..=200)
    (_, killed) =
      sim.pause_at_file_operation(operation, 1m, () => scenarios.wait(3s), _ => scenarios.kill())
    if operation == 400 { expect killed is none }  // So the whole of the work was tried.
    if killed is none { scenarios.kill() }

    give("chmod +w ../mem")
    expect run().exit_code == 0 and page(one) == "[two]({two})"
    expect page("index.md") == "[one]({one}) [two]({two}) [three](4.md)"
  })
}

test "a memory in the folder doesn't keep the watcher busy, even if its writes fail"
    with scenarios {
  with_book(album, () => {
    _ = watch_with_memory("book/.mem")
    give("echo 9 > 2.png")
    if each(true, false) {
      scenarios.main_host().edit_disk(disk => { disk.free_bytes = 0 })
    }

    scenarios.wait(2s)
    changes = scenarios.main_host().edit_disk(disk => disk.changes_tried)
    scenarios.wait(5s)
    expect scenarios.main_host().edit_disk(disk => disk.changes_tried) == changes
  })
}

test "a killed run's repair isn't mistaken if the pictures are renumbered again" with scenarios {
  with_book(album, () => {
    give(renaming)
    operation = each(1..=200)
    was_cut = cut_run_short(operation)
    if operation == 200 { expect not was_cut }  // So no operation was left out.

    give("mv 3.png 4.png; {renaming.cut(';').0}")
    added = each("", "[Top](index.md)\n")
    if not added.is_empty() { write_file("book/index.md", added + page("index.md")) }
    expect run().exit_code == 0 and page("index.md") == "{added}![one](3.png) ![two](4.png)"
  })
}

type Chapter = Int where 0 <= it < 3
type Place = Int where 0 <= it < 6

type Step =
  | rename(Chapter, Place)
  | copy_and_remove(Chapter, Place)
  | killed_run(Operation)
  | whole_run

type Steps = List<Step> where it.size <= 16

const places: List<Str> = ["a.md", "b.md", "c.md", "x/a.md", "x/b.md", "x/y/a.md"]

// Each chapter begins with its number, and has a link to each chapter in turn, all with one label.
fn with_chapters(scene: fn()) {
  texts = [0, 1, 2].map(chapter => "{chapter}\n[](a.md#s)\n[](b.md#s)\n[](c.md#s)")
  with_book([("a.md", texts[0]), ("b.md", texts[1]), ("c.md", texts[2])], scene)
}

fn check_links(chapter: Int, paths: [Text]) {
  lines = page(paths[chapter]).lines().map(line => copy line)
  expect lines.size == 4 and lines[0] == "{chapter}"
  for target, line in lines[1..] {
    var names = paths[chapter].split('/').list()
    _ = names.pop()
    link = line.strip_prefix("[](")?.strip_suffix("#s)") else panic("{line} isn't a link")
    for name in link.split('/') {
      if name == ".." { expect names.pop() is not none } else { names.push(name) }
    }

    expect names.join("/") == paths[target]
  }
}

test "after any unseen moves, with any runs and kills between them, each link reaches its page" (
  steps: Steps,
) with scenarios {
  with_chapters(() => {
    var paths: List<Text> = ["a.md", "b.md", "c.md"]
    for step in steps {
      match step {
        :rename(chapter, place) | :copy_and_remove(chapter, place) => {
          (from, to) = (copy paths[chapter], places[place])
          if paths.has(to) { continue }
          give(if step is :rename(_, _) { "mv {from} {to}" } else { "cp {from} {to}; rm {from}" })
          paths[chapter] = to
        }
        :killed_run(operation) => _ = cut_run_short(operation)
        :whole_run => expect run().exit_code == 0
      }
    }

    expect run().exit_code == 0
    for chapter in 0..3 { check_links(chapter, paths) }
  })
}

test "a repair that had to wait is finished if the writer has made only part of it" with scenarios {
  text = "![a](1.png) ![b](1.png) ![c](2.png)"
  with_book([("index.md", text)] + album[1..], () => {
    give("chmod -w index.md; {renaming}")
    expect run().exit_code == 3
    write_file("book/.new", text.replace("1.png", "2.png"))
    give("mv .new index.md")
    expect run().exit_code == 0 and page("index.md") == "![a](2.png) ![b](2.png) ![c](3.png)"
  })
}

test "a page that has left isn't taken for its slow save's temporary file" with scenarios {
  with_book(handbook, () => {
    process = watch_with_memory()
    give("mv setup.md setup.md~", gap: 1m)
    give("cp setup.md~ tmp; mv tmp setup.md", gap: 500ms)
    expect log(process) == setup_left
  })
}

test "the links of a page that's half copied aren't listed" with scenarios {
  with_book(handbook, () => {
    process = watch_with_memory()
    {
      file = io.open_to_write("book/guide/setup.md")
      file.write_at(0, "[Home](index.md)")
      scenarios.wait(500ms)
      file.write_at(0, page("setup.md"))
      file.close()
    } catch e {
      panic("{e}")
    }

    give("rm setup.md")
    expect log(process) == setup_moved
  })
}

test "a copy that passes through a picture's old name isn't taken for its save" with scenarios {
  with_book(album, () => {
    process = watch_with_memory()
    give("mv 2.png 3.png; cp 1.png 2.png; rm 1.png; mv 2.png 9.png", gap: each(0s, 200ms))
    expect not log(process).contains("broken") and page("index.md") == "![one](9.png) ![two](3.png)"
  })
}

type Gap = Int where 0 <= it <= 1500
type Copies = List<(Chapter, Place, Gap)> where it.size <= 8

test "after any copying and removing under a watcher, each link reaches its page" (copies: Copies)
    with scenarios {
  with_chapters(() => {
    process = watch_with_memory()
    var paths: List<Text> = ["a.md", "b.md", "c.md"]
    for (chapter, place, gap) in copies {
      (from, to) = (copy paths[chapter], places[place])
      if paths.has(to) { continue }
      give("cp {from} {to}; rm {from}")
      paths[chapter] = to
      scenarios.wait(Duration.from_ms(gap))
    }

    expect not log(process).contains("broken")
    for chapter in 0..3 { check_links(chapter, paths) }
  })
}

test "a copy isn't missed if it's copied on and removed at any point in a scan" with scenarios {
  with_book(handbook, () => {
    process = watch_with_memory()
    give("cp setup.md img/setup.md; rm setup.md")
    operation = each(1..=30)
    (_, copied) = sim.pause_at_file_operation(
      operation,
      1m,
      () => scenarios.wait(2s),
      _ => give("cp img/setup.md guide/setup.md; rm img/setup.md"),
    )

    expect copied is not none and not log(process).contains("broken")
    expect page("index.md") == "[Setup](guide/setup.md#linux) [Guide](guide/)"
    expect page("guide/setup.md") == "[Home](../index.md) ![s](../img/s.png)"
    expect page("guide/rules.md") == "[Setup](setup.md)"
  })
}

test "a page is found if it's copied at any point in its repair, and then removed" with scenarios {
  with_book(album, () => {
    process = watch_with_memory()
    give(renaming)
    scenarios.wait(900ms)
    operation = each(1..=200)
    (_, copied) = sim.pause_at_file_operation(
      operation,
      1m,
      () => scenarios.wait(600ms),
      _ => give("cp index.md home.md"),
    )

    if operation == 200 { expect copied is none }  // So no operation was left out.
    if copied is none { give("cp index.md home.md") }
    give("rm index.md")
    expect log(process).contains("moved index.md -> home.md") and page("home.md") == renumbered
  })
}

test "a save over an earlier backup changes no links, whichever bytes it saves" with scenarios {
  with_book([("index.md", "[a](a.md)"), ("a.md", "x"), ("a-old.md", each("x", "y"))], () => {
    process = if each(true, false) { some(watch_with_memory()) } else { none }
    give("mv a.md a-old.md; echo {each("x", "y", "z")} > a.md")
    if process is some(watcher) {
      expect log(watcher) == ""
    } else {
      expect run() == CommandResult { stdout: "checked 3 pages\n" }
    }
  })
}
