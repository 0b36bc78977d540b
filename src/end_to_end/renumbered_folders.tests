// Whole folders are renumbered, under a watcher or between two runs.
import server/scenarios { start_command }
import ./book { Witness, give, log, page, run, with_book }
import ../routes

const with_memory: List<Witness> = [:next_run, :watcher_with_memory]

// Expects these files to end with these texts, and no link to be listed.
fn check(witness: Witness, files: [(Text, Text)], commands: Str, expected: [(Text, Text)]) {
  with_book(files.map(file => (file.0[..], file.1[..])), () => {
    report = witness.observe(() => give(commands))
    for (path, text) in expected { expect page(path) == text }
    expect report.warnings == "" and not report.log.contains("broken")
  })
}

const quiz = "[Back](index.md)"

fn chapters(one: Int, two: Int) -> List<(Text, Text)> {
  [
    ("{one}/index.md", "One"),
    ("{one}/quiz.md", quiz),
    ("{two}/index.md", "Two"),
    ("{two}/quiz.md", quiz),
    (
      "index.md",
      "[one]({one}/index.md) [q1]({one}/quiz.md) [two]({two}/index.md) [q2]({two}/quiz.md)",
    ),
  ]
}

// git leaves 2/quiz.md as it is, since it has the right bytes.
const merging = "rm 1; rm 2/index.md; echo One > 2/index.md; echo Two > 3/index.md"

test "files with the same bytes go where the rest of their folders were copied" with scenarios {
  commands = each("{merging}; cp 2/quiz.md 3/quiz.md", "cp -r 2 3; rm 2; cp -r 1 2; rm 1")
  check(each(with_memory), chapters(1, 2), commands, chapters(2, 3))
}

test "short links into folders that are renumbered by copying are repaired, and none inside them"
    with scenarios {
  files: List<(Str, Str)> = [
    ("1/index.md", "One [q](quiz)"),
    ("1/quiz.md", "Q"),
    ("2/index.md", "Two [q](quiz)"),
    ("2/quiz.md", "Q"),
    ("index.md", "[a](1/quiz#top) [b](2/)"),
  ]
  with_book(files, () => {
    report = each(with_memory).observe(() => give("cp -r 2 3; rm 2; cp -r 1 2; rm 1"))
    expect report.log == """
      moved 1 -> 2
      moved 2 -> 3
      repaired index.md:1: 1/quiz#top -> 2/quiz#top
      repaired index.md:1: 2/ -> 3/

      """
    expect report.warnings == "" and page("index.md") == "[a](2/quiz#top) [b](3/)"
  })
}

test "files with the same bytes stay if the rest of their folder was only saved" with scenarios {
  commands = "cp -r 1 old; echo Uno > 1/tmp; mv 1/tmp 1/index.md"
  check(each(Witness.all), chapters(1, 2), commands, chapters(1, 2)[1..] + [("old/quiz.md", quiz)])
}

test "files with the same bytes stay, even if saved, when the rest of their folder is renamed"
    with scenarios {
  trade = "mv 1/index.md t; mv 2/index.md 1/index.md; mv t 2/index.md"
  saves = each("", "; cp 1/quiz.md .1; cp 2/quiz.md .2; mv .1 1/quiz.md; mv .2 2/quiz.md")
  check(each(Witness.all), chapters(1, 2), trade + saves, [
    ("1/quiz.md", "[Back](../2/index.md)"),
    ("2/quiz.md", "[Back](../1/index.md)"),
    ("index.md", "[one](2/index.md) [q1](1/quiz.md) [two](1/index.md) [q2](2/quiz.md)"),
  ])
}

test "a file that's really renamed is followed, wherever the rest of its folder went"
    with scenarios {
  commands = "mv 1/quiz.md test.md; cp -r 2 3; rm 2; cp -r 1 2; rm 1"
  check(each(with_memory), chapters(1, 2), commands, [
    ("test.md", "[Back](2/index.md)"),
    ("3/quiz.md", quiz),
    ("index.md", "[one](2/index.md) [q1](test.md) [two](3/index.md) [q2](3/quiz.md)"),
  ])
}

test "a file that left earlier doesn't keep those like it from following their folders"
    with scenarios {
  files = chapters(1, 2) + [("faq.md", "[q](quiz.md)"), ("quiz.md", "[Back](index.md)")]
  with_book(files.map(file => (file.0[..], file.1[..])), () => {
    for commands in ["rm quiz.md", "cp -r 2 3; rm 2; cp -r 1 2; rm 1"] {
      give(commands)
      expect run().exit_code == 3
    }

    for (path, text) in chapters(2, 3) { expect page(path) == text }
  })
}

test "a page that a merge leaves behind, for a new chapter, is read as a new page" with scenarios {
  files: List<(Str, Str)> = [
    ("1/a.md", "a"),
    ("1/quiz.md", "[](../x.md)"),
    ("quiz.md", "[](../x.md)"),
    ("x.md", "x"),
  ]
  with_book(files, () => {
    process = start_command("book --memory mem")
    scenarios.wait(2s)
    give("cp -r 1 2; rm 1/a.md; echo b > 1/b.md")
    expect log(process) == "moved 1/a.md -> 2/a.md\nmoved 1/quiz.md -> 2/quiz.md\n"
    give("mv x.md y.md")
    _ = log(process)
    expect page("1/quiz.md") == "[](../y.md)" and page("2/quiz.md") == "[](../y.md)"
  })
}

type Number = Int where 1 <= it <= 5
type Way = renamed | copied | merged

// What a chapter may hold, apart from its own file. `path` is also a link to it.
table Part     | path: Str      | file: Str      | text: Str {
  quiz         | "quiz.md"      | "quiz.md"      | "[](index.md) [](.)"
  logo         | "logo.png"     | "logo.png"     | "logo"
  inner_logo   | "img/logo.png" | "img/logo.png" | "logo"
  empty_file   | "todo.txt"     | "todo.txt"     | ""
  hidden_file  | ".a.png"       | ".a.png"       | "a"
  inner_folder | "kit/"         | "kit/.keep"    | ""
}

// Its own bytes are in index.md, or else in a file of its own further down.
data Chapter { from: Number, to: Number, way: Way, parts: Set<Part>, has_own_index: Bool }
type Chapters = List<Chapter> where it.size <= 4

fn Chapter.files(self, number: Int) -> List<(Text, Text)> {
  links = @parts.map(part => "[]({part.path})").join(" ")
  own: List<(Text, Text)> = if @has_own_index {
    [("index.md", "{@from} {links}")]
  } else {
    [("index.md", links), ("text/own.md", "{@from} [](../index.md)")]
  }

  (own + @parts.map(part => (copy part.file, copy part.text))).map(
    ((path, text)) => ("{number}/{path}", copy text)
  )
}

// The top page links to each chapter's folder, and to all of its files.
fn book_of(all: [Chapter], number: fn(Chapter) -> Int) -> List<(Text, Text)> {
  files = all.flat_map(chapter => chapter.files(number(chapter)))
  links = all.map(chapter => "[]({number(chapter)}/)") + files.map(file => "[]({file.0})")
  files + [("logo.png", "logo"), ("index.md", links.join("\n"))]
}

fn renumbering(all: [Chapter]) -> Text {
  moved = all.filter(chapter => chapter.from != chapter.to)
  merged = moved.filter(chapter => chapter.way is :merged)
  arriving = merged.flat_map(chapter => chapter.files(chapter.to))
  unchanged = merged.flat_map(chapter => chapter.files(chapter.from)).filter(f => arriving.has(f))

  var leave: List<Text> = ["echo start > .log"], arrive = List<Text>()
  for chapter in moved {
    (from, to) = (chapter.from, chapter.to)
    leave.push(if chapter.way is :renamed { "mv {from} t{from}" } else { "cp -r {from} ../{to}" })
    if chapter.way is :renamed { arrive.push("mv t{from} {to}") }
    if chapter.way is :copied { arrive.push("cp -r ../{to} {to}") }
    for file in chapter.files(to) {
      if chapter.way is :merged and not unchanged.has(file) {
        arrive.push("cp ../{file.0} {file.0}")
      }
    }

    // Like git, a merge only removes a folder if nothing stays in it.
    if chapter.way is :renamed { continue }
    for (path, _) in chapter.files(from) {
      for name in [path[..]] + routes.ancestors_of(path) {
        stays = unchanged.any(file => file.0 == name or file.0.starts_with("{name}/"))
        if not stays { leave.push("rm {name}") }
      }
    }
  }

  (leave + arrive).join("; ")
}

fn check_renumbering(drawn: [Chapter]) {
  var all = List<Chapter>()
  for chapter in drawn {
    if all.all(other => other.from != chapter.from and other.to != chapter.to) { all.push(chapter) }
  }

  (before, after) = (book_of(all, chapter => chapter.from), book_of(all, chapter => chapter.to))
  check(each(with_memory), before, renumbering(all), after)
}

test "however whole folders are renumbered, only the links into them change" (drawn: Chapters)
    with scenarios {
  check_renumbering(drawn)
}

test "a folder is followed though a copy of another takes its name before it moves on"
    with scenarios {
  chapter = Chapter { from: 1, to: 2, way: :copied, parts: Set(), has_own_index: false }
  check_renumbering([chapter, Chapter { ..chapter, from: 2, to: 1, way: :renamed }])
}

const linked_folders: List<(Text, Text)> = [
  ("1/index.md", "One"),
  ("2/index.md", "Two"),
  ("2/x.md", "x"),
  ("index.md", "[one](1/) [two](2/)"),
]

// This disk has no birth times, so only a watcher knows a folder that's both changed and renamed.
// test/memory.py has the cases that aren't seen.
const watchers: List<Witness> = [:watcher, :watcher_with_memory]

test "a link follows a renumbered folder, though one of its pages ends up at its old path"
    with scenarios {
  (commands, index) = each(
    ("mv 2/x.md 1/x.md; mv 2 3; mv 1 2", "[one](2/) [two](3/)"),
    ("mv 2 3; mv 1 2; mv 3/x.md 2/x.md", "[one](2/) [two](3/)"),
    ("mv 2/x.md 1/x.md; mv 2 t; mv 1 2; mv t 1", "[one](2/) [two](1/)"),
  )

  check(each(watchers), linked_folders, commands, [("index.md", index)])
}

test "a link to a folder stays with a copy that was only just made, whether or not a scan saw that"
    with scenarios {
  with_book([("index.md", "[g](guide/)"), ("guide/a.md", "a")], () => {
    process = start_command(each("book", "book --memory mem"))
    scenarios.wait(2s)
    give("echo new > next/a.md", gap: each(0s, 300ms))
    give("mv guide old; mv next guide")
    expect not log(process).contains("broken") and page("index.md") == "[g](guide/)"
  })
}

test "a link to a removed folder is listed, though one of its pages ends up at its old path"
    with scenarios {
  with_book(linked_folders.map(file => (file.0[..], file.1[..])), () => {
    process = start_command(each("book", "book --memory mem"))
    scenarios.wait(2s)
    give("mv 2/x.md 1/x.md; rm 2; mv 1 2")
    expect log(process).contains("broken index.md:1: 2/ (another file has taken its place)")
  })
}
