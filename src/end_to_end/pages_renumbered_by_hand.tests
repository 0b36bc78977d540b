// The writer moves files and then edits index.md. It has to end the same, whoever sees that.
import server/scenarios { CommandResult, write_file }
import ./book { Witness, cut_run_short, give, log, page, run, with_book }

const up = "mv 2.png 3.png; mv 1.png 2.png"
const new = "echo new > 1.png"
const down = "rm 1.png; mv 2.png 1.png; mv 3.png 2.png"

// git removes each file that changes, and writes it afresh.
const merged_up = "rm 1.png; echo new > 1.png; rm 2.png; echo 1 > 2.png; echo 2 > 3.png"
const merged_down = "rm 3.png; rm 1.png; echo 2 > 1.png; rm 2.png; echo 3 > 2.png"

const two: List<(Str, Str)> = [("1.png", "1"), ("2.png", "2")]
const three: List<(Str, Str)> = two + [("3.png", "3")]
const two_steps = "![Step 1](1.png) ![Step 2](2.png)"
const three_steps = "{two_steps} ![Step 3](3.png)"

// The gap after each command, and the pause before the edit. All of it takes less than a wait.
const timings: List<(Duration, Duration)> = [(0s, 0s), (150ms, 0s), (0s, 800ms)]

// `text` is what index.md holds before the commands, and `edited` what the writer then makes it.
data Change { files: [(Str, Str)], text: Str, commands: Str, edited: Str }

// Expects the page to end as `text`, and just these `lines` to be logged, apart from the moves.
fn check(change: Change, text: Str, lines: [Str]) {
  witness = each(Witness.all)
  with_book([("index.md", change.text)] + change.files, () => {
    report = witness.observe(() => {
      (gap, pause) = if witness.is_watching() { each(timings) } else { (0s, 0s) }
      give(change.commands, gap)
      if pause > 0s { scenarios.wait(pause) }
      if change.edited != change.text { write_file("book/index.md", change.edited) }
    })

    logged = report.log.lines().filter(line => not line.starts_with("moved"))
    expect page("index.md") == text and logged == lines and report.warnings == ""
    if witness.has_memory() {
      again = run()
      expect again.exit_code == 0 and again.stdout.lines() is [line] and line.starts_with("checked")
    }
  })
}

fn check_left_alone(change: Change) { check(change, change.edited, []) }

test "a page is left alone once the writer has put a new picture first" with scenarios {
  (text, edited) = each(
    ("![a](1.png) ![b](2.png)", "![new](1.png) ![a](2.png) ![b](3.png)"),
    (two_steps, three_steps),
    ("![](1.png) ![](2.png)", "![](1.png) ![](2.png) ![](3.png)"),
  )

  check_left_alone(Change { files: two, text, commands: each("{up}; {new}", merged_up), edited })
}

test "a page is left alone once the writer has taken a step out" with scenarios {
  (text, edited) = each(
    (three_steps, two_steps),
    ("![a](1.png) ![b](2.png) ![c](3.png)", "![b](1.png) ![c](2.png)"),
  )

  check_left_alone(Change { files: three, text, commands: each(down, merged_down), edited })
}

test "a page is repaired if the writer has only taken out the removed step's link" with scenarios {
  edited = "![Step 2](2.png) ![Step 3](3.png)"
  check(
    Change { files: three, text: three_steps, commands: down, edited },
    "![Step 2](1.png) ![Step 3](2.png)",
    ["repaired index.md:1: 2.png -> 1.png", "repaired index.md:1: 3.png -> 2.png"],
  )
}

test "a page is repaired and listed if the writer has only added text" with scenarios {
  check(
    Change { files: three, text: three_steps, commands: down, edited: "Read this. {three_steps}" },
    "Read this. ![Step 1](1.png) ![Step 2](1.png) ![Step 3](2.png)",
    [
      "broken index.md:1: 1.png (another file has taken its place)",
      "repaired index.md:1: 2.png -> 1.png",
      "repaired index.md:1: 3.png -> 2.png",
    ],
  )
}

test "a page that's only partly renumbered is finished" with scenarios {
  text = "![a](1.png) ![b](2.png) ![c](2.png)"
  check(
    Change { files: two, text, commands: up, edited: "![a](2.png) ![b](3.png) ![c](2.png)" },
    "![a](2.png) ![b](3.png) ![c](3.png)",
    ["repaired index.md:1: 2.png -> 3.png"],
  )
}

test "each renumbering is judged by itself" with scenarios {
  check(
    Change {
      files: two + [("x.md", "x")],
      text: "![a](1.png) ![b](2.png) [x](x.md)",
      commands: "{up}; {new}; mv x.md y.md",
      edited: "![new](1.png) ![a](2.png) ![b](3.png) [x](x.md)",
    },
    "![new](1.png) ![a](2.png) ![b](3.png) [x](y.md)",
    ["repaired index.md:1: x.md -> y.md"],
  )
}

test "a file that goes along with its folder counts as moved" with scenarios {
  text = "[1](ch1/index.md) [2](ch2/index.md)"
  check_left_alone(Change {
    files: [("ch1/index.md", "a"), ("ch2/index.md", "b")],
    text,
    commands: "mv ch2 ch3; mv ch1 ch2; echo new > ch1/index.md",
    edited: "{text} [3](ch3/index.md)",
  })
}

test "a renumbered folder counts as moved, and so does a hidden file in it" with scenarios {
  name = each(".a.png", ".img/a.png", "")
  text = "[](ch1/{name}) [](ch2/{name})"
  check_left_alone(Change {
    files: [
      ("ch1/.a.png", "a"),
      ("ch1/.img/a.png", "a"),
      ("ch2/.a.png", "b"),
      ("ch2/.img/a.png", "b"),
    ],
    text,
    commands: "mv ch2 ch3; mv ch1 ch2; echo new > ch1/.a.png; echo new > ch1/.img/a.png",
    edited: "{text} [](ch3/{name})",
  })
}

test "a renumbered page's link to an old name that's empty is still repaired" with scenarios {
  check(
    Change { files: two, text: two_steps, commands: up, edited: three_steps },
    "![Step 1](2.png) ![Step 2](2.png) ![Step 3](3.png)",
    ["repaired index.md:1: 1.png -> 2.png"],
  )
}

test "a page isn't taken as renumbered if it links to the same set of names" with scenarios {
  text = "![a](1.png) ![b](2.png)"
  check(
    Change {
      files: two,
      text,
      commands: "mv 1.png 3.png; mv 2.png 1.png; mv 3.png 2.png",
      edited: "![b](2.png) ![a](1.png)",
    },
    "![b](1.png) ![a](2.png)",
    ["repaired index.md:1: 2.png -> 1.png", "repaired index.md:1: 1.png -> 2.png"],
  )
}

test "moves that the page has no link to can join a renumbering" with scenarios {
  check(
    Change {
      files: three + [("0.png", "0")],
      text: "![a](1.png) ![c](3.png)",
      commands: "mv 3.png 4.png; {up}; mv 0.png 1.png",
      edited: "![a](1.png) ![c](3.png) ![also a](2.png)",
    },
    "![a](2.png) ![c](4.png) ![also a](2.png)",
    ["repaired index.md:1: 1.png -> 2.png", "repaired index.md:1: 3.png -> 4.png"],
  )
}

test "a page is left alone if the writer renumbers it while its repair has to wait" with scenarios {
  (files, text, commands, edited) =
    each((two, two_steps, "{up}; {new}", three_steps), (three, three_steps, down, two_steps))
  with_book([("index.md", text)] + files, () => {
    give("chmod -w index.md; {commands}")
    for _ in 0..each(1, 2) { expect run().exit_code == 3 }
    give("chmod +w index.md")
    write_file("book/index.md", edited)
    expect run() == CommandResult { stdout: "checked 1 page\n" } and page("index.md") == edited
  })
}

test "a repair that has to wait is finished if the writer gets part of the way, an edit at a time"
    with scenarios {
  with_book([("index.md", "![a](1.png) ![b](2.png) ![c](2.png)")] + two, () => {
    give("chmod -w index.md; {up}")
    for text in ["![a](1.png) ![b](3.png) ![c](2.png)", "![a](2.png) ![b](3.png) ![c](2.png)"] {
      expect run().exit_code == 3
      give("chmod +w index.md")
      write_file("book/index.md", text)
      give("chmod -w index.md")
    }

    give("chmod +w index.md")
    expect run().exit_code == 0 and page("index.md") == "![a](2.png) ![b](3.png) ![c](3.png)"
  })
}

test "a renumbered page is left alone wherever a run is killed" with scenarios {
  with_book([("index.md", three_steps)] + three, () => {
    give(down)
    write_file("book/index.md", two_steps)
    operation = each(1..=120)
    was_cut = cut_run_short(operation)
    if operation == 120 { expect not was_cut }  // So no operation was left out.
    expect run().exit_code == 0 and page("index.md") == two_steps
  })
}

type Position = Int where 1 <= it <= 4
type Labels = empty | by_position | by_picture

fn steps(pictures: [Int], labels: Labels, folder: Str) -> Text {
  List
    .filled_by(pictures.size, at => {
      label = match labels {
        :empty => ""
        :by_position => "Step {at + 1}"
        :by_picture => "Picture {pictures[at]}"
      }

      "![{label}]({folder}{at + 1}.png)\n"
    })
    .join("")
}

test "wherever a step is put in or taken out, a page that the writer has made right stays right" (
  position: Position,
  is_added: Bool,
  labels: Labels,
  in_folder: Bool,
) with scenarios {
  folder = if in_folder { "img/" } else { "" }
  before = [1, 2, 3, 4]
  var after: List<Int> = [1, 2, 3, 4], commands = List<Text>()
  if is_added {
    after.insert(position - 1, 5)
    for n in reverse position..5 { commands.push("mv {folder}{n}.png {folder}{n + 1}.png") }
    commands.push("echo 5 > {folder}{position}.png")
  } else {
    after.remove(position - 1)
    commands.push("rm {folder}{position}.png")
    for n in position..4 { commands.push("mv {folder}{n + 1}.png {folder}{n}.png") }
  }

  files = before.map(n => ("{folder}{n}.png", "{n}"))
  check_left_alone(Change {
    files: files.map(file => (file.0[..], file.1[..])),
    text: steps(before, labels, folder),
    commands: commands.join("; "),
    edited: steps(after, labels, folder),
  })
}

test "a picture is replaced, with nothing listed, by an unlinked one that's moved over it"
    with scenarios {
  text = "![logo](logo.png)"
  check_left_alone(Change {
    files: [("logo.png", "old"), ("new.png", "new")],
    text,
    commands: "mv new.png logo.png",
    edited: text,
  })
}

type Replacing = straight | after_backup | by_copy

// The second picture replaces the first, if nothing links to it.
data Replacement { first: Position, second: Position, way: Replacing }
type Replacements = List<Replacement> where it.size <= 3

test "however unlinked pictures replace others, the next run does just what a watcher would" (
  linked: Set<Position>,
  replacements: Replacements,
  moves_folder: Bool,
) with scenarios {
  // This disk has no birth times, so a folder is only the same one if its own entries don't change.
  folder = if moves_folder { "new/a" } else { "img/a" }
  var commands: List<Text> = ["echo draft > draft.txt"], used = Set<Int>()
  if moves_folder { commands.push("mv img new") }
  for Replacement { first, second, way } in replacements {
    if first == second or linked.has(second) or used.has(first) or used.has(second) { continue }
    used.add(second)
    (name, version) = ("{folder}/{first}.png", "{folder}/{second}.png")
    commands.push(match way {
      :straight => "mv {version} {name}"
      :after_backup => "mv {name} {name}.bak; mv {version} {name}"
      :by_copy => "cp {version} {name}; rm {version}"
    })
  }

  files = [1, 2, 3, 4].map(n => ("img/a/{n}.png", "{n}"))
  text = linked.map(n => "![](img/a/{n}.png)").join(" ")
  repairs = linked.map(n => "repaired index.md:1: img/a/{n}.png -> new/a/{n}.png")
  check(
    Change {
      files: files.map(file => (file.0[..], file.1[..])),
      text,
      commands: commands.join("; "),
      edited: text,
    },
    text.replace("img/a", folder),
    if moves_folder { repairs.map(line => line[..]) } else { [] },
  )
}

test "a page with short links is left alone once the writer has renumbered it" with scenarios {
  (files, text, commands, edited) =
    each((two, two_steps, "{up}; {new}", three_steps), (three, three_steps, down, two_steps))

  chapters = files.map(((name, bytes)) => (name.replace(".png", ".md"), bytes))
  check_left_alone(Change {
    files: chapters.map(file => (file.0[..], file.1)),
    text: text.replace(".png", ""),
    commands: commands.replace(".png", ".md"),
    edited: edited.replace(".png", ""),
  })
}
