// Whole folders are renumbered, under a watcher or between two runs.
import server/scenarios { CommandResult, start_command }
import ./catching_up { give, log, page, run, with_book }

type Witness = next_run | watcher | watcher_with_memory

const with_memory: List<Witness> = [:next_run, :watcher_with_memory]

// Expects these files to end with these texts, and no link to be listed.
fn check(witness: Witness, files: [(Text, Text)], commands: Str, expected: [(Text, Text)]) {
  with_book(files.map(file => (file.0[..], file.1[..])), () => {
    result = if witness is :next_run {
      give(commands)
      run()
    } else {
      process = start_command(if witness is :watcher { "book" } else { "book --memory mem" })
      scenarios.wait(2s)
      give(commands)
      CommandResult { stdout: log(process), stderr: process.stderr() }
    }

    for (path, text) in expected { expect page(path) == text }
    expect result.exit_code == 0 and result.stderr == "" and not result.stdout.contains("broken")
  })
}

const quiz = "[Back](index.md)"

fn chapters(one: Int, two: Int) -> List<(Text, Text)> {
  [
    ("{one}/index.md", "One"),
    ("{one}/quiz.md", quiz),
    ("{two}/index.md", "Two"),
    ("{two}/quiz.md", quiz),
    (
      "index.md",
      "[one]({one}/index.md) [q1]({one}/quiz.md) [two]({two}/index.md) [q2]({two}/quiz.md)",
    ),
  ]
}

// git leaves 2/quiz.md as it is, since it has the right bytes.
const merging = "rm 1; rm 2/index.md; echo One > 2/index.md; echo Two > 3/index.md"

test "files with the same bytes go where the rest of their folders were copied" with scenarios {
  commands = each("{merging}; cp 2/quiz.md 3/quiz.md", "cp -r 2 3; rm 2; cp -r 1 2; rm 1")
  check(each(with_memory), chapters(1, 2), commands, chapters(2, 3))
}

test "they stay if the rest of their folder was only saved" with scenarios {
  commands = "cp -r 1 old; echo Uno > 1/tmp; mv 1/tmp 1/index.md"
  check(each(Witness.all), chapters(1, 2), commands, chapters(1, 2)[1..] + [("old/quiz.md", quiz)])
}

test "and they stay if it was really renamed, even if they're then saved" with scenarios {
  trade = "mv 1/index.md t; mv 2/index.md 1/index.md; mv t 2/index.md"
  saves = each("", "; cp 1/quiz.md .1; cp 2/quiz.md .2; mv .1 1/quiz.md; mv .2 2/quiz.md")
  check(each(Witness.all), chapters(1, 2), trade + saves, [
    ("1/quiz.md", "[Back](../2/index.md)"),
    ("2/quiz.md", "[Back](../1/index.md)"),
    ("index.md", "[one](2/index.md) [q1](1/quiz.md) [two](1/index.md) [q2](2/quiz.md)"),
  ])
}
