// A script renames files so quickly that some reports are lost, as a folder isn't watched for a
// moment after it's made or renamed.
import sim
import server/scenarios { start_command }
import ./book { give, log, page, with_book }
import ../routes { Route }

// The files, index.md before and after, and the commands.
const cases: List<(Str, Str, Str, Str)> = [
  (
    "a.png d/b.png",
    "![a](a.png)",
    "![a](3.png)",
    "mv a.png d/2.png; mv d/b.png a.png; mv d e; mv e/2.png 3.png; mv a.png e/2.png",
  ),
  (
    "a.md b.md d/c.md",
    "[a](a.md) [b](b.md)",
    "[a](b.md) [b](a.md)",
    "mv d e; mv a.md e/t.md; mv b.md a.md; mv e/t.md b.md",
  ),
  (
    "a.md b.md",
    "[a](a.md) [b](b.md)",
    "[a](c.md) [b](new/a.md)",
    "mv a.md new/a.md; mv b.md t.md; mv new/a.md b.md; mv t.md new/a.md; mv b.md c.md",
  ),
]

test "links follow a script's moves, whichever of the watcher's steps it comes between"
    with scenarios {
  (files, before, after, script) = each(cases)
  with_book([("index.md", before)] + files.words().map(name => (name, name)), () => {
    process = start_command("book")
    scenarios.wait(2s)
    commands = script.split(';').list()
    count = each(1..commands.size)
    operation = each(1..=20)
    (_, finished) = sim.pause_at_file_operation(
      operation,
      1m,
      () => {
        give(commands[..count].join(";"))
        scenarios.wait(2s)
      },
      _ => give(commands[count..].join(";")),
    )

    expect finished is not none
      and not log(process).contains("broken")
      and page("index.md") == after
  })
}

// The first two files are pages, and each links to all but the last.
const first_paths: List<Text> = ["a.md", "d/b.md", "a.png", "d/b.png", "d/c.png"]

type File = Int where 0 <= it < 5
type Folder = d | e | f
type Name = a | b | c
type Step = move_file(File, Folder?, Name) | move_folder(Folder, Folder)

type Steps = List<Step> where 1 <= it.size <= 4
type Operation = Int where 1 <= it <= 24

// The `late` steps come at one of the file operations that the `early` ones set off.
data Burst { early: Steps, operation: Operation, late: Steps, pause: Pause }
type Bursts = List<Burst> where it.size <= 4

table Pause  | time: Duration {
  no_pause   | 0s
  one_wait   | 1003ms
  in_repairs | 1055ms
}

data Book { paths: List<Text>, folders: Set<Text> }

// Returns the commands for the steps that can be taken.
fn Book.plan(edit self, steps: [Step]) -> List<Text> {
  var commands = List<Text>()
  for step in steps {
    (from, to): (Text, Text) = match step {
      :move_folder(source, target) => {
        if @folders.has(target.name) or not @folders.has(source.name) { continue }
        @folders.swap_remove(source.name)
        @folders.add(target.name)
        (source.name, target.name)
      }
      :move_file(file, folder, name) => {
        prefix = folder.map(inner => "{inner.name}/") else ""
        path = "{prefix}{name.name}{if file < 2 { ".md" } else { ".png" }}"
        if @paths.has(path) { continue }
        if folder is some(inner) { @folders.add(inner.name) }
        (@paths[file], path)
      }
    }

    commands.push("mv {from} {to}")
    for edit path in @paths {
      if "{path}/".starts_with("{from}/") { path = "{to}{path.trim_prefix(from)}" }
    }
  }

  commands
}

fn give_all(commands: [Text]) {
  for command in commands { give(command) }
}

fn play(bursts: [Burst]) {
  links = first_paths[..4].map(path => "[](@{path})\n").join("")
  texts = [links.replace("@", ""), links.replace("@", "../"), "a", "b", "c"]
  with_book(List.filled_by(5, file => (first_paths[file][..], texts[file][..])), () => {
    process = start_command(each("book", "book --memory mem"))
    scenarios.wait(2s)
    var book = Book { paths: first_paths, folders: Set.of(["d"]) }
    for burst in bursts {
      (early, late) = (book.plan(burst.early), book.plan(burst.late))
      (_, given) = sim.pause_at_file_operation(
        burst.operation,
        1m,
        () => {
          give_all(early)
          scenarios.wait(5ms)
        },
        _ => give_all(late),
      )

      if given is none { give_all(late) }
      scenarios.wait(burst.pause.time)
    }

    expect not log(process).contains("broken") and process.stderr() == ""
    for path in book.paths[..2] {
      written = page(path).lines().map(line => copy line.trim_prefix("[](").trim_suffix(")"))
      expect written.map(link => Route.parse("{path}/../{link}").text()) == book.paths[..4]
    }
  })
}

test "however quickly files and folders are renamed, every link follows its file" (bursts: Bursts)
    with scenarios {
  play(bursts)
}
