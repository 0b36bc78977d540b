// A script renames files so quickly that some reports are lost, as a folder isn't watched for a
// moment after it's made or renamed.
import io
import sim
import server/scenarios { start_command }
import ./catching_up { give, log, page, with_book }

// The files, index.md before and after, and the commands.
const cases: List<(Str, Str, Str, Str)> = [
  (
    "a.png d/b.png",
    "![a](a.png)",
    "![a](3.png)",
    "mv a.png d/2.png; mv d/b.png a.png; mv d e; mv e/2.png 3.png; mv a.png e/2.png",
  ),
  (
    "a.md b.md d/c.md",
    "[a](a.md) [b](b.md)",
    "[a](b.md) [b](a.md)",
    "mv d e; mv a.md e/t.md; mv b.md a.md; mv e/t.md b.md",
  ),
  (
    "a.md b.md",
    "[a](a.md) [b](b.md)",
    "[a](c.md) [b](new/a.md)",
    "mv a.md new/a.md; mv b.md t.md; mv new/a.md b.md; mv t.md new/a.md; mv b.md c.md",
  ),
]

test "links follow a script's moves, whichever of the watcher's steps it comes between"
    with scenarios {
  (files, before, after, script) = each(cases)
  with_book([("index.md", before)] + files.words().map(name => (name, name)), () => {
    process = start_command("book")
    scenarios.wait(2s)
    commands = script.split(';').list()
    count = each(1..commands.size)
    operation = each(1..=20)
    (_, finished) = sim.pause_at_file_operation(
      operation,
      1m,
      () => {
        give(commands[..count].join(";"))
        scenarios.wait(2s)
      },
      _ => give(commands[count..].join(";")),
    )

    expect finished is not none
      and not log(process).contains("broken")
      and page("index.md") == after
  })
}
