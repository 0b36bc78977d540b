// What's repaired in formulas, notes, tables and HTML, and what's left alone there.
import server/scenarios
import ./book { log, move, page, with_watcher_of }

test "a moved page's formulas and expressions are neither changed nor listed" with scenarios {
  text = "$f[x](y)$ <img src=\{logo}> [Home](@index.md) [Later](@later.md)\n\n$$\nE[X](t)\n$$\n"
  with_watcher_of(
    [("index.md", ""), ("a.md", text.replace("@", "")), ("guide/.keep", "")],
    process => {
      expect process.stdout() == "broken a.md:1: later.md\nwatching 2 pages\n"
      move("a.md", "guide/a.md")
      expect log(process) == """
        broken a.md:1: later.md
        moved a.md -> guide/a.md
        repaired guide/a.md:1: index.md -> ../index.md
        repaired guide/a.md:1: later.md -> ../later.md
        broken guide/a.md:1: ../later.md

        """
      expect page("guide/a.md") == text.replace("@", "../")
    },
  )
}

test "links between prices and shell variables are repaired" with scenarios {
  text = "$5 for [a](a.md), or US$6. Set $HOME, see [a](a.md) ($PATH)."
  with_watcher_of([("index.md", text), ("a.md", "")], process => {
    move("a.md", "b.md")
    expect log(process).count("repaired") == 2 and page("index.md") == text.replace("a.md", "b.md")
  })
}

test "a moved page's long formula is left alone, and a link between a price and code is repaired"
    with scenarios {
  text = "$$\na\n+ f[x](y)\n$$\n\nIt's $5, see [b](b.md) and run `$ make`.\n"
  with_watcher_of([("a.md", text), ("b.md", ""), ("guide/.keep", "")], process => {
    move("a.md", "guide/a.md")
    expect log(process) == "moved a.md -> guide/a.md\nrepaired guide/a.md:6: b.md -> ../b.md\n"
    expect not process.stdout().contains("broken")
    expect page("guide/a.md") == text.replace("b.md", "../b.md")
  })
}

test "links in MkDocs' notes and in tables are repaired, but not those in a note's code"
    with scenarios {
  text = """
    !!! note "Before you start"

        See [a](@).

        ??? tip

            Also [a](@).

        ```
        [a](a.md)

        more
        ```

            [a](a.md)

    | Key | Use |
    |-|-|
    | ` | console |
    | F1 | [help](@) |
    | Ctrl+` | terminal |
    """
  with_watcher_of([("index.md", text.replace("@", "a.md")), ("a.md", "")], process => {
    move("a.md", "b.md")
    repairs = [3, 7, 20].map(line => "repaired index.md:{line}: a.md -> b.md\n").join("")
    expect log(process) == "moved a.md -> b.md\n{repairs}"
    expect page("index.md") == text.replace("@", "b.md")
  })
}

test "a picture is repaired in an element of HTML that has a markdown attribute" with scenarios {
  text = """
    <figure markdown="span">
      ![Login](@)\{ width="300" }
      <figcaption>Type `[x](t.png)`</figcaption>
    </figure>

    <div markdown>
    [Big](@)
    </div>

    <div>
    [x](t.png)
    </div>
    """
  with_watcher_of(
    [("index.md", text.replace("@", "t.png")), ("t.png", ""), ("a.md", "")],
    process => {
      move("t.png", "u.png")
      repairs = [2, 7].map(line => "repaired index.md:{line}: t.png -> u.png\n").join("")
      expect log(process) == "moved t.png -> u.png\n{repairs}"
      expect page("index.md") == text.replace("@", "u.png")
    },
  )
}

test "a link in a table is repaired, whatever the cells beside it hold" with scenarios {
  text = """
    | A | B | C |
    |-|-|-|
    | $$ | [T](@) | $$$ |
    |$5|[T](@)|$|
    | Ctrl+` | [T](@) | Cmd+` |
    | `a \\| [x](t.md)` | $[f](t.md)$ | c |
    """
  with_watcher_of([("index.md", text.replace("@", "t.md")), ("t.md", "")], process => {
    move("t.md", "u.md")
    repairs = [3, 4, 5].map(line => "repaired index.md:{line}: t.md -> u.md\n").join("")
    expect log(process) == "moved t.md -> u.md\n{repairs}"
    expect page("index.md") == text.replace("@", "u.md")
  })
}
