// What's repaired in formulas, notes, tables and HTML, and what's left alone there.
import server/scenarios
import ./book { Report, Witness, give, log, move, page, with_book, with_watcher_of }

test "a moved page's formulas and expressions are neither changed nor listed" with scenarios {
  text = "$f[x](y)$ <img src=\{logo}> [Home](@index.md) [Later](@later.md)\n\n$$\nE[X](t)\n$$\n"
  with_watcher_of(
    [("index.md", ""), ("a.md", text.replace("@", "")), ("guide/.keep", "")],
    process => {
      expect process.stdout() == "broken a.md:1: later.md\nwatching 2 pages\n"
      move("a.md", "guide/a.md")
      expect log(process) == """
        broken a.md:1: later.md
        moved a.md -> guide/a.md
        repaired guide/a.md:1: index.md -> ../index.md
        repaired guide/a.md:1: later.md -> ../later.md
        broken guide/a.md:1: ../later.md

        """
      expect page("guide/a.md") == text.replace("@", "../")
    },
  )
}

test "links between prices and shell variables are repaired" with scenarios {
  text = "$5 for [a](a.md), or US$6. Set $HOME, see [a](a.md) ($PATH)."
  with_watcher_of([("index.md", text), ("a.md", "")], process => {
    move("a.md", "b.md")
    expect log(process).count("repaired") == 2 and page("index.md") == text.replace("a.md", "b.md")
  })
}

test "a moved page's long formula is left alone, and a link between a price and code is repaired"
    with scenarios {
  text = "$$\na\n+ f[x](y)\n$$\n\nIt's $5, see [b](b.md) and run `$ make`.\n"
  with_watcher_of([("a.md", text), ("b.md", ""), ("guide/.keep", "")], process => {
    move("a.md", "guide/a.md")
    expect log(process) == "moved a.md -> guide/a.md\nrepaired guide/a.md:6: b.md -> ../b.md\n"
    expect not process.stdout().contains("broken")
    expect page("guide/a.md") == text.replace("b.md", "../b.md")
  })
}

test "links in MkDocs' notes and in tables are repaired, but not those in a note's code"
    with scenarios {
  text = """
    !!! note "Before you start"

        See [a](@).

        ??? tip

            Also [a](@).

        ```
        [a](a.md)

        more
        ```

            [a](a.md)

    | Key | Use |
    |-|-|
    | ` | console |
    | F1 | [help](@) |
    | Ctrl+` | terminal |
    """
  with_watcher_of([("index.md", text.replace("@", "a.md")), ("a.md", "")], process => {
    move("a.md", "b.md")
    repairs = [3, 7, 20].map(line => "repaired index.md:{line}: a.md -> b.md\n").join("")
    expect log(process) == "moved a.md -> b.md\n{repairs}"
    expect page("index.md") == text.replace("@", "b.md")
  })
}

test "a picture is repaired in an element of HTML that has a markdown attribute" with scenarios {
  text = """
    <figure markdown="span">
      ![Login](@)\{ width="300" }
      <figcaption>Type `[x](t.png)`</figcaption>
    </figure>

    <div markdown>
    [Big](@)
    </div>

    <div>
    [x](t.png)
    </div>
    """
  with_watcher_of(
    [("index.md", text.replace("@", "t.png")), ("t.png", ""), ("a.md", "")],
    process => {
      move("t.png", "u.png")
      repairs = [2, 7].map(line => "repaired index.md:{line}: t.png -> u.png\n").join("")
      expect log(process) == "moved t.png -> u.png\n{repairs}"
      expect page("index.md") == text.replace("@", "u.png")
    },
  )
}

test "a link in a table is repaired, whatever the cells beside it hold" with scenarios {
  text = """
    | A | B | C |
    |-|-|-|
    | $$ | [T](@) | $$$ |
    |$5|[T](@)|$|
    | Ctrl+` | [T](@) | Cmd+` |
    | `a \\| [x](t.md)` | $[f](t.md)$ | c |
    """
  with_watcher_of([("index.md", text.replace("@", "t.md")), ("t.md", "")], process => {
    move("t.md", "u.md")
    repairs = [3, 4, 5].map(line => "repaired index.md:{line}: t.md -> u.md\n").join("")
    expect log(process) == "moved t.md -> u.md\n{repairs}"
    expect page("index.md") == text.replace("@", "u.md")
  })
}

test "a repair keeps a byte order mark, CR LF, angle brackets and a title" with scenarios {
  text = "\u{feff}# Top\r\n[a](<@#menu> \"Tea\")\r\n"
  (name, repaired) = ("café & tea.md", "g/café%20%26%20tea.md")
  with_book([("index.md", text.replace("@", name)), (name, ""), ("g/.keep", "")], () => {
    expect each(Witness.all).observe(() => give("mv café␣&␣tea.md g/café␣&␣tea.md")) == Report {
      log: "moved {name} -> g/{name}\nrepaired index.md:2: {name}#menu -> {repaired}#menu\n",
    }

    expect page("index.md") == text.replace("@", repaired)
  })
}

test "a short link in a table's HTML and a picture in a note's figure are repaired" with scenarios {
  text = """
    | A | B |
    |-|-|
    | ` | <a href="@setup#x">s</a> ` |

    !!! note

        <figure markdown>
        ![a](@a.png) `[b](a.png)`
        </figure>
    """
  others: List<(Str, Str)> = [("setup.md", "Setup"), ("a.png", "png"), ("g/.keep", "")]
  with_book([("index.md", text.replace("@", ""))] + others, () => {
    report = each(Witness.all).observe(() => give("mv setup.md g/setup.md; mv a.png g/a.png"))
    expect report.log == """
      moved a.png -> g/a.png
      moved setup.md -> g/setup.md
      repaired index.md:3: setup#x -> g/setup#x
      repaired index.md:8: a.png -> g/a.png

      """
    expect report.warnings == "" and page("index.md") == text.replace("@", "g/")
  })
}
