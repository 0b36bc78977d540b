// Links that leave the .md off. They have to end the same, whoever sees the writer's commands.
import codec
import io
import server/scenarios { CommandResult, run_command, start_command, write_file }
import ./book { Witness, cut_run_short, give, page, run, with_book, with_files }

const handbook: List<(Str, Str)> = [
  ("index.md", "[Setup](setup#linux) [Rules](./guide/rules)"),
  ("setup.md", "[Home](index)"),
  ("guide/rules.md", "[s]: ../setup"),
]

// Expects just these `lines` to be logged, and index.md to end as `index`, which a later run keeps.
fn check(files: [(Str, Str)], commands: Str, index: Str, lines: [Str]) {
  witness = each(Witness.all)
  with_book(files, () => {
    report = witness.observe(() => {
      give(commands, gap: if witness.is_watching() { each(0s, 150ms) } else { 0s })
    })

    expect report.log.lines() == lines and report.warnings == "" and page("index.md") == index
    if witness.has_memory() {
      expect not run().stdout.contains("repaired") and page("index.md") == index
    }
  })
}

fn check_once(files: [(Str, Str)], expected: CommandResult) {
  with_files(files, () => { expect run_command("book --once") == expected })
}

test "short links aren't listed" with scenarios {
  check_once(handbook, CommandResult { stdout: "checked 3 pages\n" })
}

test "no other ending is tried, and a path that ends in a slash isn't short" with scenarios {
  check_once(
    [("index.md", "[a](setup/) [b](setup.html) [c](logo)"), ("setup.md", ""), ("logo.png", "")],
    CommandResult {
      exit_code: 3,
      stdout: """
        broken index.md:1: setup/
        broken index.md:1: setup.html
        broken index.md:1: logo
        checked 2 pages

        """,
    },
  )
}

test "a short link only reaches a page whose name ends in .md" with scenarios {
  path = each("a/.", "b", "c", "d", ".e", ".f/g")
  files = ["a.md", "b.markdown", "c.MD", "d.md/x", ".e.md", ".f/g.md"].map(name => (name, ""))
  check_once([("index.md", "[x]({path})")] + files, CommandResult {
    exit_code: 3,
    stdout: "broken index.md:1: {path}\nchecked 4 pages\n",
  })
}

test "short links to a moved page and in it are repaired, and stay short" with scenarios {
  check(
    handbook,
    "mv setup.md guide/install.md",
    "[Setup](guide/install#linux) [Rules](./guide/rules)",
    [
      "moved setup.md -> guide/install.md",
      "repaired guide/install.md:1: index -> ../index",
      "repaired guide/rules.md:1: ../setup -> install",
      "repaired index.md:1: setup#linux -> guide/install#linux",
    ],
  )
}

test "a short link follows its page's folder" with scenarios {
  check(handbook, "mv guide manual", "[Setup](setup#linux) [Rules](./manual/rules)", [
    "moved guide -> manual",
    "repaired index.md:1: ./guide/rules -> ./manual/rules",
  ])
}

test "short links are listed when their page leaves" with scenarios {
  check(handbook, "rm setup.md", handbook[0].1, [
    "broken guide/rules.md:1: ../setup",
    "broken index.md:1: setup#linux",
  ])
}

test "a save changes no short links" with scenarios {
  check(
    handbook,
    "mv setup.md setup.md~; echo [Home](index)More. > setup.md; rm setup.md~",
    handbook[0].1,
    [],
  )
}

test "short links follow renumbered pages" with scenarios {
  files: List<(Str, Str)> = [("1.md", "one"), ("2.md", "two"), ("index.md", "[a](1) [b](2)")]
  check(files, "mv 2.md 3.md; mv 1.md 2.md", "[a](2) [b](3)", [
    "moved 1.md -> 2.md",
    "moved 2.md -> 3.md",
    "repaired index.md:1: 1 -> 2",
    "repaired index.md:1: 2 -> 3",
  ])
}

test "a short link is listed if another page takes its page's place" with scenarios {
  files: List<(Str, Str)> = [("1.md", "one"), ("2.md", "two"), ("index.md", "[a](1) [b](2)")]
  check(files, "rm 1.md; mv 2.md 1.md", "[a](1) [b](1)", [
    "moved 2.md -> 1.md",
    "broken index.md:1: 1 (another file has taken its place)",
    "repaired index.md:1: 2 -> 1",
  ])
}

test "each link keeps its own form" with scenarios {
  check(
    [("v1.2.md", "v"), ("index.md", `[a](v1.2) [b](v1.2.md) <a href="v1.2?x=1">c</a>`)],
    "mv v1.2.md v1.3␣beta.md",
    `[a](v1.3%20beta) [b](v1.3%20beta.md) <a href="v1.3%20beta?x=1">c</a>`,
    [
      "moved v1.2.md -> v1.3 beta.md",
      "repaired index.md:1: v1.2 -> v1.3%20beta",
      "repaired index.md:1: v1.2.md -> v1.3%20beta.md",
      "repaired index.md:1: v1.2?x=1 -> v1.3%20beta?x=1",
    ],
  )
}

test "a link that names a file, a folder or a backup isn't short" with scenarios {
  (file, name) = each(("LICENSE", "LICENSE"), ("guide/a.png", "guide"), ("a.old", "a.old"))
  index = "[l]({name})"
  check([(file, "a"), ("{name}.md", "b"), ("index.md", index)], "mv {name}.md terms.md", index, [
    "moved {name}.md -> terms.md",
  ])
}

test "a short link gets its page's whole name if it would otherwise miss it" with scenarios {
  to = each("guide.md", "LICENSE.md", "b.old.md", "a.markdown", "A.MD", "a.txt")
  others = ["guide/x.png", "LICENSE", "b.old"].map(name => (name, ""))
  check([("a.md", "a"), ("index.md", "[a](a#s)")] + others, "mv a.md {to}", "[a]({to}#s)", [
    "moved a.md -> {to}",
    "repaired index.md:1: a#s -> {to}#s",
  ])
}

test "a repair makes no other link short" with scenarios {
  (from, to) = each(("LICENSE", "terms.md"), ("a.markdown", "a.md"), ("a.md", "a.md.md"))
  check([(from, "a"), ("index.md", "[a]({from})")], "mv {from} {to}", "[a]({to})", [
    "moved {from} -> {to}",
    "repaired index.md:1: {from} -> {to}",
  ])
}

test "a link that still reaches its file, now as a short link, isn't changed" with scenarios {
  check([("LICENSE", "a"), ("index.md", "[a](LICENSE)")], "mv LICENSE LICENSE.md", "[a](LICENSE)", [
    "moved LICENSE -> LICENSE.md",
  ])
}

test "a moved page's short link goes on pointing at a missing page's place" with scenarios {
  check([("a.md", "a"), ("x/b.md", "[a](../a)")], "rm a.md; mv x/b.md index.md", "[a](a)", [
    "moved x/b.md -> index.md",
    "repaired index.md:1: ../a -> a",
    "broken index.md:1: a",
  ])
}

test "a broken link is short once its page appears, and follows it from then on" with scenarios {
  with_book([("index.md", "")], () => {
    write_file("book/index.md", "[a](a)")
    expect run().exit_code == 3
    give("echo a > a.md")
    expect run() == CommandResult { stdout: "checked 2 pages\n" }
    give("mv a.md b.md")
    expect run().exit_code == 0 and page("index.md") == "[a](b)"
  })
}

test "a broken link is short once its page appears, even if its own page moves at the same time"
    with scenarios {
  (path, repaired, exit_code) = each(("a", "../a", 0), ("a/.", "../a", 0), ("a/", "../a/", 3))
  with_book([("index.md", "")], () => {
    write_file("book/index.md", "[a]({path})")
    expect run().exit_code == 3
    give("echo a > a.md; mv index.md x/index.md")
    result = run()
    expect result.exit_code == exit_code and result.stderr == ""
    expect page("x/index.md") == "[a]({repaired})"
  })
}

test "a link whose file leaves is listed, though it now reads as a short link" with scenarios {
  (file, name) = each(("LICENSE", "LICENSE"), ("guide/a.png", "guide"), ("a.md", "a.md"))
  index = "[l]({name})"
  check([(file, "a"), ("{name}.md", "b"), ("index.md", index)], "rm {name}", index, [
    "broken index.md:1: {name} (another file has taken its place)",
  ])
}

test "a link whose file leaves is listed only once, and is then a short link to the page"
    with scenarios {
  with_book([("LICENSE", "a"), ("LICENSE.md", "b"), ("index.md", "[l](LICENSE)")], () => {
    give("rm LICENSE")
    expect run().exit_code == 3 and run().exit_code == 0
    give("mv LICENSE.md terms.md")
    expect run().exit_code == 0 and page("index.md") == "[l](terms)"
  })
}

test "a link follows its file, though a page would answer to its old path" with scenarios {
  files: List<(Str, Str)> = [("LICENSE", "a"), ("LICENSE.md", "b"), ("index.md", "[l](LICENSE)")]
  check(files, "mv LICENSE COPYING", "[l](COPYING)", [
    "moved LICENSE -> COPYING",
    "repaired index.md:1: LICENSE -> COPYING",
  ])
}

test "a short link whose page has left is listed, though a folder has its path" with scenarios {
  check([("a.md", "a"), ("index.md", "[a](a)")], "rm a.md; echo x > a/x.png", "[a](a)", [
    "broken index.md:1: a (another file has taken its place)",
  ])
}

const linked: List<(Str, Str)> = [("a.md", "a"), ("x/b.png", "b"), ("index.md", "[a](a#s)")]

test "a short link gets its .md if a file or a folder takes its path" with scenarios {
  repair = "repaired index.md:1: a#s -> a.md#s"
  if each(true, false) {
    check(linked, "mv x a", "[a](a.md#s)", ["moved x -> a", repair])
  } else {
    check(linked, each("mv x/b.png a", "echo c > a", "echo c > a/c.png"), "[a](a.md#s)", [repair])
  }
}

test "a short link stays short if a file takes its path only as part of a save" with scenarios {
  commands = each("mv a.md a; echo more > a.md; rm a", "echo more > a; mv a a.md")
  check(linked, commands, "[a](a#s)", [])
}

test "a short link stays short if its page moves into the folder that has taken its path"
    with scenarios {
  check(linked, "echo c > a/c.png; mv a.md a/index.md", "[a](a/index#s)", [
    "moved a.md -> a/index.md",
    "repaired index.md:1: a#s -> a/index#s",
  ])
}

test "a writer who never pauses doesn't keep a short link from getting its .md" with scenarios {
  with_book(linked, () => {
    _ = start_command("book")
    scenarios.wait(2s)
    give("echo c > a")
    for n in 0..10 { give("echo {n} > diary.md", gap: 300ms) }
    expect page("index.md") == "[a](a.md#s)"
  })
}

test "a link stays short if its page has moved on before a repair that had to wait" with scenarios {
  with_book(linked, () => {
    give("chmod -w index.md; mv a.md x.md")
    expect run().exit_code == 3
    give("chmod +w index.md; mv x.md y.md")
    expect run().exit_code == 0 and page("index.md") == "[a](y#s)"
  })
}

test "a link that an editor writes back is repaired again, in its own form" with scenarios {
  (text, repaired) = ("[a](a) [l](LICENSE)", "[a](b) [l](terms.md)")
  with_book([("a.md", "a"), ("LICENSE", "l"), ("index.md", text)], () => {
    give("mv a.md b.md; mv LICENSE terms.md")
    expect run().exit_code == 0 and page("index.md") == repaired
    write_file("book/index.md", text)
    expect run().exit_code == 0 and page("index.md") == repaired
  })
}

test "a short link follows a page that's found again, even if it was written since that left"
    with scenarios {
  with_book([("a.md", "a"), ("index.md", "[a](a)")], () => {
    give("mv a.md ../a.md")
    expect run().exit_code == 3
    write_file("book/new.md", "[a](a)")
    if each(true, false) { give("rm index.md") }
    expect run().exit_code == 3
    give("mv ../a.md b.md")
    expect run().exit_code == 0 and page("new.md") == "[a](b)"
  })
}

// What the last version without short links remembered of the handbook, in base64.
const old_memory = """
  cmVsaW5rJ3MgbWVtb3J5CoUse3d+A4fhmD3TggUHg6YaaECYGQD+aEVndWlkZYR8U8yD3p2s4cD3/OCEeQYFB82Eg6ZiG9A5
  P2sa1akOGmlAmAEZAP7gTmd1aWRlL3J1bGVzLm1khHxTzIPenazhwbW1WCC4aZK1j40ehZrJJv4A6xJF7Fe6phlYfDpRxEAI
  2rxwpuCEeQYFB82Eg6ZiG9A5P2sa1bJLGmxAmAAZAP7gSGluZGV4Lm1khHxTzIPenazhwbW1WCALdv3ixUzzvmbPdTTU439g
  WUcjiFO8jCyp5TJFx/nN5OCEeQYFB82Eg6ZiG9A5P2sa1bJLGmpAmAAZAP7gSHNldHVwLm1khHxTzIPenazhwbW1WCCJj5HW
  dk4SQ2u6YKaSdiSc8QBg3cOrSRTwHLk4LukVxOCEeQYFB82Eg6ZiG9A5P2sa1bJLGmtAmAAZAP7gYGBgowQkc7iVHaCxyaEI
  /AH0YQSN8ZMourHJZ+4R8AEFgmqXI+ZhRXNldHVwAUVzZXR1cEVzZXR1cEguLi9zZXR1cEVbc106IEBgYE5ndWlkZS9ydWxl
  cy5tZKII/AH0YQSN8ZMourHJZ+4R8AEIgmqXI+ZhRXNldHVwAEVzZXR1cEVzZXR1cEVzZXR1cEhbU2V0dXBdKEYjbGludXgB
  GB2Capcj5mJFZ3VpZGVFcnVsZXMAS2d1aWRlL3J1bGVzS2d1aWRlL3J1bGVzTS4vZ3VpZGUvcnVsZXNKKSBbUnVsZXNdKEBg
  YEhpbmRleC5tZKEI/AH0YQSN8ZMourHJZ+4R8AEHgmqXI+ZhRWluZGV4AEVpbmRleEVpbmRleEVpbmRleEdbSG9tZV0oQGBg
  SHNldHVwLm1kJbTx4VbWX+cVhHLwoRP3GPsmv7ZFSHMZP8Uyxr4Mb2o=
  """

test "a memory from before short links still serves, even for a move that it has missed"
    with scenarios {
  with_files(handbook, () => {
    write_file("mem", codec.from_base64(old_memory) else panic("it isn't base64"))
    if each(true, false) {
      expect run() == CommandResult { stdout: "checked 3 pages\n" }
    }

    give("mv setup.md guide/install.md")
    expect run() == CommandResult {
      stdout: """
        moved setup.md -> guide/install.md
        repaired guide/install.md:1: index -> ../index
        repaired guide/rules.md:1: ../setup -> install
        repaired index.md:1: setup#linux -> guide/install#linux
        checked 3 pages

        """,
    }
  })
}

test "the next run finishes the repairs of short links, wherever one is killed" with scenarios {
  with_book(handbook, () => {
    give("mv setup.md guide.md; mv guide/rules.md setup.md")
    operation = each(1..=240)
    was_cut = cut_run_short(operation)
    if operation == 240 { expect not was_cut }  // So no operation was left out.
    expect run().exit_code == 0
    expect page("index.md") == "[Setup](guide.md#linux) [Rules](./setup)"
    expect page("guide.md") == "[Home](index)" and page("setup.md") == "[s]: guide.md"
  })
}

test "a short link that came back into the folder by its old name is repaired" with scenarios {
  with_book([("a.md", "a"), ("index.md", "[a](../book/a)")], () => {
    give("mv ../book ../manual")
    expect run_command("manual --memory mem --once").stdout
      == "repaired index.md:1: ../book/a -> a\nchecked 2 pages\n"
  })
}

// Pages, plain files and folders compete for a few names. Each file holds its number first.
type Stem = a | b | c
type Ending = md | bare | markdown | twice
data Rename { file: Number, folder: Stem?, stem: Stem, ending: Ending }
type Number = Int where 0 <= it < 4
type Renames = List<(Rename, Bool)> where it.size <= 8

table suffix(ending: Ending) -> Str {
  :md       => ".md"
  :bare     => ""
  :markdown => ".markdown"
  :twice    => ".md.md"
}

fn exists(path: Str) -> Bool {
  io.Folder.open_to_read("book").exists(path) catch _ { false }
}

// README.md's rule for what a short link reaches, by the disk.
fn reached_by(path: Str) -> Text {
  if exists(path) { path } else { "{path}.md" }
}

fn paths_in_index() -> List<Text> {
  page("index.md").lines().map(line => copy line.trim_prefix("[](").trim_suffix(")"))
}

test "whatever names the files take, each link reaches its own, and is short if it was and can be" (
  renames: Renames,
) with scenarios {
  files: List<(Str, Str)> = [("a.md", "0"), ("b.md", "1"), ("c/a.md", "2"), ("b", "3")]
  with_book([("index.md", "[](a)\n[](b.md)\n[](c/a)\n[](b)")] + files, () => {
    var places = files.map(file => copy file.0), settled = places
    for at, (rename, then_run) in renames {
      folder = rename.folder.map(stem => "{stem.name}/") else ""
      to = "{folder}{rename.stem.name}{suffix(rename.ending)}"
      if not exists(to) and not places.has(folder.trim_suffix("/")) {
        give("mv {places[rename.file]} {to}")
        places[rename.file] = to
      }

      if not then_run and at < renames.size - 1 { continue }
      before = paths_in_index()
      result = run()
      expect result.exit_code == 0 and result.stderr == ""
      for file, path in paths_in_index() {
        (place, was_short) = (places[file], before[file] != settled[file])
        expect reached_by(path) == place
        if path == before[file] { continue }
        can_be_short = place.ends_with(".md") and not exists(place.trim_suffix(".md"))
        expect (path != place) == (was_short and can_be_short)
      }

      settled = places
    }
  })
}
