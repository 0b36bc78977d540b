// A memory is used with another folder than the one that it was made for.
import server/scenarios { CommandResult, read_file, read_file_bytes, run_command, write_file }
import ./end_to_end/book { give, page, with_files }

const link = "[r](../README.md)"

fn with_docs(scene: fn()) {
  with_files([("README.md", "R"), ("docs/index.md", link)], scene)
}

fn run_on(folder: Str) -> CommandResult { run_command("{folder} --memory mem --once") }

fn check_refused(folder: Str, side: Str) {
  before = read_file_bytes("mem")
  expect run_on(folder)
    == CommandResult { exit_code: 1, stderr: "relink: mem was made for a folder {side} {folder}\n" }

  expect read_file_bytes("mem") == before
}

test "a memory is refused for the folder above or below its own" with scenarios {
  with_docs(() => {
    (first, second, side) = each(("book/docs", "book", "below"), ("book", "book/docs", "above"))
    expect run_on(first).exit_code == 0
    check_refused(second, side)
    expect page("README.md") == "R" and page("docs/index.md") == link
  })
}

test "a memory of a folder with pages below it still serves once that's moved or copied"
    with scenarios {
  with_docs(() => {
    expect run_on("book").exit_code == 0
    give("{each("mv", "cp -r")} ../book ../manual; mv ../manual/README.md ../manual/home.md")
    expect run_on("manual").exit_code == 0
    expect read_file("manual/docs/index.md") == "[r](../home.md)"
  })
}

const folders: List<Str> = ["", "/a", "/a/b", "/a/b/c"]

// What becomes of the whole book after the memory is made, and its name then.
const fates: List<(Str, Str)> = [
  ("echo x > .unchanged", "book"),
  ("mv ../book ../manual", "manual"),
  ("cp -r ../book ../clone; mv ../book ../old; mv ../clone ../book", "book"),
]

// Leaves the memory as earlier versions wrote it.
fn forget_path() {
  {
    (opened, knowledge, known_pages) = memory_file.open("mem", _ => {})
    var file = opened
    file.save(Knowledge { ..knowledge, top_path: none }, known_pages)
  } catch _ {
    panic("the memory can't be rewritten")
  }
}

test "of any two folders on one path, a memory serves just its own, and no page changes"
    with scenarios {
  with_files([], () => {
    text = "[up](../index.md) [top](../../index.md)"
    for folder in folders { write_file("book{folder}/index.md", "{folder} {text}") }
    (own, other) = (each(folders), each(folders))
    expect run_on("book{own}").exit_code == 0

    (commands, name) = each(fates)
    if not commands.starts_with("cp") and each(false, true) { forget_path() }
    give(commands)
    if own == other {
      expect run_on("{name}{other}").exit_code == 0
    } else {
      check_refused("{name}{other}", if own.size < other.size { "above" } else { "below" })
    }

    for folder in folders {
      expect read_file("{name}{folder}/index.md") == "{folder} {text}"
    }
  })
}

test "a memory serves a folder that's moved or copied to above or below its old path"
    with scenarios {
  with_docs(() => {
    expect run_on("book/docs").exit_code == 0
    folder = each("book", "book/docs/v1")
    give("{each("mv", "cp -r")} docs ../spare; mv ../book ../old; mv ../spare ../{folder}")
    expect run_on(folder) == CommandResult { stdout: "checked 1 page\n" }
  })
}

test "a memory is refused for a new folder below its own, even one that its pages were moved into"
    with scenarios {
  with_docs(() => {
    expect run_on("book").exit_code == 0
    give(each("echo new > new/README.md", "mv README.md new/README.md; mv docs new/docs"))
    check_refused("book/new", "above")
  })
}
