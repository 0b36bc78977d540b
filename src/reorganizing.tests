// Reorganizes a handbook at random, and then follows its links as a reader would. Each page says
// which one it is, and each link says which page it's for, so this needs none of the program's
// code.
import io
import server/scenarios { read_file, start_command, write_file }
import ./main

table Folder | prefix: Str {
  top        | ""
  x          | "x/"
  y          | "y/"
  xy         | "x/y/"
}

type Name = a | b | c | d
type PageNumber = Int where 0 <= it < 3

type Step =
  | move_page(PageNumber, Folder, Name)
  | move_folder(Folder, Folder)
  | save_in_place(PageNumber)
  | save_by_rename(PageNumber)
  | save_with_backup(PageNumber)

// The second pause ends about when a repair begins, and the third after it has finished.
table Pause | time: Duration {
  short     | 5ms
  one_wait  | 1003ms
  long      | 2s
}

type Steps = List<(Step, Pause)> where it.size <= 12

fn text_of(number: Int, paths: [Text]) -> Text {
  var text = "page {number}\n"
  for target, path in paths { text.add("[{target}]({path}#s{target})\n") }
  text
}

// `paths` has where each page is.
fn take_step(docs: io.Folder, step: Step, edit paths: List<Text>) {
  match step {
    :move_page(number, folder, name) => {
      to = "{folder.prefix}{name.name}.md"
      if docs.exists(to) { return }
      if folder is not :top { docs.make_folders(folder.prefix.trim_suffix("/")) }
      docs.rename(paths[number], to)
      paths[number] = to
    }
    :move_folder(from, to) => {
      (source, target) = (from.prefix.trim_suffix("/"), to.prefix.trim_suffix("/"))
      if to.prefix.starts_with(from.prefix) or to is :top { return }
      if not docs.exists(source) or docs.exists(target) { return }
      if to is :xy { docs.make_folders("x") }
      docs.rename(source, target)
      for edit path in paths {
        if path.strip_prefix(from.prefix) is some(rest) { path = "{to.prefix}{rest}" }
      }
    }
    :save_in_place(number) => write_file("docs/{paths[number]}", docs.read(paths[number]))
    :save_by_rename(number) => {
      write_file("docs/unsaved", docs.read(paths[number]))
      docs.rename("unsaved", paths[number], durable: false)
    }
    :save_with_backup(number) => {
      bytes = docs.read(paths[number])
      docs.rename(paths[number], "backup.txt", durable: false)
      write_file("docs/{paths[number]}", bytes)
    }
  }
}

fn follow_link(page: Str, link: Str) -> Text {
  var names = page.split('/').map(name => copy name)
  _ = names.pop()
  for name in link.split('/') {
    if name == ".." { expect names.pop() is not none } else { names.push(name) }
  }

  names.join("/")
}

test "every link reaches its page and section after any reorganization" (steps: Steps)
    with scenarios {
  var paths: List<Text> = ["a.md", "b.md", "x/a.md"]
  files: List<(Text, Text)> = [
    ("docs/a.md", text_of(0, paths)),
    ("docs/b.md", text_of(1, paths)),
    ("docs/x/a.md", text_of(2, ["../a.md", "../b.md", "a.md"])),
  ]

  scenarios.run(main.main, autostart: false, () => {
    for (path, text) in files { write_file(path, text) }
    process = start_command("docs")
    scenarios.wait(1s)
    for (step, pause) in steps {
      take_step(io.Folder.open_to_edit("docs"), step, edit paths) catch e { panic("{e}") }
      scenarios.wait(pause.time)
    }

    scenarios.wait(5s)
    for number, path in paths {
      text = read_file("docs/{path}") else ""
      links = text.lines()[1..].map(line => copy line["[0](".size..line.size - "#s0)".size])
      expect text == text_of(number, links)
      expect links.map(link => follow_link(path, link)) == paths
    }

    expect not process.stdout().contains("broken") and process.stderr() == ""
  })
}
