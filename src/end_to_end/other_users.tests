// Pages in a shared folder. The simulated disk's `user` is the one whose rights relink has.
import file_details
import io
import sim
import server/scenarios
import ./book { Report, Witness, give, page, run, with_book }

const root_user = 0
const me = 1000
const colleague = 1001

fn act_as(user: Int) {
  scenarios.main_host().edit_disk(disk => { disk.user = user })
}

// Call this as root.
fn give_to(user: Int, path: Str) {
  file_details.set_metadata(io.Folder.open_to_edit("."), path, mode: 0o664, user: user) catch e {
    panic("{e}")
  }
}

fn move_under_colleague(witness: Witness) {
  give_to(me, "book/mine.md")
  give_to(colleague, "book/index.md")
  file = io.open_to_write("book/index.md")
  act_as(me)

  expect witness.observe(() => give("mv a.md b.md")) == Report {
    log: "moved a.md -> b.md\nrepaired mine.md:1: a.md -> b.md\n",
    warnings: "relink: can't repair index.md yet: access is denied\n",
  }

  file.write_at(page("index.md").size, "New text")
  file.close()
  expect page("mine.md") == "[a](b.md)" and page("index.md") == "[a](a.md)New text"
  expect file_details.metadata("book/index.md", follow: true)?.user == colleague
}

test "a colleague's open page is left for a run that can tell when it's closed" with scenarios {
  with_book([("a.md", "a"), ("index.md", "[a](a.md)"), ("mine.md", "[a](a.md)")], () => {
    witness = each(Witness.all)
    move_under_colleague(witness) catch e { panic("{e}") }
    if witness.has_memory() {
      act_as(each(root_user, colleague))
      expect run().exit_code == 0 and page("index.md") == "[a](b.md)New text"
    }
  })
}

// Returns the page, open for writing. A new version of it has the same bytes.
fn open_page(owner: Int, saves_first: Bool) -> io.File {
  user = scenarios.main_host().edit_disk(disk => replace(edit disk.user, owner))
  if saves_first { give("cp index.md .new; mv .new index.md") }
  act_as(root_user)
  file = io.open_to_write("book/index.md", durable: false) catch e { panic("{e}") }
  act_as(user)
  file
}

test "what's written to an open page is kept, whoever owns it, and whenever it was opened"
    with scenarios {
  set_time_limit(120s)
  with_book([("a.md", "a"), ("index.md", "[a](a.md)")], () => {
    (user, owner) = (each(root_user, me), each(me, colleague))
    saves_first = each(false, true)
    give_to(owner, "book/index.md")
    give("mv a.md b.md")
    act_as(user)

    operation = each(1..=220)
    (_, opened) = sim.pause_at_file_operation(
      operation,
      1m,
      () => run(),
      _ => open_page(colleague, saves_first),
    )

    if operation == 220 { expect opened is none }  // So no operation was left out.
    file = take opened else return
    {
      file.write_at(file.size(), "New text")
      file.close()
    } catch e {
      panic("{e}")
    }

    expect page("index.md").ends_with(".md)New text")
  })
}
