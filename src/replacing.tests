import sim
import server/scenarios { read_file, run_command, start_command, write_file }

// Replaces "old" with "new", and prints what's left in the folder.
fn replace_once() -> u8 {
  {
    root = io.Folder.open_to_edit("docs")
    outcome = {
      _ = replace(root, "a.md", "old", "new")
      "replaced"
    } catch e {
      "{e.reason.name}"
    }

    Console.print("{outcome} {root.list_names().size catch _ { -1 }}")
  } catch _ {
    return 1
  }

  0
}

fn with_page(scene: fn()) {
  scenarios.run(replace_once, autostart: false, files: [("docs/a.md", "old")], scene)
}

test "an unchanged page is replaced, and no draft is left" with scenarios {
  with_page(() => {
    expect run_command("").stdout == "replaced 1\n" and read_file("docs/a.md") == "new"
    expect run_command("").stdout == "changed 1\n" and read_file("docs/a.md") == "new"
  })
}

test "an edit survives, whenever it comes" with scenarios {
  with_page(() => {
    operation = each(1..=80)
    (result, written) = sim.pause_at_file_operation(
      operation,
      1m,
      () => run_command(""),
      _ => write_file("docs/a.md", "edited"),
    )

    if operation == 80 { expect written is none }  // So no operation was left out.
    expect read_file("docs/a.md") == if written is none { "new" } else { "edited" }
    expect result.stdout is "replaced 1\n" | "changed 1\n"
  })
}

test "a page that's removed isn't brought back" with scenarios {
  with_page(() => {
    (_, removed) = sim.pause_at_file_operation(
      each(1..=80),
      1m,
      () => run_command(""),
      _ => scenarios.remove_file("docs/a.md"),
    )

    expect (read_file("docs/a.md") is none) == (removed is not none)
  })
}

test "a kill or a power cut leaves the old page or the new one" with scenarios {
  with_page(() => {
    cuts_power = each(false, true)
    _ = sim.pause_at_file_operation(
      each(1..=80),
      1m,
      () => start_command("").wait_for_exit(1m),
      _ => if cuts_power { scenarios.power_loss() } else { scenarios.kill() },
    )

    expect read_file("docs/a.md") is some("old" | "new")
  })
}

test "whichever call fails, the answer says whether the page was replaced" with scenarios {
  with_page(() => {
    call = each(0..=80)
    scenarios.main_host().edit_disk(disk => { disk.failing_calls = [call] })
    printed = run_command("").stdout
    is_unused = scenarios.main_host().edit_disk(disk => disk.failing_calls.pop() is not none)

    if call == 80 { expect is_unused }  // So no call was left out.
    expect read_file("docs/a.md") == if printed.starts_with("replaced") { "new" } else { "old" }
  })
}
