import sim
import server/scenarios { read_file, remove_file, run_command, start_command, write_file }

// Replaces "old" with "new", and prints what's left in the folder.
fn replace_once() -> u8 {
  {
    root = io.Folder.open_to_edit("docs")
    outcome = {
      _ = replace(root, "a.md", "old", "new")
      "replaced"
    } catch e {
      "{e.reason.name}"
    }

    Console.print("{outcome} {root.list_names().size catch _ { -1 }}")
  } catch _ {
    return 1
  }

  0
}

// A disk that can't swap two files is like NFS.
fn with_page(can_swap: Bool, scene: fn()) {
  scenarios.run(replace_once, autostart: false, files: [("docs/a.md", "old")], () => {
    scenarios.main_host().edit_disk(disk => { disk.supports_swaps = can_swap })
    scene()
  })
}

test "an unchanged page is replaced, and no draft is left" with scenarios {
  with_page(can_swap: each(true, false), () => {
    expect run_command("").stdout == "replaced 1\n" and read_file("docs/a.md") == "new"
    expect run_command("").stdout == "changed 1\n" and read_file("docs/a.md") == "new"
  })
}

test "an edit survives, whenever it comes" with scenarios {
  with_page(can_swap: true, () => {
    operation = each(1..=80)
    (result, written) = sim.pause_at_file_operation(
      operation,
      1m,
      () => run_command(""),
      _ => write_file("docs/a.md", "edited"),
    )

    if operation == 80 { expect written is none }  // So no operation was left out.
    expect read_file("docs/a.md") == if written is none { "new" } else { "edited" }
    expect result.stdout is "replaced 1\n" | "changed 1\n"
  })
}

test "a page that's removed isn't brought back" with scenarios {
  with_page(can_swap: true, () => {
    (_, removed) = sim.pause_at_file_operation(
      each(1..=80),
      1m,
      () => run_command(""),
      _ => remove_file("docs/a.md"),
    )

    expect (read_file("docs/a.md") is none) == (removed is not none)
  })
}

test "without swaps, a change is only lost between the last check and the rename" with scenarios {
  with_page(can_swap: false, () => {
    change: Text? = each(some("edited"), none)
    var lost_at = List<Int>(), last_noticed = 0
    for operation in 1..=80 {
      write_file("docs/a.md", "old")
      (result, changed) = sim.pause_at_file_operation(
        operation,
        1m,
        () => run_command(""),
        _ => {
          if change is some(text) {
            write_file("docs/a.md", text)
          } else {
            remove_file("docs/a.md")
          }
        },
      )

      if operation == 80 { expect changed is none }  // So no operation was left out.
      if result.stdout.starts_with("changed") { last_noticed = operation }
      if changed is not none and read_file("docs/a.md") != change { lost_at.push(operation) }
    }

    // These are the end of the check, the swap that's refused, and the rename.
    expect lost_at == [last_noticed + 1, last_noticed + 2, last_noticed + 3]
  })
}

test "a kill or a power cut leaves the old page or the new one" with scenarios {
  with_page(can_swap: each(true, false), () => {
    cuts_power = each(false, true)
    _ = sim.pause_at_file_operation(
      each(1..=80),
      1m,
      () => start_command("").wait_for_exit(1m),
      _ => if cuts_power { scenarios.power_loss() } else { scenarios.kill() },
    )

    expect read_file("docs/a.md") is some("old" | "new")
  })
}

test "whichever call fails, the answer says whether the page was replaced" with scenarios {
  with_page(can_swap: each(true, false), () => {
    call = each(0..=80)
    scenarios.main_host().edit_disk(disk => { disk.failing_calls = [call] })
    printed = run_command("").stdout
    is_unused = scenarios.main_host().edit_disk(disk => disk.failing_calls.pop() is not none)

    if call == 80 { expect is_unused }  // So no call was left out.
    expect read_file("docs/a.md") == if printed.starts_with("replaced") { "new" } else { "old" }
  })
}
