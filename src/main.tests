// The command line, how a run starts and ends, and where its log goes.
import sim
import server/scenarios { CommandResult, run_command, start_command, write_file }
import ./end_to_end/book { log, move, page }
import ./end_to_end/sample { index, setup, with_handbook, with_watcher }

test "the command line is checked" with scenarios {
  with_handbook(() => {
    expect run_command(each("", "book --wait 0s", "book --wait soon")).exit_code == 2
    expect run_command("--help").stdout.contains("--wait DURATION")
  })
}

test "a folder that's missing, or goes missing, ends the run" with scenarios {
  with_watcher(process => {
    expect run_command("nowhere").exit_code == 1
    io.rename("book", "elsewhere") catch e { panic("{e}") }
    expect process.wait_for_exit(5s) == 1
    expect process.stderr() == "relink: book was moved or removed\n"
  })
}

test "a second watcher refuses to start" with scenarios {
  with_watcher(_ => {
    second = run_command("book")
    expect second.exit_code == 1 and second.stderr == "relink: another relink is watching book\n"
  })
}

test "a move that's still waiting is repaired before a signal ends the run" with scenarios {
  with_watcher(process => {
    move("guide/style.md", "guide/tone.md")
    scenarios.wait(each(0s, 500ms, 1s))
    process.signal(:term)
    expect process.wait_for_exit(5s) == 143
    expect page("index.md") == "[Setup](setup.md#linux) and [Style](guide/tone.md)\n"
  })
}

test "a signal in the middle of a save doesn't make it a move" with scenarios {
  with_watcher(process => {
    move("setup.md", "setup-old.md")
    process.signal(:int)
    scenarios.wait(500ms)
    write_file("book/setup.md", setup)
    expect process.wait_for_exit(5s) == 130 and page("index.md") == index
  })
}

test "each line of the log is on one of the outputs, whenever the reader leaves" with scenarios {
  with_watcher(process => {
    move("setup.md", "guide/install.md")
    operation = 5 * each(1..=60)
    (_, closed) = sim.pause_at_file_operation(
      operation,
      1m,
      () => scenarios.wait(2s),
      _ => process.close_output(),
    )

    if operation == 300 { expect closed is none }  // So the whole round was tried.
    whole = """
      moved setup.md -> guide/install.md
      repaired guide/install.md:3: index.md -> ../index.md
      repaired guide/install.md:3: guide/logo.png -> logo.png
      repaired guide/style.md:1: ../setup.md -> install.md
      repaired index.md:1: setup.md#linux -> guide/install.md#linux

      """
    rest = whole.strip_prefix(log(process)) else panic("the log is wrong")
    warning = "relink: the log can't be written to standard output, so it goes on here\n"
    expect process.stderr() == if rest.is_empty() { "" } else { warning + rest }
    expect process.exit_code() == if rest.is_empty() { none } else { some(141) }
  })
}

test "--once lists the broken links, changes nothing, and says whether there were any"
    with scenarios {
  with_handbook(() => {
    expect run_command("book --once") == CommandResult { stdout: "checked 3 pages\n" }
    move("guide/style.md", "guide/tone.md")
    expect run_command("book --once") == CommandResult {
      exit_code: 3,
      stdout: "broken index.md:1: guide/style.md\nchecked 3 pages\n",
    }

    expect page("index.md") == index
  })
}

test "--once may run beside a watcher, and leaves the repairs to it" with scenarios {
  with_watcher(process => {
    check = start_command("book --once")
    scenarios.wait(Duration.from_ms(10 * each(0..15)))
    move("guide/style.md", "guide/tone.md")
    exit_code = check.wait_for_exit(5s)
    expect (exit_code, check.stdout()[..]) is (0, "checked 3 pages\n")
      | (3, "broken index.md:1: guide/style.md\nchecked 3 pages\n")
    expect log(process).ends_with("repaired index.md:1: guide/style.md -> guide/tone.md\n")
  })
}
