// relink FOLDER [--wait DURATION] [--memory FILE] [--once]
import cli
import io
import sockets
import ./feed
import ./memory as memories
import ./memory_file
import ./watcher

// Watches a folder of Markdown pages, and repairs their relative links when files or folders move.
data Options {
  folder: cli.File,  // the top of the documentation
  wait: Wait = 1s,  // how long an old name has to come back, for its rename to count as a save
  memory: cli.File?,  // keep what's known of the tree here, to catch up on moves that aren't seen
  once: Bool,  // do only the start's work, and exit with 3 if a link is left broken or unrepaired
}

Options is cli.Cli {
  folder as "FOLDER", wait as "--wait DURATION", memory as "--memory FILE"
}

type Wait = Duration where it > 0s, "has to be more than 0s"

// After a signal, how long the last repairs may take before the program is ended anyway.
const grace = 1m

fn watch(options: Options) -> u8 {
  Options { folder, wait, memory, once } = options
  has_bad_links = {
    if memory is some(file) and memory_file.is_in_sight(file.path(), folder.path()) {
      return io.report(2, "relink: {file} is in {folder}, so it needs a hidden name or folder")
    }

    watcher.run(folder.path(), wait, memory?.path(), once)
  } catch e {
    return match e {
      io.Error(failure) => io.report(1, "relink: {failure}")
      feed.TopIsGone(_) => io.report(1, "relink: {folder} was moved or removed")
      watcher.AlreadyWatched(_) => io.report(1, "relink: another relink is watching {folder}")
      memory_file.NotAMemory(file) =>
        io.report(1, "relink: {file.name} is damaged, or isn't a memory")
      memories.WrongFolder(wrong) =>
        io.report(1, "relink: {wrong.name} was made for a folder {wrong.side.name} {folder}")
    }
  }

  if once and has_bad_links { 3 } else { 0 }
}

fn main() -> u8 {
  options = cli.read<Options>("relink") catch e { return cli.report(e) }
  (exit_code, received) =
    sockets.until_signal([:int, :term, :hup], options.wait + grace, () => watch(options))
  if received is some(signal) { Signals.exit_with_signal(signal) }
  exit_code
}
