// relink FOLDER [--wait DURATION] [--once]
import cli
import io
import sockets
import ./feed
import ./watcher

// Watches a folder of Markdown pages, and repairs their relative links when files or folders move.
data Options {
  folder: cli.File,  // the top of the documentation
  wait: Wait = 1s,  // how long an old name has to come back, for its rename to count as a save
  once: Bool,  // do only the start's work, and exit with 3 if a link is left broken or unrepaired
}

Options is cli.Cli { folder as "FOLDER", wait as "--wait DURATION" }

type Wait = Duration where it > 0s, "has to be more than 0s"

// After a signal, how long the last repairs may take before the program is ended anyway.
const grace = 1m

fn watch(options: Options) -> u8 {
  Options { folder, wait, once } = options
  has_bad_links = watcher.run(folder.path(), wait, once) catch e {
    return match e {
      io.Error(failure) => io.report(1, "relink: {failure}")
      feed.TopIsGone(_) => io.report(1, "relink: {folder} was moved or removed")
      watcher.AlreadyWatched(_) => io.report(1, "relink: another relink is watching {folder}")
    }
  }

  if once and has_bad_links { 3 } else { 0 }
}

fn main() -> u8 {
  options = cli.read<Options>("relink") catch e { return cli.report(e) }
  (exit_code, received) =
    sockets.until_signal([:int, :term, :hup], options.wait + grace, () => watch(options))
  if received is some(signal) { Signals.exit_with_signal(signal) }
  exit_code
}
