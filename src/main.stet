// relink FOLDER [--wait DURATION]
import cli
import io
import ./feed
import ./watcher

// Watches a folder of Markdown pages, and repairs their relative links when files or folders move.
data Options {
  folder: cli.File,  // the top of the documentation
  wait: Wait = 1s,   // how long an old name has to come back, for its rename to count as a save
}

Options is cli.Cli { folder as "FOLDER", wait as "--wait DURATION" }

type Wait = Duration where it > 0s, "has to be more than 0s"

fn main() -> u8 {
  Options { folder, wait } = cli.read<Options>("relink") catch e { return cli.report(e) }
  watcher.run(folder.path(), wait) catch e {
    return match e {
      io.Error(failure) => io.report(1, "relink: {failure}")
      feed.TopIsGone(_) => io.report(1, "relink: {folder} was moved or removed")
    }
  }

  0
}
