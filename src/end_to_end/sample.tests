// The small handbooks that most tests of a watcher start from.
import server/scenarios { HostProcess }
import ./book { watch, with_files, with_watcher_of }

pub const index = "[Setup](setup.md#linux) and [Style](guide/style.md)\n"
pub const setup = "# Setup\n\n[Home](index.md) ![](guide/logo.png)\n"
pub const style = "[Setup](../setup.md) ![](logo.png)\n"

pub fn with_handbook(scene: fn()) {
  with_files(
    [("index.md", index), ("setup.md", setup), ("guide/style.md", style), ("guide/logo.png", "")],
    scene,
  )
}

pub fn with_watcher(scene: fn(HostProcess)) { with_handbook(() => scene(watch())) }

pub fn with_two_targets(scene: fn(HostProcess)) {
  with_watcher_of([("index.md", "[a](a.md) [c](c.md)"), ("a.md", ""), ("c.md", "")], scene)
}
