// Renames pictures at random, whether or not they have links, and then follows each link.
import io
import server/scenarios { read_file, start_command, write_file }
import ../main

type Picture = Int where 0 <= it < 4
type Number = Int where 0 <= it < 6

type Step =
  | rename(Picture, Number)
  | push_along(Picture, Picture, Number)  // The second takes the name that the first has left.
  | trade(Picture, Picture, Trade)
  | replace(Picture, Picture, Replacement)  // The second, if it has no link, replaces the first.
  | save(Picture, Replacement)

type Trade = by_swap | by_spare_name | by_other_kind | by_backup | by_two_backups
type Replacement = straight | after_backup

// A gap follows each rename of a step, and a pause follows the whole step.
table Gap     | time: Duration {
  no_gap      | 0s
  short       | 5ms
  in_scan     | 53ms
  after_round | 200ms
}

table Pause | time: Duration {
  no_pause  | 0s
  one_wait  | 1003ms
  long      | 2s
}

type Steps = List<(Step, Gap, Pause)> where it.size <= 10

// `names` has each picture's name, until it's used to replace another.
data Album { docs: io.Folder, names: List<Text?>, gap: Duration = 0s }

// Nothing is synced, since that would give the watcher a turn.
fn Album.rename(self, renames: [(Str, Str)]) {
  for (from, to) in renames {
    @docs.rename(from, to, durable: false)
    if @gap > 0s { scenarios.wait(@gap) }
  }
}

fn Album.replace(self, name: Str, new: Str, replacement: Replacement) {
  if replacement is :after_backup { @rename([(name, "{name}.bak")]) }
  @rename([(new, name)])
}

fn Album.two_names(self, first: Picture, second: Picture) -> (Text, Text)? {
  if first == second { none } else { (try @names[first], try @names[second]) }
}

fn Album.take_step(edit self, step: Step) {
  match step {
    :rename(_, number) | :push_along(_, _, number) if @docs.exists("{number}.png") => {}
    :rename(picture, number) => {
      @rename([(@names[picture] else return, "{number}.png")])
      @names[picture] = "{number}.png"
    }
    :push_along(first, second, number) => {
      (a, b) = @two_names(first, second) else return
      @rename([(a, "{number}.png"), (b, a)])
      @names[first] = "{number}.png"
      @names[second] = a
    }
    :trade(first, second, trade) => {
      (a, b) = @two_names(first, second) else return
      match trade {
        :by_swap => expect @docs.swap(a, b, durable: false)
        :by_spare_name => @rename([(a, "spare.png"), (b, a), ("spare.png", b)])
        :by_other_kind => @rename([(a, "tmp"), (b, a), ("tmp", b)])
        :by_backup => @rename([(a, "a.tmp"), (b, a), ("a.tmp", b)])
        :by_two_backups => @rename([(a, "a.tmp"), (b, "b.tmp"), ("a.tmp", b), ("b.tmp", a)])
      }

      @names.swap(first, second)
    }
    :replace(first, second, replacement) => {
      (a, b) = @two_names(first, second) else return
      @replace(a, b, replacement)
      @names[second] = none
    }
    :save(picture, replacement) => {
      name = @names[picture] else return
      file = @docs.open_to_write("tmp", durable: false)
      file.write_at(0, "saved")
      file.close()
      @replace(name, "tmp", replacement)
    }
  }
}

fn play(linked: [Picture], steps: [(Step, Gap, Pause)]) {
  for picture in 0..4 { write_file("docs/{picture}.png", "") }
  write_file("docs/index.md", linked.map(picture => "![]({picture}.png)\n").join(""))
  names = List.filled_by(4, picture => some("{picture}.png"))
  var album = Album { docs: io.Folder.open_to_edit("docs"), names }
  process = start_command(each("docs", "docs --memory mem"))
  scenarios.wait(1s)

  for (step, gap, pause) in steps {
    if step is :replace(_, second, _) and linked.has(second) { continue }
    album.gap = gap.time
    album.take_step(step)
    if pause.time > 0s { scenarios.wait(pause.time) }
  }

  scenarios.wait(5s)
  links = linked.map(picture => "![]({album.names[picture] else panic("it was used up")})\n")
  expect read_file("docs/index.md") == links.join("")
  expect not process.stdout().contains("broken") and process.stderr() == ""
}

fn renumber(linked: [Picture], steps: [(Step, Gap, Pause)]) {
  scenarios.run(main.main, autostart: false, () => play(linked, steps) catch e { panic("{e}") })
}

test "after any renaming of pictures, each link shows its own, or the one that replaced it" (
  linked: Set<Picture>,
  steps: Steps,
) with scenarios {
  renumber(linked.keys(), steps)
}

test "links follow two pictures that are swapped, though one is saved within the wait"
    with scenarios {
  gap = each(Gap.all)
  renumber(
    [0, 1],
    [
      (:trade(0, 1, :by_swap), gap, :no_pause),
      (:save(each(0, 1), each(Replacement.all)), gap, :long),
    ],
  )
}

test "links don't follow a picture to a temporary name when an unlinked one takes its own"
    with scenarios {
  renumber(
    [1],
    [
      (:trade(1, 0, :by_other_kind), :in_scan, :no_pause),
      (:save(0, :after_backup), :in_scan, :long),
    ],
  )
}

test "an unlinked picture stays old if another takes its name while it's set aside" with scenarios {
  renumber(
    [0],
    [
      (:trade(1, 2, :by_two_backups), :in_scan, :no_pause),
      (:trade(0, 2, :by_two_backups), :in_scan, :no_pause),
    ],
  )
}

test "an unlinked picture stays old if it's set aside during a scan that missed it" with scenarios {
  renumber(
    [2],
    [
      (:push_along(1, 0, 4), :in_scan, :no_pause),
      (:trade(0, 2, :by_two_backups), :after_round, :no_pause),
    ],
  )
}

test "an unlinked picture stays old if it takes a temporary name that a scan has just seen"
    with scenarios {
  renumber(
    [1],
    [
      (:replace(1, 0, :after_backup), :no_gap, :one_wait),
      (:save(2, :after_backup), :short, :no_pause),
      (:trade(3, 1, :by_other_kind), :after_round, :no_pause),
    ],
  )
}

test "an unlinked picture stays old if a scan is ahead of the reports about it" with scenarios {
  renumber(
    [0],
    [
      (:trade(2, 0, :by_other_kind), :no_gap, :one_wait),
      (:save(1, :after_backup), :no_gap, :no_pause),
      (:trade(2, 0, :by_other_kind), :in_scan, :one_wait),
    ],
  )
}

test "a picture is replaced, not displaced, by an unlinked one that was just saved" with scenarios {
  renumber(
    [0],
    [
      (:save(1, :after_backup), :in_scan, :one_wait),
      (:save(1, :after_backup), :short, :no_pause),
      (:replace(0, 1, :after_backup), :no_gap, :one_wait),
    ],
  )
}

test "a picture is followed though it was saved with the bytes that another had" with scenarios {
  renumber(
    [0],
    [
      (:save(1, :straight), :no_gap, :long),
      (:save(1, :after_backup), :no_gap, :no_pause),
      (:save(0, :after_backup), :short, :no_pause),
      (:rename(0, 4), :no_gap, :long),
    ],
  )
}

test "pictures trade names though all were just saved with the same bytes" with scenarios {
  renumber(
    [0],
    [
      (:save(2, :straight), :no_gap, :long),
      (:save(1, :after_backup), :no_gap, :no_pause),
      (:save(0, :after_backup), :no_gap, :no_pause),
      (:save(2, :straight), :short, :no_pause),
      (:trade(0, 1, :by_spare_name), :no_gap, :long),
    ],
  )
}

test "a picture isn't displaced by being saved with the bytes of an unlinked one that has left"
    with scenarios {
  renumber(
    [2],
    [
      (:save(1, :straight), :no_gap, :long),
      (:save(2, :after_backup), :no_gap, :no_pause),
      (:replace(1, 0, :straight), :no_gap, :long),
    ],
  )
}

test "a picture isn't displaced by being saved with the bytes of one whose replacement is saved too"
    with scenarios {
  renumber(
    [0],
    [
      (:save(2, :straight), :no_gap, :long),
      (:replace(2, 1, :straight), :no_gap, :no_pause),
      (:save(2, :straight), :no_gap, :no_pause),
      (:save(0, :straight), :no_gap, :long),
    ],
  )
}
