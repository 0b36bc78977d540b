// What the program prints. Moves, repairs and broken links go to standard output, or to standard
// error once that has failed.
import io
import system
import ./moves { Move, Moves }
import ./pages { Link, Page, Repair }

// What's wrong with the tree now. Each thing is only reported when it first appears.
pub type Findings {
  broken: Map<(Text, Text), List<Text>> = Map(),  // the lines to print, by page and destination
  warnings: Set<Text> = Set(),
}

pub fn Findings.new() -> Findings { Findings {} }

pub fn Findings.add_broken(edit self, page: Str, link: Link) {
  @broken.get_or_insert((page, shown(link)), []).push("broken {page}:{link.line}: {shown(link)}")
}

pub fn Findings.add_warning(edit self, message: Str) { @warnings.add(message) }
pub fn Findings.has_broken_links(self) -> Bool { not @broken.is_empty() }

// A page's broken links are listed again if it moves, even to a name that had the same ones.
pub fn Findings.forget_moved_pages(edit self, moves: Moves) {
  @broken.retain((key, _) => moves.origin_of(key.0) == key.0)
}

pub fn Findings.print_new(self, since: Findings) {
  for key, lines in @broken {
    if lines.size <= (since.broken.get(key)?.size else 0) { continue }
    for line in lines { print(line) }
  }

  for message in @warnings {
    if not since.warnings.has(message) { warn(message) }
  }
}

pub fn started(page_count: Int, is_once: Bool) {
  print("{if is_once { "checked" } else { "watching" }} {page_count.with_noun("page", "pages")}")
}

pub fn moved(move: Move) { print("moved {move.from} -> {move.to}") }

pub fn displaced(page: Str, link: Link) {
  print("broken {page}:{link.line}: {shown(link)} (another file has taken its place)")
}

// Call this before the page adopts the repair's links.
pub fn repaired(page: Page, repair: Repair) {
  proved require page.links.size == repair.links.size

  // There's a line for each link that changed, and no other.
  claim every i in 0..page.links.size {
    if page.links[i].path != repair.links[i].path {
      any print(line) returned _ {
        line == repair_line(page.path, page.links[i], repair.links[i])
      }
    }
  }

  claim print.calls.size
    == range_list(0, page.links.size).count(i => page.links[i].path != repair.links[i].path)

  for index, link in page.links {
    new = repair.links[index]
    if link.path != new.path { print(repair_line(page.path, link, new)) }
  }
}

fn repair_line(page: Str, before: Link, after: Link) -> Text {
  "repaired {page}:{before.line}: {shown(before)} -> {shown(after)}"
}

pub fn unfinished(page: Str, failure: io.Error) {
  warn("repaired {page}, but a later step failed: {failure.reason}")
}

pub fn unremembered(failure: io.Error) {
  warn("can't write the memory, and will try again: {failure.unquoted()}")
}

fn shown(link: Link) -> Text { system.decode_file_name(link.destination()) }

// Names and links are other people's text, so their control characters are escaped.
fn print(line: Str) {
  claim Console.line.calls.size <= 1
  claim before Console.line(printed) { printed == system.unquoted_line(line) }

  // Unless the line was printed and then found to be written, it goes to standard error.
  claim after Console.line returned _ { Stdout.flush called }
  claim (Console.line called and last Stdout.flush returned :done) or io.print_error called
  claim before io.print_error(printed) {
    printed == system.unquoted_line(line).unquoted() and last Stdout.flush returned :failed(_)
  }

  escaped = system.unquoted_line(line)

  // Once any output has been lost, every flush fails. So only the first lost line gets a warning.
  if Stdout.flush() is :done {
    Console.line(escaped)
    if Stdout.flush() is :done { return }
    warn("the log can't be written to standard output, so it goes on here")
  }

  io.print_error(escaped.unquoted())
}

fn warn(message: Str) { Log.line("relink: {system.unquoted_line(message)}") }
