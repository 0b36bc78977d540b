// Splits a page into CommonMark's blocks, to tell the text that can hold links from code. It also
// knows MkDocs' notes and tabs, and GitHub's tables and footnotes.
import ./tags
import ./verbatim { Skipper }

// A `passage` is the Markdown in an element of HTML.
pub type Kind = paragraph | heading | note_title | row | html | passage
pub data Block { kind: Kind, start: Size, end: Size }

// `text` is the page with spaces in place of its quotes' > marks, so that a block of several lines
// can be read straight through, at the page's own offsets.
pub data Outline { text: List<u8>, blocks: List<Block> }

// The lines of a list item, a footnote or a note are indented by `width` columns.
type Container = quote | item(width: Int)

// The block that the next line may continue.
type Open = nothing | empty_item | paragraph | rows | fence(mark: u8, size: Size) | html(HtmlEnd)
type HtmlEnd = blank_line | text(Text)

type Parser {
  outline: Outline,
  containers: List<Container> = [],
  quote_depths: List<Size> = [],  // the places of the quotes in `containers`
  open: Open = :nothing,
  paired_to: Size = 0,  // No $$ before this offset is still open.
}

// A line, and how far it has been read. `text` is the page up to the line's end. `at` and `column`
// are those of the next byte that isn't a space, and containers have used up `margin` columns.
type Line { text: [u8], at: Size, column: Int = 0, margin: Int = 0 }

const code_indent = 4
const line_ends = ascii_set("\r\n")
const blank = ascii_set(" \t")
const digits = ascii_set("0123456789")
const note_marks: List<Text> = ["!!! ", "??? ", "???+ ", "=== \""]
const byte_order_mark: [u8] = [0xef, 0xbb, 0xbf]

pub fn outline(page: [u8]) -> Outline {
  var parser = Parser { outline: Outline { text: page, blocks: [] } }
  var at = skip_front_matter(page, if page.starts_with(byte_order_mark) { 3 } else { 0 })
  while at < page.size {
    (end, next) = end_of_line(page, at)
    var line = Line { text: page[..end], at }
    line.skip_spaces()
    parser.add_line(edit line)
    at = parser.add_formula(page, line, next) else next
  }

  take parser.outline
}

// Returns where the line's text ends, and where the next line starts.
fn end_of_line(page: [u8], start: Size) -> (Size, Size) {
  end = start + (page[start..].find_in(line_ends) else return (page.size, page.size))
  (end, if page[end..].starts_with("\r\n") { end + 2 } else { end + 1 })
}

fn skip_front_matter(page: [u8], start: Size) -> Size {
  (first_end, second) = end_of_line(page, start)
  mark = page[start..first_end]
  if mark != "---" and mark != "+++" { return start }

  var at = second
  while at < page.size {
    (end, next) = end_of_line(page, at)
    if at == second and end == at { break }  // The page begins with a horizontal rule.
    if page[at..end].trim_end() == mark { return next }
    at = next
  }

  start
}

fn Line.rest(self) -> [u8] { @text[@at..] }
fn Line.indent(self) -> Int { @column - @margin }
fn Line.is_blank(self) -> Bool { @at == @text.size }

fn Line.skip_spaces(edit self) {
  while @text.get(@at) is some(byte) and blank.has(byte) {
    @column += if byte == '\t' { 4 - @column % 4 } else { 1 }
    @at += 1
  }
}

// Skips a container's marker, and the one space that belongs to it.
fn Line.skip_marker(edit self, size: Size) {
  @at += size
  @column += size
  @margin = @column
  @skip_spaces()
  if @indent() > 0 { @margin += 1 }
}

fn Parser.add_line(edit self, edit line: Line) {
  depth = @continue_containers(edit line)
  is_inside = depth == @containers.size
  if is_inside and @continue_verbatim(line) { return }

  follows_text = is_inside and @open is :paragraph | :rows
  if follows_text and line.indent() < code_indent and is_underline(line.rest()) {
    @open = :nothing
    return
  }

  var opened = @open_containers(edit line, follows_text)
  may_continue = opened.is_empty() and @open is :paragraph | :rows
  (kind, open) = start_block(line, may_continue)
  if may_continue and open is :paragraph { return @continue_text(line) }
  if kind == :note_title { opened.push(:item(line.indent() + code_indent)) }

  @containers.truncate(depth)
  @quote_depths.truncate(@quote_depths.partition_point(quote => quote < depth))
  for container in opened {
    if container is :quote { @quote_depths.push(@containers.size) }
    @containers.push(container)
  }

  @open = if line.is_blank() and opened.last() is some(:item(_)) { :empty_item } else { open }
  if kind is some(new) {
    @outline.blocks.push(Block { kind: new, start: line.at, end: line.text.size })
  }
}

// Skips the marks and indents of the open containers, and returns how many the line is in.
fn Parser.continue_containers(edit self, edit line: Line) -> Size {
  for depth in 0..@containers.size {
    match @containers[depth] {
      :quote => if not @skip_quote_mark(edit line) { return depth }
      // A blank line is in every item up to the next quote, apart from one that has nothing yet.
      :item(_) if line.is_blank() => {
        next_quote = @quote_depths.get(@quote_depths.partition_point(quote => quote < depth))
        return next_quote else (@containers.size - if @open is :empty_item { 1 } else { 0 })
      }
      :item(width) => if line.indent() >= width { line.margin += width } else { return depth }
    }
  }

  @containers.size
}

fn Parser.skip_quote_mark(edit self, edit line: Line) -> Bool {
  if line.indent() >= code_indent or not line.rest().starts_with(">") { return false }
  @outline.text[line.at] = ' '
  line.skip_marker(1)
  true
}

// Returns true if the line belongs to an open block of fenced code or HTML.
fn Parser.continue_verbatim(edit self, line: Line) -> Bool {
  match @open {
    :fence(mark, size) => {
      run = line.rest().trim_end()
      if line.indent() < code_indent and run.size >= size and run.all(byte => byte == mark) {
        @open = :nothing
      }
    }
    :html(end) => {
      if ends_html(line, end) { @open = :nothing }
      @extend_block(line)
    }
    :nothing | :empty_item | :paragraph | :rows => return false
  }

  true
}

// Continues a paragraph or a table. Each row is a block, so that nothing in it pairs with
// another's.
fn Parser.continue_text(edit self, line: Line) {
  if @open is :rows {
    @outline.blocks.push(Block { kind: :row, start: line.at, end: line.text.size })
  } else if not @start_table(line) {
    @extend_block(line)
  }
}

// If the line that was just added is only $$, and another like it closes the formula, the block
// takes in all up to there, blanked out. Returns where the line after that starts.
fn Parser.add_formula(edit self, page: [u8], line: Line, start: Size) -> Size? {
  if @open is not :paragraph | :rows or line.rest().trim_end() != "$$" { return none }
  if not @opens_formula(line) { return none }
  close = try find_closing_line(page, start, @quote_depths.size)
  for at in start..close {
    if not line_ends.has(page[at]) { @outline.text[at] = ' ' }
  }

  (end, next) = end_of_line(page, close)
  @extend_block(Line { text: page[..end], at: close })
  next
}

// False if the line's $$ closes an earlier one in its block.
fn Parser.opens_formula(edit self, line: Line) -> Bool {
  var skipper = Skipper()
  @paired_to = max(@paired_to, @outline.blocks[@outline.blocks.size - 1].start)
  while skipper.skip_past_dollars(line.text, @paired_to) is some(opened) {
    @paired_to = skipper.skip_past_dollars(line.text, opened) else return true
  }

  false
}

// Returns the offset of the next $$, if it's alone on its line and no blank line comes first.
fn find_closing_line(page: [u8], start: Size, quote_count: Size) -> Size? {
  var at = start
  loop {
    (end, next) = end_of_line(page, at)
    var line = Line { text: page[..end], at }, skipper = Skipper()
    line.skip_spaces()
    for _ in 0..quote_count {
      if not line.rest().starts_with(">") { break }
      line.skip_marker(1)
    }

    if line.rest().trim_end() == "$$" { return line.at }
    if line.is_blank() or skipper.skip_past_dollars(line.text, line.at) is not none { return none }
    at = next
  }
}

// A line such as |-|:-:| begins a table if the paragraph's last line, its header, has as many
// cells.
fn Parser.start_table(edit self, line: Line) -> Bool {
  if line.indent() >= code_indent or line.rest()[0] is not '|' | '-' | ':' { return false }
  delimiters = cells_of(Block { kind: :row, start: line.at, end: line.text.size }, line.text)
  if not delimiters.all(cell => is_delimiter(line.text[cell.start..cell.end])) { return false }

  edit paragraph = @outline.blocks[@outline.blocks.size - 1]
  (start, end) = (paragraph.start, paragraph.end)
  header_start =
    start + (@outline.text[start..end].find_last_where(byte => line_ends.has(byte)) else 0)
  header = Block { kind: :row, start: header_start, end }
  if cells_of(header, @outline.text).size != delimiters.size { return false }

  paragraph.end = header_start
  if header_start == start { _ = @outline.blocks.pop() }
  @outline.blocks.push(header)
  @open = :rows
  true
}

// Splits a row into its cells. Every | ends one, even in code,
// unless it's written \|. One at either end of the row is only a border.
pub fn cells_of(row: Block, text: [u8]) -> List<Block> {
  var cells = List<Block>(), start = row.start
  for at in row.start..row.end {
    if text[at] != '|' or text[start..at].ends_with(`\`) { continue }
    if start > row.start or not text[start..at].trim().is_empty() {
      cells.push(Block { ..row, start, end: at })
    }

    start = at + 1
  }

  if cells.is_empty() or not text[start..row.end].trim().is_empty() {
    cells.push(Block { ..row, start })
  }

  cells
}

fn is_delimiter(cell: [u8]) -> Bool {
  text = cell.utf8() else return false
  dashes = text.trim().trim_prefix(":").trim_suffix(":")
  not dashes.is_empty() and dashes.bytes.all(byte => byte == '-')
}

fn Parser.extend_block(edit self, line: Line) {
  @outline.blocks[@outline.blocks.size - 1].end = line.text.size
}

fn Parser.open_containers(edit self, edit line: Line, follows_text: Bool) -> List<Container> {
  var opened = List<Container>(), previous_mark: u8? = none
  while line.indent() < code_indent and line.rest().first() is some(mark) {
    // If "- - a" isn't a rule then nor is "- a", and asking again would make such a line slow.
    if previous_mark != mark and is_rule(line.rest()) { break }
    previous_mark = mark

    if @skip_quote_mark(edit line) {
      opened.push(:quote)
    } else if footnote_marker(line.rest()) is some(size) {
      line.skip_marker(size)
      line.margin = line.column
      opened.push(:item(code_indent))
    } else {
      size = list_marker(line.rest(), follows_text and opened.is_empty()) else break
      (margin, marker_end) = (line.margin, line.column + size)
      line.skip_marker(size)
      if line.indent() < code_indent { line.margin = line.column }
      opened.push(:item((if line.is_blank() { marker_end + 1 } else { line.margin }) - margin))
    }
  }

  opened
}

// Returns the size of a marker such as "-" or "12.". Only some may interrupt a paragraph.
fn list_marker(text: [u8], follows_text: Bool) -> Size? {
  count = text.skip(0, digits)
  mark = try text.get(count)
  is_marker = if count == 0 { mark is '-' | '+' | '*' } else { count <= 9 and mark is '.' | ')' }
  if not is_marker or not is_word_end(text, count + 1) { return none }

  starts_at_one = count == 0 or text[..count].parse_digits(10) == 1
  if follows_text and (not starts_at_one or text[count + 1..].trim().is_empty()) { return none }
  count + 1
}

// Returns the size of a marker such as "[^note]:".
fn footnote_marker(text: [u8]) -> Size? {
  if not text.starts_with("[^") { return none }
  close = try text.find(']')
  if close > 2 and text.get(close + 1) == ':' { close + 2 } else { none }
}

// Returns the kind of block that the line would begin, if that can hold links, and what stays open.
fn start_block(line: Line, follows_text: Bool) -> (Kind?, Open) {
  text = line.rest()
  if line.is_blank() { return (none, :nothing) }
  if line.indent() >= code_indent {
    return (none, if follows_text { :paragraph } else { :nothing })
  }

  if is_rule(text) { return (none, :nothing) }
  if note_marks.any(note_mark => text.starts_with(note_mark)) { return (:note_title, :nothing) }

  mark = text[0]
  run = text.find_where(byte => byte != mark) else text.size
  if mark == '#' and run <= 6 and is_word_end(text, run) { return (:heading, :nothing) }
  if run >= 3 and (mark == '~' or (mark == '`' and not text[run..].has('`'))) {
    return (none, :fence(mark, run))
  }

  if mark == '<' and start_html(text, follows_text) is some(end) {
    return (:html, if ends_html(line, end) { :nothing } else { :html(end) })
  }

  (:paragraph, :paragraph)
}

fn is_word_end(text: [u8], at: Size) -> Bool { at == text.size or blank.has(text[at]) }

fn is_rule(text: [u8]) -> Bool {
  mark = text.first() else return false
  mark is '-' | '*' | '_'
    and text.all(byte => byte == mark or blank.has(byte))
    and text.count(byte => byte == mark) >= 3
}

fn is_underline(text: [u8]) -> Bool {
  mark = text.first() else return false
  mark is '-' | '=' and text.trim_end().all(byte => byte == mark)
}

const block_tags = """
  address article aside base basefont blockquote body caption center col colgroup dd details dialog
  dir div dl dt fieldset figcaption figure footer form frame frameset h1 h2 h3 h4 h5 h6 head header
  hr html iframe legend li link main menu menuitem nav noframes ol optgroup option p param search
  section summary table tbody td tfoot th thead title tr track ul
  """

// If the line begins a block of HTML, returns what will end that.
fn start_html(text: [u8], follows_text: Bool) -> HtmlEnd? {
  if tags.opens_comment(text, 0) { return :text("-->") }
  if text.starts_with("<?") { return :text("?>") }
  if text.starts_with("<![CDATA[") { return :text("]]>") }
  if text.starts_with("<!") and text.get(2)?.is_letter() == true { return :text(">") }

  (bytes, end) = tags.read_name(text, 0)
  name = bytes.utf8_lossy()
  if is_word_end(text, end) or text[end] == '>' or text[end..].starts_with("/>") {
    if not text.starts_with("</") and name is "pre" | "script" | "style" | "textarea" {
      return :text("</{name}>")
    }

    if block_tags.words().has(name) { return :blank_line }
  }

  tag = try tags.read_tag(text, 0)
  if follows_text or not text[tag.end..].trim().is_empty() { none } else { :blank_line }
}

fn ends_html(line: Line, end: HtmlEnd) -> Bool {
  match end {
    :blank_line => line.is_blank()
    :text(closing) => line.rest().lower_ascii().contains(closing)
  }
}
