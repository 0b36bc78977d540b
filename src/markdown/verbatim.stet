// Skips the parts of a block's text that aren't Markdown: escapes, code and formulas.
import unicode
import ../urls { punctuation }

// Use one for each block. For each size of a run of backticks, `unclosed` has an offset from which
// nothing closes one. That saves searching the rest of the block again.
pub type Skipper { unclosed: Map<Int, Size> = Map() }

pub fn Skipper.new() -> Skipper { Skipper {} }

// Skips one byte, or two if they're an escape.
pub fn step(text: [u8], at: Size) -> Size {
  is_escape = text[at] == '\\' and text.get(at + 1) is some(next) and punctuation.has(next)
  if is_escape { at + 2 } else { at + 1 }
}

// Skips a span of code, or just its opening backticks if nothing closes it.
pub fn Skipper.skip_code(edit self, text: [u8], start: Size) -> Size {
  opening_end = text.skip(start, "`")
  if @unclosed.get(opening_end - start) is some(from) and from <= start { return opening_end }

  var at = opening_end
  while text[at..].find('`') is some(distance) {
    run_start = at + distance
    at = text.skip(run_start, "`")
    if at - run_start == opening_end - start { return at }
  }

  @unclosed[opening_end - start] = start
  opening_end
}

fn Skipper.step_over_code(edit self, text: [u8], at: Size) -> Size {
  if text[at] == '`' { @skip_code(text, at) } else { step(text, at) }
}

// Returns the end of the formula that the $ at `start` opens, if it opens one.
pub fn Skipper.skip_formula(edit self, text: [u8], start: Size) -> Size? {
  if text[start..].starts_with("$$") and @skip_past_dollars(text, start + 2) is some(end) {
    return end
  }

  @skip_inline_formula(text, start)
}

// Skips to just past the next $$.
pub fn Skipper.skip_past_dollars(edit self, text: [u8], from: Size) -> Size? {
  var at = from
  while at < text.size {
    if text[at..].starts_with("$$") { return at + 2 }
    at = @step_over_code(text, at)
  }

  none
}

// Skips from $ to just past the next $ on the line, unless they look like prices or variables.
fn Skipper.skip_inline_formula(edit self, text: [u8], start: Size) -> Size? {
  var close = start + 1
  while (try text.get(close)) != '$' {
    next = @step_over_code(text, close)
    if text[close..next].any(byte => byte is '\r' | '\n') { return none }
    close = next
  }

  formula = text[start + 1..close].utf8_lossy()
  starts_word = text.decode_char(close + 1) is some((next, _))
    and (unicode.is_letter(next) or unicode.is_digit(next))
  if starts_word or unicode.trim(formula) != formula { none } else { close + 1 }
}
