// The words of each block that can hold links.
fn blocks_of(page: Str) -> Text {
  Outline { text, blocks } = outline(page)
  blocks.map(block => text[block.start..block.end].utf8_lossy().words().list().join(" ")).join("|")
}

test "paragraphs end at blank lines, headings and rules" {
  end = each("\n", "\r\n", "\r")
  expect blocks_of("a\nb\n\nc\n# d\ne\n***\nf\n===\ng".replace("\n", end)) == "a b|c|# d|e|f|g"
}

test "fenced code is left out" {
  expect blocks_of("a\n```sh\nb\n\n~~~\n``\n````\nc") == "a|c"
  expect blocks_of("~~~\na\n    ~~~\nb") == ""
  expect blocks_of("``` a ```\nb") == "``` a ``` b"
  expect blocks_of("> ```\n> a\nb\n- ```\n  c\n\n  d\ne") == "b|e"
}

test "an indent makes code, unless it continues a paragraph or an item" {
  expect blocks_of("    a\n\tb\nc\n    d") == "c d"
  expect blocks_of("1. a\n\n    b\n\n       code\n   - c\n\n\t d") == "a|b|c|d"
  expect blocks_of("-     code\n\n-\n\n    code") == ""
  expect blocks_of("[^1]: a\n\n    b\n\n        code") == "a|b"
}

test "quotes lose their marks, and may be continued without them" {
  expect blocks_of("> a\n> b\nc\n>\n>     code\n> > d") == "a b c|d"
}

test "only a list that starts at 1 interrupts a paragraph" {
  expect blocks_of("a\n2. b\n1. c\n2. d") == "a 2. b|c|d"
}

test "HTML runs to a blank line, or to the end of a comment" {
  expect blocks_of("a\n<div>\n# b\n\nc\n<!--\n\nd -->\ne") == "a|<div> # b|c|<!-- d -->|e"
  expect outline("<b>a</b> c").blocks[0].kind == :paragraph
  expect outline("<img src=a>").blocks[0].kind == :html
}

test "only a note's own marks make text of what's indented below them" {
  title = each("!!!", "!!!note", "!! a", "???- a", "=== a", "a !!! b")
  expect blocks_of("{title}\n\n    code") == title
}

test "a note ends at a line that isn't indented, even in its fenced code" {
  expect blocks_of("!!! a\n\n\tb\n\n\t\tcode\n\t```\n\tcode\nc\n\n    code") == "!!! a|b|c"
}

test "each row of a table is a block, up to a blank line or another kind of block" {
  expect blocks_of("a\nb\nc\n:-\nd\ne{each("\n\n", "\n> ", "\n- ")}f\ng") == "a b|c|d|e|f g"
}

test "a table needs a delimiter for each cell of its header" {
  header = each("a|b", "| a | b |", "|a\\|a|b", "|||")
  expect outline("{header}\n{each("-|-", "| :- | --: | ")}\nc").blocks.size == 2
  expect outline("{header}\n{each("|-|", "-|-|-", "|-||", "|-|a|", "    -|-")}\nc").blocks.size == 1
}

test "front matter is left out" {
  expect blocks_of("\u{feff}---\ntitle: a\n---\nb") == "b"
  expect blocks_of("---\n\na\n\n---\nb") == "a|b"
}

test "a very long line of markers is read in good time" {
  expect blocks_of("{"- ".repeat(200_000)}a") == "a"
  expect blocks_of("- * * *\n- - -") == ""
}
