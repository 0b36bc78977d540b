fn links(page: Str) -> Text {
  find(page).map(link => page.bytes[link.span.start..link.span.end].utf8_lossy()).join("|")
}

test "inline links and pictures are found" {
  expect links(`[a](a.md#x) ![b]( b.png "t)" ) [c](<c d.md> 't')`) == "a.md#x|b.png|c d.md"
  expect links(`[a](a(1).md) [b](b\).md) [c [d] \]](c.md (t))`) == `a(1).md|b\).md|c.md`
  expect links("# [a](a.md)\n> [b\n> c](\n> b.md\n> 't')") == "a.md|b.md"
  expect links("| [a](a.md) | [![b](b.png)](c.md) |") == "a.md|b.png|c.md"
}

test "what only looks like a link is passed over" {
  expect links(`\[a](a.md) [b] (b.md) [c](c d.md) e](e.md) [f](f(.md) [g](g.md`) == ""
  expect links("[a\n\nb](a.md)") == ""
  expect links("[a [b](b.md) c](c.md)") == "b.md"
  expect links("a <!-- [a](a.md) --> <http://b/[b](b.md)> <i title='[c](c.md)'>") == ""
  expect links("[a][b](c.md) [d][e](f.md)\n\n[B]: b.md") == "f.md|b.md"
}

test "code hides links, unless it's never closed" {
  expect links("`[a](a.md)` `` ` [b](b.md) `` [`]`](c.md)") == "c.md"
  expect links("[a `](a.md)` `` [b](b.md) `") == "b.md"
  expect links("\\`[a](a.md)\\`") == "a.md"
}

test "a formula between two $ stays on its line, hugs its marks, and isn't followed by a word" {
  expect links("$[a](a.md)${each("", " b", ".", "_", "$", "—")}") == ""
  expect links("$[a](a.md)${each("b", "1", "é")}") == "a.md"
  gap = each(" ", "\t", "\u{a0}", "b\nc", "b\rc")
  expect links("${gap}[a](a.md)$") == "a.md" and links("$[a](a.md){gap}$") == "a.md"
}

test "only the next $ can close a formula" {
  expect links("$5 [a](a.md) $f[x](y)$ [b](b.md)$") == "a.md|b.md"
}

test "a formula between two $$ stays in its paragraph" {
  expect links("> a $$ [x](y)\n> [x](y) $$b [a](a.md) $$ [b](b.md)") == "a.md|b.md"
  expect links("$$ [a](a.md){each("\n\n", "\n# ", "\n- ")}[b](b.md) $$") == "a.md|b.md"
}

test "a formula between two lines that are only $$ runs past any line but a blank one" {
  line = each("+ b", "- b", "1. b", "=", "---", "# b", ">", "```", "`", "<div>", "|-|", "!!! b")
  before = each("", "Text\n", "$$ a $$ `$$`\n", "a\n:-\n")
  expect links("{before}$$\na\n{line}\nf[x](y)\n $$ \n[a](a.md) `b`") == "a.md"
  expect links("{before}$$\n{each("", " \t")}\n+ [a](a.md)\n$$") == "a.md"
  expect links("> $$\n>\n> + [a](a.md)\n> $$") == "a.md"
}

test "a line that's only $$ hides nothing if it closes a formula, or none like it closes its own" {
  expect links("{each("$$", "$$ a")}\n$$\n- [a](a.md)\n$$\n+ f[x](y)\n$$") == "a.md"
  expect links("$$\na $$\n- [a](a.md)\n$$\n+ f[x](y)\n$$") == "a.md"
  expect links("$$\n- [a](a.md){each("", "\n", "\n- $$", "\n$$ b")}") == "a.md"
  expect links("```\n$$\n```\n[a](a.md)\n$$") == "a.md"
}

test "an escaped $ doesn't count, and one in code or a path opens nothing" {
  expect links(each(`\$[a](a.md)$`, `$[a](a.md)\$`, `$$ [a](a.md) \$$b`)) == "a.md"
  expect links(`\\$[a](a.md)\\$`) == ""
  expect links("`{each("$", "$$")}`[a](a.md)$$") == "a.md"
  expect links("{each("[b]($b)", "<a href=$b>", "[b]: $b\n")}[a](a.md)$") == "$b|a.md"
}

test "a $ in code closes no formula, though one in a path does" {
  expect links("$5, see [a](a.md) and {each("`$`", "`$ make`", "`` `$ ``", "`$\nmake`")}") == "a.md"
  expect links("$$ [a](a.md) `$$`") == "a.md"
  expect links("$f[x](y) `$` g$ [a](a.md) $$ `$$` f[x](y) $$") == "a.md"
  expect links("$5, see [a](a.md) and [b](b$)") == ""
}

test "a backtick that nothing closes hides neither a formula's end nor the code before it" {
  expect links("$f[x](y) `1$ [a](a.md)") == "a.md"
  expect links("$5 `[b](b.md)` [a](a.md) `") == "a.md"
}

test "the links in reference definitions are found" {
  expect links("[a]: a.md\n  [b]:\n  <b c.md>\n  'title'\n[d](d.md)") == "a.md|b c.md|d.md"
  expect links("- [a]: a.md \"title\"\r\n") == "a.md"
  expect links("text\n[a]: a.md\n\n[b]: some words\n\n[^c]: Ibid.\n\n[d]:") == ""
  expect links("[^note]: [a](a.md)") == "a.md"
}

test "HTML has links of its own, and hides Markdown's in a block" {
  expect links("[a](a.md) <img src=\"b.png\">\n\n<p>\n[c](c.md) <a href=d.md>") == "a.md|b.png|d.md"
}

test "a comment ends at its first -->, in a paragraph, a block of HTML or a passage" {
  comment = each("<!-->", "<!--->", "<!---->", "<!-- <a href=no> -- > -->")
  expect links("{each("a ", "<div>", "<div markdown>")}{comment}<a href=a.md> -->") == "a.md"
}

test "the Markdown in an element ends with it, or with its block" {
  expect links("<div markdown>\n[a]: a.md\n[b](b.md)\n\n<p>\n[c](no)\n</div>") == "a.md|b.md"
  expect links("> <div markdown>\n> x<y [a](a.md) z>\n> <!-- [b](no)") == "a.md"
  expect links("<tr><td markdown>` [a](a.md){each("</td>", "")}<td>` [b](no)") == "a.md"
  expect links("<ul><li markdown></b><ol><li>[a](a.md)</ol>[b](b.md)</ul>[c](no)") == "a.md|b.md"
}

test "a block of many elements is read in good time" {
  opener = each("<b markdown>", "<b markdown>`</b>", "<b markdown><a b='", "<i>")
  expect links("<p>{opener.repeat(100_000)}{"</u>".repeat(100_000)}\n\n[a](a.md)") == "a.md"
}

const pieces: List<Text> = [
  "[a]", "(a.md)", "[", "]", "(", ")", "<", ">", "!", "`", "```", "\\", "\"", ": ", " ", "\t", "\n",
  "\r", "- ", "1. ", "[^", "<a href=", "<img srcset='", "'", ",", "<!--", "-->", "<pre>", "---",
  "a", "$", "<p markdown>", "</p>",
]

test "destinations never overlap, whatever the page" (choices: List<u8>) {
  page = choices.map(choice => pieces[choice % pieces.size]).join("")
  var end = 0
  for link in find(page) {
    expect end <= link.span.start <= link.span.end <= page.size
    end = link.span.end
  }
}

test "a block of HTML has the links that a browser would find, even with a slip in a tag" {
  expect links(`<p><img src="a.png", width=3><img alt="b"src="b.png"><a href=c.md?x=1></p>`)
    == "a.png|b.png|c.md?x=1"
}

test "a link in a block of HTML is found whichever attributes and gaps are around it" {
  other = each(`hidden`, `alt="a > b"`, `@click='f()'`, `[x]="y"`, `rel=a=b`, `#top`)
  link = each(`href="a.md"`, `SRC='a.md'`)
  gap = each(" ", "\n", ", ", "; ", "")
  expect links("<div><a {other} {link}{gap}{other}></div>") == "a.md"

  // In a paragraph, a tag with a slip is only text.
  expect links("b <a {link}, {other}>") == ""
}

test "a template's expression isn't a link" {
  value = each(`{logo}`, `{require('./a.png')}`, `{"a.png"}`, `{a + b}`, `<?=$a?>`)
  expect links("<div><img src={value}></div>") == ""
}

test "a page of unclosed code spans is read in good time" {
  expect links("{"\\`` ".repeat(200_000)}[a](a.md)") == "a.md"
}

test "a deep list that's followed by many blank lines is read in good time" {
  expect links("{"- ".repeat(200_000)}a{"\n".repeat(200_000)}[a](a.md)") == "a.md"
}

// At this size, time that grows with the square of the page is far beyond a test's limit.
test "a long run of anything that opens is read in good time, whatever follows it" {
  opener = each(
    "\\`` ",
    "- ",
    "1. ",
    "> ",
    "[^a]: ",
    "![",
    "[a](",
    "<a b='",
    "a <!--",
    "$a ",
    "$\\$",
    "$`$` ",
  )
  follower = each("\n", "\n>", "]", "\n-|-", "\n$$")
  page = "> {opener.repeat(150_000)}a{follower.repeat(150_000)}\n\n[a](a.md)"
  expect links(page) == "a.md"
}

// An @ stands for a real link's destination.
table Content   | text: Str {
  paragraph     | "See `a\n[a](code)` and [a](@)."
  heading       | "# [a](@)"
  definition    | "[a]: @"
  html          | "<p>\n<img src=@>"
  fenced_code   | "```\n!!! note\n\n    [a](code)\n```"
  indented_code | "Code:\n\n    !!! note\n\n        [a](code)"
  formula       | "$$\nE[X](t)\n$$"
  long_formula  | "$$\na\n+ f[x](y)\n=\n$$\n[a](@)"
  full_table    | "| ` | b |\n|-|:-:|\n| [a](@) | $$ |\n| ` | [a](@) |\n| `[a](code)` | $$ |"
  bare_table    | "Press ` [a](@)\n` | [a](@)\n--- | ---\n`"
}

table Nesting   | opening: Str                          | indent: Str {
  note          | "!!! note \"[a](@)\"\n\n    "         | "    "
  closed_note   | "??? tip\n    "                       | "    "
  open_note     | "Text\n???+ tip\n\n\n    "            | "    "
  indented_note | "Text\n\n  !!! note\n\n      "        | "      "
  tab           | "=== \"A\"\n    a\n=== \"B\"\n\n    " | "    "
  item          | "- "                                  | "  "
  quote         | "> "                                  | "> "
}

test "just the real links are found, in any blocks within any notes, tabs, lists and quotes" (
  parts: List<(List<Nesting>, Content, Content)>,
) {
  var page = ""
  for (nestings, first, second) in parts {
    var text = "{first.text}\n\n{second.text}"
    for nesting in nestings {
      text = nesting.opening + text.replace("\n", "\n{nesting.indent}")
    }

    page.add("{text}\n\n")
  }

  line_end = each("\n", "\r\n")
  expect links(page.replace("\n", line_end)) == "|@".repeat(page.count("@")).trim_prefix("|")
}

// `reads` is true if what's in the element is read as a paragraph.
table Element | opening: Str                   | closing: Str | reads: Bool {
  plain       | "<div>"                        | "</div>"     | false
  bare        | "<div markdown>"               | "</DIV>"     | true
  span        | "<figure a MARKDOWN=\"span\">" | "</figure>"  | true
  unquoted    | "<section markdown=1 b>"       | "</section>" | true
  empty_value | "<span markdown=''>"           | "</span>"    | true
  zero        | "<div markdown=\"0\">"         | "</div>"     | false
  bare_zero   | "<span markdown=0>"            | "</span>"    | false
  other_name  | "<div data-markdown=1>"        | "</div>"     | false
}

// An @ stands for a link anywhere, and a % for one only where Markdown is read.
table Filling | text: Str {
  link        | "[a](%) ![b](%)"
  picture     | "<img src=\"@\", alt='[a](no)'>"
  code        | "`[a](no)` `</div>` `<span>`"
  formula     | "$f[x](no)$ "
  comment     | "<!-- </div> [a](no) <img src=no> -->"
  script      | "<script markdown>f[0](no) </div></script>"
  void        | "<br markdown><hr markdown/>"
}

type Markup = open(Element) | close | fill(Filling)

test "in any elements of HTML, Markdown is read just inside those that ask for it" (
  parts: List<Markup>,
) {
  var page = "<main>", open = List<Element>(), expected = List<Str>()
  for part in parts {
    match part {
      :open(element) => {
        page.add(element.opening)
        open.push(element)
      }
      :close => page.add(open.pop()?.closing else "")
      :fill(filling) => {
        page.add("{filling.text}\n")
        is_read = open.any(element => element.reads)
        expected.grow_by(filling.text.count("@"), "@")
        if is_read { expected.grow_by(filling.text.count("%"), "%") }

        // Outside those, backticks hide no tags.
        if filling is :code and not is_read {
          page.truncate(page.size - " `</div>` `<span>`\n".size)
        }
      }
    }
  }

  expect links(page) == expected.join("|")
}

const cell_pieces: List<Text> = [
  "[a](a.md)", "[b", "](b.md)", "$", "$$", "`", "``", "\\|", "\\", " ", "<!--", "-->", "5",
]

test "each cell of a table has just the links that it would have alone" (cells: List<List<u8>>) {
  texts =
    cells.map(cell => "{cell.map(choice => cell_pieces[choice % cell_pieces.size]).join("")}.")
  alone = texts.map(text => links(".{text}")).filter(found => not found.is_empty())
  row = "|{texts.join("|")}|"
  page = each("{row}\n|{"-|".repeat(texts.size)}", "|a|\n|-|\n{row}")
  expect links(page) == alone.join("|")
}
