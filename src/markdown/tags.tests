fn links(html: Str) -> Text {
  find_links(html, 0).map(span => html.bytes[span.start..span.end].utf8_lossy()).join("|")
}

test "the links in a tag are found however they're quoted" {
  expect links(`<a href="a b.md">x</a><IMG SRC='b.png'/><video muted poster = c.png>`)
    == "a b.md|b.png|c.png"
  expect links("<a\n  href=\" a.md \"\n>") == "a.md"
  expect links(`<source srcset="a.png, b,c.png 2x,d.png 3x">`) == "a.png|b,c.png|d.png"
}

test "HTML that only looks like a link is passed over" {
  expect links(`<a title="href='a.md'" data-src="b.md"> href="c.md" <a href="d.md`) == ""
  expect links(`<!-- <a href="a.md"> --><a href="b.md"><!-- <a href="c.md">`) == "b.md"
  expect links(`<script src="a.js">"<a href='b.md'>"</SCRIPT><a href="c.md">`) == "a.js|c.md"
}

test "a value that begins with a brace is only a link in quotes" {
  expect links(`<img src={a} srcset = {b,c}><img src="{d}.png"><img src=e{f}.png>`)
    == `{d}.png|e{f}.png`
}
