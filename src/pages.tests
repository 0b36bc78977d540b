import ./helpers { tracker_of, tree_of }

const handbook = "index.md:1 a.md:2 b.md:3 x/:4"

// Reads index.md, lets the tree become `after`, rereads the page as `edited`, and repairs it.
fn repair_edited(text: Str, edited: Str, after: Str, before: Str = handbook) -> Text {
  (first, second) = (tree_of(before), tree_of(after))
  var page = Page("index.md")
  page.reread(text, moves.decide(tracker_of(before), first), first, path => first.has(path))

  moved = moves.decide(tracker_of(before), second)
  page.follow(moved.new_path("index.md"), moved, second.top)
  page.review(second)
  page.reread(edited, moved, second, path => second.has(path))
  page.repair(edited, second).bytes.utf8_lossy()
}

fn repair(text: Str, after: Str) -> Text { repair_edited(text, text, after) }

const a_moved = "index.md:1 x/a.md:2 b.md:3 x/:4"
const index_moved = "x/index.md:1 a.md:2 b.md:3 x/:4"
const renumbered = "index.md:1 b.md:2 c.md:3 x/:4"

test "links to a moved page keep their sections, titles and brackets" {
  expect repair("[a](a.md#s 't') [a](<./a.md?q>) <a href=a.md>\r\n\r\n[a]: a.md\r\n", a_moved)
    == "[a](x/a.md#s 't') [a](<./x/a.md?q>) <a href=x/a.md>\r\n\r\n[a]: x/a.md\r\n"
}

test "a repair leaves text, code, absolute links and links that still work alone" {
  text =
    "a.md `[a](a.md)` [a.md](x/../b.md) [a](/a.md) [a](http://h/a.md) [a](#a.md)\n\n    [a](a.md)"
  expect repair(text, a_moved) == text
}

test "a moved page's links lead where they did, even if that's outside or nowhere" {
  expect repair("[a](a.md) [x](x/) [i](index.md#s) [o](../out.c) [g](gone.md)", index_moved)
    == "[a](../a.md) [x](./) [i](index.md#s) [o](../../out.c) [g](../gone.md)"
}

test "renumbered pages keep their links" {
  expect repair("[a](a.md) [b](b.md)", renumbered) == "[a](b.md) [b](c.md)"
  expect repair_edited("[b](b.md)", "See [B](b.md)", renumbered) == "See [B](c.md)"
  expect repair_edited("[b](b.md)\n[b](b.md)", "[b](b.md)\n[B](b.md)", renumbered)
    == "[b](c.md)\n[B](c.md)"
}

test "a link follows its file though the text before it is what came before another" {
  expect repair_edited("![](a.md)\nSee ![](b.md)", "See ![](a.md)\n![](b.md)", renumbered)
    == "See ![](b.md)\n![](c.md)"
}

test "links that the writer has already repaired aren't repaired twice" {
  expect repair_edited("[a](a.md) [b](b.md)", "[a](b.md) [b](c.md)", renumbered)
    == "[a](b.md) [b](c.md)"
}

test "a link that was added during the move may be for the old tree or the new" {
  expect repair_edited("", "[a](a.md) [b](../b.md) [c](c.md)", index_moved)
    == "[a](../a.md) [b](../b.md) [c](c.md)"
}

test "a link that was added during the move isn't taken for an old one with the same path" {
  expect repair_edited("[b](b.md)", "[b](b.md)\n[a](b.md)", renumbered) == "[b](c.md)\n[a](b.md)"
  expect repair_edited("[a](a.md)", "[a](a.md)\n[A](a.md)", a_moved) == "[a](x/a.md)\n[A](x/a.md)"
}

test "a repair that would change how the page is read is refused" {
  // Without the quote in its old path, the link would become part of an HTML attribute.
  expect repair("<i a='[a](x/'b/../../a.md)'>", a_moved) fails Unrepairable {}
}

test "renumbered links aren't repaired twice if their labels are alike, or are renumbered too" {
  expect repair_edited("![](a.md)\n![](b.md)", "![](b.md)\n![](c.md)", renumbered)
    == "![](b.md)\n![](c.md)"
  expect repair_edited("[A](a.md)\n[B](b.md)", "[B](b.md)\n[C](c.md)", renumbered)
    == "[B](b.md)\n[C](c.md)"
}

// Pages 1.md to 4.md get new numbers, and the writer mends the links to some of them at once.
type Chapter = Int where 1 <= it <= 4
type Citations = List<Chapter> where it.size <= 6
type Renumbering = insert_before(Chapter) | exchange(Chapter, Chapter) | rotate
type Labels = alike | distinct

fn Renumbering.apply(self, chapter: Int) -> Int {
  match self {
    :insert_before(first) => if chapter >= first { chapter + 1 } else { chapter }
    :exchange(a, b) => if chapter == a { b } else if chapter == b { a } else { chapter }
    :rotate => chapter % 4 + 1
  }
}

fn repair_renumbered(text: Str, edited: Str, renumbering: Renumbering) -> Text {
  first = "index.md:9 1.md:1 2.md:2 3.md:3 4.md:4"
  second = [1, 2, 3, 4].map(chapter => "{renumbering.apply(chapter)}.md:{chapter}").join(" ")
  repair_edited(text, edited, "index.md:9 {second}", first)
}

test "whichever links the writer has mended, each ends up at its page" (
  cited: Citations,
  mended: Set<Chapter>,
  renumbering: Renumbering,
  labels: Labels,
) {
  var text = "", edited = "", expected = ""
  for index, chapter in cited {
    label = if labels is :alike { "" } else { "{index}" }
    new = renumbering.apply(chapter)
    text.add("[{label}]({chapter}.md)\n")
    edited.add("[{label}]({if mended.has(chapter) { new } else { chapter }}.md)\n")
    expected.add("[{label}]({new}.md)\n")
  }

  expect repair_renumbered(text, edited, renumbering) == expected
}

// Such a page can't be told from a reordered one if chapters only trade numbers.
test "a page that the writer has mended for a new chapter stays as it is, whatever else changed" (
  cited: Citations,
  first: Chapter,
  has_numbered_labels: Bool,
  adds_link: Bool,
) {
  renumbering = Renumbering.insert_before(first)
  var text = "", edited = if adds_link { "[](index.md)\n" } else { "" }
  for chapter in cited {
    new = renumbering.apply(chapter)
    text.add("[{if has_numbered_labels { chapter } else { 0 }}]({chapter}.md)\n")
    edited.add("[{if has_numbered_labels { new } else { 0 }}]({new}.md)\n")
  }

  expect repair_renumbered(text, edited, renumbering) == edited
}

test "links that are only reordered or removed are all repaired" (
  cited: Citations,
  kept: Set<Chapter>,
  renumbering: Renumbering,
) {
  remaining = cited.filter(chapter => kept.has(chapter)).reversed()
  expect repair_renumbered(
    cited.map(chapter => "[{chapter}]({chapter}.md)\n").join(""),
    remaining.map(chapter => "[{chapter}]({chapter}.md)\n").join(""),
    renumbering,
  ) == remaining.map(chapter => "[{chapter}]({renumbering.apply(chapter)}.md)\n").join("")
}

type Caption = Int where 0 <= it < 3
type Captioned = List<(Chapter, Caption, Caption)> where it.size <= 6

test "however the text around the links is edited, each follows its file" (
  cited: Captioned,
  renumbering: Renumbering,
  labels: Labels,
) {
  var text = "", edited = "", expected = ""
  for (chapter, before, after) in cited {
    label = if labels is :alike { "" } else { "{chapter}" }
    text.add("{"See ".repeat(before)}[{label}]({chapter}.md)\n")
    edited.add("{"See ".repeat(after)}[{label}]({chapter}.md)\n")
    expected.add("{"See ".repeat(after)}[{label}]({renumbering.apply(chapter)}.md)\n")
  }

  expect repair_renumbered(text, edited, renumbering) == expected
}

// The page and its pictures go to the folder x, where the pictures get other numbers.
fn repair_in_new_folder(text: Str, edited: Str, pictures: Str) -> Text {
  before = "index.md:9 1.png:1 2.png:2 3.png:3"
  repair_edited(text, edited, "x/:8 x/index.md:9 {pictures}", before)
}

test "a page's own move doesn't make it renumbered" {
  (pictures, repaired) = each(
    ("x/2.png:1 x/3.png:2", "![a](2.png) ![b](3.png)"),
    ("x/2.png:1 x/1.png:2", "![a](2.png) ![b](1.png)"),
  )

  (text, added) = ("![a](1.png) ![b](2.png)", each("", " More.", " [top](index.md)"))
  expect repair_in_new_folder(text, text + added, pictures) == repaired + added
}

test "a page that has moved with its pictures is left alone once it's renumbered" {
  (two, three) = ("![](1.png) ![](2.png)", "![](1.png) ![](2.png) ![](3.png)")
  expect repair_in_new_folder(two, three, "x/1.png:7 x/2.png:1 x/3.png:2") == three
  expect repair_in_new_folder(three, two, "x/1.png:2 x/2.png:3") == two
}

test "a moved page's link isn't left on a namesake that has been beside its new place all along" {
  expect repair_edited(
    "[a](a.md)",
    "[a](a.md) [b](../b.md)",
    "x/:4 x/index.md:1 b.md:2 x/a.md:3",
    "x/:4 index.md:1 a.md:2 x/a.md:3",
  ) == "[a](../b.md) [b](../b.md)"
}

// Any of the four chapters may get another number or be removed, and new files take free numbers.
type Number = Int where 1 <= it <= 6
data Shuffle { numbers: Map<Chapter, Number>, new_files: Set<Number> }

// The chapter that each number now holds, or none for a new file.
fn Shuffle.holders(self) -> Map<Int, Int?> {
  var holders = Map<Int, Int?>()
  for number in @new_files { holders[number] = none }
  for chapter, number in @numbers { holders[number] = chapter }
  holders
}

// A chapter whose number has a new file was saved, and hasn't moved.
fn Shuffle.moved(self) -> List<(Int, Int)> {
  holders = @holders()
  holders.filter_map((number, holder) => {
    chapter = try holder
    was_saved = holders.has(chapter) and holders[chapter] is none
    if chapter == number or was_saved { none } else { (chapter, number) }
  })
}

// README.md's rule, one move at a time. Returns the names for which a page is already renumbered.
fn renumbered_slowly(moved: [(Int, Int)], before: [Int], after: [Int]) -> Set<Int> {
  var finished = Set<Int>()
  for (first, _) in moved {
    var names = Set.of([first])
    for _ in moved {
      for (from, to) in moved {
        if names.has(from) or names.has(to) { names.extend([from, to]) }
      }
    }

    group = moved.filter(((from, _)) => names.has(from))
    if names.any(name => before.has(name) != after.has(name))
        and group.any(((from, _)) => before.has(from))
        and group.all(((from, to)) => after.count(n => n == to) >= before.count(n => n == from)) {
      finished.add_all(names)
    }
  }

  finished
}

// What the writer does with a link. The number of a step is its label.
type Touch = leave | mend | remove | add_before(Number) | add_after(Number)
type Touches = List<(Chapter, Touch)> where it.size <= 5

fn steps_to(numbers: [Int], labels: Labels) -> List<Text> {
  List.filled_by(numbers.size, at => {
    "[{if labels is :alike { "" } else { "Step {at + 1}" }}]({numbers[at]}.md)"
  })
}

// Returns the numbers that the page links to, before and after the writer's edit.
fn Shuffle.edit_links(self, touches: Touches) -> (List<Int>, List<Int>) {
  moved = @moved()
  var before = List<Int>(), after = List<Int>()
  for (chapter, touch) in touches {
    before.push(chapter)
    mended = moved.first_where(((from, _)) => from == chapter)?.1 else chapter
    match touch {
      :leave => after.push(chapter)
      :mend => after.push(mended)
      :remove => {}
      :add_before(number) => after.extend([number, mended])
      :add_after(number) => after.extend([mended, number])
    }
  }

  (before, after)
}

fn Shuffle.repair(self, text: Str, edited: Str, index: Str = "index.md:9") -> Text {
  files = @holders().map((number, holder) => "{number}.md:{holder else (10 + number)}").join(" ")
  repair_edited(text, edited, "{index} {files}", "index.md:9 1.md:1 2.md:2 3.md:3 4.md:4")
}

test "a page that's already renumbered keeps its working links to those names" (
  shuffle: Shuffle,
  touches: Touches,
  labels: Labels,
) {
  (holders, moved) = (shuffle.holders(), shuffle.moved())
  (before, after) = shuffle.edit_links(touches)
  edited = steps_to(after, labels)
  repaired = shuffle.repair(steps_to(before, labels).join("\n"), edited.join("\n"))

  finished = renumbered_slowly(moved, before, after)
  for at, number in after {
    if finished.has(number) and holders.has(number) { expect repaired.lines()[at] == edited[at] }
  }
}

test "however pages are moved and edited, short links end just as full ones do" (
  shuffle: Shuffle,
  touches: Touches,
  labels: Labels,
  index_moves: Bool,
) {
  (before, after) = shuffle.edit_links(touches)
  (text, edited) = (steps_to(before, labels).join("\n"), steps_to(after, labels).join("\n"))
  index = if index_moves { "x/:8 x/index.md:9" } else { "index.md:9" }
  expect shuffle.repair(text.replace(".md", ""), edited.replace(".md", ""), index)
    == shuffle.repair(text, edited, index).replace(".md", "")
}

test "a short link that was added during the move may be for the old tree or the new" {
  expect repair_edited("", "[a](a) [b](../b) [c](c) [d](a/)", index_moved)
    == "[a](../a) [b](../b) [c](c) [d](a/)"
  expect repair_edited("", "[a](a) [b](x/a)", a_moved) == "[a](x/a) [b](x/a)"
}

test "a link keeps the form that the writer gives it during the move" {
  expect repair_edited("[a](a) [b](./a.md)", "[a](a.md) [b](./a)", a_moved)
    == "[a](x/a.md) [b](./x/a)"
}

const link_forms: List<Text> = [
  "[a](@)", "![](@)", "[a](<@>)", "<a href=\"@\">", "<img alt=a src=@>",
]

const sentences: List<Text> = ["", "See ", "See [b](b.md), [1] or ", "- > ", "a <b>b</b> "]

test "any link that's written back is repaired again, whatever now comes before it" {
  form = link_forms[each(0..link_forms.size)]
  (written, repaired) = each(("a.md", "x/a.md"), ("a", "x/a"))
  (first, second) = (tree_of(handbook), tree_of(a_moved))
  var page = Page("index.md")
  text = sentences[each(0..sentences.size)] + form.replace("@", written)
  page.reread(text, moves.decide(tracker_of(handbook), first), first, path => first.has(path))
  page.follow("index.md", moves.decide(tracker_of(handbook), second), second.top)
  page.adopt(page.repair(text, second).links)

  saved = sentences[each(0..sentences.size)] + form
  page.reread(
    saved.replace("@", written),
    moves.decide(tracker_of(a_moved), second),
    second,
    path => second.has(path),
  )
  expect page.repair(saved.replace("@", written), second).bytes.utf8_lossy()
    == saved.replace("@", repaired)
}

// Each means the same beside any of the others. An @ marks the start of a real link's path.
table Phrase             | text: Str {
  link                   | "[a](@a.md)"
  formula_in_label       | "[$f[x](y)$](@a.md)"
  dollar_in_link         | "[a](@a.md#$x)"
  picture                | "<img alt=\{logo} src=@a.png>"
  formula                | "$f[x](y)$"
  formula_with_tag       | "$a<b src=c>d$."
  formula_with_escape    | "$\\$ f[x](y)$"
  formula_with_openers   | "$[0, `$`1)$"
  display                | "$$ E[X](t) $ $$"
  display_on_lines       | "$$\nE[X](t)\n$$"
  expression             | "<img src=\{logo}>"
  expression_beside_link | "<video srcset=\{a,b} poster=@a.png>"
  price                  | "$5"
  price_with_country     | "US$6"
  price_with_space       | "6 $ each"
  variable               | "($PATH)"
  escaped                | "\\$\\$"
  code                   | "`$x [a](a.md)`"
}

table Gap   | text: Str {
  space     | " "
  line      | "\nand "
  paragraph | "\n\nAnd "
  item      | "\n- and "
}

test "a move changes just the links, in any mix of links, formulas, expressions and prices" (
  phrases: List<(Gap, Phrase)>,
) {
  text = "See" + phrases.map(((gap, phrase)) => gap.text + phrase.text).join("")
  expect repair(text.replace("@", ""), index_moved) == text.replace("@", "../")
}
