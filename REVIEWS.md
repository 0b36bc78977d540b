# Reviews

## 2027-01-07, at 807299f
I ran the built program on ext4, mostly in three ways: under a watcher, under one with a memory, and between two runs of `--memory mem --once`. I tried:
- saves by vim and sed, `git mv`, stash and reset, odd file names, hard and symbolic links, hidden folders, and a watcher inside another's folder
- 1,700 random reorganizations with short links, trades, moved folders and read-only pages, following every link afterward
- two renumberings of 300 pages in a row, with a kill during each one's repairs, 12 times
- 10,000 renamed folders, a renumbering of 10,000 pages, 300,000 links on one line, and large pages of unclosed marks

The random runs and the kills left no wrong link, and nothing took over 5 s. I saw no panic, and no lost edit. I didn't try NFS, a full disk, or pages that can't be read.

### Bugs, worst first
**1. A memory that's used with the folder above or below breaks working links.**

    mkdir -p book/docs
    echo R > book/README.md
    echo '[r](../README.md)' > book/docs/index.md
    relink book/docs --memory mem --once
    relink book --memory mem --once

Nothing has moved, so no page should change, whether the memory is used or refused (rules 1 and 2). The second run logs `moved index.md -> docs/index.md` and `repaired docs/index.md:1: ../README.md -> ../../README.md`, and exits with 0. The link now leads nowhere, and no later run lists it. With the two runs in the other order, it becomes `README.md`, and is then listed as broken.

**2. A link in a table is missed if cells on both sides of it each have a lone backtick.** t.md exists, and index.md is:

    | Linux | What | Mac |
    |-|-|-|
    | Ctrl+` | [Terminal](t.md) | Cmd+` |

After `mv t.md u.md`, the link should become `u.md`. README.md promises GitHub's tables, where code can't run from one cell into another, and rustdoc shows this as a link too. In all three ways, it only logs the move. The link is neither repaired nor listed, and `--once` exits with 0. Nor is it listed after `rm t.md` (rule 6). A row such as `| $$ | [T](t.md) | $$$ |` loses its link too.

**3. Links don't follow a picture or a download that has `.md` inside its name.** The four files and the folder f exist, and index.md is:

    <img srcset="hero.sm.jpg 1x, hero.md.jpg 2x"> [sum](tool.zip.md5) [pdf](slides.md.pdf)

After `mv hero* tool* slides* f/`, all four links should follow. Any file can be a link's target, these aren't backups like `a.md.1`, and they've kept their names. In all three ways, only hero.sm.jpg is repaired, and the other three are listed as broken. A link to hero.jpg is also only listed after `mv hero.jpg hero.md.jpg`.

**4. After FOLDER is renamed to a name that a page links into, that page isn't repaired any more.**

    mkdir next latest
    echo A > latest/a.md; echo A2 > next/a.md; echo B > next/b.md
    echo '[old](../latest/a.md) [b](b.md)' > next/index.md
    relink next --memory next/.m --once
    mv latest v1; mv next latest; mv latest/b.md latest/c.md
    relink latest --memory latest/.m --once

`b.md` should become `c.md`, and the other link should be left alone: a memory still serves after FOLDER is moved, and NOTES.md leaves links to outside it as they are. It warns `can't repair index.md yet: its new links would change how it's read`, leaves `b.md` unrepaired and unlisted, and exits with 3. So does the next run.

**5. A link in a comment is rewritten, if the comment is in a block of HTML and has a blank line.** t.md exists, and index.md is:

    <div>
    <!--
    Old:

    <a href="t.md">x</a>
    -->
    </div>

README.md says that comments are left alone. After `mv t.md u.md`, a watcher logs `repaired index.md:5: t.md -> u.md`. After `rm u.md` the link is listed as broken, and `--once` exits with 3.

### For the owner to decide
README.md or NOTES.md allows each of these. I saw each, and it could hurt.

A link ends up at the wrong file, and nothing warns of it:
- **Renumbering unseen, and then saving.** After a trade of 1.md and 2.md and `sed -i s/one/One/ 2.md`, the next run with a memory logs no move and exits with 0, with every link to either page at the wrong one. After `mv 2.md 3.md; mv 1.md 2.md` and that save, links to 1.md are listed, but those to 2.md aren't. README.md's "is only listed" promises more than that. Many editors save as sed does.
- **Inserting a chapter.** After `mv 2.md 3.md` and a new 2.md, unseen or within the wait, links to the old chapter lead to the new one, and nothing is logged.
- **Adding a link during a renumbering.** With `![a](1.png) ![b](2.png)`, do `mv 2.png 3.png; mv 1.png 2.png` and add `[big](3.png)`. The page ends as `![a](2.png) ![b](2.png) [big](3.png)`, so b shows the wrong picture.
- **Mending a trade by hand.** If two pictures trade names, and you both mend and reorder their links, the links are traded back.
- **An editor that writes back old text.** a.md has `[Home](index.md)`, and is moved into a folder with its own index.md. If the text from before the repair is saved again, the link leads to that other page.
- **A name that a page passed through.** After `mv a.md t.md; mv t.md b.md` and a new t.md within the wait, a.md's links are rewritten to t.md.
- **A stub with the same bytes.** With a memory, remove a linked a.md that holds just `TODO`. Runs later, a new unrelated.md that holds `TODO` gets its links.

A link breaks, and isn't listed:
- **Prices.** The links in `US$5 ([prices](t.md)) or 7 CA$.` and `Rated $$, see [menu](t.md); dinner is $$$.` count as parts of formulas.
- **Symbolic links.** With img a symbolic link to assets, `img/a.png` isn't repaired or listed after `mv assets/a.png assets/b.png`. Nor is a link to README.md, if that's a symbolic link whose page moves. `--once` doesn't count either.
- **Hidden folders.** After `rm .assets/a.png`, a watcher lists nothing until something else changes.

Others:
- **A name that's both a page's and a folder's.** With guide.md beside guide/, `[g](guide)` doesn't follow guide.md, and does follow the folder. A generator may well mean the page.
- **A short link can lose its shortness for good.** After `mkdir setup`, a pause, and `mv setup.md setup/index.md`, `setup` has become `setup/index.md`.
- **A generator's own paths are rewritten when their page moves.** `@/a.md` becomes `../@/a.md`, and `{filename}/a.md` becomes `../%7Bfilename%7D/a.md`. They're logged, and listed as broken before and after.
- **A working link can be listed after a pull.** Chapters 1 to 3 each link to the next. If a change arrives that drops the first and renumbers the others correctly, `[Next](2.md)` in 1.md is listed once, and `--once` exits with 3.

## 2027-01-07, at 8b59c6c
The code is the same as in the review above, so its bugs stand, and I looked elsewhere. I ran the built program in the same three ways, and tried:
- links to folders, in 6,400 random reorganizations, following every link afterward
- 45,000 random pages against rustdoc's reading of them, and by hand front matter, sloppy HTML and MkDocs' syntax
- renumberings that arrive by `git merge`, with files that have the same bytes
- unreadable pages and folders, another user's pages, ACLs, and a limit on file size. I stayed root, and ran relink under `setpriv --bounding-set -dac_override,-dac_read_search,-lease,-chown,-fowner`.
- a formatter, a rebuilt folder and a regenerated page during repairs, in up to 20,000 pages
- a memory that's cut short, restored from an old copy or reached through a link, a log that's a page of the tree, pipes as targets, and dates in 1902 and 2400

The random runs went wrong only as in bugs 3 and 8. Just four pages differed from rustdoc, all of them garbled. I saw no panic. I didn't try NFS or a disk that's really full.

### Bugs, worst first
**1. What's written to a colleague's open page is lost.** a.md exists, and index.md is `[a](a.md)`. It belongs to another user, and has mode 664 in a group that you share. Under a watcher without root's rights:

    exec 3>>index.md
    mv a.md b.md; sleep 3
    echo 'New text' >&3; exec 3>&-

The repair should wait, and the page should end with both `b.md` and `New text`, as it does when the page is your own (rule 4, and NOTES.md on pages that are open for writing). With or without a memory, it's repaired at once, with no warning. `New text` is in no file afterward.

**2. With a memory, a correct renumbering of folders from git gets its working links rewritten to the wrong chapters.** In book, a git repository:

    mkdir 1 2; echo One > 1/index.md; echo Two > 2/index.md
    echo '[Back](index.md)' | tee 1/quiz.md > 2/quiz.md
    git add .; git commit -m a
    git checkout -b next; git mv 2 3; git mv 1 2; git commit -m b; git checkout -
    relink . --memory ../mem --once
    git merge next
    relink . --memory ../mem --once

Every link is right after the merge, so no page should change (rule 1). It logs `moved 1/quiz.md -> 3/quiz.md`, turns 2/quiz.md's link into `../3/index.md` and 3/quiz.md's into `../2/index.md`, and exits with 0. So each quiz leads back to the other chapter. A watcher with a memory does the same. If each folder has a copy of one logo, each page is sent to the other folder's, also after `cp -r` and `rm -r`. README.md's rules 2 and 3 for finding files do give this pairing, but no owner would want the result.

**3. A link to a renumbered folder stays at the old number, if one of its pages ends up at its old path.**

    mkdir 1 2; echo one > 1/index.md; echo two > 2/index.md; echo x > 2/x.md
    echo '[one](1/) [two](2/)' > index.md

Then hand x.md to the first chapter, and renumber: `mv 2/x.md 1/; mv 2 3; mv 1 2`. index.md should become `[one](2/) [two](3/)`, as it does if there's a run after the first `mv`. Nothing was saved, and NOTES.md says that a known file that takes an old name has moved. In all three ways it becomes `[one](2/) [two](2/)`, so both lead to chapter one. Nothing is listed, and `--once` exits with 0. The same happens if the folders trade names, or if x.md is moved last.

**4. A colleague's page that you may not write is replaced, and becomes yours.** As in bug 1, but index.md has mode 644 and isn't open, and the folder is writable. `: >> index.md` is denied, so the page should get a warning and be left alone, as NOTES.md says of read-only pages. After `mv a.md b.md` it's repaired with no warning, and belongs to relink's user, still with mode 644. So its author may no longer write to it. A page with mode 664 changes its owner too.

**5. Repairs take minutes if the pages are saved meanwhile, and a stop then drops the rest.** 5,000 pages each have `colour [h](home.md)`. Under a watcher:

    mv home.md start.md; sleep 2; sed -i s/colour/color/ p*.md

Without the `sed`, the repairs take 6 s, or 7 s with a memory. With it they took 204 s, and 211 s with a memory (those pages had nine more links each, and lay in 50 folders). README.md promises a few hundred pages a second, and that SIGTERM lets it finish the moves that it has seen. With SIGTERM 1 s after the `sed`, it ran for 61 s, printed `the grace period after a signal ran out` and a stack, and left 2,858 pages unrepaired and unlisted. Without a memory, no later run can repair them.

**6. A picture in a block of HTML is missed if its tag has a stray quote.** t.png exists, and index.md is:

    <p align="center">
      <img src="t.png" alt="The "Save" button">
    </p>

The block goes to the browser as it is, and HTML's parsing rules keep the `src`. So after `mv t.png u.png` it should become `u.png`, as it does if the slip is a comma between attributes. With `--memory mem --once`, nothing is repaired or listed, and it exits with 0. The same goes for tags that end in `width="100"">`, `width=100">`, `alt=>` or `/ >`.

**7. Front matter is rewritten if its first `---` has a space after it.** t.md exists, and index.md is `printf -- '--- \ntitle: "[a](t.md)"\n---\n'`. README.md says that front matter is left alone. After `mv t.md u.md`, a run with a memory logs `repaired index.md:2: t.md -> u.md`. It does so too if a blank line follows the first `---`, though that could be meant as a horizontal rule.

**8. With a memory, a link to an empty folder isn't listed when another folder takes its place.** The folder 1 is empty, 2 holds b.md, and index.md is `[one](1/) [two](2/)`. After `rm -r 1; mv 2 1`, the link `1/` should be listed as one whose place another has taken (rule 6), as it is without a memory. With one, seen or unseen, it isn't, and `--once` exits with 0. Both links now lead to the same folder.

### For the owner to decide
README.md or NOTES.md allows each of these. I saw each, and it could hurt.

A link ends up at the wrong file, and nothing warns of it:
- **Leaving a stub at the old name.** After `mv a.md g/` and a new a.md that says "moved", or a symbolic link there, the moved page's own links aren't repaired. Its `[Home](index.md)` now leads to g/index.md, and nothing is logged.
- **A new page in a folder that then moves.** Write g/new.md with `[Home](../index.md)`, and `mv g n/` before the next run or scan. The link isn't repaired, and leads to n/index.md.
- **A folder that can't be read for a while.** If pages are renumbered in that time, links from inside it stay at the old numbers once it's readable again. There's a warning that it can't be read, but none about the links. A memory only helps if a page outside links into the folder.

A link is rewritten when it shouldn't be:
- **Using a name again.** Several runs after `mv draft.md ch1.md`, add `[Draft](draft.md)` to a page that once had that link, before you make the new draft.md. It becomes `ch1.md`.
- **A generator's copy.** With a memory, after `cp a.png _site/; rm a.png`, links to a.png are rewritten to `_site/a.png`, and aren't listed.
- **Formulas and scripts.** When its page moves, `[f](x)` becomes `[f](../x)` inside `\[ \]` or `\( \)`, a `$` formula of two lines, or a `$$` one with a blank line. So does `f[0](x)` after a blank line, in a `<script>` or `<pre>` that's directly inside a `<div>`.

A link breaks, and isn't listed:
- **More of MkDocs' syntax.** Links are missed in `<figure markdown="span">` with no blank line after it. They're also missed after a blank line, in a tab that begins `===+ "` or `===! "`, a note that begins `!!!note`, or a definition list.
- **Front matter that ends in `...`,** as Pandoc allows. Links are missed from there to the page's first `---` rule.
- **Half a template.** `t.md?v={{ site.time }}` isn't repaired though its path is plain, and nor is the `src` in `<img style={{width: 10}} src="t.md" />`.
- **A page renamed to .mdx in another folder.** Links to it are repaired, but its own are neither repaired nor listed.
