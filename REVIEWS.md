# Reviews

## 2027-01-07, at 807299f
I ran the built program on ext4, mostly in three ways: under a watcher, under one with a memory, and between two runs of `--memory mem --once`. I tried:
- saves by vim and sed, `git mv`, stash and reset, odd file names, hard and symbolic links, hidden folders, and a watcher inside another's folder
- 1,700 random reorganizations with short links, trades, moved folders and read-only pages, following every link afterward
- two renumberings of 300 pages in a row, with a kill during each one's repairs, 12 times
- 10,000 renamed folders, a renumbering of 10,000 pages, 300,000 links on one line, and large pages of unclosed marks

The random runs and the kills left no wrong link, and nothing took over 5 s. I saw no panic, and no lost edit. I didn't try NFS, a full disk, or pages that can't be read.

### Bugs, worst first
**1. A memory that's used with the folder above or below breaks working links.**

    mkdir -p book/docs
    echo R > book/README.md
    echo '[r](../README.md)' > book/docs/index.md
    relink book/docs --memory mem --once
    relink book --memory mem --once

Nothing has moved, so no page should change, whether the memory is used or refused (rules 1 and 2). The second run logs `moved index.md -> docs/index.md` and `repaired docs/index.md:1: ../README.md -> ../../README.md`, and exits with 0. The link now leads nowhere, and no later run lists it. With the two runs in the other order, it becomes `README.md`, and is then listed as broken.

**2. A link in a table is missed if cells on both sides of it each have a lone backtick.** t.md exists, and index.md is:

    | Linux | What | Mac |
    |-|-|-|
    | Ctrl+` | [Terminal](t.md) | Cmd+` |

After `mv t.md u.md`, the link should become `u.md`. README.md promises GitHub's tables, where code can't run from one cell into another, and rustdoc shows this as a link too. In all three ways, it only logs the move. The link is neither repaired nor listed, and `--once` exits with 0. Nor is it listed after `rm t.md` (rule 6). A row such as `| $$ | [T](t.md) | $$$ |` loses its link too.

**3. Links don't follow a picture or a download that has `.md` inside its name.** The four files and the folder f exist, and index.md is:

    <img srcset="hero.sm.jpg 1x, hero.md.jpg 2x"> [sum](tool.zip.md5) [pdf](slides.md.pdf)

After `mv hero* tool* slides* f/`, all four links should follow. Any file can be a link's target, these aren't backups like `a.md.1`, and they've kept their names. In all three ways, only hero.sm.jpg is repaired, and the other three are listed as broken. A link to hero.jpg is also only listed after `mv hero.jpg hero.md.jpg`.

**4. After FOLDER is renamed to a name that a page links into, that page isn't repaired any more.**

    mkdir next latest
    echo A > latest/a.md; echo A2 > next/a.md; echo B > next/b.md
    echo '[old](../latest/a.md) [b](b.md)' > next/index.md
    relink next --memory next/.m --once
    mv latest v1; mv next latest; mv latest/b.md latest/c.md
    relink latest --memory latest/.m --once

`b.md` should become `c.md`, and the other link should be left alone: a memory still serves after FOLDER is moved, and NOTES.md leaves links to outside it as they are. It warns `can't repair index.md yet: its new links would change how it's read`, leaves `b.md` unrepaired and unlisted, and exits with 3. So does the next run.

**5. A link in a comment is rewritten, if the comment is in a block of HTML and has a blank line.** t.md exists, and index.md is:

    <div>
    <!--
    Old:

    <a href="t.md">x</a>
    -->
    </div>

README.md says that comments are left alone. After `mv t.md u.md`, a watcher logs `repaired index.md:5: t.md -> u.md`. After `rm u.md` the link is listed as broken, and `--once` exits with 3.

### For the owner to decide
README.md or NOTES.md allows each of these. I saw each, and it could hurt.

A link ends up at the wrong file, and nothing warns of it:
- **Renumbering unseen, and then saving.** After a trade of 1.md and 2.md and `sed -i s/one/One/ 2.md`, the next run with a memory logs no move and exits with 0, with every link to either page at the wrong one. After `mv 2.md 3.md; mv 1.md 2.md` and that save, links to 1.md are listed, but those to 2.md aren't. README.md's "is only listed" promises more than that. Many editors save as sed does.
- **Inserting a chapter.** After `mv 2.md 3.md` and a new 2.md, unseen or within the wait, links to the old chapter lead to the new one, and nothing is logged.
- **Adding a link during a renumbering.** With `![a](1.png) ![b](2.png)`, do `mv 2.png 3.png; mv 1.png 2.png` and add `[big](3.png)`. The page ends as `![a](2.png) ![b](2.png) [big](3.png)`, so b shows the wrong picture.
- **Mending a trade by hand.** If two pictures trade names, and you both mend and reorder their links, the links are traded back.
- **An editor that writes back old text.** a.md has `[Home](index.md)`, and is moved into a folder with its own index.md. If the text from before the repair is saved again, the link leads to that other page.
- **A name that a page passed through.** After `mv a.md t.md; mv t.md b.md` and a new t.md within the wait, a.md's links are rewritten to t.md.
- **A stub with the same bytes.** With a memory, remove a linked a.md that holds just `TODO`. Runs later, a new unrelated.md that holds `TODO` gets its links.

A link breaks, and isn't listed:
- **Prices.** The links in `US$5 ([prices](t.md)) or 7 CA$.` and `Rated $$, see [menu](t.md); dinner is $$$.` count as parts of formulas.
- **Symbolic links.** With img a symbolic link to assets, `img/a.png` isn't repaired or listed after `mv assets/a.png assets/b.png`. Nor is a link to README.md, if that's a symbolic link whose page moves. `--once` doesn't count either.
- **Hidden folders.** After `rm .assets/a.png`, a watcher lists nothing until something else changes.

Others:
- **A name that's both a page's and a folder's.** With guide.md beside guide/, `[g](guide)` doesn't follow guide.md, and does follow the folder. A generator may well mean the page.
- **A short link can lose its shortness for good.** After `mkdir setup`, a pause, and `mv setup.md setup/index.md`, `setup` has become `setup/index.md`.
- **A generator's own paths are rewritten when their page moves.** `@/a.md` becomes `../@/a.md`, and `{filename}/a.md` becomes `../%7Bfilename%7D/a.md`. They're logged, and listed as broken before and after.
- **A working link can be listed after a pull.** Chapters 1 to 3 each link to the next. If a change arrives that drops the first and renumbers the others correctly, `[Next](2.md)` in 1.md is listed once, and `--once` exits with 3.
