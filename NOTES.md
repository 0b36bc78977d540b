# Notes
README.md explains the terms that are used here, and its limits are the known exceptions to these rules.

## Rules that must always hold
1. A repaired link reaches the same page and section, or the same picture, as before. One that I wrote with its `.md` keeps it.
2. Apart from the paths in repaired links, every byte of my page stays as it was, formulas included.
3. Saving a page changes no links, even if my editor first renames it to a backup name, and whether or not the watcher saw it.
4. A repair never overwrites what I've just written, or what another user writes to a page that they have open. A page that has changed is reread first.
5. A crash or a full disk never leaves half a page.
6. Every repair is logged, and every link whose target has left the tree is listed, so long as either output can be written. That leaves out a target that has a new version, and the links in rule 8. A short link to a page that's in the tree is never listed.
7. With a memory, however often it's stopped or killed, the next run finishes the repairs. None is missed, and none is made twice.
8. A page that's already renumbered keeps its working links to those names, byte for byte.
9. In a page whose links I haven't touched, every link follows its file, and none is repaired twice. That holds however quickly a script renames files among ordinary names, with no saves or removals.
10. With a memory, when whole folders are only renumbered, and each has a file with bytes of its own, no link within a folder changes, whether they were renamed or arrived as copies.

## Other rules
### Moves and saves
- Hidden files and folders, and backups, aren't pages. A move to such a name counts as leaving the tree, unless the file moves on within the wait. A backup is a file whose name ends in `~`, `#`, `.bak`, `.backup`, `.old`, `.orig`, `.save`, `.swp`, `.tmp`, `.temp` or JetBrains' suffixes, or is like `a.md.1`.
- Repairs wait until the last rename's wait is over, so a long reorganization is repaired in one go. A wait only ends once the watcher has caught up and found the name still missing, so it's longer while the watcher is held up, or changes keep coming less than 20 ms apart. A save ends its own rename's wait, unless that rename took another page's or linked file's old name.
- An old name comes back with a *new* file of any kind, even a symbolic link. That's one which appeared within the wait, and has no links from older pages.
- A name of another kind, such as `tmp` or a.mdx for a page, comes back like any other, unless the file went on from it, in any number of steps, to a name of its first kind. If the file went out of sight, it only comes back if the new file is still there when the wait ends.
- A folder's old name comes back only with a new folder, and only if the name of one of its pages or linked files does too. If a folder that was already in the tree takes the name, links to the first follow it wherever its pages end up, or are listed if it's gone.
- A page counts as new if its save outlasts the wait, or if it's made and moved while an earlier rename's wait is running. So does a picture that gets its first link and is moved then. Their links are listed, and not repaired.
- A move is missed if, before the watcher gets a turn, a script both saves a page as a new file and moves it into or out of a folder that it makes or renames. The page counts as having left the tree, or as having moved to its backup if that has an ordinary name. On a disk with no birth times, any save makes a new file.
- An *unlinked* file is one that isn't a page and has no links to it. Its own moves aren't logged, and hold up repairs for at most two scans, unless it goes to a backup name or takes a page's or a linked file's name.
- An unlinked file of any age is a new version of one that it's moved straight over, of one that went to a hidden or backup name, or of a page that it's swapped with. That changes and lists no links. But if a picture moves on from its backup name to an ordinary one within the wait, its links follow it. Links to a file that a watcher saw being removed, or moved out of sight, are listed even if an unlinked one takes its name.

### Repairs and broken links
- A link that still reaches its target isn't changed. A repaired one takes the shortest way, keeps its `./` and its final `/`, and has spaces and most punctuation percent-encoded.
- A moved page's links to missing files, or to files outside the tree, go on pointing at the same places, even if they're short. But a link that works as it's written is never rewritten to lead to a missing file in the tree. Links to outside the tree are never listed as broken.
- Symbolic links aren't followed. One can be a link's target, but what lies beyond it isn't repaired or listed.
- A broken link is listed once, and again if its page moves, it breaks anew, or the page gets another like it. A link whose target was removed and replaced by another moved file is listed too, and isn't changed. With `--once`, it counts as broken in the one run that lists it.

### Short links
- A short link only reaches a page, so not a hidden file, a folder or a symbolic link whose name ends in `.md`. A path that ends in `/.` isn't short. A backup that has the link's exact name comes first, like any other file, even if a save left it there.
- A repair never makes another link short, but `LICENSE` is left as it is after `mv LICENSE LICENSE.md`. A broken link becomes a short one as soon as its page appears.
- A file or folder that appears at a short link's path starts a wait, as a rename does, in case it's part of a save or a move.

### Reading a page
- Links with `{{` or `{%` in them are a template's, and are left alone. So is an unquoted attribute value that begins with `{`.
- A formula runs from `$$` to the next `$$` in its paragraph. If each is alone on a line, apart from the marks of its list or quote, it runs past any line but a blank one. One also runs from a `$` with no space after it to the next `$` on its line, if that one has no space before it and no letter or digit, of any alphabet, after it.
- A `$` that's escaped or in code doesn't count, even if that code begins inside the formula. One in a tag, or a link's path or title, opens nothing, though it can close a formula. A block of HTML only has formulas where it's read as a paragraph.
- After a line that begins `!!! `, `??? `, `???+ ` or `=== "`, the lines indented four spaces further are ordinary Markdown, with their own code. Such a line means nothing in code or in a block of HTML.
- In a block of HTML, what follows an opening tag with a `markdown` attribute that isn't `0` is read as a paragraph. That includes the elements inside it, whatever their own attributes, but scripts, comments and tags with a slip are read as in any HTML. It ends with the block, at the element's closing tag, at that of one around it, or at the next of its kind if it's one like `<li>` or `<td>`. A tag that's alone between backticks ends nothing.
- Each cell of a GitHub table is read by itself, so a backtick or a `$` never pairs with one in another cell. Every `|` ends a cell, unless it's written `\|`. A line that's only `$$` still opens a formula. A table needs a row of dashes with as many cells as its header.

### Pages that the writer edits
- A page's links are *untouched* if they have the same labels and paths in the same order, whatever has become of the text around them.
- A link that the writer has already repaired isn't repaired again, unless two pages traded numbers and their labels did too, which looks like reordering the links. A link that's added during a move means what it says if that exists, and otherwise what it meant before the move.
- If an editor writes back a link from before a repair, with the same label, it's repaired again if it now leads nowhere. If another page has its old target's name by then, it's taken as meant.
- A save isn't one of a renumbering's moves, and a page's own move doesn't change the set of names that it links to. Its earlier links are read from its new place, and its files' old names go along with it.
- A page that's renumbered by hand more than about 0.1 s before the first move is read as it stands, so its link to the last new name is listed, and its other links then follow their files. One whose repair has to wait can be renumbered by hand until that's made.

### Failures
- A page that's read-only, is open for writing or can't be saved gets a warning, and is tried again at the next change or after 10 s. While it's open, links that are added to it are only noticed if none has been taken out.
- A scan that meets a disk error is tried again after 1 s. What it still can't see gets a warning, and counts as having left the tree.
- A repair puts a new file in the page's place, with the same permissions, so the page's other hard links keep the old text. If a later step fails, such as the sync, the repair stands. It's logged, with a warning.
- A crash or a disk error during a repair, or edits to both versions of a page at the instant of its swap, can leave a file named `.relink-…` beside the page. It may hold an edit, so it's reported and never removed.
- On a disk that can't swap two files, a page comes back if it's moved or removed in the instant before it's replaced.
- After a full disk has cost it a line of the log, it says once more, as it ends, that it couldn't write its standard output. A warning alone, such as for a page that can't be read, doesn't change the exit code.
- Only one watcher, or `--once` with a memory, runs on a folder. It ends if that folder is moved or removed, or at the next new folder if one above it was moved.

### With a memory
- A start that finds a file moved, and its old name empty, first gives that name one wait to come back, in case a save is under way. So does a watcher that finds a file which left earlier.
- While it watches, a new copy of a page, of a linked file or of a file in a linked folder starts a wait, as a rename does. A copy appears when it's closed, and is a file of its own if the original is still there after the wait.
- While it watches, a file that it saw become a backup isn't looked for, and a copy of an unlinked file is a save of the one whose name it takes, unless that one is found elsewhere.
- A save only undoes the saved file's own move. After `mv 2.md 3.md; mv 1.md 2.md` and a new 1.md, links to 1.md stay, and those to 2.md follow it.
- A file's old name goes along with its folder. So after an unseen `mv guide manual`, a new manual/a.md is a save of guide/a.md, and is repaired, not just listed.
- README.md's third way of finding a file gives way to a save. After `mv a.md a-old.md` over an earlier backup, a new a.md with that backup's bytes is a save, if they're its own old bytes too or nothing links to the backup.
- A remembered file is never new. So if it stops between seeing a save's temporary file and the save's renames, the next run takes those for moves.
- The *rest* of a folder is the files directly in it that have bytes of their own, or else those of the folders inside it. A folder with none goes along with the one that it's in. One of the rest that was saved has stayed, and a rest that's scattered went nowhere.
- Among files with the same bytes, one whose folder went nowhere, or that has no copy where it went, stays if its name still holds a file. That's a place of its own too. Empty files and symbolic links all count as having the same bytes.
- A file that's still the same one at its own name goes along with a folder that was copied, but not with files that were renamed. What's left at its name is then a new file.
- A folder that was copied whole has moved, though its name is still a folder's, if it took another's name or left its own to another. One whose files were merged into another's, or into FOLDER itself, hasn't moved, and links to it are listed.
- A folder that has left and is linked to is looked for with all that it held. Links in pages that have left too don't count. A page that's found again has its links repaired for all that moved while it was away.
- After FOLDER is moved or copied, a link that came back into it by its old name, such as `../book/a.md`, is repaired. Other links to outside it are left alone.
- A folder below a memory's own path is taken for a copy, and is served, if the memory never saw it and it holds copies of at least half of the remembered pages, at their own paths. One above that path is served if no folder has the path any more.
- An empty FILE isn't a memory, a read-only one can't be written, and neither FILE's folder nor a symbolic link's missing target is made.
- A failed write of FILE is tried again at the next change or after 10 s. Until then, those repairs wait that the next run could miss or make twice: all of them once a file has moved to a name that the memory has, and a moved page's own until the links to it are repaired.
