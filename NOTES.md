# Notes

## Open questions
- **What is a page?** The spec names no format. Here it's a Markdown file (`.md` or `.markdown`), read as CommonMark with GitHub's footnotes. Any other file or folder can be a link's target, but is never edited.
- **Is it a save when another known page takes the old name?** Here it isn't. After `mv 2.md 3.md; mv 1.md 2.md`, links follow both pages, since they have to reach the same page as before. Only a new file counts as the old name coming back.
- **Should it guess when the system's reports can't tell?** A page that a script saves and moves through a new folder in one go looks like one that left and another that was made (see below). Here it doesn't guess from the page's text, since a wrong guess would break rule 1.
- **Should it refuse a disk that can't swap two files?** There rule 4 has a short window (see below). Here it repairs anyway.

## Rules that must always hold
1. A repaired link reaches the same page and section as before.
2. Apart from the paths in repaired links, every byte of my page stays as it was.
3. Saving a page changes no links, even if my editor first renames it to a backup name.
4. A repair never overwrites what I've just written. A page that has changed is reread first.
5. A crash or a full disk never leaves half a page.
6. Every repair is logged, and every link whose target has left the tree is listed.

## Other rules
- Hidden files and folders, and backups, aren't pages. A move to such a name counts as leaving the tree. A backup is a file whose name ends in `~`, `#`, `.bak`, `.backup`, `.old`, `.orig`, `.save`, `.swp`, `.tmp`, `.temp` or JetBrains' suffixes, or is like `a.md.1`.
- Repairs wait until the last rename's wait is over, so a long reorganization is repaired in one go.
- An old name's wait only ends once the watcher has caught up and found it still missing. So the wait is longer while the watcher is held up, or changes keep coming less than 20 ms apart.
- A folder's old name comes back only if one of its files' names does too.
- Copying a file and removing the original isn't a move, and nor is a move to another disk.
- A move is also missed if, before the watcher gets a turn, a script both saves a page as a new file and moves it into or out of a folder that it makes or renames. Nothing then tells it from a new page, so it counts as having left the tree, or as having moved to its backup if that has an ordinary name. On a disk with no birth times, any save makes a new file.
- A link that still reaches its target isn't changed. A repaired one takes the shortest way, keeps its `./` and its final `/`, and has spaces and most punctuation percent-encoded.
- A moved page's links to missing files, or to files outside the tree, go on pointing at the same places. Links to outside the tree are never listed as broken.
- A link has to name its file exactly, so `setup` doesn't reach setup.md. Links with `{{` or `{%` in them are a template's, and are left alone.
- Symbolic links aren't followed. One can be a link's target, but what lies beyond it isn't repaired or listed.
- A broken link is listed once, and again if its page moves, it breaks anew, or the page gets another like it. A link whose target was removed and replaced by another moved page is listed too, and isn't changed.
- A link that the writer has already repaired isn't repaired again. A link that's added during a move means what it says if that exists, and otherwise what it meant before the move.
- If an editor writes back a link from before a repair, it's repaired again if it now leads nowhere. If another page has its old target's name by then, it's taken as meant.
- A page that's read-only, is open for writing or can't be saved gets a warning, and is tried again at the next change or after 10 s.
- A repair puts a new file in the page's place, with the same permissions, so the page's other hard links keep the old text.
- If a step fails once the new page is in place, such as the sync, the repair stands. It's logged, with a warning.
- A crash or a disk error during a repair, or edits to both versions of a page at the instant of its swap, can leave a file named `.relink-…` beside the page. It may hold an edit, so it's reported and never removed.
- On a disk that can't swap two files, such as NFS, an edit in the instant between the last check and the rename can be lost, and a page that's moved or removed then comes back.
- Only one watcher runs on a folder. It ends if that folder is moved or removed.
