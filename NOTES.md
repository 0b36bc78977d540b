# Notes

## Open questions
- **What is a page?** The spec names no format. Here it's a Markdown file (`.md` or `.markdown`), read as CommonMark with GitHub's footnotes. Any other file or folder can be a link's target, but is never edited.
- **Is it a save when another known page takes the old name?** Here it isn't. After `mv 2.md 3.md; mv 1.md 2.md`, links follow both pages, since they have to reach the same page as before. Only a new file counts as the old name coming back.

## Rules that must always hold
1. A repaired link reaches the same page and section as before.
2. Apart from the paths in repaired links, every byte of my page stays as it was.
3. Saving a page changes no links, even if my editor first renames it to a backup name.
4. A repair never overwrites what I've just written. A page that has changed is reread first.
5. A crash or a full disk never leaves half a page.
6. Every repair is logged, and every link whose target has left the tree is listed.
