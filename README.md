# relink
Watches a folder of Markdown pages on Linux, and repairs their relative links when you move or rename pages, pictures or folders. An editor's save doesn't count as a move.

Build it with `stet build`, which writes tmp/main, and install that as `relink`. Then:

    relink FOLDER [--wait DURATION]

For example:

    mkdir -p handbook/guide
    echo '[Setup](setup.md#linux) [Rules](rules.md)' > handbook/index.md
    echo '[Home](index.md)' > handbook/setup.md
    touch handbook/rules.md
    relink handbook &
    sleep 1
    mv handbook/setup.md handbook/guide/
    rm handbook/rules.md
    sleep 2
    kill $!

prints

    watching 3 pages
    moved setup.md -> guide/setup.md
    repaired guide/setup.md:1: index.md -> ../index.md
    repaired index.md:1: setup.md#linux -> guide/setup.md#linux
    broken index.md:1: rules.md

After a rename it waits for the old name to come back, for 1s unless you pass `--wait`. If a new file takes the name in that time, it was a save, and no links change. Links never follow a page to a hidden name or a backup name such as `setup.md~`, however long the save takes.

It repairs inline links, pictures, reference definitions, and HTML's `href`, `src`, `srcset` and `poster`. It leaves code, comments, front matter, URLs and paths that begin with `/` alone.

It only knows of moves that are made while it runs. At the start it lists the links that are already broken. At Ctrl-C or SIGTERM it finishes the moves that it has seen, and then stops. Warnings go to standard error. It exits with 1 if it can't watch the folder, and with 2 for a wrong command line. NOTES.md has the finer rules.

## What's proved
- The route that's worked out from a page's folder to a target leads to that target.
- A repair is the old page with only the paths of its stale links replaced. Every other byte is kept. Finding the links, and deciding which are stale, is only tested.
- Nothing but a repair writes to the tree. A repair is made from the bytes last read from the page, and is put in place only just after the page was found to have those bytes still.
- A file that a repair has swapped out is removed only after it was found to hold just the old page or the repaired one.
- Each repair that succeeds is passed to the log. The log's wording is only tested.

## What's checked at run time
Each repaired page is parsed again before it's saved. Unless it has as many links as before, each reaching its intended target with the same section, the page is left alone, with a warning.

## What's only tested
- Telling moves from saves, what each link's target is, and listing broken links. Besides examples, random reorganizations run on a simulated machine, and then every link is followed.
- Markdown's syntax, and the escaping of file names.
- An edit, a kill or a power cut at each step of replacing a page, and a full disk.
- On a real disk: lost events, moves during repairs, a writer who never pauses, and signals.

With 20,000 pages and 200,000 links it starts in under 2 s and uses about 230 MB. It repairs some 500 pages a second, syncing each.
