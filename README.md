# relink
relink keeps the links in a folder of Markdown pages working while you reorganize it. It runs on Linux and watches the folder. When you move or rename a page, a picture or a folder, it *repairs* the relative links to it and inside it, by rewriting their paths and nothing else. It logs each repair, and lists the links that lead nowhere as *broken*.

## Watching a folder
Run these commands at the top of this project. They build the program, start it on a small handbook, move one page and remove another.

    stet build -o tmp/relink
    cd tmp
    mkdir -p handbook/guide
    echo '[Setup](setup.md#linux) [Rules](rules.md)' > handbook/index.md
    echo '[Home](index.md)' > handbook/setup.md
    touch handbook/rules.md
    ./relink handbook &
    sleep 1
    mv handbook/setup.md handbook/guide/
    rm handbook/rules.md
    sleep 2
    kill $!
    wait

The program prints this log, in which each number is a line of the page:

    watching 3 pages
    moved setup.md -> guide/setup.md
    repaired guide/setup.md:1: index.md -> ../index.md
    repaired index.md:1: setup.md#linux -> guide/setup.md#linux
    broken index.md:1: rules.md

A run like this one is a *watcher*. At the start it lists the links that are already broken, and at Ctrl-C or SIGTERM it finishes the moves that it has seen, and then stops. By itself, it only knows of renames that are made while it runs, so copying a file and removing the original isn't a move, and nor is a move to another disk. The options under "Catching up" deal with those. The whole command line is:

    relink FOLDER [--wait DURATION] [--memory FILE] [--once]

Warnings go to standard error. The program exits with 1 if it can't watch the folder, and with 2 for a wrong command line. If standard output can't be written, it warns at once, and the log goes on to standard error from the line that failed. With a full disk it keeps watching. With a closed pipe it finishes the moves that it has seen, and ends by SIGPIPE.

## What's repaired
The *tree* is FOLDER and all that's in it, apart from hidden folders, whose names begin with a dot. A *page* is a .md or .markdown file in the tree. Any other file or folder can be a link's *target*, which is what the link is meant to reach, but only pages are edited.

relink reads pages as CommonMark, with GitHub's tables and footnotes, and MkDocs' notes, tabs and `markdown` attribute. It repairs inline links, pictures, reference definitions, and HTML's `href`, `src`, `srcset` and `poster`. It leaves code, formulas in `$` or `$$`, expressions such as `src={logo}`, comments, front matter, URLs and paths that begin with `/` alone. "Limits" has the exceptions, and NOTES.md has the finer rules.

## Saves aren't moves
Many editors *save* a page by renaming it to a *backup* name, such as `setup.md~`, and putting a new file in its place. So after any rename, relink gives the old name time to come back. That time is the *wait*, and it's 1s unless you pass `--wait`. If a new file takes the name within the wait, it was a save, and no links change. Links never follow a page to a hidden name or a backup name, however long the save takes.

A file that was already in the tree isn't new. So links follow pictures that take each other's numbers, and follow logo.png after `mv logo.png logo-old.png; mv logo-new.png logo.png`. To replace a picture and keep its links, move the new one straight over it. It then counts as the picture's *new version*.

## Catching up
`--once` looks at the tree just once and exits, so you can run it before you publish. It ends with `checked N pages`, and exits with 3 if a link is left broken or unrepaired. By itself it changes nothing, and may run beside a watcher.

`--memory FILE` keeps what relink knows of the tree in FILE, its *memory*. At the start it works out what has moved since, and repairs and logs as usual. Such a move is *unseen*, since nothing was watching. To try that, go on from the example above:

    touch handbook/rules.md
    ./relink handbook --memory handbook/.memory --once
    mv handbook/index.md handbook/home.md
    ./relink handbook --memory handbook/.memory --once

The two runs print this:

    checked 3 pages
    moved index.md -> home.md
    repaired guide/setup.md:1: ../index.md -> ../home.md
    checked 3 pages

With a memory, relink finds each file by the first of these rules that fits:
1. It's the same file on the disk, even if it was renamed or edited.
2. Its old name still holds the same bytes.
3. Just one file that's unaccounted for has its bytes, and no other missing file had them. Among several alike, it pairs any two that alone share a file name. Empty files are never paired this way.

One rule comes before those. Where files arrive as copies, those with the same bytes each go where the rest of their folder went, if that gives each a place of its own. So when git gives two chapters' folders new numbers, each keeps its own quiz.md or logo.png, even the one that git didn't touch. A file that was really renamed is still followed.

If a file's old name holds one that no rule found, it was saved, and hasn't moved. If it isn't found, and its name holds a file that had no links and wasn't a page, that's its new version, and nothing is changed or listed. A folder is found by rule 1, or, if its name is gone or it was given another number by copying, where all its found files kept their places. While it watches, these rules also pair files that leave and appear within a wait of each other, as with `git merge`, or copying and removing. A file that has left is still looked for, even in later runs, so long as its old name is empty and linked to.

A missing FILE is made, and it still serves after FOLDER is moved or copied. If it's damaged, isn't a memory, was made for a folder above or below FOLDER, or can't be written at the start, the run exits with 1 and changes nothing. A later failure to write it gets a warning, and is tried again, and some repairs may wait for that. FILE may lie in FOLDER only under a hidden name or folder, or else the run exits with 2.

## Short links
A *short link* is one whose path names no file or folder, but names a page once `.md` is added. So `[Setup](setup#linux)` reaches setup.md, and `v1.2` can reach v1.2.md. A path that ends in `/` isn't short, and no other ending is tried, so `setup/`, `setup.html` and `logo` for logo.png are listed as broken.

A short link is repaired and listed like any other link to its page, and the log shows it as it's written. It stays short, and a link that has its `.md` keeps it. But it gets the page's whole name if it would otherwise miss the page:
- After `mv setup.md guide.md` beside a folder guide, `setup` becomes `guide.md`.
- After `mv setup.md setup.markdown`, it becomes `setup.markdown`.
- If a file or a folder named setup appears, it becomes `setup.md`.

After `rm LICENSE` beside LICENSE.md, a link to LICENSE is listed once, as one whose place another file has taken. From then on it's a short link.

## Renumbering a page yourself
You may want to mend a page yourself as you renumber its pictures, and relink then mustn't repair it a second time. A *renumbering* is a group of moves that are joined by shared names, or a single move. A file that goes along with its folder counts as moved. Each renumbering is judged by itself, whether or not it was seen. A page is *already renumbered* if both of these hold:
1. Among the names that these files moved from or to, the set that it links to has changed.
2. It linked to some of these files before, and, read as it's now written, it has at least as many links to each as it had.

Then its working links to those names are neither changed nor listed. So after `mv 2.png 3.png; mv 1.png 2.png` and a new 1.png, you can turn `![a](1.png) ![b](2.png)` into `![new](1.png) ![a](2.png) ![b](3.png)`, and it stays so. Its other links, and other pages, are repaired as usual.

The rule has two limits:
- A page that still links to the same set of names isn't taken as renumbered by this rule.
- Adding a link to the last new name can make a page count as renumbered when it isn't.

Under a watcher, move the files first, and save the page before the wait is over.

## Limits
**Reading pages**
- An HTML tag with a stray quote, such as `<img src="a.png" alt="The "Save" button">`, is missed. Its links are neither repaired nor listed.
- Links are rewritten in a comment that's inside a block of HTML and has a blank line, and in front matter whose first `---` has a space after it.

**Telling moves from saves**
- A file with `.md` inside its name, such as hero.md.jpg, is taken for a backup when it moves. Links to it are listed, and not repaired.
- A .md or .markdown name that comes back within the wait counts as a save, even if the page only passed through it. So after `mv a.md t.md; mv t.md b.md`, a new t.md within the wait takes a.md's links.
- A temporary name that comes back counts as a save too, if its page was removed there. After `mv a.md tmp; rm tmp`, a save of c.md through tmp within the wait sends a.md's links to c.md.
- A page that's saved and moved through a new folder in one go is only listed: the links to it aren't repaired.

**Catching up**
- If a move wasn't seen, a page that was both moved and saved as a new file with other bytes is only listed. A repair just before a kill counts as such a save if the page is then edited too. On a disk with no *birth times*, which record when each file was made, so does any edit.
- If a move wasn't seen, a new file at the old name always counts as a save.
- If files trade names or are renumbered unseen, and one is then saved, links can be left at the wrong page without being listed.
- Files with the same bytes only go along with their folders if every one of them gets a place. So if the same change removes one, as when it drops a chapter, or edits one that it moves, they're all paired by the three rules, and a working link can be sent to another folder's copy. So it can if a folder has no file with bytes of its own that arrived unchanged, or if those files went different ways.
- If a merge only trades the files that two folders have of their own, that looks like the folders trading names, and their other files' links are traded too.
- If folders are renumbered by copying, and one of a folder's files stays at its old path, so do the links to that folder.
- With a memory, a link to an empty folder isn't listed when another folder takes its place.
- After FOLDER is renamed to a name that a page links into, as with `../latest/a.md` after `mv next latest`, that page gets a warning and isn't repaired.
- A memory's own folder is recognized above or below FOLDER if it has the same path, or is the same folder on the disk and still has one of the same files. So after `cp -r book manual`, book's memory isn't refused for manual/docs, and working links can then be rewritten. A memory that an earlier version wrote has no path until its next run. Until then it isn't refused in a fresh clone either, or for a hidden folder, or one that it never saw.
- If it's stopped while FILE can't be written, a file that moved in that time mustn't be moved again before the next run, or its links may not follow it.

**Writing repairs**

A repair is written to a file beside the page, and the two are then *swapped* in one step.
- Saving thousands of pages during their repairs makes those very slow. SIGTERM can then give up, a minute after the wait, with repairs unmade.
- A kill just after a page is swapped with its repair can lose that page's log lines.
- A disk that can't swap two files, such as NFS, is still repaired. There an edit in the instant before the page is replaced can be lost.
- Linux only tells a file's owner, or root, whether it's open. So another user's page gets a warning and isn't repaired, even if it's closed, until that user or root runs relink with the same memory, which they have to be able to write. Without a memory, their run only lists its broken links.
- A disk such as NFS tells nobody whether a file is open. There, other users' pages are never repaired, and what anyone writes to a page of yours that they had open during its repair is lost.
- Another user's page is read as it stands, even if it's half written. Links that it lacks when their files move are only listed.

## What's proved
The compiler proves each rule in this section for every input, when you run `stet prove`. relink works in *rounds*: it *scans* the tree, works out what has moved, and then makes the repairs. Most of these proofs are about a single step of a round, and take its inputs as given. That the steps are run when they should be, on the right files and links, is only tested. So it isn't proved that a move gets repaired, or that a broken link gets listed.

**Saves**
- Links never follow a file to a hidden name or a backup name, whatever the system reports. That's proved for names that begin with `.` and file names that end in `~`. The other backup names, and skipping hidden folders, are only tested.
- If a page is renamed to a backup of any name, and a new file gets the old name within the wait, that counts as a save. That's proved for a page that the last scan saw, with no other change between the save's steps. The new file may be made at that name, or be renamed there from a temporary name or from a folder that isn't watched. If it's renamed, either the system's reports have to show that it's new, as when it was seen to be made, or the disk has to show at once that it's no known file. In that last case, the proof supposes that the disk's answer doesn't change while the rename is taken in. It leaves out a save that swaps two files, and one whose temporary file an earlier scan saw. It also leaves out a page that was just given a name such as a.mdx, if its backup has an ordinary page's name.
- A page that counts as saved hasn't moved, and links to it keep their target, unless a folder or another known file is found at its name. Recognizing that other file, or with a memory its copy, is only tested. So is holding repairs back until the wait is over, and that a scan which finds a new file leaves its save standing.
- With a memory, a file counts as saved if its old name holds one that none of the three rules found. The proof leaves out a name that a moved folder has given to another file, and a file that goes along with the rest of its folder.

**Repairs**
- The route that's worked out from a page's folder to a target leads to that target.
- A repair replaces only the paths of links that miss their targets, and keeps every other byte. Each link's path, section and line number come from the very bytes that are repaired. Finding the links, where their paths end, and which ones miss their targets, are only tested.
- Nothing is written but the repairs and the memory's FILE.
- A repair is made from the bytes last read from the page, and is put in place only just after the page was found to have them still.
- A repair removes only its own `.relink-…` file, and only after finding that it holds just the old page or the repaired one.

**Short links**

Looking a name up in the tree, telling how a path ends, and keeping track of which links you wrote short, are only tested.
- A path that names a file or a folder reaches that. Otherwise it reaches the page that it names once `.md` is added, unless it ends in a slash or in dots. No other ending is tried. Backups' names, and pages such as a.md.md, are only tested.
- If a file or a folder appears at a short link's path, the link is still meant for its page, so long as that's in the tree.
- After each scan, a link that names a page without its `.md` is taken as short, and not as a link to a missing file. Links that you've just written are only tested.
- A repair leaves the `.md` off only if the link was short and nothing has the shorter name. Then it does, if the page's name ends in `.md`. That choice is proved, and spelling the new path is checked at run time.

**Pages that you've edited**
- A page counts as already renumbered just if the two conditions above hold. It never does if it has lost all its links to one of the renumbered files. Grouping the moves, which links are counted, and whether a link works, are only tested.
- Once a page is found to be already renumbered, its working links to those names aren't marked for repair, or as having lost their target.
- If you edit a page but not its links, each link keeps its target. Telling that they're untouched is only tested.

**The memory**
- Its three rules never pair two files with one. Pairing folders and new versions, and where files with the same bytes go, are only tested.
- Each round runs the step that saves the memory before it repairs any page. What that step writes, if anything, is only tested.
- Whatever is written to FILE as it's opened reads back as a valid memory. Leaving FILE alone if it's damaged or isn't a memory is only tested.

**The log**
- A repair only counts as failed if its new page was never put in place, or the old one was put back. That takes the system's word for whether a swap or a rename happened.
- Every other repair is logged, with one line for each link whose path changed, and no other. The line's wording is only tested, and it's lost at a kill just after the swap.
- Each line goes to standard output, or to standard error once that has failed. Warning just once is only tested.

## What's checked at run time
Each repaired page is parsed again before it's saved. Unless it has as many links as before, each reaching its intended target with the same section, the page is left alone, with a warning.

## What's only tested
`stet test --scripts` runs the tests, most of them on a simulated machine, and then the scripts in test/ on a real disk. They cover these things:
- Following moves, what each link's target is, and listing broken links. Besides examples, random scripts move, trade, edit, save and remove pages on a simulated machine, with and without pauses. Then every link is followed, and the log is set against the pages: its repairs against the paths that changed, and its broken links against the pages that left. The scripts only have to pause in the one case where NOTES.md says that a move is missed.
- That a save changes no links if only a later scan shows its file to be new, or an earlier one saw its temporary file.
- That links follow quick renames through folders that aren't watched yet. Random scripts come between the watcher's file operations, have any of their reports lost, and run on a real disk with pauses of up to 2 ms.
- Short links from end to end. Those scripts also run with short links, and others let pages, files and folders compete for a few names. Random edits during a renumbering have to end the same with short links as with full ones. A memory from before short links is opened after a move that it missed.
- Telling a file that has moved from a new one. Random scripts rename, trade, replace and save pictures with and without links, and then every link is followed.
- The memory's three rules, and the one for files with the same bytes, against a slow model. Whole folders are renumbered at random, by renames, copies and merges, and only the links into them may change. Both kinds of random script also run with a memory, and others move and copy pages unseen, with runs and kills between the moves.
- That the next run makes just the repairs that are left, after a kill or a power cut at each file operation, or a kill while FILE can't be written. On a real disk, a run is killed while it repairs 2,000 pages.
- `--once`, its exit codes, where FILE may lie, and refusing a memory of a folder above or below FOLDER.
- A watcher that's held up in the middle of a save, a page that's held open, two pages that trade names and trade back during a repair, and one failed call anywhere in a round.
- That a page which another user has open is left alone. They open it, or save and open it, at each file operation of a run by root and by an ordinary user.
- Not repairing a link twice after a renumbering, and not breaking a link that works. Random edits are set against a slow model of the rule for renumbered pages. Steps are put in and taken out, and pictures replaced, unseen and under both kinds of watcher. On a real disk, `git merge` brings such changes too.
- Markdown's syntax, and the escaping of file names. Random pages mix links with formulas, expressions and prices, fill tables' cells with stray marks, nest tables and code in notes, lists and quotes, and nest elements of HTML with and without the `markdown` attribute.
- An edit, a kill, a power cut or a disk error at each step of replacing a page, and a full disk. Each step is also tried on a simulated disk that can't swap two files, where an edit can be lost in the last three file operations. Real NFS isn't tested.
- On a real disk: lost events, moves during repairs, restored files, a writer who never pauses, signals, and a log on a full disk or a closed pipe.

## Speed and size
With 20,000 pages and 200,000 links, relink starts in under 2 s and uses about 230 MB. Each other file takes about 1.5 KB. It repairs a few hundred pages a second, syncing each. With a memory and nothing changed, such a start takes about half as long again, and reads no pictures. FILE then has about 40 MB, and is written whole each time.
