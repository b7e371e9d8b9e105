# Notes

## Rules that must always hold
1. Once changes settle, every redirect leads straight to a page that exists. There are no chains and no loops.
2. A new page at an address cancels that address's redirect, and any decision on it, for good. So a redirect never hides a page.
3. A redirect comes only from a proven move or an editor's command. A guess never becomes one by itself.
4. Within the limits in README.md, saving or swapping pages never sends a page's readers to a different story, nor ends its redirects.
5. Within the limits in README.md, each failed request is counted once, for its address or in the forgotten total, through log rotations, compression, restarts and crashes, and however often its log is replaced by a copy of itself.
6. The failures that readers hit most come first in the report.
7. The strays that are kept never go over the limits in README.md, and no flood of them costs a redirect, or changes the count of an address that has had a page or that a decision covers.
8. A command's decisions take effect all together or not at all, and a refused command changes nothing. A confirmed decision is never lost, through restarts, crashes or floods, until it's undone, replaced or canceled by a new page.
9. Old logs don't keep the watcher busy. Beside 365 of them at 1,000 requests a second, or 1,500 at 100, it takes under 15% of a core.
10. No compressed log, however large or damaged, stops the watcher or fills its memory. The current log, the table and editors' commands don't wait for one to end.
11. The watcher changes nothing in the logs' folder, and unpacks nothing onto the disk.

## Other rules
The limits in README.md apply to these too.

### Pages and addresses
- A page's address is its path, and is case-sensitive. `/news/` and `/news` also mean `/news/index.html`, and `/news` follows whichever came last, that page or a file of its own name.
- A file or folder isn't part of the site if its name begins with `.` or `#`, or ends in `~`, `.bak`, `.old`, `.orig`, `.part`, `.swp` or `.tmp`. Moving a page there deletes it, until it's renamed back.
- A symbolic link is never a redirect's target. While one is at or above an address, that address's redirect is left out of the table, though a decision on it lasts and can be undone. `--site` itself may be a link, and may be repointed.
- The pages in a folder that can't be read are taken to be unchanged, with a warning. While the site's own folder is missing, it has no pages.

### Moves and saves
- Nothing expires with age, so a proven move's first failed request may come years later.
- An old address follows its page, and not a page that takes that page's place. But a file is a save of the page if it's renamed over it, if it comes to the page's address within `--gap` of the page's deletion, or if it's the page's replacement and the original is removed within `--gap`. After that, only the very same file brings the page back. Any other leaves the redirects that led there off, and the report suggests it.
- A page's replacement is the next file to have a name that the page was renamed from. If it's newly written, another page that's renamed onto the original counts as removing the original. If the replacement was a page already, such a rename is a save of the original, unless that had been removed from a working name. A name that two pages have both passed through leads from neither to the other.
- `--gap` is counted from the last change before the settling that missed a page, to the first change before the one that found it back. So a busy site errs toward a save, by about ten times `--settle`. It goes by the system's clock, so setting that by more than `--gap`, either way, ends a gap. If the watcher was down, a page counts as back from when its new file was made.
- A page that's moved and rewritten, with no rename seen, isn't a proven move. That happens while the watcher is down, when the kernel's queue overflows, or in a folder that was made an instant before. It counts as a deletion, and the report suggests a page of the same name. If its old address has a file again, that counts as a save.
- The kernel reports an exchange as a rename and one back. So a rename over a file that's undone before anything else happens to either name counts as an exchange, unless the files' identities show otherwise.
- A file that comes and goes at an address before the site settles cancels neither its redirect nor its decision. A page that's renamed onward from there cancels the decision, and an old address then follows that page. An address that a page only passed through can lose its redirect if the site next settles in the middle of a save of that page.
- Each hard link is a page of its own. So `ln a b` and a later `rm a` is a deletion, but `ln a b` with a save of `a` before the site settles is a move to `b`. If a file with several links turns up at a new address and no rename says which link it was, it's the one that was lost last, or that left its address empty. A tie sends both there.
- What changes while the watcher looks at the site is looked at again, for up to a second. If the site is still changing then, a page that's renamed or saved during the last look, and saved again before the next, can be taken for another.
- Changes that another machine makes on a network disk aren't reported by Linux, so they're only noticed at the next start.
- On a disk that doesn't record creation times, a page's file is known by its inode, size and modification time, and a log by its inode. There, a log that's synced while the watcher is down is counted again if a rotated log gets its inode.

### The logs
- A failed request is a GET or a HEAD that got 404 or 410, whoever sent it. Its query and host are ignored, and its path is normalized. A line that isn't in the Common or Combined format is skipped, with a warning.
- A rotated or compressed log that has the same first line as another log is a copy of it, and only counts where it goes further. So is a part of a joined gzip file, if it begins as another log does. A file that takes the log's own name is a copy of the last one as far as they have the same lines, unless the last one is still there under a rotated log's name, or they part ways after the first line.
- While the log itself can't be read, the others wait too. A rotated or compressed log that can't be read holds up the compressed ones for a second at most.
- Rotated logs are looked at when the log is rotated, at a stop, and otherwise less often the more files their folder has. A line that's added to one is counted within a minute, and within a second if there are only a few thousand.
- Compressed logs are read eight at a time, the smallest first. One that changes is read again from its start, after a pause of 1 to 30 seconds that grows with its size, and only its new lines count. A stop doesn't wait for them, and the next start goes on. It skips a sound one that was read to its end, if its first line, size and time are the same.
- A damaged compressed log gets its warning once, and again at each start. Nothing after the damage is read. Damage that only the checksum shows is found at the end of its part, whose lines have counted by then, garbled or not.

### The report
- An address at or below a symbolic link is a stray like any other. An address isn't one while a change at it has yet to settle. If that leaves no page and no move, as when a file comes and goes, it's a stray again, and the limits are applied as they are at a start.
- A typo is at most two slips from a page's address or a moved page's old address, and fewer for a short one. Case, a missing `.html` and trailing punctuation aren't slips. If an editor has sent that old address to another page, the report suggests that page.
- In `sent to NEW, and gone since`, NEW is where the page was last.

### Editors' commands
- A decision on `/a/index.html` covers `/a` even if that has a proven move of its own, but not once `/a` has been a file since the decision. The addresses that it covers enter the table at their first failed request, and `undo` takes only the address that was decided. A decision on `/a/` or `/a` covers nothing else.
- A NEW that begins with two slashes is a path, as it is in a request. So `//shop.example.org/` means this site's folder of that name. A dismissed address leads to no page, so it's refused as a NEW.
- `redirect --folder` goes by the page that an address leads to now, so an editor's redirect is judged by its own page and not by the move that it outranks. The path below NEW has to have a page itself, and an old address won't do.
- A command exits with 1 if the watcher can't look at the site. One that's interrupted while it waits is dropped.
- `decisions` on a folder that no watcher has used says so on standard error, and exits with 0.

### The watcher
- It doesn't configure or signal a server. An address may contain `$`, `;` or `'`, so the table needs quoting if it's pasted into a server's configuration.
- It logs a failure to save, to read the log or to look at the site, and tries again. It stops if it can't watch the tree, and won't start on a site that it can't look at, on a damaged state file, beside another watcher of the same state, or with the state inside the site. A stop first reads the kernel's remaining events, for up to five seconds.
