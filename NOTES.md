# Notes

## Open questions about the spec
None.

## Rules that must always hold
1. Once changes settle, every redirect leads straight to a page that exists. There are no chains and no loops.
2. A new page at an address cancels that address's redirect, and any decision on it, for good. So a redirect never hides a page.
3. A redirect comes only from a proven move or an editor's command. A guess never becomes one by itself.
4. Saving or swapping pages, however the editor does it, never sends a page's readers to a different story, nor ends its redirects. README.md gives the limits, where the edits can't show which page is meant.
5. Each failed request is counted once, for its address or in the forgotten total, through log rotations, compression, restarts and crashes, and however often its log is replaced by a copy of itself. That's only so while its log is kept whole.
6. The failures that readers hit most come first in the report.
7. No flood of made-up addresses costs a redirect, or changes the count of an address that has had a page or that a decision covers.
8. The strays that are kept never go over the limits in README.md.
9. Old logs don't keep the watcher busy. Beside 365 of them at 1,000 requests a second, or 1,500 at 100, it takes under 15% of a core.
10. A confirmed decision is never lost, through restarts, crashes or floods, until it's undone, replaced or canceled by a new page.
11. A command's decisions take effect all together or not at all, and a refused command changes nothing.
12. No compressed log, however large or damaged, stops the watcher or fills its memory.
13. While a compressed log is being read, the current log, the table and editors' commands don't wait for it to end.
14. The watcher changes nothing in the logs' folder, and unpacks nothing onto the disk.

## Other rules
- A proven move enters the table at its first failed request, so that one reader gets a 404. Every move is remembered for good, so the request may come years later.
- A page that comes back at a deleted page's address is the same page only within `--gap`, or if it's the very same file. Otherwise the redirects that led there stay off, and the report suggests the new page.
- Each hard link is a page of its own. So `ln a b` and a later `rm a` is a deletion, and `/a` isn't redirected. And `ln a b` with a save of `a` before the site settles counts as a move, so `a`'s old addresses lead to `b`.
- If a file with several links turns up at a new address and no rename says which link it was, it's the one that was lost last, or that left its address empty. A tie sends both there.
- A page that's moved and rewritten, with no rename seen, isn't a proven move. That happens while the watcher is down, when the kernel's queue overflows, or in a folder that was made an instant before. It counts as a deletion, and the report suggests a page of the same name. If its old address has a file again, that counts as a save.
- The table has two columns, and the watcher doesn't configure or signal a server. An address may contain `$`, `;` or `'`, so the table needs quoting if it's pasted into a server's configuration.
- A failed request is a GET or a HEAD that got 404 or 410, whoever sent it. Its query and host are ignored, and its path is normalized. A line that isn't in the Common or Combined format is skipped, with a warning.
- Every regular file is a page, and its address is its path. `/news/` and `/news` also mean `/news/index.html`, and `/news` follows whichever came last, that page or a file of its own name. Addresses are case-sensitive.
- A file or folder isn't part of the site if its name begins with `.` or `#`, or ends in `~`, `.bak`, `.old`, `.orig`, `.part`, `.swp` or `.tmp`. Moving a page there deletes it, until it's renamed back.
- An old address follows its page, and not a page that takes that page's place. But a file that's renamed over a page counts as a save of it, and so does a replacement whose original is removed within `--gap`. If the original is then written again within `--gap`, it was the one being saved, and gets its readers back, unless that new file is renamed over another page.
- A page that's moved out of sight, and whose address gets another file, counts as saved until its own file turns up. That takes its readers back within `--gap`, or at any time if the other file was a page already.
- The kernel reports an exchange as a rename and one back. So a rename over a file that's undone before anything else happens to either name counts as an exchange, unless the files' identities show otherwise.
- A page's replacement is the next file to have a name that the page was renamed from. If it's a newly written file, another page that's renamed onto the original counts as removing it. If the replacement was a page already, that's a save of the original, unless that had been removed from a working name. A name that two pages have both passed through leads from neither to the other.
- `--gap` is counted from the last change before the settling that missed a page, to the first change before the one that found it back. So a busy site errs toward a save, by about ten times `--settle`. It goes by the system's clock, so setting that by more than `--gap`, either way, ends a gap. If the watcher was down, a page counts as back from when its new file was made.
- An address that a page only passed through, between two settlings, can lose its redirect if the second one falls in the middle of a save of that page.
- A file that comes and goes at an old address before the site settles doesn't cancel that redirect, unless it goes by being renamed to a new page. Then the address follows that page.
- A symbolic link is never a redirect's target. While one is at or above an old address, that redirect is left out. `--site` itself may be a link, and may be repointed.
- What changes while the watcher looks at the site is looked at again, for up to a second. If the site is still changing then, a page that's renamed or saved during the last look, and saved again before the next, can be taken for another.
- On a disk that doesn't record creation times, a page's file is known by its inode, size and modification time, and a log by its inode. There, a log that's synced while the watcher is down is counted again if a rotated log gets its inode.
- The pages in a folder that can't be read are taken to be unchanged, with a warning. While the site's own folder is missing, it has no pages.
- Changes that another machine makes on a network disk aren't reported by Linux, so they're only noticed at the next start.
- The first run counts all that's in the log, and in the rotated and compressed logs beside it. While the log itself can't be read, the others wait too. A rotated or compressed log that can't be read holds up the compressed ones for a second at most.
- A rotated or compressed log that has the same first line as another log is a copy of it, and only counts where it goes further. So is a part of a joined gzip file, if it begins as another log does.
- A file that takes the log's name is a copy of the last one, as far as they have the same lines. It's a new log if the last one is still there under a rotated log's name, or if they part ways after the first line.
- Rotated logs are looked at when the log is rotated, at a stop, and otherwise less often the more files their folder has. A line that's added to one is counted within a minute, and within a second if there are only a few thousand.
- Compressed logs are read eight at a time, the smallest first. One that changes is read again from its start, after a pause of 1 to 30 seconds that grows with its size, and only its new lines count. A stop doesn't wait for them, and the next start goes on. It skips a sound one that was read to its end, if its first line, size and time are the same.
- A compressed log is no longer being written once it hasn't changed for 10 seconds. If it's damaged, it gets one warning then, and another at each start. Nothing after the damage is read. Damage that only the checksum shows is found at the end of its part, whose lines have counted by then, garbled or not.
- An address at or below a symbolic link is a stray, unless it has had a page or a decision covers it.
- An address isn't a stray while a change at it has yet to settle. If that leaves no page and no move, as when a file comes and goes, it's a stray again, and the limits are applied as they are at a start.
- Nothing expires with age. Ties in the report are in order of address.
- A typo is at most two slips from a page's address or an old address, and fewer for a short one. Case, a missing `.html` and trailing punctuation aren't slips.
- The watcher logs a failure to save, to read the log or to look at the site, and tries again. It stops if it can't watch the tree, and won't start on a site that it can't look at, on a damaged state file, beside another watcher of the same state, or with the state inside the site. A stop first reads the kernel's remaining events, for up to five seconds.
- A decision on `/a/index.html` covers `/a` even if that has a proven move of its own, but not once `/a` has been a file since the decision. The addresses that it covers enter the table at their first failed request, and `undo` takes only the address that was decided. A decision on `/a/` or `/a` covers nothing else.
- A page that's renamed by way of a decided address cancels the decision, even if it has moved on before the site settles. A file that only comes and goes doesn't.
- A symbolic link that comes at or above a decided address doesn't cancel the decision. A redirect is left out of the table meanwhile, and can still be undone.
- A NEW that begins with two slashes is a path, as it is in a request. So `//shop.example.org/` means this site's folder of that name.
- A dismissed address leads to no page, so it's refused as a NEW.
- `redirect --folder` goes by the page that an address leads to now, so an editor's redirect is judged by its own page and not by the move that it outranks. The path below NEW has to have a page itself, and an old address won't do.
- In `sent to NEW, and gone since`, NEW is where the page was last. A typo of an old address suggests the page that an editor has sent that address to.
- A command waits for the site to settle in the usual way, so for up to five times `--settle`. It exits with 1 if the watcher can't look at the site. One that's interrupted while it waits is dropped.
- `decisions` on a folder that no watcher has used says so on standard error, and exits with 0.
