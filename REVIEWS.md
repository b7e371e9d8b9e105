# Reviews

## 2027-01-09, of d8d0b4f

Four bugs, all in counting the logs, and none with a warning. I found none in the table or the editors' commands.

### Bugs, worst first
Each begins with fresh state, and the log is `access.log`. No two requests' lines are alike.

**1. A log that's replaced by a copy of itself is counted all over again.**
- Input: the log has 10 failed requests for `/x`, and the watcher is running. Copy it to `.t`, add one more request there, and `mv .t access.log`, as a tool that syncs logs does. Do that three times.
- Right: 11, 12 and 13 hits. README.md says that a request counts once though its log is copied, and so does rule 5 of NOTES.md. If the watcher is stopped for the replacement, it does give 11.
- Seen: 21, 33 and 46. `sed -i '/health/d' access.log`, to drop a last line that got 200, also turns 10 into 20.

**2. Joined gzip files that share a part with another log gain or lose requests.** The ticket says that all parts are read and every failed request counts. NOTES.md says that a part which begins as another log does is a copy of it. Its open question, about a file that's taken apart later, covers none of these. `A+B` is A and B, gzipped one by one and joined.

| Input | Right | Seen |
|-|-|-|
| The log has 10 for `/x`, and the watcher is running. Run `gzip -c access.log >> access.log-20270109.gz`, add 5 to the log, and run it again | 15 | 40 |
| At the start, `access.log.3.gz` is A+B and `access.log.2.gz` is A+C. A has 5 for `/a`, B 10 for `/b` and C 10 for `/c` | 5, 10, 10 | `/c` isn't in the report |
| At the start, `access.log.3.gz` is A+B and `access.log.2.gz` is B+C, where C has 50 | 10 for `/b` | 20 |
| At the start, the log is A and `access.log-202701.gz` is A+B | 5 for `/a` | 10 |
| At the start, `access.log.1` is A, here with 10, and `access.log.2.gz` is A+A | 10 | 20 |

**3. A rotated or compressed log that's a symbolic link is skipped.**
- Input: `access.log.2.gz` is a link to a sound gzip file in another folder, with 3 failed requests for `/gz`. `access.log.1` is a link to a plain one, with 2 for `/plain`.
- Right: 3 and 2 hits, or at least a warning. Both are beside the log and named as README.md says, and the log itself may be a link. Requests that are left out "with no word" are what the ticket complains of.
- Seen: neither address is in the report.

**4. A compressed log that keeps growing is never read to its end.**
- Input: `access.log-20270109.gz` is 29 MB, with ten million lines, of which 100,000 are failed requests for `/x`. Once a second, a gzip part with one request for `/new` is added to it, as by a server that writes its log compressed.
- Right: all of `/x` within seconds, and `/new` after each pause. NOTES.md says that a file which changes is read again within 30 seconds, and its new lines count.
- Seen: `/x` had 66,000 hits after a minute and 70,000 after three, and `/new` had none. With two million lines and ten parts a second, requests at the file's end hadn't counted after 90 seconds. Both counts came right once the writing stopped.

### Gaps for the owner to decide
NOTES.md names or implies each of these. I saw each, and it could hurt.
- **A slow rebuild ends every redirect for good.** Empty the site, wait for longer than `--gap` (a minute by default), and copy the same pages back. The table is empty and stays so, editors' redirects included, with no warning.
- **Different logs with the same first line are taken for copies.** With a fixed header line in each of three logs, only the current one's requests counted. So too with `copytruncate` under a server that doesn't append, where the logs begin with zero bytes: two of four logs were left out.
- **A log that's rewritten or repacked counts twice.** That happened on masking the client addresses in `access.log.1`, on `zcat access.log.3.gz access.log.2.gz | gzip` into a dated name, and on taking a joined file apart (the open question).
- **A sound copy doesn't mend what a damaged one lost.** One flipped bit left 980 of 1,000 requests, with a warning. Putting the sound file back left 980.
- **A part with no last newline swallows the next part's first request,** and its own unfinished line counts instead. `zcat` joins them in the same way.
- **Hidden and backup names aren't pages, though a server sends them.** `redirect /.well-known/security.txt /b.html` is accepted while that file exists, and so hides it. `mv news news.old` is a deletion.
- **Some real moves get no redirect:** `ln a b` and a later `rm a`, and a move and a save while the watcher is down. A `kill -9` can also lose the last second or so of changes. A page that was saved and moved just before one lost all five of its redirects.

Also, `report --top 20000` takes 36 s on a site of 20,000 pages. The default of 50 takes 0.1 s.

### What held
- 150 gzip files that were cut short or had a bit flipped, against zlib: every line before the damage counted, and just the damaged files got warnings.
- Hostile gzip files: a 400 MB name, a 200 MB comment, ten million parts, endless empty blocks, two billion newlines and 800 KB addresses. Commands answered within 0.3 s, and memory stayed under 31 MB. 300,000 strays of 1,000 bytes took 220 MB.
- Odd times, escapes and CR LF in lines, and a pipe, a folder and a dangling link under logs' names.
- Random runs of moves, saves, deletions, redirects, rotations, gzips and kills, against a model. The counts were always exact, and so was the table, but for the kills above.
- Folders that are swapped in one call, the whole site too. Odd addresses in commands, attempts at loops, 40 commands at once, and state files that are cut short.

## 2027-01-09, of 68da311

The code is the same as in the review above, whose bugs aren't repeated here. This one looked at the table and the report: scripts that edit many pages, swaps, hard links, unreadable files and odd paths. It found seven bugs, none with a warning. The first two and the fourth send readers to the wrong page.

### Bugs, worst first
Each begins with fresh state, and the first four use the default `--settle` and `--gap`. In the small cases, `a.html` is story A and `b.html` is story B, and the table already has `/olda.html /a.html` from a proven move.

**1. Saving pages by way of one working name sends their readers to another story, or ends their redirects.**
- Input: `old`, with 100 pages, has moved to `news`, and all 100 old addresses are in the table. In `news`, run this, where `sleep` stands for a slow converter:
  ```sh
  for f in *.html; do mv $f work; (sleep 1; sed s/story/Story/ work) > $f; rm work; done
  ```
- Right: all 100 still lead to their own pages. Rule 4 of NOTES.md says so, and so does its rule that a replacement is a save if the original is removed within `--gap`. Here that takes a second. With `$f.work` in place of `work`, all 100 do.
- Seen: as the loop ran, up to 88 addresses led to `/news/work`, which held another story. Afterward 33 redirects were gone, and a restart didn't bring them back. The report calls them `deleted`, though every page is where it was.
- It needn't be slow. `mv a.html work; sed s/A/A2/ work > a.html; rm work; mv b.html work; mv work c.html` gave `/olda.html /c.html`, which is story B, and it stayed so after the gap. And a quick loop over three pages that left `work` behind sent all three old addresses to the third page's old text.

**2. Swapping two pages can leave old links at the wrong story for good.**
- Input, any of these:
  - `mv a.html a.tmp; sleep 3; mv b.html a.html; sleep 3; mv a.tmp b.html`, which is the pace of typing it.
  - The same, with `a.html` set aside outside the site.
  - Swap them in one call (`renameat2` with `RENAME_EXCHANGE`), and at once run `sed -i` on `b.html`.
- Right: `/olda.html /b.html`. NOTES.md says that an old address follows its page, and not one that takes its place. In the first two, A's very file is at `b.html` within seconds, which README.md calls a proven move. The table is right without the pauses, or with `t.html` in place of `a.tmp`.
- Seen: `/olda.html /a.html`, which is story B, and it stayed so after the gap. The report counts the address as redirected, so no editor would notice.

**3. Writing many pages through one temporary name can stall the watcher for minutes.**
- Input: a generator writes `news/work` and renames it to `news/N.html`, for 50,000 pages, in 3 s. Then either of these follows before the site settles:
  - `rm -r news`, as after a failed build.
  - If the pages were there before, an unrelated folder is renamed, and a visitor asks for a made-up address of 1,100 bytes.
- Right: the table and commands follow within seconds. With a temporary name for each page, the first case takes 2.2 s.
- Seen: a `dismiss`, and the redirect for another page's move, waited 182 s in the first case and 203 s in the second. With 20,000 pages the redirect took 30 s in both.

**4. A page that has a hard link loses its readers to that link.**
- Input: `b.html` has been a hard link to `a.html` since before the watcher started, as a tool that merges duplicates leaves them. Run `sed -i s/A/A2/ a.html; mv b.html c.html`.
- Right: `/olda.html /a.html`, since that page was only saved. NOTES.md says that each hard link is a page of its own. Its exception is for a link that's new.
- Seen: `/olda.html /c.html`, which has the old text. Also, `rm a.html`, a later rewrite of `b.html` in place and then `mv b.html c.html` redirects the deleted `/a.html` to `/c.html`.

**5. A typo of an address that an editor redirected gets no suggestion, unless it had a proven move too.**
- Input: remove `/news/merger.html`, and run `redirect /news/merger.html /deal.html`. Then `/news/mreger.html`, `/News/Merger.html` and `/news/merger.html.` fail.
- Right: `typo`, with `perhaps /deal.html`. NOTES.md says that a typo of an old address suggests the page that an editor has sent it to. `redirect --folder` is for just such deleted addresses.
- Seen: all three are `unknown`, with no suggestion.

**6. The report says that a page was being saved before it ever existed.**
- Input: `mv news archive; mkdir news`. Four seconds later `/news/embargo.html` fails, and four seconds after that it's published for the first time.
- Right: `exists`, since README.md keeps `saving` for a failure that came during a save.
- Seen: `saving`, with `missing for a moment while it was saved`.

**7. An index page's address without its `.html` isn't taken for a typo.**
- Input: `/index` and `/news/index` fail, and both have an `index.html`.
- Right: `typo`, as for `/deal` beside `deal.html`. NOTES.md says that a missing `.html` isn't a slip.
- Seen: `unknown`.

### Gaps for the owner to decide
I saw each of these. README.md or NOTES.md allows it or says nothing, but it could hurt.
- **A backup with an unlisted name takes the page's readers.** After `sed -i.backup`, the old address leads to `/a.html.backup`, with the old text. Removing that after `--gap` ends the redirect. Rule 4 says "however the editor does it".
- **A redirect to another site goes to this one.** `redirect /shop.html https://shop.example.org/` exits with 0, and sends readers to this site's `/`. And an OLD of `/view.php?id=5` redirects all of `/view.php`. Both print what was done.
- **A broken link can't be mended or hidden.** After `mv a.html b.html; ln -s b.html a.html; mv b.html c.html`, `/a.html` fails and isn't redirected. `redirect` and `dismiss` are both refused.
- **If `--log` is a link, the rotated logs beside its target aren't read,** with no warning.
- **A save that ends while the watcher is paused loses its redirects,** if the page was seen missing and SIGSTOP then lasts for longer than `--gap`. NOTES.md spares such a save only if the watcher is down.
- **A page that's moved out of a folder that the watcher can't read counts as deleted,** even once the folder is readable again.
- **A redirects.txt that's removed isn't written again** while the table stays the same, even at a stop that exits with 0.

### What held
- State from before the ticket, beside logs that had since been compressed: the counts, the move and the decision were all kept, and nothing counted twice.
- Unreadable pages, folders, rotated logs and compressed logs, and a read-only state folder, tried as root without the capabilities that override file modes. Folders, logs and the state each got a warning, and all came right once the modes did, but for the gap above.
- 28 odd names for files and folders, such as bytes that aren't UTF-8, newlines, backslashes, `%` and `?`. Each was followed through a move and a save.
- Relative paths and links for `--site`, `--log` and `--state`, a state folder that's inside the site by way of a link, and the mode and group of redirects.txt.
- On 20,000 pages: 25 deploys that replace the folder, and a save of every page through one temporary name, lost no redirect. Ten renames of the folder in a row kept commands under 4 s, though memory rose to 500 MB.

Still not tried: commands by another user, and a real web server.
