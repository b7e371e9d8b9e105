# Reviews

## 2027-01-09, of d8d0b4f

Four bugs, all in counting the logs, and none with a warning. I found none in the table or the editors' commands.

### Bugs, worst first
Each begins with fresh state, and the log is `access.log`. No two requests' lines are alike.

**1. A log that's replaced by a copy of itself is counted all over again.**
- Input: the log has 10 failed requests for `/x`, and the watcher is running. Copy it to `.t`, add one more request there, and `mv .t access.log`, as a tool that syncs logs does. Do that three times.
- Right: 11, 12 and 13 hits. README.md says that a request counts once though its log is copied, and so does rule 5 of NOTES.md. If the watcher is stopped for the replacement, it does give 11.
- Seen: 21, 33 and 46. `sed -i '/health/d' access.log`, to drop a last line that got 200, also turns 10 into 20.

**2. Joined gzip files that share a part with another log gain or lose requests.** The ticket says that all parts are read and every failed request counts. NOTES.md says that a part which begins as another log does is a copy of it. Its open question, about a file that's taken apart later, covers none of these. `A+B` is A and B, gzipped one by one and joined.

| Input | Right | Seen |
|-|-|-|
| The log has 10 for `/x`, and the watcher is running. Run `gzip -c access.log >> access.log-20270109.gz`, add 5 to the log, and run it again | 15 | 40 |
| At the start, `access.log.3.gz` is A+B and `access.log.2.gz` is A+C. A has 5 for `/a`, B 10 for `/b` and C 10 for `/c` | 5, 10, 10 | `/c` isn't in the report |
| At the start, `access.log.3.gz` is A+B and `access.log.2.gz` is B+C, where C has 50 | 10 for `/b` | 20 |
| At the start, the log is A and `access.log-202701.gz` is A+B | 5 for `/a` | 10 |
| At the start, `access.log.1` is A, here with 10, and `access.log.2.gz` is A+A | 10 | 20 |

**3. A rotated or compressed log that's a symbolic link is skipped.**
- Input: `access.log.2.gz` is a link to a sound gzip file in another folder, with 3 failed requests for `/gz`. `access.log.1` is a link to a plain one, with 2 for `/plain`.
- Right: 3 and 2 hits, or at least a warning. Both are beside the log and named as README.md says, and the log itself may be a link. Requests that are left out "with no word" are what the ticket complains of.
- Seen: neither address is in the report.

**4. A compressed log that keeps growing is never read to its end.**
- Input: `access.log-20270109.gz` is 29 MB, with ten million lines, of which 100,000 are failed requests for `/x`. Once a second, a gzip part with one request for `/new` is added to it, as by a server that writes its log compressed.
- Right: all of `/x` within seconds, and `/new` after each pause. NOTES.md says that a file which changes is read again within 30 seconds, and its new lines count.
- Seen: `/x` had 66,000 hits after a minute and 70,000 after three, and `/new` had none. With two million lines and ten parts a second, requests at the file's end hadn't counted after 90 seconds. Both counts came right once the writing stopped.

### Gaps for the owner to decide
NOTES.md names or implies each of these. I saw each, and it could hurt.
- **A slow rebuild ends every redirect for good.** Empty the site, wait for longer than `--gap` (a minute by default), and copy the same pages back. The table is empty and stays so, editors' redirects included, with no warning.
- **Different logs with the same first line are taken for copies.** With a fixed header line in each of three logs, only the current one's requests counted. So too with `copytruncate` under a server that doesn't append, where the logs begin with zero bytes: two of four logs were left out.
- **A log that's rewritten or repacked counts twice.** That happened on masking the client addresses in `access.log.1`, on `zcat access.log.3.gz access.log.2.gz | gzip` into a dated name, and on taking a joined file apart (the open question).
- **A sound copy doesn't mend what a damaged one lost.** One flipped bit left 980 of 1,000 requests, with a warning. Putting the sound file back left 980.
- **A part with no last newline swallows the next part's first request,** and its own unfinished line counts instead. `zcat` joins them in the same way.
- **Hidden and backup names aren't pages, though a server sends them.** `redirect /.well-known/security.txt /b.html` is accepted while that file exists, and so hides it. `mv news news.old` is a deletion.
- **Some real moves get no redirect:** `ln a b` and a later `rm a`, and a move and a save while the watcher is down. A `kill -9` can also lose the last second or so of changes. A page that was saved and moved just before one lost all five of its redirects.

Also, `report --top 20000` takes 36 s on a site of 20,000 pages. The default of 50 takes 0.1 s.

### What held
- 150 gzip files that were cut short or had a bit flipped, against zlib: every line before the damage counted, and just the damaged files got warnings.
- Hostile gzip files: a 400 MB name, a 200 MB comment, ten million parts, endless empty blocks, two billion newlines and 800 KB addresses. Commands answered within 0.3 s, and memory stayed under 31 MB. 300,000 strays of 1,000 bytes took 220 MB.
- Odd times, escapes and CR LF in lines, and a pipe, a folder and a dangling link under logs' names.
- Random runs of moves, saves, deletions, redirects, rotations, gzips and kills, against a model. The counts were always exact, and so was the table, but for the kills above.
- Folders that are swapped in one call, the whole site too. Odd addresses in commands, attempts at loops, 40 commands at once, and state files that are cut short.
