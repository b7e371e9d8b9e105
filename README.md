# missing-pages

When editors reorganize a site's folders, the links in old emails break, and nobody can fix them. `missing-pages` is a Linux program that watches the site's files and its request log, and works out why each failed address failed. If the page provably moved, the address goes in a redirect table for your web server. The other failures are ranked in a report, so that editors can redirect or dismiss the ones that readers hit most.

## Try it

From the project's folder, build the program and put it on the PATH:

```sh
stet build
mkdir -p tmp/bin && cp tmp/main tmp/bin/missing-pages
export PATH="$PWD/tmp/bin:$PATH"
```

This example makes a small site and starts the watcher. It then moves a folder, deletes a page, and logs four failed requests as a web server would.

```sh
cd "$(mktemp -d)"
mkdir -p site/news logs && touch site/news/merger.html site/news/results.html logs/access.log
missing-pages watch --site site --log logs/access.log --state state 2> watcher.log &
sleep 1

mv site/news site/archive
rm site/archive/results.html
for address in /news/merger.html /news/results.html /news/results.html /archive/mreger.html; do
  echo "10.0.0.1 - - [09/Jan/2027:11:21:25 +0000] \"GET $address HTTP/1.1\" 404 153" >> logs/access.log
done
sleep 4

cat state/redirects.txt
missing-pages report --state state
kill $!
```

The first line that it prints is the table, and the rest is the report. "Gone since" is when the watcher noticed, so your time will differ.

```text
/news/merger.html /archive/merger.html
HITS  LAST (UTC)        CAUSE    ADDRESS
   2  2027-01-09 11:21  deleted  /news/results.html  (gone since 2027-01-09 11:52)
   1  2027-01-09 11:21  typo     /archive/mreger.html  (probably misspelled; perhaps /archive/merger.html)

Failed addresses: 1 redirected, 2 remaining
```

## The report

The report lists the 50 addresses that failed most, or as many as `--top` says, and gives each a likely cause. A page that it suggests is only a guess, and never becomes a redirect by itself.

| Cause | Meaning |
|-|-|
| `deleted` | The page, or the one that an editor sent its readers to, was removed or moved out of the site. |
| `saving` | The last failure came while the page seemed to be in the middle of a save. |
| `typo` | No page was ever seen there, but one is spelled much like it. |
| `exists` | The page is there now, and no save explains the last failure. |
| `link` | The address is at or below a symbolic link, which isn't followed. |
| `unknown` | None of those explains it. |

## The redirect table

The table is redirects.txt, in the state folder. Each line has an old address, a space and the new address, both percent-encoded. The file is replaced whole, and only when it changes.

A moved page's old address enters the table at its first failed request, so that one reader gets a 404. The move has to be *proven*, either by the kernel's report of a rename, or by finding the very same file (its inode and creation time) at a new address. Copying a page and deleting the original isn't a move, so the report only suggests the copy.

A redirect follows its page through later moves, and a new page at the old address cancels it. It also lasts through the usual ways of saving and swapping pages, as when a script puts every page through one working name, or a page is set aside under a hidden name or outside the site. The exceptions are under [Limits](#limits).

## Running the watcher

The table is only as fresh as the watcher, so keep that running. If it does go down, its next start reads the log lines that it missed, and looks for the files that have moved.

| Option | Default | Meaning |
|-|-|-|
| `--site` | | This is the folder that the server sends pages from. |
| `--log` | | This is the server's request log, in the Common or Combined format. |
| `--state` | | The watcher keeps redirects.txt and its own files in this folder. |
| `--settle` | 2s | The site *settles* once it has been quiet for this long, and only then do its changes count. A site that's never quiet is settled after five times this. |
| `--gap` | 1m | A page that's back within this time is taken to have been saved, and not deleted. |

The watcher reads all of `--log`, and all of the rotated logs beside it, whether they're there at the start or come later. A rotated log has a number or a date after the log's own name, as in `access.log.1` or `access.log-20270109`. It may be compressed with gzip, as in `access.log.2.gz`, or be several gzip files joined end to end. Other names and other kinds of compression are ignored.

Apart from the limits below, a request counts once, though its log is renamed, copied, compressed or replaced by a copy of itself, as a tool that syncs logs does. A compressed log that's damaged or cut short gets a warning that names it, once it hasn't changed for 10 seconds, and the whole lines before the damage count.

The watcher exits with 0 after SIGTERM, SIGINT or SIGHUP, with 2 for a wrong command line, and with 1 for any other failure.

## An editor's round of work

In this example, a deploy copies a folder and deletes the original, which proves no move:

```sh
cd "$(mktemp -d)"
mkdir -p site/news logs && touch site/news/merger.html site/news/results.html logs/access.log
missing-pages watch --site site --log logs/access.log --state state 2> watcher.log &
sleep 1

cp -r site/news site/archive && rm -r site/news
for address in /wp-login.php /wp-login.php /news/merger.html /archive/mreger.html; do
  echo "10.0.0.1 - - [09/Jan/2027:11:21:25 +0000] \"GET $address HTTP/1.1\" 404 153" >> logs/access.log
done
sleep 4
```

The editor reads the report, and acts on each line:

```console
$ missing-pages report --state state
HITS  LAST (UTC)        CAUSE    ADDRESS
   2  2027-01-09 11:21  unknown  /wp-login.php  (no page was ever seen there)
   1  2027-01-09 11:21  typo     /archive/mreger.html  (probably misspelled; perhaps /archive/merger.html)
   1  2027-01-09 11:21  deleted  /news/merger.html  (gone since 2027-01-09 11:52; perhaps /archive/merger.html)

Failed addresses: 0 redirected, 3 remaining
$ missing-pages redirect --state state --folder /news /archive
/news/merger.html /archive/merger.html
/news/results.html /archive/results.html
$ missing-pages redirect --state state 'https://example.com/archive/mreger.html?from=mail' /news/merger.html
/archive/mreger.html /archive/merger.html
$ missing-pages dismiss --state state /wp-login.php
/wp-login.php dismissed
$ missing-pages undo --state state /news/results.html
$ missing-pages decisions --state state
/archive/mreger.html /archive/merger.html
/news/merger.html /archive/merger.html
/wp-login.php dismissed
$ missing-pages report --state state
Failed addresses: 2 redirected, 1 dismissed, 0 remaining
$ kill $!
```

| Command | What it does |
|-|-|
| `redirect OLD NEW` | It sends OLD's readers to the page at NEW, or to the page that NEW leads to. |
| `redirect --folder OLD NEW` | It does that for every address whose page is gone and was last below OLD, if the same path below NEW has a page. It skips those that are dismissed or would be refused. |
| `dismiss ADDRESS...` | It keeps addresses out of the table and the ranking. Their hits are still counted. |
| `undo ADDRESS...` | It removes decisions. Each address has its hits and any proven move again. |
| `decisions` | It lists them, as `OLD NEW`, `OLD dismissed` or `OLD gone`. |

- Redirects stay on this site, whose host the program doesn't know. So NEW has to be a path, with `--folder` too, and a URL there exits with 2.
- Every other address is a path or a URL, and anything else exits with 2. An address is read as a request's is, so its host and query are ignored: `/view.php?id=5` means all of `/view.php`.
- An address has one decision at most. A later one replaces it, and either kind outranks a proven move. A new page at the address cancels it for good.
- An editor's redirect is in the table at once, and follows its page as a proven move does. While the page is gone, the report has the address as `deleted`, with `sent to NEW, and gone since`.
- A decision on `/a/index.html` also covers `/a/` and `/a`, unless they have their own.
- The report's summary counts only the addresses that have failed.

`decisions` works at any time. The others need a running watcher, and the right to read and write its state folder, where they leave a hidden file while they wait. They wait for earlier changes to the site to settle, and several editors may work at once. **Exit code 0 means that the decision is saved, and the table shows it.** If the watcher dies or can't save meanwhile, the command exits with 1, and its decisions take effect all together or not at all. `decisions` shows which.

A command that's refused gives its reason, exits with 1 and changes nothing. These are refused: a decision on an address that has a page, or is at or below a symbolic link; a NEW that leads to no page; a `--folder` that matches nothing; an undo where there's no decision; and any change when no watcher is running.

## Limits

NOTES.md has the finer rules, such as which names count as hidden or backup names.

### Readers can be sent to the wrong page
Where the edits can't show which page is meant, readers follow their page's file, and once that's gone, the file that last took its place.
- A page that's renamed has moved, until it's removed within `--gap` with a replacement at its former address. So its readers are sent to a save's working name meanwhile. A working file that's left behind keeps them, and so does a backup whose name NOTES.md doesn't list, as from `sed -i.backup`.
- A file that's newly written under that working name within `--gap` of the removal is taken for the page again, unless it's renamed over another page.
- A page that's removed or overwritten within `--gap` of a move may be taken for such a save, if its former address has been used again. Its readers then go there.
- A swap can leave old links at the wrong story if it follows a save through a working name before the site settles. This does so: `mv a.html work; sed s/A/A2/ work > a.html; rm work; mv a.html a.tmp; mv b.html a.html; sleep 3; mv a.tmp b.html`.
- While a page is set aside out of sight, a file at its address counts as its save. The page gets its readers back if it returns within `--gap`, or at any time if another page had been moved into its place.
- Outside the site, a page is known only by the file that it had when the site last settled. So it isn't recognized if it's saved as a new file just before it leaves, while it's away, or in the instant that it returns.

### Redirects can be lost
- A save that takes longer than `--gap` ends the page's redirects, and a rebuild of the site that does so ends every redirect. `redirect --folder / /` brings them back.
- A save can also lose its redirects while the watcher is paused. A move can lose them if it's made just before the watcher is killed, or out of a folder that the watcher can't read.
- If redirects.txt is removed, it may not come back until the next start.
- A broken symbolic link can't be redirected or dismissed.

### Requests can be missed or counted twice
- Rotated logs that are symbolic links are skipped. If `--log` is a link, so are the rotated logs beside its target.
- Logs that are merged, split or rewritten may be miscounted, so keep such files under a name that isn't read. Copying onto the log in place, as `cp` does, is rewriting it, so make the copy under another name and rename it.
- Different logs with the same first line may be miscounted, and so may joined gzip files that share a part.
- A large compressed log that keeps growing isn't finished until the writing stops. A sound copy of a damaged one may not bring back the requests that it garbled.
- A last line with no newline is skipped. In a joined gzip file, it runs into the next part's first line.

### The report can miss a cause
- No typo is suggested for a deleted address that an editor redirected, or for `/news/index` beside `/news/index.html`.
- A new page in a folder that was just replaced can be called `saving`.

### Made-up addresses are forgotten
This keeps any visitor from filling the memory or the disk. A *stray* is a failed address at which the watcher has never seen a page, or an index page, and which no editor's decision covers. Every other address keeps its count and its redirect.
- A stray of more than 1,000 bytes, as the report would print it, is forgotten at once.
- At most 100,000 strays are kept. When a request would add one more, the 50,000 that the report would list first are kept, and the rest are forgotten.
- The hits of forgotten addresses go into one total, and the report then ends with `Requests for forgotten addresses: N`. If such an address fails again, its own count begins at 1.
- State that's over these limits is cut in the same way at the watcher's next start, and after an undo.

### Large sites take time and memory
- On half a million pages and five million log lines, the watcher starts in about 4 s, redirects a move of every page in about 12 s, and peaks at 1.1 GB of memory. An editor's redirect of a folder of 100,000 pages takes about half a second.
- Beside 1,500 rotated logs, 1,000 requests a second take about 5% of a core. A line that's added to a log that was rotated long ago may take up to a minute to be counted.
- A compressed log is read a little at a time, between the other work. One of two million lines is in the report within 2 s, and one that unpacks to 20 GB takes 30 s and under 10 MB.

## What's proved

`stet prove` checks the rules below for every input. Each time that the site settles, the watcher looks at it and records what moved. The rules hold for the site as it was at that look, given the kernel's events that were read and the failures that were counted. They end at the call that saves a file. *The gap* is `--gap`, or somewhat longer on a busy site.

A *page* is a regular file. One with a hidden or backup name in its path, such as `/.well-known/security.txt` or `/news.old/a.html`, doesn't count, so a redirect can hide it.

**The table**
- Every redirect leads to a page, and never to another redirect. So there are no chains or loops.
- No redirect starts at an address that has a page, or at or below a symbolic link.
- The table has each recorded move whose old address has failed, unless a page, a link or a decision has taken that address. `/news` goes with `/news/index.html`, unless it has since had a file of its own.
- It has each editor's redirect whose page exists, and each failed address that one covers, unless a page or a link has taken the address. It has nothing else.

**Moves and deletions** (src/proven_moves.stet has the exact terms)
- An old address is recorded as moved only to its page's very file, to where the kernel's renames lead, or to a new file that has taken the page's place within the gap. If events were missed, or another page's file has the page's name, it's enough that the new file was made within the gap.
- While a page's own file is where it was, or has turned up at a new address, its old addresses lead to no other file. These are the exceptions:
  - If another page is renamed to an old address and away again, the address may follow that page.
  - If an old address becomes a folder with an index page, it follows that page.
  - If a page went missing and its readers were sent to a replacement, they may go back to a file that turns up in its place within the gap, or to the page itself when it comes back into sight.
  - If the page's name is found to have passed to another page, its readers may go back to an address that they led to within the gap.
  - A file that turns up needn't be the page, if it was also another page by a hard link.
- A rename is recorded only if the kernel reported both its old name and its new one. Renames are followed in the order that they happened.
- An address is recorded as deleted only if its page's file is neither where it was nor newly anywhere else. A hard link that was there all along doesn't count, and nor need one that may have moved.
- A page that wasn't renamed, and has a file at its address again within the gap, isn't recorded as deleted, unless that name is found to have passed to another page. It may stay deleted if it was already so beside another file at that address.
- An address that had a page when the site settled is never forgotten: it's always recorded as exactly one of a page, a move and a deletion.

**Decisions**
- A new page at an address always cancels its decision. No other change to the site can, except a page that's renamed to the address and away again. No change to the site makes a decision, or turns a dismissal into a redirect.
- An editor's redirect changes its page, or counts it as gone, only on the proof that a move or a deletion needs.
- A plain `redirect`, a `dismiss` or an `undo` is refused for just the reasons about addresses that are given above, and is otherwise carried out in full. A refusal changes nothing, and no command changes a proven move or the decision on an address that it doesn't name or print.
- `redirect --folder` puts no decision on an address that has a page, is below a link, is redirected to a page or is dismissed. Which addresses it finds, and their new pages, are only tested.
- The watcher answers that a command is done only after it has saved the site, and the table is up to date with that. It's only tested that it saves the site that has the command's decisions.

**redirects.txt and the state files**
- The text that's saved splits into exactly the table's rows, given that no address has a space or a newline in it.
- A change to the table, the site or the counts is never taken as saved until a save of it has succeeded. The watcher keeps trying to write a table that it has changed, with a pause between tries. How soon it tries is only tested, and so is saving how far each log has been read. Nothing is proved about a file that something else removes or edits.

**Strays**
- Each failure that's counted adds exactly one hit, to its address or to the forgotten total, and forgetting an address loses none.
- Counting a request or applying the limits never forgets an address that has had a page at a settling, or that a decision covers. Only its own requests change its count.
- Once the watcher has looked at the site, the strays stay within the limits on their length and number. An address doesn't count toward those while a change at it has yet to settle.
- When there are too many strays, the ones that are forgotten are those that the report would list last.

**The report**
- Each failed address that's kept is in the table, in the ranking or dismissed, and is only one of those.
- The ranking has each of its addresses once, with its count. The most hit come first, and ties are in order of address.

**The logs**
- The code that reads them, compressed or not, writes no file. Nothing is proved about which lines it reads, so a request can be missed or counted twice.

The build also keeps the spelling guesses inside the report, and lets only the code that carries out commands make a decision. That it's only given editors' own commands isn't proved. A saved site is checked at run time, as it's loaded: one with a chain, a loop or a move that hides a page is refused as damaged.

## What's only tested

`stet test --scripts` runs the tests in src/ on a simulated machine, and the scripts in test/ on the real kernel. They try the following, which isn't proved and is subject to the limits above.

**Following pages**
- The watcher's look and the kernel's events match the disk, and a file's identity is its inode and creation time. The whole program is compared with a model after each edit, and four editors work at once on the real kernel, reusing each name as soon as it's free (test/busy.py). NOTES.md says when the look can still be ahead of the events.
- The right renames belong to each settling, those that lead to a page are found, and the right one is chosen if there are several. So it's only tested that a redirect survives a save that renames the page aside, or one that's made as it moves, and that a page gets its readers back from one that stood in for it.
- Saves and swaps keep each page's readers. That covers when a name has passed to another page, which renames were an exchange, whether a page that comes back into sight gets its readers back, and which hard link moved. Generated scripts mix these, and test/swapping.py swaps pages and folders on the real kernel.
- The gap is `--gap`, a file's creation time is read correctly, the site settles when it should, and the table follows within seconds. Putting 50,000 pages through one temporary name doesn't hold up the table or the commands (test/working_name.py).
- The watcher recovers when the kernel's event queue overflows (test/large.py) or backs up (test/backlog.py), even at a stop (test/stopping.py).

**The logs and the report**
- Each log line is counted once, over generated rotations, syncs, compressions and failed reads, and through simulated kills, power cuts and disk faults.
- Compressed logs are unpacked correctly, damage is warned of, and a huge one neither fills the memory nor holds up the other work (test/compressed.py). Old logs take little processor time (test/old_logs.py).
- The limits on strays are 1,000, 100,000 and 50,000, a cut comes no sooner and goes no deeper than they say, and the right addresses are spared for pages that haven't settled. A flood takes little memory and disk (test/flood.py).
- Log lines are read correctly, addresses are spelled with no spaces, and the report has the right causes, guesses and text.

**Commands and saved files**
- A command and its answer get through, it waits for the site to settle, and it prints what it did. Its decisions last and never come in part, through simulated kills, power cuts and disk faults. Twenty editors work at once on the real kernel (test/deciding.py).
- A page that only passes through an address cancels its decision, and a file at `/a` stops being covered by a decision on `/a/index.html` when it should.
- Saved files outlast a power cut and load again, and the exit codes are as given above.

The table hasn't been tried with a real web server, nor the commands by a user other than the watcher's.
