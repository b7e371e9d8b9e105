# missing-pages

A Linux watcher for a site whose editors move folders around. It follows the site's tree and its rotating request log, and works out why each failed address failed. Addresses whose pages provably moved go in a redirect table, and the rest are ranked in a report.

## Running it

Build it with `stet build`, which writes tmp/main. Then, in an empty folder, with that program on the PATH as `missing-pages`:

```sh
mkdir -p site/news logs && touch site/news/merger.html site/news/results.html logs/access.log
missing-pages watch --site site --log logs/access.log --state state &
sleep 1

mv site/news site/archive
rm site/archive/results.html
for address in /news/merger.html /news/results.html /news/results.html /archive/mreger.html; do
  echo "10.0.0.1 - - [09/Jan/2027:11:21:25 +0000] \"GET $address HTTP/1.1\" 404 153" >> logs/access.log
done
sleep 4

cat state/redirects.txt
missing-pages report --state state
kill $!
```
```text
/news/merger.html /archive/merger.html
HITS  LAST (UTC)        CAUSE    ADDRESS
   2  2027-01-09 11:21  deleted  /news/results.html  (gone since 2027-01-09 11:52)
   1  2027-01-09 11:21  typo     /archive/mreger.html  (probably misspelled; perhaps /archive/merger.html)

Failed addresses: 1 redirected, 2 remaining
```

"Gone since" is when the watcher noticed, so your time will differ.

| Option | Default | Meaning |
|-|-|-|
| `watch --settle` | 2s | How long the site has to be quiet before its changes count. A site that's never quiet is settled after five times this |
| `watch --gap` | 1m | A page that's back within this time was only being saved, and keeps its redirects |
| `report --top` | 50 | How many addresses to list |

**state/redirects.txt** is for your web server. Each line has an old address, a space and the new address, both percent-encoded. The file is replaced whole, and only when it changes. It's only as fresh as the watcher, so keep that running. On its next start it catches up with the moves and the log lines that it missed.

**A move is proven** by the kernel's report of a rename, or by finding the very same file (its inode and creation time) at a new address. Copying a page and deleting the original isn't a move, so the report only suggests the copy.

| Cause | Meaning |
|-|-|
| `deleted` | The page was removed, or moved out of the site |
| `saving` | The last failure came while the page was being saved |
| `typo` | No page was ever seen there, but one is spelled much like it |
| `exists` | The page is there now, and no save explains the last failure |
| `link` | The address is at or below a symbolic link, which isn't followed |
| `unknown` | None of those |

The exit code is 0 after SIGTERM, SIGINT or SIGHUP, 2 for a wrong command line, and 1 for any other failure. NOTES.md has the finer rules.

On half a million pages and five million log lines, it starts in about 4 s, redirects a move of every page in about 12 s, and peaks at 1 GB of memory.

## What's proved

These hold of the table as it's worked out from the watcher's last look at the site. That the look matches the disk, and that the file has the table's rows, is only tested.

- Every redirect leads to a page, and never to another redirect. So there are no chains or loops.
- No redirect starts at an address that has a page.
- Every redirect is a recorded move. Every recorded move that a reader has run into is redirected, unless a page or a link has taken its address.
- An address that has had a settled page is never forgotten: it's always recorded as a page, a move or a deletion.
- The ranking has each failed address that isn't redirected, with its count, and the most hit come first.

The build also refuses any use of the spelling guesses outside the report.

## What's only tested

- That a recorded move is the right one, and survives a save: against a model of editors' work, and with four editors at once on the real kernel (test/busy.py).
- That each log line is counted once: over generated rotations, and through simulated kills, power cuts and disk faults.
- Reading log lines, spelling addresses (index pages too), the causes and the guesses.
- Recovering when the kernel's event queue overflows (test/large.py).

The table hasn't been tried with a real web server.
