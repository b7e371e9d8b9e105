#!/bin/sh
# Tests the built program, $PROGRAM, with the real kernel and the tools that editors use. It runs in
# an empty folder.
set -eu

start() {
  : > watcher.log
  "$PROGRAM" watch --site site --log logs/access.log --state state --settle 200ms 2>> watcher.log &
  watcher=$!
  wait_for grep -q watching watcher.log
}

wait_for() {
  for _ in $(seq 200); do
    if "$@"; then return; fi
    sleep 0.1
  done
  echo "still not true: $*"
  cat watcher.log state/redirects.txt
  exit 1
}

miss() {
  printf '10.0.0.1 - - [%s] "GET %s HTTP/1.1" 404 153 "-" "test"\n' \
    "$(LC_ALL=C date '+%d/%b/%Y:%H:%M:%S %z')" "$1" >> logs/access.log
}

table_is() { [ "$(cat state/redirects.txt 2> /dev/null)" = "$(printf '%s\n' "$@")" ]; }
expect_table() { wait_for table_is "$@"; }

mkdir -p first/news logs
ln -s first site
echo merger > site/news/merger.html
echo café > 'site/news/café menu.html'
echo about > site/about.html
: > logs/access.log
trap 'kill $watcher 2> /dev/null || true' EXIT
start

# A folder moves into one that's only just been made.
mkdir -p site/archive/2026 && mv site/news site/archive/2026/
miss /news/merger.html
miss '/news/caf\xC3\xA9%20menu.html'
menu=caf%C3%A9%20menu.html
expect_table "/news/$menu /archive/2026/news/$menu" '/news/merger.html /archive/2026/news/merger.html'

# One page is deleted, and another is rewritten as a new file, moved and rewritten again.
rm site/archive/2026/news/caf*
sed -i s/merger/takeover/ site/archive/2026/news/merger.html
mv site/archive/2026/news/merger.html site/merger.html
sed -i.bak s/takeover/merger/ site/merger.html
expect_table '/news/merger.html /merger.html'

# A page moves and the log rotates while the watcher is dead.
kill -KILL $watcher
wait $watcher || true
mv site/about.html site/company.html
miss /about.html
mv logs/access.log logs/access.log.1
start
expect_table '/about.html /company.html' '/news/merger.html /merger.html'

# A release points the site at a fresh copy, where work goes on.
cp -r first second && echo new > second/about.html && ln -sfn second site
expect_table '/news/merger.html /merger.html'
mv site/merger.html site/deal.html
miss /merger.html
expect_table '/merger.html /deal.html' '/news/merger.html /deal.html'

# A copy isn't a proven move, even if the new file gets the old one's inode number.
rm site/deal.html && echo merger > site/deals.html
expect_table

kill -TERM $watcher
wait $watcher
