// Pages that take one another's places.
import server/scenarios { read_file, wait }
import /src/main {
  a_while, lasting_table, miss, printed_by, settled_table, shell, start_watcher, stories_at,
  with_site, with_stories,
}

with scenarios

test "old addresses follow two pages that are swapped, wherever one is set aside" {
  (aside, pause) = (each("a.tmp", "../a.html", "t.html"), each(3, 0, 50))
  with_stories(process => {
    shell("mv a.html {aside}; sleep {pause}; mv b.html a.html; sleep {pause}; mv {aside} b.html")
    shell(each("sleep 0", "sleep 1; save b.html; save a.html"))
    expect lasting_table(process) == stories_at("/b.html", "/a.html")
  })
}

test "old addresses follow three pages that slowly take one another's places" {
  with_site("olda.html oldb.html oldc.html", () => {
    _ = start_watcher()
    shell("mv olda.html a.html; mv oldb.html b.html; mv oldc.html c.html")
    miss("/olda.html /oldb.html /oldc.html")
    expect settled_table() == "/olda.html /a.html\n/oldb.html /b.html\n/oldc.html /c.html\n"
    shell("mv a.html a.tmp; sleep 3; mv b.html a.html; sleep 3; mv c.html b.html; sleep 3")
    shell("mv a.tmp c.html")
    expect settled_table() == "/olda.html /c.html\n/oldb.html /a.html\n/oldc.html /b.html\n"
  })
}

test "a swap may take any time and span a restart, and an editor's redirect follows it too" {
  with_stories(first => {
    _ = printed_by("redirect /promo /a.html")
    shell("mv a.html {each("a.tmp", "../a.tmp")}; sleep 3; mv b.html a.html; sleep 3")
    first.signal(:term)
    wait(each(a_while, 1h))
    _ = start_watcher()
    shell("mv {if read_file("site/a.tmp") is none { "../" } else { "" }}a.tmp b.html")
    expect settled_table() == stories_at("/b.html", "/a.html") + "/promo /b.html\n"
  })
}

test "a swap by way of a hidden name may be saved at once, and gives that name no redirect" {
  with_stories(process => {
    pause = each(0, 3)
    shell("save a.html; mv a.html a.tmp; sleep {pause}; mv b.html a.html; sleep {pause}")
    process.signal(:stop)
    shell("mv a.tmp b.html; save a.html; save b.html")
    process.signal(:cont)
    miss("/a.tmp")
    expect lasting_table(process) == stories_at("/b.html", "/a.html")
  })
}

test "a page that has just been swapped may be replaced by a draft" {
  aside = each("t.html", "a.tmp", "../a.html")
  with_site("olda.html oldb.html draft", () => {
    _ = start_watcher()
    shell("mv olda.html a.html; mv oldb.html b.html; sleep 3")
    shell("mv a.html {aside}; mv b.html a.html; mv {aside} b.html; sleep {each(0, 3)}")
    page = each("a.html", "b.html")
    shell("{each("sleep 0", "rm {page}", "mv {page} {page}~")}; mv draft {page}")
    miss("/olda.html /oldb.html")
    expect settled_table() == stories_at("/b.html", "/a.html")
  })
}
