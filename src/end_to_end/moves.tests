// Following pages that move.
import server/scenarios { wait }
import /src/main {
  a_while, miss, news_site, settled_report, settled_table, shell, start_watcher,
  stop_by_each_signal, table_now, with_site,
}

with scenarios

test "a moved page is redirected once a reader asks for it, until a new page takes its address" {
  with_site(news_site, () => {
    _ = start_watcher()
    shell("mv news archive")
    expect settled_table() == ""
    miss("/news/merger.html?from=mail /news/merger.htm")
    expect settled_table() == "/news/merger.html /archive/merger.html\n"
    shell("mv archive/merger.html merger.html")
    expect settled_table() == "/news/merger.html /merger.html\n"
    shell("put news/merger.html")
    expect settled_table() == ""
  })
}

test "a stop keeps the moves that haven't settled, and a start finds those made meanwhile" {
  with_site(news_site, () => {
    first = start_watcher()
    shell("mv about.html company.html; put company.html")
    stop_by_each_signal(first)
    shell("mv news archive")
    miss("/about.html /news/results.html")
    _ = start_watcher()
    expect settled_table()
      == "/about.html /company.html\n/news/results.html /archive/results.html\n"
  })
}

test "a page that's moved into a brand-new folder and then rewritten is followed" {
  with_site(news_site, () => {
    process = start_watcher()
    process.signal(:stop)
    shell("mkdir company/2027; mv about.html company/2027/about.html")
    process.signal(:cont)
    wait(500ms)
    shell("put company/2027/about.html")
    miss("/about.html")
    expect settled_table() == "/about.html /company/2027/about.html\n"
  })
}

test "a folder under a backup name is deleted, and has moved once it's renamed, however late" {
  with_site("news/a.html", () => {
    _ = start_watcher("--gap 5s")
    shell("mv news news.old")
    miss("/news/a.html")
    expect settled_table() == "" and settled_report() == "1 deleted /news/a.html"
    shell("sleep 15; mv news.old archive")
    expect settled_table() == "/news/a.html /archive/a.html\n"
  })
}

test "a folder that becomes readable is looked at, and watched from then on" {
  with_site(news_site, () => {
    shell("mkdir news/2026; mv about.html news/2026/about.html; chmod 0 news")
    _ = start_watcher()
    shell("chmod 755 news")
    wait(a_while)
    shell("mv news/2026/about.html news/2026/us.html")
    miss("/news/2026/about.html")
    expect settled_table() == "/news/2026/about.html /news/2026/us.html\n"
  })
}

test "a site that's never quiet still gets its redirects" {
  with_site(news_site, () => {
    _ = start_watcher()
    shell("mv about.html company.html")
    miss("/about.html")
    for second in 0..12 {
      if second < 10 { expect table_now() == "" }
      shell("put ticker.json")
      wait(1s)
    }

    expect table_now() == "/about.html /company.html\n"
  })
}

test "a change counts once the site has been quiet for --settle, and no sooner" {
  (option, settle) = each(("--settle 800ms", 800ms), ("", 2s), ("--settle 20s", 20s))
  with_site(news_site, () => {
    _ = start_watcher(option)
    miss("/about.html")
    wait(a_while)
    shell("mv about.html company.html")
    wait(settle - 400ms)
    expect table_now() == ""
    wait(800ms)
    expect table_now() == "/about.html /company.html\n"
  })
}

test "a table that's removed while the watcher is down is back after the next start" {
  with_site("olda.html", () => {
    process = start_watcher()
    shell("mv olda.html a.html")
    miss("/olda.html")
    expect settled_table() == "/olda.html /a.html\n"
    stop_by_each_signal(process)
    shell("rm ../state/redirects.txt")
    _ = start_watcher()
    expect table_now() == "/olda.html /a.html\n"
  })
}
