// What the report lists.
import server/scenarios { wait }
import /src/main {
  a_while, as_editor, miss, news_site, printed_by, refusal, settled_report, settled_table, shell,
  start_watcher, with_site,
}

with scenarios

test "the report ranks what isn't redirected, while the watcher runs" {
  with_site(news_site, () => {
    expect as_editor("report") == refusal(1, "no watcher has used state yet")
    _ = start_watcher()
    shell("mv news archive; mv about.html .about.html")
    miss("/wp-admin /about.html /news/merger.html /about.html /news/reslts.html")
    expect settled_report()
      == "2 deleted /about.html, 1 typo /news/reslts.html, 1 unknown /wp-admin"
    expect settled_table() == "/news/merger.html /archive/merger.html\n"
  })
}

test "--top keeps the addresses that are hit most" {
  with_site(news_site, () => {
    _ = start_watcher()
    miss("/x /y /y /z /z /z")
    expect settled_report("--top 2") == "3 unknown /z, 2 unknown /y"
    miss(List.filled_by(60, number => "/probe-{number}").join(" "))
    expect settled_report().count("unknown") == 50
  })
}

test "--top 0 leaves only the summary" {
  with_site(news_site, () => {
    _ = start_watcher()
    miss("/x /y")
    wait(a_while)
    expect printed_by("report --top 0") == "Failed addresses: 0 redirected, 2 remaining\n"
  })
}

test "a made-up address of over 1,000 bytes is forgotten, but a page's is kept however long" {
  with_site(news_site, () => {
    _ = start_watcher()
    (longest, too_long) = ("/{"a".repeat(999)}", "/{"a".repeat(1000)}")
    miss("{longest} {too_long} {too_long}")
    expect settled_report() == "1 unknown {longest}"

    folder = List.filled(5, "b".repeat(199)).join("/")
    page = "{folder}/{"c".repeat(199)}"
    shell("put {page}")
    wait(a_while)
    shell("mv {page} short.html")
    wait(a_while)
    miss("/{page}")
    expect settled_table() == "/{page} /short.html\n"
    expect printed_by("report")
      .ends_with("1 redirected, 1 remaining\nRequests for forgotten addresses: 2\n")
  })
}
