import ./sites { settle_with, site_after, traffic_of }

test "each remaining failure is listed with its cause, and the most hit comes first" {
  site = site_after(["/a=1 /b=2 /c/index.html=3", "/x=1 /y=2 /l=link", "/x=1 /new=4 /l=link"])
  expect render(site, traffic_of("/new /c/ /a /b /never /b /l/page /never /b"), 10) == """
    HITS  LAST (UTC)        CAUSE    ADDRESS
       3  1970-01-01 00:00  deleted  /b  (moved to /y, and gone since 1970-01-01 02:00)
       2  1970-01-01 00:00  unknown  /never  (no page was ever seen there)
       1  1970-01-01 00:00  deleted  /c/  (gone since 1970-01-01 01:00)
       1  1970-01-01 00:00  link     /l/page  (symbolic links aren't followed)
       1  1970-01-01 00:00  exists   /new  (the page is there now)

    Failed addresses: 1 redirected, 5 remaining

    """
}

test "a report says when it's cut short, or has nothing to list" {
  site = site_after([])
  expect render(site, traffic_of("/a /b /b"), 1).ends_with("0 redirected, 2 remaining, 1 shown\n")
  expect render(site, traffic_of(""), 1) == "Failed addresses: 0 redirected, 0 remaining\n"
}

test "a report ends with the requests for forgotten addresses" {
  var traffic = traffic_of("/a /b /b")
  traffic.forget("/b")
  expect render(site_after([]), traffic, 1)
    .ends_with("0 redirected, 1 remaining\nRequests for forgotten addresses: 2\n")
  traffic.forget("/a")
  expect render(site_after([]), traffic, 1)
    == "Failed addresses: 0 redirected, 0 remaining\nRequests for forgotten addresses: 3\n"
}

test "a guess is shown for a typo, and for a page that may have been copied elsewhere" {
  site = site_after([
    "/news/deal=1 /old=2",
    "/2026/deal=3 /mid=2",
    "/2026/deal=3",
    "/2026/deal=3 /mid=4",
  ])
  report = render(site, traffic_of("/2026/dael /news/deal /old /press/deal"), 10)
  expect report.lines()[1..5].map(row => row.cut_text("00:00  ").1 else "").join("\n") == """
    typo     /2026/dael  (probably misspelled; perhaps /2026/deal)
    deleted  /news/deal  (gone since 1970-01-01 01:00; perhaps /2026/deal)
    deleted  /old  (moved to /mid, and gone since 1970-01-01 02:00; perhaps /mid)
    unknown  /press/deal  (no page was ever seen there; perhaps /2026/deal)
    """
}

test "a visitor who asks for very long addresses doesn't hold up the table or the ranking" {
  links = List.filled_by(100, number => "/link-{number}=link").join(" ")
  site = site_after(["{links} /news/a=1 /gone/a=2", "{links} /archive/a=1"])
  (folder, tail) = (each("", "/link-0", "/news", "/gone"), each("/a", "a").repeat(200_000))
  traffic = traffic_of(List.filled_by(20, number => "{folder}/{number}{tail}").join(" "))
  expect redirects.table(site, traffic).is_empty() and ranked(site, traffic).size == 20
}

test "the summary counts only the decided addresses that have failed" {
  var site = site_after(["/a=1"])
  for address in ["/x/index.html", "/l/x", "/never-fails"] { site.dismiss(address) }
  for address in ["/y", "/nor-does-this"] { site.send(address, "/a", "/a") }
  settle_with(edit site, "/a=1 /l=link", 1)
  expect render(site, traffic_of("/x /x/ /l/x /y"), 1)
    == "Failed addresses: 1 redirected, 3 dismissed, 0 remaining\n"
  expect render(site, traffic_of("/y"), 1) == "Failed addresses: 1 redirected, 0 remaining\n"
}

test "an editor's redirect is ranked while its page is gone, whatever move it outranks" {
  var site = site_after(["/old=1 /a/index.html=2", "/new=1 /a/index.html=2"])
  site.send("/old", "/a/index.html", "/a/")
  settle_with(edit site, "/new=1 /b/index.html=2", 2)
  settle_with(edit site, "/new=1", 3)
  expect render(site, traffic_of("/old"), 1)
    .contains("deleted  /old  (sent to /b/, and gone since 1970-01-01 03:00)")
}

test "a typo of an old address suggests the page that an editor chose for it" {
  var site = site_after(["/merger=1 /b=2", "/a=1 /b=2"])
  site.send("/merger", "/b", "/b")
  expect render(site, traffic_of("/mreger"), 1).contains("(probably misspelled; perhaps /b)")
}
