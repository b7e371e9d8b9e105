import ./sites { site_after, traffic_of }

test "each remaining failure is listed with its cause, and the most hit comes first" {
  site = site_after(["/a=1 /b=2 /c/index.html=3", "/x=1 /y=2 /l=link", "/x=1 /new=4 /l=link"])
  expect render(site, traffic_of("/new /c/ /a /b /never /b /l/page /never /b"), 10) == """
    HITS  LAST (UTC)        CAUSE    ADDRESS
       3  1970-01-01 00:00  deleted  /b  (moved to /y, and gone since 1970-01-01 02:00)
       2  1970-01-01 00:00  unknown  /never  (no page was ever seen there)
       1  1970-01-01 00:00  deleted  /c/  (gone since 1970-01-01 01:00)
       1  1970-01-01 00:00  link     /l/page  (symbolic links aren't followed)
       1  1970-01-01 00:00  exists   /new  (the page is there now)

    Failed addresses: 1 redirected, 5 remaining

    """
}

test "a report says when it's cut short, or has nothing to list" {
  site = site_after([])
  expect render(site, traffic_of("/a /b /b"), 1).ends_with("0 redirected, 2 remaining, 1 shown\n")
  expect render(site, traffic_of(""), 1) == "Failed addresses: 0 redirected, 0 remaining\n"
}
