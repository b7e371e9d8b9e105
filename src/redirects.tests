import ./sites { site_after, traffic_of }

fn table_for(history: [Str], failures: Str) -> Text {
  render(table(site_after(history), traffic_of(failures)))
}

test "only the old addresses that readers ask for are redirected" {
  history = ["/a=1 /b=2 /c=3 /gone=4", "/x=1 /y=2 /z=3"]
  expect table_for(history, "/c /a /gone /never /x") == "/a /x\n/c /z\n"
}

test "an index page is redirected however it's asked for" {
  history = ["/news/index.html=1", "/archive/index.html=1"]
  expect table_for(history, "/news /news/ /news/index.html")
    == "/news /archive/\n/news/ /archive/\n/news/index.html /archive/\n"
}

test "a page whose name only ends like an index page's keeps its name" {
  expect table_for(["/a=1", "/reindex.html=1"], "/a") == "/a /reindex.html\n"
}

test "a page that becomes its own folder's index, or the reverse, makes no loop" {
  expect table_for(["/news=1", "/news/index.html=1"], "/news /news/") == ""
  expect table_for(["/news/index.html=1", "/news=1"], "/news /news/") == "/news/ /news\n"
}

test "a page and a folder's index page cancel each other's redirect for good" {
  (first, second) = each(("/news", "/news/index.html"), ("/news/index.html", "/news"))
  expect table_for(["{first}=1", "/x=1", "/x=1 {second}=2", "/x=1"], "/news") == ""
}

test "a link at an old address or its folder isn't hidden by a redirect" {
  history = ["/news/a=1", "/archive/a=1 {each("/news", "/news/a")}=link"]
  expect table_for(history, "/news/a") == ""
}

test "an editor's redirect needs no failed request, but the spellings that it covers do" {
  var site = site_after(["/b/index.html=1 /c=2"])
  site.send("/a/index.html", "/b/index.html", "/b/")
  expect render(table(site, traffic_of(""))) == "/a/index.html /b/\n"
  expect render(table(site, traffic_of("/a /a/"))) == "/a /b/\n/a/ /b/\n/a/index.html /b/\n"
  site.dismiss("/a")
  site.send("/a/", "/c", "/c")
  expect render(table(site, traffic_of("/a /a/"))) == "/a/ /c\n/a/index.html /b/\n"
}

test "either kind of decision outranks a proven move, until it's undone" {
  var site = site_after(["/old/index.html=1 /b=2", "/a=1 /b=2"])
  traffic = traffic_of("/old")
  site.send("/old/index.html", "/b", "/b")
  expect render(table(site, traffic)) == "/old /b\n/old/index.html /b\n"
  site.dismiss("/old/index.html")
  expect render(table(site, traffic)) == ""
  site.undo("/old/index.html")
  expect render(table(site, traffic)) == "/old /a\n"
}

test "an editor's redirect doesn't hide a link, or a file with its folder's name" {
  var site = site_after(["/a=1 /l=link /news=2"])
  site.send("/l/x", "/a", "/a")
  site.send("/news/index.html", "/a", "/a")
  expect render(table(site, traffic_of("/news /news/"))) == "/news/ /a\n/news/index.html /a\n"
}

data Tenant { is_index: Bool, is_deleted: Bool, leaves_a_gap: Bool }
type Tenants = List<Tenant> where it.size <= 6

test "an address follows the last page that it meant, as a file or as a folder" (tenants: Tenants) {
  var history = List<Text>(), archive = "", expected = ""
  for file, tenant in tenants {
    history.push("{archive} {if tenant.is_index { "/news/index.html" } else { "/news" }}={file}")
    if not tenant.is_deleted { archive.add(" /archive/{file}={file}") }
    if tenant.leaves_a_gap { history.push(archive) }
    expected = if tenant.is_deleted { "" } else { "/news /archive/{file}\n" }
  }

  history.push(archive)
  expect table_for(history.map(pages => pages[..]), "/news") == expected
}
