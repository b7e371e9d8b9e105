import ./sites { site_after, traffic_of }

fn table_for(history: [Str], failures: Str) -> Text {
  render(table(site_after(history), traffic_of(failures)))
}

test "only the old addresses that readers ask for are redirected" {
  history = ["/a=1 /b=2 /c=3 /gone=4", "/x=1 /y=2 /z=3"]
  expect table_for(history, "/c /a /gone /never /x") == "/a /x\n/c /z\n"
}

test "an index page is redirected however it's asked for" {
  history = ["/news/index.html=1", "/archive/index.html=1"]
  expect table_for(history, "/news /news/ /news/index.html")
    == "/news /archive/\n/news/ /archive/\n/news/index.html /archive/\n"
}

test "a page whose name only ends like an index page's keeps its name" {
  expect table_for(["/a=1", "/reindex.html=1"], "/a") == "/a /reindex.html\n"
}

test "a page that becomes its own folder's index, or the reverse, makes no loop" {
  expect table_for(["/news=1", "/news/index.html=1"], "/news /news/") == ""
  expect table_for(["/news/index.html=1", "/news=1"], "/news /news/") == "/news/ /news\n"
}

test "a page and a folder's index page cancel each other's redirect for good" {
  (first, second) = each(("/news", "/news/index.html"), ("/news/index.html", "/news"))
  expect table_for(["{first}=1", "/x=1", "/x=1 {second}=2", "/x=1"], "/news") == ""
}

test "a link at an old address or its folder isn't hidden by a redirect" {
  history = ["/news/a=1", "/archive/a=1 {each("/news", "/news/a")}=link"]
  expect table_for(history, "/news/a") == ""
}

data Tenant { is_index: Bool, is_deleted: Bool, leaves_a_gap: Bool }
type Tenants = List<Tenant> where it.size <= 6

test "an address follows the last page that it meant, as a file or as a folder" (tenants: Tenants) {
  var history = List<Text>(), archive = "", expected = ""
  for file, tenant in tenants {
    history.push("{archive} {if tenant.is_index { "/news/index.html" } else { "/news" }}={file}")
    if not tenant.is_deleted { archive.add(" /archive/{file}={file}") }
    if tenant.leaves_a_gap { history.push(archive) }
    expected = if tenant.is_deleted { "" } else { "/news /archive/{file}\n" }
  }

  history.push(archive)
  expect table_for(history.map(pages => pages[..]), "/news") == expected
}
