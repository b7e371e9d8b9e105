import ./sites { site_after, traffic_of }

const small = Limits { max_bytes: 8, max_count: 4, count_after_cut: 2 }

const history: List<Str> = [
  "/moved=1 /deleted-long-ago=2 /news/index.html=3",
  "/new=1 /news/index.html=3 /l=link",
]

table Request | address: Str        | has_had_page: Bool {
  page        | "/new"              | true
  moved       | "/moved"            | true
  deleted     | "/deleted-long-ago" | true
  folder      | "/news"             | true
  index       | "/news/"            | true
  below       | "/new/"             | false
  linked      | "/l/page"           | false
  a           | "/a"                | false
  b           | "/b"                | false
  c           | "/c"                | false
  longest     | "/1234567"          | false
  too_long    | "/12345678"         | false
}

// Written from the rules for the limits above, and shares no code with Strays.
type Model { hits: Map<Request, Int> = Map(), forgotten: Int = 0 }

fn Model.strays(self) -> List<Request> {
  strays = @hits.keys().filter(request => not request.has_had_page)
  strays.sorted_by(request => request.address).sorted_by(request => -@hits[request])
}

fn Model.forget(edit self, request: Request) { @forgotten += @hits.swap_remove(request) else 0 }

fn Model.cut(edit self) {
  for request in @strays()[2..] { @forget(request) }
}

fn Model.expect_same(self, traffic: Traffic) {
  expect traffic.forgotten_hits == @forgotten and traffic.misses.size == @hits.size
  for request, hits in @hits { expect traffic.hits(request.address) == hits }
}

test "the counts agree with a model, from any that were saved with no limits" (
  saved: List<Request>,
  requests: List<Request>,
) {
  site = site_after(history)
  var traffic = traffic_of(saved.map(request => request.address).join(" ")), model = Model {}
  for request in saved { model.hits.increment(request) }

  var strays = Strays.new(small)
  _ = strays.trim(edit traffic, site)
  model.forget(:too_long)
  if model.strays().size > 4 { model.cut() }
  model.expect_same(traffic)

  for request in requests {
    strays.count(edit traffic, site, request.address, Moment.epoch())
    is_new_stray = not request.has_had_page and not model.hits.has(request)
    if is_new_stray and request is not :too_long and model.strays().size == 4 { model.cut() }
    model.hits.increment(request)
    model.forget(:too_long)
    model.expect_same(traffic)
  }
}

test "saved strays are cut only if too many are left without the overlong ones" {
  (addresses, kept) = each(
    ("/d /c /b /a /12345678", "/a /b /c /d"),
    ("/e /e /d /c /b /a /12345678 /12345678", "/a /e"),
  )

  var traffic = traffic_of(addresses), strays = Strays.new(small)
  _ = strays.trim(edit traffic, site_after([]))
  expect traffic.misses.keys().sorted().join(" ") == kept
}

test "a stray that gets a page makes room for another" {
  var traffic = Traffic.new(), strays = Strays.new(small)
  for address in "/a /b /c /d".words() {
    strays.count(edit traffic, site_after([]), address, Moment.epoch())
  }

  site = site_after(["/d=1"])
  strays.count(edit traffic, site, "/e", Moment.epoch())
  expect traffic.forgotten_hits == 0
  strays.count(edit traffic, site, "/f", Moment.epoch())
  expect traffic.misses.keys().sorted() == ["/a", "/b", "/d", "/f"]
}

test "an address that a decision covers isn't a stray, until that's undone" {
  var site = site_after(["/page=1"]), traffic = Traffic.new(), strays = Strays.new(small)
  if each(true, false) {
    site.dismiss("/z/index.html")
  } else {
    site.send("/z/index.html", "/page", "/page")
  }

  for address in "/z /z/ /z/index.html /a /b /c /d /e /f /g".words() {
    strays.count(edit traffic, site, address, Moment.epoch())
  }

  expect traffic.misses.keys().sorted().join(" ") == "/a /b /g /z /z/ /z/index.html"
  site.undo("/z/index.html")
  expect strays.trim(edit traffic, site)
  expect traffic.misses.keys().sorted() == ["/a", "/b"] and traffic.forgotten_hits == 8
}
