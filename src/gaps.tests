fn at(second: Int) -> Moment { Moment.from_seconds(second) }

fn Gaps.see(edit self, second: Int, kind: unix.ChangeKind, name: Str) -> List<Address> {
  @record(unix.Change { id: 1, kind, name: name.bytes }, at(second))
}

test "a request is explained only if it came while the page was away" {
  var gaps = Gaps.new(1m)
  _ = gaps.see(100, each(:removed, :moved_away), "a")
  expect gaps.see(105, each(:created, :moved_here), "a") == ["/a"]
  expect gaps.explains("/a", at(99)) and gaps.explains("/a", at(105))
  expect not gaps.explains("/a", at(90)) and not gaps.explains("/a", at(110))
  expect not gaps.explains("/b", at(102))
}

test "a long absence isn't a gap, and nor is a rename over the page" {
  var gaps = Gaps.new(1m)
  _ = gaps.see(100, :removed, "a")
  expect gaps.see(161, :created, "a").is_empty() and gaps.see(162, :moved_here, "a").is_empty()
  expect not gaps.explains("/a", at(161))
}

test "replacing a folder leaves a gap at each address of its index page" {
  var gaps = Gaps.new(1m)
  _ = gaps.see(100, :moved_away, "news")
  expect gaps.see(101, :created, "news/index.html") == ["/news/index.html", "/news/", "/news"]
  expect gaps.explains(each("/news", "/news/"), at(100))
}

test "gaps are forgotten once no late line can need them" {
  var gaps = Gaps.new(1m)
  _ = gaps.see(100, :removed, "gone")
  _ = gaps.see(100, :removed, "a")
  _ = gaps.see(100, :created, "a")
  gaps.forget_old(at(700))
  expect gaps.explains("/a", at(100))
  gaps.forget_old(at(701))
  expect gaps == Gaps.new(1m)
}
