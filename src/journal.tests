fn Journal.rename(edit self, source: Str, target: Str) {
  move_id = @history.event_count + 1
  @record(unix.Change { id: 1, kind: :moved_away, move_id, name: source.bytes })
  @record(unix.Change { id: 1, kind: :moved_here, move_id, name: target.bytes })
}

fn trail_of(start: Str, renames: [(Str, Str)], pages: [Str]) -> Text {
  var journal = Journal.new()
  for (source, target) in renames { journal.rename(source, target) }
  journal.history.trail(Stop { address: start, event: 0 }, page => pages.has(page)).join(" ")
}

test "a file is followed through its own renames and its folders'" {
  renames = [("a", "news/a"), ("news", "archive"), ("archive/a", "archive/b")]
  expect trail_of("/a", renames, ["/archive/b"]) == "/a /news/a /archive/a /archive/b"
}

test "a rename that came before the file got there doesn't count" {
  expect trail_of("/a", [("b", "c"), ("a", "b")], ["/b", "/c"]) == "/a /b"
}

test "a folder whose name only begins alike doesn't count" {
  expect trail_of("/newsletter", [("news", "old")], ["/oldletter"]) == ""
}

test "a file that was renamed aside and removed is continued by its replacement" {
  expect trail_of("/a", [("a", "aside")], ["/a"]) == "/a"
  expect trail_of("/a", [("a", "aside"), ("new", "a"), ("a", "b")], ["/b"]) == "/a /b"
}

test "halves of different renames aren't joined" {
  var journal = Journal.new()
  journal.record(unix.Change { id: 1, kind: :moved_away, move_id: 1, name: "a".bytes })
  journal.record(unix.Change { id: 1, kind: :moved_here, move_id: 2, name: "b".bytes })
  expect journal.history.trail(Stop { address: "/a", event: 0 }, page => page == "/b").is_empty()
  expect journal.touched == Set.of<Address>(["/a", "/b"])
}

test "a round's renames are kept for a while after it, and don't apply to later pages" {
  var journal = Journal.new()
  journal.rename("a", "b")
  (first, second) = (Moment.epoch(), Moment.epoch() + each(61s, -61s))
  journal.end_round(first, 1m)
  expect journal.touched.is_empty()
  for (settled_at, trail_size) in [(first, 2), (second, 1)] {
    start = Stop { address: "/a", event: journal.rounds.start_of(settled_at) }
    expect journal.history.trail(start, _ => true).size == trail_size
  }

  journal.end_round(second, 1m)
  expect not history.has_renames(journal.history)
}

test "after lost events, the whole tree is looked at again" {
  var journal = Journal.new()
  journal.record(unix.Change { id: -1, kind: each(:events_lost, :watch_ended), name: "news".bytes })
  expect addresses.is_within("/any/page", journal.touched)
}

test "a file that goes back and forth many times and is then removed doesn't hold things up" {
  renames = List.filled_by(20_000, turn => if turn % 2 == 0 { ("a", "b") } else { ("b", "a") })
  expect trail_of("/a", renames, []) == ""
}

test "a deleted file whose folders are each renamed, from the deepest up, doesn't hold things up" {
  folders = List.filled_by(40, level => "d/".repeat(39 - level))
  var journal = Journal.new()
  for above in folders { journal.rename(above + "d", above + "e") }
  expect journal.history.trail(
    Stop { address: "/" + "d/".repeat(40) + "page", event: 0 },
    _ => false,
  ) == []
}

test "a file that leaves a folder doesn't follow that folder's later rename" {
  renames = [("news/a", "b"), ("news", "archive")]
  expect trail_of("/news/a", renames, ["/b", "/archive/a"]) == "/news/a /b"
}

test "a rename's halves are joined even if a round ends between them" {
  var journal = Journal.new()
  journal.record(unix.Change { id: 1, kind: :moved_away, move_id: 1, name: "a".bytes })
  journal.end_round(Moment.epoch(), 1m)
  journal.record(unix.Change { id: 1, kind: :moved_here, move_id: 1, name: "b".bytes })
  expect journal.history.trail(Stop { address: "/a", event: 0 }, page => page == "/b")
    == ["/a", "/b"]
}

test "a place was emptied if its file or folder left for nowhere known, and not if it was renamed" {
  var journal = Journal.new()
  journal.rename("news", "archive")
  journal.record(unix.Change { id: 1, kind: each(:removed, :moved_away), name: "press".bytes })
  expect journal.history.was_emptied(each("/press", "/press/a"))
    and not journal.history.was_emptied("/news/a")
  for minute in [0, 2] { journal.end_round(Moment.epoch() + 1m * minute, 1m) }
  expect not journal.history.was_emptied("/press")
}

test "a page has reached each place that its folder paused at" {
  var journal = Journal.new(), tree = Tree {}
  for inode, page in ["/a/page", "/other"] {
    tree.pages[page] = FileId { inode, stamp: :created(0) }
  }

  journal.record(unix.Change { id: 1, kind: :created, name: "a/new".bytes })
  for move_id, (source, target) in [("a", "b"), ("b", "c")] {
    half = unix.Change { id: 1, kind: :moved_away, is_folder: true, move_id, name: source.bytes }
    journal.record(half)
    journal.record(unix.Change { ..half, kind: :moved_here, name: target.bytes })
  }

  expect journal.places_reached(tree).keys().sorted().join(" ")
    == "/a /a/new /b /b/new /b/page /c /c/new /c/page"
  journal.end_round(Moment.epoch(), 1m)
  expect journal.places_reached(tree).is_empty()
}
