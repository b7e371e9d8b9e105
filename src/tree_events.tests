import file_details
import system { Disks, FakeDisk }
import unix { FakeWatch }

with Fs, Disk, Disks, FileInfo, FileControl = FakeDisk.new(), Watch = FakeWatch.new()

fn started() -> TreeEvents {
  io.make_folders("site/news")
  var events = TreeEvents.new("site")
  expect events.next(1s) == [events_lost]
  events
}

fn TreeEvents.drain(edit self) -> List<unix.Change> {
  var changes = List<unix.Change>()
  for _ in 0..5 { changes.append(@next(1s)) }
  changes
}

test "a rename is reported, and a hidden folder isn't" {
  var events = started()
  io.make_folders("site/.git/objects")
  io.rename("site/news", "site/archive")
  expect events.drain().map(change => change.name.utf8_lossy()).first_items(2).join(" ")
    == "news archive"
}

test "a hidden name is reported just while it has a page's file" {
  io.make_folders("site")
  io.save("site/a", "")
  var events = started()
  io.rename("site/a", "site/a.tmp")
  io.rename("site/a.tmp", "site/b")
  expect names_of(events.drain()) == "a a.tmp a.tmp b"

  io.rename("site/b", "site/a.tmp")
  io.remove("site/a.tmp")
  io.append_lines("site/a.tmp", "another story\n")
  io.rename("site/a.tmp", "site/c")
  expect names_of(events.drain()) == "b a.tmp c"
}

test "the watch moves to a folder that takes the site's place" {
  var events = started()
  io.rename("site", "previous")
  if each(true, false) { expect events.drain().has(events_lost) }
  io.make_folders("site")
  expect events.drain().has(events_lost)

  io.make_folders("previous/unwatched")
  io.make_folders("site/watched")
  expect events.drain().map(change => change.name.utf8_lossy()) == ["watched"]
}

test "renames inside a folder that has just been renamed are reported under its new name" {
  io.make_folders("site/news/2026")
  io.save("site/news/2026/a", "")
  var events = started()
  io.rename("site/news", "site/archive")
  io.rename("site/archive/2026/a", "site/archive/2026/b")
  renames = events.drain().filter(change => change.move_id != 0)
  expect renames.map(change => change.name.utf8_lossy()).join(" ")
    == "news archive archive/2026/a archive/2026/b"
}

test "a new folder is watched, even if the one above it is renamed before it's noticed" {
  var events = started()
  io.make_folders("site/news/2027")
  io.rename("site/news", "site/archive")
  _ = events.drain()
  io.make_folders("site/archive/2027/01")
  expect events.drain().map(change => change.name.utf8_lossy()) == ["archive/2027/01"]
}

test "a folder that leaves the site is no longer watched" {
  var events = started()
  io.rename("site/news", each("trash", "site/.trash"))
  _ = events.drain()
  expect Watch.remove.calls.size == 1
}

// The fake kernel hands over its whole queue at once, but a real one's read can end anywhere.
fn TreeEvents.split_next_read(edit self, at: Size) {
  session = @session else panic("the watch has started")
  :ok(queued) = Watch.read(session.kernel) else panic("there are changes")
  for part in [queued.first_items(at), queued[min(at, queued.size)..]] {
    if not part.is_empty() { Watch.read.answer_next(:ok(part)) }
  }
}

fn names_of(changes: [unix.Change]) -> Text {
  changes.map(change => change.name.utf8_lossy()).join(" ")
}

test "a renamed folder stays watched, wherever a read ends, and its files aren't new" {
  io.make_folders("site/news")
  io.save("site/news/a", "")
  var events = started()
  io.rename("site/news", "site/archive")
  io.rename("site/archive/a", "site/archive/b")
  events.split_next_read(each(1..5))
  changes = events.drain()
  expect names_of(changes.filter(change => change.move_id != 0))
    == "news archive archive/a archive/b"
  expect not changes.any(change => change.kind is :created) and Watch.remove never called
}

test "a folder that moves into a brand-new one stays watched" {
  var events = started()
  io.make_folders("site/2027")
  io.rename("site/news", "site/2027/news")
  events.split_next_read(each(1..4))
  _ = events.drain()
  io.make_folders("site/2027/news/01")
  expect names_of(events.drain()) == "2027/news/01"
}

test "backups and hidden folders aren't reported when their folder arrives, or afterward" {
  io.make_folders("outside/.git")
  for name in ["a", "a~"] { io.save("outside/{name}", "") }
  var events = started()
  io.rename("outside", "site/press")
  expect names_of(events.drain()) == "press press/a"
  io.make_folders("site/press/.git/objects")
  expect events.drain().is_empty()
}

test "a loss of events is passed on, and a folder that was made meanwhile is watched" {
  var events = started()
  io.make_folders("site/unseen")
  Watch.read.answer_next(each(:ok([events_lost]), :malformed))
  expect events.next(1s).has(events_lost)
  io.make_folders("site/unseen/01")
  expect names_of(events.drain()) == "unseen/01"
}

test "a new release that's unreadable at first is watched once it's readable" {
  var events = started()
  io.rename("site", "previous")
  io.make_folders("site")

  // The fake kernel watches a folder whatever its mode, but a real one doesn't.
  Watch.add.answer_next(:failed(:denied))
  _ = events.drain()
  io.make_folders("site/news")
  expect names_of(events.drain()) == "news"
}

type Upset = replaced | events_lost | removed_and_remade

test "the site's folder is watched in the end, however it came to be out of reach" {
  var events = started()
  :ok(top) = Watch.add.calls[0].result else panic("the site is watched")
  match each(Upset.all) {
    :replaced => {
      io.rename("site", "previous")
      io.make_folders("site/news")
    }
    :events_lost => Watch.read.answer_next(:ok([events_lost]))
    // A real disk often gives the new folder the same inode number, so it seems to be the same.
    :removed_and_remade => {
      session = events.session else panic("the watch has started")
      _ = Watch.remove(session.kernel, top)
      Watch.read.answer_next(:ok([unix.Change { id: top, kind: :watch_ended }]))
    }
  }

  reason: system.FsError = each(:denied, :missing, :not_folder)
  for _ in 0..each(1, 2) { Watch.add.answer_next(:failed(reason)) }
  expect events.drain().has(events_lost)
  io.make_folders("site/press")
  io.make_folders("site/news/2027")
  expect names_of(events.drain()) == "press news/2027"
}

test "a folder that was out of reach is watched once any folder above it is opened up" {
  var events = started()
  io.make_folders("site/news/2027")
  Watch.add.answer_next(:failed(:denied))
  _ = events.drain()
  file_details.chmod(each("site", "site/news", "site/news/2027"), 0o750)
  _ = events.drain()
  io.make_folders("site/news/2027/01")
  expect names_of(events.drain()) == "news/2027/01"
}
