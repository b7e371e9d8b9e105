import unix

// Plays editors at work on a flat site, and the kernel that reports what they do.
type Desk {
  site: Site = Site.empty(),
  disk: Tree = Tree {},
  events: Journal = Journal.new(),
  now: Moment = Moment.epoch(),
  serial: Int = 0,
}

fn desk_with(names: [Str]) -> Desk {
  var desk = Desk {}
  for name in names { desk.create(name) }
  desk.settle()
  desk
}

fn Desk.report(edit self, kind: unix.ChangeKind, name: Str) {
  @events.record(unix.Change { id: 1, kind, move_id: @serial, name: name.bytes })
}

// Every file gets the same inode number, which is the worst that a disk can do.
fn Desk.create(edit self, name: Str) {
  @serial += 1
  @disk.pages["/{name}"] = FileId { inode: 7, stamp: :created(@serial) }
  @report(:created, name)
}

fn Desk.remove(edit self, name: Str) -> FileId {
  @report(:removed, name)
  @disk.pages.swap_remove("/{name}") else panic("the test removes a page that exists")
}

fn Desk.rename(edit self, source: Str, target: Str) {
  @serial += 1
  file = @disk.pages.swap_remove("/{source}") else panic("the test moves a page that exists")
  @disk.pages["/{target}"] = file
  @report(:moved_away, source)
  @report(:moved_here, target)
}

type SaveStyle = rename_over | remove_first | rename_aside

fn Desk.save(edit self, name: Str, style: SaveStyle) {
  match style {
    :rename_over => {
      @create("temporary")
      @rename("temporary", name)
    }
    :remove_first => {
      _ = @remove(name)
      @create(name)
    }
    :rename_aside => {
      @rename(name, "aside")
      @create(name)
      _ = @remove("aside")
    }
  }
}

fn Desk.lose_events(edit self) { @events = Journal.new() }

fn Desk.settle(edit self) {
  @site = @site.settled(@disk, @events, @now, 1m)
  @events = Journal.new()
}

fn Desk.moves(self) -> Text {
  @site.moved.map((from, to) => "{from}>{to}").sorted().join(" ")
}

test "a page that moves twice is reached directly from both old addresses" {
  var desk = desk_with(["a"])
  desk.rename("a", "b")
  if each(true, false) { desk.settle() }
  desk.rename("b", "c")
  desk.settle()
  expect desk.moves() == "/a>/c /b>/c"
}

test "a page that moves back leaves no loop" {
  var desk = desk_with(["a"])
  desk.rename("a", "b")
  if each(true, false) { desk.settle() }
  desk.rename("b", "a")
  desk.settle()
  expect desk.moves() == "/b>/a"
}

test "a new page at an old address cancels the move for good" {
  var desk = desk_with(["a"])
  desk.rename("a", "b")
  if each(true, false) { desk.settle() }
  desk.create("a")
  desk.settle()
  expect desk.moves() == ""
  _ = desk.remove("a")
  desk.settle()
  expect desk.moves() == "" and desk.site.deleted.has("/a")
}

test "an old address follows its page, and not the page that takes its place" {
  var desk = desk_with(["old", "other"])
  desk.rename("old", "latest")
  desk.settle()
  desk.rename("latest", "archived")
  desk.rename("other", "latest")
  if each(true, false) { desk.lose_events() }
  desk.settle()
  expect desk.moves() == "/old>/archived /other>/latest"
}

test "a page is followed when it's saved just before or after it moves" {
  var desk = desk_with(["a"])
  desk.save("a", each(SaveStyle.all))
  desk.rename("a", "b")
  desk.save("b", each(SaveStyle.all))
  desk.settle()
  expect desk.site.moved["/a"] == "/b"
}

test "saving a page keeps the moves that lead to it, and adds none" {
  var desk = desk_with(["a"])
  desk.rename("a", "b")
  desk.settle()
  desk.save("b", each(SaveStyle.all))
  desk.settle()
  expect desk.moves() == "/a>/b" and desk.site.deleted.is_empty()
}

test "a page that's moved as soon as it's created is followed" {
  var desk = desk_with([])
  desk.create("a")
  desk.rename("a", "b")
  desk.settle()
  expect desk.moves() == "/a>/b"
}

test "removing one page and creating another isn't a move, even with the same inode number" {
  var desk = desk_with(["a"])
  _ = desk.remove("a")
  desk.create("b")
  desk.settle()
  expect desk.moves() == "" and desk.site.deleted.keys() == ["/a"]
}

test "a new file in a deleted page's place continues it only after a brief gap" {
  var desk = desk_with(["a"])
  desk.rename("a", "b")
  desk.settle()
  _ = desk.remove("b")
  desk.settle()
  expect desk.moves() == "" and desk.site.deleted["/a"].address == "/b"

  (gap, expected) = each((60s, "/a>/b"), (61s, ""))
  desk.now += gap
  desk.create("b")
  desk.settle()
  expect desk.moves() == expected
}

test "a file that's brought back from the trash gets its old addresses back" {
  var desk = desk_with(["a"])
  file = desk.remove("a")
  desk.settle()
  desk.now += 1000h
  desk.disk.pages["/b"] = file
  desk.settle()
  expect desk.moves() == "/a>/b" and desk.site.deleted.is_empty()
}

test "a hard link that was there all along isn't where a page went" {
  var desk = desk_with(["a"])
  desk.rename("a", "b")
  desk.disk.pages["/twin"] = desk.disk.pages["/b"]
  desk.settle()
  expect desk.moves() == "/a>/b"
  desk.save("b", :rename_over)
  desk.settle()
  expect desk.moves() == "/a>/b"
}
