// These tests drive the loop by hand, for failures that main.tests can't aim at one call.
import file_details
import io
import sim
import system { Disks, FakeDisk, FakeLog }
import tasks
import unix { FakeWatch }
import ./gzipped { gzipped }

with Fs, Disk, Disks, FileInfo, FileControl = FakeDisk.new(),
  Watch = FakeWatch.new(),
  Log = FakeLog.new()

fn Watcher.run_for(edit self, time: Duration) {
  until = Clock.monotonic() + time
  while Clock.monotonic() < until { @round() }
}

// Returns a watcher that has seen /a move to /b.
fn after_a_move() -> Watcher {
  // A real read that's in time to begin finds what's queued, however short its wait.
  sim.set_max_delay(0ms)
  for folder in ["site", "logs", "state"] { io.make_folders("./{folder}") }
  io.save("site/a", "story")
  options = Options { site: "site", settle: 1s, max_gap: 5s }
  var watcher = Watcher.new(options, Store.at("state"), Follower.new("logs", "access.log"))
  watcher.run_for(2s)
  io.rename("site/a", "site/b")
  watcher.run_for(2s)
  watcher
}

test "a look that keeps failing is tried again now and then, and doesn't lengthen a save" {
  var watcher = after_a_move()
  io.remove("site/b")
  watcher.run_for(2s)
  expect watcher.site.deleted.has("/a")

  io.save("site/b", "rewritten")
  for _ in 0..10 { FileInfo.id_of.answer_next(:failed(:other)) }
  watcher.run_for(9s)
  expect watcher.site.deleted.has("/a") and Log.lines.any(line => line.contains("can't look"))
  watcher.run_for(9s)
  expect watcher.site.moved.get("/a") == "/b"
}

test "a watcher that can't look at its last changes doesn't say that all was saved" {
  var watcher = after_a_move()
  io.rename("site/b", "site/c")
  watcher.take_events(tick)
  FileInfo.id_of.answer_next(:failed(:other))
  expect not watcher.finish()
  expect watcher.finish() and watcher.store.load_site()?.moved.get("/a") == "/c"
}

// What one read of the kernel's queue brings. On a busy machine, its time may run out beforehand.
type Noise = hidden | written | new_page | too_late
type Backlog = List<Noise> where it.size <= 20

test "a stop keeps a move that's in the kernel's queue, whatever is ahead of it" (
  backlog: Backlog,
) {
  var watcher = after_a_move()
  :ok(top) = Watch.add.calls[0].result else panic("the site is watched")
  for noise in backlog {
    name = if noise is :hidden { ".noise" } else { "noise" }
    kind: unix.ChangeKind = if noise is :written { :written } else { :created }
    change = unix.Change { id: top, kind, name: name.bytes }
    Watch.read.answer_next(if noise is :too_late { :canceled } else { :ok([change]) })
  }

  io.rename("site/b", "site/c")
  io.save("site/c", "rewritten")
  expect watcher.stop() and watcher.store.load_site()?.moved.get("/a") == "/c"
}

// Reports changes so often that the kernel's queue is never found empty.
fn keep_busy(time: Duration) {
  for turn in 0..time.micros() / 800 { Watch.after(800us * turn, :created, "site/ticker") }
}

test "a stop doesn't wait for a site that's never quiet" {
  var watcher = after_a_move()
  started = Clock.monotonic()
  keep_busy(8s)
  expect watcher.stop() and Clock.monotonic() - started < 7s
}

test "a stop that can't read the kernel's queue still saves what's on the disk" {
  var watcher = after_a_move()
  io.rename("site/b", "site/c")
  Watch.read.answer_next(:failed(:other))
  expect watcher.stop() and watcher.store.load_site()?.moved.get("/a") == "/c"
}

test "renames that are made during a look aren't applied to the pages that took their names" {
  var watcher = after_a_move()
  io.save("site/draft", "another story")
  watcher.run_for(2s)
  io.save("site/b", "rewritten")
  watcher.take_events(tick)

  io.rename("site/b", "site/c")
  io.rename("site/draft", "site/b")
  watcher.settle()
  io.save("site/b", "with its links mended")
  watcher.run_for(2s)
  expect watcher.site.moved.get("/draft") == "/b" and watcher.site.moved.get("/a") == "/c"
}

test "a save that begins during a look keeps its redirects, even if --gap is below --settle" {
  var watcher = after_a_move()
  watcher.options.settle = 10s
  io.save("site/b", "rewritten")
  watcher.run_for(9s)

  io.remove("site/b")
  watcher.settle()
  io.save("site/b", "rewritten again")
  watcher.run_for(11s)
  expect watcher.site.moved.get("/a") == "/b"
}

test "a new file that gets a page's inode within one tick of the disk's clock isn't that page" {
  var watcher = after_a_move()
  io.save("site/b", "story one")
  watcher.settle()
  first_inode = io.stat("site/b")?.inode
  io.save("site/b", "rewritten")
  io.save("site/other", "story two")
  expect io.stat("site/other")?.inode == first_inode
  watcher.run_for(2s)
  expect watcher.site.moved.get("/a") == "/b"
}

type Story = first | second | third
type Folder = news | archive
type Name = latest | older

data Place { folder: Folder, name: Name }

fn Place.path(self) -> Path { "site/{@folder.name}/{@name.name}" }
fn Place.address(self) -> Text { "/{@folder}/{@name}" }

type Edit = save(Story) | save_with_backup(Story) | move(Story) | swap(Story, Story) | swap_folders
type Pace = keep_editing | read_events | settle | settle_with_a_full_look
type Turns = List<(Edit, Pace)> where it.size <= 12

// Knows where each story is. There's just one place to spare, so each takes another's old name.
type Editors { places: Map<Story, Place> = Map() }

fn Editors.spare_place(self) -> Place {
  all = Folder.all.flat_map(folder => Name.all.map(name => Place { folder, name }))
  all.first_where(place => not @places.values().has(place)) else panic("one is spare")
}

fn Editors.act(edit self, step: Edit) {
  match step {
    :save(story) => io.save(@places[story].path(), story.name)
    :save_with_backup(story) => {
      io.rename(@places[story].path(), "site/page.bak")
      io.save(@places[story].path(), story.name)
    }
    :swap(one, other) => if one != other {
      io.rename(@places[one].path(), "site/page.tmp")
      io.rename(@places[other].path(), @places[one].path())
      io.rename("site/page.tmp", @places[other].path())
      (@places[one], @places[other]) = (@places[other], @places[one])
    }
    :move(story) => {
      place = @spare_place()
      io.rename(@places[story].path(), place.path())
      @places[story] = place
    }
    :swap_folders => {
      io.rename("site/news", "site/spare")
      io.rename("site/archive", "site/news")
      io.rename("site/spare", "site/archive")
      for _, edit place in @places {
        place.folder = if place.folder is :news { :archive } else { :news }
      }
    }
  }
}

test "readers get their own story, however far the events lag behind the edits" (turns: Turns) {
  var watcher = after_a_move(), editors = Editors {}
  for folder in ["home", "news", "archive"] { io.make_folders("site/{folder}") }
  for story in Story.all { io.save("site/home/{story.name}", story.name) }
  watcher.run_for(2s)
  for story in Story.all {
    editors.places[story] = editors.spare_place()
    io.rename("site/home/{story.name}", editors.places[story].path())
  }

  // From here on, every turn is within the gap.
  watcher.options.max_gap = 1m
  watcher.run_for(2s)
  for (step, pace) in turns {
    editors.act(step)
    match pace {
      :keep_editing => {}
      :read_events => watcher.take_events(1ms)
      :settle => watcher.settle()
      :settle_with_a_full_look => {
        watcher.journal.record(unix.Change { id: -1, kind: :events_lost })
        watcher.settle()
      }
    }
  }

  watcher.run_for(2s)
  for story, place in editors.places {
    expect watcher.site.moved.get("/home/{story}") == place.address()
  }
}

test "a file isn't identified as one that had its name earlier in the same read" {
  var watcher = after_a_move()
  io.save("site/c", "another story")
  watcher.run_for(2s)
  io.save("site/c", "rewritten")
  io.rename("site/c", "site/d")
  io.rename("site/b", "site/c")
  found = watcher.journal.found
  watcher.take_events(1ms)
  expect watcher.journal.found == found
}

test "a site that changes during every look is settled all the same" {
  var watcher = after_a_move()
  io.rename("site/b", "site/c")
  keep_busy(8s)
  watcher.run_for(7s)
  expect watcher.site.moved.get("/a") == "/c"
}

fn log_failures(addresses: [Text]) {
  lines = addresses.map(address => {
    "1.2.3.4 - - [01/Mar/2027:09:00:00 +0000] \"GET {address} HTTP/1.1\" 404 0\n"
  })

  io.append_lines("logs/access.log", lines.join(""))
}

const few_strays = strays.Limits { max_bytes: 12, max_count: 4, count_after_cut: 2 }

test "saved counts are cut at a start, once the site has been looked at" {
  var first = after_a_move()
  log_failures("/a /s /t /u /v /w /w /made-while-down /never-a-page-here".words().map(a => "{a}"))
  expect first.stop()

  io.save("site/made-while-down", "story")
  options = Options { ..first.options, stray_limits: few_strays }
  var second = Watcher.new(options, first.store, Follower.new("logs", "access.log"))
  second.run_for(3s)
  traffic = second.store.load_reading().traffic
  expect traffic.misses.keys().sorted() == ["/a", "/made-while-down", "/s", "/w"]
  expect traffic.forgotten_hits == 4
}

// How far the watcher has got with a page's arrival when the flood is read.
type Lag = queued | recorded | lost | settled

test "no flood changes the count of an address that has had a page, however lately" {
  var watcher = after_a_move()
  watcher.strays = Strays.new(few_strays)
  io.make_folders("site/section")
  io.save("site/section/index.html", "story")
  log_failures(["/zone"])
  watcher.run_for(2s)

  (is_folder_renamed, moves_on) = (each(true, false), each(true, false))
  lag = each(Lag.all)
  if is_folder_renamed {
    io.rename("site/section", "site/zone")
    if moves_on { io.rename("site/zone", "site/final") }
  } else {
    io.make_folders("site/zone")
    watcher.run_for(2s)
    io.append_lines("site/zone/index.html", "new story\n")
    if moves_on { io.rename("site/zone/index.html", "site/final.html") }
  }

  match lag {
    :queued => {}
    :recorded => watcher.take_events(1ms)
    :lost => {
      // Then nothing ever shows that a page passed through.
      if moves_on { return }
      watcher.events = TreeEvents.new("site")
      watcher.take_events(1ms)
    }
    :settled => watcher.run_for(2s)
  }

  log_failures(["/zone/", "/zone/index.html"])
  log_failures(List.filled_by(each(0, 20), number => "/made-up-{number}"))
  watcher.run_for(3s)
  for address in ["/zone", "/zone/", "/zone/index.html"] {
    expect watcher.reading.traffic.hits(address) == 1
    expect io.read_text("state/redirects.txt").contains("{address} /final") == moves_on
  }
}

test "the address of a file that came and went is a stray again once the site settles" {
  var watcher = after_a_move()
  watcher.strays = Strays.new(few_strays)
  io.save("site/only-for-a-moment", "")
  log_failures(["/only-for-a-moment"])
  watcher.run_for(500ms)
  expect watcher.reading.traffic.hits("/only-for-a-moment") == 1
  io.remove("site/only-for-a-moment")
  watcher.run_for(3s)
  traffic = watcher.store.load_reading().traffic
  expect traffic.misses.is_empty() and traffic.forgotten_hits == 1
}

// Runs the watcher while an editor's command waits for its answer.
fn Watcher.answer_to(edit self, order: orders.Order) -> Answer {
  tasks.all(() => @run_for(3s), () => inbox.submit("state", order)).1
}

test "an order waits for a change that's still in the kernel's queue" {
  var watcher = after_a_move()
  :ok(top) = Watch.add.calls[0].result else panic("the site is watched")
  (_, answer) = tasks.all(
    () => {
      _ = tasks.sleep(1s)
      watcher.run_for(3s)
    },
    () => {
      noise = unix.Change { id: top, kind: :created, name: ".noise".bytes }
      for _ in 0..3 { Watch.read.answer_next(:ok([noise])) }
      io.save("site/new", "story")
      inbox.submit("state", :dismiss(["/new"]))
    },
  )

  expect answer == :failed("/new has a page")
}

test "an undo that can't be saved forgets no hit, and one that can applies the limits" {
  var watcher = after_a_move()
  watcher.strays = Strays.new(few_strays)
  expect watcher.answer_to(:dismiss(["/zz"])) == :done("/zz dismissed\n")
  log_failures(["/zz", "/s", "/t", "/u", "/v"])
  watcher.run_for(2s)

  Fs.denied = ["state/site.bin"]
  expect watcher.answer_to(:undo(["/zz"])) is :failed(_)
  expect watcher.store.load_reading().traffic.hits("/zz") == 1
  Fs.denied = []
  expect watcher.answer_to(:undo(["/zz"])) == :done("")
  expect watcher.store.load_reading().traffic.misses.keys().sorted() == ["/s", "/t"]
}

test "a decision isn't confirmed while the table can't show it" {
  var watcher = after_a_move()
  Fs.denied = ["state/redirects.txt"]
  expect watcher.answer_to(:redirect("/x", "/a")) is :failed(_)
  Fs.denied = []
  watcher.run_for(2s)
  expect io.read_text("state/redirects.txt") == "/x /b\n"
}

test "an order isn't judged by a site that can't be looked at" {
  var watcher = after_a_move()
  io.save("site/new", "story")
  for _ in 0..2 { FileInfo.id_of.answer_next(:failed(:other)) }  // At its arrival, and at the look.
  expect watcher.answer_to(:dismiss(["/new"])) == :failed("the watcher can't look at the site")
}

type OldLog = plain | copied | half_written | empty | compressed | damaged | unreadable
type OldLogCount = Int where 0 <= it <= 200
type Pause = Int where 1 <= it <= 300

// Returns how many files have been opened so far, and how many entries of folders looked up.
fn disk_work() -> (Int, Int) {
  listed =
    Fs.list_with_stat.calls.sum(call => if call.result is :ok(entries) { entries.size } else { 0 })
  (Disk.open.calls.size, listed + Fs.stat_path.calls.size)
}

// Logs a successful request before each of a hundred reads, and returns the work that those took.
fn Watcher.work_while_serving(edit self, pause: Duration) -> (Int, Int) {
  before = disk_work()
  for _ in 0..100 {
    io.append_lines("logs/access.log", "1.2.3.4 - - [now] \"GET /b HTTP/1.1\" 200 0\n")
    _ = tasks.sleep(pause)
    @read_log()
  }

  after = disk_work()
  (after.0 - before.0, after.1 - before.1)
}

test "old logs add little work, however many there are and however busy the log is" (
  kind: OldLog,
  count: OldLogCount,
  pause_ms: Pause,
) {
  var watcher = after_a_move()
  is_named_gz = kind is :compressed | :damaged or (kind is :unreadable and each(true, false))
  (usual_opens, usual_lookups) = watcher.work_while_serving(1ms * pause_ms)
  for number in 0..count {
    path: Path = "logs/access.log.{number}{if is_named_gz { ".gz" } else { "" }}"
    text = match kind {
      :plain | :compressed | :damaged | :unreadable => "line {number}\n"
      :copied => "the same line\n"
      :half_written => "line {number}\nhalf a"
      :empty => ""
    }

    io.save(path, if kind is :compressed { gzipped(text) } else { copy text.bytes }, durable: false)
    if kind is :unreadable { file_details.chmod(path, 0) }
  }

  watcher.run_for(1s)
  (opens, lookups) = watcher.work_while_serving(1ms * pause_ms)

  // Each second may have 10,000 more lookups, and 1,000 tries at logs that couldn't be read.
  time_ms = 100 * pause_ms
  expect lookups - usual_lookups <= count + 10 * time_ms
  expect opens - usual_opens <= if kind is :unreadable { count + time_ms } else { 0 }
}

test "a log that keeps growing is read again soon, and a long one at once" {
  var watcher = after_a_move()
  for (lines, rest) in [(0, 250ms), (1, 10ms), (2000, 0s)] {
    log_failures(List.filled(lines, "/x"))
    watcher.read_log()
    expect watcher.next_read - Clock.monotonic() == rest
  }
}

test "a stop counts a line in a rotated log, though those were only just listed" {
  var watcher = after_a_move()
  watcher.read_log()
  log_failures(["/x"])
  io.rename("logs/access.log", "logs/access.log.7")
  expect watcher.finish() and watcher.store.load_reading().traffic.hits("/x") == 1
}

test "a start doesn't unpack a log that has been read to its end, unless that has changed" {
  var first = after_a_move()
  served = "1.2.3.4 - - [now] \"GET /b HTTP/1.1\" 200 0\n"
  io.save("logs/access.log.2.gz", gzipped(served.repeat(50_000)))
  first.run_for(3s)

  has_changed = each(true, false)
  if has_changed {
    io.open_to_write("logs/access.log.2.gz").add(gzipped(served))
  }

  var second = Watcher.new(first.options, first.store, Follower.new("logs", "access.log"))
  for _ in 0..2 { second.read_log() }
  expect second.next_read - Clock.monotonic() == if has_changed { 0s } else { tick }
}
