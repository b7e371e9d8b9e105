import codec
import unix

// Plays editors at work on a flat site, and the kernel that reports what they do.
type Desk {
  site: Site = Site.empty(),
  disk: Tree = Tree {},
  events: Journal = Journal.new(),
  now: Moment = Moment.epoch(),
  serial: Int = 0,
  outside: FileId? = none,
}

fn desk_with(names: [Str]) -> Desk {
  var desk = Desk {}
  for name in names { desk.create(name) }
  desk.settle()
  desk
}

fn Desk.report(edit self, kind: unix.ChangeKind, name: Str) {
  @events.record(unix.Change { id: 1, kind, move_id: @serial, name: name.bytes })
}

// Every file gets the same inode number, which is the worst that a disk can do.
fn Desk.create(edit self, name: Str) {
  @serial += 1
  @disk.pages["/{name}"] = FileId { inode: 7, stamp: :created(@serial) }
  @report(:created, name)
}

fn Desk.remove(edit self, name: Str) -> FileId {
  @report(:removed, name)
  @disk.pages.swap_remove("/{name}") else panic("the test removes a page that exists")
}

fn Desk.rename(edit self, source: Str, target: Str) {
  @serial += 1
  file = @disk.pages.swap_remove("/{source}") else panic("the test moves a page that exists")
  @disk.pages["/{target}"] = file
  @report(:moved_away, source)
  @report(:moved_here, target)
}

type SaveStyle = rename_over | remove_first | rename_aside

fn Desk.save(edit self, name: Str, style: SaveStyle) {
  match style {
    :rename_over => {
      @create("temporary")
      @rename("temporary", name)
    }
    :remove_first => {
      _ = @remove(name)
      @create(name)
    }
    :rename_aside => {
      @rename(name, "aside")
      @create(name)
      _ = @remove("aside")
    }
  }
}

fn Desk.lose_events(edit self) { @events = Journal.new() }

fn Desk.settle(edit self) {
  @events.close_round(@site.tree, @disk, @now, 1m)
  @site = @site.settled(@disk, @events, @now, 1m)
  @events.end_round(@now, 1m)
  @now += 1s
}

fn Desk.moves(self) -> Text {
  @site.moved.map((from, to) => "{from}>{to}").sorted().join(" ")
}

test "a page that moves twice is reached directly from both old addresses" {
  var desk = desk_with(["a"])
  desk.rename("a", "b")
  if each(true, false) { desk.settle() }
  desk.rename("b", "c")
  desk.settle()
  expect desk.moves() == "/a>/c /b>/c"
}

test "a page that moves back leaves no loop" {
  var desk = desk_with(["a"])
  desk.rename("a", "b")
  if each(true, false) { desk.settle() }
  desk.rename("b", "a")
  desk.settle()
  expect desk.moves() == "/b>/a"
}

test "a new page at an old address cancels the move for good" {
  var desk = desk_with(["a"])
  desk.rename("a", "b")
  if each(true, false) { desk.settle() }
  desk.create("a")
  desk.settle()
  expect desk.moves() == ""
  _ = desk.remove("a")
  desk.settle()
  expect desk.moves() == "" and desk.site.deleted.has("/a")
}

test "an old address follows its page, and not the page that takes its place" {
  var desk = desk_with(["old", "other"])
  desk.rename("old", "latest")
  desk.settle()
  desk.rename("latest", "archived")
  desk.rename("other", "latest")
  if each(true, false) { desk.lose_events() }
  desk.settle()
  expect desk.moves() == "/old>/archived /other>/latest"
}

test "a page is followed when it's saved just before or after it moves" {
  var desk = desk_with(["a"])
  desk.save("a", each(SaveStyle.all))
  desk.rename("a", "b")
  desk.save("b", each(SaveStyle.all))
  desk.settle()
  expect desk.site.moved["/a"] == "/b"
}

test "saving a page keeps the moves that lead to it, and adds none" {
  var desk = desk_with(["a"])
  desk.rename("a", "b")
  desk.settle()
  desk.save("b", each(SaveStyle.all))
  desk.settle()
  expect desk.moves() == "/a>/b" and desk.site.deleted.is_empty()
}

test "a page that moves and is then saved is followed, wherever the site settles on the way" {
  var desk = desk_with(["old"])
  desk.rename("old", "a")
  desk.settle()
  is_renamed_aside = each(true, false)
  for step in 0..5 {
    match step {
      0 => desk.rename("a", "b")
      1 => if is_renamed_aside { desk.rename("b", "aside") } else { _ = desk.remove("b") }
      2 => desk.create("b")
      3 => if is_renamed_aside { _ = desk.remove("aside") }
      else => desk.rename("b", "c")
    }

    if each(true, false) { desk.settle() }
  }

  desk.settle()
  expect desk.site.moved["/old"] == "/c" and desk.site.moved["/a"] == "/c"
}

test "a slow save doesn't hand a page's readers to the page that took its old address" {
  var desk = desk_with(["old"])
  desk.rename("old", "latest")
  desk.settle()
  desk.rename("latest", "archived")
  desk.create("latest")
  if each(true, false) { desk.settle() }
  _ = desk.remove("archived")
  desk.settle()
  desk.create("archived")
  desk.settle()
  expect desk.moves() == "/old>/archived"
}

test "a page that was saved by renaming it aside keeps its readers from a much later file there" {
  var desk = desk_with(["old"])
  desk.rename("old", "a")
  desk.save("a", :rename_aside)
  desk.settle()
  if each(true, false) { desk.settle() }
  desk.now += 1m
  desk.create("aside")
  desk.settle()
  expect desk.moves() == "/old>/a" and desk.site.pasts.all((_, past) => past.vacancies.is_empty())
}

test "a page that's deleted long after it was replaced doesn't hand its readers over" {
  var desk = desk_with(["old"])
  desk.rename("old", "latest")
  desk.settle()
  desk.rename("latest", "archived")
  desk.create("latest")
  desk.settle()
  desk.now += 1m
  _ = desk.remove("archived")
  desk.settle()
  expect desk.moves() == ""
}

test "a page that's moved as soon as it's created is followed" {
  var desk = desk_with([])
  desk.create("a")
  desk.rename("a", "b")
  desk.settle()
  expect desk.moves() == "/a>/b"
}

test "a new page that takes a moved page's place isn't mistaken for a save" {
  var desk = desk_with(["c"])
  desk.rename("c", "d")
  desk.create("a")
  desk.rename("a", "c")
  desk.settle()
  expect desk.moves() == "/a>/c"
}

test "removing one page and creating another isn't a move, even with the same inode number" {
  var desk = desk_with(["a"])
  _ = desk.remove("a")
  desk.create("b")
  desk.settle()
  expect desk.moves() == "" and desk.site.deleted.keys() == ["/a"]
}

test "a new file in a deleted page's place continues it only after a brief gap" {
  var desk = desk_with(["a"])
  desk.rename("a", "b")
  desk.settle()
  _ = desk.remove("b")
  desk.settle()
  expect desk.moves() == "" and desk.site.deleted["/a"].address == "/b"

  // The clock may have been set back since, by a little or because it was far in the future.
  (gap, expected) = each((60s, "/a>/b"), (61s, ""), (-1s, "/a>/b"), (-1000h, ""))
  desk.now = desk.site.deleted["/a"].at + gap
  desk.create("b")
  desk.settle()
  expect desk.moves() == expected
}

test "when a file was made counts only if its coming wasn't seen" {
  var desk = desk_with(["a"])
  desk.rename("a", "b")
  desk.settle()
  _ = desk.remove("b")
  desk.report(:events_lost, "")
  desk.settle()

  (delay, is_seen) = (each(60s, 61s), each(true, false))
  made = desk.site.deleted["/a"].at + delay
  stamp = each(Stamp.created(made.micros() * 1000), Stamp.modified(made.seconds(), 0, 0))
  desk.disk.pages["/b"] = FileId { inode: 8, stamp }
  desk.report(if is_seen { :moved_here } else { :events_lost }, "b")
  desk.now += 1h
  desk.settle()
  expect desk.moves() == if delay == 60s and not is_seen { "/a>/b" } else { "" }
}

test "a file that's brought back from the trash gets its old addresses back" {
  var desk = desk_with(["a"])
  file = desk.remove("a")
  desk.settle()
  desk.now += 1000h
  desk.disk.pages["/b"] = file
  desk.settle()
  expect desk.moves() == "/a>/b" and desk.site.deleted.is_empty()
}

test "a hard link that was there all along isn't where a page went" {
  var desk = desk_with(["a"])
  desk.rename("a", "b")
  desk.disk.pages["/twin"] = desk.disk.pages["/b"]
  desk.settle()
  expect desk.moves() == "/a>/b"
  desk.save("b", :rename_over)
  desk.settle()
  expect desk.moves() == "/a>/b"
}

test "without events, a file's new address goes to the link that has left its own" {
  var desk = desk_with(["a"])
  desk.rename("a", "b")
  desk.disk.pages["/twin"] = desk.disk.pages["/b"]
  desk.settle()
  desk.save("b", :rename_over)
  desk.rename("twin", "c")
  desk.lose_events()
  desk.settle()
  expect desk.moves() == "/a>/b /twin>/c"
}

test "two links may move at once, though only one's rename is reported" {
  var desk = desk_with(["a"])
  desk.disk.pages["/twin"] = desk.disk.pages["/a"]
  desk.settle()
  desk.act(:take_out("a"))
  if each(true, false) { desk.rename("twin", "c") }
  desk.act(:bring_back("b"))
  if desk.disk.pages.has("/twin") { desk.rename("twin", "c") }
  desk.settle()
  expect desk.moves() == "/a>/b /twin>/c"
}

test "of the addresses that a lost page had, the latest is the one that a save continues" {
  var desk = desk_with(["old"])
  for (source, target) in [("old", "a"), ("a", "b"), ("b", "aside")] {
    desk.rename(source, target)
    if source != "old" { desk.create(source) }
    desk.settle()
  }

  _ = desk.remove("aside")
  desk.settle()
  expect desk.site.moved["/old"] == "/b"
}

// The kernel reports only the first half of such a move.
fn Desk.move_into_new_folder(edit self, source: Str, target: Str) {
  file = @remove(source)
  @disk.pages["/{target}"] = file
  @events.record_find("/{target}", file)
}

test "a page that's found in a new folder is followed there, and not to its successor" {
  var desk = desk_with(["old"])
  desk.rename("old", "a")
  desk.settle()
  desk.move_into_new_folder("a", "new/a")
  desk.save("new/a", each(SaveStyle.all))
  desk.create("a")
  desk.settle()
  expect desk.site.moved["/old"] == "/new/a" and not desk.site.moved.has("/a")
}

test "a page that was found in a new folder and deleted doesn't hand its readers over later" {
  var desk = desk_with(["a"])
  desk.move_into_new_folder("a", "new/a")
  _ = desk.remove("new/a")
  desk.settle()
  desk.now += 1h
  desk.create("new/a")
  desk.settle()
  expect desk.moves() == ""
}

test "an address that a page passed through doesn't lead to the page that took its place" {
  var desk = desk_with(["a"])
  desk.rename("a", "b")
  desk.rename("b", "c")
  desk.move_into_new_folder("c", "new/c")
  desk.create("c")
  desk.settle()
  expect desk.site.moved["/a"] == "/new/c" and desk.site.moved.get("/b") != "/c"
}

type Name = a | b | c | d
type Step = create(Name) | rename(Name, Name) | save(Name, SaveStyle) | delete(Name) | settle

// The model knows which article is which, where the watcher has to work that out.
type Model {
  articles: Map<Name, Int> = Map(),
  settled: Map<Name, Int> = Map(),
  passed_through: List<(Name, Int)> = [],
  // The articles that a link to an address may mean. Only a tie between passers-by leaves several.
  meant: Map<Name, List<Int>> = Map(),
}

fn Model.settle(edit self) {
  for name in Name.all {
    passers = @passed_through.filter(stop => stop.0 == name).map(stop => stop.1)
    if not passers.is_empty() { @meant[name] = passers }
    if (@articles.get(name) else @settled.get(name)) is some(article) { @meant[name] = [article] }
  }

  @settled = @articles
  @passed_through.clear()
}

fn settle_and_compare(edit desk: Desk, edit model: Model) {
  desk.settle()
  desk.now += 1h
  model.settle()
  for name in Name.all {
    meant = model.meant.get(name) else []
    homes = model.articles.filter_map((home, article) => {
      if meant.has(article) { some("/{home}") } else { none }
    })

    target = desk.site.moved.get("/{name}")
    if model.articles.has(name) or homes.is_empty() { expect target is none }
    if target is some(address) { expect homes.has(address) }
    if not model.articles.has(name) and meant.size == 1 { expect target == homes.first() }
  }
}

test "each old address leads to the article that it had, whatever editors do" (steps: List<Step>) {
  var desk = desk_with(["a", "b"])
  var model = Model { articles: Map.of_pairs([(Name.a, -1), (Name.b, -2)]) }
  model.settle()
  for number, step in steps {
    match step {
      :create(name) => if not model.articles.has(name) {
        desk.create(name.name)
        model.articles[name] = number
      }
      :rename(source, target) => if not model.articles.has(target) {
        article = model.articles.swap_remove(source) else continue
        desk.rename(source.name, target.name)
        model.articles[target] = article
        model.passed_through.push((source, article))
      }
      :save(name, style) => if model.articles.has(name) { desk.save(name.name, style) }
      // A deletion stands alone, since one that's followed at once by a new file is a save.
      :delete(name) => if model.articles.has(name) {
        settle_and_compare(edit desk, edit model)
        _ = desk.remove(name.name)
        _ = model.articles.swap_remove(name)
        settle_and_compare(edit desk, edit model)
      }
      :settle => settle_and_compare(edit desk, edit model)
    }
  }

  settle_and_compare(edit desk, edit model)
}

type Story = first | second | third
type Edit = move | save(SaveStyle)

// Each edit has up to three steps, and the site may settle after any of them.
data Turn { story: Story, change: Edit, settles_after: [Bool; 3] }
type Turns = List<Turn> where it.size <= 15

fn Desk.save_step(edit self, name: Str, style: SaveStyle, step: Int) {
  match (style, step) {
    (:rename_over, 0) => @create("temporary")
    (:rename_over, 1) => @rename("temporary", name)
    (:remove_first, 0) => _ = @remove(name)
    (:rename_aside, 0) => @rename(name, "aside")
    (:remove_first | :rename_aside, 1) => @create(name)
    (:rename_aside, 2) => _ = @remove("aside")
    else => {}
  }
}

test "readers get their own story, wherever the site settles among moves and saves" (turns: Turns) {
  var desk = desk_with(Story.all.map(story => story.name)), homes = Map<Story, Name>()
  for at, story in Story.all {
    desk.rename(story.name, Name.all[at].name)
    homes[story] = Name.all[at]
  }

  // There's just one name to spare, so each move takes a name that another story has left.
  var spare = Name.d
  for Turn { story, change, settles_after } in turns {
    for step, does_settle in settles_after {
      match change {
        :save(style) => desk.save_step(homes[story].name, style, step)
        :move => if step == 0 {
          desk.rename(homes[story].name, spare.name)
          swap(edit homes[story], edit spare)
        }
      }

      if does_settle { desk.settle() }
    }
  }

  desk.settle()
  for story, home in homes { expect desk.site.moved.get("/{story}") == "/{home}" }
}

// What a script does to one story. Those that need a working name all use the same one.
type Script =
  | move
  | move_through
  | write_and_rename_over
  | remove_and_write
  | set_aside
  | set_aside_and_leave
  | edit_aside
  | swap_through
  | swap_out_of_sight
  | exchange
  | write_and_exchange

type Act =
  | create(Text)
  | rename(Text, Text)
  | remove(Text)
  | take_out(Text)
  | bring_back(Text)
  | exchange(Text, Text)

// `other` is the next story's name.
fn Script.acts(self, home: Str, spare: Str, other: Str) -> List<Act> {
  match self {
    :move => [:rename(home, spare)]
    :move_through => [:rename(home, "work"), :rename("work", spare)]
    :write_and_rename_over => [:remove("work"), :create("work"), :rename("work", home)]
    :remove_and_write => [:remove(home), :create(home)]
    :set_aside => [:rename(home, "work"), :create(home), :remove("work")]
    :set_aside_and_leave => [:rename(home, "work"), :create(home)]
    :edit_aside => [
      :rename(home, "work"),
      :create("new"),
      :rename("new", "work"),
      :rename("work", home),
    ]
    :swap_through => [:rename(home, "work"), :rename(other, home), :rename("work", other)]
    :swap_out_of_sight => [:take_out(home), :rename(other, home), :bring_back(other)]
    // With its original still there, a replacement could be a temporary file that's renamed over.
    :exchange => [:remove("work"), :exchange(home, other)]
    :write_and_exchange => [
      :remove("work"),
      :create("work"),
      :exchange("work", home),
      :remove("work"),
    ]
  }
}

fn Desk.act(edit self, act: Act) {
  match act {
    :create(name) => @create(name)
    :rename(source, target) => @rename(source, target)
    :remove(name) => if @disk.pages.has("/{name}") { _ = @remove(name) }
    :take_out(name) => {
      // Out of sight, a page is only known by the file that its readers had at the last settling.
      @act(:remove("work"))
      @settle()
      @serial += 1
      @outside = @disk.pages.swap_remove("/{name}")
      @report(:moved_away, name)
    }
    :bring_back(name) => {
      @serial += 1
      @disk.pages["/{name}"] = @outside else panic("the test took a page out")
      @report(:moved_here, name)
      @events.record_find("/{name}", @disk.pages["/{name}"])
    }
    // The kernel reports this as a rename there and one back.
    :exchange(one, other) => {
      file = @disk.pages["/{other}"]
      @rename(one, other)
      moved = replace(edit @disk.pages["/{other}"], file)
      @rename(other, one)
      @disk.pages["/{other}"] = moved
    }
  }
}

data Job { story: Story, script: Script, settles_after: [Bool; 4], is_last_for_a_while: Bool }
type Jobs = List<Job> where it.size <= 12

test "whenever the scripts have cleaned up, each story has its own readers" (jobs: Jobs) {
  var desk = desk_with(Story.all.map(story => story.name)), homes = Map<Story, Name>()
  for at, story in Story.all {
    desk.rename(story.name, Name.all[at].name)
    homes[story] = Name.all[at]
  }

  var spare = Name.d
  for number, job in jobs {
    other = Story.all[(Int(job.story) + 1) % 3]
    acts = job.script.acts(homes[job.story].name, spare.name, homes[other].name)
    if job.script is :swap_through | :swap_out_of_sight | :exchange {
      (homes[job.story], homes[other]) = (homes[other], homes[job.story])
    }

    if job.script is :move | :move_through { swap(edit homes[job.story], edit spare) }
    is_last = job.is_last_for_a_while or number == jobs.size - 1
    for step, act in acts {
      desk.act(act)
      if job.settles_after[step] { desk.settle() }
    }

    if is_last {
      desk.act(:remove("work"))
      desk.settle()
      for story, home in homes { expect desk.site.moved.get("/{story}") == "/{home}" }
      desk.now += 40s
    }
  }
}

type LinkEdit = save(SaveStyle) | move | move_unwatched | move_out_and_back | link | delete
type LinkEdits = List<(Story, LinkEdit, Bool)> where it.size <= 8

test "pages that are hard links to one file each keep their own readers" (edits: LinkEdits) {
  var desk = desk_with([]), homes = Map<Story, Text>()
  desk.create("file")
  file = desk.remove("file")
  for story in Story.all { desk.disk.pages["/{story}"] = file }
  desk.settle()
  for story in Story.all {
    homes[story] = "{story}-home"
    desk.rename(story.name, homes[story])
  }

  desk.settle()
  for number, (story, change, does_settle) in edits {
    (home, next) = (copy (homes.get(story) else continue), "place{number}")
    match change {
      :save(style) => desk.save(home, style)
      :move => desk.rename(home, next)
      :move_unwatched => {
        desk.act(:take_out(home))
        desk.act(:bring_back(next))
        desk.settle()
      }
      :move_out_and_back => {
        desk.act(:take_out(home))
        desk.settle()
        desk.act(:bring_back(next))
        desk.settle()
      }
      // A new link is a page of its own, unless another is saved or removed before the site
      // settles.
      :link => {
        desk.settle()
        desk.disk.pages["/{next}"] = desk.disk.pages["/{home}"]
        desk.report(:created, next)
        desk.settle()
      }
      :delete => {
        _ = desk.remove(home)
        _ = homes.swap_remove(story)
      }
    }

    if change is :move | :move_unwatched | :move_out_and_back { homes[story] = next }
    if does_settle { desk.settle() }
  }

  desk.settle()
  for story in Story.all {
    expect desk.site.moved.get("/{story}") == homes.get(story).map(home => "/{home}")
  }
}

// How a script gets each of many pages to its new address.
type Route =
  | written
  | written_in_two_steps
  | written_and_removed
  | moved
  | moved_and_removed
  | saved

type Ending = all_kept | all_removed | last_kept

// Work that grew with the square of the number of pages would take this test far over its limit.
test "many pages can go through one name, by any route and whatever becomes of them" {
  (route, ending, settles_first) = (each(Route.all), each(Ending.all), each(true, false))
  pages = List.filled_by(3000, number => "{number}")
  var desk = desk_with(["work"])
  for page in pages { desk.create("old{page}") }
  desk.settle()
  desk.rename("work", "first")
  for page in pages {
    match route {
      :written | :written_and_removed => desk.create("work")
      :written_in_two_steps => {
        desk.create("draft{page}")
        desk.rename("draft{page}", "work")
      }
      :moved | :moved_and_removed | :saved => desk.rename("old{page}", "work")
    }

    if route is :saved {
      desk.create("old{page}")
      desk.rename("old{page}", page)
      _ = desk.remove("work")
    } else {
      desk.rename("work", page)
    }

    if route is :written_and_removed | :moved_and_removed and page != pages.last() {
      _ = desk.remove(page)
    }
  }

  desk.events.record(unix.Change { id: 1, kind: :moved_away, is_folder: true, name: "x".bytes })
  desk.events.record(unix.Change { id: 1, kind: :moved_here, is_folder: true, name: "y".bytes })
  expect desk.events.places_reached(desk.site.tree).has_all(Set.of(pages.map(page => "/{page}")))
  if settles_first { desk.settle() }
  for page in ["first"] + pages {
    is_kept = ending is :all_kept or (ending is :last_kept and page == pages.last())
    if not is_kept { desk.act(:remove(page)) }
  }

  for _ in 0..2 { desk.settle() }
  for page in pages {
    if route is :moved | :saved {
      expect desk.site.moved.get("/old{page}")
        == if desk.disk.pages.has("/{page}") { some("/{page}") } else { none }
    }
  }
}

fn Desk.decisions(self) -> Text {
  @site.decisions
    .map((address, decision) => match decision.outcome {
      :dismissed => "{address} dismissed"
      :sent(page) => "{address}>{page}"
      :gone(last) => "{address} lost {last.address}"
    })
    .sorted()
    .join(" ")
}

test "an editor's redirect and the proven move beneath it each follow their own page" {
  var desk = desk_with(["old", "b"])
  desk.rename("old", "a")
  desk.settle()
  desk.site.send("/old", "/b", "/b")
  desk.rename("a", "c")
  desk.rename("b", "d")
  desk.save("d", each(SaveStyle.all))
  desk.settle()
  expect desk.decisions() == "/old>/d" and desk.site.moved["/old"] == "/c"
}

test "a new page cancels a decision for good, but a file that comes and goes doesn't" {
  var desk = desk_with(["a"])
  if each(true, false) { desk.site.send("/x", "/a", "/a") } else { desk.site.dismiss("/x") }
  name = each("x", "x/index.html")
  desk.create(name)
  _ = desk.remove(name)
  desk.settle()
  expect desk.site.decisions.has("/x")

  match each(0..3) {
    0 => desk.create(name)
    1 => desk.rename("a", name)
    else => {
      desk.create(name)
      desk.settle()
    }
  }

  desk.rename(name, "onward")
  desk.settle()
  expect desk.decisions() == ""
}

test "a redirect to an old address survives a save that had set the page aside" {
  var desk = desk_with(["a"])
  desk.rename("a", "aside")
  desk.settle()
  desk.site.send("/x", "/aside", "/a")
  desk.site.send("/y", "/aside", "/x")
  desk.create("a")
  _ = desk.remove("aside")
  desk.settle()
  expect desk.decisions() == "/x>/a /y>/a"
}

test "a decision on an index page covers its folder, until that name has a file of its own" {
  var desk = desk_with(["news"])
  desk.rename("news", "a")
  is_file_first = each(true, false)
  desk.settle()
  desk.site.dismiss("/news/index.html")
  if not is_file_first {
    desk.create("news")
    if each(true, false) { desk.settle() }
    desk.rename("news", "b")
    desk.settle()
  }

  expect desk.site.decision_for("/news/") is not none
  expect (desk.site.decision_for("/news") is not none) == is_file_first
}

type Upset = create(Name) | rename(Name, Name) | remove(Name) | lose_events | settle | wait

test "an editor's redirect goes wherever a proven move does" (upsets: List<Upset>) {
  var desk = desk_with(["old", "b"])
  desk.rename("old", "a")
  desk.settle()
  desk.site.send("/promo", "/a", "/old")
  for upset in upsets + [:settle] {
    match upset {
      :create(name) => desk.create(name.name)
      :rename(source, target) => if desk.disk.pages.has("/{source}") and source != target {
        desk.rename(source.name, target.name)
      }
      :remove(name) => if desk.disk.pages.has("/{name}") { _ = desk.remove(name.name) }
      :lose_events => desk.lose_events()
      :settle => desk.settle()
      :wait => desk.now += 40s
    }

    match desk.site.decisions["/promo"].outcome {
      :sent(page) => expect desk.site.moved.get("/old") == page
      :gone(last) => expect desk.site.deleted.get("/old") == last
      :dismissed => expect false
    }
  }
}

test "a site that was saved with a map for each kind of past still loads, with all of them" {
  saved = codec.from_hex(
    "87411e5e59887cc290bbd02ee7bdfe68422f78422f61422f79422f61422f7a422f63422f62422f61822f3e2473"
      + "64422f61820507c60d07c1564502422f63820507c60d07c156450a6068422f78a1033905ad42a9fd422f781a40"
      + "420f820507c60d07c1564501422f79a2033905ad42a9fd422f791a40420f820507c60d07c1564502422f621ac0"
      + "c62d820507c60d07c1564502422f7aa1033905ad42a9fd422f7a1a40420f820507c60d07c1564503422f62a103"
      + "3905ad42a9fd422f621ac0c62d820507c60d07c156450262422f7aa1033905ad42a9fd462f61736964651ac0c6"
      + "2d820507c60d07c15645036062422f78a102b66b2b7b01833905ad42a9fd422f611ac0c62d820507c60d07c156"
      + "450162422f70832e3d088167fc00c11ecd422f6183887cc2902ee7a1033905ad42a9fd422f781a40420f820507"
      + "c60d07c156450160a102b66b2b7b01833905ad42a9fd422f611ac0c62d820507c60d07c1564501"
  ) else panic("it's hex")

  // These are the edits that it was saved after.
  var desk = desk_with(["x", "y", "z"])
  for (source, target) in [("x", "a"), ("y", "b"), ("z", "c")] { desk.rename(source, target) }
  desk.settle()
  desk.site.send("/p", "/a", "/x")
  desk.act(:take_out("a"))
  desk.rename("b", "a")
  desk.save("c", :rename_aside)
  desk.settle()
  expect bytes.try_decode<Site>(saved) == desk.site
  expect not desk.site.past("/z").vacancies.is_empty()
    and not desk.site.past("/x").out_of_sight.is_empty()
}
