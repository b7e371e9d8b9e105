import unix

// Plays editors at work on a flat site, and the kernel that reports what they do.
type Desk {
  site: Site = Site.empty(),
  disk: Tree = Tree {},
  events: Journal = Journal.new(),
  now: Moment = Moment.epoch(),
  serial: Int = 0,
  outside: FileId? = none,
}

fn desk_with(names: [Str]) -> Desk {
  var desk = Desk {}
  for name in names { desk.create(name) }
  desk.settle()
  desk
}

fn Desk.report(edit self, kind: unix.ChangeKind, name: Str) {
  @events.record(unix.Change { id: 1, kind, move_id: @serial, name: name.bytes })
}

// Every file gets the same inode number, which is the worst that a disk can do.
fn Desk.create(edit self, name: Str) {
  @serial += 1
  @disk.pages["/{name}"] = FileId { inode: 7, stamp: :created(@serial) }
  @report(:created, name)
}

fn Desk.remove(edit self, name: Str) -> FileId {
  @report(:removed, name)
  @disk.pages.swap_remove("/{name}") else panic("the test removes a page that exists")
}

fn Desk.rename(edit self, source: Str, target: Str) {
  @serial += 1
  file = @disk.pages.swap_remove("/{source}") else panic("the test moves a page that exists")
  @disk.pages["/{target}"] = file
  @report(:moved_away, source)
  @report(:moved_here, target)
}

type Act =
  | create(Text)
  | rename(Text, Text)
  | remove(Text)
  | take_out(Text)
  | bring_back(Text)
  | exchange(Text, Text)

fn Desk.act(edit self, act: Act) {
  match act {
    :create(name) => @create(name)
    :rename(source, target) => @rename(source, target)
    :remove(name) => if @disk.pages.has("/{name}") { _ = @remove(name) }
    :take_out(name) => {
      // Out of sight, a page is only known by the file that its readers had at the last settling.
      @act(:remove("work"))
      @settle()
      @serial += 1
      @outside = @disk.pages.swap_remove("/{name}")
      @report(:moved_away, name)
    }
    :bring_back(name) => {
      @serial += 1
      @disk.pages["/{name}"] = @outside else panic("the test took a page out")
      @report(:moved_here, name)
      @events.record_find("/{name}", @disk.pages["/{name}"])
    }
    // The kernel reports this as a rename there and one back.
    :exchange(one, other) => {
      file = @disk.pages["/{other}"]
      @rename(one, other)
      moved = replace(edit @disk.pages["/{other}"], file)
      @rename(other, one)
      @disk.pages["/{other}"] = moved
    }
  }
}

type SaveStyle = rename_over | remove_first | rename_aside

// The steps of a save of `page`, which may need the name `working`.
fn SaveStyle.acts_through(self, page: Str, working: Str) -> List<Act> {
  match self {
    :rename_over => [:create(working), :rename(working, page)]
    :remove_first => [:remove(page), :create(page)]
    :rename_aside => [:rename(page, working), :create(page), :remove(working)]
  }
}

// Each style has a working name of its own here.
fn SaveStyle.acts(self, page: Str) -> List<Act> {
  @acts_through(page, if self is :rename_aside { "aside" } else { "temporary" })
}

fn Desk.save(edit self, page: Str, style: SaveStyle) {
  for act in style.acts(page) { @act(act) }
}

fn Desk.lose_events(edit self) { @events = Journal.new() }

fn Desk.settle(edit self) {
  @events.close_round(@site.tree, @disk, @now, 1m)
  @site = @site.settled(@disk, @events, @now, 1m)
  @events.end_round(@now, 1m)
  @now += 1s
}

fn Desk.moves(self) -> Text {
  @site.moved.map((from, to) => "{from}>{to}").sorted().join(" ")
}

test "a page that moves twice is reached directly from both old addresses" {
  var desk = desk_with(["a"])
  desk.rename("a", "b")
  if each(true, false) { desk.settle() }
  desk.rename("b", "c")
  desk.settle()
  expect desk.moves() == "/a>/c /b>/c"
}

test "a page that moves back leaves no loop" {
  var desk = desk_with(["a"])
  desk.rename("a", "b")
  if each(true, false) { desk.settle() }
  desk.rename("b", "a")
  desk.settle()
  expect desk.moves() == "/b>/a"
}

test "a new page at an old address cancels the move for good" {
  var desk = desk_with(["a"])
  desk.rename("a", "b")
  if each(true, false) { desk.settle() }
  desk.create("a")
  desk.settle()
  expect desk.moves() == ""
  _ = desk.remove("a")
  desk.settle()
  expect desk.moves() == "" and desk.site.deleted.has("/a")
}

test "an old address follows its page, and not the page that takes its place" {
  var desk = desk_with(["old", "other"])
  desk.rename("old", "latest")
  desk.settle()
  desk.rename("latest", "archived")
  desk.rename("other", "latest")
  if each(true, false) { desk.lose_events() }
  desk.settle()
  expect desk.moves() == "/old>/archived /other>/latest"
}

test "a page is followed when it's saved just before or after it moves" {
  var desk = desk_with(["a"])
  desk.save("a", each(SaveStyle.all))
  desk.rename("a", "b")
  desk.save("b", each(SaveStyle.all))
  desk.settle()
  expect desk.site.moved["/a"] == "/b"
}

test "saving a page keeps the moves that lead to it, and adds none" {
  var desk = desk_with(["a"])
  desk.rename("a", "b")
  desk.settle()
  desk.save("b", each(SaveStyle.all))
  desk.settle()
  expect desk.moves() == "/a>/b" and desk.site.deleted.is_empty()
}

test "a page that moves and is then saved is followed, wherever the site settles on the way" {
  var desk = desk_with(["old"])
  desk.rename("old", "a")
  desk.settle()
  is_renamed_aside = each(true, false)
  for step in 0..5 {
    match step {
      0 => desk.rename("a", "b")
      1 => if is_renamed_aside { desk.rename("b", "aside") } else { _ = desk.remove("b") }
      2 => desk.create("b")
      3 => if is_renamed_aside { _ = desk.remove("aside") }
      else => desk.rename("b", "c")
    }

    if each(true, false) { desk.settle() }
  }

  desk.settle()
  expect desk.site.moved["/old"] == "/c" and desk.site.moved["/a"] == "/c"
}

test "a slow save doesn't hand a page's readers to the page that took its old address" {
  var desk = desk_with(["old"])
  desk.rename("old", "latest")
  desk.settle()
  desk.rename("latest", "archived")
  desk.create("latest")
  if each(true, false) { desk.settle() }
  _ = desk.remove("archived")
  desk.settle()
  desk.create("archived")
  desk.settle()
  expect desk.moves() == "/old>/archived"
}

test "a page that was saved by renaming it aside keeps its readers from a much later file there" {
  var desk = desk_with(["old"])
  desk.rename("old", "a")
  desk.save("a", :rename_aside)
  desk.settle()
  if each(true, false) { desk.settle() }
  desk.now += 1m
  desk.create("aside")
  desk.settle()
  expect desk.moves() == "/old>/a" and desk.site.pasts.all((_, past) => past.vacancies.is_empty())
}

test "a page that's deleted long after it was replaced doesn't hand its readers over" {
  var desk = desk_with(["old"])
  desk.rename("old", "latest")
  desk.settle()
  desk.rename("latest", "archived")
  desk.create("latest")
  desk.settle()
  desk.now += 1m
  _ = desk.remove("archived")
  desk.settle()
  expect desk.moves() == ""
}

test "a page that's moved as soon as it's created is followed" {
  var desk = desk_with([])
  desk.create("a")
  desk.rename("a", "b")
  desk.settle()
  expect desk.moves() == "/a>/b"
}

test "a new page that takes a moved page's place isn't mistaken for a save" {
  var desk = desk_with(["c"])
  desk.rename("c", "d")
  desk.create("a")
  desk.rename("a", "c")
  desk.settle()
  expect desk.moves() == "/a>/c"
}

test "removing one page and creating another isn't a move, even with the same inode number" {
  var desk = desk_with(["a"])
  _ = desk.remove("a")
  desk.create("b")
  desk.settle()
  expect desk.moves() == "" and desk.site.deleted.keys() == ["/a"]
}

test "a new file in a deleted page's place continues it only after a brief gap" {
  var desk = desk_with(["a"])
  desk.rename("a", "b")
  desk.settle()
  _ = desk.remove("b")
  desk.settle()
  expect desk.moves() == "" and desk.site.deleted["/a"].address == "/b"

  // The clock may have been set back since, by a little or because it was far in the future.
  (gap, expected) = each((60s, "/a>/b"), (61s, ""), (-1s, "/a>/b"), (-1000h, ""))
  desk.now = desk.site.deleted["/a"].at + gap
  desk.create("b")
  desk.settle()
  expect desk.moves() == expected
}

test "when a file was made counts only if its coming wasn't seen" {
  var desk = desk_with(["a"])
  desk.rename("a", "b")
  desk.settle()
  _ = desk.remove("b")
  desk.report(:events_lost, "")
  desk.settle()

  (delay, is_seen) = (each(60s, 61s), each(true, false))
  made = desk.site.deleted["/a"].at + delay
  stamp = each(Stamp.created(made.micros() * 1000), Stamp.modified(made.seconds(), 0, 0))
  desk.disk.pages["/b"] = FileId { inode: 8, stamp }
  desk.report(if is_seen { :moved_here } else { :events_lost }, "b")
  desk.now += 1h
  desk.settle()
  expect desk.moves() == if delay == 60s and not is_seen { "/a>/b" } else { "" }
}

test "a file that's brought back from the trash gets its old addresses back" {
  var desk = desk_with(["a"])
  file = desk.remove("a")
  desk.settle()
  desk.now += 1000h
  desk.disk.pages["/b"] = file
  desk.settle()
  expect desk.moves() == "/a>/b" and desk.site.deleted.is_empty()
}

test "of the addresses that a lost page had, the latest is the one that a save continues" {
  var desk = desk_with(["old"])
  for (source, target) in [("old", "a"), ("a", "b"), ("b", "aside")] {
    desk.rename(source, target)
    if source != "old" { desk.create(source) }
    desk.settle()
  }

  _ = desk.remove("aside")
  desk.settle()
  expect desk.site.moved["/old"] == "/b"
}

// The kernel reports only the first half of such a move.
fn Desk.move_into_new_folder(edit self, source: Str, target: Str) {
  file = @remove(source)
  @disk.pages["/{target}"] = file
  @events.record_find("/{target}", file)
}

test "a page that's found in a new folder is followed there, and not to its successor" {
  var desk = desk_with(["old"])
  desk.rename("old", "a")
  desk.settle()
  desk.move_into_new_folder("a", "new/a")
  desk.save("new/a", each(SaveStyle.all))
  desk.create("a")
  desk.settle()
  expect desk.site.moved["/old"] == "/new/a" and not desk.site.moved.has("/a")
}

test "a page that was found in a new folder and deleted doesn't hand its readers over later" {
  var desk = desk_with(["a"])
  desk.move_into_new_folder("a", "new/a")
  _ = desk.remove("new/a")
  desk.settle()
  desk.now += 1h
  desk.create("new/a")
  desk.settle()
  expect desk.moves() == ""
}

test "an address that a page passed through doesn't lead to the page that took its place" {
  var desk = desk_with(["a"])
  desk.rename("a", "b")
  desk.rename("b", "c")
  desk.move_into_new_folder("c", "new/c")
  desk.create("c")
  desk.settle()
  expect desk.site.moved["/a"] == "/new/c" and desk.site.moved.get("/b") != "/c"
}

type Name = a | b | c | d
type Step = create(Name) | rename(Name, Name) | save(Name, SaveStyle) | delete(Name) | settle

// The model knows which article is which, where the watcher has to work that out.
type Model {
  articles: Map<Name, Int> = Map(),
  settled: Map<Name, Int> = Map(),
  passed_through: List<(Name, Int)> = [],
  // The articles that a link to an address may mean. Only a tie between passers-by leaves several.
  meant: Map<Name, List<Int>> = Map(),
}

fn Model.settle(edit self) {
  for name in Name.all {
    passers = @passed_through.filter(stop => stop.0 == name).map(stop => stop.1)
    if not passers.is_empty() { @meant[name] = passers }
    if (@articles.get(name) else @settled.get(name)) is some(article) { @meant[name] = [article] }
  }

  @settled = @articles
  @passed_through.clear()
}

fn settle_and_compare(edit desk: Desk, edit model: Model) {
  desk.settle()
  desk.now += 1h
  model.settle()
  for name in Name.all {
    meant = model.meant.get(name) else []
    homes = model.articles.filter_map((home, article) => {
      if meant.has(article) { some("/{home}") } else { none }
    })

    target = desk.site.moved.get("/{name}")
    if model.articles.has(name) or homes.is_empty() { expect target is none }
    if target is some(address) { expect homes.has(address) }
    if not model.articles.has(name) and meant.size == 1 { expect target == homes.first() }
  }
}

test "each old address leads to the article that it had, whatever editors do" (steps: List<Step>) {
  var desk = desk_with(["a", "b"])
  var model = Model { articles: Map.of_pairs([(Name.a, -1), (Name.b, -2)]) }
  model.settle()
  for number, step in steps {
    match step {
      :create(name) => if not model.articles.has(name) {
        desk.create(name.name)
        model.articles[name] = number
      }
      :rename(source, target) => if not model.articles.has(target) {
        article = model.articles.swap_remove(source) else continue
        desk.rename(source.name, target.name)
        model.articles[target] = article
        model.passed_through.push((source, article))
      }
      :save(name, style) => if model.articles.has(name) { desk.save(name.name, style) }
      // A deletion stands alone, since one that's followed at once by a new file is a save.
      :delete(name) => if model.articles.has(name) {
        settle_and_compare(edit desk, edit model)
        _ = desk.remove(name.name)
        _ = model.articles.swap_remove(name)
        settle_and_compare(edit desk, edit model)
      }
      :settle => settle_and_compare(edit desk, edit model)
    }
  }

  settle_and_compare(edit desk, edit model)
}

type Story = first | second | third
type Edit = move | save(SaveStyle)

// Each edit has up to three steps, and the site may settle after any of them.
data Turn { story: Story, change: Edit, settles_after: [Bool; 3] }
type Turns = List<Turn> where it.size <= 15

test "readers get their own story, wherever the site settles among moves and saves" (turns: Turns) {
  var desk = desk_with(Story.all.map(story => story.name)), homes = Map<Story, Name>()
  for at, story in Story.all {
    desk.rename(story.name, Name.all[at].name)
    homes[story] = Name.all[at]
  }

  // There's just one name to spare, so each move takes a name that another story has left.
  var spare = Name.d
  for Turn { story, change, settles_after } in turns {
    for step, does_settle in settles_after {
      match change {
        :save(style) => if style.acts(homes[story].name).get(step) is some(act) { desk.act(act) }
        :move => if step == 0 {
          desk.rename(homes[story].name, spare.name)
          swap(edit homes[story], edit spare)
        }
      }

      if does_settle { desk.settle() }
    }
  }

  desk.settle()
  for story, home in homes { expect desk.site.moved.get("/{story}") == "/{home}" }
}

// What a script does to one story. Those that need a working name all use the same one.
type Script =
  | move
  | move_through
  | write_and_rename_over
  | remove_and_write
  | set_aside
  | set_aside_and_leave
  | edit_aside
  | swap_through
  | swap_out_of_sight
  | exchange
  | write_and_exchange

// `other` is the next story's name.
fn Script.acts(self, home: Str, spare: Str, other: Str) -> List<Act> {
  match self {
    :move => [:rename(home, spare)]
    :move_through => [:rename(home, "work"), :rename("work", spare)]
    :write_and_rename_over =>
      [Act.remove("work")] + SaveStyle.rename_over.acts_through(home, "work")
    :remove_and_write => SaveStyle.remove_first.acts_through(home, "work")
    :set_aside => SaveStyle.rename_aside.acts_through(home, "work")
    :set_aside_and_leave => copy SaveStyle.rename_aside.acts_through(home, "work")[..2]
    :edit_aside => [
      :rename(home, "work"),
      :create("new"),
      :rename("new", "work"),
      :rename("work", home),
    ]
    :swap_through => [:rename(home, "work"), :rename(other, home), :rename("work", other)]
    :swap_out_of_sight => [:take_out(home), :rename(other, home), :bring_back(other)]
    // With its original still there, a replacement could be a temporary file that's renamed over.
    :exchange => [:remove("work"), :exchange(home, other)]
    :write_and_exchange => [
      :remove("work"),
      :create("work"),
      :exchange("work", home),
      :remove("work"),
    ]
  }
}

data Job { story: Story, script: Script, settles_after: [Bool; 4], is_last_for_a_while: Bool }
type Jobs = List<Job> where it.size <= 12

test "whenever the scripts have cleaned up, each story has its own readers" (jobs: Jobs) {
  var desk = desk_with(Story.all.map(story => story.name)), homes = Map<Story, Name>()
  for at, story in Story.all {
    desk.rename(story.name, Name.all[at].name)
    homes[story] = Name.all[at]
  }

  var spare = Name.d
  for number, job in jobs {
    other = Story.all[(Int(job.story) + 1) % 3]
    acts = job.script.acts(homes[job.story].name, spare.name, homes[other].name)
    if job.script is :swap_through | :swap_out_of_sight | :exchange {
      (homes[job.story], homes[other]) = (homes[other], homes[job.story])
    }

    if job.script is :move | :move_through { swap(edit homes[job.story], edit spare) }
    is_last = job.is_last_for_a_while or number == jobs.size - 1
    for step, act in acts {
      desk.act(act)
      if job.settles_after[step] { desk.settle() }
    }

    if is_last {
      desk.act(:remove("work"))
      desk.settle()
      for story, home in homes { expect desk.site.moved.get("/{story}") == "/{home}" }
      desk.now += 40s
    }
  }
}

// How a script gets each of many pages to its new address.
type Route =
  | written
  | written_in_two_steps
  | written_and_removed
  | moved
  | moved_and_removed
  | saved

type Ending = all_kept | all_removed | last_kept

// Work that grew with the square of the number of pages would take this test far over its limit.
test "many pages can go through one name, by any route and whatever becomes of them" {
  (route, ending, settles_first) = (each(Route.all), each(Ending.all), each(true, false))
  pages = List.filled_by(3000, number => "{number}")
  var desk = desk_with(["work"])
  for page in pages { desk.create("old{page}") }
  desk.settle()
  desk.rename("work", "first")
  for page in pages {
    match route {
      :written | :written_and_removed => desk.create("work")
      :written_in_two_steps => {
        desk.create("draft{page}")
        desk.rename("draft{page}", "work")
      }
      :moved | :moved_and_removed | :saved => desk.rename("old{page}", "work")
    }

    if route is :saved {
      desk.create("old{page}")
      desk.rename("old{page}", page)
      _ = desk.remove("work")
    } else {
      desk.rename("work", page)
    }

    if route is :written_and_removed | :moved_and_removed and page != pages.last() {
      _ = desk.remove(page)
    }
  }

  desk.events.record(unix.Change { id: 1, kind: :moved_away, is_folder: true, name: "x".bytes })
  desk.events.record(unix.Change { id: 1, kind: :moved_here, is_folder: true, name: "y".bytes })
  expect desk.events.places_reached(desk.site.tree).has_all(Set.of(pages.map(page => "/{page}")))
  if settles_first { desk.settle() }
  for page in ["first"] + pages {
    is_kept = ending is :all_kept or (ending is :last_kept and page == pages.last())
    if not is_kept { desk.act(:remove(page)) }
  }

  for _ in 0..2 { desk.settle() }
  for page in pages {
    if route is :moved | :saved {
      expect desk.site.moved.get("/old{page}")
        == if desk.disk.pages.has("/{page}") { some("/{page}") } else { none }
    }
  }
}
