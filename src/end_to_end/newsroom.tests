// Generated edits and commands, compared with a model after each one.
import server/scenarios
import /src/main {
  as_editor, kill, miss, news_site, printed_by, settled_report, settled_table, shell, start_watcher,
  with_site,
}

with scenarios

type Folder = news | archive | old
type Name = story | index
data Place { folder: Folder, name: Name }

fn Place.path(self) -> Text { "{@folder}/{@name}.html" }

// The ways that a reader may ask for the page here. The first is the one that redirects lead to.
fn Place.spellings(self) -> List<Text> {
  if @name is :index { ["/{@folder}/", "/{@folder}", "/{@path()}"] } else { ["/{@path()}"] }
}

type Step =
  | write(Place)
  | delete(Place)
  | move_page(Place, Place)
  | move_folder(Folder, Folder)
  | request(Place)
  | decide(Verdict)

type Verdict =
  | redirect(Place, Place)
  | redirect_folder(Folder, Folder)
  | dismiss(Place)
  | undo(Place)

fn Verdict.command(self) -> Text {
  match self {
    :redirect(source, target) => "redirect /{source.path()} {target.spellings()[0]}"
    :redirect_folder(source, target) => "redirect --folder /{source} /{target}"
    :dismiss(place) => "dismiss /{place.path()}"
    :undo(place) => "undo /{place.path()}"
  }
}

type Choice = dismissed | article(Int)

data Action { step: Step, is_watcher_down: Bool }
type Actions = List<Action> where it.size <= 12

// The model knows which article is which. It's written from the spec, and shares no code with main.
type Newsroom {
  articles: Map<Place, Int> = Map(),
  meant: Map<Place, Int> = Map(),      // The last article that was at each place.
  chosen: Map<Place, Choice> = Map(),  // What editors have decided.
  last_home: Map<Int, Place> = Map(),
  hits: Map<Place, Int> = Map(),
  article_count: Int = 0,
}

fn Newsroom.put(edit self, place: Place, article: Int) {
  @articles[place] = article
  @meant[place] = article
  @last_home[article] = place
  _ = @chosen.swap_remove(place)
}

// The article that readers of a place want.
fn Newsroom.wanted(self, place: Place) -> Int? {
  match @chosen.get(place) {
    some(:article(article)) => article
    some(:dismissed) => none
    none => @meant.get(place)
  }
}

fn Newsroom.home(self, article: Int?) -> Place? {
  @articles.keys().first_where(place => @articles.get(place) == article)
}

// Returns the places that were decided on, or none for a refusal.
fn Newsroom.decide(edit self, verdict: Verdict) -> List<Place>? {
  var choices = Map<Place, Choice>()
  match verdict {
    :redirect(source, target) => choices[source] = :article(@articles[try @home(@wanted(target))])
    :redirect_folder(source, target) => for place in @meant.keys() + @chosen.keys() {
      article = @wanted(place) else continue
      last = @last_home[article]
      if @home(article) is not none or last.folder != source { continue }
      successor = @articles.get(Place { folder: target, name: last.name }) else continue
      choices[place] = :article(successor)
    }
    :dismiss(place) => choices[place] = :dismissed
    :undo(place) => return if @chosen.swap_remove(place) is none { none } else { some([]) }
  }

  if choices.is_empty() or choices.any((place, _) => @articles.has(place)) { return none }
  for place, choice in choices { @chosen[place] = choice }
  choices.keys()
}

fn Newsroom.listing(self, places: [Place]) -> Text {
  lines = places.map(place => {
    absence = if @chosen[place] is :dismissed { "dismissed" } else { "gone" }
    target = if @home(@wanted(place)) is some(page) { page.spellings()[0] } else { absence }
    "/{place.path()} {target}\n"
  })

  lines.sorted().join("")
}

fn Newsroom.carry(edit self, source: Place, target: Place) {
  if @articles.swap_remove(source) is some(article) { @put(target, article) }
}

// Takes the step both on the machine and in the model, unless it makes no sense there.
fn Newsroom.act(edit self, step: Step, is_watcher_down: Bool = false) {
  match step {
    :write(place) => {
      shell("put {place.path()}")
      @article_count += 1
      if not @articles.has(place) { @put(place, @article_count) }
    }
    :delete(place) => if @articles.swap_remove(place) is not none { shell("rm {place.path()}") }
    :move_page(source, target) => if @articles.has(source) and not @articles.has(target) {
      shell("mkdir {target.folder}; mv {source.path()} {target.path()}")
      @carry(source, target)
    }
    :move_folder(source, target) => if @has_pages_in(source) and not @has_pages_in(target) {
      shell("mv {source} {target}")
      for name in Name.all {
        @carry(Place { folder: source, name }, Place { folder: target, name })
      }
    }
    :request(place) => {
      miss(place.spellings().join(" "))
      @hits.increment(place)
    }
    :decide(verdict) => {
      decided = if is_watcher_down { none } else { @decide(verdict) }
      result = as_editor(verdict.command())
      expect result.exit_code == if decided is none { 1 } else { 0 }
      expect result.stdout == @listing(decided else [])
    }
  }
}

fn Newsroom.has_pages_in(self, folder: Folder) -> Bool {
  @articles.any((place, _) => place.folder == folder)
}

fn Newsroom.expect_outputs(self) {
  var redirects = List<Text>(), rows = List<(Int, Text, Str)>()
  for place, hits in @hits {
    if @chosen.get(place) is some(:dismissed) { continue }
    home = @articles.keys().filter(each => @articles.get(each) == @wanted(place))
    cause = if @wanted(place) is none { "unknown" } else { "deleted" }
    for address in place.spellings() {
      match home {
        [page] if page != place => redirects.push("{address} {page.spellings()[0]}\n")
        [_] => rows.push((-hits, address, "exists"))
        else => rows.push((-hits, address, cause))
      }
    }
  }

  for place, _ in @chosen {
    page = @home(@wanted(place)) else continue
    redirects.push_unique("/{place.path()} {page.spellings()[0]}\n")
  }

  expect settled_table() == redirects.sorted().join("")
  expect printed_by("decisions") == @listing(@chosen.keys())

  // Whether a failure was near a save, or its address is like another, is left to other tests.
  report = settled_report().replace("saving", "exists").replace("typo", "unknown")
  expect report == rows.sorted().map(row => "{-row.0} {row.2} {row.1}").join(", ")
}

test "the table and the report agree with a model of the newsroom" (actions: Actions) {
  compare_with_model(actions)
}

test "the outputs agree with the model once pages have gone and editors have decided" (
  actions: Actions,
) {
  (story, index) = (Place { folder: :old, name: :story }, Place { folder: :old, name: :index })
  opening: List<Step> = [
    :decide(:redirect(Place { folder: :news, name: :index }, index)),
    :request(Place { folder: :news, name: :index }),
    :delete(story),
    :delete(index),
    :decide(:redirect_folder(:old, :archive)),
  ]

  compare_with_model(opening.map(step => Action { step, is_watcher_down: false }) + actions)
}

fn compare_with_model(actions: [Action]) {
  with_site(news_site, () => {
    var newsroom = Newsroom {}
    for name in Name.all {
      newsroom.act(:write(Place { folder: :archive, name }))
      newsroom.act(:write(Place { folder: :old, name }))
      newsroom.act(:request(Place { folder: :archive, name }))
    }

    shell("rm -r news")
    var process = start_watcher("--gap 3s")
    for action in actions {
      if action.is_watcher_down { kill(process) }

      newsroom.act(action.step, action.is_watcher_down)
      if action.is_watcher_down { process = start_watcher("--gap 3s") }
      newsroom.expect_outputs()
    }
  })
}
