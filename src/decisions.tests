// These tests use the Desk in site.tests.

fn Desk.decisions(self) -> Text {
  @site.decisions
    .map((address, decision) => match decision.outcome {
      :dismissed => "{address} dismissed"
      :sent(page) => "{address}>{page}"
      :gone(last) => "{address} lost {last.address}"
    })
    .sorted()
    .join(" ")
}

test "an editor's redirect and the proven move beneath it each follow their own page" {
  var desk = desk_with(["old", "b"])
  desk.rename("old", "a")
  desk.settle()
  desk.site.send("/old", "/b", "/b")
  desk.rename("a", "c")
  desk.rename("b", "d")
  desk.save("d", each(SaveStyle.all))
  desk.settle()
  expect desk.decisions() == "/old>/d" and desk.site.moved["/old"] == "/c"
}

test "a new page cancels a decision for good, but a file that comes and goes doesn't" {
  var desk = desk_with(["a"])
  if each(true, false) { desk.site.send("/x", "/a", "/a") } else { desk.site.dismiss("/x") }
  name = each("x", "x/index.html")
  desk.create(name)
  _ = desk.remove(name)
  desk.settle()
  expect desk.site.decisions.has("/x")

  match each(0..3) {
    0 => desk.create(name)
    1 => desk.rename("a", name)
    else => {
      desk.create(name)
      desk.settle()
    }
  }

  desk.rename(name, "onward")
  desk.settle()
  expect desk.decisions() == ""
}

test "a redirect to an old address survives a save that had set the page aside" {
  var desk = desk_with(["a"])
  desk.rename("a", "aside")
  desk.settle()
  desk.site.send("/x", "/aside", "/a")
  desk.site.send("/y", "/aside", "/x")
  desk.create("a")
  _ = desk.remove("aside")
  desk.settle()
  expect desk.decisions() == "/x>/a /y>/a"
}

test "a decision on an index page covers its folder, until that name has a file of its own" {
  var desk = desk_with(["news"])
  desk.rename("news", "a")
  is_file_first = each(true, false)
  desk.settle()
  desk.site.dismiss("/news/index.html")
  if not is_file_first {
    desk.create("news")
    if each(true, false) { desk.settle() }
    desk.rename("news", "b")
    desk.settle()
  }

  expect desk.site.decision_for("/news/") is not none
  expect (desk.site.decision_for("/news") is not none) == is_file_first
}

type Upset = create(Name) | rename(Name, Name) | remove(Name) | lose_events | settle | wait

test "an editor's redirect goes wherever a proven move does" (upsets: List<Upset>) {
  var desk = desk_with(["old", "b"])
  desk.rename("old", "a")
  desk.settle()
  desk.site.send("/promo", "/a", "/old")
  for upset in upsets + [:settle] {
    match upset {
      :create(name) => desk.create(name.name)
      :rename(source, target) => if desk.disk.pages.has("/{source}") and source != target {
        desk.rename(source.name, target.name)
      }
      :remove(name) => if desk.disk.pages.has("/{name}") { _ = desk.remove(name.name) }
      :lose_events => desk.lose_events()
      :settle => desk.settle()
      :wait => desk.now += 40s
    }

    match desk.site.decisions["/promo"].outcome {
      :sent(page) => expect desk.site.moved.get("/old") == page
      :gone(last) => expect desk.site.deleted.get("/old") == last
      :dismissed => expect false
    }
  }
}
