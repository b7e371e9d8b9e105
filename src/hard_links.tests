// These tests use the Desk in site.tests.

test "a hard link that was there all along isn't where a page went" {
  var desk = desk_with(["a"])
  desk.rename("a", "b")
  desk.disk.pages["/twin"] = desk.disk.pages["/b"]
  desk.settle()
  expect desk.moves() == "/a>/b"
  desk.save("b", :rename_over)
  desk.settle()
  expect desk.moves() == "/a>/b"
}

test "without events, a file's new address goes to the link that has left its own" {
  var desk = desk_with(["a"])
  desk.rename("a", "b")
  desk.disk.pages["/twin"] = desk.disk.pages["/b"]
  desk.settle()
  desk.save("b", :rename_over)
  desk.rename("twin", "c")
  desk.lose_events()
  desk.settle()
  expect desk.moves() == "/a>/b /twin>/c"
}

test "two links may move at once, though only one's rename is reported" {
  var desk = desk_with(["a"])
  desk.disk.pages["/twin"] = desk.disk.pages["/a"]
  desk.settle()
  desk.act(:take_out("a"))
  if each(true, false) { desk.rename("twin", "c") }
  desk.act(:bring_back("b"))
  if desk.disk.pages.has("/twin") { desk.rename("twin", "c") }
  desk.settle()
  expect desk.moves() == "/a>/b /twin>/c"
}

type LinkEdit = save(SaveStyle) | move | move_unwatched | move_out_and_back | link | delete
type LinkEdits = List<(Story, LinkEdit, Bool)> where it.size <= 8

test "pages that are hard links to one file each keep their own readers" (edits: LinkEdits) {
  var desk = desk_with([]), homes = Map<Story, Text>()
  desk.create("file")
  file = desk.remove("file")
  for story in Story.all { desk.disk.pages["/{story}"] = file }
  desk.settle()
  for story in Story.all {
    homes[story] = "{story}-home"
    desk.rename(story.name, homes[story])
  }

  desk.settle()
  for number, (story, change, does_settle) in edits {
    (home, next) = (copy (homes.get(story) else continue), "place{number}")
    match change {
      :save(style) => desk.save(home, style)
      :move => desk.rename(home, next)
      :move_unwatched => {
        desk.act(:take_out(home))
        desk.act(:bring_back(next))
        desk.settle()
      }
      :move_out_and_back => {
        desk.act(:take_out(home))
        desk.settle()
        desk.act(:bring_back(next))
        desk.settle()
      }
      // A new link is a page of its own, unless another is saved or removed before the site
      // settles.
      :link => {
        desk.settle()
        desk.disk.pages["/{next}"] = desk.disk.pages["/{home}"]
        desk.report(:created, next)
        desk.settle()
      }
      :delete => {
        _ = desk.remove(home)
        _ = homes.swap_remove(story)
      }
    }

    if change is :move | :move_unwatched | :move_out_and_back { homes[story] = next }
    if does_settle { desk.settle() }
  }

  desk.settle()
  for story in Story.all {
    expect desk.site.moved.get("/{story}") == homes.get(story).map(home => "/{home}")
  }
}
