import file_details
import system { FakeDisk, FakeLog }

fn disk_with(paths: [Str]) -> FakeDisk {
  var disk = FakeDisk.new()
  for path in paths { disk.files["site/{path}"] = path.bytes }
  disk
}

with Fs, Disk, FileInfo, FileControl = disk_with(["a b.html", "news/b", "news/b~", ".git/HEAD"]),
  Log = FakeLog.new()

fn look_at(known: Tree, places: List<Address>) -> Tree { look("site", known, Set.of(places)) }
fn Tree.listed(self) -> Text { @pages.keys().sorted().join(" ") }

test "pages are found, and backups and hidden files are left out" {
  expect look_at(Tree {}, [addresses.top]).listed() == "/a%20b.html /news/b"
}

test "only the touched places are looked at again" {
  known = look_at(Tree {}, [addresses.top])
  io.remove("site/a b.html")
  io.rename("site/news", "site/archive")
  tree = look_at(known, ["/news", "/news/b", "/archive"])
  expect tree.listed() == "/a%20b.html /archive/b"
  expect tree.pages["/archive/b"] == known.pages["/news/b"]
}

test "a link is noted and not followed" {
  file_details.make_symlink("news", "site/latest")
  tree = look_at(Tree {}, ["/latest", "/latest/b"])
  expect tree.pages.is_empty() and tree.links.keys() == ["/latest"]
  expect look_at(Tree {}, ["/latest/b"]) == Tree {}
}

test "the pages in a folder that can't be read are kept" {
  known = look_at(Tree {}, [addresses.top])
  file_details.chmod("site/news", 0)
  expect look_at(known, [addresses.top]) == known
  expect Log.lines.size == 1
}

test "a failing disk isn't taken for an empty site" {
  FileInfo.stat_of.answer_next(:failed(:other))
  expect look_at(Tree {}, [addresses.top]) fails io.Error { reason: :other, .. }
}

test "a site whose folder is gone has no pages" {
  known = look_at(Tree {}, [addresses.top])
  io.remove_tree("site")
  expect look_at(known, [addresses.top]) == Tree {}
}
