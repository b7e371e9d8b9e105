import file_details
import system { FakeDisk, FakeLog, FileTime }

fn disk_with(paths: [Str]) -> FakeDisk {
  var disk = FakeDisk.new()
  for path in paths { disk.files["site/{path}"] = path.bytes }
  disk
}

with Fs, Disk, FileInfo, FileControl = disk_with(["a b.html", "news/b", "news/b~", ".git/HEAD"]),
  Log = FakeLog.new()

fn look_at(known: Tree, places: List<Address>) -> Tree { look("site", known, Set.of(places)) }
fn Tree.listed(self) -> Text { @pages.keys().sorted().join(" ") }

test "pages are found, and backups and hidden files are left out" {
  expect look_at(Tree {}, [addresses.top]).listed() == "/a%20b.html /news/b"
}

test "only the touched places are looked at again" {
  known = look_at(Tree {}, [addresses.top])
  io.remove("site/a b.html")
  io.rename("site/news", "site/archive")
  tree = look_at(known, ["/news", "/news/b", "/archive"])
  expect tree.listed() == "/a%20b.html /archive/b"
  expect tree.pages["/archive/b"] == known.pages["/news/b"]
}

// Otherwise the file would be at both addresses for one round, and the next would take it for a
// deleted page that had a hard link.
test "a page that's found elsewhere isn't kept at its old address, even before that's touched" {
  known = look_at(Tree {}, [addresses.top])
  io.make_folders("site/fresh")
  io.rename("site/news/b", "site/fresh/b")
  expect look_at(known, ["/fresh"]).listed() == "/a%20b.html /fresh/b"
}

test "a page that gets a hard link has both addresses, even if the first can't be read" {
  known = look_at(Tree {}, [addresses.top])
  file_details.make_hard_link("site/news/b", "site/twin")
  if each(true, false) { file_details.chmod("site/news", 0) }
  tree = look_at(known, ["/twin"])
  expect tree.listed() == "/a%20b.html /news/b /twin"
  expect tree.pages["/news/b"] == known.pages["/news/b"]
}

test "a link is noted and not followed" {
  file_details.make_symlink("news", "site/latest")
  tree = look_at(Tree {}, ["/latest", "/latest/b"])
  expect tree.pages.is_empty() and tree.links.keys() == ["/latest"]
  expect look_at(Tree {}, ["/latest/b"]) == Tree {}
}

test "the pages in a folder that can't be read are kept" {
  known = look_at(Tree {}, [addresses.top])
  file_details.chmod("site/news", 0)
  expect look_at(known, [addresses.top]) == known
  expect Log.lines.size == 1
}

test "a failing disk isn't taken for an empty site" {
  FileInfo.stat_of.answer_next(:failed(:other))
  expect look_at(Tree {}, [addresses.top]) fails io.Error { reason: :other, .. }
}

test "a site whose folder is gone has no pages" {
  known = look_at(Tree {}, [addresses.top])
  io.remove_tree("site")
  if each(true, false) { io.save("site", "a file") }
  expect look_at(known, [addresses.top]) == Tree {}
}

fn stat_of(path: Path) -> io.Stat { io.stat(path) else panic("the test's file exists") }

// The fake disk has no creation times, so this gives one to the next file that's looked at.
fn answer_created(nanos: Int?) {
  FileInfo.id_of.answer_next(:ok(unix.FileIdentity { mount: 1, created: nanos }))
}

// Both ways of looking at a file have to agree, since one's answer is looked up among the other's.
fn identity_at(address: Str) -> FileId? {
  if each(true, false) { return file_at("site", address) }
  try look_at(Tree {}, [address]).pages.get(address)
}

test "a file is known by its inode and its creation time" {
  nanos = each(1_000_000_001, 1_000_000_002)
  answer_created(nanos)
  expect identity_at("/news/b")
    == FileId { inode: stat_of("site/news/b").inode, stamp: :created(nanos) }
}

type Obstacle = not_recorded | old_kernel | unreadable_file

test "without a creation time, a file is known by its inode, modification time and size" {
  (seconds, nanos, size) = each((5, 6, 7), (8, 9, 10))
  io.save("site/page", "x".repeat(size))
  file_details.set_times("site/page", FileTime.from_seconds(seconds, nanos), FileTime.from_nanos(0))
  match each(Obstacle.all) {
    :not_recorded => answer_created(none)
    :old_kernel => FileInfo.id_of.answer_next(:unsupported)
    :unreadable_file => file_details.chmod("site/page", 0)
  }

  expect identity_at("/page")
    == FileId { inode: stat_of("site/page").inode, stamp: :modified(seconds, nanos, size) }
}

test "a failure to read the creation time doesn't give a file another identity" {
  FileInfo.id_of.answer_next(:failed(:other))
  expect identity_at("/news/b") fails io.Error { reason: :other, .. }
}

test "only a regular file has an identity" {
  file_details.make_symlink("news/b", "site/link")
  file_details.make_pipe("site/pipe", 0o600)
  expect identity_at(each("/news", "/link", "/pipe", "/nothing")) is none
}

test "a link is remembered until its place is looked at again" {
  file_details.make_symlink("news", "site/latest")
  known = look_at(Tree {}, [addresses.top])
  io.remove("site/latest")
  expect look_at(known, ["/news"]).links.keys() == ["/latest"]
  expect look_at(known, ["/latest"]).links.is_empty()
}
