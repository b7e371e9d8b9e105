import codec
import system { FakeDisk, FakeLog }
import ./generations { PackedVersion }
import ./sites { site_after, traffic_of }

with Fs, Disk, FileInfo, FileControl = FakeDisk.new(), Log = FakeLog.new()

test "what's saved is loaded again" {
  store = Store.at("state")
  _lock = store.lock()
  expect store.load_site() is none and store.load_reading().traffic.misses.is_empty()

  var site = site_after(["/a=1 /b=2", "/c=1 /d=link"])
  site.dismiss("/a")
  site.send("/x", "/c", "/c")
  unpacked_copy = PackedVersion { size: 4, modified: Moment.from_seconds(5) }
  cursor = Cursor { first_line_hash: 1, inode: 2, offset: 3, unpacked_copy, created: 6 }
  var reading = Reading { traffic: traffic_of("/a /a /x"), cursors: [cursor] }
  reading.traffic.forget("/x")
  store.save_site(site)
  store.save_reading(reading)
  expect store.load_site() == site and store.load_reading() == reading
}

test "counts that were saved before there was a forgotten total still load" {
  Fs.files["state/traffic.bin"] = codec.from_hex(
    "824433655381224862422f6183961c23b7f8bb00021e40b7de45a16406a1030507309a02c71a2f40981f4e10fa"
      + "91ef0a484b1876"
  ) else panic("it's hex")

  reading = Store.at("state").load_reading()
  expect reading.traffic.hits("/a") == 2 and reading.traffic.forgotten_hits == 0
  expect reading.cursors.size == 1 and reading.cursors[0].unpacked_copy is none
}

test "a site that was saved before there were decisions still loads" {
  Fs.files["state/site.bin"] = codec.from_hex(
    "85411e5e59887cc290bbd062422f61422f62822f3e247362422f62820507c60d1a1c4098c156451f079553089e25"
      + "f9186062422f61a1033905ad42a9fd422f611ecfe83447a56406820507c60d1a1c4098c156451f079553089e25"
      + "f9186060"
  ) else panic("it's hex")

  site = Store.at("state").load_site() else panic("it's there")
  expect site.moved.get("/a") == "/b" and site.decisions.is_empty()
}

test "a damaged file isn't taken for an empty one" {
  Fs.files["state/site.bin"] = copy "nonsense".bytes
  expect Store.at("state").load_site() fails Damaged { .. }
}

test "the table is only replaced when it changes" {
  store = Store.at("state")
  _lock = store.lock()
  site = site_after(["/a=1", "/b=1"])
  rows = store.publish(site, traffic_of("/a"))
  expect store.publish(site, traffic_of("/a /a /other")) == rows
  expect Fs.files["state/redirects.txt"] == "/a /b\n" and Log.lines.size == 1
}

test "a table that's out of date or can't be read isn't left in place as if it were right" {
  store = Store.at("state")
  _lock = store.lock()
  site = site_after(["/a=1", "/b=1"])
  io.save("state/redirects.txt", each("", "/a /c\n", "/a /b\n/x /y\n"))
  Fs.denied = ["state/redirects.txt"]
  expect store.publish(site, traffic_of("/a")) fails io.Error { reason: :denied, .. }
  Fs.denied = []
  _ = store.publish(site, traffic_of("/a"))
  expect Fs.files["state/redirects.txt"] == "/a /b\n"
}

test "a saved site with a chain or a loop is refused" {
  saved = bytes.encode(site_after(["/old-1=1 /old-2=2", "/new-1=1 /new-2=2"]))
  move = saved.find_bytes("/old-1") else panic("the move is saved")
  (before, rest) = (saved[..move], saved[move..])
  Fs.files["state/site.bin"] = before + rest.replace("/new-1", each("/old-1", "/old-2"))
  expect Store.at("state").load_site() fails Damaged { .. }
}
