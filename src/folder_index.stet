// Which folder each of the kernel's watches is on. A watch stays with its folder through a rename,
// and its events carry only its number.
import sorted { SortedMap }

// A folder's path below the site ends in a slash here, except for the top's, which is empty.
pub type FolderIndex {
  paths: Map<Int, Text> = Map(),
  watches: SortedMap<Text, Int> = SortedMap.new(),
}

// A folder that was taken out of the index, and its path below the one that it left with.
pub data Detached { watch: Int, rest: Text }

pub fn FolderIndex.new() -> FolderIndex { FolderIndex {} }

pub fn FolderIndex.is_empty(self) -> Bool { @paths.is_empty() }

pub fn FolderIndex.path_of(self, watch: Int) -> Str? { try @paths.get(watch) }

pub fn FolderIndex.put(edit self, watch: Int, path: Str) {
  if @paths.get(watch) is some(former) { _ = @watches.remove(former) }
  if @watches.put(path, watch) is some(displaced) { _ = @paths.swap_remove(displaced) }
  @paths[watch] = path
}

// Takes out a folder and those below it.
pub fn FolderIndex.detach(edit self, path: Str) -> List<Detached> {
  folders = sorted.with_prefix(@watches.iter(), path)
    .map((below, watch) => { Detached { watch, rest: below[path.size..] } })

  for folder in folders {
    _ = @watches.remove(path + folder.rest)
    _ = @paths.swap_remove(folder.watch)
  }

  folders
}

pub fn FolderIndex.attach(edit self, path: Str, folders: [Detached]) {
  for folder in folders { @put(folder.watch, path + folder.rest) }
}

test "a folder takes its subfolders along, and no others" {
  var index = FolderIndex.new()
  for watch, path in ["", "news/", "news/2026/", "newsletter/"] { index.put(watch, path) }
  folders = index.detach("news/")
  expect index.path_of(2) is none
  index.attach("old/news/", folders)
  expect index.paths.values().sorted() == ["", "newsletter/", "old/news/", "old/news/2026/"]
}

test "a path has one watch, and a watch one path" {
  var index = FolderIndex.new()
  for (watch, path) in [(1, "a/"), (2, "a/"), (2, "b/")] { index.put(watch, path) }
  expect index.path_of(1) is none and index.watches.keys() == ["b/"]
}
