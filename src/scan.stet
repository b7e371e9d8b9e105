// Looks at the site's files.
import io
import system
import tasks
import unix
import ./addresses { Address }
import ./site { FileId, Tree }

// Returns the tree that's below `top` now, given that only the `touched` parts of `known` may have
// changed. The disk may change during the look, and the events for that then lead to another one.
pub fn look(top: Path, known: Tree, touched: Set<Address>) -> Tree {
  folder = io.Folder.open_to_read(top) catch io.Error { reason: :missing | :not_folder, .. } {
    return Tree {}
  }

  var found = Tree {}, unreadable = Set<Address>()
  places = touched.keys().filter(place => {
    not addresses.with_folders(place)[1..].any(above => touched.has(above))
  })

  visit_all(folder, places, edit found, edit unreadable)

  // A file can turn up before the event for its leaving has been read. If it stayed at its old
  // address too, it would pass for a hard link, and the move for a deletion.
  arrived = site.arrivals(known, found)
  var doubted = List<Address>()
  for address, file in known.pages {
    if not is_unchecked(address, touched, unreadable) { continue }
    if arrived.has(file) { doubted.push(address) } else { found.pages[address] = file }
  }

  visit_all(folder, doubted, edit found, edit unreadable)
  for address in doubted {
    if addresses.is_within(address, unreadable) { found.pages[address] = known.pages[address] }
  }

  for address in known.links {
    if is_unchecked(address, touched, unreadable) { found.links.add(address) }
  }

  found
}

fn visit_all(
  top: io.Folder,
  take places: List<Address>,
  edit found: Tree,
  edit unreadable: Set<Address>,
) {
  var waiting = places
  while waiting.pop() is some(address) {
    visit(top, address, edit found, edit waiting) catch e {
      match e.reason {
        // It was removed or replaced a moment ago.
        :missing | :not_folder | :is_folder | :not_file | :link => {}
        :denied | :invalid => {
          Log.line("can't look at {e}")
          unreadable.add(address)
        }
        else => fail e
      }
    }
  }
}

// Returns none if there's no longer a file at this address.
pub fn file_at(top: Path, address: Str) -> FileId? {
  folder = io.Folder.open_to_read(top)
  path = addresses.file_path(address)
  stat = try folder.stat(path)
  if stat.kind is :file { identify(folder, path, stat) } else { none }
}

// A disk's clock may only move on every 10 ms.
const max_disk_tick = 20ms

// The pages that were made so lately that the next file to get one's inode number would have its
// stamp too. They're kept open, which keeps those numbers from being used again.
pub type YoungPages { files: List<io.File> }

pub fn YoungPages.hold(top: Path, tree: Tree) -> YoungPages {
  now = Clock.now()
  var files = List<io.File>()
  for address, file in tree.pages {
    made = file.stamp.moment() else continue
    if (now - made).abs() >= max_disk_tick { continue }

    // A page that can't be opened has most likely just changed, and will be looked at again.
    path = addresses.file_path(address)
    files.push(io.Folder.open_to_read(top).open(path) catch _ { continue })
  }

  YoungPages { files }
}

// Waits until any file that's made will have a later stamp.
pub fn YoungPages.release(take self) {
  if not @files.is_empty() { _ = tasks.sleep(max_disk_tick) }
}

// Being unable to see a page doesn't show that it was deleted.
fn is_unchecked(address: Str, touched: Set<Address>, unreadable: Set<Address>) -> Bool {
  not addresses.is_within(address, touched) or addresses.is_within(address, unreadable)
}

fn visit(top: io.Folder, address: Str, edit found: Tree, edit waiting: List<Address>) {
  path = addresses.file_path(address)
  stat = top.stat(path) else return
  match stat.kind {
    :file => found.pages[address] = identify(top, path, stat)
    :link => found.links.add(address)
    :folder => for name in top.list_names(path) {
      raw_name = system.raw_name_bytes(name)
      if not addresses.ends_in_hidden_name(raw_name) {
        waiting.push(address + addresses.of_file(raw_name))
      }
    }
    :pipe | :socket | :char_device | :block_device | :unknown => {}
  }
}

fn identify(top: io.Folder, path: Str, stat: io.Stat) -> FileId {
  // Only an open file tells when it was created.
  file = top.open(path) catch io.Error { reason: :denied, .. } { return id_by_modification(stat) }
  opened = file.stat()
  match FileInfo.id_of(file.handle) {
    :ok(identity) if identity.created is some(nanos) => FileId {
      inode: opened.inode,
      stamp: :created(nanos),
    }
    :ok(_) | :unsupported => id_by_modification(opened)
    :failed(reason) => fail file.error(reason)
  }
}

fn id_by_modification(stat: io.Stat) -> FileId {
  time = stat.modified
  FileId { inode: stat.inode, stamp: :modified(time.seconds, time.subsecond_nanos, stat.size) }
}
