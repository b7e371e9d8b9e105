// The kernel's reports of changes to the site's tree, each named by its path below the site. They
// carry on when the site's own folder is replaced, or is a link that's pointed at a new release.
//
// This doesn't use file_watch, which starts afresh on a folder that's renamed, and so drops the
// renames that are made inside it meanwhile. Those may be the only proof of a move.
import io
import system
import tasks
import unix
import ./addresses
import ./folder_index { Detached, FolderIndex }

pub type TreeEvents { top: Path, session: Session? = none }

// The watches on one folder that the site's path has led to.
type Session {
  top: Path,
  top_stat: io.Stat,
  kernel: unix.Watcher,
  folders: FolderIndex = FolderIndex.new(),
  // The folders that have lost their names, by the number of the rename.
  leaving: Map<Int, Leaving> = Map(),
  // Where the disk had a folder that the index has elsewhere. Usually that's because the event for
  // its rename hasn't been read yet, and moving it early would misname the events before that one.
  disputed: Set<Text> = Set(),
  // The hidden and backup names that pages or their folders have been renamed to, by watch.
  set_aside: Set<(Int, List<u8>)> = Set(),
  last_move: Int? = none,       // The latest rename whose first half was reported.
  is_up_to_date: Bool = false,  // The last read found the kernel's queue empty.
}

type Leaving { folders: List<Detached>, since: MonotonicTime }

// The two halves of a rename can come in different reads. After this long, no second half is
// coming.
const max_rename_time = 1s

// A wait of no time at all wouldn't read the queue, and a longer one seldom ends on a busy site.
const shortest_wait = 1ms

pub data OutOfWatches {}

pub OutOfWatches is Shown {
  fn text(self) -> LogLine {
    "can't watch every folder: raise fs.inotify.max_user_watches"
  }
}

const events_lost = unix.Change { id: -1, kind: :events_lost }

// Nothing is watched until the first call of `next`, which reports that events were lost.
pub fn TreeEvents.new(top: Path) -> TreeEvents { TreeEvents { top } }

// Returns the changes that have come, or that come within `wait`. When a folder arrives, each file
// in it is reported too, with `was_listed`: as :created if the folder wasn't being watched, and
// otherwise as :moved_here. Hidden and backup names are only in the renames of what was a page.
pub fn TreeEvents.next(edit self, wait: Duration) -> List<unix.Change> {
  // Linux doesn't say when the path comes to lead to another folder.
  top = io.stat(@top) catch io.Error { reason: :not_folder, .. } { none }
  if edit @session is some(session) {
    if top is some(stat) and stat.is_same_file(session.top_stat) {
      changes = session.read(wait)
      if not changes.any(change => change.kind is :events_lost) { return changes }
      @session = none
      return changes + @next(wait)
    }

    @session = none
    return [events_lost]
  }

  if top is some(stat) and stat.kind is :folder {
    @session = Session.start(@top, stat)
    if @session is not none { return [events_lost] }
  }

  _ = tasks.sleep(wait)
  []
}

// Returns some of the changes that have already come, or none if there are no more. A failure
// counts as a loss of events, and `next` fails with it if it lasts.
pub fn TreeEvents.next_queued(edit self) -> List<unix.Change>? {
  if @session is none { return none }
  changes = @next(shortest_wait) catch _ {
    @session = none
    return [events_lost]
  }

  if changes.is_empty() and @session?.is_up_to_date == true { none } else { changes }
}

// Returns none if the folder is out of reach, since no event would say when that changed.
fn Session.start(top: Path, top_stat: io.Stat) -> Session? {
  var session = match Watch.open() {
    :ok(kernel) => Session { top, top_stat, kernel }
    :failed(reason) => fail io.error(top, reason)
  }

  session.watch_below("", is_up_to_date: true, _ => {})
  if session.folders.is_empty() { none } else { session }
}

fn Session.read(edit self, wait: Duration) -> List<unix.Change> {
  @is_up_to_date = false
  reported = match tasks.limit_waits(wait, () => Watch.read(@kernel)) {
    :ok(changes) => changes
    :timed_out => []
    // The time ran out before the read began, which says nothing of the queue.
    :canceled => return []
    :failed(reason) => fail io.error(@top, reason)
    :malformed => return [events_lost]
  }

  var changes = List<unix.Change>(), to_visit = Set<Text>()
  for change in reported {
    if change.kind is :events_lost { return changes + [events_lost] }
    is_hidden = addresses.ends_in_hidden_name(change.name)
    if is_hidden and not @follow_set_aside(change) { continue }
    path = (@folders.path_of(change.id) else continue) + system.decode_file_name(change.name)
    if change.kind is :moved_away { @last_move = change.move_id }
    if change.kind is :watch_ended {
      // The folder was removed, moved or unmounted, and something else may be there now.
      if path == "" { return changes + [events_lost] }
      to_visit.add(path)
    } else if path == "" and change.kind is :metadata_changed {
      // No folder above reports this of the site's own.
      to_visit.add(path)
    } else if change.is_folder and not change.name.is_empty() and not is_hidden {
      folder = path + "/"
      @follow_folder(folder, change)

      // A change of mode may have made the folder readable.
      if change.kind is :created | :moved_here | :metadata_changed { to_visit.add(folder) }
    }

    changes.push(unix.Change { ..change, name: name_of(path) })
  }

  @release_departed()
  @is_up_to_date = reported.is_empty()
  if @is_up_to_date {
    to_visit = replace(edit @disputed, Set())
    changes =
      to_visit.map(folder => unix.Change { id: -1, kind: :metadata_changed, name: name_of(folder) })
  }

  for folder in to_visit {
    @watch_below(folder, @is_up_to_date, change => changes.push(change))
  }

  changes
}

// Returns whether a change to a hidden or backup name is a rename of something that was a page.
fn Session.follow_set_aside(edit self, change: unix.Change) -> Bool {
  if change.kind is not :moved_here | :moved_away | :removed { return false }
  name = (change.id, change.name)
  was_set_aside = @set_aside.swap_remove(name)
  if change.kind is :moved_here and change.move_id == @last_move {
    @set_aside.add(name)
    return true
  }

  was_set_aside and change.kind is :moved_away
}

fn name_of(path: Str) -> List<u8> { system.raw_name_bytes(path.trim_suffix("/")) }

fn Session.follow_folder(edit self, folder: Str, change: unix.Change) {
  match change.kind {
    :removed => _ = @folders.detach(folder)
    :moved_away => @leaving[change.move_id] = Leaving {
      folders: @folders.detach(folder),
      since: Clock.monotonic(),
    }
    :moved_here => if @leaving.swap_remove(change.move_id) is some(moved) {
      @folders.attach(folder, moved.folders)
    }
    else => {}
  }
}

// Stops watching the folders that have left the site, and haven't come back.
fn Session.release_departed(edit self) {
  now = Clock.monotonic()
  for _, departed in @leaving {
    if now - departed.since < max_rename_time { continue }
    for folder in departed.folders {
      // This fails for a folder that has since been removed, whose watch has ended anyway.
      if @folders.path_of(folder.watch) is none { _ = Watch.remove(@kernel, folder.watch) }
    }
  }

  @leaving.retain((_, departed) => now - departed.since < max_rename_time)
}

// Watches a folder and those below it, and reports their files. If one is renamed meanwhile, the
// event for that leads to another visit.
fn Session.watch_below(edit self, first: Str, is_up_to_date: Bool, report: fn(unix.Change)) {
  var waiting: List<Text> = [first]
  while waiting.pop() is some(folder) {
    // The watch comes before the listing, so that no file can arrive unseen between the two.
    path = if folder == "" { @top } else { @top.inside(folder.trim_suffix("/")) else continue }
    watch = match Watch.add(@kernel, path) {
      :ok(id) => id
      :failed(reason) if is_out_of_reach(reason) => continue
      // Linux reports this as a full disk.
      :failed(:full) => fail OutOfWatches {}
      :failed(reason) => fail io.error(path, reason)
    }

    if not is_up_to_date and @folders.path_of(watch) is some(known) and known != folder {
      @disputed.add(folder)
      continue
    }

    kind: unix.ChangeKind = if @folders.path_of(watch) is none { :created } else { :moved_here }
    @folders.put(watch, folder)
    entries = io.list(path) catch e {
      if is_out_of_reach(e.reason) { continue } else { fail e }
    }

    for entry in entries {
      name = system.raw_name_bytes(folder + entry.name)
      if addresses.ends_in_hidden_name(name) { continue }
      if entry.stat.kind is :folder {
        waiting.push("{folder}{entry.name}/")
      } else {
        report(unix.Change { id: watch, kind, name, was_listed: true })
      }
    }
  }
}

// Whether a folder has gone, or can't be read. The look at the tree complains of the latter.
fn is_out_of_reach(reason: system.FsError) -> Bool {
  reason is :missing | :not_folder | :link | :denied | :invalid
}
