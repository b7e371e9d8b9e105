// How an editor's command reaches the watcher, and gets its answer. Both go by files in the state
// folder, so whoever may write there may decide, and nobody else.
//
// The watcher locks the folder while it takes orders, and a command locks its order while it waits.
// So each can tell that the other has gone, however it ended.
import bytes { Bytes }
import codec
import file_details
import io
import tasks
import ./orders { Order }

pub type Answer = done(output: Text) | failed(reason: Text)

Answer is Bytes

pub const unconfirmed = "the watcher stopped or can't save; see `decisions` for what took effect"

// An order's file is named by this and a random number, and its other files add an ending to that.
const prefix = ".order-"
const answer_ending = ".answer"

const rest_between_looks_for_answer = 20ms

// A command that's testing the folder's lock holds it for an instant.
const max_lock_wait = 100ms

fn answer_name(order_name: Str) -> Text { order_name + answer_ending }

// Gives the order to the watcher of this state folder, and waits for its answer.
pub fn submit(state: Path, order: Order) -> Answer {
  if not io.exists(state) or not is_open(state) { return :failed("no watcher is running") }

  folder = io.Folder.open_to_edit(state)
  name = prefix + codec.hex(Random.bytes(16))
  _held = post(folder, name, bytes.encode(order))
  answer = wait_for_answer(state, folder, name)
  tidy_away(folder, name)
  answer else :failed(unconfirmed)
}

fn wait_for_answer(state: Path, folder: io.Folder, name: Str) -> Answer? {
  while tasks.sleep(rest_between_looks_for_answer) is :woke {
    // This comes first, since the watcher may answer just before it stops.
    is_dropped = not is_open(state) or not folder.exists(name)
    posted = folder.read(answer_name(name)) catch io.Error { reason: :missing, .. } {
      if is_dropped { break } else { continue }
    }

    return bytes.try_decode<Answer>(posted) else :failed("the watcher is of another version")
  }

  none
}

fn is_open(state: Path) -> Bool {
  _lock = io.lock("{state}/", 0s, shared: true) catch io.Error { reason: :busy, .. } { return true }
  false
}

// Makes a file that appears whole, and is locked until the result is dropped.
fn post(folder: io.Folder, name: Str, contents: [u8]) -> io.File {
  draft = "{name}.draft"
  file = folder.create_new(draft, replacing: none)
  {
    file.lock()

    // The watcher and the editors may be different users, with any umask.
    file_details.set_metadata(file, mode: 0o644)
    file.add(contents)
    folder.rename(draft, name, durable: false)
  } catch e {
    discard(folder, draft)
    fail e
  }

  file
}

fn tidy_away(folder: io.Folder, order_name: Str) {
  discard(folder, answer_name(order_name))
  discard(folder, order_name)
}

// A file that nobody is waiting on does no harm if it stays, and the next watcher tries again.
fn discard(folder: io.Folder, name: Str) {
  folder.remove(name, durable: false) catch _ {}
}

// Returns an order's contents, or none if no command is waiting on it.
fn read_if_held(folder: io.Folder, name: Str) -> List<u8>? {
  file = folder.open(name) catch io.Error { reason: :missing, .. } { return none }
  file.lock(0s, shared: true) catch io.Error { reason: :busy, .. } { return file.read_all() }
  none
}

// The watcher's end. If anything fails, it closes until the next `collect`. That takes no writing,
// so even on a broken disk the commands find out, and don't wait for ever.
pub type Inbox {
  state: Path,
  lock: io.Lock? = none,
  // The orders that have been collected, and not yet taken, by the names of their files.
  waiting: Map<Text, Order> = Map(),
  // Those, and the ones that have been taken and are still in the folder.
  seen: Set<Text> = Set(),
}

// Only the process that holds the store's lock may make one.
pub fn Inbox.new(state: Path) -> Inbox {
  var inbox = Inbox { state }

  // If this fails, `collect` tries again, and says why.
  inbox.open() catch _ {}
  inbox
}

fn Inbox.open(edit self) {
  // An earlier order may have been carried out already, so it's dropped. Its command notices that.
  folder = io.Folder.open_to_edit(@state)
  for name in folder.list_names().filter(name => name.starts_with(prefix)) {
    folder.remove(name, durable: false) catch e {
      if read_if_held(folder, name) is not none { fail e }
    }
  }

  @lock = folder.lock(max_lock_wait)
}

fn Inbox.close(edit self) { (@lock, @waiting, @seen) = (none, Map(), Set()) }

// Looks for new orders, and drops those whose commands have ended. Returns whether any are new.
pub fn Inbox.collect(edit self) -> Bool {
  @read_folder() catch e {
    @close()
    fail e
  }
}

fn Inbox.read_folder(edit self) -> Bool {
  if @lock is none { @open() }
  folder = io.Folder.open_to_edit(@state)
  var held = Set<Text>(), has_new = false
  for file_name in folder.list_names() {
    // In a folder with the sticky bit, a command can't remove its answer.
    name = file_name.trim_suffix(answer_ending)
    if not name.starts_with(prefix) or name[prefix.size..].has('.') or held.has(name) { continue }
    contents = read_if_held(folder, name) else {
      tidy_away(folder, name)
      continue
    }

    held.add(name)
    if @seen.has(name) { continue }
    if bytes.try_decode<Order>(contents) is some(order) {
      @waiting[name] = order
      has_new = true
    } else {
      @answer(name, :failed("the watcher is of another version"))
    }
  }

  @waiting.retain((name, _) => held.has(name))
  @seen = held
  has_new
}

// Each order is only given out once.
pub fn Inbox.take_waiting(edit self) -> Map<Text, Order> { replace(edit @waiting, Map()) }

pub fn Inbox.answer(edit self, name: Str, answer: Answer) {
  _ = post(io.Folder.open_to_edit(@state), answer_name(name), bytes.encode(answer)) catch e {
    @close()
    fail e
  }
}
