// Decides which of the compressed logs to unpack next, and warns of those that are damaged.
import io
import ./generations { Cursor, chunk_bytes }
import ./unpacking { Unpacker }

// The files take turns, so that a huge one doesn't hold up the rest. Each may hold a chunk.
const max_open = 8

// A file that has changed has to be unpacked from its start again, and one that's being written
// keeps changing. Resting for this long keeps that to a small part of a core.
const min_rest = 1s
const rest_per_chunk = 20ms
const max_rest = 30s

// A file that hasn't changed for this long is no longer being written.
const quiet_time = 10s

// A file that can't be read may be one that an archive was joined from, and so has to be known
// first. The others wait for it to be tried again, but only for this long.
const patience = 1s

pub type CompressedLogs {
  unread: List<Text> = [],  // By name, with the next one last.
  open: Deque<Turn> = Deque(),
  last_passes: Map<Inode, Pass> = Map(),
  has_failed: Bool = false,  // Since the last listing.
  failing_since: MonotonicTime? = none,
}

type Turn { name: Text, unpacker: Unpacker }

// One go through a file. `damage` is what has yet to be warned of.
type Pass {
  name: Text,
  exhausted: io.Stat?,  // The file as it was, if it had no more.
  damage: LogLine? = none,
  ended_at: MonotonicTime,
  rest: Duration,
}

data Inode { device: Int, number: Int }

fn inode_of(stat: io.Stat) -> Inode { Inode { device: stat.device, number: stat.inode } }

pub fn CompressedLogs.new() -> CompressedLogs { CompressedLogs {} }

// Takes all of the compressed logs that there are now, and notes which are to be read.
pub fn CompressedLogs.note_listing(edit self, entries: [io.Entry], warn: fn(LogLine)) {
  now = Clock.monotonic()
  if not replace(edit @has_failed, false) { @failing_since = none }
  present = Set.of(entries.map(entry => inode_of(entry.stat)))
  @last_passes.retain((inode, _) => present.has(inode))
  for entry in entries {
    if edit @last_passes.get(inode_of(entry.stat)) is some(pass) { pass.warn_if_quiet(entry, warn) }
  }

  // The smallest come first, so the files that an archive was joined from are known before it is.
  due = entries.filter(entry => @is_due(entry, now))
  @unread = due.sorted_by(entry => -entry.stat.size).map(entry => entry.name)
}

fn CompressedLogs.is_due(self, entry: io.Entry, now: MonotonicTime) -> Bool {
  if @open.any(turn => turn.unpacker.stat.is_same_file(entry.stat)) { return false }
  pass = @last_passes.get(inode_of(entry.stat)) else return true

  // Under another name, it may be a new file that has been given the old one's inode.
  pass.exhausted != entry.stat and (pass.name != entry.name or now - pass.ended_at >= pass.rest)
}

// A file that's still being written looks like one that's cut short. Its time may be wrong, so
// it's also enough that it has stayed as it was since the pass.
fn Pass.warn_if_quiet(edit self, entry: io.Entry, warn: fn(LogLine)) {
  if @damage is none or @exhausted != entry.stat { return }
  quiet_for = max(Clock.now() - entry.stat.modified.moment(), Clock.monotonic() - @ended_at)
  if quiet_for >= quiet_time and @damage.take() is some(damage) {
    warn("{entry.name} is damaged or cut short: {damage}")
  }
}

// Takes note that a rotated file of either kind couldn't be read.
pub fn CompressedLogs.note_failure(edit self) {
  (@has_failed, @failing_since) = (true, @failing_since else Clock.monotonic())
}

fn CompressedLogs.is_waiting_for_retry(self) -> Bool {
  @has_failed and @failing_since is some(since) and Clock.monotonic() - since < patience
}

// Does about a chunk of work, as `Unpacker.read` counts it. Returns whether there was any to do.
pub fn CompressedLogs.read(
  edit self,
  edit cursors: List<Cursor>,
  open_file: fn(Str) -> io.File? fails io.Error,
  each_line: fn([u8]),
  warn: fn(LogLine),
) -> Bool {
  var work = 0
  while work < chunk_bytes and not @is_waiting_for_retry() {
    if @open.size < max_open and @unread.pop() is some(name) {
      @begin(name, open_file) catch e {
        @note_failure()
        warn("{e}")
        continue
      }
    } else if @open.is_empty() {
      break
    }

    var turn = @open.pop_front() else continue
    work_before = turn.unpacker.work
    has_failed = {
      turn.unpacker.read(edit cursors, each_line)
      false
    } catch e {
      @note_failure()
      warn("{e}")
      true
    }

    work += turn.unpacker.work - work_before
    if has_failed or turn.unpacker.ending is not none {
      @end(turn, warn)
    } else {
      @open.push_back(turn)
    }
  }

  work > 0
}

fn CompressedLogs.begin(edit self, name: Str, open_file: fn(Str) -> io.File? fails io.Error) {
  unpacker = Unpacker.new(open_file(name) else return)

  // The name may have passed to another file since the listing.
  if @is_due(io.Entry { name, stat: unpacker.stat }, Clock.monotonic()) {
    @open.push_front(Turn { name, unpacker })
  }
}

fn CompressedLogs.end(edit self, turn: Turn, warn: fn(LogLine)) {
  (name, unpacker) = (turn.name, turn.unpacker)
  least_rest = if @is_waiting_for_retry() { 0s } else { min_rest }
  rest = min(least_rest + rest_per_chunk * (unpacker.work / chunk_bytes), max_rest)
  var pass = Pass { name, exhausted: unpacker.stat, ended_at: Clock.monotonic(), rest }
  match unpacker.ending {
    some(:sound) => {}
    some(:damaged(damage)) => pass.damage = "{damage}"
    some(:interrupted) | none => pass.exhausted = none
  }

  pass.warn_if_quiet(io.Entry { name, stat: unpacker.stat }, warn)
  @last_passes[inode_of(unpacker.stat)] = pass
}
