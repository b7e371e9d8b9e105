// Follows a request log through its rotations.
//
// Each read looks at the log. There may be years of rotated files beside it, so those are listed
// less often, and only read if they've changed.
import file_details
import io
import unix
import ./compressed_logs { CompressedLogs }
import ./generations { Cursor, LogFile, Role, chunk_bytes }

// A read begins on no more rotated files once it has taken this much from them.
const max_rotated_bytes = 8 * chunk_bytes

// A server goes on writing to a rotated file until it's told to reopen its log.
const linger = 1m

// How long the next listing waits for each entry of the folder, and for each file that couldn't be
// read. That keeps the work to a few percent of a core.
const rest_per_entry = 100us
const rest_per_failure = 1ms
const max_rest = 30s

const suffix_characters = ascii_set("0123456789.-_")

pub type Follower {
  folder: Path,
  name: Text,
  // The files that had the log's name lately, by inode. They're kept open, so that their last lines
  // can be read even after they're compressed, removed or moved to another folder.
  held: Map<Int, Held> = Map(),
  has_started: Bool = false,
  log_stat: io.Stat? = none,  // As it was at the last read.
  listed_at: MonotonicTime? = none,
  rest: Duration = 0s,
  // The names of the rotated files that may have more lines.
  unread: List<Text> = [],
  // The rotated files that had no more, as they were then. A rename doesn't change a Stat.
  exhausted: Set<io.Stat> = Set(),
  compressed: CompressedLogs = CompressedLogs.new(),
}

type Held {
  file: io.File,
  last_active: MonotonicTime,
  has_been_read: Bool = false,  // While it had the log's name, and a whole line.
  copied: Copied? = none,
}

// One that lost the log's name before it was read may be a copy, as a rotated file may.
fn Held.former_role(self) -> Role {
  if @has_been_read { :replaced } else { :rotated }
}

// A file whose cursor has gone to a copy of its first `size` bytes. The server may still write to
// it, so it has this one instead.
data Copied { size: Size, cursor: Cursor }

pub fn Follower.new(folder: Path, name: Str) -> Follower { Follower { folder, name } }

// Such as access.log.1 or access.log-20270109, but not access.log.2.gz.
fn is_rotation_of(log: Str, name: Str) -> Bool {
  suffix = name.strip_prefix(log) else return false
  suffix.get(0) is some('.' | '-' | '_') and suffix.skip(0, suffix_characters) == suffix.size
}

fn is_compressed_rotation_of(log: Str, name: Str) -> Bool {
  is_rotation_of(log, name.strip_suffix(".gz") else return false)
}

// What a read did. Unpacking may take many reads before it comes to a new line.
pub type Progress = idle | advanced | unpacked

// Passes on some of the whole lines that `cursors` haven't covered, and advances those. A file that
// can't be read is reported. A rotated one doesn't hold up the others, but they all wait for the
// log itself.
pub fn Follower.read(
  edit self,
  edit cursors: List<Cursor>,
  each_line: fn([u8]),
  warn: fn(LogLine),
) -> Progress {
  // Nothing is changed in the logs' folder, or unpacked onto the disk.
  claim never uses files except [files.read]

  before = copy cursors
  now = Clock.monotonic()

  // A copy of the log may soon be compressed, so it's looked for as soon as the log is emptied.
  if @notice_rotation() or not @has_started { @hurry() }
  if not @is_resting(now) {
    @list_rotated(now, warn) catch e { warn("{e}") }
  }

  var has_failed = false
  current_inode = @hold_current(now) catch e {
    has_failed = true
    warn("{e}")
    none
  }

  for inode in @held.keys() {
    role: Role = if not @has_started {
      :resumed
    } else if inode == current_inode {
      :watched
    } else {
      @held[inode].former_role()
    }

    if @read_held(inode, role, edit cursors, each_line) catch e {
      has_failed = true
      warn("{e}")
      false
    } {
      @held[inode].last_active = now
    }
  }

  // Only the first read matches the log with a cursor from before the start, so one that fails is
  // begun again.
  if has_failed and not @has_started { @held.clear() } else { @has_started = true }
  @held.retain((_, held) => now - held.last_active < linger)

  // A rotated file may be a copy of the log. If it were read first, it would get a cursor of its
  // own, and its lines would be counted again when the log is read.
  if has_failed {
    return if cursors == before { :idle } else { :advanced }
  }

  var bytes_read = 0
  for name in replace(edit @unread, []) {
    if bytes_read >= max_rotated_bytes {
      @unread.push(name)
      continue
    }

    @read_rotated(name, edit cursors, line => {
      bytes_read += line.size
      each_line(line)
    }) catch e {
      @rest += rest_per_failure
      @compressed.note_failure()
      warn("{e}")
    }
  }

  // The plain files come first, since they're quicker to read and may be the same generations.
  if bytes_read < max_rotated_bytes and @read_compressed(edit cursors, each_line, warn) {
    return :unpacked
  }

  if cursors == before { :idle } else { :advanced }
}

// Has the next read look for changes in the rotated files, however lately the last one did.
pub fn Follower.hurry(edit self) { @listed_at = none }

fn Follower.is_resting(self, now: MonotonicTime) -> Bool {
  @listed_at is some(listed_at) and now - listed_at < min(@rest, max_rest)
}

// Returns whether the log has gone, been replaced or shrunk since the last call.
fn Follower.notice_rotation(edit self) -> Bool {
  // If this fails, so does opening the log, and that's reported.
  stat = io.stat(path_in(@folder, @name)) catch _ { none }
  former = replace(edit @log_stat, stat) else return false
  not (stat is some(latest) and latest.is_same_file(former) and latest.size >= former.size)
}

// Notes which of the rotated files, plain or compressed, are to be read.
fn Follower.list_rotated(edit self, now: MonotonicTime, warn: fn(LogLine)) {
  entries = io.list(@folder)
  (@listed_at, @rest) = (now, rest_per_entry * entries.size)
  files = entries.filter(entry => entry.stat.kind is :file)
  @compressed.note_listing(files.filter(file => is_compressed_rotation_of(@name, file.name)), warn)
  rotated = files.filter(file => is_rotation_of(@name, file.name))
  exhausted = replace(edit @exhausted, Set())
  @unread = []
  for entry in rotated {
    if exhausted.has(entry.stat) { @exhausted.add(entry.stat) } else { @unread.push(entry.name) }
  }
}

fn Follower.read_rotated(edit self, name: Str, edit cursors: List<Cursor>, each_line: fn([u8])) {
  file = open_in(@folder, name) else return

  // The name may have passed to another file since the listing, and this one may grow as it's read.
  stat = file.stat()
  if read_rotated_chunk(file, edit cursors, each_line) {
    @unread.push(name)
  } else {
    @exhausted.add(stat)
  }
}

fn Follower.read_compressed(
  edit self,
  edit cursors: List<Cursor>,
  each_line: fn([u8]),
  warn: fn(LogLine),
) -> Bool {
  @compressed.read(edit cursors, name => open_in(@folder, name), each_line, message => {
    @rest += rest_per_failure
    warn(message)
  })
}

// Returns the log's inode.
fn Follower.hold_current(edit self, now: MonotonicTime) -> Int? {
  file = try open_in(@folder, @name)
  inode = file.stat().inode
  has_been_read = @held.get(inode) is some(held) and held.has_been_read and held.copied is none
  @held[inode] = Held { file, last_active: now, has_been_read }
  inode
}

// Returns whether there was anything new.
fn Follower.read_held(
  edit self,
  inode: Int,
  role: Role,
  edit cursors: List<Cursor>,
  each_line: fn([u8]),
) -> Bool {
  log = generations.describe(@held[inode].file) else return false
  if role is :watched and not @held[inode].has_been_read { @take_over(log, edit cursors) }
  if role is not :rotated { @held[inode].has_been_read = true }

  edit held = @held[inode]
  if edit held.copied is some(copied) {
    return copied.cursor.read_chunk(held.file, log.size, each_line)
  }

  // Another file's cursor is taken over at a start only if that file is gone.
  is_successor = role is :resumed
    and generations.left_behind(cursors, log) is some(former)
    and @was_rotated(former.inode, former.created)
  at = generations.choose_cursor(edit cursors, log, if is_successor { :watched } else { role })
  edit cursor = cursors[at]
  if role is :watched { @skip_late_copying(log, edit cursor) }
  cursor.read_chunk(@held[inode].file, log.size, each_line)
}

// If the file that has just got the log's name is a copy of one that had it, it goes on from there.
fn Follower.take_over(edit self, log: LogFile, edit cursors: List<Cursor>) {
  for inode in @held.keys() {
    former = @held[inode]
    if inode == log.inode or former.copied is not none { continue }
    original = generations.describe(former.file) else continue
    if original.first_line_hash != log.first_line_hash { continue }
    size =
      copied_size(former.file, @held[log.inode].file, min(original.size, log.size)) else continue
    if @was_rotated(original.inode, original.created) { continue }

    at = generations.choose_cursor(edit cursors, original, former.former_role())
    cursor = generations.hand_over(edit cursors, at, original, log, size)
    @held[inode].copied = Copied { size, cursor }
    return
  }
}

// Whether a file is here under a rotated log's name. The next log is then a new one,
// however alike they begin.
fn Follower.was_rotated(self, inode: Int, created: Int?) -> Bool {
  entries = io.list(@folder) catch io.Error { reason: :denied, .. } { return false }
  entry = entries.first_where(each => {
    each.stat.inode == inode and is_rotation_of(@name, each.name)
  }) else return false

  file = open_in(@folder, entry.name) catch io.Error { reason: :denied, .. } { none }
  created is none or generations.created_at(file else return true) == created
}

// A copy may get the log's name before it's whole, or be followed by a fuller one. This moves its
// cursor past the lines that have since come from an original, and were counted there.
fn Follower.skip_late_copying(self, log: LogFile, edit cursor: Cursor) {
  for _, former in @held {
    copied = former.copied else continue
    end = min(copied.cursor.offset, log.size)
    if copied.cursor.first_line_hash == log.first_line_hash
        and copied.size <= cursor.offset < end
        and copied_size(former.file, @held[log.inode].file, end) is some(size) {
      cursor.offset = max(cursor.offset, size)
    }
  }
}

// Returns the size of the whole lines that two files begin with, going by the last chunk before
// `end`. A first line isn't enough if they then differ, since it may be a header.
fn copied_size(original: io.File, duplicate: io.File, end: Size) -> Size? {
  start = max(end - chunk_bytes, 0)
  one = try original.read_exact(start, end - start)
  other = try duplicate.read_exact(start, end - start)
  var same = 0
  while same < one.size and one[same] == other[same] { same += 1 }
  if same < one.size and one[..same].count(byte => byte == '\n') < 2 { return none }
  start + (try one[..same].find_last('\n')) + 1
}

// In the middle of a rotation, any of the names may be missing.
fn open_in(folder: Path, name: Str) -> io.File? {
  file_details.open_regular_file(path_in(folder, name)) catch io.Error { reason: :missing, .. } {
    none
  }
}

fn path_in(folder: Path, name: Str) -> Path {
  path: Path = "{folder}/{name}"
  path.any_links()
}

fn read_rotated_chunk(file: io.File, edit cursors: List<Cursor>, each_line: fn([u8])) -> Bool {
  log = generations.describe(file) else return false
  edit cursor = cursors[generations.choose_cursor(edit cursors, log, :rotated)]
  cursor.read_chunk(file, log.size, each_line)
}
