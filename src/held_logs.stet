// Reads the log itself, and the files that had its name lately. Those are kept open, so that their
// last lines can be read even after they're compressed, removed or moved to another folder.
import io
import ./generations { Cursor, LogFile, Role, chunk_bytes }
import ./log_folder { LogFolder }

// A server goes on writing to a rotated file until it's told to reopen its log.
const linger = 1m

pub type HeldLogs {
  files: Map<Int, Held> = Map(),  // By inode.
  pub readonly has_started: Bool = false,
}

type Held {
  file: io.File,
  last_active: MonotonicTime,
  has_been_read: Bool = false,  // While it had the log's name, and a whole line.
  copied: Copied? = none,
}

// One that lost the log's name before it was read may be a copy, as a rotated file may.
fn Held.former_role(self) -> Role {
  if @has_been_read { :replaced } else { :rotated }
}

// A file whose cursor has gone to a copy of its first `size` bytes. The server may still write to
// it, so it has this one instead.
data Copied { size: Size, cursor: Cursor }

pub fn HeldLogs.new() -> HeldLogs { HeldLogs {} }

// Passes on up to a chunk of each file's new lines. Returns whether they could all be read.
pub fn HeldLogs.read(
  edit self,
  folder: LogFolder,
  now: MonotonicTime,
  edit cursors: List<Cursor>,
  each_line: fn([u8]),
  warn: fn(LogLine),
) -> Bool {
  var has_failed = false
  current_inode = @hold_current(folder, now) catch e {
    has_failed = true
    warn("{e}")
    none
  }

  for inode in @files.keys() {
    role: Role = if not @has_started {
      :resumed
    } else if inode == current_inode {
      :watched
    } else {
      @files[inode].former_role()
    }

    has_grown = @read_file(folder, inode, role, edit cursors, each_line) catch e {
      has_failed = true
      warn("{e}")
      false
    }

    if has_grown { @files[inode].last_active = now }
  }

  // Only the first read matches the log with a cursor from before the start, so one that fails is
  // begun again.
  if has_failed and not @has_started { @files.clear() } else { @has_started = true }
  @files.retain((_, held) => now - held.last_active < linger)
  not has_failed
}

// Returns the log's inode.
fn HeldLogs.hold_current(edit self, folder: LogFolder, now: MonotonicTime) -> Int? {
  file = try folder.open(folder.log_name)
  inode = file.stat().inode
  has_been_read = @files.get(inode) is some(held) and held.has_been_read and held.copied is none
  @files[inode] = Held { file, last_active: now, has_been_read }
  inode
}

// Returns whether there was anything new.
fn HeldLogs.read_file(
  edit self,
  folder: LogFolder,
  inode: Int,
  role: Role,
  edit cursors: List<Cursor>,
  each_line: fn([u8]),
) -> Bool {
  log = generations.describe(@files[inode].file) else return false
  if role is :watched and not @files[inode].has_been_read { @take_over(folder, log, edit cursors) }
  if role is not :rotated { @files[inode].has_been_read = true }

  edit held = @files[inode]
  if edit held.copied is some(copied) {
    return copied.cursor.read_chunk(held.file, log.size, each_line)
  }

  // Another file's cursor is taken over at a start only if that file is gone.
  is_successor = role is :resumed
    and generations.left_behind(cursors, log) is some(former)
    and was_rotated(folder, former.inode, former.created)
  at = generations.choose_cursor(edit cursors, log, if is_successor { :watched } else { role })
  edit cursor = cursors[at]
  if role is :watched { @skip_late_copying(log, edit cursor) }
  cursor.read_chunk(@files[inode].file, log.size, each_line)
}

// If the file that has just got the log's name is a copy of one that had it, it goes on from there.
fn HeldLogs.take_over(edit self, folder: LogFolder, log: LogFile, edit cursors: List<Cursor>) {
  for inode in @files.keys() {
    former = @files[inode]
    if inode == log.inode or former.copied is not none { continue }
    original = generations.describe(former.file) else continue
    if original.first_line_hash != log.first_line_hash { continue }
    size =
      copied_size(former.file, @files[log.inode].file, min(original.size, log.size)) else continue
    if was_rotated(folder, original.inode, original.created) { continue }

    at = generations.choose_cursor(edit cursors, original, former.former_role())
    cursor = generations.hand_over(edit cursors, at, original, log, size)
    @files[inode].copied = Copied { size, cursor }
    return
  }
}

// Whether a file is here under a rotated log's name. The next log is then a new one,
// however alike they begin.
fn was_rotated(folder: LogFolder, inode: Int, created: Int?) -> Bool {
  entries = io.list(folder.path) catch io.Error { reason: :denied, .. } { return false }
  entry = entries.first_where(each => {
    each.stat.inode == inode and folder.is_rotation(each.name)
  }) else return false

  file = folder.open(entry.name) catch io.Error { reason: :denied, .. } { none }
  created is none or generations.created_at(file else return true) == created
}

// A copy may get the log's name before it's whole, or be followed by a fuller one. This moves its
// cursor past the lines that have since come from an original, and were counted there.
fn HeldLogs.skip_late_copying(self, log: LogFile, edit cursor: Cursor) {
  for _, former in @files {
    copied = former.copied else continue
    end = min(copied.cursor.offset, log.size)
    if copied.cursor.first_line_hash == log.first_line_hash
        and copied.size <= cursor.offset < end
        and copied_size(former.file, @files[log.inode].file, end) is some(size) {
      cursor.offset = max(cursor.offset, size)
    }
  }
}

// Returns the size of the whole lines that two files begin with, going by the last chunk before
// `end`. A first line isn't enough if they then differ, since it may be a header.
fn copied_size(original: io.File, duplicate: io.File, end: Size) -> Size? {
  start = max(end - chunk_bytes, 0)
  one = try original.read_exact(start, end - start)
  other = try duplicate.read_exact(start, end - start)
  var same = 0
  while same < one.size and one[same] == other[same] { same += 1 }
  if same < one.size and one[..same].count(byte => byte == '\n') < 2 { return none }
  start + (try one[..same].find_last('\n')) + 1
}
