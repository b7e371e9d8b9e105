// Reads the log itself, and the files that had its name lately. Those are kept open, so that their
// last lines can be read even after they're compressed, removed or moved to another folder.
part log_copies

import io
import ./generations { Cursor, LogFile, Role, chunk_bytes }
import ./log_folder { LogFolder }

// A server goes on writing to a rotated file until it's told to reopen its log.
const linger = 1m

pub type HeldLogs {
  files: Map<Int, Held> = Map(),  // By inode.
  pub readonly has_started: Bool = false,
}

type Held {
  file: io.File,
  last_active: MonotonicTime,
  has_been_read: Bool = false,  // While it had the log's name, and a whole line.
  copied: Copied? = none,
}

// One that lost the log's name before it was read may be a copy, as a rotated file may.
fn Held.former_role(self) -> Role {
  if @has_been_read { :replaced } else { :rotated }
}

pub fn HeldLogs.new() -> HeldLogs { HeldLogs {} }

// Passes on up to a chunk of each file's new lines. Returns whether they could all be read.
pub fn HeldLogs.read(
  edit self,
  folder: LogFolder,
  now: MonotonicTime,
  edit cursors: List<Cursor>,
  each_line: fn([u8]),
  warn: fn(LogLine),
) -> Bool {
  var has_failed = false
  current_inode = @hold_current(folder, now) catch e {
    has_failed = true
    warn("{e}")
    none
  }

  for inode in @files.keys() {
    is_current = inode == current_inode
    has_grown = @read_file(folder, inode, is_current, edit cursors, each_line) catch e {
      has_failed = true
      warn("{e}")
      false
    }

    if has_grown { @files[inode].last_active = now }
  }

  // Only the first read matches the log with a cursor from before the start, so one that fails is
  // begun again.
  if has_failed and not @has_started { @files.clear() } else { @has_started = true }
  @files.retain((_, held) => now - held.last_active < linger)
  not has_failed
}

// Returns the log's inode.
fn HeldLogs.hold_current(edit self, folder: LogFolder, now: MonotonicTime) -> Int? {
  file = try folder.open(folder.log_name)
  inode = file.stat().inode
  has_been_read = @files.get(inode) is some(held) and held.has_been_read and held.copied is none
  @files[inode] = Held { file, last_active: now, has_been_read }
  inode
}

// Returns whether there was anything new.
fn HeldLogs.read_file(
  edit self,
  folder: LogFolder,
  inode: Int,
  is_current: Bool,
  edit cursors: List<Cursor>,
  each_line: fn([u8]),
) -> Bool {
  log = generations.describe(@files[inode].file) else return false
  edit held = @files[inode]
  if edit held.copied is some(copied) {
    return copied.cursor.read_chunk(held.file, log.size, each_line)
  }

  at = if is_current {
    @cursor_of_current(folder, log, edit cursors)
  } else {
    generations.choose_cursor(edit cursors, log, held.former_role())
  }

  cursors[at].read_chunk(@files[inode].file, log.size, each_line)
}
