// Recognizes that the file with the log's name is a copy of one that had it, as when a tool syncs
// logs. A copy goes on from where its original was read, and any other file is read from its start.
//
// A file is a copy if it begins as the original does, unless that's still here as a rotated log.
part of held_logs

// What's kept of a held file whose cursor has gone to a copy of its first `size` bytes. The server
// may still write to it, so it has this cursor instead.
data Copied { size: Size, cursor: Cursor }

// A held file, and how many of its first bytes the log is a copy of.
data Original { file: LogFile, copied_size: Size }

// No file has this inode number.
const no_inode = 0

// Returns the position of the cursor that the file with the log's name goes on from.
fn HeldLogs.cursor_of_current(
  edit self,
  folder: LogFolder,
  log: LogFile,
  edit cursors: List<Cursor>,
) -> Int {
  // At a start, all that's left of an original is its cursor.
  if not @has_started {
    @files[log.inode].has_been_read = true
    return resume(folder, log, edit cursors)
  }

  // After that, an original is still held when its copy is first read, so the two can be compared.
  if not @files[log.inode].has_been_read and @find_original(folder, log) is some(original) {
    @hand_over(original, log, edit cursors)
  }

  @files[log.inode].has_been_read = true
  at = generations.choose_cursor(edit cursors, log, :current)
  @skip_late_copying(log, edit cursors[at])
  at
}

// While the watcher was down, the log may have been synced or moved to another disk, or have lost
// its end in a power cut.
fn resume(folder: LogFolder, log: LogFile, edit cursors: List<Cursor>) -> Int {
  at = generations.own_cursor(cursors, log)
    else cursor_of_original(folder, log, cursors)
    else return generations.add_cursor(edit cursors, log)
  cursors[at].give_to(log)
  at
}

fn cursor_of_original(folder: LogFolder, log: LogFile, cursors: [Cursor]) -> Int? {
  at = try cursors.find_last_where(each => each.first_line_hash == log.first_line_hash)
  if was_rotated(folder, cursors[at].inode, cursors[at].created) { none } else { at }
}

fn HeldLogs.find_original(self, folder: LogFolder, log: LogFile) -> Original? {
  for inode, held in @files {
    if inode == log.inode or held.copied is not none { continue }
    file = generations.describe(held.file) else continue
    if file.first_line_hash != log.first_line_hash { continue }
    end = min(file.size, log.size)
    copied_size = shared_size(held.file, @files[log.inode].file, end) else continue
    if not was_rotated(folder, file.inode, file.created) { return Original { file, copied_size } }
  }

  none
}

// Gives the original's cursor to the log, and has the original go on with one of its own.
fn HeldLogs.hand_over(edit self, original: Original, log: LogFile, edit cursors: List<Cursor>) {
  Original { file, copied_size } = original
  edit held = @files[file.inode]
  edit cursor = cursors[generations.choose_cursor(edit cursors, file, held.former_role())]
  read_to = cursor.offset
  held.copied = Copied { size: copied_size, cursor: file.cursor_at(max(read_to, copied_size)) }
  if copied_size == file.size {
    cursor.give_to(log)
  } else {
    // What only the original has may turn up in a compressed log, under a reused inode number.
    (cursor.inode, cursor.offset) = (no_inode, max(read_to, file.size))
    cursors.push(log.cursor_at(min(read_to, copied_size)))
  }
}

// A copy may get the log's name before it's whole, or be followed by a fuller one. This moves its
// cursor past the lines that have since come from an original, and were counted there.
fn HeldLogs.skip_late_copying(self, log: LogFile, edit cursor: Cursor) {
  for _, held in @files {
    copied = held.copied else continue
    end = min(copied.cursor.offset, log.size)
    if copied.cursor.first_line_hash == log.first_line_hash
        and copied.size <= cursor.offset < end
        and shared_size(held.file, @files[log.inode].file, end) is some(size) {
      cursor.offset = max(cursor.offset, size)
    }
  }
}

// Whether a file is here under a rotated log's name. The next log is then a new one, however alike
// they begin.
fn was_rotated(folder: LogFolder, inode: Int, created: Int?) -> Bool {
  entries = io.list(folder.path) catch io.Error { reason: :denied, .. } { return false }
  entry = entries.first_where(each => each.stat.inode == inode and folder.is_rotation(each.name))
    else return false
  file = folder.open(entry.name) catch io.Error { reason: :denied, .. } { none }
  created is none or generations.created_at(file else return true) == created
}

// Returns the size of the whole lines that two files begin with, going by the last chunk before
// `end`. A first line isn't enough if they then differ, since it may be a header.
fn shared_size(original: io.File, duplicate: io.File, end: Size) -> Size? {
  start = max(end - chunk_bytes, 0)
  one = try original.read_exact(start, end - start)
  other = try duplicate.read_exact(start, end - start)
  var same = 0
  while same < one.size and one[same] == other[same] { same += 1 }
  if same < one.size and one[..same].count(byte => byte == '\n') < 2 { return none }
  start + (try one[..same].find_last('\n')) + 1
}
