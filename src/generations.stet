// Keeps track of the log's generations, so that no line is read twice.
//
// Rotating may rename the file, or copy it and then empty it, and may happen while the watcher is
// down. So a generation of the log is known by its first line, which has a time in it, and not by
// its name.
import fnv
import io

// How much of one generation has been read.
pub data Cursor {
  first_line_hash: u64,
  inode: Int,
  offset: Size,
  // A sound compressed file that begins with this generation, and has been read to its end.
  unpacked_copy: PackedVersion? = none,
  // In nanoseconds, if the disk records it. It tells the file from the next to get its inode.
  created: Int? = none,
}

// A log's file as it is now, once it has a whole line.
pub data LogFile { first_line_hash: u64, inode: Int, created: Int? = none, size: Size }

pub fn describe(file: io.File) -> LogFile? {
  var head = List.filled(first_line_bytes, u8(0))
  head_size = file.read_at(0, edit head)
  first_line_hash = try hash_first_line(head[..head_size])
  stat = file.stat()
  LogFile { first_line_hash, inode: stat.inode, created: created_at(file), size: stat.size }
}

pub fn created_at(file: io.File) -> Int? {
  match FileInfo.id_of(file.handle) {
    :ok(identity) => identity.created
    :unsupported => none
    :failed(reason) => fail file.error(reason)
  }
}

pub fn LogFile.cursor_at(self, offset: Size) -> Cursor {
  Cursor { first_line_hash: @first_line_hash, inode: @inode, created: @created, offset }
}

// Makes this the cursor of another file, which has the same lines as far as it goes.
pub fn Cursor.give_to(edit self, file: LogFile) {
  (@inode, @created, @offset) = (file.inode, file.created, min(@offset, file.size))
}

// Tells whether a compressed file has changed since it was read.
pub data PackedVersion { size: Int, modified: Moment }

// The most that one read takes from a file. A line that's longer still isn't a request.
pub const chunk_bytes = 1 << 20
const first_line_bytes = 4096

// Takes the start of a generation, and returns none until that has a whole line.
pub fn hash_first_line(start: [u8]) -> u64? {
  (line, rest) = start.first_items(first_line_bytes).cut('\n')
  if rest is none and line.size < first_line_bytes { none } else { fnv.hash_64(line) }
}

// Passes on the whole lines of the chunk that's at the cursor, and moves past them. Returns whether
// it moved.
pub fn Cursor.pass_lines(edit self, chunk: [u8], each_line: fn([u8])) -> Bool {
  if chunk.find_last('\n') is some(end) {
    for line in chunk[..end].split('\n') { each_line(line) }
    @offset += end + 1
  } else if chunk.size == chunk_bytes {
    @offset += chunk_bytes
  } else {
    return false  // The server hasn't finished this line.
  }

  true
}

// Passes on the lines of the next chunk of a file that has this size. Returns whether there was
// anything new.
pub fn Cursor.read_chunk(edit self, file: io.File, size: Size, each_line: fn([u8])) -> Bool {
  if size <= @offset { return false }

  chunk = file.read_exact(@offset, min(size - @offset, chunk_bytes)) else return false
  @pass_lines(chunk, each_line)
}

pub type Role =
  | current   // It has the log's name.
  | replaced  // It has lost the log's name, but is still open.
  | rotated

// Returns the position of a file's cursor, and adds one if the file is a new generation.
pub fn choose_cursor(edit cursors: List<Cursor>, file: LogFile, role: Role) -> Int {
  own = own_cursor(cursors, file)
  match role {
    // If it has shrunk, it was emptied and happens to begin as it did.
    :current => if own is some(at) and cursors[at].offset <= file.size { return at }
    // Its cursor may be past its end, if more was added to a copy of it.
    :replaced => if own is some(at) { return at }
    // A copy shares the original's cursor, whether or not it's finished.
    :rotated => if (own else furthest(cursors, file)) is some(at) { return at }
  }

  add_cursor(edit cursors, file)
}

pub fn own_cursor(cursors: [Cursor], file: LogFile) -> Int? {
  cursors.find_last_where(each => {
    each.first_line_hash == file.first_line_hash and each.inode == file.inode
  })
}

// Begins a new generation, and returns its cursor's position.
pub fn add_cursor(edit cursors: List<Cursor>, file: LogFile) -> Int {
  cursors.push(file.cursor_at(0))
  cursors.size - 1
}

// Of the generations that begin as this file does, the one that was read furthest.
fn furthest(cursors: [Cursor], file: LogFile) -> Int? {
  alike = cursors.filter(each => each.first_line_hash == file.first_line_hash)
  cursors.find(try alike.max_by(each => each.offset))
}
