// Reads the lines of one gzip file, a little at a time and in little memory.
//
// The file is usually a copy of a generation that has been read before, in whole or in part, and
// then it shares that one's cursor. There's no seeking in it, so the lines before the cursor are
// unpacked and dropped.
import gzip
import io
import streams
import ./generations { Cursor, chunk_bytes }

// About how much work one read does, in bytes.
const piece_bytes = 1 << 16

pub type Unpacker {
  file: io.File,
  pub readonly stat: io.Stat,  // As it was when it was opened.
  decompressor: gzip.Decompressor,
  file_offset: Size = 0,
  unpacked: streams.Buffer = streams.Buffer.new(),
  cursor_index: Int? = none,
  // The bytes that have gone in and come out. A file can have any amount of one without the other.
  pub readonly work: Int = 0,
  pub readonly ending: Ending? = none,
}

pub type Ending =
  | sound
  | damaged(gzip.Error)  // Or it's still being written.
  | interrupted          // It changed, so what follows may not belong with what came before.

pub fn Unpacker.new(take file: io.File) -> Unpacker {
  stat = file.stat()
  Unpacker { file, stat, decompressor: gzip.Decompressor.new(:gzip) }
}

// Unpacks some more, passes on the whole lines that `cursors` haven't covered, and advances those.
pub fn Unpacker.read(edit self, edit cursors: List<Cursor>, each_line: fn([u8])) {
  goal = @work + piece_bytes
  while @ending is none and @work < goal {
    @unpack() catch gzip.Error(damage) { @ending = :damaged(damage) }
  }

  if @cursor_index is none {
    first_line_hash = generations.hash_first_line(@unpacked.buffered()) else return
    unread = Cursor { first_line_hash, inode: @stat.inode, offset: 0 }
    @cursor_index = generations.choose_cursor(edit cursors, unread, :rotated)
  }

  if @cursor_index is some(index) { @pass_lines(edit cursors[index], each_line) }
}

fn Unpacker.unpack(edit self) {
  output = @decompressor.read(piece_bytes)
  @unpacked.push(output)
  @work += output.size
  if not output.is_empty() { return }

  input = @file.next_at(edit @file_offset)
  if @file.stat() != @stat {
    @ending = :interrupted
  } else if input is some(packed) {
    @decompressor.push(packed)
    @work += packed.size
  } else {
    @decompressor.finish()
    @ending = :sound
  }
}

fn Unpacker.pass_lines(edit self, edit cursor: Cursor, each_line: fn([u8])) {
  loop {
    @unpacked.skip(min(cursor.offset - @unpacked.position(), @unpacked.size()))
    if not cursor.pass_lines(@unpacked.buffered().first_items(chunk_bytes), each_line) { return }
  }
}
