// Reads the lines of one gzip file, a little at a time and in little memory.
//
// The file is usually a copy of a generation that has been read before, in whole or in part, and
// then it shares that one's cursor. There's no seeking in it, so the lines before the cursor are
// unpacked and dropped.
//
// It may also be several gzip files joined end to end. Those parts may be pieces of one generation,
// or whole ones that were added to an archive. So a part that begins as another known generation
// does is a copy of that, and any other part continues the one before it.
import gzip
import io
import streams
import ./generations { Cursor, LogFile, PackedVersion, chunk_bytes }

// About how much work one read does, in bytes.
const piece_bytes = 1 << 16

// A tiny part costs more than its bytes do.
const work_per_part = 64

// Each part begins with these bytes, though they may turn up inside one too.
const magic: [u8; 2] = [0x1f, 0x8b]

pub type Unpacker {
  file: io.File,
  pub readonly stat: io.Stat,  // As it was when it was opened.
  decompressor: gzip.Decompressor,
  file_offset: Size = 0,
  packed: streams.Buffer = streams.Buffer.new(),
  unpacked: streams.Buffer = streams.Buffer.new(),
  // Where the parts begin whose first lines haven't been looked at, in the unpacked bytes.
  part_starts: Deque<Size>,
  generation: Generation? = none,
  first_cursor_index: Int? = none,
  // The bytes that have gone in and come out. A file can have any amount of one without the other.
  pub readonly work: Int = 0,
  pub readonly ending: Ending? = none,
}

type Generation { cursor_index: Int, start: Size }

pub type Ending =
  | sound
  | damaged(gzip.Error)  // Or it's still being written.
  | interrupted          // It changed, so what follows may not belong with what came before.

pub fn Unpacker.new(take file: io.File) -> Unpacker {
  stat = file.stat()
  var part_starts = Deque<Size>()
  part_starts.push_back(0)
  Unpacker { file, stat, decompressor: gzip.Decompressor.new(:gzip), part_starts }
}

// Unpacks some more, passes on the whole lines that `cursors` haven't covered, and advances those.
pub fn Unpacker.read(edit self, edit cursors: List<Cursor>, each_line: fn([u8])) {
  goal = @work + piece_bytes
  while @ending is none and @work < goal {
    @unpack() catch gzip.Error(damage) { @ending = :damaged(damage) }
  }

  while @part_starts.first() is some(start) and @hash_line_at(start) is some(first_line_hash) {
    if @begins_generation(first_line_hash, cursors) {
      @pass_lines(start, edit cursors, each_line)
      @unpacked.skip(start - @unpacked.position())
      file = LogFile { first_line_hash, inode: @stat.inode, size: @stat.size }
      cursor_index = generations.choose_cursor(edit cursors, file, :rotated)
      @generation = Generation { cursor_index, start }
      if start == 0 { @first_cursor_index = cursor_index }
    }

    _ = @part_starts.pop_front()
  }

  @pass_lines(@part_starts.first() else @unpacked.end_position(), edit cursors, each_line)

  // The first cursor keeps a note of the file, so that the next start needn't unpack it all again.
  edit first = cursors[@first_cursor_index else return]
  version = PackedVersion { size: @stat.size, modified: @stat.modified.moment() }
  if first.unpacked_copy == version { @ending = :sound }
  if @ending is some(:sound) { first.unpacked_copy = version }
}

fn Unpacker.unpack(edit self) {
  output = @decompressor.read(piece_bytes)
  @unpacked.push(output)
  @work += output.size
  if not output.is_empty() { return }

  if @packed.is_empty() { @read_file() } else { @feed_decompressor() }
}

fn Unpacker.read_file(edit self) {
  input = @file.next_at(edit @file_offset)
  if @file.stat() != @stat {
    @ending = :interrupted
  } else if input is some(packed) {
    @packed.push(packed)
  } else {
    @decompressor.finish()
    @ending = :sound
  }
}

// The decompressor doesn't say where a part ends, but only whether its input could end here. So
// it's fed up to each place where another part may begin. That includes the last byte that's in
// hand.
fn Unpacker.feed_decompressor(edit self) {
  if @is_between_parts() {
    @work += work_per_part
    end = @unpacked.end_position()
    if @part_starts.last() != end { @part_starts.push_back(end) }
  }

  rest = @packed.buffered()[1..]
  size = if rest.find_bytes(magic) is some(at) { at + 1 } else { max(rest.size, 1) }
  @decompressor.push(@packed.read(size))
  @work += size
}

fn Unpacker.is_between_parts(self) -> Bool {
  @decompressor.finish() catch _ { return false }
  true
}

fn Unpacker.hash_line_at(self, start: Size) -> u64? {
  generations.hash_first_line(@unpacked.buffered()[start - @unpacked.position()..])
}

fn Unpacker.begins_generation(self, first_line_hash: u64, cursors: [Cursor]) -> Bool {
  current = @generation else return true
  cursors[current.cursor_index].first_line_hash != first_line_hash
    and cursors.any(cursor => cursor.first_line_hash == first_line_hash)
}

// Passes on the generation's new lines, as far as `end`.
fn Unpacker.pass_lines(edit self, end: Size, edit cursors: List<Cursor>, each_line: fn([u8])) {
  generation = @generation else return
  edit cursor = cursors[generation.cursor_index]
  loop {
    @unpacked.skip(min(generation.start + cursor.offset, end) - @unpacked.position())
    chunk = @unpacked.buffered()[..min(end - @unpacked.position(), chunk_bytes)]
    if not cursor.pass_lines(chunk, each_line) { return }
  }
}
