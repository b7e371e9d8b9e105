// Reads the rotated logs that aren't compressed, and only if they've changed.
import io
import ./generations { Cursor, chunk_bytes }
import ./log_folder { LogFolder }

// A read begins on no more files once it has taken this much from them.
const max_bytes = 8 * chunk_bytes

pub type PlainLogs {
  unread: List<Text> = [],  // The names of the files that may have more lines.
  // The files that had no more, as they were then. A rename doesn't change a Stat.
  exhausted: Set<io.Stat> = Set(),
}

pub fn PlainLogs.new() -> PlainLogs { PlainLogs {} }

// Takes all of the plain rotated logs that there are now, and notes which are to be read.
pub fn PlainLogs.note_listing(edit self, entries: [io.Entry]) {
  exhausted = replace(edit @exhausted, Set())
  @unread = []
  for entry in entries {
    if exhausted.has(entry.stat) { @exhausted.add(entry.stat) } else { @unread.push(entry.name) }
  }
}

// Passes on up to a chunk of each file's new lines. One that can't be read doesn't hold up the
// others. Returns whether that took as much as one read may.
pub fn PlainLogs.read(
  edit self,
  folder: LogFolder,
  edit cursors: List<Cursor>,
  each_line: fn([u8]),
  warn: fn(LogLine),
) -> Bool {
  var bytes_read = 0
  for name in replace(edit @unread, []) {
    if bytes_read >= max_bytes {
      @unread.push(name)
      continue
    }

    @read_file(folder, name, edit cursors, line => {
      bytes_read += line.size
      each_line(line)
    }) catch e {
      warn("{e}")
    }
  }

  bytes_read >= max_bytes
}

fn PlainLogs.read_file(
  edit self,
  folder: LogFolder,
  name: Str,
  edit cursors: List<Cursor>,
  each_line: fn([u8]),
) {
  file = folder.open(name) else return

  // The name may have passed to another file since the listing, and this one may grow as it's read.
  stat = file.stat()
  if read_chunk(file, edit cursors, each_line) { @unread.push(name) } else { @exhausted.add(stat) }
}

// Returns whether there was anything new.
fn read_chunk(file: io.File, edit cursors: List<Cursor>, each_line: fn([u8])) -> Bool {
  log = generations.describe(file) else return false
  edit cursor = cursors[generations.choose_cursor(edit cursors, log, :rotated)]
  cursor.read_chunk(file, log.size, each_line)
}
