// Follows a request log through its rotations.
//
// Each read looks at the log. There may be years of rotated files beside it, so those are listed
// less often, and only read if they've changed.
import io
import ./compressed_logs { CompressedLogs }
import ./generations { Cursor }
import ./held_logs { HeldLogs }
import ./log_folder { LogFolder }
import ./plain_logs { PlainLogs }

// How long the next listing waits for each entry of the folder, and for each file that couldn't be
// read. That keeps the work to a few percent of a core.
const rest_per_entry = 100us
const rest_per_failure = 1ms
const max_rest = 30s

pub type Follower {
  folder: LogFolder,
  held: HeldLogs = HeldLogs.new(),
  plain: PlainLogs = PlainLogs.new(),
  compressed: CompressedLogs = CompressedLogs.new(),
  // These say when the rotated files are next listed.
  log_stat: io.Stat? = none,  // As it was at the last read.
  listed_at: MonotonicTime? = none,
  rest: Duration = 0s,
}

pub fn Follower.new(path: Path, log_name: Str) -> Follower {
  Follower { folder: LogFolder { path, log_name } }
}

// What a read did. Unpacking may take many reads before it comes to a new line.
pub type Progress = idle | advanced | unpacked

// Passes on some of the whole lines that `cursors` haven't covered, and advances those. A file that
// can't be read is reported. A rotated one doesn't hold up the others, but they all wait for the
// log itself.
pub fn Follower.read(
  edit self,
  edit cursors: List<Cursor>,
  each_line: fn([u8]),
  warn: fn(LogLine),
) -> Progress {
  // Nothing is changed in the logs' folder, or unpacked onto the disk.
  claim never uses files except [files.read]

  before = copy cursors
  now = Clock.monotonic()
  if @is_time_to_list(now) {
    @list_rotated(now, warn) catch e { warn("{e}") }
  }

  // A rotated file may be a copy of the log. If it were read first, it would get a cursor of its
  // own, and its lines would be counted again when the log is read.
  is_log_read = @held.read(@folder, now, edit cursors, each_line, warn)
  if is_log_read and @read_rotated(edit cursors, each_line, warn) { return :unpacked }
  if cursors == before { :idle } else { :advanced }
}

// Has the next read look for changes in the rotated files, however lately the last one did.
pub fn Follower.hurry(edit self) { @listed_at = none }

fn Follower.is_time_to_list(edit self, now: MonotonicTime) -> Bool {
  // A copy of the log may soon be compressed, so it's looked for as soon as the log is emptied.
  if @notice_rotation() or not @held.has_started { @hurry() }
  listed_at = @listed_at else return true
  now - listed_at >= min(@rest, max_rest)
}

// Returns whether the log has gone, been replaced or shrunk since the last call.
fn Follower.notice_rotation(edit self) -> Bool {
  // If this fails, so does opening the log, and that's reported.
  stat = @folder.stat_log() catch _ { none }
  former = replace(edit @log_stat, stat) else return false
  not (stat is some(latest) and latest.is_same_file(former) and latest.size >= former.size)
}

// Notes which of the rotated files, plain or compressed, are to be read.
fn Follower.list_rotated(edit self, now: MonotonicTime, warn: fn(LogLine)) {
  entries = io.list(@folder.path)
  (@listed_at, @rest) = (now, rest_per_entry * entries.size)
  files = entries.filter(entry => entry.stat.kind is :file)
  @compressed.note_listing(files.filter(file => @folder.is_compressed_rotation(file.name)), warn)
  @plain.note_listing(files.filter(file => @folder.is_rotation(file.name)))
}

// Returns whether anything was unpacked.
fn Follower.read_rotated(
  edit self,
  edit cursors: List<Cursor>,
  each_line: fn([u8]),
  warn: fn(LogLine),
) -> Bool {
  // The plain files come first, since they're quicker to read and may be the same generations.
  has_read_enough = @plain.read(@folder, edit cursors, each_line, message => {
    @rest += rest_per_failure
    @compressed.note_failure()
    warn(message)
  })

  if has_read_enough { return false }
  @compressed.read(edit cursors, name => @folder.open(name), each_line, message => {
    @rest += rest_per_failure
    warn(message)
  })
}
