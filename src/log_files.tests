import file_details
import system { FakeDisk, FileTime }
import tasks
import unix
import ./generations { chunk_bytes }
import ./gzipped { gzipped }

with Fs, Disk, FileInfo, FileControl = FakeDisk.new()

const log: Path = "logs/access.log"
const rotated_log: Path = "logs/access.log.1"
const compressed_log: Path = "logs/access.log.2.gz"

// Plays the server and the watcher, and keeps the lines that each has handled.
type Rig {
  follower: Follower,
  cursors: List<Cursor> = [],
  output: io.File,
  replaced: List<io.File> = [],
  written: List<Text> = [],
  seen: List<Text> = [],
  warnings: List<Text> = [],
}

fn Rig.new() -> Rig {
  io.make_folders("logs")
  Rig { follower: Follower.new("logs", "access.log"), output: io.open_to_write(log) }
}

fn Rig.write(edit self, lines: Str) {
  for line in lines.words() {
    @output.add("{line}\n")
    @written.push(line)
  }
}

// Reads after as long as an idle watcher waits.
fn Rig.read(edit self) {
  _ = tasks.sleep(250ms)
  @read_at_once()
}

fn Rig.read_at_once(edit self) {
  while @read_once() is not :idle {}
}

fn Rig.read_once(edit self) -> Progress {
  @follower.read(
    edit @cursors,
    line => @seen.push(line.utf8_lossy()),
    warning => {
      expect "{warning}".contains("is damaged or cut short")
      @warnings.push("{warning}")
    },
  )
}

fn Rig.read_for(edit self, time: Duration) {
  until = Clock.monotonic() + time
  while Clock.monotonic() < until { @read() }
}

// Enough calls on the disk to read the log, and a rotated or compressed file or two.
const max_calls = 36

type Call = Int where 0 <= it <= max_calls

fn Rig.read_with_failure(edit self, call: Call) {
  Fs.failing_calls = [call]
  _ = @follower.read(edit @cursors, line => @seen.push(line.utf8_lossy()), _ => {})
  Fs.failing_calls = []
}

fn Rig.restart(edit self) { @follower = Follower.new("logs", "access.log") }
fn Rig.reopen(edit self) { @output = io.open_to_write(log) }
fn Rig.has_seen_each_once(self) -> Bool { @seen.sorted() == @written.sorted() }

test "half a line waits for the rest" {
  var rig = Rig.new()
  rig.output.add("one\ntw")
  rig.read()
  expect rig.seen == ["one"]
  rig.output.add("o\n")
  rig.read()
  expect rig.seen == ["one", "two"]
}

test "the last lines of a log that's compressed and removed at once are still read" {
  var rig = Rig.new()
  rig.write("a")
  rig.read()
  rig.write("b")
  io.save("logs/access.log.1.gz", each(gzipped("a\n"), gzipped("a\nb\n")))
  io.remove(log)
  rig.reopen()
  rig.write("c")
  rig.read()
  expect rig.has_seen_each_once()
}

test "a log that was moved out of sight is read for as long as the server writes to it" {
  var rig = Rig.new()
  rig.read()
  io.rename(log, "elsewhere")
  for number in 0..4 {
    _ = tasks.sleep(50s)
    rig.read()
    rig.write("line-{number}")
    rig.read()
  }

  expect rig.has_seen_each_once()
}

test "the log may be a link to another folder" {
  io.make_folders("logs")
  io.save("elsewhere", "a\n")
  file_details.make_symlink("../elsewhere", log)
  var follower = Follower.new("logs", "access.log"), cursors = List<Cursor>(), count = 0
  _ = follower.read(edit cursors, _ => count += 1, e => panic("{e}"))
  expect count == 1
}

test "a log that's a link to the latest dated file isn't read again after a restart" {
  var rig = Rig.new()
  io.rename(log, "logs/access.log.20270109")
  if each(true, false) {
    file_details.make_hard_link("logs/access.log.20270109", log)
  } else {
    file_details.make_symlink("access.log.20270109", log)
  }

  rig.write("a b")
  rig.read()
  rig.restart()
  rig.read()
  expect rig.has_seen_each_once()
}

test "a new generation that begins like the last one is read from its start" {
  var rig = Rig.new()
  rig.write("same same same")
  rig.read()
  if each(true, false) {
    io.rename(log, rotated_log)
    rig.reopen()
    if each(true, false) { rig.restart() }
  } else {
    io.copy_file(log, rotated_log)
    rig.output.resize(0)
  }

  rig.write("same same")
  rig.read()
  expect rig.has_seen_each_once()
}

test "logs with the same header are each read, though the last one is compressed at once" {
  var rig = Rig.new()
  rig.write("header a b")
  rig.read()
  rig.write("c")
  io.save(compressed_log, gzipped(io.read(log)))
  io.remove(log)
  rig.reopen()
  rig.write("header")
  if each(true, false) { rig.read() }
  rig.write("d")
  rig.read()
  expect rig.seen.filter(line => line != "header").sorted() == ["a", "b", "c", "d"]
}

test "a server that goes on writing to a log that a copy has replaced is still heard" {
  var rig = Rig.new()
  rig.write("a b")
  rig.read()
  io.save(log, "a\nb\nsynced\n")
  if each(true, false) { rig.read() }
  rig.write("late")
  rig.read()
  expect rig.seen.sorted() == ["a", "b", "late", "synced"]
}

test "a log is counted once though it's replaced twice, whichever read fails in between" {
  var rig = Rig.new()
  if each(true, false) { rig.write("a b") }
  rig.read()
  rig.write("c")
  rig.replace_with_copy(:with_a_new_line, 1)
  rig.read_with_failure(each(0..=max_calls))
  rig.replace_with_copy(:with_a_new_line, 2)
  rig.read()
  expect rig.has_seen_each_once()
}

fn answer_created(nanos: Int) {
  FileInfo.id_of.answer_next(:ok(unix.FileIdentity { mount: 1, created: nanos }))
}

test "a log that's synced while the watcher is down isn't taken for rotated by its inode number" {
  var rig = Rig.new()
  rig.write("a b")
  answer_created(1)
  _ = rig.read_once()
  inode = io.stat(log)?.inode
  rig.restart()
  rig.replace_with_copy(:with_a_new_line, 1)
  rig.replaced.clear()
  io.save(rotated_log, each("", "a\n", "a\nb\n"))
  expect io.stat(rotated_log)?.inode == inode
  for nanos in [2, 3] { answer_created(nanos) }
  rig.read()
  expect rig.has_seen_each_once()
}

test "syncing a long log that's only partly read repeats no line, and adds no cursor" {
  var rig = Rig.new()
  rig.write(List.filled_by(40, number => "{number}{"x".repeat(chunk_bytes / 10)}").join(" "))
  for number in 0..6 {
    _ = rig.read_once()
    rig.replace_with_copy(:with_a_new_line, number)
  }

  rig.read()
  expect rig.has_seen_each_once() and rig.cursors.size == 1
}

test "a log that has moved to another disk, or lost its end, isn't read again" {
  var rig = Rig.new()
  rig.write("a b")
  rig.read()
  if each(true, false) { io.save(log, "a\nb\n") } else { rig.output.resize(2) }
  rig.reopen()
  rig.restart()
  rig.read()
  rig.write("c")
  rig.read()
  expect rig.has_seen_each_once()
}

test "a log that has moved disks or lost its end isn't read again, though the first read fails" {
  var rig = Rig.new()
  rig.write("a b")
  rig.read()
  if each(true, false) { io.save(log, "a\nb\n") } else { rig.output.resize(2) }
  rig.reopen()
  rig.restart()
  rig.read_with_failure(each(0..=max_calls))
  rig.read()
  rig.write("c")
  rig.read()
  expect rig.has_seen_each_once()
}

test "a copy that's being made isn't counted beside its original, whichever read fails" {
  var rig = Rig.new()
  if each(true, false) { rig.read() }
  rig.write("a b")
  io.save(rotated_log, "a\n")
  rig.read_with_failure(each(0..=max_calls))
  rig.read()
  expect rig.has_seen_each_once()
}

test "a rotated file that can't be read doesn't hold up the others" {
  var rig = Rig.new(), failures = 0
  io.save(rotated_log, "private\n")
  io.save("logs/access.log.2", "older\n")
  rig.write("a")
  file_details.chmod(rotated_log, 0)
  _ = rig.follower.read(
    edit rig.cursors,
    line => rig.seen.push(line.utf8_lossy()),
    _ => failures += 1,
  )
  expect rig.seen == ["a", "older"] and failures == 1
}

test "a rotation is read at once, though the rotated files were only just listed" {
  var rig = Rig.new()
  io.save(rotated_log, "")
  rig.write("a")
  rig.read()
  rig.write("b")
  if each(true, false) {
    io.copy_file(log, rotated_log)
    rig.output.resize(0)
  } else {
    io.rename(log, "logs/access.log.2")
    rig.reopen()
    rig.write("never-held")
    io.rename(log, rotated_log)
  }

  rig.read_at_once()
  expect rig.has_seen_each_once()
}

test "a line that's added to an old log is read within a minute, or when the watcher stops" {
  var rig = Rig.new()
  io.save(rotated_log, "old\n")
  rig.read()
  rig.follower.rest = 1h  // As in a huge folder.
  io.append_lines(rotated_log, "late\n")
  if each(true, false) { _ = tasks.sleep(59s) } else { rig.follower.hurry() }
  rig.read_at_once()
  expect rig.seen == ["old", "late"]
}

test "one read takes only so much, however many rotated files are unread" {
  var rig = Rig.new(), lines = 0
  for number in 0..20 {
    io.save("logs/access.log.{number}", "{number}{"x".repeat(chunk_bytes - 9)}\n")
  }

  _ = rig.follower.read(edit rig.cursors, _ => lines += 1, e => panic("{e}"))
  expect lines < 20
  while rig.follower.read(edit rig.cursors, _ => lines += 1, e => panic("{e}")) is not :idle {}
  expect lines == 20
}

test "a line that's longer than a chunk doesn't block the ones after it" {
  var rig = Rig.new()
  rig.write("{"x".repeat(chunk_bytes + 2)} next")
  rig.read()
  expect rig.seen == ["xx", "next"]
}

test "a compressed log counts only where it goes further than what was read" {
  var rig = Rig.new()
  rig.write("a b")
  rig.read()
  rig.write("c")
  io.save(compressed_log, gzipped(io.read(log)))
  rig.output.resize(0)
  if each(true, false) { rig.restart() }
  rig.read_with_failure(each(0..=max_calls))
  rig.read_for(2s)
  expect rig.has_seen_each_once() and rig.warnings.is_empty()
}

test "a log that's slowly being compressed is read once, with no warning" {
  var rig = Rig.new()
  output = io.open_to_write(compressed_log)
  for piece in gzipped("a\nb\nc\n").chunks(5) {
    rig.read_for(9s)
    output.add(piece)
  }

  rig.read_for(20s)
  expect rig.seen == ["a", "b", "c"] and rig.warnings.is_empty()
}

test "a log that stays cut short gets one warning, by its latest name, whatever its time says" {
  var rig = Rig.new()
  io.save("logs/access.log.1.gz", gzipped("a\n")[..each(0, 12)])
  time = each(FileTime.of(Clock.now()), FileTime.from_seconds(Int.max_value()))
  file_details.set_times("logs/access.log.1.gz", time, time)
  rig.read_for(5s)
  io.rename("logs/access.log.1.gz", compressed_log)
  rig.read_for(6s)
  expect rig.warnings.size == 1 and rig.warnings[0].contains("access.log.2.gz")
  rig.read_for(1m)
  expect rig.warnings.size == 1
}

test "a part that's added to a log's compressed copy doesn't have the log read again" {
  var rig = Rig.new()
  rig.write("a b")
  rig.read()
  io.remove(log)
  rig.reopen()
  io.save(compressed_log, gzipped("a\nb\n") + gzipped("c\n"))
  rig.read_for(1s)
  expect rig.seen == ["a", "b", "c"]
}

test "an archive isn't counted beside the files that it was joined from, whichever read fails" {
  var rig = Rig.new()
  io.save("logs/access.log-{each(1, 9)}.gz", gzipped("a\n") + gzipped("b\n") + gzipped("c\n"))
  io.save("logs/access.log-2.gz", gzipped("b\n"))
  io.save(rotated_log, "c\n")
  rig.read_with_failure(each(0..=max_calls))
  rig.read()
  expect rig.seen.sorted() == ["a", "b", "c"]
}

test "a file that stays unreadable holds up the compressed logs for only a second" {
  var rig = Rig.new()
  private: Path = "logs/access.log.1{each("", ".gz")}"
  io.save(private, "")
  file_details.chmod(private, 0)
  io.save(compressed_log, gzipped("older\n"))
  for _ in 0..5 {
    _ = tasks.sleep(250ms)
    _ = rig.follower.read(edit rig.cursors, line => rig.seen.push(line.utf8_lossy()), _ => {})
  }

  expect rig.seen == ["older"]
}

// Enough for several reads.
fn long_log(name: Str) -> List<u8> {
  gzipped("{name}\n{"x".repeat(3 * chunk_bytes - 1)}\n{name}-end\n")
}

test "nothing waits for a long compressed log, which is read to its end though it's removed" {
  var rig = Rig.new()
  io.save(compressed_log, long_log("long"))
  expect rig.read_once() is :unpacked
  io.remove(compressed_log)
  rig.write("current")
  io.save(rotated_log, "plain\n")
  io.save("logs/access.log.3.gz", gzipped("short\n"))
  rig.follower.hurry()
  _ = rig.read_once()
  expect rig.seen == ["long", "current", "plain", "short"]
  rig.read()
  expect rig.seen.last() == "long-end"
}

test "a restart in the middle of a compressed log goes on from there" {
  var rig = Rig.new()
  io.save(compressed_log, long_log("long"))
  for _ in 0..each(1..4) { _ = rig.read_once() }
  rig.restart()
  rig.read()
  expect rig.seen.map(line => line.first_bytes(8)) == ["long", "xxxxxxxx", "long-end"]
}

test "a compressed log that keeps changing isn't unpacked again at each read" {
  var rig = Rig.new(), passes = 0
  output = io.open_to_write(compressed_log)
  for number in 0..100 {
    output.add(gzipped("line-{number}\n"))
    _ = tasks.sleep(20ms)
    if rig.read_once() is :unpacked { passes += 1 }
  }

  rig.read_for(2s)
  expect passes <= 3 and rig.seen == List.filled_by(100, number => "line-{number}")
}

// Compresses a rotated file as gzip does, which removes it only when the copy is whole.
fn compress(number: Int, is_finished: Bool) {
  plain: Path = "logs/access.log.{number}"
  if not io.exists(plain) { return }
  packed = gzipped(io.read(plain))
  output = io.open_to_write("logs/access.log.{number}.gz")
  output.resize(0)
  output.add(if is_finished { packed[..] } else { packed[..packed.size * 2 / 3] })
  if is_finished { io.remove(plain) }
}

// The ways that tools put a copy of the log in its place.
type Copying = renamed_over | with_a_new_line | after_a_stale_one | beside_a_backup | slowly

fn Rig.replace_with_copy(edit self, copying: Copying, number: Int) {
  contents = io.read(log)

  // A real disk tells the next file with this inode number by its creation time. The fake has none.
  @replaced.push(io.open(log))
  match copying {
    :renamed_over => io.save(log, contents)
    :with_a_new_line => {
      io.save(log, concat([contents, "synced-{number}\n"]))
      @written.push("synced-{number}")
    }
    :after_a_stale_one => {
      @read()
      io.save(log, contents[..contents.size / 2])
      @read()
      io.save(log, contents)
    }
    :beside_a_backup => {
      io.rename(log, "logs/access.log.bak")
      io.save(log, contents)
    }
    :slowly => {
      @read()
      io.remove(log)
      @reopen()
      for piece in contents.chunks(contents.size / 3 + 1) {
        @output.add(piece)
        @read()
      }
    }
  }

  if copying is :after_a_stale_one { @read() }
  @reopen()
}

// A log that stays beside its successor under a rotated log's name was rotated, and not replaced.
fn is_log_linked() -> Bool {
  io.list("logs").count(entry => entry.stat.inode == io.stat(log)?.inode) > 1
}

type Step =
  | write
  | replace_with_copy(Copying)
  | read
  | read_at_once
  | fail_call(Call)
  | restart
  | rename
  | reopen
  | link
  | copy_half
  | copy_and_empty
  | renumber
  | compress(is_finished: Bool)
  | compress_and_empty
  | archive_and_empty

test "each line is read once, however the log is rotated or synced" (steps: List<Step>) {
  var rig = Rig.new(), is_open_by_name = true, generation = 0
  for number, step in steps {
    next_name: Path = "logs/access.log.{generation}"
    match step {
      :write => rig.write("line-{number}")
      :replace_with_copy(copying) => if is_open_by_name and not is_log_linked() {
        rig.replace_with_copy(copying, number)
      }
      :read => rig.read()
      :read_at_once => rig.read_at_once()
      :fail_call(call) => rig.read_with_failure(call)
      :restart => rig.restart()
      :reopen => {
        rig.reopen()
        is_open_by_name = true
      }
      :rename => if is_open_by_name {
        io.rename(log, next_name)
        (is_open_by_name, generation) = (false, generation + 1)
      }
      :link => if is_open_by_name { file_details.make_hard_link(log, "logs/access.log-{number}") }
      :copy_half => if is_open_by_name {
        contents = io.read(log)
        io.save(next_name, contents[..contents.size / 2])
      }
      :copy_and_empty => if is_open_by_name {
        io.copy_file(log, next_name)
        rig.output.resize(0)
        generation += 1
      }
      :compress(is_finished) => if is_open_by_name {
        for each in 0..generation { compress(each, is_finished) }
      }
      :compress_and_empty => if is_open_by_name {
        io.save("logs/access.log-{number}.gz", gzipped(io.read(log)))
        rig.output.resize(0)
        generation += 1
      }
      :archive_and_empty => if is_open_by_name {
        io.open_to_write("logs/access.log-2027.gz").add(gzipped(io.read(log)))
        rig.output.resize(0)
      }
      :renumber => {
        for each in reverse 0..=generation {
          for ending in ["", ".gz"] {
            if io.exists("logs/access.log.{each}{ending}") {
              io.rename("logs/access.log.{each}{ending}", "logs/access.log.{each + 1}{ending}")
            }
          }
        }

        generation += 1
      }
    }
  }

  _ = tasks.sleep(1s)  // A compressed log that has changed rests for this long.
  rig.read()
  expect rig.has_seen_each_once()
}
