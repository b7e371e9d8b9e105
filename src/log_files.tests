import system { FakeDisk }
import tasks

with Fs, Disk, FileInfo, FileControl = FakeDisk.new()

const log: Path = "logs/access.log"
const rotated_log: Path = "logs/access.log.1"

// Plays the server and the watcher, and keeps the lines that each has handled.
type Rig {
  follower: Follower,
  cursors: List<Cursor> = [],
  output: io.File,
  written: List<Text> = [],
  seen: List<Text> = [],
}

fn Rig.new() -> Rig {
  io.make_folders("logs")
  Rig { follower: Follower.new("logs", "access.log"), output: io.open_to_write(log) }
}

fn Rig.write(edit self, lines: Str) {
  for line in lines.words() {
    @output.add("{line}\n")
    @written.push(line)
  }
}

// Reads after as long as an idle watcher waits.
fn Rig.read(edit self) {
  _ = tasks.sleep(250ms)
  @read_at_once()
}

fn Rig.read_at_once(edit self) {
  while @follower.read(edit @cursors, line => @seen.push(line.utf8_lossy()), e => panic("{e}")) {}
}

// Enough calls on the disk to read the log and a rotated file or two.
const max_calls = 28

type Call = Int where 0 <= it <= max_calls

fn Rig.read_with_failure(edit self, call: Call) {
  Fs.failing_calls = [call]
  _ = @follower.read(edit @cursors, line => @seen.push(line.utf8_lossy()), _ => {})
  Fs.failing_calls = []
}

fn Rig.restart(edit self) { @follower = Follower.new("logs", "access.log") }
fn Rig.reopen(edit self) { @output = io.open_to_write(log) }
fn Rig.has_seen_each_once(self) -> Bool { @seen.sorted() == @written.sorted() }

test "half a line waits for the rest" {
  var rig = Rig.new()
  rig.output.add("one\ntw")
  rig.read()
  expect rig.seen == ["one"]
  rig.output.add("o\n")
  rig.read()
  expect rig.seen == ["one", "two"]
}

test "the last lines of a log that's compressed and removed at once are still read" {
  var rig = Rig.new()
  rig.write("a")
  rig.read()
  rig.write("b")
  io.save("logs/access.log.1.gz", "noise\n")
  io.remove(log)
  rig.reopen()
  rig.write("c")
  rig.read()
  expect rig.has_seen_each_once()
}

test "a log that was moved out of sight is read for as long as the server writes to it" {
  var rig = Rig.new()
  rig.read()
  io.rename(log, "elsewhere")
  for number in 0..4 {
    _ = tasks.sleep(50s)
    rig.read()
    rig.write("line-{number}")
    rig.read()
  }

  expect rig.has_seen_each_once()
}

test "the log may be a link to another folder" {
  io.make_folders("logs")
  io.save("elsewhere", "a\n")
  file_details.make_symlink("../elsewhere", log)
  var follower = Follower.new("logs", "access.log"), cursors = List<Cursor>(), count = 0
  _ = follower.read(edit cursors, _ => count += 1, e => panic("{e}"))
  expect count == 1
}

test "a log that's a link to the latest dated file isn't read again after a restart" {
  var rig = Rig.new()
  io.rename(log, "logs/access.log.20270109")
  if each(true, false) {
    file_details.make_hard_link("logs/access.log.20270109", log)
  } else {
    file_details.make_symlink("access.log.20270109", log)
  }

  rig.write("a b")
  rig.read()
  rig.restart()
  rig.read()
  expect rig.has_seen_each_once()
}

test "a new generation that begins like the last one is read from its start" {
  var rig = Rig.new()
  rig.write("same same same")
  rig.read()
  if each(true, false) {
    io.rename(log, rotated_log)
    rig.reopen()
    if each(true, false) { rig.restart() }
  } else {
    io.copy_file(log, rotated_log)
    rig.output.resize(0)
  }

  rig.write("same same")
  rig.read()
  expect rig.has_seen_each_once()
}

test "a log that has moved to another disk, or lost its end, isn't read again" {
  var rig = Rig.new()
  rig.write("a b")
  rig.read()
  if each(true, false) { io.save(log, "a\nb\n") } else { rig.output.resize(2) }
  rig.reopen()
  rig.restart()
  rig.read()
  rig.write("c")
  rig.read()
  expect rig.has_seen_each_once()
}

test "nor is it if the watcher's first read of it fails" {
  var rig = Rig.new()
  rig.write("a b")
  rig.read()
  if each(true, false) { io.save(log, "a\nb\n") } else { rig.output.resize(2) }
  rig.reopen()
  rig.restart()
  rig.read_with_failure(each(0..=max_calls))
  rig.read()
  rig.write("c")
  rig.read()
  expect rig.has_seen_each_once()
}

test "a copy that's being made isn't counted beside its original, whichever read fails" {
  var rig = Rig.new()
  if each(true, false) { rig.read() }
  rig.write("a b")
  io.save(rotated_log, "a\n")
  rig.read_with_failure(each(0..=max_calls))
  rig.read()
  expect rig.has_seen_each_once()
}

test "a rotated file that can't be read doesn't hold up the others" {
  var rig = Rig.new(), failures = 0
  io.save(rotated_log, "private\n")
  io.save("logs/access.log.2", "older\n")
  rig.write("a")
  file_details.chmod(rotated_log, 0)
  _ = rig.follower.read(
    edit rig.cursors,
    line => rig.seen.push(line.utf8_lossy()),
    _ => failures += 1,
  )
  expect rig.seen == ["a", "older"] and failures == 1
}

test "a rotation is read at once, though the rotated files were only just listed" {
  var rig = Rig.new()
  io.save(rotated_log, "")
  rig.write("a")
  rig.read()
  rig.write("b")
  if each(true, false) {
    io.copy_file(log, rotated_log)
    rig.output.resize(0)
  } else {
    io.rename(log, "logs/access.log.2")
    rig.reopen()
    rig.write("never-held")
    io.rename(log, rotated_log)
  }

  rig.read_at_once()
  expect rig.has_seen_each_once()
}

test "a line that's added to an old log is read within a minute, or when the watcher stops" {
  var rig = Rig.new()
  io.save(rotated_log, "old\n")
  rig.read()
  rig.follower.rest = 1h  // As in a huge folder.
  io.append_lines(rotated_log, "late\n")
  if each(true, false) { _ = tasks.sleep(59s) } else { rig.follower.hurry() }
  rig.read_at_once()
  expect rig.seen == ["old", "late"]
}

test "one read takes only so much, however many rotated files are unread" {
  var rig = Rig.new(), lines = 0
  for number in 0..20 {
    io.save("logs/access.log.{number}", "{number}{"x".repeat(chunk_bytes - 9)}\n")
  }

  _ = rig.follower.read(edit rig.cursors, _ => lines += 1, e => panic("{e}"))
  expect lines < 20
  while rig.follower.read(edit rig.cursors, _ => lines += 1, e => panic("{e}")) {}
  expect lines == 20
}

test "a line that's longer than a chunk doesn't block the ones after it" {
  var rig = Rig.new()
  rig.write("{"x".repeat(chunk_bytes + 2)} next")
  rig.read()
  expect rig.seen == ["xx", "next"]
}

test "another log in the same folder is left alone" {
  expect is_rotation_of("access.log", each("access.log.1", "access.log-2027-01-09"))
  expect not is_rotation_of("access.log", each("access.log", "access.log2", "access.log.api"))
}

type Step =
  | write
  | read
  | read_at_once
  | fail_call(Call)
  | restart
  | rename
  | reopen
  | link
  | copy_half
  | copy_and_empty
  | renumber

test "each line is read once, however the log is rotated" (steps: List<Step>) {
  var rig = Rig.new(), is_open_by_name = true, generation = 0
  for number, step in steps {
    next_name: Path = "logs/access.log.{generation}"
    match step {
      :write => rig.write("line-{number}")
      :read => rig.read()
      :read_at_once => rig.read_at_once()
      :fail_call(call) => rig.read_with_failure(call)
      :restart => rig.restart()
      :reopen => {
        rig.reopen()
        is_open_by_name = true
      }
      :rename => if is_open_by_name {
        io.rename(log, next_name)
        (is_open_by_name, generation) = (false, generation + 1)
      }
      :link => if is_open_by_name { file_details.make_hard_link(log, "logs/access.log-{number}") }
      :copy_half => if is_open_by_name {
        contents = io.read(log)
        io.save(next_name, contents[..contents.size / 2])
      }
      :copy_and_empty => if is_open_by_name {
        io.copy_file(log, next_name)
        rig.output.resize(0)
        generation += 1
      }
      :renumber => {
        for each in reverse 0..generation {
          if io.exists("logs/access.log.{each}") {
            io.rename("logs/access.log.{each}", "logs/access.log.{each + 1}")
          }
        }

        generation += 1
      }
    }
  }

  rig.read()
  expect rig.has_seen_each_once()
}
