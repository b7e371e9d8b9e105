import system { FakeDisk }

with Fs, Disk, FileInfo, FileControl = FakeDisk.new()

const log: Path = "logs/access.log"
const rotated_log: Path = "logs/access.log.1"

// Plays the server and the watcher, and keeps the lines that each has handled.
type Rig {
  follower: Follower,
  cursors: List<Cursor> = [],
  output: io.File,
  written: List<Text> = [],
  seen: List<Text> = [],
}

fn Rig.new() -> Rig {
  io.make_folders("logs")
  Rig { follower: Follower.new("logs", "access.log"), output: io.open_to_write(log) }
}

fn Rig.write(edit self, lines: Str) {
  for line in lines.words() {
    @output.add("{line}\n")
    @written.push(line)
  }
}

fn Rig.read(edit self) {
  while @follower.read(edit @cursors, line => @seen.push(line.utf8_lossy()), e => panic("{e}")) {}
}

fn Rig.restart(edit self) { @follower = Follower.new("logs", "access.log") }
fn Rig.reopen(edit self) { @output = io.open_to_write(log) }
fn Rig.has_seen_each_once(self) -> Bool { @seen.sorted() == @written.sorted() }

test "half a line waits for the rest" {
  var rig = Rig.new()
  rig.output.add("one\ntw")
  rig.read()
  expect rig.seen == ["one"]
  rig.output.add("o\n")
  rig.read()
  expect rig.seen == ["one", "two"]
}

test "the last lines of a log that's compressed and removed at once are still read" {
  var rig = Rig.new()
  rig.write("a")
  rig.read()
  rig.write("b")
  io.save("logs/access.log.1.gz", "noise\n")
  io.remove(log)
  rig.reopen()
  rig.write("c")
  rig.read()
  expect rig.has_seen_each_once()
}

test "a new generation that begins like the last one is read from its start" {
  var rig = Rig.new()
  rig.write("same same same")
  rig.read()
  if each(true, false) {
    io.rename(log, rotated_log)
    rig.reopen()
    if each(true, false) { rig.restart() }
  } else {
    io.copy_file(log, rotated_log)
    rig.output.resize(0)
  }

  rig.write("same same")
  rig.read()
  expect rig.has_seen_each_once()
}

test "a log that has moved to another disk, or lost its end, isn't read again" {
  var rig = Rig.new()
  rig.write("a b")
  rig.read()
  if each(true, false) { io.save(log, "a\nb\n") } else { rig.output.resize(2) }
  rig.reopen()
  rig.restart()
  rig.read()
  rig.write("c")
  rig.read()
  expect rig.has_seen_each_once()
}

test "a line that's longer than a chunk doesn't block the ones after it" {
  var rig = Rig.new()
  rig.write("{"x".repeat(chunk_bytes + 2)} next")
  rig.read()
  expect rig.seen == ["xx", "next"]
}

test "another log in the same folder is left alone" {
  expect is_rotation_of("access.log", each("access.log.1", "access.log-2027-01-09"))
  expect not is_rotation_of("access.log", each("access.log", "access.log2", "access.log.api"))
}

type Step = write | read | restart | rename | reopen | copy_half | copy_and_empty

test "each line is read once, however the log is rotated" (steps: List<Step>) {
  var rig = Rig.new(), is_open_by_name = true, generation = 0
  for number, step in steps {
    next_name: Path = "logs/access.log.{generation}"
    match step {
      :write => rig.write("line-{number}")
      :read => rig.read()
      :restart => rig.restart()
      :reopen => {
        rig.reopen()
        is_open_by_name = true
      }
      :rename => if is_open_by_name {
        io.rename(log, next_name)
        (is_open_by_name, generation) = (false, generation + 1)
      }
      :copy_half => if is_open_by_name {
        contents = io.read(log)
        io.save(next_name, contents[..contents.size / 2])
      }
      :copy_and_empty => if is_open_by_name {
        io.copy_file(log, next_name)
        rig.output.resize(0)
        generation += 1
      }
    }
  }

  rig.read()
  expect rig.has_seen_each_once()
}
