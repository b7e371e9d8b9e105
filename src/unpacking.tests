import system { FakeDisk }
import ./gzipped { gzipped }

with Fs, Disk, FileInfo, FileControl = FakeDisk.new()

fn unpacker_of(packed: [u8]) -> Unpacker {
  io.save("log.gz", packed)
  Unpacker.new(io.open("log.gz"))
}

// Reads to the end, and returns the lines that were passed on.
fn Unpacker.new_lines(edit self, edit cursors: List<Cursor>) -> List<Text> {
  var lines = List<Text>()
  while @ending is none { @read(edit cursors, line => lines.push(line.utf8_lossy())) }
  lines
}

fn lines_of(packed: [u8]) -> (List<Text>, Ending?) {
  var unpacker = unpacker_of(packed), cursors = List<Cursor>()
  lines = unpacker.new_lines(edit cursors)
  (lines, unpacker.ending)
}

test "the whole lines of each part are read, wherever the parts meet" {
  text = "one\ntwo\n\nthree\nunfinished"
  middle = each(0..=text.size)
  (lines, ending) = lines_of(gzipped(text[..middle]) + gzipped("") + gzipped(text[middle..]))
  expect lines == ["one", "two", "", "three"] and ending is some(:sound)
}

test "a file that's cut short gives its first lines, and a whole copy gives the rest" {
  packed = gzipped("one\ntwo\nthree\n")
  missing = each(1..=packed.size)
  var short = unpacker_of(packed[..packed.size - missing]), cursors = List<Cursor>()
  first_lines = short.new_lines(edit cursors)
  expect short.ending is some(:damaged(_))

  // The last eight bytes are only a checksum and a size.
  if missing <= 8 { expect first_lines.size == 3 }
  var whole = unpacker_of(packed)
  expect first_lines + whole.new_lines(edit cursors) == ["one", "two", "three"]
}

test "the lines before a wrong checksum or stray bytes count" {
  var packed = gzipped("one\ntwo\n")
  if each(true, false) { packed[packed.size - 8] ^= 1 } else { packed.extend("three\n") }
  (lines, ending) = lines_of(packed)
  expect lines == ["one", "two"] and ending is some(:damaged(_))
}

test "damage to a part costs no line of the parts before it" (text: Text, place: u16, flips: u8) {
  var second = gzipped(text)
  second[Int(place) % second.size] ^= flips
  expect lines_of(gzipped("one\ntwo\n") + second).0.first_items(2) == ["one", "two"]
}

test "a line that's longer than a chunk isn't kept, and doesn't block the ones after it" {
  var unpacker = unpacker_of(gzipped("{"x".repeat(3 * chunk_bytes + 2)}\nnext\n"))
  var cursors = List<Cursor>(), lines = List<Text>()
  while unpacker.ending is none {
    unpacker.read(edit cursors, line => lines.push(line.utf8_lossy()))
    expect unpacker.unpacked.size() < chunk_bytes
  }

  expect lines == ["xx", "next"]
}

test "a read ends soon, though the file gives nothing" {
  nothing = gzipped("")
  var unpacker = unpacker_of(List.filled(50_000, nothing).join("")), cursors = List<Cursor>()
  unpacker.read(edit cursors, _ => panic("there are no lines"))
  expect unpacker.ending is none
}

test "a file that's overwritten isn't read on from where the old one had got to" {
  var unpacker = unpacker_of(gzipped("one\n")), cursors = List<Cursor>()
  io.open_to_write("log.gz").write_at(0, gzipped("another\n"))
  expect unpacker.new_lines(edit cursors).is_empty() and unpacker.ending is some(:interrupted)
}

type LineCount = Int where 0 <= it <= 3

// A log that was read for so many lines, and then went into an archive in parts of so many bytes.
data Archived { lines_read: LineCount, part_bytes: PartBytes }
type PartBytes = Int where 1 <= it <= 20
type Archive = List<Archived> where it.size <= 4

test "an archive of joined logs gives only the lines that are new, and gives those once" (
  archive: Archive,
) {
  var packed = List<u8>(), cursors = List<Cursor>(), new_lines = List<Text>()
  for day, log in archive {
    lines = List.filled_by(3, number => "day{day}-{number}")
    text = lines.map(line => line + "\n").join("")
    for part in text.bytes.chunks(log.part_bytes) { packed.extend(gzipped(part)) }
    var original = unpacker_of(gzipped(text[..7 * log.lines_read]))
    expect original.new_lines(edit cursors) == lines[..log.lines_read]
    new_lines.extend(lines[log.lines_read..])
  }

  var first = unpacker_of(packed)
  expect first.new_lines(edit cursors) == new_lines
  var second = unpacker_of(packed)
  expect second.new_lines(edit cursors).is_empty()
}

test "a part is found though the file is read in pieces that end near its start" {
  var original = unpacker_of(gzipped("known\n")), cursors = List<Cursor>(), piece_end: Size = 0
  _ = original.new_lines(edit cursors)
  _ = unpacker_of(List.filled(1 << 20, u8(0))).file.next_at(edit piece_end)

  // A name in the header makes the first part as long as is needed.
  var first = gzipped("new\n")
  name = List.filled(piece_end - first.size - 1 + each(-3..=3), u8('n')) + [0]
  first[3] |= 8
  var joined = unpacker_of(first[..10] + name + first[10..] + gzipped("known\nmore\n"))
  expect joined.new_lines(edit cursors) == ["new", "more"]
}

test "a part that repeats the file's own first line isn't taken for a copy" {
  expect lines_of(gzipped("same\n") + gzipped("same\nsame\n")).0.size == 3
}
