import system { FakeDisk }
import ./gzipped { gzipped }

with Fs, Disk, FileInfo, FileControl = FakeDisk.new()

fn unpacker_of(packed: [u8]) -> Unpacker {
  io.save("log.gz", packed)
  Unpacker.new(io.open("log.gz"))
}

// Reads to the end, and returns the lines that were passed on.
fn Unpacker.new_lines(edit self, edit cursors: List<Cursor>) -> List<Text> {
  var lines = List<Text>()
  while @ending is none { @read(edit cursors, line => lines.push(line.utf8_lossy())) }
  lines
}

fn lines_of(packed: [u8]) -> (List<Text>, Ending?) {
  var unpacker = unpacker_of(packed), cursors = List<Cursor>()
  lines = unpacker.new_lines(edit cursors)
  (lines, unpacker.ending)
}

test "the whole lines of each part are read, wherever the parts meet" {
  text = "one\ntwo\n\nthree\nunfinished"
  middle = each(0..=text.size)
  (lines, ending) = lines_of(gzipped(text[..middle]) + gzipped("") + gzipped(text[middle..]))
  expect lines == ["one", "two", "", "three"] and ending is some(:sound)
}

test "a file that's cut short gives its first lines, and a whole copy gives the rest" {
  packed = gzipped("one\ntwo\nthree\n")
  missing = each(1..=packed.size)
  var short = unpacker_of(packed[..packed.size - missing]), cursors = List<Cursor>()
  first_lines = short.new_lines(edit cursors)
  expect short.ending is some(:damaged(_))

  // The last eight bytes are only a checksum and a size.
  if missing <= 8 { expect first_lines.size == 3 }
  var whole = unpacker_of(packed)
  expect first_lines + whole.new_lines(edit cursors) == ["one", "two", "three"]
}

test "the lines before a wrong checksum or stray bytes count" {
  var packed = gzipped("one\ntwo\n")
  if each(true, false) { packed[packed.size - 8] ^= 1 } else { packed.extend("three\n") }
  (lines, ending) = lines_of(packed)
  expect lines == ["one", "two"] and ending is some(:damaged(_))
}

test "damage to a part costs no line of the parts before it" (text: Text, place: u16, flips: u8) {
  var second = gzipped(text)
  second[Int(place) % second.size] ^= flips
  expect lines_of(gzipped("one\ntwo\n") + second).0.first_items(2) == ["one", "two"]
}

test "a line that's longer than a chunk isn't kept, and doesn't block the ones after it" {
  var unpacker = unpacker_of(gzipped("{"x".repeat(3 * chunk_bytes + 2)}\nnext\n"))
  var cursors = List<Cursor>(), lines = List<Text>()
  while unpacker.ending is none {
    unpacker.read(edit cursors, line => lines.push(line.utf8_lossy()))
    expect unpacker.unpacked.size() < chunk_bytes
  }

  expect lines == ["xx", "next"]
}

test "a read ends soon, though the file gives nothing" {
  nothing = gzipped("")
  var unpacker = unpacker_of(List.filled(50_000, nothing).join("")), cursors = List<Cursor>()
  unpacker.read(edit cursors, _ => panic("there are no lines"))
  expect unpacker.ending is none
}

test "a file that's overwritten isn't read on from where the old one had got to" {
  var unpacker = unpacker_of(gzipped("one\n")), cursors = List<Cursor>()
  io.open_to_write("log.gz").write_at(0, gzipped("another\n"))
  expect unpacker.new_lines(edit cursors).is_empty() and unpacker.ending is some(:interrupted)
}
