// Why the text that `render` joins splits back into its rows.
part of redirects

spec fn is_line_for(line: [u8], source: [u8], target: [u8]) -> Bool {
  line == source + " " + target + "\n"
}

proof fn lines_read_back(lines: [Text], rows: Map<Address, Address>) {
  require lines.size == rows.size
  require every line in lines {
    any source, target in rows { is_line_for(line, source, target) }
  }

  require every source, target in rows {
    any line in lines { is_line_for(line, source, target) }
  }

  claim reads_as(lines.join(""), rows)

  if every source, target in rows { is_word(source) and is_word(target) } {
    joined_lines_split(lines)
    prove every source, target in rows {
      (source.bytes + " " + target.bytes).parts(' ') == [source.bytes, target.bytes]
    }

    prove every at in 0..rows.size {
      every source, target in rows {
        if is_line_for(lines[at], source, target) {
          lines.join("").parts('\n')[at] == source.bytes + " " + target.bytes
        }
      }
    }
  }
}

spec fn is_one_line(line: [u8]) -> Bool {
  line.size > 0 and line[line.size - 1] == '\n' and not line[..line.size - 1].has('\n')
}

proof fn joined_lines_split(lines: [[u8]]) {
  require every line in lines { is_one_line(line) }
  claim lines.join("").parts('\n') == lines.map(line => line[..max(line.size - 1, 0)]) + [""]

  with_rest(lines, "")
}

// The induction takes off the last line, so it needs the claim for whatever text follows.
proof fn with_rest(lines: [[u8]], rest: [u8]) {
  require every line in lines { is_one_line(line) }
  claim (lines.join("") + rest).parts('\n')
    == lines.map(line => line[..max(line.size - 1, 0)]) + rest.parts('\n')

  if lines.last() is some(last) { with_rest(lines[..lines.size - 1], last + rest) }
}
