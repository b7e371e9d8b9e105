// Reads one line of a request log in the Common or Combined format, which nginx and Apache write:
//
//     10.0.0.1 - - [09/Jan/2027:11:21:25 +0000] "GET /news/a.html HTTP/1.1" 404 153 "-" "curl"
import zone
import ./addresses { Address }

pub type Line =
  | failure(address: Address, at: Moment)  // A reader asked for a page that wasn't there.
  | other_request
  | malformed

pub fn parse(line: [u8]) -> Line {
  // A client chooses the user name before the time, but the server escapes any quotes in it.
  (head, some(rest)) = line.cut_bytes("] \"") else return :malformed
  request_end = closing_quote(rest) else return :malformed
  status = rest[request_end + 1..].words().first()?.parse_digits(10) else return :malformed
  if status is not 404 | 410 { return :other_request }

  at = time_at_end(head) else return :malformed
  (method, some(after_method)) = rest[..request_end].cut(' ') else return :other_request
  if method != "GET" and method != "HEAD" { return :other_request }
  target = after_method.cut_bytes(" HTTP/").0
  address = addresses.of_request(unescape(target)) else return :other_request
  :failure(address, at)
}

fn closing_quote(text: [u8]) -> Int? {
  var at = 0
  while at < text.size {
    if text[at] == '"' { return at }
    at += if text[at] == '\\' { 2 } else { 1 }
  }

  none
}

fn time_at_end(head: [u8]) -> Moment? {
  stamp = try head.cut_last('[').1
  zone.parse("%d/%b/%Y:%H:%M:%S %z", try stamp.utf8())?.moment()
}

// Servers write a byte that's unsafe in a log as \xC3, and Apache writes \" and \\ too.
fn unescape(logged: [u8]) -> List<u8> {
  var plain = List<u8>(), rest = logged
  while rest.cut('\\') is (before, some(escape)) and escape.first() is some(first) {
    plain.extend(before)
    if first == 'x' and escape.slice(1, 3)?.parse_digits(16) is some(code) {
      plain.push(u8(code))
      rest = escape[3..]
    } else {
      plain.push(first)
      rest = escape[1..]
    }
  }

  plain.extend(rest)
  plain
}
