import time

fn logged(request: Str, status: Int) -> Text {
  "10.0.0.1 - - [09/Jan/2027:12:21:25 +0100] \"{request}\" {status} 153 \"-\" \"curl\""
}

fn failure_of(address: Str) -> Line {
  :failure(address, time.parse("2027-01-09T11:21:25Z") else panic("it's a time"))
}

test "a page that a reader didn't find is a failure" {
  request = "{each("GET", "HEAD")} /a.html?from=mail HTTP/1.1"
  expect parse(logged(request, each(404, 410))) == failure_of("/a.html")
}

test "the Common format is read, with or without a virtual host in front" {
  line = `10.0.0.1 - ann [09/Jan/2027:11:21:25 +0000] "GET /a HTTP/1.0" 404 -`
  expect parse(each("", "example.com:443 ") + line) == failure_of("/a")
}

test "other statuses and methods aren't failures" {
  expect parse(logged("GET /a HTTP/1.1", each(200, 301, 403, 500))) == :other_request
  expect parse(logged(each("POST /a HTTP/1.1", "GET * HTTP/1.1", "-", ""), 404)) == :other_request
}

test "a server's escapes are undone" {
  expect parse(logged(`GET /caf\xC3\xa9 HTTP/1.1`, 404)) == failure_of("/caf%C3%A9")
  expect parse(logged(`GET /a\"b\\ HTTP/1.1`, 404)) == failure_of("/a%22b%5C")
}

test "a client can't forge a status" {
  expect parse(logged(`GET /a\" 404 0 HTTP/1.1`, 200)) == :other_request
  line = `1 - x] \"GET /b\" 404 [ [09/Jan/2027:11:21:25 +0000] "GET /a HTTP/1.1" 404 0`
  expect parse(line) == failure_of("/a")
}

test "a line in another format is malformed" {
  expect parse(each("", `{"status":404}`, `[never] "GET /a HTTP/1.1" 404 0`)) == :malformed
}

test "a damaged line doesn't stop the watcher" (position: u8, new_byte: u8?) {
  var line = logged(`GET /caf\xC3\xA9%20\" HTTP/1.1`, 404).into_bytes()
  index = Int(position) % line.size
  if new_byte is some(byte) { line[index] = byte } else { line.truncate(index) }
  if parse(line) is :failure(address, _) { expect address.starts_with("/") }
}
