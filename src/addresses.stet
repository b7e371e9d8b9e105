// The one spelling of an address that files and requests are compared by.
import system

// A path from the top of the site, such as /news/caf%C3%A9.html, encoded as a browser sends it. It
// has no spaces or control characters, so it's safe in the redirect table and on a terminal.
pub type Address = Text

// The address of the site's own folder, which every other address is below.
pub const top = ""

// The page that a server sends for a folder's address.
pub const index_name = "index.html"

const unescaped =
  ascii_set_where(c => { c.is_letter() or c.is_digit() or "/-._~!$&'()*+,;=:@".has(c) })

// Editors give these to backups and unfinished files.
const hidden_endings: List<Text> = ["~", ".bak", ".old", ".orig", ".part", ".swp", ".tmp"]

// Returns the address of a file or a folder, given its path below the site's folder.
pub fn of_file(path: [u8]) -> Address {
  if path.is_empty() { top } else { "/{path.percent_encode(unescaped)}" }
}

// The reverse of `of_file`.
pub fn file_path(address: Str) -> Text { system.decode_file_name(decode(address.trim_prefix("/"))) }

// Returns the address that a request asks for, or none if its target isn't a path or a URL.
pub fn of_request(target: [u8]) -> Address? {
  path = decode(try path_of(target.cut('?').0.cut('#').0))
  var names = List<Text>(), is_folder = false
  for name in path.split('/') {
    is_folder = name == "" or name == "." or name == ".."
    if name == ".." { _ = names.pop() }
    if not is_folder { names.push(name.percent_encode(unescaped)) }
  }

  if is_folder { names.push("") }
  "/{names.join("/")}"
}

fn path_of(target: [u8]) -> [u8]? {
  if target.starts_with("/") { return target }
  rest = try (target.strip_prefix("http://") else target.strip_prefix("https://"))
  rest[rest.find_or_end('/')..]
}

// A % that doesn't begin an escape stands for itself, as in a link to /100%.html.
pub fn decode(encoded: [u8]) -> List<u8> { encoded.percent_decode() else copy encoded }

// A request for /news/ means /news/index.html, and so does one for /news if that isn't a file.
pub fn index_of(address: Str) -> Address {
  claim result == address + if address.ends_with("/") { "index.html" } else { "/index.html" }

  if address.ends_with("/") { address + index_name } else { address + "/" + index_name }
}

// /news/a is below /news, but /newsletter isn't.
pub spec fn is_at_or_below(address: [u8], place: [u8]) -> Bool {
  place.is_prefix_of(address) and (place.size == address.size or address[place.size] == '/')
}

// Returns the address and those of the folders that it's in, from the nearest to `top`.
pub fn with_folders(address: Str) -> List<Str> {
  claim every place in result { is_at_or_below(address, place) }
  claim every place: Text {
    if is_at_or_below(address, place) { result.has(place) }
  }

  var found: List<Str> = [address], rest = address
  while rest.cut_last('/') is (folder, some(_)) {
    invariant is_at_or_below(address, rest)
    invariant every place: Text {
      if is_at_or_below(address, place) and place.size >= rest.size { found.has(place) }
    }

    found.push(folder)
    rest = folder
  }

  found
}

// Whether the address is one of the places, or is below one.
pub fn is_within(address: Str, places: Set<Address>) -> Bool {
  claim result == any place in places { is_at_or_below(address, place) }

  not places.is_empty() and with_folders(address).any(place => places.has(place))
}

// A hidden name is a dot file's, a backup's or an unfinished file's. Those aren't pages, so readers
// are never sent to one.
pub fn ends_in_hidden_name(path: [u8]) -> Bool {
  name = path.cut_last('/').1 else path
  name.starts_with(".")
    or name.starts_with("#")
    or hidden_endings.any(ending => name.ends_with(ending))
}

// What's in a folder with a hidden name is hidden too.
pub fn has_hidden_name(address: Str) -> Bool { decode(address).split('/').any(ends_in_hidden_name) }
