test "a request is reduced to its path" {
  expect of_request("/news/a.html?utm=mail#top") == "/news/a.html"
  expect of_request("https://example.com/news/") == "/news/"
  expect of_request("http://example.com") == "/"
  expect of_request("*") is none and of_request("") is none
}

test "different spellings of a path are one address" {
  expect of_request("//news/./x/../%61.html") == "/news/a.html"
  expect of_request("/../../a") == "/a" and of_request("/news/x/..") == "/news/"
  expect of_request("/caf%c3%a9") == "/caf%C3%A9" and of_request("/café") == "/caf%C3%A9"
  expect of_request("/100%.html") == "/100%25.html"
}

test "a request for a file's address finds that file" (name: List<u8>) {
  path = concat(["news/x", name.filter(byte => byte != '/')])
  address = of_file(path)
  expect of_request(address) == address
  expect system.raw_name_bytes(file_path(address)) == path
}

test "an address is one printable word, and can't name another host" (target: List<u8>) {
  address = of_request(concat(["/", target])) else panic("a path always has an address")
  expect address.bytes.all(byte => '!' <= byte <= '~' and byte != '\\')
  expect address.starts_with("/") and not address.starts_with("//")
}

test "an address is within its folders, and not within one that only begins alike" {
  expect with_folders("/a/b/c").join(" ") == "/a/b/c /a/b /a "
  places = Set.of<Address>(["/news"])
  expect is_within("/news", places) and is_within("/news/a", places)
  expect not is_within("/newsletter", places)
}

test "backups and hidden files aren't pages" {
  expect ends_in_hidden_name(
    each(".git", "news/.a.html.swp", "a.html~", "news.old", "news/#a.html#")
  )
  expect ends_in_hidden_name("a.html" + each(".bak", ".orig", ".part", ".swp", ".tmp"))
  expect not ends_in_hidden_name(each("a.html", "news/old", "news/bak.html"))
}
