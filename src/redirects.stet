// Joins the addresses that readers ask for to what the site knows of them.
import ./addresses { Address, index_name }
import ./site { Sighting, Site }
import ./traffic { Traffic }

pub type Fate =
  | page(Address)
  | moved(to: Address)
  | deleted(Sighting)
  | behind_link  // The server may well find a page there.
  | unknown

// A request for /news/ means /news/index.html, and so does one for /news if that isn't a file.
pub fn index_of(address: Str) -> Address {
  claim result == address + if address.ends_with("/") { "index.html" } else { "/index.html" }

  if address.ends_with("/") { address + index_name } else { address + "/" + index_name }
}

pub fn fate(site: Site, address: Str) -> Fate {
  index = index_of(address)
  if site.tree.pages.has(address) { return :page(address) }
  if site.tree.pages.has(index) { return :page(index) }
  if addresses.is_within(index, site.tree.links) { return :behind_link }
  if (site.moved.get(address) else site.moved.get(index)) is some(target) { return :moved(target) }
  if (site.deleted.get(address) else site.deleted.get(index)) is some(last) {
    return :deleted(last)
  }

  :unknown
}

// The address that a page is known by, which for an index page is its folder's.
pub fn public_address(page: Str) -> Address {
  claim result == page or index_of(result) == page
  claim result == if page.ends_with("/index.html") { page.trim_suffix("index.html") } else { page }

  folder = page.trim_suffix(index_name)
  if index_of(folder) == page { folder } else { page }
}

spec fn has_page(site: Site, address: Str) -> Bool {
  site.tree.pages.has(address) or site.tree.pages.has(index_of(address))
}

// The redirect table: the old addresses that readers have asked for, and where their pages are.
pub fn table(site: Site, traffic: Traffic) -> Map<Address, Address> {
  // A reader who is redirected gets a page, in one step, and no redirect hides a page.
  claim every _, target in result { has_page(site, target) and not result.has(target) }
  claim every source, _ in result { not has_page(site, source) }

  // Nor does one hide what the server may find through a link.
  claim every source, _ in result {
    every link in site.tree.links { not addresses.is_at_or_below(index_of(source), link) }
  }

  // Each redirect is a recorded move, at an address that a reader has asked for.
  claim every source, _ in result { traffic.misses.has(source) }
  claim every source, target in result {
    (site.moved.get(source) else site.moved.get(index_of(source))) is some(page)
      and (target == page or index_of(target) == page)
  }

  // No reader of a moved page is left out, unless a link has taken the old address.
  claim every address, _ in traffic.misses {
    if (site.moved.has(address) or site.moved.has(index_of(address)))
        and not has_page(site, address)
        and not addresses.is_within(index_of(address), site.tree.links) {
      result.has(address)
    }
  }

  // The report goes by `fate` too.
  claim every address, _ in traffic.misses {
    result.has(address) == (fate(site, address) is :moved(_))
  }

  var rows = Map<Address, Address>()
  for address, _ in traffic.misses {
    if fate(site, address) is :moved(page) { rows[address] = public_address(page) }
  }

  rows
}

// One line for each redirect, sorted, with the old address, a space and the new one.
pub fn render(rows: Map<Address, Address>) -> Text {
  rows.map((source, target) => "{source} {target}\n").sorted().join("")
}
