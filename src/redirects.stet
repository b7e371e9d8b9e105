// Joins the addresses that readers ask for to what the site knows of them.
part proofs/redirects

import ./addresses { Address, index_name, index_of }
import ./site { Sighting, Site }
import ./traffic { Traffic }

pub type Fate =
  | page(Address)
  | moved(to: Address)  // By a proven move, or by an editor's redirect.
  | deleted(Sighting)
  | sent_and_gone(Sighting)  // An editor sent its readers to a page that has gone since.
  | dismissed
  | behind_link  // The server may well find a page there.
  | unknown

spec fn has_page(site: Site, address: Str) -> Bool {
  site.tree.pages.has(address) or site.tree.pages.has(index_of(address))
}

// The page that a reader of this address is sent to, if any.
pub spec fn destination(site: Site, address: Str) -> Address? {
  index = index_of(address)
  is_linked = any link in site.tree.links { addresses.is_at_or_below(index, link) }
  if has_page(site, address) or is_linked { return none }
  if site.decision_for(address) is some(decision) {
    return if decision.outcome is :sent(page) { page } else { none }
  }

  try site.moved.get(if site.knows(address) { address } else { index })
}

pub fn fate(site: Site, address: Str) -> Fate {
  claim destination(site, address) == if result is :moved(page) { some(page) } else { none }

  index = index_of(address)
  if site.tree.pages.has(address) { return :page(address) }
  if site.tree.pages.has(index) { return :page(index) }
  if addresses.is_within(index, site.tree.links) { return :behind_link }

  if site.decision_for(address) is some(decision) {
    return match decision.outcome {
      :dismissed => :dismissed
      :sent(page) => :moved(page)
      :gone(last) => :sent_and_gone(last)
    }
  }

  // An address that once had a file of its own follows any index page that came later.
  if site.moved.get(address) is some(target) { return :moved(target) }
  if site.deleted.get(address) is some(last) { return :deleted(last) }
  if site.moved.get(index) is some(target) { return :moved(target) }
  if site.deleted.get(index) is some(last) { return :deleted(last) }
  :unknown
}

// This is asked of every address that any visitor has made up, so it's quick for those. Looking for
// a link above an address takes the square of its length.
pub fn moved_to(site: Site, address: Str) -> Address? {
  claim result == destination(site, address)

  has_moved = site.moved.has(address) or site.moved.has(index_of(address))
  if not has_moved and site.decision_for(address) is none { return none }
  if fate(site, address) is :moved(page) { page } else { none }
}

// The address that a page is known by, which for an index page is its folder's.
pub fn public_address(page: Str) -> Address {
  claim result == page or index_of(result) == page
  claim result == if page.ends_with("/index.html") { page.trim_suffix("index.html") } else { page }

  folder = page.trim_suffix(index_name)
  if index_of(folder) == page { folder } else { page }
}

// Whether these rows are the whole table for this site and traffic, and nothing else.
pub spec fn is_table(rows: Map<Address, Address>, site: Site, traffic: Traffic) -> Bool {
  opaque
  (every source, target in rows {
    (traffic.misses.has(source) or site.decisions.has(source))
      and destination(site, source) is some(page)
      and target == public_address(page)
  })
    and (every address, _ in traffic.misses {
      rows.has(address) or destination(site, address) is none
    })
    and every address, _ in site.decisions {
      rows.has(address) or destination(site, address) is none
    }
}

// The redirect table: the addresses that readers have asked for or editors have redirected, and
// where their pages are.
pub fn table(site: Site, traffic: Traffic) -> Map<Address, Address> {
  claim is_table(result, site, traffic)

  // A reader who is redirected gets a page, in one step, and no redirect hides a page.
  claim every _, target in result { has_page(site, target) and not result.has(target) }
  claim every source, _ in result { not has_page(site, source) }

  // Nor does one hide what the server may find through a link.
  claim every source, _ in result {
    every link in site.tree.links { not addresses.is_at_or_below(index_of(source), link) }
  }

  // Each redirect is an editor's, or is a recorded move at an address that no decision covers. Only
  // an address that an editor named is there before a reader has asked for it.
  claim every source, _ in result { traffic.misses.has(source) or site.decisions.has(source) }
  claim every source, target in result {
    if site.decision_for(source) is some(decision) {
      decision.outcome is :sent(page) and (target == page or index_of(target) == page)
    } else {
      (site.moved.get(source) else site.moved.get(index_of(source))) is some(page)
        and (target == page or index_of(target) == page)
    }
  }

  // An editor's redirect is always there while its page is, unless a link or a page has taken its
  // address.
  claim every address, decision in site.decisions {
    if decision.outcome is :sent(_)
        and not has_page(site, address)
        and not addresses.is_within(index_of(address), site.tree.links) {
      result.has(address)
    }
  }

  // No reader of a moved page is left out, unless a link, another page or a decision has taken the
  // old address.
  claim every address, _ in traffic.misses {
    if (site.moved.has(address)
          or (site.moved.has(index_of(address)) and not site.deleted.has(address)))
        and not has_page(site, address)
        and site.decision_for(address) is none
        and not addresses.is_within(index_of(address), site.tree.links) {
      result.has(address)
    }
  }

  // The report goes by `moved_to` too.
  claim every address, _ in traffic.misses {
    result.has(address) == (moved_to(site, address) is not none)
  }

  var rows = Map<Address, Address>()
  for address, _ in traffic.misses {
    if moved_to(site, address) is some(page) { rows[address] = public_address(page) }
  }

  for address, _ in site.decisions {
    invariant every source, target in rows {
      (traffic.misses.has(source) or site.decisions.has(source))
        and destination(site, source) is some(page)
        and target == public_address(page)
    }

    invariant every done, _ in site.decisions {
      _rest.has(done) or rows.has(done) or destination(site, done) is none
    }

    invariant every failed, _ in traffic.misses {
      rows.has(failed) or destination(site, failed) is none
    }

    if moved_to(site, address) is some(page) { rows[address] = public_address(page) }
  }

  rows
}

spec fn is_word(address: [u8]) -> Bool { not address.has(' ') and not address.has('\n') }

// Whether a server that splits the text into lines, and each line at its space, reads just these
// rows. That addresses have neither character is left to the tests of addresses.stet.
pub spec fn reads_as(text: [u8], rows: Map<Address, Address>) -> Bool {
  lines = text.parts('\n')
  if every source, target in rows { is_word(source) and is_word(target) } {
    lines.size == rows.size + 1
      and lines[rows.size] == ""
      and (every source, target in rows {
        any at in 0..rows.size { lines[at].parts(' ') == [source.bytes, target.bytes] }
      })
      and every at in 0..rows.size {
        any source, target in rows { lines[at].parts(' ') == [source.bytes, target.bytes] }
      }
  }
}

// One line for each redirect, sorted, with the old address, a space and the new one.
pub fn render(rows: Map<Address, Address>) -> Text {
  claim reads_as(result, rows)

  lines = rows.map((source, target) => "{source} {target}\n").sorted()
  proof lines_read_back(lines, rows)
  lines.join("")
}
