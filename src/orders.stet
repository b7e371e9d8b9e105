// What an editor can tell the watcher to do, and when that's refused.
import bytes { Bytes }
import ./addresses { Address }
import ./redirects
import ./site { Outcome, Site }

pub type Order =
  | redirect(from: Address, to: Address)
  | redirect_folder(from: Address, to: Address)
  | dismiss(List<Address>)
  | undo(List<Address>)

pub Order is Bytes

pub type Refusal =
  | has_page(Address)
  | behind_link(Address)
  | leads_nowhere(Address)
  | no_match(from: Address, to: Address)
  | undecided(Address)

pub table Refusal.reason(self) -> Text {
  :has_page(address)      => "{address} has a page"
  :behind_link(address)   => "{address} is at or below a symbolic link"
  :leads_nowhere(address) => "{address} leads to no page"
  :no_match(from, to)     => "no page that's gone from {from} has a match below {to}"
  :undecided(address)     => "there's no decision on {address}"
}

// Whether the address has no page, and isn't at or below a symbolic link.
spec fn is_free(site: Site, address: Str) -> Bool {
  index = address + if address.ends_with("/") { "index.html" } else { "/index.html" }
  not site.tree.pages.has(address)
    and not site.tree.pages.has(index)
    and every link in site.tree.links { not addresses.is_at_or_below(index, link) }
}

spec fn page_at(site: Site, address: Str) -> Address? {
  index = addresses.index_of(address)
  if site.tree.pages.has(address) {
    address
  } else if site.tree.pages.has(index) {
    index
  } else {
    none
  }
}

spec fn end_of(site: Site, address: Str) -> Address? {
  page_at(site, address) else redirects.destination(site, address)
}

// Whether the address's readers get no page, and no editor has dismissed it.
spec fn is_stranded(site: Site, address: Str) -> Bool {
  redirects.destination(site, address) is none and not site.is_dismissed(address)
}

// Returns the addresses that the order has put a decision on.
pub fn carry_out(edit site: Site, order: Order) -> Set<Address> {
  // A refusal changes nothing, and no order changes the pages or their proven moves.
  claim if fails { identical(site, old site) }
  claim identical(site.tree, (old site).tree)
  claim identical(site.moved, (old site).moved) and identical(site.deleted, (old site).deleted)

  // The only decisions that change are those that it returns or undoes.
  claim if succeeds {
    every address: Text {
      result.has(address)
        or (order is :undo(undone) and undone.has(address))
        or site.decisions.get(address) == (old site).decisions.get(address)
    }
  }

  // An order is carried out in full, unless there's a reason to refuse it.
  claim if order is :redirect(from, to) {
    succeeds == (is_free(old site, from) and end_of(old site, to) is not none)
      and if succeeds {
        result == Set.of([from])
          and site.decisions.get(from)?.outcome is some(:sent(page))
          and end_of(old site, to) == page
      }
  }

  claim if order is :dismiss(dismissed) {
    succeeds == (every address in dismissed { is_free(old site, address) })
      and if succeeds {
        result == Set.of(dismissed) and every address in dismissed {
          site.decisions.get(address)?.outcome is some(:dismissed)
        }
      }
  }

  claim if order is :undo(undone) {
    succeeds == (every address in undone { (old site).decisions.has(address) })
      and if succeeds {
        result.is_empty() and every address in undone { not site.decisions.has(address) }
      }
  }

  // A folder's redirect can't take an address from readers who get a page, or undo a dismissal.
  claim if order is :redirect_folder(_, _) and succeeds {
    every address in result {
      is_free(old site, address) and is_stranded(old site, address)
    }
  }

  match order {
    :redirect(from, to) => {
      if obstacle(site, from) is some(refusal) { fail refusal }
      page = page_for(site, to) else fail Refusal.leads_nowhere(to)
      site.send(from, page, to)
      Set.of([from])
    }
    :redirect_folder(from, to) => {
      matches = successors(site, from, to)
      if matches.is_empty() { fail Refusal.no_match(from, to) }
      for address, page in matches {
        invariant every other: Text {
          if matches.has(other) and not _rest.has(other) {
            site.decisions.get(other) is some(decision) and decision.outcome is :sent(_)
          } else {
            site.decisions.get(other) == (old site).decisions.get(other)
          }
        }

        site.send(address, page, page)
      }

      Set.of(matches.keys())
    }
    :dismiss(dismissed) => {
      for address in dismissed {
        if obstacle(site, address) is some(refusal) { fail refusal }
      }

      for done, address in dismissed {
        invariant every other: Text {
          if dismissed[..done].has(other) {
            site.decisions.get(other) is some(decision) and decision.outcome is :dismissed
          } else {
            site.decisions.get(other) == (old site).decisions.get(other)
          }
        }

        site.dismiss(address)
      }

      Set.of(dismissed)
    }
    :undo(undone) => {
      if undone.first_where(address => not site.decisions.has(address)) is some(address) {
        fail Refusal.undecided(address)
      }

      for address in undone { site.undo(address) }
      Set()
    }
  }
}

// Why there can be no decision on this address.
fn obstacle(site: Site, address: Str) -> Refusal? {
  claim (result is none) == is_free(site, address)

  if site.tree.has_page(address) { return :has_page(address) }
  is_linked = addresses.is_within(addresses.index_of(address), site.tree.links)
  if is_linked { :behind_link(address) } else { none }
}

// The page that a reader of this address ends up at.
fn page_for(site: Site, address: Str) -> Address? {
  claim result == end_of(site, address)

  if redirects.fate(site, address) is :page(page) | :moved(page) { page } else { none }
}

// For each address whose page is gone from below one folder, the page at that path below another.
fn successors(site: Site, from: Str, to: Str) -> Map<Address, Address> {
  claim every address, _ in result { is_free(site, address) and is_stranded(site, address) }
  claim every _, page in result { site.tree.pages.has(page) }

  (old_folder, new_folder) = (with_slash(from), with_slash(to))
  var found = Map<Address, Address>()
  for address in site.deleted.keys() + site.decisions.keys() {
    (:deleted(last) | :sent_and_gone(last)) = redirects.fate(site, address) else continue
    path = last.address.strip_prefix(old_folder) else continue
    if redirects.fate(site, new_folder + path) is :page(page) { found[address] = page }
  }

  found
}

fn with_slash(folder: Str) -> Text {
  if folder.ends_with("/") { folder } else { folder + "/" }
}

// One line for the decision on each of these addresses, in order of address.
pub fn render(site: Site, decided: [Address]) -> Text {
  lines = decided.map(address => match site.decisions[address].outcome {
    :sent(page) => "{address} {redirects.public_address(page)}\n"
    :dismissed => "{address} dismissed\n"
    :gone(_) => "{address} gone\n"
  })

  lines.sorted().join("")
}
