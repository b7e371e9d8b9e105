// What an editor can tell the watcher to do, and when that's refused.
import bytes { Bytes }
import ./addresses { Address }
import ./redirects
import ./site { Site }

pub type Order =
  | redirect(from: Address, to: Address)
  | redirect_folder(from: Address, to: Address)
  | dismiss(List<Address>)
  | undo(List<Address>)

pub Order is Bytes

pub type Refusal =
  | has_page(Address)
  | behind_link(Address)
  | leads_nowhere(Address)
  | no_match(from: Address, to: Address)
  | undecided(Address)

pub table Refusal.reason(self) -> Text {
  :has_page(address)      => "{address} has a page"
  :behind_link(address)   => "{address} is at or below a symbolic link"
  :leads_nowhere(address) => "{address} leads to no page"
  :no_match(from, to)     => "no page that's gone from {from} has a match below {to}"
  :undecided(address)     => "there's no decision on {address}"
}

// Returns the addresses that the order has put a decision on.
pub fn carry_out(edit site: Site, order: Order) -> Set<Address> {
  match order {
    :redirect(from, to) => {
      if obstacle(site, from) is some(refusal) { fail refusal }
      page = page_for(site, to) else fail Refusal.leads_nowhere(to)
      site.send(from, page, to)
      Set.of([from])
    }
    :redirect_folder(from, to) => {
      matches = successors(site, from, to)
      if matches.is_empty() { fail Refusal.no_match(from, to) }
      for address, page in matches { site.send(address, page, page) }
      Set.of(matches.keys())
    }
    :dismiss(dismissed) => {
      for address in dismissed {
        if obstacle(site, address) is some(refusal) { fail refusal }
      }

      for address in dismissed { site.dismiss(address) }
      Set.of(dismissed)
    }
    :undo(undone) => {
      for address in undone {
        if not site.decisions.has(address) { fail Refusal.undecided(address) }
      }

      for address in undone { site.undo(address) }
      Set()
    }
  }
}

// Why there can be no decision on this address.
fn obstacle(site: Site, address: Str) -> Refusal? {
  if site.tree.has_page(address) { return :has_page(address) }
  is_linked = addresses.is_within(addresses.index_of(address), site.tree.links)
  if is_linked { :behind_link(address) } else { none }
}

// The page that a reader of this address ends up at.
fn page_for(site: Site, address: Str) -> Address? {
  if redirects.fate(site, address) is :page(page) | :moved(page) { page } else { none }
}

// For each address whose page is gone from below one folder, the page at that path below another.
fn successors(site: Site, from: Str, to: Str) -> Map<Address, Address> {
  (old_folder, new_folder) = (with_slash(from), with_slash(to))
  var found = Map<Address, Address>()
  for address in site.deleted.keys() + site.decisions.keys() {
    (:deleted(last) | :sent_and_gone(last)) = redirects.fate(site, address) else continue
    path = last.address.strip_prefix(old_folder) else continue
    if redirects.fate(site, new_folder + path) is :page(page) { found[address] = page }
  }

  found
}

fn with_slash(folder: Str) -> Text {
  if folder.ends_with("/") { folder } else { folder + "/" }
}

// One line for the decision on each of these addresses, in order of address.
pub fn render(site: Site, decided: [Address]) -> Text {
  lines = decided.map(address => match site.decisions[address].outcome {
    :sent(page) => "{address} {redirects.public_address(page)}\n"
    :dismissed => "{address} dismissed\n"
    :gone(_) => "{address} gone\n"
  })

  lines.sorted().join("")
}
