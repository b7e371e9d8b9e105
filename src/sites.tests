// Sites and traffic for other modules' tests.
import ./journal { Journal }
import ./site { FileId, Site, Tree }
import ./traffic { Traffic }

// Returns a site that has settled with each list of pages in turn, an hour apart. A page is written
// as ADDRESS=N, where N says which file it is, and a symbolic link as ADDRESS=link.
pub fn site_after(history: [Str]) -> Site {
  var site = Site.empty()
  for hour, pages in history { settle_with(edit site, pages, hour) }
  site
}

pub fn settle_with(edit site: Site, pages: Str, hour: Int) {
  var tree = Tree {}
  for page in pages.words() {
    (address, some(file)) = page.cut('=') else panic("a page has a number")
    if file.to_int() is some(inode) {
      tree.pages[address] = FileId { inode, stamp: :created(0) }
    } else {
      tree.links.add(address)
    }
  }

  site = site.settled(tree, Journal.new(), Moment.epoch() + 1h * hour, 1m)
}

pub fn traffic_of(failures: Str) -> Traffic {
  var traffic = Traffic.new()
  for address in failures.words() { traffic.count(address, Moment.epoch()) }
  traffic
}
