// The site as earlier versions of the program saved it, so that their state still opens.
part of site

// This had a map for each field of `Past`.
type SiteV1 {
  tree: Tree,
  moved: Map<Address, Address>,
  deleted: Map<Address, Sighting>,
  led_to: Map<Address, List<Sighting>> = Map(),
  awaited: Map<Address, List<Sighting>> = Map(),
  decisions: Map<Address, Decision> = Map(),
  absent: Map<Address, List<OutOfSight>> = Map(),
}
  claim every source, target in @moved { @tree.pages.has(target) and not @tree.pages.has(source) }
  claim every address, _ in @deleted { not @tree.pages.has(address) and not @moved.has(address) }
  claim every address, _ in @led_to { not @tree.pages.has(address) }
  claim every address, _ in @awaited { not @tree.pages.has(address) }
  claim every address, _ in @absent { not @tree.pages.has(address) }
  claim every _, decision in @decisions {
    if decision.outcome is :sent(page) { @tree.pages.has(page) }
  }

pub SiteV1 is Bytes

fn SiteV1.pasts(self) -> Map<Address, Past> {
  claim every address, _ in result { not @tree.pages.has(address) }

  var pasts = Map<Address, Past>()
  for address, pages in @led_to { pasts.get_or_insert(address, Past {}).led_to = pages }
  for address, places in @awaited { pasts.get_or_insert(address, Past {}).vacancies = places }
  for address, pages in @absent { pasts.get_or_insert(address, Past {}).out_of_sight = pages }
  pasts
}
