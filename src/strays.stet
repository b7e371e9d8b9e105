// A stray is a failed address at which the watcher has never seen a page. Any visitor can make up
// any number of them, so only so many are kept.
import ./addresses { Address }
import ./site { Site }
import ./traffic { Traffic }

pub data Limits {
  max_bytes: Size = 1000,
  max_count: Size = 100_000,
  count_after_cut: Size = 50_000,
} where count_after_cut < max_count

fn is_stray(site: Site, spared: Set<Address>, address: Str) -> Bool {
  index = addresses.index_of(address)
  not (site.knows(address) or site.knows(index) or spared.has(address) or spared.has(index))
}

spec fn count_of(traffic: Traffic, site: Site, spared: Set<Address>) -> Int {
  traffic.misses.count((address, _) => is_stray(site, spared, address))
}

pub type Strays {
  limits: Limits,
  // There are no more strays than this, so they needn't be counted until it reaches the limit.
  upper_bound: Size,
  // Where pages may have been since the site last settled. The site doesn't know of those yet.
  spared: Set<Address> = Set(),
}

pub fn Strays.new(limits: Limits) -> Strays { Strays { limits, upper_bound: limits.max_count } }

pub spec fn Strays.are_within_limits(self, traffic: Traffic, site: Site) -> Bool {
  count_of(traffic, site, @spared) <= @upper_bound <= @limits.max_count
    and every address, _ in traffic.misses {
      address.size <= @limits.max_bytes or not is_stray(site, @spared, address)
    }
}

// Whether no hit was lost, and no address that has had a page was touched.
pub spec fn only_strays_were_forgotten(before: Traffic, after: Traffic, site: Site) -> Bool {
  after.all_hits() == before.all_hits() and every address: Text {
    after.misses.get(address) == before.misses.get(address)
      or (is_stray(site, Set(), address) and not after.misses.has(address))
  }
}

// Whether counting these failures could make anything be forgotten.
pub fn Strays.may_forget(self, failed: [Str]) -> Bool {
  @upper_bound + failed.size > @limits.max_count
    or failed.any(address => address.size > @limits.max_bytes)
}

// Until the next trim, these addresses count as having had pages.
pub fn Strays.spare(edit self, places: Set<Address>) { @spared.add_all(places) }

// Counts a failed request, for its address or in the forgotten total.
pub fn Strays.count(edit self, edit traffic: Traffic, site: Site, address: Str, at: Moment) {
  claim if (old self).are_within_limits(old traffic, site) { @are_within_limits(traffic, site) }

  if traffic.misses.has(address) or not is_stray(site, @spared, address) {
    traffic.count(address, at)
  } else if address.size > @limits.max_bytes {
    traffic.count(address, at)
    traffic.forget(address)
  } else {
    if @upper_bound >= @limits.max_count { @cut_if_over(@limits.max_count - 1, edit traffic, site) }
    traffic.count(address, at)
    @upper_bound += 1
  }
}

// Applies the limits to the counts as they are, now that the site has settled.
pub fn Strays.trim(edit self, edit traffic: Traffic, site: Site) {
  claim @are_within_limits(traffic, site)
  claim only_strays_were_forgotten(old traffic, traffic, site)

  @spared = Set()
  overlong = traffic.misses.filter_map((address, _) => {
    if address.size > @limits.max_bytes and is_stray(site, @spared, address) {
      some(address)
    } else {
      none
    }
  })

  for address in overlong { traffic.forget(address) }
  @cut_if_over(@limits.max_count, edit traffic, site)
}

fn Strays.cut_if_over(edit self, limit: Size, edit traffic: Traffic, site: Site) {
  @upper_bound = traffic.misses.count((address, _) => is_stray(site, @spared, address))
  if @upper_bound <= limit { return }

  // This is the report's order.
  var ranking: List<(Int, Address)> = traffic.misses.filter_map((address, miss) => {
    if is_stray(site, @spared, address) { some((-miss.hits, address)) } else { none }
  })

  ranking.sort()
  for (_, address) in ranking[@limits.count_after_cut..] { traffic.forget(address) }
  @upper_bound = @limits.count_after_cut
}
