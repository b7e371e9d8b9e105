// A stray is a failed address at which the watcher has never seen a page. Any visitor can make up
// any number of them, so only so many are kept.
import ./addresses
import ./site { Site }
import ./traffic { Traffic }

pub data Limits {
  max_bytes: Size = 1000,
  max_count: Size = 100_000,
  count_after_cut: Size = 50_000,
} where count_after_cut < max_count

pub fn is_stray(site: Site, address: Str) -> Bool {
  not site.knows(address) and not site.knows(addresses.index_of(address))
}

pub spec fn Limits.hold_for(self, traffic: Traffic, site: Site) -> Bool {
  traffic.misses.count((address, _) => is_stray(site, address)) <= @max_count
    and every address, _ in traffic.misses {
      address.size <= @max_bytes or not is_stray(site, address)
    }
}
