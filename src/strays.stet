// A stray is a failed address at which the watcher has never seen a page, and which no decision
// covers. Any visitor can make up any number of them, so only so many are kept.
import ./addresses { Address }
import ./site { Site }
import ./traffic { Traffic }

pub data Limits {
  max_bytes: Size = 1000,
  max_count: Size = 100_000,
  count_after_cut: Size = 50_000,
} where count_after_cut < max_count

pub type Strays {
  limits: Limits,
  // There are no more strays than this, so they needn't be counted until it reaches the limit.
  upper_bound: Size,
  // A list of that size which has them all, for the claims alone.
  roll: ProofOnly<List<Address>> = proof_only([]),
  // Where pages may have been since the site last settled. The site doesn't know of those yet.
  spared: Set<Address> = Set(),
}

pub fn Strays.new(limits: Limits) -> Strays { Strays { limits, upper_bound: limits.max_count } }

spec fn has_had_page(site: Site, address: Str) -> Bool {
  site.knows(address) or site.knows(addresses.index_of(address))
}

pub spec fn is_kept_for_good(site: Site, address: Str) -> Bool {
  has_had_page(site, address) or site.decision_for(address) is not none
}

fn is_stray(site: Site, spared: Set<Address>, address: Str) -> Bool {
  claim result
    == not (is_kept_for_good(site, address)
      or spared.has(address)
      or spared.has(addresses.index_of(address)))

  index = addresses.index_of(address)
  not (site.knows(address) or site.knows(index) or spared.has(address) or spared.has(index))
    and site.decision_for(address) is none
}

pub spec fn Strays.are_within_limits(self, traffic: Traffic, site: Site) -> Bool {
  @roll.size == @upper_bound <= @limits.max_count and every address, _ in traffic.misses {
    if is_stray(site, @spared, address) { @roll.has(address) and address.size <= @limits.max_bytes }
  }
}

// Whether each address's count is as it was, unless it's a stray and has been forgotten.
spec fn only_strays_differ(
  before: Traffic,
  after: Traffic,
  site: Site,
  spared: Set<Address>,
) -> Bool {
  (every address, miss in after.misses { before.misses.get(address) == miss })
    and every address, _ in before.misses {
      after.misses.has(address) or is_stray(site, spared, address)
    }
}

// Whether counting these failures could make anything be forgotten.
pub fn Strays.may_forget(self, failed: [Str]) -> Bool {
  @upper_bound + failed.size > @limits.max_count
    or failed.any(address => address.size > @limits.max_bytes)
}

// Until the next trim, these addresses count as having had pages.
pub fn Strays.spare(edit self, places: Set<Address>) { @spared.add_all(places) }

// Counts a failed request, for its address or in the forgotten total.
pub fn Strays.count(edit self, edit traffic: Traffic, site: Site, address: Str, at: Moment) {
  claim if (old self).are_within_limits(old traffic, site) { @are_within_limits(traffic, site) }
  claim traffic.all_hits() == (old traffic).all_hits() + 1
  claim if is_kept_for_good(site, address) or address.size <= @limits.max_bytes {
    traffic.misses.has(address) and traffic.hits(address) == (old traffic).hits(address) + 1
  }

  // No other address gains a count, and only a stray loses one.
  claim every other, miss in traffic.misses {
    other == address or (old traffic).misses.get(other) == miss
  }

  claim every other, _ in (old traffic).misses {
    traffic.misses.has(other) or is_stray(site, @spared, other)
  }

  if traffic.misses.has(address) or not is_stray(site, @spared, address) {
    traffic.count(address, at)
  } else if address.size > @limits.max_bytes {
    traffic.count(address, at)
    traffic.forget(address)
  } else {
    if @upper_bound >= @limits.max_count {
      _ = @cut_if_over(@limits.max_count - 1, edit traffic, site)
    }

    traffic.count(address, at)
    @upper_bound += 1
    @roll = proof_only(@roll + [address])
  }
}

// Applies the limits to the counts as they are, now that the site has settled. Returns whether any
// address was forgotten.
pub fn Strays.trim(edit self, edit traffic: Traffic, site: Site) -> Bool {
  claim @are_within_limits(traffic, site)
  claim traffic.all_hits() == (old traffic).all_hits()
  claim only_strays_differ(old traffic, traffic, site, @spared)
  claim result or identical(traffic, old traffic)

  @spared = Set()
  var overlong = List<Address>()
  for address, _ in traffic.misses {
    invariant every each in overlong { is_stray(site, @spared, each) }
    invariant every done, _ in traffic.misses {
      _rest.has(done)
        or overlong.has(done)
        or done.size <= @limits.max_bytes
        or not is_stray(site, @spared, done)
    }

    if address.size > @limits.max_bytes and is_stray(site, @spared, address) {
      overlong.push(address)
    }
  }

  forget_all(edit traffic, overlong)
  @cut_if_over(@limits.max_count, edit traffic, site) or not overlong.is_empty()
}

// Returns whether there were more strays than `limit`.
fn Strays.cut_if_over(edit self, limit: Size, edit traffic: Traffic, site: Site) -> Bool {
  proved require @limits.count_after_cut <= limit
  claim @roll.size == @upper_bound <= limit
  claim every address, _ in traffic.misses {
    @roll.has(address) or not is_stray(site, @spared, address)
  }

  claim traffic.all_hits() == (old traffic).all_hits()
  claim only_strays_differ(old traffic, traffic, site, @spared)
  claim result or identical(traffic, old traffic)

  // No stray is forgotten while one that the report would list later is kept.
  claim every lost, lost_miss in (old traffic).misses {
    every kept, kept_miss in traffic.misses {
      if not traffic.misses.has(lost) and is_stray(site, @spared, kept) {
        kept_miss.hits > lost_miss.hits or (kept_miss.hits == lost_miss.hits and kept < lost)
      }
    }
  }

  var strays = List<Str>()
  for address, _ in traffic.misses {
    invariant every each in strays { is_stray(site, @spared, each) }
    invariant every done, _ in traffic.misses {
      _rest.has(done) or strays.has(done) or not is_stray(site, @spared, done)
    }

    if is_stray(site, @spared, address) { strays.push(address) }
  }

  is_over = strays.size > limit
  if is_over { strays.sort_by(address => (-traffic.hits(address), address)) }
  @upper_bound = if is_over { @limits.count_after_cut } else { strays.size }
  @roll = proof_only(strays[..@upper_bound].map(address => copy address))
  surplus: List<Address> = strays[@upper_bound..].map(address => copy address)
  prove every address in strays { @roll.has(address) or surplus.has(address) }
  forget_all(edit traffic, surplus)
  is_over
}

fn forget_all(edit traffic: Traffic, forgotten: [Address]) {
  claim traffic.all_hits() == (old traffic).all_hits()
  claim every address: Text {
    traffic.misses.get(address)
      == if forgotten.has(address) { none } else { (old traffic).misses.get(address) }
  }

  claim if forgotten.is_empty() { identical(traffic, old traffic) }

  for address in forgotten { traffic.forget(address) }
}
