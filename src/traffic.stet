// How often each address has failed, and when it last did.
import bytes { Bytes }
import ./addresses { Address }

pub data Miss {
  hits: Int,
  last: Moment,
  met_gap: Bool = false,  // The page was being saved at the time of the last hit.
}

pub type Traffic {
  pub readonly misses: Map<Address, Miss> = Map(),
  pub readonly forgotten_hits: Int = 0,
}

pub Traffic is Bytes

pub fn Traffic.new() -> Traffic { Traffic {} }

pub fn Traffic.hits(self, address: Str) -> Int { @misses.get(address)?.hits else 0 }

pub spec fn Traffic.all_hits(self) -> Int {
  @misses.values().sum(miss => miss.hits) + @forgotten_hits
}

pub fn Traffic.count(edit self, address: Str, at: Moment) {
  claim @all_hits() == (old self).all_hits() + 1
  claim @misses.has(address) and @hits(address) == (old self).hits(address) + 1
  claim every other: Text {
    other == address or @misses.get(other) == (old @misses).get(other)
  }

  edit miss = @misses.get_or_insert(address, Miss { hits: 0, last: at })
  miss.hits += 1

  // Rotated logs aren't read in order of time.
  if at > miss.last { (miss.last, miss.met_gap) = (at, false) }
}

// The address's hits go into the forgotten total.
pub fn Traffic.forget(edit self, address: Str) {
  claim @all_hits() == (old self).all_hits() and not @misses.has(address)
  claim every other: Text {
    other == address or @misses.get(other) == (old @misses).get(other)
  }

  if @misses.swap_remove(address) is some(miss) { @forgotten_hits += miss.hits }
}

// Marks an address whose last hit came at a time when `was_saving` says that it was being saved.
// Returns whether it did.
pub fn Traffic.blame_gap(edit self, address: Str, was_saving: fn(Moment) -> Bool) -> Bool {
  claim @all_hits() == (old self).all_hits()
  claim every other: Text { @hits(other) == (old self).hits(other) }
  claim every other: Text { @misses.has(other) == (old @misses).has(other) }
  claim result or identical(self, old self)

  edit miss = @misses.get(address) else return false
  if not was_saving(miss.last) { return false }
  miss.met_gap = true
  true
}

test "hits add up, and the latest time is kept" {
  var traffic = Traffic.new()
  for second in [5, 9, 2] { traffic.count("/a", Moment.from_seconds(second)) }
  expect traffic.misses["/a"] == Miss { hits: 3, last: Moment.from_seconds(9) }
  expect traffic.hits("/b") == 0
}

test "a forgotten address's hits go into the total, and its own count begins again" {
  var traffic = Traffic.new()
  for address in ["/a", "/a", "/b"] { traffic.count(address, Moment.epoch()) }
  traffic.forget("/a")
  traffic.count("/a", Moment.epoch())
  expect traffic.hits("/a") == 1 and traffic.hits("/b") == 1 and traffic.forgotten_hits == 2
}
