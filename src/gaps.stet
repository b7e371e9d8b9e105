// The brief spells in which a page was missing because it was being saved. Most are over long
// before the site settles, so they're taken from the kernel's events as those arrive.
import unix
import ./addresses { Address }
import ./redirects

// A log's times are in whole seconds, and an event is read a little after it happens.
const slack = 2s

// A server may buffer its log, so a gap is kept this long for lines that come late.
const max_log_delay = 10m

data Gap { from: Moment, until: Moment }

pub type Gaps {
  max_gap: Duration,
  left_at: Map<Address, Moment> = Map(),  // When each file or folder lost its name.
  recent: Map<Address, List<Gap>> = Map(),
}

pub fn Gaps.new(max_gap: Duration) -> Gaps { Gaps { max_gap } }

// If the change ends a gap, returns the addresses at which readers may have run into it.
pub fn Gaps.record(edit self, change: unix.Change, now: Moment) -> List<Address> {
  address = addresses.of_file(change.name)
  if change.kind is :removed | :moved_away { @left_at[address] = now }
  if change.kind is not :created | :moved_here or change.is_folder { return [] }

  places = addresses.with_folders(address)
  from = places.filter_map(place => @left_at.get(place)).first() else return []
  _ = @left_at.swap_remove(address)
  if now - from > @max_gap { return [] }

  @recent.get_or_insert(address, []).push(Gap { from, until: now })
  public = redirects.public_address(address)
  if public == address { [address] } else { [address, public, public.trim_suffix("/")] }
}

// Whether a request for this address at this time met a gap.
pub fn Gaps.explains(self, address: Str, at: Moment) -> Bool {
  @was_missing(address, at) or @was_missing(addresses.index_of(address), at)
}

fn Gaps.was_missing(self, page: Str, at: Moment) -> Bool {
  @recent.get(page) is some(gaps) and gaps.any(gap => gap.from - slack <= at <= gap.until + slack)
}

pub fn Gaps.forget_old(edit self, now: Moment) {
  max_gap = @max_gap
  @left_at.retain((_, at) => now - at <= max_gap)
  for _, edit gaps in @recent { gaps.retain(gap => now - gap.until <= max_log_delay) }
  @recent.retain((_, gaps) => not gaps.is_empty())
}
