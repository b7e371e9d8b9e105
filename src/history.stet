// What has lately happened to each name in the site, by the numbers of the kernel's events.
part trails

import ./addresses { Address, is_at_or_below }

// An address that had a file just after the event with this number. Events are numbered from 1.
pub data Stop { address: Address, event: Int }

// How a name came to stand for another page. A trail doesn't go past that.
pub type Reuse =
  | by_arrival(event: Int)  // The other page came to the name.
  // The name's new file was renamed over the other page, so it was only that one's temporary file.
  | by_temporary_file(rename: Int)

// A temporary file's name passes on before it's renamed, so that no trail follows it.
fn Reuse.event(self) -> Int {
  match self {
    :by_arrival(event) => event
    :by_temporary_file(rename) => rename - 1
  }
}

pub type History {
  pub readonly event_count: Int = 0,
  // For each file or folder that was renamed, where it went each time, in order.
  renames: Map<Address, List<Stop>> = Map(),
  // The latest event after which each address may have had a file or a folder to follow.
  occupied: Map<Address, Int> = Map(),
  // The events that moved one out of sight, in order.
  departures: Map<Address, List<Int>> = Map(),
  // The latest event that took one away, to nowhere that's known.
  emptied: Map<Address, Int> = Map(),
  reuses: Map<Address, List<Reuse>> = Map(),  // In order.
  exchanges: Map<Int, Int> = Map(),  // The events of the two renames that each was reported as.
}
  claim every _, renames in @renames {
    every rename in renames { rename.event <= @event_count }
  }

pub spec fn History.has_rename(self, source: Str, rename: Stop) -> Bool {
  @renames.get(source) is some(renames) and renames.has(rename)
}

pub fn History.new() -> History { History {} }

// Gives a number to the next event, which is at this address.
pub fn History.next_event(edit self, take address: Address) -> Stop {
  @event_count += 1
  Stop { address, event: @event_count }
}

pub fn History.note_rename(edit self, source: Str, target: Stop) {
  proved require target.event <= @event_count

  @renames.get_or_insert(source, []).push(target)
}

pub fn History.note_occupied(edit self, address: Str, event: Int) {
  edit latest = @occupied.get_or_insert(address, event)
  latest = max(latest, event)
}

pub fn History.note_removal(edit self, stop: Stop) { @emptied[stop.address] = stop.event }

pub fn History.note_departure(edit self, stop: Stop) {
  @departures.get_or_insert(stop.address, []).push(stop.event)
  @note_removal(stop)
}

// Takes note that what left this stop is still in sight.
pub fn History.cancel_departure(edit self, stop: Stop) {
  _ = @emptied.swap_remove(stop.address)
  edit events = @departures.get(stop.address) else return
  if events.last() == stop.event { _ = events.pop() }
  if events.is_empty() { _ = @departures.swap_remove(stop.address) }
}

pub fn History.note_reuse(edit self, address: Str, reuse: Reuse) {
  edit reuses = @reuses.get_or_insert(address, [])
  reuses.insert(reuses.partition_point(each => each.event() < reuse.event()), reuse)
}

// Takes note that the rename to this stop, and the one back at a later event, were an exchange.
pub fn History.note_exchange(edit self, there: Stop, back: Int) {
  @exchanges[there.event] = back

  // The name still has a file once the other has left it.
  @note_occupied(there.address, back)
}

pub fn History.has_departures(self) -> Bool { not @departures.is_empty() }

// Whether a file here, or a folder above, has lately been removed or moved out of sight.
pub fn History.was_emptied(self, address: Str) -> Bool {
  addresses.with_folders(address).any(place => @emptied.has(place))
}

pub fn History.forget_up_to(edit self, horizon: Int) {
  claim every source, renames in @renames {
    every rename in renames { (old self).has_rename(source, rename) }
  }

  for _, edit renames in @renames { renames.retain(rename => rename.event > horizon) }
  @renames.retain((_, renames) => not renames.is_empty())
  retain_in_each(edit @reuses, reuse => reuse.event() > horizon)
  retain_in_each(edit @departures, event => event > horizon)
  @exchanges.retain((there, _) => there > horizon)
  @occupied.retain((_, event) => event > horizon)
  @emptied.retain((_, event) => event > horizon)
}

fn retain_in_each<T>(edit by_place: Map<Address, List<T>>, is_kept: fn(T) -> Bool) {
  for _, edit items in by_place { items.retain(is_kept) }
  by_place.retain((_, items) => not items.is_empty())
}
