// What has lately happened to each name in the site, by the numbers of the kernel's events.
part trails

import ./addresses { Address, is_at_or_below }

// An address that had a file just after the event with this number. Events are numbered from 1.
pub data Stop { address: Address, event: Int }

pub type History {
  pub readonly event_count: Int = 0,
  // For each file or folder that was renamed, where it went each time, in order.
  renames: Map<Address, List<Stop>> = Map(),
  // The latest event that put a file or a folder at each address.
  filled: Map<Address, Int> = Map(),
  // The events that moved one out of sight, in order.
  departures: Map<Address, List<Int>> = Map(),
  // The latest event that took one away, to nowhere that's known.
  emptied: Map<Address, Int> = Map(),
  // The events at which each name began to stand for another page, in order.
  reuses: Map<Address, List<Int>> = Map(),
  exchanges: Map<Int, Int> = Map(),  // The events of the two renames that each was reported as.
}
  claim every _, renames in @renames {
    every rename in renames { rename.event <= @event_count }
  }

pub spec fn History.has_rename(self, source: Str, rename: Stop) -> Bool {
  @renames.get(source) is some(renames) and renames.has(rename)
}

pub fn History.new() -> History { History {} }

// Gives a number to the next event, which is at this address.
pub fn History.next_event(edit self, take address: Address) -> Stop {
  @event_count += 1
  Stop { address, event: @event_count }
}

pub fn History.note_rename(edit self, source: Str, target: Stop) {
  proved require target.event <= @event_count

  @renames.get_or_insert(source, []).push(target)
}

pub fn History.note_filled(edit self, address: Str, event: Int) { @filled[address] = event }
pub fn History.note_removal(edit self, stop: Stop) { @emptied[stop.address] = stop.event }

pub fn History.note_departure(edit self, stop: Stop) {
  @departures.get_or_insert(stop.address, []).push(stop.event)
  @note_removal(stop)
}

// Takes note that what left this stop is still in sight.
pub fn History.cancel_departure(edit self, stop: Stop) {
  _ = @emptied.swap_remove(stop.address)
  edit events = @departures.get(stop.address) else return
  if events.last() == stop.event { _ = events.pop() }
  if events.is_empty() { _ = @departures.swap_remove(stop.address) }
}

pub fn History.note_reuse(edit self, stop: Stop) {
  edit events = @reuses.get_or_insert(stop.address, [])
  events.insert(events.partition_point(event => event < stop.event), stop.event)
}

// Takes note that the rename to this stop, and the one back at a later event, were an exchange.
pub fn History.note_exchange(edit self, there: Stop, back: Int) {
  @exchanges[there.event] = back

  // The name still has a file once the other has left it.
  @filled[there.address] = max(@filled.get(there.address) else 0, back + 1)
}

pub fn History.has_departures(self) -> Bool { not @departures.is_empty() }

// Whether a file here, or a folder above, has lately been removed or moved out of sight.
pub fn History.was_emptied(self, address: Str) -> Bool {
  addresses.with_folders(address).any(place => @emptied.has(place))
}

pub fn History.forget_up_to(edit self, horizon: Int) {
  claim every source, renames in @renames {
    every rename in renames { (old self).has_rename(source, rename) }
  }

  for _, edit renames in @renames { renames.retain(rename => rename.event > horizon) }
  @renames.retain((_, renames) => not renames.is_empty())
  keep_after(horizon, edit @reuses)
  keep_after(horizon, edit @departures)
  @exchanges.retain((there, _) => there > horizon)
  @filled.retain((_, event) => event > horizon)
  @emptied.retain((_, event) => event > horizon)
}

fn keep_after(horizon: Int, edit events_by_place: Map<Address, List<Int>>) {
  for _, edit events in events_by_place { events.retain(event => event > horizon) }
  events_by_place.retain((_, events) => not events.is_empty())
}
