// Follows a file through the renames of it and of its folders. The spec functions say what such a
// trail is, and share no code with the search that they judge.
part of history

// Whether renames after `start`, taken in the order that they happened, lead from there to `end`.
// No renames at all lead to the address itself.
pub spec fn History.leads(self, start: Stop, end: Str) -> Bool {
  claim if result { end == start.address or @is_renamed_after(start) }

  @leads_between(start.address, end, start.event, @event_count)
}

pub spec fn History.leads_through(self, start: Stop, middle: Str, end: Str) -> Bool {
  @leads(start, middle) and @leads(Stop { address: middle, event: start.event }, end)
}

spec fn History.leads_between(self, from: [u8], to: [u8], after: Int, until: Int) -> Bool {
  decreases until - after
  claim if result and from != to {
    any source, renames in @renames {
      is_at_or_below(from, source) and any first in renames { first.event > after }
    }
  }

  from == to or any source, renames in @renames {
    any last in renames {
      after < last.event <= until
        and is_at_or_below(to, last.address)
        and @leads_between(from, source + to[last.address.size..], after, last.event - 1)
    }
  }
}

// Whether the file at this stop, or a folder that it's in, was renamed later.
pub spec fn History.is_renamed_after(self, stop: Stop) -> Bool {
  any source, renames in @renames {
    is_at_or_below(stop.address, source) and any rename in renames { rename.event > stop.event }
  }
}

// Whether a rename of the file at `stop`, or of a folder that it's in, later took it to `next`.
spec fn History.is_step(self, stop: Stop, next: Stop) -> Bool {
  any source, renames in @renames {
    is_at_or_below(stop.address, source) and any rename in renames {
      stop.event < rename.event
        and next.event == rename.event
        and next.address == rename.address + stop.address[source.size..]
    }
  }
}

// Whether the name of this stop, or of a folder that it's in, later passed to another page.
pub spec fn History.is_reused_after(self, stop: Stop) -> Bool {
  any place, reuses in @reuses {
    is_at_or_below(stop.address, place) and any reuse in reuses { reuse.event() > stop.event }
  }
}

// Each address that a file had, ending with one that has a page now, or an empty list if it ended
// nowhere. `misses` are the places that the search would have preferred, had they had pages.
pub data Search { trail: List<Address>, misses: List<Address> }

// The stops from which a search found no page, and the event that it went on from instead. Searches
// for the same pages can share these, or each file that had one name would try all the later ones.
pub type DeadEnds { resumes: Map<Stop, Int> = Map() }

pub fn DeadEnds.new() -> DeadEnds { DeadEnds {} }

// The trail of a search that shares nothing with others.
pub fn History.trail(self, start: Stop, has_page: fn(Str) -> Bool) -> List<Address> {
  claim if result.last() is some(end) {
    result[0] == start.address
      and has_page(end)
      and every address in result { @leads_through(start, address, end) }
  }

  claim if not @is_renamed_after(start) and not @is_reused_after(start) {
    result.size == if has_page(start.address) { 1 } else { 0 }
  }

  var dead_ends = DeadEnds.new()
  @search(start, edit dead_ends, has_page).trail
}

// Follows a file from `start` through the renames of it and of its folders.
//
// An editor may save by renaming a page aside, writing a new file and removing the old one. So when
// renames lead to nothing, the search goes back, and follows whatever took the file's place. It
// never goes past the point where a name began to stand for another page.
pub fn History.search(
  self,
  start: Stop,
  edit dead_ends: DeadEnds,
  has_page: fn(Str) -> Bool,
) -> Search {
  claim if result.trail.last() is some(end) {
    result.trail[0] == start.address
      and has_page(end)
      and every address in result.trail { @leads_through(start, address, end) }
  }

  claim @is_renamed_after(start) or result.trail.size <= 1
  claim if not @is_renamed_after(start) and not @is_reused_after(start) {
    result.trail.size == if has_page(start.address) { 1 } else { 0 }
  }

  claim every address in result.misses { @leads(start, address) and not has_page(address) }

  // `arrivals` has each stop after the first as it was when the search came to it.
  var stops: List<Stop> = [start], arrivals = List<Stop>(), misses = List<Address>()
  while edit stops.last() is some(stop) {
    invariant stops.is_empty() or stops[0].address == start.address
    invariant every each in stops { each.event >= start.event }
    invariant every j in 0..stops.size {
      every i in 0..=j {
        @leads_between(stops[i].address, stops[j].address, start.event, stops[j].event)
      }
    }

    invariant @is_renamed_after(start)
      or stops == [start]
      or (stops.is_empty() and (@is_reused_after(start) or not has_page(start.address)))

    stop.event = @skip_dead_ends(stop, edit dead_ends)
    if @onward(stop) is some(next) {
      // Later renames matter here only if something took the file's place. Without this test, the
      // search would try every combination of the renames of the folders above.
      stop.event = if @is_occupied_after(stop.address, next.event) {
        next.event
      } else {
        @event_count
      }

      arrivals.push(next)
      stops.push(Stop { ..next, event: @end_of_rename(next.event) })
      continue
    }

    if @next_reuse(stop) is none {
      if has_page(stop.address) { break }
      misses.push(stop.address)
    }

    _ = stops.pop()
    if arrivals.pop() is some(dead_end) and stops.last() is some(fork) {
      dead_ends.resumes[dead_end] = fork.event
    }
  }

  Search { trail: stops.map(stop => stop.address), misses }
}

// Returns the event that a search goes on from at this stop, and lets the next one jump there.
fn History.skip_dead_ends(self, stop: Stop, edit dead_ends: DeadEnds) -> Int {
  claim result == stop.event or (stop.event < result <= @event_count and @is_renamed_after(stop))

  if dead_ends.resumes.is_empty() { return stop.event }
  var event = stop.event, skipped = List<Stop>()
  while @onward(Stop { ..stop, event }) is some(next)
      and dead_ends.resumes.get(next) is some(resume)
      and event < resume <= @event_count {
    skipped.push(next)
    event = resume
  }

  for dead_end in skipped { dead_ends.resumes[dead_end] = event }
  event
}

// Whether the file at this stop was only a temporary one, which then saved another page.
pub fn History.was_temporary(self, stop: Stop) -> Bool {
  claim if result { @is_reused_after(stop) }

  @next_reuse(stop) is some(:by_temporary_file(rename)) and @next_stop(stop)?.event == rename
}

// When the file at `start` next went out of sight, from there or from where it was renamed.
pub fn History.departure(self, start: Stop) -> Int? {
  if @departures.is_empty() { return none }
  var stop = copy start
  loop {
    next = @onward(stop)
    event = first_after(stop, @departures, each => each)
    stop = next else return event
    if event is some(gone) and gone < stop.event { return gone }
    stop.event = @end_of_rename(stop.event)
  }
}

fn History.is_occupied_after(self, address: Str, event: Int) -> Bool {
  addresses.with_folders(address)
    .any(place => @occupied.get(place) is some(latest) and latest >= event)
}

// In an exchange, the rename that follows this one is the other file's.
fn History.end_of_rename(self, event: Int) -> Int {
  claim result == event or event < result <= @event_count

  if @exchanges.get(event) is some(back) and event < back <= @event_count { back } else { event }
}

// The next stop, unless the name passes to another page before that.
fn History.onward(self, stop: Stop) -> Stop? {
  claim if result is some(next) { @is_step(stop, next) }

  next = try @next_stop(stop)
  if @next_reuse(stop) is some(reuse) and reuse.event() < next.event { none } else { next }
}

// The next time that this name, or that of a folder above, began to stand for another page.
fn History.next_reuse(self, stop: Stop) -> Reuse? {
  claim result is none or @is_reused_after(stop)

  first_after(stop, @reuses, reuse => reuse.event())
}

// The first of the items that came later at this stop, or at a folder that it's in.
fn first_after<T: Plain>(
  stop: Stop,
  by_place: Map<Address, List<T>>,
  event_of: fn(T) -> Int,
) -> T? {
  if by_place.is_empty() { return none }
  later = addresses.with_folders(stop.address).filter_map(place => {
    items = try by_place.get(place)
    try items.get(items.partition_point(item => event_of(item) <= stop.event))
  })

  later.min_by(event_of)
}

// Where the first later rename of this file, or of a folder that it's in, took it.
fn History.next_stop(self, stop: Stop) -> Stop? {
  claim if result is some(next) { @is_step(stop, next) }

  moves = addresses.with_folders(stop.address).filter_map(source => {
    renames = try @renames.get(source)
    rename = try renames.get(renames.partition_point(each => each.event <= stop.event))
    Stop { address: rename.address + stop.address[source.size..], event: rename.event }
  })

  moves.min_by(move => move.event)
}
