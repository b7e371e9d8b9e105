// What the kernel has lately reported about the site's tree: where to look again, and which names
// were renamed to which. A round is the events between one settling of the site and the next.
import unix
import ./addresses { Address, is_at_or_below }
import ./names { Action, Names, Step }
import ./site { FileId, Tree }

// An address that had a file just after the event with this number. Events are numbered from 1.
pub data Stop { address: Address, event: Int }

pub type Journal {
  // Anything at or below these addresses may have changed in this round.
  pub readonly touched: Set<Address> = Set(),
  pub readonly created: List<Stop> = [],
  // Where files have lately been found, as they came into sight.
  pub readonly found: Map<FileId, Stop> = Map(),
  // Some of this round's changes weren't reported, as when the watcher was down.
  pub readonly has_missed_events: Bool = false,
  has_moved_folders: Bool = false,  // In this round.
  // For each file or folder that was renamed, where it went each time, in order.
  renames: Map<Address, List<Stop>> = Map(),
  // The first halves of renames, by the number that the kernel gives to both halves.
  leaving: Map<Int, Stop> = Map(),
  // The latest event that put a file or a folder at each address.
  filled: Map<Address, Int> = Map(),
  // The events that moved one out of sight, in order.
  departures: Map<Address, List<Int>> = Map(),
  // The latest event that took one away, to nowhere that's known.
  emptied: Map<Address, Int> = Map(),
  // The events at which each name began to stand for another page, in order.
  reuses: Map<Address, List<Int>> = Map(),
  exchanges: Map<Int, Int> = Map(),  // The events of the two renames that each was reported as.
  names: Names = Names.new(),
  steps: List<Step> = [],  // This round's, which `names` has yet to be told of.
  last_loss: Int = 0,      // The latest event that said that some were missed.
  event_count: Int = 0,
  round_start: Int = 0,
  // The starts of the earlier rounds whose renames are still kept, by when each was settled.
  earlier_rounds: Map<Moment, Int> = Map(),
}
  claim every _, renames in @renames {
    every rename in renames { rename.event <= @event_count }
  }

// Whether renames after `start`, taken in the order that they happened, lead from there to `end`.
// No renames at all lead to the address itself.
pub spec fn Journal.leads(self, start: Stop, end: Str) -> Bool {
  claim if result { end == start.address or @is_renamed_after(start) }

  @leads_between(start.address, end, start.event, @event_count)
}

pub spec fn Journal.leads_through(self, start: Stop, middle: Str, end: Str) -> Bool {
  @leads(start, middle) and @leads(Stop { address: middle, event: start.event }, end)
}

spec fn Journal.leads_between(self, from: [u8], to: [u8], after: Int, until: Int) -> Bool {
  decreases until - after
  claim if result and from != to {
    any source, renames in @renames {
      is_at_or_below(from, source) and any first in renames { first.event > after }
    }
  }

  from == to or any source, renames in @renames {
    any last in renames {
      after < last.event <= until
        and is_at_or_below(to, last.address)
        and @leads_between(from, source + to[last.address.size..], after, last.event - 1)
    }
  }
}

// Whether the file at this stop, or a folder that it's in, was renamed later.
pub spec fn Journal.is_renamed_after(self, stop: Stop) -> Bool {
  any source, renames in @renames {
    is_at_or_below(stop.address, source) and any rename in renames { rename.event > stop.event }
  }
}

// Whether a rename of the file at `stop`, or of a folder that it's in, later took it to `next`.
spec fn Journal.is_step(self, stop: Stop, next: Stop) -> Bool {
  any source, renames in @renames {
    is_at_or_below(stop.address, source) and any rename in renames {
      stop.event < rename.event
        and next.event == rename.event
        and next.address == rename.address + stop.address[source.size..]
    }
  }
}

// Whether the name of this stop, or of a folder that it's in, later passed to another page.
pub spec fn Journal.is_reused_after(self, stop: Stop) -> Bool {
  any place, events in @reuses {
    is_at_or_below(stop.address, place) and any event in events { event > stop.event }
  }
}

spec fn Journal.has_rename(self, source: Str, rename: Stop) -> Bool {
  @renames.get(source) is some(renames) and renames.has(rename)
}

pub fn Journal.new() -> Journal { Journal {} }

// Any page at or below this address may be different after the change.
pub fn place_of(change: unix.Change) -> Address? {
  if change.kind is :events_lost | :watch_ended { return addresses.top }
  if addresses.is_scratch(change.name) { none } else { addresses.of_file(change.name) }
}

// Returns false for a change that can't add, move or remove a page.
pub fn is_relevant(change: unix.Change) -> Bool { change.kind is not :written }

// The positions of the changes whose file may no longer be the one at that name, since a later
// change puts another there.
pub fn overtaken(changes: [unix.Change]) -> Set<Int> {
  var positions = Set<Int>(), filled_later = Set<Address>()
  for at, change in reverse changes {
    if change.was_listed or change.kind is not :created | :moved_here { continue }
    address = addresses.of_file(change.name)
    if addresses.is_within(address, filled_later) { positions.add(at) }
    filled_later.add(address)
  }

  positions
}

// Whether a change that's about to be recorded brings a file from where it couldn't be seen.
pub fn Journal.brings_into_sight(self, change: unix.Change) -> Bool {
  if change.was_listed { return change.kind is :created }
  if change.kind is not :moved_here or change.is_folder or addresses.is_scratch(change.name) {
    return false
  }

  source = @leaving.get(change.move_id) else return true
  addresses.is_hidden(source.address)
}

pub fn Journal.record(edit self, change: unix.Change) {
  // A rename is recorded when the kernel has reported both of its halves, and only then.
  claim every source: Text {
    every rename: Stop {
      @has_rename(source, rename)
        == ((old self).has_rename(source, rename)
          or (change.kind is :moved_here
            and (old @leaving).get(change.move_id) is some(first_half)
            and first_half.address == source
            and rename == Stop { address: addresses.of_file(change.name), event: @event_count }))
    }
  }

  claim every move_id, first_half in @leaving {
    if change.kind is :moved_away and change.move_id == move_id {
      first_half.address == addresses.of_file(change.name)
    } else {
      (old @leaving).get(move_id) == first_half
    }
  }

  address = addresses.of_file(change.name)
  @event_count += 1
  stop = Stop { address, event: @event_count }
  var action: Action? = none
  match change.kind {
    :created => {
      if not change.is_folder { @created.push(stop) }
      action = if change.was_listed { :arrived } else { :created }
    }
    :moved_away => {
      @leaving[change.move_id] = stop
      @departures.get_or_insert(address, []).push(@event_count)
    }
    :moved_here => if @leaving.swap_remove(change.move_id) is some(source) {
      @renames.get_or_insert(source.address, []).push(stop)
      if change.is_folder { @has_moved_folders = true }
      if addresses.is_scratch(change.name) {
        @note_hidden(source, stop)
      } else {
        @note_sighted(source)
        action = :renamed(source.address)
      }
    } else if not change.was_listed {
      action = :arrived
    }
    :removed => action = :removed
    :written | :closed_after_write => action = :edited
    :metadata_changed | :unreadable | :watch_ended => {}
    :events_lost => (@has_missed_events, @last_loss, action) = (true, @event_count, :unknown)
  }

  if action is some(done) {
    @steps.push(Step { stop, action: done, is_folder: change.is_folder })
  }

  if change.kind is :created | :moved_here { @filled[address] = @event_count }
  if change.kind is :removed | :moved_away { @emptied[address] = @event_count }
  if place_of(change) is some(place) { @touched.add(place) }
}

// Takes note that what left this stop is still in sight.
fn Journal.note_sighted(edit self, source: Stop) {
  _ = @emptied.swap_remove(source.address)
  edit events = @departures.get(source.address) else return
  if events.last() == source.event { _ = events.pop() }
  if events.is_empty() { _ = @departures.swap_remove(source.address) }
}

// Takes note of a rename to a hidden or backup name. That's a removal, unless the very file is
// renamed back.
fn Journal.note_hidden(edit self, source: Stop, target: Stop) {
  @steps.push(Step { stop: source, action: :removed })
  @reuses.get_or_insert(target.address, []).push(target.event)

  // Its save may come after a rename of its folder.
  @filled[source.address] = target.event + 1
}

// A move into a folder that's too new to be watched is reported without its destination, and one
// from outside the site without its source. The file's identity shows which page it is, but only
// until that's saved as another file.
pub fn Journal.record_find(edit self, address: Str, file: FileId) {
  @found[file] = Stop { address, event: @event_count }
}

// Works out which names have passed to another page in this round, which changed the tree from
// `before` to `after` and is about to be settled.
pub fn Journal.close_round(edit self, before: Tree, after: Tree, now: Moment, max_gap: Duration) {
  var steps = replace(edit @steps, [])
  for _, stop in @leaving {
    if stop.event > @round_start { steps.push(Step { stop, action: :departed }) }
  }

  steps.sort_by_int(step => step.stop.event)
  recent = @earlier_rounds.filter((settled_at, _) => (now - settled_at).abs() <= max_gap)
  horizon = recent.values().min() else @round_start
  findings = @names.replay(steps, before, after, horizon)
  for stop in findings.reuses {
    edit events = @reuses.get_or_insert(stop.address, [])
    events.insert(events.partition_point(event => event < stop.event), stop.event)
  }

  for there, back in findings.exchanges {
    @exchanges[there.event] = back

    // The name still has a file once the other has left it.
    @filled[there.address] = max(@filled.get(there.address) else 0, back + 1)
  }

  @found.retain((_, stop) => stop.event > horizon)
}

// Begins a new round. A round can end in the middle of a save, so renames are kept for a while.
pub fn Journal.end_round(edit self, now: Moment, keep_for: Duration) {
  claim every source, renames in @renames {
    every rename in renames { (old self).has_rename(source, rename) }
  }

  // Once a file is out of sight again, where it was found says nothing of its return.
  if not @departures.is_empty() {
    @found = @found.filter((_, stop) => @departure(stop) is none)
  }

  @earlier_rounds[now] = @round_start
  @earlier_rounds.retain((settled_at, _) => (now - settled_at).abs() <= keep_for)
  oldest = @earlier_rounds.values().min() else @event_count
  for _, edit renames in @renames { renames.retain(rename => rename.event > oldest) }
  @renames.retain((_, renames) => not renames.is_empty())
  forget_up_to(oldest, edit @reuses)
  forget_up_to(oldest, edit @departures)
  @exchanges.retain((there, _) => there > oldest)
  @filled.retain((_, event) => event > oldest)
  @emptied.retain((_, event) => event > oldest)
  @leaving.retain((_, source) => source.event > oldest)
  (@touched, @created, @round_start) = (Set(), [], @event_count)
  (@has_missed_events, @has_moved_folders) = (false, false)
}

fn forget_up_to(oldest: Int, edit events_by_place: Map<Address, List<Int>>) {
  for _, edit events in events_by_place { events.retain(event => event > oldest) }
  events_by_place.retain((_, events) => not events.is_empty())
}

// The start of the round that was settled at this time, or else of the present one.
pub fn Journal.start_of_round(self, settled_at: Moment) -> Int {
  @earlier_rounds.get(settled_at) else @round_start
}

// Whether it has every event since the start of the round that was settled at this time.
pub fn Journal.is_whole_since(self, settled_at: Moment) -> Bool {
  @earlier_rounds.get(settled_at) is some(start) and start >= @last_loss
}

// Each address that a file had, ending with one that has a page now, or an empty list if it ended
// nowhere. `misses` are the places that the search would have preferred, had they had pages.
pub data Search { trail: List<Address>, misses: List<Address> }

// The stops from which a search found no page, and the event that it went on from instead. Searches
// for the same pages can share these, or each file that had one name would try all the later ones.
pub type DeadEnds { resumes: Map<Stop, Int> = Map() }

pub fn DeadEnds.new() -> DeadEnds { DeadEnds {} }

// The trail of a search that shares nothing with others.
pub fn Journal.trail(self, start: Stop, has_page: fn(Str) -> Bool) -> List<Address> {
  claim if result.last() is some(end) {
    result[0] == start.address
      and has_page(end)
      and every address in result { @leads_through(start, address, end) }
  }

  claim if not @is_renamed_after(start) and not @is_reused_after(start) {
    result.size == if has_page(start.address) { 1 } else { 0 }
  }

  var dead_ends = DeadEnds.new()
  @search(start, edit dead_ends, has_page).trail
}

// Follows a file from `start` through the renames of it and of its folders.
//
// An editor may save by renaming a page aside, writing a new file and removing the old one. So when
// renames lead to nothing, the search goes back, and follows whatever took the file's place. It
// never goes past the point where a name began to stand for another page.
pub fn Journal.search(
  self,
  start: Stop,
  edit dead_ends: DeadEnds,
  has_page: fn(Str) -> Bool,
) -> Search {
  claim if result.trail.last() is some(end) {
    result.trail[0] == start.address
      and has_page(end)
      and every address in result.trail { @leads_through(start, address, end) }
  }

  claim @is_renamed_after(start) or result.trail.size <= 1
  claim if not @is_renamed_after(start) and not @is_reused_after(start) {
    result.trail.size == if has_page(start.address) { 1 } else { 0 }
  }

  claim every address in result.misses { @leads(start, address) and not has_page(address) }

  // `arrivals` has each stop after the first as it was when the search came to it.
  var stops: List<Stop> = [start], arrivals = List<Stop>(), misses = List<Address>()
  while edit stops.last() is some(stop) {
    invariant stops.is_empty() or stops[0].address == start.address
    invariant every each in stops { each.event >= start.event }
    invariant every j in 0..stops.size {
      every i in 0..=j {
        @leads_between(stops[i].address, stops[j].address, start.event, stops[j].event)
      }
    }

    invariant @is_renamed_after(start)
      or stops == [start]
      or (stops.is_empty() and (@is_reused_after(start) or not has_page(start.address)))

    stop.event = @skip_dead_ends(stop, edit dead_ends)
    if @onward(stop) is some(next) {
      // Later renames matter here only if something took the file's place. Without this test, the
      // search would try every combination of the renames of the folders above.
      stop.event = if @is_filled_after(stop.address, next.event) {
        next.event
      } else {
        @event_count
      }

      arrivals.push(next)
      stops.push(Stop { ..next, event: @end_of_rename(next.event) })
      continue
    }

    if @next_reuse(stop) is none {
      if has_page(stop.address) { break }
      misses.push(stop.address)
    }

    _ = stops.pop()
    if arrivals.pop() is some(dead_end) and stops.last() is some(fork) {
      dead_ends.resumes[dead_end] = fork.event
    }
  }

  Search { trail: stops.map(stop => stop.address), misses }
}

// Returns the event that a search goes on from at this stop, and lets the next one jump there.
fn Journal.skip_dead_ends(self, stop: Stop, edit dead_ends: DeadEnds) -> Int {
  claim result == stop.event or (stop.event < result <= @event_count and @is_renamed_after(stop))

  if dead_ends.resumes.is_empty() { return stop.event }
  var event = stop.event, skipped = List<Stop>()
  while @onward(Stop { ..stop, event }) is some(next)
      and dead_ends.resumes.get(next) is some(resume)
      and event < resume <= @event_count {
    skipped.push(next)
    event = resume
  }

  for dead_end in skipped { dead_ends.resumes[dead_end] = event }
  event
}

// The addresses at which this round's events may have put a file, given the tree before them.
pub fn Journal.places_reached(self, before: Tree) -> Set<Address> {
  var places = copy @touched, dead_ends = DeadEnds.new()

  // If a folder moves on before it has been listed, no event names its files where they paused.
  if @has_moved_folders {
    for start in @created
        + before.pages.map((address, _) => Stop { address, event: @round_start }) {
      // A search that finds no page tries every stop.
      misses = @search(start, edit dead_ends, _ => false).misses
      places.extend(misses.filter(place => place != start.address))
    }
  }

  places
}

// Whether the file at this stop was only a temporary one, which then saved another page.
pub fn Journal.was_temporary(self, stop: Stop) -> Bool {
  claim if result { @is_reused_after(stop) }

  // Only then does a name pass on just as its file leaves.
  @next_reuse(stop) is some(reuse) and @next_stop(stop)?.event == reuse + 1
}

// Whether a file here, or a folder above, has lately been removed or moved out of sight.
pub fn Journal.was_emptied(self, address: Str) -> Bool {
  addresses.with_folders(address).any(place => @emptied.has(place))
}

// When the file at `start` next went out of sight, from there or from where it was renamed.
pub fn Journal.departure(self, start: Stop) -> Int? {
  if @departures.is_empty() { return none }
  var stop = copy start
  loop {
    next = @onward(stop)
    event = first_after(stop, @departures)
    stop = next else return event
    if event is some(gone) and gone < stop.event { return gone }
    stop.event = @end_of_rename(stop.event)
  }
}

fn Journal.is_filled_after(self, address: Str, event: Int) -> Bool {
  addresses.with_folders(address)
    .any(place => @filled.get(place) is some(latest) and latest > event)
}

// In an exchange, the rename that follows this one is the other file's.
fn Journal.end_of_rename(self, event: Int) -> Int {
  claim result == event or event < result <= @event_count

  if @exchanges.get(event) is some(back) and event < back <= @event_count { back } else { event }
}

// The next stop, unless the name passes to another page before that.
fn Journal.onward(self, stop: Stop) -> Stop? {
  claim if result is some(next) { @is_step(stop, next) }

  next = try @next_stop(stop)
  if @next_reuse(stop) is some(reuse) and reuse < next.event { none } else { next }
}

// When this name, or that of a folder above, next began to stand for another page.
fn Journal.next_reuse(self, stop: Stop) -> Int? {
  claim result is none or @is_reused_after(stop)

  first_after(stop, @reuses)
}

// The first of the events that came later at this stop, or at a folder that it's in.
fn first_after(stop: Stop, events_by_place: Map<Address, List<Int>>) -> Int? {
  if events_by_place.is_empty() { return none }
  later = addresses.with_folders(stop.address).filter_map(place => {
    events = try events_by_place.get(place)
    try events.get(events.partition_point(event => event <= stop.event))
  })

  later.min()
}

// Where the first later rename of this file, or of a folder that it's in, took it.
fn Journal.next_stop(self, stop: Stop) -> Stop? {
  claim if result is some(next) { @is_step(stop, next) }

  moves = addresses.with_folders(stop.address).filter_map(source => {
    renames = try @renames.get(source)
    rename = try renames.get(renames.partition_point(each => each.event <= stop.event))
    Stop { address: rename.address + stop.address[source.size..], event: rename.event }
  })

  moves.min_by(move => move.event)
}
