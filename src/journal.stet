// Records what the kernel reports about the site's tree: where to look again, and what happened to
// each name. rounds.stet says how long that's kept, and trails.stet searches it.
import unix
import ./addresses { Address }
import ./history { DeadEnds, History, Stop }
import ./names { Action, Names, Step }
import ./rounds { Rounds }
import ./site { FileId, Tree }

pub type Journal {
  // These four are about the present round alone.
  pub readonly touched: Set<Address> = Set(),  // Anything at or below these may have changed.
  pub readonly created: List<Stop> = [],
  has_moved_folders: Bool = false,
  steps: List<Step> = [],  // What `names` has yet to be told of.

  pub readonly rounds: Rounds = Rounds.new(),
  pub readonly history: History = History.new(),
  // Where files have lately been found, as they came into sight.
  pub readonly found: Map<FileId, Stop> = Map(),
  // The first halves of renames, by the number that the kernel gives to both halves.
  leaving: Map<Int, Stop> = Map(),
  names: Names = Names.new(),
}

pub fn Journal.new() -> Journal { Journal {} }

// Any page at or below this address may be different after the change.
pub fn place_of(change: unix.Change) -> Address? {
  if change.kind is :events_lost | :watch_ended { return addresses.top }
  if addresses.ends_in_hidden_name(change.name) { none } else { addresses.of_file(change.name) }
}

// Returns false for a change that can't add, move or remove a page.
pub fn is_relevant(change: unix.Change) -> Bool { change.kind is not :written }

// The positions of the changes whose file may no longer be the one at that name, since a later
// change puts another there.
pub fn overtaken(changes: [unix.Change]) -> Set<Int> {
  var positions = Set<Int>(), filled_later = Set<Address>()
  for at, change in reverse changes {
    if change.was_listed or change.kind is not :created | :moved_here { continue }
    address = addresses.of_file(change.name)
    if addresses.is_within(address, filled_later) { positions.add(at) }
    filled_later.add(address)
  }

  positions
}

// Whether a change that's about to be recorded brings a file from where it couldn't be seen.
pub fn Journal.brings_into_sight(self, change: unix.Change) -> Bool {
  if change.was_listed { return change.kind is :created }
  if change.kind is not :moved_here
      or change.is_folder
      or addresses.ends_in_hidden_name(change.name) {
    return false
  }

  source = @leaving.get(change.move_id) else return true
  addresses.has_hidden_name(source.address)
}

pub fn Journal.record(edit self, change: unix.Change) {
  // A rename is recorded when the kernel has reported both of its halves, and only then.
  claim every source: Text {
    every rename: Stop {
      @history.has_rename(source, rename)
        == ((old @history).has_rename(source, rename)
          or (change.kind is :moved_here
            and (old @leaving).get(change.move_id) is some(first_half)
            and first_half.address == source
            and rename
              == Stop { address: addresses.of_file(change.name), event: @history.event_count }))
    }
  }

  claim every move_id, first_half in @leaving {
    if change.kind is :moved_away and change.move_id == move_id {
      first_half.address == addresses.of_file(change.name)
    } else {
      (old @leaving).get(move_id) == first_half
    }
  }

  stop = @history.next_event(addresses.of_file(change.name))
  var action: Action? = none
  match change.kind {
    :created => {
      if not change.is_folder { @created.push(stop) }
      action = if change.was_listed { :arrived } else { :created }
    }
    // Until its second half comes, a rename looks like a move out of sight.
    :moved_away => {
      @leaving[change.move_id] = stop
      @history.note_departure(stop)
    }
    :moved_here => if @leaving.swap_remove(change.move_id) is some(source) {
      @history.note_rename(source.address, stop)
      if change.is_folder { @has_moved_folders = true }
      if addresses.ends_in_hidden_name(change.name) {
        @note_hidden(source, stop)
      } else {
        @history.cancel_departure(source)
        action = :renamed(source.address)
      }
    } else if not change.was_listed {
      action = :arrived
    }
    :removed => {
      @history.note_removal(stop)
      action = :removed
    }
    :written | :closed_after_write => action = :edited
    :metadata_changed | :unreadable | :watch_ended => {}
    :events_lost => {
      @rounds.note_loss(stop.event)
      action = :unknown
    }
  }

  if action is some(done) {
    @steps.push(Step { stop, action: done, is_folder: change.is_folder })
  }

  if change.kind is :created | :moved_here { @history.note_occupied(stop.address, stop.event) }
  if place_of(change) is some(place) { @touched.add(place) }
}

// Takes note of a rename to a hidden or backup name. That's a removal, unless the very file is
// renamed back.
fn Journal.note_hidden(edit self, source: Stop, target: Stop) {
  @steps.push(Step { stop: source, action: :removed })
  @history.note_reuse(target.address, :by_arrival(target.event))

  // Its save may come after a rename of its folder.
  @history.note_occupied(source.address, target.event)
}

// A move into a folder that's too new to be watched is reported without its destination, and one
// from outside the site without its source. The file's identity shows which page it is, but only
// until that's saved as another file.
pub fn Journal.record_find(edit self, address: Str, file: FileId) {
  @found[file] = Stop { address, event: @history.event_count }
}

// The addresses at which this round's events may have put a file, given the tree before them.
pub fn Journal.places_reached(self, before: Tree) -> Set<Address> {
  var places = copy @touched, dead_ends = DeadEnds.new()

  // If a folder moves on before it has been listed, no event names its files where they paused.
  if @has_moved_folders {
    for start in @created
        + before.pages.map((address, _) => Stop { address, event: @rounds.start }) {
      // A search that finds no page tries every stop.
      misses = @history.search(start, edit dead_ends, _ => false).misses
      places.extend(misses.filter(place => place != start.address))
    }
  }

  places
}

// Works out which names have passed to another page in this round, which changed the tree from
// `before` to `after` and is about to be settled.
pub fn Journal.close_round(edit self, before: Tree, after: Tree, now: Moment, max_gap: Duration) {
  var steps = replace(edit @steps, [])
  for _, stop in @leaving {
    if stop.event > @rounds.start { steps.push(Step { stop, action: :departed }) }
  }

  steps.sort_by_int(step => step.stop.event)
  horizon = @rounds.horizon(now, max_gap)
  findings = @names.replay(steps, before, after, horizon)
  for (address, reuse) in findings.reuses { @history.note_reuse(address, reuse) }
  for there, back in findings.exchanges { @history.note_exchange(there, back) }
  @found.retain((_, stop) => stop.event > horizon)
}

// Begins a new round. A round can end in the middle of a save, so renames are kept for a while.
pub fn Journal.end_round(edit self, now: Moment, keep_for: Duration) {
  claim every source: Text {
    every rename: Stop {
      if @history.has_rename(source, rename) { (old @history).has_rename(source, rename) }
    }
  }

  // Once a file is out of sight again, where it was found says nothing of its return.
  if @history.has_departures() {
    @found = @found.filter((_, stop) => @history.departure(stop) is none)
  }

  @rounds.begin_next(@history.event_count, now, keep_for)
  horizon = @rounds.horizon(now, keep_for)
  @history.forget_up_to(horizon)
  @leaving.retain((_, source) => source.event > horizon)
  (@touched, @created, @has_moved_folders) = (Set(), [], false)
}
