// What the kernel has reported about the site's tree since it last settled: where to look again,
// and which names were renamed to which.
import unix
import ./addresses { Address }

// Events are numbered from 1 in the order that they happened.
pub const before_any_event = 0

// An address that had a file just after the event with this number.
pub data Stop { address: Address, event: Int }

pub type Journal {
  // Anything at or below these addresses may have changed.
  pub readonly touched: Set<Address> = Set(),
  pub readonly created: List<Stop> = [],
  // For each file or folder that was renamed, where it went each time, in order.
  renames: Map<Address, List<Stop>> = Map(),
  // The first halves of renames, by the number that the kernel gives to both halves.
  leaving: Map<Int, Address> = Map(),
  event_count: Int = 0,
}

pub fn Journal.new() -> Journal { Journal {} }

pub fn Journal.touch_everything(edit self) { @touched.add(addresses.top) }

// Returns false for a change that can't add, move or remove a page.
pub fn is_relevant(change: unix.Change) -> Bool { change.kind is not :written }

pub fn Journal.record(edit self, change: unix.Change) {
  address = addresses.of_file(change.name)
  @event_count += 1
  stop = Stop { address, event: @event_count }
  match change.kind {
    :events_lost | :watch_ended => return @touch_everything()
    :created => if not change.is_folder { @created.push(stop) }
    :moved_away => @leaving[change.move_id] = address
    :moved_here => if @leaving.swap_remove(change.move_id) is some(source) {
      @renames.get_or_insert(source, []).push(stop)
    }
    :removed | :written | :closed_after_write | :metadata_changed | :unreadable => {}
  }

  @touched.add(address)
}

// Follows a file from `start` through the renames of it and of its folders. Returns each address
// that it had, ending with one that has a page now, or an empty list if it ended nowhere.
//
// An editor may save by renaming a page aside, writing a new file and removing the old one. So when
// renames lead to nothing, the search goes back, and follows whatever took the file's place.
pub fn Journal.trail(self, start: Stop, has_page: fn(Str) -> Bool) -> List<Address> {
  var stops: List<Stop> = [start], tried = Set<Stop>()
  while edit stops.last() is some(stop) {
    if @next_stop(stop) is some(next) {
      stop.event = next.event

      // If the search has been this way before, it found nothing at this address from here on.
      if tried.add(next) { stops.push(next) } else { _ = stops.pop() }
    } else if has_page(stop.address) {
      break
    } else {
      _ = stops.pop()
    }
  }

  stops.map(stop => stop.address)
}

// Where the first later rename of this file, or of a folder that it's in, took it.
fn Journal.next_stop(self, stop: Stop) -> Stop? {
  moves = addresses.with_folders(stop.address).filter_map(source => {
    renames = try @renames.get(source)
    rename = try renames.get(renames.partition_point(each => each.event <= stop.event))
    Stop { address: rename.address + stop.address[source.size..], event: rename.event }
  })

  moves.min_by(move => move.event)
}
