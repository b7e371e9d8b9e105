// The kernel's reports of changes to the site's tree. They carry on when the site's own folder is
// replaced, or is a link that's pointed at a new release.
import file_watch
import io
import tasks
import unix
import ./addresses

pub type TreeEvents { top: Path, watched: Watched? = none }
type Watched { folder: io.Stat, watch: file_watch.TreeWatch }

const events_lost = unix.Change { id: -1, kind: :events_lost }

// Nothing is watched until the first call of `next`, which reports that events were lost.
pub fn TreeEvents.new(top: Path) -> TreeEvents { TreeEvents { top } }

// Returns the changes that have come, or that come within `wait`.
pub fn TreeEvents.next(edit self, wait: Duration) -> List<unix.Change> {
  @poll(wait) catch io.Error { reason: :missing | :not_folder | :closed, .. } {
    @watched = none
    [events_lost]
  }
}

fn TreeEvents.poll(edit self, wait: Duration) -> List<unix.Change> {
  // Linux doesn't say when the path comes to lead to another folder.
  top = io.stat(@top)
  if edit @watched is some(watched) {
    if top is some(folder) and folder.is_same_file(watched.folder) {
      changes = tasks.limit_waits(wait, () => watched.watch.next_skipping(skips))
      return changes else []
    }

    @watched = none
  } else if top is some(folder) and folder.kind is :folder {
    @watched = Watched { folder, watch: file_watch.watch_tree_filtered(@top, [], skips) }
  } else {
    _ = tasks.sleep(wait)
    return []
  }

  [events_lost]
}

fn skips(path: [u8], _is_folder: Bool) -> Bool { addresses.is_scratch(path) }
