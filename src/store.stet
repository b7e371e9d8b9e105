// The state folder. Each file in it is replaced whole, and makes sense beside any version of the
// others, so a crash between two saves does no harm.
import bytes { Bytes }
import file_changes
import io
import ./addresses { Address }
import ./generations { Cursor }
import ./inbox { Inbox }
import ./redirects
import ./site { Site }
import ./traffic { Traffic }

// The counts are saved with the positions that they're up to, so that no line is counted twice.
pub data Reading { traffic: Traffic, cursors: List<Cursor> }

pub Reading is Bytes { is_saved = true }

pub data Damaged { file: Text }

pub Damaged is Shown {
  fn text(self) -> LogLine { "{@file} is damaged, or was written by a newer version" }
}

pub type Store { folder: Path }

pub fn Store.at(folder: Path) -> Store { Store { folder } }

// Makes this process the only one that saves here, until the lock is dropped.
pub fn Store.lock(self) -> io.Lock {
  io.make_folders(@folder)
  lock = io.lock("{@folder}/lock", 0s)
  _ = file_changes.remove_temps(@folder)
  lock
}

pub fn Store.open_inbox(self) -> Inbox { Inbox.new(@folder) }

// Returns none if no watcher has saved here yet.
pub fn Store.load_site(self) -> Site? { load<Site>("{@folder}/site.bin") }
pub fn Store.save_site(self, site: Site) { io.save("{@folder}/site.bin", bytes.encode(site)) }

pub fn Store.load_reading(self) -> Reading {
  load<Reading>("{@folder}/traffic.bin") else Reading { traffic: Traffic.new(), cursors: [] }
}

pub fn Store.save_reading(self, reading: Reading) {
  io.save("{@folder}/traffic.bin", bytes.encode(reading))
}

fn Store.table_path(self) -> Path { "{@folder}/redirects.txt" }

// Leaves a table that's already right alone, since a server may reload whenever it's replaced.
// Returns the rows that the file now has.
pub fn Store.publish(self, site: Site, traffic: Traffic) -> Map<Address, Address> {
  claim if succeeds { redirects.is_table(result, site, traffic) }

  // The file was given those rows, or was found to have them.
  claim if succeeds {
    (any io.save(path, text, _) returned _ {
      path == @table_path() and redirects.reads_as(text, result)
    })
      or any io.read(path, _) returned text {
        path == @table_path() and redirects.reads_as(text, result)
      }
  }

  // It's replaced whole, so a server never reads half a table.
  claim io.save.calls.size <= 1
  claim never uses files except [files.read, io.save]

  rows = redirects.table(site, traffic)
  text = redirects.render(rows)
  if read_if_present(@table_path()) is some(published) and published == text.bytes { return rows }
  io.save(@table_path(), text)
  Log.line("published the table; redirects: {rows.size}")
  rows
}

fn load<T: Bytes<bytes.Anywhere> + Owned>(path: Path) -> T? {
  saved = try read_if_present(path)
  some(bytes.try_decode<T>(saved) else fail Damaged { file: path.display() })
}

fn read_if_present(path: Path) -> List<u8>? {
  io.read(path) catch io.Error { reason: :missing, .. } { none }
}
