// The log's folder, and which of its files are the log's rotations.
import file_details
import io

const suffix_characters = ascii_set("0123456789.-_")

pub data LogFolder { path: Path, log_name: Text }

// Such as access.log.1 or access.log-20270109, but not access.log.2.gz.
pub fn LogFolder.is_rotation(self, name: Str) -> Bool {
  suffix = name.strip_prefix(@log_name) else return false
  suffix.get(0) is some('.' | '-' | '_') and suffix.skip(0, suffix_characters) == suffix.size
}

pub fn LogFolder.is_compressed_rotation(self, name: Str) -> Bool {
  @is_rotation(name.strip_suffix(".gz") else return false)
}

pub fn LogFolder.stat_log(self) -> io.Stat? { io.stat(@path_of(@log_name)) }

// In the middle of a rotation, any of the names may be missing.
pub fn LogFolder.open(self, name: Str) -> io.File? {
  file_details.open_regular_file(@path_of(name)) catch io.Error { reason: :missing, .. } { none }
}

fn LogFolder.path_of(self, name: Str) -> Path {
  path: Path = "{@path}/{name}"
  path.any_links()
}

test "another log in the same folder is left alone" {
  folder = LogFolder { path: "logs", log_name: "access.log" }
  expect folder.is_rotation(each("access.log.1", "access.log-2027-01-09"))
  expect not folder.is_rotation(each("access.log", "access.log2", "access.log.api"))
}
