// Runs the real main on a simulated machine, for the tests in end_to_end/. The scripts in test/ use
// a real kernel.
import file_details
import io
import time
import zone
import server/scenarios {
  CommandResult, HostProcess, checkpoint, main_host, read_file, run_command, start_command, wait,
}

with scenarios

pub const watch_command = "watch --site site --log logs/access.log --state state"

// Long enough for changes to settle and be saved.
pub const a_while = 5s

pub const news_site = "news/merger.html news/results.html about.html"

// Begins with fresh state, an empty log and a site with these pages.
pub fn with_site(pages: Str, scene: fn()) {
  paths = pages.words().map(page => "site/{page}")
  files = paths.map(path => (path[..], path.bytes)) + [("logs/access.log", "".bytes)]
  scenarios.run(main, autostart: false, files: files, scene)
}

pub fn start_watcher(options: Str = "") -> HostProcess {
  process = start_command("{watch_command} {options}")
  wait(a_while)
  expect process.exit_code() is none
  process
}

pub fn stop(process: HostProcess) {
  process.signal(:term)
  expect process.wait_for_exit(a_while) == 0
}

// The test runs once for each signal.
pub fn stop_by_each_signal(process: HostProcess) {
  process.signal(each(:term, :int, :hup))
  expect process.wait_for_exit(a_while) == 0
}

pub fn kill(process: HostProcess) {
  process.signal(:kill)
  _ = process.wait_for_exit(a_while)
}

// Does something on the watcher's machine, as an editor or the server would.
pub fn on_machine(action: fn() fails io.Error) {
  main_host().run_function(() => action() catch e { panic("{e}") })
}

// Runs commands in the site's folder. A name that begins with ../ is outside the site. There are
// three ways to write a page:
// - `write` makes it or adds to it in place, as `>>` does.
// - `save` renames a new file over it, as `sed -i` does.
// - `put` does that from a hidden name, and makes its folders, as a deploy does.
pub fn shell(commands: Str) {
  for command in commands.split(';') {
    match command.words().list() {
      ["mv", source, target] => on_machine(() => io.rename(site_path(source), site_path(target)))
      ["rm", name] => on_machine(() => io.remove(site_path(name)))
      ["rm", "-r", name] => on_machine(() => io.remove_tree(site_path(name)))
      ["mkdir", name] => on_machine(() => io.make_folders(site_path(name)))
      ["ln", source, target] => on_machine(() => {
        file_details.make_hard_link(site_path(source), site_path(target))
      })
      ["chmod", "0", name] => on_machine(() => file_details.chmod(site_path(name), 0))
      ["chmod", "755", name] => on_machine(() => file_details.chmod(site_path(name), 0o755))
      ["write", name] => on_machine(() => io.append_lines(site_path(name), "new text\n"))
      ["save", name] => shell("write sedXYZ; mv sedXYZ {name}")
      ["put", name] => on_machine(() => {
        if name.cut_last('/') is (folder, some(_)) { io.make_folders(site_path(folder)) }
        io.save(site_path(name), name)
      })
      ["sleep", seconds] => wait(1s * (seconds.to_int() else panic("a number")))
      else => panic("no such command")
    }
  }
}

fn site_path(name: Str) -> Path {
  top: Path = if name.starts_with("../") { "." } else { "site" }
  top.inside(name.trim_prefix("../")) else panic("name")
}

pub fn now() -> Moment { Moment.from_ms(checkpoint().at) }
pub fn moment(text: Str) -> Moment { time.parse(text) else panic("it's a time") }

pub const weeks_ago = moment("2027-01-01T09:00:00Z")

pub fn log_line(request: Str, status: Int, client: Str, at: Moment) -> Text {
  stamp = zone.format("%d/%b/%Y:%H:%M:%S +0000", at)
  "{client} - - [{stamp}] \"{request} HTTP/1.1\" {status} 0\n"
}

// The log's lines for a failed request for each address, once a second. No two lines are alike, so
// long as each call has its own client.
pub fn misses(
  addresses: Str,
  times: Int = 1,
  client: Str = "1.2.3.4",
  from: Moment = weeks_ago,
) -> Text {
  var lines = ""
  for second in 0..times {
    for address in addresses.words() {
      lines.add(log_line("GET {address}", 404, client, from + 1s * second))
    }
  }

  lines
}

pub fn append_to_log(lines: Str) { on_machine(() => io.append_lines("logs/access.log", lines)) }

// Has the server log a failed request for each address.
pub fn miss(addresses: Str) { append_to_log(misses(addresses, from: now())) }

pub fn as_editor(command: Str) -> CommandResult { run_command("{command} --state state") }

pub fn printed_by(command: Str) -> Text {
  result = as_editor(command)
  expect result.exit_code == 0 and result.stderr == ""
  result.stdout
}

pub fn refusal(exit_code: Int, message: Str) -> CommandResult {
  CommandResult { exit_code, stderr: "missing-pages: {message}\n" }
}

pub fn table_now() -> Text {
  read_file("state/redirects.txt") else panic("there's always a table")
}

pub fn settled_table() -> Text {
  wait(a_while)
  table_now()
}

// The report's rows, without their times and notes.
pub fn settled_report(options: Str = "") -> Text {
  wait(a_while)
  report = printed_by("report {options}")
  lines = report.lines().map(line => line.words().list())
  rows = lines.filter(words => words.first()?.to_int() is not none)
  rows.map(row => "{row[0]} {row[3]} {row[4]}").join(", ")
}

// Begins with story A at a.html and story B at b.html, and a proven move to each in the table.
pub fn with_stories(scene: fn(HostProcess)) {
  with_site("olda.html oldb.html", () => {
    process = start_watcher()
    shell("mv olda.html a.html; mv oldb.html b.html")
    miss("/olda.html /oldb.html")
    expect settled_table() == stories_at("/a.html", "/b.html")
    wait(each(0s, 2m))
    scene(process)
  })
}

pub fn stories_at(a: Str, b: Str) -> Text { "/olda.html {a}\n/oldb.html {b}\n" }

// The table once the site has settled, which has to be the same after the gap and a restart.
pub fn lasting_table(process: HostProcess) -> Text {
  table = settled_table()
  wait(2m)
  shell("write ticker.json")
  expect settled_table() == table
  stop(process)
  _ = start_watcher()
  expect settled_table() == table
  table
}
