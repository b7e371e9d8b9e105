// These tests run the real main on a simulated machine. The scripts in test/ use a real kernel.
import file_details
import io
import system { FileTime }
import time
import zone
import server/scenarios {
  CommandResult, HostProcess, checkpoint, main_host, power_loss, read_file, run_command,
  set_disk_fault, start_command, wait, write_file,
}
import ./gzipped { gzipped }

with scenarios

const watch_command = "watch --site site --log logs/access.log --state state"

// Long enough for changes to settle and be saved.
const a_while = 5s

const news_site = "news/merger.html news/results.html about.html"

// Begins with fresh state, an empty log and a site with these pages.
fn with_site(pages: Str, scene: fn()) {
  paths = pages.words().map(page => "site/{page}")
  files = paths.map(path => (path[..], path.bytes)) + [("logs/access.log", "".bytes)]
  scenarios.run(main, autostart: false, files: files, scene)
}

fn start_watcher(options: Str = "") -> HostProcess {
  process = start_command("{watch_command} {options}")
  wait(a_while)
  expect process.exit_code() is none
  process
}

fn stop(process: HostProcess) {
  process.signal(:term)
  expect process.wait_for_exit(a_while) == 0
}

// The test runs once for each signal.
fn stop_by_each_signal(process: HostProcess) {
  process.signal(each(:term, :int, :hup))
  expect process.wait_for_exit(a_while) == 0
}

fn kill(process: HostProcess) {
  process.signal(:kill)
  _ = process.wait_for_exit(a_while)
}

// Does something on the watcher's machine, as an editor or the server would.
fn on_machine(action: fn() fails io.Error) {
  main_host().run_function(() => action() catch e { panic("{e}") })
}

// Runs commands in the site's folder. A name that begins with ../ is outside the site. There are
// three ways to write a page:
// - `write` makes it or adds to it in place, as `>>` does.
// - `save` renames a new file over it, as `sed -i` does.
// - `put` does that from a hidden name, and makes its folders, as a deploy does.
fn shell(commands: Str) {
  for command in commands.split(';') {
    match command.words().list() {
      ["mv", source, target] => on_machine(() => io.rename(site_path(source), site_path(target)))
      ["rm", name] => on_machine(() => io.remove(site_path(name)))
      ["rm", "-r", name] => on_machine(() => io.remove_tree(site_path(name)))
      ["mkdir", name] => on_machine(() => io.make_folders(site_path(name)))
      ["ln", source, target] => on_machine(() => {
        file_details.make_hard_link(site_path(source), site_path(target))
      })
      ["chmod", "0", name] => on_machine(() => file_details.chmod(site_path(name), 0))
      ["chmod", "755", name] => on_machine(() => file_details.chmod(site_path(name), 0o755))
      ["write", name] => on_machine(() => io.append_lines(site_path(name), "new text\n"))
      ["save", name] => shell("write sedXYZ; mv sedXYZ {name}")
      ["put", name] => on_machine(() => {
        if name.cut_last('/') is (folder, some(_)) { io.make_folders(site_path(folder)) }
        io.save(site_path(name), name)
      })
      ["sleep", seconds] => wait(1s * (seconds.to_int() else panic("a number")))
      else => panic("no such command")
    }
  }
}

fn site_path(name: Str) -> Path {
  top: Path = if name.starts_with("../") { "." } else { "site" }
  top.inside(name.trim_prefix("../")) else panic("name")
}

fn now() -> Moment { Moment.from_ms(checkpoint().at) }
fn moment(text: Str) -> Moment { time.parse(text) else panic("it's a time") }

const weeks_ago = moment("2027-01-01T09:00:00Z")

fn log_line(request: Str, status: Int, client: Str, at: Moment) -> Text {
  stamp = zone.format("%d/%b/%Y:%H:%M:%S +0000", at)
  "{client} - - [{stamp}] \"{request} HTTP/1.1\" {status} 0\n"
}

// The log's lines for a failed request for each address, once a second. No two lines are alike, so
// long as each call has its own client.
fn misses(
  addresses: Str,
  times: Int = 1,
  client: Str = "1.2.3.4",
  from: Moment = weeks_ago,
) -> Text {
  var lines = ""
  for second in 0..times {
    for address in addresses.words() {
      lines.add(log_line("GET {address}", 404, client, from + 1s * second))
    }
  }

  lines
}

fn append_to_log(lines: Str) { on_machine(() => io.append_lines("logs/access.log", lines)) }

// Has the server log a failed request for each address.
fn miss(addresses: Str) { append_to_log(misses(addresses, from: now())) }

fn as_editor(command: Str) -> CommandResult { run_command("{command} --state state") }

fn printed_by(command: Str) -> Text {
  result = as_editor(command)
  expect result.exit_code == 0 and result.stderr == ""
  result.stdout
}

fn refusal(exit_code: Int, message: Str) -> CommandResult {
  CommandResult { exit_code, stderr: "missing-pages: {message}\n" }
}

fn table_now() -> Text {
  read_file("state/redirects.txt") else panic("there's always a table")
}

fn settled_table() -> Text {
  wait(a_while)
  table_now()
}

// The report's rows, without their times and notes.
fn settled_report(options: Str = "") -> Text {
  wait(a_while)
  report = printed_by("report {options}")
  lines = report.lines().map(line => line.words().list())
  rows = lines.filter(words => words.first()?.to_int() is not none)
  rows.map(row => "{row[0]} {row[3]} {row[4]}").join(", ")
}

test "a moved page is redirected once a reader asks for it, until a new page takes its address" {
  with_site(news_site, () => {
    _ = start_watcher()
    shell("mv news archive")
    expect settled_table() == ""
    miss("/news/merger.html?from=mail /news/merger.htm")
    expect settled_table() == "/news/merger.html /archive/merger.html\n"
    shell("mv archive/merger.html merger.html")
    expect settled_table() == "/news/merger.html /merger.html\n"
    shell("put news/merger.html")
    expect settled_table() == ""
  })
}

test "a stop keeps the moves that haven't settled, and a start finds those made meanwhile" {
  with_site(news_site, () => {
    first = start_watcher()
    shell("mv about.html company.html; put company.html")
    stop_by_each_signal(first)
    shell("mv news archive")
    miss("/about.html /news/results.html")
    _ = start_watcher()
    expect settled_table()
      == "/about.html /company.html\n/news/results.html /archive/results.html\n"
  })
}

test "a page that's moved into a brand-new folder and then rewritten is followed" {
  with_site(news_site, () => {
    process = start_watcher()
    process.signal(:stop)
    shell("mkdir company/2027; mv about.html company/2027/about.html")
    process.signal(:cont)
    wait(500ms)
    shell("put company/2027/about.html")
    miss("/about.html")
    expect settled_table() == "/about.html /company/2027/about.html\n"
  })
}

test "a page that's moved and then saved slowly is followed" {
  with_site(news_site, () => {
    _ = start_watcher()
    shell("mv about.html company.html; rm company.html")
    wait(a_while)

    // Another change settles while the page is still away.
    shell("put ticker.json")
    wait(a_while)
    shell("put company.html")
    miss("/about.html")
    expect settled_table() == "/about.html /company.html\n"
  })
}

test "a folder under a backup name is deleted, and has moved once it's renamed, however late" {
  with_site("news/a.html", () => {
    _ = start_watcher("--gap 5s")
    shell("mv news news.old")
    miss("/news/a.html")
    expect settled_table() == "" and settled_report() == "1 deleted /news/a.html"
    shell("sleep 15; mv news.old archive")
    expect settled_table() == "/news/a.html /archive/a.html\n"
  })
}

test "a folder that becomes readable is looked at, and watched from then on" {
  with_site(news_site, () => {
    shell("mkdir news/2026; mv about.html news/2026/about.html; chmod 0 news")
    _ = start_watcher()
    shell("chmod 755 news")
    wait(a_while)
    shell("mv news/2026/about.html news/2026/us.html")
    miss("/news/2026/about.html")
    expect settled_table() == "/news/2026/about.html /news/2026/us.html\n"
  })
}

test "a site that's never quiet still gets its redirects" {
  with_site(news_site, () => {
    _ = start_watcher()
    shell("mv about.html company.html")
    miss("/about.html")
    for second in 0..12 {
      if second < 10 { expect table_now() == "" }
      shell("put ticker.json")
      wait(1s)
    }

    expect table_now() == "/about.html /company.html\n"
  })
}

test "a full disk is complained of, and the table is saved once there's room" {
  with_site(news_site, () => {
    process = start_watcher()
    shell("mv about.html company.html")
    miss("/about.html")
    set_disk_fault(:full)
    expect settled_table() == "" and process.stderr().contains("can't save")
    complaints = process.stderr()
    wait(30s)
    expect process.stderr() == complaints
    set_disk_fault(:ok)
    expect settled_table() == "/about.html /company.html\n"
  })
}

test "a stop that can't save the last changes says so" {
  with_site(news_site, () => {
    process = start_watcher()
    shell("mv about.html company.html")
    set_disk_fault(:full)
    process.signal(:term)
    expect process.wait_for_exit(a_while) == 1
    expect process.stderr().contains("stopped before the latest changes were saved")
  })
}

test "a second watcher can't share the state folder" {
  with_site(news_site, () => {
    _ = start_watcher()
    expect run_command(watch_command) == refusal(1, "another watcher is using state")
  })
}

test "paths that can't be right are refused" {
  with_site(news_site, () => {
    expect run_command("watch --site nowhere --log logs/access.log --state state")
      == refusal(2, "--site isn't a folder")
    expect run_command("watch --site site --log {each("logs", "nowhere/log")} --state state")
      == refusal(2, "--log isn't a file")
    expect run_command("watch --site site --log logs/access.log --state site/state")
      == refusal(2, "--state is inside --site")
  })
}

test "a --settle of no time is refused before the state folder is made" {
  with_site(news_site, () => {
    expect run_command("{watch_command} --settle 0s").exit_code == 2
    on_machine(() => expect not io.exists("state"))
  })
}

test "a table that's removed while the watcher is down is back after the next start" {
  with_site("olda.html", () => {
    process = start_watcher()
    shell("mv olda.html a.html")
    miss("/olda.html")
    expect settled_table() == "/olda.html /a.html\n"
    stop_by_each_signal(process)
    shell("rm ../state/redirects.txt")
    _ = start_watcher()
    expect table_now() == "/olda.html /a.html\n"
  })
}

test "a damaged state file stops the watcher, and isn't replaced" {
  with_site(news_site, () => {
    write_file("state/site.bin", "nonsense")
    expect run_command(watch_command).exit_code == 1
    expect read_file("state/site.bin") == "nonsense"
  })
}

test "the report ranks what isn't redirected, while the watcher runs" {
  with_site(news_site, () => {
    expect as_editor("report") == refusal(1, "no watcher has used state yet")
    _ = start_watcher()
    shell("mv news archive; mv about.html .about.html")
    miss("/wp-admin /about.html /news/merger.html /about.html /news/reslts.html")
    expect settled_report()
      == "2 deleted /about.html, 1 typo /news/reslts.html, 1 unknown /wp-admin"
    expect settled_table() == "/news/merger.html /archive/merger.html\n"
  })
}

test "a request in the middle of a save is blamed on it, and the redirects to the page survive" {
  with_site(news_site, () => {
    _ = start_watcher()
    shell("mv about.html company.html")
    miss("/about.html")
    wait(a_while)

    shell("mv company.html company.html~")
    miss("/company.html")
    wait(each(0s, 1s, 30s))
    shell("put company.html")
    expect settled_report() == "1 saving /company.html"
    expect settled_table() == "/about.html /company.html\n"

    miss("/company.html")
    expect settled_report() == "2 exists /company.html"
  })
}

test "a page that's back within --gap was being saved, and one that's back later is a new page" {
  (option, gap) = each(("--gap 10s", 10s), ("", 1m), ("--gap 3m", 3m))
  is_in_time = each(true, false)
  with_site(news_site, () => {
    _ = start_watcher(option)
    shell("mv about.html company.html")
    miss("/about.html")
    wait(a_while)

    shell("rm company.html")
    miss("/company.html")
    wait(if is_in_time { gap - 1s } else { gap + 1s })
    shell("put company.html")
    if is_in_time {
      expect settled_table() == "/about.html /company.html\n"
      expect settled_report() == "1 saving /company.html"
    } else {
      expect settled_table() == ""
      expect settled_report() == "1 deleted /about.html, 1 exists /company.html"
    }
  })
}

test "a save that's within --gap keeps its redirects, however late the site next settles" {
  removed_at = each(7..12)
  stays_busy = each(true, false)
  with_site(news_site, () => {
    _ = start_watcher("--gap 1500ms")
    shell("mv about.html company.html")
    miss("/about.html")
    wait(a_while)

    // The site is settled anyway after ten busy seconds, which may be in the middle of the save.
    for second in 0..(if stays_busy { 25 } else { removed_at + 2 }) {
      shell("put ticker.json")
      if second == removed_at { shell("rm company.html") }
      if second == removed_at + 1 { shell("put company.html") }
      wait(1s)
    }

    expect settled_table() == "/about.html /company.html\n"
  })
}

test "a save that ends in time keeps its redirects, though the watcher is down by then" {
  is_in_time = each(true, false)
  with_site(news_site, () => {
    first = start_watcher()
    shell("mv about.html company.html")
    miss("/about.html")
    wait(a_while)

    shell("rm company.html")
    stop_by_each_signal(first)
    wait(if is_in_time { 1s } else { 2m })
    shell("put company.html")
    wait(1h)
    _ = start_watcher()
    expect settled_table() == if is_in_time { "/about.html /company.html\n" } else { "" }
  })
}

type Second = Int where 0 <= it <= 9
type Outage = stopped | killed | power_cut

test "a save within --gap keeps its redirects, whenever the watcher goes down" (
  down_at: Second,
  back_at: Second,
  outage: Outage,
  is_long: Bool,
) {
  with_site(news_site, () => {
    first = start_watcher("--gap 10s")
    shell("mv about.html company.html")
    miss("/about.html")
    wait(a_while)

    shell("rm company.html")
    for second in 0..10 {
      if second == back_at { shell("put company.html") }

      if second == down_at {
        match outage {
          :stopped => first.signal(:term)
          :killed => first.signal(:kill)
          :power_cut => power_loss()
        }
      }

      wait(1s)
    }

    if is_long { wait(1h) }
    _ = start_watcher("--gap 10s")
    expect settled_table() == "/about.html /company.html\n"
  })
}

test "a change counts once the site has been quiet for --settle, and no sooner" {
  (option, settle) = each(("--settle 800ms", 800ms), ("", 2s), ("--settle 20s", 20s))
  with_site(news_site, () => {
    _ = start_watcher(option)
    miss("/about.html")
    wait(a_while)
    shell("mv about.html company.html")
    wait(settle - 400ms)
    expect table_now() == ""
    wait(800ms)
    expect table_now() == "/about.html /company.html\n"
  })
}

test "--top keeps the addresses that are hit most" {
  with_site(news_site, () => {
    _ = start_watcher()
    miss("/x /y /y /z /z /z")
    expect settled_report("--top 2") == "3 unknown /z, 2 unknown /y"
    miss(List.filled_by(60, number => "/probe-{number}").join(" "))
    expect settled_report().count("unknown") == 50
  })
}

test "--top 0 leaves only the summary" {
  with_site(news_site, () => {
    _ = start_watcher()
    miss("/x /y")
    wait(a_while)
    expect printed_by("report --top 0") == "Failed addresses: 0 redirected, 2 remaining\n"
  })
}

test "a made-up address of over 1,000 bytes is forgotten, but a page's is kept however long" {
  with_site(news_site, () => {
    _ = start_watcher()
    (longest, too_long) = ("/{"a".repeat(999)}", "/{"a".repeat(1000)}")
    miss("{longest} {too_long} {too_long}")
    expect settled_report() == "1 unknown {longest}"

    folder = List.filled(5, "b".repeat(199)).join("/")
    page = "{folder}/{"c".repeat(199)}"
    shell("put {page}")
    wait(a_while)
    shell("mv {page} short.html")
    wait(a_while)
    miss("/{page}")
    expect settled_table() == "/{page} /short.html\n"
    expect printed_by("report")
      .ends_with("1 redirected, 1 remaining\nRequests for forgotten addresses: 2\n")
  })
}

test "a log that comes later is read, and a line in another format is skipped with a warning" {
  with_site(news_site, () => {
    shell("rm ../logs/access.log")
    process = start_watcher()
    append_to_log("nonsense\n")
    miss("/wp-admin")
    expect settled_report() == "1 unknown /wp-admin"
    expect process.stderr().contains("skipping log lines")
  })
}

test "whatever fails, each request is counted once and the move is redirected" {
  with_site(news_site, () => {
    first = start_watcher()
    shell("mv about.html company.html")
    miss("/about.html /wp-admin")
    shell("mv ../logs/access.log ../logs/access.log.1")
    miss("/wp-admin /about.html")
    simulate(() => wait(a_while))

    kill(first)
    _ = start_watcher()
    miss("/wp-admin")
    expect settled_report() == "3 unknown /wp-admin"
    expect settled_table() == "/about.html /company.html\n"
  })
}

test "a power cut at any moment loses no move, and counts no request twice" {
  with_site(news_site, () => {
    _ = start_watcher()
    shell("mv about.html company.html")
    miss("/about.html /wp-admin")
    wait(200ms * each(0..15))
    power_loss()

    // The server goes on using the table while the watcher is down.
    table = table_now()
    expect table == "" or table == "/about.html /company.html\n"
    _ = start_watcher()
    expect settled_report() == "1 unknown /wp-admin"
    expect settled_table() == "/about.html /company.html\n"
  })
}

test "whatever fails, each request for a forgotten address is in the total once" {
  too_long = "/{"a".repeat(1000)}"
  with_site(news_site, () => {
    first = start_watcher()
    miss("{too_long} {too_long}b")
    shell("mv ../logs/access.log ../logs/access.log.1")
    miss("{too_long}c")
    simulate(() => wait(a_while))

    kill(first)
    _ = start_watcher()
    miss(too_long)
    wait(a_while)
    expect printed_by("report")
      == "Failed addresses: 0 redirected, 0 remaining\nRequests for forgotten addresses: 4\n"
  })
}

test "a table that was published outlasts a power cut" {
  with_site(news_site, () => {
    _ = start_watcher()
    shell("mv about.html company.html")
    miss("/about.html")
    published = settled_table()
    power_loss()
    expect published != "" and table_now() == published
  })
}

test "a watcher that has to stop keeps the moves that only it has seen" {
  with_site(news_site, () => {
    process = start_watcher()
    shell("mv about.html company.html; put company.html")
    miss("/about.html")
    wait(500ms)
    main_host().edit_disk((edit disk) => disk.max_watches = 1)
    shell("mkdir more")
    expect process.wait_for_exit(a_while) == 1
    expect settled_table() == "/about.html /company.html\n"
  })
}

test "running out of watches stops the watcher, which says what to raise" {
  with_site(news_site, () => {
    main_host().edit_disk((edit disk) => disk.max_watches = 1)
    result = run_command(watch_command)
    expect result.exit_code == 1 and result.stderr.contains("fs.inotify.max_user_watches")
  })
}

fn write_day_old_log(name: Str, contents: [u8]) {
  yesterday = FileTime.of(now() - 24h)
  on_machine(() => {
    io.save("logs/{name}", contents)
    file_details.set_times("logs/{name}", yesterday, yesterday)
  })
}

fn warnings_of(process: HostProcess) -> List<Text> {
  all = process.stderr()
  all.lines().filter(line => line.contains("log")).map(line => copy line)
}

test "two weeks of logs are counted, of which all but two are compressed" {
  with_site(news_site, () => {
    write_day_old_log("access.log", misses("/gone.html", 10, from: moment("2027-01-08T11:21:00Z")))
    write_day_old_log("access.log.1", misses("/gone.html", 10, client: "1"))
    for day in 2..=14 {
      write_day_old_log("access.log.{day}.gz", gzipped(misses("/gone.html", 10, client: "{day}")))
    }

    process = start_watcher()
    expect settled_report() == "150 unknown /gone.html" and warnings_of(process).is_empty()
    expect printed_by("report").contains("150  2027-01-08 11:21")
    stop_by_each_signal(process)
    _ = start_watcher()
    expect settled_report() == "150 unknown /gone.html"
  })
}

test "a compressed log that comes later is read as any log is" {
  with_site("news/a.html", () => {
    _ = start_watcher()
    shell("mv news archive")
    expect settled_table() == ""
    requests = [
      ("GET /news/a.html?from=mail", 404),
      ("POST /p", 404),
      ("GET /archive/a.html", 200),
      ("HEAD /x", 410),
    ]

    at = moment("2027-01-08T09:00:00Z")
    lines = requests.map(((request, status)) => log_line(request, status, "1.2.3.4", at))
    write_file("elsewhere.gz", gzipped(lines.join("")))
    shell("mv ../elsewhere.gz ../logs/access.log-20270108.gz")
    expect settled_table() == "/news/a.html /archive/a.html\n"
    expect settled_report() == "1 unknown /x"
    expect printed_by("report").ends_with("Failed addresses: 1 redirected, 1 remaining\n")
  })
}

test "gzip files that are joined are all read, but not a last line with no newline" {
  with_site(news_site, () => {
    second = misses("/x", 3, client: "b") + misses("/y", 1, client: "c").trim_end()
    write_day_old_log("access.log.2.gz", gzipped(misses("/x", 2, client: "a")) + gzipped(second))
    _ = start_watcher()
    expect settled_report() == "5 unknown /x"
  })
}

test "other names and other kinds of compression are ignored" {
  with_site(news_site, () => {
    for name in ["access.log.gz", "error.log.2.gz", "access.log.2.gz.tmp", "access.log.3.xz"] {
      write_day_old_log(name, gzipped(misses("/x", 1, client: name)))
    }

    process = start_watcher()
    wait(1m)
    expect printed_by("report") == "Failed addresses: 0 redirected, 0 remaining\n"
    expect warnings_of(process).is_empty()
  })
}

test "a damaged compressed log gets a warning, and the lines before the damage count" {
  with_site(news_site, () => {
    packed = gzipped(misses("/a", 3, client: "a"))
    write_day_old_log("access.log.2.gz", packed[..packed.size - 4])
    write_day_old_log("access.log.3.gz", misses("/d", 1, client: "d"))
    write_day_old_log("access.log.4.gz", gzipped(misses("/b", 2, client: "b")))
    write_day_old_log("access.log", misses("/c", 1, client: "c"))
    for _ in 0..2 {
      process = start_watcher()
      warnings = warnings_of(process)
      expect warnings.size == 2
      for number in [2, 3] {
        expect warnings.any(line => line.contains("log.{number}.gz"))
      }

      expect settled_report() == "3 unknown /a, 2 unknown /b, 1 unknown /c"
      stop(process)
    }
  })
}

test "whatever fails, each request in a log that's compressed is counted once" {
  with_site(news_site, () => {
    (early, late) = (misses("/x", 2, client: "a"), misses("/x", 1, client: "b"))
    write_day_old_log("access.log", early)
    first = start_watcher()
    append_to_log(late)
    write_day_old_log("access.log.1.gz", gzipped(early + late))
    write_day_old_log("access.log.2.gz", gzipped(misses("/x", 4, client: "c")))
    write_day_old_log("access.log", "")
    simulate(() => wait(a_while))

    kill(first)
    _ = start_watcher()
    expect settled_report() == "7 unknown /x"
  })
}

// Brings a log from another machine, as a tool that syncs logs does.
fn sync_log(name: Str, contents: [u8]) {
  write_file("logs/.t", contents)
  shell("mv ../logs/.t ../logs/{name}")
}

test "a log that's replaced by a longer copy of itself counts only its new lines" {
  with_site(news_site, () => {
    write_file("logs/access.log", misses("/x", 10, client: "a"))
    process = start_watcher()
    for hits in 11..=13 {
      sync_log("access.log", misses("/x", hits, client: "a"))
      expect settled_report() == "{hits} unknown /x"
    }

    stop_by_each_signal(process)
    _ = start_watcher()
    expect settled_report() == "13 unknown /x"
  })
}

test "nor is a log counted again when its last line is dropped" {
  with_site(news_site, () => {
    served = log_line("GET /health", 200, "b", weeks_ago)
    write_file("logs/access.log", misses("/x", 10, client: "a") + served)
    _ = start_watcher()
    sync_log("access.log", misses("/x", 10, client: "a"))
    expect settled_report() == "10 unknown /x"
    miss("/x")
    expect settled_report() == "11 unknown /x"
  })
}

test "logs that are rotated on another machine and then synced are each counted once" {
  (first, second) = (misses("/x", 5, client: "a"), misses("/x", 4, client: "b"))
  with_site(news_site, () => {
    sync_log("access.log", misses("/x", 3, client: "a"))
    process = start_watcher()
    expect settled_report() == "3 unknown /x"

    sync_log("access.log", second)
    wait(each(0s, a_while))
    sync_log("access.log.1", first)
    expect settled_report() == "9 unknown /x"

    sync_log("access.log", misses("/x", 1, client: "c"))
    sync_log("access.log.1", second)
    sync_log("access.log.2.gz", gzipped(first))
    expect settled_report() == "10 unknown /x"
    stop_by_each_signal(process)
    _ = start_watcher()
    expect settled_report() == "10 unknown /x"
  })
}

test "an editor redirects a folder that was copied and removed, and again when it's copied on" {
  with_site("n/a.html news/b.html news/c.html news/index.html", () => {
    _ = start_watcher()
    shell("mv n/a.html news/a.html")
    wait(a_while)
    for name in ["a", "b", "index"] { shell("put archive/{name}.html") }
    shell("rm -r news")
    miss("/news/ /news/c.html")
    wait(a_while)

    rows = """
      /n/a.html /archive/a.html
      /news/a.html /archive/a.html
      /news/b.html /archive/b.html
      /news/index.html /archive/

      """

    expect printed_by("redirect --folder /news /archive") == rows
    expect table_now().lines() == (rows + "/news/ /archive/").lines().sorted()
    expect settled_report() == "1 deleted /news/c.html"
    expect printed_by("report").ends_with("Failed addresses: 1 redirected, 1 remaining\n")
    expect as_editor("redirect --folder /news /archive")
      == refusal(1, "no page that's gone from /news has a match below /archive")

    for name in ["a", "b", "index"] { shell("put press/{name}.html") }
    shell("rm -r archive")
    expect printed_by("redirect --folder /archive /press") == """
      /archive/a.html /press/a.html
      /archive/b.html /press/b.html
      /archive/index.html /press/
      {rows.replace("/archive", "/press")}
      """
  })
}

test "redirecting the top folder to itself brings back the redirects that a slow rebuild ended" {
  with_site("olda.html", () => {
    _ = start_watcher("--gap 5s")
    shell("mv olda.html a.html")
    miss("/olda.html")
    expect settled_table() == "/olda.html /a.html\n"
    shell("rm a.html; sleep 15; write a.html")
    expect settled_table() == ""
    expect printed_by("redirect --folder / /") == "/olda.html /a.html\n"
    expect table_now() == "/olda.html /a.html\n"
  })
}

test "an editor's redirect is in the table at once, follows its page, and can be undone" {
  with_site("merger.html", () => {
    _ = start_watcher()
    miss("/mreger.html")
    expect settled_table() == ""
    expect printed_by("redirect https://example.com/mreger.html?from=mail /merger.html")
      == "/mreger.html /merger.html\n"
    expect table_now() == "/mreger.html /merger.html\n"
    expect printed_by("redirect /promo /mreger.html") == "/promo /merger.html\n"

    shell("mkdir 2027; mv merger.html 2027/merger.html")
    wait(a_while)
    shell("put 2027/draft; mv 2027/draft 2027/merger.html")
    expect settled_table() == "/mreger.html /2027/merger.html\n/promo /2027/merger.html\n"
    expect printed_by("undo /mreger.html") == "" and table_now() == "/promo /2027/merger.html\n"
    expect settled_report() == "1 typo /mreger.html"
  })
}

test "an editor's redirect waits for its page to return, and a new page cancels it for good" {
  with_site("a.html", () => {
    process = start_watcher()
    _ = printed_by("redirect /promo /a.html")
    shell("mv a.html ../elsewhere.html")
    miss("/promo")
    expect settled_table() == "" and printed_by("decisions") == "/promo gone\n"
    expect printed_by("report").contains("deleted  /promo  (sent to /a.html, and gone since ")

    wait(each(0s, 2m))
    shell("mv ../elsewhere.html b.html")
    expect settled_table() == "/promo /b.html\n"
    shell("put promo/index.html")
    expect settled_table() == "" and printed_by("decisions") == ""
    shell("rm promo/index.html")
    stop_by_each_signal(process)
    _ = start_watcher()
    expect settled_table() == "" and printed_by("decisions") == ""
  })
}

test "a decision outranks a proven move, which is still followed for an undo" {
  with_site("old.html b.html", () => {
    _ = start_watcher()
    shell("mv old.html a.html")
    miss("/old.html")
    wait(a_while)
    _ = printed_by("redirect /old.html /b.html")
    expect table_now() == "/old.html /b.html\n"
    shell("mv a.html c.html")
    expect settled_table() == "/old.html /b.html\n"
    expect printed_by("dismiss /old.html") == "/old.html dismissed\n" and table_now() == ""
    expect printed_by("report") == "Failed addresses: 0 redirected, 1 dismissed, 0 remaining\n"
    expect printed_by("undo /old.html") == "" and table_now() == "/old.html /c.html\n"
  })
}

test "a refusal gives its reason, and changes nothing" {
  with_site("a.html d/index.html", () => {
    process = start_watcher()
    on_machine(() => file_details.make_symlink("d", "site/l"))
    for (command, reason) in [
      ("redirect /a.html /d/", "/a.html has a page"),
      ("redirect /d /a.html", "/d has a page"),
      ("redirect /l/x /a.html", "/l/x is at or below a symbolic link"),
      ("redirect /x /nowhere", "/nowhere leads to no page"),
      ("redirect /x /x", "/x leads to no page"),
      ("dismiss /x /a.html", "/a.html has a page"),
      ("undo /x", "there's no decision on /x"),
    ] {
      expect as_editor(command) == refusal(1, reason)
    }

    for command in ["redirect x /a.html", "redirect /x a.html", "dismiss /x y", "undo x", "undo"] {
      expect as_editor(command).exit_code == 2
    }

    stop_by_each_signal(process)
    expect as_editor("redirect /x /a.html") == refusal(1, "no watcher is running")
    _ = start_watcher()
    expect printed_by("decisions") == ""
  })
}

test "readers can only be sent to a path, though any other address may be a URL" {
  with_site("index.html archive/a.html news/a.html", () => {
    _ = start_watcher()
    shell("rm news/a.html")
    for command in [
      "redirect /shop.html https://shop.example.org/",
      "redirect /shop.html http://shop.example.org",
      "redirect --folder /news https://other.example/archive",
    ] {
      result = as_editor(command)
      expect result.exit_code == 2 and result.stderr.contains("a path on this site")
    }

    expect printed_by("decisions") == ""
    expect printed_by("redirect https://example.com/x?from=mail /archive/a.html")
      == "/x /archive/a.html\n"
    expect printed_by("redirect --folder https://example.com/news /archive")
      == "/news/a.html /archive/a.html\n"
    expect printed_by("dismiss https://example.com/y") == "/y dismissed\n"
    expect printed_by("undo https://example.com/y") == ""
  })
}

test "a command's addresses lose their queries, and two slashes begin a path and not a host" {
  with_site("archive/a.html", () => {
    _ = start_watcher()
    expect printed_by("redirect /y //archive/a.html") == "/y /archive/a.html\n"
    expect printed_by("redirect /view.php?id=5 /archive/a.html?from=old")
      == "/view.php /archive/a.html\n"
    expect as_editor("redirect /z //shop.example.org/")
      == refusal(1, "/shop.example.org/ leads to no page")
  })
}

test "decisions can be listed with no watcher, even before the first" {
  with_site(news_site, () => {
    expect as_editor("decisions") == refusal(0, "no watcher has used state yet")
    expect as_editor("dismiss /x") == refusal(1, "no watcher is running")
    process = start_watcher()
    _ = printed_by("dismiss /x /café")
    stop_by_each_signal(process)
    expect printed_by("decisions") == "/caf%C3%A9 dismissed\n/x dismissed\n"
  })
}

test "twenty editors decide at once, and nothing is lost in a kill or missed before it settles" {
  with_site("a.html", () => {
    process = start_watcher()
    numbers = List.filled_by(20, number => number + 1)
    commands = numbers.map(number => start_command("redirect /p{number} /a.html --state state"))
    for command in commands { expect command.wait_for_exit(a_while) == 0 }
    if each(true, false) { process.signal(:kill) } else { power_loss() }
    shell("mv a.html b.html")
    _ = start_watcher()
    expect table_now() == numbers.map(number => "/p{number} /b.html\n").sorted().join("")
    shell("put new.html")
    expect printed_by("redirect /p1 /new.html") == "/p1 /new.html\n"
  })
}

test "a request that failed just before a command is in the table that it confirms" {
  with_site("a.html", () => {
    _ = start_watcher()
    wait(50ms * each(0..5))
    miss("/news/")
    _ = printed_by("redirect /news/index.html /a.html")
    expect table_now() == "/news/ /a.html\n/news/index.html /a.html\n"
  })
}

test "a command waits for the site to settle, even if that's never quiet" {
  with_site("a.html", () => {
    _ = start_watcher()
    shell("mv a.html b.html")
    command = start_command("redirect /x /a.html --state state")
    for second in 0..12 {
      if second < 10 { expect command.exit_code() is none }
      shell("put ticker.json")
      wait(1s)
    }

    expect command.exit_code() == 0 and command.stdout() == "/x /b.html\n"
  })
}

test "a command that's waiting has no effect once it or its watcher has ended" {
  with_site("a.html", () => {
    process = start_watcher()
    shell("put b.html")
    command = start_command("redirect /x /a.html --state state")
    wait(1s)
    if each(true, false) {
      command.signal(:int)
    } else {
      process.signal(each(:kill, :term))
      expect command.wait_for_exit(1s) == 1
      _ = start_watcher()
    }

    expect settled_table() == "" and printed_by("decisions") == ""
  })
}

test "a command fails if the watcher can't save, and the next one works" {
  with_site("a.html", () => {
    _ = start_watcher()
    shell("put b.html")
    command = start_command("redirect /x /a.html --state state")
    wait(1s)
    set_disk_fault(each(:full, :error))
    expect command.wait_for_exit(a_while) == 1 and command.stdout() == ""
    set_disk_fault(:ok)
    expect settled_table() == "" and printed_by("decisions") == ""
    expect printed_by("redirect /y /a.html") == "/y /a.html\n"
  })
}

test "whatever fails, a command's decisions last if it succeeds, and never come in part" {
  (rows, all_undone) = ("/a /new/a\n/b /new/b\n", "")
  is_undo = each(true, false)
  with_site("a b new/a new/b", () => {
    first = start_watcher()
    for name in ["a", "b"] { shell("rm {name}") }
    if is_undo { expect printed_by("redirect --folder / /new") == rows }
    arguments = if is_undo { "undo /a /b" } else { "redirect --folder / /new" }
    exit_code = simulate(() => {
      start_command("{arguments} --state state").wait_for_exit(1m) else panic("it's still waiting")
    })

    power_loss()
    _ = first.wait_for_exit(a_while)
    _ = start_watcher()
    listed = printed_by("decisions")
    expect listed == table_now() and (listed == rows or listed == all_undone)
    if exit_code == 0 {
      expect listed == if is_undo { all_undone } else { rows }
    }
  })
}

// Begins with story A at a.html and story B at b.html, and a proven move to each in the table.
fn with_stories(scene: fn(HostProcess)) {
  with_site("olda.html oldb.html", () => {
    process = start_watcher()
    shell("mv olda.html a.html; mv oldb.html b.html")
    miss("/olda.html /oldb.html")
    expect settled_table() == stories_at("/a.html", "/b.html")
    wait(each(0s, 2m))
    scene(process)
  })
}

fn stories_at(a: Str, b: Str) -> Text { "/olda.html {a}\n/oldb.html {b}\n" }

// The table once the site has settled, which has to be the same after the gap and a restart.
fn lasting_table(process: HostProcess) -> Text {
  table = settled_table()
  wait(2m)
  shell("write ticker.json")
  expect settled_table() == table
  stop(process)
  _ = start_watcher()
  expect settled_table() == table
  table
}

test "pages that are saved by way of one working name each keep their own readers" {
  names = List.filled_by(100, number => "{number.zero_pad(2)}.html")
  with_site(names.map(name => "old/{name}").join(" "), () => {
    process = start_watcher()
    shell("mv old news")
    miss(names.map(name => "/old/{name}").join(" "))
    wait(a_while)
    for name in names {
      shell("mv news/{name} news/work; write news/{name}")
      wait(1030ms)  // So the site is settled in the middle of a save.
      expect table_now().count("/news/work") <= 1
      shell("rm news/work")
    }

    expect lasting_table(process) == names.map(name => "/old/{name} /news/{name}\n").join("")
  })
}

test "a saved page's readers don't follow the next page that has its working name" {
  with_stories(process => {
    shell("mv a.html work; write a.html; rm work; mv b.html work; mv work c.html")
    expect lasting_table(process) == stories_at("/a.html", "/c.html")
  })
}

test "nor do they if the watcher is down for any part of the loop" {
  steps = ["a.html", "b.html"].flat_map(name => {
    ["mv {name} work", "write {name}", "sleep 3", "rm work", "sleep {each(0, 3)}"]
  })

  (down_at, up_after) = (each(1..6), each(0..4))
  with_site("olda.html oldb.html", () => {
    first = start_watcher()
    shell("mv olda.html a.html; mv oldb.html b.html")
    miss("/olda.html /oldb.html")
    wait(a_while)
    for number, step in steps {
      if number == down_at { stop(first) }

      if number == down_at + up_after { _ = start_watcher() }
      shell(step)
      expect table_now().count("/work") <= 1
    }

    expect settled_table() == stories_at("/a.html", "/b.html")
  })
}

test "a restart doesn't make a slow save's temporary file pass for another page" {
  with_stories(process => {
    shell("mv a.html c.html; write a.html; sleep 3")
    stop(process)
    _ = start_watcher()
    shell("write work; sleep 3; mv work c.html")
    expect settled_table() == stories_at("/c.html", "/b.html")
  })
}

test "a page that's set aside and replaced by a draft isn't taken for the next one to be" {
  with_site("olda.html oldb.html draft-a draft-b", () => {
    _ = start_watcher()
    shell("mv olda.html a.html; mv oldb.html b.html; sleep 3")
    miss("/olda.html /oldb.html")
    shell("mv a.html work; mv draft-a a.html; sleep {each(0, 3)}; rm work; mv b.html work")
    expect settled_table() == stories_at("/a.html", "/work")
  })
}

test "a saved page that's then deleted isn't sent to the next page that has its working name" {
  with_stories(process => {
    shell("mv a.html work")
    shell(each("write a.html; rm work", "write a.html; sleep 3; rm work", "mv work a.html"))
    shell("mv b.html work; mv work c.html; rm a.html")
    expect lasting_table(process) == "/oldb.html /c.html\n"
  })
}

test "nor to one that's left there" {
  with_stories(process => {
    shell("mv a.html work; write a.html; sleep {each(0, 3)}; rm work; rm a.html; mv b.html work")
    expect lasting_table(process) == "/oldb.html /work\n"
  })
}

test "old addresses follow two pages that are swapped, wherever one is set aside" {
  (aside, pause) = (each("a.tmp", "../a.html", "t.html"), each(3, 0, 50))
  with_stories(process => {
    shell("mv a.html {aside}; sleep {pause}; mv b.html a.html; sleep {pause}; mv {aside} b.html")
    shell(each("sleep 0", "sleep 1; save b.html; save a.html"))
    expect lasting_table(process) == stories_at("/b.html", "/a.html")
  })
}

test "old addresses follow three pages that slowly take one another's places" {
  with_site("olda.html oldb.html oldc.html", () => {
    _ = start_watcher()
    shell("mv olda.html a.html; mv oldb.html b.html; mv oldc.html c.html")
    miss("/olda.html /oldb.html /oldc.html")
    expect settled_table() == "/olda.html /a.html\n/oldb.html /b.html\n/oldc.html /c.html\n"
    shell("mv a.html a.tmp; sleep 3; mv b.html a.html; sleep 3; mv c.html b.html; sleep 3")
    shell("mv a.tmp c.html")
    expect settled_table() == "/olda.html /c.html\n/oldb.html /a.html\n/oldc.html /b.html\n"
  })
}

test "a swap may take any time and span a restart, and an editor's redirect follows it too" {
  with_stories(first => {
    _ = printed_by("redirect /promo /a.html")
    shell("mv a.html {each("a.tmp", "../a.tmp")}; sleep 3; mv b.html a.html; sleep 3")
    first.signal(:term)
    wait(each(a_while, 1h))
    _ = start_watcher()
    shell("mv {if read_file("site/a.tmp") is none { "../" } else { "" }}a.tmp b.html")
    expect settled_table() == stories_at("/b.html", "/a.html") + "/promo /b.html\n"
  })
}

test "a swap by way of a hidden name may be saved at once, and gives that name no redirect" {
  with_stories(process => {
    pause = each(0, 3)
    shell("save a.html; mv a.html a.tmp; sleep {pause}; mv b.html a.html; sleep {pause}")
    process.signal(:stop)
    shell("mv a.tmp b.html; save a.html; save b.html")
    process.signal(:cont)
    miss("/a.tmp")
    expect lasting_table(process) == stories_at("/b.html", "/a.html")
  })
}

test "a page that's replaced by one draft after another keeps its readers, whatever the backups" {
  (first, second) = each(("a~", "a~"), ("a.1~", "a.2~"), ("a-backup", "a-backup"))
  with_site("olda.html one two", () => {
    _ = start_watcher()
    shell("mv olda.html a.html; sleep 3")
    shell("mv a.html {first}; mv one a.html; mv a.html {second}; mv two a.html; rm {second}")
    miss("/olda.html")
    expect settled_table() == "/olda.html /a.html\n"
  })
}

test "a page that has just been swapped may be replaced by a draft" {
  aside = each("t.html", "a.tmp", "../a.html")
  with_site("olda.html oldb.html draft", () => {
    _ = start_watcher()
    shell("mv olda.html a.html; mv oldb.html b.html; sleep 3")
    shell("mv a.html {aside}; mv b.html a.html; mv {aside} b.html; sleep {each(0, 3)}")
    page = each("a.html", "b.html")
    shell("{each("sleep 0", "rm {page}", "mv {page} {page}~")}; mv draft {page}")
    miss("/olda.html /oldb.html")
    expect settled_table() == stories_at("/b.html", "/a.html")
  })
}

test "a backup that's given a page's name after the gap doesn't take the saved page's readers" {
  with_stories(process => {
    shell("mv a.html a.bak; write a.html; sleep 70; mv a.bak a-2026.html")
    expect lasting_table(process) == stories_at("/a.html", "/b.html")
  })
}

test "a working name may be a folder's, or be in a folder that's made anew for each page" {
  steps = each(
    "mv X work; mkdir X; write X/page; sleep N; rm -r work",
    "mkdir work; mv X/page work/page; write X/page; sleep N; rm -r work",
    "mkdir work; sleep 1; mv X/page work/page; write X/page; sleep N; rm -r work",
  )

  with_site("olda/page oldb/page", () => {
    process = start_watcher()
    shell("mv olda a; mv oldb b; sleep 3")
    miss("/olda/page /oldb/page")
    for folder in ["a", "b"] {
      shell(
        steps.replace("X", folder).replace("N", if folder == "a" { each("0", "4") } else { "4" })
      )
      expect table_now().count("/work") <= 1
    }

    expect lasting_table(process) == "/olda/page /a/page\n/oldb/page /b/page\n"
  })
}

test "an old address follows a page that's archived, renamed over another or saved slowly" {
  (commands, a, b) = each(
    ("mv a.html a-old.html; write a.html", "/a-old.html", "/b.html"),
    ("mv b.html a.html", "/a.html", "/a.html"),
    ("mv a.html a.tmp; sleep 3; write a.html; sleep 3; rm a.tmp", "/a.html", "/b.html"),
    ("mv a.html c.html; write a.html; sleep 70; mv b.html c.html", "/c.html", "/c.html"),
    ("mv a.html c.html; write a.html; write work; sleep 3; mv work c.html", "/c.html", "/b.html"),
  )

  with_stories(process => {
    shell(commands)
    expect lasting_table(process) == stories_at(a, b)
  })
}

// Begins with story A at a.html, a proven move to it in the table, and a hard link at b.html.
fn with_hard_link(scene: fn(HostProcess)) {
  with_site("olda.html", () => {
    first = start_watcher()
    shell("mv olda.html a.html")
    miss("/olda.html")
    wait(a_while)
    stop(first)
    shell("ln a.html b.html")
    scene(start_watcher())
  })
}

test "a page that's saved doesn't lose its readers to its hard link" {
  with_hard_link(process => {
    shell("save a.html; mv b.html c.html")
    miss("/b.html")
    expect lasting_table(process) == "/b.html /c.html\n/olda.html /a.html\n"
  })
}

test "a deleted page isn't redirected to its hard link" {
  with_hard_link(process => {
    shell("rm a.html; sleep 5; mv b.html c.html; sleep 5")
    miss("/a.html")
    expect lasting_table(process) == ""
    expect settled_report() == "1 deleted /a.html, 1 deleted /olda.html"
  })
}

type Folder = news | archive | old
type Name = story | index
data Place { folder: Folder, name: Name }

fn Place.path(self) -> Text { "{@folder}/{@name}.html" }

// The ways that a reader may ask for the page here. The first is the one that redirects lead to.
fn Place.spellings(self) -> List<Text> {
  if @name is :index { ["/{@folder}/", "/{@folder}", "/{@path()}"] } else { ["/{@path()}"] }
}

type Step =
  | write(Place)
  | delete(Place)
  | move_page(Place, Place)
  | move_folder(Folder, Folder)
  | request(Place)
  | decide(Verdict)

type Verdict =
  | redirect(Place, Place)
  | redirect_folder(Folder, Folder)
  | dismiss(Place)
  | undo(Place)

fn Verdict.command(self) -> Text {
  match self {
    :redirect(source, target) => "redirect /{source.path()} {target.spellings()[0]}"
    :redirect_folder(source, target) => "redirect --folder /{source} /{target}"
    :dismiss(place) => "dismiss /{place.path()}"
    :undo(place) => "undo /{place.path()}"
  }
}

type Choice = dismissed | article(Int)

data Action { step: Step, is_watcher_down: Bool }
type Actions = List<Action> where it.size <= 12

// The model knows which article is which. It's written from the spec, and shares no code with main.
type Newsroom {
  articles: Map<Place, Int> = Map(),
  meant: Map<Place, Int> = Map(),      // The last article that was at each place.
  chosen: Map<Place, Choice> = Map(),  // What editors have decided.
  last_home: Map<Int, Place> = Map(),
  hits: Map<Place, Int> = Map(),
  article_count: Int = 0,
}

fn Newsroom.put(edit self, place: Place, article: Int) {
  @articles[place] = article
  @meant[place] = article
  @last_home[article] = place
  _ = @chosen.swap_remove(place)
}

// The article that readers of a place want.
fn Newsroom.wanted(self, place: Place) -> Int? {
  match @chosen.get(place) {
    some(:article(article)) => article
    some(:dismissed) => none
    none => @meant.get(place)
  }
}

fn Newsroom.home(self, article: Int?) -> Place? {
  @articles.keys().first_where(place => @articles.get(place) == article)
}

// Returns the places that were decided on, or none for a refusal.
fn Newsroom.decide(edit self, verdict: Verdict) -> List<Place>? {
  var choices = Map<Place, Choice>()
  match verdict {
    :redirect(source, target) => choices[source] = :article(@articles[try @home(@wanted(target))])
    :redirect_folder(source, target) => for place in @meant.keys() + @chosen.keys() {
      article = @wanted(place) else continue
      last = @last_home[article]
      if @home(article) is not none or last.folder != source { continue }
      successor = @articles.get(Place { folder: target, name: last.name }) else continue
      choices[place] = :article(successor)
    }
    :dismiss(place) => choices[place] = :dismissed
    :undo(place) => return if @chosen.swap_remove(place) is none { none } else { some([]) }
  }

  if choices.is_empty() or choices.any((place, _) => @articles.has(place)) { return none }
  for place, choice in choices { @chosen[place] = choice }
  choices.keys()
}

fn Newsroom.listing(self, places: [Place]) -> Text {
  lines = places.map(place => {
    absence = if @chosen[place] is :dismissed { "dismissed" } else { "gone" }
    target = if @home(@wanted(place)) is some(page) { page.spellings()[0] } else { absence }
    "/{place.path()} {target}\n"
  })

  lines.sorted().join("")
}

fn Newsroom.carry(edit self, source: Place, target: Place) {
  if @articles.swap_remove(source) is some(article) { @put(target, article) }
}

// Takes the step both on the machine and in the model, unless it makes no sense there.
fn Newsroom.act(edit self, step: Step, is_watcher_down: Bool = false) {
  match step {
    :write(place) => {
      shell("put {place.path()}")
      @article_count += 1
      if not @articles.has(place) { @put(place, @article_count) }
    }
    :delete(place) => if @articles.swap_remove(place) is not none { shell("rm {place.path()}") }
    :move_page(source, target) => if @articles.has(source) and not @articles.has(target) {
      shell("mkdir {target.folder}; mv {source.path()} {target.path()}")
      @carry(source, target)
    }
    :move_folder(source, target) => if @has_pages_in(source) and not @has_pages_in(target) {
      shell("mv {source} {target}")
      for name in Name.all {
        @carry(Place { folder: source, name }, Place { folder: target, name })
      }
    }
    :request(place) => {
      miss(place.spellings().join(" "))
      @hits.increment(place)
    }
    :decide(verdict) => {
      decided = if is_watcher_down { none } else { @decide(verdict) }
      result = as_editor(verdict.command())
      expect result.exit_code == if decided is none { 1 } else { 0 }
      expect result.stdout == @listing(decided else [])
    }
  }
}

fn Newsroom.has_pages_in(self, folder: Folder) -> Bool {
  @articles.any((place, _) => place.folder == folder)
}

fn Newsroom.expect_outputs(self) {
  var redirects = List<Text>(), rows = List<(Int, Text, Str)>()
  for place, hits in @hits {
    if @chosen.get(place) is some(:dismissed) { continue }
    home = @articles.keys().filter(each => @articles.get(each) == @wanted(place))
    cause = if @wanted(place) is none { "unknown" } else { "deleted" }
    for address in place.spellings() {
      match home {
        [page] if page != place => redirects.push("{address} {page.spellings()[0]}\n")
        [_] => rows.push((-hits, address, "exists"))
        else => rows.push((-hits, address, cause))
      }
    }
  }

  for place, _ in @chosen {
    page = @home(@wanted(place)) else continue
    redirects.push_unique("/{place.path()} {page.spellings()[0]}\n")
  }

  expect settled_table() == redirects.sorted().join("")
  expect printed_by("decisions") == @listing(@chosen.keys())

  // Whether a failure was near a save, or its address is like another, is left to other tests.
  report = settled_report().replace("saving", "exists").replace("typo", "unknown")
  expect report == rows.sorted().map(row => "{-row.0} {row.2} {row.1}").join(", ")
}

test "the table and the report agree with a model of the newsroom" (actions: Actions) {
  compare_with_model(actions)
}

test "so they do once pages have gone, and editors have begun to decide" (actions: Actions) {
  (story, index) = (Place { folder: :old, name: :story }, Place { folder: :old, name: :index })
  opening: List<Step> = [
    :decide(:redirect(Place { folder: :news, name: :index }, index)),
    :request(Place { folder: :news, name: :index }),
    :delete(story),
    :delete(index),
    :decide(:redirect_folder(:old, :archive)),
  ]

  compare_with_model(opening.map(step => Action { step, is_watcher_down: false }) + actions)
}

fn compare_with_model(actions: [Action]) {
  with_site(news_site, () => {
    var newsroom = Newsroom {}
    for name in Name.all {
      newsroom.act(:write(Place { folder: :archive, name }))
      newsroom.act(:write(Place { folder: :old, name }))
      newsroom.act(:request(Place { folder: :archive, name }))
    }

    shell("rm -r news")
    var process = start_watcher("--gap 3s")
    for action in actions {
      if action.is_watcher_down { kill(process) }

      newsroom.act(action.step, action.is_watcher_down)
      if action.is_watcher_down { process = start_watcher("--gap 3s") }
      newsroom.expect_outputs()
    }
  })
}
