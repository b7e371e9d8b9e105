// Counting each request once, in logs that are rotated, compressed or synced.
import file_details
import io
import system { FileTime }
import server/scenarios { HostProcess, wait, write_file }
import /src/gzipped { gzipped }
import /src/main {
  a_while, append_to_log, kill, log_line, miss, misses, moment, news_site, now, on_machine,
  printed_by, settled_report, settled_table, shell, start_watcher, stop, stop_by_each_signal,
  weeks_ago, with_site,
}

with scenarios

fn write_day_old_log(name: Str, contents: [u8]) {
  yesterday = FileTime.of(now() - 24h)
  on_machine(() => {
    io.save("logs/{name}", contents)
    file_details.set_times("logs/{name}", yesterday, yesterday)
  })
}

fn warnings_of(process: HostProcess) -> List<Text> {
  all = process.stderr()
  all.lines().filter(line => line.contains("log")).map(line => copy line)
}

// Brings a log from another machine, as a tool that syncs logs does.
fn sync_log(name: Str, contents: [u8]) {
  write_file("logs/.t", contents)
  shell("mv ../logs/.t ../logs/{name}")
}

test "a log that comes later is read, and a line in another format is skipped with a warning" {
  with_site(news_site, () => {
    shell("rm ../logs/access.log")
    process = start_watcher()
    append_to_log("nonsense\n")
    miss("/wp-admin")
    expect settled_report() == "1 unknown /wp-admin"
    expect process.stderr().contains("skipping log lines")
  })
}

test "two weeks of logs are counted, of which all but two are compressed" {
  with_site(news_site, () => {
    write_day_old_log("access.log", misses("/gone.html", 10, from: moment("2027-01-08T11:21:00Z")))
    write_day_old_log("access.log.1", misses("/gone.html", 10, client: "1"))
    for day in 2..=14 {
      write_day_old_log("access.log.{day}.gz", gzipped(misses("/gone.html", 10, client: "{day}")))
    }

    process = start_watcher()
    expect settled_report() == "150 unknown /gone.html" and warnings_of(process).is_empty()
    expect printed_by("report").contains("150  2027-01-08 11:21")
    stop_by_each_signal(process)
    _ = start_watcher()
    expect settled_report() == "150 unknown /gone.html"
  })
}

test "a compressed log that comes later is read as any log is" {
  with_site("news/a.html", () => {
    _ = start_watcher()
    shell("mv news archive")
    expect settled_table() == ""
    requests = [
      ("GET /news/a.html?from=mail", 404),
      ("POST /p", 404),
      ("GET /archive/a.html", 200),
      ("HEAD /x", 410),
    ]

    at = moment("2027-01-08T09:00:00Z")
    lines = requests.map(((request, status)) => log_line(request, status, "1.2.3.4", at))
    write_file("elsewhere.gz", gzipped(lines.join("")))
    shell("mv ../elsewhere.gz ../logs/access.log-20270108.gz")
    expect settled_table() == "/news/a.html /archive/a.html\n"
    expect settled_report() == "1 unknown /x"
    expect printed_by("report").ends_with("Failed addresses: 1 redirected, 1 remaining\n")
  })
}

test "gzip files that are joined are all read, but not a last line with no newline" {
  with_site(news_site, () => {
    second = misses("/x", 3, client: "b") + misses("/y", 1, client: "c").trim_end()
    write_day_old_log("access.log.2.gz", gzipped(misses("/x", 2, client: "a")) + gzipped(second))
    _ = start_watcher()
    expect settled_report() == "5 unknown /x"
  })
}

test "other names and other kinds of compression are ignored" {
  with_site(news_site, () => {
    for name in ["access.log.gz", "error.log.2.gz", "access.log.2.gz.tmp", "access.log.3.xz"] {
      write_day_old_log(name, gzipped(misses("/x", 1, client: name)))
    }

    process = start_watcher()
    wait(1m)
    expect printed_by("report") == "Failed addresses: 0 redirected, 0 remaining\n"
    expect warnings_of(process).is_empty()
  })
}

test "a damaged compressed log gets a warning, and the lines before the damage count" {
  with_site(news_site, () => {
    packed = gzipped(misses("/a", 3, client: "a"))
    write_day_old_log("access.log.2.gz", packed[..packed.size - 4])
    write_day_old_log("access.log.3.gz", misses("/d", 1, client: "d"))
    write_day_old_log("access.log.4.gz", gzipped(misses("/b", 2, client: "b")))
    write_day_old_log("access.log", misses("/c", 1, client: "c"))
    for _ in 0..2 {
      process = start_watcher()
      warnings = warnings_of(process)
      expect warnings.size == 2
      for number in [2, 3] {
        expect warnings.any(line => line.contains("log.{number}.gz"))
      }

      expect settled_report() == "3 unknown /a, 2 unknown /b, 1 unknown /c"
      stop(process)
    }
  })
}

test "whatever fails, each request in a log that's compressed is counted once" {
  with_site(news_site, () => {
    (early, late) = (misses("/x", 2, client: "a"), misses("/x", 1, client: "b"))
    write_day_old_log("access.log", early)
    first = start_watcher()
    append_to_log(late)
    write_day_old_log("access.log.1.gz", gzipped(early + late))
    write_day_old_log("access.log.2.gz", gzipped(misses("/x", 4, client: "c")))
    write_day_old_log("access.log", "")
    simulate(() => wait(a_while))

    kill(first)
    _ = start_watcher()
    expect settled_report() == "7 unknown /x"
  })
}

test "a log that's replaced by a longer copy of itself counts only its new lines" {
  with_site(news_site, () => {
    write_file("logs/access.log", misses("/x", 10, client: "a"))
    process = start_watcher()
    for hits in 11..=13 {
      sync_log("access.log", misses("/x", hits, client: "a"))
      expect settled_report() == "{hits} unknown /x"
    }

    stop_by_each_signal(process)
    _ = start_watcher()
    expect settled_report() == "13 unknown /x"
  })
}

test "a log that's replaced by a copy without its last line isn't counted again" {
  with_site(news_site, () => {
    served = log_line("GET /health", 200, "b", weeks_ago)
    write_file("logs/access.log", misses("/x", 10, client: "a") + served)
    _ = start_watcher()
    sync_log("access.log", misses("/x", 10, client: "a"))
    expect settled_report() == "10 unknown /x"
    miss("/x")
    expect settled_report() == "11 unknown /x"
  })
}

test "logs that are rotated on another machine and then synced are each counted once" {
  (first, second) = (misses("/x", 5, client: "a"), misses("/x", 4, client: "b"))
  with_site(news_site, () => {
    sync_log("access.log", misses("/x", 3, client: "a"))
    process = start_watcher()
    expect settled_report() == "3 unknown /x"

    sync_log("access.log", second)
    wait(each(0s, a_while))
    sync_log("access.log.1", first)
    expect settled_report() == "9 unknown /x"

    sync_log("access.log", misses("/x", 1, client: "c"))
    sync_log("access.log.1", second)
    sync_log("access.log.2.gz", gzipped(first))
    expect settled_report() == "10 unknown /x"
    stop_by_each_signal(process)
    _ = start_watcher()
    expect settled_report() == "10 unknown /x"
  })
}
