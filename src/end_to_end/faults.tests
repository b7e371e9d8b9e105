// What the watcher refuses to start on, and what it keeps when the machine fails.
import io
import server/scenarios {
  main_host, power_loss, read_file, run_command, set_disk_fault, wait, write_file,
}
import /src/main {
  a_while, kill, miss, news_site, on_machine, printed_by, refusal, settled_report, settled_table,
  shell, start_watcher, table_now, watch_command, with_site,
}

with scenarios

test "paths that can't be right are refused" {
  with_site(news_site, () => {
    expect run_command("watch --site nowhere --log logs/access.log --state state")
      == refusal(2, "--site isn't a folder")
    expect run_command("watch --site site --log {each("logs", "nowhere/log")} --state state")
      == refusal(2, "--log isn't a file")
    expect run_command("watch --site site --log logs/access.log --state site/state")
      == refusal(2, "--state is inside --site")
  })
}

test "a --settle of no time is refused before the state folder is made" {
  with_site(news_site, () => {
    expect run_command("{watch_command} --settle 0s").exit_code == 2
    on_machine(() => expect not io.exists("state"))
  })
}

test "a second watcher can't share the state folder" {
  with_site(news_site, () => {
    _ = start_watcher()
    expect run_command(watch_command) == refusal(1, "another watcher is using state")
  })
}

test "a damaged state file stops the watcher, and isn't replaced" {
  with_site(news_site, () => {
    write_file("state/site.bin", "nonsense")
    expect run_command(watch_command).exit_code == 1
    expect read_file("state/site.bin") == "nonsense"
  })
}

test "running out of watches stops the watcher, which says what to raise" {
  with_site(news_site, () => {
    main_host().edit_disk((edit disk) => disk.max_watches = 1)
    result = run_command(watch_command)
    expect result.exit_code == 1 and result.stderr.contains("fs.inotify.max_user_watches")
  })
}

test "a watcher that has to stop keeps the moves that only it has seen" {
  with_site(news_site, () => {
    process = start_watcher()
    shell("mv about.html company.html; put company.html")
    miss("/about.html")
    wait(500ms)
    main_host().edit_disk((edit disk) => disk.max_watches = 1)
    shell("mkdir more")
    expect process.wait_for_exit(a_while) == 1
    expect settled_table() == "/about.html /company.html\n"
  })
}

test "a full disk is complained of, and the table is saved once there's room" {
  with_site(news_site, () => {
    process = start_watcher()
    shell("mv about.html company.html")
    miss("/about.html")
    set_disk_fault(:full)
    expect settled_table() == "" and process.stderr().contains("can't save")
    complaints = process.stderr()
    wait(30s)
    expect process.stderr() == complaints
    set_disk_fault(:ok)
    expect settled_table() == "/about.html /company.html\n"
  })
}

test "a stop that can't save the last changes says so" {
  with_site(news_site, () => {
    process = start_watcher()
    shell("mv about.html company.html")
    set_disk_fault(:full)
    process.signal(:term)
    expect process.wait_for_exit(a_while) == 1
    expect process.stderr().contains("stopped before the latest changes were saved")
  })
}

test "whatever fails, each request is counted once and the move is redirected" {
  with_site(news_site, () => {
    first = start_watcher()
    shell("mv about.html company.html")
    miss("/about.html /wp-admin")
    shell("mv ../logs/access.log ../logs/access.log.1")
    miss("/wp-admin /about.html")
    simulate(() => wait(a_while))

    kill(first)
    _ = start_watcher()
    miss("/wp-admin")
    expect settled_report() == "3 unknown /wp-admin"
    expect settled_table() == "/about.html /company.html\n"
  })
}

test "whatever fails, each request for a forgotten address is in the total once" {
  too_long = "/{"a".repeat(1000)}"
  with_site(news_site, () => {
    first = start_watcher()
    miss("{too_long} {too_long}b")
    shell("mv ../logs/access.log ../logs/access.log.1")
    miss("{too_long}c")
    simulate(() => wait(a_while))

    kill(first)
    _ = start_watcher()
    miss(too_long)
    wait(a_while)
    expect printed_by("report")
      == "Failed addresses: 0 redirected, 0 remaining\nRequests for forgotten addresses: 4\n"
  })
}

test "a power cut at any moment loses no move, and counts no request twice" {
  with_site(news_site, () => {
    _ = start_watcher()
    shell("mv about.html company.html")
    miss("/about.html /wp-admin")
    wait(200ms * each(0..15))
    power_loss()

    // The server goes on using the table while the watcher is down.
    table = table_now()
    expect table == "" or table == "/about.html /company.html\n"
    _ = start_watcher()
    expect settled_report() == "1 unknown /wp-admin"
    expect settled_table() == "/about.html /company.html\n"
  })
}

test "a table that was published outlasts a power cut" {
  with_site(news_site, () => {
    _ = start_watcher()
    shell("mv about.html company.html")
    miss("/about.html")
    published = settled_table()
    power_loss()
    expect published != "" and table_now() == published
  })
}
