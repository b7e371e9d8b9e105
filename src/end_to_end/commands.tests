// The commands that editors decide with.
import file_details
import server/scenarios { power_loss, set_disk_fault, start_command, wait }
import /src/main {
  a_while, as_editor, miss, news_site, on_machine, printed_by, refusal, settled_report,
  settled_table, shell, start_watcher, stop_by_each_signal, table_now, with_site,
}

with scenarios

test "an editor redirects a folder that was copied and removed, and again when it's copied on" {
  with_site("n/a.html news/b.html news/c.html news/index.html", () => {
    _ = start_watcher()
    shell("mv n/a.html news/a.html")
    wait(a_while)
    for name in ["a", "b", "index"] { shell("put archive/{name}.html") }
    shell("rm -r news")
    miss("/news/ /news/c.html")
    wait(a_while)

    rows = """
      /n/a.html /archive/a.html
      /news/a.html /archive/a.html
      /news/b.html /archive/b.html
      /news/index.html /archive/

      """

    expect printed_by("redirect --folder /news /archive") == rows
    expect table_now().lines() == (rows + "/news/ /archive/").lines().sorted()
    expect settled_report() == "1 deleted /news/c.html"
    expect printed_by("report").ends_with("Failed addresses: 1 redirected, 1 remaining\n")
    expect as_editor("redirect --folder /news /archive")
      == refusal(1, "no page that's gone from /news has a match below /archive")

    for name in ["a", "b", "index"] { shell("put press/{name}.html") }
    shell("rm -r archive")
    expect printed_by("redirect --folder /archive /press") == """
      /archive/a.html /press/a.html
      /archive/b.html /press/b.html
      /archive/index.html /press/
      {rows.replace("/archive", "/press")}
      """
  })
}

test "redirecting the top folder to itself brings back the redirects that a slow rebuild ended" {
  with_site("olda.html", () => {
    _ = start_watcher("--gap 5s")
    shell("mv olda.html a.html")
    miss("/olda.html")
    expect settled_table() == "/olda.html /a.html\n"
    shell("rm a.html; sleep 15; write a.html")
    expect settled_table() == ""
    expect printed_by("redirect --folder / /") == "/olda.html /a.html\n"
    expect table_now() == "/olda.html /a.html\n"
  })
}

test "an editor's redirect is in the table at once, follows its page, and can be undone" {
  with_site("merger.html", () => {
    _ = start_watcher()
    miss("/mreger.html")
    expect settled_table() == ""
    expect printed_by("redirect https://example.com/mreger.html?from=mail /merger.html")
      == "/mreger.html /merger.html\n"
    expect table_now() == "/mreger.html /merger.html\n"
    expect printed_by("redirect /promo /mreger.html") == "/promo /merger.html\n"

    shell("mkdir 2027; mv merger.html 2027/merger.html")
    wait(a_while)
    shell("put 2027/draft; mv 2027/draft 2027/merger.html")
    expect settled_table() == "/mreger.html /2027/merger.html\n/promo /2027/merger.html\n"
    expect printed_by("undo /mreger.html") == "" and table_now() == "/promo /2027/merger.html\n"
    expect settled_report() == "1 typo /mreger.html"
  })
}

test "an editor's redirect waits for its page to return, and a new page cancels it for good" {
  with_site("a.html", () => {
    process = start_watcher()
    _ = printed_by("redirect /promo /a.html")
    shell("mv a.html ../elsewhere.html")
    miss("/promo")
    expect settled_table() == "" and printed_by("decisions") == "/promo gone\n"
    expect printed_by("report").contains("deleted  /promo  (sent to /a.html, and gone since ")

    wait(each(0s, 2m))
    shell("mv ../elsewhere.html b.html")
    expect settled_table() == "/promo /b.html\n"
    shell("put promo/index.html")
    expect settled_table() == "" and printed_by("decisions") == ""
    shell("rm promo/index.html")
    stop_by_each_signal(process)
    _ = start_watcher()
    expect settled_table() == "" and printed_by("decisions") == ""
  })
}

test "a decision outranks a proven move, which is still followed for an undo" {
  with_site("old.html b.html", () => {
    _ = start_watcher()
    shell("mv old.html a.html")
    miss("/old.html")
    wait(a_while)
    _ = printed_by("redirect /old.html /b.html")
    expect table_now() == "/old.html /b.html\n"
    shell("mv a.html c.html")
    expect settled_table() == "/old.html /b.html\n"
    expect printed_by("dismiss /old.html") == "/old.html dismissed\n" and table_now() == ""
    expect printed_by("report") == "Failed addresses: 0 redirected, 1 dismissed, 0 remaining\n"
    expect printed_by("undo /old.html") == "" and table_now() == "/old.html /c.html\n"
  })
}

test "a refusal gives its reason, and changes nothing" {
  with_site("a.html d/index.html", () => {
    process = start_watcher()
    on_machine(() => file_details.make_symlink("d", "site/l"))
    for (command, reason) in [
      ("redirect /a.html /d/", "/a.html has a page"),
      ("redirect /d /a.html", "/d has a page"),
      ("redirect /l/x /a.html", "/l/x is at or below a symbolic link"),
      ("redirect /x /nowhere", "/nowhere leads to no page"),
      ("redirect /x /x", "/x leads to no page"),
      ("dismiss /x /a.html", "/a.html has a page"),
      ("undo /x", "there's no decision on /x"),
    ] {
      expect as_editor(command) == refusal(1, reason)
    }

    for command in ["redirect x /a.html", "redirect /x a.html", "dismiss /x y", "undo x", "undo"] {
      expect as_editor(command).exit_code == 2
    }

    stop_by_each_signal(process)
    expect as_editor("redirect /x /a.html") == refusal(1, "no watcher is running")
    _ = start_watcher()
    expect printed_by("decisions") == ""
  })
}

test "readers can only be sent to a path, though any other address may be a URL" {
  with_site("index.html archive/a.html news/a.html", () => {
    _ = start_watcher()
    shell("rm news/a.html")
    for command in [
      "redirect /shop.html https://shop.example.org/",
      "redirect /shop.html http://shop.example.org",
      "redirect --folder /news https://other.example/archive",
    ] {
      result = as_editor(command)
      expect result.exit_code == 2 and result.stderr.contains("a path on this site")
    }

    expect printed_by("decisions") == ""
    expect printed_by("redirect https://example.com/x?from=mail /archive/a.html")
      == "/x /archive/a.html\n"
    expect printed_by("redirect --folder https://example.com/news /archive")
      == "/news/a.html /archive/a.html\n"
    expect printed_by("dismiss https://example.com/y") == "/y dismissed\n"
    expect printed_by("undo https://example.com/y") == ""
  })
}

test "a command's addresses lose their queries, and two slashes begin a path and not a host" {
  with_site("archive/a.html", () => {
    _ = start_watcher()
    expect printed_by("redirect /y //archive/a.html") == "/y /archive/a.html\n"
    expect printed_by("redirect /view.php?id=5 /archive/a.html?from=old")
      == "/view.php /archive/a.html\n"
    expect as_editor("redirect /z //shop.example.org/")
      == refusal(1, "/shop.example.org/ leads to no page")
  })
}

test "decisions can be listed with no watcher, even before the first" {
  with_site(news_site, () => {
    expect as_editor("decisions") == refusal(0, "no watcher has used state yet")
    expect as_editor("dismiss /x") == refusal(1, "no watcher is running")
    process = start_watcher()
    _ = printed_by("dismiss /x /café")
    stop_by_each_signal(process)
    expect printed_by("decisions") == "/caf%C3%A9 dismissed\n/x dismissed\n"
  })
}

test "twenty editors decide at once, and nothing is lost in a kill or missed before it settles" {
  with_site("a.html", () => {
    process = start_watcher()
    numbers = List.filled_by(20, number => number + 1)
    commands = numbers.map(number => start_command("redirect /p{number} /a.html --state state"))
    for command in commands { expect command.wait_for_exit(a_while) == 0 }
    if each(true, false) { process.signal(:kill) } else { power_loss() }
    shell("mv a.html b.html")
    _ = start_watcher()
    expect table_now() == numbers.map(number => "/p{number} /b.html\n").sorted().join("")
    shell("put new.html")
    expect printed_by("redirect /p1 /new.html") == "/p1 /new.html\n"
  })
}

test "a request that failed just before a command is in the table that it confirms" {
  with_site("a.html", () => {
    _ = start_watcher()
    wait(50ms * each(0..5))
    miss("/news/")
    _ = printed_by("redirect /news/index.html /a.html")
    expect table_now() == "/news/ /a.html\n/news/index.html /a.html\n"
  })
}

test "a command waits for the site to settle, even if that's never quiet" {
  with_site("a.html", () => {
    _ = start_watcher()
    shell("mv a.html b.html")
    command = start_command("redirect /x /a.html --state state")
    for second in 0..12 {
      if second < 10 { expect command.exit_code() is none }
      shell("put ticker.json")
      wait(1s)
    }

    expect command.exit_code() == 0 and command.stdout() == "/x /b.html\n"
  })
}

test "a command that's waiting has no effect once it or its watcher has ended" {
  with_site("a.html", () => {
    process = start_watcher()
    shell("put b.html")
    command = start_command("redirect /x /a.html --state state")
    wait(1s)
    if each(true, false) {
      command.signal(:int)
    } else {
      process.signal(each(:kill, :term))
      expect command.wait_for_exit(1s) == 1
      _ = start_watcher()
    }

    expect settled_table() == "" and printed_by("decisions") == ""
  })
}

test "a command fails if the watcher can't save, and the next one works" {
  with_site("a.html", () => {
    _ = start_watcher()
    shell("put b.html")
    command = start_command("redirect /x /a.html --state state")
    wait(1s)
    set_disk_fault(each(:full, :error))
    expect command.wait_for_exit(a_while) == 1 and command.stdout() == ""
    set_disk_fault(:ok)
    expect settled_table() == "" and printed_by("decisions") == ""
    expect printed_by("redirect /y /a.html") == "/y /a.html\n"
  })
}

test "whatever fails, a command's decisions last if it succeeds, and never come in part" {
  (rows, all_undone) = ("/a /new/a\n/b /new/b\n", "")
  is_undo = each(true, false)
  with_site("a b new/a new/b", () => {
    first = start_watcher()
    for name in ["a", "b"] { shell("rm {name}") }
    if is_undo { expect printed_by("redirect --folder / /new") == rows }
    arguments = if is_undo { "undo /a /b" } else { "redirect --folder / /new" }
    exit_code = simulate(() => {
      start_command("{arguments} --state state").wait_for_exit(1m) else panic("it's still waiting")
    })

    power_loss()
    _ = first.wait_for_exit(a_while)
    _ = start_watcher()
    listed = printed_by("decisions")
    expect listed == table_now() and (listed == rows or listed == all_undone)
    if exit_code == 0 {
      expect listed == if is_undo { all_undone } else { rows }
    }
  })
}
