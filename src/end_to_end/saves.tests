// Telling a save from a deletion, by --gap.
import server/scenarios { power_loss, wait }
import /src/main {
  a_while, lasting_table, miss, news_site, settled_report, settled_table, shell, start_watcher,
  stop_by_each_signal, stories_at, with_site, with_stories,
}

with scenarios

test "a page that's moved and then saved slowly is followed" {
  with_site(news_site, () => {
    _ = start_watcher()
    shell("mv about.html company.html; rm company.html")
    wait(a_while)

    // Another change settles while the page is still away.
    shell("put ticker.json")
    wait(a_while)
    shell("put company.html")
    miss("/about.html")
    expect settled_table() == "/about.html /company.html\n"
  })
}

test "a request in the middle of a save is blamed on it, and the redirects to the page survive" {
  with_site(news_site, () => {
    _ = start_watcher()
    shell("mv about.html company.html")
    miss("/about.html")
    wait(a_while)

    shell("mv company.html company.html~")
    miss("/company.html")
    wait(each(0s, 1s, 30s))
    shell("put company.html")
    expect settled_report() == "1 saving /company.html"
    expect settled_table() == "/about.html /company.html\n"

    miss("/company.html")
    expect settled_report() == "2 exists /company.html"
  })
}

test "a page that's back within --gap was being saved, and one that's back later is a new page" {
  (option, gap) = each(("--gap 10s", 10s), ("", 1m), ("--gap 3m", 3m))
  is_in_time = each(true, false)
  with_site(news_site, () => {
    _ = start_watcher(option)
    shell("mv about.html company.html")
    miss("/about.html")
    wait(a_while)

    shell("rm company.html")
    miss("/company.html")
    wait(if is_in_time { gap - 1s } else { gap + 1s })
    shell("put company.html")
    if is_in_time {
      expect settled_table() == "/about.html /company.html\n"
      expect settled_report() == "1 saving /company.html"
    } else {
      expect settled_table() == ""
      expect settled_report() == "1 deleted /about.html, 1 exists /company.html"
    }
  })
}

test "a save that's within --gap keeps its redirects, however late the site next settles" {
  removed_at = each(7..12)
  stays_busy = each(true, false)
  with_site(news_site, () => {
    _ = start_watcher("--gap 1500ms")
    shell("mv about.html company.html")
    miss("/about.html")
    wait(a_while)

    // The site is settled anyway after ten busy seconds, which may be in the middle of the save.
    for second in 0..(if stays_busy { 25 } else { removed_at + 2 }) {
      shell("put ticker.json")
      if second == removed_at { shell("rm company.html") }
      if second == removed_at + 1 { shell("put company.html") }
      wait(1s)
    }

    expect settled_table() == "/about.html /company.html\n"
  })
}

test "a save that ends in time keeps its redirects, though the watcher is down by then" {
  is_in_time = each(true, false)
  with_site(news_site, () => {
    first = start_watcher()
    shell("mv about.html company.html")
    miss("/about.html")
    wait(a_while)

    shell("rm company.html")
    stop_by_each_signal(first)
    wait(if is_in_time { 1s } else { 2m })
    shell("put company.html")
    wait(1h)
    _ = start_watcher()
    expect settled_table() == if is_in_time { "/about.html /company.html\n" } else { "" }
  })
}

type Second = Int where 0 <= it <= 9
type Outage = stopped | killed | power_cut

test "a save within --gap keeps its redirects, whenever the watcher goes down" (
  down_at: Second,
  back_at: Second,
  outage: Outage,
  is_long: Bool,
) {
  with_site(news_site, () => {
    first = start_watcher("--gap 10s")
    shell("mv about.html company.html")
    miss("/about.html")
    wait(a_while)

    shell("rm company.html")
    for second in 0..10 {
      if second == back_at { shell("put company.html") }

      if second == down_at {
        match outage {
          :stopped => first.signal(:term)
          :killed => first.signal(:kill)
          :power_cut => power_loss()
        }
      }

      wait(1s)
    }

    if is_long { wait(1h) }
    _ = start_watcher("--gap 10s")
    expect settled_table() == "/about.html /company.html\n"
  })
}

test "an old address follows a page that's archived, renamed over another or saved slowly" {
  (commands, a, b) = each(
    ("mv a.html a-old.html; write a.html", "/a-old.html", "/b.html"),
    ("mv b.html a.html", "/a.html", "/a.html"),
    ("mv a.html a.tmp; sleep 3; write a.html; sleep 3; rm a.tmp", "/a.html", "/b.html"),
    ("mv a.html c.html; write a.html; sleep 70; mv b.html c.html", "/c.html", "/c.html"),
    ("mv a.html c.html; write a.html; write work; sleep 3; mv work c.html", "/c.html", "/b.html"),
  )

  with_stories(process => {
    shell(commands)
    expect lasting_table(process) == stories_at(a, b)
  })
}
