// Pages that are links to one file.
import server/scenarios { HostProcess, wait }
import /src/main {
  a_while, lasting_table, miss, settled_report, shell, start_watcher, stop, with_site,
}

with scenarios

// Begins with story A at a.html, a proven move to it in the table, and a hard link at b.html.
fn with_hard_link(scene: fn(HostProcess)) {
  with_site("olda.html", () => {
    first = start_watcher()
    shell("mv olda.html a.html")
    miss("/olda.html")
    wait(a_while)
    stop(first)
    shell("ln a.html b.html")
    scene(start_watcher())
  })
}

test "a page that's saved doesn't lose its readers to its hard link" {
  with_hard_link(process => {
    shell("save a.html; mv b.html c.html")
    miss("/b.html")
    expect lasting_table(process) == "/b.html /c.html\n/olda.html /a.html\n"
  })
}

test "a deleted page isn't redirected to its hard link" {
  with_hard_link(process => {
    shell("rm a.html; sleep 5; mv b.html c.html; sleep 5")
    miss("/a.html")
    expect lasting_table(process) == ""
    expect settled_report() == "1 deleted /a.html, 1 deleted /olda.html"
  })
}
