// Saves that set pages aside under one working name.
import server/scenarios { wait }
import /src/main {
  a_while, lasting_table, miss, settled_table, shell, start_watcher, stop, stories_at, table_now,
  with_site, with_stories,
}

with scenarios

test "pages that are saved by way of one working name each keep their own readers" {
  names = List.filled_by(100, number => "{number.zero_pad(2)}.html")
  with_site(names.map(name => "old/{name}").join(" "), () => {
    process = start_watcher()
    shell("mv old news")
    miss(names.map(name => "/old/{name}").join(" "))
    wait(a_while)
    for name in names {
      shell("mv news/{name} news/work; write news/{name}")
      wait(1030ms)  // So the site is settled in the middle of a save.
      expect table_now().count("/news/work") <= 1
      shell("rm news/work")
    }

    expect lasting_table(process) == names.map(name => "/old/{name} /news/{name}\n").join("")
  })
}

test "a saved page's readers don't follow the next page that has its working name" {
  with_stories(process => {
    shell("mv a.html work; write a.html; rm work; mv b.html work; mv work c.html")
    expect lasting_table(process) == stories_at("/a.html", "/c.html")
  })
}

test "pages that are saved through one working name keep their readers across a restart" {
  steps = ["a.html", "b.html"].flat_map(name => {
    ["mv {name} work", "write {name}", "sleep 3", "rm work", "sleep {each(0, 3)}"]
  })

  (down_at, up_after) = (each(1..6), each(0..4))
  with_site("olda.html oldb.html", () => {
    first = start_watcher()
    shell("mv olda.html a.html; mv oldb.html b.html")
    miss("/olda.html /oldb.html")
    wait(a_while)
    for number, step in steps {
      if number == down_at { stop(first) }

      if number == down_at + up_after { _ = start_watcher() }
      shell(step)
      expect table_now().count("/work") <= 1
    }

    expect settled_table() == stories_at("/a.html", "/b.html")
  })
}

test "a restart doesn't make a slow save's temporary file pass for another page" {
  with_stories(process => {
    shell("mv a.html c.html; write a.html; sleep 3")
    stop(process)
    _ = start_watcher()
    shell("write work; sleep 3; mv work c.html")
    expect settled_table() == stories_at("/c.html", "/b.html")
  })
}

test "a page that's set aside and replaced by a draft isn't taken for the next that's set aside" {
  with_site("olda.html oldb.html draft-a draft-b", () => {
    _ = start_watcher()
    shell("mv olda.html a.html; mv oldb.html b.html; sleep 3")
    miss("/olda.html /oldb.html")
    shell("mv a.html work; mv draft-a a.html; sleep {each(0, 3)}; rm work; mv b.html work")
    expect settled_table() == stories_at("/a.html", "/work")
  })
}

test "a saved page that's then deleted isn't sent to the next page that has its working name" {
  with_stories(process => {
    shell("mv a.html work")
    shell(each("write a.html; rm work", "write a.html; sleep 3; rm work", "mv work a.html"))
    shell("mv b.html work; mv work c.html; rm a.html")
    expect lasting_table(process) == "/oldb.html /c.html\n"
  })
}

test "a saved page that's then deleted isn't sent to a page that's left at its working name" {
  with_stories(process => {
    shell("mv a.html work; write a.html; sleep {each(0, 3)}; rm work; rm a.html; mv b.html work")
    expect lasting_table(process) == "/oldb.html /work\n"
  })
}

test "a page that's replaced by one draft after another keeps its readers, whatever the backups" {
  (first, second) = each(("a~", "a~"), ("a.1~", "a.2~"), ("a-backup", "a-backup"))
  with_site("olda.html one two", () => {
    _ = start_watcher()
    shell("mv olda.html a.html; sleep 3")
    shell("mv a.html {first}; mv one a.html; mv a.html {second}; mv two a.html; rm {second}")
    miss("/olda.html")
    expect settled_table() == "/olda.html /a.html\n"
  })
}

test "a backup that's given a page's name after the gap doesn't take the saved page's readers" {
  with_stories(process => {
    shell("mv a.html a.bak; write a.html; sleep 70; mv a.bak a-2026.html")
    expect lasting_table(process) == stories_at("/a.html", "/b.html")
  })
}

test "a working name may be a folder's, or be in a folder that's made anew for each page" {
  steps = each(
    "mv X work; mkdir X; write X/page; sleep N; rm -r work",
    "mkdir work; mv X/page work/page; write X/page; sleep N; rm -r work",
    "mkdir work; sleep 1; mv X/page work/page; write X/page; sleep N; rm -r work",
  )

  with_site("olda/page oldb/page", () => {
    process = start_watcher()
    shell("mv olda a; mv oldb b; sleep 3")
    miss("/olda/page /oldb/page")
    for folder in ["a", "b"] {
      shell(
        steps.replace("X", folder).replace("N", if folder == "a" { each("0", "4") } else { "4" })
      )
      expect table_now().count("/work") <= 1
    }

    expect lasting_table(process) == "/olda/page /a/page\n/oldb/page /b/page\n"
  })
}
