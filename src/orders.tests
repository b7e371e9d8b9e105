import ./sites { settle_with, site_after }

fn printed(edit site: Site, order: Order) -> Text {
  decided = carry_out(edit site, order)
  render(site, decided.keys())
}

test "a redirect leads to the page that its NEW leads to" {
  var site = site_after(["/old=1 /d/index.html=2", "/a=1 /d/index.html=2"])
  expect printed(edit site, :redirect("/x", each("/a", "/old"))) == "/x /a\n"
  expect printed(edit site, :redirect("/y", "/x")) == "/y /a\n"
  expect printed(edit site, :redirect("/x", each("/d", "/d/", "/d/index.html"))) == "/x /d/\n"
  expect render(site, site.decisions.keys()) == "/x /d/\n/y /a\n"
}

test "decisions are printed in order of address, once each" {
  var site = site_after(["/a=1"])
  expect printed(edit site, :dismiss(["/x/y", "/x", "/x-y", "/x"]))
    == "/x dismissed\n/x-y dismissed\n/x/y dismissed\n"
  _ = carry_out(edit site, :redirect("/x", "/a"))
  settle_with(edit site, "", 1)
  expect printed(edit site, :undo(["/x-y", "/x-y"])) == ""
  expect render(site, site.decisions.keys()) == "/x gone\n/x/y dismissed\n"
}

test "a refusal changes nothing, even for the order's other addresses" {
  var site = site_after(["/old=1 /gone=2", "/a=1 /d/index.html=3 /l=link"])
  _ = carry_out(edit site, :dismiss(["/old", "/i/index.html"]))
  (order, refusal) = each(
    (Order.redirect("/a", "/d/"), Refusal.has_page("/a")),
    (Order.redirect("/d", "/a"), Refusal.has_page("/d")),
    (Order.redirect("/l", "/a"), Refusal.behind_link("/l")),
    (Order.redirect("/x", "/x"), Refusal.leads_nowhere("/x")),
    (Order.redirect("/x", "/gone"), Refusal.leads_nowhere("/gone")),
    (Order.redirect("/x", "/old"), Refusal.leads_nowhere("/old")),
    (Order.redirect("/x", "/l/a"), Refusal.leads_nowhere("/l/a")),
    (Order.redirect_folder("/", "/d"), Refusal.no_match("/", "/d")),
    (Order.dismiss(["/x", "/d/"]), Refusal.has_page("/d/")),
    (Order.dismiss(["/x", "/l/x"]), Refusal.behind_link("/l/x")),
    (Order.undo(["/old", "/i/"]), Refusal.undecided("/i/")),
  )

  before = copy site
  _ = carry_out(edit site, order) catch e {
    expect e == refusal and site == before
    return
  }

  expect false
}

test "a folder's redirect takes only the addresses whose pages are gone from it" {
  news = "/news/a=1 /news/b=2 /news/c=3 /news/d=4 /news/e=5 /news/l/f=6 /news/g=7 /newsy/a=8"
  var site = site_after(["{news} /other=9"])
  _ = carry_out(edit site, :redirect("/promo", "/news/a"))
  copies = "/new/a=11 /new/b=12 /new/c=13 /new/d=14 /new/l/f=16 /new/g=17 /newy/a=18"
  settle_with(edit site, "{copies} /other=9 /moved=2 /news/l=link /news/g/index.html=19", 1)
  _ = carry_out(edit site, :dismiss(["/news/c"]))
  _ = carry_out(edit site, :redirect("/news/d", "/other"))

  order = Order.redirect_folder(each("/news", "/news/"), each("/new", "/new/"))
  expect printed(edit site, order) == "/news/a /new/a\n/promo /new/a\n"
  expect carry_out(edit site, order) fails :no_match(_, _)
}

test "a folder's redirect may start or end at the top of the site" {
  var site = site_after(["/a=1 /old/b=2", "/new/a=3 /b=4"])
  expect printed(edit site, :redirect_folder("/", "/new")) == "/a /new/a\n"
  expect printed(edit site, :redirect_folder("/old", "/")) == "/old/b /b\n"
}
