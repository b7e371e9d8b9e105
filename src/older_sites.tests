// These tests use the Desk in site.tests.
import codec

test "a site that was saved with a map for each kind of past still loads, with all of them" {
  saved = codec.from_hex(
    "87411e5e59887cc290bbd02ee7bdfe68422f78422f61422f79422f61422f7a422f63422f62422f61822f3e2473"
      + "64422f61820507c60d07c1564502422f63820507c60d07c156450a6068422f78a1033905ad42a9fd422f781a40"
      + "420f820507c60d07c1564501422f79a2033905ad42a9fd422f791a40420f820507c60d07c1564502422f621ac0"
      + "c62d820507c60d07c1564502422f7aa1033905ad42a9fd422f7a1a40420f820507c60d07c1564503422f62a103"
      + "3905ad42a9fd422f621ac0c62d820507c60d07c156450262422f7aa1033905ad42a9fd462f61736964651ac0c6"
      + "2d820507c60d07c15645036062422f78a102b66b2b7b01833905ad42a9fd422f611ac0c62d820507c60d07c156"
      + "450162422f70832e3d088167fc00c11ecd422f6183887cc2902ee7a1033905ad42a9fd422f781a40420f820507"
      + "c60d07c156450160a102b66b2b7b01833905ad42a9fd422f611ac0c62d820507c60d07c1564501"
  ) else panic("it's hex")

  // These are the edits that it was saved after.
  var desk = desk_with(["x", "y", "z"])
  for (source, target) in [("x", "a"), ("y", "b"), ("z", "c")] { desk.rename(source, target) }
  desk.settle()
  desk.site.send("/p", "/a", "/x")
  desk.act(:take_out("a"))
  desk.rename("b", "a")
  desk.save("c", :rename_aside)
  desk.settle()
  expect bytes.try_decode<Site>(saved) == desk.site
  expect not desk.site.past("/z").vacancies.is_empty()
    and not desk.site.past("/x").out_of_sight.is_empty()
}
