// A page that's set aside under a working name, and replaced, is done with that name once another
// page has it. names.stet recognizes that, and the trails stop there. This finds the replacement
// that keeps the page's readers, where a trail can't show it.
part of site

// The replacement that keeps an address's readers, if the file that they'd follow is another
// page's.
fn Evidence.replacement(self, last: Sighting, led_to: [Sighting], tree: Tree) -> Address? {
  proved require identical(tree, @round.tree)
  claim if result is some(target) {
    tree.pages.has(target)
      and (@round.falls_back_on(last, last, target)
        or any earlier in led_to { @round.falls_back_on(last, earlier, target) })
  }

  if @events.history.was_temporary(@start(last)) { return @stand_in(led_to, tree) }
  (since, left_at) = ((led_to.first() else last).at, (led_to.last() else last).at)
  if not @has_made_way_unseen(last, since, left_at, tree) { return none }
  if @has_new_file(last, tree) { return last.address }
  (try led_to.last_where(page => @has_new_file(page, tree))).address
}

// Whether the page seems to be in another page's file, and the events since then don't show how.
// A file that was made after the page last left an address may well be for its save.
fn Evidence.has_made_way_unseen(
  self,
  page: Sighting,
  since: Moment,
  left_at: Moment,
  tree: Tree,
) -> Bool {
  proved require identical(tree, @round.tree)
  claim if result { @round.has_made_way(page) }

  address = @locate_by_any_proof(page, tree) else return false
  file = tree.pages[address]
  owner = @owners.get(file) else return false
  if file == page.file or @events.history.was_temporary(@start(owner)) { return false }
  if file.stamp.moment() is some(made) and made > left_at { return false }
  is_whole = if since == @now {
    not @events.rounds.has_missed_events()
  } else {
    @events.rounds.is_whole_since(since)
  }

  not is_whole or @trail(owner, tree).last() != address
}

// Whether the place where a page was has a file that was made within the gap, and is no other page.
fn Evidence.has_new_file(self, page: Sighting, tree: Tree) -> Bool {
  tree.pages.get(page.address) is some(file) and not @owners.has(file) and @is_made_near(file, page)
}
