// Where one page is now, given where it was seen and as which file. following.stet decides which
// page to ask that of.
part of site

// Finds the address that a page has now. The file's identity comes first, since events can be lost,
// and can lag behind the disk. The renames find a page that was also saved as a new file.
fn Evidence.locate_by_any_proof(self, last: Sighting, tree: Tree) -> Address? {
  proved require identical(tree, @round.tree)
  claim if result is some(address) {
    tree.pages.has(address) and @round.is_now_at(last, address)
  } else {
    @round.is_lost(last)
  }

  if tree.pages.get(last.address) == last.file { return last.address }
  trail = @recent_trail(last, tree)

  // A file with hard links can arrive at several addresses, and then a rename says which is meant.
  if trail.last() is some(end) and tree.pages.get(end) == last.file { return end }
  if (@locate_by_file(last, tree) else trail.last()) is some(address) { return address }
  if @was_replaced_unseen(last, tree) { last.address } else { none }
}

// Finds a page only by its own file, which may have been saved again since it reappeared.
fn Evidence.locate_by_file(self, page: Sighting, tree: Tree) -> Address? {
  proved require identical(tree, @round.tree)
  claim if result is some(address) {
    tree.pages.has(address)
      and @round.is_now_at(page, address)
      and (@round.has_same_file(page, address) or @events.found.has(page.file))
  } else {
    not @round.survives(page)
  }

  if tree.pages.get(page.address) == page.file { return page.address }
  if @arrivals.get(page.file) is some(address) and not @is_link_of(page, address, tree) {
    return address
  }

  try @trail_from(try @reappearance(page, tree), tree).last()
}

// Where and when the page's file was found, as it came back into sight.
fn Evidence.reappearance(self, page: Sighting, tree: Tree) -> Stop? {
  proved require identical(tree, @round.tree)
  claim result is none or result == @events.found.get(page.file)

  stop = try @events.found.get(page.file)
  if stop.event <= @events.rounds.start_of(page.at) { return none }

  // After its round, a find only says from when the page was at that address.
  if not @is_just_found(page.file) {
    return if stop.address == page.address { stop } else { none }
  }

  if @is_link_of(page, stop.address, tree) { return none }
  has_left = @events.history.departure(@start(page)) is some(event) and event < stop.event
  if has_left and @renamed_back(page, tree) is none { return stop }
  if tree.pages.get(page.address) == page.file { return none }

  // If the kernel's renames take the file there, it was found by a late look for an earlier one.
  position = @recent_trail(page, tree).find_last_where(address => address == stop.address)
  if position is some(at) and at > 0 { none } else { stop }
}

// If no event says when a file came to a page's address, the time that it was made has to do.
fn Evidence.was_replaced_unseen(self, last: Sighting, tree: Tree) -> Bool {
  if not @events.rounds.has_missed_events() or @is_recent(last) { return false }
  tree.pages.get(last.address) is some(file) and @is_made_near(file, last)
}

fn Evidence.is_made_near(self, file: FileId, page: Sighting) -> Bool {
  file.stamp.moment() is some(made) and (made - page.at).abs() <= @max_gap
}

fn Evidence.is_recent(self, sighting: Sighting) -> Bool {
  // If the clock has been set back, a sighting can seem to be far in the future.
  (@now - sighting.at).abs() <= @max_gap
}

fn Evidence.start(self, page: Sighting) -> Stop {
  Stop { address: page.address, event: @events.rounds.start_of(page.at) }
}

fn Evidence.trail(self, last: Sighting, tree: Tree) -> List<Address> {
  @trail_from(@start(last), tree)
}

fn Evidence.recent_trail(self, last: Sighting, tree: Tree) -> List<Address> {
  if @is_recent(last) { @trail(last, tree) } else { [] }
}

fn Evidence.trail_from(self, start: Stop, tree: Tree) -> List<Address> {
  @events.history.trail(start, stop => tree.pages.has(stop))
}
