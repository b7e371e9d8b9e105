// Each hard link is a page of its own, so a file that turns up at a new address may be any of
// several pages. It's the one that most plainly went there.
part of site

// For each file that has turned up, the likeliest of the pages that it was.
fn Evidence.find_owners(self, tree: Tree) -> Map<FileId, Sighting> {
  claim every file, page in result { page.file == file and @before.has_seen(page, @now) }

  var owners = Map<FileId, Sighting>()
  for address, file in @before.tree.pages {
    // A link that has stayed can't be the one that was seen to come into sight.
    has_stayed = tree.pages.get(address) == file
    may_have_moved = if @is_just_found(file) { not has_stayed } else { @arrivals.has(file) }
    if may_have_moved {
      @consider(@before.sighting(address, @now), tree, edit owners)
    }
  }

  for _, page in @before.deleted {
    if @arrivals.has(page.file) or @is_just_found(page.file) { @consider(page, tree, edit owners) }
  }

  owners
}

fn Evidence.is_just_found(self, file: FileId) -> Bool {
  @events.found.get(file) is some(stop) and stop.event > @events.rounds.start_of(@now)
}

fn Evidence.consider(self, page: Sighting, tree: Tree, edit owners: Map<FileId, Sighting>) {
  if owners.get(page.file) is some(owner) and not @is_likelier(page, owner, tree) { return }
  owners[page.file] = page
}

// Whether it was another link that took the page's file to this address.
fn Evidence.is_link_of(self, page: Sighting, address: Str, tree: Tree) -> Bool {
  proved require identical(tree, @round.tree)
  claim if result { @round.has_rival(page) }

  owner = @owners.get(page.file) else return false
  if owner == page { return false }

  // Both may have moved.
  if @renamed_to(owner, tree) is some(end) and end != address and @before.has_page_now(page) {
    is_gone_unseen = @events.rounds.has_missed_events() and not tree.pages.has(page.address)
    if is_gone_unseen or @events.history.departure(@start(page)) is not none { return false }
  }

  // One that has stayed only accounts for a new link, which is no page's way back into the site.
  if tree.pages.get(owner.address) == owner.file { return not @before.has_page_now(page) }
  @is_likelier(owner, page, tree)
}

fn Evidence.is_likelier(self, one: Sighting, other: Sighting, tree: Tree) -> Bool {
  @signs_of_move(one, tree) > @signs_of_move(other, tree)
}

// The signs that it's one link and not another which has moved. They're compared in this order.
data SignsOfMove {
  was_renamed: Bool,
  was_still_a_page: Bool,  // When the site last settled.
  last_seen: Moment,
  went_out_of_sight: Bool,
  left_address_empty: Bool,
}

SignsOfMove is Ordered

fn Evidence.signs_of_move(self, page: Sighting, tree: Tree) -> SignsOfMove {
  was_still_a_page = @before.has_page_now(page)
  SignsOfMove {
    was_renamed: @renamed_to(page, tree) is not none,
    was_still_a_page,
    // A refilled vacancy is dated now, though its page was lost earlier.
    last_seen: if page.at == @now and not was_still_a_page { Moment.epoch() } else { page.at },
    went_out_of_sight: @events.history.departure(@start(page)) is not none,
    left_address_empty: not tree.pages.has(page.address),
  }
}

// Where the kernel's renames have taken the page's very file.
fn Evidence.renamed_to(self, page: Sighting, tree: Tree) -> Address? {
  end = try @recent_trail(page, tree).last()
  if end != page.address and tree.pages.get(end) == page.file { end } else { none }
}

fn Site.has_page_now(self, page: Sighting) -> Bool { @tree.pages.get(page.address) == page.file }
