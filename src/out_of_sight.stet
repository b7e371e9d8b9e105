// A page that's moved out of sight looks like the original in a save, once another file has its
// address. But it may be in the middle of a swap, and then it has to get its readers back.
part of site

// A page whose readers went to another file, while its own may only have been out of sight. It's
// looked for within the gap, or for good if the other file was a page already.
pub data OutOfSight { page: Sighting, is_displaced: Bool }

// Where the readers go if their page has come back into sight. What they followed meanwhile is
// forgotten.
fn Evidence.follow_back_into_sight(self, past: Past, tree: Tree) -> Followed? {
  proved require identical(tree, @round.tree)
  claim if result is some(followed) {
    followed.page is some(target)
      and tree.pages.has(target)
      and @round.has_come_back(past, target)
      and (every place in followed.past.vacancies { @round.awaits_out_of_sight(past, place) })
      and (every missing in followed.past.out_of_sight { past.out_of_sight.has(missing) })
      and every page in followed.past.led_to {
        @round.lately_meant(past, page) or @round.recalls_out_of_sight(past, page)
      }
  }

  for at, missing in past.out_of_sight {
    page = missing.page
    if not (missing.is_displaced or @is_recent(page)) { continue }
    target = @locate_by_file(page, tree) else @renamed_back(page, tree) else continue
    led_to = past.led_to.filter(earlier => @is_recent(earlier) and earlier.at < page.at)
      + [page]
      + @stopover(page, target, tree)
    var vacancies = Set<Sighting>()
    _ = @note_vacancies(page, page.at, tree, edit vacancies)
    out_of_sight = copy past.out_of_sight[..at]
    return Followed {
      page: target,
      past: Past { led_to, vacancies: vacancies.keys(), out_of_sight },
    }
  }

  none
}

// The next `Past.out_of_sight` of an address that led to the page in `last`, and now leads to
// `found`.
fn Evidence.pages_out_of_sight(
  self,
  last: Sighting,
  past: Past,
  found: Address?,
  tree: Tree,
) -> List<OutOfSight> {
  proved require identical(tree, @round.tree)
  claim every missing in result { missing.page == last or past.out_of_sight.has(missing) }

  out_of_sight =
    past.out_of_sight.filter(missing => missing.is_displaced or @is_recent(missing.page))

  // A page that's simply gone is looked for anyway.
  if found is none and past.vacancies.is_empty() { return out_of_sight }
  if not @may_be_out_of_sight(last, tree) { return out_of_sight }

  // Only the latest is kept for good, or a page that's replaced every day would have no end of
  // them.
  is_displaced = found is some(page) and @owners.has(tree.pages[page])
  kept = out_of_sight.filter(
    missing => missing.page != last and (not is_displaced or @is_recent(missing.page))
  )
  kept + [OutOfSight { page: last, is_displaced }]
}

// Where the page came back into sight, if it has gone on from there to `target`.
fn Evidence.stopover(self, page: Sighting, target: Str, tree: Tree) -> List<Sighting> {
  proved require identical(tree, @round.tree)
  claim every later in result { @round.is_found_again(page, later) }

  stop = @reappearance(page, tree) else return []
  if stop.address == target {
    []
  } else {
    [Sighting { address: stop.address, file: page.file, at: @now }]
  }
}

// Where the page is, if the kernel's renames lead there by way of a hidden or backup name.
fn Evidence.renamed_back(self, page: Sighting, tree: Tree) -> Address? {
  claim if result is some(address) {
    tree.pages.has(address)
      and @round.was_renamed_to(page, address)
      and @events.history.is_renamed_after(@round.start(page))
  }

  trail = @recent_trail(page, tree)
  if trail.size > 2 and trail.any(address => addresses.has_hidden_name(address)) {
    try trail.last()
  } else {
    none
  }
}

fn Evidence.may_be_out_of_sight(self, page: Sighting, tree: Tree) -> Bool {
  proved require identical(tree, @round.tree)

  if @locate_by_file(page, tree) is some(address) {
    if tree.pages[address] == page.file { return false }
    return @reappearance(page, tree) is some(stop) and @events.history.departure(stop) is not none
  }

  if @renamed_back(page, tree) is not none { return false }
  not @before.has_page_now(page)
    or @events.rounds.has_missed_events()
    or @events.history.departure(@start(page)) is not none
}
