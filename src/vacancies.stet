// A page that's renamed and then removed looks like the original in a save that set it aside, so
// the file at its former address stands in for it. But it may be in the middle of a save itself,
// and then it has to get its readers back. So the place that it left empty is kept as a vacancy.
part of site

// The vacancies at which a file has turned up, each as a page that's seen now.
fn Evidence.refilled_vacancies(self, past: Past, tree: Tree) -> List<Sighting> {
  proved require identical(tree, @round.tree)
  claim every page in result {
    @round.awaits(past, page) and @locate_by_any_proof(page, tree) is not none
  }

  claim if result.is_empty() { @round.is_still_waiting(past) }

  var refilled = List<Sighting>()
  for place in past.vacancies {
    page = Sighting { ..place, at: @now }
    if not @is_recent(place) or @locate_by_any_proof(page, tree) is none { continue }
    if not @has_made_way_unseen(page, (past.led_to.first() else place).at, place.at, tree) {
      refilled.push(page)
    }
  }

  refilled
}

// The next `Past.vacancies`: the places that `follow` would have preferred, had they had pages.
fn Evidence.vacancies(self, last: Sighting, past: Past, tree: Tree) -> List<Sighting> {
  proved require identical(tree, @round.tree)
  claim every place in result { @round.may_await(last, past, place) }

  var places = Set<Sighting>()
  for OutOfSight { page, .. } in past.out_of_sight {
    if @reappearance(page, tree) is not none {
      _ = @note_vacancies(page, page.at, tree, edit places)
    }
  }

  for place in past.vacancies {
    if @note_vacancies(place, @now, tree, edit places) { return places.keys() }
  }

  is_temporary = @events.history.was_temporary(@start(last))
  if not is_temporary and @note_vacancies(last, last.at, tree, edit places) { return places.keys() }

  for page in reverse past.led_to {
    if @note_vacancies(page, page.at, tree, edit places) { return places.keys() }
  }

  places.keys()
}

// Follows a recent page from the start of a round, and adds each empty place that its trail ends at
// until one has a page. Returns whether the page was found.
fn Evidence.note_vacancies(
  self,
  page: Sighting,
  round: Moment,
  tree: Tree,
  edit places: Set<Sighting>,
) -> Bool {
  proved require identical(tree, @round.tree)
  claim every place in places {
    (old places).has(place) or @round.is_trail_end(page, round, place)
  }

  if not @is_recent(page) { return false }
  sighting = Sighting { ..page, at: round }
  if @locate_by_any_proof(sighting, tree) is some(address)
      and tree.pages.get(address) == page.file {
    return true
  }

  var dead_ends = DeadEnds.new()
  start = @reappearance(sighting, tree) else @start(sighting)
  search = @events.history.search(start, edit dead_ends, stop => tree.pages.has(stop))
  for address in search.misses {
    // The search also tries each old name of each folder above, where the page may never have been.
    if address == start.address or @events.history.was_emptied(address) {
      places.add(Sighting { ..page, address })
    }
  }

  not search.trail.is_empty()
}
