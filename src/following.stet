// Which page an old address means after a round, when several have a claim on its readers.
part of site

data Followed { page: Address?, past: Past }

// Finds where the readers of an address go now, given that they went to the page in `last`.
//
// The first rule that finds a page wins. Rule 1 has the very file, which is the surest proof. Rule
// 2 shows that `last` was only a stand-in, so it comes before the rules that go by `last`. Rule 3
// has to come before rule 4, which would follow the wrong file. Rule 5 has the least proof.
fn Evidence.follow(self, last: Sighting, past: Past, tree: Tree) -> Followed {
  proved require identical(tree, @round.tree)
  claim if result.page is some(target) {
    tree.pages.has(target) and @round.leads_on(last, past, target)
  } else {
    @round.is_lost(last)
  }

  claim @round.may_remember(last, past, result.past)

  // 1. Their page is back from out of sight, so whatever they followed meanwhile only had its
  //    place: `mv a a.tmp; mv b a`, and now `mv a.tmp b`.
  if @follow_back_into_sight(past, tree) is some(followed) { return followed }

  // 2. A file has come to where their page was lost, so that was only being saved, and `last` stood
  //    in for it: `mv a b; write a; rm b`, and now `write b`.
  led_to = past.led_to.filter(page => @is_recent(page))
  refilled = @refilled_vacancies(past, tree)
  if refilled.first() is some(page) and @locate_by_any_proof(page, tree) is some(target) {
    route = led_to + @places_left(last, target, tree) + refilled.reversed()
    return @conclude(last, past, target, route, tree)
  }

  // 3. `last` was at a working name that has since had another page's file, so they keep to its
  //    replacement: `mv a work; write a`, and now `rm work; write work; mv work b`.
  if @replacement(last, led_to, tree) is some(target) {
    return @conclude(last, past, target, led_to, tree)
  }

  // 4. The page is where it was, or has been moved or saved: `mv a b`.
  own = if @needs_own_file(last) {
    @locate_by_file(last, tree)
  } else {
    @locate_by_any_proof(last, tree)
  }

  // 5. The page is gone, so it may have been the original that a save had set aside:
  //    `mv a work; write a`, and now `rm work`.
  target = own else @stand_in(led_to, tree) else return @conclude(last, past, none, led_to, tree)
  @conclude(last, past, target, led_to + @places_left(last, target, tree), tree)
}

// A page may have stayed lost when another came to its address. Without the events that showed why,
// it can only come back as its own file.
fn Evidence.needs_own_file(self, page: Sighting) -> Bool {
  is_passed_over = @before.tree.pages.get(page.address) is some(file) and file != page.file
  is_passed_over and not @events.rounds.is_whole_since(page.at)
}

// The page that's found from the latest of the places that an address has led to.
fn Evidence.stand_in(self, led_to: [Sighting], tree: Tree) -> Address? {
  proved require identical(tree, @round.tree)
  claim if result is some(target) {
    tree.pages.has(target) and any page in led_to { @round.is_now_at(page, target) }
  }

  for sighting in reverse led_to {
    if @locate_by_any_proof(sighting, tree) is some(target) { return target }
  }

  none
}

// The places that readers leave behind in going from the page in `last` to `target`.
fn Evidence.places_left(self, last: Sighting, target: Str, tree: Tree) -> List<Sighting> {
  proved require identical(tree, @round.tree)
  claim every page in result { page == last or @round.is_found_again(last, page) }

  stopover = @stopover(last, target, tree)
  if target == last.address { stopover } else { [last] + stopover }
}

// Works out the rest of an address's next past, now that its readers go to `found`.
fn Evidence.conclude(
  self,
  last: Sighting,
  past: Past,
  take found: Address?,
  take led_to: List<Sighting>,
  tree: Tree,
) -> Followed {
  proved require identical(tree, @round.tree)
  proved require every page in led_to { @round.may_recall(last, past, page) }
  claim result.page == old found and @round.may_remember(last, past, result.past)

  // A page that's simply gone is waited for where it was last.
  is_simply_gone = found is none
    and past.vacancies.is_empty()
    and @reappearance(last, tree) is none
    and past.out_of_sight.all(missing => @reappearance(missing.page, tree) is none)
  vacancies = if is_simply_gone { [] } else { @vacancies(last, past, tree) }
  out_of_sight = @pages_out_of_sight(last, past, found, tree)
  Followed { page: found, past: Past { led_to, vacancies, out_of_sight } }
}
