// What counts as proof that a page moved or was deleted. These definitions are for the claims on
// `Site.settled`, and share no code with the search that they judge.
part of site

// One settling: the site before it, what's on the disk now, and what the kernel has reported.
spec data Round { before: Site, tree: Tree, events: Journal, now: Moment, max_gap: Duration }

// The page that an address meant before this round, and where that was last seen.
spec fn Round.page_meant_by(self, address: Str) -> Sighting? {
  is_old = @before.moved.has(address) or @before.deleted.has(address)
  index = addresses.index_of(address)
  is_folder = is_old and @before.tree.pages.has(index)
  page = if is_folder { index[..] } else { @before.moved.get(address) else address }
  file = @before.tree.pages.get(page) else return @before.deleted.get(address)
  Sighting { address: page, file, at: @now }
}

spec fn Round.past_of(self, address: Str) -> Past { @before.pasts.get(address) else Past {} }

// Whether an address with this past led to this page until lately.
spec fn Round.lately_meant(self, past: Past, page: Sighting) -> Bool {
  past.led_to.has(page) and @is_recent(page)
}

spec fn Round.is_recent(self, page: Sighting) -> Bool {
  @now - page.at <= @max_gap and page.at - @now <= @max_gap
}

spec fn Round.start(self, page: Sighting) -> Stop {
  Stop { address: page.address, event: @events.rounds.start_of(page.at) }
}

// Whether the page's very file is at this address, having stayed or arrived there. A hard link that
// was there all along is a page of its own.
spec fn Round.has_same_file(self, page: Sighting, address: Str) -> Bool {
  @tree.pages.get(address) == page.file
    and (address == page.address or @before.tree.pages.get(address) != page.file)
}

// A file that turns up at a new address needn't be this page, if it may be a hard link of it.
spec fn Round.survives(self, page: Sighting) -> Bool {
  @tree.pages.get(page.address) == page.file
    or (not @has_rival(page) and any address, _ in @tree.pages { @has_same_file(page, address) })
}

// Whether the page's file was also another page, which has left its address. Any other page that it
// was will do, if this one was lost or had moved on before this round.
spec fn Round.has_rival(self, page: Sighting) -> Bool {
  any other: Sighting {
    @before.has_seen(other, @now)
      and other.file == page.file
      and other != page
      and (@before.tree.pages.get(page.address) != page.file
        or @tree.pages.get(other.address) != other.file)
  }
}

spec fn Site.has_seen(self, page: Sighting, now: Moment) -> Bool {
  (@tree.pages.get(page.address) == page.file and page.at == now)
    or any _, last in @deleted { last == page }
}

pub spec fn Site.has_link(self, address: Str, file: FileId) -> Bool {
  (any other, known in @tree.pages { other != address and known == file })
    or any _, last in @deleted { last.file == file }
}

// Whether the page's address has a file, within the gap, and no rename has taken it anywhere, nor
// given its name to another page after it was replaced.
spec fn Round.is_saved_in_place(self, page: Sighting) -> Bool {
  @tree.pages.has(page.address)
    and @is_recent(page)
    and not @events.history.is_renamed_after(@start(page))
    and not @events.history.is_reused_after(@start(page))
}

// Whether the place where a page was has a file that was made within the gap.
spec fn Round.has_new_file(self, page: Sighting) -> Bool {
  @tree.pages.get(page.address) is some(file)
    and file.stamp.moment() is some(made)
    and made - page.at <= @max_gap
    and page.at - made <= @max_gap
}

// Whether the gap ran out while events were being missed, and the page's address has a file that
// was made within it.
spec fn Round.was_saved_unseen(self, page: Sighting) -> Bool {
  @events.rounds.has_missed_events() and not @is_recent(page) and @has_new_file(page)
}

spec fn Round.is_lost(self, page: Sighting) -> Bool {
  not @survives(page)
    and (@was_passed_over(page) or not (@is_saved_in_place(page) or @was_saved_unseen(page)))
}

// Whether the page was already lost before this round, though its address had another file.
spec fn Round.was_passed_over(self, page: Sighting) -> Bool {
  @before.tree.pages.get(page.address) is some(file) and file != page.file
}

// Whether the kernel's renames lead to this address, from where the page was within the gap, or
// from where its very file was found in a new folder.
spec fn Round.was_renamed_to(self, page: Sighting, address: Str) -> Bool {
  (@is_recent(page) and @events.history.leads(@start(page), address))
    or (@events.found.get(page.file) is some(stop) and @events.history.leads(stop, address))
}

// Another file can only stand for the page if the page's own is gone.
spec fn Round.is_now_at(self, page: Sighting, address: Str) -> Bool {
  @has_same_file(page, address)
    or (@was_renamed_to(page, address)
      and (@tree.pages.get(address) == page.file or not @survives(page)))
    or (address == page.address and @was_saved_unseen(page) and not @survives(page))
}

// Whether the page's own file is gone, and another page's is where it would be.
spec fn Round.has_made_way(self, page: Sighting) -> Bool {
  not @survives(page) and any address, file in @tree.pages {
    @is_now_at(page, address)
      and any other: Sighting { @before.has_seen(other, @now) and other.file == file }
  }
}

// Whether the page has left its name to another, and `target` has the replacement that it got at an
// earlier address.
spec fn Round.falls_back_on(self, page: Sighting, earlier: Sighting, target: Str) -> Bool {
  (@events.history.is_reused_after(@start(page)) and @is_now_at(earlier, target))
    or (@has_made_way(page) and earlier.address == target and @has_new_file(earlier))
}

// Whether the page that an address meant is at `target`. If that page is lost, it may have been the
// original that a save had set aside, so the one that the address meant just before will do.
spec fn Round.is_followed(self, page: Sighting, past: Past, target: Str) -> Bool {
  @is_now_at(page, target)
    or (@is_lost(page)
      and any earlier in past.led_to { @is_recent(earlier) and @is_now_at(earlier, target) })
    or @falls_back_on(page, page, target)
    or any earlier in past.led_to {
      @is_recent(earlier) and @falls_back_on(page, earlier, target)
    }
}

spec fn Round.keeps_to_page(self, source: Str, target: Str) -> Bool {
  @page_meant_by(source) is some(page) and @is_followed(page, @past_of(source), target)
}

// Whether a page, or a file that was created in this round, was renamed by way of `source`.
spec fn Round.passed_through(self, source: Str, target: Str) -> Bool {
  (any address, _ in @before.tree.pages {
    @events.history.leads_through(
      Stop { address, event: @events.rounds.start_of(@now) },
      source,
      target,
    )
  }) or any start in @events.created { @events.history.leads_through(start, source, target) }
}

// Whether `page` stands for one that an address meant, at a place where that was lost within the
// gap. Only this round's renames apply to a file that has turned up there.
spec fn Round.awaits(self, past: Past, page: Sighting) -> Bool {
  any place in past.vacancies { @is_recent(place) and page == Sighting { ..place, at: @now } }
}

spec fn Round.has_returned(self, past: Past, target: Str) -> Bool {
  any page: Sighting { @awaits(past, page) and @is_now_at(page, target) }
}

spec fn Round.is_still_waiting(self, past: Past) -> Bool {
  every page: Sighting {
    if @awaits(past, page) { @is_lost(page) or @has_made_way(page) }
  }
}

// Whether an address with this past meant this page until it went out of sight, and still may.
spec fn Round.misses(self, past: Past, page: Sighting) -> Bool {
  any missing in past.out_of_sight {
    missing.page == page and (missing.is_displaced or @is_recent(page))
  }
}

// Whether such a page is at `target`, which takes more than a file at the address that it left.
spec fn Round.has_come_back(self, past: Past, target: Str) -> Bool {
  any page: Sighting {
    @misses(past, page)
      and @is_now_at(page, target)
      and (@has_same_file(page, target)
        or @events.found.has(page.file)
        or @events.history.is_renamed_after(@start(page)))
  }
}

// Whether an address that meant this page, and has this past, may now lead to `target`.
spec fn Round.leads_on(self, page: Sighting, past: Past, target: Str) -> Bool {
  @has_come_back(past, target)
    or @has_returned(past, target)
    or (@is_followed(page, past, target) and @is_still_waiting(past))
}

// Whether `place` is this page again, at an empty address that the renames lead to, from the start
// of the round that was settled at `round`.
spec fn Round.is_trail_end(self, page: Sighting, round: Moment, place: Sighting) -> Bool {
  place == Sighting { ..page, address: place.address }
    and @is_recent(page)
    and not @tree.pages.has(place.address)
    and (@events.history.leads(@start(Sighting { ..page, at: round }), place.address)
      or (@events.found.get(page.file) is some(stop)
        and @events.history.leads(stop, place.address)))
}

spec fn Round.awaits_out_of_sight(self, past: Past, place: Sighting) -> Bool {
  any missing in past.out_of_sight { @is_trail_end(missing.page, missing.page.at, place) }
}

// A vacancy is only where the renames took a page that the address means, or meant until lately.
spec fn Round.may_await(self, page: Sighting, past: Past, place: Sighting) -> Bool {
  @is_trail_end(page, page.at, place)
    or @awaits_out_of_sight(past, place)
    or (any earlier in past.led_to { @is_trail_end(earlier, earlier.at, place) })
    or any earlier in past.vacancies { @is_trail_end(earlier, @now, place) }
}

// An address only remembers having led to pages that it did lead to.
spec fn Round.may_recall(self, page: Sighting, past: Past, earlier: Sighting) -> Bool {
  earlier == page
    or @lately_meant(past, earlier)
    or @awaits(past, earlier)
    or @is_found_again(page, earlier)
    or @recalls_out_of_sight(past, earlier)
}

// Whether `later` is this page, where its file was found as it came into sight.
spec fn Round.is_found_again(self, page: Sighting, later: Sighting) -> Bool {
  @events.found.get(page.file) is some(stop)
    and later == Sighting { address: stop.address, file: page.file, at: @now }
}

spec fn Round.recalls_out_of_sight(self, past: Past, earlier: Sighting) -> Bool {
  any page: Sighting {
    @misses(past, page) and (earlier == page or @is_found_again(page, earlier))
  }
}

// And only misses those.
spec fn Round.may_miss(self, page: Sighting, past: Past, missing: OutOfSight) -> Bool {
  missing.page == page or past.out_of_sight.has(missing)
}

// Whether an address that meant this page, and had the past `before`, may now have the past
// `after`.
spec fn Round.may_remember(self, page: Sighting, before: Past, after: Past) -> Bool {
  (every earlier in after.led_to { @may_recall(page, before, earlier) })
    and (every place in after.vacancies { @may_await(page, before, place) })
    and every missing in after.out_of_sight { @may_miss(page, before, missing) }
}

spec fn Round.proves_moves(self, site: Site) -> Bool {
  every source, target in site.moved {
    (@page_meant_by(source) is some(page) and @leads_on(page, @past_of(source), target))
      or @passed_through(source, target)
  }
}

spec fn Round.proves_deletions(self, site: Site) -> Bool {
  every address, page in site.deleted { @page_meant_by(address) == page and @is_lost(page) }
}

// The next round relies on each address's past, so that has to be true as well.
spec fn Round.proves_pasts(self, site: Site) -> Bool {
  every address, past in site.pasts {
    @page_meant_by(address) is some(meant) and @may_remember(meant, @past_of(address), past)
  }
}

spec fn Round.had_passer(self, address: Str) -> Bool {
  any target, _ in @tree.pages { @passed_through(address, target) }
}

// Whether a page has come to this address, as a file or as its index page, if only on its way.
spec fn Round.has_new_page(self, address: Str) -> Bool {
  index = addresses.index_of(address)
  @tree.pages.has(address) or @tree.pages.has(index) or @had_passer(address) or @had_passer(index)
}

// Whether `after` is the same decision as `before`. A redirect needs the proof that a move does.
spec fn Round.continues(self, before: Decision, after: Decision) -> Bool {
  match before.outcome {
    :dismissed => after.outcome is :dismissed
    :sent(address) => @before.tree.pages.get(address) is some(file)
      and @keeps_sending(Sighting { address, file, at: @now }, before.past, after)
    :gone(page) => @keeps_sending(page, before.past, after)
  }
}

spec fn Round.keeps_sending(self, page: Sighting, past: Past, after: Decision) -> Bool {
  (match after.outcome {
    :dismissed => false
    :sent(target) => @leads_on(page, past, target)
    :gone(last) => last == page and @is_lost(page)
  }) and @may_remember(page, past, after.past)
}

// Only a new page ends a decision, and none begins by itself.
spec fn Round.keeps_decisions(self, decisions: Map<Address, Decision>) -> Bool {
  (every address, _ in @before.decisions { decisions.has(address) or @has_new_page(address) })
    and every address, after in decisions {
      @before.decisions.get(address) is some(before) and @continues(before, after)
    }
}
