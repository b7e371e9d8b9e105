// The site as it was when it last settled: its pages, and what became of each address that used to
// have one, and what editors have decided.
part decisions, hard_links, older_sites, out_of_sight, proven_moves, vacancies, working_names

import bytes { Bytes }
import ./addresses { Address }
import ./journal { DeadEnds, Journal, Stop }

// Identifies a file whatever its name. A disk soon gives a removed file's inode number to another
// file, so the number alone proves nothing.
pub data FileId { inode: Int, stamp: Stamp }

// Not every disk records when a file was created. A rename keeps the other two facts as well.
pub type Stamp = created(nanos: Int) | modified(seconds: Int, nanos: Int, size: Int)

pub fn Stamp.moment(self) -> Moment? {
  match self {
    :created(nanos) => Moment.checked_from_micros(nanos / 1000)
    :modified(seconds, nanos, _) => {
      (try Moment.checked_from_seconds(seconds)) + 1us * (nanos / 1000)
    }
  }
}

// What's on the disk. Symbolic links aren't followed, so what's at or below one is unknown.
pub data Tree { pages: Map<Address, FileId> = Map(), links: Set<Address> = Set() }

// Whether a reader of this address gets a page, which may be a folder's index page.
pub fn Tree.has_page(self, address: Str) -> Bool {
  @pages.has(address) or @pages.has(addresses.index_of(address))
}

// Where a page was, and as which file, before the changes that were settled at `at`.
pub data Sighting { address: Address, file: FileId, at: Moment }

// What an old address remembers of the pages that it has lately led to.
pub data Past {
  // Where it led, oldest first. A page that seems to have moved on from there may only have been
  // renamed aside, to be removed once its replacement is written.
  led_to: List<Sighting> = [],
  // The empty places where its page was lost, likeliest first. That may only be in the middle of a
  // save, so any file that turns up at one of these places is the page again.
  vacancies: List<Sighting> = [],
  // The pages that it meant until they went out of sight, oldest first. Each is the page again if
  // its own file turns up, at any address.
  out_of_sight: List<OutOfSight> = [],
}

pub Past is Bytes { vacancies as "awaited", out_of_sight as "absent" }

fn Past.is_empty(self) -> Bool {
  @led_to.is_empty() and @vacancies.is_empty() and @out_of_sight.is_empty()
}

pub type Site {
  pub readonly tree: Tree,
  // For each old address of a page that still exists, where that page is now.
  pub readonly moved: Map<Address, Address>,
  // For each old address of a page that's gone, where it was last.
  pub readonly deleted: Map<Address, Sighting>,
  // For the old addresses that have anything to remember.
  pasts: Map<Address, Past> = Map(),
  // These name pages in the tree, so they're saved with it.
  pub readonly decisions: Map<Address, Decision> = Map(),
}
  // A move ends at a page and doesn't begin at one, which leaves no room for a chain or a loop.
  claim every source, target in @moved { @tree.pages.has(target) and not @tree.pages.has(source) }
  claim every address, _ in @deleted { not @tree.pages.has(address) and not @moved.has(address) }
  // A new page cancels its address's past for good, so deleting it can't revive an old redirect.
  claim every address, _ in @pasts { not @tree.pages.has(address) }
  // An editor's redirect ends at a page too.
  claim every _, decision in @decisions {
    if decision.outcome is :sent(page) { @tree.pages.has(page) }
  }
  // No method forgets an address.
  claim every method {
    every address: Text {
      if (old self).knows(address) { @knows(address) }
    }
  }

pub Site is Bytes {
  is_saved = true
  version = 2
  fn upgrade(take old: SiteV1) -> Site {
    pasts = old.pasts()
    Site { tree: old.tree, moved: old.moved, deleted: old.deleted, pasts, decisions: old.decisions }
  }
}

pub fn Site.empty() -> Site { Site { tree: Tree {}, moved: Map(), deleted: Map() } }

pub fn Site.knows(self, address: Str) -> Bool {
  @tree.pages.has(address) or @moved.has(address) or @deleted.has(address)
}

// Returns the site as it is now that the disk has `tree`. A page that's back within `max_gap` of
// being deleted was only being saved.
pub fn Site.settled(
  self,
  take tree: Tree,
  events: Journal,
  now: Moment,
  max_gap: Duration,
) -> Site {
  // The pages are those on the disk, and no address is ever forgotten.
  claim identical(result.tree, old tree)
  claim every address, _ in @tree.pages { result.knows(address) }
  claim every address, _ in @moved { result.knows(address) }
  claim every address, _ in @deleted { result.knows(address) }

  // Each move and each deletion has its proof, as proven_moves.stet defines that.
  spec round = Round { before: self, tree: old tree, events, now, max_gap }
  claim round.proves_moves(result)
  claim round.proves_deletions(result)
  claim round.proves_pasts(result)

  // A decision lasts until its address has a new page, and no longer.
  claim round.keeps_decisions(result.decisions)
  claim every address, _ in result.decisions { not result.tree.has_page(address) }

  // An address that had a page follows that page, whatever else passed through it.
  claim every source, target in result.moved {
    if @tree.pages.has(source) { round.keeps_to_page(source, target) }
  }

  var evidence = Evidence {
    before: self,
    events,
    arrivals: arrivals(@tree, tree),
    owners: Map(),
    now,
    max_gap,
    round: proof_only(round),
  }

  evidence.owners = evidence.find_owners(tree)
  var next = Site { tree, moved: Map(), deleted: Map() }

  for address, last in @deleted {
    next.trace(address, @index_page(address, now) else last, evidence)
  }

  for address, target in @moved {
    next.trace(address, @index_page(address, now) else @sighting(target, now), evidence)
  }

  // A page that passed through an address overrules what was known of it before. But links to an
  // address that had a settled page mean that page, so those come last.
  var passed = Set<Address>(), dead_ends = DeadEnds.new()
  for start in events.created {
    passed.extend(next.add_new_page_stops(start, edit dead_ends, evidence))
  }

  for address, _ in @tree.pages {
    passed.extend(next.add_page_stops(@sighting(address, now), evidence))
  }

  for address, _ in @tree.pages {
    invariant every source, target in next.moved {
      _rest.has(source) or not @tree.pages.has(source) or round.keeps_to_page(source, target)
    }

    next.trace(address, @sighting(address, now), evidence)
  }

  next.decisions = evidence.decisions(next.tree, passed)
  next
}

fn Site.sighting(self, page: Str, now: Moment) -> Sighting {
  proved require @tree.pages.has(page)

  Sighting { address: page, file: @tree.pages[page], at: now }
}

// A folder with an index page is a new page at an old address too, and cancels its past.
fn Site.index_page(self, address: Str, now: Moment) -> Sighting? {
  index = addresses.index_of(address)
  if @tree.pages.has(index) { @sighting(index, now) } else { none }
}

fn Site.past(self, address: Str) -> Past { @pasts.get(address) else Past {} }

// The harm of a wrong move is that readers are sent to another story. So however alike a new page
// is, a page's readers aren't sent to another file unless the kernel has reported something of it.
pub proof fn copy_is_not_a_move(
  before: Site,
  tree: Tree,
  events: Journal,
  now: Moment,
  max_gap: Duration,
) {
  claim if before.settled(tree, events, now, max_gap) returns after {
    every address, file in before.tree.pages {
      if after.moved.get(address) is some(target) and tree.pages.get(target) != file {
        events.found.has(file)
          or events.is_renamed_after(Stop { address, event: events.start_of_round(now) })
      }
    }
  }
}

// The harm of a missed move is that old links break. So a page whose file turns up at a new address
// is followed to that file, even if every event was lost, unless it had a hard link.
pub proof fn same_file_is_a_move(
  before: Site,
  tree: Tree,
  events: Journal,
  now: Moment,
  max_gap: Duration,
) {
  claim if before.settled(tree, events, now, max_gap) returns after {
    every address, file in before.tree.pages {
      every new_address, new_file in tree.pages {
        if new_file == file
            and not before.tree.pages.has(new_address)
            and not tree.pages.has(address)
            and not before.has_link(address, file) {
          after.moved.get(address) is some(target) and tree.pages.get(target) == file
        }
      }
    }
  }
}

// All that can prove a move. How alike two names or two files are is no part of it.
type Evidence {
  before: read Site,
  events: read Journal,
  arrivals: Map<FileId, Address>,
  owners: Map<FileId, Sighting>,  // The pages that those files were before.
  now: Moment,
  max_gap: Duration,
  round: ProofOnly<Round>,
}
  claim identical(@events, @round.events) and @now == @round.now and @max_gap == @round.max_gap
  claim are_arrivals(@arrivals, @round.before.tree, @round.tree)
  claim identical(@before, @round.before)
  claim every file, page in @owners { page.file == file and @round.before.has_seen(page, @now) }

pub spec fn are_arrivals(arrived: Map<FileId, Address>, before: Tree, after: Tree) -> Bool {
  (every file, address in arrived {
    after.pages.get(address) == file and before.pages.get(address) != file
  })
    and every address, file in after.pages {
      before.pages.get(address) == file or arrived.has(file)
    }
}

// Whether all that `site` records so far is proved by this round.
spec fn Round.proves(self, site: Site) -> Bool {
  identical(site.tree, @tree)
    and @proves_moves(site)
    and @proves_deletions(site)
    and @proves_pasts(site)
}

// The files that are at an address where they weren't before.
pub fn arrivals(before: Tree, after: Tree) -> Map<FileId, Address> {
  claim are_arrivals(result, before, after)

  var arrived = Map<FileId, Address>()
  for address, file in after.pages {
    if before.pages.get(address) != file { arrived[file] = address }
  }

  arrived
}

// Finds the address that a page has now. The file's identity comes first, since events can be lost,
// and can lag behind the disk. The renames find a page that was also saved as a new file.
fn Evidence.locate(self, last: Sighting, tree: Tree) -> Address? {
  proved require identical(tree, @round.tree)
  claim if result is some(address) {
    tree.pages.has(address) and @round.is_now_at(last, address)
  } else {
    @round.is_lost(last)
  }

  if tree.pages.get(last.address) == last.file { return last.address }
  trail = @recent_trail(last, tree)

  // A file with hard links can arrive at several addresses, and then a rename says which is meant.
  if trail.last() is some(end) and tree.pages.get(end) == last.file { return end }
  if (@find_file(last, tree) else trail.last()) is some(address) { return address }
  if @was_replaced_unseen(last, tree) { last.address } else { none }
}

// Finds a page by its file, which may have been saved again since it was found.
fn Evidence.find_file(self, page: Sighting, tree: Tree) -> Address? {
  proved require identical(tree, @round.tree)
  claim if result is some(address) {
    tree.pages.has(address)
      and @round.is_now_at(page, address)
      and (@round.has_same_file(page, address) or @events.found.has(page.file))
  } else {
    not @round.survives(page)
  }

  if tree.pages.get(page.address) == page.file { return page.address }
  if @arrivals.get(page.file) is some(address) and not @is_link_of(page, address, tree) {
    return address
  }

  try @trail_from(try @later_find(page, tree), tree).last()
}

// Where the page's file was found, as it came back into sight.
fn Evidence.later_find(self, page: Sighting, tree: Tree) -> Stop? {
  proved require identical(tree, @round.tree)
  claim result is none or result == @events.found.get(page.file)

  stop = try @events.found.get(page.file)
  if stop.event <= @events.start_of_round(page.at) { return none }

  // After its round, a find only says from when the page was at that address.
  if not @is_just_found(page.file) {
    return if stop.address == page.address { stop } else { none }
  }

  if @is_link_of(page, stop.address, tree) { return none }
  has_left = @events.departure(@start(page)) is some(event) and event < stop.event
  if has_left and @renamed_back(page, tree) is none { return stop }
  if tree.pages.get(page.address) == page.file { return none }

  // If the kernel's renames take the file there, it was found by a late look for an earlier one.
  position = @recent_trail(page, tree).find_last_where(address => address == stop.address)
  if position is some(at) and at > 0 { none } else { stop }
}

// If no event says when a file came to a page's address, the time that it was made has to do.
fn Evidence.was_replaced_unseen(self, last: Sighting, tree: Tree) -> Bool {
  if not @events.has_missed_events or @is_recent(last) { return false }
  tree.pages.get(last.address) is some(file) and @is_made_near(file, last)
}

fn Evidence.is_made_near(self, file: FileId, page: Sighting) -> Bool {
  file.stamp.moment() is some(made) and (made - page.at).abs() <= @max_gap
}

fn Evidence.is_recent(self, sighting: Sighting) -> Bool {
  // If the clock has been set back, a sighting can seem to be far in the future.
  (@now - sighting.at).abs() <= @max_gap
}

fn Evidence.start(self, page: Sighting) -> Stop {
  Stop { address: page.address, event: @events.start_of_round(page.at) }
}

fn Evidence.trail(self, last: Sighting, tree: Tree) -> List<Address> {
  @trail_from(@start(last), tree)
}

fn Evidence.recent_trail(self, last: Sighting, tree: Tree) -> List<Address> {
  if @is_recent(last) { @trail(last, tree) } else { [] }
}

fn Evidence.trail_from(self, start: Stop, tree: Tree) -> List<Address> {
  @events.trail(start, stop => tree.pages.has(stop))
}

data Followed { page: Address?, past: Past }

// Finds where the readers of an address go now, given that they went to the page in `last`.
fn Evidence.follow(self, last: Sighting, past: Past, tree: Tree) -> Followed {
  proved require identical(tree, @round.tree)
  claim if result.page is some(target) {
    tree.pages.has(target) and @round.leads_on(last, past, target)
  } else {
    @round.is_lost(last)
  }

  claim @round.may_remember(last, past, result.past)

  if @follow_back_into_sight(past, tree) is some(followed) { return followed }
  var led_to = past.led_to.filter(page => @is_recent(page))
  refilled = @refilled_vacancies(past, tree)
  replacement = if refilled.is_empty() { @replacement(last, led_to, tree) } else { none }
  found = replacement
    else (if refilled.first() is some(page) {
      @locate(page, tree)
    } else {
      @locate_again(last, tree)
    })
    else @locate_from_earlier(led_to, tree)
  if replacement is none and found is some(target) {
    if target != last.address { led_to.push(last) }
    led_to.extend(@stopover(last, target, tree))
    led_to.extend(refilled.reversed())
  }

  // A page that's simply gone is waited for where it was last.
  is_simply_gone = found is none
    and past.vacancies.is_empty()
    and @later_find(last, tree) is none
    and past.out_of_sight.all(missing => @later_find(missing.page, tree) is none)
  vacancies = if is_simply_gone { [] } else { @vacancies(last, past, tree) }
  out_of_sight = @pages_out_of_sight(last, past, found, tree)
  Followed { page: found, past: Past { led_to, vacancies, out_of_sight } }
}

// A page may have stayed lost when another came to its address. Without the events that showed why,
// it can only come back as its own file.
fn Evidence.locate_again(self, page: Sighting, tree: Tree) -> Address? {
  proved require identical(tree, @round.tree)
  claim if result is some(address) {
    tree.pages.has(address) and @round.is_now_at(page, address)
  } else {
    @round.is_lost(page)
  }

  is_passed_over = @before.tree.pages.get(page.address) is some(file) and file != page.file
  if is_passed_over and not @events.is_whole_since(page.at) {
    @find_file(page, tree)
  } else {
    @locate(page, tree)
  }
}

fn Evidence.locate_from_earlier(self, led_to: [Sighting], tree: Tree) -> Address? {
  proved require identical(tree, @round.tree)
  claim if result is some(target) {
    tree.pages.has(target) and any page in led_to { @round.is_now_at(page, target) }
  }

  for sighting in reverse led_to {
    if @locate(sighting, tree) is some(target) { return target }
  }

  none
}

// Records what became of an address that led to the page in `last`.
fn Site.trace(edit self, address: Str, last: Sighting, evidence: Evidence) {
  proved require evidence.round.proves(self) and evidence.round.page_meant_by(address) == last
  claim evidence.round.proves(self)
  claim @knows(address)
  claim if @moved.get(address) is some(target) {
    evidence.round.leads_on(last, evidence.round.past_of(address), target)
  }

  claim every other: Text {
    other == address or @moved.get(other) == (old @moved).get(other)
  }

  if @tree.pages.has(address) { return }
  var past = evidence.before.past(address)
  has_past = not past.led_to.is_empty() or not past.out_of_sight.is_empty()
  if has_past and evidence.before.index_page(address, evidence.now) is not none {
    (past.led_to, past.out_of_sight) = ([], [])
  }

  followed = evidence.follow(last, past, @tree)
  if followed.page is some(target) {
    @add_move(address, target)
  } else {
    _ = @moved.swap_remove(address)
    @deleted[address] = last
  }

  if not followed.past.is_empty() { @pasts[address] = followed.past }
}

// A page that moved twice before the site settled had an address in between. Returns any such.
fn Site.add_page_stops(edit self, last: Sighting, evidence: Evidence) -> List<Address> {
  proved require evidence.round.proves(self)
  proved require evidence.round.before.tree.pages.has(last.address) and last.at == evidence.now
  claim evidence.round.proves(self)
  claim every address in result { evidence.round.had_passer(address) }

  trail = in_sight(evidence.trail(last, @tree))
  end = trail.last() else return []
  if evidence.locate(last, @tree) != end { return [] }
  for address in trail { @add_move(address, end) }
  trail.filter(address => address != last.address and address != end)
}

// So did a page that was created and then moved. But a new file that ends up in place of a page was
// only a temporary file of that page's save.
fn Site.add_new_page_stops(
  edit self,
  start: Stop,
  edit dead_ends: DeadEnds,
  evidence: Evidence,
) -> List<Address> {
  proved require evidence.round.proves(self) and evidence.events.created.has(start)
  claim evidence.round.proves(self)
  claim every address in result { evidence.round.had_passer(address) }

  trail =
    in_sight(evidence.events.search(start, edit dead_ends, stop => @tree.pages.has(stop)).trail)
  end = trail.last() else return []
  before = evidence.before
  is_save =
    before.tree.pages.has(end) and evidence.locate(before.sighting(end, evidence.now), @tree) == end
  if is_save { return [] }
  for address in trail { @add_move(address, end) }
  trail.filter(address => address != end)
}

// A hidden or backup name that a page went by way of was never an address.
fn in_sight(take trail: List<Address>) -> List<Address> {
  claim result.last() == (old trail).last() and every address in result { (old trail).has(address) }

  if trail.size <= 2 { return trail }
  end = trail.size - 1
  trail[..end].filter(address => not addresses.is_hidden(address)) + [trail[end]]
}

// Does nothing if `source` has a page again.
fn Site.add_move(edit self, source: Str, target: Str) {
  proved require @tree.pages.has(target)

  if @tree.pages.has(source) { return }
  _ = @deleted.swap_remove(source)
  @moved[source] = target

  // The address now means this page, even if one that it had lost comes back into sight.
  edit past = @pasts.get(source) else return
  past.out_of_sight = []
  if past.is_empty() { _ = @pasts.swap_remove(source) }
}
