// The site as it was when it last settled: its pages, and what became of each address that used to
// have one, and what editors have decided.
part decisions
part following
part hard_links
part locating
part older_sites
part out_of_sight
part proven_moves
part replacements
part vacancies

import bytes { Bytes }
import ./addresses { Address }
import ./history { DeadEnds, Stop }
import ./journal { Journal }

// Identifies a file whatever its name. A disk soon gives a removed file's inode number to another
// file, so the number alone proves nothing.
pub data FileId { inode: Int, stamp: Stamp }

// Not every disk records when a file was created. A rename keeps the other two facts as well.
pub type Stamp = created(nanos: Int) | modified(seconds: Int, nanos: Int, size: Int)

pub fn Stamp.moment(self) -> Moment? {
  match self {
    :created(nanos) => Moment.checked_from_micros(nanos / 1000)
    :modified(seconds, nanos, _) => {
      (try Moment.checked_from_seconds(seconds)) + 1us * (nanos / 1000)
    }
  }
}

// What's on the disk. Symbolic links aren't followed, so what's at or below one is unknown.
pub data Tree { pages: Map<Address, FileId> = Map(), links: Set<Address> = Set() }

// Whether a reader of this address gets a page, which may be a folder's index page.
pub fn Tree.has_page(self, address: Str) -> Bool {
  @pages.has(address) or @pages.has(addresses.index_of(address))
}

// Where a page was, and as which file, before the changes that were settled at `at`.
pub data Sighting { address: Address, file: FileId, at: Moment }

// What an old address remembers of the pages that it has lately led to.
pub data Past {
  // Where it led, oldest first. A page that seems to have moved on from there may only have been
  // renamed aside, to be removed once its replacement is written.
  led_to: List<Sighting> = [],
  // The empty places where its page was lost, likeliest first. That may only be in the middle of a
  // save, so any file that turns up at one of these places is the page again.
  vacancies: List<Sighting> = [],
  // The pages that it meant until they went out of sight, oldest first. Each is the page again if
  // its own file turns up, at any address.
  out_of_sight: List<OutOfSight> = [],
}

pub Past is Bytes { vacancies as "awaited", out_of_sight as "absent" }

fn Past.is_empty(self) -> Bool {
  @led_to.is_empty() and @vacancies.is_empty() and @out_of_sight.is_empty()
}

pub type Site {
  pub readonly tree: Tree,
  // For each old address of a page that still exists, where that page is now.
  pub readonly moved: Map<Address, Address>,
  // For each old address of a page that's gone, where it was last.
  pub readonly deleted: Map<Address, Sighting>,
  // For the old addresses that have anything to remember.
  pasts: Map<Address, Past> = Map(),
  // These name pages in the tree, so they're saved with it.
  pub readonly decisions: Map<Address, Decision> = Map(),
}
  // A move ends at a page and doesn't begin at one, which leaves no room for a chain or a loop.
  claim every source, target in @moved { @tree.pages.has(target) and not @tree.pages.has(source) }
  claim every address, _ in @deleted { not @tree.pages.has(address) and not @moved.has(address) }
  // A new page cancels its address's past for good, so deleting it can't revive an old redirect.
  claim every address, _ in @pasts { not @tree.pages.has(address) }
  // An editor's redirect ends at a page too.
  claim every _, decision in @decisions {
    if decision.outcome is :sent(page) { @tree.pages.has(page) }
  }
  // No method forgets an address.
  claim every method {
    every address: Text {
      if (old self).knows(address) { @knows(address) }
    }
  }

pub Site is Bytes {
  is_saved = true
  version = 2
  fn upgrade(take old: SiteV1) -> Site {
    pasts = old.pasts()
    Site { tree: old.tree, moved: old.moved, deleted: old.deleted, pasts, decisions: old.decisions }
  }
}

pub fn Site.empty() -> Site { Site { tree: Tree {}, moved: Map(), deleted: Map() } }

pub fn Site.knows(self, address: Str) -> Bool {
  @tree.pages.has(address) or @moved.has(address) or @deleted.has(address)
}

// Returns the site as it is now that the disk has `tree`. A page that's back within `max_gap` of
// being deleted was only being saved.
pub fn Site.settled(
  self,
  take tree: Tree,
  events: Journal,
  now: Moment,
  max_gap: Duration,
) -> Site {
  // The pages are those on the disk, and no address is ever forgotten.
  claim identical(result.tree, old tree)
  claim every address, _ in @tree.pages { result.knows(address) }
  claim every address, _ in @moved { result.knows(address) }
  claim every address, _ in @deleted { result.knows(address) }

  // Each move and each deletion has its proof, as proven_moves.stet defines that.
  spec round = Round { before: self, tree: old tree, events, now, max_gap }
  claim round.proves_moves(result)
  claim round.proves_deletions(result)
  claim round.proves_pasts(result)

  // A decision lasts until its address has a new page, and no longer.
  claim round.keeps_decisions(result.decisions)
  claim every address, _ in result.decisions { not result.tree.has_page(address) }

  // An address that had a page follows that page, whatever else passed through it.
  claim every source, target in result.moved {
    if @tree.pages.has(source) { round.keeps_to_page(source, target) }
  }

  var evidence = Evidence {
    before: self,
    events,
    arrivals: arrivals(@tree, tree),
    owners: Map(),
    now,
    max_gap,
    round: proof_only(round),
  }

  evidence.owners = evidence.find_owners(tree)
  var next = Site { tree, moved: Map(), deleted: Map() }

  // Growing these by steps is slow when every page has moved.
  next.moved.reserve(@moved.size + evidence.owners.size)
  next.pasts.reserve(@pasts.size + evidence.owners.size)

  for address, last in @deleted {
    next.trace(address, @index_page(address, now) else last, evidence)
  }

  for address, target in @moved {
    next.trace(address, @index_page(address, now) else @sighting(target, now), evidence)
  }

  // A page that passed through an address overrules what was known of it before. But links to an
  // address that had a settled page mean that page, so those come last.
  var passed = Set<Address>(), dead_ends = DeadEnds.new()
  for start in events.created {
    passed.extend(next.add_new_page_stops(start, edit dead_ends, evidence))
  }

  for address, _ in @tree.pages {
    passed.extend(next.add_page_stops(@sighting(address, now), evidence))
  }

  for address, _ in @tree.pages {
    invariant every source, target in next.moved {
      _rest.has(source) or not @tree.pages.has(source) or round.keeps_to_page(source, target)
    }

    next.trace(address, @sighting(address, now), evidence)
  }

  next.decisions = evidence.decisions(next.tree, passed)
  next
}

fn Site.sighting(self, page: Str, now: Moment) -> Sighting {
  proved require @tree.pages.has(page)

  Sighting { address: page, file: @tree.pages[page], at: now }
}

// A folder with an index page is a new page at an old address too, and cancels its past.
fn Site.index_page(self, address: Str, now: Moment) -> Sighting? {
  index = addresses.index_of(address)
  if @tree.pages.has(index) { @sighting(index, now) } else { none }
}

fn Site.past(self, address: Str) -> Past { @pasts.get(address) else Past {} }

// The harm of a wrong move is that readers are sent to another story. So however alike a new page
// is, a page's readers aren't sent to another file unless the kernel has reported something of it.
pub proof fn copy_is_not_a_move(
  before: Site,
  tree: Tree,
  events: Journal,
  now: Moment,
  max_gap: Duration,
) {
  claim if before.settled(tree, events, now, max_gap) returns after {
    every address, file in before.tree.pages {
      if after.moved.get(address) is some(target) and tree.pages.get(target) != file {
        events.found.has(file)
          or events.history.is_renamed_after(Stop { address, event: events.rounds.start_of(now) })
      }
    }
  }
}

// The harm of a missed move is that old links break. So a page whose file turns up at a new address
// is followed to that file, even if every event was lost, unless it had a hard link.
pub proof fn same_file_is_a_move(
  before: Site,
  tree: Tree,
  events: Journal,
  now: Moment,
  max_gap: Duration,
) {
  claim if before.settled(tree, events, now, max_gap) returns after {
    every address, file in before.tree.pages {
      every new_address, new_file in tree.pages {
        if new_file == file
            and not before.tree.pages.has(new_address)
            and not tree.pages.has(address)
            and not before.has_link(address, file) {
          after.moved.get(address) is some(target) and tree.pages.get(target) == file
        }
      }
    }
  }
}

// All that can prove a move. How alike two names or two files are is no part of it.
type Evidence {
  before: read Site,
  events: read Journal,
  arrivals: Map<FileId, Address>,
  owners: Map<FileId, Sighting>,  // The pages that those files were before.
  now: Moment,
  max_gap: Duration,
  round: ProofOnly<Round>,
}
  claim identical(@events, @round.events) and @now == @round.now and @max_gap == @round.max_gap
  claim are_arrivals(@arrivals, @round.before.tree, @round.tree)
  claim identical(@before, @round.before)
  claim every file, page in @owners { page.file == file and @round.before.has_seen(page, @now) }

pub spec fn are_arrivals(arrived: Map<FileId, Address>, before: Tree, after: Tree) -> Bool {
  (every file, address in arrived {
    after.pages.get(address) == file and before.pages.get(address) != file
  })
    and every address, file in after.pages {
      before.pages.get(address) == file or arrived.has(file)
    }
}

// Whether all that `site` records so far is proved by this round.
spec fn Round.proves(self, site: Site) -> Bool {
  identical(site.tree, @tree)
    and @proves_moves(site)
    and @proves_deletions(site)
    and @proves_pasts(site)
}

// The files that are at an address where they weren't before.
pub fn arrivals(before: Tree, after: Tree) -> Map<FileId, Address> {
  claim are_arrivals(result, before, after)

  var arrived = Map<FileId, Address>()
  for address, file in after.pages {
    if before.pages.get(address) != file { arrived[file] = address }
  }

  arrived
}

// Records what became of an address that led to the page in `last`.
fn Site.trace(edit self, address: Str, last: Sighting, evidence: Evidence) {
  proved require evidence.round.proves(self) and evidence.round.page_meant_by(address) == last
  claim evidence.round.proves(self)
  claim @knows(address)
  claim if @moved.get(address) is some(target) {
    evidence.round.leads_on(last, evidence.round.past_of(address), target)
  }

  claim every other: Text {
    other == address or @moved.get(other) == (old @moved).get(other)
  }

  if @tree.pages.has(address) { return }
  var past = evidence.before.past(address)
  has_past = not past.led_to.is_empty() or not past.out_of_sight.is_empty()
  if has_past and evidence.before.index_page(address, evidence.now) is not none {
    (past.led_to, past.out_of_sight) = ([], [])
  }

  followed = evidence.follow(last, past, @tree)
  if followed.page is some(target) {
    @add_move(address, target)
  } else {
    _ = @moved.swap_remove(address)
    @deleted[address] = last
  }

  if not followed.past.is_empty() { @pasts[address] = followed.past }
}

// A page that moved twice before the site settled had an address in between. Returns any such.
fn Site.add_page_stops(edit self, last: Sighting, evidence: Evidence) -> List<Address> {
  proved require evidence.round.proves(self)
  proved require evidence.round.before.tree.pages.has(last.address) and last.at == evidence.now
  claim evidence.round.proves(self)
  claim every address in result { evidence.round.had_passer(address) }

  trail = in_sight(evidence.trail(last, @tree))
  end = trail.last() else return []
  if evidence.locate_by_any_proof(last, @tree) != end { return [] }
  for address in trail { @add_stop(address, end, evidence) }
  trail.filter(address => address != last.address and address != end)
}

// So did a page that was created and then moved. But a new file that ends up in place of a page was
// only a temporary file of that page's save.
fn Site.add_new_page_stops(
  edit self,
  start: Stop,
  edit dead_ends: DeadEnds,
  evidence: Evidence,
) -> List<Address> {
  proved require evidence.round.proves(self) and evidence.events.created.has(start)
  claim evidence.round.proves(self)
  claim every address in result { evidence.round.had_passer(address) }

  trail = in_sight(
    evidence.events.history.search(start, edit dead_ends, stop => @tree.pages.has(stop)).trail
  )
  end = trail.last() else return []
  before = evidence.before
  is_save = before.tree.pages.has(end)
    and evidence.locate_by_any_proof(before.sighting(end, evidence.now), @tree) == end
  if is_save { return [] }
  for address in trail { @add_stop(address, end, evidence) }
  trail.filter(address => address != end)
}

// A hidden or backup name that a page went by way of was never an address.
fn in_sight(take trail: List<Address>) -> List<Address> {
  claim result.last() == (old trail).last() and every address in result { (old trail).has(address) }

  if trail.size <= 2 { return trail }
  end = trail.size - 1
  trail[..end].filter(address => not addresses.has_hidden_name(address)) + [trail[end]]
}

// Sends an address's readers after a page that has passed through it, whatever they meant before.
fn Site.add_stop(edit self, source: Str, target: Str, evidence: Evidence) {
  proved require evidence.round.proves(self)
  proved require @tree.pages.has(target) and evidence.round.passed_through(source, target)
  claim evidence.round.proves(self)

  @add_move(source, target)
  edit past = @pasts.get(source) else return
  past.out_of_sight = []
  if past.is_empty() { _ = @pasts.swap_remove(source) }
}

// Does nothing if `source` has a page again.
fn Site.add_move(edit self, source: Str, target: Str) {
  proved require @tree.pages.has(target)

  if @tree.pages.has(source) { return }
  _ = @deleted.swap_remove(source)
  @moved[source] = target
}
