// The event loop. It follows the tree and the log, takes editors' orders, and keeps the state
// folder up to date.
import sockets
import unix
import ./addresses { Address }
import ./gaps { Gaps }
import ./inbox { Answer, Inbox }
import ./journal { Journal }
import ./log_files { Follower }
import ./orders
import ./redirects
import ./requests
import ./scan
import ./site { Site, Tree }
import ./store { Reading, Store }
import ./strays { Strays }
import ./traffic { Traffic }
import ./tree_events { TreeEvents }

pub data Options {
  site: Path,
  settle: Duration,
  max_gap: Duration,
  stray_limits: strays.Limits = strays.Limits {},
}

// How often the log is read, and the longest that a signal waits.
const tick = 250ms

// A log that keeps growing is read more often, but waking for each line would be wasteful.
const small_read_bytes = 1 << 16
const rest_after_small_read = 10ms

// A busy site or log makes for many rounds, and the inbox isn't listed in each.
const rest_between_collections = 100ms

// A tree that's never quiet is settled anyway after this many settling times.
const patience = 5

// On a site that's never quiet, the kernel's queue may never be found empty.
const max_last_reads = 5s
const max_second_looks = 1s
const max_reads_before_forgetting = 1s

// Each file is saved whole, so a large one is saved less often.
const rest_between_saves = 1s
const rest_per_entry = 10us

const rest_between_complaints = 1m

type Watcher {
  options: Options,
  store: Store,
  inbox: Inbox,
  site: Site,
  reading: Reading,
  strays: Strays,
  events: TreeEvents,
  follower: Follower,
  gaps: Gaps,
  journal: Journal = Journal.new(),
  unsettled: Unsettled? = none,
  next_look: MonotonicTime,  // A look at the site that fails isn't tried again at once.
  next_read: MonotonicTime,
  next_collection: MonotonicTime,
  // The files that are out of date, and when each may next be saved.
  stale: Set<Output> = Set(),
  rests_until: Map<Output, MonotonicTime> = Map(),
  complaints: Complaints = Complaints {},
  // What each file was last given, for the claims alone.
  published: ProofOnly<Map<Address, Address>> = proof_only(Map()),
  saved_site: ProofOnly<Site?> = proof_only(none),
  saved_traffic: ProofOnly<Traffic?> = proof_only(none),
  has_settled: ProofOnly<Bool> = proof_only(false),
}
  // No change goes unnoticed: each file is up to date, or is marked to be saved again.
  claim @stale.has(:redirects) or redirects.is_table(@published, @site, @reading.traffic)
  claim @stale.has(:site) or @saved_site == @site
  claim @stale.has(:reading) or @saved_traffic == @reading.traffic
  // No visitor can fill the memory. Saved counts can't be judged until the site has been looked at.
  claim if @has_settled { @strays.are_within_limits(@reading.traffic, @site) }

type Unsettled { first_change: MonotonicTime, last_change: MonotonicTime }
type Output = site | reading | redirects

fn Watcher.new(options: Options, store: Store, take follower: Follower) -> Watcher {
  Watcher {
    options,
    store,
    inbox: store.open_inbox(),  // This comes first, so that commands wait out a slow start.
    site: store.load_site() else Site.empty(),
    reading: store.load_reading(),
    strays: Strays.new(options.stray_limits),
    events: TreeEvents.new(options.site),
    follower,
    gaps: Gaps.new(options.max_gap),
    next_look: Clock.monotonic(),
    next_read: Clock.monotonic(),
    next_collection: Clock.monotonic(),
    stale: Set.of(Output.all),
  }
}

// Runs until a signal arrives. Returns whether all that it had seen by then was saved.
pub fn run(
  options: Options,
  store: Store,
  take follower: Follower,
  signals: sockets.SignalQueue,
) -> Bool {
  var watcher = Watcher.new(options, store, follower)

  // The watch begins before the first look, so that nothing can change unseen between the two.
  watcher.take_events(tick)
  watcher.settle()
  Log.line("watching the site; pages: {watcher.site.tree.pages.size}")

  while signals.next(wait: 0s) is none {
    watcher.round() catch e {
      _ = watcher.finish()
      fail e
    }
  }

  watcher.stop()
}

fn Watcher.stop(edit self) -> Bool {
  // Renames that are still in the kernel's queue may be the only proof of a move.
  _ = @catch_up(Clock.monotonic() + max_last_reads)
  @finish()
}

spec fn is_table_attended_to(stale: Set<Output>, rests_until: Map<Output, MonotonicTime>) -> Bool {
  not stale.has(:redirects)
    or Store.publish called
    or (rests_until.get(:redirects) is some(until)
      and any Clock.monotonic() returned now { now < until })
}

// This fails only if the tree can't be watched. Other failures are logged, and tried again.
fn Watcher.round(edit self) {
  // A table that's out of date is published, unless it's resting from the last try.
  claim is_table_attended_to(@stale, old @rests_until)

  if Clock.monotonic() >= @next_read { @read_log() }
  if @is_time_to_settle() { @try_to_settle() }
  for done, output in Output.all {
    invariant if done <= Int(Output.redirects) {
      @rests_until.get(:redirects) == (old @rests_until).get(:redirects)
    } else {
      is_table_attended_to(@stale, old @rests_until)
    }

    is_resting = @rests_until.get(output) is some(until) and Clock.monotonic() < until
    if not is_resting { @save_if_stale(output) }
  }

  if @unsettled is none { @carry_out_orders() }
  if Clock.monotonic() >= @next_collection and @collect_orders() {
    // An order waits for the changes that were made before it, so those have to be known of. The
    // site then settles in its own time, since hurrying that could cut a save in two.
    @take_events(1ms)
    _ = @catch_up(Clock.monotonic() + max_last_reads)
    @next_read = Clock.monotonic()  // A request that has just failed should count first too.
  } else {
    @take_events(max(@next_read - Clock.monotonic(), 1ms))
  }
}

fn Watcher.finish(edit self) -> Bool {
  claim if result {
    @unsettled is none
      and redirects.is_table(@published, @site, @reading.traffic)
      and @saved_site == @site
      and @saved_traffic == @reading.traffic
  }

  @follower.hurry()
  @read_log()
  if @unsettled is not none { @try_to_settle() }
  for output in Output.all { @save_if_stale(output) }
  @unsettled is none and @stale.is_empty()
}

fn Watcher.take_events(edit self, wait: Duration) {
  claim @stale.has(:redirects) == (old @stale).has(:redirects)

  @record(@events.next(wait))
}

// Takes the events that are in the kernel's queue, until that's empty or time is up. Returns the
// places that they touch.
fn Watcher.catch_up(edit self, deadline: MonotonicTime) -> Set<Address> {
  claim @stale.has(:redirects) == (old @stale).has(:redirects)

  var touched = Set<Address>()
  while Clock.monotonic() < deadline and @events.next_queued() is some(changes) {
    @record(changes)
    touched.extend(changes.filter(journal.is_relevant).filter_map(journal.place_of))
  }

  touched
}

fn Watcher.record(edit self, reported: [unix.Change]) {
  claim @stale.has(:redirects) == (old @stale).has(:redirects)

  changes = reported.filter(journal.is_relevant)
  if changes.is_empty() { return }
  read_at = Clock.now()
  overtaken = journal.overtaken(changes)
  for at, change in changes {
    is_newly_seen = @journal.brings_into_sight(change) and not overtaken.has(at)
    @journal.record(change)
    if is_newly_seen { @identify(addresses.of_file(change.name)) }
    for address in @gaps.record(change, read_at) { @check_for_gap(address) }
  }

  @note_change()
}

fn Watcher.note_change(edit self) {
  now = Clock.monotonic()
  @unsettled = Unsettled { first_change: @unsettled?.first_change else now, last_change: now }
}

fn Watcher.identify(edit self, address: Str) {
  // This is only a head start on the look at the tree, which reports any failure that lasts.
  file = scan.file_at(@options.site, address) catch _ { none }
  if file is some(found) { @journal.record_find(address, found) }
}

fn Watcher.is_time_to_settle(self) -> Bool {
  changes = @unsettled else return false
  now = Clock.monotonic()
  if now < @next_look { return false }
  now - changes.last_change >= @options.settle
    or now - changes.first_change >= @options.settle * patience
}

// A look can see changes whose events haven't been read. Left for the next round, those renames
// would be applied to the pages that had since taken their names. So whatever changes during a look
// joins this round, and is looked at again.
fn Watcher.look(edit self) -> Tree {
  var tree = scan.look(@options.site, @site.tree, @journal.touched)
  deadline = Clock.monotonic() + max_second_looks
  while Clock.monotonic() < deadline {
    young_pages = scan.YoungPages.hold(@options.site, tree)
    touched = @catch_up(deadline)
    if touched.is_empty() {
      young_pages.release()
      return tree
    }

    tree = scan.look(@options.site, tree, touched)
  }

  // The site may have changed during the last look too.
  @note_change()
  tree
}

fn Watcher.settle(edit self) {
  claim if succeeds { @has_settled }

  // This repeats a claim of the type, which the proof of `round` otherwise has to find again.
  claim @stale.has(:redirects) or redirects.is_table(@published, @site, @reading.traffic)

  tree = @look()

  // A round is dated by its last change, but a missing page may have been back since its first. The
  // time that a busy site takes to settle mustn't turn a save into a deletion.
  quiet_for = @unsettled.map(changes => Clock.monotonic() - changes.last_change) else 0s
  busy_for = @unsettled.map(changes => changes.last_change - changes.first_change) else 0s
  (changed_at, max_gap) = (Clock.now() - quiet_for, @options.max_gap + busy_for)
  @journal.close_round(@site.tree, tree, changed_at, max_gap)
  settled = @site.settled(tree, @journal, changed_at, max_gap)
  if settled != @site {
    @site = settled
    @stale.extend([:site, :redirects])
  }

  if @strays.trim(edit @reading.traffic, @site) { @stale.add(:reading) }
  @has_settled = proof_only(true)
  @unsettled = none
  @journal.end_round(changed_at, max_gap)
  @gaps.forget_old(changed_at)
}

fn Watcher.try_to_settle(edit self) {
  @settle() catch e {
    @complaints.add("can't look at the site: {e}")
    @next_look = Clock.monotonic() + @options.settle
    for name, _ in @inbox.take_waiting() {
      @answer(name, :failed("the watcher can't look at the site"))
    }
  }
}

// Returns whether any orders are new.
fn Watcher.collect_orders(edit self) -> Bool {
  @next_collection = Clock.monotonic() + rest_between_collections
  @inbox.collect() catch e {
    @complaints.add("can't take editors' commands: {e}")
    false
  }
}

// The orders that are waiting share one save.
fn Watcher.carry_out_orders(edit self) {
  claim (old @stale).has(:redirects) or not @stale.has(:redirects) or Store.publish called

  // No command is told that it's done until its decisions are saved and published.
  claim before Inbox.answer(_, _, answer) {
    if answer is :done(_) { last Watcher.adopt returned true }
  }

  waiting = @inbox.take_waiting()
  if waiting.is_empty() { return }

  var decided = copy @site, answers = Map<Text, Answer>()
  for name, order in waiting {
    answers[name] = {
      listed = orders.carry_out(edit decided, order)
      Answer.done(orders.render(decided, listed.keys()))
    } catch refusal {
      Answer.failed(refusal.reason())
    }
  }

  is_saved = answers.all((_, answer) => answer is :failed(_)) or @adopt(decided)
  for name, answer in answers {
    @answer(name, if is_saved { answer } else { :failed(inbox.unconfirmed) })
  }
}

// Puts new decisions into effect. Returns whether they're saved, and the table shows them.
fn Watcher.adopt(edit self, take decided: Site) -> Bool {
  claim if result {
    identical(@site, old decided)
      and (any Store.save_site(_, saved) returned _ { identical(saved, @site) })
      and redirects.is_table(@published, @site, @reading.traffic)
  }

  // Nothing goes by them until they're saved, or a crash could leave a part of their effects.
  @store.save_site(decided) catch e {
    @complaints.add("can't save: {e}")
    @stale.add(:site)  // The file may have been replaced all the same.
    return false
  }

  @site = decided
  @saved_site = proof_only(some(@site))
  @stale.swap_remove(:site)
  @stale.add(:redirects)
  if @strays.trim(edit @reading.traffic, @site) { @stale.add(:reading) }
  @save_if_stale(:reading)
  @save_if_stale(:redirects)
  @stale.is_empty()
}

fn Watcher.answer(edit self, name: Str, answer: Answer) {
  @inbox.answer(name, answer) catch e { @complaints.add("can't answer a command: {e}") }
}

fn Watcher.read_log(edit self) {
  var failures = List<(Text, Moment)>(), has_malformed_lines = false, bytes_read = 0
  progress = @follower.read(
    edit @reading.cursors,
    line => {
      bytes_read += line.size
      match requests.parse(line) {
        :failure(address, at) => failures.push((address, at))
        :other_request => {}
        :malformed => has_malformed_lines = true
      }
    },
    warning => @complaints.add("can't read the log: {warning}"),
  )

  if has_malformed_lines {
    @complaints.add("skipping log lines that aren't in the Common format")
  }

  // Even with no failures to count, what has been unpacked is worth remembering.
  if progress is :unpacked { @stale.add(:reading) }
  if @strays.may_forget(failures.map(failure => failure.0[..])) { @spare_unsettled_pages() }
  for (address, at) in failures { @count_failure(address, at) }

  // A long log is read a piece at a time, between the other work.
  rest = match progress {
    :idle => tick
    :advanced if bytes_read < small_read_bytes => rest_after_small_read
    :advanced | :unpacked => 0s
  }

  @next_read = Clock.monotonic() + rest
}

// An address stops being a stray as soon as it has a page, and that may be long before the site
// settles. Settling early instead would let a visitor cut a save in two.
fn Watcher.spare_unsettled_pages(edit self) {
  _ = @catch_up(Clock.monotonic() + max_reads_before_forgetting)
  var places = @journal.places_reached(@site.tree)
  if @journal.rounds.has_missed_events() {
    places.extend(scan.look(@options.site, @site.tree, @journal.touched).pages.keys()) catch e {
      @complaints.add("can't look at the site: {e}")
    }
  }

  @strays.spare(places)
}

fn Watcher.count_failure(edit self, address: Str, at: Moment) {
  claim @reading.traffic.all_hits() == (old @reading.traffic).all_hits() + 1
  claim if strays.is_kept_for_good(@site, address) {
    @reading.traffic.hits(address) == (old @reading.traffic).hits(address) + 1
  }

  is_first = not @reading.traffic.misses.has(address)
  if is_first and redirects.moved_to(@site, address) is not none { @stale.add(:redirects) }
  @strays.count(edit @reading.traffic, @site, address, at)
  @stale.add(:reading)
  @check_for_gap(address)
}

// A request's line may be read before its gap ends or long after, so this is called at both times.
fn Watcher.check_for_gap(edit self, address: Str) {
  claim @stale.has(:redirects) == (old @stale).has(:redirects)

  if @reading.traffic.blame_gap(address, at => @gaps.explains(address, at)) { @stale.add(:reading) }
}

fn Watcher.save_if_stale(edit self, output: Output) {
  // A file is only taken to be up to date once its save has succeeded.
  claim every other: Output {
    other == output or @stale.has(other) == (old @stale).has(other)
  }

  claim if (old @stale).has(output) and not @stale.has(output) {
    match output {
      :site => any Store.save_site(_, saved) returned _ { identical(saved, @site) }
      :reading => any Store.save_reading(_, saved) returned _ { identical(saved, @reading) }
      :redirects => last Store.publish returned rows and identical(rows, @published)
    }
  }

  if not @stale.has(output) { return }
  _ = {
    match output {
      :site => {
        @store.save_site(@site)
        @saved_site = proof_only(some(@site))
      }
      :reading => {
        @store.save_reading(@reading)
        @saved_traffic = proof_only(some(@reading.traffic))
      }
      :redirects => {
        rows = @store.publish(@site, @reading.traffic)
        @published = proof_only(rows)
      }
    }

    @stale.swap_remove(output)
  } catch e {
    @complaints.add("can't save: {e}")
  }

  entries = if output is :site { @site.tree.pages.size } else { @reading.traffic.misses.size }
  @rests_until[output] = Clock.monotonic() + rest_between_saves + rest_per_entry * entries
}

// Keeps a problem that comes up in every round from flooding the watcher's own log.
type Complaints { last_logged: Map<Text, MonotonicTime> = Map() }

fn Complaints.add(edit self, message: LogLine) {
  now = Clock.monotonic()
  @last_logged.retain((_, at) => now - at < rest_between_complaints)
  if @last_logged.has("{message}") { return }
  @last_logged["{message}"] = now
  Log.line(message)
}
