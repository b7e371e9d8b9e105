// Which events belong to which round, and which are too old to keep. A round is the events between
// one settling of the site and the next, and its start is the last event before those.

pub type Rounds {
  pub readonly start: Int = 0,  // Of the present round.
  // The starts of the earlier rounds whose events are still kept, by when each was settled.
  earlier: Map<Moment, Int> = Map(),
  last_loss: Int = 0,  // The latest event that said that some were missed.
}

pub fn Rounds.new() -> Rounds { Rounds {} }

pub fn Rounds.note_loss(edit self, event: Int) { @last_loss = event }

// Whether some of this round's changes weren't reported, as when the watcher was down.
pub fn Rounds.has_missed_events(self) -> Bool { @last_loss > @start }

// The start of the round that was settled at this time, or else of the present one.
pub fn Rounds.start_of(self, settled_at: Moment) -> Int { @earlier.get(settled_at) else @start }

// Whether every event since the start of the round that was settled at this time is still known.
pub fn Rounds.is_whole_since(self, settled_at: Moment) -> Bool {
  @earlier.get(settled_at) is some(start) and start >= @last_loss
}

// The last event before the present round and those that were settled within `span` of `now`.
pub fn Rounds.horizon(self, now: Moment, span: Duration) -> Int {
  @earlier.filter((settled_at, _) => is_within(settled_at, now, span)).values().min() else @start
}

// Ends the present round, which has just been settled.
pub fn Rounds.begin_next(edit self, last_event: Int, now: Moment, keep_for: Duration) {
  @earlier[now] = @start
  @earlier.retain((settled_at, _) => is_within(settled_at, now, keep_for))
  @start = last_event
}

// If the clock has been set back, a round can seem to be far in the future.
fn is_within(settled_at: Moment, now: Moment, span: Duration) -> Bool {
  (now - settled_at).abs() <= span
}
