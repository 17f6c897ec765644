// Finds a market's snapshots, each with the time at which it counts as taken. Those times never run
// backward, and are the same whichever snapshot a replay starts from.
import time { Timestamp }
import ./state { SnapshotKey, State }
import ./timing { Neighbor, Neighbors, Timing, earliest_reaching }

// The key has the time as it was posted, which no report should use.
pub data Timed { key: SnapshotKey, timing: Timing }

// The number of the last event that the snapshot includes.
pub fn Timed.seq(self) -> Int {
  (_, seq, _) = @key
  seq
}

pub fn first(state: State, market: Str) -> Timed? {
  timed(state, try state.snapshots.all().under(market).limit(1).keys().first())
}

// The snapshot that follows `key`, given the time that's been reached.
pub fn next(state: State, key: SnapshotKey, reached: Timestamp) -> Timed? {
  claim if result is some(snapshot) { reached <= snapshot.timing.time }

  (market, _, _) = key
  later = try state.snapshots.all().under(market).after(key).limit(1).keys().first()
  Timed { key: later, timing: by_events(state, later).behind(reached) }
}

// The last snapshot that includes no event after `seq`.
pub fn last_through(state: State, market: Str, seq: Int) -> Timed? {
  earlier = state.snapshots.all().under(market).through((market, seq))
  timed(state, try earlier.reversed().limit(1).keys().first())
}

// The last snapshot that was taken before `end`, or in that instant if it's included.
pub fn last_by(state: State, market: Str, end: Timestamp, includes_end: Bool) -> Timed? {
  // The index has the posted times, so this starts from one that's early enough even if it's moved.
  earlier =
    state.snapshots.all_by(it => it.time).under(market).before((market, earliest_reaching(end)))
  var candidate = match earlier.reversed().limit(1).keys().first() {
    some(key) => some(timed(state, key))
    none => first(state, market)
  }

  var found: Timed? = none
  while candidate is some(it)
      and (it.timing.time < end or (includes_end and it.timing.time == end)) {
    found = it
    candidate = next(state, it.key, it.timing.time)
  }

  found
}

// Gives the timing that `next` would, without walking from the market's first snapshot.
fn timed(state: State, key: SnapshotKey) -> Timed {
  (market, seq, posted) = key
  var timing = by_events(state, key)
  close = state.snapshots
    .all_by(it => it.time)
    .from((market, earliest_reaching(timing.time)))
    .before((market, posted, seq))
  for earlier in close.keys() { timing = timing.behind(by_events(state, earlier).time) }
  Timed { key, timing }
}

fn by_events(state: State, key: SnapshotKey) -> Timing {
  (market, seq, posted) = key
  before = state.events.all().under(market).through((market, seq)).reversed().limit(2)
  after = state.events.all().under(market).after((market, seq)).limit(2)
  Timing.of(seq, posted, Neighbors {
    before: before.map(row => Neighbor { seq: row.key().1, copies: row.value() }),
    after: after.map(row => Neighbor { seq: row.key().1, copies: row.value() }),
  })
}
