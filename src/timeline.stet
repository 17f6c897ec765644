// Finds a market's snapshots, each with the time at which it counts as taken.
import time { Timestamp }
import ./state { SnapshotKey, State }
import ./timing { Neighbors, Timing }

// The key has the time as it was posted, which no report should use.
pub data Timed { key: SnapshotKey, timing: Timing }

pub fn first(state: State, market: Str) -> Timed? {
  timed(state, try state.snapshots.all().under(market).limit(1).keys().first())
}

pub fn next(state: State, after: Timed) -> Timed? {
  later = state.snapshots.all().under(after.key.0).after(after.key)
  timed(state, try later.limit(1).keys().first())
}

// The last snapshot that includes no event after `seq`.
pub fn last_through(state: State, market: Str, seq: Int) -> Timed? {
  earlier = state.snapshots.all().under(market).through((market, seq))
  timed(state, try earlier.reversed().limit(1).keys().first())
}

// The last snapshot that was taken before `end`, or in that instant if it's included.
pub fn last_by(state: State, market: Str, end: Timestamp, includes_end: Bool) -> Timed? {
  all = state.snapshots.all_by(it => it.time).under(market)
  earlier = if includes_end { all.through((market, end)) } else { all.before((market, end)) }
  timed(state, try earlier.reversed().limit(1).keys().first())
}

fn timed(state: State, take key: SnapshotKey) -> Timed {
  (market, seq, posted) = key
  before = state.events.all().under(market).through((market, seq)).reversed().limit(1).values()
  after = state.events.all().under(market).after((market, seq)).limit(1).values()
  timing = Timing.of(posted, Neighbors { before: before.first(), after: after.first() })
  Timed { key, timing }
}
