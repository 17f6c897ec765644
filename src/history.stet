// Plays a market's stored snapshots and events in order.
import time { Timestamp }
import server/store
import ./events { Copies, Event, Order }
import ./optionals
import ./replay { Replay }
import ./state { SnapshotKey, State }
import ./timeline { Timed }

// A replay of one market. `snapshot` is the last that it has reached.
pub type Player { snapshot: SnapshotKey, pub readonly replay: Replay }

fn Player.new(state: State, start: Timed) -> Player {
  var replay = Replay.from_snapshot(start.seq(), start.timing.time, orders_of(state, start.key))
  replay.screen_time(start.timing)
  Player { snapshot: start.key, replay }
}

// Plays on. `watch` is called before each step, with the book as it stood until then, and returns
// whether to go on. To a watcher, a snapshot is an event that doesn't touch the book. A gap is a
// single step, whose book is unknown. Returns true if the record ran out before the watcher had
// seen enough.
pub fn Player.play(edit self, state: State, watch: fn(Replay, Event) -> Bool) -> Bool {
  (market, _, _) = copy @snapshot
  loop {
    next = timeline.next(state, @snapshot, @replay.time)
    if not play_events(state, market, edit @replay, next, watch) { return false }

    snapshot = next else return true
    Timed { key, timing } = snapshot
    (seq, time) = (snapshot.seq(), timing.time)
    orders = orders_of(state, key)
    @replay.screen_snapshot(seq, orders)
    @replay.screen_time(timing)
    if not watch(@replay, Event { time, action: :other }) { return false }

    @replay.resume(seq, time, orders)
    @replay.screen_time(timing)
    @snapshot = key
  }
}

// Plays the events up to the snapshot `end`, or up to a gap. Returns false if the watcher stops it.
fn play_events(
  state: State,
  market: Str,
  edit replay: Replay,
  end: Timed?,
  watch: fn(Replay, Event) -> Bool,
) -> Bool {
  last_seq = end?.seq() else Int.max_value()
  var rows = Rows(state.events.all().after((market, replay.seq)).through((market, last_seq)))
  while rows.next() is some((seq, copies)) {
    // If two events' times are out of order, either may be the wrong one, so neither is believed.
    latest = optionals.lower(end?.timing.time, rows.upcoming?.1.agreed()?.time)
    event = replay.screen_event(seq, copies, latest) else break
    if not watch(replay, event) { return false }
    replay.apply(event)
  }

  true
}

type Walk = store.Iter<(Text, Int), Copies, store.OnDisk>

// Stored events and their numbers, read one ahead.
type Rows { upcoming: (Int, Copies)?, rest: Walk }

fn Rows.new(take rest: Walk) -> Rows {
  upcoming = next_row(edit rest)
  Rows { upcoming, rest }
}

fn Rows.next(edit self) -> (Int, Copies)? { replace(edit @upcoming, next_row(edit @rest)) }

fn next_row(edit rows: Walk) -> (Int, Copies)? {
  row = try rows.next()
  (row.key().1, row.value())
}

fn orders_of(state: State, key: SnapshotKey) -> List<Order> {
  state.snapshot_orders(key) else panic("the key came from this table")
}

// A market as it stood at one instant. `is_at_end` is true if nothing later has been recorded.
pub data MarketAt { replay: Replay, is_at_end: Bool }

// The market as it stood at an instant, including what happened in that instant. With no instant,
// it's as the record ends. Returns none if there's no snapshot that early.
pub fn play_until(state: State, market: Str, instant: Timestamp?) -> MarketAt? {
  start = match instant {
    some(time) => timeline.last_by(state, market, time, includes_end: true)
    none => timeline.last_through(state, market, Int.max_value())
  }

  var player = Player(state, try start)
  is_at_end = player.play(state, (_, next) => not (instant is some(time) and next.time > time))
  MarketAt { replay: player.replay, is_at_end }
}

// A player at the last snapshot that's before the time `from`, or that has no event after the
// number `after`, whichever is later. Otherwise it's at the market's first, if it has any.
pub fn player_for(
  state: State,
  market: Str,
  from: Timestamp? = none,
  after: Int? = none,
) -> Player? {
  var start = try timeline.first(state, market)
  if from is some(time)
      and timeline.last_by(state, market, time, includes_end: false) is some(found) {
    start = found
  }

  if after is some(seq)
      and timeline.last_through(state, market, seq) is some(found)
      and found.key > start.key {
    start = found
  }

  Player(state, start)
}
