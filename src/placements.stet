// Follows the firm's orders from when they join a line until they leave it.
import time { Timestamp }
import ./book { Book, Depth }
import ./events { Action, Event, Order, Side }
import ./history { Window }
import ./replay { Replay }
import ./state { State }

pub type Outcome =
  | waiting  // It's still in line where the record ends.
  | filled
  | canceled
  | requeued  // It grew or changed price, which begins another placement.
  | unknown   // The book became unknown while it waited.

// One stay in one line. `seq`, `time`, `quantity` and `ahead` are from when the order joined it.
pub data Placement {
  order: Text,
  seq: Int,
  time: Timestamp,
  side: Side,
  price: Int,
  quantity: Int,
  ahead: Depth,
  filled: Int = 0,
  outcome: Outcome = :waiting,
  ended: Timestamp? = none,
}

// Collects the first `limit` placements that begin in a window.
pub type Tracker {
  own: Set<Text>,
  window: Window,
  limit: Int,
  pub readonly placements: List<Placement> = [],
  pub readonly has_more: Bool = false,
  waiting: Map<Text, Size> = Map(),  // where each order that's still in line is in `placements`
}

pub fn Tracker.new(take own: Set<Text>, window: Window, limit: Int) -> Tracker {
  Tracker { own, window, limit }
}

pub fn track(
  state: State,
  market: Str,
  take own: Set<Text>,
  window: Window,
  limit: Int,
) -> Tracker {
  var tracker = Tracker(own, window, limit)
  var player = history.player_for(state, market, window) else return tracker
  is_at_end = player.play(state, (replay, next) => {
    tracker.watch(replay, next)
    not tracker.is_done(next.time)
  })

  if is_at_end { tracker.finish(player.replay) }
  tracker
}

// Takes a step of `Player.play`.
pub fn Tracker.watch(edit self, replay: Replay, next: Event) {
  // Nothing begins while the book is unknown, and nothing is followed through a gap.
  claim if replay.book is :unknown(_) {
    @placements.size == old @placements.size and @waiting.is_empty()
  }

  :known(book) = replay.book else return @lose_track()
  id = next.action.order() else return
  if not @own.has(id) { return }

  if @waiting.get(id) is some(at) {
    edit placement = @placements[at]
    if next.action is :trade(fill) { placement.filled += fill.quantity }
    if ending(book, next.action) is some(outcome) {
      placement.outcome = outcome
      placement.ended = next.time
      @waiting.swap_remove(id)
    }
  }

  if book.joining(next.action) is some(order) { @begin(book, order, replay.seq + 1, next.time) }
}

// Takes the book as it was left when the record ran out.
pub fn Tracker.finish(edit self, replay: Replay) {
  if replay.book is :unknown(_) { @lose_track() }
}

// What was ahead of an order when it joined the line, if it's being followed.
pub fn Tracker.ahead_on_joining(self, order: Str) -> Depth? {
  @placements[try @waiting.get(order)].ahead
}

// Returns true if nothing after this time can change the placements.
pub fn Tracker.is_done(self, time: Timestamp) -> Bool {
  @waiting.is_empty() and (@has_more or @window.ends_by(time))
}

fn Tracker.begin(edit self, book: Book, joining: Order, seq: Int, time: Timestamp) {
  if not @window.includes(seq, time) { return }
  if @placements.size == @limit {
    @has_more = true
    return
  }

  Order { order, side, price, quantity } = joining
  @waiting[order] = @placements.size
  @placements.push(Placement {
    order,
    seq,
    time,
    side,
    price,
    quantity,
    ahead: book.ahead_of_joining(joining),
  })
}

fn Tracker.lose_track(edit self) {
  for _, at in @waiting { @placements[at].outcome = :unknown }
  @waiting.clear()
}

// How an action ends its order's stay in line, if it does.
fn ending(book: Book, action: Action) -> Outcome? {
  match action {
    :trade(less) if less.quantity == book.orders[less.order].quantity => :filled
    :reduce(less) if less.quantity == book.orders[less.order].quantity => :canceled
    :cancel(_) => :canceled
    :amend(_) if book.joining(action) is not none => :requeued
    :add(_) | :trade(_) | :reduce(_) | :amend(_) | :other => none
  }
}
