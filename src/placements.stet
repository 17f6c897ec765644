// Follows the firm's orders from when they join a line until they leave it.
import time { Timestamp }
import ./book { Book, Depth, Resting, is_applied }
import ./events { Action, Event, Order, Position, Side }
import ./fills { Fill }
import ./pages { Page }
import ./replay { Replay }

pub type Outcome =
  | waiting  // It's still in line where the record ends.
  | filled
  | canceled
  | requeued  // It grew or changed price, which begins another placement.
  | unknown   // The book became unknown while it waited.

// One stay in one line. `seq`, `time`, `quantity` and `ahead` are from when the order joined it.
pub data Placement {
  order: Text,
  seq: Int,
  time: Timestamp,
  arrived: Timestamp? = none,  // only with a head start
  side: Side,
  price: Int,
  quantity: Int,
  ahead: Depth,
  filled: Int = 0,
  outcome: Outcome = :waiting,
  ended: Timestamp? = none,
}

// Where the order really joined the line. No two placements have the same.
pub fn Placement.joined(self) -> Position { Position { time: @time, seq: @seq } }

// Collects the placements that go on a page, and follows each to its end.
pub type Tracker {
  own: read Set<Text>,
  pub readonly placements: List<Placement> = [],
  waiting: Map<Text, Size> = Map(),  // where each order that's still in line is in `placements`
}
  claim every placement in @placements { is_sound(placement) and @own.has(placement.order) }

  // The placements that are being followed are just those that say they're waiting.
  claim every id, at in @waiting {
    at < @placements.size and @placements[at].order == id and @placements[at].outcome is :waiting
  }
  claim every at, placement in @placements {
    placement.outcome is not :waiting or @waiting.get(placement.order) == at
  }

// No more is filled than was placed, and only a placement that was seen to end says when.
pub spec fn is_sound(placement: Placement) -> Bool {
  0 <= placement.filled <= placement.quantity
    and (placement.outcome is not :filled or placement.filled > 0)
    and (placement.ended is none) == (placement.outcome is :waiting | :unknown)
    and placement.ahead.orders >= 0
    and placement.ahead.quantity >= 0
}

// Each waiting placement's order is in the book, with no more left than the placement has unfilled.
spec fn Tracker.agrees_with(self, orders: Map<Text, Resting>) -> Bool {
  every placement in @placements {
    if placement.outcome is :waiting {
      orders.get(placement.order) is some(order)
        and placement.filled + order.quantity <= placement.quantity
    }
  }
}

// This holds at every step of a replay, and is why no more is filled than was placed.
pub spec fn Tracker.keeps_up_with(self, replay: Replay) -> Bool {
  if replay.book is :known(book) { @agrees_with(book.orders) } else { true }
}

pub fn Tracker.new(own: Set<Text>) -> Tracker { Tracker { own } }

// Takes a step of `Player.play`.
pub fn Tracker.watch(edit self, replay: Replay, next: Event, edit page: Page) {
  proved require @keeps_up_with(replay)
  proved require every placement in @placements { page.is_for(placement.order) }
  proved require if replay.book is :known(book) { book.allows(next.action) }
  claim if replay.book is :known(book) {
    every after: Book {
      if is_applied(book.orders, after.orders, next.action) { @agrees_with(after.orders) }
    }
  }

  // An event is entered in its order's waiting placement, and changes no other.
  claim if replay.book is :known(book) {
    @placements.size >= old @placements.size and every at, was in old @placements {
      if was.outcome is :waiting and next.action.order() == was.order {
        book.orders.get(was.order) is some(order) and is_entered(was, @placements[at], order, next)
      } else {
        @placements[at] == was
      }
    }
  }

  // A placement begins just when an own order joins a line, if the page selects it and has room.
  claim if replay.book is :known(book) {
    if book.joining(next.action) is some(order)
        and @own.has(order.order)
        and page.selects(order.order, replay.seq + 1, next.time)
        and old page.size < page.limit {
      @placements.size == old @placements.size + 1
        and is_begun(@placements[old @placements.size], book, order, replay.seq + 1, next.time)
    } else {
      @placements.size == old @placements.size
    }
  }

  // The page counts just the placements that begin.
  claim page.size - old page.size == @placements.size - old @placements.size

  // Nothing begins while the book is unknown, and nothing is followed through a gap.
  claim if replay.book is :unknown(_) {
    is_cut_off(old @placements, @placements) and @waiting.is_empty()
  }

  :known(book) = replay.book else return @lose_track()
  id = next.action.order() else return
  seq = replay.seq + 1
  if not @cares_about(id, page) { return }

  if @waiting.get(id) is some(at) {
    edit placement = @placements[at]
    if next.action is :trade(fill) { placement.filled += fill.quantity }
    if ending(book, next.action) is some(outcome) {
      placement.outcome = outcome
      placement.ended = next.time
      @waiting.swap_remove(id)
    }
  }

  if book.joining(next.action) is some(order) and page.selects(id, seq, next.time) {
    if page.add(seq) { @begin(book, order, seq, next.time) }
  }
}

// What an event does to the placement of its order, which was waiting as `order`.
spec fn is_entered(was: Placement, now: Placement, order: Resting, event: Event) -> Bool {
  outcome: Outcome = match event.action {
    :trade(less) if less.quantity >= order.quantity => :filled
    :reduce(less) if less.quantity >= order.quantity => :canceled
    :cancel(_) => :canceled
    :amend(change) if change.quantity > order.quantity or change.price != order.price => :requeued
    else => :waiting
  }

  ended = if outcome is :waiting { none } else { some(event.time) }
  now.filled == was.filled + (if event.action is :trade(fill) { fill.quantity } else { 0 })
    and now == Placement { ..was, filled: now.filled, outcome, ended }
}

spec fn is_begun(
  placement: Placement,
  book: Book,
  joining: Order,
  seq: Int,
  time: Timestamp,
) -> Bool {
  Order { order, side, price, quantity } = joining
  placement.seq == seq
    and placement == Placement {
      order,
      seq: placement.seq,
      time,
      side,
      price,
      quantity,
      ahead: placement.ahead,
    }
    and book.is_ahead_of_joining(placement.ahead, joining)
}

// Takes the book as it was left when the record ran out.
pub fn Tracker.finish(edit self, replay: Replay) {
  claim if replay.book is :unknown(_) {
    is_cut_off(old @placements, @placements)
  } else {
    @placements == old @placements
  }

  if replay.book is :unknown(_) { @lose_track() }
}

// Those that were waiting are marked unknown, and nothing else has changed.
spec fn is_cut_off(before: [Placement], after: [Placement]) -> Bool {
  after.size == before.size and every at, was in before {
    after[at] == if was.outcome is :waiting { Placement { ..was, outcome: :unknown } } else { was }
  }
}

// Returns the next event as a fill, if it's a trade of an order that the page is about. Call it
// before `watch`, since the trade may end the fill's placement.
pub fn Tracker.own_fill(self, replay: Replay, next: Event, page: Page) -> Fill? {
  fill = try Fill.of(replay, next)
  if not @cares_about(fill.order, page) { return none }
  Fill { ..fill, placed: @placement_of(fill.order)?.joined() }
}

// This is asked at every event. The page is asked first, since millions of ids may be marked.
fn Tracker.cares_about(self, order: Str, page: Page) -> Bool {
  page.is_for(order) and @own.has(order)
}

// An order's placement, if it's waiting and being followed.
fn Tracker.placement_of(self, order: Str) -> read Placement? {
  claim if result is some(found) {
    found.order == order and found.outcome is :waiting and @placements.has(found)
  }

  claim if result is none {
    @placements.all(it => it.order != order or it.outcome is not :waiting)
  }

  @placements[try @waiting.get(order)]
}

// Returns true if no later event can change the placements that have begun.
pub fn Tracker.is_done(self) -> Bool {
  claim if result { @placements.all(it => it.outcome is not :waiting) }

  @waiting.is_empty()
}

fn Tracker.begin(edit self, book: Book, joining: Order, seq: Int, time: Timestamp) {
  proved require @own.has(joining.order) and not @waiting.has(joining.order)

  Order { order, side, price, quantity } = joining
  @waiting[order] = @placements.size
  @placements.push(Placement {
    order,
    seq,
    time,
    side,
    price,
    quantity,
    ahead: book.ahead_of_joining(joining),
  })
}

fn Tracker.lose_track(edit self) {
  claim is_cut_off(old @placements, @placements) and @waiting.is_empty()

  for _, at in @waiting { @placements[at].outcome = :unknown }
  @waiting.clear()
}

// How an action ends its order's stay in line, if it does.
fn ending(book: Book, action: Action) -> Outcome? {
  match action {
    :trade(less) if less.quantity == book.orders[less.order].quantity => :filled
    :reduce(less) if less.quantity == book.orders[less.order].quantity => :canceled
    :cancel(_) => :canceled
    :amend(_) if book.joining(action) is not none => :requeued
    :add(_) | :trade(_) | :reduce(_) | :amend(_) | :other => none
  }
}
