// The firm's fills, and how the price moved after each.
import time { Timestamp }
import ./book { Book }
import ./events { Event, Price, Side }
import ./history { Window }
import ./replay { Knowledge, Replay }
import ./state { State }

// How long after a fill the price is looked at, in milliseconds.
pub type Horizon = Int where it >= 0

// A midpoint may lie halfway between two prices.
pub type Ticks = Decimal(1)

pub type MoveStatus =
  | measured
  | one_sided  // A side of the book was empty, so it had no midpoint.
  | unknown    // The book was unknown.
  | pending    // The record doesn't reach that far yet.

// `gain` is how far the midpoint is from the fill's price, and is positive in the firm's favor.
pub data Move {
  after_ms: Horizon,
  status: MoveStatus,
  midpoint: Ticks? = none,
  gain: Ticks? = none,
}

// There's a move for each horizon.
pub data Fill {
  order: Text,
  seq: Int,
  time: Timestamp,
  side: Side,
  price: Price,
  quantity: Int,
  moves: List<Move> = [],
}

// Returns the next event as a fill, if it's a trade.
pub fn Fill.of(replay: Replay, next: Event) -> Fill? {
  :known(book) = replay.book else return none
  :trade(trade) = next.action else return none
  order = book.orders[trade.order]
  Fill {
    order: trade.order,
    seq: replay.seq + 1,
    time: next.time,
    side: order.side,
    price: order.price,
    quantity: trade.quantity,
  }
}

// Measures each fill that it's given, as the replay passes each horizon.
pub type Aging {
  horizons: List<Horizon>,
  pub readonly fills: List<Fill> = [],

  // For each horizon, how many fills have been measured. They come due in the order they were made.
  measured: List<Size>,
}

pub fn Aging.new(horizons: [Horizon]) -> Aging {
  Aging { horizons, measured: List.filled(horizons.size, 0) }
}

pub fn Aging.add(edit self, take fill: Fill) {
  fill.moves = @horizons.map(after_ms => Move { after_ms, status: :pending })
  @fills.push(fill)
}

// Takes a book that stood until just before `until`, or for good if that's none.
pub fn Aging.watch(edit self, book: Knowledge, until: Timestamp?) {
  for i, horizon in @horizons {
    while @measured[i] < @fills.size {
      edit fill = @fills[@measured[i]]
      if until is some(end) and nanos(fill.time) + i128(horizon) * 1_000_000 >= nanos(end) { break }
      fill.moves[i] = measure(book, fill.side, fill.price, horizon)
      @measured[i] += 1
    }
  }
}

// Takes the book as it was left when the record ran out. A provisional book measures nothing.
pub fn Aging.finish(edit self, replay: Replay) {
  if replay.book is :unknown(_) { @watch(replay.book, until: none) }
}

pub fn Aging.is_done(self) -> Bool { @measured.all(count => count == @fills.size) }

fn nanos(time: Timestamp) -> i128 {
  (seconds, fraction) = time.to_parts()
  i128(seconds) * 1_000_000_000 + fraction
}

fn measure(knowledge: Knowledge, side: Side, price: Price, after_ms: Horizon) -> Move {
  claim (result.status is :unknown) == (knowledge is :unknown(_))
  claim (result.gain is not none) == (result.status is :measured)

  // A buyer never shows a gain when everyone's price is below theirs, nor a seller when it's above.
  claim if knowledge is :known(book) and result.gain is some(gain) {
    if side is :buy {
      gain < 0 or any _, order in book.orders { order.price >= price }
    } else {
      gain < 0 or any _, order in book.orders { order.price <= price }
    }
  }

  :known(book) = knowledge else return Move { after_ms, status: :unknown }
  midpoint = midpoint_of(book) else return Move { after_ms, status: :one_sided }
  rise = midpoint - Ticks.units(10 * price)
  Move { after_ms, status: :measured, midpoint, gain: if side is :buy { rise } else { -rise } }
}

fn midpoint_of(book: Book) -> Ticks? {
  (bid, ask) = (try book.best_price(:buy), try book.best_price(:sell))
  Ticks.units(5 * (bid + ask))
}

pub data Found { fills: List<Fill>, has_more: Bool }

// Returns the first `limit` fills of these orders in a window.
pub fn find(
  state: State,
  market: Str,
  own: Set<Text>,
  window: Window,
  horizons: [Horizon],
  limit: Int,
) -> Found {
  var player = history.player_for(state, market, window)
    else return Found { fills: [], has_more: false }
  var aging = Aging(horizons), has_more = false
  is_at_end = player.play(state, (replay, next) => {
    aging.watch(replay.book, until: next.time)
    if Fill.of(replay, next) is some(fill)
        and own.has(fill.order)
        and window.includes(fill.seq, fill.time) {
      if aging.fills.size < limit { aging.add(fill) } else { has_more = true }
    }

    not (aging.is_done() and (has_more or window.ends_by(next.time)))
  })

  if is_at_end { aging.finish(player.replay) }
  Found { fills: aging.fills, has_more }
}
