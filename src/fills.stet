// The firm's fills, and how the price moved after each.
import json { Json }
import time { Timestamp }
import ./book { Book }
import ./events { Event, Position, Price, Side }
import ./replay { Knowledge, Replay }
import ./times { nanos }

// How long after a fill the price is looked at, in milliseconds.
pub type Horizon = Int where it >= 0

// A midpoint may lie halfway between two prices.
pub type Ticks = Decimal(1)

pub type MoveStatus =
  | measured
  | one_sided  // A side of the book was empty, so it had no midpoint.
  | unknown    // The book was unknown.
  | pending    // The record doesn't reach that far yet.

// `gain` is how far the midpoint is from the fill's price, and is positive in the firm's favor.
pub data Move {
  after_ms: Horizon,
  status: MoveStatus,
  midpoint: Ticks? = none,
  gain: Ticks? = none,
}

// There's a move for each horizon. With a head start, a fill may be `taken_from` another firm's
// order.
pub data Fill {
  order: Text,
  seq: Int,
  time: Timestamp,
  side: Side,
  price: Price,
  quantity: Int,
  taken_from: Text? = none,
  moves: List<Move> = [],
  placed: Position? = none,  // where its placement really joined, if that's being followed
}

pub Fill is Json { skip placed }

// Returns the next event as a fill, if it's a trade.
pub fn Fill.of(replay: Replay, next: Event) -> Fill? {
  // No trade inside a gap is a fill. Any other is, at the price that its order was waiting at.
  claim (result is not none) == (replay.book is :known(_) and next.action is :trade(_))
  claim if result is some(fill) {
    fill.seq == replay.seq + 1
      and fill.time == next.time
      and next.action is :trade(trade)
      and fill.order == trade.order
      and fill.quantity == trade.quantity
      and replay.book is :known(book)
      and book.orders.get(fill.order) is some(order)
      and fill.side == order.side
      and fill.price == order.price
  }

  :known(book) = replay.book else return none
  :trade(trade) = next.action else return none
  order = book.orders[trade.order]
  Fill {
    order: trade.order,
    seq: replay.seq + 1,
    time: next.time,
    side: order.side,
    price: order.price,
    quantity: trade.quantity,
  }
}

// Measures each fill that it's given, as the replay passes each horizon.
pub type Aging {
  pub readonly horizons: List<Horizon>,
  pub readonly fills: List<Fill> = [],

  // For each horizon, how many fills have been measured. They come due in the order they were made.
  measured: List<Size>,
}
  claim @measured.size == @horizons.size
  claim every count in @measured { count <= @fills.size }
  claim every fill in @fills { has_moves_for(fill, @horizons) }
  claim every j in 0..@fills.size {
    every i in 0..j { nanos(@fills[i].time) <= nanos(@fills[j].time) }
  }
  claim every at, fill in @fills {
    every i, move in fill.moves {
      (move.status is :pending) == (at >= (@measured.get(i) else 0))
    }
  }

// There's a move for each horizon, and only one that was measured has a gain.
pub spec fn has_moves_for(fill: Fill, horizons: [Horizon]) -> Bool {
  fill.moves.size == horizons.size and every i, move in fill.moves {
    move.after_ms == horizons[i] and (move.gain is not none) == (move.status is :measured)
  }
}

// The instant whose book a move is about, in nanoseconds.
spec fn due(fill: Fill, after_ms: Int) -> Int { nanos(fill.time) + after_ms * 1_000_000 }

// No fill is later than `now`, and the moves that are pending are just those due from then on.
pub spec fn Aging.is_up_to(self, now: Timestamp) -> Bool {
  every fill in @fills {
    nanos(fill.time) <= nanos(now) and every move in fill.moves {
      (move.status is :pending) == (due(fill, move.after_ms) >= nanos(now))
    }
  }
}

pub fn Aging.new(horizons: [Horizon]) -> Aging {
  claim result.horizons == horizons and result.fills.is_empty()

  Aging { horizons, measured: List.filled(horizons.size, 0) }
}

// Takes the fills from a trade at `now`.
pub fn Aging.add_all(edit self, take fills: List<Fill>, now: Timestamp) {
  proved require @is_up_to(now) and every fill in fills { fill.time == now }
  claim @is_up_to(now) and @horizons == old @horizons

  for fill in take fills { @add(fill) }
}

fn Aging.add(edit self, take fill: Fill) {
  proved require @is_up_to(fill.time)
  claim @is_up_to(old fill.time) and @horizons == old @horizons
  claim @fills.size == old @fills.size + 1 and @fills[..old @fills.size] == old @fills
  claim is_same_trade(old fill, @fills[old @fills.size])

  fill.moves = @horizons.map(after_ms => Move { after_ms, status: :pending })
  @fills.push(fill)
}

spec fn is_same_trade(was: Fill, now: Fill) -> Bool { now == Fill { ..was, moves: now.moves } }

// Takes a replay whose book stood until just before `until`, or for good if that's none.
pub fn Aging.watch(edit self, replay: Replay, until: Timestamp?) {
  proved require @is_up_to(replay.time)
  proved require if until is some(end) { replay.time <= end }
  claim if until is some(end) { @is_up_to(end) }
  claim @horizons == old @horizons and is_aged(old @fills, @fills, replay, until)

  spec before = @fills
  for i, horizon in @horizons {
    invariant @measured.size == @horizons.size
    invariant is_aged_so_far(before, @fills, old @measured, @measured, replay.book)
    invariant every k in 0..i {
      @measured[k] == @fills.size or not is_due(before[@measured[k]], @horizons[k], until)
    }

    while @measured[i] < @fills.size {
      invariant is_aged_so_far(before, @fills, old @measured, @measured, replay.book)
      invariant every k in 0..i {
        @measured[k] == @fills.size or not is_due(before[@measured[k]], @horizons[k], until)
      }

      invariant every k in 0..@measured.size {
        every at in (old @measured)[k]..@measured[k] { is_due(before[at], @horizons[k], until) }
      }

      edit fill = @fills[@measured[i]]
      if until is some(end) and nanos(fill.time) + i128(horizon) * 1_000_000 >= nanos(end) { break }
      fill.moves[i] = measure(replay.book, fill.side, fill.price, horizon)
      @measured[i] += 1
    }
  }
}

spec fn is_due(fill: Fill, after_ms: Int, until: Timestamp?) -> Bool {
  if until is some(end) { due(fill, after_ms) < nanos(end) } else { true }
}

// Each move that fell due while the replay's book stood is taken from that book, and no other
// changes.
spec fn is_aged(before: [Fill], after: [Fill], replay: Replay, until: Timestamp?) -> Bool {
  after.size == before.size and every at, fill in before {
    is_same_trade(fill, after[at])
      and after[at].moves.size == fill.moves.size
      and every i, move in fill.moves {
        if nanos(replay.time) <= due(fill, move.after_ms) and is_due(fill, move.after_ms, until) {
          after[at].moves[i] == measure(replay.book, fill.side, fill.price, move.after_ms)
        } else {
          after[at].moves[i] == move
        }
      }
  }
}

// At each horizon, the fills between the counts `from` and `to` are measured, and no others.
spec fn is_aged_so_far(
  before: [Fill],
  after: [Fill],
  from: [Size],
  to: [Size],
  book: Knowledge,
) -> Bool {
  after.size == before.size
    and from.size == to.size
    and (every i in 0..to.size { from[i] <= to[i] <= after.size })
    and every at, fill in before {
      is_same_trade(fill, after[at])
        and after[at].moves.size == to.size
        and fill.moves.size == to.size
        and every i, move in fill.moves {
          if from[i] <= at < to[i] {
            after[at].moves[i] == measure(book, fill.side, fill.price, move.after_ms)
          } else {
            after[at].moves[i] == move
          }
        }
    }
}

// Takes the book as it was left when the record ran out. A provisional book measures nothing.
pub fn Aging.finish(edit self, replay: Replay) {
  proved require @is_up_to(replay.time)
  claim @horizons == old @horizons
  claim if replay.book is :unknown(_) {
    is_aged(old @fills, @fills, replay, none)
  } else {
    @fills == old @fills
  }

  if replay.book is :unknown(_) { @watch(replay, until: none) }
}

pub fn Aging.is_done(self) -> Bool {
  claim if result {
    every fill in @fills { fill.moves.all(move => move.status is not :pending) }
  }

  @measured.all(count => count == @fills.size)
}

fn measure(knowledge: Knowledge, side: Side, price: Price, after_ms: Horizon) -> Move {
  claim result.after_ms == after_ms and result.status is not :pending
  claim (result.status is :unknown) == (knowledge is :unknown(_))
  claim (result.gain is not none) == (result.status is :measured)

  // With orders on both sides, it's measured from halfway between the best of each.
  claim if knowledge is :known(book) {
    if book.best_price(:buy) is some(bid) and book.best_price(:sell) is some(ask) {
      rise = 5 * (bid + ask) - 10 * price
      result.midpoint?.units == 5 * (bid + ask)
        and result.gain?.units == if side is :buy { rise } else { -rise }
    } else {
      result.status is :one_sided
    }
  }

  // A buyer never shows a gain when everyone's price is below theirs, nor a seller when it's above.
  claim if knowledge is :known(book) and result.gain is some(gain) {
    if side is :buy {
      gain < 0 or any _, order in book.orders { order.price >= price }
    } else {
      gain < 0 or any _, order in book.orders { order.price <= price }
    }
  }

  :known(book) = knowledge else return Move { after_ms, status: :unknown }
  midpoint = midpoint_of(book) else return Move { after_ms, status: :one_sided }
  rise = midpoint - Ticks.units(10 * price)
  Move { after_ms, status: :measured, midpoint, gain: if side is :buy { rise } else { -rise } }
}

fn midpoint_of(book: Book) -> Ticks? {
  (bid, ask) = (try book.best_price(:buy), try book.best_price(:sell))
  Ticks.units(5 * (bid + ask))
}
