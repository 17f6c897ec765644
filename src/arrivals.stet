// When each placement would have arrived with a head start.
import time { Timestamp }
import ./book { Book }
import ./events { Position, Price, Side }
import ./history
import ./pages { Page }
import ./placements { Placement, Tracker, is_sound }
import ./replay { Knowledge }
import ./state { State }
import ./times

// How much sooner every placement arrives, in microseconds.
pub type HeadStart = Int where 0 <= it <= 1_000_000

// A placement as it really went. With the head start, it's there for the events after `position`.
pub data Arrival { real: Placement, position: Position }

// Every placement in the market, in the order that they really joined.
pub fn find(state: State, market: Str, own: Set<Text>, head_start: HeadStart) -> List<Arrival> {
  claim every it in result { is_sound(it.real) }

  var player = history.player_for(state, market) else return []
  var tracker = Tracker(own), page = Page.whole()
  var obstacles = Obstacles(Position { time: player.replay.time, seq: player.replay.seq })
  var positions = List<Position>()  // for each of `tracker.placements`
  is_at_end = player.play(state, (replay, next) => {
    invariant tracker.keeps_up_with(player.replay)

    obstacles.watch(replay.book, replay.seq, next.time)
    tracker.watch(replay, next, edit page)
    if tracker.placements.get(positions.size) is some(begun) {
      positions.push(arrival(begun, head_start, obstacles.clear_since(begun.side, begun.price)))
    }

    true
  })

  if is_at_end { tracker.finish(player.replay) }
  List.filled_by(positions.size, i => Arrival {
    real: tracker.placements[i],
    position: positions[i],
  })
}

fn arrival(real: Placement, head_start: HeadStart, clear_since: Position) -> Position {
  // It arrives when it was asked to, unless its way wasn't clear by then.
  claim if nanos_of(clear_since.time) > nanos_of(real.time) - 1000 * head_start {
    result == clear_since
  } else {
    nanos_of(result.time) == nanos_of(real.time) - 1000 * head_start and result.seq >= real.seq
  }

  // It's never before its way was clear, or after it really joined, which is where 0 leaves it.
  claim result >= clear_since
  claim if clear_since <= Position { time: real.time, seq: real.seq } {
    result <= Position { time: real.time, seq: real.seq }
      and (head_start > 0 or result == Position { time: real.time, seq: real.seq })
  }

  time = times.earlier_by(real.time, head_start) else return clear_since

  // Its own number puts it after an earlier instant's events, or with 0, just where it was.
  max(Position { time, seq: real.seq }, clear_since)
}

spec fn nanos_of(time: Timestamp) -> Int { time.to_parts().0 * 1_000_000_000 + time.to_parts().1 }

// Whether a placement `arrived` later than was asked.
pub fn is_cut_short(placement: Placement, head_start: HeadStart) -> Bool {
  placement.arrived != times.earlier_by(placement.time, head_start)
}

// What has stood in the way of an earlier arrival: a gap, or the other side's best price.
type Obstacles { known_since: Position, bids: BestPrices, offers: BestPrices }

fn Obstacles.new(start: Position) -> Obstacles {
  Obstacles { known_since: start, bids: BestPrices {}, offers: BestPrices {} }
}

// Takes the book after event `seq`, which stood until the next step of the replay, at `time`.
fn Obstacles.watch(edit self, knowledge: Knowledge, seq: Int, time: Timestamp) {
  // A gap is in every order's way. A known book is in the way of just those that it would cross.
  claim every side: Side {
    every price: Price {
      since = @clear_since(side, price)
      match knowledge {
        :unknown(_) => since.time == time and since.seq == seq
        :known(book) => if is_crossed(book, side, price) {
          since.time == time and since.seq == seq + 1
        } else {
          since == (old self).clear_since(side, price)
        }
      }
    }
  }

  :known(book) = knowledge else {
    self = Obstacles(Position { time, seq })
    return
  }

  // If that step is a snapshot, the book stands on, and the next call replaces this.
  until = Position { time, seq: seq + 1 }
  if book.best_price(:buy) is some(bid) { @bids.add(Side.buy.rank(bid), until) }
  if book.best_price(:sell) is some(offer) { @offers.add(Side.sell.rank(offer), until) }
}

spec fn is_crossed(book: Book, side: Side, price: Int) -> Bool {
  any _, other in book.orders {
    other.side != side and if side is :buy { other.price <= price } else { other.price >= price }
  }
}

// Since when the book has been known, with no order on the other side at or through this price.
fn Obstacles.clear_since(self, side: Side, price: Int) -> Position {
  crossed_until = match side {
    :buy => @offers.last_as_good_as(Side.sell.rank(price))
    :sell => @bids.last_as_good_as(Side.buy.rank(price))
  }

  crossed_until else @known_since
}

// One side's past best prices, oldest first. Each is dropped once a later one is as good.
type BestPrices { past: List<BestPrice> = [] }
  claim every j in 0..@past.size {
    every i in 0..j { @past[i].rank < @past[j].rank }
  }

data BestPrice { rank: Int, until: Position }

fn BestPrices.add(edit self, rank: Int, until: Position) {
  claim every asked: Int {
    @last_as_good_as(asked)
      == if rank <= asked { some(until) } else { (old self).last_as_good_as(asked) }
  }

  while @past.last() is some(last) and last.rank >= rank {
    invariant every i in @past.size..old @past.size { (old @past)[i].rank >= rank }

    _ = @past.pop()
  }

  @past.push(BestPrice { rank, until })
}

// When the side last had a price of this rank or better.
fn BestPrices.last_as_good_as(self, rank: Int) -> Position? {
  @past.get(@past.partition_point(it => it.rank <= rank) - 1)?.until
}
