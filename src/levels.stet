// A book's best prices, each with its line, as /book shows them.
import json { Json }
import ./book { Book, Resting, Standing, is_oldest_first }
import ./events { Side }

pub type LevelCount = Int where it >= 1

pub data Levels is Json { bids: List<Level>, asks: List<Level> }
pub data Level { price: Int, quantity: Int, orders: List<Waiting> }
pub data Waiting { order: Text, quantity: Int }

pub fn best(book: Book, count: LevelCount) -> Levels {
  claim are_best(result.bids, book.orders, :buy, count)
  claim are_best(result.asks, book.orders, :sell, count)

  standings = book.standings()
  Levels {
    bids: best_on_side(book, standings, :buy, count),
    asks: best_on_side(book, standings, :sell, count),
  }
}

// These are the side's `count` best prices, from the best down, or all of them if it has fewer.
spec fn are_best(levels: [Level], orders: Map<Text, Resting>, side: Side, count: Int) -> Bool {
  levels.size <= count
    and (every level in levels { is_line(level, orders, side) })
    and (every i in 1..levels.size { is_better(side, levels[i - 1].price, levels[i].price) })
    and every _, order in orders {
      order.side != side
        or levels.any(level => level.price == order.price)
        or (levels.size == count and levels.all(level => is_better(side, level.price, order.price)))
    }
}

spec fn is_better(side: Side, price: Int, other: Int) -> Bool {
  if side is :buy { price > other } else { price < other }
}

// A level lists just the orders that wait at its price, from the front, and its quantity is their
// sum.
spec fn is_line(level: Level, orders: Map<Text, Resting>, side: Side) -> Bool {
  line = level.orders
  line.size > 0
    and level.quantity == line.sum(it => it.quantity)
    and (every listed in line {
      orders.get(listed.order) is some(it)
        and it.side == side
        and it.price == level.price
        and it.quantity == listed.quantity
    })
    and (every id, it in orders {
      if it.side == side and it.price == level.price { line.any(listed => listed.order == id) }
    })
    and every i in 1..line.size { ticket_of(orders, line[i - 1]) < ticket_of(orders, line[i]) }
}

spec fn ticket_of(orders: Map<Text, Resting>, listed: Waiting) -> Int {
  orders.get(listed.order)?.ticket else 0
}

fn best_on_side(book: Book, standings: [Standing], side: Side, count: LevelCount) -> List<Level> {
  proved require book.is_listed_in(standings)
  claim are_best(result, book.orders, side, count)

  on_side = standings.filter(it => it.order.side == side)
  lines = on_side.group_by(it => it.order.price)
  prove every price, line in lines { is_whole_line(line, book, side, price) } by {
    filtering_gives_line(book, standings, side, price)
  }

  prices = lines.keys().sorted_by(price => side.rank(price))
  prove every price in prices { lines.has(price) }
  prove every standing in standings {
    standing.order.side != side or lines.has(standing.order.price)
  }

  prove every _, order in book.orders { order.side != side or lines.has(order.price) }
  prove every _, order in book.orders { order.side != side or prices.has(order.price) }
  prove every j in 0..prices.size {
    every i in 0..j { is_better(side, prices[i], prices[j]) }
  }

  levels = prices.first_items(count).map(price => level_of(book, side, price, lines[price]))
  prove every i in 0..levels.size {
    levels[i].price == prices[i] and is_line(levels[i], book.orders, side)
  }

  levels
}

fn level_of(book: Book, side: Side, price: Int, line: [Standing]) -> Level {
  proved require line.size > 0 and is_whole_line(line, book, side, price)
  claim result.price == price and is_line(result, book.orders, side)

  Level {
    price,
    quantity: book.depth(side, price).quantity,
    orders: line.map(it => Waiting { order: it.id, quantity: it.order.quantity }),
  }
}

// What `is_line` says of a level, for the standings that it's made from.
spec fn is_whole_line(line: [Standing], book: Book, side: Side, price: Int) -> Bool {
  line.sum(it => it.order.quantity)
      == book.orders.values()
        .sum(it => if it.side == side and it.price == price { it.quantity } else { 0 })
    and (every it in line {
      book.orders.get(it.id) == it.order and it.order.side == side and it.order.price == price
    })
    and (every id, it in book.orders {
      if it.side == side and it.price == price { line.any(listed => listed.id == id) }
    })
    and is_oldest_first(line)
}

proof fn filtering_gives_line(book: Book, standings: [Standing], side: Side, price: Int) {
  require book.is_listed_in(standings)
  claim is_whole_line(
    standings.filter(it => it.order.side == side).filter(it => it.order.price == price),
    book,
    side,
    price,
  )

  on_side = standings.filter(it => it.order.side == side)
  filter_keeps_order(standings, it => it.order.side == side)
  filter_keeps_order(on_side, it => it.order.price == price)
  filter_sum(on_side, it => it.order.price == price, it => it.order.quantity)
  filter_sum(
    standings,
    it => it.order.side == side,
    it => if it.order.price == price { it.order.quantity } else { 0 },
  )
  permutation_sum(
    standings.map(it => it.order),
    book.orders.values(),
    it => if it.side == side and it.price == price { it.quantity } else { 0 },
  )
  prove standings
      .map(it => it.order)
      .sum(it => if it.side == side and it.price == price { it.quantity } else { 0 })
    == standings.sum(it => if it.order.side == side and it.order.price == price {
      it.order.quantity
    } else {
      0
    })
}

proof fn filter_keeps_order(standings: [Standing], keeps: fn(Standing) -> Bool) {
  require is_oldest_first(standings)
  claim is_oldest_first(standings.filter(keeps))

  if standings.size > 0 { filter_keeps_order(standings[..standings.size - 1], keeps) }
}
