// The routes that show a market as it stood at one instant.
import error
import json { Json }
import time { Timestamp }
import server/http { Request }
import server/verbs { Verbs }
import ./access { Analyst }
import ./book { Book }
import ./events { MarketName, Order, Side }
import ./history
import ./replay { Reason }
import ./state { database, State }

pub fn add_routes(edit router: http.Router<Text>) {
  router.read("GET /markets/:market/book", show_book)
}

// A book is provisional if nothing later has been recorded, so more events may be on their way.
type Status = known | provisional | unknown

// `seq` is the last event that was applied. An unknown book has a reason, and no `book`.
data Instant<T> { status: Status, seq: Int?, reason: Reason?, book: T? }
Instant<T: Json> is Json

fn instant<T: Owned>(state: State, market: Str, at: Timestamp?, show: fn(Book) -> T) -> Instant<T> {
  if not history.has_market(state, market) { fail error.not_found() }
  played = history.play_until(state, market, at)
    else return Instant { status: :unknown, seq: none, reason: :no_snapshot, book: none }

  seq = played.replay.seq
  match played.replay.book {
    :unknown(reason) => Instant { status: :unknown, seq, reason, book: none }
    :known(book) => {
      status: Status = if played.is_at_end { :provisional } else { :known }
      Instant { status, seq, reason: none, book: show(book) }
    }
  }
}

type LevelCount = Int where it >= 1
data BookQuery is http.Query { at: Timestamp?, levels: LevelCount = 10 }

data Levels is Json { bids: List<Level>, asks: List<Level> }
data Level { price: Int, quantity: Int, orders: List<Waiting> }
data Waiting { order: Text, quantity: Int }

fn show_book(
  _: Analyst,
  request: Request,
  market: MarketName,
  query: BookQuery,
) -> Instant<Levels> {
  database.read(request, state => instant(state, market, query.at, book => {
    orders = book.in_line_order()
    Levels {
      bids: best_levels(book, orders, :buy, query.levels),
      asks: best_levels(book, orders, :sell, query.levels),
    }
  }))
}

fn best_levels(book: Book, orders: [Order], side: Side, count: LevelCount) -> List<Level> {
  lines = orders.filter(order => order.side == side).group_by(order => order.price)
  prices = lines.keys().sorted_by(price => if side is :buy { -price } else { price })
  prices.first_items(count).map(price => Level {
    price,
    quantity: book.depth(side, price).quantity,
    orders: lines[price].map(order => Waiting { order: order.order, quantity: order.quantity }),
  })
}
