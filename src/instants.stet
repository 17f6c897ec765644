// The routes that show a market as it stood at one instant.
import json { Json }
import time { Timestamp }
import server/http { Request }
import ./access { Analyst }
import ./book { Book }
import ./history
import ./levels { LevelCount, Levels }
import ./markets { Market }
import ./queue { Queue }
import ./replay { Reason }
import ./routes
import ./state { database, State }

pub fn add_routes(edit router: http.Router<Text>) {
  routes.read(edit router, "GET /markets/:market*/book", show_book)
  routes.read(edit router, "GET /markets/:market*/queue", show_queue)
}

// A book is provisional if nothing later has been recorded, so more events may be on their way.
type Status = known | provisional | unknown

// `seq` is the last event that was applied. An unknown book has a reason, and no `book`.
data Instant<T> { status: Status, seq: Int?, reason: Reason?, book: T? }
Instant<T: Json> is Json

fn instant<T: Owned>(state: State, market: Str, at: Timestamp?, show: fn(Book) -> T) -> Instant<T> {
  markets.check_exists(state, market)
  stood = history.play_until(state, market, at)
    else return Instant { status: :unknown, seq: none, reason: :no_snapshot, book: none }

  seq = stood.replay.seq
  match stood.replay.book {
    :unknown(reason) => Instant { status: :unknown, seq, reason, book: none }
    :known(book) => {
      status: Status = if stood.is_at_end { :provisional } else { :known }
      Instant { status, seq, reason: none, book: show(book) }
    }
  }
}

data BookQuery is http.Query { at: Timestamp?, levels: LevelCount = 10 }

fn show_book(_: Analyst, request: Request, market: Market, query: BookQuery) -> Instant<Levels> {
  database.read(request, state => {
    instant(state, market.text, query.at, book => levels.best(book, query.levels))
  })
}

data QueueQuery is http.Query { at: Timestamp? }

fn show_queue(
  analyst: Analyst,
  request: Request,
  market: Market,
  query: QueueQuery,
) -> Instant<Queue> {
  database.read(request, state => {
    own = state.own_orders_in(analyst, market.text)
    instant(state, market.text, query.at, book => queue.of(book, own))
  })
}
