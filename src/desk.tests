// What the scenes share: the server, its clients, and short ways to write what recorders post.
// Times are in seconds after 14:30 on one day, and the market is ACME unless another is given.
import json
import time { Timestamp }
import server/scenarios { Reply, TestClient, anonymous, as_user }
import ./events { Action, Amendment, Cancellation, Decrease, Order, OrderId, Price, Quantity, Side }
import ./main

pub const token_settings: List<Text> = [
  "RECORDER_TOKENS=rack:[REDACTED]",
  "ANALYST_TOKENS=ann:[REDACTED]",
]

pub fn with_server(scene: fn()) {
  scenarios.run(main.main, settings: token_settings.map(setting => setting[..]), scene)
}

pub fn recorder() -> TestClient {
  as_user("rack").with_header("authorization", "Bearer [REDACTED]")
}

pub fn analyst() -> TestClient {
  as_user("ann").with_header("authorization", "Bearer [REDACTED]")
}

// Its token was never issued.
pub fn forger() -> TestClient {
  anonymous().with_header("authorization", "Bearer [REDACTED]")
}

pub const microsecond = 1000
pub const millisecond = 1_000_000
pub const second = 1000 * millisecond

pub fn at_nanos(nanos: Int) -> Timestamp { Timestamp.from_nanos(1_799_418_600 * second + nanos) }
pub fn at_micros(micros: Int) -> Timestamp { at_nanos(micros * microsecond) }
pub fn at_ms(ms: Int) -> Timestamp { at_nanos(ms * millisecond) }
pub fn at(seconds: Int) -> Timestamp { at_nanos(seconds * second) }

pub fn buy(order: OrderId, price: Price, quantity: Quantity) -> Order {
  Order { order, side: :buy, price, quantity }
}

pub fn sell(order: OrderId, price: Price, quantity: Quantity) -> Order {
  Order { order, side: :sell, price, quantity }
}

// Buyers at one price, whose ids aren't in the order of the line.
pub fn long_line(size: Size) -> List<Order> { List.filled_by(size, i => buy("{size - i}", 100, 1)) }

pub fn reduce(order: OrderId, quantity: Quantity) -> Action {
  :reduce(Decrease { order, quantity })
}

pub fn trade(order: OrderId, quantity: Quantity) -> Action { :trade(Decrease { order, quantity }) }
pub fn cancel(order: OrderId) -> Action { :cancel(Cancellation { order }) }

pub fn amend(order: OrderId, price: Price, quantity: Quantity) -> Action {
  :amend(Amendment { order, price, quantity })
}

pub fn path_of(market: Str) -> Text { "/markets/{market.percent_encode()}" }

// Each event is its number, its second and its action.
pub fn post_events(feed: Str, events: [(Int, Int, Action)], market: Str = "ACME") -> Reply {
  post_timed_events(
    feed,
    events.map(((seq, seconds, action)) => (seq, at(seconds), action)),
    market,
  )
}

pub fn post_timed_events(
  feed: Str,
  events: [(Int, Timestamp, Action)],
  market: Str = "ACME",
) -> Reply {
  items = events.map(((seq, time, action)) => {
    "\{\"seq\":{seq},\"time\":\"{time}\",{json.encode(action).trim_prefix("\{")}"
  })

  recorder().post("{path_of(market)}/feeds/{feed}/events", "\{\"events\":[{items.join(",")}]}")
}

// Posts events on feed A, each at ten times its number in seconds.
pub fn record(first_seq: Int, actions: [Action]) {
  events = List.filled_by(actions.size, i => (first_seq + i, 10 * (first_seq + i), actions[i]))
  expect post_events("a", events).status() == 200
}

data SnapshotBody is json.Json { seq: Int, time: Timestamp, orders: List<Order> }

pub fn post_snapshot(seq: Int, seconds: Int, orders: [Order], market: Str = "ACME") -> Reply {
  post_timed_snapshot(seq, at(seconds), orders, market)
}

pub fn post_timed_snapshot(
  seq: Int,
  time: Timestamp,
  orders: [Order],
  market: Str = "ACME",
) -> Reply {
  recorder().post("{path_of(market)}/snapshots", json.encode(SnapshotBody { seq, time, orders }))
}

pub fn withdraw(seq: Int, seconds: Int, market: Str = "ACME") -> Reply {
  recorder().delete("{path_of(market)}/snapshots/{seq}/{at(seconds)}")
}

pub fn post_marks(orders: [Text], market: Str = "ACME") -> Reply {
  analyst().post("{path_of(market)}/own-orders", json.object().put("orders", orders).finish())
}

pub fn mark_own(orders: [Text], market: Str = "ACME") {
  expect post_marks(orders, market).status() == 204
}

pub fn unmark_own(order: Str, market: Str = "ACME") -> Reply {
  analyst().delete("{path_of(market)}/own-orders?order={order.percent_encode()}")
}

pub fn ask(path: Str, market: Str = "ACME") -> Reply { analyst().get("{path_of(market)}/{path}") }

// Each of a list's items, as the given fields with spaces between them.
pub fn rows(reply: Reply, list: Str, fields: [Str]) -> List<Text> {
  List.filled_by(reply.int_at("{list}.size"), i => {
    fields.map(field => reply.json_at("{list}.{i}.{field}").replace(`"`, "")).join(" ")
  })
}

pub fn book_at(seconds: Int) -> Reply { ask("book?at={at(seconds)}") }

// The status of the book at an instant, or the reason if it's unknown.
pub fn verdict_at(seconds: Int) -> Text {
  reply = book_at(seconds)
  reply.text_at(if reply.text_at("status") == "unknown" { "reason" } else { "status" })
}

// Whether these orders, from the front, are the line at the best bid.
pub fn is_shown(line: [Order], seconds: Int) -> Bool {
  shown = json.parse(book_at(seconds).body).at("book").at("bids").item(0).at("orders")
  shown.items().map(it => it.at("order").text()) == line.map(it => it.order)
}

// How many ids /statistics says are marked, and how many of those have no placement.
pub fn own_order_counts(query: Str) -> (Int, Int) {
  reply = ask("statistics?{query}")
  (reply.int_at("own_orders.marked"), reply.int_at("own_orders.without_placement"))
}

// Whether it's a 400 that names this parameter or field.
pub fn is_refused_for(reply: Reply, name: Str) -> Bool {
  reply.status() == 400
    and reply.text_at("field") == name
    and reply.text_at("message").starts_with("{name}: ")
}
