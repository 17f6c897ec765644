// What the scenes share: the server, its clients, and short ways to write what recorders post.
// Times are in seconds after 14:30 on one day, and everything happens in the market ACME.
import json
import time { Timestamp }
import server/scenarios { Reply, TestClient, as_user }
import ./events { Action, Amendment, Cancellation, Decrease, Order, OrderId, Price, Quantity, Side }

pub const token_settings: List<Text> = [
  "RECORDER_TOKENS=rack:[REDACTED]",
  "ANALYST_TOKENS=ann:[REDACTED]",
]

pub fn recorder() -> TestClient {
  as_user("rack").with_header("authorization", "Bearer [REDACTED]")
}

pub fn analyst() -> TestClient {
  as_user("ann").with_header("authorization", "Bearer [REDACTED]")
}

pub const microsecond = 1000
pub const millisecond = 1_000_000
pub const second = 1000 * millisecond

pub fn at_nanos(nanos: Int) -> Timestamp { Timestamp.from_nanos(1_799_418_600 * second + nanos) }
pub fn at(seconds: Int) -> Timestamp { at_nanos(seconds * second) }

pub fn buy(order: OrderId, price: Price, quantity: Quantity) -> Order {
  Order { order, side: :buy, price, quantity }
}

pub fn sell(order: OrderId, price: Price, quantity: Quantity) -> Order {
  Order { order, side: :sell, price, quantity }
}

pub fn reduce(order: OrderId, quantity: Quantity) -> Action {
  :reduce(Decrease { order, quantity })
}

pub fn trade(order: OrderId, quantity: Quantity) -> Action { :trade(Decrease { order, quantity }) }
pub fn cancel(order: OrderId) -> Action { :cancel(Cancellation { order }) }

pub fn amend(order: OrderId, price: Price, quantity: Quantity) -> Action {
  :amend(Amendment { order, price, quantity })
}

// Each event is its number, its second and its action.
pub fn post_events(feed: Str, events: [(Int, Int, Action)]) -> Reply {
  post_timed_events(feed, events.map(((seq, seconds, action)) => (seq, at(seconds), action)))
}

pub fn post_timed_events(feed: Str, events: [(Int, Timestamp, Action)]) -> Reply {
  items = events.map(((seq, time, action)) => {
    "\{\"seq\":{seq},\"time\":\"{time}\",{json.encode(action).trim_prefix("\{")}"
  })

  recorder().post("/markets/ACME/feeds/{feed}/events", "\{\"events\":[{items.join(",")}]}")
}

data SnapshotBody is json.Json { seq: Int, time: Timestamp, orders: List<Order> }

pub fn post_snapshot(seq: Int, seconds: Int, orders: [Order]) -> Reply {
  post_timed_snapshot(seq, at(seconds), orders)
}

pub fn post_timed_snapshot(seq: Int, time: Timestamp, orders: [Order]) -> Reply {
  recorder().post("/markets/ACME/snapshots", json.encode(SnapshotBody { seq, time, orders }))
}

// Posts events on feed A, each at ten times its number in seconds.
pub fn record(first_seq: Int, actions: [Action]) {
  events = List.filled_by(actions.size, i => (first_seq + i, 10 * (first_seq + i), actions[i]))
  expect post_events("a", events).status() == 200
}

pub fn ask(path: Str) -> Reply { analyst().get("/markets/ACME/{path}") }

pub fn mark_own(orders: [Text]) {
  expect analyst()
      .post("/markets/ACME/own-orders", json.object().put("orders", orders).finish())
      .status()
    == 204
}

// Each of a list's items, as the given fields with spaces between them.
pub fn rows(reply: Reply, list: Str, fields: [Str]) -> List<Text> {
  List.filled_by(reply.int_at("{list}.size"), i => {
    fields.map(field => reply.json_at("{list}.{i}.{field}").replace(`"`, "")).join(" ")
  })
}
