// A plain exchange, written from the spec's words, that says what every answer should be. It keeps
// the whole book as one list after each moment, and shares only types with the service.
import random
import ./desk { amend, cancel, reduce, trade }
import ./events { Action, Order, Side }

pub const own: List<Text> = ["p", "q", "r"]
const names: List<Text> = ["p", "q", "r", "w", "x", "y", "z"]

pub type Delivery = only_a | only_b | both | neither | garbled_on_b

// An event, or a snapshot if it has no action. `orders` is the true book afterward, oldest first.
pub data Tick {
  seq: Int,
  second: Int,
  orders: List<Order>,
  action: Action? = none,
  delivery: Delivery = :both,
  joined: Text? = none,  // the order that went to the back of a line
}

// A day begins and ends with a snapshot. Many of its events share a second.
pub fn random_day(edit rng: random.Rng) -> List<Tick> {
  var day: List<Tick> = [Tick { seq: 0, second: 0, orders: [] }]
  for _ in 0..60 {
    last = day[day.size - 1]
    second = last.second + rng.below(3) / 2
    snapshot = Tick { seq: last.seq, second, orders: last.orders }
    day.push(if rng.below(6) == 0 { snapshot } else { random_event(edit rng, last, second) })
  }

  last = day[day.size - 1]
  day + [Tick { seq: last.seq, second: last.second + 1, orders: last.orders }]
}

fn random_event(edit rng: random.Rng, last: Tick, second: Int) -> Tick {
  delivery: Delivery = match rng.below(30) {
    0 => :neither
    1 => :garbled_on_b
    2..=9 => :only_a
    10..=17 => :only_b
    else => :both
  }

  var tick = Tick { seq: last.seq + 1, second, orders: last.orders, delivery }
  (name, price, quantity) = (names[rng.below(names.size)], 10 + rng.below(2), 1 + rng.below(4))
  at = tick.orders.find_where(order => order.order == name) else {
    order = Order {
      order: name,
      side: if rng.below(2) == 0 { :buy } else { :sell },
      price,
      quantity,
    }

    tick.orders.push(order)
    return Tick { ..tick, action: :add(order), joined: name }
  }

  was = last.orders[at]
  part = 1 + rng.below(was.quantity)
  (action, now) = match rng.below(7) {
    0 => (cancel(name), less(was, was.quantity))
    1 => (reduce(name, part), less(was, part))
    2 | 3 => (amend(name, price, quantity), some(Order { ..was, price, quantity }))
    else => (trade(name, part), less(was, part))
  }

  tick.action = action
  tick.orders.remove(at)
  order = now else return tick
  if order.quantity > was.quantity or order.price != was.price {
    tick.orders.push(order)
    tick.joined = name
  } else {
    tick.orders.insert(at, order)
  }

  tick
}

fn less(order: Order, part: Int) -> Order? {
  if part == order.quantity { none } else { Order { ..order, quantity: order.quantity - part } }
}

fn is_lost(tick: Tick) -> Bool { tick.delivery is :neither | :garbled_on_b }

// Whether nothing was lost between the last snapshot and this tick.
fn is_seen(day: [Tick], at: Int) -> Bool {
  day[at].action is none or (not is_lost(day[at]) and is_seen(day, at - 1))
}

// The book at a second before the day's last, unless a lost event may have come by then.
pub fn book_at(day: [Tick], second: Int) -> List<Order>? {
  at = try day.find_last_where(tick => tick.second <= second)
  if is_seen(day, at) and not is_lost(day[at + 1]) { day[at].orders } else { none }
}

pub fn line(orders: [Order], side: Side, price: Int) -> List<Order> {
  orders.filter(order => order.side == side and order.price == price)
}

pub fn total(orders: [Order]) -> Int { orders.sum(order => order.quantity) }

pub fn ahead_of(orders: [Order], name: Str) -> List<Order> {
  at = orders.find_where(order => order.order == name) else panic("it's waiting")
  line(orders[..at], orders[at].side, orders[at].price)
}

pub data Stay {
  seq: Int,
  second: Int,
  ahead: List<Order>,
  fills: List<Trade> = [],
  outcome: Text = "waiting",
}

pub fn stays(day: [Tick]) -> List<Stay> {
  var found = List<Stay>()
  for at, tick in day {
    if tick.joined is some(name) and own.has(name) and is_seen(day, at) {
      found.push(stay_from(day, at, name))
    }
  }

  found
}

fn stay_from(day: [Tick], start: Int, name: Str) -> Stay {
  var stay = Stay {
    seq: day[start].seq,
    second: day[start].second,
    ahead: ahead_of(day[start].orders, name),
  }

  for at in start + 1..day.size {
    tick = day[at]
    if is_lost(tick) { return Stay { ..stay, outcome: "unknown" } }
    if trade_at(day, at) is some(fill) and fill.order.order == name { stay.fills.push(fill) }
    if tick.joined == name { return Stay { ..stay, outcome: "requeued" } }
    if not tick.orders.any(order => order.order == name) {
      return Stay {
        ..stay,
        outcome: if tick.action is some(:trade(_)) { "filled" } else { "canceled" },
      }
    }
  }

  stay
}

pub data Trade { seq: Int, second: Int, order: Order, quantity: Int }

fn trade_at(day: [Tick], at: Int) -> Trade? {
  some(:trade(fill)) = day[at].action else return none
  order =
    day[at - 1].orders.first_where(order => order.order == fill.order) else panic("it was waiting")
  Trade { seq: day[at].seq, second: day[at].second, order, quantity: fill.quantity }
}

pub fn own_trades(day: [Tick]) -> List<Trade> {
  var found = List<Trade>()
  for at in 0..day.size {
    if trade_at(day, at) is some(fill) and own.has(fill.order.order) and is_seen(day, at) {
      found.push(fill)
    }
  }

  found
}

pub type Gain = measured(F64) | one_sided | unknown | pending

pub fn gain_after(day: [Tick], fill: Trade, seconds: Int) -> Gain {
  if fill.second + seconds >= day[day.size - 1].second { return :pending }
  orders = book_at(day, fill.second + seconds) else return :unknown
  bid = orders.filter(order => order.side is :buy).map(order => order.price).max()
    else return :one_sided
  ask = orders.filter(order => order.side is :sell).map(order => order.price).min()
    else return :one_sided
  (middle, paid) = (F64(bid + ask) / 2.0, F64(fill.order.price))
  :measured(if fill.order.side is :buy { middle - paid } else { paid - middle })
}
