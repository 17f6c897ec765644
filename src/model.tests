// A plain exchange, written from the spec's words, that makes up a day and says what can be known
// of it. It keeps the whole book as one list after each moment, and shares only the types of
// events with the service. Its times are in nanoseconds.
import random
import ./desk { amend, cancel, reduce, second, trade }
import ./events { Action, Order, Side }

pub const own: List<Text> = ["p", "q", "r"]
const names: List<Text> = ["p", "q", "r", "w", "x", "y", "z"]
pub const prices: List<Int> = [10, 11]

pub type Delivery = only_a | only_b | both | neither | garbled_on_b

// An event, or a snapshot if it has no action. `orders` is the true book afterward, oldest first.
pub data Tick {
  seq: Int,
  time: Int,
  orders: List<Order>,
  action: Action? = none,
  delivery: Delivery = :both,
  joined: Text? = none,  // the order that went to the back of a line
}

// A day begins and ends with a snapshot. Many of its events share a second.
pub fn random_day(edit rng: random.Rng) -> List<Tick> {
  var day: List<Tick> = [Tick { seq: 0, time: 0, orders: [] }]
  for _ in 0..60 {
    last = day[day.size - 1]
    time = last.time + rng.below(3) / 2 * second
    snapshot = Tick { seq: last.seq, time, orders: last.orders }
    day.push(if rng.below(6) == 0 { snapshot } else { random_event(edit rng, last, time) })
  }

  last = day[day.size - 1]
  day + [Tick { seq: last.seq, time: last.time + second, orders: last.orders }]
}

fn random_event(edit rng: random.Rng, last: Tick, time: Int) -> Tick {
  delivery: Delivery = match rng.below(30) {
    0 => :neither
    1 => :garbled_on_b
    2..=9 => :only_a
    10..=17 => :only_b
    else => :both
  }

  var tick = Tick { seq: last.seq + 1, time, orders: last.orders, delivery }
  (name, price, quantity) =
    (names[rng.below(names.size)], prices[rng.below(prices.size)], 1 + rng.below(4))
  at = tick.orders.find_where(order => order.order == name) else {
    order = Order {
      order: name,
      side: if rng.below(2) == 0 { :buy } else { :sell },
      price,
      quantity,
    }

    tick.orders.push(order)
    return Tick { ..tick, action: :add(order), joined: name }
  }

  was = last.orders[at]
  part = 1 + rng.below(was.quantity)
  (action, now) = match rng.below(7) {
    0 => (cancel(name), less(was, was.quantity))
    1 => (reduce(name, part), less(was, part))
    2 | 3 => (amend(name, price, quantity), some(Order { ..was, price, quantity }))
    else => (trade(name, part), less(was, part))
  }

  tick.action = action
  tick.orders.remove(at)
  order = now else return tick
  if order.quantity > was.quantity or order.price != was.price {
    tick.orders.push(order)
    tick.joined = name
  } else {
    tick.orders.insert(at, order)
  }

  tick
}

fn less(order: Order, part: Int) -> Order? {
  if part == order.quantity { none } else { Order { ..order, quantity: order.quantity - part } }
}

// Why the book can't be followed from the tick before into this one, if it can't.
pub fn flaw(day: [Tick], at: Int) -> Text? {
  match (try day.get(at)).delivery {
    :neither => "missing_event"
    :garbled_on_b => "disputed_event"
    :only_a | :only_b | :both => none
  }
}

// Whether there's been no flaw between the last snapshot and this tick.
pub fn is_seen(day: [Tick], at: Int) -> Bool {
  day[at].action is none or (at > 0 and flaw(day, at) is none and is_seen(day, at - 1))
}

// The positions of the ticks that were seen.
pub fn seen(day: [Tick]) -> List<Int> {
  List.filled_by(day.size, at => Int(at)).filter(at => is_seen(day, at))
}

// `tick` is the last that was seen by some time. It has no orders if there's a `reason` to doubt
// it.
pub data Sight { status: Text, reason: Text? = none, tick: Tick? = none }

pub fn sight_at(day: [Tick], time: Int) -> Sight {
  at = seen(day).filter(at => day[at].time <= time).max()
    else return Sight { status: "unknown", reason: "no_snapshot" }
  if flaw(day, at + 1) is some(reason) {
    return Sight { status: "unknown", reason, tick: Tick { ..day[at], orders: [] } }
  }

  Sight { status: if at == day.size - 1 { "provisional" } else { "known" }, tick: day[at] }
}

pub fn line(orders: [Order], side: Side, price: Int) -> List<Order> {
  orders.filter(order => order.side == side and order.price == price)
}

pub fn total(orders: [Order]) -> Int { orders.sum(order => order.quantity) }

// A waiting order, and the two parts of its line.
pub data Place { order: Order, ahead: List<Order>, behind: List<Order> }

pub fn place_of(orders: [Order], name: Str) -> Place {
  at = orders.find_where(order => order.order == name) else panic("it's waiting")
  order = orders[at]
  Place {
    order,
    ahead: line(orders[..at], order.side, order.price),
    behind: line(orders[at + 1..], order.side, order.price),
  }
}

pub data Stay {
  seq: Int,
  time: Int,
  place: Place,
  fills: List<Trade> = [],
  outcome: Text = "waiting",
  ended: Int? = none,
}

pub fn stays(day: [Tick]) -> List<Stay> {
  var found = List<Stay>()
  for at in seen(day) {
    if day[at].joined is some(name) and own.has(name) { found.push(stay_from(day, at, name)) }
  }

  found
}

fn stay_from(day: [Tick], start: Int, name: Str) -> Stay {
  first = day[start]
  var stay = Stay { seq: first.seq, time: first.time, place: place_of(first.orders, name) }
  for at in start + 1..day.size {
    tick = day[at]
    if flaw(day, at) is not none { return Stay { ..stay, outcome: "unknown" } }
    if trade_at(day, at) is some(fill) and fill.order.order == name { stay.fills.push(fill) }
    if tick.joined == name {
      return Stay { ..stay, outcome: "requeued", ended: tick.time }
    }

    if not tick.orders.any(order => order.order == name) {
      outcome = if tick.action is some(:trade(_)) { "filled" } else { "canceled" }
      return Stay { ..stay, outcome, ended: tick.time }
    }
  }

  stay
}

pub data Trade { seq: Int, time: Int, order: Order, quantity: Int }

fn trade_at(day: [Tick], at: Int) -> Trade? {
  some(:trade(fill)) = day[at].action else return none
  order = place_of(day[at - 1].orders, fill.order).order
  Trade { seq: day[at].seq, time: day[at].time, order, quantity: fill.quantity }
}

pub fn own_trades(day: [Tick]) -> List<Trade> {
  seen(day).filter_map(at => trade_at(day, at)).filter(fill => own.has(fill.order.order))
}
