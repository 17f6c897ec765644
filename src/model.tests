// A plain exchange, written from the spec's words, that makes up a day and says what can be known
// of it. It keeps the whole book as one list after each moment, and shares only the types of
// events with the service. Its times are in nanoseconds.
import random
import ./desk { amend, buy, cancel, microsecond, millisecond, reduce, second, trade }
import ./events { Action, Feed, Order, Side }

pub const own: List<Text> = ["p", "q", "r"]
const names: List<Text> = ["p", "q", "r", "v", "w", "x", "y", "z"]
pub const prices: List<Int> = [-3, 0, 9, 10, 11]

// Many ticks share an instant, and the rest often fall on a horizon, or a nanosecond off one.
const pauses: List<Int> = [0, 0, 0, 0, 1, millisecond - 1, millisecond, millisecond, second]

pub type Delivery =
  | only_a
  | only_b
  | both
  | neither
  | garbled_on_b
  | mistimed(on: Feed, time: Int)  // That feed's copy has this time, and the other's is true.
  | replaced(Action)  // Both feeds give this in place of what happened, and it can't be true.

// An event, or a snapshot if it has no action. `orders` is the true book afterward, oldest first.
pub data Tick {
  seq: Int,
  time: Int,  // as it's posted, which may be out of order
  orders: List<Order>,
  action: Action? = none,
  delivery: Delivery = :both,
  joined: Text? = none,        // the order that went to the back of a line
  differs: Bool = false,       // whether it's a snapshot that the events don't lead to
  is_overtaken: Bool = false,  // whether it's a snapshot that an earlier one has moved past
}

pub fn Tick.time_on(self, feed: Feed) -> Int {
  if @delivery is :mistimed(on, time) and on == feed { time } else { @time }
}

// A day may begin and end with a snapshot, an event or a gap. One with few prices has long lines.
pub fn random_day(edit rng: random.Rng) -> List<Tick> {
  traded = prices[rng.below(prices.size)..]
  var last = Tick { seq: 0, time: 0, orders: [] }, clock = 0
  var day: List<Tick> = if rng.below(3) == 0 { [] } else { [last] }
  for _ in 0..1 + rng.below(100) {
    clock += pauses[rng.below(pauses.size)]
    last = match rng.below(50) {
      0..=7 => Tick { seq: last.seq, time: clock, orders: last.orders }
      8 => {
        clock += 1  // Two snapshots with one number and time have to agree.
        orders = tampered(edit rng, last.orders)
        Tick { seq: last.seq, time: clock, orders, differs: true }
      }
      9 | 10 => {
        error = signed(edit rng, [1, millisecond, 9 * second])
        random_event(edit rng, last, clock + error, traded)
      }
      else => random_event(edit rng, last, clock, traded)
    }

    day.push(last)
  }

  // Nobody can tell that an event was lost until something follows it.
  if last.delivery is :neither { day[day.size - 1].delivery = :only_b }
  day
}

// How far a recorder's time may be off, and still open no gap.
pub const small_errors: List<Int> = [0, 1, millisecond, 50 * millisecond, second]

// The day with each snapshot's time off by one of these errors, either way. Snapshots are only
// accepted in order, and with the same book if they share a number and a time.
pub fn with_snapshots_off(edit rng: random.Rng, day: [Tick], errors: [Int]) -> List<Tick> {
  var posted = copy day, latest = Int.min_value()
  for edit tick in posted {
    if tick.action is not none { continue }
    latest =
      max(tick.time + signed(edit rng, errors), if tick.differs { latest + 1 } else { latest })
    tick.time = latest
  }

  posted
}

// A day on which nothing goes wrong.
pub fn sound_day(edit rng: random.Rng) -> List<Tick> {
  var last = Tick { seq: 0, time: 0, orders: [] }
  var day: List<Tick> = [last]
  for _ in 0..1 + rng.below(30) {
    time = last.time + pauses[rng.below(pauses.size)]
    last = if rng.below(4) == 0 {
      Tick { seq: last.seq, time, orders: last.orders }
    } else {
      Tick { ..random_event(edit rng, last, time, prices), delivery: :both }
    }

    day.push(last)
  }

  day
}

// A day on which head starts matter: orders crowd one side at a few prices, many trade within a
// few milliseconds, and the book is seldom crossed or unknown.
pub fn crowded_day(edit rng: random.Rng) -> List<Tick> {
  (traded, crowded) = (prices[1 + rng.below(4)..], Side.all[rng.below(2)])
  var last = Tick { seq: 0, time: 0, orders: [] }
  var day: List<Tick> = [last]
  while day.size < 100 {
    time = last.time + [0, 0, 1, microsecond, millisecond][rng.below(5)]
    tick = if rng.below(12) == 0 {
      Tick { seq: last.seq, time, orders: last.orders }
    } else {
      random_event(edit rng, last, time, traded)
    }

    is_rare = tick.delivery is not (:only_a | :only_b | :both)
      or (tick.action is some(:add(order)) and order.side != crowded)
    if is_rare and rng.below(10) != 0 { continue }
    day.push(tick)
    last = tick
  }

  if last.delivery is :neither { day[day.size - 1].delivery = :only_b }
  day
}

// A sound day's record, with a wrong time on one event or snapshot.
pub fn with_wrong_time(edit rng: random.Rng, day: [Tick]) -> List<Tick> {
  loop {
    at = rng.below(day.size)
    time = day[rng.below(day.size)].time + signed(edit rng, [0, 1, second, second + 1, 9 * second])
    (earlier, wrong, later) = (day[..at], Tick { ..day[at], time }, day[at + 1..])

    // A wrong snapshot keeps out the ones that it contradicts.
    if wrong.action is none {
      return earlier.filter(tick => tick.action is not none or tick.time <= time)
        + [wrong]
        + later.filter(tick => tick.action is not none or tick.time >= time)
    }

    // Nobody can tell that an event's time is wrong unless something contradicts it.
    if earlier.any(tick => tick.time > time) or later.any(tick => tick.time < time) {
      return earlier + [wrong] + later
    }
  }
}

// The day with a wrong time on one copy of some events. Half of the snapshots that are next to one
// are given that time too, as that feed's recorder would.
pub fn with_mistimed_copies(edit rng: random.Rng, day: [Tick]) -> List<Tick> {
  var posted = copy day
  for at, tick in day {
    if tick.action is none or tick.delivery is not :both or rng.below(4) != 0 { continue }
    time = day[rng.below(day.size)].time + signed(edit rng, [0, 1, second, 9 * second])
    if time == tick.time { continue }
    posted[at].delivery = :mistimed(Feed.all[rng.below(2)], time)
    for beside in [at - 1, at + 1] {
      if day.get(beside) is some(it) and it.action is none and rng.below(2) == 0 {
        posted[beside].time = time
      }
    }
  }

  posted
}

fn signed(edit rng: random.Rng, sizes: [Int]) -> Int {
  (if rng.below(2) == 0 { 1 } else { -1 }) * sizes[rng.below(sizes.size)]
}

// Whether this could be the record of a sound day whose snapshots are off by a second or less.
pub fn could_be_sound(posted: [Tick]) -> Bool {
  posted.all(earlier => posted.all(later => {
    match (earlier.action, later.action) {
      (some(_), some(_)) => earlier.seq >= later.seq or earlier.time <= later.time
      (some(_), none) => earlier.seq > later.seq or earlier.time <= later.time + second
      (none, some(_)) => earlier.seq >= later.seq or earlier.time <= later.time + second
      (none, none) => true
    }
  }))
}

// The number of the last event up to an instant.
pub fn seq_at(day: [Tick], time: Int) -> Int {
  day.last_where(tick => tick.action is not none and tick.time <= time)?.seq else 0
}

// A book that differs from this one in a single way.
fn tampered(edit rng: random.Rng, orders: [Order]) -> List<Order> {
  var changed = copy orders
  if orders.is_empty() { return [buy("x", 9, 1)] }
  at = rng.below(orders.size)
  was = orders[at]
  match rng.below(6) {
    0 => changed[at].quantity += 1
    1 => changed[at].price = if was.price == 9 { 10 } else { 9 }
    2 => changed[at].side = if was.side is :buy { :sell } else { :buy }
    3 if absent_name(orders) is some(name) => changed.push(Order { ..was, order: name })
    4 if not place_of(orders, was.order).behind.is_empty() => changed.push(changed.remove(at))
    else => _ = changed.remove(at)
  }

  changed
}

fn absent_name(orders: [Order]) -> Text? {
  names.first_where(name => orders.all(order => order.order != name))
}

fn impossible_action(edit rng: random.Rng, orders: [Order]) -> Action {
  order = rng.choice(orders) else return cancel("nobody")
  match rng.below(6) {
    0 => :add(order)
    1 => trade(order.order, order.quantity + 1)
    2 => reduce(order.order, order.quantity + 1)
    3 => trade("nobody", 1)
    4 => amend("nobody", 9, 1)
    else => cancel("nobody")
  }
}

fn random_event(edit rng: random.Rng, last: Tick, time: Int, traded: [Int]) -> Tick {
  delivery: Delivery = match rng.below(60) {
    0 => :neither
    1 => :garbled_on_b
    2 => :replaced(impossible_action(edit rng, last.orders))
    3..=18 => :only_a
    19..=34 => :only_b
    else => :both
  }

  var tick = Tick { seq: last.seq + 1, time, orders: last.orders, delivery }
  if rng.below(20) == 0 { return Tick { ..tick, action: :other } }
  (name, price, quantity) =
    (names[rng.below(names.size)], traded[rng.below(traded.size)], 1 + rng.below(4))
  at = tick.orders.find_where(order => order.order == name) else {
    order = Order {
      order: name,
      side: if rng.below(2) == 0 { :buy } else { :sell },
      price,
      quantity,
    }

    tick.orders.push(order)
    return Tick { ..tick, action: :add(order), joined: name }
  }

  was = last.orders[at]
  part = 1 + rng.below(was.quantity)
  (action, now) = match rng.below(7) {
    0 => (cancel(name), less(was, was.quantity))
    1 => (reduce(name, part), less(was, part))
    2 => (amend(name, price, quantity), some(Order { ..was, price, quantity }))
    3 => (amend(name, was.price, quantity), some(Order { ..was, quantity }))
    else => (trade(name, part), less(was, part))
  }

  tick.action = action
  tick.orders.remove(at)
  order = now else return tick
  if order.quantity > was.quantity or order.price != was.price {
    tick.orders.push(order)
    tick.joined = name
  } else {
    tick.orders.insert(at, order)
  }

  tick
}

fn less(order: Order, part: Int) -> Order? {
  if part == order.quantity { none } else { Order { ..order, quantity: order.quantity - part } }
}

// The day with each snapshot at the time that it counts as taken. The functions below take this.
pub fn as_counted(posted: [Tick]) -> List<Tick> {
  var day = List<Tick>(), latest = Int.min_value()
  for at, tick in posted {
    if tick.action is not none {
      day.push(tick)
    } else if not is_repeated_snapshot(posted, at) {
      time = moved_time(posted, at) else tick.time
      latest = max(latest, time)
      day.push(Tick { ..tick, time: latest, is_overtaken: time < latest })
    }
  }

  day
}

fn moved_time(day: [Tick], at: Int) -> Int? {
  snapshot = day[at]
  for i, event in day {
    if not is_recorded_event(event) or is_disputed(event) { continue }
    is_passed = (event.seq == snapshot.seq and snapshot.time < event.time)
      or (event.seq == snapshot.seq + 1 and snapshot.time > event.time)
    if is_passed and (event.time - snapshot.time).abs() <= second and not is_out_of_order(day, i) {
      return event.time
    }
  }

  none
}

// Why the book can't be followed from the tick before into this one, if it can't.
pub fn flaw(day: [Tick], at: Int) -> Text? {
  if at > 0 and is_mistimed_snapshot(day, at - 1) { return "time_out_of_order" }
  tick = try day.get(at)
  if tick.action is none {
    if tick.differs { return "snapshot_mismatch" }
    return if is_mistimed_snapshot(day, at) { "time_out_of_order" } else { none }
  }

  match tick.delivery {
    :neither => "missing_event"
    :garbled_on_b | :mistimed(_, _) => "disputed_event"
    _ if is_mistimed(day, at) => "time_out_of_order"
    :replaced(_) => "impossible_event"
    :only_a | :only_b | :both => none
  }
}

// Two snapshots with one number and time are the same one, so no gap lies between them.
fn is_repeated_snapshot(day: [Tick], at: Int) -> Bool {
  (some(last), some(tick)) = (day.get(at - 1), day.get(at)) else return false
  last.action is none and tick.action is none and last.time == tick.time
}

// An event's time has to lie between those of its neighbors in the record, and by the next
// snapshot's. A disputed event has no time.
fn is_mistimed(day: [Tick], at: Int) -> Bool {
  (time, later) = (day[at].time, day[at + 1..])
  next = later.first_where(tick => tick.delivery is not :neither)
  time < day[at - 1].time
    or (next is some(tick) and not is_disputed(tick) and tick.time < time)
    or later.any(tick => tick.action is none and tick.time < time)
}

fn is_mistimed_snapshot(day: [Tick], at: Int) -> Bool {
  day[at].action is none and (day[at].is_overtaken or is_out_of_order(day, at))
}

// Whether a tick's time lies outside those of the nearest events in the record, on either feed.
fn is_out_of_order(day: [Tick], at: Int) -> Bool {
  time = day[at].time
  Feed.all.any(feed => {
    (day[..at].last_where(is_recorded_event) is some(tick) and tick.time_on(feed) > time)
      or (day[at + 1..].first_where(is_recorded_event) is some(tick) and tick.time_on(feed) < time)
  })
}

fn is_disputed(tick: Tick) -> Bool { tick.delivery is :garbled_on_b | :mistimed(_, _) }

fn is_recorded_event(tick: Tick) -> Bool {
  tick.action is not none and tick.delivery is not :neither
}

// Whether there's been no flaw between the last snapshot and this tick.
pub fn is_seen(day: [Tick], at: Int) -> Bool {
  day[at].action is none or (at > 0 and flaw(day, at) is none and is_seen(day, at - 1))
}

// The positions of the ticks that were seen.
pub fn seen(day: [Tick]) -> List<Int> {
  List.filled_by(day.size, at => Int(at)).filter(at => is_seen(day, at))
}

// `tick` is the last that was seen by some time. It has no orders if there's a `reason` to doubt
// it.
pub data Sight { status: Text, reason: Text? = none, tick: Tick? = none }

pub fn sight_at(day: [Tick], time: Int) -> Sight {
  at = seen(day).filter(at => day[at].time <= time).max()
    else return Sight { status: "unknown", reason: "no_snapshot" }
  if flaw(day, at + 1) is some(reason) {
    return Sight { status: "unknown", reason, tick: Tick { ..day[at], orders: [] } }
  }

  Sight { status: if at == day.size - 1 { "provisional" } else { "known" }, tick: day[at] }
}

pub fn line(orders: [Order], side: Side, price: Int) -> List<Order> {
  orders.filter(order => order.side == side and order.price == price)
}

// Whether one is a bid, and the other an offer at or below it.
pub fn are_crossed(a: Order, b: Order) -> Bool {
  a.side != b.side and if a.side is :buy { b.price <= a.price } else { a.price <= b.price }
}

pub fn total(orders: [Order]) -> Int { orders.sum(order => order.quantity) }

// A waiting order, and the two parts of its line.
pub data Place { order: Order, ahead: List<Order>, behind: List<Order> }

pub fn place_of(orders: [Order], name: Str) -> Place {
  at = orders.find_where(order => order.order == name) else panic("it's waiting")
  order = orders[at]
  Place {
    order,
    ahead: line(orders[..at], order.side, order.price),
    behind: line(orders[at + 1..], order.side, order.price),
  }
}

pub data Stay {
  seq: Int,
  time: Int,
  arrived: Int? = none,  // only with a head start
  place: Place,
  fills: List<Trade> = [],
  outcome: Text = "waiting",
  ended: Int? = none,
}

pub fn stays(day: [Tick]) -> List<Stay> {
  var found = List<Stay>()
  for at in seen(day) {
    if day[at].joined is some(name) and own.has(name) { found.push(stay_from(day, at, name)) }
  }

  found
}

fn stay_from(day: [Tick], start: Int, name: Str) -> Stay {
  first = day[start]
  var stay = Stay { seq: first.seq, time: first.time, place: place_of(first.orders, name) }
  for at in start + 1..day.size {
    tick = day[at]
    if flaw(day, at) is not none { return Stay { ..stay, outcome: "unknown" } }
    if trade_at(day, at) is some(fill) and fill.order.order == name { stay.fills.push(fill) }
    if tick.joined == name {
      return Stay { ..stay, outcome: "requeued", ended: tick.time }
    }

    if not tick.orders.any(order => order.order == name) {
      outcome = if tick.action is some(:trade(_)) { "filled" } else { "canceled" }
      return Stay { ..stay, outcome, ended: tick.time }
    }
  }

  stay
}

pub data Trade { seq: Int, time: Int, order: Order, quantity: Int, taken_from: Text? = none }

pub fn trade_at(day: [Tick], at: Int) -> Trade? {
  some(:trade(fill)) = day[at].action else return none
  order = place_of(day[at - 1].orders, fill.order).order
  Trade { seq: day[at].seq, time: day[at].time, order, quantity: fill.quantity }
}

pub fn own_trades(day: [Tick]) -> List<Trade> {
  seen(day).filter_map(at => trade_at(day, at)).filter(fill => own.has(fill.order.order))
}
