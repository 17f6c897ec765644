// What the plain exchange says of a head start, written from the rules in README.md and NOTES.md.
// It looks at every placement on every tick, and keeps no index.
import ./events { Order }
import ./model { Place, Stay, Tick, Trade }

// The firm's stays and fills. `us` is the head start that they're for, if there's one.
pub data Account { stays: List<Stay>, fills: List<Trade>, us: Int? = none }

// A stay that arrives after the tick at `arrival`, and really joined at `start`.
data Runner { stay: Stay, arrival: Int, start: Int, order: Order, left: Int }

pub fn account(day: [Tick], us: Int) -> Account {
  var runners = model.stays(day).map(stay => runner_for(day, stay, 1000 * us))
  var fills = List<Trade>()
  for at in model.seen(day) {
    name = day[at].action?.order() else continue
    was = day[at - 1].orders.first_where(it => it.order == name) else continue
    lost = was.quantity - (day[at].orders.first_where(it => it.order == name)?.quantity else 0)
    owner = runners.find_where(it => it.order.order == name and it.is_really_waiting(day, at))
    trade = model.trade_at(day, at) else {
      if owner is some(i) and day[at].joined is none {
        _ = runners[i].lose(lost, "canceled", day[at].time)
      }

      continue
    }

    if model.own.has(name) {
      fills += if owner is some(i) { runners[i].fill(trade) } else { [trade] }
      continue
    }

    var takers = List.filled_by(runners.size, i => i).filter(i => runners[i].can_take(day, at, was))
    takers.sort_by(i => (-eagerness(runners[i].order), runners[i].start))
    var offered = Trade { ..trade, taken_from: name }
    for i in takers {
      for fill in runners[i].fill(offered) {
        offered.quantity -= fill.quantity
        fills.push(fill)
      }
    }
  }

  Account { stays: runners.map(it => it.stay), fills, us }
}

// It's higher for a better price.
fn eagerness(order: Order) -> Int {
  if order.side is :buy { order.price } else { -order.price }
}

fn runner_for(day: [Tick], real: Stay, lead: Int) -> Runner {
  (order, asked) = (real.place.order, real.time - lead)
  start = day.find_where(tick => tick.seq == real.seq) else panic("it's in the day")
  var arrival = start
  while day[arrival].time > asked and arrival > 0 and is_clear_after(day, arrival - 1, order) {
    arrival -= 1
  }

  var runner = Runner { stay: real, arrival, start, order, left: order.quantity }
  ahead = real.place.ahead.filter(it => not runner.has_passed(day, start, it))
  runner.stay = Stay {
    ..real,
    arrived: max(asked, day[arrival].time),
    place: Place { ..real.place, ahead },
    fills: [],
  }

  runner
}

// Whether the book is known from a tick to the next, with nothing that this order would have hit.
fn is_clear_after(day: [Tick], at: Int, order: Order) -> Bool {
  model.is_seen(day, at)
    and model.flaw(day, at + 1) is none
    and not day[at].orders.any(it => model.are_crossed(it, order))
}

// Whether it's ahead of another order, as that stands just before the tick `at`.
fn Runner.has_passed(self, day: [Tick], at: Int, other: Order) -> Bool {
  joined = day[..at].find_last_where(tick => tick.joined == other.order) else return false
  @arrival < joined < @start
    and (other.side, other.price) == (@order.side, @order.price)
    and not model.own.has(other.order)
}

// Whether the real order still had this place when the tick `at` came.
fn Runner.is_really_waiting(self, day: [Tick], at: Int) -> Bool {
  if at <= @start { return false }
  for i in @start + 1..at {
    if day[i].joined == @order.order or day[i].orders.all(it => it.order != @order.order) {
      return false
    }
  }

  for i in @start + 1..=at {
    if model.flaw(day, i) is not none { return false }
  }

  true
}

fn Runner.can_take(self, day: [Tick], at: Int, traded: Order) -> Bool {
  is_early = @arrival < at < @start
  (is_early and traded.side == @order.side and eagerness(traded) < eagerness(@order))
    or ((is_early or @is_really_waiting(day, at)) and @has_passed(day, at, traded))
}

fn Runner.fill(edit self, trade: Trade) -> List<Trade> {
  quantity = @lose(trade.quantity, "filled", trade.time)
  if quantity == 0 { return [] }
  fill = Trade { ..trade, order: @order, quantity }
  @stay.fills.push(fill)
  [fill]
}

fn Runner.lose(edit self, wanted: Int, outcome: Str, time: Int) -> Int {
  lost = min(wanted, @left)
  @left -= lost
  if lost > 0 and @left == 0 { @stay = Stay { ..@stay, outcome, ended: time } }
  lost
}
