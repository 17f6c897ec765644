// Compares each of the service's replies, whole, with what the plain exchange says it should be.
// The replies' types are declared afresh here, and read strictly, so no field goes unchecked.
import json { Json }
import random
import time { Timestamp }
import ./desk { ask, at_nanos, millisecond }
import ./events { Order, Side }
import ./head_start_model { Account }
import ./model { Sight, Stay, Tick, Trade }

pub fn check_all(edit rng: random.Rng, day: [Tick]) {
  // Every answer changes at a tick's time, so these are the instants on both sides of each change.
  times = Set.of(day.flat_map(tick => [tick.time - 1, tick.time])).keys().sorted()
  for time in times {
    check_instant("at={at_nanos(time)}", model.sight_at(day, time), levels: 1 + rng.below(5))
  }

  check_instant("", model.sight_at(day, Int.max_value()), levels: 9)

  real = Account { stays: model.stays(day), fills: model.own_trades(day) }
  for period in [Period {}, random_period(edit rng, day)] {
    check_gaps(day, period)
    check_reports(day, real, period)
  }

  check_head_start(edit rng, day)
}

// Many of these reach just to an earlier tick's instant, or just past it.
const head_starts: List<Int> = [0, 1, 2, 999, 1000, 1001, 2000, 3001, 10_000, 1_000_000]

pub fn check_head_start(edit rng: random.Rng, day: [Tick]) {
  account = head_start_model.account(day, head_starts[rng.below(head_starts.size)])
  for period in [Period {}, random_period(edit rng, day)] { check_reports(day, account, period) }

  order = model.own[rng.below(model.own.size)]
  stays = account.stays.filter(stay => stay.place.order.order == order)
  check_placements(stays, "{head_start_query(account)}&order={order}")
  fills = account.fills.filter(fill => fill.order.order == order)
  check_fills(day, fills, "{head_start_query(account)}&order={order}")
}

fn head_start_query(account: Account) -> Text {
  if account.us is some(us) { "head_start_us={us}" } else { "" }
}

fn random_period(edit rng: random.Rng, day: [Tick]) -> Period {
  ends = List.filled_by(2, _ => day[rng.below(day.size)].time - rng.below(2)).sorted()
  Period { from: ends[0], to: ends[1] }
}

fn check_reports(day: [Tick], account: Account, period: Period) {
  query = "{period.query()}&{head_start_query(account)}"
  stays = account.stays.filter(stay => period.has(stay.time))
  check_placements(stays, query)
  check_fills(day, account.fills.filter(fill => period.has(fill.time)), query)
  check_statistics(day, stays, account.us, query, "orders_ahead", [1, 2])
  check_statistics(day, stays, account.us, query, "quantity_ahead", [2, 3, 5])
}

fn answer<T: Json + Owned>(path: Str) -> T { json.decode_strict<T>(ask(path).body) }

data Instant<T> { status: Text, seq: Int?, reason: Text?, book: T? }
Instant<T: Json> is Json

data Levels is Json { bids: List<Level>, asks: List<Level> }
data Level { price: Int, quantity: Int, orders: List<Waiting> }
data Waiting { order: Text, quantity: Int }

data Queue is Json { own_orders: List<PlaceInLine> }
data PlaceInLine { order: Text, side: Side, price: Int, quantity: Int, ahead: Depth, behind: Depth }
data Depth { orders: Int, quantity: Int }

fn depth_of(orders: [Order]) -> Depth {
  Depth { orders: orders.size, quantity: model.total(orders) }
}

fn check_instant(query: Str, sight: Sight, levels: Int) {
  orders = sight.tick?.orders else []
  book = Levels {
    bids: levels_of(orders, :buy, model.prices.reversed()).first_items(levels),
    asks: levels_of(orders, :sell, model.prices).first_items(levels),
  }

  expect answer<Instant<Levels>>("book?levels={levels}&{query}") == instant_of(sight, book)

  own_orders = orders.filter(it => model.own.has(it.order)).map(it => {
    Order { order, side, price, quantity } = it
    place = model.place_of(orders, order)
    (ahead, behind) = (depth_of(place.ahead), depth_of(place.behind))
    PlaceInLine { order, side, price, quantity, ahead, behind }
  })

  // A snapshot only gives the order within each line, so the lines may come in any order.
  var queue = answer<Instant<Queue>>("queue?{query}")
  if edit queue.book is some(listed) { listed.own_orders.sort_by(it => (Int(it.side), it.price)) }
  expect queue
    == instant_of(sight, Queue { own_orders: own_orders.sorted_by(it => (Int(it.side), it.price)) })
}

fn instant_of<T: Owned>(sight: Sight, take book: T) -> Instant<T> {
  Sight { status, reason, tick } = sight
  Instant { status, seq: tick?.seq, reason, book: if reason is none { some(book) } else { none } }
}

fn levels_of(orders: [Order], side: Side, prices: [Int]) -> List<Level> {
  lines = prices.map(price => model.line(orders, side, price)).filter(line => not line.is_empty())
  lines.map(line => Level {
    price: line[0].price,
    quantity: model.total(line),
    orders: line.map(it => Waiting { order: it.order, quantity: it.quantity }),
  })
}

data Period { from: Int = Int.min_value(), to: Int = Int.max_value() }

fn Period.has(self, time: Int) -> Bool { @from <= time < @to }

fn Period.query(self) -> Text {
  if self == Period {} { "" } else { "from={at_nanos(@from)}&to={at_nanos(@to)}" }
}

data Gaps is Json { gaps: List<Gap> }
data Gap { reason: Text, after_seq: Int?, from: Timestamp?, until: Timestamp? }

fn check_gaps(day: [Tick], period: Period) {
  var gaps = List<Gap>()
  for at in -1..day.size {
    if at >= 0 and not model.is_seen(day, at) { continue }
    reason: Text = if at < 0 { "no_snapshot" } else { model.flaw(day, at + 1) else continue }
    (last, snapshot) = (day.get(at), day[at + 1..].first_where(tick => tick.action is none))
    if last is some(tick) and tick.time >= period.to { continue }
    if snapshot is some(tick) and tick.time < period.from { continue }
    (from, until) = (last.map(it => at_nanos(it.time)), snapshot.map(it => at_nanos(it.time)))
    gaps.push(Gap { reason, after_seq: last?.seq, from, until })
  }

  expect answer<Gaps>("gaps?{period.query()}") == Gaps { gaps }
}

const page_size = 2

// Expects these items from a list that's read a page at a time. No page splits one number's items.
fn check_pages<T: Equal + Copy>(
  path: Str,
  expected: [T],
  seq_of: fn(T) -> Int,
  page_at: fn(Str) -> (List<T>, Int?),
) {
  var left = copy expected, after = ""
  loop {
    (items, next) = page_at("{path}&limit={page_size}&after={after}")
    last_seq = left.first_items(page_size).map(it => seq_of(it)).last() else 0
    expect items == left.filter(it => seq_of(it) <= last_seq)
    left = left.split_off(items.size)
    expect next == if left.is_empty() { none } else { some(seq_of(items[page_size - 1])) }
    after = "{next else return}"
  }
}

data Placements is Json { placements: List<Placement>, next: Int? }

data Placement {
  order: Text,
  seq: Int,
  time: Timestamp,
  arrived: Timestamp?,
  side: Side,
  price: Int,
  quantity: Int,
  ahead: Depth,
  filled: Int,
  outcome: Text,
  ended: Timestamp?,
}

fn filled_in(stay: Stay) -> Int { stay.fills.sum(fill => fill.quantity) }

fn check_placements(stays: [Stay], query: Str) {
  expected = stays.map(stay => {
    Order { order, side, price, quantity } = stay.place.order
    Placement {
      order,
      seq: stay.seq,
      time: at_nanos(stay.time),
      arrived: stay.arrived.map(time => at_nanos(time)),
      side,
      price,
      quantity,
      ahead: depth_of(stay.place.ahead),
      filled: filled_in(stay),
      outcome: stay.outcome,
      ended: stay.ended.map(time => at_nanos(time)),
    }
  })

  check_pages(
    "placements?{query}",
    expected,
    it => it.seq,
    path => {
      page = answer<Placements>(path)
      (page.placements, page.next)
    },
  )
}

const horizons: List<Int> = [2000, 0, 1]
const horizon_query: Text = horizons.map(ms => "after_ms={ms}").join("&")

data Fills is Json { fills: List<Fill>, next: Int? }

data Fill {
  order: Text,
  seq: Int,
  time: Timestamp,
  side: Side,
  price: Int,
  quantity: Int,
  taken_from: Text?,
  moves: List<Move>,
}

data Move { after_ms: Int, status: Text, midpoint: F64? = none, gain: F64? = none }

fn move_after(day: [Tick], fill: Trade, after_ms: Int) -> Move {
  sight = model.sight_at(day, fill.time + after_ms * millisecond)
  if sight.status == "provisional" { return Move { after_ms, status: "pending" } }
  if sight.status == "unknown" { return Move { after_ms, status: "unknown" } }

  orders = sight.tick?.orders else []
  bid = orders.filter(order => order.side is :buy).map(order => order.price).max()
  ask = orders.filter(order => order.side is :sell).map(order => order.price).min()
  (some(highest), some(lowest)) = (bid, ask) else return Move { after_ms, status: "one_sided" }
  (midpoint, paid) = (F64(highest + lowest) / 2.0, F64(fill.order.price))
  gain = if fill.order.side is :buy { midpoint - paid } else { paid - midpoint }
  Move { after_ms, status: "measured", midpoint, gain }
}

fn check_fills(day: [Tick], fills: [Trade], query: Str) {
  expected = fills.map(fill => Fill {
    order: fill.order.order,
    seq: fill.seq,
    time: at_nanos(fill.time),
    side: fill.order.side,
    price: fill.order.price,
    quantity: fill.quantity,
    taken_from: fill.taken_from,
    moves: horizons.map(ms => move_after(day, fill, ms)),
  })

  check_pages(
    "fills?{horizon_query}&{query}",
    expected,
    it => it.seq,
    path => {
      page = answer<Fills>(path)
      (page.fills, page.next)
    },
  )
}

data Statistics is Json {
  by: Text,
  own_orders: OwnOrderCounts,
  head_start: HeadStart?,
  overall: Summary,
  bands: List<Band>,
}

data OwnOrderCounts { marked: Int, without_placement: Int }
data HeadStart { us: Int, cut_short: Int }
data Summary { fill_rates: FillRates, moves: List<MeanMove> }
data Band { from: Int, below: Int?, fill_rates: FillRates, moves: List<MeanMove> }

data FillRates {
  placements: Int,
  with_fills: Int,
  quantity: Int,
  filled: Int,
  by_count: F64?,
  by_quantity: F64?,
  left_out: Map<Text, Int>,
}

data MeanMove {
  after_ms: Int,
  fills: Int,
  quantity: Int,
  mean_gain: F64?,
  left_out: Map<Text, Int>,
}

fn check_statistics(day: [Tick], stays: [Stay], asked: Int?, query: Str, by: Str, edges: [Int]) {
  bands = List.filled_by(edges.size + 1, band => {
    Summary { fill_rates, moves } = summary_of(day, stays.filter(stay => {
      place = if by == "orders_ahead" {
        stay.place.ahead.size
      } else {
        model.total(stay.place.ahead)
      }

      edges.count(edge => edge <= place) == band
    }))

    Band { from: edges.get(band - 1) else 0, below: edges.get(band), fill_rates, moves }
  })

  own_orders = OwnOrderCounts {
    marked: model.own.size,
    without_placement: model.own.count(id => stays.all(stay => stay.place.order.order != id)),
  }

  head_start = asked.map(us => HeadStart {
    us,
    cut_short: stays.count(stay => stay.arrived is some(time) and time > stay.time - 1000 * us),
  })

  edge_query = edges.map(edge => "edge={edge}").join("&")
  expect answer<Statistics>("statistics?by={by}&{edge_query}&{horizon_query}&{query}")
    == Statistics { by, own_orders, head_start, overall: summary_of(day, stays), bands }
}

fn summary_of(day: [Tick], stays: [Stay]) -> Summary {
  ended = stays.filter(stay => stay.ended is not none)
  with_fills = ended.count(stay => not stay.fills.is_empty())
  (quantity, filled) = (ended.sum(stay => stay.place.order.quantity), ended.sum(filled_in))
  fill_rates = FillRates {
    placements: ended.size,
    with_fills,
    quantity,
    filled,
    by_count: share(F64(with_fills), ended.size),
    by_quantity: share(F64(filled), quantity),
    left_out: tally(["unknown", "waiting"], stays.map(stay => stay.outcome)),
  }

  fills = stays.flat_map(stay => stay.fills)
  Summary { fill_rates, moves: horizons.map(ms => mean_move(day, fills, ms)) }
}

fn mean_move(day: [Tick], fills: [Trade], after_ms: Int) -> MeanMove {
  moves = fills.map(fill => move_after(day, fill, after_ms))
  var measured = 0, quantity = 0, gained = 0.0
  for i, fill in fills {
    gained += (moves[i].gain else continue) * F64(fill.quantity)
    measured += 1
    quantity += fill.quantity
  }

  left_out = tally(["unknown", "pending", "one_sided"], moves.map(move => move.status))
  MeanMove { after_ms, fills: measured, quantity, mean_gain: share(gained, quantity), left_out }
}

fn tally(wanted: [Text], words: [Text]) -> Map<Text, Int> {
  Map.of(wanted, word => (word, Int(words.count(it => it == word))))
}

fn share(part: F64, whole: Int) -> F64? {
  if whole == 0 { none } else { part / F64(whole) }
}

// Compares the replies for each head start with what really happened. It knows none of the rules.
pub fn check_no_harm(day: [Tick]) {
  (real, real_fills) = (answer<Placements>("placements"), answer<Fills>("fills"))
  for us in head_starts {
    placements = answer<Placements>("placements?head_start_us={us}").placements
    expect placements.map(it => it.seq) == real.placements.map(it => it.seq)
    for i, was in real.placements {
      now = placements[i]
      expect now.ahead.orders <= was.ahead.orders and now.ahead.quantity <= was.ahead.quantity
      expect was.filled <= now.filled <= was.quantity
      expect if us == 0 { now == Placement { ..was, arrived: was.time } } else { true }
    }

    fills = answer<Fills>("fills?head_start_us={us}").fills
    expect if us == 0 { fills == real_fills.fills } else { true }
    for seq, shares in fills.group_by(it => it.seq) {
      action = day.first_where(tick => tick.seq == seq)?.action
      expect action is some(:trade(trade)) and shares.sum(it => it.quantity) <= trade.quantity
    }

    // Whatever the placements gained is in the fills.
    expect fills.sum(it => it.quantity) - real_fills.fills.sum(it => it.quantity)
      == placements.sum(it => it.filled) - real.placements.sum(it => it.filled)
  }
}
