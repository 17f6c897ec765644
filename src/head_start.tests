// These tests ask the real server about head starts. Their times are in milliseconds after 14:30.
import time { Timestamp }
import server/scenarios { Reply }
import ./desk {
  amend, ask, at_micros, at_ms, buy, cancel, mark_own, post_timed_events, post_timed_snapshot,
  reduce, rows, sell, with_server, trade,
}
import ./events { Action, Order }

with scenarios

const opening: List<Order> = [buy("b1", 100, 30), sell("s1", 103, 50)]

// Posts the opening snapshot, and these events from number 1, followed by an `other` at 2000.
fn post_day(events: [(Int, Action)], lost: Int? = none) {
  mark_own(["p", "q"])
  expect post_timed_snapshot(0, at_ms(0), opening).status() == 204
  all = events + [(2000, Action.other)]
  numbered = List.filled_by(all.size, i => (i + 1, at_ms(all[i].0), all[i].1))
  expect post_timed_events("a", numbered.filter(it => it.0 != lost)).status() == 200
}

fn placed(query: Str, fields: [Str]) -> List<Text> {
  rows(ask("placements?head_start_us={query}"), "placements", fields)
}

const just_behind: List<(Int, Action)> = [
  (100, :add(buy("x", 100, 20))),
  (101, :add(buy("p", 100, 10))),
  (200, trade("b1", 30)),
  (300, trade("x", 6)),
  (400, cancel("p")),
]

test "a placement arrives its head start sooner, and keeps its number and time" {
  with_server(() => {
    post_day(just_behind)
    expect placed("0", ["seq", "time", "arrived"]) == ["2 {at_ms(101)} {at_ms(101)}"]
    expect placed("1000", ["seq", "time", "arrived"]) == ["2 {at_ms(101)} {at_ms(100)}"]
    expect placed("1001", ["arrived"]) == ["{at_micros(99_999)}"]
    expect placed("1000000", ["arrived"]) == ["{at_ms(0)}"]
    expect not ask("placements").contains("arrived")
  })
}

test "a head start is a whole number of microseconds, up to a second" {
  with_server(() => {
    post_day(just_behind)
    for value in ["-1", "1.5", "1000001", "1e3", "soon", "", "1&head_start_us=2"] {
      for report in ["placements", "fills", "statistics"] {
        expect ask("{report}?head_start_us={value}").status() == 400
      }
    }
  })
}

test "a head start is cut short by the last order on the other side that was in its way" {
  with_server(() => {
    post_day([
      (90, :add(sell("s2", 101, 1))),
      (91, amend("s2", 102, 1)),
      (92, cancel("s2")),
      (101, :add(buy("p", 100, 1))),
      (102, amend("p", 101, 1)),
      (103, amend("p", 102, 1)),
      (104, amend("p", 103, 1)),
      (105, cancel("p")),
      (106, :add(sell("q", 103, 1))),
      (107, amend("q", 100, 1)),
    ])

    expect placed("50000", ["arrived"]) == times([51, 91, 92, 104, 105, 107])
  })
}

test "a placement passes the orders that join after the instant when it arrives" {
  with_server(() => {
    post_day(just_behind)
    for (us, ahead) in [("0", "2 50"), ("1000", "2 50"), ("1001", "1 30")] {
      expect placed(us, ["ahead.orders", "ahead.quantity"]) == [ahead]
    }
  })
}

test "what's ahead leaves out the passed orders as they stand, and never the firm's own" {
  with_server(() => {
    post_day([
      (95, :add(buy("w", 100, 1))),
      (96, :add(buy("x", 100, 20))),
      (97, :add(buy("y", 100, 200))),
      (97, :add(buy("z", 99, 2000))),
      (98, :add(buy("q", 100, 4))),
      (98, amend("x", 100, 15)),
      (99, cancel("y")),
      (99, amend("z", 100, 2000)),
      (100, :add(buy("p", 100, 10))),
    ])

    expect placed("5000", ["order", "ahead.orders", "ahead.quantity"]) == ["q 1 30", "p 3 35"]
  })
}

test "a head start stops at the first time that can be written" {
  with_server(() => {
    first = Timestamp.parse("0000-01-01T00:00:00Z")
    mark_own(["p"])
    _ = post_timed_snapshot(0, first, [])
    _ = post_timed_events("a", [(1, first, :add(buy("p", 100, 1)))])
    expect placed("1", ["arrived"]) == ["{first}"] and cut_short("1") == 1
  })
}

// Each placement's order, the orders and the quantity ahead of it, what it filled and its outcome.
fn fared(query: Str) -> List<Text> {
  placed(query, ["order", "ahead.orders", "ahead.quantity", "filled", "outcome"])
}

fn times(ms: [Int]) -> List<Text> { ms.map(it => "{at_ms(it)}") }

test "a placement gets the trades of an order that it passed" {
  with_server(() => {
    post_day(just_behind)
    expect fared("0") == ["p 2 50 0 canceled"] and fared("1000") == ["p 2 50 0 canceled"]
    expect fared("1001") == ["p 1 30 6 canceled"] and placed("1001", ["ended"]) == times([400])
  })
}

test "a head start reaches back through a snapshot, but not through a gap" {
  is_lost = each(false, true)
  with_server(() => {
    post_day(just_behind, lost: if is_lost { 1 } else { none })
    _ = post_timed_snapshot(1, at_micros(100_500), opening + [buy("x", 100, 20)])
    if is_lost {
      expect placed("1001", ["arrived"]) == ["{at_micros(100_500)}"]
      expect fared("1001") == ["p 2 50 0 canceled"] and filled("1001").is_empty()
      expect cut_short("1001") == 1
      _ = post_timed_events("b", [(1, at_ms(100), just_behind[0].1)])
    }

    for query in ["1001", "1001&from={at_ms(101)}"] {
      expect placed(query, ["arrived", "ended"]) == ["{at_micros(99_999)} {at_ms(400)}"]
      expect fared(query) == ["p 1 30 6 canceled"] and filled(query) == ["4 p 100 6"]
      expect by_quantity(query) == "0.6" and cut_short(query) == 0
    }
  })
}

const two_behind: List<(Int, Action)> = [
  (100, :add(buy("x", 100, 20))),
  (101, :add(buy("p", 100, 10))),
  (102, :add(buy("q", 100, 10))),
  (200, trade("b1", 30)),
  (300, trade("x", 14)),
  (400, cancel("p")),
  (400, cancel("q")),
]

test "two placements share a trade, even if only one is asked about" {
  with_server(() => {
    post_day(two_behind)
    expect fared("5000") == ["p 1 30 10 filled", "q 2 40 4 canceled"]
    expect placed("5000", ["ended"]) == times([300, 400])
    for query in ["order=q", "from={at_ms(102)}", "after=2"] {
      expect fared("5000&{query}") == ["q 2 40 4 canceled"]
    }
  })
}

const above_a_trade: List<(Int, Action)> = [
  (100, trade("b1", 4)),
  (101, :add(buy("p", 101, 10))),
  (200, trade("p", 10)),
]

test "a placement gets trades at a worse price until it really joins, and then its own" {
  with_server(() => {
    post_day(above_a_trade)
    expect fared("5000") == ["p 0 0 10 filled"] and placed("5000", ["ended"]) == times([200])
  })
}

const behind_a_seller: List<(Int, Action)> = [
  (98, trade("b1", 5)),
  (99, trade("s1", 50)),
  (99, :add(buy("x", 103, 20))),
  (101, :add(buy("p", 103, 10))),
  (200, trade("x", 8)),
  (300, reduce("p", 5)),
]

test "a placement that's cut short passes the rest of that instant, and a reduction can end it" {
  with_server(() => {
    post_day(behind_a_seller)
    expect fared("0") == ["p 1 20 0 waiting"] and fared("5000") == ["p 0 0 8 canceled"]
    expect placed("5000", ["arrived", "ended"]) == ["{at_ms(99)} {at_ms(300)}"]
  })
}

test "an amend's placement moves too, and an order that loses its place is no longer passed" {
  with_server(() => {
    post_day([
      (50, :add(buy("p", 99, 10))),
      (100, amend("b1", 100, 40)),
      (101, amend("p", 100, 10)),
      (200, trade("b1", 3)),
      (300, amend("b1", 100, 45)),
      (400, trade("b1", 2)),
      (500, cancel("p")),
    ])

    expect fared("5000") == ["p 0 0 0 requeued", "p 0 0 3 canceled"]
    expect placed("5000", ["arrived"]) == times([45, 96])
    expect placed("5000", ["ended"]) == times([101, 500])
  })
}

fn fills_for(query: Str) -> Reply { ask("fills?after_ms=1000&head_start_us={query}") }

// Each fill's number, order, price and quantity.
fn filled(query: Str) -> List<Text> {
  rows(fills_for(query), "fills", ["seq", "order", "price", "quantity"])
}

test "a fill from another firm's trade says whose it was" {
  with_server(() => {
    post_day(just_behind)
    expect filled("0").is_empty() and filled("1000").is_empty()
    expect fills_for("1001").body
      == `{"fills":[{"order":"p","seq":4,"time":"2027-01-08T14:30:00.3Z","side":"buy","price":100,"quantity":6,"taken_from":"x","moves":[{"after_ms":1000,"status":"measured","midpoint":101.5,"gain":1.5}]}]}`
  })
}

test "a page never splits a shared trade's fills" {
  with_server(() => {
    post_day(two_behind[..5] + [(350, trade("x", 1))])
    expect filled("5000&limit=1") == ["5 p 100 10", "5 q 100 4"]
    expect fills_for("5000&limit=1").int_at("next") == 5
    expect filled("5000&limit=1&after=5") == ["6 q 100 1"]
  })
}

test "a shared trade's fills are the same for one order as for all" {
  with_server(() => {
    post_day(two_behind)
    expect filled("5000&limit=1") == ["5 p 100 10", "5 q 100 4"]
    expect not fills_for("5000&limit=1").contains("next")
    expect filled("5000&order=q") == ["5 q 100 4"] and filled("5000&order=x").is_empty()
  })
}

test "a fill is at its placement's price and its trade's time, and an own trade may shrink" {
  with_server(() => {
    post_day(above_a_trade)
    expect filled("5000") == ["1 p 101 4", "3 p 101 6"]
    reply = fills_for("5000")
    expect rows(reply, "fills", ["time", "moves.0.gain"]) == times([100, 200]).map(it => "{it} 0.5")
    expect reply.text_at("fills.0.taken_from") == "b1"
    expect not reply.json_at("fills.1").contains("taken_from")
    expect filled("5000&to={at_micros(100_500)}") == ["1 p 101 4"]
  })
}

test "a fill's move is measured on the real book" {
  with_server(() => {
    post_day(behind_a_seller)
    expect rows(fills_for("5000"), "fills", ["quantity", "taken_from", "moves.0.status"])
      == ["8 x one_sided"]
  })
}

test "the best price shares first, and a placement may be filled before it really joined" {
  with_server(() => {
    post_day([
      (100, trade("b1", 12)),
      (101, :add(buy("p", 101, 10))),
      (102, :add(buy("q", 102, 10))),
      (200, trade("q", 10)),
    ])

    expect filled("5000") == ["1 q 102 10", "1 p 101 2"]
    expect placed("5000&order=q", ["outcome", "ended"]) == ["filled {at_ms(100)}"]
  })
}

test "a fill that belongs to no placement stays as it is" {
  with_server(() => {
    post_day([(100, trade("b1", 4)), (101, :add(buy("p", 101, 10))), (200, trade("b1", 26))])
    mark_own(["b1"])
    expect filled("5000") == ["1 b1 100 4", "3 b1 100 26"]
  })
}

test "a placement that's filled before a gap has ended, and its trades after the gap stay" {
  with_server(() => {
    events: List<(Int, Action)> = [
      (100, trade("b1", 12)),
      (101, :add(buy("p", 101, 10))),
      (102, :add(buy("q", 101, 10))),
      (200, :other),
      (400, trade("p", 3)),
    ]

    post_day(events, lost: 4)
    _ = post_timed_snapshot(4, at_ms(300), [buy("p", 101, 10), buy("q", 101, 10)])
    expect fared("5000") == ["p 0 0 10 filled", "q 1 10 2 unknown"]
    expect filled("5000") == ["1 p 101 10", "1 q 101 2", "5 p 101 3"]
  })
}

test "an amend that shrinks a placement can end it, unless it changes the price too" {
  (price, outcome) = each((101, "canceled"), (102, "requeued"))
  with_server(() => {
    post_day([(100, trade("b1", 8)), (101, :add(buy("p", 101, 10))), (200, amend("p", price, 5))])
    expect fared("5000")[0] == "p 0 0 8 {outcome}"
  })
}

fn statistics_for(query: Str) -> Reply { ask("statistics?after_ms=1000&head_start_us={query}") }
fn cut_short(query: Str) -> Int { statistics_for(query).int_at("head_start.cut_short") }

fn by_quantity(query: Str) -> Text {
  statistics_for(query).json_at("overall.fill_rates.by_quantity")
}

test "statistics band a placement and its fills by the place that its head start gave it" {
  with_server(() => {
    post_day(just_behind)
    reply = statistics_for("1001")
    expect reply.json_at("head_start") == `{"us":1001,"cut_short":0}`
    expect by_quantity("1001") == "0.6"
    expect reply.int_at("bands.1.from") == 1
    expect reply.json_at("bands.1.fill_rates.by_quantity") == "0.6"
    expect reply.json_at("bands.1.moves.0.mean_gain") == "1.5"
    expect statistics_for("0").int_at("bands.2.fill_rates.placements") == 1
    expect not ask("statistics").contains("head_start")
  })
}

test "statistics give a placement only its share, when the other is outside the period" {
  with_server(() => {
    post_day(two_behind)
    expect by_quantity("5000") == "0.7" and by_quantity("5000&from={at_ms(102)}") == "0.4"
    expect statistics_for("5000&from={at_ms(102)}").int_at("overall.moves.0.quantity") == 4
  })
}

test "statistics count the period's placements that were cut short" {
  with_server(() => {
    post_day(behind_a_seller)
    expect ["0", "2000", "2001", "5000"].map(us => cut_short(us)) == [0, 0, 1, 1]
    expect cut_short("5000&to={at_ms(101)}") == 0
  })
}

test "a market with no snapshot has nothing to report" {
  with_server(() => {
    mark_own(["p"])
    _ = post_timed_events("a", [
      (1, at_ms(1000), :add(buy("p", 100, 1))),
      (2, at_ms(2000), trade("p", 1)),
    ])
    for report in ["placements", "fills"] {
      reply = ask("{report}?head_start_us=50")
      expect reply.status() == 200 and reply.json_at(report) == "[]"
    }

    statistics = ask("statistics?head_start_us=50")
    expect statistics.json_at("own_orders") == `{"marked":1,"without_placement":1}`
    expect statistics.json_at("head_start") == `{"us":50,"cut_short":0}`
    expect not statistics.json_at("overall").contains("by_quantity")
  })
}
