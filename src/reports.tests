// These tests ask the real server for its gaps, placements, fills and statistics.
import server/scenarios
import ./desk {
  amend, analyst, ask, at, buy, cancel, mark_own, own_order_counts, post_events, post_snapshot,
  record, reduce, rows, sell, trade, with_server,
}
import ./events { Action }

with scenarios

test "the gaps are listed with their reasons" {
  with_server(() => {
    expect ask("gaps").status() == 404
    record(1, [:other, :other])
    expect ask("gaps").json_at("gaps") == `[{"reason":"no_snapshot"}]`

    _ = post_snapshot(1, 10, [])
    _ = post_snapshot(4, 40, [])
    record(5, [:other, cancel("nobody")])
    first = `{"reason":"no_snapshot","until":"2027-01-08T14:30:10Z"}`
    closed = `{"reason":"missing_event","after_seq":2,"from":"2027-01-08T14:30:20Z","until":"2027-01-08T14:30:40Z"}`
    open = `{"reason":"impossible_event","after_seq":5,"from":"2027-01-08T14:30:50Z"}`
    expect ask("gaps").json_at("gaps") == "[{first},{closed},{open}]"
    expect ask("gaps?from={at(25)}&to={at(26)}").json_at("gaps") == "[{closed}]"
    expect ask("gaps?from={at(41)}&to={at(50)}").json_at("gaps") == "[]"
    expect ask("gaps?from={at(900)}").json_at("gaps") == "[{open}]"
    expect ask("gaps?from={at(2)}&to={at(1)}").status() == 400
  })
}

fn placements_for(query: Str) -> List<Text> {
  rows(ask("placements?{query}"), "placements", [
    "seq", "order", "ahead.quantity", "filled", "outcome",
  ])
}

test "each stay in a line is a placement, with what was ahead and how it ended" {
  with_server(() => {
    mark_own(["p", "q", "r"])
    _ = post_snapshot(0, 0, [buy("x", 100, 5), buy("y", 99, 8)])
    record(1, [
      :add(buy("p", 100, 4)),
      :add(buy("q", 100, 2)),
      amend("p", 100, 6),
      trade("x", 5),
      trade("q", 2),
      trade("p", 1),
      amend("p", 100, 4),
      amend("p", 99, 4),
      reduce("p", 4),
      :add(sell("r", 100, 1)),
    ])

    all: List<Text> = [
      "1 p 5 0 requeued", "2 q 9 2 filled", "3 p 7 1 requeued", "8 p 8 0 canceled",
      "10 r 0 0 waiting",
    ]
    expect placements_for("") == all
    expect placements_for("from={at(20)}&to={at(80)}") == all[1..3]
    expect ask("placements?order=q").body
      == `{"placements":[{"order":"q","seq":2,"time":"2027-01-08T14:30:20Z","side":"buy","price":100,"quantity":2,"ahead":{"orders":2,"quantity":9},"filled":2,"outcome":"filled","ended":"2027-01-08T14:30:50Z"}]}`

    expect placements_for("order=x").is_empty()
    expect placements_for("limit=3") == all[..3] and ask("placements?limit=3").int_at("next") == 3
    expect placements_for("limit=2&after=3") == all[3..]
    expect not ask("placements?limit=2&after=3").contains("next")
  })
}

test "a placement is followed through a snapshot that agrees, but not through a gap" {
  with_server(() => {
    mark_own(["p", "q", "r"])
    _ = post_snapshot(0, 0, [])
    record(1, [:add(buy("p", 100, 4)), :add(buy("q", 100, 2)), trade("p", 4)])
    _ = post_snapshot(2, 25, [buy("p", 100, 4), buy("q", 100, 2)])
    record(5, [:add(buy("r", 100, 1)), trade("q", 2)])
    expect placements_for("") == ["1 p 0 4 filled", "2 q 4 0 unknown"]

    _ = post_snapshot(5, 55, [buy("q", 100, 2), buy("r", 100, 1)])
    expect placements_for("") == ["1 p 0 4 filled", "2 q 4 0 unknown"]

    record(4, [:other])
    expect placements_for("") == ["1 p 0 4 filled", "2 q 4 2 filled", "5 r 2 0 waiting"]
  })
}

test "a fill is measured against the midpoint at each horizon" {
  with_server(() => {
    mark_own(["p", "q"])
    _ = post_snapshot(0, 0, [buy("p", 100, 4), buy("x", 98, 1), sell("q", 103, 2)])
    record(1, [trade("p", 1), cancel("p"), trade("q", 1), trade("x", 1), :other])

    expect ask("fills?after_ms=9999&after_ms=10000&limit=1").body
      == `{"fills":[{"order":"p","seq":1,"time":"2027-01-08T14:30:10Z","side":"buy","price":100,"quantity":1,"moves":[{"after_ms":9999,"status":"measured","midpoint":101.5,"gain":1.5},{"after_ms":10000,"status":"measured","midpoint":100.5,"gain":0.5}]}],"next":1}`

    second =
      ask("fills?after=1&after_ms=0&after_ms=10000&after_ms=20000&after_ms=9000000000000000000")
    expect rows(second, "fills", ["order", "moves.0.gain"]) == ["q 2.5"]
    expect rows(second, "fills.0.moves", ["status"])
      == ["measured", "one_sided", "pending", "pending"]
    expect rows(ask("fills"), "fills.0.moves", ["after_ms"]) == ["100", "1000", "10000", "60000"]
    expect ask("fills?after_ms=-1").status() == 400
  })
}

test "no price is taken from inside a gap" {
  with_server(() => {
    mark_own(["p"])
    _ = post_snapshot(0, 0, [buy("p", 100, 4), sell("s", 102, 1)])
    record(1, [trade("p", 1), :other])
    record(4, [trade("p", 1), :other])
    query = "fills?after_ms=9000&after_ms=10000&after_ms=35000"
    expect rows(ask(query), "fills.0.moves", ["status"]) == ["measured", "unknown", "unknown"]

    _ = post_snapshot(4, 45, [buy("x", 90, 1), sell("s", 92, 1)])
    expect rows(ask(query), "fills", ["seq", "moves.1.status", "moves.2.gain"])
      == ["1 unknown -9.0"]
  })
}

test "statistics are by place in line, and leave out what a gap cut off" {
  with_server(() => {
    mark_own(["front", "second", "back", "cut", "late"])
    _ = post_snapshot(0, 0, [buy("x", 98, 50), sell("s", 104, 9)])
    record(1, [
      :add(buy("front", 100, 4)),
      :add(buy("second", 100, 6)),
      :add(buy("back", 100, 2)),
      :add(buy("cut", 98, 7)),
      trade("front", 4),
      cancel("back"),
      trade("second", 1),
      cancel("second"),
      trade("cut", 3),
    ])

    _ = post_snapshot(11, 110, [buy("cut", 98, 4)])
    record(12, [trade("cut", 4), :add(buy("late", 98, 1))])

    // Ten seconds after the fills at 100, the midpoint is 102 for four units and 101 for one.
    reply = ask("statistics?edge=1&edge=2&after_ms=10000")
    expect reply.json_at("overall")
      == `{"fill_rates":{"placements":3,"with_fills":2,"quantity":12,"filled":5,"by_count":0.6666666666666666,"by_quantity":0.4166666666666667,"left_out":{"unknown":1,"waiting":1}},"moves":[{"after_ms":10000,"fills":2,"quantity":5,"mean_gain":1.8,"left_out":{"unknown":1,"pending":0,"one_sided":0}}]}`

    fields = ["from", "fill_rates.placements", "fill_rates.filled", "moves.0.quantity"]
    expect rows(reply, "bands", fields) == ["0 1 4 4", "1 1 1 1", "2 1 0 0"]
    expect rows(ask("statistics?by=quantity_ahead&edge=5&after_ms=0"), "bands", fields)
      == ["0 2 5 5", "5 1 0 0"]
    expect rows(ask("statistics?edge=9&from={at(20)}&to={at(30)}"), "bands", fields)
      == ["0 1 1 1", "9 0 0 0"]
    expect ask("statistics").int_at("bands.size") == 8
    expect ask("statistics?edge=2&edge=2").status() == 400
  })
}

test "statistics count each marked id that has no placement in the period, once" {
  with_server(() => {
    mark_own(["carried", "reused", "cut", "in gap", "waiting", "typo"])
    mark_own(["reused", "typo"])
    mark_own(["elsewhere"], "ACME2")
    record(1, [
      :add(buy("reused", 100, 1)),
      amend("reused", 100, 2),
      cancel("reused"),
      :add(buy("reused", 100, 1)),
      :add(buy("cut", 100, 1)),
    ])

    record(7, [:add(buy("in gap", 100, 1)), :add(buy("waiting", 100, 1))])
    expect own_order_counts("") == (6, 6)

    _ = post_snapshot(0, 0, [buy("carried", 100, 1)])
    _ = post_snapshot(7, 75, [buy("carried", 100, 1), buy("in gap", 100, 1)])
    expect ask("statistics").json_at("own_orders") == `{"marked":6,"without_placement":3}`
    expect own_order_counts("from={at(50)}") == (6, 4)
    expect own_order_counts("to={at(50)}") == (6, 5)

    _ = analyst().delete("/markets/ACME/own-orders/typo")
    expect own_order_counts("") == (5, 2)
  })
}

// In second 1, `p` joins a line and is filled, 1,001 times.
fn post_many_fills() {
  mark_own(["p"])
  _ = post_snapshot(0, 0, [])
  events = List.filled_by(2002, i => {
    (i + 1, 1, if i % 2 == 0 { Action.add(buy("p", 100, 1)) } else { trade("p", 1) })
  })

  expect post_events("a", events).status() == 200
}

test "a page has 1,000 placements or fills by default, with a head start or without" {
  sooner = each("", "head_start_us=0", "head_start_us=50")
  with_server(() => {
    post_many_fills()
    for (report, next, last) in [("placements", 1999, 2001), ("fills", 2000, 2002)] {
      first = ask("{report}?{sooner}")
      expect first.int_at("{report}.size") == 1000 and first.int_at("next") == next
      second = ask("{report}?after={next}&{sooner}")
      expect rows(second, report, ["seq"]) == ["{last}"] and not second.contains("next")
    }
  })
}

test "a period may be empty but not run backward, and a missing market is noticed first" {
  sooner = each("", "head_start_us=50")
  with_server(() => {
    post_many_fills()
    for report in ["placements", "fills"] {
      expect ask("{report}?from={at(1)}&to={at(1)}&{sooner}").json_at(report) == "[]"
    }

    for report in ["placements", "fills", "statistics"] {
      backward = "{report}?from={at(2)}&to={at(1)}&{sooner}"
      expect ask(backward).status() == 400 and ask(backward, "NONE").status() == 404
    }
  })
}
