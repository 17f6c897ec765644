// These tests run the real server on a simulated network, disk and clock.
import random
import time { Timestamp }
import server/access_test { Customer }
import server/request_search
import server/scenarios
import ./answers
import ./desk {
  amend, analyst, ask, at, at_nanos, book_at, buy, cancel, mark_own, own_order_counts, post_events,
  post_snapshot, post_timed_events, post_timed_snapshot, record, recorder, reduce, rows, sell,
  token_settings, trade, unmark_own, verdict_at, with_server, withdraw,
}
import ./events { Action }
import ./model { Tick }

with scenarios

test "the server won't start if a recorder could pass for an analyst" {
  analysts = each("ann:recorder-token-0123456789", "rack:analyst-token-0123456789")
  settings = [token_settings[0][..], "ANALYST_TOKENS={analysts}"]
  scenarios.run(main, autostart: false, settings, () => {
    ran = scenarios.run_command("")
    expect ran.exit_code == 2 and ran.stderr.contains("shares a name or a token")
  })
}

fn set_up_desk(name: Str) -> Customer {
  _ = post_snapshot(0, 0, [buy("x", 1, 2), sell("y", 2, 2)])
  record(1, [
    :add(buy("mine", 1, 2)),
    trade("mine", 1),
    amend("mine", 1, 2),
    reduce("x", 1),
    cancel("y"),
  ])
  for second in [1, 2] {
    _ = post_snapshot(0, second, [buy("x", 1, 2), sell("y", 2, 2)])
  }

  _ = withdraw(0, 1)
  mark_own(["mine", "{name}", "x"])
  _ = unmark_own("x")
  Customer { people: [recorder(), analyst()] }
}

test "no sequence of requests breaks a rule or panics" (seed: request_search.Seed) {
  set_time_limit(5m)
  request_search.run(with_server, seed, set_up_desk)
}

test "the book is rebuilt for any instant" {
  with_server(() => {
    expect ask("book").status() == 404
    _ = post_snapshot(0, 0, [buy("x", 100, 5), sell("s", 103, 2), buy("low", 99, 1)])
    record(1, [:add(buy("y", 100, 7)), :add(sell("t", 102, 4)), trade("x", 2), amend("x", 100, 4)])

    expect book_at(-1).body == `{"status":"unknown","reason":"no_snapshot"}`
    expect book_at(9).int_at("book.bids.0.quantity") == 5
    expect book_at(10).int_at("book.bids.0.quantity") == 12
    expect book_at(20).int_at("book.bids.1.price") == 99
      and book_at(20).int_at("book.asks.1.price") == 103
    expect ask("book?at={at(39)}&levels=1").body
      == `{"status":"known","seq":3,"book":{"bids":[{"price":100,"quantity":10,"orders":[{"order":"x","quantity":3},{"order":"y","quantity":7}]}],"asks":[{"price":102,"quantity":4,"orders":[{"order":"t","quantity":4}]}]}}`

    expect verdict_at(40) == "provisional"
    expect ask("book").text_at("book.bids.0.orders.0.order") == "y"

    // A snapshot shows that nothing else happened until it was taken.
    _ = post_snapshot(4, 100, [
      buy("y", 100, 7),
      buy("x", 100, 4),
      buy("low", 99, 1),
      sell("t", 102, 4),
      sell("s", 103, 2),
    ])
    expect verdict_at(99) == "known" and verdict_at(100) == "provisional"
  })
}

test "after a gap in both feeds, the book is unknown until the next snapshot or a late copy" {
  with_server(() => {
    _ = post_snapshot(0, 0, [])
    record(1, [:add(buy("x", 100, 5))])
    record(3, [:other, :other, :other])
    expect verdict_at(9) == "known"
    expect book_at(10).body == `{"status":"unknown","seq":1,"reason":"missing_event"}`
    expect verdict_at(1000) == "missing_event"

    _ = post_snapshot(4, 45, [])
    expect verdict_at(44) == "missing_event" and verdict_at(45) == "known"

    _ = post_events("b", [(2, 20, cancel("x"))])
    expect verdict_at(10) == "known" and verdict_at(44) == "known"
  })
}

test "an event that can't be believed counts as a gap" {
  (seq, second, action, reason) = each(
    (2, 20, cancel("x"), "disputed_event"),
    (3, 30, trade("x", 6), "impossible_event"),
    (3, 30, Action.add(buy("x", 1, 1)), "impossible_event"),
    (3, 19, Action.other, "time_out_of_order"),
    (3, 999_999_999, Action.other, "time_out_of_order"),
    (3, 30, cancel("x"), "snapshot_mismatch"),
  )

  with_server(() => {
    _ = post_snapshot(0, 0, [])
    record(1, [:add(buy("x", 100, 5)), :other])
    _ = post_events("b", [(seq, second, action)])
    _ = post_snapshot(3, 50, [buy("x", 100, 5)])
    expect verdict_at(9) == "known" and verdict_at(30) == reason and verdict_at(49) == reason
    if second <= 50 {
      expect book_at(50).int_at("book.bids.0.quantity") == 5
    } else {
      // The snapshot's time may be the wrong one, so it takes another to end the gap.
      _ = post_events("a", [(4, 55, :other)])
      _ = post_snapshot(4, 60, [buy("x", 100, 5)])
      expect verdict_at(50) == reason and verdict_at(59) == reason
      expect book_at(60).int_at("book.bids.0.quantity") == 5
    }
  })
}

test "the queue shows what's ahead of each own order, even one that's marked afterward" {
  with_server(() => {
    _ = post_snapshot(0, 0, [buy("x", 100, 5), buy("better", 101, 9), buy("mine", 100, 2)])
    record(1, [:add(buy("y", 100, 7)), trade("x", 1), amend("mine", 100, 3)])
    record(5, [:other])
    mark_own(["mine", "never seen"])

    expect ask("queue?at={at(20)}").json_at("book.own_orders")
      == `[{"order":"mine","side":"buy","price":100,"quantity":2,"ahead":{"orders":1,"quantity":4},"behind":{"orders":1,"quantity":7}}]`

    expect ask("queue?at={at(30)}").body == `{"status":"unknown","seq":3,"reason":"missing_event"}`
    record(4, [:other])
    expect ask("queue?at={at(30)}").int_at("book.own_orders.0.ahead.quantity") == 11

    expect analyst().delete("/markets/ACME/own-orders/mine").status() == 204
    expect analyst().delete("/markets/ACME/own-orders/mine").status() == 404
    expect ask("queue").int_at("book.own_orders.size") == 0
  })
}

test "the gaps are listed with their reasons" {
  with_server(() => {
    expect ask("gaps").status() == 404
    record(1, [:other, :other])
    expect ask("gaps").json_at("gaps") == `[{"reason":"no_snapshot"}]`

    _ = post_snapshot(1, 10, [])
    _ = post_snapshot(4, 40, [])
    record(5, [:other, cancel("nobody")])
    first = `{"reason":"no_snapshot","until":"2027-01-08T14:30:10Z"}`
    closed = `{"reason":"missing_event","after_seq":2,"from":"2027-01-08T14:30:20Z","until":"2027-01-08T14:30:40Z"}`
    open = `{"reason":"impossible_event","after_seq":5,"from":"2027-01-08T14:30:50Z"}`
    expect ask("gaps").json_at("gaps") == "[{first},{closed},{open}]"
    expect ask("gaps?from={at(25)}&to={at(26)}").json_at("gaps") == "[{closed}]"
    expect ask("gaps?from={at(41)}&to={at(50)}").json_at("gaps") == "[]"
    expect ask("gaps?from={at(900)}").json_at("gaps") == "[{open}]"
    expect ask("gaps?from={at(2)}&to={at(1)}").status() == 400
  })
}

fn placements_for(query: Str) -> List<Text> {
  rows(ask("placements?{query}"), "placements", [
    "seq", "order", "ahead.quantity", "filled", "outcome",
  ])
}

test "each stay in a line is a placement, with what was ahead and how it ended" {
  with_server(() => {
    mark_own(["p", "q", "r"])
    _ = post_snapshot(0, 0, [buy("x", 100, 5), buy("y", 99, 8)])
    record(1, [
      :add(buy("p", 100, 4)),
      :add(buy("q", 100, 2)),
      amend("p", 100, 6),
      trade("x", 5),
      trade("q", 2),
      trade("p", 1),
      amend("p", 100, 4),
      amend("p", 99, 4),
      reduce("p", 4),
      :add(sell("r", 100, 1)),
    ])

    all: List<Text> = [
      "1 p 5 0 requeued", "2 q 9 2 filled", "3 p 7 1 requeued", "8 p 8 0 canceled",
      "10 r 0 0 waiting",
    ]
    expect placements_for("") == all
    expect placements_for("from={at(20)}&to={at(80)}") == all[1..3]
    expect ask("placements?order=q").body
      == `{"placements":[{"order":"q","seq":2,"time":"2027-01-08T14:30:20Z","side":"buy","price":100,"quantity":2,"ahead":{"orders":2,"quantity":9},"filled":2,"outcome":"filled","ended":"2027-01-08T14:30:50Z"}]}`

    expect placements_for("order=x").is_empty()
    expect placements_for("limit=3") == all[..3] and ask("placements?limit=3").int_at("next") == 3
    expect placements_for("limit=2&after=3") == all[3..]
    expect not ask("placements?limit=2&after=3").contains("next")
  })
}

test "a placement is followed through a snapshot that agrees, but not through a gap" {
  with_server(() => {
    mark_own(["p", "q", "r"])
    _ = post_snapshot(0, 0, [])
    record(1, [:add(buy("p", 100, 4)), :add(buy("q", 100, 2)), trade("p", 4)])
    _ = post_snapshot(2, 25, [buy("p", 100, 4), buy("q", 100, 2)])
    record(5, [:add(buy("r", 100, 1)), trade("q", 2)])
    expect placements_for("") == ["1 p 0 4 filled", "2 q 4 0 unknown"]

    _ = post_snapshot(5, 55, [buy("q", 100, 2), buy("r", 100, 1)])
    expect placements_for("") == ["1 p 0 4 filled", "2 q 4 0 unknown"]

    record(4, [:other])
    expect placements_for("") == ["1 p 0 4 filled", "2 q 4 2 filled", "5 r 2 0 waiting"]
  })
}

test "a fill is measured against the midpoint at each horizon" {
  with_server(() => {
    mark_own(["p", "q"])
    _ = post_snapshot(0, 0, [buy("p", 100, 4), buy("x", 98, 1), sell("q", 103, 2)])
    record(1, [trade("p", 1), cancel("p"), trade("q", 1), trade("x", 1), :other])

    expect ask("fills?after_ms=9999&after_ms=10000&limit=1").body
      == `{"fills":[{"order":"p","seq":1,"time":"2027-01-08T14:30:10Z","side":"buy","price":100,"quantity":1,"moves":[{"after_ms":9999,"status":"measured","midpoint":101.5,"gain":1.5},{"after_ms":10000,"status":"measured","midpoint":100.5,"gain":0.5}]}],"next":1}`

    second =
      ask("fills?after=1&after_ms=0&after_ms=10000&after_ms=20000&after_ms=9000000000000000000")
    expect rows(second, "fills", ["order", "moves.0.gain"]) == ["q 2.5"]
    expect rows(second, "fills.0.moves", ["status"])
      == ["measured", "one_sided", "pending", "pending"]
    expect rows(ask("fills"), "fills.0.moves", ["after_ms"]) == ["100", "1000", "10000", "60000"]
    expect ask("fills?after_ms=-1").status() == 400
  })
}

test "no price is taken from inside a gap" {
  with_server(() => {
    mark_own(["p"])
    _ = post_snapshot(0, 0, [buy("p", 100, 4), sell("s", 102, 1)])
    record(1, [trade("p", 1), :other])
    record(4, [trade("p", 1), :other])
    query = "fills?after_ms=9000&after_ms=10000&after_ms=35000"
    expect rows(ask(query), "fills.0.moves", ["status"]) == ["measured", "unknown", "unknown"]

    _ = post_snapshot(4, 45, [buy("x", 90, 1), sell("s", 92, 1)])
    expect rows(ask(query), "fills", ["seq", "moves.1.status", "moves.2.gain"])
      == ["1 unknown -9.0"]
  })
}

test "statistics are by place in line, and leave out what a gap cut off" {
  with_server(() => {
    mark_own(["front", "second", "back", "cut", "late"])
    _ = post_snapshot(0, 0, [buy("x", 98, 50), sell("s", 104, 9)])
    record(1, [
      :add(buy("front", 100, 4)),
      :add(buy("second", 100, 6)),
      :add(buy("back", 100, 2)),
      :add(buy("cut", 98, 7)),
      trade("front", 4),
      cancel("back"),
      trade("second", 1),
      cancel("second"),
      trade("cut", 3),
    ])

    _ = post_snapshot(11, 110, [buy("cut", 98, 4)])
    record(12, [trade("cut", 4), :add(buy("late", 98, 1))])

    // Ten seconds after the fills at 100, the midpoint is 102 for four units and 101 for one.
    reply = ask("statistics?edge=1&edge=2&after_ms=10000")
    expect reply.json_at("overall")
      == `{"fill_rates":{"placements":3,"with_fills":2,"quantity":12,"filled":5,"by_count":0.6666666666666666,"by_quantity":0.4166666666666667,"left_out":{"unknown":1,"waiting":1}},"moves":[{"after_ms":10000,"fills":2,"quantity":5,"mean_gain":1.8,"left_out":{"unknown":1,"pending":0,"one_sided":0}}]}`

    fields = ["from", "fill_rates.placements", "fill_rates.filled", "moves.0.quantity"]
    expect rows(reply, "bands", fields) == ["0 1 4 4", "1 1 1 1", "2 1 0 0"]
    expect rows(ask("statistics?by=quantity_ahead&edge=5&after_ms=0"), "bands", fields)
      == ["0 2 5 5", "5 1 0 0"]
    expect rows(ask("statistics?edge=9&from={at(20)}&to={at(30)}"), "bands", fields)
      == ["0 1 1 1", "9 0 0 0"]
    expect ask("statistics").int_at("bands.size") == 8
    expect ask("statistics?edge=2&edge=2").status() == 400
  })
}

test "statistics count each marked id that has no placement in the period, once" {
  with_server(() => {
    mark_own(["carried", "reused", "cut", "in gap", "waiting", "typo"])
    mark_own(["reused", "typo"])
    mark_own(["elsewhere"], "ACME2")
    record(1, [
      :add(buy("reused", 100, 1)),
      amend("reused", 100, 2),
      cancel("reused"),
      :add(buy("reused", 100, 1)),
      :add(buy("cut", 100, 1)),
    ])

    record(7, [:add(buy("in gap", 100, 1)), :add(buy("waiting", 100, 1))])
    expect own_order_counts("") == (6, 6)

    _ = post_snapshot(0, 0, [buy("carried", 100, 1)])
    _ = post_snapshot(7, 75, [buy("carried", 100, 1), buy("in gap", 100, 1)])
    expect ask("statistics").json_at("own_orders") == `{"marked":6,"without_placement":3}`
    expect own_order_counts("from={at(50)}") == (6, 4)
    expect own_order_counts("to={at(50)}") == (6, 5)

    _ = analyst().delete("/markets/ACME/own-orders/typo")
    expect own_order_counts("") == (5, 2)
  })
}

test "every answer agrees with a plain exchange, however its record arrives" (seed: u64) {
  var rng = random.new(seed)
  day = model.random_day(edit rng)
  with_server(() => {
    deliver(edit rng, day)
    mark_own(model.own)
    answers.check_all(edit rng, model.as_counted(day))
  })
}

test "every answer agrees with a plain exchange when snapshots' times are off too" (seed: u64) {
  var rng = random.new(seed)
  day = model.random_day(edit rng)
  errors = model.small_errors + [desk.second + 1, 2 * desk.second]
  posted = model.with_snapshots_off(edit rng, day, errors)
  with_server(() => {
    deliver(edit rng, posted)
    mark_own(model.own)
    answers.check_all(edit rng, model.as_counted(posted))
  })
}

test "every answer agrees with a plain exchange when the feeds' times differ too" (seed: u64) {
  var rng = random.new(seed)
  day = model.random_day(edit rng)
  garbled = model.with_mistimed_copies(edit rng, day)
  posted = model.with_snapshots_off(edit rng, garbled, model.small_errors)
  with_server(() => {
    deliver(edit rng, posted)
    mark_own(model.own)
    answers.check_all(edit rng, model.as_counted(posted))
  })
}

test "every head start's answers agree with a plain exchange on a crowded day" (seed: u64) {
  var rng = random.new(seed)
  day = model.crowded_day(edit rng)
  with_server(() => {
    deliver(edit rng, day)
    mark_own(model.own)
    for _ in 0..3 { answers.check_head_start(edit rng, model.as_counted(day)) }
  })
}

test "no head start leaves a placement worse off, or gets more than was traded" (seed: u64) {
  var rng = random.new(seed)
  day = if rng.below(4) == 0 { model.random_day(edit rng) } else { model.crowded_day(edit rng) }
  with_server(() => {
    deliver(edit rng, day)
    mark_own(model.own)
    answers.check_no_harm(day)
  })
}

// This and the next know none of the rules about moving a snapshot.
test "small errors in a sound day's snapshots open no gap, and lose no book or placement" (
  seed: u64,
) {
  var rng = random.new(seed)
  day = model.sound_day(edit rng)
  posted = model.with_snapshots_off(edit rng, day, model.small_errors)
  with_server(() => {
    deliver(edit rng, posted)
    mark_own(model.own)
    expect rows(ask("gaps"), "gaps", ["reason"]) == ["no_snapshot"]
    expect rows(ask("placements"), "placements", ["seq", "outcome"])
      == model.stays(day).map(stay => "{stay.seq} {stay.outcome}")
    for time in instants_of(day + posted) {
      reply = ask("book?at={at_nanos(time)}")
      if reply.text_at("status") == "unknown" {
        expect time < posted[0].time and model.seq_at(day, time) == 0
      } else {
        expect reply.int_at("seq") == model.seq_at(day, time)
      }
    }
  })
}

test "however wrong its snapshots' times are, a whole record shows no wrong book" (seed: u64) {
  var rng = random.new(seed)
  day = model.sound_day(edit rng)
  errors = model.small_errors + [desk.second + 1, 2 * desk.second, 9 * desk.second]
  posted = model.with_snapshots_off(edit rng, day, errors)
  with_server(() => {
    deliver(edit rng, posted)
    expect_no_wrong_book(day, instants_of(day + posted))
  })
}

// This compares with what really happened, and knows none of the rules about what to believe.
test "whichever time is wrong, a book that's shown has just the events up to its instant" (
  seed: u64,
) {
  var rng = random.new(seed)
  day = model.sound_day(edit rng)
  posted = model.with_wrong_time(edit rng, day)

  // If only snapshots contradict an event, by a second or less, it can't be told from a right one.
  truth = if model.could_be_sound(posted) { posted } else { day }
  with_server(() => {
    deliver(edit rng, posted)
    expect_no_wrong_book(truth, instants_of(day + posted))
  })
}

test "if each event has a true copy, no other copy's time or snapshot's gives a wrong book" (
  seed: u64,
) {
  var rng = random.new(seed)
  day = model.sound_day(edit rng)
  garbled = model.with_mistimed_copies(edit rng, day)
  posted = model.with_snapshots_off(edit rng, garbled, [0, 0, 0, 1, desk.second, 9 * desk.second])
  with_server(() => {
    deliver(edit rng, posted)
    expect_no_wrong_book(day, instants_of(day + posted))
  })
}

// The instants on both sides of each tick.
fn instants_of(ticks: [Tick]) -> Set<Int> {
  Set.of(ticks.flat_map(tick => [tick.time - 1, tick.time]))
}

fn expect_no_wrong_book(truth: [Tick], instants: Set<Int>) {
  for time in instants {
    reply = ask("book?at={at_nanos(time)}")
    if reply.text_at("status") != "unknown" {
      expect reply.int_at("seq") == model.seq_at(truth, time)
    }
  }
}

// Posts a day in random order, with some events twice.
fn deliver(edit rng: random.Rng, day: [Tick]) {
  var ticks = copy day
  var feed_a_events = List<(Int, Timestamp, Action)>()
  var feed_b_events = List<(Int, Timestamp, Action)>()
  ticks += day.filter(tick => tick.seq % 5 == 0)
  rng.shuffle(edit ticks)
  for tick in ticks {
    action = tick.action else {
      expect post_timed_snapshot(tick.seq, at_nanos(tick.time), tick.orders).status() == 204
      continue
    }

    (on_a, on_b): (Action?, Action?) = match tick.delivery {
      :only_a => (action, none)
      :only_b => (none, action)
      :both | :mistimed(_, _) => (action, action)
      :neither => (none, none)
      :garbled_on_b => (action, cancel("garbled"))
      :replaced(untrue) => (untrue, untrue)
    }

    if on_a is some(posted) {
      feed_a_events.push((tick.seq, at_nanos(tick.time_on(:a)), posted))
    }

    if on_b is some(posted) {
      feed_b_events.push((tick.seq, at_nanos(tick.time_on(:b)), posted))
    }
  }

  half = feed_a_events.size / 2
  expect post_timed_events("a", feed_a_events[..half]).status() == 200
  expect post_timed_events("b", feed_b_events).status() == 200
  expect post_timed_events("a", feed_a_events[half..]).status() == 200
}
