// These tests post snapshots whose times don't fit the events, and ask the real server what it
// believes.
import time { Timestamp }
import server/scenarios
import ./desk {
  amend, ask, at, at_micros, at_nanos, book_at, buy, cancel, mark_own, own_order_counts,
  post_events, post_snapshot, post_timed_events, post_timed_snapshot, record, recorder, rows, sell,
  trade, verdict_at, with_server, withdraw,
}
import ./events { Action, Order, Price }

with scenarios

fn at_tenths(tenths: Int) -> Timestamp { at_nanos(tenths * 100 * desk.millisecond) }

test "a snapshot whose time contradicts the events gives no book and no price" {
  (p, s, x) = (buy("p", 100, 8), sell("s", 102, 1), buy("x", 90, 1))

  // The first was taken between 10 and 20, and the second between 30 and 40.
  (seq, second, orders) = each((1, 999_999_999, [p, s]), (3, 12, [x, s]))
  with_server(() => {
    mark_own(["p"])
    _ = post_snapshot(0, 0, [buy("p", 100, 9), s])
    record(1, [trade("p", 1), cancel("p"), :add(x), :other, :other])
    expect post_snapshot(seq, second, orders).status() == 204

    moves = "fills?after_ms=5000&after_ms=25000"
    expect verdict_at(9) == "known"
    expect verdict_at(15) == "time_out_of_order" and verdict_at(35) == "time_out_of_order"
    expect rows(ask(moves), "fills.0.moves", ["status"]) == ["unknown", "unknown"]

    _ = recorder().delete("/markets/ACME/snapshots/{seq}")
    expect rows(ask(moves), "fills.0.moves", ["gain"]) == ["1.0", "-4.0"]
  })
}

test "a mistimed snapshot that's posted twice makes one gap on each side" {
  with_server(() => {
    _ = post_snapshot(0, 0, [])
    record(1, [:other, :other])
    for _ in 0..2 { _ = post_snapshot(1, 25, []) }
    _ = post_snapshot(2, 30, [])
    expect rows(ask("gaps?from={at(1)}"), "gaps", ["from", "until"])
      == ["{at(10)} {at(25)}", "{at(25)} {at(30)}"]
  })
}

// A short day's events, none of which falls on a whole millisecond but the last.
fn short_day() -> List<(Int, Timestamp, Action)> {
  [
    (1, at_micros(1_000_400), :add(buy("ours", 100, 10))),
    (2, at_micros(2_000_400), trade("b1", 30)),
    (3, at_micros(3_000_400), trade("ours", 4)),
    (4, at(9), cancel("ours")),
  ]
}

// Posts that day, with snapshot 2 at this time, and without the event that's numbered `lost`.
fn post_short_day(time: Timestamp, lost: Int? = none, events_come_first: Bool = true) {
  events = short_day().filter(event => event.0 != lost)
  mark_own(["ours"])
  if events_come_first { _ = post_timed_events("a", events) }
  _ = post_snapshot(0, 0, [buy("b1", 100, 30), sell("s1", 103, 50)])
  expect post_timed_snapshot(2, time, [buy("ours", 100, 10), sell("s1", 103, 50)]).status() == 204
  if not events_come_first { _ = post_timed_events("a", events) }
}

// The status, the last event, and what's left of our order and ahead of it.
fn standing_at(time: Timestamp) -> Text {
  reply = ask("queue?at={time}")
  [ours] = rows(reply, "book.own_orders", ["quantity", "ahead.quantity"]) else panic("it's waiting")
  "{reply.text_at("status")} {reply.int_at("seq")} {ours}"
}

fn expect_whole_short_day() {
  expect rows(ask("gaps"), "gaps", ["reason"]) == ["no_snapshot"]
  expect standing_at(at_micros(2_000_200)) == "known 1 10 30"
  expect standing_at(at_micros(2_000_400)) == "known 2 10 0"
  expect standing_at(at_micros(3_020_000)) == "known 3 6 0"

  statistics = ask("statistics?after_ms=1000")
  expect statistics.int_at("overall.fill_rates.placements") == 1
  expect statistics.json_at("overall.fill_rates.by_quantity") == "0.4"
  expect statistics.json_at("overall.moves.0.mean_gain") == "1.5"
  expect own_order_counts("") == (1, 0)
}

test "a snapshot that's off by a second or less takes its event's time, whichever came first" {
  time = each(at(2), at_micros(3_050_000), at_micros(1_000_400), at_micros(4_000_400))
  events_come_first = each(true, false)
  with_server(() => {
    post_short_day(time, events_come_first: events_come_first)
    expect_whole_short_day()
  })
}

test "a snapshot that's off by a nanosecond more is doubted" {
  nanos = each(1_000_399_999, 4_000_400_001)
  with_server(() => {
    post_short_day(at_nanos(nanos))
    expect verdict_at(5) == "time_out_of_order"
  })
}

test "a gap lasts until a snapshot's moved time, and an order that joined in it is counted" {
  with_server(() => {
    post_short_day(at(2), lost: 1)
    expect rows(ask("gaps?from={at(1)}"), "gaps", ["reason", "from", "until"])
      == ["missing_event {at(0)} {at_micros(2_000_400)}"]
    expect ask("queue?at={at_micros(2_000_200)}").text_at("status") == "unknown"
    expect standing_at(at_micros(2_000_400)) == "known 2 10 0"
    expect rows(ask("fills"), "fills", ["quantity"]) == ["4"]
    expect ask("statistics").int_at("overall.fill_rates.placements") == 0
    expect own_order_counts("") == (1, 1)

    _ = post_timed_events("b", short_day()[..1])
    expect_whole_short_day()
  })
}

test "a snapshot isn't moved to an event that's lost or disputed" {
  is_lost = each(true, false)
  with_server(() => {
    if is_lost {
      post_short_day(at(1), lost: 2)
    } else {
      post_short_day(at(2))
      _ = post_timed_events("b", [(2, at_micros(2_000_400), trade("b1", 29))])
    }

    expect verdict_at(5) == "time_out_of_order"
  })
}

test "a snapshot isn't moved to an event that's out of order with a neighbor" {
  // The events' times and snapshot 2's, in tenths of a second. No snapshot is far from its event.
  (times, snapshot) = each(
    ([10, 25, 24, 40], 23),
    ([10, 25, 24, 40], 26),
    ([25, 24, 30, 40], 23),
    ([10, 20, 35, 34], 36),
  )
  with_server(() => {
    _ = post_snapshot(0, 0, [])
    _ = post_timed_events("a", List.filled_by(4, i => (i + 1, at_tenths(times[i]), Action.other)))
    _ = post_timed_snapshot(2, at_tenths(snapshot), [])
    expect ask("gaps").text_at("gaps.2.from") == "{at_tenths(snapshot)}"
    expect ask("book?at={at_tenths(34)}").text_at("reason") == "time_out_of_order"
  })
}

// Our order is filled at 100 in second 2, and then these follow on both feeds. The event that's
// numbered `disputed` has the second `on_a` on feed A.
fn post_disputed_day(later: [(Int, Int, Action)], disputed: Int, on_a: Int) {
  mark_own(["ours"])
  _ = post_snapshot(0, 0, book_with_offer(102))
  events = [(1, 1, Action.add(buy("ours", 100, 10))), (2, 2, trade("ours", 10))] + later
  _ = post_events("a", events.map(it => if it.0 == disputed { (it.0, on_a, it.2) } else { it }))
  expect post_events("b", events).int_at("disputed") == 1
}

fn book_with_offer(price: Price) -> List<Order> { [buy("b", 98, 10), sell("s", price, 10)] }

// The offer rises in second 60, and snapshot 4 is taken after the disputed event that follows.
fn post_rising_day(on_a: Int, snapshot: Int) {
  post_disputed_day([(3, 60, amend("s", 202, 10)), (4, 61, :other), (5, 70, :other)], 4, on_a)
  expect post_snapshot(4, snapshot, book_with_offer(202)).status() == 204
}

test "a snapshot that's earlier than one copy of its event gives no book from the future" {
  with_server(() => {
    post_rising_day(on_a: 5, snapshot: 5)
    expect ask("book?at={at_tenths(15)}").text_at("status") == "known"
    expect verdict_at(12) == "time_out_of_order"
    expect ask("statistics?after_ms=10000").json_at("overall.moves.0")
      == `{"after_ms":10000,"fills":0,"quantity":0,"left_out":{"unknown":1,"pending":0,"one_sided":0}}`

    _ = post_snapshot(5, 80, book_with_offer(202))
    _ = post_events("a", [(6, 90, :other)])
    expect verdict_at(85) == "known"
  })
}

test "a snapshot that's later than one copy of the next event gives no book from the past" {
  with_server(() => {
    post_disputed_day([(3, 3, :other), (4, 4, amend("s", 202, 10)), (5, 200, :other)], 3, on_a: 100)
    _ = post_snapshot(2, 100, book_with_offer(102))
    expect verdict_at(12) == "time_out_of_order"
  })
}

test "a snapshot that fits both copies of a disputed event is believed" {
  with_server(() => {
    post_rising_day(on_a: 5, snapshot: 61)
    expect verdict_at(12) == "known" and book_at(12).int_at("book.asks.0.price") == 102
    expect verdict_at(65) == "known" and book_at(65).int_at("book.asks.0.price") == 202
    expect ask("statistics?after_ms=10000").json_at("overall.moves.0.mean_gain") == "0"
    expect rows(ask("gaps?from={at(1)}"), "gaps", ["reason", "from", "until"])
      == ["disputed_event {at(60)} {at(61)}"]
  })
}

test "a good snapshot is doubted if one copy of its event is later" {
  with_server(() => {
    post_rising_day(on_a: 500, snapshot: 61)
    expect verdict_at(12) == "known" and verdict_at(65) == "time_out_of_order"
  })
}

test "a snapshot isn't moved to a time that one copy of a disputed neighbor contradicts" {
  // Snapshot 2's time, the disputed event and its time on feed B, in tenths of a second.
  (snapshot, disputed, on_b) = each((18, 1, 21), (18, 3, 19), (32, 2, 31), (32, 4, 29))
  with_server(() => {
    _ = post_snapshot(0, 0, [])
    _ = post_events("a", List.filled_by(5, i => (i + 1, i + 1, Action.other)))
    _ = post_timed_events("b", [(disputed, at_tenths(on_b), :other)])
    _ = post_timed_snapshot(2, at_tenths(snapshot), [])
    expect rows(ask("gaps?from={at(5)}"), "gaps", ["reason", "from"])
      == ["time_out_of_order {at_tenths(snapshot)}"]
  })
}

test "a snapshot that another is moved past is doubted, whatever period is asked for" {
  with_server(() => {
    _ = post_snapshot(0, 0, [])
    _ = post_timed_events("a", [(1, at_tenths(15), :other), (4, at(4), :other), (5, at(6), :other)])
    for (seq, tenths) in [(1, 10), (2, 11), (3, 12), (4, 50)] {
      expect post_timed_snapshot(seq, at_tenths(tenths), []).status() == 204
    }

    moved = "{at_tenths(15)}"
    last = "time_out_of_order 3 {moved} {at(5)}"
    all: List<Text> = [
      "missing_event 1 {moved} {moved}",
      "time_out_of_order 2 {moved} {moved}",
      last,
    ]
    fields = ["reason", "after_seq", "from", "until"]
    for tenths in 1..=15 {
      expect rows(ask("gaps?from={at_tenths(tenths)}"), "gaps", fields) == all
    }

    expect rows(ask("gaps?from={at(3)}"), "gaps", fields) == [last]
    expect ask("book?at={at_tenths(14)}").text_at("status") == "known"
    expect verdict_at(2) == "time_out_of_order" and verdict_at(5) == "known"
  })
}

test "a moved snapshot is still compared with the rebuilt book" {
  with_server(() => {
    post_short_day(at(2))
    _ = post_timed_snapshot(2, at_micros(3_050_000), [buy("ours", 100, 9)])
    expect rows(ask("gaps?from={at(1)}"), "gaps", ["reason", "from", "until"])
      == ["snapshot_mismatch {at_micros(2_000_400)} {at_micros(3_000_400)}"]
  })
}

test "a snapshot is moved at the first and the last times that can be written" {
  (posted, event) = each(
    ("0000-01-01T00:00:00Z", "0000-01-01T00:00:00.5Z"),
    ("9999-12-31T23:59:59.5Z", "9999-12-31T23:59:59.999999999Z"),
  )

  with_server(() => {
    _ = post_timed_events("a", [(1, Timestamp.parse(event), :other)])
    _ = post_timed_snapshot(1, Timestamp.parse(posted), [])
    expect ask("book?at={posted}").text_at("reason") == "no_snapshot"
    expect ask("book?at={event}").text_at("status") == "provisional"
  })
}

test "a moved snapshot is withdrawn by the time that it was posted with" {
  with_server(() => {
    post_short_day(at(2))
    expect recorder().delete("/markets/ACME/snapshots/2/{at_micros(2_000_400)}").status() == 404
    expect withdraw(2, 2).status() == 204
  })
}

test "an order from the first snapshot, a mistyped id and an earlier order have no placement" {
  with_server(() => {
    post_short_day(at(2))
    mark_own(["b1", "typo"])
    expect own_order_counts("") == (3, 2) and own_order_counts("from={at(2)}") == (3, 3)
  })
}
