// These tests ask the real server for the book and the queue at an instant.
import server/scenarios
import ./desk {
  amend, analyst, ask, at, book_at, buy, cancel, mark_own, post_events, post_snapshot, record, sell,
  trade, verdict_at, with_server,
}
import ./events { Action }

with scenarios

test "the book is rebuilt for any instant" {
  with_server(() => {
    expect ask("book").status() == 404
    _ = post_snapshot(0, 0, [buy("x", 100, 5), sell("s", 103, 2), buy("low", 99, 1)])
    record(1, [:add(buy("y", 100, 7)), :add(sell("t", 102, 4)), trade("x", 2), amend("x", 100, 4)])

    expect book_at(-1).body == `{"status":"unknown","reason":"no_snapshot"}`
    expect book_at(9).int_at("book.bids.0.quantity") == 5
    expect book_at(10).int_at("book.bids.0.quantity") == 12
    expect book_at(20).int_at("book.bids.1.price") == 99
      and book_at(20).int_at("book.asks.1.price") == 103
    expect ask("book?at={at(39)}&levels=1").body
      == `{"status":"known","seq":3,"book":{"bids":[{"price":100,"quantity":10,"orders":[{"order":"x","quantity":3},{"order":"y","quantity":7}]}],"asks":[{"price":102,"quantity":4,"orders":[{"order":"t","quantity":4}]}]}}`

    expect verdict_at(40) == "provisional"
    expect ask("book").text_at("book.bids.0.orders.0.order") == "y"

    // A snapshot shows that nothing else happened until it was taken.
    _ = post_snapshot(4, 100, [
      buy("y", 100, 7),
      buy("x", 100, 4),
      buy("low", 99, 1),
      sell("t", 102, 4),
      sell("s", 103, 2),
    ])
    expect verdict_at(99) == "known" and verdict_at(100) == "provisional"
  })
}

test "after a gap in both feeds, the book is unknown until the next snapshot or a late copy" {
  with_server(() => {
    _ = post_snapshot(0, 0, [])
    record(1, [:add(buy("x", 100, 5))])
    record(3, [:other, :other, :other])
    expect verdict_at(9) == "known"
    expect book_at(10).body == `{"status":"unknown","seq":1,"reason":"missing_event"}`
    expect verdict_at(1000) == "missing_event"

    _ = post_snapshot(4, 45, [])
    expect verdict_at(44) == "missing_event" and verdict_at(45) == "known"

    _ = post_events("b", [(2, 20, cancel("x"))])
    expect verdict_at(10) == "known" and verdict_at(44) == "known"
  })
}

test "an event that can't be believed counts as a gap" {
  (seq, second, action, reason) = each(
    (2, 20, cancel("x"), "disputed_event"),
    (3, 30, trade("x", 6), "impossible_event"),
    (3, 30, Action.add(buy("x", 1, 1)), "impossible_event"),
    (3, 19, Action.other, "time_out_of_order"),
    (3, 999_999_999, Action.other, "time_out_of_order"),
    (3, 30, cancel("x"), "snapshot_mismatch"),
  )

  with_server(() => {
    _ = post_snapshot(0, 0, [])
    record(1, [:add(buy("x", 100, 5)), :other])
    _ = post_events("b", [(seq, second, action)])
    _ = post_snapshot(3, 50, [buy("x", 100, 5)])
    expect verdict_at(9) == "known" and verdict_at(30) == reason and verdict_at(49) == reason
    if second <= 50 {
      expect book_at(50).int_at("book.bids.0.quantity") == 5
    } else {
      // The snapshot's time may be the wrong one, so it takes another to end the gap.
      _ = post_events("a", [(4, 55, :other)])
      _ = post_snapshot(4, 60, [buy("x", 100, 5)])
      expect verdict_at(50) == reason and verdict_at(59) == reason
      expect book_at(60).int_at("book.bids.0.quantity") == 5
    }
  })
}

test "the queue shows what's ahead of each own order, even one that's marked afterward" {
  with_server(() => {
    _ = post_snapshot(0, 0, [buy("x", 100, 5), buy("better", 101, 9), buy("mine", 100, 2)])
    record(1, [:add(buy("y", 100, 7)), trade("x", 1), amend("mine", 100, 3)])
    record(5, [:other])
    mark_own(["mine", "never seen"])

    expect ask("queue?at={at(20)}").json_at("book.own_orders")
      == `[{"order":"mine","side":"buy","price":100,"quantity":2,"ahead":{"orders":1,"quantity":4},"behind":{"orders":1,"quantity":7}}]`

    expect ask("queue?at={at(30)}").body == `{"status":"unknown","seq":3,"reason":"missing_event"}`
    record(4, [:other])
    expect ask("queue?at={at(30)}").int_at("book.own_orders.0.ahead.quantity") == 11

    expect analyst().delete("/markets/ACME/own-orders/mine").status() == 204
    expect analyst().delete("/markets/ACME/own-orders/mine").status() == 404
    expect ask("queue").int_at("book.own_orders.size") == 0
  })
}
