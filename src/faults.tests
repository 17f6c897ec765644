// These tests send the real server requests at the same time, while its disk, its network and its
// power fail.
import tasks
import server/scenarios { Reply, power_loss, start }
import ./desk {
  analyst, ask, at, book_at, buy, is_shown, long_line, mark_own, post_events, post_marks,
  post_snapshot, record, recorder, rows, trade, with_server,
}

with scenarios

test "when both feeds post an event at once, it's new to exactly one" {
  with_server(() => {
    replies =
      simulate(only: [], () => tasks.map(["a", "b"], feed => post_events(feed, [(1, 1, :other)])))
    expect replies.sum(reply => reply.int_at("new")) == 1
    expect replies.sum(reply => reply.int_at("duplicate")) == 1
  })
}

test "of two snapshots that contradict each other and come at once, exactly one is kept" {
  rival = each((5, 10), (4, 11))
  with_server(() => {
    replies = simulate(only: [], () => tasks.map_index(2, i => {
      (seq, second) = if i == 0 { (5, 10) } else { rival }
      post_snapshot(seq, second, [buy("x", 100, i + 1)])
    }))

    statuses = replies.map(reply => reply.status())
    expect statuses.sorted() == [204, 409]
    expect ask("book").int_at("book.bids.0.quantity") == if statuses[0] == 204 { 1 } else { 2 }
  })
}

test "an answer that races a late batch has all of it or none" {
  with_server(() => {
    _ = post_snapshot(0, 0, [buy("x", 100, 9)])
    record(3, [trade("x", 1)])
    before = ask("book").body
    replies = simulate(only: [], () => tasks.map_index(2, i => {
      if i == 0 {
        post_events("b", [(1, 10, trade("x", 1)), (2, 20, trade("x", 1))])
      } else {
        ask("book")
      }
    }))

    after = ask("book")
    expect after.int_at("book.bids.0.quantity") == 6
    expect replies[1].body == before or replies[1].body == after.body
  })
}

fn post_pair(i: Int) -> Reply {
  post_events("a", [(2 * i + 1, i, :other), (2 * i + 2, i, :other)])
}

// Runs two requests at once under every kind of fault, and then cuts the power. Returns whether
// each was acknowledged.
fn through_faults(
  first: concurrent fn() -> Reply,
  second: concurrent fn() -> Reply,
) -> (Bool, Bool) {
  replies = simulate(() => tasks.map_index(2, i => if i == 0 { first() } else { second() }))
  power_loss()
  start([])
  (replies[0].end is :status(204), replies[1].end is :status(204))
}

test "whatever fails, an acknowledged batch is kept, and no batch is kept in part" {
  with_server(() => {
    replies = simulate(() => tasks.map_index(2, i => post_pair(i)))
    power_loss()
    start([])
    for i, reply in replies {
      lost = post_pair(i).int_at("new")
      expect lost == 0 or (lost == 2 and reply.end is not :status(200))
    }
  })
}

test "whatever fails, an acknowledged snapshot or withdrawal is kept, and neither in part" {
  with_server(() => {
    for (seq, second) in [(0, 0), (1, 10), (1, 20)] { _ = post_snapshot(seq, second, []) }
    (is_posted, is_withdrawn) = through_faults(
      () => post_snapshot(2, 30, [buy("y", 100, 7), buy("x", 100, 5)]),
      () => recorder().delete("/markets/ACME/snapshots/1"),
    )

    // /book finds a snapshot by its time, and /gaps by its number, so the index has to be right
    // too.
    has_new = book_at(30).int_at("seq") == 2
    has_old = book_at(10).int_at("seq") == 1
    expect (has_new or not is_posted) and not (has_old and is_withdrawn)
    expect (book_at(20).int_at("seq") == 1) == has_old
    expect rows(ask("gaps"), "gaps", ["until"])
      == [(0, true), (10, has_old), (30, has_new)].filter(it => it.1).map(it => "{at(it.0)}")
    if has_new {
      expect rows(book_at(30), "book.bids.0.orders", ["order", "quantity"]) == ["y 7", "x 5"]
    }
  })
}

test "whatever fails, an acknowledged marking or unmarking is kept, and no list is marked in part" {
  with_server(() => {
    _ = post_snapshot(0, 0, [buy("p", 100, 1), buy("q", 100, 1), buy("r", 100, 1)])
    mark_own(["r"])
    (is_marked, is_unmarked) = through_faults(
      () => post_marks(["p", "q"]),
      () => analyst().delete("/markets/ACME/own-orders/r"),
    )

    own = rows(ask("queue"), "book.own_orders", ["order"])
    expect own.has("p") == own.has("q")
    expect (own.has("p") or not is_marked) and not (own.has("r") and is_unmarked)
  })
}

test "whatever fails, a long line is posted or withdrawn whole" {
  with_server(() => {
    line = long_line(251)
    _ = post_snapshot(1, 10, line)
    (is_posted, is_withdrawn) = through_faults(
      () => post_snapshot(2, 20, line),
      () => recorder().delete("/markets/ACME/snapshots/1"),
    )

    _ = post_snapshot(0, 0, [])
    has_old = book_at(10).int_at("seq") == 1
    has_new = book_at(20).int_at("seq") == 2
    expect (has_new or not is_posted) and not (has_old and is_withdrawn)

    // This is refused unless what was kept is the whole line, or nothing.
    for seq in [1, 2] { expect post_snapshot(seq, 10 * seq, line).status() == 204 }
    expect is_shown(line, 20)
  })
}
