// These tests post events and snapshots to the real server, and withdraw snapshots.
import server/scenarios
import ./desk {
  analyst, ask, is_refused_for, post_marks, at, buy, cancel, is_shown, long_line, post_events,
  post_snapshot, recorder, sell, verdict_at, with_server, withdraw,
}
import ./events { Action }

with scenarios

const feed_a = "/markets/ACME/feeds/a/events"

test "an event counts once, and a copy that differs is disputed" {
  with_server(() => {
    added = (1, 1, Action.add(buy("x", 100, 5)))
    expect post_events("a", [added, (2, 2, cancel("x"))]).body
      == `{"new":2,"duplicate":0,"disputed":0}`
    expect post_events("a", [added]).body == `{"new":0,"duplicate":1,"disputed":0}`
    expect post_events("b", [(3, 3, :other), (2, 2, cancel("y")), added]).body
      == `{"new":1,"duplicate":1,"disputed":1}`
  })
}

test "a feed can't change its word, and the batch that tries saves nothing" {
  with_server(() => {
    _ = post_events("a", [(1, 1, cancel("x"))])
    refused = post_events("a", [(2, 2, :other), (1, 1, cancel("y"))])
    expect refused.status() == 409 and refused.text_at("error") == "event_differs"
    expect post_events("a", [(2, 2, :other)]).int_at("new") == 1
  })
}

test "a batch may repeat an event, but not contradict itself" {
  with_server(() => {
    expect post_events("a", [(1, 1, :other), (1, 1, :other)]).body
      == `{"new":1,"duplicate":1,"disputed":0}`
    refused = post_events("a", [(2, 2, :other), (2, 3, :other)])
    expect refused.status() == 409 and refused.text_at("error") == "event_differs"
    expect analyst().get("/markets").int_at("markets.0.last_seq") == 1
  })
}

test "a post that's too long is refused, and neither it nor an empty one makes a market" {
  set_time_limit(120s)
  with_server(() => {
    events = List.filled_by(10_001, i => (i + 1, 1, Action.other))
    expect is_refused_for(post_events("a", events), "events")
    expect is_refused_for(post_snapshot(0, 0, long_line(200_001)), "orders")
    expect is_refused_for(post_marks(List.filled_by(10_001, i => "{i}")), "orders")

    empty = post_events("a", [])
    expect empty.status() == 200 and empty.body == `{"new":0,"duplicate":0,"disputed":0}`
    expect post_marks([]).status() == 204
    expect analyst().get("/markets").body == `{"markets":[]}` and ask("book").status() == 404
  })
}

test "a time is the same instant in any zone, and is given back in UTC" {
  with_server(() => {
    snapshot = `{"seq":0,"time":"2027-01-08T09:30:00-05:00","orders":[]}`
    expect recorder().post("/markets/ACME/snapshots", snapshot).status() == 204
    on_a = `{"events":[{"seq":1,"time":"2027-01-08T15:30:01+01:00","type":"other"}]}`
    on_b = `{"events":[{"seq":1,"time":"2027-01-08T14:30:01.000Z","type":"other"}]}`
    expect recorder().post(feed_a, on_a).int_at("new") == 1
    expect recorder().post("/markets/ACME/feeds/b/events", on_b).int_at("duplicate") == 1

    expect analyst().get("/markets").text_at("markets.0.last_snapshot.time")
      == "2027-01-08T14:30:00Z"
    book = ask("book?at=2027-01-08T15:30:00%2B01:00")
    expect book.text_at("status") == "known" and book.int_at("seq") == 0
    expect recorder().delete("/markets/ACME/snapshots/0/2027-01-08T14:30:00Z").status() == 204
  })
}

test "a malformed event is refused" {
  with_server(() => {
    good = `{"events":[{"seq":1,"time":"2027-01-08T14:30:00.000000001Z","type":"add","order":"x","side":"buy","price":-3,"quantity":5}]}`
    for (part, mistake) in [
      (`"seq":1`, `"seq":0`),
      (`"quantity":5`, `"quantity":0`),
      (`"quantity":5`, `"quantity":1000000000001`),
      (`"quantity":5`, `"quantity":5,"hidden":true`),
      (`"price":-3`, `"price":1.5`),
      (`"order":"x"`, `"order":""`),
      (`"side":"buy",`, ""),
      (`"add"`, `"halt"`),
      (`01-08`, `02-30`),
    ] {
      expect recorder().post(feed_a, good.replace(part, mistake)).status() == 400
    }

    expect recorder().post("/markets/ACME/feeds/c/events", good).status() == 404
    expect recorder().post(feed_a, good).int_at("new") == 1
  })
}

test "a snapshot may be posted again, but not with other contents" {
  with_server(() => {
    (x, y, z) = (buy("x", 100, 5), buy("y", 100, 1), sell("z", 101, 1))
    expect post_snapshot(3, 10, [x, y, z]).status() == 204
    expect post_snapshot(3, 10, [z, x, y]).status() == 204
    expect post_snapshot(3, 10, [y, x, z]).text_at("error") == "snapshot_differs"
    expect post_snapshot(4, 11, [x, z, x]).text_at("error") == "duplicate_order"
  })
}

test "a long line is compared, shown and withdrawn whole" {
  path = each("0", "0/{at(0)}")
  with_server(() => {
    line = long_line(600)
    for _ in 0..2 { expect post_snapshot(0, 0, line).status() == 204 }
    expect post_snapshot(0, 0, line[..599]).text_at("error") == "snapshot_differs"
    expect is_shown(line, 0)

    expect recorder().delete("/markets/ACME/snapshots/{path}").status() == 204
    expect post_snapshot(0, 0, long_line(300)).status() == 204
    expect is_shown(long_line(300), 0)
  })
}

test "snapshots' times and numbers go the same way, and a wrong one can be withdrawn" {
  with_server(() => {
    for (seq, second) in [(5, 10), (5, 20), (6, 20), (0, 10), (7, 999_999_999)] {
      expect post_snapshot(seq, second, []).status() == 204
    }

    for (seq, second) in [(4, 11), (5, 21), (6, 19), (8, 30)] {
      expect post_snapshot(seq, second, []).text_at("error") == "snapshot_out_of_order"
    }

    expect recorder().delete("/markets/ACME/snapshots/7").status() == 204
    expect recorder().delete("/markets/ACME/snapshots/7").status() == 404
    expect post_snapshot(8, 30, []).status() == 204
  })
}

test "one wrong snapshot of a quiet market can be withdrawn alone" {
  with_server(() => {
    for second in [10, 20, 999_999_999] { _ = post_snapshot(7, second, []) }
    expect post_snapshot(8, 30, []).text_at("message")
      == "its time is out of order with snapshot 7 at {at(999_999_999)}"

    expect withdraw(7, 999_999_999).status() == 204
    expect withdraw(7, 999_999_999).status() == 404
    expect post_snapshot(8, 30, []).status() == 204
    expect verdict_at(10) == "known"
  })
}

type Few = Int where 0 <= it <= 3

test "any snapshot gets in by withdrawing just the ones that its refusals name" (
  posts: [(Few, Few); 6],
) {
  with_server(() => {
    var stored = List<(Few, Few)>()
    for (seq, second) in posts {
      var rivals = stored.filter(it => (Int(it.0) - seq) * (Int(it.1) - second) < 0)
      stored.retain(it => not rivals.has(it))
      while not rivals.is_empty() {
        refusal = post_snapshot(seq, second, []).text_at("message")
        named = rivals.find_where(it => refusal.ends_with("snapshot {it.0} at {at(it.1)}"))
        (rival_seq, rival_second) = rivals.remove(named else panic("it names no rival"))
        expect withdraw(rival_seq, rival_second).status() == 204
      }

      expect post_snapshot(seq, second, []).status() == 204
      stored.push_unique((seq, second))
    }

    for (seq, second) in Set.of(posts) {
      expect withdraw(seq, second).status() == if stored.has((seq, second)) { 204 } else { 404 }
    }
  })
}
