// These tests run the real server on a simulated network, disk and clock.
import tasks
import server/scenarios { Reply, anonymous, power_loss, start }
import ./desk { analyst, buy, cancel, post_events, post_snapshot, recorder, sell, token_settings }
import ./events { Action }

with scenarios

fn with_server(scene: fn()) {
  scenarios.run(main, settings: token_settings.map(setting => setting[..]), scene)
}

const feed_a = "/markets/ACME/feeds/a/events"

test "an event counts once, and a copy that differs is disputed" {
  with_server(() => {
    added = (1, 1, Action.add(buy("x", 100, 5)))
    expect post_events("a", [added, (2, 2, cancel("x"))]).body
      == `{"new":2,"duplicate":0,"disputed":0}`
    expect post_events("a", [added]).body == `{"new":0,"duplicate":1,"disputed":0}`
    expect post_events("b", [(3, 3, :other), (2, 2, cancel("y")), added]).body
      == `{"new":1,"duplicate":1,"disputed":1}`
  })
}

test "a feed can't change its word, and the batch that tries saves nothing" {
  with_server(() => {
    _ = post_events("a", [(1, 1, cancel("x"))])
    refused = post_events("a", [(2, 2, :other), (1, 1, cancel("y"))])
    expect refused.status() == 409 and refused.text_at("error") == "event_differs"
    expect post_events("a", [(2, 2, :other)]).int_at("new") == 1
  })
}

test "a malformed event is refused" {
  with_server(() => {
    good = `{"events":[{"seq":1,"time":"2027-01-08T14:30:00.000000001Z","type":"add","order":"x","side":"buy","price":-3,"quantity":5}]}`
    for (part, mistake) in [
      (`"seq":1`, `"seq":0`),
      (`"quantity":5`, `"quantity":0`),
      (`"quantity":5`, `"quantity":1000000000001`),
      (`"quantity":5`, `"quantity":5,"hidden":true`),
      (`"price":-3`, `"price":1.5`),
      (`"order":"x"`, `"order":""`),
      (`"side":"buy",`, ""),
      (`"add"`, `"halt"`),
      (`01-08`, `02-30`),
    ] {
      expect recorder().post(feed_a, good.replace(part, mistake)).status() == 400
    }

    expect recorder().post("/markets/ACME/feeds/c/events", good).status() == 404
    expect recorder().post(feed_a, good).int_at("new") == 1
  })
}

test "only a recorder may post events" {
  with_server(() => {
    expect anonymous().post(feed_a, `{"events":[]}`).status() == 401
    expect analyst().post(feed_a, `{"events":[]}`).status() == 403
  })
}

test "when both feeds post an event at once, it's new to exactly one" {
  with_server(() => {
    replies =
      simulate(only: [], () => tasks.map(["a", "b"], feed => post_events(feed, [(1, 1, :other)])))
    expect replies.sum(reply => reply.int_at("new")) == 1
    expect replies.sum(reply => reply.int_at("duplicate")) == 1
  })
}

test "whatever fails, an acknowledged batch is kept, and no batch is kept in part" {
  with_server(() => {
    replies = simulate(() => tasks.map_index(2, i => post_pair(i)))
    power_loss()
    start([])
    for i, reply in replies {
      lost = post_pair(i).int_at("new")
      expect lost == 0 or (lost == 2 and reply.end is not :status(200))
    }
  })
}

fn post_pair(i: Int) -> Reply {
  post_events("a", [(2 * i + 1, i, :other), (2 * i + 2, i, :other)])
}

test "a snapshot may be posted again, but not with other contents" {
  with_server(() => {
    (x, y, z) = (buy("x", 100, 5), buy("y", 100, 1), sell("z", 101, 1))
    expect post_snapshot(3, 10, [x, y, z]).status() == 204
    expect post_snapshot(3, 10, [z, x, y]).status() == 204
    expect post_snapshot(3, 10, [y, x, z]).text_at("error") == "snapshot_differs"
    expect post_snapshot(4, 11, [x, z, x]).text_at("error") == "duplicate_order"
  })
}

test "snapshots' times and numbers go the same way, and a wrong one can be withdrawn" {
  with_server(() => {
    for (seq, second) in [(5, 10), (5, 20), (6, 20), (0, 10), (7, 999_999_999)] {
      expect post_snapshot(seq, second, []).status() == 204
    }

    for (seq, second) in [(4, 11), (5, 21), (6, 19), (8, 30)] {
      expect post_snapshot(seq, second, []).text_at("error") == "snapshot_out_of_order"
    }

    expect recorder().delete("/markets/ACME/snapshots/7").status() == 204
    expect recorder().delete("/markets/ACME/snapshots/7").status() == 404
    expect post_snapshot(8, 30, []).status() == 204
  })
}
