// These tests ask the real server who may do what, and what a recorder can find out.
import server/scenarios { anonymous }
import server/two_worlds
import ./calls { Call, Role }
import ./desk {
  amend, analyst, buy, cancel, forger, post_events, post_marks, post_snapshot, record, recorder,
  reduce, sell, trade, with_server, withdraw,
}

with scenarios

test "each route refuses a stranger and the other role, with its body or without" {
  with_server(() => {
    for call in calls.all + calls.all.map(call => Call { ..call, body: "" }) {
      for client in [anonymous(), forger()] { expect call.send_by(client).status() == 401 }
      for role in Role.all.filter(role => not call.roles.has(role)) {
        expect call.send_by(role.client()).status() == 403
      }
    }
  })
}

// The recorder names the firm's orders in every kind of post, and is refused in every way. The two
// kinds have a scene each, since one that has both is more than the harness can hold.
test "a recorder can't tell which orders are the firm's" {
  set_time_limit(5m)
  posts_events = each(true, false)
  two_worlds.run(with_server, worlds => {
    _ = post_snapshot(0, 0, [buy("mine", 1, 3), sell("theirs", 2, 2)])
    _ = worlds.secretly(owner: analyst(), outsiders: [recorder(), anonymous()], () => {
      _ = post_marks(["mine"], "NEXT")
      post_marks(["mine", "later"])
    })

    if posts_events { post_every_kind_of_event() } else { post_and_withdraw_snapshots() }
    for order in ["mine", "theirs"] { _ = recorder().delete("/markets/ACME/own-orders/{order}") }
    worlds.also_get(["/markets/ACME/queue", "/markets/ACME/fills?order=mine", "/markets?limit=1"])
  })
}

fn post_every_kind_of_event() {
  record(1, [:add(buy("later", 1, 2)), trade("mine", 1), amend("mine", 1, 9), reduce("later", 1)])
  _ = post_events("b", [(1, 10, :add(buy("later", 1, 2))), (2, 20, cancel("mine"))])
  expect post_events("a", [(2, 20, cancel("mine"))]).status() == 409
}

fn post_and_withdraw_snapshots() {
  expect post_snapshot(4, 40, [buy("later", 1, 1), buy("mine", 1, 9)]).status() == 204
  expect post_snapshot(4, 40, []).status() == 409
  expect post_snapshot(5, 30, [buy("mine", 1, 1)]).status() == 409
  expect post_snapshot(5, 50, [buy("mine", 1, 1), buy("mine", 1, 1)]).status() == 400
  expect recorder().delete("/markets/ACME/snapshots/4").status() == 204
  expect recorder().delete("/markets/NEXT/snapshots/0").status() == 404
  expect post_snapshot(4, 40, [buy("mine", 1, 9)]).status() == 204
  expect withdraw(4, 40).status() == 204
}
