// The routes never break `State.rules`, so these tests do it on purpose.
import time { Timestamp }
import ./events { Event }

const key = ("m", 1)

fn event_at(nanos: Int) -> Event { Event { time: Timestamp.from_nanos(nanos), action: :other } }

// Returns whether the rules allow this edit, once feed A has posted an event, and there's a
// snapshot.
fn is_allowed(make_edit: fn(edit State)) -> Bool {
  var before = State {}
  before.events.insert(key, :only_a(event_at(1)))
  add_snapshot(edit before, seq: 5, nanos: 5)
  var after = copy before, tx = saved_state.fake_tx("recorder", Moment.epoch())
  make_edit(edit after)
  saved_state.run_rules(before, after, edit tx)
  tx.broken_rule is none
}

test "a feed's copy of an event is never removed or rewritten" {
  expect is_allowed(state => state.events.put(key, :both(event_at(1))))
  expect is_allowed(state => state.events.put(key, :disputed(event_at(1), event_at(2))))
  expect not is_allowed(state => state.events.put(key, :only_a(event_at(2))))
  expect not is_allowed(state => state.events.put(key, :only_b(event_at(1))))
  expect not is_allowed(state => state.events.remove(key))
}

fn add_snapshot(edit state: State, seq: Int, nanos: Int) {
  state.snapshots.insert(("m", seq, Timestamp.from_nanos(nanos)), Snapshot { orders: [] })
}

test "no change is to both the record and the firm's orders" {
  expect is_allowed(state => mark(edit state))
  expect not is_allowed(state => {
    mark(edit state)
    state.events.put(key, :both(event_at(1)))
  })

  expect not is_allowed(state => {
    mark(edit state)
    add_snapshot(edit state, seq: 6, nanos: 6)
  })
}

fn mark(edit state: State) { state.own_orders.put(("m", "x"), OwnOrder {}) }

test "a snapshot with a higher number isn't from an earlier time" {
  expect is_allowed(state => add_snapshot(edit state, seq: 6, nanos: 5))
  expect not is_allowed(state => add_snapshot(edit state, seq: 6, nanos: 4))
  expect not is_allowed(state => add_snapshot(edit state, seq: 4, nanos: 6))
}
