// The routes never break `State.rules`, so these tests do it on purpose.
import time { Timestamp }
import ./desk { buy }
import ./events { Event, Order }

const key = ("m", 1)

fn event_at(nanos: Int) -> Event { Event { time: Timestamp.from_nanos(nanos), action: :other } }

fn is_allowed(make_edit: fn(edit State)) -> Bool { broken_rule(recorder_role, make_edit) is none }

// The rule that this edit breaks, once feed A has posted an event, and there's a snapshot.
fn broken_rule(role: Int, make_edit: fn(edit State)) -> Text? {
  var before = State {}
  before.events.insert(key, :only_a(event_at(1)))
  add_snapshot(edit before, seq: 5, nanos: 5)
  var after = copy before, tx = saved_state.fake_tx("caller", Moment.epoch(), role)
  make_edit(edit after)
  saved_state.run_rules(before, after, edit tx)
  "{(try tx.broken_rule).text()}"
}

test "a feed's copy of an event is never removed or rewritten" {
  expect is_allowed(state => state.events.put(key, :both(event_at(1))))
  expect is_allowed(state => state.events.put(key, :disputed(event_at(1), event_at(2))))
  expect not is_allowed(state => state.events.put(key, :only_a(event_at(2))))
  expect not is_allowed(state => state.events.put(key, :only_b(event_at(1))))
  expect not is_allowed(state => state.events.remove(key))
}

fn add_snapshot(edit state: State, seq: Int, nanos: Int) {
  state.snapshots.insert(("m", seq, Timestamp.from_nanos(nanos)), Snapshot { orders: [] })
}

test "no change is to both the record and the firm's orders" {
  (role, is_event) = (each(recorder_role, analyst_role), each(true, false))
  broken = broken_rule(role, state => {
    mark(edit state)
    change_record(edit state, is_event)
  })

  expect broken == "no change is to both the record and the firm's orders"
}

test "only a recorder changes the record, and only an analyst the firm's orders" {
  (role, is_event) = (each(0, recorder_role, analyst_role), each(true, false))
  expect (broken_rule(role, state => change_record(edit state, is_event)) is none)
    == (role == recorder_role)
  expect (broken_rule(role, state => mark(edit state)) is none) == (role == analyst_role)
}

fn change_record(edit state: State, is_event: Bool) {
  if is_event {
    state.events.put(key, :both(event_at(1)))
  } else {
    add_snapshot(edit state, seq: 6, nanos: 6)
  }
}

fn mark(edit state: State) { state.own_orders.put(("m", "x"), OwnOrder {}) }

test "a snapshot with a higher number isn't from an earlier time" {
  expect is_allowed(state => add_snapshot(edit state, seq: 6, nanos: 5))
  expect not is_allowed(state => add_snapshot(edit state, seq: 6, nanos: 4))
  expect not is_allowed(state => add_snapshot(edit state, seq: 4, nanos: 6))
}

fn line_of(size: Size) -> List<Order> { List.filled_by(size, i => buy("{i}", 1, 1)) }

test "no large row is saved" {
  size = each(max_row_orders, max_row_orders + 1)
  row = Snapshot { orders: line_of(size) }
  expect is_allowed(state => state.snapshots.insert(("m", 6, Timestamp.from_nanos(6)), row))
    == (size == max_row_orders)
}
