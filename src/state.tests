// The routes never break `State.rules`, so these tests do it on purpose.
import time { Timestamp }
import ./desk { long_line }
import ./events { Event, Order }

const key = ("m", 1)
const sixth: SnapshotKey = ("m", 6, Timestamp.from_nanos(6))

fn event_at(nanos: Int) -> Event { Event { time: Timestamp.from_nanos(nanos), action: :other } }

fn is_allowed(make_edit: fn(edit State)) -> Bool { broken_rule(recorder_role, make_edit) is none }

// The rule that this edit breaks, once feed A has posted an event, and there's a snapshot.
fn broken_rule(role: Int, make_edit: fn(edit State)) -> Text? {
  var before = State {}
  before.events.insert(key, :only_a(event_at(1)))
  add_snapshot(edit before, seq: 5, nanos: 5)
  var after = copy before, tx = saved_state.fake_tx("caller", Moment.epoch(), role)
  make_edit(edit after)
  saved_state.run_rules(before, after, edit tx)
  "{(try tx.broken_rule).text()}"
}

test "a feed's copy of an event is never removed or rewritten" {
  expect is_allowed(state => state.events.put(key, :both(event_at(1))))
  expect is_allowed(state => state.events.put(key, :disputed(event_at(1), event_at(2))))
  expect not is_allowed(state => state.events.put(key, :only_a(event_at(2))))
  expect not is_allowed(state => state.events.put(key, :only_b(event_at(1))))
  expect not is_allowed(state => state.events.remove(key))
}

fn add_snapshot(edit state: State, seq: Int, nanos: Int) {
  state.snapshots.insert(("m", seq, Timestamp.from_nanos(nanos)), Snapshot { orders: [] })
}

test "no change is to both the record and the firm's orders" {
  (role, row) = (each(recorder_role, analyst_role), each(RowKind.all))
  broken = broken_rule(role, state => {
    mark(edit state)
    change_record(edit state, row)
  })

  expect broken == "no change is to both the record and the firm's orders"
}

test "only a recorder changes the record, and only an analyst the firm's orders" {
  (role, row) = (each(0, recorder_role, analyst_role), each(RowKind.all))
  expect (broken_rule(role, state => change_record(edit state, row)) is none)
    == (role == recorder_role)
  expect (broken_rule(role, state => mark(edit state)) is none) == (role == analyst_role)
}

type RowKind = event | snapshot | snapshot_part

fn change_record(edit state: State, row: RowKind) {
  match row {
    :event => state.events.put(key, :both(event_at(1)))
    :snapshot => add_snapshot(edit state, seq: 6, nanos: 6)
    :snapshot_part => state.snapshot_parts.put(part_key(sixth, 0), SnapshotPart { orders: [] })
  }
}

fn mark(edit state: State) { state.own_orders.put(("m", "x"), OwnOrder {}) }

test "a snapshot with a higher number isn't from an earlier time" {
  expect is_allowed(state => add_snapshot(edit state, seq: 6, nanos: 5))
  expect not is_allowed(state => add_snapshot(edit state, seq: 6, nanos: 4))
  expect not is_allowed(state => add_snapshot(edit state, seq: 4, nanos: 6))
}

test "no large row is saved" {
  size = each(max_row_orders, max_row_orders + 1)
  row = Snapshot { orders: long_line(size) }
  expect is_allowed(state => state.snapshots.insert(sixth, row)) == (size == max_row_orders)
}

test "a snapshot of any size reads back as it was saved, and is removed whole" {
  size = each(0..4) * max_row_orders + each(0, 1, max_row_orders - 1)
  neighbor: SnapshotKey = ("m", 6, Timestamp.from_nanos(7))
  var state = State {}
  state.add_snapshot(neighbor, long_line(size).reversed())
  parts = state.snapshot_parts.size()
  state.add_snapshot(sixth, long_line(size))
  expect state.snapshot_orders(sixth) == long_line(size)

  state.remove_snapshot(sixth)
  expect state.snapshot_orders(sixth) is none and state.snapshot_parts.size() == parts
  expect state.snapshot_orders(neighbor) == long_line(size).reversed()
}

test "a large snapshot that was saved as one row can be read and removed" {
  var before = State {}
  before.snapshots.insert(sixth, Snapshot { orders: long_line(1000) })
  expect before.snapshot_orders(sixth) == long_line(1000)

  var after = copy before, tx = saved_state.fake_tx("caller", Moment.epoch(), recorder_role)
  after.remove_snapshot(sixth)
  expect after.snapshot_orders(sixth) is none
  saved_state.run_rules(before, after, edit tx)
  expect tx.broken_rule is none
}

// For other modules' tests, which can't build one.
pub fn empty_state() -> State { State {} }
