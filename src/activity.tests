// These tests show how much of the record a report reads. A snapshot that lacks one of its parts
// makes a replay panic, so they put one before what the report needs, and one after.
import ./desk { at, buy, trade }
import ./events { Action, Event }
import ./periods { Period }
import ./state { Snapshot, empty_state }

// Each event is in the second of its number. Only snapshot 1 can be read.
fn record() -> State {
  var state = empty_state()
  (join, fill) = (Action.add(buy("p", 100, 1)), trade("p", 1))
  for i, action in [Action.other, join, fill, join, fill, :other, :other] {
    state.events.insert(("m", i + 1), :only_a(Event { time: at(i + 1), action }))
  }

  state.add_snapshot(("m", 1, at(1)), [])
  for seq in [0, 7] {
    state.snapshots.insert(("m", seq, at(seq)), Snapshot { orders: [], parts: 1 })
  }

  state
}

fn find_real(subject: Subject, take page: Page) -> Activity {
  scenario = Scenario { market: "m", own: Set.of(["p"]), head_start: none }
  find(record(), scenario, subject, page, horizons: [1000])
}

test "without a head start, a report replays only what its period needs" {
  subject = each(Subject.all)
  found = find_real(subject, Page.whole(Period { from: at(2), to: at(4) }))
  expect found.placements.map(it => it.seq) == if subject is :fills { [] } else { [2].list() }
  expect found.fills.map(it => it.seq) == if subject is :placements { [] } else { [3].list() }
}

test "without a head start, a report replays only what its page needs" {
  (subject, next) = each((Subject.placements, 2), (Subject.fills, 3))
  expect find_real(subject, Page(Period {}, order: none, after: 1, limit: 1)).next == next
}
