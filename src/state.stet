// The stored data, and the rules that it follows. Only what was posted is stored. Books and
// statistics are worked out when they're asked for, so a late event mends every later answer.
import server/saved_state { Tx }
import server/store
import ./events { Copies, Feed }

// Every key begins with the market's name.
pub type State {
  pub events: store.Table<(Text, Int), Copies, store.OnDisk> = store.Table(),  // by number
}

pub State is store.Tables

pub const database = saved_state.Database<State>.new()

pub State is saved_state.Stored {
  fn rules(before: State, after: State, edit tx: Tx) {
    State { events } = after

    copies_kept = events.all_changes(before.events, (_, earlier, later) => {
      was = earlier else return true
      now = later else return false
      keeps_copy(was, now, :a) and keeps_copy(was, now, :b)
    })

    tx.guard_rule("a feed's copy of an event is never removed or rewritten", copies_kept)
  }
}

fn keeps_copy(was: Copies, now: Copies, feed: Feed) -> Bool {
  was.from_feed(feed) is none or was.from_feed(feed) == now.from_feed(feed)
}
