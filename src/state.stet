// The stored data, and the rules that it follows. Only what was posted is stored. Books and
// statistics are worked out when they're asked for, so a late event mends every later answer.
import time { Timestamp }
import server/saved_state { Tx }
import server/store
import ./access { Analyst, analyst_role, recorder_role }
import ./events { Copies, Feed, Order }

// A snapshot's market, the number of the last event that it includes, and its time as posted. A
// quiet market has many snapshots with one number. It's a tuple so that the store can search by its
// first parts. Take it apart by name, since the index below has those parts in another order.
pub type SnapshotKey = (Text, Int, Timestamp)

fn posted_time(key: SnapshotKey) -> Timestamp {
  (_, _, posted) = key
  posted
}

// A search of any table on disk copies the nearest row that was saved lately, even one from another
// table. A report makes several searches for each snapshot, so one large row would slow them all.
pub const max_row_orders = 250

pub type FewOrders = List<Order> where it.size <= max_row_orders

// A snapshot's first orders, and how many parts hold the rest. Within each price, they're listed
// from the front of the line to the back. Older data has rows that hold all of a large snapshot.
pub data Snapshot { orders: List<Order>, parts: Int = 0 }
pub data SnapshotPart { orders: FewOrders }

// A snapshot's key, and which of its parts this is, from 0.
pub type PartKey = (Text, Int, Timestamp, Int)

fn part_key(key: SnapshotKey, at: Int) -> PartKey {
  (market, seq, posted) = key
  (market, seq, posted, at)
}

// A search by `time` is narrowed by market, time and number, but still finds SnapshotKeys.
pub data SnapshotIndexes { time: store.Index<(Text, Timestamp, Int)> }

SnapshotIndexes is store.Indexes<SnapshotKey, Snapshot> {
  fn add_keys(edit self, key: SnapshotKey, _snapshot: Snapshot) {
    (market, seq, time) = key
    @time.add((market, time, seq))
  }
}

// Marks an order as the firm's.
pub data OwnOrder {}

// Every key begins with the market's name. `own_orders` is a secret from recorders, so other
// modules only reach it by the methods that take an Analyst.
pub type State {
  pub events: store.Table<(Text, Int), Copies, store.OnDisk> = store.Table(),  // by number
  pub snapshots: store.Table<SnapshotKey, Snapshot, store.OnDisk, SnapshotIndexes> = store.Table(),
  pub snapshot_parts: store.Table<PartKey, SnapshotPart, store.OnDisk> = store.Table(),
  own_orders: store.Table<(Text, Text), OwnOrder, store.OnDisk> = store.Table(),  // by order id
}

// Version 2 has the same keys. The upgrade writes all of the older data's snapshots to files, where
// the large ones slow no search.
pub State is store.Tables { snapshots as store.key_version(2, by: same_key) }

fn same_key(key: SnapshotKey) -> SnapshotKey? { key }

pub const database = saved_state.Database<State>.new()

pub State is saved_state.Stored {
  fn rules(before: State, after: State, edit tx: Tx) {
    State { events, snapshots, snapshot_parts, own_orders } = after

    copies_kept = events.all_changes(before.events, (_, earlier, later) => {
      was = earlier else return true
      now = later else return false
      keeps_copy(was, now, :a) and keeps_copy(was, now, :b)
    })

    kept = tx.keeps_rule("a feed's copy of an event is never removed or rewritten", copies_kept)
    proved require kept

    // A replay looks snapshots up by time and then walks them by number.
    in_order = snapshots.all_changes(before.snapshots, (key, _, later) => {
      later is none or after.snapshot_out_of_order_with(key) is none
    })

    tx.guard_rule("a snapshot with a higher number isn't from an earlier time", in_order)

    are_small = snapshots.all_changes(before.snapshots, (_, _, later) => {
      (later?.orders.size else 0) <= max_row_orders
    })

    kept_small = tx.keeps_rule("no large row is saved", are_small)
    proved require kept_small

    // Recorders' replies depend on the record, so marking an order must leave no trace there.
    same_record = events.all_changes(before.events, (_, _, _) => false)
      and snapshots.all_changes(before.snapshots, (_, _, _) => false)
      and snapshot_parts.all_changes(before.snapshot_parts, (_, _, _) => false)
    same_marks = own_orders.all_changes(before.own_orders, (_, _, _) => false)
    kept_apart = tx.keeps_rule(
      "no change is to both the record and the firm's orders",
      same_record or same_marks,
    )
    proved require kept_apart

    tx.guard_rule("only a recorder changes the record", same_record or tx.role == recorder_role)
    tx.guard_rule(
      "only an analyst changes the firm's orders",
      same_marks or tx.role == analyst_role,
    )
  }
}

pub fn State.own_orders_in(self, _by: Analyst, market: Str) -> Set<Text> {
  Set.of(@own_orders.all().under(market).map(row => row.key().1))
}

pub fn State.count_marked(self, _by: Analyst, market: Str) -> Int {
  @own_orders.count_under(market)
}

// The first market with a marked id whose name begins with `prefix`, and comes after `after`.
pub fn State.next_marked_market(self, _by: Analyst, prefix: Str, after: Text?) -> Text? {
  (market, _) = try @own_orders.all().with_prefix(prefix).after(after).limit(1).keys().first()
  market
}

pub fn State.mark(edit self, _by: Analyst, market: Str, order: Str) {
  @own_orders.put((market, order), OwnOrder {})
}

// Returns false if the order wasn't marked.
pub fn State.unmark(edit self, _by: Analyst, market: Str, order: Str) -> Bool {
  if not @own_orders.has((market, order)) { return false }
  @own_orders.remove((market, order))
  true
}

pub fn State.add_snapshot(edit self, key: SnapshotKey, orders: [Order]) {
  first = orders.first_items(max_row_orders)
  var parts = 0
  for part in orders[first.size..].chunks(max_row_orders) {
    @snapshot_parts.insert(part_key(key, parts), SnapshotPart { orders: part })
    parts += 1
  }

  @snapshots.insert(key, Snapshot { orders: first, parts })
}

// All of a snapshot's orders, if it's stored.
pub fn State.snapshot_orders(self, key: SnapshotKey) -> List<Order>? {
  snapshot = try @snapshots.get(key)
  var orders = snapshot.orders
  for at in 0..snapshot.parts {
    part = @snapshot_parts.get(part_key(key, at)) else panic("a snapshot is saved with its parts")
    orders.append(part.orders)
  }

  orders
}

pub fn State.remove_snapshot(edit self, key: SnapshotKey) {
  _ = @snapshot_parts.remove_range(:under(key))
  @snapshots.remove(key)
}

// Returns a stored snapshot whose time and number disagree about which side of this one it's on.
// The stored ones are in order, so if any does, one of the two neighbors does.
pub fn State.snapshot_out_of_order_with(self, key: SnapshotKey) -> SnapshotKey? {
  (market, _, posted) = key
  for earlier in @snapshots.all().under(market).before(key).reversed().limit(1).keys() {
    if posted_time(earlier) > posted { return earlier }
  }

  for later in @snapshots.all().under(market).after(key).limit(1).keys() {
    if posted_time(later) < posted { return later }
  }

  none
}

fn keeps_copy(was: Copies, now: Copies, feed: Feed) -> Bool {
  was.from_feed(feed) is none or was.from_feed(feed) == now.from_feed(feed)
}
