// The routes that recorders post to.
import error
import format
import json { Json }
import time { Timestamp }
import server/http { Request, Response }
import server/store
import ./access { Recorder }
import ./events { Action, Copies, Event, Feed, Order, Seq }
import ./markets { Market }
import ./routes
import ./state { database, SnapshotKey }

pub fn add_routes(edit router: http.Router<Text>) {
  router.with(http.Options { max_body: 8 << 20, cpu: 2s }, group => {
    routes.write(edit group, "POST /markets/:market*/feeds/:feed/events", post_events)
  })

  router.with(http.Options { max_body: 32 << 20, cpu: 5s, memory: 1 << 30 }, group => {
    routes.write(edit group, "POST /markets/:market*/snapshots", post_snapshot)
    routes.write(edit group, "DELETE /markets/:market*/snapshots/:seq", withdraw_snapshots)
    routes.write(edit group, "DELETE /markets/:market*/snapshots/:seq/:time", withdraw_snapshot)
  })
}

type EventNumber = Seq where it >= 1
data PostedEvent { seq: EventNumber, time: Timestamp, action: format.Flat<Action> }
fn PostedEvent.event(self) -> Event { Event { time: @time, action: @action.value } }

type PostedEvents = List<PostedEvent> where it.size <= 10_000, "can have at most 10,000 events"
data Batch is Json { events: PostedEvents }

// How many of a batch's events were new, had been seen before, and differ from the other feed's.
data Receipt is Json { new: Int = 0, duplicate: Int = 0, disputed: Int = 0 }

fn post_events(
  recorder: Recorder,
  request: Request,
  market: Market,
  feed: Feed,
  batch: Batch,
) -> Response {
  database.write(request, recorder.caller, (state, _) => {
    http.json_of(200, record_batch(edit state.events, market.text, feed, batch.events))
  })
}

type Events = store.Table<(Text, Int), Copies, store.OnDisk>

fn record_batch(edit events: Events, market: Str, feed: Feed, batch: [PostedEvent]) -> Receipt {
  // Every event that's acknowledged is stored as this feed's copy, and nothing else is.
  claim if succeeds {
    every posted in batch {
      copy_of(events, (market, posted.seq), feed) == posted.event()
    }
  }

  claim every key: (Text, Int) {
    every by: Feed {
      copy_of(events, key, by) == copy_of(old events, key, by)
        or (copy_of(old events, key, by) is none
          and key.0 == market
          and by == feed
          and batch.any(posted => posted.seq == key.1))
    }
  }

  // Each is counted once, and as new only if it added a number to the record.
  claim if succeeds {
    result.new + result.duplicate + result.disputed == batch.size
      and result.new == events.count_in(:all) - (old events).count_in(:all)
  }

  // A batch is accepted unless it contradicts itself, or what this feed has said before.
  claim if fails {
    any posted in batch {
      (copy_of(old events, (market, posted.seq), feed) is some(earlier)
          and earlier != posted.event())
        or batch.any(other => other.seq == posted.seq and other.event() != posted.event())
    }
  }

  var receipt = Receipt {}
  for done, posted in batch {
    invariant every key: (Text, Int) {
      copy_of(events, key, feed) == copy_of(old events, key, feed)
        or (key.0 == market and any i in 0..done {
          batch[i].seq == key.1 and copy_of(events, key, feed) == batch[i].event()
        })
    }

    match record_event(edit events, market, feed, posted.seq, posted.event()) {
      :new => receipt.new += 1
      :duplicate => receipt.duplicate += 1
      :disputed => receipt.disputed += 1
    }
  }

  receipt
}

spec fn copy_of(events: Events, key: (Text, Int), feed: Feed) -> Event? {
  (try events.row(key)).from_feed(feed)
}

type Recorded = new | duplicate | disputed

fn record_event(
  edit events: Events,
  market: Str,
  feed: Feed,
  seq: Seq,
  take event: Event,
) -> Recorded {
  claim fails
    == (copy_of(old events, (market, seq), feed) is some(earlier) and earlier != old event)
  claim if succeeds {
    (result is :new) == ((old events).row((market, seq)) is none)
  }

  var copies = events.get((market, seq)) else {
    events.insert((market, seq), Copies.first(feed, event))
    return :new
  }

  if copies.from_feed(feed) is some(earlier) {
    if earlier != event {
      fail error.conflict(
        "this feed has already posted a different event {seq}",
        code: "event_differs",
      )
    }
  } else {
    copies = copies.with_second(event)
    events.put((market, seq), copies)
  }

  if copies is :disputed(_, _) { :disputed } else { :duplicate }
}

type PostedOrders = List<Order> where it.size <= 200_000, "can have at most 200,000 orders"
data PostedSnapshot is Json { seq: Seq, time: Timestamp, orders: PostedOrders }

fn post_snapshot(
  recorder: Recorder,
  request: Request,
  market: Market,
  posted: PostedSnapshot,
) -> Response {
  orders = request.compute(() => by_price(posted.orders))
  key = (market.text, posted.seq, posted.time)
  database.write(request, recorder.caller, (state, _) => {
    if state.snapshot_orders(key) is some(earlier) {
      if earlier == orders { return http.empty(204) }
      fail error.conflict("a different snapshot has this number and time", code: "snapshot_differs")
    }

    if state.snapshot_out_of_order_with(key) is some(rival) { return out_of_order_with(rival) }

    state.add_snapshot(key, orders)
    http.empty(204)
  })
}

// The recorder needs the rival's exact time to withdraw it, and an `error.Error` can't hold a
// Timestamp.
fn out_of_order_with(rival: SnapshotKey) -> Response {
  (_, seq, time) = rival
  message = "its time is out of order with snapshot {seq} at {time}"
  http.json(
    409,
    json.object().put("error", "snapshot_out_of_order").put("message", message).finish(),
  )
}

// Recorders may list the prices in any order, so this sorts them, which lets two copies be
// compared. The sort is stable, so each line stays as it was.
fn by_price(orders: [Order]) -> List<Order> {
  if Set.of(orders.map(order => order.order)).size < orders.size {
    fail error.bad_request("an order is listed twice", code: "duplicate_order")
  }

  orders.sorted_by(order => (Int(order.side), order.price))
}

// Without this, one snapshot with a wrong time would keep out all the ones that follow it.
fn withdraw_snapshot(
  recorder: Recorder,
  request: Request,
  market: Market,
  seq: Seq,
  time: Timestamp,
) -> Response {
  key = (market.text, seq, time)
  database.write(request, recorder.caller, (state, _) => {
    if not state.snapshots.has(key) { fail error.not_found() }
    state.remove_snapshot(key)
    http.empty(204)
  })
}

// The store reads each row that it removes, so a quiet night's snapshots may be too many for this.
fn withdraw_snapshots(recorder: Recorder, request: Request, market: Market, seq: Seq) -> Response {
  database.write(request, recorder.caller, (state, _) => {
    keys = state.snapshots.all().under((market.text, seq)).keys()
    if keys.is_empty() { fail error.not_found() }
    for key in keys { state.remove_snapshot(key) }
    http.empty(204)
  })
}
