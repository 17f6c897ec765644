// The routes that recorders post to.
import error
import format
import json { Json }
import time { Timestamp }
import server/http { Request, Response }
import server/verbs { Verbs }
import ./access { Recorder }
import ./events { Action, Copies, Event, Feed, MarketName, Seq }
import ./state { database, State }

pub fn add_routes(edit router: http.Router<Text>) {
  router.with(http.Options { max_body: 8 << 20, cpu: 2s }, group => {
    group.write("POST /markets/:market/feeds/:feed/events", post_events)
  })
}

type EventNumber = Seq where it >= 1
data PostedEvent { seq: EventNumber, time: Timestamp, action: format.Flat<Action> }
type PostedEvents = List<PostedEvent> where it.size <= 10_000, "can have at most 10,000 events"
data Batch is Json { events: PostedEvents }

// How many of a batch's events were new, had been seen before, and differ from the other feed's.
data Receipt is Json { new: Int = 0, duplicate: Int = 0, disputed: Int = 0 }

fn post_events(
  recorder: Recorder,
  request: Request,
  market: MarketName,
  feed: Feed,
  batch: Batch,
) -> Response {
  database.write(request, recorder.caller, (state, _) => {
    var receipt = Receipt {}
    for posted in batch.events {
      event = Event { time: posted.time, action: posted.action.value }
      match record_event(edit state, market, feed, posted.seq, event) {
        :new => receipt.new += 1
        :duplicate => receipt.duplicate += 1
        :disputed => receipt.disputed += 1
      }
    }

    http.json_of(200, receipt)
  })
}

type Recorded = new | duplicate | disputed

fn record_event(
  edit state: State,
  market: Str,
  feed: Feed,
  seq: Seq,
  take event: Event,
) -> Recorded {
  var copies = state.events.get((market, seq)) else {
    state.events.insert((market, seq), Copies.first(feed, event))
    return :new
  }

  if copies.from_feed(feed) is some(earlier) {
    if earlier != event {
      fail error.conflict(
        "this feed has already posted a different event {seq}",
        code: "event_differs",
      )
    }
  } else {
    copies = copies.with_second(event)
    state.events.put((market, seq), copies)
  }

  if copies is :disputed(_, _) { :disputed } else { :duplicate }
}
