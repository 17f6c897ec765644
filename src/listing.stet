// The route that lists the markets. It reads a few keys of each, however long its record is.
import json { Json }
import time { Timestamp }
import server/http { Request }
import server/verbs { Verbs }
import ./access { RecorderOrAnalyst }
import ./state { database, State }

pub fn add_routes(edit router: http.Router<Text>) { router.read("GET /markets", list_markets) }

// The time is as posted, and not the one that reports go by, since withdrawing needs it.
data LastSnapshot { seq: Int, time: Timestamp }

data Entry { name: Text, last_seq: Int?, last_snapshot: LastSnapshot? }
data Page is Json { markets: List<Entry> }

fn list_markets(_: RecorderOrAnalyst, request: Request) -> Page {
  database.read(request, state => page_of(state))
}

fn page_of(state: State) -> Page {
  var markets = List<Entry>(), after: Text? = none
  while next_name(state, after) is some(name) {
    markets.push(entry_of(state, name))
    after = name
  }

  Page { markets }
}

// Every key begins with its market's name, so `after` skips all of that market's rows at once.
fn next_name(state: State, after: Text?) -> Text? {
  with_event = state.events.all().after(after).limit(1).keys()
  with_snapshot = state.snapshots.all().after(after).limit(1).keys()
  (with_event.map(key => key.0) + with_snapshot.map(key => key.0)).min()
}

fn entry_of(state: State, name: Str) -> Entry {
  Entry { name, last_seq: last_seq(state, name), last_snapshot: last_snapshot(state, name) }
}

fn last_seq(state: State, name: Str) -> Int? {
  (_, seq) = try state.events.all().under(name).reversed().limit(1).keys().first()
  seq
}

fn last_snapshot(state: State, name: Str) -> LastSnapshot? {
  (_, seq, time) = try state.snapshots.all().under(name).reversed().limit(1).keys().first()
  LastSnapshot { seq, time }
}
