// The route that lists the markets. It reads a few keys of each, however long its record is.
import json { Json }
import time { Timestamp }
import server/http { Request }
import server/verbs { Verbs }
import ./access { RecorderOrAnalyst }
import ./state { database, State }

pub fn add_routes(edit router: http.Router<Text>) { router.read("GET /markets", list_markets) }

// The time is as posted, and not the one that reports go by, since withdrawing needs it.
data LastSnapshot { seq: Int, time: Timestamp }

data Entry { name: Text, last_seq: Int?, last_snapshot: LastSnapshot? }
data Page is Json { markets: List<Entry>, next: Text? }

type PageSize = Int where 1 <= it <= 1000
data PageQuery is http.Query { prefix: Text = "", after: Text?, limit: PageSize = 100 }

fn list_markets(_: RecorderOrAnalyst, request: Request, query: PageQuery) -> Page {
  database.read(request, state => page_of(state, query))
}

fn page_of(state: State, query: PageQuery) -> Page {
  var markets = List<Entry>(), after = query.after
  while next_name(state, query.prefix, after) is some(name) {
    if markets.size == query.limit { return Page { markets, next: after } }
    markets.push(entry_of(state, name))
    after = name
  }

  Page { markets, next: none }
}

// Every key begins with its market's name, so `after` skips all of that market's rows at once.
fn next_name(state: State, prefix: Str, after: Text?) -> Text? {
  with_event = state.events.all().with_prefix(prefix).after(after).limit(1).keys()
  with_snapshot = state.snapshots.all().with_prefix(prefix).after(after).limit(1).keys()
  (with_event.map(key => key.0) + with_snapshot.map(key => key.0)).min()
}

fn entry_of(state: State, name: Str) -> Entry {
  Entry { name, last_seq: last_seq(state, name), last_snapshot: last_snapshot(state, name) }
}

fn last_seq(state: State, name: Str) -> Int? {
  (_, seq) = try state.events.all().under(name).reversed().limit(1).keys().first()
  seq
}

fn last_snapshot(state: State, name: Str) -> LastSnapshot? {
  (_, seq, time) = try state.snapshots.all().under(name).reversed().limit(1).keys().first()
  LastSnapshot { seq, time }
}
