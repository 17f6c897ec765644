// The route that lists the markets. It reads a few keys of each, however long its record is.
//
// Marks are a secret from recorders, so without an Analyst it lists the markets as if there were
// none.
import json { Json }
import time { Timestamp }
import server/http { Request }
import ./access { Analyst, RecorderOrAnalyst }
import ./optionals
import ./parameters
import ./routes
import ./state { database, State }

pub fn add_routes(edit router: http.Router<Text>) {
  routes.read(edit router, "GET /markets", list_markets)
}

// The time is as posted, and not the one that reports go by, since withdrawing needs it.
data LastSnapshot { seq: Int, time: Timestamp }

data Entry { name: Text, last_seq: Int?, last_snapshot: LastSnapshot?, marked: Int? }
data Page is Json { markets: List<Entry>, next: Text? }

type PageSize = Int where 1 <= it <= 1000
data PageQuery is http.Query { prefix: Text = "", after: Text?, limit: PageSize = 100 }
PageQuery is parameters.Input { prefix as :may_be_empty, after as :may_be_empty }

fn list_markets(caller: RecorderOrAnalyst, request: Request, query: PageQuery) -> Page {
  database.read(request, state => page_of(state, caller.analyst, query))
}

fn page_of(state: State, analyst: Analyst?, query: PageQuery) -> Page {
  claim every entry in result.markets { is_last_seq(state, entry.name, entry.last_seq) }
  claim if analyst is none {
    every entry in result.markets { entry.marked is none }
  }

  claim result.markets.size <= query.limit
  claim if result.next is some(name) {
    result.markets.size == query.limit and result.markets.last()?.name == name
  }

  var markets = List<Entry>(), after = query.after
  while next_name(state, analyst, query.prefix, after) is some(name) {
    if markets.size == query.limit { return Page { markets, next: after } }
    markets.push(entry_of(state, analyst, name))
    after = name
  }

  Page { markets, next: none }
}

// Every key begins with its market's name, so `after` skips all of that market's rows at once.
// Snapshots are found by their index, since a search of the table itself reads their orders too.
fn next_name(state: State, analyst: Analyst?, prefix: Str, after: Text?) -> Text? {
  with_event = state.events.all().with_prefix(prefix).after(after).limit(1).keys().first()?.0
  by_time = state.snapshots.all_by(it => it.time)
  snapshot_keys = by_time.with_prefix(prefix).after(after).limit(1).keys()
  with_snapshot = snapshot_keys.first().map(((market, _, _)) => copy market)
  recorded = optionals.lower(with_event, with_snapshot)
  by = analyst else return recorded
  optionals.lower(recorded, state.next_marked_market(by, prefix, after))
}

fn entry_of(state: State, analyst: Analyst?, name: Str) -> Entry {
  Entry {
    name,
    last_seq: last_seq(state, name),
    last_snapshot: last_snapshot(state, name),
    marked: marked(state, analyst, name),
  }
}

// No stored event has a higher number, and a number that's given is a stored event's.
spec fn is_last_seq(state: State, name: Str, given: Int?) -> Bool {
  is_stored = if given is some(last) { state.events.row((name, last)) is not none } else { true }
  is_stored and every seq: Int {
    if state.events.row((name, seq)) is not none { given is some(last) and seq <= last }
  }
}

fn last_seq(state: State, name: Str) -> Int? {
  claim is_last_seq(state, name, result)

  (_, seq) = try state.events.all().under(name).reversed().limit(1).keys().first()
  seq
}

// `State.rules` keeps snapshots in order, so the last by time is also the last by number.
fn last_snapshot(state: State, name: Str) -> LastSnapshot? {
  by_time = state.snapshots.all_by(it => it.time)
  (_, seq, time) = try by_time.under(name).reversed().limit(1).keys().first()
  LastSnapshot { seq, time }
}

fn marked(state: State, analyst: Analyst?, name: Str) -> Int? {
  count = state.count_marked(try analyst, name)
  if count > 0 { count } else { none }
}
