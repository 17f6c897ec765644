// The routes that report on a stretch of a market's history.
import error
import json { Json }
import time { Timestamp }
import server/http { Request }
import ./access { Analyst }
import ./arrivals { HeadStart }
import ./events { OrderId, Seq }
import ./fills { Fill, Horizon }
import ./gaps { Gap }
import ./head_start
import ./history { Window }
import ./markets { Market }
import ./parameters
import ./placements { Placement }
import ./routes
import ./state { database, State }
import ./statistics { Edges, Measure, Statistics }

pub fn add_routes(edit router: http.Router<Text>) {
  routes.read(edit router, "GET /markets/:market*/gaps", list_gaps)
  routes.read(edit router, "GET /markets/:market*/placements", list_placements)
  routes.read(edit router, "GET /markets/:market*/fills", list_fills)
  routes.read(edit router, "GET /markets/:market*/statistics", show_statistics)
}

data Period is http.Query { from: Timestamp?, to: Timestamp? }

fn window_of(from: Timestamp?, to: Timestamp?, after: Seq? = none) -> Window {
  if from is some(start) and to is some(end) and end < start {
    fail error.bad_request("`to` is before `from`")
  }

  Window { from, to, after }
}

data Gaps is Json { gaps: List<Gap> }

fn list_gaps(_: Analyst, request: Request, market: Market, period: Period) -> Gaps {
  database.read(request, state => {
    markets.check_exists(state, market.text)
    Gaps { gaps: gaps.find(state, market.text, window_of(period.from, period.to)) }
  })
}

type PageSize = Int where 1 <= it <= 10_000

// `after` is the previous page's `next`, and `order` narrows the list to one of the firm's orders.
data PageQuery is http.Query {
  from: Timestamp?,
  to: Timestamp?,
  order: OrderId?,
  after: Seq?,
  limit: PageSize = 1000,
}

PageQuery is parameters.Input { after as :may_be_empty }

fn PageQuery.window(self) -> Window { window_of(@from, @to, @after) }

fn PageQuery.is_for(self, order: Str) -> Bool { @order is none or @order == order }

fn PageQuery.own_orders(self, state: State, analyst: Analyst, market: Str) -> Set<Text> {
  var own = state.own_orders_in(analyst, market)
  if @order is some(wanted) { own.retain(order => order == wanted) }
  own
}

data HeadStartQuery is http.Query { head_start_us: HeadStart? }

data Placements is Json { placements: List<Placement>, next: Int? }

fn PageQuery.page_of(self, all: [Placement], window: Window) -> Placements {
  var page = List<Placement>()
  for it in all {
    if not (@is_for(it.order) and window.includes(it.seq, it.time)) { continue }
    if page.size == @limit {
      return Placements { next: page.last()?.seq, placements: page }
    }

    page.push(it)
  }

  Placements { placements: page, next: none }
}

fn list_placements(
  analyst: Analyst,
  request: Request,
  market: Market,
  query: PageQuery,
  sooner: HeadStartQuery,
) -> Placements {
  database.read(request, state => {
    markets.check_exists(state, market.text)
    window = query.window()
    if sooner.head_start_us is some(us) {
      own = state.own_orders_in(analyst, market.text)
      played = head_start.play(state, market.text, own, us, horizons: [], _ => false)
      return query.page_of(played.placements, window)
    }

    found = placements.track(
      state,
      market.text,
      query.own_orders(state, analyst, market.text),
      window,
      query.limit,
    )
    next = if found.has_more { found.placements.last()?.seq } else { none }
    Placements { placements: found.placements, next }
  })
}

type Horizons = List<Horizon> where it.size <= 16, "can be given at most 16 times"
data HorizonQuery is http.Query { after_ms: Horizons = [100, 1000, 10_000, 60_000] }

data Fills is Json { fills: List<Fill>, next: Int? }

fn list_fills(
  analyst: Analyst,
  request: Request,
  market: Market,
  query: PageQuery,
  horizons: HorizonQuery,
  sooner: HeadStartQuery,
) -> Fills {
  database.read(request, state => {
    markets.check_exists(state, market.text)
    window = query.window()
    found = if sooner.head_start_us is some(us) {
      own = state.own_orders_in(analyst, market.text)
      head_start.find_fills(state, market.text, own, us, horizons.after_ms, query.limit, fill => {
        query.is_for(fill.order) and window.includes(fill.seq, fill.time)
      })
    } else {
      own = query.own_orders(state, analyst, market.text)
      fills.find(state, market.text, own, window, horizons.after_ms, query.limit)
    }

    next = if found.has_more { found.fills.last()?.seq } else { none }
    Fills { fills: found.fills, next }
  })
}

data BandQuery is http.Query { by: Measure = :orders_ahead, edge: Edges = [] }

fn show_statistics(
  analyst: Analyst,
  request: Request,
  market: Market,
  period: Period,
  bands: BandQuery,
  horizons: HorizonQuery,
  sooner: HeadStartQuery,
) -> Statistics {
  edges: Edges = if bands.edge.is_empty() { bands.by.default_edges } else { bands.edge }
  database.read(request, state => {
    markets.check_exists(state, market.text)
    own = state.own_orders_in(analyst, market.text)
    window = window_of(period.from, period.to)
    statistics.report(
      state, market.text, own, window, bands.by, edges, horizons.after_ms, sooner.head_start_us,
    )
  })
}
