// The routes that report on a stretch of a market's history.
import error
import json { Json }
import time { Timestamp }
import server/http { Request }
import ./access { Analyst }
import ./activity { Scenario }
import ./arrivals { HeadStart }
import ./events { OrderId, Seq }
import ./fills { Fill, Horizon }
import ./gaps { Gap }
import ./markets { Market }
import ./pages { Page }
import ./parameters
import ./periods { Period }
import ./placements { Placement }
import ./routes
import ./state { database, State }
import ./statistics { Edges, Measure, Statistics }

pub fn add_routes(edit router: http.Router<Text>) {
  routes.read(edit router, "GET /markets/:market*/gaps", list_gaps)
  routes.read(edit router, "GET /markets/:market*/placements", list_placements)
  routes.read(edit router, "GET /markets/:market*/fills", list_fills)
  routes.read(edit router, "GET /markets/:market*/statistics", show_statistics)
}

data PeriodQuery is http.Query { from: Timestamp?, to: Timestamp? }

fn period_of(from: Timestamp?, to: Timestamp?) -> Period {
  if from is some(start) and to is some(end) and end < start {
    fail error.bad_request("`to` is before `from`")
  }

  Period { from, to }
}

data Gaps is Json { gaps: List<Gap> }

fn list_gaps(_: Analyst, request: Request, market: Market, query: PeriodQuery) -> Gaps {
  database.read(request, state => {
    markets.check_exists(state, market.text)
    Gaps { gaps: gaps.find(state, market.text, period_of(query.from, query.to)) }
  })
}

type PageSize = Int where 1 <= it <= 10_000

// `after` is the previous page's `next`, and `order` narrows the list to one of the firm's orders.
data PageQuery is http.Query {
  from: Timestamp?,
  to: Timestamp?,
  order: OrderId?,
  after: Seq?,
  limit: PageSize = 1000,
}

PageQuery is parameters.Input { after as :may_be_empty }

fn PageQuery.page(self) -> Page { Page(period_of(@from, @to), @order, @after, @limit) }

data HeadStartQuery is http.Query { head_start_us: HeadStart? }

fn scenario_of(state: State, analyst: Analyst, market: Market, sooner: HeadStartQuery) -> Scenario {
  markets.check_exists(state, market.text)
  own = state.own_orders_in(analyst, market.text)
  Scenario { market: market.text, own, head_start: sooner.head_start_us }
}

data Placements is Json { placements: List<Placement>, next: Int? }

fn list_placements(
  analyst: Analyst,
  request: Request,
  market: Market,
  query: PageQuery,
  sooner: HeadStartQuery,
) -> Placements {
  database.read(request, state => {
    scenario = scenario_of(state, analyst, market, sooner)
    found = activity.find(state, scenario, :placements, query.page())
    Placements { placements: found.placements, next: found.next }
  })
}

type Horizons = List<Horizon> where it.size <= 16, "can be given at most 16 times"
data HorizonQuery is http.Query { after_ms: Horizons = [100, 1000, 10_000, 60_000] }

data Fills is Json { fills: List<Fill>, next: Int? }

fn list_fills(
  analyst: Analyst,
  request: Request,
  market: Market,
  query: PageQuery,
  horizons: HorizonQuery,
  sooner: HeadStartQuery,
) -> Fills {
  database.read(request, state => {
    scenario = scenario_of(state, analyst, market, sooner)
    found = activity.find(state, scenario, :fills, query.page(), horizons.after_ms)
    Fills { fills: found.fills, next: found.next }
  })
}

data BandQuery is http.Query { by: Measure = :orders_ahead, edge: Edges = [] }

fn show_statistics(
  analyst: Analyst,
  request: Request,
  market: Market,
  query: PeriodQuery,
  bands: BandQuery,
  horizons: HorizonQuery,
  sooner: HeadStartQuery,
) -> Statistics {
  edges: Edges = if bands.edge.is_empty() { bands.by.default_edges } else { bands.edge }
  database.read(request, state => {
    scenario = scenario_of(state, analyst, market, sooner)
    page = Page.whole(period_of(query.from, query.to))
    found = activity.find(state, scenario, :placements_with_fills, page, horizons.after_ms)
    statistics.report(scenario, found, bands.by, edges, horizons.after_ms)
  })
}
