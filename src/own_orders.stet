// Which of a market's orders are the firm's. The exchange's events don't say, so analysts do,
// either before or after the events arrive.
import error
import json { Json }
import server/http { Request, Response }
import server/verbs { Verbs }
import ./access { Analyst }
import ./events { MarketName, OrderId }
import ./state { database, OwnOrder, State }

pub fn add_routes(edit router: http.Router<Text>) {
  router.with(http.Options { max_body: 1 << 20 }, group => {
    group.write("POST /markets/:market/own-orders", mark)
    group.write("DELETE /markets/:market/own-orders/:order*", unmark)
  })
}

pub fn in_market(state: State, market: Str) -> Set<Text> {
  Set.of(state.own_orders.all().under(market).map(row => row.key().1))
}

type OrderIds = List<OrderId> where it.size <= 10_000, "can have at most 10,000 orders"
data Marked is Json { orders: OrderIds }

fn mark(analyst: Analyst, request: Request, market: MarketName, marked: Marked) -> Response {
  database.write(request, analyst.caller, (state, _) => {
    for order in marked.orders { state.own_orders.put((market, order), OwnOrder {}) }
    http.empty(204)
  })
}

fn unmark(
  analyst: Analyst,
  request: Request,
  market: MarketName,
  order: http.WithSlashes,
) -> Response {
  database.write(request, analyst.caller, (state, _) => {
    key = (market, order.text)
    if not state.own_orders.has(key) { fail error.not_found() }
    state.own_orders.remove(key)
    http.empty(204)
  })
}
