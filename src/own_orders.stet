// Which of a market's orders are the firm's. The exchange's events don't say, so analysts do,
// either before or after the events arrive.
import error
import json { Json }
import server/http { Request, Response }
import ./access { Analyst }
import ./events { OrderId }
import ./markets { Market }
import ./routes
import ./state { database }

pub fn add_routes(edit router: http.Router<Text>) {
  router.with(http.Options { max_body: 1 << 20 }, group => {
    routes.write(edit group, "POST /markets/:market*/own-orders", mark)
    routes.write(edit group, "DELETE /markets/:market/own-orders/:order*", unmark_by_path)
    routes.write(edit group, "DELETE /markets/:market*/own-orders", unmark_by_query)
  })
}

type OrderIds = List<OrderId> where it.size <= 10_000, "can have at most 10,000 orders"
data Marked is Json { orders: OrderIds }

fn mark(analyst: Analyst, request: Request, market: Market, marked: Marked) -> Response {
  database.write(request, analyst.caller, (state, _) => {
    for order in marked.orders { state.mark(analyst, market.text, order) }
    http.empty(204)
  })
}

// This takes no slash in the market's name. In a path that has two starred parts, the library
// refuses an id that begins or ends with one.
fn unmark_by_path(
  analyst: Analyst,
  request: Request,
  market: Str,
  order: http.WithSlashes,
) -> Response {
  unmark(analyst, request, market, order.text)
}

// This takes any market and any id, even one with a control byte or a dot segment.
data Unmarked is http.Query { order: OrderId }

fn unmark_by_query(
  analyst: Analyst,
  request: Request,
  market: Market,
  query: Unmarked,
) -> Response {
  unmark(analyst, request, market.text, query.order)
}

fn unmark(analyst: Analyst, request: Request, market: Str, order: Str) -> Response {
  database.write(request, analyst.caller, (state, _) => {
    if not state.unmark(analyst, market, order) { fail error.not_found() }
    http.empty(204)
  })
}
