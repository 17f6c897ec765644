// Which of a market's orders are the firm's. The exchange's events don't say, so analysts do,
// either before or after the events arrive.
import error
import json { Json }
import server/http { Request, Response }
import server/verbs { Verbs }
import ./access { Analyst }
import ./events { OrderId }
import ./markets { Market }
import ./state { database }

pub fn add_routes(edit router: http.Router<Text>) {
  router.with(http.Options { max_body: 1 << 20 }, group => {
    group.write("POST /markets/:market*/own-orders", mark)
    group.write("DELETE /markets/:market*/own-orders/:order*", unmark_by_path)
    group.write("DELETE /markets/:market*/own-orders", unmark_by_query)
  })
}

type OrderIds = List<OrderId> where it.size <= 10_000, "can have at most 10,000 orders"
data Marked is Json { orders: OrderIds }

fn mark(analyst: Analyst, request: Request, market: Market, marked: Marked) -> Response {
  database.write(request, analyst.caller, (state, _) => {
    for order in marked.orders { state.mark(analyst, market.text, order) }
    http.empty(204)
  })
}

fn unmark_by_path(
  analyst: Analyst,
  request: Request,
  market: Market,
  order: http.WithSlashes,
) -> Response {
  unmark(analyst, request, market, order.text)
}

// A path can't carry an id that has a control byte or a dot segment, but a query can.
data Unmarked is http.Query { order: OrderId }

fn unmark_by_query(
  analyst: Analyst,
  request: Request,
  market: Market,
  query: Unmarked,
) -> Response {
  unmark(analyst, request, market, query.order)
}

fn unmark(analyst: Analyst, request: Request, market: Market, order: Str) -> Response {
  database.write(request, analyst.caller, (state, _) => {
    if not state.unmark(analyst, market.text, order) { fail error.not_found() }
    http.empty(204)
  })
}
