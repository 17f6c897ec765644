// Which of a market's orders are the firm's. The exchange's events don't say, so analysts do,
// either before or after the events arrive.
import error
import json { Json }
import server/http { Request, Response }
import server/verbs { Verbs }
import ./access { Analyst }
import ./events { MarketName, OrderId }
import ./state { database }

pub fn add_routes(edit router: http.Router<Text>) {
  router.with(http.Options { max_body: 1 << 20 }, group => {
    group.write("POST /markets/:market/own-orders", mark)
    group.write("DELETE /markets/:market/own-orders/:order*", unmark)
  })
}

type OrderIds = List<OrderId> where it.size <= 10_000, "can have at most 10,000 orders"
data Marked is Json { orders: OrderIds }

fn mark(analyst: Analyst, request: Request, market: MarketName, marked: Marked) -> Response {
  database.write(request, analyst.caller, (state, _) => {
    for order in marked.orders { state.mark(analyst, market, order) }
    http.empty(204)
  })
}

fn unmark(
  analyst: Analyst,
  request: Request,
  market: MarketName,
  order: http.WithSlashes,
) -> Response {
  database.write(request, analyst.caller, (state, _) => {
    if not state.unmark(analyst, market, order.text) { fail error.not_found() }
    http.empty(204)
  })
}
