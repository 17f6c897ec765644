// The routes that report on a stretch of a market's history.
import error
import json { Json }
import time { Timestamp }
import server/http { Request }
import server/verbs { Verbs }
import ./access { Analyst }
import ./events { MarketName }
import ./gaps { Gap }
import ./history { Window }
import ./state { database }

pub fn add_routes(edit router: http.Router<Text>) {
  router.read("GET /markets/:market/gaps", list_gaps)
}

data Period is http.Query { from: Timestamp?, to: Timestamp? }

fn Period.window(self) -> Window {
  if @from is some(from) and @to is some(to) and to < from {
    fail error.bad_request("`to` is before `from`")
  }

  Window { from: @from, to: @to }
}

data Gaps is Json { gaps: List<Gap> }

fn list_gaps(_: Analyst, request: Request, market: MarketName, period: Period) -> Gaps {
  database.read(request, state => {
    history.check_market(state, market)
    Gaps { gaps: gaps.find(state, market, period.window()) }
  })
}
