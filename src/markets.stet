// The market that a request is about.
import error
import server/http { WithSlashes }
import ./state { State }
import ./timeline

// It's read from the path's `:market*`, so that its name may have a slash, as EUR/USD does.
pub type Market = WithSlashes where 1 <= it.text.size <= 64

// Fails with 404 unless a recorder has posted something to this market.
pub fn check_exists(state: State, market: Str) {
  has_events = not state.events.all().under(market).limit(1).keys().is_empty()
  if not has_events and timeline.first(state, market) is none { fail error.not_found() }
}
