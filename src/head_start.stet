// What the firm would have got if every placement had arrived sooner.
import ./arrivals { HeadStart }
import ./race { Race }
import ./state { State }

// Makes the first replay, and returns a race that's ready for the second. A placement's share of a
// trade can hang on any other, so both cover the whole record, whatever part a report is about.
pub fn race(state: State, market: Str, own: Set<Text>, us: HeadStart) -> Race {
  Race(own, arrivals.find(state, market, own, us))
}
