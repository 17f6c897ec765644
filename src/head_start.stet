// What the firm would have got if every placement had arrived sooner. NOTES.md has the rules.
//
// A placement arrives before the event that tells of it, so the record is replayed twice.
// 1. `arrivals` finds every real placement, and when it would have arrived: its head start sooner,
//    unless a gap or an order on the other side was in its way.
// 2. `race` lets each placement into its line at that point, and offers it the trades that it would
//    have got. It keeps two things up to date as it goes:
//    - `newcomers`: when other firms' orders joined their lines, and so who can pass them.
//    - `stakes`: one for each placement, with what it has ahead, has filled and has left.
//
// src/activity.stet runs the second replay, and picks a report's placements and fills from it.
import ./arrivals { HeadStart }
import ./race { Race }
import ./state { State }

// Makes the first replay, and returns a race that's ready for the second. A placement's share of a
// trade can hang on any other, so both cover the whole record, whatever part a report is about.
pub fn race(state: State, market: Str, own: Set<Text>, us: HeadStart) -> Race {
  Race(own, arrivals.find(state, market, own, us))
}
