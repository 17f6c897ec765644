// What the firm would have got if every placement had arrived sooner.
import ./arrivals { HeadStart }
import ./history { Window }
import ./placements { Placement }
import ./race { Race }
import ./state { State }

// Every placement in the market, in the order that they really joined. One's share of a trade can
// hang on any other, so this goes through the whole record, whatever part a report is about. It
// does so twice, since a placement arrives before the event that tells of it.
pub fn play(state: State, market: Str, take own: Set<Text>, us: HeadStart) -> List<Placement> {
  found = arrivals.find(state, market, copy own, us)
  var race = Race(own, found)
  var player = history.player_for(state, market, Window {}) else return []
  _ = player.play(state, (replay, next) => {
    race.watch(replay, next)
    true
  })

  race.placements()
}
