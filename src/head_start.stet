// What the firm would have got if every placement had arrived sooner.
import ./arrivals { HeadStart }
import ./placements { Placement }
import ./state { State }

// Every placement in the market, in the order that they really joined.
pub fn play(state: State, market: Str, take own: Set<Text>, us: HeadStart) -> List<Placement> {
  arrivals.find(state, market, own, us)
    .map(it => Placement { ..it.real, arrived: it.position.time })
}
