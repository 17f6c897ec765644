// What the firm would have got if every placement had arrived sooner.
import ./arrivals { HeadStart }
import ./fills { Aging, Fill, Horizon, has_moves_for }
import ./history
import ./pages { Page }
import ./placements { Placement, is_sound }
import ./race { Race }
import ./state { State }

// Every placement in the market, in the order that they really joined, and the wanted fills.
pub data Played { placements: List<Placement> = [], fills: List<Fill> = [] }

// A placement's share of a trade can hang on any other placement, so this goes through the whole
// record, whatever part a report is about. It does so twice, since a placement arrives before the
// event that tells of it. `narrow` drops those of each trade's fills that aren't wanted.
pub fn play(
  state: State,
  market: Str,
  take own: Set<Text>,
  us: HeadStart,
  horizons: [Horizon],
  narrow: fn(edit List<Fill>),
) -> Played {
  claim every placement in result.placements { is_sound(placement) }
  claim every fill in result.fills { has_moves_for(fill, horizons) }

  var player = history.player_for(state, market) else return Played {}
  found = arrivals.find(state, market, copy own, us)
  var race = Race(own, found), aging = Aging(horizons)
  is_at_end = player.play(state, (replay, next) => {
    invariant aging.is_up_to(player.replay.time)

    aging.watch(replay, until: next.time)
    var fills = race.watch(replay, next)
    narrow(edit fills)
    for fill in fills {
      invariant aging.is_up_to(next.time)

      aging.add(fill)
    }

    true
  })

  if is_at_end { aging.finish(player.replay) }
  Played { placements: race.placements(), fills: aging.fills }
}

// Returns the fills that go on a page.
pub fn find_fills(
  state: State,
  market: Str,
  take own: Set<Text>,
  us: HeadStart,
  horizons: [Horizon],
  edit page: Page,
) -> List<Fill> {
  play(state, market, own, us, horizons, fills => {
    fills.retain(it => page.selects(it.order, it.seq, it.time))
    if fills.first() is some(first) and not page.add(first.seq, fills.size) { fills.clear() }
  }).fills
}
