// What the firm would have got if every placement had arrived sooner.
import ./arrivals { HeadStart }
import ./fills { Aging, Fill, Found, Horizon, has_moves_for }
import ./history { Window }
import ./placements { Placement, is_sound }
import ./race { Race, Share }
import ./state { State }

// Every placement in the market, in the order that they really joined, and the wanted fills.
pub data Played { placements: List<Placement> = [], fills: List<Fill> = [] }

// A placement's share of a trade can hang on any other placement, so this goes through the whole
// record, whatever part a report is about. It does so twice, since a placement arrives before the
// event that tells of it. `wants` is asked about each fill in turn.
pub fn play(
  state: State,
  market: Str,
  take own: Set<Text>,
  us: HeadStart,
  horizons: [Horizon],
  wants: fn(Share) -> Bool,
) -> Played {
  claim every placement in result.placements { is_sound(placement) }
  claim every fill in result.fills { has_moves_for(fill, horizons) }

  var player = history.player_for(state, market, Window {}) else return Played {}
  found = arrivals.find(state, market, copy own, us)
  var race = Race(own, found), aging = Aging(horizons)
  is_at_end = player.play(state, (replay, next) => {
    invariant aging.is_up_to(player.replay.time)

    aging.watch(replay, until: next.time)
    for share in race.watch(replay, next) {
      invariant aging.is_up_to(next.time)

      if wants(share) { aging.add(share.fill) }
    }

    true
  })

  if is_at_end { aging.finish(player.replay) }
  Played { placements: race.placements(), fills: aging.fills }
}

// Returns the first `limit` fills that are asked for, and any more that share the last one's trade.
pub fn find_fills(
  state: State,
  market: Str,
  take own: Set<Text>,
  us: HeadStart,
  horizons: [Horizon],
  limit: Int,
  is_asked_for: fn(Fill) -> Bool,
) -> Found {
  var count = 0, last_seq = 0, has_more = false
  played = play(state, market, own, us, horizons, share => {
    fill = share.fill
    if not is_asked_for(fill) { return false }
    if count >= limit and fill.seq != last_seq {
      has_more = true
      return false
    }

    count += 1
    last_seq = fill.seq
    true
  })

  Found { fills: played.fills, has_more }
}
