// Finds the stretches of time in which a market's book is unknown.
import time { Timestamp }
import ./history
import ./periods { Period }
import ./replay { Reason, Replay }
import ./state { State }
import ./timeline

// The book is unknown from `from`, the time of event `after_seq`, until the snapshot at `until`.
// The first gap has no beginning, and one that no snapshot has followed yet has no end.
pub data Gap { reason: Reason, after_seq: Int?, from: Timestamp?, until: Timestamp? }

// Returns the gaps that touch the period, in order.
pub fn find(state: State, market: Str, period: Period) -> List<Gap> {
  until = timeline.first(state, market)?.timing.time
  var gaps: List<Gap> = [Gap { reason: :no_snapshot, after_seq: none, from: none, until }]
  var player = history.player_for(state, market, period.from) else return gaps
  is_at_end = player.play(state, (replay, next) => {
    if gap_at(replay, until: next.time) is some(gap) { gaps.push(gap) }
    not period.ends_by(next.time)
  })

  if is_at_end and gap_at(player.replay, until: none) is some(gap) { gaps.push(gap) }
  gaps.filter(gap => gap.touches(period))
}

fn gap_at(replay: Replay, until: Timestamp?) -> Gap? {
  :unknown(reason) = replay.book else return none
  Gap { reason, after_seq: replay.seq, from: replay.time, until }
}

fn Gap.touches(self, period: Period) -> Bool {
  not (@from is some(from) and period.ends_by(from))
    and not (@until is some(until) and period.starts_after(until))
}
