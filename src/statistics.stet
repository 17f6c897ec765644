// Fill rates and price movements, by the place in line that each order joined at.
import format
import json { Json }
import ./book { Depth }
import ./fills { Aging, Fill, Horizon }
import ./history { Window }
import ./placements { Placement, Tracker }
import ./state { State }

// What a place in line is counted in.
pub table Measure | default_edges: List<Int> {
  orders_ahead    | [1, 2, 5, 10, 20, 50, 100]
  quantity_ahead  | [1, 10, 100, 1000, 10_000, 100_000]
}

pub Measure is Json

fn Measure.of(self, ahead: Depth) -> Int {
  match self {
    :orders_ahead => ahead.orders
    :quantity_ahead => ahead.quantity
  }
}

pub data Statistics is Json { by: Measure, overall: Summary, bands: List<Band> }

// The places from `from` up to, but not including, `below`. The last band has no end.
pub data Band { from: Int, below: Int?, summary: format.Flat<Summary> }

pub data Summary { fill_rates: FillRates, moves: List<MeanMove> }

// Reports on the placements that begin in a window, and on their fills, whenever those came.
// `edges` are where the bands after the first begin, in rising order.
pub fn report(
  state: State,
  market: Str,
  take own: Set<Text>,
  window: Window,
  by: Measure,
  edges: [Int],
  horizons: [Horizon],
) -> Statistics {
  Sample { placements, fills } = sample(state, market, own, window, horizons)
  bands = List.filled_by(edges.size + 1, band => {
    from = if band == 0 { 0 } else { edges[band - 1] }
    below = edges.get(band)
    placed = placements.filter(it => is_in_band(by.of(it.ahead), from, below))
    filled = fills.filter(it => is_in_band(by.of(it.ahead), from, below))
    Band { from, below, summary: format.Flat(summarize(placed, filled, horizons)) }
  })

  Statistics { by, overall: summarize(placements, fills, horizons), bands }
}

// A fill, and what was ahead of its order when that joined the line.
data PlacedFill { fill: Fill, ahead: Depth }

// The placements that begin in a window, and their fills.
data Sample { placements: List<Placement> = [], fills: List<PlacedFill> = [] }

fn sample(
  state: State,
  market: Str,
  take own: Set<Text>,
  window: Window,
  horizons: [Horizon],
) -> Sample {
  var player = history.player_for(state, market, window) else return Sample {}
  var tracker = Tracker(own, window, limit: Int.max_value()), aging = Aging(horizons)
  var aheads = List<Depth>()  // for each of `aging.fills`
  is_at_end = player.play(state, (replay, next) => {
    invariant tracker.keeps_up_with(player.replay) and aging.is_up_to(player.replay.time)

    aging.watch(replay, until: next.time)
    if Fill.of(replay, next) is some(fill) and tracker.ahead_on_joining(fill.order) is some(ahead) {
      aging.add(fill)
      aheads.push(ahead)
    }

    tracker.watch(replay, next)
    not (tracker.is_done(next.time) and aging.is_done())
  })

  if is_at_end {
    tracker.finish(player.replay)
    aging.finish(player.replay)
  }

  fills = List.filled_by(aheads.size, i => PlacedFill { fill: aging.fills[i], ahead: aheads[i] })
  Sample { placements: tracker.placements, fills }
}

fn is_in_band(place: Int, from: Int, below: Int?) -> Bool {
  place >= from and not (below is some(end) and place >= end)
}

fn summarize(placements: [Placement], fills: [PlacedFill], horizons: [Horizon]) -> Summary {
  moves = List.filled_by(horizons.size, i => mean_move(fills, i, horizons[i]))
  Summary { fill_rates: fill_rates(placements), moves }
}

// The counts and rates are of the placements that were seen to end. A rate is none if there are
// none.
pub data FillRates {
  placements: Int,
  with_fills: Int,
  quantity: Int,
  filled: Int,
  by_count: F64?,
  by_quantity: F64?,
  left_out: PlacementsLeftOut,
}

pub data PlacementsLeftOut { unknown: Int, waiting: Int }

fn fill_rates(placements: [Placement]) -> FillRates {
  // Each placement is counted once or left out once, and one that a gap cut off adds to no total.
  claim result.placements + result.left_out.unknown + result.left_out.waiting == placements.size
  claim result.quantity
    == placements.sum(it => if it.outcome is :unknown | :waiting { 0 } else { it.quantity })
  claim result.filled
    == placements.sum(it => if it.outcome is :unknown | :waiting { 0 } else { it.filled })
  claim result.with_fills
    == placements.count(it => it.filled > 0 and it.outcome is not (:unknown | :waiting))
  claim result.with_fills <= result.placements
  claim result.placements == placements.count(it => it.outcome is not (:unknown | :waiting))

  ended = placements.filter(it => it.outcome is :filled | :canceled | :requeued)
  with_fills = ended.count(it => it.filled > 0)
  (quantity, filled) = (ended.sum(it => it.quantity), ended.sum(it => it.filled))
  FillRates {
    placements: ended.size,
    with_fills,
    quantity,
    filled,
    by_count: ratio(with_fills, ended.size),
    by_quantity: ratio(filled, quantity),
    left_out: PlacementsLeftOut {
      unknown: placements.count(it => it.outcome is :unknown),
      waiting: placements.count(it => it.outcome is :waiting),
    },
  }
}

// `mean_gain` is for each unit of quantity, over the fills that were measured.
pub data MeanMove {
  after_ms: Horizon,
  fills: Int,
  quantity: Int,
  mean_gain: F64?,
  left_out: MovesLeftOut,
}

pub data MovesLeftOut { unknown: Int, pending: Int, one_sided: Int }

// `index` is the horizon's position among each fill's moves.
fn mean_move(fills: [PlacedFill], index: Size, after_ms: Horizon) -> MeanMove {
  var measured = 0, quantity = 0, tenths_gained: i128 = 0
  for placed in fills {
    fill = placed.fill
    gain = fill.moves[index].gain else continue
    measured += 1
    quantity += fill.quantity
    tenths_gained += i128(gain.units) * fill.quantity
  }

  MeanMove {
    after_ms,
    fills: measured,
    quantity,
    mean_gain: ratio(tenths_gained, 10 * i128(quantity)),
    left_out: MovesLeftOut {
      unknown: fills.count(it => it.fill.moves[index].status is :unknown),
      pending: fills.count(it => it.fill.moves[index].status is :pending),
      one_sided: fills.count(it => it.fill.moves[index].status is :one_sided),
    },
  }
}

fn ratio(part: i128, whole: i128) -> F64? {
  if whole == 0 { none } else { F64(part) / F64(whole) }
}
