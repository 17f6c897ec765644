// Sums up some placements and their fills, as fill rates and mean price movements.
import ./book { Depth }
import ./fills { Fill, Horizon, has_moves_for }
import ./placements { Placement, is_sound }

// A fill, and what was ahead of its order when that joined the line.
pub data PlacedFill { fill: read Fill, ahead: Depth }

pub data Summary { fill_rates: FillRates, moves: List<MeanMove> }

pub fn summarize(placements: [Placement], fills: [PlacedFill], horizons: [Horizon]) -> Summary {
  proved require every placement in placements { is_sound(placement) }
  proved require every it in fills { has_moves_for(it.fill, horizons) }
  claim is_summary_of(result, placements, fills, horizons)

  moves = List.filled_by(horizons.size, i => mean_move(fills, i, horizons[i]))
  summary = Summary { fill_rates: fill_rates(placements), moves }
  prove every total: PlacementTotal {
    total.in_summary(summary) == placements.sum(it => total.share(it))
  } by {
    cases total
  }

  summary
}

pub spec fn is_summary_of(
  summary: Summary,
  placements: [Placement],
  fills: [PlacedFill],
  horizons: [Horizon],
) -> Bool {
  (every total: PlacementTotal {
    total.in_summary(summary) == placements.sum(it => total.share(it))
  })
    and every total: MoveTotal {
      every i in 0..horizons.size {
        total.in_summary(summary, i) == fills.sum(it => total.share(it.fill, i))
      }
    }
}

// The whole numbers in a summary's fill rates, for claims that are about each of them.
pub type PlacementTotal = placements | with_fills | quantity | filled | unknown | waiting

pub spec fn PlacementTotal.in_summary(self, summary: Summary) -> Int {
  rates = summary.fill_rates
  match self {
    :placements => rates.placements
    :with_fills => rates.with_fills
    :quantity => rates.quantity
    :filled => rates.filled
    :unknown => rates.left_out.unknown
    :waiting => rates.left_out.waiting
  }
}

// What one placement adds to this total. If it wasn't seen to end, it's only counted as left out.
pub spec fn PlacementTotal.share(self, placement: Placement) -> Int {
  match (self, placement.outcome) {
    (:unknown, :unknown) | (:waiting, :waiting) => 1
    (:unknown | :waiting, _) | (_, :unknown | :waiting) => 0
    (:placements, _) => 1
    (:with_fills, _) => if placement.filled > 0 { 1 } else { 0 }
    (:quantity, _) => placement.quantity
    (:filled, _) => placement.filled
  }
}

// The same for its price movements, at the horizon in position `index`.
pub type MoveTotal = fills | quantity | unknown | pending | one_sided

pub spec fn MoveTotal.in_summary(self, summary: Summary, index: Int) -> Int {
  mean = summary.moves.get(index) else return 0
  match self {
    :fills => mean.fills
    :quantity => mean.quantity
    :unknown => mean.left_out.unknown
    :pending => mean.left_out.pending
    :one_sided => mean.left_out.one_sided
  }
}

pub spec fn MoveTotal.share(self, fill: Fill, index: Int) -> Int {
  move = fill.moves.get(index) else return 0
  match (self, move.status) {
    (:fills, :measured) | (:unknown, :unknown) | (:pending, :pending) | (:one_sided, :one_sided) =>
      1
    (:quantity, :measured) => fill.quantity
    else => 0
  }
}

// The counts and rates are of the placements that were seen to end. A rate is none if there are
// none.
pub data FillRates {
  placements: Int,
  with_fills: Int,
  quantity: Int,
  filled: Int,
  by_count: F64?,
  by_quantity: F64?,
  left_out: PlacementsLeftOut,
}

pub data PlacementsLeftOut { unknown: Int, waiting: Int }

fn fill_rates(placements: [Placement]) -> FillRates {
  proved require every placement in placements { is_sound(placement) }

  // One that wasn't seen to end is only counted as left out.
  claim result.left_out.unknown == placements.count(it => it.outcome is :unknown)
  claim result.left_out.waiting == placements.count(it => it.outcome is :waiting)
  claim result.placements == placements.count(it => it.outcome is not (:unknown | :waiting))
  claim result.with_fills
    == placements.count(it => it.filled > 0 and it.outcome is not (:unknown | :waiting))
  claim result.quantity
    == placements.sum(it => if it.outcome is :unknown | :waiting { 0 } else { it.quantity })
  claim result.filled
    == placements.sum(it => if it.outcome is :unknown | :waiting { 0 } else { it.filled })

  ended = placements.filter(it => it.outcome is :filled | :canceled | :requeued)
  with_fills = ended.count(it => it.filled > 0)
  (quantity, filled) = (ended.sum(it => it.quantity), ended.sum(it => it.filled))
  FillRates {
    placements: ended.size,
    with_fills,
    quantity,
    filled,
    by_count: ratio(with_fills, ended.size),
    by_quantity: ratio(filled, quantity),
    left_out: PlacementsLeftOut {
      unknown: placements.count(it => it.outcome is :unknown),
      waiting: placements.count(it => it.outcome is :waiting),
    },
  }
}

// `mean_gain` is for each unit of quantity, over the fills that were measured.
pub data MeanMove {
  after_ms: Horizon,
  fills: Int,
  quantity: Int,
  mean_gain: F64?,
  left_out: MovesLeftOut,
}

pub data MovesLeftOut { unknown: Int, pending: Int, one_sided: Int }

// `index` is the horizon's position among each fill's moves.
fn mean_move(fills: [PlacedFill], index: Size, after_ms: Horizon) -> MeanMove {
  proved require every it in fills {
    it.fill.moves.get(index) is some(move) and (move.gain is not none) == (move.status is :measured)
  }

  claim result.fills == fills.sum(it => MoveTotal.fills.share(it.fill, index))
  claim result.quantity == fills.sum(it => MoveTotal.quantity.share(it.fill, index))
  claim result.left_out.unknown == fills.sum(it => MoveTotal.unknown.share(it.fill, index))
  claim result.left_out.pending == fills.sum(it => MoveTotal.pending.share(it.fill, index))
  claim result.left_out.one_sided == fills.sum(it => MoveTotal.one_sided.share(it.fill, index))

  var measured = 0, quantity = 0, tenths_gained: i128 = 0
  for placed in fills {
    fill = placed.fill
    gain = fill.moves[index].gain else continue
    measured += 1
    quantity += fill.quantity
    tenths_gained += i128(gain.units) * fill.quantity
  }

  MeanMove {
    after_ms,
    fills: measured,
    quantity,
    mean_gain: ratio(tenths_gained, 10 * i128(quantity)),
    left_out: MovesLeftOut {
      unknown: fills.count(it => it.fill.moves[index].status is :unknown),
      pending: fills.count(it => it.fill.moves[index].status is :pending),
      one_sided: fills.count(it => it.fill.moves[index].status is :one_sided),
    },
  }
}

fn ratio(part: i128, whole: i128) -> F64? {
  if whole == 0 { none } else { F64(part) / F64(whole) }
}
