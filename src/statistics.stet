// Fill rates and price movements, by the place in line that each order joined at.
import format
import json { Json }
import ./activity { Activity, Scenario }
import ./arrivals { HeadStart }
import ./book { Depth }
import ./fills { Fill, Horizon, has_moves_for }
import ./placements { Placement, is_sound }
import ./summaries { MoveTotal, PlacedFill, PlacementTotal, Summary, is_summary_of, summarize }

// Where the bands after the first begin.
pub type Edges = List<Edge>
  where it.size <= 64 and every i in 1..it.size { it[i - 1] < it[i] },
    "has to rise, and can be given at most 64 times"

pub type Edge = Int where it >= 1

// What a place in line is counted in.
pub table Measure | default_edges: Edges {
  orders_ahead    | [1, 2, 5, 10, 20, 50, 100]
  quantity_ahead  | [1, 10, 100, 1000, 10_000, 100_000]
}

pub Measure is Json

fn Measure.of(self, ahead: Depth) -> Int {
  match self {
    :orders_ahead => ahead.orders
    :quantity_ahead => ahead.quantity
  }
}

pub data Statistics is Json {
  by: Measure,
  own_orders: OwnOrderCounts,
  head_start: HeadStartCounts? = none,
  overall: Summary,
  bands: List<Band>,
}

// How many ids are marked, and how many of those are in no other count.
pub data OwnOrderCounts { marked: Int, without_placement: Int }

// The head start that was asked for, and how many placements didn't get all of it.
pub data HeadStartCounts { us: HeadStart, cut_short: Int }

// The places from `from` up to, but not including, `below`. The last band has no end.
pub data Band { from: Int, below: Int?, summary: format.Flat<Summary> }

// Sums up the placements that were found, and their fills.
pub fn report(
  scenario: Scenario,
  found: Activity,
  by: Measure,
  edges: Edges,
  horizons: [Horizon],
) -> Statistics {
  proved require found.is_sound(horizons)

  head_start = scenario.head_start.map(us => {
    HeadStartCounts { us, cut_short: found.placements.count(it => arrivals.is_cut_short(it, us)) }
  })

  Statistics { ..by_bands(Sample.of(scenario.own, found), by, edges, horizons), head_start }
}

fn count_own(own: Set<Text>, placements: [Placement]) -> OwnOrderCounts {
  claim result.marked == own.size
  claim result.without_placement == own.count(id => placements.all(it => it.order != id))

  placed = Set.of(placements.map(it => it.order[..]))
  OwnOrderCounts { marked: own.size, without_placement: own.count(id => not placed.has(id)) }
}

fn by_bands(sample: Sample, by: Measure, edges: Edges, horizons: [Horizon]) -> Statistics {
  proved require sample.is_sound(horizons)
  claim result.own_orders == sample.own_orders
  claim is_summary_of(result.overall, sample.placements, sample.fills, horizons)

  // Each band sums up the placements and the fills whose place lies between its edges.
  claim result.bands.size == edges.size + 1
  claim every at, band in result.bands {
    band.from == (edges.get(at - 1) else 0)
      and band.below == edges.get(at)
      and is_band_of(band, sample, by, horizons)
  }

  // The bands add up to `overall`, so nothing is in two of them or in none.
  claim every total: PlacementTotal {
    result.bands.sum(band => total.in_summary(band.summary.value))
      == total.in_summary(result.overall)
  }

  claim every total: MoveTotal {
    every i in 0..horizons.size {
      result.bands.sum(band => total.in_summary(band.summary.value, i))
        == total.in_summary(result.overall, i)
    }
  }

  Sample { own_orders, placements, fills } = sample
  var bands = List<Band>()
  for at in 0..edges.size + 1 {
    invariant bands.size == at
    invariant every k, band in bands {
      band.from == (edges.get(k - 1) else 0)
        and band.below == edges.get(k)
        and is_band_of(band, sample, by, horizons)
    }

    invariant every total: PlacementTotal {
      bands.sum(band => total.in_summary(band.summary.value))
        == sample.placed_before(by, edges, at, total)
    }

    invariant every total: MoveTotal {
      every i in 0..horizons.size {
        bands.sum(band => total.in_summary(band.summary.value, i))
          == sample.filled_before(by, edges, at, total, i)
      }
    }

    from = if at == 0 { 0 } else { edges[at - 1] }
    next = band_of(sample, by, from, edges.get(at), horizons)
    proof band_adds_its_own(sample, by, edges, horizons, at, next)
    bands.push(next)
  }

  Statistics { by, own_orders, overall: summarize(placements, fills, horizons), bands }
}

// A total over the bands before the one at `at`.
spec fn Sample.placed_before(
  self,
  by: Measure,
  edges: [Int],
  at: Int,
  total: PlacementTotal,
) -> Int {
  @placements.sum(it => if is_before_band(by.of(it.ahead), edges, at) {
    total.share(it)
  } else {
    0
  })
}

spec fn Sample.filled_before(
  self,
  by: Measure,
  edges: [Int],
  at: Int,
  total: MoveTotal,
  i: Int,
) -> Int {
  @fills.sum(it => if is_before_band(by.of(it.ahead), edges, at) {
    total.share(it.fill, i)
  } else {
    0
  })
}

// A band takes up just where the ones before it left off.
proof fn band_adds_its_own(
  sample: Sample,
  by: Measure,
  edges: Edges,
  horizons: [Horizon],
  at: Int,
  band: Band,
) {
  require sample.is_sound(horizons) and is_band_of(band, sample, by, horizons)
  require 0 <= at <= edges.size
    and band.from == (edges.get(at - 1) else 0)
    and band.below == edges.get(at)
  claim every total: PlacementTotal {
    sample.placed_before(by, edges, at + 1, total)
      == sample.placed_before(by, edges, at, total) + total.in_summary(band.summary.value)
  }

  claim every total: MoveTotal {
    every i in 0..horizons.size {
      sample.filled_before(by, edges, at + 1, total, i)
        == sample.filled_before(by, edges, at, total, i) + total.in_summary(band.summary.value, i)
    }
  }
}

spec fn is_before_band(place: Int, edges: [Int], band: Int) -> Bool {
  band > edges.size or (band > 0 and place < edges[band - 1])
}

fn band_of(sample: Sample, by: Measure, from: Int, below: Int?, horizons: [Horizon]) -> Band {
  proved require sample.is_sound(horizons)
  claim result.from == from and result.below == below and is_band_of(result, sample, by, horizons)

  placed = sample.placements.filter(it => is_in_band(by.of(it.ahead), from, below))
  filled = sample.fills.filter(it => is_in_band(by.of(it.ahead), from, below))
  Band { from, below, summary: format.Flat(summarize(placed, filled, horizons)) }
}

spec fn is_band_of(band: Band, sample: Sample, by: Measure, horizons: [Horizon]) -> Bool {
  (every total: PlacementTotal {
    total.in_summary(band.summary.value)
      == sample.placements.sum(it => if band.has(it.ahead, by) { total.share(it) } else { 0 })
  })
    and every total: MoveTotal {
      every i in 0..horizons.size {
        total.in_summary(band.summary.value, i)
          == sample.fills.sum(it => if band.has(it.ahead, by) {
            total.share(it.fill, i)
          } else {
            0
          })
      }
    }
}

spec fn Band.has(self, ahead: Depth, by: Measure) -> Bool {
  place = if by is :orders_ahead { ahead.orders } else { ahead.quantity }
  if @below is some(end) { @from <= place < end } else { @from <= place }
}

// The placements that are reported on, and their fills. It borrows both, since there may be
// millions.
data Sample { own_orders: OwnOrderCounts, placements: [Placement], fills: List<PlacedFill> }

spec fn Sample.is_sound(self, horizons: [Horizon]) -> Bool {
  (every placement in @placements { is_sound(placement) }) and every it in @fills {
    has_moves_for(it.fill, horizons) and it.ahead.orders >= 0 and it.ahead.quantity >= 0
  }
}

// Each of the fills has to name one of the placements.
fn Sample.of(own: Set<Text>, found: Activity) -> Sample {
  // Each marked id has a placement, or else counts once as having none.
  claim result.own_orders.marked == own.size
  claim result.own_orders.without_placement
      + own.count(id => result.placements.any(it => it.order == id))
    == own.size

  placements = found.placements
  var fills = List<PlacedFill>()
  for fill in found.fills {
    placement = placement_for(fill, placements) else panic("a fill's placement is found with it")
    fills.push(PlacedFill { fill, ahead: placement.ahead })
  }

  Sample { own_orders: count_own(own, placements), placements, fills }
}

fn placement_for(fill: Fill, placements: [Placement]) -> read Placement? {
  placed = try fill.placed
  found = try placements.get(placements.partition_point(it => it.seq < placed.seq))
  if found.seq == placed.seq { found } else { none }
}

fn is_in_band(place: Int, from: Int, below: Int?) -> Bool {
  place >= from and not (below is some(end) and place >= end)
}
