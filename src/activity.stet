// What the firm's orders did in a market, or would have done with a head start. /placements, /fills
// and /statistics all come from `find`, which alone chooses between the two.
import ./arrivals { HeadStart }
import ./fills { Aging, Fill, Horizon, has_moves_for }
import ./head_start
import ./history
import ./pages { Page }
import ./placements { Placement, Tracker, is_sound }
import ./state { State }

// The firm's orders in one market, and how much sooner they're supposed to have arrived.
pub data Scenario { market: Text, own: Set<Text>, head_start: HeadStart? }

// What a report's page is a page of.
pub type Subject =
  | placements
  | fills
  | placements_with_fills  // Their fills come with them, even from after the period.

// The placements are in the order that they really joined, and the fills in that of their trades.
pub data Activity { placements: List<Placement> = [], fills: List<Fill> = [], next: Int? = none }

pub spec fn Activity.is_sound(self, horizons: [Horizon]) -> Bool {
  (every placement in @placements { is_sound(placement) })
    and every fill in @fills { has_moves_for(fill, horizons) }
}

pub fn find(
  state: State,
  scenario: Scenario,
  subject: Subject,
  take page: Page,
  horizons: [Horizon] = [],
) -> Activity {
  claim result.is_sound(horizons)

  match scenario.head_start {
    none => as_it_happened(state, scenario, subject, page, horizons)
    some(us) => with_head_start(state, scenario, us, subject, page, horizons)
  }
}

// This replays only as much of the record as the page needs.
fn as_it_happened(
  state: State,
  scenario: Scenario,
  subject: Subject,
  take page: Page,
  horizons: [Horizon],
) -> Activity {
  claim result.is_sound(horizons)

  var player = history.player_for(state, scenario.market, page.period.from, page.after)
    else return Activity {}
  var tracker = Tracker(scenario.own), aging = Aging(horizons)
  is_at_end = player.play(state, (replay, next) => {
    invariant subject is :fills or tracker.keeps_up_with(player.replay)
    invariant aging.is_up_to(player.replay.time)

    aging.watch(replay, until: next.time)
    if subject is not :placements and tracker.own_fill(replay, next, page) is some(fill) {
      aging.add_all(subject.choose([fill], edit page), next.time)
    }

    if subject is not :fills { tracker.watch(replay, next, edit page) }
    not (page.is_done(next.time) and tracker.is_done() and aging.is_done())
  })

  if is_at_end {
    tracker.finish(player.replay)
    aging.finish(player.replay)
  }

  Activity { placements: tracker.placements, fills: aging.fills, next: page.next() }
}

// This plays the whole record, and cuts the page from what comes out.
fn with_head_start(
  state: State,
  scenario: Scenario,
  us: HeadStart,
  subject: Subject,
  take page: Page,
  horizons: [Horizon],
) -> Activity {
  claim result.is_sound(horizons)

  var race = head_start.race(state, scenario.market, scenario.own, us)
  var player = history.player_for(state, scenario.market) else return Activity {}
  var aging = Aging(horizons)
  is_at_end = player.play(state, (replay, next) => {
    invariant aging.is_up_to(player.replay.time)

    aging.watch(replay, until: next.time)
    aging.add_all(subject.choose(race.watch(replay, next), edit page), next.time)
    true
  })

  if is_at_end { aging.finish(player.replay) }

  // There may be millions of placements, so those that go on the page are kept where they are.
  var placements = race.placements()
  if subject is :fills { placements.clear() }
  placements.retain(it => page.selects(it.order, it.seq, it.time) and page.add(it.seq))
  Activity { placements, fills: aging.fills, next: page.next() }
}

// Returns those of one trade's fills that go in the report, and adds them to a page of fills.
fn Subject.choose(self, take fills: List<Fill>, edit page: Page) -> List<Fill> {
  match self {
    :placements => []
    :fills => {
      fills.retain(it => page.selects(it.order, it.seq, it.time))
      if fills.first() is some(first) and page.add(first.seq, fills.size) { fills } else { [] }
    }
    :placements_with_fills => {
      fills.retain(it => it.placed is some(at) and page.selects(it.order, at.seq, at.time))
      fills
    }
  }
}
