// Follows every placement in a market, as if it had arrived with a head start.
import ./arrivals { Arrival, Position }
import ./book { Depth }
import ./events { Event }
import ./newcomers { Newcomers }
import ./placements { Placement }
import ./replay { Replay }
import ./stakes { Stake }

pub type Race {
  own: Set<Text>,
  stakes: List<Stake>,  // in the order that they really joined
  joined: Size = 0,     // how many of them have done so
  newcomers: Newcomers = Newcomers(),
}

pub fn Race.new(take own: Set<Text>, take arrivals: List<Arrival>) -> Race {
  Race { own, stakes: arrivals.map(arrival => Stake(arrival)) }
}

// Takes a step of a replay from the market's first snapshot.
pub fn Race.watch(edit self, replay: Replay, next: Event) {
  :known(book) = replay.book else return @lose_track()
  id = next.action.order() else return
  now = Position { time: next.time, seq: replay.seq + 1 }
  if not @own.has(id) {
    @newcomers.watch(book, id, next.action, now)
  } else if book.joining(next.action) is not none {
    @join()
  }
}

// The placements, once the replay has ended.
pub fn Race.placements(self) -> List<Placement> { @stakes.map(stake => stake.placement()) }

fn Race.join(edit self) {
  edit stake = @stakes[@joined]
  stake.pass(@newcomers.passed_from(stake.arrival, stake.real.side, stake.real.price))
  @joined += 1
}

fn Race.lose_track(edit self) { @newcomers = Newcomers() }
