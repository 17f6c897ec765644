// What one placement gets with a head start.
import time { Timestamp }
import ./arrivals { Arrival, Position }
import ./book { Depth }
import ./placements { Outcome, Placement }

pub type Stake {
  pub readonly real: Placement,
  pub readonly arrival: Position,
  ahead: Depth,
  pub readonly left: Int,
  filled: Int = 0,
  emptied: Ending? = none,
}

data Ending { outcome: Outcome, time: Timestamp }

pub fn Stake.new(take arrival: Arrival) -> Stake {
  Arrival { real, position } = take arrival
  Stake { ahead: real.ahead, left: real.quantity, real, arrival: position }
}

pub fn Stake.really_joined(self) -> Position { Position { time: @real.time, seq: @real.seq } }

// Takes the orders that it passed, as they stand when it really joins.
pub fn Stake.pass(edit self, passed: Depth) {
  require 0 <= passed.orders <= @ahead.orders, 0 <= passed.quantity <= @ahead.quantity

  @ahead = Depth {
    orders: @ahead.orders - passed.orders,
    quantity: @ahead.quantity - passed.quantity,
  }
}

// Returns how much of a trade it takes, which is all that it can.
pub fn Stake.fill(edit self, offered: Int, time: Timestamp) -> Int {
  taken = @take_off(offered, Ending { outcome: :filled, time })
  @filled += taken
  taken
}

pub fn Stake.reduce(edit self, quantity: Int, time: Timestamp) {
  _ = @take_off(quantity, Ending { outcome: :canceled, time })
}

fn Stake.take_off(edit self, quantity: Int, if_emptied: Ending) -> Int {
  if 0 < @left <= quantity { @emptied = if_emptied }
  taken = min(quantity, @left)
  @left -= taken
  taken
}

// The placement, once all of its events have been entered.
pub fn Stake.placement(self) -> Placement {
  placement = Placement { ..@real, arrived: @arrival.time, ahead: @ahead, filled: @filled }
  Ending { outcome, time } = @emptied else return placement
  Placement { ..placement, outcome, ended: time }
}
