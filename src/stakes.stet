// What one placement gets with a head start.
import ./arrivals { Arrival, Position }
import ./book { Depth }
import ./placements { Placement }

pub type Stake { pub readonly real: Placement, pub readonly arrival: Position, ahead: Depth }

pub fn Stake.new(take arrival: Arrival) -> Stake {
  Arrival { real, position } = take arrival
  Stake { ahead: real.ahead, real, arrival: position }
}

// Takes the orders that it passed, as they stand when it really joins.
pub fn Stake.pass(edit self, passed: Depth) {
  require 0 <= passed.orders <= @ahead.orders, 0 <= passed.quantity <= @ahead.quantity

  @ahead = Depth {
    orders: @ahead.orders - passed.orders,
    quantity: @ahead.quantity - passed.quantity,
  }
}

pub fn Stake.placement(self) -> Placement {
  Placement { ..@real, arrived: @arrival.time, ahead: @ahead }
}
