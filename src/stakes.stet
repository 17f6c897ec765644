// What one placement gets with a head start.
import time { Timestamp }
import ./arrivals { Arrival }
import ./book { Depth }
import ./events { Position }
import ./placements { Outcome, Placement, is_sound }

pub type Stake {
  pub readonly real: Placement,
  pub readonly arrival: Position,
  ahead: Depth,
  pub readonly left: Int,
  filled: Int = 0,
  emptied: Ending? = none,

  // What the real order has left and has filled so far.
  really_left: Int,
  really_filled: Int = 0,
}
  claim is_sound(@real)
  claim 0 <= @ahead.orders <= @real.ahead.orders and 0 <= @ahead.quantity <= @real.ahead.quantity
  claim 0 <= @filled and 0 <= @left <= @really_left and @filled + @left <= @real.quantity

  // Whatever it lacks of the real order, it has filled. So it never falls behind that.
  claim @filled - @really_filled >= @really_left - @left
  claim if @emptied is some(it) {
    @left == 0 and (it.outcome is :canceled or (it.outcome is :filled and @filled > 0))
  }

  claim every method { @real == old @real and @arrival == old @arrival }

data Ending { outcome: Outcome, time: Timestamp }

pub fn Stake.new(take arrival: Arrival) -> Stake {
  proved require is_sound(arrival.real)
  claim result.real == old arrival.real and result.arrival == old arrival.position
  claim result.left == result.real.quantity

  Arrival { real, position } = take arrival
  Stake {
    ahead: real.ahead,
    left: real.quantity,
    really_left: real.quantity,
    real,
    arrival: position,
  }
}

// Takes the orders that it passed, as they stand when it really joins.
pub fn Stake.pass(edit self, passed: Depth) {
  require 0 <= passed.orders <= @ahead.orders, 0 <= passed.quantity <= @ahead.quantity

  @ahead = Depth {
    orders: @ahead.orders - passed.orders,
    quantity: @ahead.quantity - passed.quantity,
  }
}

// Returns how much it takes of another firm's trade, which is all that it can.
pub fn Stake.fill(edit self, offered: Int, time: Timestamp) -> Int {
  require offered >= 0
  claim result == min(offered, old @left)
  claim @left == old @left - result and @filled == old @filled + result
  claim @emptied == ending_after(old self, offered, :filled, time)

  if 0 < @left <= offered { @emptied = Ending { outcome: :filled, time } }
  taken = min(offered, @left)
  @left -= taken
  @filled += taken
  taken
}

// The same, for a trade of its own order.
pub fn Stake.fill_own(edit self, traded: Int, time: Timestamp) -> Int {
  require 0 <= traded <= @really_left
  claim result == min(traded, old @left)
  claim @left == old @left - result and @filled == old @filled + result
  claim @emptied == ending_after(old self, traded, :filled, time)

  taken = @fill(traded, time)
  @really_left -= traded
  @really_filled += traded
  taken
}

pub fn Stake.reduce(edit self, quantity: Int, time: Timestamp) {
  require 0 <= quantity <= @really_left
  claim @left == max(old @left - quantity, 0) and @filled == old @filled
  claim @emptied == ending_after(old self, quantity, :canceled, time)

  if 0 < @left <= quantity { @emptied = Ending { outcome: :canceled, time } }
  @left -= min(quantity, @left)
  @really_left -= quantity
}

// A placement is ended by what takes the last of it, and by nothing after that.
spec fn ending_after(was: Stake, quantity: Int, outcome: Outcome, time: Timestamp) -> Ending? {
  if was.left > 0 and quantity >= was.left { Ending { outcome, time } } else { was.emptied }
}

// The placement, once all of its events have been entered.
pub fn Stake.placement(self) -> Placement {
  require @really_filled == @real.filled
  claim is_sound(result) and is_no_worse(result, @real)
  claim result.filled == @filled and result.arrived == @arrival.time
  claim result.outcome == (@emptied?.outcome else @real.outcome)
  claim result.ended == (@emptied?.time else @real.ended)

  placement = Placement { ..@real, arrived: @arrival.time, ahead: @ahead, filled: @filled }
  Ending { outcome, time } = @emptied else return placement
  Placement { ..placement, outcome, ended: time }
}

// It's the same placement, with no more ahead, no less filled, and no more filled than was placed.
pub spec fn is_no_worse(now: Placement, real: Placement) -> Bool {
  (now.order, now.seq, now.time, now.side, now.price, now.quantity)
      == (real.order, real.seq, real.time, real.side, real.price, real.quantity)
    and now.ahead.orders <= real.ahead.orders
    and now.ahead.quantity <= real.ahead.quantity
    and real.filled <= now.filled <= real.quantity
}
