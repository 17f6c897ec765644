// Follows every placement in a market, as if it had arrived with a head start.
import sorted { SortedMap }
import time { Timestamp }
import ./arrivals { Arrival }
import ./book { Book }
import ./events { Event, Position, Side }
import ./fills { Fill }
import ./newcomers { Newcomers }
import ./placements { Placement, is_sound }
import ./replay { Replay }
import ./stakes { Stake, is_no_worse }

// Sorts one side's placements in the order that they share a trade: the best price first, and then
// the one that really joined first.
type Priority = (Int, Int, Int)

fn priority(side: Side, price: Int, seq: Int) -> Priority { (Int(side), side.rank(price), seq) }

fn priority_of(stake: Stake) -> Priority {
  priority(stake.real.side, stake.real.price, stake.real.seq)
}

// The other fields name a placement by its position in `stakes`.
pub type Race {
  own: read Set<Text>,
  stakes: List<Stake>,  // in the order that they really joined
  joined: Size = 0,  // how many of them have done so
  to_arrive: List<Size>,  // those that arrive early and haven't yet, with the next one last
  open: SortedMap<Priority, Size> = SortedMap.new(),  // those in line, with something left
  early: SortedMap<Priority, Size> = SortedMap.new(),  // the open ones that haven't really joined
  really_waiting: Map<Text, Size> = Map(),
  newcomers: Newcomers = Newcomers(),
}

pub fn Race.new(own: Set<Text>, take arrivals: List<Arrival>) -> Race {
  proved require every it in arrivals { is_sound(it.real) }

  stakes = arrivals.map(arrival => Stake(arrival))
  var to_arrive = List<Size>()
  for at, stake in stakes {
    if stake.arrival < stake.real.joined() { to_arrive.push(at) }
  }

  to_arrive.sort_by(at => stakes[at].arrival)
  to_arrive.reverse()
  Race { own, stakes, to_arrive }
}

// Takes a step of a replay from the market's first snapshot, and returns the firm's fills from it.
pub fn Race.watch(edit self, replay: Replay, next: Event) -> List<Fill> {
  // No trade gives the firm more than was really traded, and nothing else gives it anything.
  claim if replay.book is :known(_) and next.action is :trade(trade) {
    result.sum(it => it.quantity) <= trade.quantity
  } else {
    result.is_empty()
  }

  claim every it in result { is_from(it, replay.seq + 1, next.time) }

  :known(book) = replay.book else {
    @lose_track()
    return []
  }

  id = next.action.order() else return []
  now = Position { time: next.time, seq: replay.seq + 1 }
  @admit_before(now)

  is_own = @own.has(id)
  got = match Fill.of(replay, next) {
    some(trade) => if is_own { @keep(trade) } else { @share(trade) }
    none => []
  }

  if is_own {
    @follow(book, id, next)
    if book.joining(next.action) is not none { @join() }
  } else {
    @newcomers.watch(book, id, next.action, now)
  }

  got
}

spec fn is_from(fill: Fill, seq: Int, time: Timestamp) -> Bool {
  fill.seq == seq and fill.time == time and fill.quantity >= 0
}

// The placements, once the replay has ended.
pub fn Race.placements(self) -> List<Placement> {
  claim result.size == @stakes.size
  claim every at, it in result { is_sound(it) and is_no_worse(it, @stakes[at].real) }

  @stakes.map(stake => stake.placement())
}

fn Race.admit_before(edit self, now: Position) {
  while @to_arrive.last() is some(at) and @stakes[at].arrival < now {
    _ = @open.put(priority_of(@stakes[at]), at)
    _ = @early.put(priority_of(@stakes[at]), at)
    _ = @to_arrive.pop()
  }
}

// The next placement really joins its line.
fn Race.join(edit self) {
  edit stake = @stakes[@joined]
  stake.pass(@newcomers.passed_from(stake.arrival, stake.real.side, stake.real.price))
  _ = @early.remove(priority_of(stake))
  if stake.left > 0 { _ = @open.put(priority_of(stake), @joined) }
  @really_waiting[stake.real.order] = @joined
  @joined += 1
}

// Enters the rest of what an event does to one of the firm's orders, once any trade has been kept.
fn Race.follow(edit self, book: Book, id: Str, event: Event) {
  at = @really_waiting.get(id) else return
  edit stake = @stakes[at]
  really_left = book.left_in_place(event.action)
  if event.action is not :trade(_) and book.joining(event.action) is none {
    stake.reduce(book.orders[id].quantity - really_left, event.time)
  }

  if stake.left == 0 or really_left == 0 { @close(at) }
  if really_left == 0 { @really_waiting.swap_remove(id) }
}

// What's kept of a trade of one of the firm's orders. If it has no placement, that's all of it.
fn Race.keep(edit self, take trade: Fill) -> List<Fill> {
  proved require trade.quantity > 0
  claim result.sum(it => it.quantity) <= old trade.quantity
  claim every it in result { is_from(it, old trade.seq, old trade.time) }

  at = @really_waiting.get(trade.order) else return [trade]
  edit stake = @stakes[at]
  quantity = stake.fill_own(trade.quantity, trade.time)
  if quantity == 0 { return [] }
  [Fill { ..trade, quantity, placed: stake.real.joined() }]
}

// Shares out a trade of another firm's order.
fn Race.share(edit self, trade: Fill) -> List<Fill> {
  proved require trade.quantity > 0
  claim result.sum(it => it.quantity) <= trade.quantity
  claim every it in result { is_from(it, trade.seq, trade.time) }

  var shares = List<Fill>(), unshared = trade.quantity
  while unshared > 0 and (@first_at_better_price(trade) else @first_to_pass(trade)) is some(at) {
    invariant unshared >= 0 and shares.sum(it => it.quantity) + unshared == trade.quantity

    edit stake = @stakes[at]
    quantity = stake.fill(unshared, trade.time)
    (order, price, placed) = (stake.real.order, stake.real.price, stake.real.joined())
    shares.push(Fill { ..trade, order, price, quantity, taken_from: trade.order, placed })
    unshared -= quantity
    if stake.left == 0 { @close(at) }
  }

  shares
}

fn Race.first_at_better_price(self, trade: Fill) -> Size? {
  var better = @early.iter()
    .at_least((Int(trade.side), Int.min_value(), 0))
    .less_than(priority(trade.side, trade.price, 0))
  better.next()?.value
}

// If the first that's really behind the order arrived too late to pass it, so did the others.
fn Race.first_to_pass(self, trade: Fill) -> Size? {
  joined = try @newcomers.joined_at(trade.order)
  var behind = @open.iter()
    .at_least(priority(trade.side, trade.price, joined.seq))
    .at_most(priority(trade.side, trade.price, Int.max_value()))
  at = try behind.next()?.value
  if @stakes[at].arrival < joined { at } else { none }
}

fn Race.close(edit self, at: Size) {
  _ = @open.remove(priority_of(@stakes[at]))
  _ = @early.remove(priority_of(@stakes[at]))
}

// Nothing is followed through a gap, and nothing arrives early across one.
fn Race.lose_track(edit self) {
  @open.clear()
  @really_waiting.clear()
  @newcomers = Newcomers()
}
