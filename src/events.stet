// What an exchange says about a market, and how the two feeds' copies of it are merged.
import json { Json }
import time { Timestamp }

// Larger numbers would be rounded by many clients' JSON readers.
const max_seq = (1 << 53) - 1

// An event's number. A market's first event is 1, so 0 stands for "before any event".
pub type Seq = Int where 0 <= it <= max_seq

// A price is a whole number of the market's smallest unit. Spreads and some futures trade below 0.
pub type Price = Int where -1_000_000_000_000 <= it <= 1_000_000_000_000
pub type Quantity = Int where 1 <= it <= 1_000_000_000_000
pub type OrderId = Text where 1 <= it.size <= 64
pub type Side = buy | sell

// A number that's lower for a better price: a higher bid, or a lower offer.
pub fn Side.rank(self, price: Int) -> Int {
  if self is :buy { -price } else { price }
}

pub data Order { order: OrderId, side: Side, price: Price, quantity: Quantity }

// `quantity` is how much is taken off the order.
pub data Decrease { order: OrderId, quantity: Quantity }

// `quantity` is how much the order has left afterward.
pub data Amendment { order: OrderId, price: Price, quantity: Quantity }
pub data Cancellation { order: OrderId }

pub type Action =
  | add(Order)
  | reduce(Decrease)
  | trade(Decrease)
  | amend(Amendment)
  | cancel(Cancellation)
  | other  // It uses up a number, but doesn't touch the book.

pub Action is Json { tag = :member("type") }

// The order that an action is about.
pub fn Action.order(self) -> Str? {
  match self {
    :add(new) => new.order
    :reduce(less) | :trade(less) => less.order
    :amend(change) => change.order
    :cancel(canceled) => canceled.order
    :other => none
  }
}

pub data Event { time: Timestamp, action: Action }

// A point in the record. The number orders those within one instant.
pub data Position { time: Timestamp, seq: Int }
pub Position is Ordered

pub type Feed = a | b
pub Feed is Json

// What the feeds have said about one event number.
pub type Copies = only_a(Event) | only_b(Event) | both(Event) | disputed(a: Event, b: Event)

pub fn Copies.first(feed: Feed, take event: Event) -> Copies {
  claim every other: Feed {
    result.from_feed(other) == if other == feed { some(old event) } else { none }
  }

  match feed {
    :a => :only_a(event)
    :b => :only_b(event)
  }
}

pub fn Copies.from_feed(self, feed: Feed) -> Event? {
  match self {
    :only_a(event) => if feed is :a { event } else { none }
    :only_b(event) => if feed is :b { event } else { none }
    :both(event) => event
    :disputed(a, b) => if feed is :a { a } else { b }
  }
}

// The event, unless the feeds disagree about it.
pub fn Copies.agreed(self) -> read Event? {
  match self {
    :only_a(event) | :only_b(event) | :both(event) => event
    :disputed(_, _) => none
  }
}

// Whether this is true of any copy that has been heard.
pub fn Copies.any(self, is_true: fn(Event) -> Bool) -> Bool {
  match self {
    :only_a(event) | :only_b(event) | :both(event) => is_true(event)
    :disputed(a, b) => is_true(a) or is_true(b)
  }
}

// It makes no difference which feed is heard first.
pub proof fn either_feed_may_be_first(from_a: Event, from_b: Event) {
  claim Copies.first(:a, from_a).with_second(from_b) == Copies.first(:b, from_b).with_second(from_a)
}

// Adds the copy from the feed that hasn't been heard yet.
pub fn Copies.with_second(self, take event: Event) -> Copies {
  require self is :only_a(_) | :only_b(_)
  claim every feed: Feed { result.from_feed(feed) == (@from_feed(feed) else old event) }
  claim (result is :disputed(_, _)) == (result.from_feed(:a) != result.from_feed(:b))

  match self {
    :only_a(first) if first != event => :disputed(first, event)
    :only_b(first) if first != event => :disputed(event, first)
    else => :both(event)
  }
}
