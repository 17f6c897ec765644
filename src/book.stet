// The line of waiting buyers and sellers at each price.
import sorted { SortedMap }
import ./events { Action, Amendment, Order, OrderId, Price, Quantity, Side }

// An order that's waiting. Among those at one price, the lowest ticket is at the front.
pub data Resting { side: Side, price: Price, quantity: Quantity, ticket: Int }

// How many orders there are in a line, or in part of one, and their total quantity.
pub data Depth { orders: Int = 0, quantity: Int = 0 }

// Sellers sort before buyers, so the first key is the lowest offer and the last is the highest bid.
type LineKey = (Int, Int)

fn line_key(side: Side, price: Price) -> LineKey {
  (if side is :sell { 0 } else { 1 }, price)
}

pub type Book {
  pub readonly orders: Map<Text, Resting>,
  lines: SortedMap<LineKey, Depth>,
  next_ticket: Int,
}
  claim @lines.is_valid()

  // The quantity at each price is exactly the sum of its surviving orders.
  claim every key: LineKey { depth_at(@lines, key).quantity == quantity_at(@orders, key) }
  claim every key: LineKey { depth_at(@lines, key).orders == count_at(@orders, key) }
  claim every entry in @lines.entries() { entry.value.orders != 0 }
  claim every _, order in @orders { order.ticket < @next_ticket }
  claim every id, order in @orders {
    every other_id, other in @orders { id == other_id or order.ticket != other.ticket }
  }

spec fn quantity_at(orders: Map<Text, Resting>, key: LineKey) -> Int {
  orders.values()
    .sum(order => if line_key(order.side, order.price) == key { order.quantity } else { 0 })
}

spec fn count_at(orders: Map<Text, Resting>, key: LineKey) -> Int {
  orders.values().count(order => line_key(order.side, order.price) == key)
}

fn depth_at(lines: SortedMap<LineKey, Depth>, key: LineKey) -> Depth {
  lines.get(key) else Depth {}
}

pub fn Book.new() -> Book {
  claim result.orders.is_empty()

  Book { orders: Map(), lines: SortedMap.new(), next_ticket: 0 }
}

// Everything that's waiting at a price.
pub fn Book.depth(self, side: Side, price: Price) -> Depth {
  claim result.orders == @orders.values().count(it => it.side == side and it.price == price)
  claim result.quantity == @orders.values()
    .sum(it => if it.side == side and it.price == price { it.quantity } else { 0 })

  depth_at(@lines, line_key(side, price))
}

// The highest bid or the lowest offer.
pub fn Book.best_price(self, side: Side) -> Int? {
  claim every _, order in @orders {
    if order.side == side {
      result is some(best) and if side is :buy { order.price <= best } else { order.price >= best }
    }
  }

  claim if result is some(best) {
    any _, order in @orders { order.side == side and order.price == best }
  }

  prove every _, order in @orders { count_at(@orders, line_key(order.side, order.price)) > 0 }
  prove every _, order in @orders { @lines.has(line_key(order.side, order.price)) }

  entry = try (if side is :sell { @lines.first() } else { @lines.last() })
  if entry.key.0 == line_key(side, 0).0 { entry.key.1 } else { none }
}

// A waiting order, and what's ahead of it at its price.
pub data Standing { id: Text, order: Resting, ahead: Depth }

// Every waiting order, such that each comes after those that are ahead of it.
pub fn Book.standings(self) -> List<Standing> {
  claim @is_listed_in(result)
  claim every standing in result {
    is_depth_ahead(standing.ahead, @orders.entry_list(), standing.order)
  }

  var entries = @orders.entry_list()
  entries.sort_by_int(entry => entry.value.ticket)

  var standings = List<Standing>(), passed = Map<LineKey, Depth>()
  for i, entry in entries {
    invariant standings.size == i
    invariant every j in 0..i {
      standings[j].id == entries[j].key and standings[j].order == entries[j].value
    }

    invariant every j in 0..i {
      is_depth_ahead(standings[j].ahead, entries, entries[j].value)
    }

    invariant every key: LineKey {
      is_depth_of(passed.get(key) else Depth {}, entries[..i], key)
    }

    order = entry.value
    key = line_key(order.side, order.price)
    ahead = passed.get(key) else Depth {}
    proof earlier_entries_are_ahead(entries, i, ahead)
    standings.push(Standing { id: entry.key, order, ahead })
    passed[key] = Depth { orders: ahead.orders + 1, quantity: ahead.quantity + order.quantity }
  }

  prove standings.map(it => it.order) == entries.map(entry => entry.value)
  proof permutation_map(entries, @orders.entry_list(), entry => entry.value)
  standings
}

// These are all of the waiting orders, each once, from the oldest ticket to the newest.
pub spec fn Book.is_listed_in(self, standings: [Standing]) -> Bool {
  is_permutation(standings.map(it => it.order), @orders.values())
    and is_oldest_first(standings)
    and (every standing in standings { @orders.get(standing.id) == standing.order })
    and every id, _ in @orders { standings.any(standing => standing.id == id) }
}

pub spec fn is_oldest_first(standings: [Standing]) -> Bool {
  every j in 0..standings.size {
    every i in 0..j { standings[i].order.ticket < standings[j].order.ticket }
  }
}

pub type Entry = MapEntry<Text, Resting>

spec fn is_ahead(other: Resting, order: Resting) -> Bool {
  other.side == order.side and other.price == order.price and other.ticket < order.ticket
}

pub spec fn is_depth_ahead(depth: Depth, entries: [Entry], order: Resting) -> Bool {
  depth.orders == entries.count(entry => is_ahead(entry.value, order))
    and depth.quantity
      == entries.sum(entry => if is_ahead(entry.value, order) { entry.value.quantity } else { 0 })
}

pub spec fn is_depth_behind(depth: Depth, entries: [Entry], order: Resting) -> Bool {
  depth.orders == entries.count(entry => is_ahead(order, entry.value))
    and depth.quantity
      == entries.sum(entry => if is_ahead(order, entry.value) { entry.value.quantity } else { 0 })
}

spec fn is_depth_of(depth: Depth, entries: [Entry], key: LineKey) -> Bool {
  depth.orders == entries.count(entry => line_key(entry.value.side, entry.value.price) == key)
    and depth.quantity
      == entries.sum(entry => if line_key(entry.value.side, entry.value.price) == key {
        entry.value.quantity
      } else {
        0
      })
}

proof fn earlier_entries_are_ahead(entries: [Entry], at: Int, depth: Depth) {
  require 0 <= at < entries.size
  require every i in 0..at { entries[i].value.ticket < entries[at].value.ticket }
  require every i in at..entries.size { entries[i].value.ticket >= entries[at].value.ticket }
  require is_depth_of(
    depth,
    entries[..at],
    line_key(entries[at].value.side, entries[at].value.price),
  )
  claim is_depth_ahead(depth, entries, entries[at].value)

  // The entries before it are all that's ahead.
  prove entries == entries[..at] + entries[at..]

  // Those from it on add nothing.
  prove is_depth_ahead(Depth {}, entries[at..], entries[at].value)
}

// What's behind a waiting order at its price.
pub fn Book.behind(self, standing: Standing) -> Depth {
  proved require @orders.get(standing.id) == standing.order
  proved require is_depth_ahead(standing.ahead, @orders.entry_list(), standing.order)
  claim is_depth_behind(result, @orders.entry_list(), standing.order)

  Standing { id, order, ahead } = standing
  spec entries = @orders.entry_list()
  prove entries.count(it => it.key == id) == 1
  prove entries.sum(it => if it.key == id { it.value.quantity } else { 0 }) == order.quantity
  prove every it in entries { (it.key == id) == (it.value.ticket == order.ticket) }
  line = @depth(order.side, order.price)
  Depth {
    orders: line.orders - ahead.orders - 1,
    quantity: line.quantity - ahead.quantity - order.quantity,
  }
}

// The waiting orders are just the listed ones, and each line is in the order that's listed.
pub spec fn is_as_listed(orders: Map<Text, Resting>, listed: [Order]) -> Bool {
  orders.size == listed.size and has_in_order(orders, listed)
}

spec fn has_in_order(orders: Map<Text, Resting>, listed: [Order]) -> Bool {
  (every order in listed {
    orders.get(order.order) is some(it)
      and it.side == order.side
      and it.price == order.price
      and it.quantity == order.quantity
  })
    and every j in 0..listed.size {
      every i in 0..j {
        if listed[i].side == listed[j].side and listed[i].price == listed[j].price {
          ticket_of(orders, listed[i]) < ticket_of(orders, listed[j])
        }
      }
    }
}

spec fn ticket_of(orders: Map<Text, Resting>, order: Order) -> Int {
  orders.get(order.order)?.ticket else 0
}

// No order survives a snapshot that doesn't list it.
pub proof fn has_nothing_unlisted(orders: Map<Text, Resting>, listed: [Order]) {
  require is_as_listed(orders, listed)
  claim every id, _ in orders { listed.any(order => order.order == id) }

  pigeonhole(listed, order => order.order, orders.keys())
}

// The book that a snapshot lists. No id may be listed twice.
pub fn Book.of(listed: [Order]) -> Book {
  claim is_as_listed(result.orders, listed)

  var book = Book.new()
  for i, order in listed {
    invariant book.orders.size == i
    invariant has_in_order(book.orders, listed[..i])

    book.join(order)
  }

  book
}

// Whether the book is the one that a snapshot lists.
pub fn Book.matches(self, listed: [Order]) -> Bool {
  claim result == is_as_listed(@orders, listed)

  var last_tickets = Map<LineKey, Int>()
  for at, order in listed {
    invariant has_in_order(@orders, listed[..at])
    invariant every i in 0..at {
      last_tickets.get(line_key(listed[i].side, listed[i].price)) is some(last)
        and ticket_of(@orders, listed[i]) <= last
    }

    invariant every key, last in last_tickets {
      any i in 0..at {
        line_key(listed[i].side, listed[i].price) == key and ticket_of(@orders, listed[i]) == last
      }
    }

    resting = @orders.get(order.order) else return false
    if (resting.side, resting.price, resting.quantity)
        != (order.side, order.price, order.quantity) {
      return false
    }

    previous = last_tickets.put(line_key(order.side, order.price), resting.ticket)
    if previous is some(ticket) and ticket >= resting.ticket { return false }
  }

  listed.size == @orders.size
}

// Returns false if the action can't have happened to this book.
pub fn Book.allows(self, action: Action) -> Bool {
  // Only an addition may name an order that isn't waiting, and nothing takes more than is left.
  claim result
    == if action.order() is some(id) {
      left = @orders.get(id)?.quantity else 0
      (action is :add(_)) == (left == 0) and quantity_taken(action) <= left
    } else {
      true
    }

  match action {
    :add(new) => not @orders.has(new.order)
    :reduce(less) | :trade(less) =>
      @orders.get(less.order) is some(order) and less.quantity <= order.quantity
    :amend(change) => @orders.has(change.order)
    :cancel(canceled) => @orders.has(canceled.order)
    :other => true
  }
}

spec fn quantity_taken(action: Action) -> Int {
  match action {
    :reduce(less) | :trade(less) => less.quantity
    :add(_) | :amend(_) | :cancel(_) | :other => 0
  }
}

// The order that an action puts at the back of a line, if it does: a new one, or one that grows or
// changes price.
pub fn Book.joining(self, action: Action) -> Order? {
  claim result == match action {
    :add(new) => some(new)
    :amend(change)
      if @orders.get(change.order) is some(was)
        and (change.quantity > was.quantity or change.price != was.price) => some(Order {
          order: change.order,
          side: was.side,
          price: change.price,
          quantity: change.quantity,
        })
    else => none
  }

  if action is :add(new) { return new }
  :amend(change) = action else return none
  Amendment { order, price, quantity } = change
  was = try @orders.get(order)
  if price == was.price and quantity <= was.quantity { return none }
  Order { order, side: was.side, price, quantity }
}

// What an action leaves of its order in the place that it had, which is 0 if it loses that place.
pub fn Book.left_in_place(self, action: Action) -> Int {
  match action {
    :reduce(less) | :trade(less) => @orders[less.order].quantity - less.quantity
    :amend(change) if @joining(action) is none => change.quantity
    :add(_) | :amend(_) | :cancel(_) | :other => 0
  }
}

// What an order that's about to join a line will have ahead of it: all the others that are there.
pub fn Book.ahead_of_joining(self, joining: Order) -> Depth {
  claim @is_ahead_of_joining(result, joining)

  line = @depth(joining.side, joining.price)
  if @orders.get(joining.order) is some(was)
      and was.side == joining.side
      and was.price == joining.price {
    return Depth { orders: line.orders - 1, quantity: line.quantity - was.quantity }
  }

  line
}

pub spec fn Book.is_ahead_of_joining(self, depth: Depth, joining: Order) -> Bool {
  entries = @orders.entry_list()
  depth.orders == entries.count(entry => is_rival(entry, joining))
    and depth.quantity
      == entries.sum(entry => if is_rival(entry, joining) { entry.value.quantity } else { 0 })
}

spec fn is_rival(entry: Entry, order: Order) -> Bool {
  entry.key != order.order and entry.value.side == order.side and entry.value.price == order.price
}

pub fn Book.apply(edit self, action: Action) {
  require @allows(action)
  claim is_applied(old @orders, @orders, action)

  match action {
    :add(new) => @join(new)
    :reduce(less) | :trade(less) =>
      @shrink(less.order, @orders[less.order].quantity - less.quantity)
    :amend(change) => if @joining(action) is some(moved) {
      @shrink(change.order, 0)
      @join(moved)
    } else {
      @shrink(change.order, change.quantity)
    }
    :cancel(canceled) => @shrink(canceled.order, 0)
    :other => {}
  }
}

// What an action does to the waiting orders. It changes no order but its own.
pub spec fn is_applied(
  before: Map<Text, Resting>,
  after: Map<Text, Resting>,
  action: Action,
) -> Bool {
  (every id: Text { action.order() == id or after.get(id) == before.get(id) }) and match action {
    :add(new) => is_last(after, new.order, new.side, new.price, new.quantity)
    :reduce(less) | :trade(less) => before.get(less.order) is some(was)
      and is_in_place(after, less.order, was, was.quantity - less.quantity)
    :amend(change) => before.get(change.order) is some(was)
      and if change.quantity > was.quantity or change.price != was.price {
        is_last(after, change.order, was.side, change.price, change.quantity)
      } else {
        is_in_place(after, change.order, was, change.quantity)
      }
    :cancel(canceled) => not after.has(canceled.order)
    :other => true
  }
}

// The order waits on these terms, behind every other.
spec fn is_last(
  orders: Map<Text, Resting>,
  id: Text,
  side: Side,
  price: Int,
  quantity: Int,
) -> Bool {
  orders.get(id) is some(order)
    and order.side == side
    and order.price == price
    and order.quantity == quantity
    and every other_id, other in orders { other_id == id or other.ticket < order.ticket }
}

// The order is where it was with `left` to go, or is gone if that's 0.
spec fn is_in_place(orders: Map<Text, Resting>, id: Text, was: Resting, left: Int) -> Bool {
  order = orders.get(id) else return left == 0
  order.side == was.side
    and order.price == was.price
    and order.ticket == was.ticket
    and order.quantity == left
}

fn Book.join(edit self, new: Order) {
  require not @orders.has(new.order)

  Order { order: id, side, price, quantity } = new
  @orders[id] = Resting { side, price, quantity, ticket: @next_ticket }
  @next_ticket += 1

  key = line_key(side, price)
  depth = depth_at(@lines, key)
  _ = @lines.put(key, Depth { orders: depth.orders + 1, quantity: depth.quantity + quantity })
}

// Leaves an order in its place with the quantity `left`, or removes it if that's 0.
fn Book.shrink(edit self, id: OrderId, left: Int) {
  require @orders.has(id), 0 <= left <= @orders[id].quantity

  was = @orders[id]
  key = line_key(was.side, was.price)
  var depth = depth_at(@lines, key)
  depth.quantity -= was.quantity - left
  if left > 0 {
    @orders[id] = Resting { ..was, quantity: left }
  } else {
    @orders.swap_remove(id)
    depth.orders -= 1
  }

  _ = if depth.orders == 0 { @lines.remove(key) } else { @lines.put(key, depth) }
}
