// Other firms' waiting orders and when they joined their lines, which says who can pass them.
import sorted { SortedMap }
import ./book { Book, Depth }
import ./events { Action, Position, Side }

// An order that came in a snapshot isn't here, since no placement can arrive before it.
pub type Newcomers { joined: Map<Text, Position> = Map(), lines: Map<(Side, Int), Line> = Map() }

// The quantities of a line's newcomers, by when they joined, and their total.
type Line { quantities: SortedMap<Position, Int> = SortedMap.new(), total: Int = 0 }

pub fn Newcomers.new() -> Newcomers { Newcomers {} }

// Takes an action on another firm's order, and the book as it stood before.
pub fn Newcomers.watch(edit self, book: Book, id: Str, action: Action, now: Position) {
  if @joined.get(id) is some(joined) {
    (was, left) = (book.orders[id], book.left_in_place(action))
    @shrink((was.side, was.price), joined, left)
    if left == 0 { @joined.swap_remove(id) }
  }

  if book.joining(action) is some(order) {
    @joined[id] = now
    edit line = @lines.get_or_insert_by((order.side, order.price), () => Line {})
    line.set(now, order.quantity)
  }
}

pub fn Newcomers.joined_at(self, id: Str) -> Position? { @joined.get(id) }

// Those in a line that joined it after `arrival`. The rest are dropped from the line's count, so a
// later call for it can't have an earlier arrival. Placements arrive in a line in their real order.
pub fn Newcomers.passed_from(edit self, arrival: Position, side: Side, price: Int) -> Depth {
  edit line = @lines.get((side, price)) else return Depth {}
  while line.quantities.first()?.key is some(joined) and joined <= arrival { line.set(joined, 0) }
  Depth { orders: line.quantities.size, quantity: line.total }
}

fn Newcomers.shrink(edit self, key: (Side, Int), joined: Position, left: Int) {
  edit line = @lines.get(key) else return
  if line.quantities.has(joined) { line.set(joined, left) }
  if line.quantities.is_empty() { @lines.swap_remove(key) }
}

fn Line.set(edit self, joined: Position, quantity: Int) {
  was = if quantity == 0 { @quantities.remove(joined) } else { @quantities.put(joined, quantity) }
  @total += quantity - (was else 0)
}
