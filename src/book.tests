import ./desk { amend, buy, cancel, reduce, sell, trade }

fn book_after(actions: [Action]) -> Book {
  var book = Book.new()
  for action in actions { book.apply(action) }
  book
}

const two_buyers: List<Action> = [:add(buy("x", 100, 5)), :add(buy("y", 100, 7))]

fn is_x_first(actions: [Action]) -> Bool {
  book = book_after(two_buyers + actions)
  book.orders["x"].ticket < book.orders["y"].ticket
}

test "the quantity at a price follows its orders" {
  expect book_after(two_buyers).depth(:buy, 100) == Depth { orders: 2, quantity: 12 }
  expect book_after(two_buyers).depth(:sell, 100) == Depth {}
  expect book_after(two_buyers + [reduce("y", 3), trade("x", 5)]).depth(:buy, 100)
    == Depth { orders: 1, quantity: 4 }
}

test "an order keeps its place unless it grows or changes price" {
  expect is_x_first([reduce("x", 1), trade("x", 1), amend("x", 100, 3), amend("x", 100, 2)])
  expect not is_x_first([amend("x", 100, 6)])
  expect not is_x_first([reduce("x", 2), amend("x", 100, 4)])
  expect not is_x_first([amend("x", 99, 1), amend("x", 100, 1)])
}

test "the best price moves on when its last order leaves" {
  actions = two_buyers + [Action.add(buy("z", -1, 1)), cancel("x"), trade("y", 7)]
  expect book_after(actions).best_price(:buy) == -1
  expect book_after(actions).best_price(:sell) is none
  expect book_after([:add(sell("v", 9, 1)), :add(sell("w", 8, 1))]).best_price(:sell) == 8
}

test "an action that can't have happened isn't allowed" {
  book = book_after(two_buyers)
  for action in [
    Action.add(sell("x", 1, 1)),
    reduce("x", 6),
    trade("x", 6),
    trade("z", 1),
    amend("z", 1, 1),
    cancel("z"),
  ] {
    expect not book.allows(action)
  }
}

test "a book matches a list only if the orders and the lines are the same" {
  (x, y, z) = (buy("x", 100, 5), buy("y", 100, 7), sell("z", 100, 1))
  book = book_after([:add(x), :add(y), :add(z)])
  expect book.matches([x, y, z]) and book.matches([z, x, y])
  expect not book.matches([y, x, z]) and not book.matches([x, y]) and not book.matches([x, x, z])
  for other in [sell("w", 100, 1), buy("z", 100, 1), sell("z", 99, 1), sell("z", 100, 2)] {
    expect not book.matches([x, y, other])
  }
}
