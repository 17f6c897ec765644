// Where the firm's waiting orders stand in their lines, as /queue shows it.
import json { Json }
import ./book { Book, Depth, Resting, Standing, is_depth_ahead, is_depth_behind }
import ./events { Side }

pub data Queue is Json { own_orders: List<PlaceInLine> }

pub data PlaceInLine {
  order: Text,
  side: Side,
  price: Int,
  quantity: Int,
  ahead: Depth,
  behind: Depth,
}

pub fn of(book: Book, own: Set<Text>) -> Queue {
  // It lists just the firm's waiting orders, each once.
  claim result.own_orders.all_distinct(listed => listed.order)
  claim every listed in result.own_orders {
    own.has(listed.order) and is_true_of(listed, book.orders)
  }

  claim every id, _ in book.orders {
    if own.has(id) { result.own_orders.any(listed => listed.order == id) }
  }

  Queue {
    own_orders: book.standings().filter(it => own.has(it.id)).map(it => place_in_line(book, it)),
  }
}

spec fn is_true_of(listed: PlaceInLine, orders: Map<Text, Resting>) -> Bool {
  orders.get(listed.order) is some(order)
    and listed.side == order.side
    and listed.price == order.price
    and listed.quantity == order.quantity
    and is_depth_ahead(listed.ahead, orders.entry_list(), order)
    and is_depth_behind(listed.behind, orders.entry_list(), order)
}

fn place_in_line(book: Book, standing: Standing) -> PlaceInLine {
  proved require book.orders.get(standing.id) == standing.order
  proved require is_depth_ahead(standing.ahead, book.orders.entry_list(), standing.order)
  claim result.order == standing.id and is_true_of(result, book.orders)

  Standing { id, order, ahead } = standing
  PlaceInLine {
    order: id,
    side: order.side,
    price: order.price,
    quantity: order.quantity,
    ahead,
    behind: book.behind(standing),
  }
}
