// Puts the largest requests through the built server, kills it, and asks for every report.
//
// The market opens with the largest snapshot, all in one line. Each order in turn is then traded
// in full, and comes back at the end of that line.
//
// A second market has a million events within one head start, so every own order passes every other
// firm's, and could take any trade.
//
// Those two are then listed, among more markets than fit on the largest page.
import exec
import json
import time { Timestamp }
import web
import ./built { analyst_token, ask, check, client, post, recorder_token, start }

const line_size = 199_999  // One seller makes it 200,000 orders.
const batch_size = 10_000
const batches = 20
const largest = 1_000_000_000_000

fn id(number: Int) -> Text { number.zero_pad(64) }

fn time_of(seq: Int) -> Text {
  "{Timestamp.from_nanos(1_799_418_600_000_000_001 + seq * 1_000_000)}"
}

fn order(number: Int, side: Str, price: Int) -> Text {
  "\"order\":\"{id(number)}\",\"side\":\"{side}\",\"price\":{price},\"quantity\":{largest}"
}

fn snapshot() -> Text {
  var orders = List.filled_by(line_size, number => "\{{order(number, "buy", -largest)}}")
  orders.push("\{{order(line_size, "sell", largest)}}")
  "\{\"seq\":0,\"time\":\"{time_of(0)}\",\"orders\":[{orders.join(",")}]}"
}

fn event(seq: Int) -> Text {
  number = (seq - 1) / 2
  action = if seq % 2 == 1 {
    "\"type\":\"trade\",\"order\":\"{id(number)}\",\"quantity\":{largest}"
  } else {
    "\"type\":\"add\",{order(number, "buy", -largest)}"
  }

  "\{\"seq\":{seq},\"time\":\"{time_of(seq)}\",{action}}"
}

fn main() {
  var server = start()
  recorder = client(recorder_token)
  post(recorder, "/markets/M/snapshots", snapshot())
  for batch in 0..batches {
    events = List.filled_by(batch_size, i => event(batch * batch_size + i + 1))
    body = "\{\"events\":[{events.join(",")}]}"
    post(recorder, "/markets/M/feeds/a/events", body)
    post(recorder, "/markets/M/feeds/b/events", body)
  }

  own = json.object().put("orders", List.filled_by(batch_size, number => id(number))).finish()
  post(client(analyst_token), "/markets/M/own-orders", own)

  _ = exec.stop(server, :kill, 0s)
  server = start()
  check_reports()
  check_head_start(recorder)
  check_listing(recorder)
  _ = recorder.request("/markets/M/snapshots/0/{time_of(0)}", web.Request { method: "DELETE" })
  if exec.stop(server, :term, 10s) is not :exited(0) { panic("the server didn't stop cleanly") }
}

fn check_reports() {
  book = ask("/markets/M/book")
  check("the last event", book.at("seq").int(), batches * batch_size)
  check(
    "the bid's quantity",
    book.at("book").at("bids").item(0).at("quantity").int(),
    line_size * largest,
  )

  queue = ask("/markets/M/queue")
  first = queue.at("book").at("own_orders").item(0)
  check(
    "the first own order's place",
    first.at("ahead").at("orders").int(),
    line_size - batches * batch_size / 2,
  )

  placements = ask("/markets/M/placements?limit=10000")
  last = placements.at("placements").item(batch_size - 1)
  check("the last placement's place", last.at("ahead").at("orders").int(), line_size - 1)

  fills = ask("/markets/M/fills?limit=10000")
  move = fills.at("fills").item(batch_size - 1).at("moves").item(3)
  if move.at("gain").float() != F64(largest) { panic("the last fill's gain is wrong") }

  statistics = ask("/markets/M/statistics")
  left_out = statistics.at("overall").at("fill_rates").at("left_out")
  check("the count of waiting placements", left_out.at("waiting").int(), batch_size)
  own_orders = statistics.at("own_orders")
  check("the count of marked ids", own_orders.at("marked").int(), batch_size)
  check("the count without a placement", own_orders.at("without_placement").int(), 0)

  gaps = ask("/markets/M/gaps")
  check("the count of gaps", gaps.at("gaps").items().count(), 1)
}

const rivals = 495_000

// Other firms join one line, the firm joins behind them, and they all trade.
fn burst_event(seq: Int) -> Text {
  action = if seq <= rivals + batch_size {
    quantity = if seq <= rivals { 2 } else { 2 * rivals / batch_size }
    "\"type\":\"add\",\"order\":\"{id(seq)}\",\"side\":\"buy\",\"price\":1,\"quantity\":{quantity}"
  } else {
    "\"type\":\"trade\",\"order\":\"{id(seq - rivals - batch_size)}\",\"quantity\":2"
  }

  "\{\"seq\":{seq},\"time\":\"{time_of(1 + seq / 2000)}\",{action}}"
}

fn check_head_start(recorder: web.Client) {
  post(recorder, "/markets/H/snapshots", "\{\"seq\":0,\"time\":\"{time_of(0)}\",\"orders\":[]}")
  for batch in 0..100 {
    events = List.filled_by(batch_size, i => burst_event(batch * batch_size + i + 1))
    post(recorder, "/markets/H/feeds/a/events", "\{\"events\":[{events.join(",")}]}")
  }

  own = List.filled_by(batch_size, i => id(rivals + i + 1))
  post(client(analyst_token), "/markets/H/own-orders", json.object().put("orders", own).finish())

  placements = ask("/markets/H/placements?head_start_us=1000000&limit=10000")
  last = placements.at("placements").item(batch_size - 1)
  check("the place with a head start", last.at("ahead").at("orders").int(), batch_size - 1)

  // Each two placements have 100 fills from 99 trades.
  fills = ask("/markets/H/fills?head_start_us=1000000&limit=10000")
  check("the first page's last trade", fills.at("next").int(), rivals + batch_size + 9900)

  statistics = ask("/markets/H/statistics?head_start_us=1000000")
  filled = statistics.at("overall").at("fill_rates").at("filled")
  check("the quantity filled with a head start", filled.int(), 2 * rivals)
  check("the count cut short", statistics.at("head_start").at("cut_short").int(), batch_size)
}

// The new markets' names are as long as they can be, and come between H and M.
fn check_listing(recorder: web.Client) {
  for number in 0..999 {
    name = "L{number.zero_pad(63)}"
    post(recorder, "/markets/{name}/feeds/a/events", "\{\"events\":[{event(number + 1)}]}")
  }

  page = ask("/markets?limit=1000")
  markets = page.at("markets")
  check("the count of listed markets", markets.items().count(), 1000)
  check("the longest record's last event", markets.item(0).at("last_seq").int(), 100 * batch_size)
  check("the page's last market's last event", markets.item(999).at("last_seq").int(), 999)

  rest = ask("/markets?limit=1000&after={page.at("next").text()}")
  check("the count of markets on the second page", rest.at("markets").items().count(), 1)
  last = rest.at("markets").item(0)
  check("the last listed event", last.at("last_seq").int(), batches * batch_size)
  check("the last listed snapshot", last.at("last_snapshot").at("seq").int(), 0)
  check("the listed count of marked ids", last.at("marked").int(), batch_size)
}
