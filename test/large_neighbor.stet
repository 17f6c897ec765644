// Times one market's reports while another is sent the largest snapshots.
//
// MSFT has a snapshot each second for eight hours, so a report on it searches the store often.
import exec
import tasks
import time { Timestamp }
import uuid
import web
import ./built { ask, check, client, post, recorder_token, start }

const snapshots = 30_000
const batch_size = 10_000

fn at_ms(ms: Int) -> Timestamp { Timestamp.from_nanos((1_799_418_600_000 + ms) * 1_000_000) }

fn post_snapshot(by: web.Client, market: Str, seq: Int, second: Int, orders: [Text] = []) {
  body = "\{\"seq\":{seq},\"time\":\"{at_ms(1000 * second)}\",\"orders\":[{orders.join(",")}]}"
  post(by, "/markets/{market}/snapshots", body)
}

fn event(seq: Int) -> Text {
  "\{\"seq\":{seq},\"time\":\"{at_ms(500 * seq)}\",\"type\":\"other\"}"
}

fn random_order() -> Text {
  "\{\"order\":\"{uuid.v4(Random.bytes(16))}\",\"side\":\"buy\",\"price\":100,\"quantity\":1}"
}

fn check_in_time(path: Url) {
  began = Clock.monotonic()
  check("the count of marked ids", ask(path).at("own_orders").at("marked").int(), 0)
  took = Clock.monotonic() - began
  if took > 10s { panic("a report took {took}") }
}

fn main() {
  server = start()
  recorder = client(recorder_token)
  for batch in 0..2 * snapshots / batch_size {
    events = List.filled_by(batch_size, i => event(batch * batch_size + i + 1))
    post(recorder, "/markets/MSFT/feeds/a/events", "\{\"events\":[{events.join(",")}]}")
  }

  _ = tasks.map_index(snapshots, max_tasks: 64, k => post_snapshot(recorder, "MSFT", 2 * k, k))
  _ = tasks.map_index(snapshots, max_tasks: 64, k => post_snapshot(recorder, "NIGHT", 0, k))
  for minute in 0..6 {
    post_snapshot(recorder, "AAPL", 0, 60 * minute, List.filled_by(200_000, _ => random_order()))
    _ = tasks.sleep(3s)
    check_in_time("/markets/MSFT/statistics")
    check_in_time("/markets/MSFT/statistics?head_start_us=50")
  }

  if exec.stop(server, :term, 10s) is not :exited(0) { panic("the server didn't stop cleanly") }
}
