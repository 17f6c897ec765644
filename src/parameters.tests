// These tests send the real server query parameters that are stray, empty, left out or too large.
import server/scenarios { TestClient, anonymous }
import ./calls { Call, Role }
import ./desk {
  buy, is_refused_for, rows, analyst, ask, at, post_snapshot, recorder, with_server, withdraw,
}

with scenarios

test "a time in the query withdraws no snapshot" {
  with_server(() => {
    for second in 1..=3 { _ = post_snapshot(5, second, []) }
    expect is_refused_for(recorder().delete("/markets/ACME/snapshots/5?time={at(2)}"), "time")
    expect [2, 2, 1, 3].map(second => withdraw(5, second).status()) == [204, 404, 204, 204]
  })
}

test "a dry run marks nothing" {
  with_server(() => {
    reply = analyst().post("/markets/ACME/own-orders?dry_run=1", `{"orders":["ours"]}`)
    expect is_refused_for(reply, "dry_run")
    expect analyst().get("/markets").int_at("markets.size") == 0
  })
}

test "a report refuses a misspelled parameter, or an empty one that would widen it" {
  with_server(() => {
    _ = post_snapshot(0, 0, [])
    for (path, name) in [
      ("book?time=2027-01-08T14:30:12Z", "time"),
      ("book?at=", "at"),
      ("queue?head_start_us=5", "head_start_us"),
      ("statistics?head_start=5", "head_start"),
      ("statistics?order=ours", "order"),
      ("gaps?from=", "from"),
      ("fills?order=", "order"),
    ] {
      expect is_refused_for(ask(path), name)
    }

    expect is_refused_for(analyst().get("/markets?name=x"), "name")
  })
}

test "a bare question mark, an empty cursor and a repeated list are harmless" {
  with_server(() => {
    _ = post_snapshot(0, 0, [])
    for path in ["book?", "placements?after=", "statistics?edge=1&edge=2&after_ms=1&after_ms=2"] {
      expect ask(path).status() == 200
    }

    expect analyst().get("/markets?prefix=&after=").int_at("markets.size") == 1
    expect anonymous().get("/healthz?x=1").status() == 200
    expect anonymous().get("/markets/ACME/book?foo=1").status() == 401
  })
}

// Each of the calls that writes would change this.
fn what_is_stored() -> Text { analyst().get("/markets").body + ask("gaps").body }

// Each call, once for each role that may send it.
fn allowed_calls() -> List<(Call, TestClient)> {
  calls.all.flat_map(call => call.roles.map(role => (call, role.client())))
}

// Sends this parameter to each route that doesn't take it.
fn expect_refused_everywhere(name: Str, value: Str) {
  stored = what_is_stored()
  for (call, client) in allowed_calls().filter(((call, _)) => not call.takes.has(name)) {
    for query in [name.percent_encode(), "{name.percent_encode()}={value.percent_encode()}"] {
      expect is_refused_for(call.send_by(client, query), name)
    }
  }

  expect what_is_stored() == stored
}

test "no route takes another's parameter, or a part of its own path" {
  with_server(() => {
    calls.set_up()
    names = Set.of(calls.all.flat_map(call => call.takes) + ["market", "feed", "seq", "time"])
    for name in names { expect_refused_everywhere(name, "1") }

    // So it was the parameter that each was refused for.
    for (call, client) in allowed_calls() { expect call.send_by(client).status() == call.status }
  })
}

type Word = Text where 1 <= it.size <= 20

test "whatever its name and value, a stray parameter is refused and changes nothing" (
  name: Word,
  value: Word,
) {
  with_server(() => {
    calls.set_up()
    expect_refused_everywhere(name, value)
  })
}

test "each parameter that a route takes is read, and only `prefix` and `after` may be empty" {
  with_server(() => {
    calls.set_up()
    for (call, client) in allowed_calls().filter(((call, _)) => call.method == "GET") {
      for name in call.takes {
        // No parameter can have this value but those of `/markets`, which then lists nothing.
        expect call.send_by(client, "{name}={"z".repeat(65)}").body != call.send_by(client).body
        for empty in [name, "{name}="] {
          if name == "prefix" or name == "after" {
            expect call.send_by(client, empty).body == call.send_by(client).body
          } else {
            expect is_refused_for(call.send_by(client, empty), name)
          }
        }
      }
    }
  })
}

test "a stray parameter is found wherever it is, and before any other mistake" {
  with_server(() => {
    calls.set_up()
    for query in ["foo&levels=1", "levels=1&foo", "&&foo=&", "levels=x&foo=1", "%66oo=1"] {
      expect is_refused_for(ask("book?{query}"), "foo")
    }

    expect is_refused_for(analyst().delete("/markets/ACME/own-orders?id=x"), "id")
    expect is_refused_for(recorder().post("/markets/ACME/snapshots?seq=1", ""), "seq")
    expect ask("book?=1").status() == 400
    expect analyst().call("HEAD", "/markets/ACME/book?foo=1", "").status() == 400
    expect analyst().call("HEAD", "/markets/ACME/book?levels=1", "").status() == 200
  })
}

test "a caller without the right token is refused for that, whatever the parameters" {
  with_server(() => {
    for call in calls.all {
      expect call.send_by(anonymous(), "foo=1&at=").status() == 401
      for role in Role.all.filter(role => not call.roles.has(role)) {
        expect call.send_by(role.client(), "foo=1&at=").status() == 403
      }
    }
  })
}

fn post_twelve_prices() {
  expect post_snapshot(0, 0, List.filled_by(12, i => buy("{i}", i + 1, 1))).status() == 204
}

test "by default, a book has ten prices, and each measure has its own bands" {
  with_server(() => {
    post_twelve_prices()
    book = ask("book")
    expect rows(book, "book.bids", ["price"]) == List.filled_by(10, i => "{12 - i}")
    expect book.int_at("book.asks.size") == 0
    expect rows(ask("statistics"), "bands", ["from"]).join(" ") == "0 1 2 5 10 20 50 100"
    expect rows(ask("statistics?by=quantity_ahead"), "bands", ["from"]).join(" ")
      == "0 1 10 100 1000 10000 100000"
  })
}

// Gives a parameter `count` times, with values that rise from `first`.
fn repeated(name: Str, first: Int, count: Size) -> Text {
  List.filled_by(count, i => "{name}={first + i}").join("&")
}

test "a parameter is taken up to its limit, and is named if it's past that" {
  with_server(() => {
    post_twelve_prices()
    most = ask("statistics?{repeated("after_ms", 0, 16)}&{repeated("edge", 1, 64)}")
    expect most.int_at("overall.moves.size") == 16 and most.int_at("bands.size") == 65

    expect is_refused_for(ask("statistics?{repeated("after_ms", 0, 17)}"), "after_ms")
    expect is_refused_for(ask("statistics?{repeated("edge", 1, 65)}"), "edge")
    expect is_refused_for(ask("statistics?edge=0"), "edge")
    expect is_refused_for(ask("book?levels=0"), "levels")
    expect is_refused_for(ask("fills?limit=0"), "limit")
    expect is_refused_for(ask("placements?limit=10001"), "limit")
  })
}
