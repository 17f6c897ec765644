// These tests send the real server query parameters that its routes don't take.
import server/scenarios { Reply, TestClient, anonymous }
import ./desk { analyst, ask, at, buy, mark_own, post_snapshot, recorder, with_server, withdraw }

with scenarios

fn is_refused_for(reply: Reply, name: Str) -> Bool {
  reply.status() == 400 and reply.text_at("message").starts_with("{name}: ")
}

test "a time in the query withdraws no snapshot" {
  with_server(() => {
    for second in 1..=3 { _ = post_snapshot(5, second, []) }
    expect is_refused_for(recorder().delete("/markets/ACME/snapshots/5?time={at(2)}"), "time")
    expect [2, 2, 1, 3].map(second => withdraw(5, second).status()) == [204, 404, 204, 204]
  })
}

test "a dry run marks nothing" {
  with_server(() => {
    reply = analyst().post("/markets/ACME/own-orders?dry_run=1", `{"orders":["ours"]}`)
    expect is_refused_for(reply, "dry_run")
    expect analyst().get("/markets").int_at("markets.size") == 0
  })
}

test "a report refuses a misspelled parameter, or an empty one that would widen it" {
  with_server(() => {
    _ = post_snapshot(0, 0, [])
    for (path, name) in [
      ("book?time=2027-01-08T14:30:12Z", "time"),
      ("book?at=", "at"),
      ("queue?head_start_us=5", "head_start_us"),
      ("statistics?head_start=5", "head_start"),
      ("statistics?order=ours", "order"),
      ("gaps?from=", "from"),
      ("fills?order=", "order"),
    ] {
      expect is_refused_for(ask(path), name)
    }

    expect is_refused_for(analyst().get("/markets?name=x"), "name")
  })
}

test "a bare question mark, an empty cursor and a repeated list are harmless" {
  with_server(() => {
    _ = post_snapshot(0, 0, [])
    for path in ["book?", "placements?after=", "statistics?edge=1&edge=2&after_ms=1&after_ms=2"] {
      expect ask(path).status() == 200
    }

    expect analyst().get("/markets?prefix=&after=").int_at("markets.size") == 1
    expect anonymous().get("/healthz?x=1").status() == 200
    expect anonymous().get("/markets/ACME/book?foo=1").status() == 401
  })
}

// A request that succeeds after `set_up`, and the parameters that README.md gives its route.
data Call {
  method: Text = "GET",
  path: Text,
  body: Text = "",
  is_by_recorder: Bool = false,
  takes: List<Text> = [],
}

const acme = "/markets/ACME"

const calls: List<Call> = [
  Call { path: "/markets", takes: ["prefix", "after", "limit"] },
  Call { path: "/markets", is_by_recorder: true, takes: ["prefix", "after", "limit"] },
  Call { path: "{acme}/book", takes: ["at", "levels"] },
  Call { path: "{acme}/queue", takes: ["at"] },
  Call { path: "{acme}/gaps", takes: ["from", "to"] },
  Call {
    path: "{acme}/placements",
    takes: ["from", "to", "order", "after", "limit", "head_start_us"],
  },
  Call {
    path: "{acme}/fills",
    takes: ["from", "to", "order", "after", "limit", "head_start_us", "after_ms"],
  },
  Call {
    path: "{acme}/statistics",
    takes: ["from", "to", "by", "edge", "after_ms", "head_start_us"],
  },
  Call { method: "POST", path: "{acme}/own-orders", body: `{"orders":["z"]}` },
  Call { method: "DELETE", path: "{acme}/own-orders/x" },
  Call { method: "DELETE", path: "{acme}/own-orders?order=y", takes: ["order"] },
  Call {
    method: "POST",
    path: "{acme}/feeds/a/events",
    body: `{"events":[{"seq":1,"time":"2027-01-08T14:30:00Z","type":"other"}]}`,
    is_by_recorder: true,
  },
  Call {
    method: "POST",
    path: "{acme}/snapshots",
    body: `{"seq":9,"time":"2027-01-08T15:00:00Z","orders":[]}`,
    is_by_recorder: true,
  },
  Call { method: "DELETE", path: "{acme}/snapshots/5", is_by_recorder: true },
  Call { method: "DELETE", path: "{acme}/snapshots/6/2027-01-08T14:30:06Z", is_by_recorder: true },
]

fn set_up() {
  for seq in [0, 5, 6] { _ = post_snapshot(seq, seq, [buy("x", 1, 1)]) }
  mark_own(["x", "y"])
}

// Each of the calls that writes would change this.
fn what_is_stored() -> Text { analyst().get("/markets").body + ask("gaps").body }

fn Call.send_by(self, client: TestClient, query: Str) -> Reply {
  client.call(@method, "{@path}{if @path.has('?') { "&" } else { "?" }}{query}", @body)
}

fn Call.send(self, query: Str) -> Reply {
  @send_by(if @is_by_recorder { recorder() } else { analyst() }, query)
}

// Sends this parameter to each route that doesn't take it.
fn expect_refused_everywhere(name: Str, value: Str) {
  stored = what_is_stored()
  for call in calls.filter(call => not call.takes.has(name)) {
    for query in [name.percent_encode(), "{name.percent_encode()}={value.percent_encode()}"] {
      expect is_refused_for(call.send(query), name)
    }
  }

  expect what_is_stored() == stored
}

test "no route takes another's parameter, or a part of its own path" {
  with_server(() => {
    set_up()
    names = Set.of(calls.flat_map(call => call.takes) + ["market", "feed", "seq", "time"])
    for name in names { expect_refused_everywhere(name, "1") }

    // So it was the parameter that each was refused for.
    for call in calls { expect call.send("").status() is 200 | 204 }
  })
}

type Word = Text where 1 <= it.size <= 20

test "whatever its name and value, a stray parameter is refused and changes nothing" (
  name: Word,
  value: Word,
) {
  with_server(() => {
    set_up()
    expect_refused_everywhere(name, value)
  })
}

test "each parameter that a route takes is read, and only `prefix` and `after` may be empty" {
  with_server(() => {
    set_up()
    for call in calls.filter(call => call.method == "GET") {
      for name in call.takes {
        // No parameter can have this value but those of `/markets`, which then lists nothing.
        expect call.send("{name}={"z".repeat(65)}").body != call.send("").body
        for empty in [name, "{name}="] {
          if name == "prefix" or name == "after" {
            expect call.send(empty).body == call.send("").body
          } else {
            expect is_refused_for(call.send(empty), name)
          }
        }
      }
    }
  })
}

test "a stray parameter is found wherever it is, and before any other mistake" {
  with_server(() => {
    set_up()
    for query in ["foo&levels=1", "levels=1&foo", "&&foo=&", "levels=x&foo=1", "%66oo=1"] {
      expect is_refused_for(ask("book?{query}"), "foo")
    }

    expect is_refused_for(analyst().delete("{acme}/own-orders?id=x"), "id")
    expect is_refused_for(recorder().post("{acme}/snapshots?seq=1", ""), "seq")
    expect ask("book?=1").status() == 400
    expect analyst().call("HEAD", "{acme}/book?foo=1", "").status() == 400
    expect analyst().call("HEAD", "{acme}/book?levels=1", "").status() == 200
  })
}

test "a caller without the right token is refused for that, whatever the parameters" {
  with_server(() => {
    for call in calls {
      expect call.send_by(anonymous(), "foo=1&at=").status() == 401
      if call.path == "/markets" { continue }
      other_role = if call.is_by_recorder { analyst() } else { recorder() }
      expect call.send_by(other_role, "foo=1&at=").status() == 403
    }
  })
}
