// These tests send the real server query parameters that its routes don't take.
import server/scenarios { Reply, anonymous }
import ./desk { analyst, ask, at, post_snapshot, recorder, token_settings }
import ./main

with scenarios

fn with_server(scene: fn()) {
  scenarios.run(main.main, settings: token_settings.map(setting => setting[..]), scene)
}

fn is_refused_for(reply: Reply, name: Str) -> Bool {
  reply.status() == 400 and reply.text_at("message").starts_with("{name}: ")
}

test "a time in the query withdraws no snapshot" {
  with_server(() => {
    for second in 1..=3 { _ = post_snapshot(5, second, []) }
    path = "/markets/ACME/snapshots/5"
    expect is_refused_for(recorder().delete("{path}?time={at(2)}"), "time")
    expect [2, 2, 1, 3].map(second => recorder().delete("{path}/{at(second)}").status())
      == [204, 404, 204, 204]
  })
}

test "a dry run marks nothing" {
  with_server(() => {
    reply = analyst().post("/markets/ACME/own-orders?dry_run=1", `{"orders":["ours"]}`)
    expect is_refused_for(reply, "dry_run")
    expect analyst().get("/markets").int_at("markets.size") == 0
  })
}

test "a report refuses a misspelled parameter, or an empty one that would widen it" {
  with_server(() => {
    _ = post_snapshot(0, 0, [])
    for (path, name) in [
      ("book?time=2027-01-08T14:30:12Z", "time"),
      ("book?at=", "at"),
      ("queue?head_start_us=5", "head_start_us"),
      ("statistics?head_start=5", "head_start"),
      ("statistics?order=ours", "order"),
      ("gaps?from=", "from"),
      ("fills?order=", "order"),
    ] {
      expect is_refused_for(ask(path), name)
    }

    expect is_refused_for(analyst().get("/markets?name=x"), "name")
  })
}

test "a bare question mark, an empty cursor and a repeated list are harmless" {
  with_server(() => {
    _ = post_snapshot(0, 0, [])
    for path in ["book?", "placements?after=", "statistics?edge=1&edge=2&after_ms=1&after_ms=2"] {
      expect ask(path).status() == 200
    }

    expect analyst().get("/markets?prefix=&after=").int_at("markets.size") == 1
    expect anonymous().get("/healthz?x=1").status() == 200
    expect anonymous().get("/markets/ACME/book?foo=1").status() == 401
  })
}
