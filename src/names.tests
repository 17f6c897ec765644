// These tests send the real server odd names for markets, and odd ids for orders.
import time { Timestamp }
import server/scenarios
import ./calls
import ./desk {
  analyst, ask, buy, mark_own, post_snapshot, post_timed_events, post_timed_snapshot, record, rows,
  unmark_own, verdict_at, with_server,
}

with scenarios

test "markets are kept apart" {
  long_before = Timestamp.parse("2020-01-01T00:00:00Z")
  long_after = Timestamp.parse("2030-01-01T00:00:00Z")
  with_server(() => {
    for market in ["ACM", "ACME", "ACME2"] { mark_own([market], market) }
    _ = post_snapshot(0, 0, [buy("ACM", 1, 1), buy("ACME", 1, 1), buy("ACME2", 1, 1)])
    for market in ["ACM", "ACME2"] {
      expect ask("book", market).status() == 404
      _ = post_timed_events("a", [(9, long_before, :other), (10, long_after, :other)], market)
      expect post_timed_snapshot(5, long_before, [], market).status() == 204
    }

    expect verdict_at(-1) == "no_snapshot" and verdict_at(1) == "provisional"
    expect rows(ask("queue"), "book.own_orders", ["order"]) == ["ACME"]
  })
}

test "a market's name may have a slash" {
  with_server(() => {
    expect post_snapshot(0, 0, [], "EUR/USD").status() == 204
    expect analyst().get("/markets/EUR%2FUSD/book").text_at("status") == "provisional"
    expect ask("book", "EUR").status() == 404
    expect post_snapshot(0, 0, [], "x".repeat(64)).status() == 204
    expect post_snapshot(0, 0, [], "x".repeat(65)).status() == 404
  })
}

test "an id that's padded with zero bytes can be unmarked" {
  with_server(() => {
    _ = post_snapshot(0, 0, [buy("A7\0\0", 100, 1)])
    mark_own(["A7\0\0"])
    expect unmark_own("A7\0\0").status() == 204
    expect ask("queue").int_at("book.own_orders.size") == 0
  })
}

test "a path unmarks an id, wherever its slashes are" {
  id = each("a/b", "/a", "a/", "a//b")
  with_server(() => {
    mark_own([id])
    expect analyst().delete("/markets/ACME/own-orders/{id.percent_encode()}").status() == 204
  })
}

table Piece | text: Str {
  letter    | "é"
  slash     | "/"
  dot       | "."
  escaped   | "%2F"
  syntax    | "?#&=+ \\"
  zero      | "\0"
  newline   | "\n"
}

type Pieces = List<Piece> where 1 <= it.size <= 4

test "any id can be marked, looked up and unmarked" (pieces: Pieces) {
  id = pieces.map(piece => piece.text).join("")
  with_server(() => {
    _ = post_snapshot(0, 0, [])
    record(1, [:add(buy("other", 100, 1)), :add(buy(id, 100, 1))])
    mark_own(["other", id])
    expect rows(ask("placements?order={id.percent_encode()}"), "placements", ["seq"]) == ["2"]
    expect unmark_own(id).status() == 204
    expect unmark_own(id).status() == 404
    expect rows(ask("placements"), "placements", ["seq"]) == ["1"]
  })
}

test "a market's name works on every route, unless no URL can carry it" (pieces: Pieces) {
  name = pieces.map(piece => piece.text).join("")
  is_ambiguous = pieces.any(piece => piece is :zero | :newline)
    or name.replace("\\", "/").split('/').any(part => part == "." or part == "..")
  has_slash = pieces.any(piece => piece is :slash | :escaped)
  with_server(() => {
    calls.set_up(name)
    for call in calls.all.filter(call => call.names_market()) {
      status = call.in_market(name).send_by(call.roles[0].client()).status()
      if is_ambiguous or (has_slash and call == calls.unmark_by_path) {
        expect status == 400
      } else {
        expect status == call.status
      }
    }
  })
}
