// These tests ask the real server for its markets.
import json
import random
import tasks
import server/scenarios { Reply, TestClient, anonymous, power_loss, start }
import ./desk {
  analyst, at, at_ms, cancel, forger, mark_own, post_events, post_snapshot, post_timed_snapshot,
  recorder, rows, unmark_own, withdraw, with_server,
}

with scenarios

fn post_event(market: Str, feed: Str, seq: Int) {
  expect post_events(feed, [(seq, 1, :other)], market).status() == 200
}

fn post_three_markets() {
  for (feed, seq) in [("a", 1), ("a", 2), ("b", 5)] { post_event("ACME-2", feed, seq) }
  for second in [0, 5] {
    expect post_snapshot(0, second, [], "ACME-10").status() == 204
  }

  post_event("EUR/USD", "a", 1)
  expect post_timed_snapshot(1, at_ms(500), [], "EUR/USD").status() == 204
}

const acme_10 = `{"name":"ACME-10","last_snapshot":{"seq":0,"time":"2027-01-08T14:30:05Z"}}`
const acme_2 = `{"name":"ACME-2","last_seq":5}`

const eur_usd =
  `{"name":"EUR/USD","last_seq":1,"last_snapshot":{"seq":1,"time":"2027-01-08T14:30:00.5Z"}}`

fn body_of(entries: [Str], next: Str? = none) -> Text {
  rest = if next is some(name) { ",\"next\":{json.quote(name)}" } else { "" }
  "\{\"markets\":[{entries.join(",")}]{rest}}"
}

test "either role may list the markets, and a stranger may not" {
  with_server(() => {
    for client in [analyst(), recorder()] { expect client.get("/markets").body == body_of([]) }
    for client in [anonymous(), forger()] { expect client.get("/markets").status() == 401 }
  })
}

test "each market is listed with how far its record has got" {
  with_server(() => {
    post_three_markets()
    for client in [analyst(), recorder()] {
      expect client.get("/markets").body == body_of([acme_10, acme_2, eur_usd])
    }
  })
}

test "the last snapshot is withdrawn by its listed time, and a name with nothing left isn't listed" {
  with_server(() => {
    post_three_markets()
    expect withdraw(0, 5, "ACME-10").status() == 204
    expect analyst().get("/markets").body
      == body_of([acme_10.replace("14:30:05", "14:30:00"), acme_2, eur_usd])
    expect withdraw(0, 0, "ACME-10").status() == 204
    expect analyst().get("/markets").body == body_of([acme_2, eur_usd])

    // Reports move this one to its event's time.
    listed = recorder().get("/markets").text_at("markets.1.last_snapshot.time")
    expect recorder().delete("/markets/EUR%2FUSD/snapshots/1/{listed}").status() == 204
    expect analyst().get("/markets").body == body_of([acme_2, `{"name":"EUR/USD","last_seq":1}`])
  })
}

test "the last snapshot is the latest by number and then time, whatever order they came in" {
  with_server(() => {
    for (seq, second) in [(10, 7), (9, 7), (10, 8), (2, 1)] {
      expect post_snapshot(seq, second, []).status() == 204
    }

    for (seq, second) in [(10, 8), (10, 7), (9, 7), (2, 1)] {
      expect rows(recorder().get("/markets"), "markets", [
        "last_snapshot.seq", "last_snapshot.time",
      ]) == ["{seq} {at(second)}"]
      expect withdraw(seq, second).status() == 204
    }
  })
}

test "the last number may be disputed, or the largest that there is, but not a refused batch's" {
  with_server(() => {
    post_event("ACME", "a", 9)
    expect post_events("b", [(9, 1, cancel("x"))]).int_at("disputed") == 1
    expect post_events("a", [(10, 1, :other), (9, 1, cancel("x"))]).status() == 409
    expect recorder().get("/markets").int_at("markets.0.last_seq") == 9
    post_event("ACME", "b", (1 << 53) - 1)
    expect recorder().get("/markets").int_at("markets.0.last_seq") == (1 << 53) - 1
  })
}

test "the list comes in pages, and can be narrowed by a prefix" {
  client = each(analyst(), recorder())
  with_server(() => {
    post_three_markets()
    for (query, body) in [
      ("limit=2", body_of([acme_10, acme_2], next: "ACME-2")),
      ("after=ACME-2", body_of([eur_usd])),
      ("after=B", body_of([eur_usd])),
      ("limit=2&after=ACME-2", body_of([eur_usd])),
      ("prefix=ACME-&limit=2", body_of([acme_10, acme_2])),
      ("prefix=EUR%2F", body_of([eur_usd])),
      ("prefix=acme", body_of([])),
      ("prefix=ACME-2&after=ACME-", body_of([acme_2])),
      ("prefix=ACME-2&after=ACME-2", body_of([])),
      ("prefix=ACME&after=B", body_of([])),
      ("prefix=&after=&limit=1000", body_of([acme_10, acme_2, eur_usd])),
    ] {
      expect client.get("/markets?{query}").body == body
    }

    for limit in ["0", "1001", "-1", "1.5", "x", ""] {
      expect client.get("/markets?limit={limit}").status() == 400
    }
  })
}

test "a prefix or an `after` needn't be a possible name" {
  with_server(() => {
    post_three_markets()
    for odd in ["ACME-2%00", "ACME-2%00%01", "ACME-2/../A", "ACME-2{"x".repeat(20_000)}"] {
      expect analyst().get("/markets?after={odd}").body == body_of([eur_usd])
      expect analyst().get("/markets?prefix={odd}").body == body_of([])
    }
  })
}

test "a page has 100 names by default" {
  with_server(() => {
    for number in 0..=100 { post_event(number.zero_pad(3), "a", 1) }
    page = analyst().get("/markets")
    expect page.int_at("markets.size") == 100 and page.text_at("next") == "099"
    expect analyst().get("/markets?after=099").body == body_of([`{"name":"100","last_seq":1}`])
  })
}

const mistyped = `{"name":"ACEM-2","marked":1}`
const marked_acme_2 = `{"name":"ACME-2","last_seq":5,"marked":2}`

test "an analyst sees how many ids are marked, even under a mistyped name and after a restart" {
  with_server(() => {
    post_three_markets()
    for second in [5, 0] { expect withdraw(0, second, "ACME-10").status() == 204 }
    mark_own(["p", "q"], "ACME-2")
    mark_own(["p"], "ACME-2")
    mark_own(["p"], "ACEM-2")
    expect analyst().get("/markets").body == body_of([mistyped, marked_acme_2, eur_usd])
    expect analyst().get("/markets/ACEM-2/book").status() == 404

    power_loss()
    start([])
    expect analyst().get("/markets").body == body_of([mistyped, marked_acme_2, eur_usd])
    expect unmark_own("p", "ACEM-2").status() == 204
    expect analyst().get("/markets").body == body_of([marked_acme_2, eur_usd])
  })
}

test "marks leave no trace in a recorder's entries, pages or `next`" {
  with_server(() => {
    post_three_markets()
    for market in ["ACEM-2", "ACME-2", "ACME-3", "ZINC"] { mark_own(["p"], market) }
    for (query, body) in [
      ("limit=3", body_of([acme_10, acme_2, eur_usd])),
      ("limit=1", body_of([acme_10], next: "ACME-10")),
      ("prefix=ACME-&limit=2", body_of([acme_10, acme_2])),
      ("prefix=ACEM", body_of([])),
    ] {
      expect recorder().get("/markets?{query}").body == body
    }
  })
}

test "whatever fails, no acknowledged event has a higher number than `last_seq`" {
  with_server(() => {
    post_event("ACME", "a", 1)
    acknowledged = simulate(() => tasks.map([("a", 7), ("b", 300)], ((feed, seq)) => {
      if post_events(feed, [(seq, 1, :other)]).end is not :status(200) { return 1 }
      listed = recorder().get("/markets")
      if listed.end is :status(200) { expect listed.int_at("markets.0.last_seq") >= seq }
      seq
    }))

    power_loss()
    start([])
    last = recorder().get("/markets").int_at("markets.0.last_seq")
    expect last is 1 | 7 | 300 and acknowledged.all(seq => seq <= last)
  })
}

// In rising order of their bytes. Some begin with others, and the last two would swap in UTF-16.
const names: List<Text> = [
  "A",
  "A ",
  "A+",
  "A-10",
  "A-2",
  "A/B",
  "AA",
  "B",
  "a",
  "é",
  "éA",
  "\u{FF21}",
  "\u{1F4C8}",
]

// What has been posted under one name, and not taken away.
data Posted { numbers: List<Int> = [], snapshots: List<(Int, Int)> = [], ids: List<Int> = [] }

// If it draws a stored snapshot or a marked id, it takes that away.
fn take_step(edit rng: random.Rng, edit all: List<Posted>) {
  i = rng.below(names.size)
  name = names[i]
  edit posted = all[i]
  match rng.below(3) {
    0 => {
      seq = 1 + rng.below(300)
      post_event(name, if rng.below(2) == 0 { "a" } else { "b" }, seq)
      posted.numbers.push(seq)
    }
    1 => {
      seq = rng.below(2)
      second = seq + rng.below(2)
      if toggle(edit posted.snapshots, (seq, second)) {
        expect post_snapshot(seq, second, [], name).status() == 204
      } else {
        expect withdraw(seq, second, name).status() == 204
      }
    }
    else => {
      id = rng.below(2)
      if toggle(edit posted.ids, id) {
        mark_own(["{id}"], name)
      } else {
        expect unmark_own("{id}", name).status() == 204
      }
    }
  }
}

// Returns whether the item was added.
fn toggle<T: Equal + Copy + Owned>(edit items: List<T>, take item: T) -> Bool {
  is_new = not items.has(item)
  if is_new { items.push(item) } else { items.retain(other => other != item) }
  is_new
}

fn Posted.entry(self, name: Str, sees_marks: Bool) -> Text? {
  var fields = ""
  if @numbers.max() is some(seq) { fields += ",\"last_seq\":{seq}" }
  if @snapshots.max() is some((seq, second)) {
    fields += ",\"last_snapshot\":\{\"seq\":{seq},\"time\":\"{at(second)}\"}"
  }

  if sees_marks and not @ids.is_empty() { fields += ",\"marked\":{@ids.size}" }
  if fields.is_empty() { none } else { "\{\"name\":{json.quote(name)}{fields}}" }
}

// Follows `next` from `first_after`. Each of `listed` is a name and its entry.
fn expect_pages(
  client: TestClient,
  query: Str,
  first_after: Str,
  limit: Int,
  listed: [(Text, Text)],
) {
  var after: Text = first_after, rest = listed
  loop {
    page = rest.first_items(limit)
    rest = rest[page.size..]
    next: Str? = if rest.is_empty() { none } else { page[limit - 1].0[..] }
    expect client.get("/markets?{query}&limit={limit}&after={after.percent_encode()}").body
      == body_of(page.map(it => it.1[..]), next)
    after = next else return
  }
}

test "paging gives each name once and in order, with what was posted, whatever the limit" (
  seed: u64,
) {
  var rng = random.new(seed)
  (prefix, after) = (rng.below(names.size), rng.below(names.size))
  with_server(() => {
    var posted = List.filled(names.size, Posted {})
    for _ in 0..rng.below(60) { take_step(edit rng, edit posted) }
    for (client, sees_marks) in [(analyst(), true), (recorder(), false)] {
      for (start_with, skipped) in [("", ""), (names[prefix][..], ""), ("A", names[after][..])] {
        var listed = List<(Text, Text)>()
        for i, name in names {
          if not (name.starts_with(start_with) and name.bytes > skipped.bytes) { continue }
          listed.push((name, posted[i].entry(name, sees_marks) else continue))
        }

        for limit in 1..=listed.size + 1 {
          expect_pages(client, "prefix={start_with.percent_encode()}", skipped, limit, listed)
        }
      }
    }
  })
}
