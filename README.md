# Order book at any instant

An HTTP service for a trading desk. Recorders post two copies of an exchange's numbered events, and periodic snapshots. Analysts get the order book at any instant, what was ahead of each of the firm's orders, fill rates by place in line, and the price's movement after each fill. They can also ask what arriving sooner would have got.

Answers are worked out from the record when they're asked for. So events and snapshots may arrive in any order, and a late copy closes its gap.

## Running it

    stet build
    RECORDER_TOKENS=rack:[REDACTED] ANALYST_TOKENS=ann:[REDACTED] tmp/main

Each setting is a list of `name:token` pairs with commas between them. Use random tokens. The server listens on `HOST` and `PORT` (127.0.0.1:8080), answers to the names in `HOSTS`, and keeps its data in `DATA` (data/).

    M=127.0.0.1:8080/markets/ACME-2027-01-08
    R='Authorization: Bearer [REDACTED]'
    A='Authorization: Bearer [REDACTED]'

    curl -H "$R" $M/snapshots --json '{"seq": 0, "time": "2027-01-08T14:30:00Z", "orders": [
      {"order": "b1", "side": "buy", "price": 100, "quantity": 30},
      {"order": "s1", "side": "sell", "price": 103, "quantity": 50}]}'
    curl -H "$R" $M/feeds/a/events --json '{"events": [
      {"seq": 1, "time": "2027-01-08T14:30:01Z", "type": "add", "order": "ours", "side": "buy", "price": 100, "quantity": 10},
      {"seq": 2, "time": "2027-01-08T14:30:02Z", "type": "trade", "order": "b1", "quantity": 30},
      {"seq": 3, "time": "2027-01-08T14:30:03Z", "type": "trade", "order": "ours", "quantity": 4},
      {"seq": 4, "time": "2027-01-08T14:30:09Z", "type": "cancel", "order": "ours"}]}'
    curl -H "$A" $M/own-orders --json '{"orders": ["ours"]}'

    curl -H "$A" "$M/queue?at=2027-01-08T14:30:01.5Z"   # 30 are ahead of ours
    curl -H "$A" "$M/statistics?edge=1&after_ms=1000"   # 40% was filled, and gained 1.5 a unit

The first start on data from a version that saved each snapshot as one row rewrites the snapshots, and requests wait meanwhile. With ten million orders in them, that took 9 seconds and half as much disk again. That version can't open the data afterward, so take a backup first.

On `/markets` and every route under it, a query parameter that the route doesn't take gets 400, with a message that names it, and nothing is changed. So does an empty one, except that an empty `prefix` or `after` counts as left out.

## Listing the markets
`GET /markets?prefix&after&limit` lists the names that have anything stored under them, in rising order of their bytes. Recorders may call it, as well as analysts.

    curl -H "$A" "127.0.0.1:8080/markets?prefix=ACME-"
    # {"markets":[{"name":"ACME-2027-01-08","last_seq":4,"last_snapshot":{"seq":0,"time":"2027-01-08T14:30:00Z"},"marked":1}]}

| An entry's field | What it is |
|-|-|
| `name` | The market's name, not percent-encoded |
| `last_seq` | The highest event number that either feed has posted, even if it's disputed or follows a gap |
| `last_snapshot` | The `seq` and `time` of the latest snapshot, by number and then time. The time is as posted, so it can be used to withdraw it |
| `marked` | How many ids are marked. An entry that has nothing else may be a mistyped name, and its `/book` gets 404 |

- A field is left out where there's no event, no snapshot or no marked id.
- **Only analysts see marks.** A recorder gets no `marked`, and no name that has only marks.
- `prefix` keeps the names that begin with it, and case matters. `after` keeps those that come after it, and needn't be a listed name.
- Names come `limit` at a time (100, and from 1 to 1,000). If more follow, the reply has `next`, which is the page's last name. Percent-encode it, and pass it as `after`.

A page's time doesn't depend on how many events its markets have. A page of 1,000 took about 20 ms, and at most 200, in a store of 13 million events.

## Recording
Every path in this section and the next begins with `/markets/NAME`. A market is one instrument with one run of event numbers, from 1, so use a new name when the numbers start again. It exists once it has an event or a snapshot. Percent-encode its name, as in `EUR%2FUSD`. A name gets 400 if it has a control byte, or looks like a relative path, as `a/../b` and `.\b` do.

| Recorder's route | What it does |
|-|-|
| `POST /feeds/a/events`, `POST /feeds/b/events` | Saves up to 10,000 events, or none of them. It replies with how many were `new`, `duplicate`, or `disputed` by the other feed. A feed that posts a different event under a number it has used gets 409 |
| `POST /snapshots` | Saves the book as it was at `time`, after event `seq`. List each price's orders from the front of the line, up to 200,000 in all. It gets 409 if it differs from one with the same number and time, or if its number and time are out of order with another's, which the message names |
| `DELETE /snapshots/SEQ/TIME` | Withdraws one snapshot, if it was wrong |
| `DELETE /snapshots/SEQ` | Withdraws all the snapshots with that number. If they hold tens of millions of orders, it gets 422 and withdraws none |

| An event's `type` | Its fields, besides `seq` and `time` |
|-|-|
| `add` | `order`, `side` (`buy` or `sell`), `price`, `quantity` |
| `reduce`, `trade` | `order`, and the `quantity` that's taken off it. A trade is at the waiting order's price |
| `amend` | `order`, its new `price`, and the `quantity` that it now has left |
| `cancel` | `order` |
| `other` | None. It's any numbered message that doesn't touch the book |

Times are RFC 3339, to the nanosecond, and all from the exchange's clock. Prices are whole numbers of the market's smallest unit, within ±10¹². Quantities are 1 to 10¹². An order's id and a market's name have 1 to 64 bytes.

A snapshot that's timed just before event `seq`, or just after event `seq` + 1, counts in every report as taken at that event's time. Posting and withdrawing go by the time as posted. NOTES.md has the exact rule.

### Limits of the record
- A snapshot's time may be off by a second at most. The time of event `seq` is the best one to give it.
- So an event whose time only a snapshot contradicts, by a second or less, is believed.
- A snapshot is doubted if either copy of a disputed event next to it contradicts its time, even if the snapshot is right.
- Beside a lost number, a snapshot's time can be wrong by as much as the time between the recorded events around it, unnoticed.
- A snapshot is believed if its time fits the nearest event on each side, even where that event's only copy has a wrong time.
- Beside a lost number, a snapshot with too low a number can count an event twice, in a `known` book.
- If the exchange's clock runs ahead and steps back, the gap begins only at the step.
- A snapshot that differs from the rebuilt book doesn't take back earlier answers. `/gaps` shows that it happened.
- An event can't be withdrawn. The way out is to record the market again under a new name.
- One stray event with a huge number sets `last_seq` for good. And `last_seq` doesn't show what a recorder's own feed lacks.
- Events that one feed posts under the wrong market's name dispute the other feed's for good.

## Analysis
| Analyst's route | What it does |
|-|-|
| `POST /own-orders` | Marks up to 10,000 ids as the firm's, before or after their events |
| `DELETE /own-orders?order=ID` | Unmarks one. So does `DELETE /own-orders/ID`, if the market's name has no slash or `%2F`, and the id could be a market's name |
| `GET /book?at&levels` | The best `levels` prices on each side (10), each with its quantity and its line |
| `GET /queue?at` | Each of the firm's waiting orders, with what's `ahead` of it and `behind` it at its price |
| `GET /gaps?from&to` | When the book is unknown, and why |
| `GET /placements?from&to&order&head_start_us` | Each stay of an own order in a line: what was `ahead` when it joined, how much was `filled`, and its `outcome`, which is `filled`, `canceled`, `requeued`, `waiting` or `unknown` |
| `GET /fills?from&to&order&after_ms&head_start_us` | Each own fill, with the midpoint and the `gain` at each horizon. A move that isn't `measured` is `unknown`, `pending` (not yet recorded) or `one_sided` (no midpoint) |
| `GET /statistics?from&to&by&edge&after_ms&head_start_us` | For the placements that began in the period, fill rates and mean gains, overall and in bands of place in line, with counts of the placements and moves that were `left_out` |

- Every parameter of a `GET` is optional. `at` includes that instant's events, and defaults to the end of the record. A period includes `from` and not `to`.
- A book's `status` is `known`, `unknown` with a `reason`, or `provisional` if nothing later has been recorded.
- `gain` is the midpoint less the fill's price for a buy, and the reverse for a sell. Repeat `after_ms` for up to 16 horizons (100, 1000, 10000 and 60000).
- `/statistics` also has `own_orders`. Its `marked` is how many ids are marked in the market, and `without_placement` is how many of those have no placement that began in the period: an order that joined in a gap, came in a snapshot or joined only outside the period, or a mistyped id.
- `by` is `orders_ahead` (the default) or `quantity_ahead`. Repeat `edge` for up to 64 rising places at which a new band begins.
- Placements and fills come `limit` at a time (1,000, and at most 10,000). If a reply has `next`, pass it as `after`.
- An error is `{"error": CODE, "message": TEXT}`. `GET /healthz`, with no prefix, needs no token.

A request replays from the last snapshot before the time that it asks about, and may take two minutes and 1 GiB. On four cores, the server took in 150,000 events a second, and statistics for a day of ten million took 8 seconds. Statistics for half a million placements fit in that memory, but nearly three million get 507, and need a shorter period. A long request may get 503 while the store merges its files, and can be sent again.

Large snapshots in other markets don't slow a report. On a day of 30,000 snapshots, `/statistics` took under a second, and under two with a head start, both before and after another market was sent the largest.

### What a head start would have got
With `head_start_us`, from 0 to 1,000,000, `/placements`, `/fills` and `/statistics` answer as if every placement in the market had arrived that many microseconds sooner. All other events keep their times, and 0 gives what really happened. To compare two head starts, ask for the same period with each. Here the order `ours` joined a microsecond after `x`:

    M=127.0.0.1:8080/markets/RACE-2027-01-08
    curl -H "$R" $M/snapshots --json '{"seq": 0, "time": "2027-01-08T14:30:00Z", "orders": []}'
    curl -H "$R" $M/feeds/a/events --json '{"events": [
      {"seq": 1, "time": "2027-01-08T14:30:01Z", "type": "add", "order": "x", "side": "buy", "price": 100, "quantity": 20},
      {"seq": 2, "time": "2027-01-08T14:30:01.000001Z", "type": "add", "order": "ours", "side": "buy", "price": 100, "quantity": 10},
      {"seq": 3, "time": "2027-01-08T14:30:02Z", "type": "trade", "order": "x", "quantity": 6},
      {"seq": 4, "time": "2027-01-08T14:30:03Z", "type": "cancel", "order": "ours"}]}'
    curl -H "$A" $M/own-orders --json '{"orders": ["ours"]}'

    curl -H "$A" "$M/statistics?head_start_us=0"    # overall.fill_rates.by_quantity is 0
    curl -H "$A" "$M/statistics?head_start_us=50"   # it's 0.6

Compare `overall`, since a head start moves placements between bands. Look at `mean_gain` too, since more fills may be worse ones, and at `cut_short` and `left_out`.

**It's an estimate.** Nobody reacts to our orders, and a trade that a full placement no longer needs isn't passed on. Price moves are measured on the real book.

- A placement arrives at its `time` less the head start, after that instant's events. It's cut short by a gap, or by an order on the other side at or through its price: it arrives just after the last of those ended, or else when it really did. One that began by an amend moves too, and may overlap its previous one.
- It passes other firms' orders that joined its line between its arrival and its real joining, until they lose their places. `ahead` leaves them out.
- Up to what it has left, and at its own price, it gets its own trades and those of the orders that it passed. Until it really joined, it also gets other firms' trades at a worse price on its side. Placements share a trade by the best price, and then by which really joined first.
- A reduction takes off the same quantity, or all that's left. A placement with nothing left is `filled` if a trade emptied it, and otherwise `canceled`. Any other ends as it really did.
- A placement keeps its real `seq` and `time`, which periods and pages go by, and gains `arrived`. A fill has its trade's `seq` and `time`, and `taken_from` if the trade was another firm's. A page never splits a trade's fills, so it may run over `limit`.
- `/statistics` gains `head_start`, with `us` and `cut_short`, the count of the period's placements that arrived later than was asked.

Any placement may affect another's share, so each such request replays the market's whole record twice, and a shorter period saves no time and little memory. On days of a million events and 10,000 own orders, it took 1 to 3 seconds, even with a million placements, or with all the events in one second. A day of ten million took 14 seconds, and two million placements just fit in memory.

## What's proved, and what's tested
The proofs are about calls that return. They take the store's word for reading and writing rows, and stop before a reply is turned into JSON.

**Proved of the book:**
- The quantity at each price is the sum of its surviving orders.
- A new order, or one that grows or changes price, goes behind all the others. One that shrinks or is partly filled keeps its place, and an event changes no order but its own.
- For a given book, `/book` lists the best `levels` prices, in order. Each has just the orders that wait there, from the front, and they add up to its quantity.
- For a given book, `/queue` lists each of the firm's waiting orders once, with exactly what's ahead of it and behind it.

**Proved of a replay:**
- The book after a snapshot is that snapshot: the same number, the same orders, and each line in the same order. If the events led to any other book, it's first marked unknown. That storing a posted snapshot keeps each line's order is only tested.
- Given the events around it, a snapshot's time is moved just when the rule allows: to the time of an undisputed event `seq` or `seq` + 1, by a second or less, and in order with that event's neighbors.
- If those events are all recorded, undisputed and in order, a snapshot that's off by a second or less isn't doubted because of them, and ends up no further from its true time.
- A snapshot that's still out of order with either copy of the event on either side of it is doubted, and a doubted one makes the book unknown. So one that's believed lies between those events' true times, if each has a true copy. Finding those events, checking both before and after the snapshot, and giving it the same time in every report are only tested. So is finding the earlier snapshots that a move has put out of order with it.
- An event is applied only if it's the next number, the feeds don't disagree about it, it can have happened to the book, and it isn't earlier than the last. Such an event is accepted and changes the book as its type says, unless it's timed later than what follows it. An event that isn't accepted makes the book unknown until a snapshot.
- Picking the snapshot to start from and the rows that follow it, and where to stop, is only tested. So are the `reason` that's given, `provisional`, and `/gaps`.

**Proved of the reports:**
- A placement begins just when an own order joins a line in a known book, within the period and the page, and has all the others at its price ahead of it. Each event adds to its `filled` or ends it as the event's type says, and `filled` never passes `quantity`.
- A gap marks every waiting placement `unknown`, and changes no other. A trade inside a gap is no fill.
- A fill's move is taken from the book that stood at its own horizon, and is `pending` until the replay has passed that. An unknown book gives no gain, and a known one with orders on both sides gives the gain from the midpoint of its best prices.
- In `/statistics`, a placement that's unknown or waiting adds only to `left_out` in the fill rates. Its fills still count in the moves, where one that wasn't measured adds only to `left_out`.
- Each band of `/statistics` has just the places between its edges, and the bands' counts and quantities add up to `overall`'s.
- Each marked id counts once in `marked`, and either has one of the report's placements or counts once in `without_placement`.
- Only tested: reading the marked ids, for `/queue` too; which fills a report takes and which placement each belongs to; that a report replays far enough and sees a gap at the record's end; paging; and working out `by_count`, `by_quantity` and `mean_gain`.

**Proved of a head start:**
- No placement has more ahead or less filled than it really had, or more filled than its quantity. That rests on three things that are checked on every call: it passes no more than was ahead, its real trades and reductions fit the real order, and those trades add up to its real `filled`.
- The fills from one trade add up to no more than was traded, and nothing but a trade in a known book gives a fill. That `filled` and the fill rates count just those fills is only tested.
- Of a trade that it's offered, a placement takes all that it has room for. A reduction takes off the same quantity or all that's left, and whichever takes the last of it ends it.
- A placement's way is blocked just while the book is unknown, or has an order on the other side at or through its price. Given when its way was last blocked, it arrives at the time that was asked, or just after the block if that's later.
- The proofs above of `/statistics`, and of how a move is measured, hold for these placements and fills too. Those of when a placement begins and what an event does to it are about the real one.
- Only tested: that every real placement is reported, which orders it passes, which trades it's offered and in what order, a fill's `order`, `price` and `taken_from`, `cut_short`, that 0 gives what really happened, and that all three reports agree for any period, page or `order`.

**Proved of the list of markets:**
- A listed market's `last_seq` is the highest number that's stored for it, and is left out only if none is.
- A page has at most `limit` names. If it has `next`, it's full, and that's its last name.
- A recorder's page has no `marked`.
- Only tested: which names are listed and in what order, that a recorder gets no name that has only marks, that paging gives each name once, `last_snapshot`, and the count in `marked`.

**Proved of the stored data:**
- No route removes or rewrites a feed's copy of an event, or changes both the record and the firm's orders.
- A batch that's accepted has all of its events stored as that feed's copies, and changes no other copy. An event is `new` only if it adds a number to the record, and it makes no difference which feed is first. A well-formed batch is refused with `event_differs` only if it contradicts itself or its feed.
- No snapshot's first row is saved with more than 250 orders. Its other rows' sizes are checked on every write. That they read back as the whole snapshot is only tested.
- That a refused batch saves nothing, and that what's acknowledged survives a crash, is only tested.

**Checked by the compiler:** every route under `/markets` requires a recorder or an analyst, and the firm's orders can be read or changed only for an analyst. It's proved that a recorder's route admits just recorders, and an analyst's just analysts. `GET /markets` is proved to admit just those two, and never to take one for the other. Each is proved to admit them just when the check of the query's parameters finds nothing. What that check finds, and finding a token's role, are only tested.

**Checked on every write:** snapshots stay in order by their posted times, only a recorder changes the record, and only an analyst changes the firm's orders.

**The tests:**
- Random days are compared with a plain exchange, in every field of every report and on both sides of every instant. They have lost, garbled, impossible, mistimed, repeated and shuffled events, copies whose times differ, and snapshots that differ or are mistimed. They're small, with up to 100 steps, eight ids and five prices.
- Head starts are compared with the plain exchange in the same way, on those days and on crowded ones, and separately with the service's own replies without a head start.
- Days with one wrong time, on an event or a snapshot, are compared with what really happened. If the record shows the mistake, no book is given with the wrong events in it. An event that only snapshots contradict, by a second or less, is taken to be right.
- So are days with every event recorded, on which any snapshot's time may be wrong. They never give a wrong book, and errors of a second or less open no gap.
- So are days on which each event has a true copy, and a second copy's time or any snapshot's may be wrong. They never give a wrong book.
- Random histories of events, snapshots, withdrawals and marks under 13 names are compared with `/markets`, for each role and at every page size.
- Simulations add races, power cuts and disk faults to posting events, posting and withdrawing snapshots, and marking and unmarking orders. One checks `last_seq` against what was acknowledged.
- Two worlds that differ only in which orders are marked send a recorder the same replies. That's tested and not proved, and doesn't cover how long a reply takes or when the disk fills.
- Each route is sent the other routes' parameters, random ones and empty ones.
- Each route is tried by each kind of caller, and a script puts the largest requests through the built server. Another times one market's reports while a second is sent the largest snapshots.
- Opening an earlier version's data was only tried by hand.
