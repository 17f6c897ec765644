# Order book at any instant

This HTTP service tells a trading desk whether its orders arrive early enough to be worth placing. It keeps a record of what happened on an exchange, and rebuilds the line of waiting orders for any instant. From that it shows what was ahead of each of the firm's orders, how often they were filled from each place in line, and how the price moved afterward. It can also estimate what arriving sooner would have got.

## Terms
- A **market** is one instrument. Its **book** is the line of waiting buyers or sellers at each price.
- An **event** is one numbered message from the exchange, such as a new order or a trade. It comes on two **feeds**, `a` and `b`, and either copy is enough. If the copies differ, it's **disputed**.
- A **snapshot** is the whole book, as it was after some event. The book is unknown until the first, since orders may be carried over from before event 1.
- A **gap** is a time when the book is unknown. It comes of an event that's missing, disputed, impossible or out of order, or a snapshot that doesn't fit, and lasts until the next sound snapshot.
- A **recorder** posts events and snapshots. An **analyst** reads the reports, and **marks** the ids of the firm's own orders.
- A **placement** is one stay of a marked order in one line. An order that grows or changes price goes to the back, which begins a new placement.
- A **fill** is a trade of a marked order, and a **fill rate** is the share of what was placed that got filled. A fill's **move** is where the price stood a set time later, which is called a **horizon**.
- A **head start** is how much sooner the firm's orders are supposed to have arrived.

Answers are worked out from the record when they're asked for. So events and snapshots may arrive in any order, and a late copy closes its gap.

## From an empty service to a fill rate
Build the server, and start it with a token for each role. If you have data from an earlier version, read [Operating it](#operating-it) first.

    stet build
    RECORDER_TOKENS=rack:[REDACTED] ANALYST_TOKENS=ann:[REDACTED] tmp/main

In another terminal, record a short day. It opens with one buyer and one seller. Another firm's order `x` joins the buyers, and `ours` joins a microsecond later. Once the two ahead of it have traded, `ours` gets 4 of its 10, and is canceled. Each comment below is the reply, with line breaks added.

    M=127.0.0.1:8080/markets/ACME-2027-01-08
    R='Authorization: Bearer [REDACTED]'
    A='Authorization: Bearer [REDACTED]'

    curl -H "$R" $M/snapshots --json '{"seq": 0, "time": "2027-01-08T14:30:00Z", "orders": [
      {"order": "b1", "side": "buy", "price": 100, "quantity": 30},
      {"order": "s1", "side": "sell", "price": 103, "quantity": 50}]}'

    curl -H "$R" $M/feeds/a/events --json '{"events": [
      {"seq": 1, "time": "2027-01-08T14:30:01Z", "type": "add", "order": "x", "side": "buy", "price": 100, "quantity": 20},
      {"seq": 2, "time": "2027-01-08T14:30:01.000001Z", "type": "add", "order": "ours", "side": "buy", "price": 100, "quantity": 10},
      {"seq": 3, "time": "2027-01-08T14:30:02Z", "type": "trade", "order": "b1", "quantity": 30},
      {"seq": 4, "time": "2027-01-08T14:30:02Z", "type": "trade", "order": "x", "quantity": 20},
      {"seq": 5, "time": "2027-01-08T14:30:03Z", "type": "trade", "order": "ours", "quantity": 4},
      {"seq": 6, "time": "2027-01-08T14:30:09Z", "type": "cancel", "order": "ours"}]}'
    # {"new":6,"duplicate":0,"disputed":0}

As an analyst, mark `ours`, and see where it stood. Posting a snapshot and marking both get 204, with no body.

    curl -H "$A" $M/own-orders --json '{"orders": ["ours"]}'

    curl -H "$A" "$M/queue?at=2027-01-08T14:30:01.5Z"
    # {"status":"known","seq":2,"book":{"own_orders":[{"order":"ours","side":"buy","price":100,"quantity":10,
    #   "ahead":{"orders":2,"quantity":50},"behind":{"orders":0,"quantity":0}}]}}

Now ask for the fill rates, and for the move one second after each fill. `edge=1` makes two bands: the placements that joined at the front of their line, and those that had any order ahead.

    curl -H "$A" "$M/statistics?edge=1&after_ms=1000"
    # {"by":"orders_ahead","own_orders":{"marked":1,"without_placement":0},
    #  "overall":{
    #   "fill_rates":{"placements":1,"with_fills":1,"quantity":10,"filled":4,"by_count":1,"by_quantity":0.4,"left_out":{"unknown":0,"waiting":0}},
    #   "moves":[{"after_ms":1000,"fills":1,"quantity":4,"mean_gain":1.5,"left_out":{"unknown":0,"pending":0,"one_sided":0}}]},
    #  "bands":[
    #   {"from":0,"below":1,
    #    "fill_rates":{"placements":0,"with_fills":0,"quantity":0,"filled":0,"left_out":{"unknown":0,"waiting":0}},
    #    "moves":[{"after_ms":1000,"fills":0,"quantity":0,"left_out":{"unknown":0,"pending":0,"one_sided":0}}]},
    #   {"from":1,
    #    "fill_rates":{"placements":1,"with_fills":1,"quantity":10,"filled":4,"by_count":1,"by_quantity":0.4,"left_out":{"unknown":0,"waiting":0}},
    #    "moves":[{"after_ms":1000,"fills":1,"quantity":4,"mean_gain":1.5,"left_out":{"unknown":0,"pending":0,"one_sided":0}}]}]}

The fill rate is `by_quantity`, which is 40%. A second after the fill, the midpoint of the best prices was 101.5, so it gained 1.5 a unit. With a head start of 50 microseconds, `ours` would have been ahead of `x`, and filled in full:

    curl -H "$A" "$M/placements?head_start_us=50"
    # {"placements":[{"order":"ours","seq":2,"time":"2027-01-08T14:30:01.000001Z","arrived":"2027-01-08T14:30:00.999951Z",
    #   "side":"buy","price":100,"quantity":10,"ahead":{"orders":1,"quantity":30},"filled":10,"outcome":"filled","ended":"2027-01-08T14:30:02Z"}]}

## Routes
The paths for recording and analysis begin with `/markets/NAME`. Percent-encode the name, as in `EUR%2FUSD`. A market has one run of event numbers, from 1, so use a new name when they start again. It exists once it has an event or a snapshot, and its reports get 404 until then.

Times are RFC 3339, to the nanosecond, and all from the exchange's clock. Replies give them in UTC. An error is `{"error": CODE, "message": TEXT}`, and may name a `field`. A query parameter that the route doesn't take gets 400, and so does an empty one, except that an empty `prefix` or `after` counts as left out. Every parameter of a `GET` is optional, and defaults are in parentheses below.

### Recording
| Recorder's route | What it does |
|-|-|
| `POST /feeds/a/events`, `POST /feeds/b/events` | Saves a batch of events, or none of them. It replies with how many were `new`, `duplicate` or `disputed`. A feed that posts a different event under a number it has used gets 409 |
| `POST /snapshots` | Saves the book as it was at `time`, after event `seq`. List each price's orders from the front of the line. It gets 409 if it differs from one with the same number and time, or if its number and time are out of order with another's, which the message names |
| `DELETE /snapshots/SEQ/TIME` | Withdraws one snapshot, if it was wrong |
| `DELETE /snapshots/SEQ` | Withdraws all the snapshots with that number |

| An event's `type` | Its fields, besides `seq` and `time` |
|-|-|
| `add` | `order`, `side` (`buy` or `sell`), `price`, `quantity` |
| `reduce`, `trade` | `order`, and the `quantity` that's taken off it. A trade is at the waiting order's price |
| `amend` | `order`, its new `price`, and the `quantity` that it now has left |
| `cancel` | `order` |
| `other` | None. Post it for any numbered message that doesn't touch the book, so that its number isn't missing |

The best time to give a snapshot is that of event `seq`. Reports move one that's slightly off, and doubt one that's further off, by the rule in NOTES.md. Posting and withdrawing go by the time as posted.

### Analysis
| Analyst's route | What it does |
|-|-|
| `POST /own-orders` | Marks ids as the firm's, before or after their events |
| `DELETE /own-orders?order=ID` | Unmarks one. So does `DELETE /own-orders/ID`, if the market's name has no slash or `%2F`, and the id could be a market's name |
| `GET /book?at&levels` | The best `levels` prices on each side (10), each with its quantity and its line |
| `GET /queue?at` | Each of the firm's waiting orders, with what's `ahead` of it and `behind` it at its price |
| `GET /gaps?from&to` | When the book is unknown, and why |
| `GET /placements?from&to&order&after&limit&head_start_us` | Each placement: what was `ahead` when it joined, how much was `filled`, and its `outcome`, which is `filled`, `canceled`, `requeued`, `waiting` or `unknown` |
| `GET /fills?from&to&order&after&limit&after_ms&head_start_us` | Each fill, with the midpoint and the `gain` at each horizon. A move that isn't `measured` is `unknown`, `pending` (not yet recorded) or `one_sided` (no midpoint) |
| `GET /statistics?from&to&by&edge&after_ms&head_start_us` | For the placements that began in the period, fill rates and mean gains, overall and in bands of place in line |

- `at` includes that instant's events, and defaults to the end of the record. A period includes `from` and not `to`.
- A book's `status` is `known`, `unknown` with a `reason`, or `provisional` if nothing later has been recorded.
- Placements and fills come `limit` at a time (1,000). If a reply has `next`, pass it as `after`.
- `gain` is the midpoint less the fill's price for a buy, and the reverse for a sell. `mean_gain` is weighted by quantity. Repeat `after_ms` for each horizon (100, 1000, 10000 and 60000).
- `by_count` is the share of ended placements that got any fill, and `by_quantity` is the share of their quantity that was filled. A requeued placement has ended. `left_out` counts those that are `waiting` or `unknown`, and the moves that weren't measured.
- `by` is `orders_ahead` (the default) or `quantity_ahead`. Repeat `edge` for each place at which a new band begins, in rising order.
- `marked` is how many ids are marked in the market. `without_placement` is how many of those have no placement, of any outcome, that began in the period: an order that joined in a gap, came in a snapshot or joined only outside the period, or a mistyped id.

### Head starts
With `head_start_us`, `/placements`, `/fills` and `/statistics` answer as if every placement in the market had arrived that many microseconds sooner. A placement then gets the trades of the orders that it would have been ahead of. NOTES.md has the exact rules.

To compare two head starts, ask for the same period with each, and compare `overall`, since placements move between bands. Look at `mean_gain` too, since more fills may be worse ones, and at `cut_short` and `left_out`.

**It's an estimate.** Nobody reacts to our orders, and a trade that a full placement no longer needs isn't passed on. Price moves are measured on the real book.

- A placement keeps its real `seq` and `time`, which periods and pages go by, and gains `arrived`. A fill has its trade's `seq` and `time`, and `taken_from` if the trade was another firm's. A page never splits a trade's fills, so it may run over `limit`.
- `/statistics` gains `head_start`, with `us` and `cut_short`, the count of the period's placements that arrived later than was asked, because a gap or an order on the other side was in the way.

### Listing the markets
`GET /markets?prefix&after&limit` lists the names that have anything stored under them, in rising order of their bytes. Either role may call it, but a recorder gets the list that there would be if nothing were marked.

| An entry's field | What it is |
|-|-|
| `name` | The market's name, not percent-encoded |
| `last_seq` | The highest event number that either feed has posted, even if it's disputed or follows a gap |
| `last_snapshot` | The `seq` and `time` of the latest snapshot, by number and then time. The time is as posted, so it can be used to withdraw it |
| `marked` | How many ids are marked. An entry that has nothing else may be a mistyped name |

A field is left out where there's no event, no snapshot or no marked id. `prefix` keeps the names that begin with it, and case matters. `after` keeps those that come after it, and needn't be a listed name. Names come `limit` at a time (100). If more follow, the reply has `next`, which is the page's last name. Percent-encode it, and pass it as `after`.

## Limits
### Sizes
| What | Limit |
|-|-|
| A market's name, or an order's id | 1 to 64 bytes. A name gets 400 if it has a control byte, or looks like a relative path, as `a/../b` and `.\b` do |
| A price | A whole number of the market's smallest unit, within ±10¹² |
| A quantity | 1 to 10¹² |
| One post | 10,000 events, a snapshot of 200,000 orders, or 10,000 ids to mark |
| `limit` | 1 to 10,000 placements or fills, or 1 to 1,000 markets |
| `after_ms` and `edge` | 16 horizons and 64 edges |
| `head_start_us` | 0 to 1,000,000 |
| `DELETE /snapshots/SEQ` | If the snapshots hold tens of millions of orders, it gets 422 and withdraws none |

### What the record can't settle
- A snapshot's time may be off by a second at most. So an event whose time only a snapshot contradicts, by a second or less, is believed.
- A snapshot is doubted if either copy of a disputed event next to it contradicts its time, even if the snapshot is right.
- A snapshot is believed if its time fits the nearest event on each side, even where that event's only copy has a wrong time.
- Beside a lost number, a snapshot's time can be wrong by as much as the time between the recorded events around it, unnoticed. And one with too low a number can count an event twice, in a `known` book.
- If the exchange's clock runs ahead and steps back, the gap begins only at the step, and the book before it is `known`.
- A snapshot that differs from the rebuilt book wins, but doesn't take back earlier answers. `/gaps` shows it, as a gap from the last event to that snapshot.
- An event can't be withdrawn. The way out is to record the market again under a new name.
- So one stray event with a huge number sets `last_seq` for good, and leaves the end of the record unknown, though earlier instants are known. And events that one feed posts under the wrong market's name dispute the other feed's for good.
- `last_seq` doesn't show what a recorder's own feed lacks, and no route lists the marked ids.

### Time and memory
A report may take two minutes and 1 GiB. It replays from the last snapshot before the time that it asks about, so if it gets 507, ask for a shorter period. With a head start, any placement may affect another's share, so it replays the market's whole record twice, and a shorter period saves no time and little memory. A long request may get 503 while the store merges its files, and can be sent again.

| Job | Measured on four cores |
|-|-|
| Taking in events | 150,000 a second |
| `/statistics` for a day of ten million events | 8 seconds, or 14 with a head start |
| A head start on a million events and 10,000 own orders | 1 to 3 seconds, even with a million placements, or with all the events in one second |
| `/statistics` for a day of 30,000 snapshots | Under a second, or under two with a head start, even after another market was sent the largest snapshots |
| Placements that fit in memory | Half a million fit in `/statistics`, and nearly three million get 507. With a head start, two million just fit |
| A page of 1,000 markets | About 20 ms, and at most 200, in a store of 13 million events. It doesn't depend on how many events the markets have |
| Upgrading ten million orders in snapshots | 9 seconds, and half as much disk again |

## Operating it
**Take a backup before you upgrade** from a version that saved each snapshot as one row. The first start rewrites the snapshots, and requests wait meanwhile. That version can't open the data afterward.

`RECORDER_TOKENS` and `ANALYST_TOKENS` are lists of `name:token` pairs, with commas between them. Use random tokens. The server listens on `HOST` and `PORT` (127.0.0.1:8080), answers to the names in `HOSTS`, and keeps its data in `DATA` (data/). `GET /healthz` needs no token.

## What's proved, and what's only tested
A proof covers every input, and a test covers only the cases that were tried. It's proved that the quantity at each price is the sum of its orders, that an order which grows or changes price goes to the back, and that `/queue` shows exactly what's ahead of your order in the book that was rebuilt. It's also proved that a placement which a gap cut off adds nothing to a fill rate. Choosing which part of the record to replay, matching fills to placements and the last division that gives a rate are only tested, against a simple second exchange on random days. So is which orders a head start would have passed.

The proofs are about calls that return. They take the store's word for reading and writing rows, and stop before a reply is turned into JSON.

### The book and its replay
Proved:
- An event changes no order but its own, and one that shrinks keeps its place. For a given book, `/book` lists the best prices in order, each with just its line and that line's sum, and `/queue` lists each waiting own order once, with exactly what's ahead and behind.
- After a snapshot, the book is that snapshot. If the events led to any other, it's first marked unknown.
- Given the events around it, a snapshot is moved just when the rule allows, and is doubted if it still doesn't fit. A doubted one makes the book unknown, and a believed one lies between those events' true copies. If they're recorded, undisputed and in order, an error of a second or less casts no doubt, and isn't made larger.
- A known book takes an event just when it's the next number, undisputed, possible and in order, and then changes as the event's type says. Any other makes the book unknown until a snapshot.

Only tested: that storing a snapshot keeps its lines in order; finding the events and snapshots around one, checking on both sides of it, and giving it the same time in every report; where a replay starts and stops, and which rows it reads; `reason`, `provisional` and `/gaps`.

### Reports
Proved:
- A placement begins just when an own order joins a line in a known book, within the period and the page, behind all the others at its price. Each event fills or ends it as its type says, and `filled` never passes `quantity`.
- A gap marks every waiting placement `unknown`, and changes no other. A trade inside a gap is no fill.
- A move is `pending` until the replay passes its horizon, and is then taken from the midpoint of the book that stood there. An unknown book gives no gain.
- In the fill rates, an unknown or waiting placement adds only to `left_out`. Its fills count in the moves, where one that wasn't measured adds only to `left_out`.
- Each band has just the places between its edges, and their counts and quantities add up to `overall`'s. Each marked id has one of the report's placements, or counts once in `without_placement`.

Only tested: reading the marked ids; which fills a report takes, and each one's placement; that a report replays far enough, and sees a gap at the record's end; paging; and working out `by_count`, `by_quantity` and `mean_gain`.

### Head starts
Proved:
- No placement has more ahead or less filled than it really had, or more filled than its quantity. That rests on three things that are checked on every call: it passes no more than was ahead, its real trades and reductions fit the real order, and those trades add up to its real `filled`.
- The fills from one trade add up to no more than was traded, and nothing but a trade in a known book gives one.
- A placement takes all that it has room for of a trade that it's offered. A reduction takes off the same quantity or all that's left, and whichever takes the last of it ends it.
- Its way is blocked just while the book is unknown or would cross it. Given the last block, it arrives when it was asked to, or just after the block if that's later.
- The proofs of moves and of `/statistics` hold with a head start too.

Only tested: that every real placement is reported; which orders it passes; which trades it's offered, and in what order; a fill's `order`, `price` and `taken_from`; that `filled` and the rates count just those fills; `cut_short`; that 0 gives what really happened; and that the three reports agree.

### Stored data, access and the list of markets
Proved:
- No route removes or rewrites a feed's copy of an event, or changes both the record and the marks. No snapshot's first row is saved with more than 250 orders.
- An accepted batch is stored whole, and changes no other copy. An event is `new` only if it adds a number, whichever feed is first. A well-formed batch gets `event_differs` only if it contradicts itself or its feed.
- A route admits just its own roles, and just when the check of its parameters finds nothing. `GET /markets` never takes one role for the other.
- A listed `last_seq` is the highest stored number, and is left out only if there's none. A page has at most `limit` names, and one with `next` is full and ends with it. A recorder's has no `marked`.

The compiler checks that every route under `/markets` needs a role, and that marks can be read or changed only for an analyst. Every write is checked for who makes it, for snapshots' order by posted time, and for the sizes of a snapshot's other rows.

Only tested: that a refused batch saves nothing; that what's acknowledged survives a crash; that a snapshot reads back whole; finding a token's role, or a bad parameter; which markets are listed, their order and paging, `last_snapshot` and the count in `marked`; and that marks leave no other trace in a recorder's replies. That last test doesn't cover how long a reply takes, or when the disk fills.

### The tests
- Random days are compared with a plain exchange, in every field of every report, with and without head starts. They have lost, garbled, impossible, mistimed, repeated and shuffled events, and wrong or mistimed snapshots. They're small, with up to 100 steps, eight ids and five prices.
- Days with wrong times, and head starts, are also compared with what really happened.
- Simulations add races, power cuts and disk faults to every kind of write.
- Each route is tried by each kind of caller, and with stray and empty parameters.
- Scripts put the largest requests through the built server, and time one market's reports beside another's largest snapshots.
- Opening an earlier version's data was only tried by hand.
