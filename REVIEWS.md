# Reviews

## 2027-01-09, of 8708ce1
This review looked where the one below didn't. It found one bug, which is a wrong answer. No lost data or panic was seen. The code hasn't changed since that review, so its bug is still open too.

### Bug: beside a disputed event, a snapshot's wrong time is believed, and a later book is given as `known`
**Input.** Times are seconds after 14:30:00, and `ours` is marked. Feed a garbles one event's time, and its recorder gives a snapshot that event's time, as README.md advises.

| Posted | Time | What it is |
|-|-|-|
| Snapshot 0 | 0 | `b` buys 10 at 98, and `s` sells 10 at 102 |
| Event 1, on both feeds | 1 | `add` of `ours`, to buy 10 at 100 |
| Event 2, on both feeds | 2 | `trade` of 10 of `ours` |
| Event 3, on both feeds | 60 | `amend` of `s`, to 10 at 202 |
| Event 4 | 5 on feed a, and 61 on feed b | `other` |
| Event 5, on both feeds | 70 | `other` |
| Snapshot 4 | 5 | `b` buys 10 at 98, and `s` sells 10 at 202 |

Then ask for `/book` at second 12, and for `/statistics?after_ms=10000`.

**The right answer** is an `unknown` book, with the fill's move left out. Snapshot 4 includes event 3, which both feeds put 55 seconds after it. So the record shows that its time is wrong, and rule 8 in NOTES.md says that no book is then shown with the wrong events in it. The service does answer `unknown` if neither feed has event 4, or only feed b has. Without snapshot 4, it gives the true book, and a gain of 0.

**What the program did.** The book at second 12 is `known`, with `s` at 202, which is 48 seconds too soon. `/fills` has the move as `measured`, and `/statistics` has a `mean_gain` of 50 with nothing left out. `/gaps` has a gap only from second 2 to 5.

**It goes the other way too.** Keep snapshot 0 and events 1 and 2. Let event 3 be an `other`, at second 100 on feed a and 3 on feed b. Both feeds have the `amend` as event 4, at second 4, and an `other` as event 5, at second 200. Snapshot 2 is timed at second 100, and has `s` at 102. The book at second 12 is then `known`, with `s` still at 102, and `/gaps` has no gap from second 0 to 100.

NOTES.md also says that only the nearest event is compared with a snapshot, and that a disputed one counts against it only if both copies do. The program follows that line, so the line and rule 8 can't both stand. But NOTES.md also says that neither copy is believed, and here one copy outweighs events that both feeds agree on.

### For the owner to decide
README.md or NOTES.md allows each of these, or is silent. Each was seen.
- **With only feed a's copy of event 4, the first input above gives the same wrong book.** That may be fair, since the record then looks as if the exchange's clock stepped back.
- **`DELETE /snapshots/5?time=…` withdraws every snapshot with number 5,** and replies 204. The time belongs in the path, and the parameter is ignored. It's an easy slip, since unmarking does take `?order=`, and the service keeps no way back.
- **One recorder's mistake can spoil the other's good record for good.** Feed a had 100 sound events. Feed b posted 100 others under the same numbers, as it would with the wrong market's name, and got 200 with `disputed` 100. The book went from `known` to `unknown`, and feed b's right copies then got 409. Should a feed be able to withdraw its copies?
- **A snapshot whose number is one too low can count a trade twice.** Event 1 is lost, and event 2 trades 40 of `x`'s 100 at second 2. Snapshot 1 is timed at second 2.5, and has `x` at 60. It's moved to second 2, and `/queue` is `known` with 20 ahead of the next order, where there were 60. `x` is canceled before the next snapshot, so `/gaps` never shows it. README.md's limits mention a snapshot's time, but not its number.

### What was tried
- 4,430 random days had mistimed, wrong and withdrawn snapshots, and lost, disputed and mistimed events, often several together. Where only snapshots' times were wrong, `/book` was compared with what really happened. 39 days had wrong events in a book beside a disputed one, as in the bug. The only other differences were the lost or disputed events next to a mistimed snapshot.
- On all of those days, `/gaps`, `/queue` and each fill's moves agreed with `/book`. Pages, periods, `order` and the bands' rates agreed with the whole lists, with no head start and with three.
- Each data file was cut in half, removed and had a bit flipped, after a kill and after a clean stop. The service gave the same answers, replied 500 or refused to start. A second server on one folder was refused, a linked folder worked, and writes got 503 once the folder was replaced.
- Data that 6b21e7b, the first version, had recorded was listed, and gave the same book, queue, placements, fills and gaps.
- While both feeds posted, 1, 2, 8 and 40 analysts asked for head starts on a day of ten million events. No post was refused, or took much over 0.1 s. With 40, a quarter of the reports got 504, and one got 503.
- No report took over 3 seconds with 200,000 prices, 20,000 gaps or 20,000 snapshots in one instant. Nor did `/queue` with three million marks. `DELETE /snapshots/SEQ` withdrew 11 million orders in 2 seconds, in a store of over 15 million events, so the 422 didn't recur.
- Fractions, repeated and stray fields, bad Unicode, repeated parameters, odd paths for withdrawing, and ids that look like routes were refused or read rightly.

## 2027-01-09, of cc49cf2
One bug was found, and it's about time. No wrong answer, lost data or panic was seen.

### Bug: large snapshots in one market make another market's reports take minutes, or get 504
**Input,** on an empty service:
1. `MSFT` gets 60,000 `other` events, half a second apart, and 30,000 empty snapshots, a second apart: snapshot `2k` at second `k`. That's a day of about eight hours.
2. `NIGHT` gets 30,000 empty snapshots with number 0, a second apart.
3. `AAPL` gets snapshots with number 0, a minute apart in `time`, each of 200,000 orders with random 36-byte ids. Three seconds after each, time `GET /markets/MSFT/gaps?to=` the day's 500th second. After the second or third, that goes from 0.01 s to 1 s.
4. Then ask for `MSFT`'s whole day.

**The right answer** comes in a second or two, as it did before step 3. Nothing in `MSFT` has changed, its record is small, and `AAPL`'s snapshots are within the limits. README.md gives 14 seconds for a head start on ten million events. It warns of a slowdown only for `GET /markets`, and only of 2 to 3 seconds.

**What the program did:**

| `MSFT`'s request | Before step 3 | After it |
|-|-|-|
| `/statistics` | 0.7 s | 59 s |
| `/statistics?head_start_us=50` | 1.6 s | 504 `the request took too long` at 120 s. Sent again, it took 117 s |

It comes and goes, but it came in all five runs of these steps. The two rows are from different runs. With nothing more posted, it once passed within ten seconds, and once lasted at least four minutes. While `AAPL` went on getting events, and one such snapshot a minute, it was slow for every other minute. In a store with a 23,400-snapshot day and 1,000 small markets, one large snapshot was enough: `/gaps` went from 0.5 s to 52 s, and `/markets?limit=1000` from 0.03 s to 1.5 s. Snapshots of 30,000 orders made a short report about 10 to 20 times slower.

### For the owner to decide
README.md or NOTES.md allows each of these, or is silent. Each was seen, and could mislead someone.
- **Statistics count a book that a snapshot later shows to be wrong.** `ours` joins an empty line and is filled. The next snapshot, with no number missing, has an order for 900 at that price that no event added. `/queue` still says `known` with nothing ahead, and `/statistics` has a rate of 1 with no placement left out. Only `/gaps` shows it. Should `/statistics` say so?
- **A clock that runs ahead gives a `known` book that lacks orders.** Events 1 to 5 are timed at seconds 1, 62, 63, 4 and 5, and 2 and 3 are additions. The book at second 30 is `known` and empty, though events 4 and 5 say that both orders were there by then.
- **Beside a lost number, a snapshot's time can be wrong by much more than README.md's "small error".** Event 1 is at second 1, event 2 is lost, event 3 is at second 100, and snapshot 1 is timed at second 90. The book at second 80 is `known`, whenever event 2 really came.
- **One stray event spoils `last_seq` for good.** After events 1 to 3 and a stray 9,000,000,000, it's 9,000,000,000, as the ticket asks. A recorder that restarts from it would skip the rest of the day. Nor does it show a recorder what its own feed lacks.
- **Marks under a mistyped name can be found, but not read back.** `/markets` gives their count. No route lists the ids, and unmarking needs each one, so the name stays listed if they're forgotten.
- **A misspelled or empty parameter is ignored.** `/book?time=…` and `/book?at=` give the end of the record, and `/statistics?head_start=5` gives what really happened, all with 200. A body's unknown field gets 400.
- **A recorder sees no marks in `/markets`.** That's the open question in NOTES.md, and the program does as it says there.

### What was tried
- 3,000 random days were compared with a new model, written in Python for this review. They had ties, crossed books, reused ids, lost events and shuffled feeds. `/placements`, `/fills` and the main totals of `/statistics` agreed at seven head starts, with periods and small pages, and so did `/book`.
- 44 odd names for markets were tried in posting, listing, withdrawing and unmarking, with slashes, `%`, the routes' own words and the last Unicode character. 38,000 pairs of `prefix` and `after` all gave the right page.
- Times in the years 0 and 9999, with offsets and with a leap second; the largest `levels` and `after_ms`; and bad numbers, fields and escapes.
- Six recorders posted both feeds at once, and the server was killed, three times over. Every acknowledged event was kept and was `new` once, and `last_seq` was never too low. Strangers and the wrong role were refused.
- Full batches of events and of marks were posted among the largest snapshots, and none was refused. `DELETE /snapshots/SEQ` withdrew 30,000 empty snapshots in 2.3 s at most. The last session saw that get 422 in a store of 13 million events. The stores here were far smaller, and it didn't recur.
