# Reviews

## 2027-01-09, of cc49cf2
One bug was found, and it's about time. No wrong answer, lost data or panic was seen.

### Bug: large snapshots in one market make another market's reports take minutes, or get 504
**Input,** on an empty service:
1. `MSFT` gets 60,000 `other` events, half a second apart, and 30,000 empty snapshots, a second apart: snapshot `2k` at second `k`. That's a day of about eight hours.
2. `NIGHT` gets 30,000 empty snapshots with number 0, a second apart.
3. `AAPL` gets snapshots with number 0, a minute apart in `time`, each of 200,000 orders with random 36-byte ids. Three seconds after each, time `GET /markets/MSFT/gaps?to=` the day's 500th second. After the second or third, that goes from 0.01 s to 1 s.
4. Then ask for `MSFT`'s whole day.

**The right answer** comes in a second or two, as it did before step 3. Nothing in `MSFT` has changed, its record is small, and `AAPL`'s snapshots are within the limits. README.md gives 14 seconds for a head start on ten million events. It warns of a slowdown only for `GET /markets`, and only of 2 to 3 seconds.

**What the program did:**

| `MSFT`'s request | Before step 3 | After it |
|-|-|-|
| `/statistics` | 0.7 s | 59 s |
| `/statistics?head_start_us=50` | 1.6 s | 504 `the request took too long` at 120 s. Sent again, it took 117 s |

It comes and goes, but it came in all five runs of these steps. The two rows are from different runs. With nothing more posted, it once passed within ten seconds, and once lasted at least four minutes. While `AAPL` went on getting events, and one such snapshot a minute, it was slow for every other minute. In a store with a 23,400-snapshot day and 1,000 small markets, one large snapshot was enough: `/gaps` went from 0.5 s to 52 s, and `/markets?limit=1000` from 0.03 s to 1.5 s. Snapshots of 30,000 orders made a short report about 10 to 20 times slower.

### For the owner to decide
README.md or NOTES.md allows each of these, or is silent. Each was seen, and could mislead someone.
- **Statistics count a book that a snapshot later shows to be wrong.** `ours` joins an empty line and is filled. The next snapshot, with no number missing, has an order for 900 at that price that no event added. `/queue` still says `known` with nothing ahead, and `/statistics` has a rate of 1 with no placement left out. Only `/gaps` shows it. Should `/statistics` say so?
- **A clock that runs ahead gives a `known` book that lacks orders.** Events 1 to 5 are timed at seconds 1, 62, 63, 4 and 5, and 2 and 3 are additions. The book at second 30 is `known` and empty, though events 4 and 5 say that both orders were there by then.
- **Beside a lost number, a snapshot's time can be wrong by much more than README.md's "small error".** Event 1 is at second 1, event 2 is lost, event 3 is at second 100, and snapshot 1 is timed at second 90. The book at second 80 is `known`, whenever event 2 really came.
- **One stray event spoils `last_seq` for good.** After events 1 to 3 and a stray 9,000,000,000, it's 9,000,000,000, as the ticket asks. A recorder that restarts from it would skip the rest of the day. Nor does it show a recorder what its own feed lacks.
- **Marks under a mistyped name can be found, but not read back.** `/markets` gives their count. No route lists the ids, and unmarking needs each one, so the name stays listed if they're forgotten.
- **A misspelled or empty parameter is ignored.** `/book?time=…` and `/book?at=` give the end of the record, and `/statistics?head_start=5` gives what really happened, all with 200. A body's unknown field gets 400.
- **A recorder sees no marks in `/markets`.** That's the open question in NOTES.md, and the program does as it says there.

### What was tried
- 3,000 random days were compared with a new model, written in Python for this review. They had ties, crossed books, reused ids, lost events and shuffled feeds. `/placements`, `/fills` and the main totals of `/statistics` agreed at seven head starts, with periods and small pages, and so did `/book`.
- 44 odd names for markets were tried in posting, listing, withdrawing and unmarking, with slashes, `%`, the routes' own words and the last Unicode character. 38,000 pairs of `prefix` and `after` all gave the right page.
- Times in the years 0 and 9999, with offsets and with a leap second; the largest `levels` and `after_ms`; and bad numbers, fields and escapes.
- Six recorders posted both feeds at once, and the server was killed, three times over. Every acknowledged event was kept and was `new` once, and `last_seq` was never too low. Strangers and the wrong role were refused.
- Full batches of events and of marks were posted among the largest snapshots, and none was refused. `DELETE /snapshots/SEQ` withdrew 30,000 empty snapshots in 2.3 s at most. The last session saw that get 422 in a store of 13 million events. The stores here were far smaller, and it didn't recur.
