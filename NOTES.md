# Notes

## Rules that must always hold
1. The quantity at each price is exactly the sum of its surviving orders.
2. An order that grows or changes price goes to the back of the line. Nothing else moves an order back.
3. After a gap in both feeds, the book is unknown until the next snapshot, and no statistic is taken from an unknown book.
4. An event counts once, whichever feeds brought it, however often and in whatever order.
5. An event that was acknowledged is never lost or rewritten.
6. Only recorders can write the exchange's record, and only analysts can see the firm's orders. No reply to a recorder depends on which they are.
7. Where every event is recorded and sound, a snapshot whose time is off by a second or less opens no gap.
8. If the record shows that a snapshot's time is wrong, no book is shown with the wrong events in it. README.md's limits say what the record can't settle.
9. Each marked id either has a placement in the period, or counts once in `without_placement`.
10. A head start of 0 gives what really happened. No head start gives a placement more ahead or less filled than it really had, or more filled than its quantity.
11. With a head start, no trade gives the firm more than was really traded.
12. For one head start, a placement and its fills are the same in all three reports, whatever period, page or `order` is asked for.
13. While nothing is being changed, paging through `/markets` gives each listed name once, in order, whatever the `limit`.
14. No event that was acknowledged has a higher number than its market's `last_seq`, also after a restart.
15. If every event has a true copy on one feed or the other, no wrong time on a second copy or on a snapshot gives a book with the wrong events in it.
16. A request with a parameter that its route doesn't take never succeeds, and changes nothing.
17. Large snapshots in one market don't slow another's reports.

## Other rules
- An order grows or changes price by an `amend` event. An `other` event keeps a numbered message that doesn't touch the book from being taken for a gap.
- A market isn't assumed to be empty before event 1, since orders may be carried over. The book is unknown until the first snapshot, which may be an empty one at number 0.
- If the two feeds disagree, neither copy is believed, and the number counts as a gap. So does an event that can't be true, such as a trade of more than the order has left.
- An event can't be withdrawn. So a stray one with a huge number leaves the end of the record unknown for good, though earlier instants are known.
- If a snapshot differs from the rebuilt book, with no gap before it, the snapshot wins. The book is unknown only from its last event to that snapshot, and earlier answers stand.
- A lost event may have come in the same instant as the one before it, so a gap begins at that earlier event's time, and includes it.
- If two neighboring events' times are out of order, with no snapshot between them, neither is believed. Nor is an event that's timed outside the snapshots on either side of it. Events count as neighbors across a missing number too, and a disputed one gives its neighbor no time to go by.
- Only neighbors' times are compared. So if the exchange's clock runs ahead for several events and then steps back, the gap begins at the step, and the book before it is `known`.
- A snapshot that's timed before event `seq` counts as taken at that event's time. One that's timed after event `seq` + 1 counts as taken at that event's time, just ahead of it. That event has to be recorded and undisputed, the move has to be a second or less, and the new time has to fit the nearest recorded event on each side of that event. So an event whose time only a snapshot contradicts, by a second or less, is believed.
- Any other snapshot whose time is out of order with the nearest recorded event on either side is doubted: the book is unknown on both sides of it, until a later snapshot that fits. A disputed event counts against a snapshot's time, or the time that it would be moved to, if either copy does. So a good snapshot is sometimes doubted.
- If moves would put a snapshot at an earlier time than one that comes before it, by number and posted time, it's doubted, and counts as taken at that one's time.
- Every report goes by a snapshot's moved time, and still compares it with the rebuilt book. Posting, its refusals and withdrawing go by the time as posted.
- `/gaps` lists a gap that ends just as the period begins, since a lost event may have come in that instant.
- An order that joins a line while the book is unknown has no placement, since nobody saw its place. After the next snapshot it's in the queue and its fills are listed, but it's in no rate or mean. Trades inside a gap aren't listed.
- `left_out` counts only placements and their moves. A marked id with no placement that began in the period counts in `without_placement`, whether it joined in a gap, came in a snapshot, joined only outside the period or never appeared. A placement that's `waiting` or `unknown` is still a placement.
- A placement that's waiting when a gap begins is left out of fill rates, even if the next snapshot still has the order. Its fills from before the gap still count toward price movements.
- A price movement is the midpoint of the best prices some time after a fill, against the fill's price, and is positive in the firm's favor. It needs a known book at the fill and at the horizon. A gap that lies wholly between them doesn't matter.
- `by_count` is the share of ended placements that got any fill, and `by_quantity` the share of their quantity that was filled. A requeued placement counts as ended. `mean_gain` is weighted by quantity.
- A reduction that takes all of an order counts as a cancellation.
- The exchange's word is taken on matching: a book may be crossed, and a trade may hit an order that isn't at the front.
- An id may be used again once its order has gone. If it's marked as the firm's, all of its uses in that market are.
- All analysts share one firm's orders, and nothing expires.
- A parameter that's stray or empty is refused after the caller's token and role, and before any mistake in another parameter or the body. Only the first is named. One with no `=` is empty.
- A head start is cut short by the real book, so the firm's own order on the other side is in the way as any other is. The time before the first snapshot counts as a gap.
- With a head start, `ahead` takes off only the passed orders that are still in line when the placement really joins, at the quantity that they have then. The firm's own orders count as they really stood, even if the head start would have filled them.
- A head start can fill a placement before it really joined, so `ended` may be earlier than `time`. One that's emptied before a gap or the record's end isn't `unknown` or `waiting`, and counts in fill rates.
- An amend that changes the price requeues a placement even if it also shrinks it. The next placement has its real quantity, whatever a head start gave the one before.
- An order's trades after a gap belong to no placement, so they're listed as they were, even if a head start had filled its placement before the gap.
- A recorder's `/markets` is the list that there would be if nothing were marked. It has no `marked`, and a name that has only marks isn't listed, takes no place on a page and causes no `next`.
- `last_snapshot` has the instant that was posted, even if reports move or doubt it. It's written in UTC, as all times are.
