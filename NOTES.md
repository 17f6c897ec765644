# Notes

## Rules that must always hold
1. The quantity at each price is exactly the sum of its surviving orders.
2. An order that grows or changes price goes to the back of the line. Nothing else moves an order back.
3. After a gap in both feeds, the book is unknown until the next snapshot, and no statistic is taken from an unknown book.
4. An event counts once, whichever feeds brought it, however often and in whatever order.
5. An event that was acknowledged is never lost or rewritten, and never has a higher number than its market's `last_seq`, even after a restart.
6. Only recorders can write the exchange's record, and only analysts can see the firm's orders. No reply to a recorder depends on which they are.
7. Where every event is recorded and sound, a snapshot whose time is off by a second or less opens no gap.
8. No book is shown with the wrong events in it if the record shows that a snapshot's time is wrong. Nor does any wrong time on a snapshot or a second copy give one, if every event has a true copy on one feed or the other. README.md says what the record can't settle.
9. Each marked id either has a placement in the period, or counts once in `without_placement`.
10. A head start of 0 gives what really happened. No head start gives a placement more ahead or less filled than it really had, or more filled than its quantity, and no trade gives the firm more than was really traded.
11. For one head start, a placement and its fills are the same in all three reports, whatever period, page or `order` is asked for.
12. While nothing is being changed, paging through `/markets` gives each listed name once, in order, whatever the `limit`.
13. A request with a parameter that its route doesn't take never succeeds, and changes nothing.
14. Large snapshots in one market don't slow another's reports.

## Other rules
### The record
- The exchange's word is taken on matching: a book may be crossed, and a trade may hit an order that isn't at the front. An event is impossible only if it doesn't fit its order, such as a trade of more than is left.
- A lost event may have come in the same instant as the one before it. So a gap begins at that earlier event's time and includes it, and `/gaps` lists a gap that ends just as the period begins.
- If two neighboring events' times are out of order, with no snapshot between them, neither is believed. Nor is an event that's timed outside the snapshots on either side of it. Events count as neighbors across a missing number too, and a disputed one gives its neighbor no time to go by.
- A snapshot's time has to fit both copies of the nearest recorded event on each side. If it doesn't, the snapshot is moved or else doubted.
  - It's moved to the time of event `seq` if it's timed before that, or to just ahead of event `seq` + 1 if it's timed after that. The event has to be recorded and undisputed, the move has to be a second or less, and the new time has to fit both copies of the nearest recorded event on each side of that event.
  - If it's doubted, the book is unknown on both sides of it, until a later snapshot that fits. It's also doubted if moves would put it earlier than one that comes before it, by number and posted time, and then it counts as taken at that one's time.

### Placements and fills
- All analysts share one firm's orders, and nothing expires.
- An id may be used again once its order has gone. If it's marked, all of its uses in that market are the firm's.
- A reduction that takes all of an order counts as a cancellation.
- An order that joins a line in a gap has no placement, since nobody saw its place. After the next snapshot it's in the queue and its fills are listed, but it's in no rate or mean. Trades inside a gap aren't listed.
- A placement that's waiting when a gap begins is `unknown`, even if the next snapshot still has the order. Its fills from before the gap count in the moves. Its order's trades after the gap belong to no placement, so a head start never changes them.
- A move needs a known book at the fill and at the horizon. A gap that lies wholly between them doesn't matter.

### Head starts
- A placement arrives at its `time` less the head start, after that instant's events. It's cut short by a gap, or by any order in the real book that's on the other side at or through its price, even the firm's own. It then arrives just after the last of those ended, or else when it really did. The time before the first snapshot counts as a gap. One that began by an amend moves too, and may overlap its previous one.
- It passes other firms' orders that joined its line between its arrival and its real joining, until they lose their places. `ahead` takes off those that are still in line when it really joins, at the quantity that they have then. The firm's own orders count as they really stood, even if the head start would have filled them.
- Up to what it has left, and at its own price, it gets its own trades and those of the orders that it passed. Until it really joined, it also gets other firms' trades at a worse price on its side, so `ended` may be earlier than `time`. Placements share a trade by the best price, and then by which really joined first.
- A reduction takes off the same quantity, or all that's left. A placement with nothing left is `filled` if a trade emptied it, and otherwise `canceled`, and counts in fill rates even if a gap or the record's end follows. Any other ends as it really did.
- An amend that changes the price requeues a placement even if it also shrinks it. The next placement has its real quantity, whatever a head start gave the one before.

### Requests
- A parameter that's stray or empty is refused after the caller's token and role, and before any mistake in another parameter or the body. Only the first is named. One with no `=` is empty.
