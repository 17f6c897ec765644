# Notes

## Open questions about the spec
- **How does an order grow or change price?** The spec lists no event that does either, but has a rule for both. There's an `amend` event for it. There's also an `other` event, so that a numbered message that doesn't touch the book isn't taken for a gap.
- **What if the two feeds disagree?** Neither copy is believed, and the number counts as a gap. So does an event that can't be true, such as a trade of more than the order has left.
- **What if a snapshot differs from the rebuilt book, with no gap before it?** The snapshot wins. Nothing says where the rebuilt book went wrong, so it's unknown only from its last event to that snapshot, and earlier answers stand. So if a feed's only copy of an addition says 500 for 5, an order behind it is in the statistics with 500 ahead. The alternative is to make the whole stretch since the last snapshot unknown.
- **What if a snapshot's time contradicts the events?** Neither is believed, so the book is unknown until a later snapshot that fits. If a recorder rounds every snapshot's time, much of a busy day is unknown. The alternative is to ignore such a snapshot, and take the events' word.
- **What if the exchange's clock runs ahead for several events, and then steps back?** That happens at a leap second too. Only neighbors' times are compared, so the gap begins at the step, and the book before it is `known` for instants that later events also claim. The alternative is to make all of those instants unknown, and then one garbled time could blank the whole stretch between two snapshots.
- **Can a wrong event be withdrawn?** Not now (rule 5). One stray event with a huge number leaves the end of the record unknown for good, though earlier instants are known. The alternative is a route that withdraws one feed's copy.
- **Should `left_out` count the orders that have no placement?** It doesn't count those that joined inside a gap or came in the first snapshot, so it can be 0 when some of the firm's fills are in no statistic. The alternative is a count in `overall` alone, since they have no band.
- **Is a market empty before event 1?** Orders may be carried over from the day before, so that isn't assumed. The book is unknown until the first snapshot, which may be an empty one at number 0.
- **What's the "price movement" after a fill?** Here it's the midpoint of the best prices some time later, against the fill's price, and is positive if that's in the firm's favor.

## Rules that must always hold
1. The quantity at each price is exactly the sum of its surviving orders.
2. An order that grows or changes price goes to the back of the line. Nothing else moves an order back.
3. After a gap in both feeds, the book is unknown until the next snapshot, and no statistic is taken from an unknown book.
4. An event counts once, whichever feeds brought it, however often and in whatever order.
5. An event that was acknowledged is never lost or rewritten.
6. Only recorders can write the exchange's record, and only analysts can see the firm's orders. No reply to a recorder depends on which they are.

## Other rules
- A lost event may have come in the same instant as the one before it, so a gap begins at that earlier event's time, and includes it.
- If two neighboring events' times are out of order, with no snapshot between them, neither is believed. Nor is an event that's timed outside the snapshots on either side of it. Events count as neighbors across a missing number too, and a disputed one gives its neighbor no time to go by.
- If a snapshot's time is out of order with the nearest recorded event on either side, the book is unknown on both sides of it, until a later snapshot that fits. A disputed event counts against it only if both copies do.
- `/gaps` lists a gap that ends just as the period begins, since a lost event may have come in that instant.
- An order that joins a line while the book is unknown has no placement, since nobody saw its place. After the next snapshot it's in the queue and its fills are listed, but it's in no statistic. Trades inside a gap aren't listed.
- A placement that's waiting when a gap begins is left out of fill rates, even if the next snapshot still has the order. Its fills from before the gap still count toward price movements.
- A price movement needs a known book at the fill and at the horizon. A gap that lies wholly between them doesn't matter.
- `by_count` is the share of ended placements that got any fill, and `by_quantity` the share of their quantity that was filled. A requeued placement counts as ended. `mean_gain` is weighted by quantity.
- A reduction that takes all of an order counts as a cancellation.
- The exchange's word is taken on matching: a book may be crossed, and a trade may hit an order that isn't at the front.
- An id may be used again once its order has gone. If it's marked as the firm's, all of its uses in that market are.
- All analysts share one firm's orders, and nothing expires.
