// A book that follows a market's record, and knows when it can no longer be trusted.
import json { Json }
import time { Timestamp }
import ./book { Book, is_applied, is_as_listed }
import ./events { Copies, Event, Feed, Order }
import ./timing { Timing }

// Why a book is unknown.
pub type Reason =
  | no_snapshot        // There's nothing to start from yet.
  | missing_event      // Neither feed has the next number.
  | disputed_event     // The feeds disagree about it.
  | time_out_of_order  // Its time, or a snapshot's, doesn't lie between its neighbors'.
  | impossible_event   // It can't have happened to this book.
  | snapshot_mismatch  // The next snapshot shows a different book.

pub Reason is Json

// An unknown book holds no orders, so no statistic can be taken from it.
pub type Knowledge = known(Book) | unknown(Reason)

// `seq` and `time` are those of the last event or snapshot that was believed.
pub type Replay {
  pub readonly seq: Int,
  pub readonly time: Timestamp,
  pub readonly book: Knowledge,
}
  // Only a snapshot makes an unknown book known again.
  claim every pub method except [resume] {
    if old @book is :unknown(_) { @book is :unknown(_) }
  }

pub fn Replay.from_snapshot(seq: Int, time: Timestamp, orders: [Order]) -> Replay {
  claim result.time == time and result.is_at_snapshot(seq, orders)

  Replay { seq, time, book: :known(Book.of(orders)) }
}

// The book is known, and is the snapshot that lists these orders after event `seq`.
spec fn Replay.is_at_snapshot(self, seq: Int, orders: [Order]) -> Bool {
  @seq == seq and @book is :known(book) and is_as_listed(book.orders, orders)
}

// Returns the event that's stored under `seq` if it's fit to apply next, and otherwise marks the
// book unknown. `latest` is the time of whatever follows that event.
pub fn Replay.screen_event(edit self, seq: Int, copies: Copies, latest: Timestamp?) -> Event? {
  claim @seq == old @seq and @time == old @time
  claim if result is none { @book is :unknown(_) } else { identical(self, old self) }

  // No number is skipped or repeated, and no feed's word is taken against the other's.
  claim if result is some(event) {
    seq == @seq + 1 and @can_apply(event) and every feed: Feed {
      copies.from_feed(feed) is none or copies.from_feed(feed) == event
    }
  }

  // Time never runs backward, or past whatever follows.
  claim if result is some(event) and latest is some(limit) { @time <= event.time <= limit }

  // A sound event from either feed is enough.
  claim if copies.agreed() is some(event) and seq == @seq + 1 and (old self).can_apply(event) {
    if latest is none or (latest is some(limit) and event.time <= limit) { result == event }
  }

  :known(book) = @book else return none
  reason: Reason = match copies.agreed() {
    _ if seq - 1 != @seq => :missing_event
    none => :disputed_event
    some(event) if event.time < @time or (latest is some(limit) and event.time > limit) =>
      :time_out_of_order
    some(event) if not book.allows(event.action) => :impossible_event
    some(event) => return event
  }

  @book = :unknown(reason)
  none
}

fn Replay.can_apply(self, event: Event) -> Bool {
  @book is :known(book) and book.allows(event.action) and event.time >= @time
}

// Applies the event that `screen_event` has just returned.
pub fn Replay.apply(edit self, event: Event) {
  proved require @can_apply(event)
  claim @seq == old @seq + 1 and @time == event.time
  claim old @book is :known(before)
    and @book is :known(after)
    and is_applied(before.orders, after.orders, event.action)

  match edit @book {
    :known(book) => book.apply(event.action)
    :unknown(_) => panic("no event passes the screen while the book is unknown")
  }

  @seq += 1
  @time = event.time
}

// Marks the book unknown unless the events have led to exactly this snapshot.
pub fn Replay.screen_snapshot(edit self, seq: Int, orders: [Order]) {
  claim @seq == old @seq and @time == old @time
  claim if (old self).is_at_snapshot(seq, orders) {
    identical(self, old self)
  } else {
    @book is :unknown(_)
  }

  :known(book) = @book else return
  if seq != @seq {
    @book = :unknown(:missing_event)
  } else if not book.matches(orders) {
    @book = :unknown(:snapshot_mismatch)
  }
}

// Marks the book unknown if a snapshot's time is doubted. The events' times may be the wrong ones,
// so this goes for the books on both sides of the snapshot.
pub fn Replay.screen_time(edit self, timing: Timing) {
  claim @seq == old @seq and @time == old @time
  claim if timing.is_doubted { @book is :unknown(_) } else { identical(self, old self) }

  if timing.is_doubted and @book is :known(_) { @book = :unknown(:time_out_of_order) }
}

// Goes on from the snapshot that `screen_snapshot` was just given.
pub fn Replay.resume(edit self, seq: Int, time: Timestamp, orders: [Order]) {
  proved require @book is :unknown(_) or @is_at_snapshot(seq, orders)
  claim @time == time and @is_at_snapshot(seq, orders)
  claim if old @book is :known(_) { identical(@book, old @book) }

  if @book is :known(_) { @time = time } else { self = Replay.from_snapshot(seq, time, orders) }
}
