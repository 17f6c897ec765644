// When a snapshot counts as taken, and whether that time can be believed.
import time { Timestamp }
import ./events { Copies, Feed }

pub data Timing { time: Timestamp, is_doubted: Bool }

// The recorded events on either side of a snapshot, by number.
pub data Neighbors { before: Copies?, after: Copies? }

pub fn Timing.of(posted: Timestamp, neighbors: Neighbors) -> Timing {
  claim result.time == posted
    and result.is_doubted == contradict(neighbors.before, posted, neighbors.after)

  Timing { time: posted, is_doubted: not is_between(neighbors.before, posted, neighbors.after) }
}

fn is_between(before: Copies?, time: Timestamp, after: Copies?) -> Bool {
  is_early = before is some(copies) and copies.all(event => event.time > time)
  is_late = after is some(copies) and copies.all(event => event.time < time)
  not is_early and not is_late
}

// No feed's copy of one of these events lies on its own side of this time.
spec fn contradict(before: Copies?, time: Timestamp, after: Copies?) -> Bool {
  (before is some(copies) and every feed: Feed {
    if copies.from_feed(feed) is some(event) { event.time > time } else { true }
  })
    or (after is some(copies) and every feed: Feed {
      if copies.from_feed(feed) is some(event) { event.time < time } else { true }
    })
}
