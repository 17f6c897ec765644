// When a snapshot counts as taken, and whether that time can be believed.
import time { Timestamp }
import ./events { Copies, Feed }

// Recorders round a snapshot's time, or stamp it when it's sent. Up to this much, the events win.
const max_move = 1s

pub data Timing { time: Timestamp, is_doubted: Bool }

pub data Neighbor { seq: Int, copies: Copies }

// The recorded events on either side of a snapshot, by number, with the nearest first. It takes
// two on each side to judge a move.
pub data Neighbors { before: List<Neighbor>, after: List<Neighbor> }

// What the events say of a snapshot that was taken after event `seq`.
pub fn Timing.of(seq: Int, posted: Timestamp, neighbors: Neighbors) -> Timing {
  Neighbors { before, after } = neighbors
  if is_between(before.get(0), posted, after.get(0)) {
    return Timing { time: posted, is_doubted: false }
  }

  if agreed_time(before.get(0), seq) is some(time)
      and is_just_before(posted, time)
      and is_between(before.get(1), time, after.get(0)) {
    return Timing { time, is_doubted: false }
  }

  if agreed_time(after.get(0), seq + 1) is some(time)
      and is_just_before(time, posted)
      and is_between(before.get(0), time, after.get(1)) {
    return Timing { time, is_doubted: false }
  }

  Timing { time: posted, is_doubted: true }
}

// Keeps a snapshot from being earlier than `previous`, the time of something that comes before it.
pub fn Timing.behind(self, previous: Timestamp) -> Timing {
  if @time < previous { Timing { time: previous, is_doubted: true } } else { self }
}

// No snapshot that was posted with an earlier time than the result is moved as far as `time`.
pub fn earliest_reaching(time: Timestamp) -> Timestamp { Timestamp.of(time.moment() - max_move) }

fn agreed_time(neighbor: Neighbor?, seq: Int) -> Timestamp? {
  if neighbor is some(it) and it.seq == seq { it.copies.agreed()?.time } else { none }
}

fn is_just_before(earlier: Timestamp, later: Timestamp) -> Bool {
  (seconds, nanos) = earlier.to_parts()
  earlier < later and later.to_parts() <= (seconds + max_move.seconds(), nanos)
}

fn is_between(before: Neighbor?, time: Timestamp, after: Neighbor?) -> Bool {
  claim result == not contradict(before?.copies, time, after?.copies)

  is_early = before is some(it) and it.copies.all(event => event.time > time)
  is_late = after is some(it) and it.copies.all(event => event.time < time)
  not is_early and not is_late
}

// No feed's copy of one of these events lies on its own side of this time.
spec fn contradict(before: Copies?, time: Timestamp, after: Copies?) -> Bool {
  (before is some(copies) and every feed: Feed {
    if copies.from_feed(feed) is some(event) { event.time > time } else { true }
  })
    or (after is some(copies) and every feed: Feed {
      if copies.from_feed(feed) is some(event) { event.time < time } else { true }
    })
}
