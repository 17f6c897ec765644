// When a snapshot counts as taken, and whether that time can be believed.
import time { Timestamp }
import ./events { Copies, Feed, Seq }
import ./times { nanos }

// Recorders round a snapshot's time, or stamp it when it's sent. Up to this much, the events win.
const max_move = 1s

pub data Timing { time: Timestamp, is_doubted: Bool }

pub data Neighbor { seq: Int, copies: Copies }

// The recorded events on either side of a snapshot, by number, with the nearest first. It takes
// two on each side to judge a move.
pub data Neighbors { before: List<Neighbor>, after: List<Neighbor> }

// What the events say of a snapshot that was taken after event `seq`.
pub fn Timing.of(seq: Int, posted: Timestamp, neighbors: Neighbors) -> Timing {
  // It's moved just when there's an event to move it to, and is doubted if it still doesn't fit.
  claim result.time == posted or neighbors.move(seq, posted, result.time)
  claim every time: Timestamp {
    if neighbors.move(seq, posted, time) { result.time == time }
  }

  claim result.is_doubted
    == contradict(neighbors.before.get(0)?.copies, result.time, neighbors.after.get(0)?.copies)

  Neighbors { before, after } = neighbors
  if is_between(before.get(0), posted, after.get(0)) {
    return Timing { time: posted, is_doubted: false }
  }

  if agreed_time(before.get(0), seq) is some(time)
      and is_just_before(posted, time)
      and is_between(before.get(1), time, after.get(0)) {
    return Timing { time, is_doubted: false }
  }

  if agreed_time(after.get(0), seq + 1) is some(time)
      and is_just_before(time, posted)
      and is_between(before.get(0), time, after.get(1)) {
    return Timing { time, is_doubted: false }
  }

  Timing { time: posted, is_doubted: true }
}

// Whether a snapshot that was posted with the time `from` is to be moved to `to`.
spec fn Neighbors.move(self, seq: Int, from: Timestamp, to: Timestamp) -> Bool {
  (0 < nanos_between(from, to) <= 1_000_000_000
      and is_event_at(@before.get(0), seq, to)
      and not contradict(@before.get(1)?.copies, to, @after.get(0)?.copies))
    or (0 < nanos_between(to, from) <= 1_000_000_000
      and is_event_at(@after.get(0), seq + 1, to)
      and not contradict(@before.get(0)?.copies, to, @after.get(1)?.copies))
}

spec fn is_event_at(neighbor: Neighbor?, seq: Int, time: Timestamp) -> Bool {
  neighbor is some(it)
    and it.seq == seq
    and it.copies is (:only_a(event) | :only_b(event) | :both(event))
    and event.time == time
}

spec fn nanos_between(from: Timestamp, to: Timestamp) -> Int {
  (to.to_parts().0 - from.to_parts().0) * 1_000_000_000 + to.to_parts().1 - from.to_parts().1
}

// Whichever feed has the true copy of each event next to it, a snapshot that's believed counts as
// taken between those two events.
pub proof fn believed_time_is_true(
  seq: Seq,
  posted: Timestamp,
  neighbors: Neighbors,
  true_before: Feed,
  true_after: Feed,
) {
  require not Timing.of(seq, posted, neighbors).is_doubted
  claim if neighbors.before.get(0)?.copies.from_feed(true_before) is some(event) {
    event.time <= Timing.of(seq, posted, neighbors).time
  }

  claim if neighbors.after.get(0)?.copies.from_feed(true_after) is some(event) {
    Timing.of(seq, posted, neighbors).time <= event.time
  }
}

// If the events around a snapshot are recorded and in order, a clock that's off by a second or less
// casts no doubt on it, and puts it no further from when it was really `taken`.
pub proof fn small_error_is_harmless(
  seq: Seq,
  taken: Timestamp,
  posted: Timestamp,
  neighbors: Neighbors,
) {
  require -1_000_000_000 <= nanos_between(taken, posted) <= 1_000_000_000
  require neighbors.are_sound_around(seq, taken)
  claim not Timing.of(seq, posted, neighbors).is_doubted
  claim min(taken, posted) <= Timing.of(seq, posted, neighbors).time <= max(taken, posted)
}

// No number is missing or disputed, and the times rise through `taken`.
spec fn Neighbors.are_sound_around(self, seq: Int, taken: Timestamp) -> Bool {
  (every i, it in @before {
    it.seq == seq - i
      and it.copies.agreed() is some(event)
      and event.time <= (@before.get(i - 1)?.copies.agreed()?.time else taken)
  })
    and every i, it in @after {
      it.seq == seq + 1 + i
        and it.copies.agreed() is some(event)
        and event.time >= (@after.get(i - 1)?.copies.agreed()?.time else taken)
    }
}

// Keeps a snapshot from being earlier than `previous`, the time of something that comes before it.
pub fn Timing.behind(self, previous: Timestamp) -> Timing {
  claim result.time == max(@time, previous)
  claim result.is_doubted == (@is_doubted or result.time != @time)

  if @time < previous { Timing { time: previous, is_doubted: true } } else { self }
}

// No snapshot that was posted with an earlier time than the result is moved as far as `time`.
pub fn earliest_reaching(time: Timestamp) -> Timestamp {
  times.earlier_by(time, max_move.micros()) else times.first
}

// This is why the timeline need only look a second back.
pub proof fn earlier_ones_fall_short(
  seq: Seq,
  posted: Timestamp,
  neighbors: Neighbors,
  time: Timestamp,
) {
  claim if posted < earliest_reaching(time) { Timing.of(seq, posted, neighbors).time < time }
}

fn agreed_time(neighbor: Neighbor?, seq: Int) -> Timestamp? {
  if neighbor is some(it) and it.seq == seq { it.copies.agreed()?.time } else { none }
}

fn is_just_before(earlier: Timestamp, later: Timestamp) -> Bool {
  0 < nanos(later) - nanos(earlier) <= 1000 * max_move.micros()
}

fn is_between(before: Neighbor?, time: Timestamp, after: Neighbor?) -> Bool {
  claim result == not contradict(before?.copies, time, after?.copies)

  is_early = before is some(it) and it.copies.any(event => event.time > time)
  is_late = after is some(it) and it.copies.any(event => event.time < time)
  not is_early and not is_late
}

// A feed's copy of one of these events lies on the wrong side of this time. One is enough, since
// nobody can tell which of a disputed event's copies is true.
spec fn contradict(before: Copies?, time: Timestamp, after: Copies?) -> Bool {
  (before is some(copies)
      and any feed: Feed { copies.from_feed(feed) is some(event) and event.time > time })
    or (after is some(copies)
      and any feed: Feed { copies.from_feed(feed) is some(event) and event.time < time })
}
