// These tests post random days to the real server, and compare its answers with the plain exchange
// in src/model.tests, or with what really happened.
import random
import time { Timestamp }
import server/scenarios
import ./answers
import ./desk {
  ask, at_nanos, cancel, mark_own, post_timed_events, post_timed_snapshot, rows, with_server,
}
import ./events { Action }
import ./model { Tick }

with scenarios

// Posts a day in random order, with some events twice.
fn deliver(edit rng: random.Rng, day: [Tick]) {
  var ticks = copy day
  var feed_a_events = List<(Int, Timestamp, Action)>()
  var feed_b_events = List<(Int, Timestamp, Action)>()
  ticks += day.filter(tick => tick.seq % 5 == 0)
  rng.shuffle(edit ticks)
  for tick in ticks {
    action = tick.action else {
      expect post_timed_snapshot(tick.seq, at_nanos(tick.time), tick.orders).status() == 204
      continue
    }

    (on_a, on_b): (Action?, Action?) = match tick.delivery {
      :only_a => (action, none)
      :only_b => (none, action)
      :both | :mistimed(_, _) => (action, action)
      :neither => (none, none)
      :garbled_on_b => (action, cancel("garbled"))
      :replaced(untrue) => (untrue, untrue)
    }

    if on_a is some(posted) {
      feed_a_events.push((tick.seq, at_nanos(tick.time_on(:a)), posted))
    }

    if on_b is some(posted) {
      feed_b_events.push((tick.seq, at_nanos(tick.time_on(:b)), posted))
    }
  }

  half = feed_a_events.size / 2
  expect post_timed_events("a", feed_a_events[..half]).status() == 200
  expect post_timed_events("b", feed_b_events).status() == 200
  expect post_timed_events("a", feed_a_events[half..]).status() == 200
}

fn expect_every_answer_agrees(edit rng: random.Rng, posted: [Tick]) {
  with_server(() => {
    deliver(edit rng, posted)
    mark_own(model.own)
    answers.check_all(edit rng, model.as_counted(posted))
  })
}

test "every answer agrees with a plain exchange, however its record arrives" (seed: u64) {
  var rng = random.new(seed)
  expect_every_answer_agrees(edit rng, model.random_day(edit rng))
}

test "every answer agrees with a plain exchange when snapshots' times are off too" (seed: u64) {
  var rng = random.new(seed)
  day = model.random_day(edit rng)
  errors = model.small_errors + [desk.second + 1, 2 * desk.second]
  expect_every_answer_agrees(edit rng, model.with_snapshots_off(edit rng, day, errors))
}

test "every answer agrees with a plain exchange when the feeds' times differ too" (seed: u64) {
  var rng = random.new(seed)
  garbled = model.with_mistimed_copies(edit rng, model.random_day(edit rng))
  expect_every_answer_agrees(
    edit rng,
    model.with_snapshots_off(edit rng, garbled, model.small_errors),
  )
}

test "every head start's answers agree with a plain exchange on a crowded day" (seed: u64) {
  var rng = random.new(seed)
  day = model.crowded_day(edit rng)
  with_server(() => {
    deliver(edit rng, day)
    mark_own(model.own)
    for _ in 0..3 { answers.check_head_start(edit rng, model.as_counted(day)) }
  })
}

test "no head start leaves a placement worse off, or gets more than was traded" (seed: u64) {
  var rng = random.new(seed)
  day = if rng.below(4) == 0 { model.random_day(edit rng) } else { model.crowded_day(edit rng) }
  with_server(() => {
    deliver(edit rng, day)
    mark_own(model.own)
    answers.check_no_harm(day)
  })
}

// The instants on both sides of each tick.
fn instants_of(ticks: [Tick]) -> Set<Int> {
  Set.of(ticks.flat_map(tick => [tick.time - 1, tick.time]))
}

fn expect_no_wrong_book(truth: [Tick], instants: Set<Int>) {
  for time in instants {
    reply = ask("book?at={at_nanos(time)}")
    if reply.text_at("status") != "unknown" {
      expect reply.int_at("seq") == model.seq_at(truth, time)
    }
  }
}

// This and the next know none of the rules about moving a snapshot.
test "small errors in a sound day's snapshots open no gap, and lose no book or placement" (
  seed: u64,
) {
  var rng = random.new(seed)
  day = model.sound_day(edit rng)
  posted = model.with_snapshots_off(edit rng, day, model.small_errors)
  with_server(() => {
    deliver(edit rng, posted)
    mark_own(model.own)
    expect rows(ask("gaps"), "gaps", ["reason"]) == ["no_snapshot"]
    expect rows(ask("placements"), "placements", ["seq", "outcome"])
      == model.stays(day).map(stay => "{stay.seq} {stay.outcome}")
    for time in instants_of(day + posted) {
      reply = ask("book?at={at_nanos(time)}")
      if reply.text_at("status") == "unknown" {
        expect time < posted[0].time and model.seq_at(day, time) == 0
      } else {
        expect reply.int_at("seq") == model.seq_at(day, time)
      }
    }
  })
}

test "however wrong its snapshots' times are, a whole record shows no wrong book" (seed: u64) {
  var rng = random.new(seed)
  day = model.sound_day(edit rng)
  errors = model.small_errors + [desk.second + 1, 2 * desk.second, 9 * desk.second]
  posted = model.with_snapshots_off(edit rng, day, errors)
  with_server(() => {
    deliver(edit rng, posted)
    expect_no_wrong_book(day, instants_of(day + posted))
  })
}

// This compares with what really happened, and knows none of the rules about what to believe.
test "whichever time is wrong, a book that's shown has just the events up to its instant" (
  seed: u64,
) {
  var rng = random.new(seed)
  day = model.sound_day(edit rng)
  posted = model.with_wrong_time(edit rng, day)

  // If only snapshots contradict an event, by a second or less, it can't be told from a right one.
  truth = if model.could_be_sound(posted) { posted } else { day }
  with_server(() => {
    deliver(edit rng, posted)
    expect_no_wrong_book(truth, instants_of(day + posted))
  })
}

test "if each event has a true copy, no other copy's time or snapshot's gives a wrong book" (
  seed: u64,
) {
  var rng = random.new(seed)
  day = model.sound_day(edit rng)
  garbled = model.with_mistimed_copies(edit rng, day)
  posted = model.with_snapshots_off(edit rng, garbled, [0, 0, 0, 1, desk.second, 9 * desk.second])
  with_server(() => {
    deliver(edit rng, posted)
    expect_no_wrong_book(day, instants_of(day + posted))
  })
}
