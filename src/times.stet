// Arithmetic on the record's times. The library's is on Moments, which drop the nanoseconds, so
// code that measures or shifts a time does it here.
import time { Timestamp }

const billion = 1_000_000_000

// The first time that can be written.
pub const first = Timestamp.of(Moment.from_seconds(-62_167_219_200))

// Nanoseconds since 1970. To see how far apart two times are, compare these, which can't overflow.
pub fn nanos(time: Timestamp) -> i128 {
  (seconds, fraction) = time.to_parts()
  i128(seconds) * billion + fraction
}

// The claims on horizons share `nanos` with the code, so it has claims of its own.
pub proof fn nanos_count_time(a: Timestamp, b: Timestamp, count: Int) {
  claim nanos(Timestamp.from_nanos(count)) == count
  claim (a <= b) == (nanos(a) <= nanos(b))
}

// The time that's `micros` microseconds before this one, or none if that's before `first`.
pub fn earlier_by(time: Timestamp, micros: Size) -> Timestamp? {
  claim if result is some(earlier) {
    nanos(earlier) == nanos(time) - 1000 * micros
  } else {
    nanos(time) - 1000 * micros < nanos(first)
  }

  // `from_stand_in` undoes `to_parts`. `from_nanos` won't do, since an Int of them only reaches the
  // years 1678 to 2262.
  (seconds, fraction) = time.to_parts()
  shifted = fraction - 1000 * micros
  Timestamp.from_stand_in((seconds + shifted.floor_div(billion), shifted.floor_mod(billion)))
}
