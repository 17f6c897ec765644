// What the prelude lacks for optional values.

// The lower of those that are there.
pub fn lower<T: Ordered + Owned>(take first: T?, take second: T?) -> T? {
  claim result == old first or result == old second
  claim if old first is some(a) { result is some(it) and it <= a }
  claim if old second is some(b) { result is some(it) and it <= b }

  if first is some(a) and second is some(b) and b < a { second } else { first else second }
}

expect lower(some(1), some(2)) == 1 and lower(some(2), some(1)) == 1
expect lower(some(1), none) == 1 and lower(none, some(1)) == 1
