// What the prelude lacks for optional values.

// The lower of those that are there.
pub fn lower<T: Ordered + Owned>(take first: T?, take second: T?) -> T? {
  if first is some(a) and second is some(b) and b < a { second } else { first else second }
}

expect lower(some(1), some(2)) == 1 and lower(some(2), some(1)) == 1
expect lower(some(1), none) == 1 and lower(none, some(1)) == 1
