test "a time is shifted to the nanosecond, in any year, but not to before the first" {
  for (time, micros, earlier) in [
    ("2027-01-08T14:30:00.000000001Z", 0, "2027-01-08T14:30:00.000000001Z"),
    ("2027-01-08T14:30:00.000000001Z", 1, "2027-01-08T14:29:59.999999001Z"),
    ("9999-12-31T23:59:59.999999999Z", 1_000_000, "9999-12-31T23:59:58.999999999Z"),
    ("0000-01-01T00:00:01Z", 1_000_000, "0000-01-01T00:00:00Z"),
  ] {
    expect earlier_by(Timestamp.parse(time), micros) == Timestamp.parse(earlier)
  }

  expect first == Timestamp.parse("0000-01-01T00:00:00Z")
  expect earlier_by(Timestamp.parse("0000-01-01T00:00:00.000000999Z"), 1) is none
}
