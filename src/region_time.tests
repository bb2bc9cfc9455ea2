fn has_begun(day: Str, starts: Str, now: Str) -> Bool {
  RegionTime("America/Los_Angeles", time.parse(now) else never)
    .has_reached(time.Date.parse(day) else never, time.TimeOfDay.parse(starts) else never)
}

test "a session that has begun stays so when the clocks go back" {
  // They show 01:30 at 08:30 UTC, go back to 01:00 at 09:00, and show 01:30 again at 09:30.
  expect not has_begun("2027-11-07", "01:30", "2027-11-07T08:29:59.999Z")
  expect has_begun("2027-11-07", "01:30", "2027-11-07T{each("08:30", "09:00", "09:30")}:00Z")
}

test "a session whose time the clocks skip begins an hour later" {
  // They go from 02:00 to 03:00 at 10:00 UTC.
  expect not has_begun("2027-03-14", "02:30", "2027-03-14T10:29:59.999Z")
  expect has_begun("2027-03-14", "02:30", "2027-03-14T10:30:00Z")
}
