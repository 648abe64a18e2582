expect read_days("0 days") == 0 and read_days("1 Day") == 1 and read_days("2 weeks") == 14
expect read_days("3 months") == 90 and read_days("1 year") == 365
expect read_minutes("45 min") == 45 and read_minutes("1 1/2 hours") == 90
expect read_minutes("1 hour 15 minutes") == 75

test "a length of time needs a known unit and a sensible number" {
  expect read_days(each("3", "-1 days", "1.5 days", "12 hours", "999999 years")) fails Invalid {
    ..,
  }

  expect read_minutes(each("30", "1 hour 15", "0.5 min", "2 days", "99999 hr")) fails Invalid { .. }
}

test "printed minutes read back" (minutes: Minutes) {
  expect read_minutes(minutes_text(minutes)) == minutes
}

test "a weekday is the one in the seven days from the start" {
  calendar = Calendar { start: read_date("2026-12-30") }
  expect calendar.text(calendar.day_named(:wednesday)) == "Wed Dec 30"
  expect calendar.text(calendar.day_named(:sunday)) == "Sun Jan 3"
  expect calendar.day_named(:tuesday) == 6
  expect calendar.day_of(read_date("2026-12-28")) == -2
  expect read_date("2027-02-29") fails Invalid { .. }
}
