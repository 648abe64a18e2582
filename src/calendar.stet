// Days, and lengths of time as people write them.
import time
import zone
import ./names
import ./quantities { Invalid, leading_number }

// A day is counted from the first day of the planned week, which is 0.
pub type Day = Int
pub const days_in_week = 7

// These ranges only keep sums from overflowing. Each is beyond any real kitchen.
pub type Days = Int where 0 <= it <= 1_000_000
pub type Minutes = Int where 0 <= it <= 1_000_000

pub type Weekday = monday | tuesday | wednesday | thursday | friday | saturday | sunday

pub data Calendar { start: time.Date }

pub fn Calendar.day_of(self, date: time.Date) -> Day { time.days_between(@start, date) }

pub fn Calendar.day_named(self, weekday: Weekday) -> Day {
  (Int(weekday) + 1 - @start.weekday()).floor_mod(days_in_week)
}

// Returns a date such as "Sun Jan 10", or "Mar 1, 2026" if it's over half a year away.
pub fn Calendar.text(self, day: Day) -> Text {
  @format(if day.abs() <= 182 { "%a %b %-d" } else { "%b %-d, %Y" }, day)
}

pub fn Calendar.weekday(self, day: Day) -> Text { @format("%A", day) }

pub fn Calendar.format(self, pattern: Str, day: Day) -> Text {
  zone.format(pattern, @date(day).start_of_day())
}

pub fn Calendar.date(self, day: Day) -> time.Date {
  @start.plus_days(day) else panic("a printed day is near a date that was entered")
}

pub fn Calendar.next_week(self) -> Calendar { Calendar { start: @date(days_in_week) } }

pub fn read_date(text: Str) -> time.Date {
  time.Date.parse(text)
    else fail Invalid { message: "expected a date such as 2027-01-31, not \"{text}\"" }
}

pub fn read_days(text: Str) -> Days {
  days_in(text) else fail Invalid {
    message: "expected whole days, weeks, months or years, such as 3 days, not \"{text}\"",
  }
}

fn days_in(text: Str) -> Days? {
  (digits, unit) = text.cut(' ')
  count = try Days.of(try digits.parse_digits(10))
  match names.singular(names.key(try unit)) {
    "day" => count
    "week" => Days.of(count * 7)
    "month" => Days.of(count * 30)
    "year" => Days.of(count * 365)
    else => none
  }
}

pub fn read_minutes(text: Str) -> Minutes {
  minutes_in(text) else fail Invalid {
    message: "expected a time such as 30 minutes or 1 hour 15 minutes, not \"{text}\"",
  }
}

fn minutes_in(text: Str) -> Minutes? {
  var rest: Text = text, total = 0.0
  loop {
    (number, after_number) = try leading_number(rest)
    (unit, after_unit) = after_number.cut(' ')
    total += match names.singular(names.key(unit)) {
      "minute" | "min" => number
      "hour" | "hr" => number * 60.0
      else => return none
    }

    rest = after_unit else break
  }

  if (total - total.round()).abs() > 0.000001 { return none }
  Minutes.of(try total.round().to_int())
}

pub fn minutes_text(minutes: Minutes) -> Text {
  if minutes < 60 { return "{minutes} min" }
  if minutes % 60 == 0 { "{minutes / 60} hr" } else { "{minutes / 60} hr {minutes % 60} min" }
}
