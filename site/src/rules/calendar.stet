// The month is a March that begins on a Monday, and time moves through it in whole hours.

pub const day_hours = 24
pub const week_hours = 7 * day_hours
pub const month_days = 31
pub const month_hours = month_days * day_hours

const weekdays: List<Text> = ["Mon", "Tue", "Wed", "Thu", "Fri", "Sat", "Sun"]

// The hours since the month began. The last one is the midnight at which it ends.
pub type Hour = Int where 0 <= it <= month_hours
pub type HourOfDay = Int where 0 <= it < day_hours

// march(12, 9) is 09:00 on the 12th.
pub fn march(day: Int, hour_of_day: HourOfDay) -> Hour { (day - 1) * day_hours + hour_of_day }

pub fn day_of(hour: Hour) -> Int { hour / day_hours + 1 }

pub fn weekday(hour: Hour) -> Text { weekdays[hour / day_hours % 7] }

pub fn date_text(hour: Hour) -> Text {
  date = if hour == month_hours { "1 Apr" } else { "{day_of(hour)} Mar" }
  "{weekday(hour)} {date}"
}

pub fn time_text(hour: Hour) -> Text { "{(hour % day_hours).zero_pad(2)}:00" }

pub fn moment_text(hour: Hour) -> Text { "{date_text(hour)}, {time_text(hour)}" }

// Up to two days, a length of time is easier to compare with a gap if it stays in hours.
pub fn span_text(hours: Int) -> Text {
  if hours <= 2 * day_hours { return hours.with_noun("hour", "hours") }
  (days, rest) = (hours / day_hours, hours % day_hours)
  if rest == 0 { "{days} days" } else { "{days} days {rest.with_noun("hour", "hours")}" }
}

expect moment_text(0) == "Mon 1 Mar, 00:00"
expect moment_text(march(12, 9)) == "Fri 12 Mar, 09:00"
expect moment_text(march(31, 23)) == "Wed 31 Mar, 23:00"
expect moment_text(month_hours) == "Thu 1 Apr, 00:00"
expect span_text(1) == "1 hour" and span_text(48) == "48 hours"
expect span_text(49) == "2 days 1 hour" and span_text(72) == "3 days"
