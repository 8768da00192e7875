// Time is counted in whole hours from midnight on 18 November.
pub type Hour = Int

pub const day = 24

// The coordinator takes over on the morning of 1 December, with files already on the road.
pub const opening = 13 * day + 9

// The winter ends at the midnight that begins 1 March.
pub const spring = 103 * day

const dawn = 6
const dusk = 20

// Returns the first hour from this one on at which a driver would set out.
pub fn daylight_from(hour: Hour) -> Hour {
  midnight = hour - hour % day
  if hour % day > dusk { midnight + day + dawn } else { max(hour, midnight + dawn) }
}

pub fn date(hour: Hour) -> Text {
  days = hour / day
  match days {
    0..=12 => "{days + 18} Nov"
    13..=43 => "{days - 12} Dec"
    44..=74 => "{days - 43} Jan"
    75..=102 => "{days - 74} Feb"
    else => "{days - 102} Mar"
  }
}

pub fn time(hour: Hour) -> Text { "{(hour % day).zero_pad(2)}:00" }

pub fn date_and_time(hour: Hour) -> Text { "{date(hour)}, {time(hour)}" }

pub fn in_days(hours: Int) -> Text { "{(F64(hours) / F64(day)).to_fixed(1)} days" }

// Whole days are given without a decimal.
pub fn in_plain_days(hours: Int) -> Text {
  if hours % day == 0 { (hours / day).with_noun("day", "days") } else { in_days(hours) }
}

pub fn roughly(hours: Int) -> Text {
  if hours < day {
    hours.with_noun("hour", "hours")
  } else {
    (hours / day).with_noun("day", "days")
  }
}

expect [1, 23, 47, 48].map(roughly) == ["1 hour", "23 hours", "1 day", "2 days"]
expect [12, 24, 36, 48].map(in_plain_days) == ["0.5 days", "1 day", "1.5 days", "2 days"]
expect [date(0), date(opening), date(44 * day - 1)] == ["18 Nov", "1 Dec", "31 Dec"]
expect [date(44 * day), date(spring - 1), date(spring)] == ["1 Jan", "28 Feb", "1 Mar"]
expect time(opening) == "09:00" and in_days(36) == "1.5 days"
expect [3, 6, 20, 21].map(daylight_from) == [6, 6, 20, 30]
