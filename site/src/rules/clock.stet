// Days and minutes, and how they're written. The whole page runs on one clock, UTC, so every day
// has 24 hours and all arithmetic is on whole minutes.
import time
import zone

pub const minutes_a_day = 1440

// A roster can reach from 1 January 2000 to 31 December 2099.
pub const first_day = 10_957
pub const last_day = 47_481

// No duty reaches this minute, even one that reports late on the last day.
pub const end_of_time = (last_day + 3) * minutes_a_day

// Both of these count from the start of 1970.
pub type Day = Int where first_day <= it <= last_day
pub type Minute = Int where 0 <= it <= end_of_time

// A length of time.
pub type Minutes = Int where 0 <= it <= end_of_time

pub fn midnight(day: Day) -> Minute { day * minutes_a_day }

pub fn nearest_day(number: Int) -> Day { number.clamp(first_day, last_day) }

pub fn date_of(day: Int) -> time.Date { time.Date.from_day_number(day) }

// Fills in a strftime pattern, such as "%a" for "Mon".
pub fn format_day(day: Int, pattern: Str) -> Text {
  zone.format(pattern, date_of(day).start_of_day())
}

pub fn day_text(day: Int) -> Text { format_day(day, "%a %-d %b") }

// Writes a time of day as crews do, in four digits.
pub fn time_text(minute: Minute) -> Text {
  "{(minute / 60 % 24).zero_pad(2)}{(minute % 60).zero_pad(2)}"
}

// After a date, four digits would look like a year.
pub fn moment_text(minute: Minute) -> Text {
  time_of_day = hours_text(minute % minutes_a_day).pad_start(5, fill: '0')
  "{day_text(minute / minutes_a_day)} at {time_of_day}"
}

pub fn hours_text(length: Minutes) -> Text { "{length / 60}:{(length % 60).zero_pad(2)}" }

// Reads "6:15", "6h15", "6h" or "6". A decimal is refused, since "6.30" could mean two things.
pub fn parse_hours(text: Str) -> Minutes? {
  spelled = text.trim().lower_ascii().replace("h", ":")
  (hours, rest) = spelled.cut(':')
  minutes = if rest is some(digits) and not digits.is_empty() { digits } else { "00" }
  if hours.size > 4 or minutes.size != 2 { return none }
  past_the_hour = try minutes.parse_digits(10)
  if past_the_hour >= 60 { return none }
  Minutes.of(try hours.parse_digits(10) * 60 + past_the_hour)
}

// Reads less than a day, which may also be written without its colon, as in "0615" or "615".
pub fn parse_time(text: Str) -> Minutes? {
  is_bare = text.size >= 3 and text.bytes.all(byte => byte.is_digit())
  minutes =
    try parse_hours(if is_bare { "{text[..text.size - 2]}:{text[text.size - 2..]}" } else { text })
  if minutes < minutes_a_day { minutes } else { none }
}
