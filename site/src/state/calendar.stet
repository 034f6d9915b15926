// Today's date, and which days the grid shows.
import time
import ../rules/clock { Day, Minute, first_day, last_day, midnight, minutes_a_day, nearest_day }
import ../rules/rest { Stretch }

pub const days_shown = 14

// A little of the past is shown before a day that's jumped to.
const days_before = 2

pub var today: Day = current_day()
pub var first_shown: Day = start_near(@today - days_before)
pub live last_shown: Day = @first_shown + days_shown - 1
pub live days = List.filled_by(days_shown, offset => Day(@first_shown + offset))

pub live stretch = Stretch {
  from: midnight(@first_shown),
  to: midnight(@last_shown) + minutes_a_day,
}

task follow_the_date {
  loop {
    await sleep(1m)
    @today = current_day()
  }
}

fn current_day() -> Day { nearest_day(time.date(Clock.now()).day_number()) }

fn start_near(day: Int) -> Day { day.clamp(first_day, last_day - days_shown + 1) }

pub fn shift(days: Int) { @first_shown = start_near(@first_shown + days) }

pub fn start_around(day: Day) { @first_shown = start_near(day - days_before) }

// Moves the days as little as it takes to show this one.
pub fn reveal_day(day: Day) { @first_shown = @first_shown.clamp(day - days_shown + 1, day) }

// How far across the days a minute is, from 0 to 1 if it's shown.
pub fn share_across(minute: Int) -> F64 { F64(minute - @stretch.from) / F64(@stretch.length()) }

// The pointer can't pick out a single minute, so this goes to the nearest quarter of an hour.
pub fn minute_at(share: F64) -> Minute {
  quarters = @stretch.length() / 15
  @stretch.from + (share * F64(quarters)).round().to_int_clamped(0, quarters) * 15
}
