// Which days the grid shows.
import ../rules/clock { Day, first_day, last_day }
import ./store

pub const days_shown = 14

// A little of the past is shown before a day that's jumped to.
const days_before = 2

pub var first_shown: Day = start_near(store.today - days_before)
pub live last_shown: Day = @first_shown + days_shown - 1
pub live days = List.filled_by(days_shown, offset => Day(@first_shown + offset))

fn start_near(day: Int) -> Day { day.clamp(first_day, last_day - days_shown + 1) }

pub fn shift(days: Int) { @first_shown = start_near(@first_shown + days) }

pub fn start_around(day: Day) { @first_shown = start_near(day - days_before) }

// Moves the days as little as it takes to show this one.
pub fn reveal_day(day: Day) { @first_shown = @first_shown.clamp(day - days_shown + 1, day) }
