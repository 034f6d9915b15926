// The roster, which is saved in the browser.
import storage
import time
import ../rules/clock { Day, nearest_day }
import ../rules/sample { sample_roster }

pub var today: Day = current_day()

live slot = storage.slot("roster", sample_roster(@today))

pub live roster = @slot.value

fn current_day() -> Day { nearest_day(time.date(Clock.now()).day_number()) }
