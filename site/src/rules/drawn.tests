// Rosters and limits for generated tests. Each row comes with what really happened on its blank days.
import ./helpers { day_zero, hour }
import ./limits { Limit }
import ./schedule { Duty, Entry, Schedule }

pub const longest_window = 28
pub const planned_days = 9

pub type Time = Int where 0 <= it < 1440
pub type Length = Int where 1 <= it < 1440
pub type Share = Int where 0 <= it <= 100
pub type WindowLength = Int where 1 <= it <= longest_window
pub type PlannedDay = Int where 0 <= it < planned_days

pub data Shift { report: Time, length: Length, flying: Share }
pub type Plan = off | leave | worked(Shift) | twice(Shift, Shift)

pub type FirstEntered = Int where -longest_window - 1 <= it <= 4
pub type Blanks = List<PlannedDay> where it.size <= 3

// The plans begin on day 0, after a month of days off. The planner's history begins at
// `first_entered`, which is often inside a window, and she has left out `blanks` too.
pub data Row { plans: [Plan; planned_days], first_entered: FirstEntered, blanks: Blanks }

fn Row.is_entered(self, day: Int) -> Bool {
  day >= @first_entered and not @blanks.any(blank => blank == day)
}

pub fn duty_of(day: Int, shift: Shift) -> Duty {
  report = hour(24 * day) + shift.report
  Duty { report, release: report + shift.length, flying: shift.length * shift.flying / 100 }
}

fn shifts_of(plan: Plan) -> List<Shift> {
  match plan {
    :off | :leave => []
    :worked(shift) => [shift]
    :twice(first, second) if first.report < second.report => [first, second]
    :twice(first, second) if second.report < first.report => [second, first]
    :twice(first, _) => [first]
  }
}

// How long after a day's midnight its last duty may end. That's the next report, but marking a day
// as off says that nothing unrecorded runs into it.
fn Row.latest_release(self, day: Int) -> Int {
  next = @plans.get(day + 1) else return if @is_entered(day) { 2880 } else { 1440 }
  if shifts_of(next).first() is some(shift) { return 1440 + shift.report }
  if @is_entered(day + 1) and not @is_entered(day) { 1440 } else { 2880 }
}

fn Row.entries_on(self, day: Int) -> List<Entry> {
  plan = @plans.get(day) else return [:off(day_zero + day)]
  if plan is :off { return [:off(day_zero + day)] }
  if plan is :leave { return [:leave(day_zero + day)] }
  shifts = shifts_of(plan)
  var entries = List<Entry>()
  for at, shift in shifts {
    room = (shifts.get(at + 1)?.report else @latest_release(day)) - shift.report
    entries.push(:duty(duty_of(day, Shift { ..shift, length: min(shift.length, room) })))
  }

  entries
}

// What really happened.
pub fn Row.real(self) -> Schedule {
  var entries = List<Entry>()
  for day in -longest_window - 1..planned_days { entries.append(@entries_on(day)) }
  Schedule.of(entries)
}

// What the planner has typed.
pub fn Row.entered(self) -> Schedule {
  Schedule.of(@real().entries.filter(entry => @is_entered(entry.day() - day_zero)))
}

pub data Figures {
  duty: Length,
  rest: Length,
  matches_duty: Bool,
  days: WindowLength,
  share: Share,
}

// One limit of each kind. The totals go by the days that can be worked, so that a long window's
// limit is still within reach.
pub fn Figures.limits(self) -> List<Limit> {
  part = min(@days, planned_days) * 1440 * @share / 100
  [
    :longest_duty(@duty),
    :rest_between(@rest, @matches_duty),
    :total(:duty, @days, part),
    :total(:flying, @days, part / 2),
    :long_rest(@days, @days * 1440 - part),
  ]
}

// A duty is seldom within all five, so a test of slack takes a few.
pub fn Figures.some_limits(self, chosen: [Bool; 5]) -> List<Limit> {
  var limits = List<Limit>()
  for at, limit in @limits() {
    if chosen[at] { limits.push(limit) }
  }

  limits
}
