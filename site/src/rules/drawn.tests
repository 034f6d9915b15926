// Rosters and limits for generated tests. Each row comes with what really happened on its blank
// days.
import random { Rng }
import ./helpers { day_zero, hour }
import ./limits { Limit }
import ./margin { DelayKind }
import ./roster { Person, Roster }
import ./schedule { Duty, Entry, Schedule }

pub const longest_window = 28
pub const planned_days = 9

pub type Time = Int where 0 <= it < 1440
pub type Length = Int where 1 <= it < 1440
pub type Share = Int where 0 <= it <= 100
pub type WindowLength = Int where 1 <= it <= longest_window
pub type PlannedDay = Int where 0 <= it < planned_days

pub data Shift { report: Time, length: Length, flying: Share }
pub type Plan = off | leave | worked(Shift) | twice(Shift, Shift)

pub type FirstEntered = Int where -longest_window - 1 <= it <= 4
pub type Blanks = List<PlannedDay> where it.size <= 3

// The plans begin on day 0, after a month of days off. The planner's history begins at
// `first_entered`, which is often inside a window, and she has left out `blanks` too.
pub data Row { plans: [Plan; planned_days], first_entered: FirstEntered, blanks: Blanks }

fn Row.is_entered(self, day: Int) -> Bool {
  day >= @first_entered and not @blanks.any(blank => blank == day)
}

pub fn duty_of(day: Int, shift: Shift) -> Duty {
  report = hour(24 * day) + shift.report
  Duty { report, release: report + shift.length, flying: shift.length * shift.flying / 100 }
}

fn shifts_of(plan: Plan) -> List<Shift> {
  match plan {
    :off | :leave => []
    :worked(shift) => [shift]
    :twice(first, second) if first.report < second.report => [first, second]
    :twice(first, second) if second.report < first.report => [second, first]
    :twice(first, _) => [first]
  }
}

// How long after a day's midnight its last duty may end. Only the next report stops it.
fn Row.latest_release(self, day: Int) -> Int {
  next = @plans.get(day + 1) else return 2880
  1440 + (shifts_of(next).first()?.report else 1440)
}

fn Row.entries_on(self, day: Int) -> List<Entry> {
  plan = @plans.get(day) else return [:off(day_zero + day)]
  if plan is :off { return [:off(day_zero + day)] }
  if plan is :leave { return [:leave(day_zero + day)] }
  shifts = shifts_of(plan)
  var entries = List<Entry>()
  for at, shift in shifts {
    room = (shifts.get(at + 1)?.report else @latest_release(day)) - shift.report
    entries.push(:duty(duty_of(day, Shift { ..shift, length: min(shift.length, room) })))
  }

  entries
}

// What really happened.
pub fn Row.real(self) -> Schedule {
  var entries = List<Entry>()
  for day in -longest_window - 1..planned_days { entries.append(@entries_on(day)) }
  Schedule.of(entries)
}

// What the planner has typed.
pub fn Row.entered(self) -> Schedule {
  Schedule.of(@real().entries.filter(entry => @is_entered(entry.day() - day_zero)))
}

pub data Figures {
  duty: Length,
  rest: Length,
  matches_duty: Bool,
  days: WindowLength,
  share: Share,
}

// One limit of each kind. The totals go by the days that can be worked, so that a long window's
// limit is still within reach.
pub fn Figures.limits(self) -> List<Limit> {
  part = min(@days, planned_days) * 1440 * @share / 100
  [
    :longest_duty(@duty),
    :rest_between(@rest, @matches_duty),
    :total(:duty, @days, part),
    :total(:flying, @days, part / 2),
    :long_rest(@days, @days * 1440 - part),
  ]
}

pub data Case { row: Row, figures: Figures, kind: DelayKind, chosen: [Bool; 5] }

// A duty is seldom within all five limits, so a test of slack takes a few.
pub fn Case.some_limits(self) -> List<Limit> {
  var limits = List<Limit>()
  for at, limit in @figures.limits() {
    if @chosen[at] { limits.push(limit) }
  }

  limits
}

// Stet draws values at the ends of their ranges, which finds ties. But those duties are rarely just
// inside a limit, so a test also gets some likelier cases from a seed.
pub data Draw { extreme: Case, seed: u32 }

pub fn Draw.case(self, number: Int) -> Case {
  if number == 0 { return @extreme }
  var rng = random.stream(@seed, number)
  var plans = [Plan.off; planned_days]
  for edit plan in plans { plan = likely_plan(edit rng) }
  var blanks = List<PlannedDay>()
  for _ in 0..rng.below(3) { blanks.push(rng.below(planned_days)) }
  first_entered = if rng.chance(0.5) { -longest_window - 1 } else { rng.between(-8, 2) }
  figures = Figures {
    duty: rng.between(8, 20) * 60,
    rest: rng.between(2, 14) * 60,
    matches_duty: rng.chance(0.5),
    days: if rng.chance(0.8) { rng.between(1, 7) } else { rng.between(8, longest_window) },
    share: rng.between(20, 80),
  }

  var chosen = [false; 5]
  for _ in 0..2 { chosen[rng.below(5)] = true }
  kind: DelayKind = if rng.chance(0.5) { :ground } else { :air }
  Case { row: Row { plans, first_entered, blanks }, figures, kind, chosen }
}

const flights: List<Text> = ["", "RC1", "rc 1", "RC1", "RC2"]

// Four people in one role, whose duties have few names and so are often on one flight.
pub fn Draw.roster(self, number: Int) -> Roster {
  var rng = random.stream(@seed, 1000 + number)
  var people = List<Person>()
  for row in 0..4 {
    var entries = @case(number * 4 + row).row.entered().entries
    for edit entry in entries {
      if edit entry is :duty(duty) { duty.flight = flights[rng.below(flights.size)] }
    }

    people.push(Person { id: row + 1, name: "", role: "", schedule: Schedule.of(entries) })
  }

  Roster { people, limits: @case(number * 4 + 1).some_limits() }
}

fn likely_plan(edit rng: Rng) -> Plan {
  match rng.below(10) {
    0..=2 => :off
    3 => :leave
    4 => :twice(likely_shift(edit rng), likely_shift(edit rng))
    else => :worked(likely_shift(edit rng))
  }
}

fn likely_shift(edit rng: Rng) -> Shift {
  Shift { report: rng.below(96) * 15, length: rng.between(8, 52) * 15, flying: rng.between(0, 100) }
}
