// Compares the rules with a slow model that keeps one cell for each minute of a week.
import ./clock { Minutes }
import ./cover { with_cover }
import ./delay { harms, with_delay }
import ./helpers { day_zero, hour }
import ./limits { Limit, Verdict }
import ./margin { DelayKind }
import ./outlook { outlook, readings }
import ./schedule { Duty, Entry, Schedule }

type Time = Int where 0 <= it < 1440
type Length = Int where 1 <= it < 1440
type Days = Int where 1 <= it <= 3
type Share = Int where 0 <= it <= 100

data Work { report: Time, length: Length, flying: Share }

// A day that's hidden was really worked, but the planner has left it blank.
type Plan = off | worked(Work) | hidden(Work)

data Figures { duty: Length, rest: Length, matches_duty: Bool, days: Days, share: Share }

fn limits_of(figures: Figures) -> List<Limit> {
  part = figures.days * 1440 * figures.share / 100
  [
    :longest_duty(figures.duty),
    :rest_between(figures.rest, figures.matches_duty),
    :total(:duty, figures.days, part),
    :total(:flying, figures.days, part / 2),
    :long_rest(figures.days, figures.days * 1440 - part),
  ]
}

fn duty_of(day: Int, work: Work) -> Duty {
  report = hour(24 * day) + work.report
  Duty { report, release: report + work.length, flying: work.length * work.flying / 100 }
}

// Gives what really happened, and what the planner has entered. Three days off come first. A duty
// is cut short where it would run into the next one, and a hidden one where the next day is off.
fn schedules(week: [Plan]) -> (Schedule, Schedule) {
  var real: List<Entry> = [:off(day_zero - 3), :off(day_zero - 2), :off(day_zero - 1)]
  var entered = copy real
  for day, plan in week {
    (:worked(work) | :hidden(work)) = plan else {
      real.push(:off(day_zero + day))
      entered.push(:off(day_zero + day))
      continue
    }

    room = 1440 - work.report + match week.get(day + 1) {
      some(:worked(next) | :hidden(next)) => next.report
      else => if plan is :hidden(_) { 0 } else { 1440 }
    }

    duty = duty_of(day, Work { ..work, length: min(work.length, room) })
    real.push(:duty(duty))
    if plan is :worked(_) { entered.push(:duty(duty)) }
  }

  (Schedule.of(real), Schedule.of(entered))
}

fn minutes_on(duty: Duty, from: Int, to: Int) -> Int {
  var count = 0
  for minute in duty.report..duty.release {
    if from <= minute < to { count += 1 }
  }

  count
}

// Slides a window's end from a duty's report to its release, and gives the most that it ever holds.
fn fullest(duties: [Duty], duty: Duty, length: Int, is_flying: Bool) -> Int {
  var inside = duties.map(other => minutes_on(other, duty.report - length, duty.report))
  var most = 0
  for end in duty.report..=duty.release {
    var total = 0
    for at, other in duties {
      total += if is_flying { min(inside[at], other.flying) } else { inside[at] }
      if other.report <= end < other.release { inside[at] += 1 }
      if other.report <= end - length < other.release { inside[at] -= 1 }
    }

    most = max(most, total)
  }

  most
}

fn longest_run(duties: [Duty], from: Int, to: Int) -> Int {
  var run = 0, longest = 0
  for minute in from..to {
    run = if duties.any(duty => duty.report <= minute < duty.release) { 0 } else { run + 1 }
    longest = max(longest, run)
  }

  longest
}

fn model_spare(duties: [Duty], duty: Duty, limit: Limit) -> Int? {
  match limit {
    :longest_duty(most) => most - (duty.release - duty.report)
    :rest_between(least, matches_duty) => {
      last = try duties.last_where(other => other.report < duty.report)
      duty.report
        - last.release
        - max(least, if matches_duty { last.release - last.report } else { 0 })
    }
    :total(work, days, most) => most - fullest(duties, duty, days * 1440, work is :flying)
    :long_rest(days, least) => longest_run(duties, duty.release - days * 1440, duty.release) - least
  }
}

test "every figure matches the model's" (week: [Plan; 5], figures: Figures) {
  (real, _) = schedules(week)
  duties = real.duties()
  for duty in duties {
    for reading in readings(real.timeline(), duty, limits_of(figures)) {
      spare = model_spare(duties, duty, reading.limit) else continue
      expect reading.best.spare == spare and reading.worst.spare == spare
    }
  }
}

test "no verdict but unknown changes when the blank days are filled in" (
  week: [Plan; 6],
  figures: Figures,
) {
  (real, entered) = schedules(week)
  for duty in entered.duties() {
    truth = readings(real.timeline(), duty, limits_of(figures))
    for at, reading in readings(entered.timeline(), duty, limits_of(figures)) {
      expect reading.verdict() is :unknown or reading.verdict() == truth[at].verdict()
    }
  }
}

test "a cell's slack is the longest delay that harms nothing" (
  week: [Plan; 6],
  figures: Figures,
  kind: DelayKind,
  chosen: [Bool; 5],
) {
  (_, schedule) = schedules(week)
  all = limits_of(figures)
  var rules = List<Limit>()
  for at, is_chosen in chosen {
    if is_chosen { rules.push(all[at]) }
  }

  for duty in schedule.duties() {
    :within(slack) = outlook(schedule.timeline(), duty, kind, rules) else continue
    late = with_delay(schedule, duty, slack.minutes, kind) else panic("the slack has to fit")
    expect harms(schedule, late, rules) == []
    if slack.stop is :limit(limit, span) {
      later = with_delay(schedule, duty, slack.minutes + 1, kind) else panic("there's room")
      expect harms(schedule, later, rules)
        .any(harm => harm.duty.report == span.start and harm.readings.any(it => it.limit == limit))
    }
  }
}

test "whoever is offered a duty could really work it and all that follows" (
  week: [Plan; 6],
  figures: Figures,
  work: Work,
) {
  (real, entered) = schedules(week)
  (duty, limit) = (duty_of(2, work), limits_of(figures)[each(0..5)])
  covered = with_cover(entered, duty, [limit]) catch _ { return }
  duties = (real.duties() + [duty]).sorted_by(it => it.report)
  for later in covered.duties().filter(it => it.report >= duty.report) {
    expect (model_spare(duties, later, limit) else 0) >= 0
  }
}
