// Compares the rules with a slow model that goes through a row minute by minute. The model has to
// stay apart from the code, so it uses the rules' records but none of their arithmetic.
import random
import ./cover { with_cover }
import ./crew { Member, crew_of, flight_figure }
import ./delay { harms, with_delay }
import ./drawn { Case, Draw, Length, PlannedDay, Shift, duty_of, longest_window, planned_days }
import ./hand_overs { handed_over }
import ./helpers { day_zero }
import ./limits { Limit }
import ./margin { DelayKind }
import ./offers { options_for }
import ./outlook { outlook, readings }
import ./roster { Roster }
import ./schedule { Duty, Entry, Schedule }
import ./swaps { swapped }
import ./trials { Delay, Delays, Trial }

// Minutes that aren't rest.
data Busy { from: Int, to: Int, flying: Int, is_duty: Bool }

fn busy_with(duty: Duty) -> Busy {
  Busy { from: duty.report, to: duty.release, flying: duty.flying, is_duty: true }
}

fn duties_in(entries: [Entry]) -> List<Duty> {
  entries
    .filter_map(entry => if entry is :duty(duty) { duty } else { none })
    .sorted_by(duty => duty.report)
}

// As if every blank day was a day off.
fn at_best(entries: [Entry]) -> List<Busy> { duties_in(entries).map(busy_with) }

// As if all the unknown time was flown. It lasts from each blank minute until a report, or for as
// long as a duty can.
fn at_worst(entries: [Entry]) -> List<Busy> {
  duties = duties_in(entries)
  var busy = at_best(entries), doubt_ends = 0, released = 0, run = 0
  for day in day_zero - longest_window - 2..=day_zero + planned_days {
    today = duties.filter(duty => duty.report / 1440 == day)
    is_blank = today.is_empty() and not entries.has(:off(day)) and not entries.has(:leave(day))
    for minute in day * 1440..(day + 1) * 1440 {
      if is_blank { doubt_ends = minute + 1439 }
      for duty in today {
        if duty.report == minute { (doubt_ends, released) = (minute, duty.release) }
      }

      if released <= minute < doubt_ends {
        run += 1
      } else if run > 0 {
        busy.push(Busy { from: minute - run, to: minute, flying: run, is_duty: false })
        run = 0
      }
    }
  }

  busy.sorted_by(it => it.from)
}

fn minutes_of(busy: Busy, from: Int, to: Int) -> Int {
  var count = 0
  for minute in busy.from..busy.to {
    if from <= minute < to { count += 1 }
  }

  count
}

// Slides a window's end from a duty's report to its release, and gives the most that it ever holds.
fn fullest(row: [Busy], duty: Busy, length: Int, is_flying: Bool) -> Int {
  var inside = row.map(other => minutes_of(other, duty.from - length, duty.from))
  var most = 0
  for end in duty.from..=duty.to {
    var total = 0
    for at, other in row {
      total += if is_flying { min(inside[at], other.flying) } else { inside[at] }
      if other.from <= end < other.to { inside[at] += 1 }
      if other.from <= end - length < other.to { inside[at] -= 1 }
    }

    most = max(most, total)
  }

  most
}

fn longest_run(row: [Busy], from: Int, to: Int) -> Int {
  var is_free = List.filled(to - from, true)
  for busy in row {
    for minute in max(busy.from, from)..min(busy.to, to) { is_free[minute - from] = false }
  }

  var run = 0, longest = 0
  for free in is_free {
    run = if free { run + 1 } else { 0 }
    longest = max(longest, run)
  }

  longest
}

// How far a duty is inside a limit. With nothing before it, it has rested since the clock began.
fn spare(row: [Busy], duty: Busy, limit: Limit) -> Int {
  match limit {
    :longest_duty(most) => most - (duty.to - duty.from)
    :rest_between(least, matches_duty) => {
      last = row.last_where(other => other.from < duty.from) else return duty.from - least
      worked = if last.is_duty { last.to - last.from } else { 1440 }
      duty.from - last.to - max(least, if matches_duty { worked } else { 0 })
    }
    :total(work, days, most) => most - fullest(row, duty, days * 1440, work is :flying)
    :long_rest(days, least) => longest_run(row, duty.to - days * 1440, duty.to) - least
  }
}

fn spare_at(row: [Busy], from: Int, limit: Limit) -> Int {
  spare(row, row.first_where(busy => busy.from == from) else panic("nothing starts then"), limit)
}

test "every figure matches the model's, at best and at worst" (draw: Draw) {
  Case { row, figures, .. } = draw.case(each(0..2))
  schedule = [row.entered(), row.real()][each(0, 1)]
  (best, worst) = (at_best(schedule.entries), at_worst(schedule.entries))
  for duty in schedule.duties() {
    for reading in readings(schedule.timeline(), duty, figures.limits()) {
      expect reading.best.spare == spare(best, busy_with(duty), reading.limit)
      expect reading.worst.spare == spare(worst, busy_with(duty), reading.limit)
    }
  }
}

// A rest that's too short for the recorded duty before it is shorter still for a hidden duty that
// comes between. The breach is then that duty's, and the later one may be clear.
fn has_passed_back(real: [Entry], entered: [Entry], report: Int, limit: Limit) -> Bool {
  if limit is not :rest_between(_, true) { return false }
  previous = duties_in(entered).last_where(duty => duty.report < report) else return false
  next = duties_in(real).first_where(duty => duty.report > previous.report) else return false
  next.report < report and spare_at(at_best(real), next.report, limit) < 0
}

test "no verdict but unknown changes when the blank days are filled in" (draw: Draw) {
  Case { row, figures, .. } = draw.case(each(0..2))
  (real, entered) = (row.real(), row.entered())
  for duty in entered.duties() {
    truth = readings(real.timeline(), duty, figures.limits())
    for at, reading in readings(entered.timeline(), duty, figures.limits()) {
      if reading.verdict() is :unknown { continue }
      expect reading.verdict() == truth[at].verdict()
        or (reading.verdict() is :breach
          and has_passed_back(real.entries, entered.entries, duty.report, reading.limit))
    }
  }
}

// This is none if the duty would last a whole day, or run into another.
fn with_late(entries: [Entry], duty: Duty, minutes: Int, kind: DelayKind) -> List<Entry>? {
  release = duty.release + minutes
  if release - duty.report >= 1440 { return none }
  if duties_in(entries).any(other => duty.report < other.report < release) { return none }
  late = Duty { ..duty, release, flying: duty.flying + if kind is :air { minutes } else { 0 } }
  entries.map(entry => if entry == :duty(duty) { :duty(late) } else { entry })
}

// A limit that the duty which reports at this minute breaks, and didn't, or not by as much.
data Worse { report: Int, limit: Limit }

// With `is_in_doubt`, it's enough that it would be so if all the unknown time was flown.
fn made_worse(before: [Entry], after: [Entry], limits: [Limit], is_in_doubt: Bool) -> List<Worse> {
  var rows = [(at_best(before), at_best(after))].list()
  if is_in_doubt { rows.push((at_worst(before), at_worst(after))) }
  var found = List<Worse>()
  for at, duty in duties_in(after) {
    for limit in limits {
      is_worse = rows.any(((row_before, row_after)) => {
        left = spare(row_after, busy_with(duty), limit)
        left < 0 and left < spare(row_before, at_best(before)[at], limit)
      })

      if is_worse { found.push(Worse { report: duty.report, limit }) }
    }
  }

  found
}

test "a delay fits, and harms duties, just as it does in the model" (draw: Draw, minutes: Length) {
  Case { row, figures, kind, .. } = draw.case(each(0..2))
  (schedule, limits) = (row.entered(), figures.limits())
  duty = schedule.duties().get(each(0, 1, 3)) else return
  expected = with_late(schedule.entries, duty, minutes, kind)
  found = with_delay(schedule, duty, minutes, kind)
  expect found?.entries == expected
  late = found else return
  listed = harms(schedule, late, limits).flat_map(harm => {
    harm.readings.map(reading => Worse { report: harm.duty.report, limit: reading.limit })
  })

  expect listed == made_worse(schedule.entries, late.entries, limits, true)
}

test "a cell's slack is the longest delay that harms nothing" (draw: Draw) {
  case = draw.case(each(0..8))
  (row, kind) = (case.row, case.kind)
  (schedule, limits) = (row.entered(), case.some_limits())
  entries = schedule.entries
  for duty in schedule.duties() {
    :within(slack, _) = outlook(schedule.timeline(), duty, kind, limits) else continue
    late = with_late(entries, duty, slack.minutes, kind) else panic("the slack has to fit")
    expect made_worse(entries, late, limits, true) == []
    later = with_late(entries, duty, slack.minutes + 1, kind)
    end = duty.release + slack.minutes
    match slack.stop {
      // A hidden duty, or a rest that a blank day cuts off, has to be in real doubt and in reach.
      :limit(limit, span)
          if not span.is_known or (limit is :long_rest(_, _) and not slack.is_certain) => {
        expect not slack.is_certain and spare_at(at_worst(later else []), span.start, limit) < 0
        if limit is :total(_, days, _) | :long_rest(days, _) {
          expect span.start - days * 1440 <= end
        }

        // On the ground, only a window that cuts the duty can gain flying.
        if kind is :ground and limit is :total(:flying, days, _) {
          expect duty.report < span.end - days * 1440
        }
      }
      :limit(limit, span) => expect made_worse(entries, later else [], limits, true)
        .has(Worse { report: span.start, limit })
      :next_duty => expect duties_in(entries).any(other => other.report == end)
      :blank_day => expect at_worst(entries).any(busy => not busy.is_duty and busy.from == end)
      :whole_day => expect end - duty.report == 1439
    }
  }
}

test "a second figure is the longest delay that harms nothing if the blank days are rest" (
  draw: Draw,
) {
  case = draw.case(each(0..8))
  (schedule, limits, kind) = (case.row.entered(), case.some_limits(), case.kind)
  entries = schedule.entries
  for duty in schedule.duties() {
    :within(slack, hope) = outlook(schedule.timeline(), duty, kind, limits) else continue
    expect slack.minutes <= hope.minutes
    late = with_late(entries, duty, hope.minutes, kind) else panic("the hope has to fit")
    expect made_worse(entries, late, limits, false) == []
    later = with_late(entries, duty, hope.minutes + 1, kind)
    if hope.stop is :limit(limit, span) {
      expect made_worse(entries, later else [], limits, false)
        .has(Worse { report: span.start, limit })
    } else {
      expect later is none
    }
  }
}

test "a cell's figure still holds when the blank days before the last duty are filled in" (
  draw: Draw,
) {
  case = draw.case(each(0..8))
  (row, kind) = (case.row, case.kind)
  (entered, limits) = (row.entered(), case.some_limits())
  last = entered.duties().last() else return
  real = Schedule.of(row.real().entries.filter(entry => entry.day() <= last.day()))
  for duty in entered.duties() {
    truth = outlook(real.timeline(), duty, kind, limits)
    match outlook(entered.timeline(), duty, kind, limits) {
      :within(slack, _) => {
        late = with_late(real.entries, duty, slack.minutes, kind) else panic("the slack has to fit")
        expect made_worse(real.entries, late, limits, false) == []
        :within(exact, _) = truth else panic("it's within limits whatever the blank days hold")
        expect exact.is_certain and slack.minutes <= exact.minutes
        expect not slack.is_certain or slack.minutes == exact.minutes
      }
      :unknown(_, hope) => {
        // Past its hope, the duty that's named is over its limit.
        :limit(limit, span) = hope.stop else continue
        later = with_late(real.entries, duty, hope.minutes + 1, kind) else continue
        expect spare_at(at_best(later), span.start, limit) < 0
          or has_passed_back(later, entered.entries, span.start, limit)
      }
      :breach(reading) => expect truth is :breach(_)
        or has_passed_back(real.entries, entered.entries, duty.report, reading.limit)
    }
  }
}

// Goes through the README's reasons for ruling a colleague out.
fn can_take(entries: [Entry], duty: Duty, limit: Limit) -> Bool {
  (first, last) = (duty.report / 1440, (duty.release - 1) / 1440)
  latest = max(last, duties_in(entries).last()?.day() else last)
  for day in first..=latest {
    if not entries.any(entry => entry.day() == day) { return false }
    if day <= last and entries.has(:leave(day)) { return false }
  }

  if at_worst(entries).any(busy => busy.from < duty.release and duty.report < busy.to) {
    return false
  }

  covered = entries.filter(entry => entry != :off(first)) + [Entry.duty(duty)]
  row = at_worst(covered)
  duties_in(covered).all(own => own.report < duty.report or spare(row, busy_with(own), limit) >= 0)
}

test "a colleague is ruled out just when the model rules them out" (
  draw: Draw,
  day: PlannedDay,
  shift: Shift,
) {
  Case { row, figures, .. } = draw.case(each(0..2))
  (schedule, duty, limit) = (row.entered(), duty_of(day, shift), figures.limits()[each(0..5)])
  if can_take(schedule.entries, duty, limit) {
    expect with_cover(schedule, duty, [limit]) succeeds
  } else {
    expect with_cover(schedule, duty, [limit]) fails _
  }
}

test "whoever is offered a duty could really work it and all that follows" (
  draw: Draw,
  day: PlannedDay,
  shift: Shift,
) {
  Case { row, figures, .. } = draw.case(each(0..2))
  (duty, limit) = (duty_of(day, shift), figures.limits()[each(0..5)])
  covered = with_cover(row.entered(), duty, [limit]) catch _ { return }
  expect at_best(row.real().entries).all(own => own.to <= duty.report or duty.release <= own.from)
  truth = at_best(row.real().entries + [Entry.duty(duty)])
  for later in covered.duties().filter(it => it.report >= duty.report) {
    expect spare(truth, busy_with(later), limit) >= 0
  }
}

// Each person's entries. Their id is one more than their row.
type Rows = List<List<Entry>>

fn rows_of(roster: Roster) -> Rows { roster.people.map(person => person.schedule.entries) }

fn members_in(rows: Rows) -> List<Member> {
  var members = List<Member>()
  for row, entries in rows {
    for duty in duties_in(entries) { members.push(Member { person_id: row + 1, duty }) }
  }

  members
}

fn plain_crew(rows: Rows, owner: Member) -> List<Member> {
  name = owner.duty.flight.lower_ascii().replace(" ", "")
  var crew = List<Member>()
  for member in members_in(rows) {
    is_shared = name != ""
      and member.duty.flight.lower_ascii().replace(" ", "") == name
      and minutes_of(busy_with(member.duty), owner.duty.report, owner.duty.release) > 0
    if member != owner and not is_shared { continue }
    crew.retain(other => other.person_id != member.person_id)
    crew.push(member)
  }

  crew
}

data Tried { members: List<Member>, minutes: Int, kind: DelayKind }

// This is none if any of the duties has no room.
fn with_all_late(rows: Rows, tried: [Tried]) -> Rows? {
  var late = rows
  for one in tried {
    for member in one.members {
      row = member.person_id - 1
      late[row] = try with_late(late[row], member.duty, one.minutes, one.kind)
    }
  }

  late
}

fn late_rows(rows: Rows, tried: [Tried]) -> Rows {
  with_all_late(rows, tried) else panic("they fit")
}

fn apart_from(tried: [Tried], members: [Member]) -> List<Tried> {
  tried.filter(one => not one.members.any(member => members.has(member)))
}

// The same few delays, in the rules and in the model.
data BadDay { saved: Roster, delays: Delays = Delays(), tried: List<Tried> = [] }

fn bad_day(draw: Draw, number: Int) -> BadDay {
  var day = BadDay { saved: draw.roster(number) }
  var rng = random.stream(draw.seed, 2000 + number)
  rows = rows_of(day.saved)
  members = members_in(rows)
  for _ in 0..min(members.size, 4) {
    (lead, is_alone) = (members[rng.below(members.size)], rng.chance(0.2))
    kind: DelayKind = if rng.chance(0.5) { :ground } else { :air }
    wanted = rng.between(1, 400)
    day.delays.set(day.saved, Delay(day.saved, lead, is_alone), wanted, kind)

    var one = Tried {
      members: if is_alone { [lead] } else { plain_crew(rows, lead) },
      minutes: wanted,
      kind,
    }

    while with_all_late(rows, [one]) is none { one.minutes -= 1 }
    if one.minutes > 0 { day.tried = apart_from(day.tried, one.members) + [one] }
  }

  day
}

// Each duty's report and owner's id, with a limit that it's the worse for.
fn all_made_worse(before: Rows, after: Rows, limits: [Limit]) -> List<(Int, Int, Limit)> {
  var found = List<(Int, Int, Limit)>()
  for row, entries in before {
    if entries == after[row] { continue }
    for worse in made_worse(entries, after[row], limits, true) {
      found.push((worse.report, row + 1, worse.limit))
    }
  }

  found.sorted_by(it => (it.0, it.1))
}

test "several delays move and harm just what they do in the model" (draw: Draw) {
  BadDay { saved, delays, tried } = bad_day(draw, each(0..3))
  (rows, shown) = (rows_of(saved), delays.applied_to(saved))
  for member in members_in(rows) { expect crew_of(saved, member) == plain_crew(rows, member) }
  expect delays.standing(saved) == delays and rows_of(shown) == late_rows(rows, tried)
  listed = Trial(saved, delays).harms().flat_map(it => {
    it.harm.readings.map(reading => (Int(it.harm.duty.report), it.person_id, reading.limit))
  })

  expect listed == all_made_worse(rows, rows_of(shown), saved.limits)
}

test "a flight's figure adds no harm to that of the other delays, and a minute past a + does" (
  draw: Draw,
) {
  BadDay { saved, delays, tried } = bad_day(draw, each(0..3))
  (rows, kind) = (rows_of(saved), draw.extreme.kind)
  for member in members_in(rows) {
    members = plain_crew(rows, member)
    if members.size < 2 { continue }
    found = flight_figure(delays.figures_before(saved, members, kind))
    :within(slack) = found.outlook else continue
    before = late_rows(rows, apart_from(tried, members))
    after = late_rows(before, [Tried { members, minutes: slack.minutes, kind }])
    expect all_made_worse(before, after, saved.limits) == []
    if not slack.is_certain { continue }
    later =
      with_all_late(before, [Tried { members, minutes: slack.minutes + 1, kind }]) else continue
    :limit(limit, span) = slack.stop else panic("there was room for more")
    expect all_made_worse(before, later, saved.limits)
      .has((span.start, found.setter.person_id, limit))
  }
}

test "a hand-over is offered as in the model, and is safe whether delays are kept or discarded" (
  draw: Draw,
) {
  BadDay { saved, delays, tried } = bad_day(draw, each(0..3))
  (rows, shown, limits) = (rows_of(saved), delays.applied_to(saved), saved.limits)
  at = each(0, 2, 5)
  planned = members_in(rows).get(at) else return
  given = members_in(rows_of(shown))[at]
  trial = Trial(saved, delays)
  offers = options_for(trial, given, :ground).offers
  for row in 0..rows.size {
    if row + 1 == given.person_id { continue }
    is_able = [rows[row], rows_of(shown)[row]].all(entries => {
      (limits + [:longest_duty(1440)]).all(limit => can_take(entries, given.duty, limit))
    })

    expect offers.any(offer => offer.person.id == row + 1) == is_able
    handed = handed_over(trial, given, row + 1)
    expect (handed is not none) == is_able
    after = handed else continue
    expect after.delays.standing(after.saved).all.size == apart_from(tried, [planned]).size
    own = tried.filter(one => one.members.has(planned))
    for (roster, applied) in [(after.saved, own), (after.delays.applied_to(after.saved), tried)] {
      var expected = members_in(late_rows(rows, applied))
      expected[at].person_id = row + 1
      expect members_in(rows_of(roster)) == expected.sorted_by(it => (it.person_id, it.duty.report))
      entries = rows_of(roster)[row]
      worst = at_worst(entries)
      for duty in duties_in(entries).filter(it => it.report >= given.duty.report) {
        expect limits.all(limit => spare(worst, busy_with(duty), limit) >= 0)
      }
    }
  }
}

// Whether they'd be offered `taken`, with their delays and without, if they didn't have `dropped`.
fn would_be_offered(
  versions: [Rows],
  person_id: Int,
  taken: Duty,
  limits: [Limit],
  dropped: Duty? = none,
) -> Bool {
  versions.all(rows => {
    var entries = rows[person_id - 1]
    if dropped is some(duty) {
      entries.retain(entry => entry != :duty(duty))
      if not entries.any(entry => entry.day() == duty.day()) { entries.push(:off(duty.day())) }
    }

    (limits + [:longest_duty(1440)]).all(limit => can_take(entries, taken, limit))
  })
}

fn can_swap(day: BadDay, given: Member, theirs: Member) -> Bool {
  (rows, limits) = (rows_of(day.saved), day.saved.limits)
  versions = [rows, late_rows(rows, day.tried)]
  id = theirs.person_id
  duties_in(rows[id - 1]).filter(duty => duty.day() == given.duty.day()) == [theirs.duty]
    and not plain_crew(rows, given).any(member => member.person_id == id)
    and apart_from(day.tried, [given, theirs]) == day.tried
    and would_be_offered(versions, id, given.duty, limits, dropped: theirs.duty)
    and would_be_offered(versions, given.person_id, theirs.duty, limits, dropped: given.duty)
    and not would_be_offered(versions, id, given.duty, limits)
}

test "a swap is listed as in the model, and is safe whether delays are kept or discarded" (
  draw: Draw,
) {
  day = bad_day(draw, each(0..3))
  BadDay { saved, delays, tried } = day
  (rows, shown) = (rows_of(saved), delays.applied_to(saved))
  (trial, members) = (Trial(saved, delays), members_in(rows))
  for at, given in members_in(rows_of(shown)) {
    listed = options_for(trial, given, :ground).swaps.map(swap => swap.theirs)
    for other_at, theirs in members {
      is_possible = can_swap(day, members[at], theirs)
      made = swapped(trial, given, theirs)
      expect listed.has(theirs) == is_possible and (made is not none) == is_possible
      after = made else continue
      expect after.delays.standing(after.saved).all.size == tried.size
      kept = after.delays.applied_to(after.saved)
      for (roster, applied) in [(after.saved, List<Tried>()), (kept, tried)] {
        var expected = members_in(late_rows(rows, applied))
        expected[at].person_id = theirs.person_id
        expected[other_at].person_id = given.person_id
        expect members_in(rows_of(roster))
          == expected.sorted_by(it => (it.person_id, it.duty.report))
        for taken in [expected[at], expected[other_at]] {
          entries = rows_of(roster)[taken.person_id - 1]
          worst = at_worst(entries)
          for duty in duties_in(entries).filter(it => it.report >= taken.duty.report) {
            expect saved.limits.all(limit => spare(worst, busy_with(duty), limit) >= 0)
          }
        }
      }
    }
  }
}
