// The delays that are being tried, and the roster as it would be with them all.
import ./clock { Minutes }
import ./crew { Figure, Member, crew_of, figures_of }
import ./delay {
  Harm, harms, has_room, have_same_reports, lists_the_hurt, longest_delay, with_delay,
}
import ./limits { Limit }
import ./margin { DelayKind }
import ./roster { Person, Roster }
import ./schedule { Entry, Schedule, every_pair_is_in_order }

part proofs/trials

// Its duties are as they're saved. `lead` is the one that it was first tried on, and `crew` is that
// duty's crew, or none if the delay is for just its owner. Only a hand-over or a swap can
// make the crew differ from the members.
pub data Delay {
  lead: Member,
  members: List<Member>,
  crew: List<Member>?,
  minutes: Minutes = 0,
  kind: DelayKind = :ground,
}

pub fn Delay.new(saved: Roster, lead: Member, is_alone: Bool) -> Delay {
  claim result.members == if is_alone { [lead] } else { crew_of(saved, lead) }

  if is_alone { return Delay { lead, members: [lead], crew: none } }
  crew = crew_of(saved, lead)
  Delay { lead, members: crew, crew }
}

pub fn Delay.is_alone(self) -> Bool { @crew is none }

pub fn Delay.has(self, member: Member) -> Bool {
  claim result == any own in @members {
    (own.person_id, own.duty.report) == (member.person_id, member.duty.report)
  }

  @members.any(own => own.is_same(member))
}

fn Delay.has_any(self, members: [Member]) -> Bool {
  claim result == any member in members { @has(member) }

  members.any(member => @has(member))
}

// The saved roster has this duty, and room for it to run this late.
pub spec fn can_run_late(saved: Roster, member: Member, minutes: Int) -> Bool {
  saved.person(member.person_id) is some(person)
    and person.schedule.entries.has(:duty(member.duty))
    and has_room(person.schedule.entries, member.duty, minutes)
}

pub fn room_of(saved: Roster, member: Member) -> Minutes {
  claim if member.is_on(saved) {
    can_run_late(saved, member, result) and not can_run_late(saved, member, result + 1)
  }

  longest_delay(member.person(saved).schedule, member.duty)
}

pub fn least_room(saved: Roster, members: [Member]) -> Minutes {
  claim every member in members { result <= room_of(saved, member) }
  claim any member in members { result == room_of(saved, member) }

  members.map(member => room_of(saved, member)).min() else panic("a delay has a duty")
}

// Why a delay can't be tried any longer.
pub type Lapse = row_gone | duty_changed | crew_changed | no_room

pub fn Delay.lapse(self, saved: Roster) -> Lapse? {
  claim (result is none)
    == ((every member in @members { can_run_late(saved, member, @minutes) })
      and (@crew is none or crew_of(saved, @lead) == @members or crew_of(saved, @lead) == @crew))

  if @members.any(member => saved.person(member.person_id) is none) { return :row_gone }
  if not @members.all(member => member.is_on(saved)) { return :duty_changed }
  if @members.any(member => room_of(saved, member) < @minutes) { return :no_room }
  known = @crew else return none
  crew = crew_of(saved, @lead)
  if crew == @members or crew == known { none } else { :crew_changed }
}

// A duty is in one delay at most.
pub type Delays { pub readonly all: List<Delay> = [] }
  claim every later in 0..@all.size {
    every earlier in 0..later { not @all[earlier].has_any(@all[later].members) }
  }

pub fn Delays.new() -> Delays { Delays {} }

pub fn Delays.of(self, member: Member) -> read Delay? {
  @all.first_where(delay => delay.has(member))
}

pub fn Delays.has_any(self, members: [Member]) -> Bool { @all.any(delay => delay.has_any(members)) }

// Leaves out every delay that has any of these duties.
pub fn Delays.without(self, members: [Member]) -> Delays {
  claim every delay: Delay {
    result.all.has(delay) == (@all.has(delay) and not delay.has_any(members))
  }

  Delays { all: @all.filter(delay => not delay.has_any(members)) }
}

// Leaves out every delay that has lapsed.
pub fn Delays.standing(self, saved: Roster) -> Delays {
  claim every delay: Delay {
    result.all.has(delay) == (@all.has(delay) and delay.lapse(saved) is none)
  }

  Delays { all: @all.filter(delay => delay.lapse(saved) is none) }
}

// Tries a delay at this length, or as near as there's room for. With no minutes it's no delay, and
// so replaces nothing but itself.
pub fn Delays.set(edit self, saved: Roster, delay: Delay, minutes: Int, kind: DelayKind) {
  spec fitting = min(minutes, least_room(saved, delay.members))
  claim every other: Delay {
    @all.has(other)
      == if fitting <= 0 {
        (old @all).has(other) and other != delay
      } else {
        ((old @all).has(other) and not other.has_any(delay.members))
          or (other == Delay { ..delay, minutes: other.minutes, kind } and other.minutes == fitting)
      }
  }

  length = minutes.clamp(0, least_room(saved, delay.members))
  if length == 0 {
    @all.retain(other => other != delay)
  } else {
    @all = @without(delay.members).all + [Delay { ..delay, minutes: length, kind }]
  }
}

// A duty that's in a delay is released later by its minutes, and flies for that much longer if it's
// in the air. Any other entry is as it was.
pub spec fn is_moved(after: Entry, before: Entry, person_id: Int, delays: [Delay]) -> Bool {
  :duty(duty) = before else return after == before
  member = Member { person_id, duty }
  (after == before or any delay in delays { delay.has(member) }) and every delay in delays {
    if delay.has(member) {
      after is :duty(late)
        and (late.report, late.flight) == (duty.report, duty.flight)
        and late.release == duty.release + delay.minutes
        and late.flying == duty.flying + if delay.kind is :air { delay.minutes } else { 0 }
    }
  }
}

pub spec fn is_row_moved(after: Person, before: Person, delays: [Delay]) -> Bool {
  after == Person { ..before, schedule: after.schedule }
    and after.schedule.entries.size == before.schedule.entries.size
    and every at, entry in before.schedule.entries {
      is_moved(after.schedule.entries[at], entry, before.id, delays)
    }
}

pub spec fn is_roster_moved(after: Roster, before: Roster, delays: [Delay]) -> Bool {
  after.limits == before.limits
    and after.people.size == before.people.size
    and every row, person in before.people { is_row_moved(after.people[row], person, delays) }
}

// The delays have to be standing.
pub fn Delays.applied_to(self, saved: Roster) -> Roster {
  claim is_roster_moved(result, saved, @all)

  var shown = saved
  for edit person in shown.people {
    if @all.any(delay => delay.members.any(member => member.person_id == person.id)) {
      person.schedule = @schedule_of(person)
    }
  }

  shown
}

fn Delays.schedule_of(self, person: Person) -> Schedule {
  claim is_row_moved(Person { ..person, schedule: result }, person, @all)

  var late = person.schedule
  for at, entry in person.schedule.entries {
    invariant late.entries.size == person.schedule.entries.size
    invariant every place, saved in person.schedule.entries {
      if place < at {
        is_moved(late.entries[place], saved, person.id, @all)
      } else {
        late.entries[place] == saved
      }
    }

    proof every_pair_is_in_order(late.entries)
    :duty(duty) = entry else continue
    delay = @of(Member { person_id: person.id, duty }) else continue
    late = with_delay(late, duty, delay.minutes, delay.kind) else panic("a standing delay fits")
  }

  late
}

// These duties' figures with all the other delays, which are those that one on them would leave.
pub fn Delays.figures_before(
  self,
  saved: Roster,
  members: [Member],
  kind: DelayKind,
) -> List<Figure> {
  figures_of(@without(members).applied_to(saved), members, kind)
}

// Every delay but this duty's is left, with the same duties, minutes and kind, and there's no
// other.
pub spec fn are_left(left: [Delay], all: [Delay], given: Member) -> Bool {
  has_all = every delay in all {
    delay.has(given) or any other in left { other == Delay { ..delay, crew: other.crew } }
  }

  has_all and every other in left {
    any delay in all {
      not delay.has(given) and other == Delay { ..delay, crew: other.crew }
    }
  }
}

// A duty that has moved or grown may now be in another delay's crew, which mustn't end that one.
pub fn Delays.left_by(self, given: Member, after: Roster) -> Delays {
  claim are_left(result.all, @all, given)
  claim every delay in result.all {
    delay.crew is none or delay.crew == crew_of(after, delay.lead)
  }

  left = @all.filter(delay => not delay.has(given)).map(delay => {
    if delay.is_alone() { delay } else { Delay { ..delay, crew: crew_of(after, delay.lead) } }
  })

  Delays { all: left }
}

// The roster as it's saved, the delays that stand on it, and the roster as it's shown with them
// all. They're passed around together, so that one roster can't be taken for the other.
pub type Trial {
  pub readonly saved: Roster,
  pub readonly delays: Delays,
  pub readonly shown: Roster,
}
  claim is_roster_moved(@shown, @saved, @delays.all)
  claim every delay in @delays.all {
    every member in delay.members { can_run_late(@saved, member, delay.minutes) }
  }

// Leaves out any of the delays that has lapsed.
pub fn Trial.new(saved: Roster, wishes: Delays) -> Trial {
  claim result.saved == saved and result.delays == wishes.standing(saved)

  delays = wishes.standing(saved)
  Trial { saved, delays, shown: delays.applied_to(saved) }
}

// The roster that a move of this duty is based on. It has the duty's own delay, and no other.
pub fn Trial.base_for(self, given: Member) -> Roster {
  claim is_roster_moved(result, @saved, @delays.all.filter(delay => delay.has(given)))

  own = @delays.all.filter(delay => delay.has(given))
  if own.is_empty() { @saved } else { Delays { all: own }.applied_to(@saved) }
}

// A harmed duty, with its owner and the position of their row.
pub data RowHarm { row: Size, person_id: Int, harm: Harm }

pub fn Trial.harms(self) -> List<RowHarm> {
  // It has each changed row's harm, and nothing else.
  claim every row, person in @saved.people {
    late = @shown.people[row].schedule
    if late != person.schedule {
      every harm in harms(person.schedule, late, @saved.limits) {
        result.has(RowHarm { row, person_id: person.id, harm })
      }
    }
  }

  claim every it in result {
    it.row < @saved.people.size
      and it.person_id == @saved.people[it.row].id
      and harms(@saved.people[it.row].schedule, @shown.people[it.row].schedule, @saved.limits)
        .has(it.harm)
  }

  claim every at in 1..result.size {
    (above, below) = (result[at - 1], result[at])
    above.harm.duty.report < below.harm.duty.report
      or (above.harm.duty.report == below.harm.duty.report and above.row <= below.row)
  }

  var found = List<RowHarm>()
  for row, person in @saved.people {
    late = @shown.people[row].schedule
    if late == person.schedule { continue }
    for harm in harms(person.schedule, late, @saved.limits) {
      found.push(RowHarm { row, person_id: person.id, harm })
    }
  }

  found.sort_by(it => (it.harm.duty.report, it.row))
  found
}

// However many delays a row has, its harm is just what they do together, from the first of them on.
pub proof fn joint_harm_is_listed(shown: Person, saved: Person, delays: [Delay], limits: [Limit]) {
  require is_row_moved(shown, saved, delays)
  claim if harms(saved.schedule, shown.schedule, limits) returns list {
    lists_the_hurt(list, saved.schedule, shown.schedule, limits, shown.schedule.duties().size)
  }

  reports_stay(shown.schedule.entries, saved.schedule.entries, saved.id, delays)
}
