// Who is on a flight, and how much delay they can all absorb.
import unicode
import ./margin { DelayKind }
import ./outlook { Gist, Outlook, outlook }
import ./roster { Person, Roster }
import ./schedule { Duty }

// One person's duty.
pub data Member { person_id: Int, duty: Duty }

// A delay never moves a report, so that identifies a duty whether or not it's shown as late.
pub fn Member.is_same(self, other: Member) -> Bool {
  @person_id == other.person_id and @duty.report == other.duty.report
}

// A flight's name without its capitals and spaces.
fn flight_key(duty: Duty) -> Text { unicode.name_key(unicode.words(duty.flight).join("")) }

// Both duties have a minute in common, and the same name.
spec fn is_same_flight(one: Duty, other: Duty) -> Bool {
  max(one.report, other.report) < min(one.release, other.release)
    and flight_key(one) == flight_key(other)
    and flight_key(one) != ""
}

// This is the owner's duty itself, or else the last of someone else's that's on its flight.
pub spec fn is_aboard(member: Member, person: Person, owner: Member) -> Bool {
  if member.person_id != person.id { return false }
  if person.id == owner.person_id { return member == owner }
  person.schedule.entries.has(:duty(member.duty))
    and is_same_flight(owner.duty, member.duty)
    and every entry in person.schedule.entries {
      if entry is :duty(other) and is_same_flight(owner.duty, other) {
        other.report <= member.duty.report
      }
    }
}

// The crew is in the order of the rows.
pub fn crew_of(saved: Roster, owner: Member) -> List<Member> {
  claim every member: Member {
    result.has(member) == any person in saved.people { is_aboard(member, person, owner) }
  }

  saved.people.filter_map(person => member_from(person, owner))
}

// Someone's duty in the crew, if they're in it.
pub fn member_from(person: Person, owner: Member) -> Member? {
  claim every member: Member { (result == member) == is_aboard(member, person, owner) }

  if person.id == owner.person_id { return owner }
  flight = flight_key(owner.duty)
  if flight.is_empty() { return none }
  entry = try person.schedule.entries.last_where(entry => {
    entry is :duty(duty)
      and duty.report < owner.duty.release
      and owner.duty.report < duty.release
      and flight_key(duty) == flight
  })

  Member { person_id: person.id, duty: try entry.as_duty() }
}

pub fn Member.person(self, roster: Roster) -> read Person {
  roster.person(@person_id) else panic("a member is on the roster")
}

pub fn Member.is_on(self, roster: Roster) -> Bool {
  roster.person(@person_id) is some(person) and person.schedule.entries.has(:duty(@duty))
}

// What a member's own cell says.
pub data Figure { member: Member, outlook: Outlook }

pub fn figures_of(roster: Roster, crew: [Member], kind: DelayKind) -> List<Figure> {
  claim result.size == crew.size and every at, member in crew {
    result[at].member == member
      and result[at].outlook
        == outlook(member.person(roster).schedule.timeline(), member.duty, kind, roster.limits)
  }

  crew.map(member => {
    line = member.person(roster).schedule.timeline()
    Figure { member, outlook: outlook(line, member.duty, kind, roster.limits) }
  })
}

// `setter` is the member whose breach or slack it is.
pub data FlightFigure { setter: Member, outlook: Gist }

spec fn is_plus(figure: Figure) -> Bool { figure.outlook is :within(slack, _) and slack.is_certain }

// The first of these is less, or else it wins the tie by being a +, or by its row.
spec fn wins(figures: [Figure], at: Size, minutes: Int, other_at: Size, others: Int) -> Bool {
  require at < figures.size and other_at < figures.size

  if minutes != others { return minutes < others }
  if is_plus(figures[at]) != is_plus(figures[other_at]) { return is_plus(figures[at]) }
  at <= other_at
}

spec fn is_set_at(figures: [Figure], at: Size, flight: Gist) -> Bool {
  require at < figures.size

  match flight {
    // It's the deepest breach.
    :breach(reading) => figures[at].outlook == :breach(reading)
      and every other_at, other in figures {
        if other.outlook is :breach(theirs) {
          wins(figures, at, reading.best.spare, other_at, theirs.best.spare)
        }
      }

    // Nobody has a breach and someone is in doubt, so it's the least slack with unknown time as
    // rest.
    :unknown(hope) => (figures[at].outlook is :unknown(_, own) | :within(_, own) and own == hope)
      and (any other in figures { other.outlook is :unknown(_, _) })
      and every other_at, other in figures {
        other.outlook is :unknown(_, theirs) | :within(_, theirs)
          and wins(figures, at, hope.minutes, other_at, theirs.minutes)
      }

    // Everyone is within their limits, and it's the least of their figures.
    :within(slack) => (figures[at].outlook is :within(own, _) and own == slack)
      and every other_at, other in figures {
        other.outlook is :within(theirs, _)
          and wins(figures, at, slack.minutes, other_at, theirs.minutes)
      }
  }
}

pub fn flight_figure(figures: [Figure]) -> FlightFigure {
  require not figures.is_empty()
  claim any at, figure in figures {
    figure.member == result.setter and is_set_at(figures, at, result.outlook)
  }

  is_in_doubt = figures.any(figure => figure.outlook is :unknown(_, _))
  setter = figures.min_by(figure => rank(figure.outlook, is_in_doubt)) else panic("there is one")
  flight: Gist = match setter.outlook {
    :breach(reading) => :breach(reading)
    :within(slack, _) if not is_in_doubt => :within(slack)
    :unknown(_, hope) | :within(_, hope) => :unknown(hope)
  }

  FlightFigure { setter: setter.member, outlook: flight }
}

// The least of these sets the flight's figure. Breaches come first, and a + wins a tie.
fn rank(own: Outlook, is_in_doubt: Bool) -> (Int, Int, Bool) {
  match own {
    :breach(reading) => (0, reading.best.spare, true)
    :unknown(_, hope) => (1, hope.minutes, true)
    :within(slack, hope) =>
      (1, if is_in_doubt { hope.minutes } else { slack.minutes }, not slack.is_certain)
  }
}
