// Every duty on the roster that's certain to break a limit.
import ./clock { Day, midnight }
import ./limits { Limit, Reading }
import ./outlook { position, readings, worst_breach }
import ./roster { Person, Roster }
import ./schedule { Duty }

// `row` is the position of its owner's row.
pub data Breach { row: Size, person_id: Int, name: Text, duty: Duty, reading: Reading }

// `unknown` counts the duties that can't be confirmed either way.
pub type Survey { pub readonly breaches: List<Breach>, pub readonly unknown: Int }
  // The soonest breach comes first, and those that report together go from the top row down.
  claim every at in 1..@breaches.size {
    (above, below) = (@breaches[at - 1], @breaches[at])
    above.duty.report < below.duty.report
      or (above.duty.report == below.duty.report and above.row <= below.row)
  }

// This limit is broken at this duty, even if all the unknown time was rest.
spec fn is_broken(person: Person, duty: Duty, limit: Limit) -> Bool {
  line = person.schedule.timeline()
  limit.reading(line, position(line, duty)).verdict() is :breach
}

spec fn is_real(breach: Breach, roster: Roster) -> Bool {
  roster.limits.has(breach.reading.limit)
    and roster.people.get(breach.row) is some(person)
    and person.id == breach.person_id
    and person.schedule.duties().has(breach.duty)
    and is_broken(person, breach.duty, breach.reading.limit)
}

// The duty's last minute is on this day or a later one.
spec fn is_worked_from(duty: Duty, day: Day) -> Bool { (duty.release - 1) / 1440 >= day }

// Looks at the duties that have any hours on `from` or later, for the people with these ids.
pub fn survey(roster: Roster, from: Day, ids: [Int]) -> Survey {
  // So the page never says "No known breach" when there is one.
  claim every person in roster.people {
    every duty in person.schedule.duties() {
      every limit in roster.limits {
        if ids.has(person.id) and is_worked_from(duty, from) and is_broken(person, duty, limit) {
          any breach in result.breaches { breach.person_id == person.id and breach.duty == duty }
        }
      }
    }
  }

  claim every breach in result.breaches {
    is_worked_from(breach.duty, from) and breach.reading.verdict() is :breach
  }

  // Nor does it list one that isn't there.
  claim every breach in result.breaches { ids.has(breach.person_id) and is_real(breach, roster) }

  var breaches = List<Breach>(), unknown = 0
  for row, person in roster.people {
    if not ids.has(person.id) { continue }
    line = person.schedule.timeline()
    for duty in person.schedule.duties() {
      if duty.release <= midnight(from) { continue }
      all = readings(line, duty, roster.limits)
      if worst_breach(all) is some(reading) {
        prove any limit in roster.limits { reading == limit.reading(line, position(line, duty)) }
        prove roster.limits.has(reading.limit) and is_broken(person, duty, reading.limit)
        breaches.push(Breach { row, person_id: person.id, name: person.name, duty, reading })
      } else if all.any(reading => reading.verdict() is :unknown) {
        unknown += 1
      }
    }
  }

  breaches.sort_by(breach => (breach.duty.report, breach.row))
  Survey { breaches, unknown }
}

// Puts together the surveys of two sets of people from the same rows.
pub fn Survey.joined(self, other: Survey) -> Survey {
  claim is_permutation(result.breaches, @breaches + other.breaches)

  Survey {
    breaches: (@breaches + other.breaches).sorted_by(breach => (breach.duty.report, breach.row)),
    unknown: @unknown + other.unknown,
  }
}
