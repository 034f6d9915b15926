// Every duty on the roster that's certain to break a limit.
import ./clock { Day, midnight }
import ./limits { Limit, Reading }
import ./outlook { position, readings, worst_breach }
import ./roster { Person, Roster }
import ./schedule { Duty }

pub data Breach { person_id: Int, name: Text, duty: Duty, reading: Reading }

// `unknown` counts the duties that can't be confirmed either way.
pub data Survey { breaches: List<Breach> = [], unknown: Int = 0 }

// This limit is broken at this duty, even if all the unknown time was rest.
spec fn is_broken(person: Person, duty: Duty, limit: Limit) -> Bool {
  line = person.schedule.timeline()
  limit.reading(line, position(line, duty)).verdict() is :breach
}

spec fn is_real(breach: Breach, roster: Roster) -> Bool {
  roster.limits.has(breach.reading.limit) and any person in roster.people {
    person.id == breach.person_id
      and person.schedule.duties().has(breach.duty)
      and is_broken(person, breach.duty, breach.reading.limit)
  }
}

// The duty's last minute is on this day or a later one.
spec fn is_worked_from(duty: Duty, day: Day) -> Bool { (duty.release - 1) / 1440 >= day }

// Looks at the duties that have any hours on `from` or later. The soonest breach comes first.
pub fn survey(roster: Roster, from: Day) -> Survey {
  // So the page never says "No known breach" when there is one.
  claim every person in roster.people {
    every duty in person.schedule.duties() {
      every limit in roster.limits {
        if is_worked_from(duty, from) and is_broken(person, duty, limit) {
          any breach in result.breaches { breach.person_id == person.id and breach.duty == duty }
        }
      }
    }
  }

  claim every breach in result.breaches {
    is_worked_from(breach.duty, from) and breach.reading.verdict() is :breach
  }

  // Nor does it list one that isn't there.
  claim every breach in result.breaches { is_real(breach, roster) }

  var found = Survey {}
  for person in roster.people {
    line = person.schedule.timeline()
    for duty in person.schedule.duties() {
      if duty.release <= midnight(from) { continue }
      all = readings(line, duty, roster.limits)
      if worst_breach(all) is some(reading) {
        prove any limit in roster.limits { reading == limit.reading(line, position(line, duty)) }
        prove roster.limits.has(reading.limit) and is_broken(person, duty, reading.limit)
        found.breaches.push(Breach { person_id: person.id, name: person.name, duty, reading })
      } else if all.any(reading => reading.verdict() is :unknown) {
        found.unknown += 1
      }
    }
  }

  found.breaches.sort_by(breach => breach.duty.report)
  found
}

// Puts together the surveys of two sets of people. Their ids are in the order of their rows.
pub fn Survey.joined(self, other: Survey) -> Survey {
  claim is_permutation(result.breaches, @breaches + other.breaches)

  Survey {
    breaches: (@breaches + other.breaches).sorted_by(
      breach => (breach.duty.report, breach.person_id)
    ),
    unknown: @unknown + other.unknown,
  }
}
