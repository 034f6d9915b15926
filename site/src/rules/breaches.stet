// Every duty on the roster that's certain to break a limit.
import ./clock { Day }
import ./limits { Reading }
import ./outlook { readings, worst_breach }
import ./roster { Roster }
import ./schedule { Duty }

pub data Breach { person_id: Int, name: Text, duty: Duty, reading: Reading }

// `unknown` counts the duties that can't be confirmed either way.
pub data Survey { breaches: List<Breach> = [], unknown: Int = 0 }

// Looks at the duties on `from` and later. The soonest breach comes first.
pub fn survey(roster: Roster, from: Day) -> Survey {
  var found = Survey {}
  for person in roster.people {
    line = person.schedule.timeline()
    for duty in person.schedule.duties() {
      if duty.day() < from { continue }
      all = readings(line, duty, roster.limits)
      if worst_breach(all) is some(reading) {
        found.breaches.push(Breach { person_id: person.id, name: person.name, duty, reading })
      } else if all.any(reading => reading.verdict() is :unknown) {
        found.unknown += 1
      }
    }
  }

  found.breaches.sort_by(breach => breach.duty.report)
  found
}
