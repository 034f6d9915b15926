import ./helpers { day_zero, duty_between, off, works }
import ./roster { Roster }
import ./trials { Delays }

pub const wanted = Member { person_id: 1, duty: duty_between(6, 16) }

pub fn undelayed(saved: Roster) -> Trial { Trial(saved, Delays()) }

fn member(id: Int, role: Str, entries: List<Entry>) -> Person {
  Person { id, name: "Number {id}", role, schedule: Schedule.of(entries + [off(-2), off(-1)]) }
}

pub fn five_rows() -> Roster {
  people = [
    member(1, "Captain", [works(6, 16)]),
    member(2, "Captain", [off(0), works(29, 35)]),
    member(3, "captain ", [off(0), works(32, 35)]),
    member(4, "Captain", [off(0), works(27, 35)]),
    member(5, "First officer", [off(0)]),
  ]
  Roster { people, limits: [:rest_between(12 * 60, false)] }
}

test "colleagues in the same role are offered, with the most slack first" {
  found = options_for(undelayed(five_rows()), wanted, :ground)
  expect found.offers.map(offer => (offer.person.id, offer.slack.minutes)) == [(3, 240), (2, 60)]
  expect found.refusals.map(refusal => refusal.person.id) == [4]
}

test "an offer names the first blank of the next seven days, and then goes after the others" {
  week = [0, 1, 2, 3, 4, 5, 6, 7].map(day => off(day)).list()
  people = [
    member(1, "Captain", [works(6, 16)]),
    member(2, "Captain", [off(0), works(29, 35)]),
    member(3, "Captain", week[..7]),
    member(4, "Captain", week[..3] + week[4..6]),
    member(5, "Captain", [off(0), works(29, 35)] + week[2..]),
    member(6, "Captain", week[..7] + [:leave(day_zero + 7)]),
  ]
  roster = Roster { ..five_rows(), people }
  found = options_for(undelayed(roster), wanted, :ground)
  expect found.offers.map(offer => (offer.person.id, offer.unplanned.map(day => day - day_zero)))
    == [(6, none), (5, none), (3, some(7)), (4, some(3)), (2, some(2))]
}
