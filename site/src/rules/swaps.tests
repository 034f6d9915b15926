import ./crew { crew_of }
import ./helpers { member_on, swap_roster, try_on, with_typed }
import ./offers { options_for }
import ./trials { Delays }

// Whom Ben can swap his first duty on day 1 with, which has to be just those it goes through with.
fn partners(saved: Roster, delays: Delays = Delays()) -> List<Text> {
  trial = Trial(saved, delays)
  given = member_on(trial.shown, "Ben", day: 1)
  swaps = options_for(trial, given, :ground).swaps
  for person in saved.people {
    for duty in person.schedule.duties() {
      theirs = Member { person_id: person.id, duty }
      expect (swapped(trial, given, theirs) is not none) == swaps.any(swap => swap.theirs == theirs)
    }
  }

  swaps.map(swap => swap.theirs.person(saved).name)
}

test "a swap trades the two duties, and its colleague isn't ruled out" {
  saved = swap_roster()
  (given, theirs) = (member_on(saved, "Ben", day: 1), member_on(saved, "Flo", day: 1))
  found = options_for(Trial(saved, Delays()), given, :ground)
  expect partners(saved) == ["Flo"] and found.refusals.map(it => it.person.name) == ["Gus"]
  expected =
    with_typed(with_typed(saved, "Ben", [(1, "1400-2200 4 RC8")]), "Flo", [(1, "0700-1500 5 RC7")])
  expect swapped(Trial(saved, Delays()), given, theirs)?.saved == expected
}

test "there's no swap unless the owner could work the duty that they'd get, and all after it" {
  cells: List<(Int, Text, Bool)> = [
    (2, "1000-1800 5", true),
    (2, "0959-1800 5", false),
    (9, "0600-1901 5", false),
    (1, "0700-1500 5 RC7; 2100-2300 0 Sim", false),
    (3, "", true),
  ]
  for (day, text, is_listed) in cells {
    expect partners(with_typed(swap_roster(), "Ben", [(day, text)])).has("Flo") == is_listed
  }

  expect partners(with_typed(swap_roster(), "Ben", [(3, ""), (5, "0800-1600 5")])) == []
}

test "the owner's own delay can rule a swap out" {
  saved = with_typed(swap_roster(), "Flo", [(1, "0730-1500 4 RC8")])
  minutes = each(90, 91)
  var delays = Delays()
  try_on(edit delays, saved, "Ann", minutes)
  expect partners(saved, delays).has("Flo") == (minutes == 90)
}

test "there's no swap that only a delay would allow, on either side" {
  // They may have flown 47:58 from the blank day on, less any of it that they were late on the
  // ground.
  name = each("Ben", "Flo")
  var saved = with_typed(swap_roster(), name, [(-3, "2000-2300 0"), (-2, ""), (0, "off")])
  saved.limits = [:total(:flying, 7, 51 * 60)]
  var delays = Delays()
  try_on(edit delays, saved, name, 300, day: -3)
  expect partners(delays.applied_to(saved)).has("Flo")
  expect not partners(saved, delays).has("Flo")
}

test "neither side of a swap can take a duty in the hours after a blank day, or into leave" {
  var saved = swap_roster()
  saved.limits = []
  expect partners(saved) == ["Flo", "Gus"]
  expect partners(with_typed(saved, "Flo", [(0, "")])) == ["Gus"]
  expect partners(with_typed(saved, "Ben", [(0, "")])) == []
  saved = with_typed(saved, "Flo", [(1, "1400-0001 4 RC8")])
  expect partners(with_typed(saved, "Ben", [(2, "leave")])) == ["Gus"]
}

test "in a swap, the owner keeps their other duty that day" {
  var saved = with_typed(swap_roster(), "Ben", [(1, "0700-1500 5 RC7; 2200-2300 0 Sim")])
  saved.limits = []
  (given, theirs) = (member_on(saved, "Ben", day: 1), member_on(saved, "Flo", day: 1))
  after = swapped(Trial(saved, Delays()), given, theirs) else panic("they're free")
  expect after.saved.people[1]
    == with_typed(saved, "Ben", [(1, "1400-2200 4 RC8; 2200-2300 0 Sim")]).people[1]
}

test "a swap leaves a delay as it was, though it brings someone into its crew" {
  // Only the later of Ben's two RC7 duties is in the crew, until he swaps the earlier.
  var saved = with_typed(swap_roster(), "Ben", [(1, "0700-1500 5 RC7; 2200-2300 0 RC7")])
  saved = with_typed(saved, "Ann", [(1, "1000-2300 5 RC7")])
  saved.limits = []
  var delays = Delays()
  try_on(edit delays, saved, "Ann", 30, day: 1)
  (given, theirs) = (member_on(saved, "Ben", day: 1), member_on(saved, "Flo", day: 1))
  after = swapped(Trial(saved, delays), given, theirs) else panic("they're free")
  expect crew_of(after.saved, delays.all[0].lead).size == 3
  expect after.delays.all.map(delay => delay.members) == [delays.all[0].members]
  for roster in [after.saved, saved] { expect after.delays.standing(roster) == after.delays }
}
