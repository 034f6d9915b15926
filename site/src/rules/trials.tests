import ./helpers { day_zero, id_of, member_on, name_of, try_on, usual_roster, with_typed }
import ./notation { write_cell }
import ./offers { colleagues_for }

fn lengths(delays: Delays) -> List<(Text, Int)> {
  delays.all.map(delay => (delay.lead.person(usual_roster()).name, Int(delay.minutes)))
}

test "a delay moves its whole crew and nobody else, and is flown if it's in the air" {
  saved = usual_roster()
  var delays = Delays()
  try_on(edit delays, saved, "Ed", 20)
  delays.set(saved, Delay(saved, member_on(saved, "Ann"), false), 90, :air)
  expect delays.applied_to(saved).people.map(person => write_cell(person.schedule.on(day_zero)))
    == [
      "0800-1930 7:30 RC1", "0800-1930 7:30 rc 1", "0700-1930 7:30 RC1", "1800-2300 3:00 RC1",
      "0900-1850 6:00 RC11", "off",
    ]
}

test "a new delay replaces all that share a duty with it, unless it has no minutes" {
  saved = usual_roster()
  var delays = Delays()
  for (name, minutes) in [("Ben", 20), ("Cy", 30), ("Ed", 50)] {
    try_on(edit delays, saved, name, minutes, is_alone: true)
  }

  try_on(edit delays, saved, "Ann", 0)
  expect lengths(delays) == [("Ben", 20), ("Cy", 30), ("Ed", 50)]
  try_on(edit delays, saved, "Ann", 5)
  expect lengths(delays) == [("Ed", 50), ("Ann", 5)]
  delays.set(saved, copy delays.all[0], -15, :ground)
  expect lengths(delays) == [("Ann", 5)]
}

test "a delay stops at the least room in its crew" {
  saved = with_typed(usual_roster(), "Cy", [(0, "0700-1800 6 RC1; 1825-1900 0 Sim")])
  var delays = Delays()
  try_on(edit delays, saved, "Ann", 90)
  expect lengths(delays) == [("Ann", 25)]
}

test "a delay lapses just when its people, its duties or its room change" {
  saved = usual_roster()
  crew = Delay { ..Delay(saved, member_on(saved, "Ann"), false), minutes: 60 }
  alone = Delay { ..Delay(saved, member_on(saved, "Ann"), true), minutes: 60 }
  changes: List<(Text, Text, Lapse?)> = [
    ("Flo", "0800-1800 6 RC1", :crew_changed),
    ("Flo", "0800-1800 6 RC2", none),
    ("Cy", "0700-1800 5 RC1", :duty_changed),
    ("Cy", "off", :duty_changed),
    ("Cy", "0700-1800 6 RC1; 1859-2000 0", :no_room),
    ("Cy", "0700-1800 6 RC1; 1900-2000 0", none),
  ]
  for (name, text, lapse) in changes {
    changed = with_typed(saved, name, [(0, text)])
    expect crew.lapse(changed) == lapse and alone.lapse(changed) is none
  }
}

test "harmed duties are in order of report, and then of row" {
  saved = usual_roster()
  var delays = Delays()
  for name in ["Ed", "Ann"] { try_on(edit delays, saved, name, 211) }
  expect all_harms(saved, delays.applied_to(saved))
      .map(it => (name_of(saved, it.person_id), it.harm.duty.day() - day_zero))
    == [("Cy", 0), ("Ann", 0), ("Ben", 0), ("Ed", 0), ("Ben", 1)]
}

// Whether Flo is offered Ben's duty on a day, which has to be just when it can be handed to her.
fn is_offered_to_flo(saved: Roster, delays: Delays, day: Int) -> Bool {
  shown = delays.applied_to(saved)
  given = member_on(shown, "Ben", day: day)
  bare = delays.saved_with(saved, given)
  offers = colleagues_for(shown, bare, given.person(shown), given.duty, :ground).offers
  expect offers.is_empty() == (delays.hand_over(saved, given, id_of(saved, "Flo")) is none)
  not offers.is_empty()
}

test "a colleague's own delay can rule them out" {
  saved = with_typed(usual_roster(), "Flo", [(0, "0900-1830 6 RC11")])
  minutes = each(30, 31)
  var delays = Delays()
  try_on(edit delays, saved, "Ed", minutes)
  expect is_offered_to_flo(saved, delays, 1) == (minutes == 30)
}

test "a colleague isn't offered a duty that only their own delay would let them take" {
  // Flo may have flown 47:58 from her blank day on, less any of it that she was late on the ground.
  var saved = with_typed(usual_roster(), "Flo", [(-3, "2000-2300 0"), (-2, "")])
  saved.limits = [:total(:flying, 7, 52 * 60)]
  var delays = Delays()
  expect not is_offered_to_flo(saved, delays, 1)
  try_on(edit delays, saved, "Flo", 300, day: -3, is_alone: true)
  expect is_offered_to_flo(delays.applied_to(saved), Delays(), 1)
  expect not is_offered_to_flo(saved, delays, 1)
}

test "a hand-over leaves another delay as it was, though its crew has grown" {
  saved = usual_roster()
  var delays = Delays()
  for name in ["Di", "Ann"] { try_on(edit delays, saved, name, 90) }
  given = member_on(delays.applied_to(saved), "Ben")
  after = delays.hand_over(saved, given, id_of(saved, "Flo")) else panic("Flo is free")

  // RC1's saved release is now after Di's report.
  expect crew_of(after.saved, member_on(saved, "Di")).size == 4
  expect after.delays.all.map(delay => delay.members) == [[member_on(saved, "Di")]]
  for roster in [after.saved, saved] { expect after.delays.standing(roster) == after.delays }
}
