import ./helpers {
  ann, ben, cy, day_zero, di, ed, flo, member_on, try_on, usual_roster, with_typed,
}
import ./notation { write_cell }
import ./offers { colleagues_for }

fn lengths(delays: Delays) -> List<(Int, Int)> {
  delays.all.map(delay => (delay.lead.person_id, Int(delay.minutes)))
}

test "a delay moves its whole crew and nobody else, and is flown if it's in the air" {
  saved = usual_roster()
  var delays = Delays()
  try_on(edit delays, saved, ed, 20)
  delays.set(saved, Delay(saved, member_on(saved, ann), false), 90, :air)
  expect delays.applied_to(saved).people.map(person => write_cell(person.schedule.on(day_zero)))
    == [
      "0800-1930 7:30 RC1", "0800-1930 7:30 rc 1", "0700-1930 7:30 RC1", "1800-2300 3:00 RC1",
      "0900-1850 6:00 RC11", "off",
    ]
}

test "a new delay replaces all that share a duty with it, unless it has no minutes" {
  saved = usual_roster()
  var delays = Delays()
  for id in [ben, cy, ed] { try_on(edit delays, saved, id, id * 10, is_alone: true) }
  try_on(edit delays, saved, ann, 0)
  expect lengths(delays) == [(ben, 20), (cy, 30), (ed, 50)]
  try_on(edit delays, saved, ann, 5)
  expect lengths(delays) == [(ed, 50), (ann, 5)]
  delays.set(saved, copy delays.all[0], -15, :ground)
  expect lengths(delays) == [(ann, 5)]
}

test "a delay stops at the least room in its crew" {
  saved = with_typed(usual_roster(), cy, [(0, "0700-1800 6 RC1; 1825-1900 0 Sim")])
  var delays = Delays()
  try_on(edit delays, saved, ann, 90)
  expect lengths(delays) == [(ann, 25)]
}

test "a delay lapses just when its people, its duties or its room change" {
  saved = usual_roster()
  crew = Delay { ..Delay(saved, member_on(saved, ann), false), minutes: 60 }
  alone = Delay { ..Delay(saved, member_on(saved, ann), true), minutes: 60 }
  changes: List<(Int, Text, Lapse?)> = [
    (flo, "0800-1800 6 RC1", :crew_changed),
    (flo, "0800-1800 6 RC2", none),
    (cy, "0700-1800 5 RC1", :duty_changed),
    (cy, "off", :duty_changed),
    (cy, "0700-1800 6 RC1; 1859-2000 0", :no_room),
    (cy, "0700-1800 6 RC1; 1900-2000 0", none),
  ]
  for (id, text, lapse) in changes {
    changed = with_typed(saved, id, [(0, text)])
    expect crew.lapse(changed) == lapse and alone.lapse(changed) is none
  }
}

test "harmed duties are in order of report, and then of row" {
  saved = usual_roster()
  var delays = Delays()
  for id in [ed, ann] { try_on(edit delays, saved, id, 211) }
  expect all_harms(saved, delays.applied_to(saved))
      .map(it => (it.person_id, it.harm.duty.day() - day_zero))
    == [(cy, 0), (ann, 0), (ben, 0), (ed, 0), (ben, 1)]
}

// Whether Flo is offered Ben's duty on a day, which has to be just when it can be handed to her.
fn is_offered_to_flo(saved: Roster, delays: Delays, day: Int) -> Bool {
  shown = delays.applied_to(saved)
  given = member_on(shown, ben, day: day)
  bare = delays.saved_with(saved, given)
  offers = colleagues_for(shown, bare, given.person(shown), given.duty, :ground).offers
  expect offers.is_empty() == (delays.hand_over(saved, given, flo) is none)
  not offers.is_empty()
}

test "a colleague's own delay can rule them out" {
  saved = with_typed(usual_roster(), flo, [(0, "0900-1830 6 RC11")])
  minutes = each(30, 31)
  var delays = Delays()
  try_on(edit delays, saved, ed, minutes)
  expect is_offered_to_flo(saved, delays, 1) == (minutes == 30)
}

test "nor is a colleague offered a duty that only their own delay would let them take" {
  // Flo may have flown 47:58 from her blank day on, less any of it that she was late on the ground.
  var saved = with_typed(usual_roster(), flo, [(-3, "2000-2300 0"), (-2, "")])
  saved.limits = [:total(:flying, 7, 52 * 60)]
  var delays = Delays()
  expect not is_offered_to_flo(saved, delays, 1)
  try_on(edit delays, saved, flo, 300, day: -3, is_alone: true)
  expect is_offered_to_flo(delays.applied_to(saved), Delays(), 1)
  expect not is_offered_to_flo(saved, delays, 1)
}

test "a hand-over leaves another delay as it was, though its crew has grown" {
  saved = usual_roster()
  var delays = Delays()
  for id in [di, ann] { try_on(edit delays, saved, id, 90) }
  after =
    delays.hand_over(saved, member_on(delays.applied_to(saved), ben), flo) else panic("Flo is free")

  // RC1's saved release is now after Di's report.
  expect crew_of(after.saved, member_on(saved, di)).size == 4
  expect after.delays.all.map(delay => delay.members) == [[member_on(saved, di)]]
  for roster in [after.saved, saved] { expect after.delays.standing(roster) == after.delays }
}
