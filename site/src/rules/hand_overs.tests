import ./crew { crew_of }
import ./helpers { id_of, member_on, off, try_on, usual_roster, with_typed, works }
import ./offers { five_rows, options_for, undelayed, wanted }

test "handing over moves the duty, and changes nobody else" {
  after = handed_over(undelayed(five_rows()), wanted, 2)?.saved else panic("2 is offered")
  expect after.people[0].schedule.entries == [off(-2), off(-1), off(0)]
  expect after.people[1].schedule.entries == [off(-2), off(-1), works(6, 16), works(29, 35)]
  expect after.people[2..] == five_rows().people[2..]
  expect handed_over(undelayed(after), wanted, 3) is none
}

test "a duty can't be handed to anyone who isn't offered" {
  for id in [1, 4, 5, 6] {
    expect handed_over(undelayed(five_rows()), wanted, id) is none
  }
}

// Whether Flo is offered Ben's duty on a day, which has to be just when it can be handed to her.
fn is_offered_to_flo(saved: Roster, delays: Delays, day: Int) -> Bool {
  trial = Trial(saved, delays)
  given = member_on(trial.shown, "Ben", day: day)
  offers = options_for(trial, given, :ground).offers
  expect offers.is_empty() == (handed_over(trial, given, id_of(saved, "Flo")) is none)
  not offers.is_empty()
}

test "a colleague's own delay can rule them out" {
  saved = with_typed(usual_roster(), "Flo", [(0, "0900-1830 6 RC11")])
  minutes = each(30, 31)
  var delays = Delays()
  try_on(edit delays, saved, "Ed", minutes)
  expect is_offered_to_flo(saved, delays, 1) == (minutes == 30)
}

test "a colleague isn't offered a duty that only their own delay would let them take" {
  // Flo may have flown 47:58 from her blank day on, less any of it that she was late on the ground.
  var saved = with_typed(usual_roster(), "Flo", [(-3, "2000-2300 0"), (-2, "")])
  saved.limits = [:total(:flying, 7, 52 * 60)]
  var delays = Delays()
  expect not is_offered_to_flo(saved, delays, 1)
  try_on(edit delays, saved, "Flo", 300, day: -3, is_alone: true)
  expect is_offered_to_flo(delays.applied_to(saved), Delays(), 1)
  expect not is_offered_to_flo(saved, delays, 1)
}

test "a hand-over leaves another delay as it was, though its crew has grown" {
  saved = usual_roster()
  var delays = Delays()
  for name in ["Di", "Ann"] { try_on(edit delays, saved, name, 90) }
  given = member_on(delays.applied_to(saved), "Ben")
  after = handed_over(Trial(saved, delays), given, id_of(saved, "Flo")) else panic("Flo is free")

  // RC1's saved release is now after Di's report.
  expect crew_of(after.saved, member_on(saved, "Di")).size == 4
  expect after.delays.all.map(delay => delay.members) == [[member_on(saved, "Di")]]
  for roster in [after.saved, saved] { expect after.delays.standing(roster) == after.delays }
}
