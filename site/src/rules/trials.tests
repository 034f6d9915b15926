import ./helpers { day_zero, member_on, name_of, try_on, usual_roster, with_typed }
import ./notation { write_cell }

fn lengths(delays: Delays) -> List<(Text, Int)> {
  delays.all.map(delay => (delay.lead.person(usual_roster()).name, Int(delay.minutes)))
}

test "a delay moves its whole crew and nobody else, and is flown if it's in the air" {
  saved = usual_roster()
  var delays = Delays()
  try_on(edit delays, saved, "Ed", 20)
  delays.set(saved, Delay(saved, member_on(saved, "Ann"), false), 90, :air)
  expect delays.applied_to(saved).people.map(person => write_cell(person.schedule.on(day_zero)))
    == [
      "0800-1930 7:30 RC1", "0800-1930 7:30 rc 1", "0700-1930 7:30 RC1", "1800-2300 3:00 RC1",
      "0900-1850 6:00 RC11", "off",
    ]
}

test "a new delay replaces all that share a duty with it, unless it has no minutes" {
  saved = usual_roster()
  var delays = Delays()
  for (name, minutes) in [("Ben", 20), ("Cy", 30), ("Ed", 50)] {
    try_on(edit delays, saved, name, minutes, is_alone: true)
  }

  try_on(edit delays, saved, "Ann", 0)
  expect lengths(delays) == [("Ben", 20), ("Cy", 30), ("Ed", 50)]
  try_on(edit delays, saved, "Ann", 5)
  expect lengths(delays) == [("Ed", 50), ("Ann", 5)]
  delays.set(saved, copy delays.all[0], -15, :ground)
  expect lengths(delays) == [("Ann", 5)]
}

test "a delay stops at the least room in its crew" {
  saved = with_typed(usual_roster(), "Cy", [(0, "0700-1800 6 RC1; 1825-1900 0 Sim")])
  var delays = Delays()
  try_on(edit delays, saved, "Ann", 90)
  expect lengths(delays) == [("Ann", 25)]
}

test "a delay lapses just when its people, its duties or its room change" {
  saved = usual_roster()
  crew = Delay { ..Delay(saved, member_on(saved, "Ann"), false), minutes: 60 }
  alone = Delay { ..Delay(saved, member_on(saved, "Ann"), true), minutes: 60 }
  changes: List<(Text, Text, Lapse?)> = [
    ("Flo", "0800-1800 6 RC1", :crew_changed),
    ("Flo", "0800-1800 6 RC2", none),
    ("Cy", "0700-1800 5 RC1", :duty_changed),
    ("Cy", "off", :duty_changed),
    ("Cy", "0700-1800 6 RC1; 1859-2000 0", :no_room),
    ("Cy", "0700-1800 6 RC1; 1900-2000 0", none),
  ]
  for (name, text, lapse) in changes {
    changed = with_typed(saved, name, [(0, text)])
    expect crew.lapse(changed) == lapse and alone.lapse(changed) is none
  }
}

test "harmed duties are in order of report, and then of row" {
  saved = usual_roster()
  var delays = Delays()
  for name in ["Ed", "Ann"] { try_on(edit delays, saved, name, 211) }
  expect Trial(saved, delays)
      .harms()
      .map(it => (name_of(saved, it.person_id), it.harm.duty.day() - day_zero))
    == [("Cy", 0), ("Ann", 0), ("Ben", 0), ("Ed", 0), ("Ben", 1)]
}
