import ./helpers { hour, member_on, usual_roster, with_typed, without_history }

fn crew_with(roster: Roster, name: Str) -> List<Text> {
  crew_of(roster, member_on(roster, name)).map(member => member.person(roster).name)
}

test "a crew shares a name and a minute, whatever their roles, capitals and spaces" {
  expect crew_with(usual_roster(), each("Ann", "Ben", "Cy")) == ["Ann", "Ben", "Cy"]
  expect crew_with(usual_roster(), "Di") == ["Di"] and crew_with(usual_roster(), "Ed") == ["Ed"]
  expect crew_with(with_typed(usual_roster(), "Flo", [(0, "0100-0801 0 R\u{a0}c 1")]), "Ann")
    == ["Ann", "Ben", "Cy", "Flo"]
}

test "someone who overlaps only part of a crew is only in theirs" {
  roster = with_typed(usual_roster(), "Flo", [(-1, "2200-0730 6 RC1")])
  expect crew_with(roster, "Ann") == ["Ann", "Ben", "Cy"]
    and crew_with(roster, "Cy") == ["Ann", "Ben", "Cy", "Flo"]
}

test "an unnamed duty has only its owner" {
  var roster = usual_roster()
  for name in ["Ann", "Ben"] { roster = with_typed(roster, name, [(0, "0800-1800 6")]) }
  expect crew_with(roster, "Ann") == ["Ann"]
}

test "the later of someone's two duties counts, unless the earlier is the one that's asked about" {
  roster =
    with_typed(usual_roster(), "Flo", [(0, "0800-1000 1 RC1; 1200-1400 1 RC1; 1500-1600 0 X")])
  expect crew_of(roster, member_on(roster, "Ann"))[3].duty.report == hour(12)
  expect crew_of(roster, member_on(roster, "Flo"))[3].duty.report == hour(8)
}

fn rc1(roster: Roster) -> FlightFigure {
  flight_figure(figures_of(roster, crew_of(roster, member_on(roster, "Ann")), :ground))
}

fn setter_of(found: FlightFigure) -> Text { found.setter.person(usual_roster()).name }

test "the flight's figure is its crew's least, and a tie goes to the higher row" {
  found = rc1(usual_roster())
  expect setter_of(found) == "Ben" and found.outlook is :within(slack) and slack.minutes == 60
  expect setter_of(rc1(with_typed(usual_roster(), "Cy", [(0, "0600-1800 6 RC1")]))) == "Ben"
  expect setter_of(rc1(with_typed(usual_roster(), "Cy", [(0, "0559-1800 6 RC1")]))) == "Cy"
}

test "a + wins a tie with a ≥ or a ≤ above it" {
  // Cy is at the limit on length, and a blank day hides whether Ann has any slack.
  tight = with_typed(usual_roster(), "Cy", [(0, "0500-1800 6 RC1")])
  found = rc1(with_typed(tight, "Ann", [(3, ""), (5, "0800-1800 6")]))
  expect setter_of(found) == "Cy" and found.outlook is :within(slack) and slack.is_certain

  hopeful = rc1(without_history(with_typed(usual_roster(), "Ann", [(0, "0600-1800 6 RC1")]), "Ann"))
  expect setter_of(hopeful) == "Ben" and hopeful.outlook is :unknown(hope) and hope.minutes == 60
}

test "once anyone is in doubt, a ≥ counts by its second figure" {
  found =
    rc1(without_history(with_typed(usual_roster(), "Ann", [(3, ""), (5, "0800-1800 6")]), "Cy"))
  expect setter_of(found) == "Ben" and found.outlook is :unknown(hope) and hope.minutes == 60
}

test "the deepest breach comes before any doubt" {
  var roster = without_history(usual_roster(), "Ann")
  roster = with_typed(roster, "Ben", [(0, "0450-1800 6 RC1")])
  found = rc1(with_typed(roster, "Cy", [(0, "0430-1800 6 RC1")]))
  expect setter_of(found) == "Cy" and found.outlook is :breach(it) and it.best.spare == -30
}
