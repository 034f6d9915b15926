import ./helpers {
  ann, ben, cy, di, ed, flo, hour, member_on, usual_roster, with_typed, without_history,
}

fn ids_with(roster: Roster, person_id: Int) -> List<Int> {
  crew_of(roster, member_on(roster, person_id)).map(member => member.person_id)
}

test "a crew shares a name and a minute, whatever their roles, capitals and spaces" {
  expect ids_with(usual_roster(), each(ann, ben, cy)) == [ann, ben, cy]
  expect ids_with(usual_roster(), di) == [di] and ids_with(usual_roster(), ed) == [ed]
  expect ids_with(with_typed(usual_roster(), flo, [(0, "0100-0801 0 R\u{a0}c 1")]), ann)
    == [ann, ben, cy, flo]
}

test "someone who overlaps only part of a crew is only in theirs" {
  roster = with_typed(usual_roster(), flo, [(-1, "2200-0730 6 RC1")])
  expect ids_with(roster, ann) == [ann, ben, cy] and ids_with(roster, cy) == [ann, ben, cy, flo]
}

test "an unnamed duty has only its owner" {
  var roster = usual_roster()
  for id in [ann, ben] { roster = with_typed(roster, id, [(0, "0800-1800 6")]) }
  expect ids_with(roster, ann) == [ann]
}

test "the later of someone's two duties counts, unless the earlier is the one that's asked about" {
  roster = with_typed(usual_roster(), flo, [(0, "0800-1000 1 RC1; 1200-1400 1 RC1; 1500-1600 0 X")])
  expect crew_of(roster, member_on(roster, ann))[3].duty.report == hour(12)
  expect crew_of(roster, member_on(roster, flo))[3].duty.report == hour(8)
}

fn rc1(roster: Roster) -> FlightFigure {
  flight_figure(figures_of(roster, crew_of(roster, member_on(roster, ann)), :ground))
}

test "the flight's figure is its crew's least, and a tie goes to the higher row" {
  found = rc1(usual_roster())
  expect found.setter.person_id == ben and found.outlook is :within(slack) and slack.minutes == 60
  expect rc1(with_typed(usual_roster(), cy, [(0, "0600-1800 6 RC1")])).setter.person_id == ben
  expect rc1(with_typed(usual_roster(), cy, [(0, "0559-1800 6 RC1")])).setter.person_id == cy
}

test "a + wins a tie with a ≥ or a ≤ above it" {
  // Cy is at the limit on length, and a blank day hides whether Ann has any slack.
  tight = with_typed(usual_roster(), cy, [(0, "0500-1800 6 RC1")])
  found = rc1(with_typed(tight, ann, [(3, ""), (5, "0800-1800 6")]))
  expect found.setter.person_id == cy and found.outlook is :within(slack) and slack.is_certain

  hopeful = rc1(without_history(with_typed(usual_roster(), ann, [(0, "0600-1800 6 RC1")]), ann))
  expect hopeful.setter.person_id == ben
    and hopeful.outlook is :unknown(hope)
    and hope.minutes == 60
}

test "once anyone is in doubt, a ≥ counts by its second figure" {
  found = rc1(without_history(with_typed(usual_roster(), ann, [(3, ""), (5, "0800-1800 6")]), cy))
  expect found.setter.person_id == ben and found.outlook is :unknown(hope) and hope.minutes == 60
}

test "the deepest breach comes before any doubt" {
  var roster = without_history(usual_roster(), ann)
  roster = with_typed(roster, ben, [(0, "0450-1800 6 RC1")])
  found = rc1(with_typed(roster, cy, [(0, "0430-1800 6 RC1")]))
  expect found.setter.person_id == cy and found.outlook is :breach(it) and it.best.spare == -30
}
