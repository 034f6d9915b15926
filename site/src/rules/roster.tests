import ./helpers { day_zero }
import ./notation { write_cell }

fn cell(day: Int, text: Str) -> Typed {
  Typed { place: Place { person_id: 1, day: day_zero + day }, text }
}

fn with_ada(cells: [Typed]) -> Roster {
  Roster { people: [Person { id: 1, name: "Ada", role: "Captain" }] }.with_cells(cells)
}

test "a paste is judged by how it leaves the row, and not cell by cell" {
  roster = with_ada([cell(1, "0500-1200 4")]).with_cells([cell(0, "2200-0600 4"), cell(1, "off")])
  expect write_cell(roster.people[0].schedule.entries) == "2200-0600 4:00; off"
}

test "an overlap is refused" {
  expect with_ada([cell(0, "2200-0600 4"), cell(1, "0559-1200 4")]) fails Mistake {
    message: "Ada would be on two duties at once on Tue 2 Mar.",
  }
}

test "a mistake among several cells says where it is" {
  expect with_ada([cell(0, "off"), cell(2, "0600-2500 4")]) fails Mistake {
    message: "Ada, Wed 3 Mar: “2500” isn't a time from 0000 to 2359.",
  }
}

test "cells are all refused if one is for someone who has gone" {
  stray = Typed { place: Place { person_id: 2, day: day_zero }, text: "leave" }
  expect with_ada([cell(0, "off"), stray]) fails Mistake {
    message: "That row has been removed or replaced.",
  }
}

test "nobody gets an id that was used before, even on a copy of the roster" {
  twins = List.filled(2, Newcomer { name: "Ada", role: "Captain" })
  var roster = with_ada([]), ids = Set.of([1])
  for _ in 0..3 {
    var other_tab = copy roster
    ids.add(other_tab.add_person(twins[0]))
    roster.replace_people(twins)
    expect roster.people == roster.people.map(person => twins[0].with_id(person.id))
    for person in roster.people { ids.add(person.id) }
  }

  expect ids.size == 1 + 3 * 3
}
