// Everything that's saved: the people, their days and the limits.
import json { Json }
import ./clock { Day, day_text }
import ./limits { Limit }
import ./notation { Mistake, read_cell }
import ./schedule { Clash, Entry, Schedule }

// Only people with the same role can cover for each other.
pub data Person { key id: Int, name: Text, role: Text, schedule: Schedule = Schedule() }
pub Person is Json

pub data Roster { people: List<Person> = [], limits: List<Limit> = [] }
pub Roster is Json

// One cell of the grid.
pub data Place { person_id: Int, day: Day }

pub data Typed { place: Place, text: Text }

pub fn Roster.person(self, id: Int) -> read Person? {
  @people.first_where(person => person.id == id)
}

pub fn Roster.row(self, id: Int) -> Size? { @people.find_where(person => person.id == id) }

pub fn Roster.entries_at(self, place: Place) -> List<Entry> {
  @person(place.person_id)?.schedule.on(place.day) else []
}

// Returns the new person's id, which is only unique among the people who are here now.
pub fn Roster.add_person(edit self, name: Str, role: Str) -> Int {
  claim every person in old @people { person.id != result }
  claim @people == old @people + [Person { id: result, name, role }]

  id = (@people.map(person => person.id).max() else 0) + 1
  @people.push(Person { id, name, role })
  id
}

pub fn Roster.set_schedule(edit self, id: Int, schedule: Schedule) {
  claim @limits == old @limits and @people.size == old @people.size
  claim every at, person in old @people {
    @people[at] == if person.id == id { Person { ..person, schedule } } else { person }
  }

  for edit person in @people {
    if person.id == id { person.schedule = schedule }
  }
}

// Fills in several cells at once, so that a paste is judged by how it leaves each row.
// With `says_where`, a mistake names its cell.
pub fn Roster.with_cells(self, cells: [Typed], says_where: Bool = true) -> Roster fails Mistake {
  // Every cell has a row to go to, and nobody else's row changes.
  claim if succeeds {
    every cell in cells { @person(cell.place.person_id) is not none }
  }

  claim if succeeds {
    result.people.size == @people.size and every row, person in @people {
      result.people[row] == person or any cell in cells { cell.place.person_id == person.id }
    }
  }

  if cells.any(cell => @person(cell.place.person_id) is none) {
    fail Mistake { message: "That row has been removed or replaced." }
  }

  var changed = copy self
  for edit person in changed.people {
    own = cells.filter(cell => cell.place.person_id == person.id)
    if not own.is_empty() { person.schedule = schedule_with(person, own, says_where) }
  }

  changed
}

fn schedule_with(person: Person, cells: [Typed], says_where: Bool) -> Schedule fails Mistake {
  var entries = List<Entry>()
  for cell in cells {
    day = cell.place.day
    entries.append(read_cell(day, cell.text) catch mistake {
      if not says_where { fail mistake }
      fail Mistake { message: "{person.name}, {day_text(day)}: {mistake.message}" }
    })
  }

  person.schedule.with_days(cells.map(cell => cell.place.day), entries) catch Clash(clash) {
    fail Mistake {
      message: "{person.name} would be on two duties at once on {day_text(clash.day)}.",
    }
  }
}

// Each role once, in the order that they first appear.
pub fn Roster.roles(self) -> List<Text> {
  var roles = List<Text>()
  for person in @people {
    if not person.role.is_empty() and not roles.has(person.role) { roles.push(person.role) }
  }

  roles
}

// Changes only what differs from `was`, since another tab may have changed the rest.
pub fn Roster.rename(edit self, was: Person, name: Str, role: Str) {
  for edit person in @people {
    if person.id != was.id { continue }
    if name != was.name { person.name = name }
    if role != was.role { person.role = role }
  }
}
