// Everything that's saved: the people, their days and the limits.
import clock as system_clock
import json { Json }
import ./clock { Day, day_text }
import ./limits { Limit }
import ./notation { Mistake, read_cell }
import ./schedule { Clash, Entry, Schedule }

// Only people with the same role can cover for each other.
pub data Person { key id: Int, name: Text, role: Text, schedule: Schedule = Schedule() }
pub Person is Json

// Someone who isn't on a roster yet, and so has no id.
pub data Newcomer { name: Text, role: Text, schedule: Schedule = Schedule() }

pub fn Newcomer.with_id(self, id: Int) -> Person {
  Person { id, name: @name, role: @role, schedule: @schedule }
}

pub data Roster { people: List<Person> = [], limits: List<Limit> = [] }
pub Roster is Json

// One cell of the grid.
pub data Place { person_id: Int, day: Day }

pub data Typed { place: Place, text: Text }

pub fn Roster.person(self, id: Int) -> read Person? {
  @people.first_where(person => person.id == id)
}

pub fn Roster.row(self, id: Int) -> Size? { @people.find_where(person => person.id == id) }

pub fn Roster.entries_at(self, place: Place) -> List<Entry> {
  @person(place.person_id)?.schedule.on(place.day) else []
}

// Everyone who's added gets their id here, and it's returned.
//
// A delay, a draft and the cursor all know their person by id, so none may ever pass to someone
// else. It's random, since Undo would take a count back, and two tabs could share a number.
pub fn Roster.add_person(edit self, newcomer: Newcomer) -> Int {
  claim every person in old @people { person.id != result }
  claim @people
    == old @people + [
      Person { id: result, name: newcomer.name, role: newcomer.role, schedule: newcomer.schedule },
    ]

  loop {
    id = system_clock.random_id(1 << 48)
    if @person(id) is not none { continue }
    @people.push(newcomer.with_id(id))
    return id
  }
}

pub fn Roster.replace_people(edit self, newcomers: [Newcomer]) {
  @people.clear()
  for newcomer in newcomers { _ = @add_person(newcomer) }
}

pub fn Roster.set_schedule(edit self, id: Int, schedule: Schedule) {
  claim @limits == old @limits and @people.size == old @people.size
  claim every at, person in old @people {
    @people[at] == if person.id == id { Person { ..person, schedule } } else { person }
  }

  for edit person in @people {
    if person.id == id { person.schedule = schedule }
  }
}

// Fills in several cells at once, so that a paste is judged by how it leaves each row.
// With `says_where`, a mistake names its cell.
pub fn Roster.with_cells(self, cells: [Typed], says_where: Bool = true) -> Roster fails Mistake {
  // Every cell has a row to go to, and nobody else's row changes.
  claim if succeeds {
    every cell in cells { @person(cell.place.person_id) is not none }
  }

  claim if succeeds {
    result.people.size == @people.size and every row, person in @people {
      result.people[row] == person or any cell in cells { cell.place.person_id == person.id }
    }
  }

  if cells.any(cell => @person(cell.place.person_id) is none) {
    fail Mistake { message: "That row has been removed or replaced." }
  }

  var changed = copy self
  for edit person in changed.people {
    own = cells.filter(cell => cell.place.person_id == person.id)
    if own.is_empty() { continue }
    days = own.map(cell => (cell.place.day, cell.text))
    person.schedule = schedule_with(person.schedule, days, person.name, says_where: says_where)
  }

  changed
}

// Puts each text on its day. `name` is whose schedule it is, for a mistake to say.
pub fn schedule_with(
  schedule: Schedule,
  cells: [(Day, Text)],
  name: Str,
  says_where: Bool = true,
) -> Schedule fails Mistake {
  var entries = List<Entry>()
  for (day, text) in cells {
    entries.append(read_cell(day, text) catch mistake {
      if not says_where { fail mistake }
      fail Mistake { message: "{name}, {day_text(day)}: {mistake.message}" }
    })
  }

  schedule.with_days(cells.map(((day, _)) => day), entries) catch Clash(clash) {
    fail Mistake { message: "{name} would be on two duties at once on {day_text(clash.day)}." }
  }
}

// Each role once, in the order that they first appear.
pub fn Roster.roles(self) -> List<Text> {
  var roles = List<Text>()
  for person in @people {
    if not person.role.is_empty() and not roles.has(person.role) { roles.push(person.role) }
  }

  roles
}

// Changes only what differs from `was`, since another tab may have changed the rest.
pub fn Roster.rename(edit self, was: Person, name: Str, role: Str) {
  for edit person in @people {
    if person.id != was.id { continue }
    if name != was.name { person.name = name }
    if role != was.role { person.role = role }
  }
}
