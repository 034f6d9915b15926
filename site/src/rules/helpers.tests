// Short ways to write timelines and rosters in tests. Days and hours count from the start of day 0.
import ./clock { Minute }
import ./crew { Member }
import ./roster { Person, Place, Roster, Typed }
import ./sample { usual_limits }
import ./schedule { Duty, Entry }
import ./timeline { Span, Timeline }
import ./trials { Delay, Delays }

// Monday 1 March 2027, which is today in the page's tests.
pub const day_zero = 20_878

pub fn hour(hours: Int) -> Minute { day_zero * 1440 + hours * 60 }

pub fn duty(from: Int, to: Int, flying: Int = 0) -> Span {
  Span { start: hour(from), end: hour(to), flying: flying * 60, is_known: true }
}

pub fn unknown(from: Int, to: Int) -> Span { Span.unknown(hour(from), hour(to)) }

// What's unknown when this day is blank and the next is off, which is until 23:58 on the second.
pub fn blank_then_off(day: Int) -> Span { Span.unknown(hour(24 * day), hour(24 * day + 48) - 2) }

pub fn line_of(spans: [Span]) -> Timeline {
  var line = Timeline()
  for span in spans { line.add(span) }
  line
}

pub fn duty_between(from: Int, to: Int) -> Duty {
  Duty { report: hour(from), release: hour(to), flying: 0 }
}

pub fn works(from: Int, to: Int) -> Entry { :duty(duty_between(from, to)) }

pub fn off(day: Int) -> Entry { :off(day_zero + day) }

// Tests know people by name, so that they never take an id for a row's number.
pub fn id_of(roster: Roster, name: Str) -> Int {
  roster.people.first_where(person => person.name == name)?.id else panic("there's no such person")
}

pub fn name_of(roster: Roster, id: Int) -> Text {
  roster.person(id)?.name else panic("there's no such person")
}

// Gives a person these cells, each of which is a day and its text.
pub fn with_typed(roster: Roster, name: Str, cells: [(Int, Text)]) -> Roster {
  person_id = id_of(roster, name)
  roster.with_cells(cells.map(((day, text)) => {
    Typed { place: Place { person_id, day: day_zero + day }, text }
  }))
}

pub fn blanks(from: Int, to: Int) -> List<(Int, Text)> {
  List.filled_by(to - from + 1, at => (from + at, Text("")))
}

// Their history then goes back only three days.
pub fn without_history(roster: Roster, name: Str) -> Roster {
  with_typed(roster, name, blanks(-30, -4))
}

// Adds someone who has these cells, and is otherwise off from day −30 to day 14. Ids count from 1,
// as on a roster that an older page saved, so a test can build the same roster twice.
pub fn add_row(edit roster: Roster, name: Str, role: Str, cells: List<(Int, Text)>) {
  roster.people.push(Person { id: roster.people.size + 1, name, role })
  days_off = List.filled_by(45, at => (at - 30, Text("off")))
  roster = with_typed(with_typed(roster, name, days_off), name, cells)
}

// Ann, Ben and Cy are a crew. Di's duty of the same name begins as theirs end.
pub fn usual_roster() -> Roster {
  var roster = Roster { limits: usual_limits }
  add_row(edit roster, "Ann", "Captain", [(0, "0800-1800 6 RC1")])
  add_row(edit roster, "Ben", "First officer", [(0, "0800-1800 6 rc 1"), (1, "0700-1500 5 RC7")])
  add_row(edit roster, "Cy", "Cabin", [(0, "0700-1800 6 RC1")])
  add_row(edit roster, "Di", "Captain", [(0, "1800-2300 3 RC1")])
  add_row(edit roster, "Ed", "Captain", [(0, "0900-1830 6 RC11")])
  add_row(edit roster, "Flo", "First officer", [])
  roster
}

// Ann and Ben fly RC1, and Ben has an early flight the next day, when the others work late.
pub fn swap_roster() -> Roster {
  var roster = Roster { limits: usual_limits }
  add_row(edit roster, "Ann", "Captain", [(0, "0800-1800 6 RC1")])
  add_row(edit roster, "Ben", "First officer", [(0, "0800-1800 6 RC1"), (1, "0700-1500 5 RC7")])
  add_row(edit roster, "Flo", "First officer", [(1, "1400-2200 4 RC8")])
  add_row(edit roster, "Gus", "First officer", [(0, "1200-2200 6 RC2"), (1, "1300-2100 5 RC9")])
  add_row(edit roster, "Hal", "Captain", [(1, "1400-2200 4 RC8")])
  roster
}

// Ann, Ben, Flo, Gus and Hal all fly RC1 today, apart from those who have something else here.
pub fn cabin_crew(others: List<(Text, Text)> = []) -> Roster {
  var roster = Roster { limits: usual_limits }
  for name in ["Ann", "Ben", "Flo", "Gus", "Hal"] {
    text = others.first_where(it => it.0 == name)?.1 else "0800-1800 6 RC1"
    add_row(edit roster, name, "Cabin", [(0, text)])
  }

  roster
}

// A person's first duty on a day.
pub fn member_on(roster: Roster, name: Str, day: Int = 0) -> Member {
  person_id = id_of(roster, name)
  entries = roster.entries_at(Place { person_id, day: day_zero + day })
  Member { person_id, duty: entries[0].as_duty() else panic("they don't work that day") }
}

// Tries a delay on the ground, on a person's first duty of a day.
pub fn try_on(
  edit delays: Delays,
  saved: Roster,
  name: Str,
  minutes: Int,
  day: Int = 0,
  is_alone: Bool = false,
) {
  delays.set(saved, Delay(saved, member_on(saved, name, day: day), is_alone), minutes, :ground)
}
