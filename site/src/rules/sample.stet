// An invented roster for the first visit, laid out around whatever day that is.
import ./clock { Day, midnight, nearest_day }
import ./limits { Limit }
import ./roster { Newcomer, Roster }
import ./schedule { Duty, Entry, Schedule }

// These resemble Europe's rules for airline crews, but they're only a starting point.
pub const usual_limits: List<Limit> = [
  :longest_duty(13 * 60),
  :rest_between(12 * 60, true),
  :total(:duty, 7, 60 * 60),
  :total(:duty, 14, 110 * 60),
  :total(:duty, 28, 190 * 60),
  :total(:flying, 28, 100 * 60),
  :long_rest(7, 36 * 60),
]

// All of these but the flight's number are in minutes.
table Shift | letter: Char | report: Int | length: Int | flying: Int | flight: Int {
  early     | 'E'          | 330         | 495         | 305         | 110
  middle    | 'M'          | 495         | 590         | 355         | 204
  late      | 'L'          | 780         | 560         | 340         | 318
  night     | 'N'          | 1275        | 565         | 315         | 900
  long      | 'X'          | 400         | 715         | 430         | 550
  simulator | 'S'          | 540         | 360         | 0           | 0
}

// A letter is a shift, a dot is a day off and a dash is leave. `planned` begins today.
data Line { name: Str, role: Str, history: Str, planned: Str }

const lines = [
  Line {
    name: "Amara Okafor",
    role: "Captain",
    history: "EEM..LLL..MMM..EE.---------MM..XX..",
    planned: "MMX..EXXMX...EEM.----",
  },
  Line {
    name: "Jonas Lindqvist",
    role: "Captain",
    history: "..LLN...EEEM..MML...EEM..LLN...EEM.",
    planned: ".LLN...EE..MML...EEM.",
  },
  Line {
    name: "Priya Raman",
    role: "Captain",
    history: "MM..EEE...LLL..MMX...EEM...SLL...EE",
    planned: "E..MML...LLN...EEM...",
  },
  Line {
    name: "Tomás Herrera",
    role: "Captain",
    history: "L...MMM..EEX...LLN...MML..EEE...MML",
    planned: "L..EE.-----.MML...EEM",
  },
  Line { name: "Mei Tanaka", role: "Captain", history: ".", planned: "SEM..LL...EEM..MML..." },
  Line {
    name: "Callum Reid",
    role: "Captain",
    history: ".EEM...LLN..MMM...EEL...MM...EEE..L",
    planned: "N...EEM...EEL...MML..",
  },
  Line {
    name: "Sofia Marchetti",
    role: "First officer",
    history: "MML...EEM..LLN...EEX..MML..EEM...MM",
    planned: "MM..LLN...EEM...MML..",
  },
  Line {
    name: "Idris Haddad",
    role: "First officer",
    history: "..EEE..MML...LLN...EEM...MML...EEE.",
    planned: ".MLE...EEX...LLN...EE",
  },
  Line {
    name: "Hanna Novak",
    role: "First officer",
    history: "LN...EEM...MMX..EEL...-----..LLN...",
    planned: "EE...MML...SEE...LLN.",
  },
]

pub fn sample_people(today: Day) -> List<Newcomer> {
  var people = List<Newcomer>()
  for row, line in lines {
    schedule = schedule_of(line, row, today)
    people.push(Newcomer { name: line.name, role: line.role, schedule })
  }

  people
}

// What's shown until something is saved. These are the only ids that don't come from `add_person`,
// since every tab makes this roster for itself, and they all have to agree on who is who.
pub fn sample_roster(today: Day) -> Roster {
  people = sample_people(today)
  Roster {
    people: List.filled_by(people.size, row => people[row].with_id(row + 1)),
    limits: usual_limits,
  }
}

fn schedule_of(line: Line, row: Int, today: Day) -> Schedule {
  var entries = List<Entry>()
  first = nearest_day(today - line.history.size)
  for offset in 0..line.history.size + line.planned.size {
    after_today = offset - line.history.size
    entries.push(
      entry_for(line.letter(after_today) else '.', first + offset, lead_row(row, after_today))
    )
  }

  Schedule.of(entries) catch _ { panic("the sample has no overlaps") }
}

fn Line.letter(self, after_today: Int) -> Char? {
  Char(try "{@history}{@planned}".bytes.get(@history.size + after_today))
}

// On each shift, the first officers fly with the captains in turn, for as long as there are any.
fn lead_row(row: Size, after_today: Int) -> Size {
  own = lines[row]
  rows = List
    .filled_by(lines.size, at => at)
    .filter(at => lines[at].letter(after_today) == own.letter(after_today))
  turn = rows.count(at => at < row and lines[at].role == own.role)
  rows.filter(at => lines[at].role == "Captain").get(turn) else row
}

// Each row leads its own flights, a little later than the row above.
fn entry_for(letter: Char, day: Day, row: Int) -> Entry {
  if letter == '-' { return :leave(day) }
  shift = Shift.all.first_where(shift => shift.letter == letter) else return :off(day)
  report = midnight(day) + shift.report + row * 5
  flight = if shift is :simulator { "Sim" } else { "RC{shift.flight + row * 2}" }
  :duty(Duty { report, release: report + shift.length, flying: shift.flying, flight })
}
