// What the planner types in a cell: "0600-1430 6:15 RC204" for a duty, "off" or "leave". Two duties
// on one day have a semicolon between them.
import unicode
import ./clock {
  Day, Minutes, hours_text, midnight, minutes_a_day, parse_hours, parse_time, time_text,
}
import ./schedule { Duty, Entry }

// Something that the planner typed can't be used. The message is a sentence for her to read.
pub data Mistake { message: Text }

pub fn write_cell(entries: [Entry]) -> Text { entries.map(write_entry).join("; ") }

fn write_entry(entry: Entry) -> Text {
  match entry {
    :off(_) => "off"
    :leave(_) => "leave"
    :duty(duty) => {
      times = "{time_text(duty.report)}-{time_text(duty.release)}"
      "{times} {hours_text(duty.flying)} {duty.flight}".trim()
    }
  }
}

pub fn read_cell(day: Day, text: Str) -> List<Entry> fails Mistake {
  typed = unicode.trim(text).replace("–", "-")
  match typed.lower_ascii() {
    "" | "?" => []
    "off" | "o" => [:off(day)]
    "leave" | "l" => [:leave(day)]
    else => typed.split(';')
      .list()
      .filter(part => not part.is_blank())
      .map(part => :duty(read_duty(day, part)))
  }
}

fn read_duty(day: Day, text: Str) -> Duty fails Mistake {
  [from, to, ..] = words_of(text) else fail Mistake {
    message: "Type the report, the release and the flying, as in 0600-1430 6:15, or off, or leave.",
  }

  report = read_time(from)

  // A release that's earlier on the clock than the report is on the next day.
  length = (read_time(to) - report).floor_mod(minutes_a_day)
  if length == 0 {
    fail Mistake { message: "The release can't be the same time as the report." }
  }

  rest = words_of(text)[2..]
  flying = read_flying(rest.first() else "", length)
  flight = rest[1..].join(" ")
  check_flight(flight, rest[0])
  start = midnight(day) + report
  Duty { report: start, release: start + length, flying, flight }
}

// A flight's name is all the rest of the text, so hours that stray into it would be lost unseen.
fn check_flight(flight: Str, flying: Str) fails Mistake {
  pieces = pieces_of(flight)
  zoneless = without_zones(pieces)
  for at in 0..zoneless.size {
    if begins_with_duty(zoneless[at..]) {
      fail Mistake {
        message: "“{flight}” seems to have another duty's times. Put a semicolon between two duties, or a slash between two flights.",
      }
    }
  }

  for at in 0..pieces.size {
    if begins_with_hours(pieces[at..]) {
      fail Mistake {
        message: "“{flight}” seems to have more hours in it. Add the flying up, and write it once, before the flight's name.",
      }
    }
  }

  has_minutes = flying.size > 2 and flying[flying.size - 3] is ':' | 'h' | 'H'
  next = pieces.first_where(piece => piece is not "h" | "hr" | "hrs" | "hour" | "hours") else return
  if not has_minutes and is_minutes(next) {
    fail Mistake {
      message: "Write the flying as one word, as in 5:30. If a flight's number follows whole hours, write those as 5:00.",
    }
  }
}

// Splits at any punctuation but a colon, and keeps each dash as a piece.
fn pieces_of(flight: Str) -> List<Text> {
  var spaced = ""
  for letter in flight.lower_ascii().chars {
    spaced.add(match letter {
      'a'..='z' | '0'..='9' | ':' => "{letter}"
      '-' => " - "
      else => " "
    })
  }

  spaced.words().list().map(word => Text(word))
}

// Crews write a Z after a time to say that it's UTC, as every time here is.
fn without_zones(pieces: [Text]) -> List<Text> {
  var kept = List<Text>()
  for piece in pieces {
    if piece == "z" and parse_time(kept.last() else "") is not none { continue }
    time = piece.strip_suffix("z") else piece
    kept.push(if parse_time(time) is none { piece } else { time })
  }

  kept
}

const digits = ascii_set("0123456789")

// A flight's number, such as 204, can pass for a time. So two of those are a duty only if there's a
// dash between them, or hours after them.
fn begins_with_duty(pieces: [Text]) -> Bool {
  [first, second, third, ..] = pieces else return false
  if parse_time(first) is none { return false }
  if second == "-" { return parse_time(third) is not none }
  parse_time(second) is not none and third.bytes.skip(0, digits) is 1..=2
}

// Hours and minutes are one piece, as in 2:45 or 2h45, or several if the minutes have their unit,
// as in 2 h 45 min. Without that, 6H 45 is a flight.
fn begins_with_hours(pieces: [Text]) -> Bool {
  for count in 1..=min(4, pieces.size) {
    is_whole = count == 1 or pieces[count - 1].has('m')
    if is_whole and has_hours(pieces[..count].join("")) { return true }
  }

  false
}

fn has_hours(word: Str) -> Bool {
  var spelled = Text(word.strip_suffix("z") else word)
  for unit in ["hours", "hour", "hrs", "hr", "h"] { spelled = spelled.replace(unit, ":") }
  parts = spelled.split(':').list()
  for at in 1..parts.size {
    (minutes, unit) = parts[at].cut('m')
    if parts[at - 1].parse_digits(10) is not none
        and minutes.parse_digits(10) is some(0..=59)
        and (minutes.size == 2 or unit is not none) {
      return true
    }
  }

  false
}

fn is_minutes(piece: Str) -> Bool {
  number = (piece.strip_prefix(":") else piece).bytes
  end = number.skip(0, digits)
  end is 1..=2 and "mins".bytes.starts_with(number[end..])
}

// The dash between the two times counts as a space, but a flight's name keeps any that it has.
fn words_of(text: Str) -> List<Text> {
  (before, after) = text.cut('-')
  spaced = if after is some(rest) and before.words().list().size == 1 {
    "{before} {rest}"
  } else {
    text
  }

  spaced.words().list().map(word => Text(word))
}

fn read_time(word: Str) -> Minutes fails Mistake {
  parse_time(word) else fail Mistake { message: "“{word}” isn't a time from 0000 to 2359." }
}

// Flying is never taken to be 0 just because it was left out.
fn read_flying(word: Str, length: Minutes) -> Minutes fails Mistake {
  flying = parse_hours(word) else fail Mistake {
    message: "Add the flying hours after the times, as in 6:15, or 0 for a ground duty.",
  }

  if flying > length {
    fail Mistake {
      message: "{hours_text(flying)} of flying won't fit in a duty of {hours_text(length)}.",
    }
  }

  flying
}
