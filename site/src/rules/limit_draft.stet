// A limit while it's being typed, when its figures may not make sense yet.
import ./clock { hours_text, minutes_a_day, parse_hours }
import ./limits { Limit, WindowDays }
import ./notation { Mistake }

// A limit reads as a sentence: `before`, its hours, `after`, and then its days if it has any.
pub table Kind | label: Str         | before: Str | after: Str                     | has_days: Bool {
  longest_duty | "Length of duty"   | "At most"   | "in one duty"                  | false
  rest_between | "Rest before duty" | "At least"  | "of rest before a duty"        | false
  duty_total   | "Rolling duty"     | "At most"   | "of duty in any"               | true
  flying_total | "Rolling flying"   | "At most"   | "of flying in any"             | true
  long_rest    | "Long rest"        | "At least"  | "of unbroken rest in the last" | true
}

pub data LimitDraft { kind: Kind, hours: Text = "", days: Text = "", matches_duty: Bool = false }

pub fn draft_of(limit: Limit) -> LimitDraft {
  match limit {
    :longest_duty(most) => LimitDraft { kind: :longest_duty, hours: hours_text(most) }
    :rest_between(least, matches_duty) => LimitDraft {
      kind: :rest_between,
      hours: hours_text(least),
      matches_duty,
    }
    :total(work, days, most) => LimitDraft {
      kind: if work is :duty { :duty_total } else { :flying_total },
      hours: hours_text(most),
      days: "{days}",
    }
    :long_rest(days, least) => LimitDraft {
      kind: :long_rest,
      hours: hours_text(least),
      days: "{days}",
    }
  }
}

pub fn LimitDraft.to_limit(self) -> Limit fails Mistake {
  minutes = parse_hours(@hours) else fail Mistake { message: "Give the hours as 12 or 12:30." }
  days = @window()

  // This catches "1300" for 13:00, which would otherwise be a limit that's never reached.
  if @kind is not :rest_between and minutes >= days * minutes_a_day {
    fail Mistake {
      message: "That has to be under {days * 24} hours. Write minutes after a colon, as in 12:30.",
    }
  }

  match @kind {
    :longest_duty => :longest_duty(minutes)
    :rest_between => :rest_between(minutes, @matches_duty)
    :duty_total => :total(:duty, days, minutes)
    :flying_total => :total(:flying, days, minutes)
    :long_rest => :long_rest(days, minutes)
  }
}

fn LimitDraft.window(self) -> WindowDays fails Mistake {
  if not @kind.has_days { return 1 }
  WindowDays.of(@days.trim().to_int() else 0)
    else fail Mistake { message: "Give from 1 to 366 days." }
}

pub fn LimitDraft.mistake(self) -> Text? {
  _ = @to_limit() catch mistake { return mistake.message }
  none
}

// The limits to keep when a dialog that opened with some has edited them, and another tab may have
// saved others meanwhile. If both changed the same one, both versions apply.
pub fn merged(opened: [Limit], edited: [Limit], saved: [Limit]) -> List<Limit> {
  claim every limit: Limit {
    result.has(limit)
      == if opened.has(limit) {
        edited.has(limit) and saved.has(limit)
      } else {
        edited.has(limit) or saved.has(limit)
      }
  }

  edited.filter(limit => saved.has(limit) or not opened.has(limit))
    + saved.filter(limit => not opened.has(limit) and not edited.has(limit))
}
