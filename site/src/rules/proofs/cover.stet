part of cover

spec fn overlaps_none(entries: [Entry], duty: Duty) -> Bool {
  every entry in entries {
    if entry is :duty(own) { own.release <= duty.report or duty.release <= own.report }
  }
}

proof fn clashes_only_with_a_duty(schedule: Schedule, duty: Duty, kept: [Entry]) {
  require kept == schedule.entries.filter(entry => entry != :off(duty.day()))
  require not schedule.entries.has(:leave(duty.day()))
  claim all_go_together(kept + [Entry.duty(duty)]) == overlaps_none(schedule.entries, duty)

  has_no_clash(schedule)
}

proof fn gap_is_a_blank_day(after: [Entry], before: [Entry], duty: Duty, spans: [Span]) {
  require has_taken(after, before, duty) and has_day(before, duty.day()) and is_in_order(spans)
  require every entry in after {
    if entry is :duty(own) { spans.has(own.span()) }
  }

  require every span in spans {
    if span.is_known {
      any entry in after { entry is :duty(own) and own.span() == span }
    }
  }

  require every minute: Minute {
    if minute < end_of_time { is_unknown(spans, minute) == is_in_doubt(after, minute) }
  }

  claim has_gap(spans, duty.report) == not is_recorded_ahead(before, duty)

  prove every day: Int { has_day(after, day) == has_day(before, day) }
  prove every entry in before {
    every day in duty.day()..entry.day() {
      if entry is :duty(_) and not has_day(before, day) { has_gap(spans, duty.report) }
    }
  } by {
    prove is_in_doubt(after, day * 1440 + 1439)
  }

  prove every gap in spans {
    every later in spans {
      if not gap.is_known and later.is_known and duty.report <= gap.start < later.start {
        not is_recorded_ahead(before, duty)
      }
    }
  } by {
    prove is_unknown(spans, gap.start) and is_in_doubt(after, gap.start)
  }
}

proof fn taking_keeps_doubts(after: [Entry], before: [Entry], duty: Duty) {
  require has_taken(after, before, duty) and is_free(before, duty)
  claim keeps_doubts(after, before)
}

proof fn gives_just_the_duty(after: Schedule, before: Schedule, duty: Duty, left: [Entry]) {
  spec day = duty.day()
  spec others =
    before.entries.filter(entry => entry.day() == day).filter(entry => entry != :duty(duty))

  require before.entries.has(:duty(duty))
  require left == if others.size == 0 { [Entry.off(day)] } else { others }
  require every entry: Entry {
    after.entries.has(entry)
      == (left.has(entry) or (before.entries.has(entry) and entry.day() != day))
  }

  claim has_given(after.entries, before.entries, duty)

  prove not before.entries.has(:off(day))
  prove every entry: Entry {
    others.has(entry) == (before.entries.has(entry) and entry.day() == day and entry != :duty(duty))
  }
}

proof fn giving_keeps_doubts(after: [Entry], before: [Entry], duty: Duty) {
  require has_given(after, before, duty)
  claim keeps_doubts(after, before)
}
