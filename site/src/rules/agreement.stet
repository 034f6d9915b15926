// The figure in a cell and the list of harmed duties are worked out apart, one by a search on a
// timeline and the other from two schedules. This file has only the claims that they agree.
import ./clock { Minute, Minutes }
import ./crew { FlightFigure, Member, figures_of, flight_figure }
import ./delay {
  harms, has_room, have_same_reports, is_affected, is_delayed, is_hurt, is_listed, is_worse_on,
  lists_the_hurt,
}
import ./filling { accounts_for, fills_in, is_no_worse }
import ./harmless { is_harmless, is_worse }
import ./limits { Limit, is_duty }
import ./margin { DelayKind, delayed, is_late }
import ./outlook { Slack, is_stopped, outlook, position }
import ./roster { Roster }
import ./schedule {
  Duty, Entry, Schedule, every_pair_is_in_order, has_no_clash, is_in_doubt, is_in_sequence,
}
import ./timeline { Span, Timeline, is_unknown }

part proofs/agreement

// Any delay up to a cell's figure can be tried.
pub proof fn slack_has_room(
  schedule: Schedule,
  duty: Duty,
  kind: DelayKind,
  limits: [Limit],
  slack: Slack,
) {
  require schedule.entries.has(:duty(duty)) and schedule.timeline() returns _
  require outlook(schedule.timeline(), duty, kind, limits) is :within(shown, _) and shown == slack
  claim has_room(schedule.entries, duty, slack.minutes)

  known = schedule.timeline().known()
  prove fills_in(known.spans, schedule.timeline().planned().spans)
  prove is_harmless(known, position(known, duty), slack.minutes, kind, limits)
}

// Then nothing is listed as harmed.
pub proof fn slack_lists_nothing(
  schedule: Schedule,
  duty: Duty,
  kind: DelayKind,
  limits: [Limit],
  slack: Slack,
  minutes: Minutes,
  late: Schedule,
) {
  require schedule.timeline() returns _ and late.timeline() returns _
  require is_delayed(late.entries, schedule.entries, duty, minutes, kind)
    and minutes <= slack.minutes
  require outlook(schedule.timeline(), duty, kind, limits) is :within(shown, _) and shown == slack
  claim if harms(schedule, late, limits) returns list { list.is_empty() }

  planned = schedule.timeline().planned()
  known = schedule.timeline().known()
  prove fills_in(planned.spans, planned.spans) and fills_in(known.spans, planned.spans)
  prove is_harmless(planned, position(planned, duty), minutes, kind, limits)
  duties_line_up(late, schedule, duty, minutes, kind)
  prove every later in late.duties() {
    every limit in limits {
      if later.report >= duty.report {
        not is_hurt(schedule.timeline(), late.timeline(), later.report, limit)
      }
    }
  } by {
    is_unhurt(late, schedule, duty, minutes, kind, limits, later.report, limit)
  }

  if harms(schedule, late, limits) returns list and list.size > 0 {
    prove lists_the_hurt(list, schedule, late, limits, late.duties().size)
    prove list[0].duty.report >= duty.report and limits.has(list[0].readings[0].limit)
  }
}

// One minute more than a figure that's certain lists the duty and the limit that the cell names.
pub proof fn one_more_minute_is_listed(
  schedule: Schedule,
  duty: Duty,
  kind: DelayKind,
  limits: [Limit],
  slack: Slack,
  late: Schedule,
) {
  require schedule.timeline() returns _ and late.timeline() returns _
  require is_delayed(late.entries, schedule.entries, duty, slack.minutes + 1, kind)
  require outlook(schedule.timeline(), duty, kind, limits) is :within(shown, _)
    and shown == slack
    and slack.is_certain

  claim if harms(schedule, late, limits) returns list {
    slack.stop is :limit(limit, span) and is_listed(list, span.start, limit)
  }

  has_no_clash(late)
  prove has_room(schedule.entries, duty, slack.minutes + 1)
  known = schedule.timeline().known()
  at = position(known, duty)
  prove fills_in(known.spans, schedule.timeline().planned().spans)
  prove is_stopped(known, at, kind, limits, slack)
  :limit(limit, span) = slack.stop else return
  duties_line_up(late, schedule, duty, slack.minutes + 1, kind)
  known_late = delayed(known, at, slack.minutes + 1, kind)
  has_the_same_duties(late, schedule, duty, slack.minutes + 1, kind, known, at, known_late)
  later = known.spans.find(span) else return
  prove is_worse(known, known_late, later, limit) and span.start >= duty.report
  shown = late.timeline().known()
  known_parts_match(late.timeline(), known_late)
  now = shown.spans.find(known_late.spans[later]) else return
  is_no_worse(known_late, later, shown, now, limit)
  prove is_worse_on(known, shown, span.start, limit)
  prove any entry in late.entries { entry is :duty(other) and other.report == span.start }
  prove any other in late.duties() { other.report == span.start }
  prove every place, other in late.duties() {
    if other.report == span.start { is_affected(schedule.duties(), late.duties(), place) }
  }

  if harms(schedule, late, limits) returns list {
    prove lists_the_hurt(list, schedule, late, limits, late.duties().size)
  }
}

// Everyone in a crew has room for a delay up to their flight's + or ≥ figure, and none is harmed.
pub proof fn flight_is_safe(
  roster: Roster,
  crew: [Member],
  kind: DelayKind,
  slack: Slack,
  member: Member,
  minutes: Minutes,
  late: Schedule,
) {
  spec schedule = member.person(roster).schedule

  require crew.has(member) and member.is_on(roster) and minutes <= slack.minutes
  require figures_of(roster, crew, kind) returns _
    and flight_figure(figures_of(roster, crew, kind)).outlook == :within(slack)
  require schedule.timeline() returns _ and late.timeline() returns _

  claim has_room(schedule.entries, member.duty, minutes)
  claim if is_delayed(late.entries, schedule.entries, member.duty, minutes, kind)
      and harms(schedule, late, roster.limits) returns list {
    list.is_empty()
  }

  :within(own, _) = outlook(schedule.timeline(), member.duty, kind, roster.limits) else return
  slack_has_room(schedule, member.duty, kind, roster.limits, own)
  if is_delayed(late.entries, schedule.entries, member.duty, minutes, kind) {
    slack_lists_nothing(schedule, member.duty, kind, roster.limits, own, minutes, late)
  }
}

// One minute more than a flight's + figure harms whoever set it, at the duty and limit that it
// names.
pub proof fn flight_is_exact(
  roster: Roster,
  crew: [Member],
  kind: DelayKind,
  slack: Slack,
  setter: Member,
  late: Schedule,
) {
  spec schedule = setter.person(roster).schedule

  require crew.size > 0
    and slack.is_certain
    and figures_of(roster, crew, kind) returns _
    and flight_figure(figures_of(roster, crew, kind))
      == FlightFigure { setter, outlook: :within(slack) }
  require schedule.timeline() returns _ and late.timeline() returns _
  require is_delayed(late.entries, schedule.entries, setter.duty, slack.minutes + 1, kind)

  claim if harms(schedule, late, roster.limits) returns list {
    slack.stop is :limit(limit, span) and is_listed(list, span.start, limit)
  }

  one_more_minute_is_listed(schedule, setter.duty, kind, roster.limits, slack, late)
}
