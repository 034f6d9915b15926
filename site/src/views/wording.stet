// The words that the page uses for limits and for how a duty stands against them.
import ../rules/clock { day_text, hours_text, minutes_a_day, time_text }
import ../rules/crew { Member }
import ../rules/curve { Point, Rolling }
import ../rules/limits { Limit, Reading }
import ../rules/outlook { Gist, Outlook, Slack, Stop }
import ../rules/roster { Roster }
import ../rules/schedule { Duty }
import ../rules/trials { RowHarm }

pub fn limit_name(limit: Limit) -> Text {
  match limit {
    :longest_duty(_) => "Length of duty"
    :rest_between(_, _) => "Rest before duty"
    :total(:duty, days, _) => "Duty in {days.with_noun("day", "days")}"
    :total(:flying, days, _) => "Flying in {days.with_noun("day", "days")}"
    :long_rest(days, _) => "Long rest in {days.with_noun("day", "days")}"
  }
}

// A name that's short enough for a cell.
pub fn limit_tag(limit: Limit) -> Text {
  match limit {
    :longest_duty(_) => "length"
    :rest_between(_, _) => "rest"
    :total(work, days, _) => "{days}d {work.name}"
    :long_rest(days, _) => "{days}d rest"
  }
}

pub fn times_text(duty: Duty) -> Text { "{time_text(duty.report)}–{time_text(duty.release)}" }

pub fn duty_name(duty: Duty) -> Text { "{duty.flight} {times_text(duty)}".trim() }

pub fn slack_figure(slack: Slack) -> Text {
  "{if slack.is_certain { "+" } else { "≥" }}{hours_text(slack.minutes)}"
}

pub fn figure_text(gist: Gist) -> Text {
  match gist {
    :breach(reading) => "−{hours_text(-reading.best.spare)}"
    :unknown(hope) => "≤{hours_text(hope.minutes)}"
    :within(slack) => slack_figure(slack)
  }
}

// What a cell adds to a figure that's only a lower bound.
pub fn second_figure(outlook: Outlook) -> Text? {
  :within(slack, hope) = outlook else return none
  if slack.is_certain { none } else { "{hours_text(hope.minutes)} if rest" }
}

pub fn stop_tag(stop: Stop) -> Text {
  match stop {
    :limit(limit, _) => limit_tag(limit)
    :next_duty => "next duty"
    :blank_day => "blank day"
    :whole_day => "no limit"
  }
}

pub fn outlook_tag(outlook: Outlook) -> Text {
  match outlook {
    :breach(reading) => limit_tag(reading.limit)
    :unknown(_, _) => "unknown"
    :within(slack, _) => stop_tag(slack.stop)
  }
}

pub fn spare_text(reading: Reading) -> Text {
  match reading.verdict() {
    :within => "{hours_text(reading.worst.spare)} spare"
    :unknown => "unknown"
    :breach => "{hours_text(-reading.best.spare)} {if reading.limit.is_ceiling() { "over" } else { "short" }}"
  }
}

pub fn reading_text(reading: Reading) -> Text {
  "{limit_name(reading.limit)}: {spare_text(reading)}"
}

fn stop_sentence(stop: Stop) -> Text {
  match stop {
    :limit(limit, blank) if not blank.is_known => "Any more could break the limit on {limit_name(limit).lower_ascii()}, if there's a duty in the blank time from {day_text(blank.start / minutes_a_day)}."
    :limit(limit, duty) => "The first limit reached is {limit_name(limit).lower_ascii()}, on {day_text(duty.start / minutes_a_day)}."
    :next_duty => "Then it runs into the next duty."
    :blank_day => "Then it runs into a blank day."
    :whole_day => "No limit is reached before it would last a whole day."
  }
}

pub fn outlook_headline(outlook: Outlook) -> Text {
  match outlook {
    :breach(_) => "Breaks a limit"
    :unknown(_, _) => "Can't be confirmed"
    :within(slack, _) if not slack.is_certain => "Can absorb at least {hours_text(slack.minutes)}"
    :within(slack, _) if slack.minutes == 0 => "Can't absorb any delay"
    :within(slack, _) => "Can absorb {hours_text(slack.minutes)} of delay"
  }
}

pub fn outlook_detail(outlook: Outlook) -> Text {
  match outlook {
    :breach(reading) => "{reading_text(reading)}."
    :unknown(reading, hope) => "{limit_name(reading.limit)} depends on days that are blank. If they were all rest, it could absorb {hours_text(hope.minutes)}. {stop_sentence(hope.stop)}"
    :within(slack, _) if slack.is_certain => stop_sentence(slack.stop)
    :within(slack, hope) => "{stop_sentence(slack.stop)} {hope_sentence(hope)}"
  }
}

fn hope_sentence(hope: Slack) -> Text {
  absorbs = "If the blank days are rest, it can absorb {hours_text(hope.minutes)}"
  :limit(limit, duty) = hope.stop else return "{absorbs}. {stop_sentence(hope.stop)}"
  "{absorbs}, and the first limit is then {limit_name(limit).lower_ascii()}, on {day_text(duty.start / minutes_a_day)}."
}

// A duty with less slack than this is marked as tight.
const tight_minutes = 60

pub type Tone = easy | tight | unknown | breach

pub fn tone_of(gist: Gist) -> Tone {
  match gist {
    :breach(_) => :breach
    :unknown(_) => :unknown
    :within(slack) => if slack.minutes < tight_minutes { :tight } else { :easy }
  }
}

pub fn reading_tone(reading: Reading) -> Tone {
  match reading.verdict() {
    :breach => :breach
    :unknown => :unknown
    :within => if reading.worst.spare < tight_minutes { :tight } else { :easy }
  }
}

// As in "Ann, Ben and Cy".
pub fn names_text(members: [Member], roster: Roster) -> Text {
  names = members.map(member => member.person(roster).name)
  if names.size < 2 { return names.join("") }
  "{names[..names.size - 1].join(", ")} and {names[names.size - 1]}"
}

pub fn harms_text(harms: [RowHarm]) -> Text {
  broken = harms.count(it => it.harm.is_certain())
  doubtful = harms.size - broken
  breaks = "{broken.with_noun("duty breaks", "duties break")} a limit"
  doubts = "{doubtful.with_noun("duty", "duties")} can't be confirmed"
  match (broken, doubtful) {
    (0, 0) => "No duty is put over a limit."
    (_, 0) => "{breaks}."
    (0, _) => "{doubts}."
    else => "{breaks}, and {doubts}."
  }
}

pub fn rolling_name(rolling: Rolling) -> Text {
  limit_name(:total(rolling.work, rolling.days, rolling.most))
}

pub fn point_tone(point: Point, rolling: Rolling) -> Tone {
  if point.known > rolling.most { return :breach }
  if point.possible > rolling.most { return :unknown }
  if rolling.most - point.possible < tight_minutes { :tight } else { :easy }
}
