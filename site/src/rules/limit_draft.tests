import ./sample { usual_limits }

test "a limit that's opened and saved is unchanged" {
  for limit in usual_limits { expect draft_of(limit).to_limit() == limit }
}

test "a limit that could never matter is refused" {
  expect LimitDraft { kind: :longest_duty, hours: "1300" }.mistake() is not none
  expect LimitDraft { kind: :duty_total, hours: "168", days: "7" }.mistake() is not none
  expect LimitDraft { kind: :duty_total, hours: "167:59", days: " 7 " }.mistake() is none
}

test "a window is from a day to a year long" {
  for days in ["", "0", "367", "1.5"] {
    expect LimitDraft { kind: :flying_total, hours: "9", days }.mistake()
      == "Give from 1 to 366 days."
  }
}
