import test_tabs { css, open_tab }
import ../helpers { cell }

with test_tabs

test "the window ends at the current duty, and every row has its total there" {
  tab = open_tab("/")

  // Amara has 2 × 9:50 + 2 × 11:55 before today's 9:50. Mei has only today's six hours.
  expect tab.texts(css(".readout p"))
    == ["53:20 of 110:00", "Duty in 14 days to Mon 1 Mar at 18:05"]
  expect tab.texts(css(".row-total"))[4] == "≥6:00"

  // Tomás is 4:50 into today's duty, after 2 × 9:50 + 9:20 since Friday.
  tab.type("Window to slide", "Duty in 7 days")
  expect tab.texts(css(".row-total"))[3] == "33:50"
}

test "the line meets the limit where the total does" {
  tab = open_tab("/")
  tab.type("Delay", "45")
  expect tab.count(css(".peak")) == 8 and tab.count(css(".peak.is-breach")) == 0

  // The release at 1835 on the twelfth day shown is 84.10% of the way across. The plot runs from
  // 30:00 to 123:18, so 110:00 is 14.26% of the way down.
  expect tab.texts(css(".floor")) == ["30:00"]
  expect (tab.attribute(css(".known"), "points") else "").contains("84.10,14.26")
  expect (tab.attribute(css(".ceiling"), "style") else "").contains("14.25")
  tab.type("Delay", "65")
  expect tab.texts(css(".peak.is-breach")) == ["0:20 over"]
}

test "pointing at the chart slides the window, and leaving lets it go" {
  tab = open_tab("/")
  tab.resize(1440, 900)
  width = tab.bounding_box(css(".plot")).width
  tab.point_at(css(".plot"), width / 2.0, 40.0)

  // By midnight on Friday she has added 9:50 + 11:55.
  expect tab.texts(css(".total")) == ["75:05 of 110:00"]
  tab.hover(cell("Amara", 0))
  expect tab.texts(css(".total")) == ["53:20 of 110:00"]
}

test "the keys slide the window, and leaving the chart lets it go" {
  tab = open_tab("/")
  tab.focus("Window to slide")
  for key in ["tab", "left"] { tab.press(key) }
  expect tab.texts(css(".readout p"))
    == ["53:00 of 110:00", "Duty in 14 days to Mon 1 Mar at 17:45"]
  tab.press("tab")
  expect tab.texts(css(".total")) == ["53:20 of 110:00"]
}

test "the keys show all that pointing at the same time does" {
  set_time_limit(2m)
  tab = open_tab("/")
  tab.resize(1440, 900)
  (width, figures) = (tab.bounding_box(css(".plot")).width, css(".readout p, .row-total"))
  for (days, hours) in [(0, 3), (6, 0), (13, 21)] {
    tab.point_at(css(".plot"), width * F64(days * 24 + hours) / 336.0, 40.0)
    pointed = tab.texts(figures)
    tab.hover(cell("Amara", 0))
    tab.focus("Window to slide")
    for key in ["tab", "home", "right", "left"] { tab.press(key) }
    for _ in 0..days { tab.press("pageup") }
    for _ in 0..hours { tab.press("up") }
    expect tab.texts(figures) == pointed
  }
}

test "the shaded window covers its limit's days, up to the pointer" {
  tab = open_tab("/")
  tab.resize(1440, 900)
  tab.type("Window to slide", "Duty in 14 days")
  plot = tab.bounding_box(css(".plot"))
  tab.point_at(css(".plot"), plot.width * 0.75, 40.0)
  band = tab.bounding_box(css(".band"))
  expect (band.width - plot.width).abs() < 2.0
  expect (band.x + band.width - plot.x - plot.width * 0.75).abs() < 2.0
}

test "missing history is drawn above the line, and not as none" {
  tab = open_tab("/")
  tab.click(cell("Mei", 0))
  tab.type("Window to slide", "Duty in 7 days")
  expect tab.texts(css(".doubt")) == ["and 152:38 unknown"]

  // At the left edge, Mei's week is 168 unknown hours, and the plot runs from 0 to 72.
  points = tab.attribute(css(".possible"), "points") else ""
  expect points.starts_with("0.00,100.00") and points.ends_with("0.00,-133.33")
}
