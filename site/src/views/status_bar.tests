import test_tabs { css, open_tab }

test "the key explains ≥ and the second figure, in sight on a small laptop" with test_tabs {
  tab = open_tab("/")
  tab.resize(1024, 720)
  expect tab.texts(css(".key li"))[3..5]
    == ["≥0:00safe whatever blank days hold", "3:00 if restthe delay if they're all rest"]

  key = tab.bounding_box(css(".key"))
  for item in tab.bounding_boxes(css(".key li"))[..5] { expect item.y < key.y + key.height }

  // The bar keeps its height when a trial takes the key's place, so the slider holds still.
  height = tab.bounding_box(css(".status-bar")).height
  tab.type("Delay", "10")
  expect tab.bounding_box(css(".status-bar")).height == height
}

test "the slider holds still and Keep is in sight as a delay begins, at any width" with test_tabs {
  tab = open_tab("/")
  width = each(390, 770, 1440)
  tab.resize(width, 800)
  slider = tab.bounding_box("Delay").y - tab.bounding_box(css(".inspector header")).y
  top = tab.bounding_box(css(".inspector")).y
  for key in ["+", "+", "+", "+"] { tab.press(key) }
  expect tab.is_visible("before its delay")
  expect tab.bounding_box("Delay").y - tab.bounding_box(css(".inspector header")).y == slider
  expect tab.bounding_box(css(".inspector")).y == top
  keep = tab.bounding_box("Keep delay")
  expect keep.x + keep.width <= F64(width) and tab.is_visible("2 breaches from today on")
}
