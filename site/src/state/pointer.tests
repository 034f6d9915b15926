import test_tabs { BrowserTab, css, wait }
import ../helpers {
  begin_typing, cell, contents, enter, is_current, open_with, press_keys, times_on,
}
import ../rules/helpers as rows { swap_roster }

with test_tabs

const two_duties = "0600-0900 2; 2100-2300 1"

fn open_at(width: Int) -> BrowserTab {
  tab = open_with(swap_roster())
  tab.resize(width, 900)
  tab
}

fn selected_count(tab: BrowserTab) -> Int { tab.count(css("td[aria-selected=true]")) }

test "a click that saves two duties above it selects only its own cell" {
  tab = open_at(1440)
  begin_typing(tab, "Ann", 3, two_duties)
  tab.point_at(cell("Flo", 1), 30.0, 33.0)
  tab.pointer_down()
  wait(100ms)
  tab.pointer_up()
  expect selected_count(tab) == 1 and is_current(tab, "Flo", 1)
  press_keys(tab, "off")
  tab.press("enter")
  expect contents(tab, "Ann", 3) == "0600–0900 2100–2300"
  expect times_on(tab, 1) == ["off", "0700–1500", "off", "1300–2100", "1400–2200"]
}

test "a double click that saves two duties above it edits its own cell" {
  tab = open_at(1440)
  begin_typing(tab, "Ann", 3, two_duties)
  tab.point_at(cell("Flo", 1), 30.0, 33.0)
  tab.double_click(cell("Flo", 1))
  expect tab.value("Cell") == "1400-2200 4:00 RC8" and is_current(tab, "Flo", 1)
}

test "a double click edits its own cell, though it tries typed minutes and the status bar grows" {
  tab = open_at(700)
  tab.type("Delay in minutes", "90")
  tab.point_at(cell("Flo", 1, part: ".times"), 20.0, 1.0)
  tab.double_click(cell("Flo", 1, part: ".times"))
  expect tab.value("Cell") == "1400-2200 4:00 RC8" and is_current(tab, "Flo", 1)
  expect contents(tab, "Ann", 0) == "0800–1930"
}

// Every way in which a press can move the rows, by ending the typing that was waiting.
type Shift = row_grows | row_shrinks | figure_appears | delay_is_tried | save_fails

fn open_before(shift: Shift) -> BrowserTab {
  tab = open_at(if shift is :delay_is_tried { 700 } else { 1440 })
  match shift {
    :row_grows => begin_typing(tab, "Ann", 3, two_duties)
    :row_shrinks => {
      enter(tab, "Ann", 3, two_duties)
      begin_typing(tab, "Ann", 3, "off")
    }
    :figure_appears => {
      enter(tab, "Ann", 4, "0900-1700 5")
      begin_typing(tab, "Ann", 2, "")
    }
    :delay_is_tried => tab.type("Delay in minutes", "90")
    :save_fails => {
      tab.set_storage_full(true)
      begin_typing(tab, "Ann", 3, "leave")
    }
  }

  tab
}

type Gesture = unsteady_click | double_click

// The top row can slide from under the pointer and leave a heading there, and the bottom row the
// chart.
test "however a press moves the rows, it chooses the cell that it began on and no other" {
  set_time_limit(5m)
  tab = open_before(Shift.all[each(0..Shift.all.size)])
  (name, y) = each(("Ann", 5.0), ("Flo", 5.0), ("Hal", 62.0))
  (target, gesture) = (cell(name, 1), Gesture.all[each(0..Gesture.all.size)])
  (grid, before) = (tab.bounding_box(css("#grid")), tab.bounding_box(target))
  tab.point_at(target, 30.0, y)
  match gesture {
    :unsteady_click => {
      tab.pointer_down()
      wait(100ms)
      tab.point_at(target, 32.0, y + before.y - tab.bounding_box(target).y)
      tab.pointer_up()
    }
    :double_click => tab.double_click(target)
  }

  expect tab.bounding_box(css("#grid")) != grid
  expect selected_count(tab) == 1 and is_current(tab, name, 1)
  expect tab.is_visible(cell(name, 1, part: "#cell-editor")) == (gesture is :double_click)
}

test "a double click that begins outside the cells edits none of them" {
  tab = open_at(1440)
  tab.click(cell("Flo", 1))
  tab.double_click(css(each(".facts", "[role=separator]", ".plot", ".slider", "thead .name")))
  expect not tab.is_visible(css("#cell-editor"))
}

test "after a tap, moving the mouse selects nothing, and dragging it still does" {
  tab = open_at(1440)
  tab.tap(cell("Ben", 1))
  for name in ["Flo", "Gus"] { tab.hover(cell(name, 1)) }
  press_keys(tab, "off")
  tab.press("enter")
  expect times_on(tab, 1) == ["off", "off", "1400–2200", "1300–2100", "1400–2200"]
  tab.drag(cell("Ben", 1), cell("Gus", 1))
  expect selected_count(tab) == 3
}

// Every way to press a cell and let go.
type Press = click | right_click | drag | drag_off | tap | long_tap | interrupted_tap

test "once any press is over, the selection stays as it is wherever the mouse goes" {
  set_time_limit(3m)
  (tab, target) = (open_at(1440), cell("Ben", 1))
  for press in Press.all {
    // A press waits for typed minutes, and may be over before they've been entered.
    for minutes in [none, some("{Int(press) + 1}")] {
      tab.click(cell("Ann", 0))
      if minutes is some(typed) { tab.type("Delay in minutes", typed) }
      match press {
        :click => tab.click(target)
        :right_click => tab.right_click(target)
        :drag => tab.drag(target, cell("Flo", 1))
        :drag_off => tab.drag(target, css(".top-bar h1"))
        :tap => tab.tap(target)
        :long_tap | :interrupted_tap => {
          tab.finger_down(target, 30.0, 30.0)
          wait(1s)
          if press is :long_tap { tab.finger_up() } else { tab.cancel_touch() }
        }
      }

      selected = tab.texts(css("td[aria-selected=true]"))
      tab.hover(cell("Hal", 5))
      expect tab.texts(css("td[aria-selected=true]")) == selected
    }
  }
}
