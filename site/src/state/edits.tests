// Every way to change a part of the sample roster, for the tests of saving it.
import json
import test_tabs { BrowserTab, css }
import ../helpers { begin_typing, cell }
import ../rules/helpers as rows { day_zero, with_typed }
import ../rules/roster { Roster }
import ../rules/sample { sample_roster }

pub type Edit = typed | opened | pasted | delay | hand_over | added | renamed | removed | limit

pub fn begin(tab: BrowserTab, kind: Edit) {
  match kind {
    :typed => begin_typing(tab, "Hanna", 3, "leave")
    :opened => tab.double_click(cell("Priya", 1))
    :pasted => tab.click(cell("Hanna", 3))
    :delay | :hand_over => tab.type("Delay", "10")
    :added | :renamed | :removed => {
      tab.click(if kind is :added { "Add person" } else { "Edit Priya Raman" })
      tab.type("Name", "Ines Duarte")
    }
    :limit => {
      tab.click("Limits")
      tab.type("Hours of limit 1", "12:30")
    }
  }
}

pub fn finish(tab: BrowserTab, kind: Edit) {
  match kind {
    :typed | :opened => tab.press("enter")
    :pasted => tab.paste(css("#grid"), "leave")
    :delay => tab.click("Keep delay")
    :hand_over => tab.click("Hand over Mon 1 Mar to Jonas Lindqvist")
    :added | :renamed => tab.click("Save person")
    :removed => tab.click("Remove")
    :limit => tab.click("Save limits")
  }
}

// Another tab changes the cell that's opened, the person who's renamed, and a different limit.
pub fn save_other_changes(tab: BrowserTab, is_heard: Bool = true) {
  var changed = with_typed(sample_roster(day_zero), "Priya Raman", [(1, "leave")])
  changed.people[2].role = "Trainer"
  changed.limits[3] = :total(:duty, 14, 109 * 60 + 30)
  tab.store(:local, "roster", json.encode(changed), is_heard: is_heard)
}

// Leaves out the order of the limits, and the random id of anyone who's added to the sample's nine.
pub fn comparable(roster: Roster) -> Roster {
  var saved = roster
  if saved.people.size == 10 { saved.people[9].id = 10 }
  saved.limits.sort_by(limit => json.encode(limit))
  saved
}
