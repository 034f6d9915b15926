// Every way to change a part of the sample roster, for the tests of saving it.
import test_tabs { BrowserTab, css }
import ../helpers { begin_typing, cell }

pub type Edit = typed | opened | pasted | delay | hand_over | added | renamed | removed | limit

pub fn begin(tab: BrowserTab, kind: Edit) {
  match kind {
    :typed => begin_typing(tab, "Hanna", 3, "leave")
    :opened => tab.double_click(cell("Priya", 1))
    :pasted => tab.click(cell("Hanna", 3))
    :delay | :hand_over => tab.type("Delay", "10")
    :added | :renamed | :removed => {
      tab.click(if kind is :added { "Add person" } else { "Edit Priya Raman" })
      tab.type("Name", "Ines Duarte")
    }
    :limit => {
      tab.click("Limits")
      tab.type("Hours of limit 1", "12:30")
    }
  }
}

pub fn finish(tab: BrowserTab, kind: Edit) {
  match kind {
    :typed | :opened => tab.press("enter")
    :pasted => tab.paste(css("#grid"), "leave")
    :delay => tab.click("Keep delay")
    :hand_over => tab.click("Hand over Mon 1 Mar to Jonas Lindqvist")
    :added | :renamed => tab.click("Save person")
    :removed => tab.click("Remove")
    :limit => tab.click("Save limits")
  }
}
