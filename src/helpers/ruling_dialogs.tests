// Reads and fills in a foreman's dialogs for ruling on one load or several.
import test_tabs { BrowserTab, css }
import ./quarry { Quarry }

pub const to_crusher = "Delivered to the crusher"
pub const to_void = "Void it, so that it doesn't count"
pub const reason_field = "Reason, which everyone can read"

// A reason for the queries of `flat_phone`.
pub const flat = "Loader's phone was flat"

pub fn rule_by_form(tab: BrowserTab, choice: Str, reason: Str) {
  tab.click(choice)
  tab.type(reason_field, reason)
  tab.click("Save ruling")
}

pub fn list_all(quarry: Quarry) -> BrowserTab {
  fran = quarry.fran.open_tab("/queries")
  fran.click("Tick all")
  fran.click("Settle ticked")
  fran
}

pub fn tick_count(tab: BrowserTab) -> Int { tab.count(css(".queries input:checked")) }

// What the foreman is told of each load that stopped a save.
pub fn faults(tab: BrowserTab) -> List<Text> { tab.texts(css(".refusal li")) }

// The title and the state of each other load that the open ruling shows.
pub fn others_shown(tab: BrowserTab) -> List<Text> { tab.texts(css(".paired h3")) }

// What's asked before a ruling counts a load. Only the question about ticked loads has `lines`.
pub data Question { warning: Text, lines: List<Text> = [] }

// This is none if nothing is being asked.
pub fn question(tab: BrowserTab) -> Question? {
  open = tab.count(css("dialog.confirm"))
  if open == 0 { return none }
  expect open == 1
  Question {
    warning: tab.texts(css("dialog.confirm p:not(li p)")).join(" "),
    lines: tab.texts(css("dialog.confirm li")),
  }
}
