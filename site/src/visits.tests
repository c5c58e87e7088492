// Helpers for the page tests.
import test_tabs { BrowserTab, css, open_tab }
import ./rules/plan { Plan }
import ./rules/samples { plan_in, saved_text }
import ./rules/tally { Shares, Verdict }

// Opens the page as someone who has already saved this plan.
pub fn open_with(plan: Plan, address: Str = "/") -> BrowserTab {
  tab = open_tab(address)
  show(tab, plan)
  tab.reload()
  tab
}

// Replaces the saved plan, as another tab would.
pub fn show(tab: BrowserTab, plan: Plan, is_heard: Bool = true) {
  tab.store(:unsent, "move", saved_text(plan), is_heard: is_heard)
}

pub fn saved_plan(tab: BrowserTab) -> Plan {
  plan_in(tab.stored(:unsent, "move") else "") else panic("no move is saved that can be read")
}

pub fn download_backup(tab: BrowserTab) -> Text {
  for target in ["More", "Download a backup"] { tab.click(target) }
  (tab.downloads().last() else panic("nothing was downloaded")).text()
}

pub fn open_backup(tab: BrowserTab, text: Str) {
  tab.add_file("backup.json", "application/json", text.bytes)
  for target in ["More", "Open a backup"] { tab.click(target) }
  tab.type("Choose a file", "backup.json")
}

// Replaces all of an item's verdicts, by way of Belongings, and stays there.
pub fn change_verdicts(tab: BrowserTab, name: Str, shares: Shares) {
  tab.click("Belongings")
  tab.click(css("[aria-label$='change for {name}']"))
  for verdict in Verdict.all {
    tab.type("Number {verdict.outcome}", "{shares.count(verdict)}")
  }

  tab.click("Save")
}

// The figure under each of the five cabinets, from left to right.
pub fn percentages(tab: BrowserTab) -> List<Text> { tab.texts(css("figcaption strong")) }

// What Storage says of the packing, from top to bottom.
pub fn storage_shown(tab: BrowserTab) -> List<Text> {
  tab.texts(css(":is(.no-place, .space) :is(h2, .number, .what, .pinned)"))
}

pub fn unpacking_shown(tab: BrowserTab) -> List<Text> {
  tab.texts(css(".unpacking :is(h3, .what, small)"))
}
