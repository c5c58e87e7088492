// Helpers for the page tests.
import json
import test_tabs { BrowserTab, open_tab }
import ./rules/plan { Plan }

// Opens the page as someone who has already saved this plan.
pub fn open_with(plan: Plan, address: Str = "/") -> BrowserTab {
  tab = open_tab(address)
  tab.store(:unsent, "move", "\{\"plan\":{json.encode(plan)}}")
  tab.reload()
  tab
}
