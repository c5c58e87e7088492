// Nothing that's done in one tab is lost by way of another.
import test_tabs { open_tab }
import ./rules/samples { plan_of, thing }
import ./visits { open_with }

with test_tabs

test "a form that was left open doesn't take back another tab's count and sale" {
  here = open_with(plan_of([thing("Books", owned: 10)]), "/?step=belongings")
  here.click("Edit Books")

  there = open_tab("/?step=belongings")
  there.click("Edit Books")
  there.type("How many", "40")
  for target in ["Save", "Decide", "Sell"] { there.click(target) }

  here.type("What is it?", "Novels")
  here.click("Save")
  expect here.is_visible("40 to sell: change for Novels")
}
