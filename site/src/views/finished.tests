import test_tabs { css }
import ../rules/samples { item, plan_of, space }
import ../rules/tally { Shares, Verdict }
import ../visits { open_with, show }

with test_tabs

test "keeping too much leads to another round of just that storage" {
  books = item("Books", owned: 20, shares: Shares { kept: 9, sold: 7, boxed: 4 })
  wok = item("Wok", kind: :kitchen, shares: Shares { boxed: 1 })
  tab = open_with(
    plan_of([books, wok], [space("Shelf", :shelves, 10), space("Pantry", :kitchen, 10)])
  )
  expect tab.texts(css(".finished :is(h1, button)"))
    == ["One more round", "Go through Shelves again", "Open the boxes"]

  tab.click("Go through Shelves again")
  expect tab.is_visible("13 of 20")
  tab.click("Give away")
  expect tab.texts(css("h1")) == ["That was the last one"]

  tab.click("Open the boxes")
  expect tab.texts(css("h1")) == ["Wok"]
}

test "an empty plan points to the first step" {
  tab = open_with(plan_of([]))
  tab.click("List your belongings")
  expect tab.is_visible("Add belongings")
}

test "a kept thing that's too big leads to another round of its storage" {
  bicycle = item("Bicycle", kind: :utility, liters: 400, shares: Shares { kept: 1 })
  tab = open_with(plan_of([bicycle], [space("Left", :utility, 300), space("Right", :utility, 300)]))
  expect tab.texts(css(".finished button")) == ["Go through Utility again"]
  expect tab.is_visible("No single space of its kind can hold Bicycle.")
}

test "three trunks don't fit two cupboards that hold one each, though the liters add up" {
  shares = each(Shares { kept: 3 }, Shares { kept: 2, boxed: 1 })
  trunks = item("Trunks", kind: :utility, liters: 200, owned: 3, shares: shares)
  tab = open_with(plan_of([trunks], [space("Left", :utility, 300), space("Right", :utility, 300)]))
  expect tab.texts(css(".outlook > *")) == ["Some things have no place", "1 × Trunks"]
  expect tab.texts(css(".cabinet[data-kind=utility] :is(strong, small)")) == ["100%", "0 L free"]
  expect tab.texts(css(".finished :is(h1, button:not(.ghost))"))
    == ["One more round", "Go through Utility again"]

  for target in ["Go through Utility again", "Split them up"] { tab.click(target) }
  tab.type("Number kept", "2")
  for target in ["Rest to sell", "Save"] { tab.click(target) }
  expect tab.texts(css(".outlook h2")) == ["Everything fits"]
}

test "another round is offered for every kind that has something left over" {
  listed = [
    item("Trunks", kind: :utility, liters: 200, owned: 3, shares: Shares { kept: 3 }),
    item("Toolboxes", kind: :utility, liters: 50, owned: 2, shares: Shares { kept: 2 }),
    item("Mugs", kind: :kitchen, owned: 11, shares: Shares { kept: 11 }),
  ]
  spaces = [
    space("Left", :utility, 350), space("Right", :utility, 350), space("Pantry", :kitchen, 10),
  ]
  var plan = plan_of(listed, spaces)
  tab = open_with(plan)
  expect tab.texts(css(".outlook h2")) == ["1 L too much"]
  expect tab.texts(css(".finished button"))
    == ["Go through Kitchen again", "Go through Utility again"]

  expect plan.divide("Mugs", Shares { kept: 10, sold: 1 })
  show(tab, plan)
  expect tab.texts(css(".outlook > *")) == ["Some things have no place", "1 × Trunks"]
  expect tab.texts(css(".finished button")) == ["Go through Utility again"]
}

test "a double click on the last verdict starts no other round, and opens no boxes" {
  set_time_limit(120s)
  mugs = item("Mugs", kind: :kitchen, owned: 20, shares: Shares { boxed: 20 })
  spaces = [space("Shelf", :shelves, 10), space("Pantry", :kitchen, 10)]
  plan = plan_of([item("Books", owned: 20), mugs], spaces)
  tab = open_with(plan)
  tab.set_reduced_motion(true)
  tab.resize(each(1280, 360), 1000)
  for verdict in Verdict.all {
    show(tab, plan)
    tab.double_click(verdict.label)
    expect tab.texts(css("h1")) == ["One more round"]
    tab.click("Belongings")
    expect tab.texts(css("tbody button.link")) == ["20 {verdict.outcome}", "20 boxed"]
    tab.click("Decide")
  }
}
