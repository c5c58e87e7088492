import test_tabs { css }
import ../rules/samples { item, plan_of, space }
import ../visits { open_with }

with test_tabs

test "what a split leaves over stays in the queue" {
  tab = open_with(plan_of([item("Books", liters: 2, owned: 40)], [space("Shelf", :shelves, 50)]))
  tab.click("Split them up")
  tab.type("Number kept", "10")
  tab.type("Number to sell", "12")
  expect tab.texts(css(".remainder")) == ["18 left in the queue."]
  tab.click("Save")
  expect tab.texts(css("dd")) == ["18 of 40", "36 L", "This year"] and tab.is_visible("6 L over")
  expect tab.is_visible("Without this, Shelves would have 30 L free.")

  tab.click("Split them up")
  tab.click("Rest to give")
  tab.click("Save")
  expect tab.is_visible("Books: 10 kept, 12 to sell, 18 to give.") and tab.is_visible("30 L free")
}

test "a split of more than are owned can't be saved, and Escape drops it" {
  tab = open_with(plan_of([item("Books", owned: 5)]))
  tab.click("Split them up")
  tab.click("All kept")
  tab.type("Number boxed", "2")
  expect tab.is_visible("That's 2 more than you own.") and tab.is_disabled("Save")
  tab.type("Number boxed", "-1")
  tab.click("Save")
  tab.press_in("Cancel", "s")
  tab.press("escape")
  expect tab.texts(css("dd")) == ["5", "5 L", "This year"] and tab.is_disabled("Undo")
}
