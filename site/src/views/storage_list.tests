import test_tabs { css, role }
import ../rules/samples { plan_of, room, thing }
import ../visits { open_with }

with test_tabs

test "storage that's added, corrected or removed changes whether things fit" {
  tab = open_with(plan_of([thing("Books", owned: 100)]), "/?step=storage")
  tab.click("Add storage")
  tab.click("Bookcase")
  expect tab.is_visible("That holds 355 L.")
  tab.click("Save")
  expect tab.texts(css(".outlook h2")) == ["Everything fits"]

  tab.click("Edit Bookcase")
  for (field, text) in [("Width", "30"), ("Depth", "10"), ("Height", "20"), ("Unit", "in")] {
    tab.type(field, text)
  }

  tab.click("Save")
  expect tab.texts(css(".list :is(small, .number)")) == ["Shelves · 30 × 10 × 20 in", "98 L"]
  expect tab.texts(css(".outlook h2")) == ["2 L too much"]

  tab.click("Remove Bookcase")
  expect tab.texts(css(".outlook h2")) == ["100 L too much"]
  tab.click("Put it back")
  expect tab.texts(css(".outlook h2")) == ["2 L too much"]
}

test "storage with no name or a bad measurement isn't saved" {
  tab = open_with(plan_of([], [room("Shelf", :shelves, 10)]), "/?step=storage")
  tab.click("Edit Shelf")
  (field, text) = each(("Name", "  "), ("Width", ""), ("Depth", "0"), ("Height", "tall"))
  tab.type(field, text)
  tab.click("Save")
  tab.click("Cancel")
  expect tab.is_disabled("Undo")
}

test "the largest space that can be entered is measured exactly" {
  tab = open_with(plan_of([], [room("Barn", :utility, 1)]), "/?step=storage")
  tab.click("Edit Barn")
  for field in ["Width", "Depth", "Height"] { tab.type(field, "9999") }
  expect tab.is_visible("That holds 999,700,029 L.")
  tab.type("Unit", "in")
  expect tab.is_visible("That holds 16,382,148,372 L.")
}

test "a double click removes one row" {
  tab = open_with(
    plan_of([], [room("Left", :closet, 9), room("Right", :closet, 9)]),
    "/?step=storage",
  )
  tab.double_click("Remove Left")
  expect tab.is_visible("Remove Right") and not tab.is_visible("Remove Left")
}
