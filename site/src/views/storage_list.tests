import test_tabs { css, role }
import ../rules/samples { item, plan_of, space }
import ../rules/tally { Shares }
import ../visits { open_with, storage_shown }

with test_tabs

test "storage that's added, corrected or removed changes whether things fit" {
  tab = open_with(plan_of([item("Books", owned: 100)]), "/?step=storage")
  tab.click("Add storage")
  tab.click("Bookcase")
  expect tab.is_visible("That holds 355 L.")
  tab.click("Save")
  expect tab.texts(css(".outlook h2")) == ["Everything fits"]

  tab.click("Edit Bookcase")
  for (field, text) in [("Width", "30"), ("Depth", "10"), ("Height", "20"), ("Unit", "in")] {
    tab.type(field, text)
  }

  tab.click("Save")
  expect tab.texts(css(".space :is(small, .number)")) == ["Shelves · 30 × 10 × 20 in", "98 of 98 L"]
  expect tab.texts(css(".outlook h2")) == ["2 L too much"]

  tab.click("Remove Bookcase")
  expect tab.texts(css(".outlook h2")) == ["100 L too much"]
  tab.click("Put it back")
  expect tab.texts(css(".outlook h2")) == ["2 L too much"]
}

test "storage with no name or a bad measurement isn't saved" {
  tab = open_with(plan_of([], [space("Shelf", :shelves, 10)]), "/?step=storage")
  tab.click("Edit Shelf")
  (field, text) = each(("Name", "  "), ("Width", ""), ("Depth", "0"), ("Height", "tall"))
  tab.type(field, text)
  tab.click("Save")
  tab.click("Cancel")
  expect tab.is_disabled("Undo")
}

test "a name that doesn't show is refused with the reason, until it's corrected" {
  tab = open_with(plan_of([], [space("Shelf", :shelves, 10)]), "/?step=storage")
  tab.click("Edit Shelf")
  tab.type("Name", "\u{200b}")
  tab.click("Save")
  expect tab.texts(css(".field-error")) == ["Enter a name."]
  tab.type("Name", "Ledge")
  tab.click("Save")
  expect tab.texts(css(".space h2")) == ["Ledge"]
}

test "the largest space that can be entered is measured exactly" {
  tab = open_with(plan_of([], [space("Barn", :utility, 1)]), "/?step=storage")
  tab.click("Edit Barn")
  for field in ["Width", "Depth", "Height"] { tab.type(field, "9999") }
  expect tab.is_visible("That holds 999,700,029 L.")
  tab.type("Unit", "in")
  expect tab.is_visible("That holds 16,382,148,372 L.")
}

test "a double click removes one row" {
  tab = open_with(
    plan_of([], [space("Left", :closet, 9), space("Right", :closet, 9)]),
    "/?step=storage",
  )
  tab.double_click("Remove Left")
  expect tab.is_visible("Remove Right") and not tab.is_visible("Remove Left")
}

test "each space shows what's packed in it, largest first and then in the order listed" {
  listed = [
    item("Vases", liters: 5, owned: 9, shares: Shares { kept: 1, boxed: 2, sold: 3, given: 1 }),
    item("Jugs", liters: 5),
    item("Urn", liters: 20),
    item("Wok", kind: :kitchen, liters: 9),
  ]
  spaces = [space("Long", :shelves, 1200), space("Short", :shelves, 32), space("Rail", :closet, 7)]
  tab = open_with(plan_of(listed, spaces), "/?step=storage")
  expect storage_shown(tab) == [
    "No place yet", "1 × Wok",
    "Long", "20 of 1,200 L", "3 × Vases", "1 × Jugs",
    "Short", "30 of 32 L", "1 × Urn", "2 × Vases",
    "Rail", "0 of 7 L",
  ]
}

test "with no storage, everything has no place yet" {
  tab = open_with(plan_of([item("Books", owned: 1200)]), "/?step=storage")
  expect storage_shown(tab) == ["No place yet", "1,200 × Books"]
}

test "a space's bar is as full as the space" {
  tab = open_with(
    plan_of([item("Books", owned: 30)], [space("Shelf", :shelves, 40)]),
    "/?step=storage",
  )
  bar = tab.bounding_box(css(".space .bar"))
  expect (tab.bounding_box(css(".space .used")).width - bar.width * 0.75).abs() < 1.0
}

test "a long list is folded after ten lines, and unfolds to show each item once" {
  set_time_limit(120s)
  listed = List.filled_by(300, i => item("Book {i}"))
  tab = open_with(plan_of(listed, [space("Shelf", :shelves, 289)]), "/?step=storage")
  lines = listed.map(book => "1 × {book.name}")
  expect tab.texts(css(".no-place .what")) == lines[289..]
  expect tab.texts(css(".space .what")) == lines[..10]
  tab.click(css("summary", text: "279 more items"))
  expect tab.texts(css(".space .what")) == lines[..289]
}

// Both the spaces and the items tie in size, so the packing shows the order that they're listed in.
fn shelves_shown(upper: Str, vases: Str) -> List<Text> {
  [
    "No place yet", "2 × Jugs",
    upper, "4 of 5 L", "2 × {vases}",
    "Lower", "4 of 5 L", "1 × {vases}", "1 × Jugs",
  ]
}

test "a space or an item keeps its turn when it's renamed, or removed and put back" {
  set_time_limit(120s)
  listed = [item("Vases", liters: 2, owned: 3), item("Jugs", liters: 2, owned: 3)]
  spaces = [space("Upper", :shelves, 5), space("Lower", :shelves, 5)]
  tab = open_with(plan_of(listed, spaces), "/?step=storage")
  expect storage_shown(tab) == shelves_shown("Upper", "Vases")

  tab.click("Edit Upper")
  tab.type("Name", "Top")
  for target in ["Save", "Belongings", "Edit Vases"] { tab.click(target) }
  tab.type("What is it?", "Urns")
  for target in ["Save", "Storage"] { tab.click(target) }
  tab.reload()
  expect storage_shown(tab) == shelves_shown("Top", "Urns")

  for target in ["Remove Top", "Put it back"] { tab.click(target) }
  expect storage_shown(tab) == shelves_shown("Top", "Urns")
  for target in ["Belongings", "Remove Urns", "Put it back", "Storage"] { tab.click(target) }
  expect storage_shown(tab) == shelves_shown("Top", "Urns")
}

test "new storage opens in the last space's unit, and a preset is in centimeters" {
  closet = Space { ..space("Closet", :closet, 30), unit: :inches }
  tab = open_with(plan_of([], [closet]), "/?step=storage")
  tab.click("Add storage")
  expect tab.value("Unit") == "inches"
  tab.click("Bookcase")
  expect tab.value("Unit") == "centimeters" and tab.is_visible("That holds 355 L.")
  for target in ["Save", "Add storage"] { tab.click(target) }
  expect tab.value("Unit") == "centimeters"
  expect tab.texts(css("option")) == ["cm", "in"]
}
