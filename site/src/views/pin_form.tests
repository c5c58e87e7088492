import test_tabs { BrowserTab, css, open_tab, role }
import ../rules/samples { item, pinned, plan_of, space }
import ../rules/tally { Shares }
import ../visits { open_with, storage_shown }

with test_tabs

fn open_shirts(address: Str) -> BrowserTab {
  shirts = item("Shirts", kind: :closet, liters: 8, owned: 16, shares: Shares { sold: 1 })
  spaces = [space("Wardrobe", :closet, 100), space("Dresser", :drawers, 50)]
  open_with(plan_of([shirts], spaces), address)
}

test "pinning from a line, the card or Belongings is one step for Undo, and gives no verdict" {
  (address, button) = each(
    ("/?step=storage", css(".no-place button")),
    ("/?step=storage", css(".space .lines button")),
    ("/", css("button", text: "Pin to a space")),
    ("/?step=belongings", css("[aria-label='Pin Shirts']")),
  )
  tab = open_shirts(address)
  tab.click(button)
  tab.type("Pinned to Wardrobe", "2")
  tab.type("Pinned to Dresser", "4")
  tab.press_in("Cancel", "s")
  for target in ["Save", "Belongings"] { tab.click(target) }
  expect tab.is_visible("1 to sell, 15 in the queue")

  tab.click(role(:link, "Storage"))
  expect storage_shown(tab) == [
    "Wardrobe", "88 of 100 L", "11 × Shirts", "2 pinned",
    "Dresser", "32 of 50 L", "4 × Shirts", "4 pinned",
  ]
  tab.click("Undo")
  expect tab.count(css(".pinned")) == 0 and tab.is_disabled("Undo")
}

fn rooms_shown(tab: BrowserTab) -> List<Text> {
  tab.texts(css("dialog :is(small, .number, .remainder)"))
}

test "each space's room follows what's typed, and lack of it refuses nothing" {
  tab = open_shirts("/")
  tab.click("Pin to a space")
  expect rooms_shown(tab) == [
    "Closets · 4 L free",
    "96 of 100 L",
    "Drawers · 50 L free",
    "0 of 50 L",
    "0 pinned, 15 unpinned. 3 would have no place.",
  ]
  tab.type("Pinned to Dresser", "8")
  expect rooms_shown(tab) == [
    "Closets · 44 L free",
    "56 of 100 L",
    "Drawers · 2 L free · 2 won't fit",
    "48 of 50 L",
    "8 pinned, 7 unpinned. 2 would have no place.",
  ]
  tab.click("Save")
  expect tab.is_visible("Shirts: 8 pinned.") and tab.is_visible("14 L too much")
}

test "the form says when a pin would push other things out" {
  listed = [item("Books", liters: 2, owned: 3), item("Pans", kind: :kitchen, liters: 4, owned: 3)]
  tab = open_with(plan_of(listed, [space("Pantry", :kitchen, 10)]))
  tab.click("Pin to a space")
  tab.type("Pinned to Pantry", "1")
  expect tab.texts(css(".remainder")) == ["1 pinned, 2 unpinned. 2 would have no place."]
  tab.click("All to Pantry")
  expect tab.texts(css(".remainder"))
    == ["3 pinned, 0 unpinned. That pushes out 4 L of other things."]
}

test "in the example, what gains a place doesn't hide what the skis or a duvet push out" {
  tab = open_tab("/?step=storage")
  tab.click(css(".lines .what", text: "1 × Skis"))
  tab.click("All to Bookcase")
  expect tab.texts(css(".remainder"))
    == ["1 pinned, 0 unpinned. That pushes out 90 L of other things."]

  for target in ["Cancel", "Belongings"] { tab.click(target) }
  tab.click("Pin Spare duvets")
  tab.type("Pinned to Bookcase", "1")
  expect tab.texts(css(".remainder"))
    == ["1 pinned, 3 unpinned. That pushes out 60 L of other things."]
}

test "books that only move to another shelf aren't pushed out" {
  (wall_shelves, warning) = each<(List<Space>, Text)>(
    ([], " That pushes out 60 L of other things."),
    ([space("Wall shelf", :shelves, 25)], " That pushes out 35 L of other things."),
    ([space("Wall shelf", :shelves, 60)], ""),
  )
  listed = [
    item("Books", owned: 100),
    item("Duvet", kind: :closet, liters: 60),
    item("Shirts", kind: :closet, liters: 10, owned: 6),
  ]
  spaces = [space("Bookcase", :shelves, 100), space("Wardrobe", :closet, 60)] + wall_shelves
  tab = open_with(plan_of(listed, spaces), "/?step=belongings")
  for target in ["Pin Duvet", "All to Bookcase"] { tab.click(target) }
  expect tab.texts(css(".remainder")) == ["1 pinned, 0 unpinned.{warning}"]
}

test "more than are staying are refused with the reason, and so is what isn't a number" {
  tab = open_shirts("/")
  tab.click("Pin to a space")
  tab.click("All to Wardrobe")
  expect tab.value("Pinned to Wardrobe") == "15" and tab.is_enabled("Save")
  tab.type("Pinned to Dresser", "1")
  expect tab.is_visible("That's 1 more than are staying.") and tab.is_disabled("Save")
  tab.press_in("Pinned to Dresser", "enter")
  tab.type("Pinned to Dresser", each("-1", "1.5", "some", "10000"))
  tab.click("Save")
  expect tab.count(css(".field-error")) == 1
  tab.click("Cancel")
  expect tab.is_disabled("Undo")
}

test "the form opens with the pins there are, and zero or a blank unpins" {
  books = item("Books", owned: 5, pins: pinned([("Left", 2), ("Right", 1)]))
  tab = open_with(plan_of([books], [space("Left", :utility, 9), space("Right", :utility, 9)]))
  tab.click("Pin to a space")
  expect (tab.value("Pinned to Left"), tab.value("Pinned to Right")) == ("2", "1")
  tab.click("Save")
  expect tab.is_disabled("Undo")

  tab.click("Pin to a space")
  tab.type("Pinned to Left", each("0", ""))
  for target in ["Save", "Storage"] { tab.click(target) }
  expect storage_shown(tab) == [
    "No place yet", "4 × Books", "Left", "0 of 9 L", "Right", "1 of 9 L", "1 × Books", "1 pinned",
  ]
}

test "with no storage, the form says to list some" {
  tab = open_with(plan_of([item("Books")]))
  tab.click("Pin to a space")
  expect tab.is_visible("List some storage first.")
}

test "on a phone, the reason for a refusal is in view, even with many spaces and long names" {
  set_time_limit(120s)
  name = "Kaffeevollautomat".repeat(2)
  spaces = List.filled_by(30, i => space("{name} {i}", :shelves, 9999))
  tab = open_with(plan_of([item(name, owned: 9998)], spaces))
  tab.resize(360, 740)
  tab.click("Pin to a space")
  tab.type("Pinned to {name} 0", "9999")
  reason = tab.bounding_box(css(".remainder.danger"))
  expect reason.y > 0.0 and reason.y + reason.height < 740.0
  expect not tab.overflows_horizontally(css("dialog"))
  expect not tab.overflows_horizontally(css(".choices"))
}
