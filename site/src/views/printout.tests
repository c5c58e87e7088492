import test_tabs { BrowserTab, css, role }
import ../rules/samples { item, plan_of, space }
import ../rules/tally { Shares }
import ../visits { open_with, unpacking_shown }

with test_tabs

fn open_lists() -> BrowserTab {
  tab = open_with(plan_of([
    item("Books", liters: 2, owned: 31, shares: Shares { kept: 1, sold: 2, given: 4, boxed: 8 }),
    item("Camera", liters: 9, shares: Shares { sold: 1 }),
    item("Lenses", kind: :drawers, owned: 3, shares: Shares { kept: 1, sold: 2 }, serves: [
      "Camera",
    ]),
  ]))
  tab.click("Lists")
  tab
}

test "each destination lists its own share of each item" {
  tab = open_lists()
  expect tab.texts(css(".paper :is(h2, header p, h3, .what)")) == [
    "Keep", "2 things, 3 L", "Shelves", "1 × Books", "Drawers", "1 × Lenses",
    "Sell", "5 things, 15 L", "Shelves", "2 × Books", "1 × Camera", "Drawers", "2 × Lenses",
    "Give away", "4 things, 8 L", "Shelves", "4 × Books",
    "Boxed for later", "8 things, 16 L", "Shelves", "8 × Books",
    "Still in the queue", "16 things, 32 L", "Shelves", "16 × Books",
    "Unpacking", "26 things, 51 L", "No place yet", "25 × Books", "1 × Lenses",
  ]
  expect tab.texts(css(".paper[data-verdict=keep] :is(small, .badge)")) == ["Nothing left to serve"]
  expect tab.texts(css(".paper[data-verdict=sell] :is(small, .badge)")) == ["Goes with Camera"]
}

test "a printout has just the chosen list, with room to write" {
  tab = open_lists()
  tab.click(role(:tab, "Give away"))
  expect tab.is_visible("Print this list")
  tab.set_printing(true)
  expect tab.texts(css(".paper :is(h2, .what, .blank)")) == ["Give away", "4 × Books", "For"]
  expect not tab.is_visible("Print this list")
}

test "the verdict keys do nothing away from the queue" {
  tab = open_lists()
  tab.press("s")
  expect tab.is_disabled("Undo")
  tab.back()
  tab.press("s")
  expect tab.is_enabled("Undo")
}

test "with nothing listed, there's nothing to print" {
  tab = open_with(plan_of([]), "/?step=lists")
  expect tab.is_visible("There's nothing here yet.") and tab.is_disabled("Print all")
}

test "an accessory that's going without the item it serves is marked" {
  skis = item("Skis", shares: Shares { kept: 1 })
  boots = item("Boots", shares: Shares { sold: 1 }, serves: ["Skis"])
  tab = open_with(plan_of([skis, boots]), "/?step=lists")
  expect tab.texts(css(".paper[data-verdict=sell] .badge")) == ["You're keeping Skis"]
}

test "the Unpacking sheet has each space that holds something, and then what has no place" {
  listed = [
    item("Cups", kind: :kitchen, owned: 4, shares: Shares { kept: 3, sold: 1 }),
    item("Pans", kind: :kitchen, liters: 4, owned: 3, shares: Shares { kept: 2, boxed: 1 }),
    item("Books", owned: 5, shares: Shares { kept: 4 }),
    item("Globe", shares: Shares { given: 1 }),
  ]
  spaces = [space("Pantry", :kitchen, 11), space("Rail", :closet, 9), space("Shelf", :shelves, 9)]
  tab = open_with(plan_of(listed, spaces), "/?step=lists")
  tab.click(role(:tab, "Unpacking"))
  expect tab.texts(css(".paper header > *")) == ["Unpacking", "11 things, 20 L"]
  expect unpacking_shown(tab) == [
    "Pantry", "2 × Pans", "Not all decided", "3 × Cups",
    "Shelf", "5 × Books", "Not all decided",
    "No place yet", "1 × Pans", "Not all decided",
  ]
}

test "a kept lens isn't all decided while it's back in the queue" {
  camera = item("Camera", shares: Shares { sold: 1 })
  lens = item("Lens", shares: Shares { kept: 1 }, serves: ["Camera"])
  tab = open_with(plan_of([camera, lens], [space("Shelf", :shelves, 9)]), "/?step=lists")
  expect unpacking_shown(tab) == ["Shelf", "1 × Lens", "Not all decided"]
  for target in ["Decide", "Keep", "Lists"] { tab.click(target) }
  expect unpacking_shown(tab) == ["Shelf", "1 × Lens"]
}

test "with nothing staying, there's nothing to unpack" {
  tab = open_with(plan_of([item("Globe", shares: Shares { sold: 1 })]), "/?step=lists")
  tab.click(role(:tab, "Unpacking"))
  expect tab.is_visible("There's nothing here yet.") and tab.is_disabled("Print this list")
}

test "the Sell sheet has a blank for the price, and the Give away sheet one for who gets it" {
  tab = open_with(
    plan_of([
      item("Plates", owned: 4, shares: Shares { sold: 4 }, set: "China"),
      item("Lamp", shares: Shares { given: 1 }),
    ]),
    "/?step=lists",
  )
  tab.set_printing(true)
  expect tab.texts(css(".paper :is(h2, header p, .what, small, .blank)")) == [
    "Sell", "4 things, 4 L", "4 × Plates", "Part of China", "Price",
    "Give away", "1 thing, 1 L", "1 × Lamp", "For",
  ]
}
