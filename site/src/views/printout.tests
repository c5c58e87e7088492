import test_tabs { BrowserTab, css, role }
import ../rules/samples { plan_of, thing }
import ../rules/tally { Shares }
import ../visits { open_with }

with test_tabs

fn open_lists() -> BrowserTab {
  tab = open_with(plan_of([
    thing("Books", liters: 2, owned: 31, shares: Shares { kept: 1, sold: 2, given: 4, boxed: 8 }),
    thing("Camera", liters: 9, shares: Shares { sold: 1 }),
    thing("Lenses", kind: :drawers, owned: 3, shares: Shares { kept: 1, sold: 2 }, serves: [
      "Camera",
    ]),
  ]))
  tab.click("Lists")
  tab
}

test "each destination lists its own share of each thing" {
  tab = open_lists()
  expect tab.texts(css(".paper :is(h2, header p, h3, .what)")) == [
    "Keep", "2 things, 3 L", "Shelves", "1 × Books", "Drawers", "1 × Lenses",
    "Sell", "5 things, 15 L", "Shelves", "2 × Books", "1 × Camera", "Drawers", "2 × Lenses",
    "Give away", "4 things, 8 L", "Shelves", "4 × Books",
    "Boxed for later", "8 things, 16 L", "Shelves", "8 × Books",
    "Still in the queue", "16 things, 32 L", "Shelves", "16 × Books",
  ]
  expect tab.texts(css(".paper[data-verdict=keep] :is(small, .badge)")) == ["Nothing left to serve"]
  expect tab.texts(css(".paper[data-verdict=sell] :is(small, .badge)")) == ["Goes with Camera"]
}

test "a printout has just the chosen list, with room to write" {
  tab = open_lists()
  tab.click(role(:tab, "Give away"))
  expect tab.is_visible("Print this list")
  tab.set_printing(true)
  expect tab.texts(css(".paper :is(h2, .what, .blank)")) == ["Give away", "4 × Books", "For"]
  expect not tab.is_visible("Print this list")
}

test "the verdict keys do nothing away from the queue" {
  tab = open_lists()
  tab.press("s")
  expect tab.is_disabled("Undo")
  tab.back()
  tab.press("s")
  expect tab.is_enabled("Undo")
}

test "with nothing listed, there's nothing to print" {
  tab = open_with(plan_of([]), "/?step=lists")
  expect tab.is_visible("There's nothing here yet.") and tab.is_disabled("Print all")
}

test "an accessory that's going without the thing it serves is marked" {
  skis = thing("Skis", shares: Shares { kept: 1 })
  boots = thing("Boots", shares: Shares { sold: 1 }, serves: ["Skis"])
  tab = open_with(plan_of([skis, boots]), "/?step=lists")
  expect tab.texts(css(".paper[data-verdict=sell] .badge")) == ["You're keeping Skis"]
}
