// Whole stories of pinning, with figures that were worked out by hand.
import test_tabs { BrowserTab, css, role }
import ./example
import ./rules/items { Item }
import ./rules/samples { item, pinned, plan_of, space }
import ./rules/spaces { Space }
import ./rules/tally { Shares }
import ./visits {
  change_verdicts, download_backup, open_backup, open_with, percentages, storage_shown,
  unpacking_shown,
}

with test_tabs

fn open_storage(listed: [Item], spaces: [Space]) -> BrowserTab {
  open_with(plan_of(listed, spaces), "/?step=storage")
}

// `line` is one of the item's lines under Storage.
fn pin(tab: BrowserTab, line: Str, numbers: [(Str, Int)]) {
  tab.click(css(".lines .what", text: line))
  for (space, number) in numbers { tab.type("Pinned to {space}", "{number}") }
  tab.click("Save")
}

fn headline(tab: BrowserTab) -> List<Text> { tab.texts(css(".outlook h2")) }

test "pinning both crates to one shelf finds the lamp a place" {
  listed = [
    item("Printer", liters: 50),
    item("Crates", liters: 40, owned: 2),
    item("Speaker", liters: 30),
    item("Basket", liters: 20),
    item("Lamp", liters: 20),
  ]
  tab = open_storage(listed, [space("Left", :shelves, 100), space("Right", :shelves, 100)])
  expect storage_shown(tab) == [
    "No place yet", "1 × Lamp",
    "Left", "90 of 100 L", "1 × Printer", "1 × Crates",
    "Right", "90 of 100 L", "1 × Crates", "1 × Speaker", "1 × Basket",
  ]
  expect tab.count(css(".ornament")) == 0

  tab.click(css(".space:first-child .what", text: "1 × Crates"))
  for target in ["All to Right", "Save"] { tab.click(target) }
  expect storage_shown(tab) == [
    "Left", "100 of 100 L", "1 × Printer", "1 × Speaker", "1 × Basket",
    "Right", "100 of 100 L", "2 × Crates", "2 pinned", "1 × Lamp",
  ]
  expect headline(tab) == ["Everything fits"] and tab.count(css(".ornament")) == 1

  tab.click("Lists")
  expect tab.count(css(".unpacking li")) == 5
  expect unpacking_shown(tab).count(words => words == "Not all decided") == 5
}

test "shirts that are pinned to the dresser count in whatever kind that is" {
  shirts = item("Shirts", kind: :closet, liters: 8, owned: 15, shares: Shares { kept: 15 })
  tab = open_storage([shirts], [space("Wardrobe", :closet, 100), space("Dresser", :drawers, 50)])
  expect headline(tab) == ["20 L too much"] and tab.texts(css(".no-place .what")) == ["3 × Shirts"]

  pin(tab, "3 × Shirts", [("Dresser", 3)])
  expect percentages(tab) == ["96%", "None", "None", "48%", "None"]
  expect headline(tab) == ["Everything fits"]
  tab.click("Lists")
  expect unpacking_shown(tab) == ["Wardrobe", "12 × Shirts", "Dresser", "3 × Shirts", "3 pinned"]
  expect tab.texts(css(".paper[data-verdict=keep] :is(h3, .what)")) == ["Closets", "15 × Shirts"]

  tab.click("Storage")
  tab.click(css(".what", text: "12 × Shirts"))
  tab.type("Pinned to Wardrobe", "13")
  expect tab.is_visible("That's 1 more than are staying.") and tab.is_disabled("Save")

  for target in ["Cancel", "Edit Dresser"] { tab.click(target) }
  tab.click(role(:radio, "Utility"))
  tab.click("Save")
  expect percentages(tab) == ["96%", "None", "None", "None", "48%"]
  expect tab.texts(css(".pinned")) == ["3 pinned"]
}

test "what its space doesn't hold stays left over, until that space is removed" {
  listed = [item("Albums", liters: 10, owned: 4), item("Vase", liters: 15)]
  tab = open_storage(listed, [space("Ledge", :shelves, 30), space("Bookcase", :shelves, 100)])
  pin(tab, "3 × Albums", [("Ledge", 4)])
  expect storage_shown(tab) == [
    "No place yet", "1 × Albums", "1 pinned",
    "Ledge", "30 of 30 L", "3 × Albums", "3 pinned",
    "Bookcase", "15 of 100 L", "1 × Vase",
  ]
  expect tab.texts(css(".outlook > *")) == ["Some things have no place", "1 × Albums"]

  pin(tab, "1 × Vase", [("Ledge", 1)])
  crowded = storage_shown(tab)
  expect crowded == [
    "No place yet", "3 × Albums", "3 pinned",
    "Ledge", "25 of 30 L", "1 × Vase", "1 pinned", "1 × Albums", "1 pinned",
    "Bookcase", "0 of 100 L",
  ]

  tab.click("Remove Ledge")
  expect storage_shown(tab) == ["Bookcase", "55 of 100 L", "1 × Vase", "4 × Albums"]
  tab.click("Undo")
  expect storage_shown(tab) == crowded
}

fn storage_after(tab: BrowserTab, towels: Shares) -> List<Text> {
  change_verdicts(tab, "Towels", towels)
  tab.click("Storage")
  storage_shown(tab)
}

test "pins that came off with a verdict come back with Undo, but not with another verdict" {
  set_time_limit(120s)
  pins = pinned([("Dresser", 3), ("Chest", 4)])
  tab = open_storage(
    [item("Towels", kind: :drawers, liters: 5, owned: 10, pins: pins)],
    [
      space("Dresser", :drawers, 50),
      space("Chest", :utility, 50),
    ],
  )
  seven = storage_after(tab, Shares { kept: 7, given: 3 })
  expect seven == [
    "Dresser", "15 of 50 L", "3 × Towels", "3 pinned",
    "Chest", "20 of 50 L", "4 × Towels", "4 pinned",
  ]
  expect storage_after(tab, Shares { kept: 5, given: 5 }) == [
    "Dresser", "15 of 50 L", "3 × Towels", "3 pinned",
    "Chest", "10 of 50 L", "2 × Towels", "2 pinned",
  ]
  expect storage_after(tab, Shares { kept: 10 }) == [
    "Dresser", "40 of 50 L", "8 × Towels", "3 pinned",
    "Chest", "10 of 50 L", "2 × Towels", "2 pinned",
  ]

  for _ in 0..2 { tab.press("ctrl+z") }
  expect storage_shown(tab) == seven
}

test "a printer is too big only while it's unpinned" {
  spaces = [
    space("Top", :shelves, 30), space("Bottom", :shelves, 30), space("Locker", :utility, 100),
  ]
  tab = open_storage([item("Printer", liters: 45)], spaces)
  expect headline(tab) == ["Something is too big"]
  pin(tab, "1 × Printer", [("Top", 1)])
  expect headline(tab) == ["Some things have no place"]
  pin(tab, "1 × Printer", [("Top", 0), ("Locker", 1)])
  expect headline(tab) == ["Everything fits"]
  expect percentages(tab) == ["None", "0%", "None", "None", "45%"]
}

fn expect_the_example_to_fit(tab: BrowserTab) {
  expect headline(tab) == ["Everything fits"]
  expect tab.texts(css("figcaption small"))
    == ["7 L free", "0 L free", "5 L free", "0 L free", "0 L free"]
}

test "four pins make the example fit, and outlast a reload and a backup" {
  set_time_limit(120s)
  var plan = example.plan()
  for item in plan.items.values() {
    plan.decide(item.id, if item.last_use is (:years_ago | :forgotten) { :give } else { :keep })
  }

  tab = open_with(plan, "/?step=storage")
  expect headline(tab) == ["124 L too much"]
  expect tab.texts(css(".no-place .what")) == ["9 × Shirts", "59 × Records"]

  pin(tab, "9 × Shirts", [("Dresser", 6), ("Hall cupboard", 3)])
  pin(tab, "59 × Records", [("Hall cupboard", 21)])
  pin(tab, "120 × Paperbacks", [("Upper cupboards", 38)])
  expect_the_example_to_fit(tab)
  tab.reload()
  expect_the_example_to_fit(tab)

  backup = download_backup(tab)
  for target in ["More", "Start afresh", "Replace", "Storage"] { tab.click(target) }
  expect headline(tab) == ["An empty home"]
  open_backup(tab, backup)
  expect_the_example_to_fit(tab)
}
