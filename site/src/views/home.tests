import test_tabs { css, open_tab }
import ../example
import ../rules/samples { item, plan_of, space }
import ../rules/tally { Shares }
import ../visits { open_with, percentages }

with test_tabs

test "the example's figures are the ones worked out by hand" {
  tab = open_tab("/")

  // The loads are 1,125, 350, 455, 148 and 805 liters, in 880, 216, 381, 192 and 665.
  expect tab.texts(css("figcaption .kind"))
    == ["Closets", "Shelves", "Kitchen", "Drawers", "Utility"]
  expect percentages(tab) == ["128%", "163%", "120%", "78%", "122%"]
  expect tab.texts(css("figcaption small"))
    == ["245 L over", "134 L over", "74 L over", "44 L free", "140 L over"]
  expect tab.texts(css(".outlook > *"))
    == ["593 L too much", "That's 14 moving boxes with nowhere to go."]
}

test "each thing is drawn in its own cabinet, at its own size" {
  books = item("Books", owned: 20, shares: Shares { kept: 15, sold: 3, boxed: 2 })
  tab = open_with(plan_of([books], [space("Shelf", :shelves, 40)]))
  shelf = tab.bounding_box(css("[data-kind=shelves] .drawing"))
  boxed = tab.bounding_box(css("[data-kind=shelves] .block.boxed"))
  expect tab.count(css(".drawing .kept")) == 2 and tab.count(css(".drawing .block")) == 3
  expect (boxed.x - shelf.x - shelf.width * 0.5).abs() < 1.0
  expect (boxed.width - shelf.width * 0.2).abs() < 1.0
}

test "the page says that things fit only when every kind of storage has room" {
  spaces = [
    space("Shelf", :shelves, 10), space("Left", :utility, 300), space("Right", :utility, 300),
  ]
  (listed, headline) = each(
    (item("Books", owned: 10), "Everything fits"),
    (item("Books", owned: 11), "1 L too much"),
    (item("Books", owned: 11, shares: Shares { boxed: 11 }), "1 L too much"),
    (item("Wok", kind: :kitchen, liters: 9), "9 L too much"),
    (item("Bicycle", kind: :utility, liters: 400), "Something is too big"),
  )
  expect open_with(plan_of([listed], spaces)).texts(css(".outlook h2")) == [headline]
}

test "what doesn't fit is drawn on top of its cabinet, which is marked as over" {
  tab = open_with(plan_of([item("Books", owned: 45)], [space("Shelf", :shelves, 40)]))
  tab.set_reduced_motion(true)
  expect tab.texts(css(".cabinet.over .kind")) == ["Shelves"]
  frame = tab.bounding_box(css(".cabinet.over .frame"))
  pile = tab.bounding_box(css(".block.outside"))
  expect (pile.y + pile.height - frame.y).abs() < 1.0
}

test "only what's too big and still coming is named" {
  listed = [
    item("Bicycle", kind: :utility, liters: 301),
    item("Canoe", kind: :utility, liters: 900, shares: Shares { sold: 1 }),
    item("Pump", kind: :utility),
  ]
  tab = open_with(plan_of(listed, [space("Left", :utility, 300), space("Right", :utility, 300)]))
  expect tab.texts(css(".outlook p")) == ["No single space of its kind can hold Bicycle."]
}

test "the items in a pile can be found out without a mouse" {
  listed = [
    item("Atlas", liters: 40, last_use: :this_week),
    item("Books", owned: 45, shares: Shares { boxed: 5 }),
    item("Wok", kind: :kitchen),
    item("Vase", shares: Shares { kept: 1 }),
  ]
  tab = open_with(plan_of(listed, [space("Shelf", :shelves, 40)]))
  tab.press_in(css("summary", text: "What's piled on top"), "enter")
  expect tab.texts(css(".piles li")) == ["Shelves: Atlas and Books", "Kitchen: Wok"]
}

test "as the piles shrink, their list has just the names that pointing at them shows" {
  set_time_limit(120s)
  names = example.plan().items.values().map(item => item.name)
  tab = open_tab("/")
  tab.press_in(css("summary"), "enter")
  while tab.is_visible(css(".outlook.over")) {
    expect names.filter(name => tab.has_text(css(".piles"), name))
      == names.filter(name => tab.count(css(".outside[data-tip='{name}']")) > 0)
    tab.press("s")
    if tab.is_visible("Sell all") { tab.click("Sell all") }
  }

  expect not tab.is_visible(css(".piles"))
}

test "two duvets fit, since the suitcase is packed first and takes the smaller space" {
  listed = [
    item("Duvets", kind: :closet, liters: 50, owned: 2),
    item("Suitcase", kind: :closet, liters: 60),
  ]
  tab = open_with(plan_of(listed, [space("Wide", :closet, 100), space("Narrow", :closet, 60)]))
  expect tab.texts(css(".outlook h2")) == ["Everything fits"]
  expect tab.count(css(".ornament")) == 1
}

test "the lamp is left over, though cleverer packing would get it in" {
  listed = [
    item("Printer", liters: 50),
    item("Crates", liters: 40, owned: 2),
    item("Speaker", liters: 30),
    item("Basket", liters: 20),
    item("Lamp", liters: 20),
  ]
  tab = open_with(plan_of(listed, [space("Upper", :shelves, 100), space("Lower", :shelves, 100)]))
  expect tab.texts(css(".outlook > *")) == ["Some things have no place", "1 × Lamp"]
  expect tab.count(css(".ornament")) == 0
}

test "the largest quantity is shared among spaces, and what's left over is counted" {
  books = item("Books", liters: 2, owned: 9999)
  tab = open_with(
    plan_of([books], [space("Upper", :shelves, 9999), space("Lower", :shelves, 9999)])
  )
  expect tab.texts(css(".outlook > *")) == ["Some things have no place", "1 × Books"]
}

test "all that's left over is named, largest first" {
  listed = [item("Jugs", liters: 6, owned: 2), item("Urns", liters: 7, owned: 8), item("Cup")]
  tab = open_with(plan_of(listed, List.filled_by(7, i => space("Niche {i}", :shelves, 10))))
  expect tab.texts(css(".outlook p")) == ["1 × Urns and 2 × Jugs"]
}

test "on a narrow phone, a long caption is clear of its cabinet and of the picture's edge" {
  set_time_limit(120s)
  crates = item("Crates", liters: 1580, owned: each(1, 9999))
  tab = open_with(plan_of([crates], [space("Shelf", :shelves, 100)]))
  tab.resize(360, 740)
  home = tab.bounding_box(css(".home"))
  drawing = tab.bounding_box(css(".cabinet.over .drawing"))
  first = tab.bounding_box(css(".cabinet.over .kind"))
  last = tab.bounding_box(css(".cabinet.over small"))
  expect first.y - (drawing.y + drawing.height) > 8.0
  expect home.y + home.height - (last.y + last.height) > 4.0
}

test "what's too much is counted in moving boxes of 45 L, rounded up" {
  (owned, excess, boxes) = each((145, "45 L", "1 moving box"), (146, "46 L", "2 moving boxes"))
  tab = open_with(plan_of([item("Books", owned: owned)], [space("Shelf", :shelves, 100)]))
  expect tab.texts(css(".outlook > *"))
    == ["{excess} too much", "That's {boxes} with nowhere to go."]
}
