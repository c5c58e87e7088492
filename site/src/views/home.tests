import test_tabs { css, open_tab }
import ../example
import ../rules/samples { plan_of, room, thing }
import ../rules/tally { Shares }
import ../visits { open_with, percentages }

with test_tabs

test "the example's figures are the ones worked out by hand" {
  tab = open_tab("/")

  // The loads are 1,125, 350, 455, 148 and 805 liters, in 880, 216, 381, 192 and 665.
  expect tab.texts(css("figcaption .kind"))
    == ["Closets", "Shelves", "Kitchen", "Drawers", "Utility"]
  expect percentages(tab) == ["128%", "163%", "120%", "78%", "122%"]
  expect tab.texts(css("figcaption small"))
    == ["245 L over", "134 L over", "74 L over", "44 L free", "140 L over"]
  expect tab.texts(css(".outlook > *"))
    == ["593 L too much", "That's 14 moving boxes with nowhere to go."]
}

test "each thing is drawn in its own cabinet, at its own size" {
  books = thing("Books", owned: 20, shares: Shares { kept: 15, sold: 3, boxed: 2 })
  tab = open_with(plan_of([books], [room("Shelf", :shelves, 40)]))
  shelf = tab.bounding_box(css("[data-kind=shelves] .drawing"))
  boxed = tab.bounding_box(css("[data-kind=shelves] .block.boxed"))
  expect tab.count(css(".drawing .kept")) == 2 and tab.count(css(".drawing .block")) == 3
  expect (boxed.x - shelf.x - shelf.width * 0.5).abs() < 1.0
  expect (boxed.width - shelf.width * 0.2).abs() < 1.0
}

test "the page says that things fit only when every kind of storage has room" {
  spaces = [room("Shelf", :shelves, 10), room("Left", :utility, 300), room("Right", :utility, 300)]
  (item, headline) = each(
    (thing("Books", owned: 10), "Everything fits"),
    (thing("Books", owned: 11), "1 L too much"),
    (thing("Books", owned: 11, shares: Shares { boxed: 11 }), "1 L too much"),
    (thing("Wok", kind: :kitchen, liters: 9), "9 L too much"),
    (thing("Bicycle", kind: :utility, liters: 400), "Something is too big"),
  )
  expect open_with(plan_of([item], spaces)).texts(css(".outlook h2")) == [headline]
}

test "what doesn't fit is drawn on top of its cabinet, which is marked as over" {
  tab = open_with(plan_of([thing("Books", owned: 45)], [room("Shelf", :shelves, 40)]))
  tab.set_reduced_motion(true)
  expect tab.texts(css(".cabinet.over .kind")) == ["Shelves"]
  frame = tab.bounding_box(css(".cabinet.over .frame"))
  pile = tab.bounding_box(css(".block.outside"))
  expect (pile.y + pile.height - frame.y).abs() < 1.0
}

test "only what's too big and still coming is named" {
  things = [
    thing("Bicycle", kind: :utility, liters: 301),
    thing("Canoe", kind: :utility, liters: 900, shares: Shares { sold: 1 }),
    thing("Pump", kind: :utility),
  ]
  tab = open_with(plan_of(things, [room("Left", :utility, 300), room("Right", :utility, 300)]))
  expect tab.texts(css(".outlook p")) == ["No single space of its kind can hold Bicycle."]
}

test "the things in a pile can be found out without a mouse" {
  things = [
    thing("Atlas", liters: 40, last_use: :this_week),
    thing("Books", owned: 45, shares: Shares { boxed: 5 }),
    thing("Wok", kind: :kitchen),
    thing("Vase", shares: Shares { kept: 1 }),
  ]
  tab = open_with(plan_of(things, [room("Shelf", :shelves, 40)]))
  tab.press_in(css("summary", text: "What's piled on top"), "enter")
  expect tab.texts(css(".piles li")) == ["Shelves: Atlas and Books", "Kitchen: Wok"]
}

test "as the piles shrink, their list has just the names that pointing at them shows" {
  set_time_limit(120s)
  names = example.plan().items.values().map(item => item.name)
  tab = open_tab("/")
  tab.press_in(css("summary"), "enter")
  while tab.is_visible(css(".outlook.over")) {
    expect names.filter(name => tab.has_text(css(".piles"), name))
      == names.filter(name => tab.count(css(".outside[data-tip='{name}']")) > 0)
    tab.press("s")
    if tab.is_visible("Sell all") { tab.click("Sell all") }
  }

  expect not tab.is_visible(css(".piles"))
}

test "two duvets fit, since the suitcase is packed first and takes the smaller space" {
  things = [
    thing("Duvets", kind: :closet, liters: 50, owned: 2),
    thing("Suitcase", kind: :closet, liters: 60),
  ]
  tab = open_with(plan_of(things, [room("Wide", :closet, 100), room("Narrow", :closet, 60)]))
  expect tab.texts(css(".outlook h2")) == ["Everything fits"]
  expect tab.count(css(".ornament")) == 1
}

test "the lamp is left over, though cleverer packing would get it in" {
  things = [
    thing("Printer", liters: 50),
    thing("Crates", liters: 40, owned: 2),
    thing("Speaker", liters: 30),
    thing("Basket", liters: 20),
    thing("Lamp", liters: 20),
  ]
  tab = open_with(plan_of(things, [room("Upper", :shelves, 100), room("Lower", :shelves, 100)]))
  expect tab.texts(css(".outlook > *")) == ["Some things have no place", "1 × Lamp"]
  expect tab.count(css(".ornament")) == 0
}

test "the largest quantity is shared among spaces, and what's left over is counted" {
  books = thing("Books", liters: 2, owned: 9999)
  tab = open_with(plan_of([books], [room("Upper", :shelves, 9999), room("Lower", :shelves, 9999)]))
  expect tab.texts(css(".outlook > *")) == ["Some things have no place", "1 × Books"]
}

test "all that's left over is named, largest first" {
  things = [thing("Jugs", liters: 6, owned: 2), thing("Urns", liters: 7, owned: 8), thing("Cup")]
  tab = open_with(plan_of(things, List.filled_by(7, i => room("Niche {i}", :shelves, 10))))
  expect tab.texts(css(".outlook p")) == ["1 × Urns and 2 × Jugs"]
}

test "on a narrow phone, a long caption is clear of its cabinet and of the picture's edge" {
  set_time_limit(120s)
  crates = thing("Crates", liters: 1580, owned: each(1, 9999))
  tab = open_with(plan_of([crates], [room("Shelf", :shelves, 100)]))
  tab.resize(360, 740)
  home = tab.bounding_box(css(".home"))
  drawing = tab.bounding_box(css(".cabinet.over .drawing"))
  first = tab.bounding_box(css(".cabinet.over .kind"))
  last = tab.bounding_box(css(".cabinet.over small"))
  expect first.y - (drawing.y + drawing.height) > 8.0
  expect home.y + home.height - (last.y + last.height) > 4.0
}

test "what's too much is counted in moving boxes of 45 L, rounded up" {
  (owned, excess, boxes) = each((145, "45 L", "1 moving box"), (146, "46 L", "2 moving boxes"))
  tab = open_with(plan_of([thing("Books", owned: owned)], [room("Shelf", :shelves, 100)]))
  expect tab.texts(css(".outlook > *"))
    == ["{excess} too much", "That's {boxes} with nowhere to go."]
}
