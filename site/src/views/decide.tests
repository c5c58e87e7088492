import test_tabs { css, open_tab }
import ../rules/samples { item, pinned, plan_of, space }
import ../rules/spaces { Kind, Space }
import ../rules/tally { Shares }
import ../visits { open_with, show, unpacking_shown }

with test_tabs

test "letting go of the camera brings up its lenses, and spares the tripod" {
  tab = open_tab("/")
  expect tab.texts(css(".verdict-card :is(.eyebrow, h1, dd)"))
    == ["Shelves · 163% full", "Film camera", "1", "12 L", "Can't remember"]
  expect tab.texts(css(".ties li")) == [
    "Its accessories: Camera lenses and Tripod.",
    "Without this, Shelves would still be 122 L over.",
  ]
  expect tab.texts(css(".up-next :is(h2, li)"))
    == ["29 more in the queue", "College textbooks", "Camera lenses", "Paperbacks"]
  expect tab.attribute(css(".block.current"), "data-tip") == "Film camera"

  tab.click("Sell")
  expect tab.texts(css(".verdict-card :is(h1, dd)")) == ["Camera lenses", "3", "9 L", "Years ago"]
  expect tab.has_text(css(".suggestion"), "everything it serves: Film camera.")
  expect tab.texts(css(".cabinet[data-kind=shelves] small")) == ["122 L over"]

  tab.click("Give away")
  expect tab.texts(css("h1")) == ["Lens filters"] and tab.is_visible(css(".suggestion"))
  tab.click("Give away")
  expect tab.texts(css("h1")) == ["Tripod"]
  expect tab.texts(css(".ties li"))
    == ["You're parting with Film camera, but this still serves Telescope."]
}

test "a boxed camera strands nothing" {
  tab = open_with(plan_of([item("Camera", liters: 9), item("Lens", serves: ["Camera"])]))
  tab.click("Box for later")
  expect tab.texts(css(".ties li")) == ["It serves Camera, which you haven't let go."]
}

test "a kept lens comes back when its camera goes" {
  lenses = item("Lenses", owned: 3, shares: Shares { kept: 2, sold: 1 }, serves: ["Camera"])
  tab = open_with(plan_of([item("Camera"), lenses], [space("Shelf", :shelves, 10)]))
  expect tab.is_visible("Without this, Shelves would have 8 L free.")
  tab.click("Sell")
  expect tab.texts(css(".verdict-card :is(h1, dd)")) == ["Lenses", "2 of 3", "2 L", "This year"]
  expect tab.is_visible("So far: 2 kept, 1 to sell.")
  tab.click("Give away")
  expect tab.is_visible("That was the last one") and tab.is_visible("10 L free")
}

test "a double click gives one verdict, and it outlasts a reload" {
  tab = open_tab("/")
  tab.double_click("Sell")
  tab.reload()
  expect tab.texts(css("h1")) == ["Camera lenses"]
}

test "a ring box that holds less than a liter is still listed storage" {
  ring_box = Space { id: "a", name: "Ring box", kind: :drawers, width: 9, depth: 9, height: 9 }
  tab = open_with(plan_of([item("Watch", kind: :drawers)], [ring_box]))
  expect tab.texts(css(".verdict-card .eyebrow")) == ["Drawers · no space holds a liter"]
  for target in ["Storage", "Remove Ring box", "Decide"] { tab.click(target) }
  expect tab.texts(css(".verdict-card .eyebrow")) == ["Drawers · no storage listed"]
}

test "the card says that no storage is listed just when its kind has no space, however small" {
  set_time_limit(120s)
  kind = Kind.all[each(0..Kind.all.size)]
  others = Kind.all.filter(other => other != kind).map(other => space(other.name, other, 9))

  // These two are just under a liter, and together they still hold none.
  tin = Space { id: "a", name: "Tin", kind, width: 9, depth: 3, height: 37 }
  tube = Space { id: "b", name: "Tube", kind, width: 1, depth: 1, height: 61, unit: :inches }
  cases: List<(List<Space>, Text)> = [
    ([], "no storage listed"),
    ([tin], "no space holds a liter"),
    ([tin, tube], "no space holds a liter"),
    ([tin, space("Jar", kind, 1)], "100% full"),
  ]

  tab = open_tab("/")
  for (spaces, words) in cases {
    show(tab, plan_of([item("Watch", kind: kind)], others + spaces))
    expect tab.texts(css(".verdict-card .eyebrow")) == ["{kind.label} · {words}"]
  }
}

test "shirts that are pinned to a full dresser come up first, and again in its next round" {
  pins = pinned([("Dresser", 3)])
  listed = [
    item("Coat", kind: :closet, liters: 45, last_use: :forgotten),
    item("Shirts", kind: :closet, liters: 8, owned: 4, last_use: :this_week, pins: pins),
  ]
  tab = open_with(plan_of(listed, [
    space("Wardrobe", :closet, 100), space("Dresser", :drawers, 20),
  ]))
  expect tab.texts(css(".cabinet[data-kind=closet] strong")) == ["53%"]
  expect tab.texts(css(".verdict-card :is(.eyebrow, h1)")) == ["Drawers · 120% full", "Shirts"]
  expect tab.is_visible("Without this, Drawers would have 20 L free.")

  for _ in 0..2 { tab.press("k") }
  expect tab.texts(css(".outlook h2")) == ["4 L too much"]
  expect tab.texts(css(".finished button")) == ["Go through Drawers again"]

  tab.click("Go through Drawers again")
  expect tab.texts(css(".verdict-card :is(h1, dd)")) == ["Shirts", "4", "32 L", "This week"]
  tab.click("Lists")
  expect unpacking_shown(tab) == [
    "Wardrobe", "1 × Coat", "1 × Shirts", "Not all decided",
    "Dresser", "2 × Shirts", "2 pinned", "Not all decided",
    "No place yet", "1 × Shirts", "1 pinned", "Not all decided",
  ]
}

test "the forecast frees only the pins that would come off" {
  shirts =
    item("Shirts", liters: 8, owned: 5, shares: Shares { kept: 2 }, pins: pinned([("Dresser", 3)]))
  tab = open_with(
    plan_of([shirts], [space("Shelf", :shelves, 100), space("Dresser", :drawers, 20)])
  )
  expect tab.is_visible("Without this, Drawers would have 4 L free.")
  tab.click("Sell")
  expect tab.texts(css(".cabinet[data-kind=drawers] small")) == ["4 L free"]
}

test "each card says why it has come up, and a new verdict ends what could be redone" {
  set_time_limit(120s)
  listed = [
    item("Camera", last_use: :forgotten),
    item("Lens", serves: ["Camera"]),
    item("Plates", last_use: :years_ago, set: "China"),
    item("Cups", last_use: :this_week, set: "China"),
    item("Vase"),
  ]
  tab = open_with(plan_of(listed, [space("Shelf", :shelves, 100)]))
  for (name, caption, key) in [
    ("Camera", "Shelves · 5% full", "s"),
    ("Lens", "Shelves · an accessory", "s"),
    ("Plates", "Shelves · 3% full", "k"),
    ("Cups", "Shelves · the rest of a set", "k"),
    ("Vase", "Shelves · 3% full", "k"),
  ] {
    expect tab.texts(css(".verdict-card :is(.eyebrow, h1)")) == [caption, name]
    tab.press(key)
  }

  for _ in 0..2 { tab.press("ctrl+z") }
  expect tab.texts(css("h1")) == ["Cups"]
  tab.press("ctrl+shift+z")
  expect tab.texts(css("h1")) == ["Vase"] and tab.is_enabled("Redo")
  tab.press("g")
  expect tab.is_disabled("Redo")
}
