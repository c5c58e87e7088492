import test_tabs { css, open_tab, role }
import ./rules/samples { item, plan_of, space }
import ./visits { open_with }

with test_tabs

test "each key gives its verdict, which can be undone and redone" {
  tab = open_tab("/")
  (key, outcome) = each(("k", "kept"), ("s", "to sell"), ("g", "to give"), ("b", "boxed"))
  tab.press(key)
  expect tab.is_visible("Film camera: {outcome}.")
  next = tab.texts(css("h1"))

  tab.click("Undo that")
  expect tab.texts(css("h1")) == ["Film camera"] and tab.is_disabled("Undo")
  tab.click("Redo")
  expect tab.texts(css("h1")) == next
  tab.press("ctrl+z")
  expect tab.texts(css("h1")) == ["Film camera"]
}

test "Undo goes back 100 steps, and is forgotten at a reload" {
  set_time_limit(120s)
  tab = open_with(plan_of(List.filled_by(102, i => item("Item {i + 1}"))))
  for _ in 0..101 { tab.press("k") }
  for _ in 0..100 { tab.press("ctrl+z") }
  expect tab.texts(css("h1")) == ["Item 2"] and tab.is_disabled("Undo")

  tab.click("Redo")
  expect tab.is_enabled("Undo") and tab.is_enabled("Redo")
  tab.reload()
  expect tab.texts(css("h1")) == ["Item 3"] and tab.is_disabled("Undo") and tab.is_disabled("Redo")
}

test "a key that's held down gives one verdict" {
  tab = open_tab("/")
  tab.key_down("s")
  tab.key_repeat("s")
  tab.key_up("s")
  expect tab.texts(css("h1")) == ["Camera lenses"]
}

test "someone goes from an empty page to a finished list" {
  set_time_limit(120s)
  tab = open_tab("/")
  tab.click("Start my own")
  tab.click("Add belongings")
  tab.type("What is it?", "Quilts")
  tab.type("How many", "12")
  for target in ["Suitcase", "Add", "Done", "Next, your storage"] { tab.click(target) }
  for target in ["Add storage", "Wardrobe", "Save", "Next, decide what stays"] { tab.click(target) }
  expect tab.texts(css(".outlook h2")) == ["260 L too much"]

  tab.click("Split them up")
  tab.type("Number kept", "9")
  tab.click("Rest to give")
  tab.click("Save")
  expect tab.texts(css(".outlook h2")) == ["Everything fits"]
  tab.click("See your lists")
  expect tab.texts(css(".paper :is(h2, .what)"))
    == ["Keep", "9 × Quilts", "Give away", "3 × Quilts", "Unpacking", "9 × Quilts"]
}

test "the example in README.md runs as shown" {
  set_time_limit(120s)
  tab = open_tab("/")
  expect tab.is_visible("593 L too much")
  for target in ["Start my own", "Add belongings"] { tab.click(target) }
  for (name, owned, liters, last_use) in [
    ("Record player", 1, 40, "Years ago"),
    ("Records", 70, 1, "Years ago"),
    ("Books", 120, 3, "This month"),
  ] {
    tab.type("What is it?", name)
    tab.type("How many", "{owned}")
    tab.type("Liters each", "{liters}")
    for chip in ["Shelves", last_use] { tab.click(role(:radio, chip)) }
    if name == "Records" {
      tab.click("An accessory for")
      tab.click(role(:option, "Record player"))
    }

    tab.click("Add")
  }

  for target in ["Done", "Storage", "Add storage", "Bookcase", "Save"] { tab.click(target) }
  shelves = css(".outlook h2, .cabinet[data-kind=shelves] :is(strong, small)")
  expect tab.texts(shelves) == ["115 L too much", "133%", "115 L over"]

  tab.click("Decide")
  for (name, verdict) in [("Records", "Keep"), ("Record player", "Sell")] {
    expect tab.texts(css("h1")) == [name]
    tab.click(verdict)
  }

  expect tab.texts(css("h1")) == ["Records"] and tab.is_visible("Consider letting this go too.")
  tab.click("Give away")
  expect tab.texts(css("h1")) == ["Books"] and tab.is_visible("5 L too much")

  tab.click("Split them up")
  tab.type("Number kept", "110")
  for target in ["Rest to give", "Save"] { tab.click(target) }
  expect tab.texts(shelves) == ["Everything fits", "93%", "25 L free"]
  expect tab.texts(css(".totals p"))
    == ["110 kept + 1 to sell + 80 to give + 0 undecided = 191 owned"]

  tab.click("Lists")
  expect tab.texts(css(".paper :is(h2, .what), .unpacking h3")) == [
    "Keep", "110 × Books",
    "Sell", "1 × Record player",
    "Give away", "70 × Records", "10 × Books",
    "Unpacking", "Bookcase", "110 × Books",
  ]
}

test "every screen fits a phone, even with long names and large numbers" {
  set_time_limit(120s)
  name = "Kaffeevollautomat".repeat(4)
  tab = open_with(
    plan_of([item(name, liters: 9999, owned: 9999, set: name)], [space(name, :shelves, 1)])
  )
  tab.resize(360, 740)
  for step in Step.all {
    tab.click(role(:link, step.label))
    expect not tab.overflows_horizontally(css("html"))
  }
}

test "clicking and typing at random breaks nothing" {
  set_time_limit(120s)
  tab = open_tab("/?step={each("decide", "belongings", "storage")}")
  tab.run_random_steps(40)
}

test "an address that names no screen opens Decide" {
  tab = open_tab("/?step=attic")
  expect tab.texts(css("nav [aria-current=page], h1")) == ["Decide", "Film camera"]
}
