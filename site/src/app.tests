import test_tabs { css, open_tab, role }
import ./rules/samples { item, plan_of, space }
import ./visits { open_with }

with test_tabs

test "each key gives its verdict, which can be undone and redone" {
  tab = open_tab("/")
  (key, outcome) = each(("k", "kept"), ("s", "to sell"), ("g", "to give"), ("b", "boxed"))
  tab.press(key)
  expect tab.is_visible("Film camera: {outcome}.")
  next = tab.texts(css("h1"))

  tab.click("Undo that")
  expect tab.texts(css("h1")) == ["Film camera"] and tab.is_disabled("Undo")
  tab.click("Redo")
  expect tab.texts(css("h1")) == next
  tab.press("ctrl+z")
  expect tab.texts(css("h1")) == ["Film camera"]
}

test "Undo goes back 100 steps, and is forgotten at a reload" {
  set_time_limit(120s)
  tab = open_with(plan_of(List.filled_by(102, i => item("Item {i + 1}"))))
  for _ in 0..101 { tab.press("k") }
  for _ in 0..100 { tab.press("ctrl+z") }
  expect tab.texts(css("h1")) == ["Item 2"] and tab.is_disabled("Undo")

  tab.click("Redo")
  expect tab.is_enabled("Undo") and tab.is_enabled("Redo")
  tab.reload()
  expect tab.texts(css("h1")) == ["Item 3"] and tab.is_disabled("Undo") and tab.is_disabled("Redo")
}

test "a key that's held down gives one verdict" {
  tab = open_tab("/")
  tab.key_down("s")
  tab.key_repeat("s")
  tab.key_up("s")
  expect tab.texts(css("h1")) == ["Camera lenses"]
}

test "someone goes from an empty page to a finished list" {
  set_time_limit(120s)
  tab = open_tab("/")
  tab.click("Start my own")
  tab.click("Add belongings")
  tab.type("What is it?", "Quilts")
  tab.type("How many", "12")
  for target in ["Suitcase", "Add", "Done", "Next, your storage"] { tab.click(target) }
  for target in ["Add storage", "Wardrobe", "Save", "Next, decide what stays"] { tab.click(target) }
  expect tab.texts(css(".outlook h2")) == ["260 L too much"]

  tab.click("Split them up")
  tab.type("Number kept", "9")
  tab.click("Rest to give")
  tab.click("Save")
  expect tab.texts(css(".outlook h2")) == ["Everything fits"]
  tab.click("See your lists")
  expect tab.texts(css(".paper :is(h2, .what)"))
    == ["Keep", "9 × Quilts", "Give away", "3 × Quilts", "Unpacking", "9 × Quilts"]
}

test "every screen fits a phone, even with long names and large numbers" {
  set_time_limit(120s)
  name = "Kaffeevollautomat".repeat(4)
  tab = open_with(
    plan_of([item(name, liters: 9999, owned: 9999, set: name)], [space(name, :shelves, 1)])
  )
  tab.resize(360, 740)
  for step in Step.all {
    tab.click(role(:link, step.label))
    expect not tab.overflows_horizontally(css("html"))
  }
}

test "clicking and typing at random breaks nothing" {
  set_time_limit(120s)
  tab = open_tab("/?step={each("decide", "belongings", "storage")}")
  tab.run_random_steps(40)
}

test "an address that names no screen opens Decide" {
  tab = open_tab("/?step=attic")
  expect tab.texts(css("nav [aria-current=page], h1")) == ["Decide", "Film camera"]
}
