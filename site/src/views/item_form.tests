import test_tabs { css, role }
import ../rules/samples { item, plan_of }
import ../rules/tally { Shares }
import ../visits { open_with }

with test_tabs

test "a camera and its lenses are listed one after the other" {
  set_time_limit(120s)
  tab = open_with(plan_of([]), "/?step=belongings")
  tab.click("Add belongings")
  tab.type("What is it?", "cam")
  tab.click(role(:option, "Camera"))
  tab.click("Can't remember")
  tab.type("Part of a set called", "Kit")
  tab.click("Add")
  expect tab.is_visible("Added Camera.") and tab.is_focused("What is it?")
  expect ["Shoebox", "Shelves", "This year"].all(chip => tab.is_checked(role(:radio, chip)))

  tab.type("What is it?", " Zooms ")
  tab.type("How many", "2")
  tab.click("Backpack")
  tab.click("Drawers")
  tab.type("An accessory for", "ca")
  tab.click(role(:option, "Camera"))
  tab.click("Add")
  tab.click("Add")
  tab.click("Done")
  expect tab.texts(css("tbody :is(strong, small)"))
    == ["Camera", "Part of Kit", "Zooms", "Serves Camera"]
  cells = tab.texts(css("tbody td"))
  expect cells[1..5] == ["Shelves", "1", "8 L", "Can't remember"]
  expect cells[8..12] == ["Drawers", "2", "40 L", "This year"]
}

test "an edit keeps what it doesn't touch, and warns before it takes verdicts back" {
  lenses = item(
    "Lenses",
    liters: 2,
    owned: 5,
    shares: Shares { kept: 3, sold: 1 },
    serves: ["Camera"],
    set: "Kit",
  )
  tab = open_with(plan_of([item("Camera"), lenses]), "/?step=belongings")
  tab.click("Edit Lenses")
  expect tab.is_checked(role(:radio, "Shelves")) and tab.is_checked(role(:radio, "This year"))
  (owned, verdicts) = each((4, "3 kept, 1 to sell"), (3, "3 in the queue"))
  tab.type("How many", "{owned}")
  expect tab.is_visible(css("dialog .alert")) == (owned == 3)
  tab.click("Save")
  expect tab.texts(css("tbody td"))[8..13]
    == ["Shelves", "{owned}", "{owned * 2} L", "This year", verdicts]
  expect tab.texts(css("tbody small")) == ["Serves Camera · Part of Kit"]
}

test "a pot joins the cups' set however its name is spaced, and selling it gets a warning" {
  set_time_limit(120s)
  (typed, set_name) = each(
    ("tea  things", "Tea things"),
    ("tea\u{a0}things", "Tea things"),
    ("tea things\u{200b}", "Tea things"),
    ("Teathings", "Teathings"),
  )
  cups = item("Cups", owned: 4, shares: Shares { kept: 4 }, set: "Tea things")
  tab = open_with(plan_of([cups]), "/?step=belongings")
  tab.click("Add belongings")
  tab.type("What is it?", "Pot")
  tab.type("Part of a set called", typed)
  for target in ["Add", "Done"] { tab.click(target) }
  expect tab.texts(css("tbody small")) == ["Part of Tea things", "Part of {set_name}"]

  tab.click("Decide")
  for verdict in ["sell", "give"] {
    expect tab.is_visible(css("[data-verdict={verdict}] small", text: "Breaks the set"))
      == (set_name == "Tea things")
  }
}

test "an item with no name or a bad number isn't saved" {
  set_time_limit(120s)
  tab = open_with(plan_of([item("Wok")]), "/?step=belongings")
  tab.click("Edit Wok")
  (field, text) =
    each(("What is it?", " "), ("How many", "0"), ("How many", "1.5"), ("Liters each", ""))
  tab.type(field, text)
  tab.click("Save")
  tab.click("Cancel")
  expect tab.is_disabled("Undo")
}

test "a name that doesn't show is refused with the reason, until it's corrected" {
  set_time_limit(120s)
  tab = open_with(plan_of([item("Wok")]), "/?step=belongings")
  tab.click("Edit Wok")
  tab.type("What is it?", "\u{200b}")
  tab.click("Save")
  expect tab.texts(css(".field-error")) == ["Enter a name."]
  tab.type("What is it?", "Old wok")
  tab.type("Part of a set called", "\u{200b}")
  tab.click("Save")
  expect tab.texts(css("tbody :is(strong, small)")) == ["Old wok"]
}

test "a camera that's typed but not picked isn't dropped from its accessory" {
  set_time_limit(120s)
  tab = open_with(plan_of([item("Camera")]), "/?step=belongings")
  tab.click("Add belongings")
  tab.type("An accessory for", "Camera")
  tab.type("What is it?", "Flash")
  tab.click("Add")
  expect tab.texts(css("tbody strong")) == ["Camera"]
  expect tab.is_visible("Pick it from the list, or clear this field.")

  tab.click("An accessory for")
  tab.click(role(:option, "Camera"))
  tab.click("Add")
  expect tab.texts(css("tbody :is(strong, small)")) == ["Camera", "Flash", "Serves Camera"]
}

test "nothing is saved while any text is left in the field for what's served" {
  set_time_limit(120s)
  listed = [item("Camera"), item("Telescope"), item("Tripod", serves: ["Camera"])]
  tab = open_with(plan_of(listed), "/?step=belongings")
  tab.click(each("Add belongings", "Edit Tripod"))
  tab.type("What is it?", "Monopod")

  // Without its telescope, the tripod would be suggested for removal as soon as the camera went.
  for text in ["Telescope", "tele", "Camera", "Drone"] {
    tab.type("An accessory for", text)
    tab.press_in("How many", "enter")
    expect tab.texts(css("tbody strong")) == ["Camera", "Telescope", "Tripod"]
  }

  tab.type("An accessory for", " ")
  tab.press_in("How many", "enter")
  expect tab.texts(css("tbody strong")).has("Monopod")
}
