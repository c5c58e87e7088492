import test_tabs { BrowserTab, css, open_tab, role, wait }
import ../rules/samples { item, plan_of }
import ../rules/tally { Shares }
import ../visits { open_with }

with test_tabs

fn open_belongings() -> BrowserTab {
  open_with(
    plan_of([
      item("Camera", liters: 9, shares: Shares { kept: 1 }, last_use: :forgotten),
      item("Lenses", kind: :drawers, liters: 2, owned: 3, shares: Shares { kept: 2 }, serves: [
        "Camera",
      ]),
      item("Wok", kind: :kitchen, liters: 20, last_use: :this_week),
    ]),
    "/?step=belongings",
  )
}

test "the table shows each item's figures, and sorts by how recently it was used" {
  tab = open_belongings()
  cells = tab.texts(css("tbody td"))
  expect cells[8..13] == ["Drawers", "3", "6 L", "This year", "2 kept, 1 in the queue"]
  expect tab.texts(css("tbody small")) == ["Serves Camera"]
  tab.click(css("th button", text: "Last used"))
  expect tab.texts(css("tbody strong")) == ["Wok", "Lenses", "Camera"]
}

test "a verdict that's changed in the table strands an accessory too" {
  tab = open_belongings()
  tab.click("1 kept: change for Camera")
  tab.click("All to give")
  tab.click("Save")
  expect tab.texts(css("tbody .badge")) == ["Nothing left to serve"]
  tab.click(role(:link, "Decide"))
  expect tab.texts(css("h1")) == ["Lenses"] and tab.is_visible(css(".suggestion"))
}

test "removing a camera from the list doesn't strand its lenses" {
  tab = open_belongings()
  tab.click("Remove Camera")
  expect tab.texts(css("tbody :is(strong, small, .badge)")) == ["Lenses", "Wok"]
  tab.click("Put it back")
  expect tab.is_visible("Serves Camera")
}

test "the offer to put something back goes once anything else has changed" {
  tab = open_belongings()
  tab.click("Remove Wok")
  expect tab.is_visible("Put it back")
  tab.click("1 kept: change for Camera")
  tab.click("All boxed")
  tab.click("Save")
  expect not tab.is_visible("Put it back")
}

test "a search finds items by their names, what they serve and their sets" {
  tab = open_tab("/?step=belongings")
  (words, found) = each<(Str, List<Text>)>(
    ("camera", ["Camera lenses", "Film camera", "Lens filters", "Tripod"]),
    ("china", ["Gilt dinner plates", "Soup tureen", "Teacups"]),
  )
  tab.type(css("input[type=search]"), words)
  wait(1s)
  expect tab.texts(css("tbody strong")) == found
}
