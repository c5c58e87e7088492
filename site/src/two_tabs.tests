// Nothing that's done in one tab is lost by way of another.
import test_tabs { BrowserTab, css, open_tab, role }
import ./rules/items { Item }
import ./rules/plan { Plan }
import ./rules/samples { item, pinned, plan_of, space }
import ./rules/spaces { Space }
import ./rules/tally { Shares }
import ./visits { open_with, saved_plan, show, storage_shown }

with test_tabs

test "two tabs share one move, and neither can undo the other's work" {
  (first, second) = (open_tab("/"), open_tab("/"))
  first.click("Sell")
  second.click("Sell")
  expect first.texts(css("h1")) == ["Lens filters"]
  expect first.is_disabled("Undo") and second.is_enabled("Undo")
}

test "an edit doesn't erase a verdict that another tab gave meanwhile" {
  editing = open_with(plan_of([item("Wok")]), "/?step=belongings")
  editing.click("Edit Wok")
  open_tab("/").click("Sell")
  editing.type("What is it?", "Old wok")
  editing.click("Save")
  expect editing.is_visible("1 to sell: change for Old wok")
}

test "a form that was left open doesn't take back another tab's count and sale" {
  here = open_with(plan_of([item("Books", owned: 10)]), "/?step=belongings")
  here.click("Edit Books")

  there = open_tab("/?step=belongings")
  there.click("Edit Books")
  there.type("How many", "40")
  for target in ["Save", "Decide", "Sell"] { there.click(target) }

  here.type("What is it?", "Novels")
  here.click("Save")
  expect here.is_visible("40 to sell: change for Novels")
}

type Entry = typed(field: Text, text: Text) | chosen(Text) | picked(field: Text, option: Text)

fn enter(tab: BrowserTab, entry: Entry) {
  match entry {
    :typed(field, text) => tab.type(field, text)
    :chosen(label) => tab.click(role(:radio, label))
    :picked(field, option) => {
      tab.type(field, option)
      tab.click(role(:option, option))
    }
  }
}

// One entry, which is each in turn, waits in an open form while another tab saves all the rest.
fn entered_in_two_tabs(plan: Plan, address: Str, button: Str, entries: [Entry]) -> Plan {
  own = entries[each(0..entries.size)]
  here = open_with(plan, address)
  here.click(button)
  enter(here, own)

  there = open_tab(address)
  there.click(button)
  for entry in entries {
    if entry != own { enter(there, entry) }
  }

  there.click("Save")

  // The first press is stopped, so that the other tab's changes are seen.
  here.click("Save")
  expect here.has_text(css("dialog"), "this has changed since you opened it")
  here.click("Save")
  saved_plan(here)
}

test "two tabs that correct different parts of an item both have their way" {
  set_time_limit(120s)
  before = plan_of([item("Camera"), item("Lens")])
  after = entered_in_two_tabs(before, "/?step=belongings", "Edit Lens", [
    :typed("What is it?", "Zooms"),
    :typed("How many", "2"),
    :typed("Liters each", "3"),
    :chosen("Drawers"),
    :chosen("Years ago"),
    :picked("An accessory for", "Camera"),
    :typed("Part of a set called", "Kit"),
  ])

  zooms = item(
    "Zooms",
    kind: :drawers,
    liters: 3,
    owned: 2,
    last_use: :years_ago,
    serves: ["Camera"],
    set: "Kit",
  )
  expect after.items.get("Lens") == Item { ..zooms, id: "Lens" }
}

test "two tabs that correct different parts of a space both have their way" {
  set_time_limit(120s)
  before = plan_of([], [space("Shelf", :shelves, 1)])
  after = entered_in_two_tabs(before, "/?step=storage", "Edit Shelf", [
    :typed("Name", "Pantry"),
    :chosen("Kitchen"),
    :typed("Width", "2"),
    :typed("Depth", "3"),
    :typed("Height", "4"),
    :typed("Unit", "in"),
  ])

  expect after.spaces == [
    Space {
      id: "Shelf",
      name: "Pantry",
      kind: :kitchen,
      width: 2,
      depth: 3,
      height: 4,
      unit: :inches,
    },
  ]
}

test "two tabs that give different verdicts in a split both have their way" {
  set_time_limit(120s)
  after = entered_in_two_tabs(plan_of([item("Books", owned: 10)]), "/", "Split them up", [
    :typed("Number kept", "1"),
    :typed("Number to sell", "2"),
    :typed("Number to give", "3"),
    :typed("Number boxed", "4"),
  ])

  expect after.items.get("Books")?.tally.shares == Shares { kept: 1, sold: 2, given: 3, boxed: 4 }
}

test "if two tabs change the same field, the second is asked which to keep" {
  here = open_with(plan_of([item("Books", owned: 10)]))
  there = open_tab("/")
  for (tab, number) in [(here, "3"), (there, "4")] {
    tab.click("Split them up")
    tab.type("Number kept", number)
  }

  there.click("Save")
  (answer, kept) = each(("Keep mine", 3), ("Use theirs", 4))
  for target in ["Save", answer, "Save"] { here.click(target) }
  expect there.is_visible("So far: {kept} kept.")
}

const books = item("Books", owned: 10)

const cupboards = [
  space("Left", :utility, 20), space("Right", :utility, 20), space("Top", :closet, 20),
]

test "two tabs that pin to different spaces both have their way" {
  set_time_limit(120s)
  after = entered_in_two_tabs(plan_of([books], cupboards), "/", "Pin to a space", [
    :typed("Pinned to Left", "1"),
    :typed("Pinned to Right", "2"),
    :typed("Pinned to Top", "3"),
  ])

  expect after.items.get("Books")?.pins == pinned([("Left", 1), ("Right", 2), ("Top", 3)])
}

fn open_pinning(field: Str, number: Str) -> BrowserTab {
  tab = open_with(plan_of([books], cupboards), "/?step=belongings")
  tab.click("Pin Books")
  tab.type(field, number)
  tab
}

fn pin_in_another_tab(field: Str, number: Str) -> BrowserTab {
  tab = open_tab("/?step=belongings")
  tab.click("Pin Books")
  tab.type(field, number)
  for target in ["Save", "Storage"] { tab.click(target) }
  tab
}

test "if two tabs pin to the same space, the second is asked which to keep" {
  here = open_pinning("Pinned to Left", "3")
  there = pin_in_another_tab("Pinned to Left", "4")
  (answer, number) = each(("Keep mine", 3), ("Use theirs", 4))
  for target in ["Save", answer, "Save"] { here.click(target) }
  expect there.texts(css(".pinned")) == ["{number} pinned"]
}

test "two tabs can't pin more between them than are staying" {
  here = open_pinning("Pinned to Left", "7")
  if each(true, false) {
    _ = pin_in_another_tab("Pinned to Right", "4")
  } else {
    show(here, plan_of([item("Books", owned: 10, shares: Shares { sold: 4 })], cupboards))
  }

  expect here.is_visible("That's 1 more than are staying.") and here.is_disabled("Save")
}

test "a form for pins follows the spaces that another tab adds and removes" {
  here = open_pinning("Pinned to Top", "3")
  show(here, plan_of([books], [cupboards[1], cupboards[2], space("New", :kitchen, 5)]))
  expect ["Right", "Top", "New"].map(name => here.value("Pinned to {name}")) == ["", "3", ""]
  expect here.count(css("dialog input")) == 3

  here.click("Save")
  expect here.has_text(css("dialog"), "this has changed since you opened it")
  for target in ["Save", "Storage"] { here.click(target) }
  expect storage_shown(here)[4..8] == ["Top", "3 of 20 L", "3 × Books", "3 pinned"]
}

test "a number for a space that another tab has removed is asked about, and never saved" {
  here = open_pinning("Pinned to Left", "3")
  here.type("Pinned to Top", "2")
  show(here, plan_of([books], cupboards[1..]))
  for target in ["Save", each("Keep mine", "Use theirs"), "Save"] { here.click(target) }
  expect saved_plan(here).items.get("Books")?.pins == pinned([("Top", 2)])
}

test "a form for pins closes if another tab removes its item" {
  here = open_pinning("Pinned to Left", "3")
  show(here, plan_of([item("Wok")], cupboards))
  expect not here.is_visible(css("dialog"))
}

test "a correction that was left open doesn't take back another tab's pins" {
  here = open_with(plan_of([books], cupboards), "/?step=belongings")
  here.click("Edit Books")
  here.type("What is it?", "Novels")
  there = pin_in_another_tab("Pinned to Top", "10")
  here.click("Save")
  expect storage_shown(there)[4..] == ["Top", "10 of 20 L", "10 × Novels", "10 pinned"]
}
