// Nothing that's done in one tab is lost by way of another.
import json { Json }
import test_tabs { BrowserTab, css, open_tab, role }
import ./rules/items { Item }
import ./rules/plan { Plan }
import ./rules/samples { plan_of, room, thing }
import ./rules/spaces { Space }
import ./rules/tally { Shares }
import ./visits { open_with }

with test_tabs

test "a form that was left open doesn't take back another tab's count and sale" {
  here = open_with(plan_of([thing("Books", owned: 10)]), "/?step=belongings")
  here.click("Edit Books")

  there = open_tab("/?step=belongings")
  there.click("Edit Books")
  there.type("How many", "40")
  for target in ["Save", "Decide", "Sell"] { there.click(target) }

  here.type("What is it?", "Novels")
  here.click("Save")
  expect here.is_visible("40 to sell: change for Novels")
}

type Entry = typed(field: Text, text: Text) | chosen(Text) | picked(field: Text, option: Text)

fn enter(tab: BrowserTab, entry: Entry) {
  match entry {
    :typed(field, text) => tab.type(field, text)
    :chosen(label) => tab.click(role(:radio, label))
    :picked(field, option) => {
      tab.type(field, option)
      tab.click(role(:option, option))
    }
  }
}

data Saved { plan: Plan }
Saved is Json

// One entry, which is each in turn, waits in an open form while another tab saves all the rest.
fn entered_in_two_tabs(plan: Plan, address: Str, button: Str, entries: [Entry]) -> Plan {
  own = entries[each(0..entries.size)]
  here = open_with(plan, address)
  here.click(button)
  enter(here, own)

  there = open_tab(address)
  there.click(button)
  for entry in entries {
    if entry != own { enter(there, entry) }
  }

  there.click("Save")

  // The first press is stopped, so that the other tab's changes are seen.
  here.click("Save")
  expect here.has_text(css("dialog"), "this has changed since you opened it")
  here.click("Save")
  json.decode<Saved>(here.stored(:unsent, "move") else "").plan
}

test "two tabs that correct different parts of a belonging both have their way" {
  set_time_limit(120s)
  before = plan_of([thing("Camera"), thing("Lens")])
  after = entered_in_two_tabs(before, "/?step=belongings", "Edit Lens", [
    :typed("What is it?", "Zooms"),
    :typed("How many", "2"),
    :typed("Liters each", "3"),
    :chosen("Drawers"),
    :chosen("Years ago"),
    :picked("An accessory for", "Camera"),
    :typed("Part of a set called", "Kit"),
  ])

  zooms = thing(
    "Zooms",
    kind: :drawers,
    liters: 3,
    owned: 2,
    last_use: :years_ago,
    serves: ["Camera"],
    set: "Kit",
  )
  expect after.items.get("Lens") == Item { ..zooms, id: "Lens" }
}

test "two tabs that correct different parts of a space both have their way" {
  set_time_limit(120s)
  before = plan_of([], [room("Shelf", :shelves, 1)])
  after = entered_in_two_tabs(before, "/?step=storage", "Edit Shelf", [
    :typed("Name", "Pantry"),
    :chosen("Kitchen"),
    :typed("Width", "2"),
    :typed("Depth", "3"),
    :typed("Height", "4"),
    :typed("Unit", "in"),
  ])

  expect after.spaces == [
    Space {
      id: "Shelf",
      name: "Pantry",
      kind: :kitchen,
      width: 2,
      depth: 3,
      height: 4,
      unit: :inches,
    },
  ]
}

test "two tabs that give different verdicts in a split both have their way" {
  set_time_limit(120s)
  after = entered_in_two_tabs(plan_of([thing("Books", owned: 10)]), "/", "Split them up", [
    :typed("Number kept", "1"),
    :typed("Number to sell", "2"),
    :typed("Number to give", "3"),
    :typed("Number boxed", "4"),
  ])

  expect after.items.get("Books")?.tally.shares == Shares { kept: 1, sold: 2, given: 3, boxed: 4 }
}

test "if two tabs change the same field, the second is asked which to keep" {
  here = open_with(plan_of([thing("Books", owned: 10)]))
  there = open_tab("/")
  for (tab, number) in [(here, "3"), (there, "4")] {
    tab.click("Split them up")
    tab.type("Number kept", number)
  }

  there.click("Save")
  (answer, kept) = each(("Keep mine", 3), ("Use theirs", 4))
  for target in ["Save", answer, "Save"] { here.click(target) }
  expect there.is_visible("So far: {kept} kept.")
}
