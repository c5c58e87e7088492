// A backup or a saved move may have been edited by hand, into something that no form would save.
import test_tabs { BrowserTab, css, open_tab, role }
import ./rules/items { Item }
import ./rules/samples { handwritten, item, pinned, plan_of, saved_text, space }
import ./rules/tally { Shares }
import ./visits { download_backup, open_backup }

with test_tabs

fn camera_and_china() -> List<Item> {
  [
    item("Camera", shares: Shares { sold: 1 }),
    item("Lens", shares: Shares { kept: 1 }, serves: ["Camera", "Lens", "Drone"]),
    item("Plates", shares: Shares { kept: 1 }, set: "China"),
    item("Cups", shares: Shares { sold: 1 }, set: "china"),
  ]
}

test "a backup that was edited by hand hides neither a broken set nor a stranded lens" {
  tab = open_tab("/")
  open_backup(tab, handwritten(camera_and_china()))
  expect tab.texts(css(".broken-set :is(h1, small)")) == ["China", "1 kept", "1 to sell"]
  tab.click("Split it anyway")
  expect tab.texts(css("h1")) == ["Lens"]
  expect tab.has_text(css(".suggestion"), "everything it serves: Camera.")
}

type Name = a | b | c | d | unlisted
type Few = Int where 0 <= it <= 2

table Spelling | text: Str {
  capital      | "Café set"
  lower        | "café set"
  padded       | " CAFÉ SET "
  another      | "Cafe set"
  spaced       | "Café\u{a0} set"
  empty        | ""
  unseen       | " \u{200b}"
}

data Sketch { kept: Few, sold: Few, boxed: Few, serves: [Name?; 3], set: Spelling? }

test "a backup or a saved move opens as if each item in it had been entered in the form" (
  sketches: [Sketch; 4],
  is_backup: Bool,
) {
  set_time_limit(120s)
  listed = List.filled_by(sketches.size, i => {
    sketch = sketches[i]
    item(
      Name.all[i].name,
      owned: 6,
      shares: Shares { kept: sketch.kept, sold: sketch.sold, boxed: sketch.boxed },
      serves: sketch.serves.filter_map(served => served.map(it => "{it.name}")),
      set: sketch.set.map(it => "{it.text}"),
    )
  })

  tab = open_tab("/")
  if is_backup {
    open_backup(tab, handwritten(listed))
  } else {
    tab.store(:unsent, "move", handwritten(listed))
  }

  opened = download_backup(tab)

  // Each is entered twice, so that it can serve one that's listed after it.
  expect opened == saved_text(plan_of(listed + listed))
}

test "the answers in a hand-edited file stand, under either spelling of the set" {
  answers = `"kept_anyway":["Lens"],"split_anyway":["` + each("China", "china") + `"],"spaces"`
  tab = open_tab("/")
  open_backup(tab, handwritten(camera_and_china()).replace(`"spaces"`, answers))
  expect tab.texts(css("h1")) == ["One more round"]
}

fn open_file(text: Str) -> BrowserTab {
  tab = open_tab("/")
  if each(true, false) { open_backup(tab, text) } else { tab.store(:unsent, "move", text) }
  tab
}

fn grandmas_china() -> Text {
  handwritten([
    item("Cups", owned: 4, shares: Shares { kept: 4 }, set: "Grandma's china"),
    item("Pot", shares: Shares { sold: 1 }, set: "Grandma’s china"),
  ])
}

test "a curly apostrophe doesn't hide a broken set" {
  expect open_file(grandmas_china()).texts(css(".broken-set :is(h1, small)"))
    == ["Grandma's china", "4 kept", "1 to sell"]
}

test "a split that was accepted with either apostrophe stands" {
  answer = `"split_anyway":["` + each("Grandma's china", "Grandma’s china") + `"],"spaces"`
  expect open_file(grandmas_china().replace(`"spaces"`, answer)).is_visible(css(".finished"))
}

test "items whose set name is blank are in no set" {
  blank = each("", "  ", "\u{200b}")
  tab = open_file(handwritten([
    item("Plates", owned: 4, shares: Shares { kept: 4 }, set: blank),
    item("Skis", shares: Shares { sold: 1 }, set: blank),
  ]))
  expect tab.is_visible(css(".finished"))
  expect tab.texts(css(".totals strong")) == ["4", "1", "0", "0", "5"]
  for step in ["Belongings", "Lists"] {
    tab.click(role(:link, step))
    expect not tab.screen().contains("Part of") and not tab.screen().contains("Set split up")
  }
}

test "a blank name is read as Unnamed, and a camera that's served twice counts once" {
  listed = [
    item("Camera", shares: Shares { sold: 1 }),
    item("Lens", serves: ["Camera", "Camera"]),
    item("  "),
  ]
  tab = open_file(handwritten(listed, spaces: [space("  ", :shelves, 10)]))
  expect tab.has_text(css(".suggestion"), "You're parting with everything it serves: Camera.")
  tab.click("Belongings")
  expect tab.texts(css("tbody strong")) == ["Camera", "Lens", "Unnamed"]
  tab.click("Storage")
  expect tab.texts(css(".space h2")) == ["Unnamed"]
}

test "saving a form unchanged leaves nothing to undo, even in a move that had to be tidied" {
  tab = open_tab("/?step=storage")
  tab.store(:unsent, "move", handwritten([], spaces: [space("  ", :shelves, 10)]))
  for target in ["Edit Unnamed", "Save"] { tab.click(target) }
  expect not tab.is_visible(css("dialog")) and tab.is_disabled("Undo")
}

fn towels_file(pins: [(Str, Size)]) -> Text {
  shares = Shares { kept: 5, given: 5 }
  handwritten(
    [item("Towels", kind: :drawers, liters: 5, owned: 10, shares: shares, pins: pinned(pins))],
    spaces: [space("Dresser", :drawers, 50), space("Chest", :utility, 50)],
  )
}

test "pins to an unlisted space are dropped, and then the excess comes off the last space" {
  text = towels_file([("Shed", 2), ("Chest", each(4, 10_000)), ("Dresser", 3)])
  opened = download_backup(open_file(text))
  expect opened.contains(`"pins":{"Dresser":3,"Chest":2}`)
  expect opened.contains(`"shares":{"kept":5,"sold":0,"given":5,"boxed":0}`)
}

test "a backup with a negative pin is refused" {
  tab = open_tab("/")
  open_backup(tab, towels_file([("Chest", 4)]).replace(`"Chest":4`, `"Chest":-4`))
  expect tab.has_text(css("dialog .alert"), "nothing has changed")
}

test "a move that was saved before there were pins opens with none" {
  older = towels_file([]).replace(`,"pins":{}`, "")
  tab = open_tab("/")
  tab.store(:unsent, "move", older)
  expect not older.contains("pins") and download_backup(tab).contains(`"pins":{}`)
  expect tab.texts(css(".cabinet[data-kind=drawers] strong")) == ["50%"]
}
