// Whole stories of letting an item go with its accessories, with figures worked out by hand.
import test_tabs { BrowserTab, css, open_tab }
import ./rules/items { Item }
import ./rules/plan { Plan }
import ./rules/samples { item, pinned, plan_of, space }
import ./rules/tally { Shares }
import ./visits { open_with, percentages, show, storage_shown }

with test_tabs

fn camera_kit(lenses: Shares = Shares {}, filters: Shares = Shares {}) -> Plan {
  plan_of(
    [
      item("Camera", liters: 12, last_use: :forgotten),
      item("Lenses", liters: 3, owned: 3, shares: lenses, serves: ["Camera"]),
      item("Filters", owned: 4, shares: filters, serves: ["Lenses"]),
      item("Vase", liters: 15),
    ],
    [space("Bookcase", :shelves, 100)],
  )
}

// The card's item, and then all that it says of taking accessories along.
fn card(tab: BrowserTab) -> List<Text> { tab.texts(css("h1, .together :is(p, button)")) }

fn offer(item: Str, along: Str) -> List<Text> {
  [item, "{along} could go along with it.", "Sell with accessories", "Give with accessories"]
}

fn totals(tab: BrowserTab) -> Text { tab.texts(css(".totals p"))[0] }

fn sheet(tab: BrowserTab, verdict: Str) -> List<Text> {
  tab.texts(css(".paper[data-verdict={verdict}] .what"))
}

test "one click sells the camera, its lenses and their filters, and one Undo brings them back" {
  tab = open_with(camera_kit())
  expect percentages(tab) == ["None", "40%", "None", "None", "None"]
  expect card(tab) == offer("Camera", "Lenses and Filters")
  tab.click("Sell with accessories")
  expect tab.is_visible("Camera, Lenses and Filters: to sell.")
  expect totals(tab) == "0 kept + 8 to sell + 0 to give + 1 undecided = 9 owned"
  expect percentages(tab) == ["None", "15%", "None", "None", "None"] and card(tab) == ["Vase"]

  tab.press("ctrl+z")
  expect totals(tab) == "0 kept + 0 to sell + 0 to give + 9 undecided = 9 owned"
  expect tab.is_visible("3 more in the queue") and tab.is_disabled("Undo")
}

test "kept and boxed accessories go along, and one that's to give stays so" {
  tab = open_with(camera_kit(lenses: Shares { kept: 1, boxed: 1, given: 1 }, filters: Shares {
    kept: 4,
  }))

  for target in ["Sell with accessories", "Lists"] { tab.click(target) }
  expect sheet(tab, "sell") == ["1 × Camera", "2 × Lenses", "4 × Filters"]
  expect sheet(tab, "give") == ["1 × Lenses"]
  expect sheet(tab, "keep").is_empty() and sheet(tab, "box").is_empty()

  tab.click("Undo")
  expect sheet(tab, "keep") == ["1 × Lenses", "4 × Filters"] and sheet(tab, "box") == ["1 × Lenses"]
  expect sheet(tab, "sell").is_empty() and sheet(tab, "give") == ["1 × Lenses"]
}

test "S sells only the camera, and its lenses can then take their filters along" {
  tab = open_with(camera_kit())
  tab.press("s")
  expect totals(tab) == "0 kept + 1 to sell + 0 to give + 8 undecided = 9 owned"
  expect tab.is_visible("Consider letting this go too.") and card(tab) == offer("Lenses", "Filters")
  tab.click("Give with accessories")
  expect tab.is_visible("Lenses and Filters: to give.") and card(tab) == ["Vase"]
  expect totals(tab) == "0 kept + 1 to sell + 7 to give + 1 undecided = 9 owned"
}

test "an accessory that's all to give isn't named" {
  filters = Shares { given: 4 }
  expect card(open_with(camera_kit(filters: filters))) == offer("Camera", "Lenses")
  expect card(open_with(camera_kit(lenses: Shares { given: 3 }, filters: filters))) == ["Camera"]
}

test "a double click gives one lot away, and Undo brings back its pins" {
  var plan = camera_kit()
  plan.put_space(space("Dresser", :drawers, 20))
  expect plan.pin("Lenses", pinned([("Dresser", 2)]))
  tab = open_with(plan)
  expect percentages(tab) == ["None", "34%", "None", "30%", "None"]
  tab.double_click("Give with accessories")
  expect totals(tab) == "0 kept + 0 to sell + 8 to give + 1 undecided = 9 owned"
  expect card(tab) == ["Vase"]
  tab.click("Storage")
  expect storage_shown(tab) == ["Bookcase", "15 of 100 L", "1 × Vase", "Dresser", "0 of 20 L"]

  tab.click("Undo")
  expect storage_shown(tab) == [
    "Bookcase", "34 of 100 L", "1 × Vase", "1 × Camera", "1 × Lenses", "4 × Filters",
    "Dresser", "6 of 20 L", "2 × Lenses", "2 pinned",
  ]
}

test "taking the warmer along breaks its set, which then comes up" {
  (kept, set) = (Shares { kept: 1 }, "Tea things")
  listed = [
    item("Teapot", kind: :kitchen, liters: 4),
    item("Warmer", kind: :kitchen, liters: 2, shares: kept, serves: ["Teapot"], set: set),
    item("Cups", kind: :kitchen, owned: 4, shares: Shares { kept: 4 }, set: set),
  ]
  tab = open_with(plan_of(listed, [space("Cupboard", :kitchen, 100)]))
  expect tab.texts(css(".together button small")) == ["Breaks the set", "Breaks the set"]
  expect tab.count(css(".verdicts small")) == 0
  tab.click(css(".together [data-verdict=sell]"))
  expect tab.texts(css(".broken-set :is(h1, small)")) == ["Tea things", "1 to sell", "4 kept"]
}

test "the tripod is left for the telescope, and comes up next" {
  tab = open_tab("/")
  expect card(tab) == offer("Film camera", "Camera lenses and Lens filters")
  tab.click("Sell with accessories")
  expect card(tab) == ["Tripod"]
  expect tab.is_visible("You're parting with Film camera, but this still serves Telescope.")
}

test "an accessory that another tab has just added wasn't named, and so doesn't go" {
  var plan = camera_kit()
  tab = open_with(plan)
  plan.put_item(item("Strap", serves: ["Camera"]))
  show(tab, plan, is_heard: false)
  tab.click("Sell with accessories")
  expect totals(tab) == "0 kept + 8 to sell + 0 to give + 2 undecided = 10 owned"
  expect card(tab) == ["Strap"] and tab.is_visible("Consider letting this go too.")
}

test "on a phone, the four verdicts are where they'd be with nothing to take along" {
  var plan = camera_kit()
  tab = open_with(plan)
  tab.resize(360, 740)
  expect tab.is_visible("Sell with accessories") and not tab.overflows_horizontally(css("html"))
  verdicts = tab.bounding_box(css(".verdicts"))

  plan.put_item(item("Lenses", liters: 3, owned: 3, serves: ["Camera", "Vase"]))
  show(tab, plan)
  expect card(tab) == ["Camera"] and tab.bounding_box(css(".verdicts")) == verdicts
}

fn camera_and_then(others: [Item]) -> Plan {
  plan_of([item("Camera", last_use: :forgotten), item("Lens", serves: ["Camera"])] + others, [
    space("Bookcase", :shelves, 100),
  ])
}

fn skis() -> List<Item> { [item("Skis", liters: 9), item("Boots", serves: ["Skis"])] }

// That may be the next lot's button, "Undo that", or a button that opens a form.
test "the second half of a double click does nothing, whatever has come under the pointer" {
  set_time_limit(120s)
  (others, next) = each((skis(), "Skis"), ([item("Vases", owned: 2)].list(), "Vases"))
  tab = open_with(camera_and_then(others))
  tab.set_reduced_motion(true)
  tab.resize(each(360, 1280), 1000)
  for y in [4.0, 22.0, 40.0] {
    tab.point_at("Give with accessories", 20.0, y)
    tab.double_click("Give with accessories")
    expect tab.texts(css("h1")) == [next] and not tab.is_visible(css("dialog"))
    tab.click("Undo")
    expect tab.is_disabled("Undo")
  }
}

test "Enter that's held down lets one lot go" {
  tab = open_with(camera_and_then(skis()))
  tab.focus("Sell with accessories")
  tab.key_down("enter")
  tab.key_repeat("enter")
  tab.key_up("enter")
  expect card(tab) == offer("Skis", "Boots")
}
