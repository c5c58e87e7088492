import test_tabs { BrowserTab, css }
import ../rules/samples { item, plan_of, space }
import ../rules/tally { Shares }
import ../visits { change_verdicts, open_with }

with test_tabs

fn keep_plates() -> BrowserTab {
  china = [
    item("Plates", liters: 3, owned: 6, set: "China"),
    item("Teapot", liters: 8, set: "China"),
    item("Cups", owned: 4, set: "China"),
  ]
  tab = open_with(plan_of(china, [space("Shelf", :shelves, 100)]))
  expect not tab.is_visible("Breaks the set")
  tab.press("k")
  tab
}

fn warned_verdicts(tab: BrowserTab) -> List<Verdict> {
  Verdict.all.filter(
    verdict => tab.is_visible(css("[data-verdict={verdict.name}] small", text: "Breaks the set"))
  )
}

test "the verdicts that would break a set say so" {
  tab = keep_plates()
  expect tab.is_visible("It's part of China, with Plates and Cups.")
  expect warned_verdicts(tab) == [:sell, :give] and tab.count(css(".verdicts small")) == 2
}

test "a broken set holds up the queue until the split is accepted" {
  tab = keep_plates()
  tab.press("s")
  tab.press("s")
  expect tab.texts(css(".broken-set :is(h1, small)"))
    == ["China", "6 kept", "1 to sell", "4 in the queue"]
  tab.click("Split it anyway")
  expect tab.texts(css("h1")) == ["Cups"]
}

test "a broken set can be sent to one place" {
  tab = keep_plates()
  tab.press("s")
  (button, outcome, free) =
    each(("Keep all", "kept", 70), ("Sell all", "to sell", 100), ("Give all", "to give", 100))
  tab.click(button)
  expect tab.is_visible("All of China: {outcome}.") and tab.is_visible("{free} L free")
}

test "keeping all of a set is the answer for its stranded pieces, until they're stranded again" {
  set_time_limit(120s)
  lenses = ["Wide lens", "Long lens"].map(name => item(name, serves: ["Camera"], set: "Lens kit"))
  camera = item("Camera", last_use: :forgotten)
  tab = open_with(plan_of([camera] + lenses, [space("Bookcase", :shelves, 100)]))
  for key in ["s", "k", "s"] { tab.press(key) }
  tab.click("Keep all")
  for _ in 0..2 {
    expect tab.is_visible("That was the last one")
    expect tab.texts(css(".totals strong")) == ["2", "1", "0", "0", "3"]
    tab.reload()
  }

  change_verdicts(tab, "Camera", Shares { kept: 1 })
  change_verdicts(tab, "Camera", Shares { sold: 1 })
  tab.click("Decide")
  for name in ["Wide lens", "Long lens"] {
    expect tab.texts(css("h1")) == [name] and tab.is_visible(css(".suggestion"))
    tab.press("k")
  }
}

test "a split that was accepted in one round holds up the queue again in the next" {
  (key, next_round) = each(("k", "Go through Shelves again"), ("b", "Open the boxes"))
  tab = open_with(plan_of([item("Plates", owned: 6, set: "China"), item("Teapot", set: "China")]))
  tab.press(key)
  tab.press("s")
  tab.click("Split it anyway")
  tab.click(next_round)
  expect tab.is_visible(css("[data-verdict=give] small"))
  tab.press("g")
  expect tab.texts(css(".broken-set :is(h1, small)")) == ["China", "6 to give", "1 to sell"]
}

test "a double click settles one broken set, and leaves the next to be seen" {
  set_time_limit(120s)
  parted = Shares { kept: 1, sold: 1 }
  tab = open_with(
    plan_of(["China", "Chess"].map(name => item(name, owned: 2, shares: parted, set: name)))
  )
  tab.set_reduced_motion(true)
  tab.double_click(each("Sell all", "Split it anyway"))
  expect tab.texts(css(".broken-set h1")) == ["Chess"]
}

test "one item can be a whole set, which a split and then a verdict break" {
  set_time_limit(120s)
  chess = item("Chess pieces", owned: 32, set: "Chess")
  tab = open_with(plan_of([chess], [space("Shelf", :shelves, 100)]))
  expect tab.is_visible("It's the set Chess.") and not tab.is_visible("Breaks the set")

  tab.click("Split them up")
  tab.type("Number kept", "30")
  tab.click("Save")
  expect tab.is_visible("2 of 32") and warned_verdicts(tab) == [:sell, :give]

  tab.press("g")
  expect tab.texts(css(".broken-set :is(h1, small)")) == ["Chess", "30 kept, 2 to give"]
  tab.click("Sell all")
  expect tab.texts(css(".totals p")) == ["0 kept + 32 to sell + 0 to give + 0 undecided = 32 owned"]
}
