import test_tabs { BrowserTab, css, open_tab, role }
import ../rules/samples { item, plan_of, saved_text, space }
import ../visits { download_backup, open_backup, open_with }

with test_tabs

test "the untouched example gives way without a question" {
  tab = open_tab("/")
  tab.click("Start my own")
  tab.reload()
  expect tab.texts(css("h1")) == ["Belongings"] and tab.is_visible(css(".empty"))
  expect not tab.is_visible("Start my own")

  tab.click("More")
  tab.click("Load the example")
  expect tab.is_visible("Edit Bread maker")
}

test "work is replaced only after a yes, and Undo brings it back" {
  tab = open_tab("/")
  tab.click("Sell")
  tab.click("Start my own")
  tab.click("Cancel")
  expect tab.texts(css("h1")) == ["Camera lenses"]

  tab.click("Start my own")
  tab.click("Replace")
  expect tab.is_visible(css(".empty"))
  tab.click("Undo")
  expect tab.is_visible("1 to sell: change for Film camera")
}

test "the menu asks before it replaces even one item or one space" {
  tab = open_with(each(plan_of([item("Wok")]), plan_of([], [space("Shelf", :shelves, 10)])))
  saved = tab.stored(:unsent, "move")
  tab.click("More")
  tab.click(each("Load the example", "Start afresh"))
  expect tab.is_visible("Replace this move?")
  tab.click("Cancel")
  expect tab.stored(:unsent, "move") == saved
}

fn lamp_backup() -> Text { saved_text(plan_of([item("Lamp")])) }

fn listed(tab: BrowserTab) -> List<Text> { tab.texts(css("tbody strong")) }

test "a backup replaces work only after a yes, and one Undo brings it back" {
  set_time_limit(120s)
  tab = open_with(plan_of([item("Vase")]), "/?step=belongings")
  open_backup(tab, lamp_backup())
  expect tab.is_visible("Replace this move?")
  tab.click("Cancel")
  tab.reload()
  expect listed(tab) == ["Vase"]

  open_backup(tab, lamp_backup())
  tab.click("Cancel")
  tab.type("Choose a file", "backup.json")
  tab.click("Replace")
  expect listed(tab) == ["Lamp"] and not tab.is_visible(css("dialog"))
  tab.click("Undo")
  expect listed(tab) == ["Vase"] and tab.is_disabled("Undo")
}

test "a backup replaces an empty move or the untouched example without a question" {
  address = "/?step=belongings"
  tab = if each(true, false) { open_tab(address) } else { open_with(plan_of([]), address) }
  open_backup(tab, lamp_backup())
  expect listed(tab) == ["Lamp"] and not tab.is_visible(css("dialog"))
}

test "a file that isn't a backup is refused without a question, until a good one is chosen" {
  tab = open_with(plan_of([item("Vase")]))
  saved = tab.stored(:unsent, "move")
  open_backup(tab, "[1, 2")
  expect tab.has_text(css("dialog .alert"), "nothing has changed")
  expect not tab.is_visible("Replace this move?")

  tab.add_file("good.json", "application/json", lamp_backup().bytes)
  tab.type("Choose a file", "good.json")
  tab.click("Cancel")
  expect not tab.is_visible(css("dialog .alert")) and tab.stored(:unsent, "move") == saved
}

test "a backup opens in another browser, unless its quantities don't add up" {
  laptop = open_tab("/")
  laptop.click("Sell")
  backup = download_backup(laptop)

  phone = open_tab("/", browser: "phone")
  open_backup(phone, backup.replace(`"sold":1`, `"sold":2`))
  expect phone.has_text(css("dialog .alert"), "nothing has changed")
  phone.add_file("good.json", "application/json", backup.bytes)
  phone.type("Choose a file", "good.json")
  expect phone.texts(css("h1")) == ["Camera lenses"]
}
