// What's typed in a form is lost only when its owner says so.
import test_tabs { BrowserTab, css, open_tab, role }
import ./rules/samples { item, plan_of, space }
import ./visits { open_with, show }

with test_tabs

table Form  | screen: Str  | button: Str                         | field: Str {
  new_item  | "Belongings" | "Add belongings"                    | "What is it?"
  item      | "Belongings" | "Edit Books"                        | "How many"
  verdicts  | "Belongings" | "40 in the queue: change for Books" | "Number to sell"
  new_space | "Storage"    | "Add storage"                       | "Name"
  space     | "Storage"    | "Edit Shelf"                        | "Width"
  split     | "Decide"     | "Split them up"                     | "Number kept"
  card_pins | "Decide"     | "Pin to a space"                    | "Pinned to Shelf"
  row_pins  | "Belongings" | "Pin Books"                         | "Pinned to Shelf"
  line_pins | "Storage"    | "10 × Books Pin to a space"         | "Pinned to Shelf"
}

const books = item("Books", owned: 40)
const shelf = space("Shelf", :shelves, 10)

fn open_form(form: Form) -> BrowserTab {
  tab = open_with(plan_of([books], [shelf]), "/?step=lists")
  tab.click(role(:link, form.screen))
  tab.click(form.button)
  tab
}

fn click_beside_dialog(tab: BrowserTab) {
  tab.point_at(css("dialog"), -20.0, 20.0)
  tab.pointer_down()
  tab.pointer_up()
}

test "an entry outlasts a stray click, a new head of the queue and Back, and a reload asks first" {
  set_time_limit(120s)
  form = Form.all[each(0..Form.all.size)]
  tab = open_form(form)
  tab.type(form.field, "17")

  click_beside_dialog(tab)
  expect tab.value(form.field) == "17"
  show(tab, plan_of([books, item("Piano", liters: 900)], [shelf]))
  expect tab.value(form.field) == "17"
  tab.back()
  expect tab.value(form.field) == "17"
  tab.reload()
  expect tab.browser_messages() == ["Leave without saving?", "Leave site?"]
}

test "nothing is asked about a form that's untouched or canceled" {
  set_time_limit(120s)
  form = Form.all[each(0..Form.all.size)]
  tab = open_form(form)
  tab.back()
  tab.forward()
  tab.click(form.button)
  tab.type(form.field, "17")
  tab.click("Cancel")
  tab.back()
  expect tab.texts(css("h1")) == ["Your lists"] and tab.browser_messages().is_empty()
}

test "nothing is asked once an item has been added, though its form stays open" {
  set_time_limit(120s)
  tab = open_form(:new_item)
  tab.type("What is it?", "Wok")
  for chip in ["Backpack", "Kitchen"] { tab.click(role(:radio, chip)) }
  tab.click("Add")
  expect ["Shoebox", "Kitchen"].all(chip => tab.is_checked(role(:radio, chip)))
  tab.back()
  expect tab.is_visible("1 × Wok") and tab.browser_messages().is_empty()
}
