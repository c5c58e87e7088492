// A saved move that can't be read has to stay within its owner's reach, whatever they do next.
import test_tabs { BrowserTab, css, open_tab, wait }

with test_tabs

table Damage | text: Str {
  cut_short  | `{"plan":{"items"`
  empty      | ""
  not_a_move | " [\"Café ☕\",\r\n\t1.50]\n"
}

type Step = damage(Damage) | give_verdict | undo | load_example | reload | dismiss

fn open_damaged() -> BrowserTab {
  tab = open_tab("/")
  tab.store(:unsent, "move", "[1, 2")
  tab.reload()
  tab
}

// Downloads what each warning offers.
fn offered(tab: BrowserTab) -> List<Text> {
  wait(1s)  // A browser drops downloads past the tenth in a second.
  earlier = tab.downloads().size
  for nth in 1..=tab.count(css(".unreadable")) {
    tab.click(css(".unreadable:nth-child({nth}) button", text: "Download its text"))
  }

  tab.downloads()[earlier..].map(file => file.text())
}

test "in every tab, each unreadable move is offered exactly as it was until it's dismissed" (
  first: Damage,
  steps: [(Step, Bool); 6],
) {
  set_time_limit(120s)
  tabs = [open_tab("/"), open_tab("/")]
  var unanswered = List<Text>()
  for (step, is_in_second) in [(Step.damage(first), false)] + steps.list() {
    tab = tabs[if is_in_second { 1 } else { 0 }]
    match step {
      :damage(damage) => {
        tab.store(:unsent, "move", damage.text)
        if not unanswered.has(damage.text) { unanswered.push(damage.text) }
      }
      :give_verdict => tab.press("k")
      :undo => tab.press("ctrl+z")
      :load_example => {
        for target in ["More", "Load the example"] { tab.click(target) }
        if tab.is_visible("Replace") { tab.click("Replace") }
      }
      :reload => tab.reload()
      :dismiss => if offered(tab).first() is some(text) {
        tab.click(css(".unreadable:first-child button", text: "Dismiss"))
        unanswered.retain(other => other != text)
      }
    }

    for other in tabs { expect offered(other).sorted() == unanswered.sorted() }
  }
}

test "a saved move that can't be read is reported" {
  tab = open_damaged()
  expect tab.has_text(css(".alert"), "couldn't be read")
}

test "an unreadable move can be downloaded after changes and a reload, until it's dismissed" {
  tab = open_damaged()
  for target in ["Keep", "Start my own", "Replace"] { tab.click(target) }
  tab.reload()
  expect tab.is_visible(css(".alert"))
  tab.click("Download its text")
  expect tab.downloads().map(file => file.text()) == ["[1, 2"]

  tab.click("Dismiss")
  tab.reload()
  expect not tab.is_visible(css(".alert"))
}

test "a warning that's dismissed before any change stays gone, until the move is damaged again" {
  tab = open_damaged()
  tab.click("Dismiss")
  for _ in 0..2 {
    tab.reload()
    expect offered(tab).is_empty()
    tab.press("k")
  }

  tab.store(:unsent, "move", "[1, 2")
  expect offered(tab) == ["[1, 2"]
}

test "an unreadable move is still offered after another is written straight over it" {
  tab = open_damaged()
  tab.store(:unsent, "move", "")
  expect offered(tab).sorted() == ["", "[1, 2"]
}

test "damage that a tab hasn't heard of is offered once it saves over it" {
  tab = open_tab("/")
  tab.press("k")
  tab.store(:unsent, "move", "[1, 2", is_heard: false)
  tab.press(each("k", "ctrl+z"))
  expect offered(tab) == ["[1, 2"]
}

test "dismissing a warning leaves alone a move that another tab has saved since" {
  tab = open_damaged()
  saved = `{"plan":{"items":{},"spaces":[]}}`
  tab.store(:unsent, "move", saved, is_heard: false)
  tab.click("Dismiss")
  expect tab.stored(:unsent, "move") == saved and offered(tab).is_empty()
}

test "with the browser's storage full, the text is offered, and dismissing it loses no verdict" {
  tab = open_damaged()
  tab.set_storage_full(true)
  tab.press("s")
  expect offered(tab) == ["[1, 2"]
  tab.click(css(".unreadable button", text: "Dismiss"))
  expect offered(tab).is_empty() and tab.texts(css("h1")) == ["Camera lenses"]
}

test "a double click dismisses one warning" {
  set_time_limit(120s)
  tab = open_damaged()
  tab.press("k")
  tab.store(:unsent, "move", "[3, 4")
  tab.double_click(css(".unreadable:first-child button", text: "Dismiss"))
  expect offered(tab).size == 1
}
