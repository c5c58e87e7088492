// A saved move that can't be read has to stay within its owner's reach, whatever they do next.
import test_tabs { BrowserTab, css, open_tab }

with test_tabs

table Damage | text: Str {
  cut_short  | `{"plan":{"items"`
  empty      | ""
  not_a_move | " [\"Café ☕\",\r\n\t1.50]\n"
}

type Step = damage(Damage) | give_verdict | undo | load_example | reload | dismiss

// Downloads what each warning offers.
fn offered(tab: BrowserTab) -> List<Text> {
  earlier = tab.downloads().size
  for nth in 1..=tab.count(css(".unreadable")) {
    tab.click(css(".unreadable:nth-child({nth}) button", text: "Download its text"))
  }

  tab.downloads()[earlier..].map(file => file.text())
}

test "in every tab, each unreadable move is offered exactly as it was until it's dismissed" (
  first: Damage,
  steps: [(Step, Bool); 6],
) {
  set_time_limit(120s)
  tabs = [open_tab("/"), open_tab("/")]
  var unanswered = List<Text>()
  for (step, is_in_second) in [(Step.damage(first), false)] + steps.list() {
    tab = tabs[if is_in_second { 1 } else { 0 }]
    match step {
      :damage(damage) => {
        tab.store(:unsent, "move", damage.text)
        if not unanswered.has(damage.text) { unanswered.push(damage.text) }
      }
      :give_verdict => tab.press("k")
      :undo => tab.press("ctrl+z")
      :load_example => {
        for target in ["More", "Load the example"] { tab.click(target) }
        if tab.is_visible("Replace") { tab.click("Replace") }
      }
      :reload => tab.reload()
      :dismiss => if offered(tab).first() is some(text) {
        tab.click(css(".unreadable:first-child button", text: "Dismiss"))
        unanswered.retain(other => other != text)
      }
    }

    for other in tabs { expect offered(other).sorted() == unanswered.sorted() }
  }
}
