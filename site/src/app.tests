import test_tabs { css, open_tab }

with test_tabs

test "each key gives its verdict, which can be undone and redone" {
  tab = open_tab("/")
  (key, outcome) = each(("k", "kept"), ("s", "to sell"), ("g", "to give"), ("b", "boxed"))
  tab.press(key)
  expect tab.is_visible("Film camera: {outcome}.")
  next = tab.texts(css("h1"))

  tab.click("Undo that")
  expect tab.texts(css("h1")) == ["Film camera"] and tab.is_disabled("Undo")
  tab.click("Redo")
  expect tab.texts(css("h1")) == next
  tab.press("ctrl+z")
  expect tab.texts(css("h1")) == ["Film camera"]
}

test "a key that's held down gives one verdict" {
  tab = open_tab("/")
  tab.key_down("s")
  tab.key_repeat("s")
  tab.key_up("s")
  expect tab.texts(css("h1")) == ["Camera lenses"]
}

test "two tabs share one move, and neither can undo the other's work" {
  (first, second) = (open_tab("/"), open_tab("/"))
  first.click("Sell")
  second.click("Sell")
  expect first.texts(css("h1")) == ["Lens filters"]
  expect first.is_disabled("Undo") and second.is_enabled("Undo")
}
