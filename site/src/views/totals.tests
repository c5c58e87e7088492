import test_tabs { css }
import ../rules/samples { item, plan_of }
import ../rules/tally { Shares }
import ../visits { open_with }

test "the totals add up to what's owned" with test_tabs {
  books = item("Books", owned: 31, shares: Shares { kept: 1, sold: 2, given: 4, boxed: 8 })
  tab = open_with(plan_of([books, item("Mugs", owned: 5, shares: Shares { kept: 5 })]))
  expect tab.texts(css(".totals p"))
    == ["6 kept + 2 to sell + 4 to give + 24 undecided (8 boxed) = 36 owned"]
  tab.click("Sell")
  expect tab.texts(css(".totals p"))
    == ["6 kept + 18 to sell + 4 to give + 8 undecided (8 boxed) = 36 owned"]
}

test "each part of the bar is as wide as its share" with test_tabs {
  books = item("Books", owned: 31, shares: Shares { kept: 1, sold: 2, given: 4, boxed: 8 })
  tab = open_with(plan_of([books]))
  one_book = tab.bounding_box(css(".bar")).width / 31.0
  widths = tab.bounding_boxes(css(".bar span")).map(part => (part.width / one_book).round())
  expect widths == [1.0, 2.0, 4.0, 8.0, 16.0]
}
