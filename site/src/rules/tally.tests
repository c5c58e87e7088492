test "a verdict goes to those that are waiting, and no others" {
  var tally = Tally(10)
  expect tally.divide(Shares { kept: 3, boxed: 2 })
  tally.decide(:give)
  expect tally.shares == Shares { kept: 3, given: 5, boxed: 2 }
  expect (tally.undecided(), tally.staying(), tally.is_going()) == (2, 5, false)
}

test "more than are owned can't be shared out" {
  var tally = Tally(4)
  expect not tally.divide(Shares { kept: 3, sold: 2 })
  expect tally == Tally(4)
}

test "a recount keeps the verdicts for as long as they fit" {
  var tally = Tally(6)
  expect tally.divide(Shares { kept: 3, sold: 1 })
  tally.recount(4)
  expect (tally.shares, tally.waiting) == (Shares { kept: 3, sold: 1 }, 0)
  tally.recount(3)
  expect tally == Tally(3)
}

test "a saved tally that doesn't add up is refused" {
  expect json.try_decode<Tally>(`{"owned":3,"shares":{"kept":2},"waiting":1}`) is not none
  expect json.try_decode<Tally>(`{"owned":3,"shares":{"kept":2},"waiting":2}`) is none
}
