import ../samples { plan_of, thing }

test "opening the boxes leaves the other verdicts alone" {
  var plan = plan_of([thing("Books", owned: 5, shares: Shares { kept: 2, boxed: 3 })])
  plan.unbox()
  expect plan.items.get("Books") == thing("Books", owned: 5, shares: Shares { kept: 2 })
}

test "going together takes all that's staying of those named, and leaves the rest as it was" {
  mixed = Shares { kept: 1, sold: 2, given: 3, boxed: 4 }
  var plan = plan_of([
    thing("Cameras", owned: 3, shares: Shares { sold: 1, given: 1 }),
    thing("Lenses", owned: 15, shares: mixed, serves: ["Cameras"]),
    thing("Straps", owned: 15, shares: mixed, serves: ["Cameras"]),
  ])
  (verdict, cameras, lenses) = each(
    (Verdict.sell, Shares { sold: 2, given: 1 }, Shares { sold: 12, given: 3 }),
    (Verdict.give, Shares { sold: 1, given: 2 }, Shares { sold: 2, given: 13 }),
  )
  plan.decide_together("Cameras", ["Lenses"], verdict)
  expect plan.items.values().map(item => item.tally.shares) == [cameras, lenses, mixed]
}

test "accessories don't go along with an item that has been removed" {
  var plan = plan_of([thing("Lens")])
  plan.decide_together("Camera", ["Lens"], :sell)
  expect plan == plan_of([thing("Lens")])
}

// The card wouldn't offer this, so it takes a camera that was kept in another tab just before.
test "going together isn't the answer for a kept camera that it strands" {
  cameras = thing("Cameras", owned: 2, shares: Shares { kept: 1 }, serves: ["Lens"])
  var plan = plan_of([cameras, thing("Lens", serves: ["Cameras"]), cameras])
  plan.decide_together("Cameras", ["Lens"], :sell)
  expect plan.items["Cameras"].tally.shares == Shares { kept: 1, sold: 1 }
  expect plan.needs_second_look(plan.items["Cameras"])
}
