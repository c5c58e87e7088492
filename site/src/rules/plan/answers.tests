import ../samples { item, plan_of }

test "an accepted split is noticed again once the set has been mended and broken" {
  var plan = plan_of([item("Cups", owned: 6, set: "China"), item("Teapot", set: "China")])
  plan.decide("Cups", :keep)
  plan.decide("Teapot", :sell)
  expect plan.broken_sets() == ["China"]
  plan.accept_split("China")
  expect plan.broken_sets().is_empty()

  plan.reunite("China", :give)
  expect plan.items.values().map(item => item.tally.shares)
    == [Shares { given: 6 }, Shares { given: 1 }]
  expect plan.divide("Teapot", Shares { kept: 1 })
  expect plan.broken_sets() == ["China"]
}

test "keeping all of a set answers for no other item, nor for a piece that's stranded later" {
  (kept, sold) = (Shares { kept: 1 }, Shares { sold: 1 })
  var plan = plan_of([
    item("Camera", shares: sold),
    item("Drone"),
    item("Strap", shares: kept, serves: ["Camera"]),
    item("Wide lens", shares: kept, serves: ["Camera"], set: "Kit"),
    item("Long lens", shares: sold, serves: ["Camera"], set: "Kit"),
    item("Filter", shares: sold, serves: ["Drone"], set: "Kit"),
  ])
  plan.reunite("Kit", :keep)
  plan.decide("Drone", :sell)
  expect plan.items.keys().filter(id => plan.needs_second_look(plan.items[id]))
    == ["Strap", "Filter"]
}
