import ./samples { plan_of, room, thing }

test "correcting an item keeps its verdicts and its place in the list" {
  var plan = plan_of([thing("Books", owned: 5), thing("Lamp")])
  plan.decide("Books", :keep)
  plan.put_item(thing("Books", liters: 2, owned: 7))
  expect plan.items.values()
    == [thing("Books", liters: 2, owned: 7, shares: Shares { kept: 5 }), thing("Lamp")]
}

test "a space is corrected in place" {
  var plan = plan_of([], [room("A", :closet, 1), room("B", :closet, 2), room("C", :closet, 3)])
  plan.put_space(room("A", :kitchen, 9))
  plan.remove_space("B")
  expect plan.spaces == [room("A", :kitchen, 9), room("C", :closet, 3)]
}

test "an accessory serves only other things that are listed" {
  var plan = plan_of([thing("Camera"), thing("Lens", serves: ["Lens", "Camera", "Drone"])])
  expect plan.items.get("Lens") == thing("Lens", serves: ["Camera"])
  plan.remove_item("Camera")
  expect plan.items.values() == [thing("Lens")]
}

test "a set's name is matched whatever its case" {
  plan = plan_of([thing("Cups", set: "Good China"), thing("Teapot", set: "good china")])
  expect sets.names(plan.items) == ["Good China"]
}

test "an accepted split is noticed again once the set has been mended and broken" {
  var plan = plan_of([thing("Cups", owned: 6, set: "China"), thing("Teapot", set: "China")])
  plan.decide("Cups", :keep)
  plan.decide("Teapot", :sell)
  expect plan.broken_sets() == ["China"]
  plan.accept_split("China")
  expect plan.broken_sets().is_empty()

  plan.reunite("China", :give)
  expect plan.items.values().map(item => item.tally.shares)
    == [Shares { given: 6 }, Shares { given: 1 }]
  expect plan.divide("Teapot", Shares { kept: 1 })
  expect plan.broken_sets() == ["China"]
}

test "opening the boxes leaves the other verdicts alone" {
  var plan = plan_of([thing("Books", owned: 5, shares: Shares { kept: 2, boxed: 3 })])
  plan.unbox()
  expect plan.items.get("Books") == thing("Books", owned: 5, shares: Shares { kept: 2 })
}

test "a saved plan with two spaces of one id is refused" {
  saved = json.encode(plan_of([], [room("A", :closet, 1), room("B", :closet, 2)]))
  expect json.try_decode<Plan>(saved) is not none
  expect json.try_decode<Plan>(saved.replace(`"B"`, `"A"`)) is none
}
