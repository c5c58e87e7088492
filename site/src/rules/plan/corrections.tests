import ../samples { item, plan_of, space }

test "correcting an item keeps its verdicts and its place in the list" {
  var plan = plan_of([item("Books", owned: 5), item("Lamp")])
  plan.decide("Books", :keep)
  plan.put_item(item("Books", liters: 2, owned: 7))
  expect plan.items.values()
    == [item("Books", liters: 2, owned: 7, shares: Shares { kept: 5 }), item("Lamp")]
}

test "a space is corrected in place" {
  var plan = plan_of([], [space("A", :closet, 1), space("B", :closet, 2), space("C", :closet, 3)])
  plan.put_space(space("A", :kitchen, 9))
  plan.remove_space("B")
  expect plan.spaces == [space("A", :kitchen, 9), space("C", :closet, 3)]
}

test "an accessory serves only other items that are listed" {
  var plan = plan_of([item("Camera"), item("Lens", serves: ["Lens", "Camera", "Drone"])])
  expect plan.items.get("Lens") == item("Lens", serves: ["Camera"])
  plan.remove_item("Camera")
  expect plan.items.values() == [item("Lens")]
}

test "an item that's served twice counts once, where it was first named" {
  tripod = item("Tripod", serves: ["Telescope", "Camera", "Telescope"])
  plan = plan_of([item("Camera"), item("Telescope"), tripod])
  expect plan.items["Tripod"].serves == ["Telescope", "Camera"]
}

test "a set's name is matched whatever its case" {
  plan = plan_of([item("Cups", set: "Good China"), item("Teapot", set: "good china")])
  expect sets.names(plan.items) == ["Good China"]
}

test "a set's spelling can be corrected only while it has one piece" {
  var plan = plan_of([item("Cups", set: "good china")])
  plan.put_item(item("Cups", set: "Good China"))
  plan.put_item(item("Teapot", set: "Good China"))
  plan.put_item(item("Cups", set: "GOOD CHINA"))
  expect sets.names(plan.items) == ["Good China"]
}
