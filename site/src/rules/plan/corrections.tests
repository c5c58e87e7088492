import ../samples { plan_of, room, thing }

test "correcting an item keeps its verdicts and its place in the list" {
  var plan = plan_of([thing("Books", owned: 5), thing("Lamp")])
  plan.decide("Books", :keep)
  plan.put_item(thing("Books", liters: 2, owned: 7))
  expect plan.items.values()
    == [thing("Books", liters: 2, owned: 7, shares: Shares { kept: 5 }), thing("Lamp")]
}

test "a space is corrected in place" {
  var plan = plan_of([], [room("A", :closet, 1), room("B", :closet, 2), room("C", :closet, 3)])
  plan.put_space(room("A", :kitchen, 9))
  plan.remove_space("B")
  expect plan.spaces == [room("A", :kitchen, 9), room("C", :closet, 3)]
}

test "an accessory serves only other things that are listed" {
  var plan = plan_of([thing("Camera"), thing("Lens", serves: ["Lens", "Camera", "Drone"])])
  expect plan.items.get("Lens") == thing("Lens", serves: ["Camera"])
  plan.remove_item("Camera")
  expect plan.items.values() == [thing("Lens")]
}

test "a thing that's served twice counts once, where it was first named" {
  tripod = thing("Tripod", serves: ["Telescope", "Camera", "Telescope"])
  plan = plan_of([thing("Camera"), thing("Telescope"), tripod])
  expect plan.items["Tripod"].serves == ["Telescope", "Camera"]
}

test "a set's name is matched whatever its case" {
  plan = plan_of([thing("Cups", set: "Good China"), thing("Teapot", set: "good china")])
  expect sets.names(plan.items) == ["Good China"]
}

test "a set's spelling can be corrected only while it has one piece" {
  var plan = plan_of([thing("Cups", set: "good china")])
  plan.put_item(thing("Cups", set: "Good China"))
  plan.put_item(thing("Teapot", set: "Good China"))
  plan.put_item(thing("Cups", set: "GOOD CHINA"))
  expect sets.names(plan.items) == ["Good China"]
}
