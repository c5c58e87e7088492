import ./samples { pinned, plan_of, room, thing }

test "correcting an item keeps its verdicts and its place in the list" {
  var plan = plan_of([thing("Books", owned: 5), thing("Lamp")])
  plan.decide("Books", :keep)
  plan.put_item(thing("Books", liters: 2, owned: 7))
  expect plan.items.values()
    == [thing("Books", liters: 2, owned: 7, shares: Shares { kept: 5 }), thing("Lamp")]
}

test "a space is corrected in place" {
  var plan = plan_of([], [room("A", :closet, 1), room("B", :closet, 2), room("C", :closet, 3)])
  plan.put_space(room("A", :kitchen, 9))
  plan.remove_space("B")
  expect plan.spaces == [room("A", :kitchen, 9), room("C", :closet, 3)]
}

test "an accessory serves only other things that are listed" {
  var plan = plan_of([thing("Camera"), thing("Lens", serves: ["Lens", "Camera", "Drone"])])
  expect plan.items.get("Lens") == thing("Lens", serves: ["Camera"])
  plan.remove_item("Camera")
  expect plan.items.values() == [thing("Lens")]
}

test "a thing that's served twice counts once, where it was first named" {
  tripod = thing("Tripod", serves: ["Telescope", "Camera", "Telescope"])
  plan = plan_of([thing("Camera"), thing("Telescope"), tripod])
  expect plan.items["Tripod"].serves == ["Telescope", "Camera"]
}

test "a set's name is matched whatever its case" {
  plan = plan_of([thing("Cups", set: "Good China"), thing("Teapot", set: "good china")])
  expect sets.names(plan.items) == ["Good China"]
}

test "an accepted split is noticed again once the set has been mended and broken" {
  var plan = plan_of([thing("Cups", owned: 6, set: "China"), thing("Teapot", set: "China")])
  plan.decide("Cups", :keep)
  plan.decide("Teapot", :sell)
  expect plan.broken_sets() == ["China"]
  plan.accept_split("China")
  expect plan.broken_sets().is_empty()

  plan.reunite("China", :give)
  expect plan.items.values().map(item => item.tally.shares)
    == [Shares { given: 6 }, Shares { given: 1 }]
  expect plan.divide("Teapot", Shares { kept: 1 })
  expect plan.broken_sets() == ["China"]
}

test "keeping all of a set answers for no other item, nor for a piece that's stranded later" {
  (kept, sold) = (Shares { kept: 1 }, Shares { sold: 1 })
  var plan = plan_of([
    thing("Camera", shares: sold),
    thing("Drone"),
    thing("Strap", shares: kept, serves: ["Camera"]),
    thing("Wide lens", shares: kept, serves: ["Camera"], set: "Kit"),
    thing("Long lens", shares: sold, serves: ["Camera"], set: "Kit"),
    thing("Filter", shares: sold, serves: ["Drone"], set: "Kit"),
  ])
  plan.reunite("Kit", :keep)
  plan.decide("Drone", :sell)
  expect plan.items.keys().filter(id => plan.needs_second_look(plan.items[id]))
    == ["Strap", "Filter"]
}

test "opening the boxes leaves the other verdicts alone" {
  var plan = plan_of([thing("Books", owned: 5, shares: Shares { kept: 2, boxed: 3 })])
  plan.unbox()
  expect plan.items.get("Books") == thing("Books", owned: 5, shares: Shares { kept: 2 })
}

test "a saved plan with two spaces of one id is refused" {
  saved = json.encode(plan_of([], [room("A", :closet, 1), room("B", :closet, 2)]).written())
  expect json.try_decode<Written>(saved) is not none
  expect json.try_decode<Written>(saved.replace(`"B"`, `"A"`)) is none
}

// The pins are given in the opposite order to the spaces, which is the one that matters.
fn towels() -> Plan {
  pins = pinned([("Chest", 4), ("Dresser", 3)])
  plan_of(
    [thing("Towels", kind: :drawers, liters: 5, owned: 10, set: "Linen", pins: pins)],
    [
      room("Dresser", :drawers, 50),
      room("Chest", :utility, 50),
    ],
  )
}

fn towel_pins(plan: Plan) -> List<Int> {
  item = plan.items.get("Towels") else panic("the towels have gone")
  plan.spaces.map(space => pins.number(item.pins, space))
}

test "the unpinned ones go first, then the last space's pins, and they don't come back" {
  var plan = towels()
  expect plan.divide("Towels", Shares { kept: 7, given: 3 }) and towel_pins(plan) == [3, 4]
  expect plan.divide("Towels", Shares { kept: 5, given: 5 }) and towel_pins(plan) == [3, 2]
  expect plan.divide("Towels", Shares { kept: 10 }) and towel_pins(plan) == [3, 2]
  expect plan.divide("Towels", Shares { kept: 2 }) and towel_pins(plan) == [3, 2]
  plan.decide("Towels", :sell)
  expect towel_pins(plan) == [2, 0]
  plan.reunite("Linen", :keep)
  expect towel_pins(plan) == [2, 0]
  plan.reunite("Linen", :give)
  expect towel_pins(plan) == [0, 0]
}

test "a correction leaves the pins alone, unless too few are then staying" {
  var plan = towels()
  plan.put_item(thing("Towels", kind: :closet, liters: 900, owned: 7))
  plan.put_space(room("Dresser", :kitchen, 1))
  expect towel_pins(plan) == [3, 4]
  plan.put_item(thing("Towels", owned: 4))
  expect towel_pins(plan) == [3, 1]
}

test "removing a space unpins just what was pinned to it" {
  var plan = towels()
  plan.remove_space("Dresser")
  plan.put_space(room("Dresser", :drawers, 50))
  expect towel_pins(plan) == [4, 0]
}

test "all that are staying can be pinned, whatever the room, but no more" {
  var plan = towels()
  plan.put_space(room("Dresser", :drawers, 1))
  expect plan.divide("Towels", Shares { sold: 1 })
  expect not plan.pin("Towels", pinned([("Dresser", 9), ("Chest", 1)]))
  expect towel_pins(plan) == [3, 4]
  expect plan.pin("Towels", pinned([("Dresser", 9), ("Chest", 0), ("Shed", 5)]))
  expect plan.items.get("Towels")?.pins == pinned([("Dresser", 9)])
}

test "nothing goes along with a camera while another is kept or boxed" {
  (shares, along) = each<(Shares, List<Text>)>(
    (Shares { kept: 1 }, []),
    (Shares { boxed: 1 }, []),
    (Shares { given: 1 }, ["Lens"]),
  )
  cameras = thing("Cameras", owned: 2, shares: shares)
  expect plan_of([cameras, thing("Lens", serves: ["Cameras"])]).going_along(cameras) == along
}

test "a kept lens that's asked about again can take its filter along" {
  lens = thing("Lens", shares: Shares { kept: 1 }, serves: ["Camera"])
  var plan = plan_of([thing("Camera"), lens, thing("Filter", serves: ["Lens"])])
  plan.decide("Camera", :sell)
  expect plan.going_along(lens) == ["Filter"]
}

test "going together takes all that's staying of those named, and leaves the rest as it was" {
  mixed = Shares { kept: 1, sold: 2, given: 3, boxed: 4 }
  var plan = plan_of([
    thing("Cameras", owned: 3, shares: Shares { sold: 1, given: 1 }),
    thing("Lenses", owned: 15, shares: mixed, serves: ["Cameras"]),
    thing("Straps", owned: 15, shares: mixed, serves: ["Cameras"]),
  ])
  (verdict, cameras, lenses) = each(
    (Verdict.sell, Shares { sold: 2, given: 1 }, Shares { sold: 12, given: 3 }),
    (Verdict.give, Shares { sold: 1, given: 2 }, Shares { sold: 2, given: 13 }),
  )
  plan.decide_together("Cameras", ["Lenses"], verdict)
  expect plan.items.values().map(item => item.tally.shares) == [cameras, lenses, mixed]
}

test "accessories don't go along with an item that has been removed" {
  var plan = plan_of([thing("Lens")])
  plan.decide_together("Camera", ["Lens"], :sell)
  expect plan == plan_of([thing("Lens")])
}

test "a set that goes as one lot isn't broken on the way" {
  var plan = plan_of([
    thing("Teapot", set: "Tea things"),
    thing("Warmer", shares: Shares { kept: 1 }, serves: ["Teapot"], set: "Tea things"),
  ])
  expect not plan.would_break_any_set("Teapot", ["Warmer"], :sell)
  plan.decide_together("Teapot", ["Warmer"], :sell)
  expect plan.broken_sets().is_empty()
}

test "going together warns of a set that's whole, and only for the verdict that parts it" {
  (cups, warned) = each<(Shares, List<Verdict>)>(
    (Shares {}, []),
    (Shares { sold: 2 }, [:give]),
    (Shares { boxed: 2 }, [:sell, :give]),
    (Shares { kept: 1, sold: 1 }, []),
  )
  plan = plan_of([
    thing("Teapot"),
    thing("Warmer", serves: ["Teapot"], set: "Tea things"),
    thing("Cups", owned: 2, shares: cups, set: "Tea things"),
  ])
  expect [Verdict.sell, :give].filter(
    verdict => plan.would_break_any_set("Teapot", ["Warmer"], verdict)
  ) == warned
}
