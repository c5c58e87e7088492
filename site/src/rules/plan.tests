// Pins have to follow every kind of change. Each part has the tests of its own changes.
import ./samples { item, pinned, plan_of, space }

// The pins are given in the opposite order to the spaces, which is the one that matters.
fn towels() -> Plan {
  pins = pinned([("Chest", 4), ("Dresser", 3)])
  plan_of(
    [item("Towels", kind: :drawers, liters: 5, owned: 10, set: "Linen", pins: pins)],
    [
      space("Dresser", :drawers, 50),
      space("Chest", :utility, 50),
    ],
  )
}

fn towel_pins(plan: Plan) -> List<Int> {
  item = plan.items.get("Towels") else panic("the towels have gone")
  plan.spaces.map(space => pins.number(item.pins, space))
}

test "the unpinned ones go first, then the last space's pins, and they don't come back" {
  var plan = towels()
  expect plan.divide("Towels", Shares { kept: 7, given: 3 }) and towel_pins(plan) == [3, 4]
  expect plan.divide("Towels", Shares { kept: 5, given: 5 }) and towel_pins(plan) == [3, 2]
  expect plan.divide("Towels", Shares { kept: 10 }) and towel_pins(plan) == [3, 2]
  expect plan.divide("Towels", Shares { kept: 2 }) and towel_pins(plan) == [3, 2]
  plan.decide("Towels", :sell)
  expect towel_pins(plan) == [2, 0]
  plan.reunite("Linen", :keep)
  expect towel_pins(plan) == [2, 0]
  plan.reunite("Linen", :give)
  expect towel_pins(plan) == [0, 0]
}

test "a correction leaves the pins alone, unless too few are then staying" {
  var plan = towels()
  plan.put_item(item("Towels", kind: :closet, liters: 900, owned: 7))
  plan.put_space(space("Dresser", :kitchen, 1))
  expect towel_pins(plan) == [3, 4]
  plan.put_item(item("Towels", owned: 4))
  expect towel_pins(plan) == [3, 1]
}

test "removing a space unpins just what was pinned to it" {
  var plan = towels()
  plan.remove_space("Dresser")
  plan.put_space(space("Dresser", :drawers, 50))
  expect towel_pins(plan) == [4, 0]
}

test "all that are staying can be pinned, whatever the room, but no more" {
  var plan = towels()
  plan.put_space(space("Dresser", :drawers, 1))
  expect plan.divide("Towels", Shares { sold: 1 })
  expect not plan.pin("Towels", pinned([("Dresser", 9), ("Chest", 1)]))
  expect towel_pins(plan) == [3, 4]
  expect plan.pin("Towels", pinned([("Dresser", 9), ("Chest", 0), ("Shed", 5)]))
  expect plan.items.get("Towels")?.pins == pinned([("Dresser", 9)])
}
