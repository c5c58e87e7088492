import ./histories { Step, plan_after }
import ./samples { item, pinned, plan_of, space }
import ./tally { Shares, Verdict }

fn order(plan: Plan) -> List<Text> { entries(plan).map(entry => entry.item.name) }

test "the queue starts with the fullest kind of storage, and moves on as that empties" {
  var plan = plan_of(
    [
      item("Coats", kind: :closet, liters: 600),
      item("Wok", kind: :kitchen, liters: 11),
      item("Mixer", kind: :kitchen, liters: 19),
    ],
    [space("Closet", :closet, 500), space("Cupboard", :kitchen, 10)],
  )
  expect order(plan) == ["Mixer", "Wok", "Coats"]
  plan.decide("Mixer", :sell)
  expect order(plan) == ["Coats", "Wok"]

  plan.put_item(item("Hammer", kind: :utility))
  expect order(plan) == ["Hammer", "Coats", "Wok"]
}

test "of two kinds that both read 101%, the one with more liters over comes first" {
  plan = plan_of(
    [item("Pans", kind: :kitchen, liters: 112), item("Coats", kind: :closet, liters: 2002)],
    [space("Pantry", :kitchen, 111), space("Closet", :closet, 2000)],
  )
  expect order(plan) == ["Coats", "Pans"]
}

test "an item goes by the fullest kind that any of it counts in, or the leftmost that ties" {
  (liters, kind) = each((90, Kind.drawers), (100, Kind.closet), (110, Kind.closet))
  pins = pinned([("Dresser", 1), ("Rail", 1)])
  plan = plan_of(
    [
      item("Quilts", liters: 50, owned: 2, pins: pins),
      item("Books", owned: 9, pins: pinned([("Attic", 9)])),
    ],
    [space("Dresser", :drawers, liters), space("Rail", :closet, 100), space("Attic", :utility, 10)],
  )

  // Shelves has no storage, but nothing counts there any more.
  expect entries(plan).map(entry => entry.gauge.kind) == [:utility, kind]
}

test "of two kinds that read the same percentage, an item goes by the one with more liters over" {
  quilts = item("Quilts", kind: :closet, liters: 10, owned: 3, pins: pinned([("Dresser", 2)]))
  plan = plan_of([quilts], [space("Rail", :closet, 5), space("Dresser", :drawers, 10)])
  expect entries(plan).map(entry => entry.gauge.kind) == [:drawers]
}

test "within a kind, the longest unused come first, and then the bulkiest" {
  plan = plan_of([
    item("Speakers", liters: 90, last_use: :this_week),
    item("Atlas", liters: 5),
    item("Novels", owned: 6),
    item("Diary", last_use: :forgotten),
  ])
  expect order(plan) == ["Diary", "Novels", "Atlas", "Speakers"]
}

fn studio() -> Plan {
  plan_of([
    item("Telescope", liters: 90),
    item("Camera", liters: 50),
    item("Zoom", liters: 4, serves: ["Camera"]),
    item("Tripod", liters: 3, serves: ["Camera", "Telescope"]),
    item("Filter", serves: ["Zoom"]),
  ])
}

test "letting go of a camera brings up its accessories, and then theirs" {
  var plan = studio()
  plan.decide("Camera", each(:sell, :give))
  expect order(plan) == ["Zoom", "Tripod", "Telescope", "Filter"]
  plan.decide("Zoom", :sell)
  expect order(plan) == ["Filter", "Tripod", "Telescope"]
}

test "keeping or boxing a camera doesn't" {
  var plan = studio()
  plan.decide("Camera", each(:keep, :box))
  expect order(plan) == ["Telescope", "Zoom", "Tripod", "Filter"]
}

test "a kept lens comes back once each time that its camera is let go" {
  var plan = studio()
  plan.decide("Zoom", :keep)
  for _ in 0..2 {
    expect plan.divide("Camera", Shares { sold: 1 })
    expect order(plan).first() == "Zoom"
    plan.decide("Zoom", :keep)
    expect not order(plan).has("Zoom")
    expect plan.divide("Camera", Shares { kept: 1 })
  }
}

test "the rest of a set follows its first piece" {
  var plan = plan_of([
    item("Plates", liters: 9, set: "China"),
    item("Vase", liters: 5),
    item("Cups", set: "China"),
  ])
  plan.decide("Plates", :keep)
  expect order(plan) == ["Cups", "Vase"]
}

test "whatever came before, the queue ends having asked about each item at most twice" (
  steps: List<Step>,
  answers: [Verdict; 8],
) {
  var plan = plan_after(steps)
  var asked = List<Text>()
  for verdict in answers {
    next = entries(plan).first() else break
    asked.push(next.item.name)
    plan.decide(next.item.id, verdict)
  }

  expect order(plan).is_empty() and plan.items.all((_, item) => item.tally.waiting == 0)
  expect asked.all(name => asked.count(other => other == name) <= 2)
}
