import ../../model { Fate, Move, PlainItem, fate_for }
import ../samples { item, plan_of }

test "opening the boxes leaves the other verdicts alone" {
  var plan = plan_of([item("Books", owned: 5, shares: Shares { kept: 2, boxed: 3 })])
  plan.unbox()
  expect plan.items.get("Books") == item("Books", owned: 5, shares: Shares { kept: 2 })
}

test "going together takes all that's staying of those named, and leaves the rest as it was" {
  mixed = Shares { kept: 1, sold: 2, given: 3, boxed: 4 }
  var plan = plan_of([
    item("Cameras", owned: 3, shares: Shares { sold: 1, given: 1 }),
    item("Lenses", owned: 15, shares: mixed, serves: ["Cameras"]),
    item("Straps", owned: 15, shares: mixed, serves: ["Cameras"]),
  ])
  (verdict, cameras, lenses) = each(
    (Verdict.sell, Shares { sold: 2, given: 1 }, Shares { sold: 12, given: 3 }),
    (Verdict.give, Shares { sold: 1, given: 2 }, Shares { sold: 2, given: 13 }),
  )
  plan.decide_together("Cameras", ["Lenses"], verdict)
  expect plan.items.values().map(item => item.tally.shares) == [cameras, lenses, mixed]
}

test "accessories don't go along with an item that has been removed" {
  var plan = plan_of([item("Lens")])
  plan.decide_together("Camera", ["Lens"], :sell)
  expect plan == plan_of([item("Lens")])
}

// The card wouldn't offer this, so it takes a camera that was kept in another tab just before.
test "going together isn't the answer for a kept camera that it strands" {
  cameras = item("Cameras", owned: 2, shares: Shares { kept: 1 }, serves: ["Lens"])
  var plan = plan_of([cameras, item("Lens", serves: ["Cameras"]), cameras])
  plan.decide_together("Cameras", ["Lens"], :sell)
  expect plan.items["Cameras"].tally.shares == Shares { kept: 1, sold: 1 }
  expect plan.needs_second_look(plan.items["Cameras"])
}

// Each of these serves the ones at its positions, in a chain, a fork or a circle, and is in the
// queue unless it has another fate.
type Link = Int where 0 <= it <= 5
data Linked { serves: (Link, Link?), fate: Fate? }

test "however items serve each other, the rules take along just what the model does" (
  links: [Linked; 6],
  verdict: Parting,
) {
  set_time_limit(120s)
  items = List.filled_by(links.size, at => {
    link = links[at]
    served = List
      .filled_by(links.size, other => Int(other))
      .filter(other => other != at and (link.serves.0 == other or link.serves.1 == other))
    PlainItem {
      name: "{at}",
      fates: [link.fate else Fate.waiting],
      serves: served.map(other => "{other}"),
    }
  })

  move = Move { items }
  plan = move.plan()
  for id, listed in plan.items {
    if move.in_question(move.item(id)) == 0 { continue }
    along = plan.going_along(listed)
    expect along == move.going_along(id)
    var after = copy plan
    after.decide_together(id, along, verdict)
    expect after.items == move.after_together(id, along, fate_for(verdict)).plan().items
  }
}
