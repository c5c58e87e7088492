import ./fit
import ./samples { item, pinned, plan_of, space }
import ./spaces { Length, Space }
import ./tally { Shares }

fn drawn(list: [Item], spaces: [Space], kind: Kind = :shelves) -> List<Text> {
  plan = plan_of(list, spaces)
  blocks(plan, fit.gauge(plan.items, spaces, kind)).map(block => {
    "{block.item.name} {block.standing.name} {block.row}: {block.left.to_fixed(1)}+{block.width.to_fixed(1)}"
  })
}

test "kept things go in first, and what's over goes on top" {
  books = item("Books", owned: 30, shares: Shares { kept: 15, sold: 12, boxed: 3 })
  expect drawn([item("Globe", liters: 26), books], [space("Shelf", :shelves, 40)]) == [
    "Books kept 0: 0.0+1.0",
    "Books kept 1: 0.0+0.5",
    "Books boxed 1: 0.5+0.3",
    "Globe waiting 1: 0.8+0.2",
    "Globe waiting 2: 0.0+1.0",
    "Globe waiting 3: 0.0+1.0",
    "Globe waiting 4: 0.0+0.4",
  ]
}

test "with no storage, everything is in the pile" {
  expect drawn([item("Globe")], []) == [4, 5, 6].map(row => "Globe waiting {row}: 0.0+1.0")
}

test "there's a pile just when the storage is over capacity" (
  sizes: List<items.Liters>,
  capacity: Length,
) {
  listed = List.filled_by(sizes.size, i => item("{i}", liters: sizes[i]))
  plan = plan_of(listed, [space("Shelf", :shelves, capacity)])
  gauge = fit.gauge(plan.items, plan.spaces, :shelves)
  expect blocks(plan, gauge).any(block => block.is_outside())
    == (sizes.sum(size => Int(size)) > capacity)
}

test "pinned things are drawn in their space's cabinet, and the kept ones are the pinned ones" {
  pins = pinned([("Pantry", 4)])
  books = item("Books", owned: 9, shares: Shares { kept: 3, boxed: 3, sold: 1 }, pins: pins)
  spaces = [space("Shelf", :shelves, 40), space("Pantry", :kitchen, 40)]
  expect drawn([books], spaces, kind: :kitchen)
    == ["Books kept 0: 0.0+0.3", "Books boxed 0: 0.3+0.1"]
  expect drawn([books], spaces) == ["Books boxed 0: 0.0+0.2", "Books waiting 0: 0.2+0.2"]
}
