import ./fit
import ./samples { room, thing, things }
import ./spaces { Length, Space }
import ./tally { Shares }

fn drawn(list: [Item], spaces: [Space]) -> List<Text> {
  items = things(list)
  blocks(items, fit.gauge(items, spaces, :shelves)).map(block => {
    "{block.item.name} {block.standing.name} {block.row}: {block.left.to_fixed(1)}+{block.width.to_fixed(1)}"
  })
}

test "kept things go in first, and what's over goes on top" {
  books = thing("Books", owned: 30, shares: Shares { kept: 15, sold: 12, boxed: 3 })
  expect drawn([thing("Globe", liters: 26), books], [room("Shelf", :shelves, 40)]) == [
    "Books kept 0: 0.0+1.0",
    "Books kept 1: 0.0+0.5",
    "Books boxed 1: 0.5+0.3",
    "Globe waiting 1: 0.8+0.2",
    "Globe waiting 2: 0.0+1.0",
    "Globe waiting 3: 0.0+1.0",
    "Globe waiting 4: 0.0+0.4",
  ]
}

test "with no storage, everything is in the pile" {
  expect drawn([thing("Globe")], []) == [4, 5, 6].map(row => "Globe waiting {row}: 0.0+1.0")
}

test "there's a pile just when the storage is over capacity" (
  sizes: List<items.Liters>,
  capacity: Length,
) {
  listed = things(List.filled_by(sizes.size, i => thing("{i}", liters: sizes[i])))
  gauge = fit.gauge(listed, [room("Shelf", :shelves, capacity)], :shelves)
  expect blocks(listed, gauge).any(block => block.is_outside())
    == (sizes.sum(size => Int(size)) > capacity)
}
