// Finds a space for each thing that's staying.
import ./items { Item, Items }
import ./spaces { Space }

// Where one item goes. `counts` has how many are in each space, in the order that those are listed.
pub data Placing { item: Item, counts: List<Int>, left_over: Int }

// Each one that's staying is either whole in one space of its kind, or left over.
spec fn accounts_for_each(placing: Placing, spaces: [Space]) -> Bool {
  placing.counts.size == spaces.size
    and placing.left_over >= 0
    and placing.counts.sum() + placing.left_over == placing.item.tally.staying()
    and every at in 0..spaces.size {
      placing.counts[at] == 0 or (placing.counts[at] > 0 and spaces[at].kind == placing.item.kind)
    }
}

spec fn liters_put_in(placings: [Placing], at: Int) -> Int {
  placings.sum(placing => (placing.counts.get(at) else 0) * placing.item.liters)
}

// It could really be packed this way, whatever rule came up with it.
pub spec fn is_possible(placings: [Placing], items: Items, spaces: [Space]) -> Bool {
  is_permutation(placings.map(placing => placing.item), items.values())
    and every placing in placings { accounts_for_each(placing, spaces) }
    and every at in 0..spaces.size { liters_put_in(placings, at) <= spaces[at].liters() }
}
