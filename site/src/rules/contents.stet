// The lines that say what the packing puts in each space, and what it leaves over.
import ./items { Item }
import ./packing { Placing }

pub data Line { item: Item, count: Int }

// `at` is the space's position in the list of storage.
pub fn in_space(placings: [Placing], at: Int) -> List<Line> {
  placings
    .filter(placing => placing.counts[at] > 0)
    .map(placing => Line { item: placing.item, count: placing.counts[at] })
}

pub fn left_over(placings: [Placing]) -> List<Line> {
  placings
    .filter(placing => placing.left_over > 0)
    .map(placing => Line { item: placing.item, count: placing.left_over })
}

pub fn liters(lines: [Line]) -> Int { lines.sum(line => line.count * line.item.liters) }
