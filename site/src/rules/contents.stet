// The lines that say what the packing puts in each space, and what it leaves over.
import ./items { Item }
import ./packing { Placing }

// `pinned` is a part of `count`.
pub data Line { item: Item, count: Int, pinned: Int }

// `at` is the space's position in the list of storage.
pub fn in_space(placings: [Placing], at: Int) -> List<Line> {
  placings.filter(placing => placing.count(at) > 0).map(placing => Line {
    item: placing.item,
    count: placing.count(at),
    pinned: placing.pinned.counts[at],
  })
}

pub fn left_over(placings: [Placing]) -> List<Line> {
  placings.filter(placing => placing.left_over() > 0).map(placing => Line {
    item: placing.item,
    count: placing.left_over(),
    pinned: placing.pinned.left_over,
  })
}

pub fn liters(lines: [Line]) -> Int { lines.sum(line => line.count * line.item.liters) }
