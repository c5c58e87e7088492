// Finds a space for each thing that's staying.
import ./items { Item, Items }
import ./spaces { Space }

// Where one item goes. `counts` has how many are in each space, in the order that those are listed.
pub data Placing { item: Item, counts: List<Int>, left_over: Int }

// Each one that's staying is either whole in one space of its kind, or left over.
spec fn accounts_for_each(placing: Placing, spaces: [Space]) -> Bool {
  placing.counts.size == spaces.size
    and placing.left_over >= 0
    and placing.counts.sum() + placing.left_over == placing.item.tally.staying()
    and every at in 0..spaces.size {
      placing.counts[at] == 0 or (placing.counts[at] > 0 and spaces[at].kind == placing.item.kind)
    }
}

spec fn liters_put_in(placings: [Placing], at: Int) -> Int {
  placings.sum(placing => (placing.counts.get(at) else 0) * placing.item.liters)
}

// It could really be packed this way, whatever rule came up with it.
pub spec fn is_possible(placings: [Placing], items: Items, spaces: [Space]) -> Bool {
  is_permutation(placings.map(placing => placing.item), items.values())
    and every placing in placings { accounts_for_each(placing, spaces) }
    and every at in 0..spaces.size { liters_put_in(placings, at) <= spaces[at].liters() }
}

// Takes the largest things first, and puts each in the tightest space that holds it.
pub fn pack(items: Items, spaces: [Space]) -> List<Placing> {
  claim is_possible(result, items, spaces)
  claim every later in 0..result.size {
    every earlier in 0..later { result[earlier].item.liters >= result[later].item.liters }
  }

  // Nothing is left over that would still go in somewhere.
  claim every placing in result {
    every at in 0..spaces.size {
      if placing.left_over > 0 and spaces[at].kind == placing.item.kind {
        liters_put_in(result, at) + placing.item.liters > spaces[at].liters()
      }
    }
  }

  largest_first = items.values().sorted_by(item => -item.liters)
  var rooms = spaces.map(space => space.liters())
  var placings = List<Placing>()
  for turn, item in largest_first {
    invariant placings.map(placing => placing.item) == largest_first[..turn]
    invariant every at in 0..spaces.size {
      rooms[at] >= 0 and rooms[at] + liters_put_in(placings, at) == spaces[at].liters()
    }

    invariant every placing in placings {
      placing.left_over == 0 or none_holds(placing.item, spaces, rooms)
    }

    placings.push(place(item, spaces, edit rooms))
  }

  placings
}

spec fn holds(space: Space, room: Int, item: Item) -> Bool {
  space.kind == item.kind and item.liters <= room
}

spec fn none_holds(item: Item, spaces: [Space], rooms: [Int]) -> Bool {
  rooms.size == spaces.size
    and every at in 0..spaces.size { not holds(spaces[at], rooms[at], item) }
}

// `rooms` has the liters that are left in each space.
fn place(item: Item, spaces: [Space], edit rooms: List<Int>) -> Placing {
  proved require rooms.size == spaces.size and every room in rooms { room >= 0 }

  claim result.item == item and accounts_for_each(result, spaces)
  claim result.left_over == 0 or none_holds(item, spaces, rooms)
  claim rooms.size == spaces.size and every at in 0..spaces.size {
    rooms[at] >= 0 and rooms[at] + result.counts[at] * item.liters == (old rooms)[at]
  }

  var placing = Placing {
    item,
    counts: List.filled(spaces.size, 0),
    left_over: item.tally.staying(),
  }

  while placing.left_over > 0 {
    chosen = tightest(item, spaces, rooms) else break

    // Taking one only makes that space tighter, so it would get the next too, until it's full.
    count = min(placing.left_over, rooms[chosen] / item.liters)
    rooms[chosen] -= count * item.liters
    placing.counts[chosen] += count
    placing.left_over -= count
  }

  placing
}

// Of the spaces that still hold one of the item, the first of those with the least room.
fn tightest(item: Item, spaces: [Space], rooms: [Int]) -> Int? {
  proved require rooms.size == spaces.size

  claim (result is none) == none_holds(item, spaces, rooms)
  claim if result is some(chosen) {
    0 <= chosen < spaces.size
      and holds(spaces[chosen], rooms[chosen], item)
      and every at in 0..spaces.size {
        if holds(spaces[at], rooms[at], item) { (rooms[chosen], chosen) <= (rooms[at], at) }
      }
  }

  var best: Int? = none
  for at, room in rooms {
    if spaces[at].kind != item.kind or room < item.liters { continue }
    if best is some(other) and rooms[other] <= room { continue }
    best = at
  }

  best
}
