// Finds a space for each thing that's staying.
import ./items { Item, Items, has_sound_pins }
import ./pins
import ./spaces { Kind, Space }

// Where some things go. `counts` has how many are in each space, in the order that those are
// listed.
pub data Spread { counts: List<Size>, left_over: Size }

pub data Placing { item: Item, pinned: Spread, unpinned: Spread }

pub fn Placing.count(self, at: Int) -> Int { @pinned.counts[at] + @unpinned.counts[at] }

pub fn Placing.left_over(self) -> Int { @pinned.left_over + @unpinned.left_over }

// Each pinned one is either whole in the space that it's pinned to, or left over.
spec fn accounts_for_pinned(spread: Spread, item: Item, spaces: [Space]) -> Bool {
  spread.counts.size == spaces.size
    and spread.left_over >= 0
    and spread.counts.sum() + spread.left_over == pins.in_all(item.pins, spaces)
    and every at in 0..spaces.size { 0 <= spread.counts[at] <= pins.number(item.pins, spaces[at]) }
}

// Each of the rest that's staying is either whole in one space of its kind, or left over.
spec fn accounts_for_unpinned(spread: Spread, item: Item, spaces: [Space]) -> Bool {
  spread.counts.size == spaces.size
    and spread.left_over >= 0
    and spread.counts.sum() + spread.left_over
      == item.tally.staying() - pins.in_all(item.pins, spaces)
    and every at in 0..spaces.size {
      spread.counts[at] == 0 or (spread.counts[at] > 0 and spaces[at].kind == item.kind)
    }
}

spec fn pinned_liters(placings: [Placing], at: Int) -> Int {
  placings.sum(placing => (placing.pinned.counts.get(at) else 0) * placing.item.liters)
}

spec fn unpinned_liters(placings: [Placing], at: Int) -> Int {
  placings.sum(placing => (placing.unpinned.counts.get(at) else 0) * placing.item.liters)
}

pub spec fn liters_put_in(placings: [Placing], at: Int) -> Int {
  pinned_liters(placings, at) + unpinned_liters(placings, at)
}

// It could really be packed this way, whatever rule came up with it.
pub spec fn is_possible(placings: [Placing], items: Items, spaces: [Space]) -> Bool {
  is_permutation(placings.map(placing => placing.item), items.values())
    and every placing in placings {
      accounts_for_pinned(placing.pinned, placing.item, spaces)
        and accounts_for_unpinned(placing.unpinned, placing.item, spaces)
    }
    and every at in 0..spaces.size { liters_put_in(placings, at) <= spaces[at].liters() }
}

// Some that are pinned to this space aren't in it.
spec fn is_kept_out(pinned: Spread, item: Item, spaces: [Space], at: Int) -> Bool {
  spaces.get(at) is some(space) and (pinned.counts.get(at) else 0) < pins.number(item.pins, space)
}

// Takes the largest things first. The pinned ones go where they're pinned, and then each of the
// rest goes in the tightest space that holds it.
pub fn pack(items: Items, spaces: [Space]) -> List<Placing> {
  proved require every _, item in items { has_sound_pins(item, spaces) }

  claim is_possible(result, items, spaces)
  claim every later in 0..result.size {
    every earlier in 0..later { result[earlier].item.liters >= result[later].item.liters }
  }

  // Nothing unpinned is left over that would still go in somewhere.
  claim every placing in result {
    every at in 0..spaces.size {
      if placing.unpinned.left_over > 0 and spaces[at].kind == placing.item.kind {
        liters_put_in(result, at) + placing.item.liters > spaces[at].liters()
      }
    }
  }

  // A pinned thing is kept out of its space only by its own size and by other pinned things.
  claim every placing in result {
    every at in 0..spaces.size {
      if is_kept_out(placing.pinned, placing.item, spaces, at) {
        pinned_liters(result, at) + placing.item.liters > spaces[at].liters()
      }
    }
  }

  largest_first = items.values().sorted_by(item => -item.liters)
  var free_liters = spaces.map(space => space.liters())
  reservations = reserve_for_pins(largest_first, spaces, edit free_liters)
  spec free_after_pins = free_liters
  var placings = List<Placing>()
  for turn, reservation in reservations {
    invariant identical(placings.map(it => it.item), largest_first[..turn])
    invariant free_liters.size == spaces.size and every at in 0..spaces.size {
      free_liters[at] >= 0
        and free_liters[at] + unpinned_liters(placings, at) == free_after_pins[at]
    }

    invariant every at in 0..spaces.size {
      pinned_liters(placings, at) == reserved_liters(reservations[..turn], at)
    }

    invariant every done in placings {
      has_pinned_all_it_can(done.pinned, done.item, spaces, free_after_pins)
        and accounts_for_unpinned(done.unpinned, done.item, spaces)
        and (done.unpinned.left_over == 0 or none_holds(done.item, spaces, free_liters))
    }

    Reservation { item, pinned } = reservation
    placings.push(Placing {
      item,
      pinned,
      unpinned: put_where_tightest(item, spaces, edit free_liters),
    })
  }

  placings
}

// Where an item's pinned things have gone, before anything unpinned has had its turn.
data Reservation { item: Item, pinned: Spread }

spec fn reserved_liters(reservations: [Reservation], at: Int) -> Int {
  reservations.sum(it => (it.pinned.counts.get(at) else 0) * it.item.liters)
}

spec fn has_pinned_all_it_can(
  pinned: Spread,
  item: Item,
  spaces: [Space],
  free_liters: [Int],
) -> Bool {
  accounts_for_pinned(pinned, item, spaces)
    and free_liters.size == spaces.size
    and every at in 0..spaces.size {
      not is_kept_out(pinned, item, spaces, at) or free_liters[at] < item.liters
    }
}

// Puts in every item's pinned things. Here and below, `free_liters` has a figure for each space.
fn reserve_for_pins(
  in_order: [Item],
  spaces: [Space],
  edit free_liters: List<Int>,
) -> List<Reservation> {
  proved require free_liters.size == spaces.size and every free in free_liters { free >= 0 }

  claim identical(result.map(it => it.item), in_order)
  claim every it in result {
    has_pinned_all_it_can(it.pinned, it.item, spaces, free_liters)
  }

  claim free_liters.size == spaces.size and every at in 0..spaces.size {
    free_liters[at] >= 0 and free_liters[at] + reserved_liters(result, at) == (old free_liters)[at]
  }

  var reservations = List<Reservation>()
  for item in in_order {
    reservations.push(Reservation {
      item,
      pinned: put_where_pinned(item, spaces, edit free_liters),
    })
  }

  reservations
}

fn all_left_over(number: Size, spaces: [Space]) -> Spread {
  Spread { counts: List.filled(spaces.size, 0), left_over: number }
}

// Puts in one item's pinned things.
fn put_where_pinned(item: Item, spaces: [Space], edit free_liters: List<Int>) -> Spread {
  proved require free_liters.size == spaces.size and every free in free_liters { free >= 0 }

  claim accounts_for_pinned(result, item, spaces)
  claim free_liters.size == spaces.size and every at in 0..spaces.size {
    free_liters[at] >= 0
      and free_liters[at] + result.counts[at] * item.liters == (old free_liters)[at]
      and (result.counts[at] == pins.number(item.pins, spaces[at]) or free_liters[at] < item.liters)
  }

  var spread = all_left_over(pins.total(item.pins, spaces), spaces)
  if spread.left_over == 0 { return spread }
  for at, space in spaces {
    count = min(pins.number(item.pins, space), free_liters[at] / item.liters)
    free_liters[at] -= count * item.liters
    spread.counts[at] = count
    spread.left_over -= count
  }

  spread
}

spec fn holds(space: Space, free: Int, item: Item) -> Bool {
  space.kind == item.kind and item.liters <= free
}

spec fn none_holds(item: Item, spaces: [Space], free_liters: [Int]) -> Bool {
  free_liters.size == spaces.size
    and every at in 0..spaces.size { not holds(spaces[at], free_liters[at], item) }
}

// Puts in one item's unpinned things.
fn put_where_tightest(item: Item, spaces: [Space], edit free_liters: List<Int>) -> Spread {
  proved require free_liters.size == spaces.size and every free in free_liters { free >= 0 }
  proved require has_sound_pins(item, spaces)

  claim accounts_for_unpinned(result, item, spaces)
  claim result.left_over == 0 or none_holds(item, spaces, free_liters)
  claim free_liters.size == spaces.size and every at in 0..spaces.size {
    free_liters[at] >= 0
      and free_liters[at] + result.counts[at] * item.liters == (old free_liters)[at]
  }

  var spread = all_left_over(item.unpinned(spaces), spaces)
  while spread.left_over > 0 {
    chosen = tightest(item, spaces, free_liters) else break

    // Taking one only makes that space tighter, so it would get the next too, until it's full.
    count = min(spread.left_over, free_liters[chosen] / item.liters)
    free_liters[chosen] -= count * item.liters
    spread.counts[chosen] += count
    spread.left_over -= count
  }

  spread
}

// Of the spaces that still hold one of the item, the first of those with the least room.
fn tightest(item: Item, spaces: [Space], free_liters: [Int]) -> Int? {
  proved require free_liters.size == spaces.size

  claim (result is none) == none_holds(item, spaces, free_liters)
  claim if result is some(chosen) {
    0 <= chosen < spaces.size
      and holds(spaces[chosen], free_liters[chosen], item)
      and every at in 0..spaces.size {
        if holds(spaces[at], free_liters[at], item) {
          (free_liters[chosen], chosen) <= (free_liters[at], at)
        }
      }
  }

  var best: Int? = none
  for at, free in free_liters {
    if spaces[at].kind != item.kind or free < item.liters { continue }
    if best is some(other) and free_liters[other] <= free { continue }
    best = at
  }

  best
}

// Whether something that's left over counts in this kind of storage.
pub fn is_short(placings: [Placing], spaces: [Space], kind: Kind) -> Bool {
  claim result == any placing in placings {
    (placing.item.kind == kind and placing.unpinned.left_over > 0) or any at in 0..spaces.size {
      spaces[at].kind == kind and is_kept_out(placing.pinned, placing.item, spaces, at)
    }
  }

  for placing in placings {
    if placing.unpinned.left_over > 0 and placing.item.kind == kind { return true }

    // Most items have no pins, so this saves a walk through the spaces.
    if placing.item.pins.size == 0 { continue }
    for at, space in spaces {
      if space.kind == kind and placing.pinned.counts[at] < pins.number(placing.item.pins, space) {
        return true
      }
    }
  }

  false
}
