// Notices when an accessory has nothing left to serve.
import ./items { Item, Items }

pub fn is_going(items: Items, id: Str) -> Bool {
  claim result == none_is_left(items, id)

  items.get(id) is some(item) and item.is_going()
}

// Every last one of this item is to be sold or given away.
pub spec fn none_is_left(items: Items, id: Str) -> Bool {
  items.get(id) is some(item)
    and item.tally.shares.sold + item.tally.shares.given == item.tally.owned
}

// Some of the accessory is staying, though all that it serves is going. The page then suggests
// letting it go, as it also does of those that `going_along` finds.
pub fn is_stranded(items: Items, accessory: Item) -> Bool {
  spec is_orphan = accessory.serves.size > 0
    and every id in accessory.serves { none_is_left(items, id) }
  claim result == (is_orphan and accessory.tally.staying() > 0)

  // Nobody is told to part with the charger of something that they may yet take with them.
  claim every id, item in items {
    if accessory.serves.has(id)
        and item.tally.shares.kept + item.tally.shares.boxed + item.tally.waiting > 0 {
      not result
    }
  }

  if accessory.is_going() or accessory.serves.is_empty() { return false }
  accessory.serves.all(id => is_going(items, id))
}

pub fn served_by(items: Items, accessory: Item) -> List<Item> {
  accessory.serves.filter_map(id => items.get(id))
}

pub fn accessories_of(items: Items, id: Str) -> List<Item> {
  items.values().filter(item => item.serves.has(id))
}

// The items that are being kept, though this accessory of theirs is going.
pub fn left_without(items: Items, accessory: Item) -> List<Item> {
  served_by(items, accessory).filter(item => accessory.is_going() and item.tally.shares.kept > 0)
}

spec fn has_own_accessories(group: Set<Text>, items: Items) -> Bool {
  every id, item in items {
    group.has(id) or every served in item.serves { not group.has(served) }
  }
}

// The ids of this item, its accessories, theirs and so on.
fn family_of(items: Items, id: Str) -> Set<Text> {
  claim result.has(id) and has_own_accessories(result, items)
  claim every member in result { member == id or items.has(member) }
  claim every group: Set<Text> {
    if group.has(id) and has_own_accessories(group, items) {
      every member in result { group.has(member) }
    }
  }

  var family = Set.of([Text(id)])
  loop {
    var has_grown = false
    for other, item in items {
      invariant has_grown or every seen, it in items {
        _rest.has(seen) or family.has(seen) or every served in it.serves { not family.has(served) }
      }

      if family.has(other) or not item.serves.any(served => family.has(served)) { continue }
      family.add(other)
      has_grown = true
    }

    if not has_grown { return family }
  }
}

// All that this accessory serves has gone already, or is the item `id` or one that goes along.
pub spec fn serves_nothing_else(items: Items, accessory: Item, id: Str, along: [Text]) -> Bool {
  every served in accessory.serves {
    served == id or along.has(served) or none_is_left(items, served)
  }
}

spec fn serves_just(lot: Set<Text>, items: Items, accessory: Item) -> Bool {
  every served in accessory.serves { lot.has(served) or none_is_left(items, served) }
}

// The lot is the family, less some that serve something that's outside it and staying.
spec fn is_fairly_cut(lot: Set<Text>, family: Set<Text>, items: Items) -> Bool {
  (every id in lot { family.has(id) }) and every id, item in items {
    lot.has(id) or not family.has(id) or not serves_just(lot, items, item)
  }
}

// The ids of the accessories that can go along if all of this item goes, in the order listed.
pub fn going_along(items: Items, id: Str) -> List<Text> {
  claim result == items.keys().filter(other => result.has(other))
  claim every named in result {
    named != id
      and items.get(named) is some(item)
      and item.tally.staying() > 0
      and serves_nothing_else(items, item, id, result)
  }

  // Each is in every group that has this item and its members' accessories, so none is unrelated.
  claim every group: Set<Text> {
    if group.has(id) and has_own_accessories(group, items) {
      every named in result { group.has(named) }
    }
  }

  // An accessory of any of these is left out only if it has gone, or serves something that stays.
  claim every other, item in items {
    if other != id and item.serves.any(served => served == id or result.has(served)) {
      result.has(other)
        or none_is_left(items, other)
        or not serves_nothing_else(items, item, id, result)
    }
  }

  var lot = family_of(items, id)
  spec family = lot

  // One that has to stay may be served by another, which then has to stay too.
  loop {
    invariant is_fairly_cut(lot, family, items) and lot.has(id)

    var has_shrunk = false
    for other, item in items {
      invariant is_fairly_cut(lot, family, items) and lot.has(id)
      invariant has_shrunk or every seen, it in items {
        _rest.has(seen) or seen == id or not lot.has(seen) or serves_just(lot, items, it)
      }

      if other == id or not lot.has(other) { continue }
      if item.serves.all(served => lot.has(served) or is_going(items, served)) { continue }
      _ = lot.swap_remove(other)
      has_shrunk = true
    }

    if not has_shrunk { break }
  }

  along =
    items.keys().filter(other => other != id and lot.has(other) and not is_going(items, other))
  prove every other: Text {
    along.has(other) == (other != id and lot.has(other) and not none_is_left(items, other))
  }

  prove every other, item in items {
    other == id or not lot.has(other) or serves_just(lot, items, item)
  }

  along
}
