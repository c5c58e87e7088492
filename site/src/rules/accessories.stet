// Notices when an accessory has nothing left to serve.
import ./items { Item, Items }

pub fn is_going(items: Items, id: Str) -> Bool {
  claim result == none_is_left(items, id)

  items.get(id) is some(item) and item.is_going()
}

// Every last one of this belonging is to be sold or given away.
pub spec fn none_is_left(items: Items, id: Str) -> Bool {
  items.get(id) is some(item)
    and item.tally.shares.sold + item.tally.shares.given == item.tally.owned
}

// The page suggests letting an accessory go just when this is true.
pub fn is_stranded(items: Items, accessory: Item) -> Bool {
  spec is_orphan = accessory.serves.size > 0
    and every id in accessory.serves { none_is_left(items, id) }
  claim result == (is_orphan and accessory.tally.staying() > 0)

  // Nobody is told to part with the charger of something that they may yet take with them.
  claim every id, item in items {
    if accessory.serves.has(id)
        and item.tally.shares.kept + item.tally.shares.boxed + item.tally.waiting > 0 {
      not result
    }
  }

  if accessory.is_going() or accessory.serves.is_empty() { return false }
  accessory.serves.all(id => is_going(items, id))
}

pub fn served_by(items: Items, accessory: Item) -> List<Item> {
  accessory.serves.filter_map(id => items.get(id))
}

pub fn accessories_of(items: Items, id: Str) -> List<Item> {
  items.values().filter(item => item.serves.has(id))
}

// The things that are being kept, though this accessory of theirs is going.
pub fn left_without(items: Items, accessory: Item) -> List<Item> {
  served_by(items, accessory).filter(item => accessory.is_going() and item.tally.shares.kept > 0)
}

// The ids of this thing, its accessories, theirs and so on.
fn family_of(items: Items, id: Str) -> Set<Text> {
  var family = Set.of([Text(id)])
  loop {
    var has_grown = false
    for other, item in items {
      if family.has(other) or not item.serves.any(served => family.has(served)) { continue }
      family.add(other)
      has_grown = true
    }

    if not has_grown { return family }
  }
}

// The ids of the accessories that can go along if all of this thing goes, in the order listed.
pub fn going_along(items: Items, id: Str) -> List<Text> {
  var lot = family_of(items, id)

  // One that has to stay may be served by another, which then has to stay too.
  loop {
    var has_shrunk = false
    for other, item in items {
      if other == id or not lot.has(other) { continue }
      if item.serves.all(served => lot.has(served) or is_going(items, served)) { continue }
      _ = lot.swap_remove(other)
      has_shrunk = true
    }

    if not has_shrunk { break }
  }

  items.keys().filter(other => other != id and lot.has(other) and not is_going(items, other))
}
