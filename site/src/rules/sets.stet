// Notices when the pieces of a set are being sent to different places.
import ./items { Item, Items }
import ./tally { Shares, Tally }

// The name of each set, in the order that they were first listed.
pub fn names(items: Items) -> List<Text> {
  claim every _, item in items {
    if item.set is some(name) { result.has(name) }
  }

  var found = List<Text>()
  for _, item in items {
    if item.set is some(name) and not found.has(name) { found.push(name) }
  }

  found
}

pub fn pieces(items: Items, name: Str) -> List<Item> {
  items.values().filter(item => item.set == name)
}

// A piece that's kept and one that's boxed both end up in the new home, so they stay together.
fn are_parted(tallies: [Tally]) -> Bool {
  comes_home = tallies.any(tally => tally.shares.kept + tally.shares.boxed > 0)
  is_sold = tallies.any(tally => tally.shares.sold > 0)
  is_given = tallies.any(tally => tally.shares.given > 0)
  [comes_home, is_sold, is_given].count(it => it) > 1
}

pub spec fn has_parted_pieces(items: Items, name: Str) -> Bool {
  some_stay = any _, item in items {
    item.set == name and (item.tally.shares.kept > 0 or item.tally.shares.boxed > 0)
  }

  some_sold = any _, item in items { item.set == name and item.tally.shares.sold > 0 }
  some_given = any _, item in items { item.set == name and item.tally.shares.given > 0 }
  (some_stay and (some_sold or some_given)) or (some_sold and some_given)
}

pub fn is_broken(items: Items, name: Str) -> Bool {
  claim result == has_parted_pieces(items, name)

  are_parted(pieces(items, name).map(piece => piece.tally))
}

// `warning_comes_true` shows that this is `has_parted_pieces` once the verdict has been given.
spec fn would_have_parted_pieces(items: Items, name: Str, id: Str, proposed: Tally) -> Bool {
  some_stay = any _, item in items {
    item.set == name
      and (shares_after(item, id, proposed).kept > 0 or shares_after(item, id, proposed).boxed > 0)
  }

  some_sold = any _, item in items {
    item.set == name and shares_after(item, id, proposed).sold > 0
  }

  some_given = any _, item in items {
    item.set == name and shares_after(item, id, proposed).given > 0
  }

  (some_stay and (some_sold or some_given)) or (some_sold and some_given)
}

spec fn shares_after(item: Item, id: Str, proposed: Tally) -> Shares {
  if item.id == id { proposed.shares } else { item.tally.shares }
}

// Whether a set that's whole now would be broken if this piece's tally became `proposed`.
pub fn would_break(items: Items, piece: Item, proposed: Tally) -> Bool {
  claim result
    == (piece.set is some(set)
      and would_have_parted_pieces(items, set, piece.id, proposed)
      and not has_parted_pieces(items, set))

  name = piece.set else return false
  tallies =
    pieces(items, name).map(other => if other.id == piece.id { proposed } else { other.tally })
  are_parted(tallies) and not is_broken(items, name)
}

pub proof fn warning_comes_true(before: Items, after: Items, id: Str, proposed: Tally) {
  require every other, item in before { item.id == other }
  require before.get(id) is some(piece)
    and after.get(id) is some(changed)
    and changed == Item { ..piece, tally: proposed, pins: changed.pins }
  require every other: Text { other == id or after.get(other) == before.get(other) }

  claim every name: Text {
    would_have_parted_pieces(before, name, id, proposed) == has_parted_pieces(after, name)
  }
}
