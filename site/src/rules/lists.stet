// What's bound for each destination.
import ./items { Item, Items }

pub table Destination | title: Str {
  keep                | "Keep"
  sell                | "Sell"
  give                | "Give away"
  box                 | "Boxed for later"
  queue               | "Still in the queue"
}

pub fn count(item: Item, destination: Destination) -> Int {
  match destination {
    :keep => item.tally.shares.kept
    :sell => item.tally.shares.sold
    :give => item.tally.shares.given
    :box => item.tally.shares.boxed
    :queue => item.tally.waiting
  }
}

pub fn bound_for(items: Items, destination: Destination) -> List<Item> {
  items.values().filter(item => count(item, destination) > 0)
}

// `boxed` is a part of `undecided`.
pub data Totals {
  kept: Int = 0,
  sold: Int = 0,
  given: Int = 0,
  undecided: Int = 0,
  boxed: Int = 0,
  owned: Int = 0,
}

pub fn totals(items: [Item]) -> Totals {
  claim result.kept + result.sold + result.given + result.undecided == result.owned
  claim result.owned == items.sum(item => Int(item.tally.owned))

  var sums = Totals {}
  for item in items {
    sums.kept += item.tally.shares.kept
    sums.sold += item.tally.shares.sold
    sums.given += item.tally.shares.given
    sums.undecided += item.tally.undecided()
    sums.boxed += item.tally.shares.boxed
    sums.owned += item.tally.owned
  }

  sums
}
