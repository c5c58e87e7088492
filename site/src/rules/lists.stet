// What's bound for each destination.
import ./items { Item, Items }
import ./tally { Tally }

pub table Destination | title: Str {
  keep                | "Keep"
  sell                | "Sell"
  give                | "Give away"
  box                 | "Boxed for later"
  queue               | "Still in the queue"
}

// Each list has those that got its verdict, and the queue's has all the rest.
spec fn share_for(tally: Tally, destination: Destination) -> Int {
  match destination {
    :keep => tally.shares.count(:keep)
    :sell => tally.shares.count(:sell)
    :give => tally.shares.count(:give)
    :box => tally.shares.count(:box)
    :queue => tally.owned - tally.shares.total()
  }
}

pub fn count(item: Item, destination: Destination) -> Int {
  claim result == share_for(item.tally, destination)

  match destination {
    :keep => item.tally.shares.kept
    :sell => item.tally.shares.sold
    :give => item.tally.shares.given
    :box => item.tally.shares.boxed
    :queue => item.tally.waiting
  }
}

pub fn bound_for(items: Items, destination: Destination) -> List<Item> {
  claim result == items.values().filter(item => share_for(item.tally, destination) > 0)

  items.values().filter(item => count(item, destination) > 0)
}

// How many of one item someone would count, going down a list line by line.
spec fn number_listed(items: Items, destination: Destination, id: Str) -> Int {
  bound_for(items, destination)
    .sum(line => if line.id == id { count(line, destination) } else { 0 })
}

// Nothing is left off the lists, and nothing is promised to two places.
pub proof fn each_thing_is_listed_once(items: Items, id: Str) {
  require every listed_id, item in items { item.id == listed_id }

  claim number_listed(items, :keep, id)
      + number_listed(items, :sell, id)
      + number_listed(items, :give, id)
      + number_listed(items, :box, id)
      + number_listed(items, :queue, id)
    == (if items.get(id) is some(item) { Int(item.tally.owned) } else { 0 })

  prove every destination: Destination {
    number_listed(items, destination, id)
      == (if items.get(id) is some(item) { count(item, destination) } else { 0 })
  } by {
    has_one_line_at_most(items, destination, id)
  }
}

proof fn has_one_line_at_most(items: Items, destination: Destination, id: Str) {
  require every listed_id, item in items { item.id == listed_id }

  claim number_listed(items, destination, id)
    == (if items.get(id) is some(item) { count(item, destination) } else { 0 })

  prove number_listed(items, destination, id)
    == items.values().sum(line => if line.id == id { count(line, destination) } else { 0 })

  if items.keys().find(id) is some(at) {
    sum_differs_at(
      items.values(),
      at,
      line => if line.id == id { count(line, destination) } else { 0 },
      _ => 0,
    )
  }
}

// `boxed` is a part of `undecided`.
pub data Totals {
  kept: Int = 0,
  sold: Int = 0,
  given: Int = 0,
  undecided: Int = 0,
  boxed: Int = 0,
  owned: Int = 0,
}

pub fn totals(items: [Item]) -> Totals {
  claim result.kept + result.sold + result.given + result.undecided == result.owned
  claim result.owned == items.sum(item => Int(item.tally.owned))
  claim result.kept == items.sum(item => Int(item.tally.shares.kept))
  claim result.sold == items.sum(item => Int(item.tally.shares.sold))
  claim result.given == items.sum(item => Int(item.tally.shares.given))
  claim result.boxed == items.sum(item => Int(item.tally.shares.boxed))

  var sums = Totals {}
  for item in items {
    sums.kept += item.tally.shares.kept
    sums.sold += item.tally.shares.sold
    sums.given += item.tally.shares.given
    sums.undecided += item.tally.undecided()
    sums.boxed += item.tally.shares.boxed
    sums.owned += item.tally.owned
  }

  sums
}
