// The lines that say what the packing puts in each space, and what it leaves over.
import ./items { Item, Items }
import ./packing { Placing }
import ./spaces { Space }

// `pinned` is a part of `count`.
pub data Line { item: Item, count: Int, pinned: Int }

// How many of one item someone would count, going down these lines.
spec fn number_shown(lines: [Line], id: Str) -> Int {
  lines.sum(line => if line.item.id == id { line.count } else { 0 })
}

spec fn count_at(placing: Placing, at: Int) -> Int {
  (placing.pinned.counts.get(at) else 0) + (placing.unpinned.counts.get(at) else 0)
}

spec fn number_in(placings: [Placing], at: Int, id: Str) -> Int {
  placings.sum(placing => if placing.item.id == id { count_at(placing, at) } else { 0 })
}

spec fn number_left_over(placings: [Placing], id: Str) -> Int {
  placings.sum(placing => {
    if placing.item.id == id { placing.pinned.left_over + placing.unpinned.left_over } else { 0 }
  })
}

// `at` is the space's position in the list of storage.
pub fn in_space(placings: [Placing], at: Int) -> List<Line> {
  claim every id: Text { number_shown(result, id) == number_in(placings, at, id) }
  claim result.sum(line => line.count * line.item.liters) == packing.liters_put_in(placings, at)
  claim every line in result {
    any placing in placings {
      line.item == placing.item and placing.pinned.counts.get(at) == line.pinned
    }
  }

  var lines = List<Line>()
  for done, placing in placings {
    invariant every id: Text {
      number_shown(lines, id) == number_in(placings[..done], at, id)
    }

    invariant lines.sum(line => line.count * line.item.liters)
      == packing.liters_put_in(placings[..done], at)

    count = placing.count(at)
    if count > 0 {
      lines.push(Line { item: placing.item, count, pinned: placing.pinned.counts[at] })
    }
  }

  lines
}

pub fn left_over(placings: [Placing]) -> List<Line> {
  claim every id: Text { number_shown(result, id) == number_left_over(placings, id) }

  var lines = List<Line>()
  for placing in placings {
    count = placing.left_over()
    if count > 0 {
      lines.push(Line { item: placing.item, count, pinned: placing.pinned.left_over })
    }
  }

  lines
}

pub fn liters(lines: [Line]) -> Int { lines.sum(line => line.count * line.item.liters) }

// The liters that lose their place from one packing to the next, of all but the item `id`. It goes
// item by item, so that one which gains a place doesn't hide another's loss.
pub fn pushed_out(before: [Placing], after: [Placing], id: Str) -> Int {
  had_no_place = Map.of(before, placing => (placing.item.id, placing.left_over()))
  after
    .filter(placing => placing.item.id != id)
    .sum(
      placing => max(placing.left_over() - had_no_place[placing.item.id], 0) * placing.item.liters
    )
}

// With the claims above, each thing that's staying is on just one line, in a space or left over.
pub proof fn each_thing_is_shown_once(placings: [Placing], items: Items, spaces: [Space], id: Str) {
  require every listed_id, item in items { item.id == listed_id }
  require packing.is_possible(placings, items, spaces)

  claim range_list(0, spaces.size).sum(at => number_in(placings, at, id))
      + number_left_over(placings, id)
    == (if items.get(id) is some(item) { Int(item.tally.staying()) } else { 0 })

  spec positions = range_list(0, spaces.size)
  prove every placing in placings {
    positions.sum(at => if placing.item.id == id { count_at(placing, at) } else { 0 })
      == (if placing.item.id == id { number_placed(placing) } else { 0 })
  } by {
    counts_add_up(placing, spaces.size)
  }

  sum_by_rows_or_columns(
    placings,
    positions,
    (placing, at) => if placing.item.id == id { count_at(placing, at) } else { 0 },
    placing => if placing.item.id == id { number_placed(placing) } else { 0 },
    at => number_in(placings, at, id),
  )

  prove placings.sum(placing => if placing.item.id == id { number_placed(placing) } else { 0 })
      + number_left_over(placings, id)
    == placings.map(placing => placing.item).sum(item => staying_of(item, id))
  permutation_sum(
    placings.map(placing => placing.item),
    items.values(),
    item => staying_of(item, id),
  )
  if items.keys().find(id) is some(at) {
    sum_differs_at(items.values(), at, item => staying_of(item, id), _ => 0)
  }
}

spec fn staying_of(item: Item, id: Str) -> Int {
  if item.id == id { item.tally.staying() } else { 0 }
}

spec fn number_placed(placing: Placing) -> Int {
  placing.pinned.counts.sum() + placing.unpinned.counts.sum()
}

proof fn counts_add_up(placing: Placing, size: Int) {
  require 0 <= size <= placing.pinned.counts.size and size <= placing.unpinned.counts.size

  claim range_list(0, size).sum(at => count_at(placing, at))
    == placing.pinned.counts[..size].sum() + placing.unpinned.counts[..size].sum()

  if size > 0 { counts_add_up(placing, size - 1) }
}
