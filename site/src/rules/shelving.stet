// Lays out the picture of one kind of storage. It's a cabinet that fills from the bottom, and
// whatever doesn't fit is piled on top.
import ./fit { Gauge }
import ./items { Item }
import ./plan { Plan }
import ./spaces { Kind }

const cabinet_rows = 4.0
const pile_rows = 3.0

// These go onto the shelves in this order.
pub type Standing = kept | boxed | waiting

// The part of an item that lies on one row. `left` and `width` are fractions of that row.
pub data Block { item: Item, standing: Standing, row: Int, left: F64, width: F64, pieces: Int }

pub fn Block.is_outside(self) -> Bool { F64(@row) >= cabinet_rows }

// The pins go to the kept ones first, and then to the boxed. So those that are drawn as waiting are
// the ones that would leave this cabinet if they were let go.
fn count_of(plan: Plan, item: Item, standing: Standing, kind: Kind) -> Int {
  (kept, boxed) = (item.tally.shares.kept, item.tally.shares.boxed)
  (from, to) = match standing {
    :kept => (0, kept)
    :boxed => (kept, kept + boxed)
    :waiting => (kept + boxed, item.tally.staying())
  }

  if from == to { return 0 }
  item.still_counted_in(kind, plan.spaces, to) - item.still_counted_in(kind, plan.spaces, from)
}

// How many rows the first `liters` reach. A pile that would be too tall is squeezed.
fn reach(gauge: Gauge, liters: Int) -> F64 {
  if liters < gauge.capacity { return cabinet_rows * F64(liters) / F64(gauge.capacity) }
  pile_liters = max(F64(gauge.excess()), F64(gauge.capacity) * pile_rows / cabinet_rows)
  cabinet_rows + pile_rows * F64(liters - gauge.capacity) / pile_liters
}

pub fn blocks(plan: Plan, gauge: Gauge) -> List<Block> {
  // What the queue will ask about first goes on top.
  stored = plan.items.values()
    .filter(item => item.counted_in(gauge.kind, plan.spaces) > 0)
    .sorted_by(item => (Int(item.last_use), item.staying_liters()))

  var laid = List<Block>(), filled = 0
  for standing in Standing.all {
    for item in stored {
      count = count_of(plan, item, standing, gauge.kind)
      liters = count * item.liters
      if liters == 0 { continue }
      laid.append(
        cut_into_rows(item, standing, count, reach(gauge, filled), reach(gauge, filled + liters))
      )
      filled += liters
    }
  }

  laid
}

// The items that are at least partly on top of the cabinet.
pub fn piled(plan: Plan, gauge: Gauge) -> List<Item> {
  outside = blocks(plan, gauge).filter(block => block.is_outside())
  Map.of(outside, block => (block.item.id, block.item)).values()
}

fn cut_into_rows(item: Item, standing: Standing, count: Int, start: F64, end: F64) -> List<Block> {
  var parts = List<Block>(), row = 0
  while F64(row) < end {
    left = max(start - F64(row), 0.0)
    width = min(end - F64(row), 1.0) - left
    if width > 0.0 {
      // Thinner pieces than a twentieth of a row would blur together.
      pieces = min(F64(count) * width / (end - start), width * 20.0)
      parts.push(Block {
        item,
        standing,
        row,
        left,
        width,
        pieces: pieces.round().to_int_clamped(1, 20),
      })
    }

    row += 1
  }

  parts
}
