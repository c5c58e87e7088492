// The order in which things come up for a verdict. It's worked out afresh after every change.
import ./accessories
import ./fit { Gauge }
import ./items { Item }
import ./plan { Plan }
import ./spaces { Kind }

// Why an item has its place, from the most pressing reason to the least.
pub type Reason = serves_latest | serves_earlier | set_begun | room

// The queue is in ascending order of these.
type Rank = (Int, Int, Int, Int, Int)

pub data Entry { item: Item, reason: Reason, gauge: Gauge }

fn needs_verdict(plan: Plan, item: Item) -> Bool {
  claim result == (item.tally.shares.total() < item.tally.owned or plan.needs_second_look(item))
  claim if item.is_going() { not result }

  item.tally.waiting > 0 or plan.needs_second_look(item)
}

fn serves_latest(plan: Plan, item: Item) -> Bool {
  item.serves.any(id => plan.last_decided.has(id) and accessories.is_going(plan.items, id))
}

fn reason_for(plan: Plan, item: Item) -> Reason {
  if serves_latest(plan, item) { return :serves_latest }
  if item.serves.any(id => accessories.is_going(plan.items, id)) { return :serves_earlier }
  if item.set is none { return :room }
  is_begun = plan.items.any(
    (id, other) => id != item.id and other.set == item.set and other.tally.shares.total() > 0
  )
  if is_begun { :set_begun } else { :room }
}

// A kind that has no storage at all is the fullest that there can be.
fn fullness(gauge: Gauge) -> Int { gauge.percent() else Int.max_value() }

// Within the fullest kind of storage, the longest unused come first, and then the bulkiest.
fn Entry.rank(self) -> Rank {
  (Int(@reason), -fullness(@gauge), -@gauge.excess(), -Int(@item.last_use), -@item.staying_liters())
}

pub fn entries(plan: Plan) -> List<Entry> {
  // Nothing that needs a verdict is left out, and nothing else is asked about.
  claim every _, item in plan.items {
    not needs_verdict(plan, item) or result.any(entry => entry.item == item)
  }

  claim every entry in result { needs_verdict(plan, entry.item) }

  // Letting go of a camera brings up its lenses next.
  claim every entry in result {
    not serves_latest(plan, entry.item) or serves_latest(plan, result[0].item)
  }

  // Unless an accessory or a set is being followed up, the first is from the fullest storage.
  claim every entry in result {
    entry.reason == :room
      or entry.item.set is not none
      or entry.item.serves.any(id => accessories.is_going(plan.items, id))
  }

  claim every entry in result {
    entry.gauge == fit.gauge(plan.items, plan.spaces, entry.item.kind)
  }

  claim every entry in result {
    result[0].reason != :room or fullness(entry.gauge) <= fullness(result[0].gauge)
  }

  gauges = Kind.all.map(kind => fit.gauge(plan.items, plan.spaces, kind))
  plan.items.values()
    .filter(item => needs_verdict(plan, item))
    .map(item => Entry { item, reason: reason_for(plan, item), gauge: gauges[Int(item.kind)] })
    .sorted_by(entry => entry.rank())
}
