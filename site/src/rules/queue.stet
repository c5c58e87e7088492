// The order in which items come up for a verdict. It's worked out afresh after every change.
import ./accessories
import ./fit { Gauge }
import ./items { Item, number_counted }
import ./plan { Plan }
import ./spaces { Kind }

// Why an item has its place, from the most pressing reason to the least.
pub type Reason = serves_latest | serves_earlier | set_begun | room

// The gauge is that of the fullest kind that any of the item counts in.
pub data Entry { item: Item, reason: Reason, gauge: Gauge }

fn needs_verdict(plan: Plan, item: Item) -> Bool {
  claim result == (item.tally.shares.total() < item.tally.owned or plan.needs_second_look(item))
  claim if item.is_going() { not result }

  item.tally.waiting > 0 or plan.needs_second_look(item)
}

fn serves_latest(plan: Plan, item: Item) -> Bool {
  claim result == any id in plan.answers.last_decided {
    accessories.none_is_left(plan.items, id) and item.serves.has(id)
  }

  item.serves.any(id => plan.answers.last_decided.has(id) and accessories.is_going(plan.items, id))
}

fn reason_for(plan: Plan, item: Item) -> Reason {
  spec has_lost_one = any id in item.serves { accessories.none_is_left(plan.items, id) }
  spec follows_a_piece = any id, other in plan.items {
    id != item.id
      and other.set is some(name)
      and item.set == name
      and other.tally.waiting < other.tally.owned
  }

  claim (result == :serves_latest) == serves_latest(plan, item)
  claim (result is (:serves_latest | :serves_earlier)) == has_lost_one
  claim (result == :room) == not (has_lost_one or follows_a_piece)

  if serves_latest(plan, item) { return :serves_latest }
  if item.serves.any(id => accessories.is_going(plan.items, id)) { return :serves_earlier }
  if item.set is none { return :room }
  is_begun = plan.items.any(
    (id, other) => id != item.id and other.set == item.set and other.tally.shares.total() > 0
  )
  if is_begun { :set_begun } else { :room }
}

// A kind that has not a liter of storage is the fullest that there can be.
fn fullness(gauge: Gauge) -> Int { gauge.percent() else Int.max_value() }

spec fn is_as_full(gauge: Gauge, other: Gauge) -> Bool {
  if gauge.percent() == other.percent() {
    return gauge.load - gauge.capacity >= other.load - other.capacity
  }

  percent = gauge.percent() else return true
  other.percent() is some(others) and percent >= others
}

// Of the kinds that any of the item counts in, it's the fullest, and the leftmost of those that
// tie.
spec fn is_fullest_for(gauge: Gauge, item: Item, plan: Plan) -> Bool {
  gauge == fit.gauge(plan.items, plan.spaces, gauge.kind)
    and gauge.load > 0
    and number_counted(item, plan.spaces, gauge.kind) > 0
    and every kind: Kind {
      other = fit.gauge(plan.items, plan.spaces, kind)
      number_counted(item, plan.spaces, kind) <= 0
        or (is_as_full(gauge, other)
          and (Int(gauge.kind) <= Int(kind) or not is_as_full(other, gauge)))
    }
}

fn fullest_for(item: Item, plan: Plan, gauges: [Gauge]) -> Gauge {
  gauges
      .filter(gauge => item.counted_in(gauge.kind, plan.spaces) > 0)
      .min_by(gauge => (-fullness(gauge), -gauge.excess(), Int(gauge.kind)))
    else panic("something that's staying counts in no kind")
}

spec fn may_come_before(first: Entry, second: Entry) -> Bool {
  if first.reason != second.reason {
    return first.reason == :serves_latest
      or second.reason == :room
      or (first.reason == :serves_earlier and second.reason == :set_begun)
  }

  if first.gauge.kind != second.gauge.kind { return is_as_full(first.gauge, second.gauge) }
  if first.item.last_use != second.item.last_use {
    return Int(first.item.last_use) > Int(second.item.last_use)
  }

  first.item.tally.staying() * first.item.liters >= second.item.tally.staying() * second.item.liters
}

// The queue is in ascending order of these, field by field. So each figure for which more means
// sooner is negated.
data Rank { reason: Int, percent_full: Int, liters_over: Int, disuse: Int, bulk: Int }
Rank is Ordered

fn Entry.rank(self) -> Rank {
  Rank {
    reason: Int(@reason),
    percent_full: -fullness(@gauge),
    liters_over: -@gauge.excess(),
    disuse: -Int(@item.last_use),
    bulk: -@item.staying_liters(),
  }
}

pub fn entries(plan: Plan) -> List<Entry> {
  // Nothing that needs a verdict is left out or repeated, and nothing else is asked about.
  claim every _, item in plan.items {
    not needs_verdict(plan, item) or result.any(entry => entry.item == item)
  }

  claim every entry in result { needs_verdict(plan, entry.item) }
  claim result.size == plan.items.values().count(item => needs_verdict(plan, item))

  // Letting go of a camera brings up its lenses next.
  claim every entry in result {
    not serves_latest(plan, entry.item) or serves_latest(plan, result[0].item)
  }

  // Only an accessory of something that's going, or a piece of a set, is brought forward.
  claim every entry in result {
    entry.reason == :room
      or entry.item.set is not none
      or entry.item.serves.any(id => accessories.is_going(plan.items, id))
  }

  // Each entry has the true item, reason and gauge, and the whole queue is in order by those.
  claim every entry in result {
    plan.items.get(entry.item.id) == entry.item and entry.reason == reason_for(plan, entry.item)
  }

  claim every entry in result { is_fullest_for(entry.gauge, entry.item, plan) }
  claim every later in 0..result.size {
    every earlier in 0..later { may_come_before(result[earlier], result[later]) }
  }

  gauges = Kind.all.map(kind => fit.gauge(plan.items, plan.spaces, kind))
  plan.items.values()
    .filter(item => needs_verdict(plan, item))
    .map(item => Entry {
      item,
      reason: reason_for(plan, item),
      gauge: fullest_for(item, plan, gauges),
    })
    .sorted_by(entry => entry.rank())
}

// The queue never starts on storage that has room while something from overfull storage is waiting.
// That follows from its order, and is claimed apart so that a slip in `may_come_before` would show.
pub proof fn overfull_storage_comes_first(plan: Plan) {
  spec queue = entries(plan)
  claim every entry in queue {
    if queue[0].reason == :room and entry.gauge.load > entry.gauge.capacity {
      queue[0].gauge.load > queue[0].gauge.capacity
    }
  }
}
