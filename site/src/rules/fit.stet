// Measures the belongings against the storage.
import ./items { Item, Items, has_sound_pins, number_counted }
import ./packing { Placing }
import ./pins
import ./spaces { Kind, Space }

// How full one kind of storage is, in liters. The load is all that hasn't been let go, since
// whatever is boxed or still waiting on moving day comes along too.
pub data Gauge { key kind: Kind, capacity: Int, load: Int }

pub fn Gauge.is_over(self) -> Bool { @load > @capacity }

// This is negative when there's room to spare.
pub fn Gauge.excess(self) -> Int { @load - @capacity }

// It's rounded up, so that storage that's just over never reads 100%. It's none if no space of this
// kind holds a liter, which doesn't mean that none is listed.
pub fn Gauge.percent(self) -> Int? {
  claim (result is none) == (@capacity <= 0)
  claim if result is some(percent) {
    (percent - 1) * @capacity < @load * 100 <= percent * @capacity
  }

  claim if result is some(percent) { (percent > 100) == (@load > @capacity) }

  if @capacity <= 0 { return none }
  (@load * 100).ceil_div(@capacity)
}

pub spec fn room_taken(item: Item, spaces: [Space], kind: Kind) -> Int {
  number_counted(item, spaces, kind) * item.liters
}

pub spec fn room_needed(items: Items, spaces: [Space], kind: Kind) -> Int {
  items.values().sum(item => room_taken(item, spaces, kind))
}

pub spec fn room_available(spaces: [Space], kind: Kind) -> Int {
  spaces.sum(space => if space.kind == kind { space.liters() } else { 0 })
}

pub fn gauge(items: Items, spaces: [Space], kind: Kind) -> Gauge {
  claim result.kind == kind
  claim result.load == room_needed(items, spaces, kind)
  claim result.capacity == room_available(spaces, kind)
  claim if every _, item in items { has_sound_pins(item, spaces) } {
    every _, item in items { number_counted(item, spaces, kind) == 0 or result.load > 0 }
  }

  Gauge {
    kind,
    capacity: spaces.sum(space => if space.kind == kind { space.liters() } else { 0 }),
    load: items.values().sum(item => item.counted_in(kind, spaces) * item.liters),
  }
}

// Pins move liters from one cabinet to another, and never lose or add any.
pub proof fn the_kinds_count_all_that_stays(items: Items, spaces: [Space]) {
  claim room_needed(items, spaces, :closet)
      + room_needed(items, spaces, :shelves)
      + room_needed(items, spaces, :kitchen)
      + room_needed(items, spaces, :drawers)
      + room_needed(items, spaces, :utility)
    == items.values().sum(item => item.tally.staying() * item.liters)

  prove every item in items.values() {
    room_taken(item, spaces, :closet)
        + room_taken(item, spaces, :shelves)
        + room_taken(item, spaces, :kitchen)
        + room_taken(item, spaces, :drawers)
        + room_taken(item, spaces, :utility)
      == item.tally.staying() * item.liters
  } by {
    pins.each_pin_has_one_kind(item.pins, spaces)
  }
}

// When just one item changes, each kind's load changes by just that item's share of it.
pub proof fn load_follows_one_item(before: Items, after: Items, spaces: [Space], id: Str) {
  require after.keys() == before.keys()
  require every other, item in before { other == id or identical(after.get(other), some(item)) }

  claim if before.get(id) is some(was) and after.get(id) is some(now) {
    every kind: Kind {
      room_needed(after, spaces, kind)
        == room_needed(before, spaces, kind)
          - room_taken(was, spaces, kind)
          + room_taken(now, spaces, kind)
    }
  }

  if before.keys().find(id) is some(at) {
    prove after.values().without(at) == before.values().without(at)
    prove every kind: Kind {
      room_needed(after, spaces, kind) - room_taken(after.values()[at], spaces, kind)
        == room_needed(before, spaces, kind) - room_taken(before.values()[at], spaces, kind)
    } by {
      sum_without(before.values(), at, item => room_taken(item, spaces, kind))
      sum_without(after.values(), at, item => room_taken(item, spaces, kind))
    }
  }
}

spec fn fits_alone(item: Item, spaces: [Space]) -> Bool {
  item.tally.staying() <= pins.in_all(item.pins, spaces)
    or any space in spaces { space.kind == item.kind and item.liters <= space.liters() }
}

// Two small cupboards don't hold one big thing, whatever they add up to. This is only about the
// unpinned ones.
pub fn is_too_big(item: Item, spaces: [Space]) -> Bool {
  claim result == not fits_alone(item, spaces)

  item.unpinned(spaces) > 0
    and not spaces.any(space => space.kind == item.kind and space.liters() >= item.liters)
}

pub type Outlook = nothing_listed | over | too_big | left_over | fits

// This is the one place that decides whether the page may say that things fit.
pub fn outlook(items: Items, spaces: [Space]) -> Outlook {
  proved require every _, item in items { has_sound_pins(item, spaces) }

  spec has_room = every kind: Kind {
    room_needed(items, spaces, kind) <= room_available(spaces, kind)
  }

  spec each_fits_alone = every _, item in items { fits_alone(item, spaces) }
  spec all_are_placed = every placing in packing.pack(items, spaces) { placing.left_over() == 0 }

  claim (result == :fits) == (items.size > 0 and has_room and each_fits_alone and all_are_placed)
  claim (result == :over) == not has_room
  claim (result == :too_big) == (has_room and not each_fits_alone)
  claim (result == :left_over) == (has_room and each_fits_alone and not all_are_placed)

  // Nobody is told that things fit, and then arrives with something that won't go in.
  claim if result == :fits {
    any placings: List<Placing> {
      packing.is_possible(placings, items, spaces)
        and every placing in placings { placing.left_over() == 0 }
    }
  }

  if items.size == 0 { return :nothing_listed }
  if Kind.all.any(kind => gauge(items, spaces, kind).is_over()) { return :over }
  if items.any((_, item) => is_too_big(item, spaces)) { return :too_big }
  if packing.pack(items, spaces).any(placing => placing.left_over() > 0) { return :left_over }
  :fits
}
