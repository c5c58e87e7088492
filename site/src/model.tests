// A slow and plain version of a move, for the page to be compared with. It follows every single
// plate and book, and asks nothing of the code in rules/.
import ./rules/items { Liters }
import ./rules/plan { Plan }
import ./rules/samples
import ./rules/spaces { Kind, Length }
import ./rules/tally { Shares, Verdict }

pub type Fate = waiting | kept | boxed | sold | given

pub table fate_for(verdict: Verdict) -> Fate {
  :keep => :kept
  :sell => :sold
  :give => :given
  :box  => :boxed
}

// An item as the model has it, with a fate for each of its things.
pub data PlainItem {
  name: Text,
  fates: List<Fate>,
  kind: Kind = :shelves,
  liters: Liters = 1,
  serves: List<Text> = [],
  is_in_set: Bool = false,
  // Whether it has had a verdict since it was stranded.
  is_kept_anyway: Bool = false,
  // There's a cupboard's position for each one that's pinned.
  pins: List<Int> = [],
}

pub data Cupboard { kind: Kind, liters: Length }

pub data Move {
  items: List<PlainItem>,
  cupboards: List<Cupboard> = [],
  is_split_accepted: Bool = false,
}

pub fn PlainItem.number(self, fate: Fate) -> Int { @fates.count(other => other == fate) }

pub fn PlainItem.coming(self) -> Int { @fates.count(fate => fate is not (:sold | :given)) }

// One of an item that's coming, with the cupboard that it's pinned to.
data Thing { item: PlainItem, pin: Int? }

fn PlainItem.things(self) -> List<Thing> {
  List.filled_by(@coming(), i => Thing { item: self, pin: @pins.get(i) })
}

fn Move.kind_of(self, thing: Thing) -> Kind {
  if thing.pin is some(at) { @cupboards[at].kind } else { thing.item.kind }
}

pub fn Move.counts_in(self, item: PlainItem, kind: Kind) -> Bool {
  item.things().any(thing => @kind_of(thing) == kind)
}

pub fn Move.free_liters(self, kind: Kind) -> Int {
  var free = 0
  for cupboard in @cupboards {
    if cupboard.kind == kind { free += cupboard.liters }
  }

  for item in @items {
    for thing in item.things() {
      if @kind_of(thing) == kind { free -= item.liters }
    }
  }

  free
}

// The whole percentage, rounded up, and then the liters over. With no storage, it's the fullest.
fn Move.fullness(self, kind: Kind) -> (Int, Int) {
  capacity =
    @cupboards.sum(cupboard => if cupboard.kind == kind { Int(cupboard.liters) } else { 0 })
  over = -@free_liters(kind)
  if capacity == 0 { return (Int.max_value(), over) }
  var percent = 0
  while percent * capacity < (capacity + over) * 100 { percent += 1 }
  (percent, over)
}

pub fn Move.fullest_kind(self, item: PlainItem) -> Kind {
  kinds = Kind.all.filter(kind => @counts_in(item, kind))
  var fullest = kinds[0]
  for kind in kinds {
    if @fullness(kind) > @fullness(fullest) { fullest = kind }
  }

  fullest
}

pub fn Move.is_too_big(self, item: PlainItem) -> Bool {
  item.coming() > item.pins.size
    and @cupboards.all(cupboard => cupboard.kind != item.kind or cupboard.liters < item.liters)
}

// One thing, the kind that it counts in, and its cupboard, which is none if it's left over.
pub data Packed { name: Text, kind: Kind, is_pinned: Bool, cupboard: Int? }

fn goes_in_before(one: Thing, other: Thing) -> Bool {
  if (one.pin is none) != (other.pin is none) { return other.pin is none }
  one.item.liters > other.item.liters
}

// Packs things one at a time.
pub fn Move.packed(self) -> List<Packed> {
  var unpacked = @items.flat_map(item => item.things())
  var free_liters: List<Int> = @cupboards.map(cupboard => Int(cupboard.liters))
  var packed = List<Packed>()
  while not unpacked.is_empty() {
    var next = 0
    for at, other in unpacked {
      if goes_in_before(other, unpacked[next]) { next = at }
    }

    thing = unpacked.remove(next)
    item = thing.item
    var best: Int? = none
    for at, free in free_liters {
      may_go = if thing.pin is none { @cupboards[at].kind == item.kind } else { thing.pin == at }
      if not may_go or free < item.liters { continue }
      if best is some(other) and free_liters[other] <= free { continue }
      best = at
    }

    if best is some(at) { free_liters[at] -= item.liters }
    packed.push(Packed {
      name: item.name,
      kind: @kind_of(thing),
      is_pinned: thing.pin is not none,
      cupboard: best,
    })
  }

  packed
}

// The name, the number and the number pinned of each item in a cupboard, or else of each that's
// left over. The largest come first.
pub fn Move.lines(self, cupboard: Int?) -> List<(Text, Int, Int)> {
  here = @packed().filter(one => one.cupboard == cupboard)
  var lines = List<(Text, Int, Int)>()
  for item in @items.sorted_by(it => -it.liters) {
    own = here.filter(one => one.name == item.name)
    if not own.is_empty() {
      lines.push((item.name, own.size, own.count(one => one.is_pinned)))
    }
  }

  lines
}

// The liters of the other things that have a place now, and wouldn't in `next`.
pub fn Move.pushed_out(self, name: Str, next: Move) -> Int {
  var had_no_place = @packed().filter(one => one.cupboard is none).map(one => one.name)
  var liters = 0
  for one in next.packed() {
    if one.name == name or one.cupboard is not none { continue }
    match had_no_place.find(one.name) {
      some(at) => _ = had_no_place.remove(at)
      none => liters += @item(one.name).liters
    }
  }

  liters
}

pub fn Move.short_kinds(self) -> List<Kind> {
  packed = @packed()
  Kind.all.filter(kind => packed.any(one => one.cupboard is none and one.kind == kind))
}

pub fn Move.item(self, name: Str) -> PlainItem {
  @items.first_where(item => item.name == name) else panic("nothing has that name")
}

pub fn Move.is_stranded(self, item: PlainItem) -> Bool {
  item.coming() > 0 and item.serves.size > 0 and item.serves.all(name => @item(name).coming() == 0)
}

pub fn Move.is_set_broken(self) -> Bool {
  places = @items
    .filter(item => item.is_in_set)
    .flat_map(item => item.fates)
    .filter(fate => fate != :waiting)
    .map(fate => if fate == :boxed { Fate.kept } else { fate })
  places.any(place => place != places[0])
}

pub fn Move.is_held_up(self) -> Bool { @is_set_broken() and not @is_split_accepted }

fn Move.is_open(self, item: PlainItem, fate: Fate) -> Bool {
  fate == :waiting or (fate is (:kept | :boxed) and @is_stranded(item) and not item.is_kept_anyway)
}

pub fn Move.in_question(self, item: PlainItem) -> Int {
  item.fates.count(fate => @is_open(item, fate))
}

// Gives a fate to each one that's picked. `answered` names the items that it's a verdict on.
pub fn Move.after(
  self,
  fate: Fate,
  is_picked: fn(PlainItem, Fate) -> Bool,
  answered: [Text] = [],
) -> Move {
  var next = copy self
  for edit item in next.items {
    item.fates = item.fates.map(had => if is_picked(item, had) { fate } else { had })
    item.pins.sort()
    while item.pins.size > item.coming() { _ = item.pins.pop() }
  }

  next.items = next.items.map(item => PlainItem {
    ..item,
    is_kept_anyway: next.is_stranded(item) and (item.is_kept_anyway or answered.has(item.name)),
  })

  if not next.is_set_broken() { next.is_split_accepted = false }
  next
}

pub fn Move.after_card(self, name: Str, fate: Fate) -> Move {
  @after(fate, (item, had) => item.name == name and @is_open(item, had), answered: [Text(name)])
}

pub fn Move.after_mending(self, fate: Fate) -> Move {
  pieces = @items.filter(item => item.is_in_set).map(item => item.name)
  @after(fate, (item, _) => item.is_in_set, answered: pieces)
}

// Whether this is an accessory of the named item, or of one of those, within so many steps.
fn Move.leads_to(self, item: PlainItem, name: Str, steps: Int) -> Bool {
  steps > 0
    and item.serves.any(served => served == name or @leads_to(@item(served), name, steps - 1))
}

pub fn Move.after_together(self, name: Str, along: [Text], fate: Fate) -> Move {
  @after(
    fate,
    (item, had) => (item.name == name and @is_open(item, had))
      or (along.has(item.name) and had is not (:sold | :given)),
    answered: [Text(name)],
  )
}

// Tries every choice of an item's accessories, for the most that can go without any of them leaving
// behind something that it serves.
pub fn Move.going_along(self, name: Str) -> List<Text> {
  if @after_card(name, :sold).item(name).coming() > 0 { return [] }
  var choices: List<List<Text>> = [[]]
  for item in @items {
    if item.name == name or item.coming() == 0 { continue }
    if @leads_to(item, name, @items.size) { choices += choices.map(choice => choice + [item.name]) }
  }

  choices
      .filter(choice => {
        after = @after_together(name, choice, :sold)
        choice.all(one => @item(one).serves.all(served => after.item(served).coming() == 0))
      })
      .max_by(choice => choice.size)
    else panic("taking nothing along is always a choice")
}

// The same move, as the page saves it.
pub fn Move.plan(self) -> Plan {
  listed = @items.map(
    item => samples.item(
      item.name,
      kind: item.kind,
      liters: item.liters,
      owned: item.fates.size,
      shares: Shares {
        kept: item.number(:kept),
        sold: item.number(:sold),
        given: item.number(:given),
        boxed: item.number(:boxed),
      },
      serves: item.serves,
      set: if item.is_in_set { "China" } else { none },
      pins: Map.of(item.pins, at => ("{at}", item.pins.count(other => other == at))),
    )
  )
  spaces = List.filled_by(
    @cupboards.size,
    i => samples.space("{i}", @cupboards[i].kind, @cupboards[i].liters),
  )

  // Each is entered twice, so that it can serve one that's listed after it.
  samples.plan_of(listed + listed, spaces)
}
