// A slow and plain version of a move, for the page to be compared with. It follows every single
// plate and book, and asks nothing of the code in rules/.
import ./rules/items { Liters }
import ./rules/plan { Plan }
import ./rules/samples
import ./rules/spaces { Kind, Length }
import ./rules/tally { Shares, Verdict }

pub type Fate = waiting | kept | boxed | sold | given

pub table fate_for(verdict: Verdict) -> Fate {
  :keep => :kept
  :sell => :sold
  :give => :given
  :box  => :boxed
}

// There's a fate for each one that's owned.
pub data Thing {
  name: Text,
  fates: List<Fate>,
  kind: Kind = :shelves,
  liters: Liters = 1,
  serves: List<Text> = [],
  is_in_set: Bool = false,
  // Whether it has had a verdict since it was stranded.
  is_kept_anyway: Bool = false,
  // There's a cupboard's position for each one that's pinned.
  pins: List<Int> = [],
}

pub data Cupboard { kind: Kind, liters: Length }

pub data Move {
  things: List<Thing>,
  cupboards: List<Cupboard> = [],
  is_split_accepted: Bool = false,
}

pub fn Thing.number(self, fate: Fate) -> Int { @fates.count(other => other == fate) }

pub fn Thing.coming(self) -> Int { @fates.count(fate => fate is not (:sold | :given)) }

// Each one that's coming, with the cupboard that it's pinned to.
data Piece { thing: Thing, pin: Int? }

fn Thing.pieces(self) -> List<Piece> {
  List.filled_by(@coming(), i => Piece { thing: self, pin: @pins.get(i) })
}

fn Move.kind_of(self, piece: Piece) -> Kind {
  if piece.pin is some(at) { @cupboards[at].kind } else { piece.thing.kind }
}

pub fn Move.counts_in(self, thing: Thing, kind: Kind) -> Bool {
  thing.pieces().any(piece => @kind_of(piece) == kind)
}

pub fn Move.free_liters(self, kind: Kind) -> Int {
  var free = 0
  for cupboard in @cupboards {
    if cupboard.kind == kind { free += cupboard.liters }
  }

  for thing in @things {
    for piece in thing.pieces() {
      if @kind_of(piece) == kind { free -= thing.liters }
    }
  }

  free
}

// The whole percentage, rounded up, and then the liters over. With no storage, it's the fullest.
fn Move.fullness(self, kind: Kind) -> (Int, Int) {
  capacity =
    @cupboards.sum(cupboard => if cupboard.kind == kind { Int(cupboard.liters) } else { 0 })
  over = -@free_liters(kind)
  if capacity == 0 { return (Int.max_value(), over) }
  var percent = 0
  while percent * capacity < (capacity + over) * 100 { percent += 1 }
  (percent, over)
}

pub fn Move.fullest_kind(self, thing: Thing) -> Kind {
  kinds = Kind.all.filter(kind => @counts_in(thing, kind))
  var fullest = kinds[0]
  for kind in kinds {
    if @fullness(kind) > @fullness(fullest) { fullest = kind }
  }

  fullest
}

pub fn Move.is_too_big(self, thing: Thing) -> Bool {
  thing.coming() > thing.pins.size
    and @cupboards.all(cupboard => cupboard.kind != thing.kind or cupboard.liters < thing.liters)
}

// One thing, the kind that it counts in, and its cupboard, which is none if it's left over.
pub data Packed { name: Text, kind: Kind, is_pinned: Bool, cupboard: Int? }

fn goes_in_before(one: Piece, other: Piece) -> Bool {
  if (one.pin is none) != (other.pin is none) { return other.pin is none }
  one.thing.liters > other.thing.liters
}

// Packs things one at a time.
pub fn Move.packed(self) -> List<Packed> {
  var unpacked = @things.flat_map(thing => thing.pieces())
  var rooms: List<Int> = @cupboards.map(cupboard => Int(cupboard.liters))
  var packed = List<Packed>()
  while not unpacked.is_empty() {
    var next = 0
    for at, other in unpacked {
      if goes_in_before(other, unpacked[next]) { next = at }
    }

    piece = unpacked.remove(next)
    thing = piece.thing
    var best: Int? = none
    for at, room in rooms {
      may_go = if piece.pin is none { @cupboards[at].kind == thing.kind } else { piece.pin == at }
      if not may_go or room < thing.liters { continue }
      if best is some(other) and rooms[other] <= room { continue }
      best = at
    }

    if best is some(at) { rooms[at] -= thing.liters }
    packed.push(Packed {
      name: thing.name,
      kind: @kind_of(piece),
      is_pinned: piece.pin is not none,
      cupboard: best,
    })
  }

  packed
}

// The name, the number and the number pinned of each thing in a cupboard, or else of each that's
// left over. The largest come first.
pub fn Move.lines(self, cupboard: Int?) -> List<(Text, Int, Int)> {
  here = @packed().filter(one => one.cupboard == cupboard)
  var lines = List<(Text, Int, Int)>()
  for thing in @things.sorted_by(it => -it.liters) {
    own = here.filter(one => one.name == thing.name)
    if not own.is_empty() {
      lines.push((thing.name, own.size, own.count(one => one.is_pinned)))
    }
  }

  lines
}

// The liters of the other things that have a place now, and wouldn't in `next`.
pub fn Move.pushed_out(self, name: Str, next: Move) -> Int {
  var had_no_place = @packed().filter(one => one.cupboard is none).map(one => one.name)
  var liters = 0
  for one in next.packed() {
    if one.name == name or one.cupboard is not none { continue }
    match had_no_place.find(one.name) {
      some(at) => _ = had_no_place.remove(at)
      none => liters += @thing(one.name).liters
    }
  }

  liters
}

pub fn Move.short_kinds(self) -> List<Kind> {
  packed = @packed()
  Kind.all.filter(kind => packed.any(one => one.cupboard is none and one.kind == kind))
}

pub fn Move.thing(self, name: Str) -> Thing {
  @things.first_where(thing => thing.name == name) else panic("nothing has that name")
}

pub fn Move.is_stranded(self, thing: Thing) -> Bool {
  thing.coming() > 0
    and thing.serves.size > 0
    and thing.serves.all(name => @thing(name).coming() == 0)
}

pub fn Move.is_set_broken(self) -> Bool {
  places = @things
    .filter(thing => thing.is_in_set)
    .flat_map(thing => thing.fates)
    .filter(fate => fate != :waiting)
    .map(fate => if fate == :boxed { Fate.kept } else { fate })
  places.any(place => place != places[0])
}

pub fn Move.is_held_up(self) -> Bool { @is_set_broken() and not @is_split_accepted }

fn Move.is_open(self, thing: Thing, fate: Fate) -> Bool {
  fate == :waiting
    or (fate is (:kept | :boxed) and @is_stranded(thing) and not thing.is_kept_anyway)
}

pub fn Move.in_question(self, thing: Thing) -> Int {
  thing.fates.count(fate => @is_open(thing, fate))
}

// Gives a fate to each one that's picked. `answered` names the things that it's a verdict on.
pub fn Move.after(
  self,
  fate: Fate,
  is_picked: fn(Thing, Fate) -> Bool,
  answered: [Text] = [],
) -> Move {
  var next = copy self
  for edit thing in next.things {
    thing.fates = thing.fates.map(had => if is_picked(thing, had) { fate } else { had })
    thing.pins.sort()
    while thing.pins.size > thing.coming() { _ = thing.pins.pop() }
  }

  next.things = next.things.map(thing => Thing {
    ..thing,
    is_kept_anyway: next.is_stranded(thing) and (thing.is_kept_anyway or answered.has(thing.name)),
  })

  if not next.is_set_broken() { next.is_split_accepted = false }
  next
}

pub fn Move.after_card(self, name: Str, fate: Fate) -> Move {
  @after(fate, (thing, had) => thing.name == name and @is_open(thing, had), answered: [Text(name)])
}

pub fn Move.after_mending(self, fate: Fate) -> Move {
  pieces = @things.filter(thing => thing.is_in_set).map(thing => thing.name)
  @after(fate, (thing, _) => thing.is_in_set, answered: pieces)
}

// Whether this is an accessory of the named thing, or of one of those, within so many steps.
fn Move.leads_to(self, thing: Thing, name: Str, steps: Int) -> Bool {
  steps > 0
    and thing.serves.any(served => served == name or @leads_to(@thing(served), name, steps - 1))
}

pub fn Move.after_together(self, name: Str, along: [Text], fate: Fate) -> Move {
  @after(
    fate,
    (thing, had) => (thing.name == name and @is_open(thing, had))
      or (along.has(thing.name) and had is not (:sold | :given)),
    answered: [Text(name)],
  )
}

// Tries every choice of a thing's accessories, for the most that can go without any of them leaving
// behind something that it serves.
pub fn Move.going_along(self, name: Str) -> List<Text> {
  if @after_card(name, :sold).thing(name).coming() > 0 { return [] }
  var choices: List<List<Text>> = [[]]
  for thing in @things {
    if thing.name == name or thing.coming() == 0 { continue }
    if @leads_to(thing, name, @things.size) {
      choices += choices.map(choice => choice + [thing.name])
    }
  }

  choices
      .filter(choice => {
        after = @after_together(name, choice, :sold)
        choice.all(one => @thing(one).serves.all(served => after.thing(served).coming() == 0))
      })
      .max_by(choice => choice.size)
    else panic("taking nothing along is always a choice")
}

// The same move, as the page saves it.
pub fn Move.plan(self) -> Plan {
  items = @things.map(
    thing => samples.item(
      thing.name,
      kind: thing.kind,
      liters: thing.liters,
      owned: thing.fates.size,
      shares: Shares {
        kept: thing.number(:kept),
        sold: thing.number(:sold),
        given: thing.number(:given),
        boxed: thing.number(:boxed),
      },
      serves: thing.serves,
      set: if thing.is_in_set { "China" } else { none },
      pins: Map.of(thing.pins, at => ("{at}", thing.pins.count(other => other == at))),
    )
  )
  spaces = List.filled_by(
    @cupboards.size,
    i => samples.space("{i}", @cupboards[i].kind, @cupboards[i].liters),
  )

  // Each is entered twice, so that it can serve one that's listed after it.
  samples.plan_of(items + items, spaces)
}
