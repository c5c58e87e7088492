// Makes moves for the plain model out of values that a test draws at random.
import ./model { Cupboard, Fate, Move, PlainItem }
import ./rules/spaces { Kind }

// There are few items and little room, so that items serve each other and loads are near limits.
pub type Name = a | b | c | d
pub type Few = Int where 1 <= it <= 3

pub data Sketch {
  owned: Few,
  liters: Few,
  first: Fate,
  is_in_kitchen: Bool,
  is_in_set: Bool,
  serves: [Name?; 2],
}

pub fn sketched(sketches: [Sketch; 4], sizes: [Few; 3]) -> Move {
  items = Name.all.map(name => {
    sketch = sketches[Int(name)]
    PlainItem {
      name: name.name,
      fates: [sketch.first] + List.filled(sketch.owned - 1, Fate.waiting),
      kind: if sketch.is_in_kitchen { :kitchen } else { :shelves },
      liters: sketch.liters,
      serves: Name.all
        .filter(other => other != name and sketch.serves.has(other))
        .map(other => "{other.name}"),
      is_in_set: sketch.is_in_set,
    }
  })

  Move {
    items,
    cupboards: [
      Cupboard { kind: :shelves, liters: sizes[0] * 2 },
      Cupboard { kind: :shelves, liters: sizes[1] * 2 },
      Cupboard { kind: :kitchen, liters: sizes[2] * 2 },
    ],
  }
}

pub type Position = Int where 0 <= it <= 2

// Pins one more of an item for each of these, so long as it has one that's coming.
pub fn with_pins(take move: Move, pins: [(Name, Position)]) -> Move {
  for (name, at) in pins {
    edit item = move.items[Int(name)]
    if item.pins.size < item.coming() { item.pins.push(at) }
  }

  move
}

type Bulk = Int where 2 <= it <= 7
pub data Lot { fates: [Fate; 3], liters: Bulk, is_in_kitchen: Bool }

// Each kind's liters are shared among its cupboards with little to spare, so packing is what
// decides.
pub fn tight_move(lots: [Lot], spares: [Few]) -> Move {
  var move = Move {
    items: List.filled_by(lots.size, i => PlainItem {
      name: "Lot {i}",
      fates: lots[i].fates.list(),
      kind: if lots[i].is_in_kitchen { :kitchen } else { :shelves },
      liters: lots[i].liters,
    }),
  }

  for kind in [Kind.kitchen, :shelves] {
    share = -move.free_liters(kind) / spares.size
    for spare in spares {
      move.cupboards.push(Cupboard { kind, liters: share + spare })
    }
  }

  move
}
