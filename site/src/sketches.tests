// Makes moves for the plain model out of values that a test draws at random.
import ./model { Cupboard, Fate, Move, Thing }
import ./rules/spaces { Kind }

// There are few things and little room, so that things serve each other and loads are near limits.
pub type Name = a | b | c | d
pub type Few = Int where 1 <= it <= 3

pub data Sketch {
  owned: Few,
  liters: Few,
  first: Fate,
  is_in_kitchen: Bool,
  is_in_set: Bool,
  serves: [Name?; 2],
}

pub fn sketched(sketches: [Sketch; 4], sizes: [Few; 3]) -> Move {
  things = Name.all.map(name => {
    sketch = sketches[Int(name)]
    Thing {
      name: name.name,
      fates: [sketch.first] + List.filled(sketch.owned - 1, Fate.waiting),
      kind: if sketch.is_in_kitchen { :kitchen } else { :shelves },
      liters: sketch.liters,
      serves: Name.all
        .filter(other => other != name and sketch.serves.has(other))
        .map(other => "{other.name}"),
      is_in_set: sketch.is_in_set,
    }
  })

  Move {
    things,
    cupboards: [
      Cupboard { kind: :shelves, liters: sizes[0] * 2 },
      Cupboard { kind: :shelves, liters: sizes[1] * 2 },
      Cupboard { kind: :kitchen, liters: sizes[2] * 2 },
    ],
  }
}

pub type Position = Int where 0 <= it <= 2

// Pins one more of a thing for each of these, so long as it has one that's coming.
pub fn with_pins(take move: Move, pins: [(Name, Position)]) -> Move {
  for (name, at) in pins {
    edit thing = move.things[Int(name)]
    if thing.pins.size < thing.coming() { thing.pins.push(at) }
  }

  move
}

type Bulk = Int where 2 <= it <= 7
pub data Lot { fates: [Fate; 3], liters: Bulk, is_in_kitchen: Bool }

// Each kind's liters are shared among its cupboards with little to spare, so packing is what
// decides.
pub fn tight_move(lots: [Lot], spares: [Few]) -> Move {
  var move = Move {
    things: List.filled_by(lots.size, i => Thing {
      name: "Lot {i}",
      fates: lots[i].fates.list(),
      kind: if lots[i].is_in_kitchen { :kitchen } else { :shelves },
      liters: lots[i].liters,
    }),
  }

  for kind in [Kind.kitchen, :shelves] {
    share = -move.free_liters(kind) / spares.size
    for spare in spares {
      move.cupboards.push(Cupboard { kind, liters: share + spare })
    }
  }

  move
}
