// A slow and plain version of a move, for the page to be compared with. It follows every single
// plate and book, and asks nothing of the code in rules/.
import ./rules/items { Liters }
import ./rules/plan { Plan }
import ./rules/samples
import ./rules/spaces { Kind, Length }
import ./rules/tally { Shares }

pub type Fate = waiting | kept | boxed | sold | given

// There's a fate for each one that's owned.
pub data Thing { name: Text, fates: List<Fate>, kind: Kind = :shelves, liters: Liters = 1, serves: List<Text> = [] }
pub data Cupboard { kind: Kind, liters: Length }
pub data Move { things: List<Thing>, cupboards: List<Cupboard> = [] }

pub fn Thing.number(self, fate: Fate) -> Int { @fates.count(other => other == fate) }

pub fn Thing.coming(self) -> Int { @fates.count(fate => fate is not (:sold | :given)) }

pub fn Move.free_liters(self, kind: Kind) -> Int {
  var free = 0
  for cupboard in @cupboards { if cupboard.kind == kind { free += cupboard.liters } }
  for thing in @things { if thing.kind == kind { free -= thing.coming() * thing.liters } }
  free
}

pub fn Move.is_too_big(self, thing: Thing) -> Bool {
  thing.coming() > 0
    and @cupboards.all(cupboard => cupboard.kind != thing.kind or cupboard.liters < thing.liters)
}

pub fn Move.thing(self, name: Str) -> Thing {
  @things.first_where(thing => thing.name == name) else panic("nothing has that name")
}

pub fn Move.is_stranded(self, thing: Thing) -> Bool {
  thing.coming() > 0 and thing.serves.size > 0 and thing.serves.all(name => @thing(name).coming() == 0)
}

// The same move, as the page saves it.
pub fn Move.plan(self) -> Plan {
  items = @things.map(thing => samples.thing(
    thing.name,
    kind: thing.kind,
    liters: thing.liters,
    owned: thing.fates.size,
    shares: Shares {
      kept: thing.number(:kept),
      sold: thing.number(:sold),
      given: thing.number(:given),
      boxed: thing.number(:boxed),
    },
    serves: thing.serves,
  ))
  spaces = List.filled_by(@cupboards.size, i => samples.room("{i}", @cupboards[i].kind, @cupboards[i].liters))
  samples.plan_of(items, spaces)
}
