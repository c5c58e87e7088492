import ../model { Cupboard, Fate, Move, Thing }
import ./samples { room, thing, things }
import ./spaces { Kind }

fn summary(listed: [Item], spaces: [Space]) -> List<Text> {
  pack(things(listed), spaces).map(
    placing => "{placing.item.name}: {placing.counts.map(n => "{n}").join(" ")}, {placing.left_over} over"
  )
}

test "the largest goes first, into the tightest space of its kind" {
  listed = [
    thing("Duvets", kind: :closet, liters: 50, owned: 2),
    thing("Suitcase", kind: :closet, liters: 60),
  ]
  spaces = [room("Pantry", :kitchen, 60), room("Wide", :closet, 100), room("Narrow", :closet, 60)]
  expect summary(listed, spaces) == ["Suitcase: 0 0 1, 0 over", "Duvets: 0 2 0, 0 over"]
}

test "things and spaces that tie are taken in the order listed" {
  listed = [thing("Vases", liters: 2, owned: 3), thing("Jugs", liters: 2, owned: 3)]
  expect summary(listed, [room("Upper", :shelves, 5), room("Lower", :shelves, 5)])
    == ["Vases: 2 1, 0 over", "Jugs: 0 1, 2 over"]
}

type Bulk = Int where 1 <= it <= 7
type Room = Int where 1 <= it <= 20

fn kind_for(is_in_kitchen: Bool) -> Kind {
  if is_in_kitchen { :kitchen } else { :shelves }
}

test "packing a quantity at once leaves over just what packing one at a time does" (
  lots: [(List<Fate>, Bulk, Bool); 6],
  cupboards: [(Room, Bool); 6],
) {
  move = Move {
    things: List.filled_by(lots.size, i => {
      (fates, liters, is_in_kitchen) = lots[i]
      Thing { name: "{i}", fates: fates + [Fate.kept], kind: kind_for(is_in_kitchen), liters }
    }),
    cupboards: cupboards.map(((liters, is_in_kitchen)) => Cupboard {
      kind: kind_for(is_in_kitchen),
      liters,
    }),
  }

  plan = move.plan()
  placings = pack(plan.items, plan.spaces)
  expect placings.flat_map(placing => List.filled(placing.left_over, placing.item.name))
    == move.left_over()
}
