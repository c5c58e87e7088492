import ../model { Cupboard, Fate, Move, PlainItem }
import ./contents { Line }
import ./samples { item, items_of, pinned, space }
import ./spaces { Kind }

fn summary(listed: [Item], spaces: [Space]) -> List<Text> {
  pack(items_of(listed), spaces).map(placing => {
    counts = List.filled_by(spaces.size, at => "{placing.count(at)}")
    "{placing.item.name}: {counts.join(" ")}, {placing.left_over()} over"
  })
}

test "the largest goes first, into the tightest space of its kind" {
  listed = [
    item("Duvets", kind: :closet, liters: 50, owned: 2),
    item("Suitcase", kind: :closet, liters: 60),
  ]
  spaces = [
    space("Pantry", :kitchen, 60), space("Wide", :closet, 100), space("Narrow", :closet, 60),
  ]
  expect summary(listed, spaces) == ["Suitcase: 0 0 1, 0 over", "Duvets: 0 2 0, 0 over"]
}

test "items and spaces that tie are taken in the order listed" {
  listed = [item("Vases", liters: 2, owned: 3), item("Jugs", liters: 2, owned: 3)]
  expect summary(listed, [space("Upper", :shelves, 5), space("Lower", :shelves, 5)])
    == ["Vases: 2 1, 0 over", "Jugs: 0 1, 2 over"]
}

test "pinned things go in before larger unpinned ones, and are never put elsewhere" {
  listed = [item("Urn", liters: 8), item("Jugs", liters: 3, owned: 5, pins: pinned([("Upper", 4)]))]
  expect summary(listed, [space("Upper", :shelves, 10), space("Lower", :shelves, 7)])
    == ["Urn: 0 0, 1 over", "Jugs: 3 1, 1 over"]
}

type Position = Int where 0 <= it <= 5
type Bulk = Int where 1 <= it <= 7
type Capacity = Int where 1 <= it <= 20

fn kind_for(is_in_kitchen: Bool) -> Kind {
  if is_in_kitchen { :kitchen } else { :shelves }
}

fn figures(lines: [Line]) -> List<(Text, Int, Int)> {
  lines.map(line => (line.item.name, line.count, line.pinned))
}

test "packing a quantity at once puts each thing just where packing one at a time does" (
  lots: [(List<Fate>, Bulk, Bool, List<Position>); 6],
  has_pins: Bool,
  cupboards: [(Capacity, Bool); 6],
) {
  move = Move {
    items: List.filled_by(lots.size, i => {
      (fates, liters, is_in_kitchen, pins) = lots[i]
      lot = PlainItem {
        name: "{i}",
        fates: fates + [Fate.kept],
        kind: kind_for(is_in_kitchen),
        liters,
      }

      number = if has_pins { min(pins.size, lot.coming()) } else { 0 }
      PlainItem { ..lot, pins: pins[..number].map(at => Int(at)) }
    }),
    cupboards: cupboards.map(((liters, is_in_kitchen)) => Cupboard {
      kind: kind_for(is_in_kitchen),
      liters,
    }),
  }

  plan = move.plan()
  placings = pack(plan.items, plan.spaces)
  expect figures(contents.left_over(placings)) == move.lines(none)
  for at in 0..cupboards.size {
    expect figures(contents.in_space(placings, at)) == move.lines(at)
  }

  expect Kind.all.filter(kind => is_short(placings, plan.spaces, kind)) == move.short_kinds()
}
