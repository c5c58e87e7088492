// The move that a first visit shows, so that there's something to try.
import ./rules/items { Item, LastUse, Liters }
import ./rules/plan { Plan }
import ./rules/spaces { Kind, Length, Space }
import ./rules/tally { Quantity, Tally }

const china = "Grandma's china"

pub fn plan() -> Plan {
  var example = Plan()
  for space in storage() { example.put_space(space) }
  for item in belongings() { example.put_item(item) }
  example
}

fn storage() -> List<Space> {
  [
    measured("Bedroom closet", :closet, 100, 55, 160),
    measured("Bookcase", :shelves, 60, 28, 105),
    measured("Wall shelf", :shelves, 80, 20, 25),
    measured("Upper cupboards", :kitchen, 120, 30, 60),
    measured("Under the counter", :kitchen, 60, 50, 55),
    measured("Dresser", :drawers, 80, 40, 60),
    measured("Hall cupboard", :utility, 70, 50, 190),
  ]
}

// An accessory comes after the items that it serves.
fn belongings() -> List<Item> {
  [
    owned(1, "Film camera", :shelves, 12, :forgotten),
    owned(3, "Camera lenses", :shelves, 3, :years_ago, serves: ["Film camera"]),
    owned(4, "Lens filters", :drawers, 1, :years_ago, serves: ["Camera lenses"]),
    owned(1, "Telescope", :utility, 120, :this_year),
    owned(1, "Tripod", :utility, 20, :this_year, serves: ["Film camera", "Telescope"]),
    owned(120, "Paperbacks", :shelves, 1, :this_year),
    owned(18, "College textbooks", :shelves, 3, :years_ago),
    owned(1, "Record player", :shelves, 40, :this_month),
    owned(70, "Records", :shelves, 1, :this_month, serves: ["Record player"]),
    owned(9, "Photo albums", :shelves, 5, :this_year),
    owned(12, "Gilt dinner plates", :kitchen, 3, :years_ago, set: china),
    owned(12, "Teacups", :kitchen, 2, :years_ago, set: china),
    owned(1, "Soup tureen", :kitchen, 12, :forgotten, set: china),
    owned(1, "Stand mixer", :kitchen, 50, :this_year),
    owned(1, "Pasta roller", :kitchen, 8, :this_year, serves: ["Stand mixer"]),
    owned(1, "Bread maker", :kitchen, 45, :forgotten),
    owned(10, "Pots and pans", :kitchen, 20, :this_week),
    owned(40, "Everyday dishes", :kitchen, 2, :this_week),
    owned(5, "Winter coats", :closet, 45, :this_month),
    owned(6, "Work suits", :closet, 30, :years_ago),
    owned(36, "Shirts", :closet, 8, :this_week),
    owned(16, "Pairs of shoes", :closet, 12, :this_month),
    owned(4, "Spare duvets", :closet, 60, :this_year),
    owned(14, "Sweaters", :drawers, 6, :this_week),
    owned(10, "Towels", :drawers, 6, :this_week),
    owned(1, "Skis", :utility, 90, :years_ago),
    owned(1, "Ski boots", :utility, 35, :years_ago, serves: ["Skis"]),
    owned(3, "Suitcases", :utility, 100, :this_year),
    owned(1, "Tent", :utility, 60, :forgotten),
    owned(4, "Boxes of decorations", :utility, 45, :this_year),
  ]
}

fn measured(name: Str, kind: Kind, width: Length, depth: Length, height: Length) -> Space {
  Space { id: name, name, kind, width, depth, height }
}

fn owned(
  quantity: Quantity,
  name: Str,
  kind: Kind,
  liters: Liters,
  last_use: LastUse,
  serves: List<Text> = [],
  set: Text? = none,
) -> Item {
  Item { id: name, name, kind, liters, last_use, tally: Tally(quantity), serves, set }
}
