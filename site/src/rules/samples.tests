// Short ways for tests to make items, spaces and moves. An item's or a space's id is its name.
import json
import ./items { Item, Items, LastUse, Liters }
import ./pins { Pins }
import ./plan { Plan, Saved }
import ./spaces { Kind, Length, Space }
import ./tally { Quantity, Shares, Tally }

pub fn item(
  name: Str,
  kind: Kind = :shelves,
  liters: Liters = 1,
  owned: Quantity = 1,
  shares: Shares = Shares {},
  last_use: LastUse = :this_year,
  serves: List<Text> = [],
  set: Text? = none,
  pins: Pins = Map(),
) -> Item {
  var tally = Tally(owned)
  if not tally.divide(shares) { panic("more are shared out than are owned") }
  Item { id: name, name, kind, liters, last_use, tally, serves, set, pins }
}

pub fn pinned(numbers: [(Str, Size)]) -> Pins {
  Map.of(numbers, ((space, number)) => (Text(space), number))
}

pub fn items_of(list: [Item]) -> Items { Map.of(list, item => (item.id, item)) }

pub fn space(name: Str, kind: Kind, liters: Length) -> Space {
  Space { id: name, name, kind, width: liters, depth: 25, height: 40 }
}

pub fn plan_of(items: [Item], spaces: [Space] = []) -> Plan {
  var plan = Plan()
  for space in spaces { plan.put_space(space) }
  for item in items { plan.put_item(item) }
  plan
}

// The text that the page saves for this plan, in the browser or in a backup.
pub fn saved_text(plan: Plan) -> Text { json.encode(Saved(plan)) }

// A move that was written by hand. It has no optional parts, and may have what no Plan can.
pub fn handwritten(listed: [Item], spaces: List<Space> = []) -> Text {
  `{"plan":{"spaces":` + json.encode(spaces) + `,"items":` + json.encode(items_of(listed)) + "}}"
}

// It's none if the page would refuse this text.
pub fn plan_in(text: Str) -> Plan? { json.try_decode<Saved>(text)?.plan() }
