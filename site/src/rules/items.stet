// The belongings that someone has listed. An item is one row of them, such as "12 Teacups", and a
// thing is one of its quantity.
import json { Json }
import ./naming
import ./pins { Pins }
import ./spaces { Kind, Space, have_own_ids }
import ./tally { Tally }

pub type Liters = Int where 1 <= it <= 9999, "Enter a whole number from 1 to 9,999."

// These run from the most recent use to the least.
pub table LastUse | label: Str {
  this_week       | "This week"
  this_month      | "This month"
  this_year       | "This year"
  years_ago       | "Years ago"
  forgotten       | "Can't remember"
}

pub LastUse is Json

pub data Item {
  key id: Text,
  name: Text,
  kind: Kind,
  // The room that one of its things takes.
  liters: Liters,
  last_use: LastUse,
  tally: Tally,
  // The ids of the items that this is an accessory for.
  serves: List<Text> = [],
  // The name of the set that it's a piece of.
  set: Text? = none,
  pins: Pins = Map(),
}

Item is Json

// Each item is under its own id, in the order that they were listed.
pub type Items = Map<Text, Item>

pub fn Item.is_going(self) -> Bool { @tally.is_going() }

pub fn Item.staying_liters(self) -> Int { @tally.staying() * @liters }

pub spec fn has_sound_pins(item: Item, spaces: [Space]) -> Bool {
  pins.are_sound(item.pins, spaces, item.tally.staying())
}

// Its name shows, and so does its set's. Nothing that it serves is named twice.
pub spec fn has_sound_names(item: Item) -> Bool {
  not naming.is_blank(item.name)
    and (if item.set is some(name) { not naming.is_blank(name) })
    and every id: Text { item.serves.count_of(id) <= 1 }
}

// A pinned thing counts in its space's kind instead of its own.
pub spec fn number_counted(item: Item, spaces: [Space], kind: Kind) -> Int {
  let_go = item.tally.shares.sold + item.tally.shares.given
  unpinned = item.tally.owned - let_go - pins.in_all(item.pins, spaces)
  pins.in_kind(item.pins, spaces, kind) + (if item.kind == kind { unpinned } else { 0 })
}

pub fn Item.unpinned(self, spaces: [Space]) -> Int {
  claim result == @tally.staying() - pins.in_all(@pins, spaces)

  @tally.staying() - pins.total(@pins, spaces)
}

pub fn Item.counted_in(self, kind: Kind, spaces: [Space]) -> Int {
  claim result == number_counted(self, spaces, kind)

  pins.total_in(@pins, spaces, kind) + (if kind == @kind { @unpinned(spaces) } else { 0 })
}

// How many would still count there, if only this many were staying.
pub fn Item.still_counted_in(self, kind: Kind, spaces: [Space], staying: Size) -> Int {
  proved require have_own_ids(spaces)

  left = pins.trimmed(@pins, spaces, staying)
  unpinned = staying - pins.total(left, spaces)
  pins.total_in(left, spaces, kind) + (if kind == @kind { unpinned } else { 0 })
}

// This follows every change that could leave fewer staying, or take a space away.
pub fn Item.trim_pins(edit self, spaces: [Space]) {
  proved require have_own_ids(spaces)

  claim identical(self, Item { ..old self, pins: @pins }) and has_sound_pins(self, spaces)
  claim identical(@pins, pins.trimmed(old @pins, spaces, @tally.staying()))
  claim pins.give_way(old @pins, @pins, spaces, @tally.staying())

  @pins = pins.trimmed(@pins, spaces, @tally.staying())
}
