// Changes to what is listed, and to where it is pinned.
part of plan

pub fn Plan.put_space(edit self, take space: Space) {
  require not naming.is_blank(space.name)

  claim identical(self, Plan { ..old self, spaces: @spaces })
  claim @spaces.has(old space)
  claim every other in old @spaces { other.id == (old space).id or @spaces.has(other) }
  claim every other in @spaces { other == old space or (old @spaces).has(other) }

  match @spaces.find_where(other => other.id == space.id) {
    some(position) => @spaces[position] = space
    none => @spaces.push(space)
  }
}

pub fn Plan.remove_space(edit self, id: Str) {
  claim identical(self, Plan { ..old self, spaces: @spaces, items: @items })
  claim @spaces == (old @spaces).filter(space => space.id != id)
  claim @items.keys() == (old @items).keys() and every other, before in old @items {
    @items.get(other) is some(after) and after == Item { ..before, pins: after.pins }
  }

  @spaces.retain(space => space.id != id)
  for _, edit item in @items { item.trim_pins(@spaces) }
}

// Adds an item, or corrects the one that has its id. That one keeps its own verdicts and pins.
pub fn Plan.put_item(edit self, take item: Item) {
  require not naming.is_blank(item.name)

  spec entered = old item
  claim @spaces == old @spaces
  claim every id: Text { id == entered.id or @items.get(id) == (old @items).get(id) }

  // It's saved as it was entered, except for what it can't serve, and how its set is spelled.
  claim @items.get(entered.id) is some(saved)
    and saved == Item {
      ..entered,
      tally: saved.tally,
      serves: saved.serves,
      set: saved.set,
      pins: saved.pins,
    }
    and saved.tally.owned == entered.tally.owned
    and serves_what_it_named(entered, saved.serves, old @items)
    and set_key(saved) == set_key(entered)

  // A quantity below the verdicts already given puts them all back in the queue.
  claim @items.get(entered.id)?.tally.shares == match (old @items).get(entered.id) {
    some(before) if before.tally.shares.total() <= entered.tally.owned => before.tally.shares
    some(_) => Shares {}
    none => entered.tally.shares
  }

  @forget_old_answers()
  if @items.get(item.id) is some(listed) {
    owned = item.tally.owned
    item.tally = listed.tally
    item.tally.recount(owned)
    item.pins = listed.pins
  }

  // Its own old spelling is left out, so that a set's only piece can correct that.
  spellings = if item.set is none { Spellings() } else { first_spellings(@items, except: item.id) }
  tidy_item(edit item, @items, @spaces, spellings)
  @items[item.id] = item
}

spec fn only_stops_serving(before: Item, after: Item, id: Str) -> Bool {
  after == Item { ..before, serves: after.serves }
    and after.serves == before.serves.filter(served => served != id)
}

pub fn Plan.remove_item(edit self, id: Str) {
  claim @spaces == old @spaces
  claim every other, _ in @items { other != id and (old @items).has(other) }
  claim every other, before in old @items {
    other == id or (@items.get(other) is some(after) and only_stops_serving(before, after, id))
  }

  @forget_old_answers()
  @items.retain((other, _) => other != id)
  spec others = @items
  for _, edit item in @items {
    invariant every other, before in others {
      @items.get(other) is some(after)
        and (if _rest.has(other) { after == before } else { only_stops_serving(before, after, id) })
    }

    item.serves.retain(served => served != id)
  }
}

// Replaces all of an item's pins. Returns false if it's gone, or that's more than are staying.
pub fn Plan.pin(edit self, id: Str, wanted: Pins) -> Bool {
  claim result
    == ((old @items).get(id) is some(item) and pins.in_all(wanted, @spaces) <= item.tally.staying())
  claim result or identical(self, old self)
  claim if result {
    @items.get(id) is some(after)
      and every space in @spaces { pins.number(after.pins, space) == pins.number(wanted, space) }
  }

  // Pinning changes no quantity, no verdict and no other item.
  claim identical(self, Plan { ..old self, items: @items })
  claim every other, before in old @items {
    @items.get(other) is some(after)
      and after == Item { ..before, pins: after.pins }
      and (other == id or after == before)
  }

  edit item = @items.get(id) else return false
  if pins.total(wanted, @spaces) > item.tally.staying() { return false }
  item.pins = pins.trimmed(wanted, @spaces, item.tally.staying())
  true
}
