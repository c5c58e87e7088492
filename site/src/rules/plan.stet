// Everything that someone has listed and decided, and the ways that it can change.
import json { Json }
import ./accessories
import ./fit { Outlook }
import ./items {
  Item, Items, has_sound_names, has_sound_pins, number_counted, serves_what_it_named,
}
import ./naming
import ./packing { Placing }
import ./pins { Pins }
import ./sets
import ./spaces { Kind, Space, have_own_ids }
import ./tally { Parting, Shares, Tally, Verdict }

pub type Plan {
  pub readonly items: Items,
  pub readonly spaces: List<Space>,
  // The ids of the items that had the latest verdict, whose accessories come up first.
  pub readonly last_decided: List<Text> = [],
  // These are the stranded accessories and broken sets that their owner has seen and accepted.
  kept_anyway: List<Text> = [],
  split_anyway: List<Text> = [],
}
  claim every id, item in @items { item.id == id }
  claim have_own_ids(@spaces)
  claim every _, item in @items { has_sound_names(item) }
  claim every space in @spaces { not naming.is_blank(space.name) }
  // Never are more pinned than are staying, and nothing is pinned to a space that isn't listed.
  claim every _, item in @items { has_sound_pins(item, @spaces) }
  claim every method except [pin] { pins_only_give_way(old self, self) }
  // This covers every way to give or take back a verdict, including one that's added later.
  claim every method except [put_space, remove_space, put_item, remove_item] {
    lists_the_same_things(old self, self)
  }
  claim every method except [accept_split] { notices_broken_sets(old self, self) }
  // Those four claim this themselves, of all but the items that get their verdict.
  claim every method except [decide, divide, record, reunite] {
    every id, _ in @items { notices_stranding(old self, self, id) }
  }
  claim every method { takes_keeping_as_an_answer(old self, self) }
  // A camera's lenses stay at the head of the queue until another verdict is given.
  claim every method except [decide, decide_together, divide, record, reunite] {
    @last_decided == old @last_decided
  }

// A plan as a file has it. If that was edited by hand, it may have names and pins that no Plan can.
pub type Written {
  items: Items,
  spaces: List<Space>,
  last_decided: List<Text> = [],
  kept_anyway: List<Text> = [],
  split_anyway: List<Text> = [],
}
  claim every id, item in @items { item.id == id }
  claim have_own_ids(@spaces)

pub Written is Json

pub fn Plan.written(self) -> Written {
  Written {
    items: @items,
    spaces: @spaces,
    last_decided: @last_decided,
    kept_anyway: @kept_anyway,
    split_anyway: @split_anyway,
  }
}

// A pin stays as it is until its space is removed, or too few are staying.
spec fn pins_only_give_way(was: Plan, now: Plan) -> Bool {
  every id, before in was.items {
    if now.items.get(id) is some(after) {
      pins.give_way(before.pins, after.pins, now.spaces, after.tally.staying())
    }
  }
}

// The storage and the belongings are the same, in the same quantities. Only verdicts and pins may
// differ.
spec fn lists_the_same_things(was: Plan, now: Plan) -> Bool {
  now.spaces == was.spaces and now.items.size == was.items.size and every id, before in was.items {
    now.items.get(id) is some(after)
      and after == Item { ..before, tally: after.tally, pins: after.pins }
      and after.tally.owned == before.tally.owned
  }
}

// A set is brought up each time that it's broken, and stays up until it's whole again.
spec fn notices_broken_sets(was: Plan, now: Plan) -> Bool {
  every name: Text {
    is_brought_up(now, name)
      == (is_newly_broken(was, now, name)
        or (is_brought_up(was, name) and sets.has_parted_pieces(now.items, name)))
  }
}

// An accessory is asked about each time that it's stranded, and until it no longer is.
spec fn notices_stranding(was: Plan, now: Plan, id: Str) -> Bool {
  is_asked_again(now, id)
    == (is_stranded(now, id) and (not is_stranded(was, id) or is_asked_again(was, id)))
}

// Nobody is told to let go of what they've just chosen to keep or box, however they chose it.
spec fn takes_keeping_as_an_answer(was: Plan, now: Plan) -> Bool {
  every id, before in was.items {
    if now.items.get(id) is some(after)
        and (after.tally.shares.kept > before.tally.shares.kept
          or after.tally.shares.boxed > before.tally.shares.boxed) {
      not is_asked_again(now, id)
    }
  }
}

spec fn is_stranded(plan: Plan, id: Str) -> Bool {
  plan.items.get(id) is some(item) and accessories.is_stranded(plan.items, item)
}

spec fn is_asked_again(plan: Plan, id: Str) -> Bool {
  plan.items.get(id) is some(item) and plan.needs_second_look(item)
}

pub fn Plan.new() -> Plan { Plan { items: Map(), spaces: [] } }

pub fn Plan.outlook(self) -> Outlook { fit.outlook(@items, @spaces) }

pub fn Plan.placings(self) -> List<Placing> { packing.pack(@items, @spaces) }

pub fn Plan.put_space(edit self, take space: Space) {
  require not naming.is_blank(space.name)

  claim identical(self, Plan { ..old self, spaces: @spaces })
  claim @spaces.has(old space)
  claim every other in old @spaces { other.id == (old space).id or @spaces.has(other) }
  claim every other in @spaces { other == old space or (old @spaces).has(other) }

  match @spaces.find_where(other => other.id == space.id) {
    some(position) => @spaces[position] = space
    none => @spaces.push(space)
  }
}

pub fn Plan.remove_space(edit self, id: Str) {
  claim identical(self, Plan { ..old self, spaces: @spaces, items: @items })
  claim @spaces == (old @spaces).filter(space => space.id != id)
  claim @items.keys() == (old @items).keys() and every other, before in old @items {
    @items.get(other) is some(after) and after == Item { ..before, pins: after.pins }
  }

  @spaces.retain(space => space.id != id)
  for _, edit item in @items { item.trim_pins(@spaces) }
}

// Adds an item, or corrects the one that has its id. That one keeps its own verdicts and pins.
pub fn Plan.put_item(edit self, take item: Item) {
  require not naming.is_blank(item.name)

  spec entered = old item
  claim @spaces == old @spaces
  claim every id: Text { id == entered.id or @items.get(id) == (old @items).get(id) }

  // It's saved as it was entered, except for what it can't serve, and how its set is spelled.
  claim @items.get(entered.id) is some(saved)
    and saved == Item {
      ..entered,
      tally: saved.tally,
      serves: saved.serves,
      set: saved.set,
      pins: saved.pins,
    }
    and saved.tally.owned == entered.tally.owned
    and serves_what_it_named(entered, saved.serves, old @items)
    and set_key(saved) == set_key(entered)

  // A quantity below the verdicts already given puts them all back in the queue.
  claim @items.get(entered.id)?.tally.shares == match (old @items).get(entered.id) {
    some(before) if before.tally.shares.total() <= entered.tally.owned => before.tally.shares
    some(_) => Shares {}
    none => entered.tally.shares
  }

  @forget_old_answers()
  if @items.get(item.id) is some(listed) {
    owned = item.tally.owned
    item.tally = listed.tally
    item.tally.recount(owned)
    item.pins = listed.pins
  }

  item.tidy_ties(@items)
  item.set = item.set.map(name => @set_spelling(name, item.id))
  item.trim_pins(@spaces)
  @items[item.id] = item
}

// "good china" joins the set that another item has as "Good China".
fn Plan.set_spelling(self, name: Str, own_id: Str) -> Text {
  for id, item in @items {
    if id != own_id and item.set is some(other) and naming.key(other) == naming.key(name) {
      return other
    }
  }

  name
}

// Reads a plan that may have been edited by hand as `put_item` would have saved it. A blank name,
// which that refuses, becomes "Unnamed". A Plan has no format, so no reader can skip this.
pub fn Written.tidied(self) -> Plan {
  claim result.items.keys() == @items.keys()
  claim result.spaces.size == @spaces.size and every at, before in @spaces {
    result.spaces[at] == Space { ..before, name: naming.or_unnamed(before.name) }
  }

  claim result.last_decided == @last_decided and result.kept_anyway == @kept_anyway

  // No quantity or verdict changes, and a thing serves just the other listed things that it named.
  claim every id, before in @items {
    result.items.get(id) is some(after) and is_read_as(before, after, @items, result.spaces)
  }

  // Each piece stays in its set, and no set is spelled in two ways.
  claim every id, before in @items {
    result.items.get(id) is some(after) and set_key(after) == set_key(before)
  }

  claim every _, one in result.items {
    every _, other in result.items { set_key(one) != set_key(other) or one.set == other.set }
  }

  spaces = @spaces.map(space => Space { ..space, name: naming.or_unnamed(space.name) })
  spellings = sets.first_spellings(@items)
  var items = copy @items, split_anyway = copy @split_anyway
  for _, edit item in items {
    invariant every other, before in @items {
      items.get(other) is some(after)
        and if _rest.has(other) {
          after == before
        } else {
          is_read_as(before, after, @items, spaces)
            and has_sound_pins(after, spaces)
            and has_sound_names(after)
            and after.set == (if set_key(before) is some(key) { spellings.get(key) } else { none })
        }
    }

    item.name = naming.or_unnamed(item.name)
    item.trim_pins(spaces)
    item.tidy_ties(@items)
    name = copy item.set else continue
    spelling = spellings[naming.key(name)]
    item.set = spelling

    // A split that was accepted under any of the set's spellings stays accepted.
    if split_anyway.has(name) and not split_anyway.has(spelling) { split_anyway.push(spelling) }
  }

  Plan { items, spaces, last_decided: @last_decided, kept_anyway: @kept_anyway, split_anyway }
}

spec fn is_read_as(before: Item, after: Item, items: Items, spaces: [Space]) -> Bool {
  after
      == Item { ..before, name: after.name, serves: after.serves, set: after.set, pins: after.pins }
    and after.name == naming.or_unnamed(before.name)
    and serves_what_it_named(before, after.serves, items)
    and pins.give_way(before.pins, after.pins, spaces, before.tally.staying())
}

spec fn set_key(item: Item) -> Text? {
  if item.set is some(name) and not naming.is_blank(name) { naming.key(name) } else { none }
}

pub fn Plan.remove_item(edit self, id: Str) {
  claim @spaces == old @spaces
  claim every other, _ in @items { other != id and (old @items).has(other) }
  claim every other, before in old @items {
    other == id or (@items.get(other) is some(after) and only_stops_serving(before, after, id))
  }

  @forget_old_answers()
  @items.retain((other, _) => other != id)
  spec others = @items
  for _, edit item in @items {
    invariant every other, before in others {
      @items.get(other) is some(after)
        and (if _rest.has(other) { after == before } else { only_stops_serving(before, after, id) })
    }

    item.serves.retain(served => served != id)
  }
}

spec fn only_stops_serving(before: Item, after: Item, id: Str) -> Bool {
  after == Item { ..before, serves: after.serves }
    and after.serves == before.serves.filter(served => served != id)
}

// A stranded accessory is asked about once more, even if it had been kept.
pub fn Plan.needs_second_look(self, item: Item) -> Bool {
  accessories.is_stranded(@items, item) and not @kept_anyway.has(item.id)
}

// How many of an item have this verdict, and aren't being asked about again.
spec fn settled(plan: Plan, item: Item, verdict: Verdict) -> Int {
  is_reopened = verdict is (:keep | :box) and plan.needs_second_look(item)
  if is_reopened { 0 } else { item.tally.shares.count(verdict) }
}

// The tally that the queue asks about. A verdict goes to those that are waiting in it.
pub fn Plan.in_question(self, item: Item) -> Tally {
  claim result.owned == item.tally.owned
  claim every verdict: Verdict { result.shares.count(verdict) == settled(self, item, verdict) }

  var tally = item.tally
  if @needs_second_look(item) {
    tally.reopen(:keep)
    tally.reopen(:box)
  }

  tally
}

// Whether any of an item is boxed or in the queue, where a stranded accessory is even if it's kept.
pub fn Plan.is_undecided(self, item: Item) -> Bool {
  claim result == (item.tally.shares.boxed + item.tally.waiting > 0 or @needs_second_look(item))

  @in_question(item).undecided() > 0
}

fn Plan.after_verdict(self, item: Item, verdict: Verdict) -> Tally {
  claim result.owned == item.tally.owned and result.waiting == 0
  claim every other: Verdict {
    other == verdict or result.shares.count(other) == settled(self, item, other)
  }

  claim if verdict is (:sell | :give) {
    result.staying() == item.tally.staying() - @in_question(item).waiting
  }

  var tally = @in_question(item)
  tally.decide(verdict)
  tally
}

// Whether the card warns that this verdict breaks the item's set.
pub fn Plan.would_break_set(self, item: Item, verdict: Verdict) -> Bool {
  sets.would_break(@items, item, @after_verdict(item, verdict))
}

// The ids of the accessories that the card suggests letting go together with this item.
pub fn Plan.going_along(self, item: Item) -> List<Text> {
  claim if @in_question(item).waiting == item.tally.staying() {
    result == accessories.going_along(@items, item.id)
  } else {
    result.is_empty()
  }

  if @after_verdict(item, :sell).is_going() { accessories.going_along(@items, item.id) } else { [] }
}

// How far over a kind of storage would be, if all of this item that's in question were let go.
pub fn Plan.excess_without(self, item: Item, kind: Kind) -> Int {
  staying = item.tally.staying() - @in_question(item).waiting
  leaving = item.counted_in(kind, @spaces) - item.still_counted_in(kind, @spaces, staying)
  fit.gauge(@items, @spaces, kind).excess() - leaving * item.liters
}

spec fn is_newly_broken(was: Plan, now: Plan, name: Str) -> Bool {
  sets.has_parted_pieces(now.items, name) and not sets.has_parted_pieces(was.items, name)
}

pub fn Plan.decide(edit self, id: Str, verdict: Verdict) {
  claim if (old @items).has(id) { @last_decided == [id] } else { identical(self, old self) }

  // All that were in question get the chosen verdict, and the rest keep the ones that they had.
  claim if (old @items).get(id) is some(before) {
    @items.get(id) is some(after) and after.tally.waiting == 0 and every other: Verdict {
      other == verdict or after.tally.shares.count(other) == settled(old self, before, other)
    }
  }

  // Nothing that was promised to a buyer or a friend is taken back.
  claim every other, before in old @items {
    @items.get(other) is some(after)
      and after.tally.shares.sold >= before.tally.shares.sold
      and after.tally.shares.given >= before.tally.shares.given
  }

  // A verdict changes no other item, and never changes how many are owned.
  claim every other, before in old @items {
    @items.get(other) is some(after)
      and after.tally.owned == before.tally.owned
      and (other == id or after == before)
  }

  // A verdict settles this item, and brings back any accessory that it strands.
  claim not is_asked_again(self, id)
  claim every other, _ in @items { other == id or notices_stranding(old self, self, other) }

  // The card warned of this verdict just if it does break the set.
  claim if (old @items).get(id) is some(before) {
    (old self).would_break_set(before, verdict)
      == (before.set is some(name) and is_newly_broken(old self, self, name))
  }

  // Letting it go leaves just the room that the card said it would.
  claim if verdict is (:sell | :give) and (old @items).get(id) is some(before) {
    every kind: Kind {
      fit.room_needed(@items, @spaces, kind) - fit.room_available(@spaces, kind)
        == (old self).excess_without(before, kind)
    }
  }

  item = @items.get(id) else return
  tally = @after_verdict(item, verdict)
  @record(id, tally)
  proof sets.warning_comes_true(old @items, @items, id, tally)
}

// Gives an item its verdict, and the same to all that's staying of each accessory in `along`. Those
// are the ones that the card named, and aren't looked for again, since another tab may have just
// added one.
pub fn Plan.decide_together(edit self, id: Str, along: [Text], verdict: Parting) {
  claim if (old @items).has(id) {
    @last_decided == [Text(id)] + along
  } else {
    identical(self, old self)
  }

  // The item gets its verdict just as `decide` would give it.
  claim if (old @items).get(id) is some(before) {
    @items.get(id) is some(after) and after.tally.waiting == 0 and every other: Verdict {
      other == verdict or after.tally.shares.count(other) == settled(old self, before, other)
    }
  }

  // All that was staying of each named accessory gets the same verdict.
  claim every other, before in old @items {
    if (old @items).has(id) and other != id and along.has(other) {
      @items.get(other) is some(after) and has_all_gone(before.tally, after.tally, verdict)
    }
  }

  // Nothing goes that the card didn't name.
  claim every other, before in old @items {
    other == id or along.has(other) or @items.get(other) == before
  }

  // What was promised to a buyer or a friend isn't taken back, or promised to the other.
  claim every other, before in old @items {
    @items.get(other) is some(after)
      and after.tally.shares.sold >= before.tally.shares.sold
      and after.tally.shares.given >= before.tally.shares.given
  }

  // If it's what the card suggests that goes along, nothing that stays loses an accessory by it.
  claim if (old @items).get(id) is some(item) and along == (old self).going_along(item) {
    every named in along {
      @items.get(named) is some(accessory)
        and every served in accessory.serves { accessories.none_is_left(@items, served) }
    }
  }

  decided = @items.get(id) else return
  tally = @after_verdict(decided, verdict)
  @forget_old_answers()
  for other, edit item in @items {
    invariant every seen, before in old @items {
      @items.get(seen) is some(after)
        and if _rest.has(seen) or (seen != id and not along.has(seen)) {
          identical(after, before)
        } else {
          identical(after, Item { ..before, tally: after.tally, pins: after.pins })
            and after.tally.owned == before.tally.owned
            and has_sound_pins(after, @spaces)
            and pins.give_way(before.pins, after.pins, @spaces, after.tally.staying())
            and if seen == id {
              after.tally == tally
            } else {
              has_all_gone(before.tally, after.tally, verdict)
            }
        }
    }

    if other == id {
      item.tally = tally
    } else if along.has(other) {
      item.tally.let_go(verdict)
    } else {
      continue
    }

    item.trim_pins(@spaces)
  }

  @last_decided = [Text(id)] + along
}

spec fn has_all_gone(before: Tally, after: Tally, verdict: Parting) -> Bool {
  after.staying() == 0
    and after.shares.count(verdict) == before.shares.count(verdict) + before.staying()
}

// Whether the card warns that letting these go together breaks a set, whichever of them is in it.
pub fn Plan.would_break_any_set(self, id: Str, along: [Text], verdict: Parting) -> Bool {
  claim result == any name: Text {
    is_newly_broken(self, @after_going_together(id, along, verdict), name)
  }

  after = @after_going_together(id, along, verdict)
  sets.names(after.items)
    .any(name => sets.is_broken(after.items, name) and not sets.is_broken(@items, name))
}

fn Plan.after_going_together(self, id: Str, along: [Text], verdict: Parting) -> Plan {
  var after = copy self
  after.decide_together(id, along, verdict)
  after
}

// Replaces all of an item's verdicts. Returns false if it's gone, or doesn't have that many.
pub fn Plan.divide(edit self, id: Str, shares: Shares) -> Bool {
  claim result == ((old @items).get(id) is some(item) and shares.total() <= item.tally.owned)
  claim result or identical(self, old self)
  claim if result {
    @items.get(id)?.tally.shares == shares and @last_decided == [id]
  }

  claim every other, before in old @items { other == id or @items.get(other) == before }
  claim if result { not is_asked_again(self, id) }
  claim every other, _ in @items { other == id or notices_stranding(old self, self, other) }

  var tally = copy @items.get(id)?.tally else return false
  if not tally.divide(shares) { return false }
  @record(id, tally)
  true
}

fn Plan.record(edit self, id: Str, tally: Tally) {
  proved require @items.get(id)?.tally.owned == tally.owned

  claim @last_decided == [id] and not is_asked_again(self, id)
  claim every other: Text { other == id or @items.get(other) == (old @items).get(other) }
  claim every other, _ in @items { other == id or notices_stranding(old self, self, other) }
  claim (old @items).get(id) is some(before)
    and @items.get(id) is some(after)
    and after == Item { ..before, tally, pins: after.pins }
    and identical(after.pins, pins.trimmed(before.pins, @spaces, tally.staying()))
  claim (old @items).get(id) is some(before)
    and @items.get(id) is some(after)
    and every kind: Kind {
      fit.room_needed(@items, @spaces, kind)
        == fit.room_needed(old @items, @spaces, kind)
          - fit.room_taken(before, @spaces, kind)
          + fit.room_taken(after, @spaces, kind)
    }

  @forget_old_answers()
  if edit @items.get(id) is some(item) {
    item.tally = tally
    item.trim_pins(@spaces)
  }

  @last_decided = [id]
  if @items.get(id) is some(item) and @needs_second_look(item) { @kept_anyway.push(id) }
}

// Replaces all of an item's pins. Returns false if it's gone, or that's more than are staying.
pub fn Plan.pin(edit self, id: Str, wanted: Pins) -> Bool {
  claim result
    == ((old @items).get(id) is some(item) and pins.in_all(wanted, @spaces) <= item.tally.staying())
  claim result or identical(self, old self)
  claim if result {
    @items.get(id) is some(after)
      and every space in @spaces { pins.number(after.pins, space) == pins.number(wanted, space) }
  }

  // Pinning changes no quantity, no verdict and no other item.
  claim identical(self, Plan { ..old self, items: @items })
  claim every other, before in old @items {
    @items.get(other) is some(after)
      and after == Item { ..before, pins: after.pins }
      and (other == id or after == before)
  }

  edit item = @items.get(id) else return false
  if pins.total(wanted, @spaces) > item.tally.staying() { return false }
  item.pins = pins.trimmed(wanted, @spaces, item.tally.staying())
  true
}

// Puts all that's boxed back in the queue.
pub fn Plan.unbox(edit self) {
  claim every id, before in old @items {
    @items.get(id)?.tally.shares == Shares { ..before.tally.shares, boxed: 0 }
  }

  for _, edit item in @items { item.tally.reopen(:box) }
}

// Puts back in the queue what's kept or boxed of each item that has any counted in this kind.
pub fn Plan.reconsider(edit self, kind: Kind) {
  claim every id, before in old @items {
    if number_counted(before, @spaces, kind) > 0 {
      @items.get(id)?.tally.shares == Shares { ..before.tally.shares, kept: 0, boxed: 0 }
    } else {
      @items.get(id) == before
    }
  }

  for _, edit item in @items {
    // The proof is found without this, but only by a long search.
    invariant every id, before in old @items {
      @items.get(id) is some(after)
        and if _rest.has(id) or number_counted(before, @spaces, kind) <= 0 {
          identical(after, before)
        } else {
          identical(after, Item { ..before, tally: after.tally })
            and after.tally.owned == before.tally.owned
            and after.tally.shares == Shares { ..before.tally.shares, kept: 0, boxed: 0 }
        }
    }

    if item.counted_in(kind, @spaces) <= 0 { continue }
    item.tally.reopen(:keep)
    item.tally.reopen(:box)
  }
}

spec fn is_brought_up(plan: Plan, name: Str) -> Bool {
  sets.has_parted_pieces(plan.items, name) and not plan.split_anyway.has(name)
}

// The broken sets that their owner hasn't yet accepted.
pub fn Plan.broken_sets(self) -> List<Text> {
  claim every name: Text { result.has(name) == is_brought_up(self, name) }

  sets.names(@items).filter(name => sets.is_broken(@items, name) and not @split_anyway.has(name))
}

pub fn Plan.accept_split(edit self, name: Str) {
  claim identical(self, Plan { ..old self, split_anyway: @split_anyway })
  claim every other: Text {
    is_brought_up(self, other) == (other != name and is_brought_up(old self, other))
  }

  @split_anyway.push(name)
}

// Gives every piece of a set the same verdict.
pub fn Plan.reunite(edit self, name: Str, verdict: Verdict) {
  claim every id, before in old @items {
    if before.set == name {
      @items.get(id) is some(after) and after.tally.shares.count(verdict) == before.tally.owned
    } else {
      @items.get(id) == before
    }
  }

  claim every id, item in @items { @last_decided.has(id) == (item.set == name) }

  // It settles each piece, and brings back any other accessory that it strands.
  claim every id, item in @items {
    if item.set == name {
      not is_asked_again(self, id)
    } else {
      notices_stranding(old self, self, id)
    }
  }

  @forget_old_answers()
  for _, edit item in @items {
    invariant lists_the_same_things(old self, self)
    invariant every id, before in old @items {
      if before.set == name and not _rest.has(id) {
        @items.get(id) is some(after) and after.tally.shares.count(verdict) == before.tally.owned
      } else {
        @items.get(id) == before
      }
    }

    if item.set != name { continue }
    item.tally = Tally(item.tally.owned)
    item.tally.decide(verdict)
    item.trim_pins(@spaces)
  }

  pieces = sets.pieces(@items, name)
  @last_decided = pieces.map(piece => piece.id)
  answered = pieces.filter(piece => @needs_second_look(piece)).map(piece => piece.id)
  prove every id, item in @items {
    answered.has(id) == (item.set == name and @needs_second_look(item))
  }

  @kept_anyway += answered
}

// An acceptance lasts only as long as its cause, so that the next time is noticed afresh. Every
// change that could strand an accessory or break a set begins with this.
fn Plan.forget_old_answers(edit self) {
  claim identical(self, Plan { ..old self, kept_anyway: @kept_anyway, split_anyway: @split_anyway })
  claim every id: Text {
    @kept_anyway.has(id) == ((old @kept_anyway).has(id) and is_stranded(self, id))
  }

  claim every name: Text {
    @split_anyway.has(name)
      == ((old @split_anyway).has(name) and sets.has_parted_pieces(@items, name))
  }

  @kept_anyway = @kept_anyway.filter(
    id => @items.get(id) is some(item) and accessories.is_stranded(@items, item)
  )
  @split_anyway = @split_anyway.filter(name => sets.is_broken(@items, name))
}
