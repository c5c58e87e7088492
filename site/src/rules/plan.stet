// Everything that someone has listed and decided, and the ways that it can change.
import json { Json }
import unicode
import ./accessories
import ./items { Item, Items }
import ./sets
import ./spaces { Kind, Space }
import ./tally { Shares, Tally, Verdict }

pub type Plan {
  pub readonly items: Items,
  pub readonly spaces: List<Space>,
  // The ids of the items that had the latest verdict, whose accessories come up first.
  pub readonly last_decided: List<Text> = [],
  // These are the stranded accessories and broken sets that their owner has seen and accepted.
  kept_anyway: List<Text> = [],
  split_anyway: List<Text> = [],
}
  claim every id, item in @items { item.id == id }
  // allow(slow-guard): A home has a few dozen spaces at most.
  claim every later in 0..@spaces.size {
    every earlier in 0..later { @spaces[earlier].id != @spaces[later].id }
  }

pub Plan is Json

pub fn Plan.new() -> Plan { Plan { items: Map(), spaces: [] } }

pub fn Plan.put_space(edit self, take space: Space) {
  match @spaces.find_where(other => other.id == space.id) {
    some(position) => @spaces[position] = space
    none => @spaces.push(space)
  }
}

pub fn Plan.remove_space(edit self, id: Str) { @spaces.retain(space => space.id != id) }

// Adds an item, or corrects the one that has its id. That one keeps its own verdicts.
pub fn Plan.put_item(edit self, take item: Item) {
  if @items.get(item.id) is some(listed) {
    owned = item.tally.owned
    item.tally = listed.tally
    item.tally.recount(owned)
  }

  item.serves = item.serves.filter(id => id != item.id and @items.has(id))
  item.set = item.set.map(name => @set_spelling(name, item.id))
  @items[item.id] = item
  @forget_old_answers()
}

// "good china" joins the set that another item has as "Good China".
fn Plan.set_spelling(self, name: Str, own_id: Str) -> Text {
  for id, item in @items {
    if id != own_id
        and item.set is some(other)
        and unicode.name_key(other) == unicode.name_key(name) {
      return other
    }
  }

  name
}

pub fn Plan.remove_item(edit self, id: Str) {
  @items.retain((other, _) => other != id)
  for _, edit item in @items { item.serves.retain(served => served != id) }
  @forget_old_answers()
}

// A stranded accessory is asked about once more, even if it had been kept.
pub fn Plan.needs_second_look(self, item: Item) -> Bool {
  accessories.is_stranded(@items, item) and not @kept_anyway.has(item.id)
}

// The tally that the queue asks about. A verdict goes to those that are waiting in it.
pub fn Plan.in_question(self, item: Item) -> Tally {
  var tally = item.tally
  if @needs_second_look(item) {
    tally.reopen(:keep)
    tally.reopen(:box)
  }

  tally
}

pub fn Plan.after_verdict(self, item: Item, verdict: Verdict) -> Tally {
  var tally = @in_question(item)
  tally.decide(verdict)
  tally
}

pub fn Plan.decide(edit self, id: Str, verdict: Verdict) {
  claim if (old @items).has(id) { @last_decided == [id] }

  // A verdict changes no other item, and never changes how many are owned.
  claim every other, before in old @items {
    @items.get(other) is some(after)
      and after.tally.owned == before.tally.owned
      and (other == id or after == before)
  }

  item = @items.get(id) else return
  @record(id, @after_verdict(item, verdict))
}

// Replaces all of an item's verdicts. Returns false if it's gone, or doesn't have that many.
pub fn Plan.divide(edit self, id: Str, shares: Shares) -> Bool {
  claim result or identical(self, old self)

  var tally = copy @items.get(id)?.tally else return false
  if not tally.divide(shares) { return false }
  @record(id, tally)
  true
}

fn Plan.record(edit self, id: Str, tally: Tally) {
  if edit @items.get(id) is some(item) { item.tally = tally }
  @last_decided = [id]

  // This is forgotten at once unless the item is stranded.
  if not @kept_anyway.has(id) { @kept_anyway.push(id) }
  @forget_old_answers()
}

// Puts all that's boxed back in the queue.
pub fn Plan.unbox(edit self) {
  for _, edit item in @items { item.tally.reopen(:box) }
}

// Puts all that's kept or boxed for one kind of storage back in the queue.
pub fn Plan.reconsider(edit self, kind: Kind) {
  for _, edit item in @items {
    if item.kind != kind { continue }
    item.tally.reopen(:keep)
    item.tally.reopen(:box)
  }
}

// The broken sets that their owner hasn't yet accepted.
pub fn Plan.broken_sets(self) -> List<Text> {
  sets.names(@items).filter(name => sets.is_broken(@items, name) and not @split_anyway.has(name))
}

pub fn Plan.accept_split(edit self, name: Str) {
  @split_anyway.push(name)
  @forget_old_answers()
}

// Gives every piece of a set the same verdict.
pub fn Plan.reunite(edit self, name: Str, verdict: Verdict) {
  for _, edit item in @items {
    if item.set != name { continue }
    item.tally = Tally(item.tally.owned)
    item.tally.decide(verdict)
  }

  @last_decided = sets.pieces(@items, name).map(piece => piece.id)
  @forget_old_answers()
}

// An acceptance lasts only as long as its cause, so that the next time is noticed afresh.
fn Plan.forget_old_answers(edit self) {
  @kept_anyway = @kept_anyway.filter(
    id => @items.get(id) is some(item) and accessories.is_stranded(@items, item)
  )
  @split_anyway = @split_anyway.filter(name => sets.is_broken(@items, name))
}
