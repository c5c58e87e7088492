// Everything that someone has listed and decided, and the rules that every change to it keeps. The
// changes themselves are in the parts.
import format
import json { Json }
import ./accessories
import ./fit { Outlook }
import ./items { Item, Items, has_sound_names, has_sound_pins, number_counted }
import ./naming
import ./packing { Placing }
import ./pins { Pins }
import ./sets
import ./spaces { Kind, Space, have_own_ids }
import ./tally { Parting, Shares, Tally, Verdict }

part plan/answers, plan/corrections, plan/forecasts, plan/saving, plan/verdicts

pub type Plan {
  pub readonly items: Items,
  pub readonly spaces: List<Space>,
  pub readonly answers: Answers = Answers {},
}
  claim every id, item in @items { item.id == id }
  claim have_own_ids(@spaces)
  claim every _, item in @items { has_sound_names(item) }
  claim every space in @spaces { not naming.is_blank(space.name) }
  // Never are more pinned than are staying, and nothing is pinned to a space that isn't listed.
  claim every _, item in @items { has_sound_pins(item, @spaces) }
  claim every method except [pin] { pins_only_give_way(old self, self) }
  // This covers every way to give or take back a verdict, including one that's added later.
  claim every method except [put_space, remove_space, put_item, remove_item] {
    lists_the_same_things(old self, self)
  }
  claim every method except [accept_split] { notices_broken_sets(old self, self) }
  // Those four claim this themselves, of all but the items whose verdict is their answer.
  claim every method except [decide, divide, record, reunite] {
    every id, _ in @items { notices_stranding(old self, self, id) }
  }
  claim every method { takes_keeping_as_an_answer(old self, self) }
  // A camera's lenses stay at the head of the queue until another verdict is given.
  claim every method except [decide, decide_together, divide, record, reunite] {
    @answers.last_decided == old @answers.last_decided
  }

// A pin stays as it is until its space is removed, or too few are staying.
pub spec fn pins_only_give_way(was: Plan, now: Plan) -> Bool {
  every id, before in was.items {
    if now.items.get(id) is some(after) {
      pins.give_way(before.pins, after.pins, now.spaces, after.tally.staying())
    }
  }
}

// The storage and the belongings are the same, in the same quantities. Only verdicts and pins may
// differ.
pub spec fn lists_the_same_things(was: Plan, now: Plan) -> Bool {
  now.spaces == was.spaces and now.items.size == was.items.size and every id, before in was.items {
    now.items.get(id) is some(after)
      and after == Item { ..before, tally: after.tally, pins: after.pins }
      and after.tally.owned == before.tally.owned
  }
}

// A set is brought up each time that it's broken, and stays up until it's whole again.
pub spec fn notices_broken_sets(was: Plan, now: Plan) -> Bool {
  every name: Text {
    is_brought_up(now, name)
      == (is_newly_broken(was, now, name)
        or (is_brought_up(was, name) and sets.has_parted_pieces(now.items, name)))
  }
}

// An accessory is asked about each time that it's stranded, and until it no longer is.
pub spec fn notices_stranding(was: Plan, now: Plan, id: Str) -> Bool {
  is_asked_again(now, id)
    == (is_stranded(now, id) and (not is_stranded(was, id) or is_asked_again(was, id)))
}

// Nobody is told to let go of what they've just chosen to keep or box, however they chose it.
pub spec fn takes_keeping_as_an_answer(was: Plan, now: Plan) -> Bool {
  every id, before in was.items {
    if now.items.get(id) is some(after)
        and (after.tally.shares.kept > before.tally.shares.kept
          or after.tally.shares.boxed > before.tally.shares.boxed) {
      not is_asked_again(now, id)
    }
  }
}

spec fn is_brought_up(plan: Plan, name: Str) -> Bool {
  sets.has_parted_pieces(plan.items, name) and not plan.answers.split_anyway.has(name)
}

spec fn is_newly_broken(was: Plan, now: Plan, name: Str) -> Bool {
  sets.has_parted_pieces(now.items, name) and not sets.has_parted_pieces(was.items, name)
}

spec fn is_stranded(plan: Plan, id: Str) -> Bool {
  plan.items.get(id) is some(item) and accessories.is_stranded(plan.items, item)
}

spec fn is_asked_again(plan: Plan, id: Str) -> Bool {
  plan.items.get(id) is some(item) and plan.needs_second_look(item)
}

pub fn Plan.new() -> Plan { Plan { items: Map(), spaces: [] } }

pub fn Plan.outlook(self) -> Outlook { fit.outlook(@items, @spaces) }

pub fn Plan.placings(self) -> List<Placing> { packing.pack(@items, @spaces) }
