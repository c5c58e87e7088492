// What the card asks about, and what it says that each verdict would do.
part of plan

// How many of an item have this verdict, and aren't being asked about again.
spec fn settled(plan: Plan, item: Item, verdict: Verdict) -> Int {
  is_reopened = verdict is (:keep | :box) and plan.needs_second_look(item)
  if is_reopened { 0 } else { item.tally.shares.count(verdict) }
}

// The tally that the queue asks about. A verdict goes to those that are waiting in it.
pub fn Plan.in_question(self, item: Item) -> Tally {
  claim result.owned == item.tally.owned
  claim every verdict: Verdict { result.shares.count(verdict) == settled(self, item, verdict) }

  var tally = item.tally
  if @needs_second_look(item) {
    tally.reopen(:keep)
    tally.reopen(:box)
  }

  tally
}

// Whether any of an item is boxed or in the queue, where a stranded accessory is even if it's kept.
pub fn Plan.is_undecided(self, item: Item) -> Bool {
  claim result == (item.tally.shares.boxed + item.tally.waiting > 0 or @needs_second_look(item))

  @in_question(item).undecided() > 0
}

fn Plan.after_verdict(self, item: Item, verdict: Verdict) -> Tally {
  claim result.owned == item.tally.owned and result.waiting == 0
  claim every other: Verdict {
    other == verdict or result.shares.count(other) == settled(self, item, other)
  }

  claim if verdict is (:sell | :give) {
    result.staying() == item.tally.staying() - @in_question(item).waiting
  }

  var tally = @in_question(item)
  tally.decide(verdict)
  tally
}

// Whether the card warns that this verdict breaks the item's set.
pub fn Plan.would_break_set(self, item: Item, verdict: Verdict) -> Bool {
  sets.would_break(@items, item, @after_verdict(item, verdict))
}

// The ids of the accessories that the card suggests letting go together with this item.
pub fn Plan.going_along(self, item: Item) -> List<Text> {
  claim if @in_question(item).waiting == item.tally.staying() {
    result == accessories.going_along(@items, item.id)
  } else {
    result.is_empty()
  }

  if @after_verdict(item, :sell).is_going() { accessories.going_along(@items, item.id) } else { [] }
}

// How far over a kind of storage would be, if all of this item that's in question were let go.
pub fn Plan.excess_without(self, item: Item, kind: Kind) -> Int {
  staying = item.tally.staying() - @in_question(item).waiting
  leaving = item.counted_in(kind, @spaces) - item.still_counted_in(kind, @spaces, staying)
  fit.gauge(@items, @spaces, kind).excess() - leaving * item.liters
}

fn Plan.after_going_together(self, id: Str, along: [Text], verdict: Parting) -> Plan {
  var after = copy self
  after.decide_together(id, along, verdict)
  after
}

// Whether the card warns that letting these go together breaks a set, whichever of them is in it.
pub fn Plan.would_break_any_set(self, id: Str, along: [Text], verdict: Parting) -> Bool {
  claim result == any name: Text {
    is_newly_broken(self, @after_going_together(id, along, verdict), name)
  }

  after = @after_going_together(id, along, verdict)
  sets.names(after.items)
    .any(name => sets.is_broken(after.items, name) and not sets.is_broken(@items, name))
}
