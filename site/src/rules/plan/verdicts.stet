// The ways to give a verdict, and to take one back.
part of plan

spec fn keeps_no_more(before: Tally, after: Tally) -> Bool {
  after.shares.kept <= before.shares.kept and after.shares.boxed <= before.shares.boxed
}

spec fn has_new_tally(before: Item, after: Item, tally: Tally, spaces: [Space]) -> Bool {
  after == Item { ..before, tally, pins: after.pins }
    and identical(after.pins, pins.trimmed(before.pins, spaces, tally.staying()))
}

// The one way to store a verdict. Each listed item in `decided` gets its tally from `tally_for`. If
// the verdict `is_answer`, none of those items is asked about again for being stranded by now.
fn Plan.record(
  edit self,
  decided: [Text],
  tally_for: pure fn(Item) -> Tally,
  is_answer: Bool = true,
) {
  proved require every id, item in @items {
    if decided.has(id) {
      tally_for(item).owned == item.tally.owned
        and (is_answer or keeps_no_more(item.tally, tally_for(item)))
    }
  }

  claim @answers.last_decided == decided and @items.keys() == (old @items).keys()
  claim every id, before in old @items {
    @items.get(id) is some(after)
      and if decided.has(id) {
        has_new_tally(before, after, tally_for(before), @spaces)
      } else {
        identical(after, before)
      }
  }

  claim every id, _ in @items {
    if is_answer and decided.has(id) {
      not is_asked_again(self, id)
    } else {
      notices_stranding(old self, self, id)
    }
  }

  @forget_old_answers()
  ids = Set.of(decided)
  for id, edit item in @items {
    if not ids.has(id) { continue }
    item.tally = tally_for(item)
    item.trim_pins(@spaces)
  }

  @answers.last_decided = decided
  if is_answer {
    @answers.kept_anyway += decided.filter(
      id => @items.get(id) is some(item) and @needs_second_look(item)
    )
  }
}

pub fn Plan.decide(edit self, id: Str, verdict: Verdict) {
  claim if (old @items).has(id) { @answers.last_decided == [id] } else { identical(self, old self) }

  // All that were in question get the chosen verdict, and the rest keep the ones that they had.
  claim if (old @items).get(id) is some(before) {
    @items.get(id) is some(after) and after.tally.waiting == 0 and every other: Verdict {
      other == verdict or after.tally.shares.count(other) == settled(old self, before, other)
    }
  }

  // Nothing that was promised to a buyer or a friend is taken back.
  claim every other, before in old @items {
    @items.get(other) is some(after)
      and after.tally.shares.sold >= before.tally.shares.sold
      and after.tally.shares.given >= before.tally.shares.given
  }

  // A verdict changes no other item, and never changes how many are owned.
  claim every other, before in old @items {
    @items.get(other) is some(after)
      and after.tally.owned == before.tally.owned
      and (other == id or after == before)
  }

  // A verdict settles this item, and brings back any accessory that it strands.
  claim not is_asked_again(self, id)
  claim every other, _ in @items { other == id or notices_stranding(old self, self, other) }

  // The card warned of this verdict just if it does break the set.
  claim if (old @items).get(id) is some(before) {
    (old self).would_break_set(before, verdict)
      == (before.set is some(name) and is_newly_broken(old self, self, name))
  }

  // Letting it go leaves just the room that the card said it would.
  claim if verdict is (:sell | :give) and (old @items).get(id) is some(before) {
    every kind: Kind {
      fit.room_needed(@items, @spaces, kind) - fit.room_available(@spaces, kind)
        == (old self).excess_without(before, kind)
    }
  }

  item = @items.get(id) else return
  tally = @after_verdict(item, verdict)
  @record([Text(id)], _ => tally)
  proof fit.load_follows_one_item(old @items, @items, @spaces, id)
  proof sets.warning_comes_true(old @items, @items, id, tally)
}

spec fn has_all_gone(before: Tally, after: Tally, verdict: Parting) -> Bool {
  after.staying() == 0
    and after.shares.count(verdict) == before.shares.count(verdict) + before.staying()
}

// Gives an item its verdict, and the same to all that's staying of each accessory in `along`. Those
// are the ones that the card named, and aren't looked for again, since another tab may have just
// added one.
pub fn Plan.decide_together(edit self, id: Str, along: [Text], verdict: Parting) {
  claim if (old @items).has(id) {
    @answers.last_decided == [Text(id)] + along
  } else {
    identical(self, old self)
  }

  // The item gets its verdict just as `decide` would give it.
  claim if (old @items).get(id) is some(before) {
    @items.get(id) is some(after) and after.tally.waiting == 0 and every other: Verdict {
      other == verdict or after.tally.shares.count(other) == settled(old self, before, other)
    }
  }

  // All that was staying of each named accessory gets the same verdict.
  claim every other, before in old @items {
    if (old @items).has(id) and other != id and along.has(other) {
      @items.get(other) is some(after) and has_all_gone(before.tally, after.tally, verdict)
    }
  }

  // Nothing goes that the card didn't name.
  claim every other, before in old @items {
    other == id or along.has(other) or @items.get(other) == before
  }

  // What was promised to a buyer or a friend isn't taken back, or promised to the other.
  claim every other, before in old @items {
    @items.get(other) is some(after)
      and after.tally.shares.sold >= before.tally.shares.sold
      and after.tally.shares.given >= before.tally.shares.given
  }

  // If it's what the card suggests that goes along, nothing that stays loses an accessory by it.
  claim if (old @items).get(id) is some(item) and along == (old self).going_along(item) {
    every named in along {
      @items.get(named) is some(accessory)
        and every served in accessory.serves { accessories.none_is_left(@items, served) }
    }
  }

  item = @items.get(id) else return
  tally = @after_verdict(item, verdict)

  // This is no answer, since the card offers it only when all of them would go, and nothing that
  // has gone is stranded. If another tab has just kept some of the item, nobody has yet been asked
  // about those.
  @record(
    [Text(id)] + along,
    other => if other.id == id { tally } else { other.tally.after_letting_go(verdict) },
    is_answer: false,
  )
}

// Replaces all of an item's verdicts. Returns false if it's gone, or doesn't have that many.
pub fn Plan.divide(edit self, id: Str, shares: Shares) -> Bool {
  claim result == ((old @items).get(id) is some(item) and shares.total() <= item.tally.owned)
  claim result or identical(self, old self)
  claim if result {
    @items.get(id)?.tally.shares == shares and @answers.last_decided == [id]
  }

  claim every other, before in old @items { other == id or @items.get(other) == before }
  claim if result { not is_asked_again(self, id) }
  claim every other, _ in @items { other == id or notices_stranding(old self, self, other) }

  var tally = copy @items.get(id)?.tally else return false
  if not tally.divide(shares) { return false }
  @record([Text(id)], _ => tally)
  true
}

// Gives every piece of a set the same verdict.
pub fn Plan.reunite(edit self, name: Str, verdict: Verdict) {
  claim every id, before in old @items {
    if before.set == name {
      @items.get(id) is some(after) and after.tally.shares.count(verdict) == before.tally.owned
    } else {
      @items.get(id) == before
    }
  }

  claim every id, item in @items { @answers.last_decided.has(id) == (item.set == name) }

  // It settles each piece, and brings back any other accessory that it strands.
  claim every id, item in @items {
    if item.set == name {
      not is_asked_again(self, id)
    } else {
      notices_stranding(old self, self, id)
    }
  }

  pieces = sets.pieces(@items, name).map(piece => piece.id)
  @record(pieces, piece => piece.tally.with_one_verdict(verdict))
}

// Puts all that's boxed back in the queue.
pub fn Plan.unbox(edit self) {
  claim every id, before in old @items {
    @items.get(id)?.tally.shares == Shares { ..before.tally.shares, boxed: 0 }
  }

  for _, edit item in @items { item.tally.reopen(:box) }
}

// Puts back in the queue what's kept or boxed of each item that has any counted in this kind.
pub fn Plan.reconsider(edit self, kind: Kind) {
  claim every id, before in old @items {
    if number_counted(before, @spaces, kind) > 0 {
      @items.get(id)?.tally.shares == Shares { ..before.tally.shares, kept: 0, boxed: 0 }
    } else {
      @items.get(id) == before
    }
  }

  for _, edit item in @items {
    // The proof is found without this, but only by a long search.
    invariant every id, before in old @items {
      @items.get(id) is some(after)
        and if _rest.has(id) or number_counted(before, @spaces, kind) <= 0 {
          identical(after, before)
        } else {
          identical(after, Item { ..before, tally: after.tally })
            and after.tally.owned == before.tally.owned
            and after.tally.shares == Shares { ..before.tally.shares, kept: 0, boxed: 0 }
        }
    }

    if item.counted_in(kind, @spaces) <= 0 { continue }
    item.tally.reopen(:keep)
    item.tally.reopen(:box)
  }
}
