// The ways to give a verdict, and to take one back.
part of plan

fn Plan.record(edit self, id: Str, tally: Tally) {
  proved require @items.get(id)?.tally.owned == tally.owned

  claim @last_decided == [id] and not is_asked_again(self, id)
  claim every other: Text { other == id or @items.get(other) == (old @items).get(other) }
  claim every other, _ in @items { other == id or notices_stranding(old self, self, other) }
  claim (old @items).get(id) is some(before)
    and @items.get(id) is some(after)
    and after == Item { ..before, tally, pins: after.pins }
    and identical(after.pins, pins.trimmed(before.pins, @spaces, tally.staying()))
  claim (old @items).get(id) is some(before)
    and @items.get(id) is some(after)
    and every kind: Kind {
      fit.room_needed(@items, @spaces, kind)
        == fit.room_needed(old @items, @spaces, kind)
          - fit.room_taken(before, @spaces, kind)
          + fit.room_taken(after, @spaces, kind)
    }

  @forget_old_answers()
  if edit @items.get(id) is some(item) {
    item.tally = tally
    item.trim_pins(@spaces)
  }

  @last_decided = [id]
  if @items.get(id) is some(item) and @needs_second_look(item) { @kept_anyway.push(id) }
}

pub fn Plan.decide(edit self, id: Str, verdict: Verdict) {
  claim if (old @items).has(id) { @last_decided == [id] } else { identical(self, old self) }

  // All that were in question get the chosen verdict, and the rest keep the ones that they had.
  claim if (old @items).get(id) is some(before) {
    @items.get(id) is some(after) and after.tally.waiting == 0 and every other: Verdict {
      other == verdict or after.tally.shares.count(other) == settled(old self, before, other)
    }
  }

  // Nothing that was promised to a buyer or a friend is taken back.
  claim every other, before in old @items {
    @items.get(other) is some(after)
      and after.tally.shares.sold >= before.tally.shares.sold
      and after.tally.shares.given >= before.tally.shares.given
  }

  // A verdict changes no other item, and never changes how many are owned.
  claim every other, before in old @items {
    @items.get(other) is some(after)
      and after.tally.owned == before.tally.owned
      and (other == id or after == before)
  }

  // A verdict settles this item, and brings back any accessory that it strands.
  claim not is_asked_again(self, id)
  claim every other, _ in @items { other == id or notices_stranding(old self, self, other) }

  // The card warned of this verdict just if it does break the set.
  claim if (old @items).get(id) is some(before) {
    (old self).would_break_set(before, verdict)
      == (before.set is some(name) and is_newly_broken(old self, self, name))
  }

  // Letting it go leaves just the room that the card said it would.
  claim if verdict is (:sell | :give) and (old @items).get(id) is some(before) {
    every kind: Kind {
      fit.room_needed(@items, @spaces, kind) - fit.room_available(@spaces, kind)
        == (old self).excess_without(before, kind)
    }
  }

  item = @items.get(id) else return
  tally = @after_verdict(item, verdict)
  @record(id, tally)
  proof sets.warning_comes_true(old @items, @items, id, tally)
}

spec fn has_all_gone(before: Tally, after: Tally, verdict: Parting) -> Bool {
  after.staying() == 0
    and after.shares.count(verdict) == before.shares.count(verdict) + before.staying()
}

// Gives an item its verdict, and the same to all that's staying of each accessory in `along`. Those
// are the ones that the card named, and aren't looked for again, since another tab may have just
// added one.
pub fn Plan.decide_together(edit self, id: Str, along: [Text], verdict: Parting) {
  claim if (old @items).has(id) {
    @last_decided == [Text(id)] + along
  } else {
    identical(self, old self)
  }

  // The item gets its verdict just as `decide` would give it.
  claim if (old @items).get(id) is some(before) {
    @items.get(id) is some(after) and after.tally.waiting == 0 and every other: Verdict {
      other == verdict or after.tally.shares.count(other) == settled(old self, before, other)
    }
  }

  // All that was staying of each named accessory gets the same verdict.
  claim every other, before in old @items {
    if (old @items).has(id) and other != id and along.has(other) {
      @items.get(other) is some(after) and has_all_gone(before.tally, after.tally, verdict)
    }
  }

  // Nothing goes that the card didn't name.
  claim every other, before in old @items {
    other == id or along.has(other) or @items.get(other) == before
  }

  // What was promised to a buyer or a friend isn't taken back, or promised to the other.
  claim every other, before in old @items {
    @items.get(other) is some(after)
      and after.tally.shares.sold >= before.tally.shares.sold
      and after.tally.shares.given >= before.tally.shares.given
  }

  // If it's what the card suggests that goes along, nothing that stays loses an accessory by it.
  claim if (old @items).get(id) is some(item) and along == (old self).going_along(item) {
    every named in along {
      @items.get(named) is some(accessory)
        and every served in accessory.serves { accessories.none_is_left(@items, served) }
    }
  }

  decided = @items.get(id) else return
  tally = @after_verdict(decided, verdict)
  @forget_old_answers()
  for other, edit item in @items {
    invariant every seen, before in old @items {
      @items.get(seen) is some(after)
        and if _rest.has(seen) or (seen != id and not along.has(seen)) {
          identical(after, before)
        } else {
          identical(after, Item { ..before, tally: after.tally, pins: after.pins })
            and after.tally.owned == before.tally.owned
            and has_sound_pins(after, @spaces)
            and pins.give_way(before.pins, after.pins, @spaces, after.tally.staying())
            and if seen == id {
              after.tally == tally
            } else {
              has_all_gone(before.tally, after.tally, verdict)
            }
        }
    }

    if other == id {
      item.tally = tally
    } else if along.has(other) {
      item.tally.let_go(verdict)
    } else {
      continue
    }

    item.trim_pins(@spaces)
  }

  @last_decided = [Text(id)] + along
}

// Replaces all of an item's verdicts. Returns false if it's gone, or doesn't have that many.
pub fn Plan.divide(edit self, id: Str, shares: Shares) -> Bool {
  claim result == ((old @items).get(id) is some(item) and shares.total() <= item.tally.owned)
  claim result or identical(self, old self)
  claim if result {
    @items.get(id)?.tally.shares == shares and @last_decided == [id]
  }

  claim every other, before in old @items { other == id or @items.get(other) == before }
  claim if result { not is_asked_again(self, id) }
  claim every other, _ in @items { other == id or notices_stranding(old self, self, other) }

  var tally = copy @items.get(id)?.tally else return false
  if not tally.divide(shares) { return false }
  @record(id, tally)
  true
}

// Gives every piece of a set the same verdict.
pub fn Plan.reunite(edit self, name: Str, verdict: Verdict) {
  claim every id, before in old @items {
    if before.set == name {
      @items.get(id) is some(after) and after.tally.shares.count(verdict) == before.tally.owned
    } else {
      @items.get(id) == before
    }
  }

  claim every id, item in @items { @last_decided.has(id) == (item.set == name) }

  // It settles each piece, and brings back any other accessory that it strands.
  claim every id, item in @items {
    if item.set == name {
      not is_asked_again(self, id)
    } else {
      notices_stranding(old self, self, id)
    }
  }

  @forget_old_answers()
  for _, edit item in @items {
    invariant lists_the_same_things(old self, self)
    invariant every id, before in old @items {
      if before.set == name and not _rest.has(id) {
        @items.get(id) is some(after) and after.tally.shares.count(verdict) == before.tally.owned
      } else {
        @items.get(id) == before
      }
    }

    if item.set != name { continue }
    item.tally = Tally(item.tally.owned)
    item.tally.decide(verdict)
    item.trim_pins(@spaces)
  }

  pieces = sets.pieces(@items, name)
  @last_decided = pieces.map(piece => piece.id)
  answered = pieces.filter(piece => @needs_second_look(piece)).map(piece => piece.id)
  prove every id, item in @items {
    answered.has(id) == (item.set == name and @needs_second_look(item))
  }

  @kept_anyway += answered
}

// Puts all that's boxed back in the queue.
pub fn Plan.unbox(edit self) {
  claim every id, before in old @items {
    @items.get(id)?.tally.shares == Shares { ..before.tally.shares, boxed: 0 }
  }

  for _, edit item in @items { item.tally.reopen(:box) }
}

// Puts back in the queue what's kept or boxed of each item that has any counted in this kind.
pub fn Plan.reconsider(edit self, kind: Kind) {
  claim every id, before in old @items {
    if number_counted(before, @spaces, kind) > 0 {
      @items.get(id)?.tally.shares == Shares { ..before.tally.shares, kept: 0, boxed: 0 }
    } else {
      @items.get(id) == before
    }
  }

  for _, edit item in @items {
    // The proof is found without this, but only by a long search.
    invariant every id, before in old @items {
      @items.get(id) is some(after)
        and if _rest.has(id) or number_counted(before, @spaces, kind) <= 0 {
          identical(after, before)
        } else {
          identical(after, Item { ..before, tally: after.tally })
            and after.tally.owned == before.tally.owned
            and after.tally.shares == Shares { ..before.tally.shares, kept: 0, boxed: 0 }
        }
    }

    if item.counted_in(kind, @spaces) <= 0 { continue }
    item.tally.reopen(:keep)
    item.tally.reopen(:box)
  }
}
