// A stranded accessory or a broken set is asked about until its owner has answered.
part of plan

// A stranded accessory is asked about once more, even if it had been kept.
pub fn Plan.needs_second_look(self, item: Item) -> Bool {
  accessories.is_stranded(@items, item) and not @kept_anyway.has(item.id)
}

// The broken sets that their owner hasn't yet accepted.
pub fn Plan.broken_sets(self) -> List<Text> {
  claim every name: Text { result.has(name) == is_brought_up(self, name) }

  sets.names(@items).filter(name => sets.is_broken(@items, name) and not @split_anyway.has(name))
}

pub fn Plan.accept_split(edit self, name: Str) {
  claim identical(self, Plan { ..old self, split_anyway: @split_anyway })
  claim every other: Text {
    is_brought_up(self, other) == (other != name and is_brought_up(old self, other))
  }

  @split_anyway.push(name)
}

// An acceptance lasts only as long as its cause, so that the next time is noticed afresh. Every
// change that could strand an accessory or break a set begins with this.
fn Plan.forget_old_answers(edit self) {
  claim identical(self, Plan { ..old self, kept_anyway: @kept_anyway, split_anyway: @split_anyway })
  claim every id: Text {
    @kept_anyway.has(id) == ((old @kept_anyway).has(id) and is_stranded(self, id))
  }

  claim every name: Text {
    @split_anyway.has(name)
      == ((old @split_anyway).has(name) and sets.has_parted_pieces(@items, name))
  }

  @kept_anyway = @kept_anyway.filter(
    id => @items.get(id) is some(item) and accessories.is_stranded(@items, item)
  )
  @split_anyway = @split_anyway.filter(name => sets.is_broken(@items, name))
}
