// A stranded accessory or a broken set is asked about until its owner has answered.
part of plan

// All that a plan remembers besides its items and spaces. It's saved just as it's declared here.
pub type Answers {
  // The ids of the items that had the latest verdict, whose accessories come up first.
  pub readonly last_decided: List<Text> = [],
  // These are the stranded accessories and broken sets that their owner has seen and accepted.
  kept_anyway: List<Text> = [],
  split_anyway: List<Text> = [],
}

pub Answers is Json

// A stranded accessory is asked about once more, even if it had been kept.
pub fn Plan.needs_second_look(self, item: Item) -> Bool {
  accessories.is_stranded(@items, item) and not @answers.kept_anyway.has(item.id)
}

// The broken sets that their owner hasn't yet accepted.
pub fn Plan.broken_sets(self) -> List<Text> {
  claim every name: Text { result.has(name) == is_brought_up(self, name) }

  sets.names(@items)
    .filter(name => sets.is_broken(@items, name) and not @answers.split_anyway.has(name))
}

pub fn Plan.accept_split(edit self, name: Str) {
  claim identical(self, Plan { ..old self, answers: @answers })
  claim @answers == Answers { ..old @answers, split_anyway: @answers.split_anyway }
  claim every other: Text {
    is_brought_up(self, other) == (other != name and is_brought_up(old self, other))
  }

  @answers.split_anyway.push(name)
}

// An acceptance lasts only as long as its cause, so that the next time is noticed afresh. Every
// change that could strand an accessory or break a set begins with this.
fn Plan.forget_old_answers(edit self) {
  claim identical(self, Plan { ..old self, answers: @answers })
  claim every id: Text {
    @answers.kept_anyway.has(id) == ((old @answers.kept_anyway).has(id) and is_stranded(self, id))
  }

  claim every name: Text {
    @answers.split_anyway.has(name)
      == ((old @answers.split_anyway).has(name) and sets.has_parted_pieces(@items, name))
  }

  @answers.kept_anyway = @answers.kept_anyway.filter(
    id => @items.get(id) is some(item) and accessories.is_stranded(@items, item)
  )
  @answers.split_anyway = @answers.split_anyway.filter(name => sets.is_broken(@items, name))
}
