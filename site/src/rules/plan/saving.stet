// How a move is saved, in the browser or in a backup, and how it's read back.
part of plan

// A plan as a file has it. If that was edited by hand, its items and spaces may have names and pins
// that no Plan can. The fields of `answers` stand beside the other two in the file.
type Written { items: Items, spaces: List<Space>, answers: format.Flat<Answers> }
  claim every id, item in @items { item.id == id }
  claim have_own_ids(@spaces)

pub Written is Json

fn Plan.written(self) -> Written {
  Written { items: @items, spaces: @spaces, answers: format.Flat(@answers) }
}

// A whole move. It holds a Written and not a Plan, and so has to be tidied each time that it's
// read. The other way is for the JSON reader to do the tidying. But Stet then takes any change in
// how old text is tidied, such as reading a blank name as "Unnamed", for giving up what people have
// saved.
pub type Saved { written: Written, pub readonly is_example: Bool = false }
pub Saved is Json { written as "plan" }

pub fn Saved.new(plan: Plan, is_example: Bool = false) -> Saved {
  Saved { written: plan.written(), is_example }
}

pub fn Saved.plan(self) -> Plan { @written.tidied() }

// Tidying a move that was edited by hand isn't by itself a change, so it's no step for Undo.
pub fn Saved.change(edit self, make_change: pure fn(edit Plan)) {
  before = @plan()
  var after = copy before
  make_change(edit after)
  if after != before { @written = after.written() }
}

fn Saved.tidied(self) -> Saved { Saved(@plan(), is_example: @is_example) }

pub fn Saved.backup(self) -> Text { json.encode(@tidied()) }

pub fn Saved.from_backup(text: Str) -> Saved? { json.try_decode<Saved>(text)?.tidied() }

spec fn set_key(item: Item) -> Text? {
  if item.set is some(name) and not naming.is_blank(name) { naming.key(name) } else { none }
}

spec fn is_read_as(before: Item, after: Item, items: Items, spaces: [Space]) -> Bool {
  after
      == Item { ..before, name: after.name, serves: after.serves, set: after.set, pins: after.pins }
    and after.name == naming.or_unnamed(before.name)
    and serves_what_it_named(before, after.serves, items)
    and pins.give_way(before.pins, after.pins, spaces, before.tally.staying())
}

// Reads a plan that may have been edited by hand as `put_item` would have saved it. A blank name,
// which that refuses, becomes "Unnamed". A Plan has no format, so no reader can skip this.
fn Written.tidied(self) -> Plan {
  claim result.items.keys() == @items.keys()
  claim result.spaces.size == @spaces.size and every at, before in @spaces {
    result.spaces[at] == Space { ..before, name: naming.or_unnamed(before.name) }
  }

  claim result.answers == Answers { ..@answers.value, split_anyway: result.answers.split_anyway }

  // No quantity or verdict changes, and a thing serves just the other listed things that it named.
  claim every id, before in @items {
    result.items.get(id) is some(after) and is_read_as(before, after, @items, result.spaces)
  }

  // Each piece stays in its set, and no set is spelled in two ways.
  claim every id, before in @items {
    result.items.get(id) is some(after) and set_key(after) == set_key(before)
  }

  claim every _, one in result.items {
    every _, other in result.items { set_key(one) != set_key(other) or one.set == other.set }
  }

  spaces = @spaces.map(space => Space { ..space, name: naming.or_unnamed(space.name) })
  spellings = sets.first_spellings(@items)
  var items = copy @items, split_anyway = copy @answers.value.split_anyway
  for _, edit item in items {
    invariant every other, before in @items {
      items.get(other) is some(after)
        and if _rest.has(other) {
          after == before
        } else {
          is_read_as(before, after, @items, spaces)
            and has_sound_pins(after, spaces)
            and has_sound_names(after)
            and after.set == (if set_key(before) is some(key) { spellings.get(key) } else { none })
        }
    }

    item.name = naming.or_unnamed(item.name)
    item.trim_pins(spaces)
    item.tidy_ties(@items)
    name = copy item.set else continue
    spelling = spellings[naming.key(name)]
    item.set = spelling

    // A split that was accepted under any of the set's spellings stays accepted.
    if split_anyway.has(name) and not split_anyway.has(spelling) { split_anyway.push(spelling) }
  }

  Plan { items, spaces, answers: Answers { ..@answers.value, split_anyway } }
}
