// How a move is saved, in the browser or in a backup, and how it's read back.
part of plan

// A plan as a file has it. If that was edited by hand, its items and spaces may have names and pins
// that no Plan can. The fields of `answers` stand beside the other two in the file.
type Written { items: Items, spaces: List<Space>, answers: format.Flat<Answers> }
  claim every id, item in @items { item.id == id }
  claim have_own_ids(@spaces)

pub Written is Json

fn Plan.written(self) -> Written {
  Written { items: @items, spaces: @spaces, answers: format.Flat(@answers) }
}

// A whole move, as the browser and a backup hold it. It has an untidied Written, which becomes a
// Plan at each read and goes back at each change. A Plan could instead be tidied as it's decoded,
// but Stet compares a saved type's decoding with the last release's. It would refuse any new rule
// of tidying, such as "Unnamed" for a blank name, unless what people have saved were given up.
pub type Saved { written: Written, pub readonly is_example: Bool = false }
pub Saved is Json { written as "plan" }

pub fn Saved.new(plan: Plan, is_example: Bool = false) -> Saved {
  Saved { written: plan.written(), is_example }
}

pub fn Saved.plan(self) -> Plan { @written.tidied() }

// Tidying a move that was edited by hand isn't by itself a change, so it's no step for Undo.
pub fn Saved.change(edit self, make_change: pure fn(edit Plan)) {
  before = @plan()
  var after = copy before
  make_change(edit after)
  if after != before { @written = after.written() }
}

fn Saved.tidied(self) -> Saved { Saved(@plan(), is_example: @is_example) }

pub fn Saved.backup(self) -> Text { json.encode(@tidied()) }

pub fn Saved.from_backup(text: Str) -> Saved? { json.try_decode<Saved>(text)?.tidied() }

spec fn set_key(item: Item) -> Text? {
  if item.set is some(name) and not naming.is_blank(name) { naming.key(name) } else { none }
}

// The spelling of each set, under its name's key.
type Spellings = Map<Text, Text>

spec fn are_sound(spellings: Spellings) -> Bool {
  every key, name in spellings {
    naming.key(name) returns _ and key == naming.key(name) and not naming.is_blank(name)
  }
}

// A set is spelled as its first listed piece has it, leaving out the item whose id is `except`.
fn first_spellings(items: Items, except: Str? = none) -> Spellings {
  claim are_sound(result)
  claim every id, item in items {
    if id != except and item.set is some(name) and not naming.is_blank(name) {
      naming.key(name) returns _ and result.has(naming.key(name))
    }
  }

  var spellings = Spellings()
  for id, item in items {
    if id != except and item.set is some(name) and not naming.is_blank(name) {
      _ = spellings.get_or_insert(naming.key(name), name)
    }
  }

  spellings
}

// It serves each other listed item that it named just once, in the order of their first mentions.
spec fn serves_what_it_named(before: Item, serves: [Text], items: Items) -> Bool {
  every id: Text {
    serves.count_of(id)
      == (if before.serves.has(id) and id != before.id and items.has(id) { 1 } else { 0 })
  }
    and every later in 0..serves.size {
      every earlier in 0..later {
        (before.serves.find(serves[earlier]) else 0) < (before.serves.find(serves[later]) else 0)
      }
    }
}

fn tidy_serves(item: Item, items: Items) -> List<Text> {
  claim serves_what_it_named(item, result, items)

  var serves = List<Text>()
  for id in item.serves {
    if id != item.id and items.has(id) { serves.push_unique(id) }
  }

  serves
}

spec fn is_read_as(before: Item, after: Item, items: Items, spaces: [Space]) -> Bool {
  after
      == Item { ..before, name: after.name, serves: after.serves, set: after.set, pins: after.pins }
    and after.name == naming.or_unnamed(before.name)
    and serves_what_it_named(before, after.serves, items)
    and pins.give_way(before.pins, after.pins, spaces, before.tally.staying())
}

// Every item comes into a plan through this, from the form or from a file. It can serve only the
// others that are listed, once each. A blank set name means no set, and "good china" joins the set
// that's spelled "Good China".
fn tidy_item(edit item: Item, items: Items, spaces: [Space], spellings: Spellings) {
  proved require have_own_ids(spaces) and are_sound(spellings)

  claim is_read_as(old item, item, items, spaces)
  claim has_sound_names(item) and has_sound_pins(item, spaces)
  claim set_key(item) == set_key(old item)
  claim if set_key(old item) is some(key) {
    not spellings.has(key) or item.set == spellings.get(key)
  } else {
    item.set is none
  }

  item.serves = tidy_serves(item, items)
  item.name = naming.or_unnamed(item.name)
  item.trim_pins(spaces)
  if item.set is some(name) {
    item.set = if naming.is_blank(name) { none } else { spellings.get(naming.key(name)) else name }
  }
}

// Reads a plan that may have been edited by hand as `put_item` would have saved it. A blank name,
// which that refuses, becomes "Unnamed". A Plan has no format, so no reader can skip this.
fn Written.tidied(self) -> Plan {
  claim result.items.keys() == @items.keys()
  claim result.spaces.size == @spaces.size and every at, before in @spaces {
    result.spaces[at] == Space { ..before, name: naming.or_unnamed(before.name) }
  }

  claim result.answers == Answers { ..@answers.value, split_anyway: result.answers.split_anyway }

  // No quantity or verdict changes, and an item serves just the other listed items that it named.
  claim every id, before in @items {
    result.items.get(id) is some(after) and is_read_as(before, after, @items, result.spaces)
  }

  // Each piece stays in its set, and no set is spelled in two ways.
  claim every id, before in @items {
    result.items.get(id) is some(after) and set_key(after) == set_key(before)
  }

  claim every _, one in result.items {
    every _, other in result.items { set_key(one) != set_key(other) or one.set == other.set }
  }

  spaces = @spaces.map(space => Space { ..space, name: naming.or_unnamed(space.name) })
  spellings = first_spellings(@items)
  var items = copy @items, split_anyway = copy @answers.value.split_anyway
  for _, edit item in items {
    invariant every other, before in @items {
      items.get(other) is some(after)
        and if _rest.has(other) {
          after == before
        } else {
          is_read_as(before, after, @items, spaces)
            and has_sound_pins(after, spaces)
            and has_sound_names(after)
            and after.set == (if set_key(before) is some(key) { spellings.get(key) } else { none })
        }
    }

    written_set = copy item.set
    tidy_item(edit item, @items, spaces, spellings)

    // A split that was accepted under any of the set's spellings stays accepted.
    if written_set is some(name) and split_anyway.has(name) and item.set is some(spelling) {
      split_anyway.push_unique(spelling)
    }
  }

  Plan { items, spaces, answers: Answers { ..@answers.value, split_anyway } }
}
