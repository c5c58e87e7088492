// How many of one item its owner has pinned to each space.
import ./spaces { Kind, Space, have_own_ids }

// Each number is under its space's id. A file that was edited by hand may have one of any size.
pub type Pins = Map<Text, Size>

pub fn number(pins: Pins, space: Space) -> Size { pins.get(space.id) else 0 }

pub spec fn in_all(pins: Pins, spaces: [Space]) -> Int {
  claim result >= 0

  spaces.sum(space => Int(number(pins, space)))
}

pub spec fn in_kind(pins: Pins, spaces: [Space], kind: Kind) -> Int {
  claim 0 <= result <= in_all(pins, spaces)

  spaces.sum(space => if space.kind == kind { Int(number(pins, space)) } else { 0 })
}

pub proof fn each_pin_has_one_kind(pins: Pins, spaces: [Space]) {
  claim in_kind(pins, spaces, :closet)
      + in_kind(pins, spaces, :shelves)
      + in_kind(pins, spaces, :kitchen)
      + in_kind(pins, spaces, :drawers)
      + in_kind(pins, spaces, :utility)
    == in_all(pins, spaces)
}

pub fn total(pins: Pins, spaces: [Space]) -> Int {
  claim result == in_all(pins, spaces)

  // This is only for speed. Most items have no pins, and every item is asked after each change.
  if pins.size == 0 { return 0 }
  spaces.sum(space => Int(number(pins, space)))
}

pub fn total_in(pins: Pins, spaces: [Space], kind: Kind) -> Int {
  claim result == in_kind(pins, spaces, kind)

  if pins.size == 0 { return 0 }  // This is for speed, as in `total`.
  spaces.sum(space => if space.kind == kind { Int(number(pins, space)) } else { 0 })
}

// Each pin is to a listed space, and no more are pinned than are staying.
pub spec fn are_sound(pins: Pins, spaces: [Space], staying: Int) -> Bool {
  in_all(pins, spaces) <= staying and every id, _ in pins {
    any space in spaces { space.id == id }
  }
}

// The unpinned ones go first. Then pins come off, from the last listed space backward.
pub spec fn give_way(before: Pins, after: Pins, spaces: [Space], staying: Int) -> Bool {
  if in_all(before, spaces) <= staying {
    return every space in spaces { number(after, space) == number(before, space) }
  }

  in_all(after, spaces) == staying and every at in 0..spaces.size {
    number(after, spaces[at]) == number(before, spaces[at])
      or (number(after, spaces[at]) < number(before, spaces[at])
        and every later in at + 1..spaces.size { number(after, spaces[later]) == 0 })
  }
}

// The pins that are left when there are just these spaces, and only so many are staying.
pub fn trimmed(pins: Pins, spaces: [Space], staying: Size) -> Pins {
  proved require have_own_ids(spaces)

  claim are_sound(result, spaces, staying)
  claim give_way(pins, result, spaces, staying)

  var left = Pins()
  if pins.size == 0 { return left }  // This is for speed, as in `total`.
  var unpinned = staying
  for done, space in spaces {
    invariant every id, _ in left {
      any at in 0..done { spaces[at].id == id }
    }

    invariant unpinned == max(staying - in_all(pins, spaces[..done]), 0)
    invariant in_all(left, spaces) == staying - unpinned
    invariant every at in 0..done {
      number(left, spaces[at]) == number(pins, spaces[at])
        or (number(left, spaces[at]) < number(pins, spaces[at])
          and in_all(pins, spaces[..done]) > staying
          and every later in at + 1..spaces.size { number(left, spaces[later]) == 0 })
    }

    count = min(number(pins, space), unpinned)
    spec before = left
    if count > 0 { left[space.id] = count }
    proof sum_differs_at(spaces, done, it => Int(number(left, it)), it => Int(number(before, it)))
    unpinned -= count
  }

  left
}
