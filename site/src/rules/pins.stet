// How many of one item its owner has pinned to each space.
import ./spaces { Kind, Space, have_own_ids }

// Each number is under its space's id. A file that was edited by hand may have one of any size.
pub type Pins = Map<Text, Size>

pub fn number(pins: Pins, space: Space) -> Int { pins.get(space.id) else 0 }

pub fn total(pins: Pins, spaces: [Space]) -> Int {
  claim result >= 0 and result == spaces.sum(space => number(pins, space))

  if pins.size == 0 { return 0 }
  spaces.sum(space => number(pins, space))
}

pub fn total_in(pins: Pins, spaces: [Space], kind: Kind) -> Int {
  claim result == spaces.sum(space => if space.kind == kind { number(pins, space) } else { 0 })

  if pins.size == 0 { return 0 }
  spaces.sum(space => if space.kind == kind { number(pins, space) } else { 0 })
}

// Each pin is to a listed space, and no more are pinned than are staying.
pub fn are_sound(pins: Pins, spaces: [Space], staying: Int) -> Bool {
  total(pins, spaces) <= staying and pins.all((id, _) => spaces.any(space => space.id == id))
}

// The unpinned ones go first. Then pins come off, from the last listed space backward.
pub spec fn give_way(before: Pins, after: Pins, spaces: [Space], staying: Int) -> Bool {
  if total(before, spaces) <= staying {
    return every space in spaces { number(after, space) == number(before, space) }
  }

  total(after, spaces) == staying and every at in 0..spaces.size {
    number(after, spaces[at]) == number(before, spaces[at])
      or (number(after, spaces[at]) < number(before, spaces[at])
        and every later in at + 1..spaces.size { number(after, spaces[later]) == 0 })
  }
}

// The pins that are left when there are just these spaces, and only so many are staying.
pub fn trimmed(pins: Pins, spaces: [Space], staying: Size) -> Pins {
  proved require have_own_ids(spaces)

  claim are_sound(result, spaces, staying) and give_way(pins, result, spaces, staying)

  var left = Pins()
  if pins.size == 0 { return left }
  var unpinned = staying
  for space in spaces {
    count = min(number(pins, space), unpinned)
    if count > 0 { left[space.id] = count }
    unpinned -= count
  }

  left
}
