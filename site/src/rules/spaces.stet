// The storage in the new home.
import json { Json }

pub table Kind | label: Str {
  closet       | "Closets"
  shelves      | "Shelves"
  kitchen      | "Kitchen"
  drawers      | "Drawers"
  utility      | "Utility"
}

pub Kind is Json

pub table Unit | label: Str {
  centimeters  | "cm"
  inches       | "in"
}

pub Unit is Json

pub type Length = Int where 1 <= it <= 9999, "Enter a whole number from 1 to 9,999."

// One closet, bookcase or cupboard, measured on the inside.
pub data Space {
  key id: Text,
  name: Text,
  kind: Kind,
  width: Length,
  depth: Length,
  height: Length,
  unit: Unit = :centimeters,
}

Space is Json

pub fn have_own_ids(spaces: [Space]) -> Bool {
  // allow(slow-guard): A home has a few dozen spaces at most.
  every later in 0..spaces.size {
    every earlier in 0..later { spaces[earlier].id != spaces[later].id }
  }
}

spec fn cubic_microns(space: Space) -> Int {
  microns = match space.unit {
    :centimeters => 10_000
    :inches => 25_400
  }

  space.width * space.depth * space.height * microns * microns * microns
}

// This rounds down, so that it never promises room that isn't there.
pub fn Space.liters(self) -> Int {
  claim result >= 0

  // A liter is a cube of 10 cm.
  spec liter = 100_000 * 100_000 * 100_000
  claim result * liter <= cubic_microns(self) < (result + 1) * liter

  cubes = @width * @depth * @height
  match @unit {
    :centimeters => cubes / 1000
    :inches => cubes * 2_048_383 / 125_000_000  // A cubic inch is exactly this much of a liter.
  }
}

test "a space's volume is rounded down to whole liters" {
  shelf = Space { id: "a", name: "Shelf", kind: :shelves, width: 79, depth: 28, height: 35 }
  expect shelf.liters() == 77
  expect Space { ..shelf, unit: :inches }.liters() == 1268
}

test "a closet of just over 1,043 liters doesn't lose one by being measured in inches" {
  closet = Space { id: "a", name: "Closet", kind: :closet, width: 34, depth: 24, height: 78 }
  expect Space { ..closet, unit: :inches }.liters() == 1043
}
