// The storage in the new home.
import json { Json }

pub table Kind | label: Str {
  closet       | "Closets"
  shelves      | "Shelves"
  kitchen      | "Kitchen"
  drawers      | "Drawers"
  utility      | "Utility"
}

pub Kind is Json

pub table Unit | label: Str {
  centimeters  | "cm"
  inches       | "in"
}

pub Unit is Json

pub type Length = Int where 1 <= it <= 9999, "Enter a whole number from 1 to 9,999."

// One closet, bookcase or cupboard, measured on the inside.
pub data Space {
  key id: Text,
  name: Text,
  kind: Kind,
  width: Length,
  depth: Length,
  height: Length,
  unit: Unit = :centimeters,
}

Space is Json

// This rounds down, so that it never promises room that isn't there.
pub fn Space.liters(self) -> Int {
  claim result >= 0

  cubes = @width * @depth * @height
  match @unit {
    :centimeters => cubes / 1000
    :inches => cubes * 16_387 / 1_000_000
  }
}

test "a space's volume is rounded down to whole liters" {
  shelf = Space { id: "a", name: "Shelf", kind: :shelves, width: 79, depth: 28, height: 35 }
  expect shelf.liters() == 77
  expect Space { ..shelf, unit: :inches }.liters() == 1268
}
