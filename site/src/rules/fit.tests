import ./samples { item, items_of, pinned, space }
import ./tally { Shares }

test "kept, boxed and waiting things take room, and sold and given ones don't" {
  books =
    item("Books", liters: 2, owned: 31, shares: Shares { kept: 1, sold: 2, given: 4, boxed: 8 })
  items = items_of([books, item("Wok", kind: :kitchen, liters: 9)])
  spaces = [space("Tall", :shelves, 30), space("Low", :shelves, 10), space("Pantry", :kitchen, 99)]
  expect gauge(items, spaces, :shelves) == Gauge { kind: :shelves, capacity: 40, load: 50 }
}

test "room in one kind of storage doesn't make up for another" {
  items = items_of([item("Books", owned: 11)])
  expect outlook(items, [space("Shelf", :shelves, 10), space("Pantry", :kitchen, 900)]) == :over
  expect outlook(items, [space("Shelf", :shelves, 11)]) == :fits
  expect outlook(items, []) == :over
  expect outlook(items_of([]), []) == :nothing_listed
}

test "one big thing doesn't fit in two small spaces" {
  spaces = [space("Left", :utility, 300), space("Right", :utility, 300)]
  expect outlook(items_of([item("Bicycle", kind: :utility, liters: 400)]), spaces) == :too_big

  sold = item("Bicycle", kind: :utility, liters: 400, shares: Shares { sold: 1 })
  expect outlook(items_of([sold]), spaces) == :fits
}

test "a pinned thing counts in its space's kind, even if it's left over, and is never too big" {
  spaces = [space("Shelf", :shelves, 99), space("Left", :utility, 30), space("Right", :utility, 30)]
  items = items_of([item("Printers", liters: 45, owned: 3, pins: pinned([("Left", 1)]))])
  expect gauge(items, spaces, :shelves).load == 90 and gauge(items, spaces, :utility).load == 45
  expect outlook(items, spaces) == :left_over
}

expect Gauge { kind: :closet, capacity: 1000, load: 1001 }.percent() == 101
expect Gauge { kind: :closet, capacity: 0, load: 5 }.percent() is none
