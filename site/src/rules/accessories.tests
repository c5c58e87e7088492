import ./samples { item, items_of }
import ./tally { Shares }

fn is_tripod_stranded(cameras: Shares, telescope: Shares) -> Bool {
  tripod = item("Tripod", serves: ["Cameras", "Telescope"])
  items = items_of([
    item("Cameras", owned: 2, shares: cameras),
    item("Telescope", shares: telescope),
    tripod,
  ])
  is_stranded(items, tripod)
}

test "an accessory is stranded only when all that it serves is sold or given" {
  expect is_tripod_stranded(Shares { sold: 1, given: 1 }, Shares { given: 1 })
  expect not is_tripod_stranded(Shares { sold: 1 }, Shares { given: 1 })
  expect not is_tripod_stranded(
    Shares { sold: 2 },
    each(Shares {}, Shares { kept: 1 }, Shares { boxed: 1 }),
  )
}

test "an item that serves nothing, or something unknown, isn't stranded" {
  expect not is_stranded(items_of([]), item("Lamp"))
  expect not is_stranded(items_of([]), item("Lens", serves: ["Camera"]))
}

test "accessories of accessories go along, in the order listed" {
  items = items_of([
    item("Filters", serves: ["Lenses"]),
    item("Camera", serves: ["Drone"]),
    item("Drone"),
    item("Lenses", serves: ["Camera"]),
    item("Bag", serves: ["Camera", "Lenses"]),
  ])
  expect going_along(items, "Camera") == ["Filters", "Lenses", "Bag"]
  expect going_along(items, "Lenses") == ["Filters"]
  expect going_along(items, "Bag").is_empty()
}

fn along_with_camera(telescopes: Shares) -> List<Text> {
  items = items_of([
    item("Tripod bag", serves: ["Tripod"]),
    item("Camera"),
    item("Telescopes", owned: 2, shares: telescopes),
    item("Tripod", serves: ["Camera", "Telescopes"]),
    item("Eyepiece", serves: ["Telescopes"]),
  ])
  going_along(items, "Camera")
}

test "a tripod and its bag stay for as long as a telescope does" {
  expect along_with_camera(Shares { sold: 1, given: 1 }) == ["Tripod bag", "Tripod"]
  staying = each(Shares { sold: 1 }, Shares { sold: 1, kept: 1 }, Shares { sold: 1, boxed: 1 })
  expect along_with_camera(staying).is_empty()
}

test "an accessory that has all gone isn't named, but its own accessories are" {
  items = items_of([
    item("Camera"),
    item("Lenses", owned: 2, shares: Shares { sold: 1, given: 1 }, serves: ["Camera"]),
    item("Filters", shares: Shares { kept: 1 }, serves: ["Lenses"]),
  ])
  expect going_along(items, "Camera") == ["Filters"]
}

test "items that serve each other go together, and none goes along with itself" {
  items = items_of([
    item("Camera", serves: ["Lens"]),
    item("Lens", serves: ["Camera", "Adapter"]),
    item("Adapter", serves: ["Lens"]),
  ])
  expect going_along(items, "Camera") == ["Lens", "Adapter"]
  expect going_along(items, "Adapter") == ["Camera", "Lens"]
}
