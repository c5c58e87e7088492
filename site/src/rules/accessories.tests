import ./samples { thing, things }
import ./tally { Shares }

fn is_tripod_stranded(cameras: Shares, telescope: Shares) -> Bool {
  tripod = thing("Tripod", serves: ["Cameras", "Telescope"])
  items = things([
    thing("Cameras", owned: 2, shares: cameras),
    thing("Telescope", shares: telescope),
    tripod,
  ])
  is_stranded(items, tripod)
}

test "an accessory is stranded only when all that it serves is sold or given" {
  expect is_tripod_stranded(Shares { sold: 1, given: 1 }, Shares { given: 1 })
  expect not is_tripod_stranded(Shares { sold: 1 }, Shares { given: 1 })
  expect not is_tripod_stranded(
    Shares { sold: 2 },
    each(Shares {}, Shares { kept: 1 }, Shares { boxed: 1 }),
  )
}

test "a thing that serves nothing, or something unknown, isn't stranded" {
  expect not is_stranded(things([]), thing("Lamp"))
  expect not is_stranded(things([]), thing("Lens", serves: ["Camera"]))
}
