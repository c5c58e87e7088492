import ../samples { item, plan_of }

test "nothing goes along with a camera while another is kept or boxed" {
  (shares, along) = each<(Shares, List<Text>)>(
    (Shares { kept: 1 }, []),
    (Shares { boxed: 1 }, []),
    (Shares { given: 1 }, ["Lens"]),
  )
  cameras = item("Cameras", owned: 2, shares: shares)
  expect plan_of([cameras, item("Lens", serves: ["Cameras"])]).going_along(cameras) == along
}

test "a kept lens that's asked about again can take its filter along" {
  lens = item("Lens", shares: Shares { kept: 1 }, serves: ["Camera"])
  var plan = plan_of([item("Camera"), lens, item("Filter", serves: ["Lens"])])
  plan.decide("Camera", :sell)
  expect plan.going_along(lens) == ["Filter"]
}

test "a set that goes as one lot isn't broken on the way" {
  var plan = plan_of([
    item("Teapot", set: "Tea things"),
    item("Warmer", shares: Shares { kept: 1 }, serves: ["Teapot"], set: "Tea things"),
  ])
  expect not plan.would_break_any_set("Teapot", ["Warmer"], :sell)
  plan.decide_together("Teapot", ["Warmer"], :sell)
  expect plan.broken_sets().is_empty()
}

test "going together warns of a set that's whole, and only for the verdict that parts it" {
  (cups, warned) = each<(Shares, List<Verdict>)>(
    (Shares {}, []),
    (Shares { sold: 2 }, [:give]),
    (Shares { boxed: 2 }, [:sell, :give]),
    (Shares { kept: 1, sold: 1 }, []),
  )
  plan = plan_of([
    item("Teapot"),
    item("Warmer", serves: ["Teapot"], set: "Tea things"),
    item("Cups", owned: 2, shares: cups, set: "Tea things"),
  ])
  expect [Verdict.sell, :give].filter(
    verdict => plan.would_break_any_set("Teapot", ["Warmer"], verdict)
  ) == warned
}
