import ./samples { item, items_of }
import ./tally { Shares, Verdict }

fn china(plates: Shares, teapot: Shares) -> Items {
  items_of([
    item("Plates", owned: 6, shares: plates, set: "China"),
    item("Teapot", shares: teapot, set: "China"),
    item("Mug", shares: Shares { given: 1 }),
  ])
}

test "a set is broken once its pieces are bound for two places" {
  expect is_broken(china(Shares { kept: 6 }, Shares { sold: 1 }), "China")
  expect is_broken(china(Shares { boxed: 6 }, Shares { given: 1 }), "China")
  expect is_broken(china(Shares { given: 6 }, Shares { sold: 1 }), "China")
  expect is_broken(china(Shares { kept: 4, sold: 2 }, Shares {}), "China")
}

test "a set is whole while its pieces can still end up together" {
  expect not is_broken(china(Shares { kept: 6 }, Shares { boxed: 1 }), "China")
  expect not is_broken(china(Shares { sold: 6 }, Shares { sold: 1 }), "China")
  expect not is_broken(china(Shares { sold: 3 }, Shares {}), "China")
}

test "the verdicts that would break a set are known beforehand" {
  items = china(Shares { sold: 6 }, Shares {})
  teapot = item("Teapot", set: "China")
  breaking = Verdict.all.filter(verdict => {
    var proposed = Tally(1)
    proposed.decide(verdict)
    would_break(items, teapot, proposed)
  })

  expect breaking == [:keep, :give, :box]
  expect names(items) == ["China"]
}
