// Makes a plan by any run of changes that the page could make, for tests that draw those at random.
import ./plan { Plan }
import ./queue
import ./samples { item, pinned, plan_of, space }
import ./tally { Shares, Verdict }

// There are few names, so that items often serve each other, even in a circle.
type Name = a | b | c | d
type Few = Int where 1 <= it <= 3

pub type Step =
  | put(name: Name, owned: Few, serves: List<Name>, is_in_set: Bool)
  | remove(Name)
  | divide(Name, Verdict, Few)
  | answer(Verdict)
  | reunite(Verdict)
  | pin(Name, Few)
  | unbox
  | reconsider

fn apply(edit plan: Plan, step: Step) {
  match step {
    :put(id, owned, serves, is_in_set) => plan.put_item(
      item(
        id.name,
        owned: owned,
        serves: serves.map(other => "{other.name}"),
        set: if is_in_set { "Set" } else { none },
      )
    )
    :remove(id) => plan.remove_item(id.name)
    :divide(id, verdict, count) => {
      var shares = Shares {}
      shares.set(verdict, count)
      _ = plan.divide(id.name, shares)
    }
    :answer(verdict) => if queue.entries(plan).first() is some(entry) {
      plan.decide(entry.item.id, verdict)
    }
    :reunite(verdict) => plan.reunite("Set", verdict)
    :pin(id, count) => {
      plan.put_space(space("Pantry", :kitchen, 2))
      _ = plan.pin(id.name, pinned([("Pantry", count)]))
    }
    :unbox => plan.unbox()
    :reconsider => plan.reconsider(:shelves)
  }
}

pub fn plan_after(steps: [Step]) -> Plan {
  var plan = plan_of(Name.all.map(id => item(id.name)))
  for step in steps { apply(edit plan, step) }
  plan
}
