// The move that's being planned. It's saved in the browser, and every change goes through here.
import json { Json }
import storage
import ./example
import ./rules/fit
import ./rules/items { Item }
import ./rules/plan { Plan }
import ./rules/queue
import ./rules/spaces { Kind }
import ./rules/tally { Verdict }

data Saved { plan: Plan, is_example: Bool = false }
Saved is Json

live store = storage.slot("move", Saved { plan: example.plan(), is_example: true }, area: :unsent)

pub live plan = @store.value.plan
pub live gauges = Kind.all.map(kind => fit.gauge(@plan.items, @plan.spaces, kind))
pub live outlook = fit.outlook(@plan.items, @plan.spaces)
pub live entries = queue.entries(@plan)

pub fn decide(item: Item, verdict: Verdict) {
  @store.change(saved => saved.plan.decide(item.id, verdict))
}
