// The move that's being planned. It's saved in the browser, and every change goes through here.
import storage
import uuid
import extra/undo { History }
import widgets/toasts
import ./example
import ./rules/contents
import ./rules/fit
import ./rules/items { Item }
import ./rules/packing
import ./rules/pins { Pins }
import ./rules/plan { Plan, Saved }
import ./rules/queue
import ./rules/spaces { Kind, Space }
import ./rules/tally { Parting, Shares, Verdict }
import ./wording

fn example_move() -> Saved { Saved(example.plan(), is_example: true) }

pub const storage_key = "move"

live store =
  storage.slot(storage_key, example_move(), area: :unsent, on.outside_change: forget_history())

var history = History<Saved>.new(max_steps: 100)

// A sentence about the latest change. It's empty once that has been undone.
pub var news = ""

pub live plan = @store.value.plan()
pub live is_example = @store.value.is_example
pub live gauges = Kind.all.map(kind => fit.gauge(@plan.items, @plan.spaces, kind))
pub live outlook = @plan.outlook()
pub live placings = @plan.placings()
pub live left_over = contents.left_over(@placings)
pub live short_kinds = Kind.all.filter(kind => packing.is_short(@placings, @plan.spaces, kind))
pub live entries = queue.entries(@plan)
pub live broken_set = @plan.broken_sets().first()

// What's up for a verdict now. A broken set is dealt with first.
pub live current = if @broken_set is none { @entries.first() } else { none }

pub live can_undo = @history.can_undo()
pub live can_redo = @history.can_redo()

// This looks afresh, since another tab may have saved a good move that this one hasn't heard of.
pub fn is_unreadable() -> Bool {
  @store.read_again()
  @store.is_unreadable
}

// Makes a change as one step for Undo.
fn take_step(description: Str, make_change: pure fn(edit Saved)) {
  before = @store.change(saved => {
    unchanged = copy saved
    make_change(edit saved)
    unchanged
  })

  if before == @store.value { return }
  @history.record(before)
  report(description)
}

fn change(description: Str, make_change: pure fn(edit Plan)) {
  take_step(description, saved => saved.change(make_change))
}

pub fn new_id() -> Text { "{uuid.v4(Random.bytes(16))}" }

pub fn put_space(space: Space) { change("Saved {space.name}.", it => it.put_space(space)) }

pub fn remove_space(space: Space) {
  change("Removed {space.name}.", it => it.remove_space(space.id))
  offer_undo()
}

pub fn put_item(item: Item) { change("Saved {item.name}.", it => it.put_item(item)) }

pub fn remove_item(item: Item) {
  change("Removed {item.name}.", it => it.remove_item(item.id))
  offer_undo()
}

pub fn decide(item: Item, verdict: Verdict) {
  change("{item.name}: {verdict.outcome}.", it => it.decide(item.id, verdict))
}

pub fn decide_together(item: Item, along: [Item], verdict: Parting) {
  ids = along.map(accessory => accessory.id)
  change(
    "{wording.names([item] + along)}: {verdict.outcome}.",
    it => it.decide_together(item.id, ids, verdict),
  )
}

pub fn divide(item: Item, shares: Shares) {
  outcome = wording.verdicts(shares, waiting: item.tally.owned - shares.total())
  change("{item.name}: {outcome}.", it => { _ = it.divide(item.id, shares) })
}

pub fn pin(item: Item, wanted: Pins) {
  outcome = wording.pinned(pins.total(wanted, @plan.spaces))
  change("{item.name}: {outcome}.", it => { _ = it.pin(item.id, wanted) })
}

pub fn reunite(name: Str, verdict: Verdict) {
  change("All of {name}: {verdict.outcome}.", it => it.reunite(name, verdict))
}

pub fn accept_split(name: Str) {
  change("{name} will be split up.", it => it.accept_split(name))
}

pub fn unbox() {
  change("What was boxed is back in the queue.", it => it.unbox())
}

pub fn reconsider(kind: Kind) {
  change("{kind.label}: back in the queue.", it => it.reconsider(kind))
}

// Whether replacing the move would lose anything that someone has entered.
pub fn has_work() -> Bool { @plan != Plan() and @plan != example.plan() }

pub fn start_afresh() { take_step("Started afresh.", saved => saved = Saved(Plan())) }

pub fn load_example() {
  take_step("Loaded the example.", saved => saved = example_move())
}

pub fn backup() -> Text { @store.value.backup() }

pub fn restore(restored: Saved) {
  take_step("Opened the backup.", saved => saved = copy restored)
}

pub fn undo_step() {
  var saved = copy @store.value
  if not @history.undo(edit saved) { return }
  @store.set(saved)
  report("")
}

pub fn redo_step() {
  var saved = copy @store.value
  if not @history.redo(edit saved) { return }
  @store.set(saved)
  report("")
}

// An Undo here would otherwise erase what another tab has just done.
fn forget_history() {
  @history.clear()
  report("")
}

// An earlier offer has to go, since its button would now undo something else.
fn report(description: Str) {
  offer_undo.stop()
  @news = description
}

action offer_undo() {
  restart if running

  if await toasts.show_with_button(@news, "Put it back") { undo_step() }
}
