// The dialog that says how many of one item are pinned to each space.
import calls { Edit }
import editing { Draft }
import form_state
import icons { Icon }
import ../catalog
import ../move
import ../rules/contents
import ../rules/items { Item }
import ../rules/packing { Placing }
import ../rules/pins { Pins }
import ../rules/spaces { Space }
import ../rules/tally { Count }
import ../wording { liters }
import ./count_field { CountField, blank_if_zero }
import ./form_dialog { FormDialog }
import ./packed { Fullness }

data Row { key space_id: Text, count: Count? }
data Choices { spaces: List<Row> }

fn choices_for(item: Item, spaces: [Space]) -> Choices {
  Choices {
    spaces: spaces.map(space => Row {
      space_id: space.id,
      count: blank_if_zero(Count(pins.number(item.pins, space))),
    }),
  }
}

fn pins_in(rows: [Row]) -> Pins { Map.of(rows, row => (row.space_id, row.count else 0)) }

// If that's more than are staying, this is the packing as it's saved.
fn packed_with(id: Str, wanted: Pins) -> List<Placing> {
  var plan = copy move.plan
  _ = plan.pin(id, wanted)
  plan.placings()
}

pub view PinDialog(item: Item, on.close) {
  var draft = Draft.of(choices_for(item, move.plan.spaces))
  live staying = item.tally.staying()
  live wanted = pins_in(@draft.spaces.map(row => Row {
    space_id: row.space_id.text(),
    count: row.count.value(),
  }))

  live pinned = pins.total(@wanted, move.plan.spaces)
  live is_refused = @pinned > @staying
  live placings = packed_with(item.id, @wanted)
  live own = @placings.first_where(placing => placing.item.id == item.id)
  live pushed_out = contents.pushed_out(move.placings, @placings, item.id)

  fn pin_all(space: Space) {
    for edit row in @draft.spaces {
      row.count.set(if row.space_id.text() == space.id { @staying } else { none })
    }
  }

  fn save(change: Edit<Choices>) {
    if @is_refused { return }
    move.pin(item, pins_in(form_state.typed(change).spaces))
    on.close()
  }

  <FormDialog
    form_id="pin-form"
    class="roomy"
    aria-label="Pins for {item.name}"
    on.close={on.close()}
  >
    <form id="pin-form" edits={edit @draft} key={item.id} on.submit={save(form)}>
      <hgroup>
        <h2>{item.name}</h2>
        <p>
          "{@staying.with_commas()} staying, {liters(item.liters)} each. How many are pinned where?"
        </p>
      </hgroup>
      if move.plan.spaces.is_empty() { <p class="empty">"List some storage first."</p> }
      <div class="choices">
        for i, row in @draft.spaces {
          // Another tab may have removed the space.
          at = move.plan.spaces.find_where(space => space.id == row.space_id.text()) else continue
          space = move.plan.spaces[at]
          placing = @own else continue
          <Choice
            space={space}
            used={contents.liters(contents.in_space(@placings, at))}
            kept_out={pins.number(placing.item.pins, space) - placing.pinned.counts[at]}
            count={edit @draft.spaces[i].count}
            on.all={pin_all(space)}
          />
        }
      </div>
      <footer>
        <p role="status" class="remainder" class.danger={@is_refused}>
          if @is_refused {
            "That's {(@pinned - @staying).with_commas()} more than are staying."
          } else {
            "{wording.pinned(@pinned)}, {(@staying - @pinned).with_commas()} unpinned."
            if @own?.left_over() is some(number) and number > 0 {
              " {number.with_commas()} would have no place."
            }
            if @pushed_out > 0 { " That pushes out {liters(@pushed_out)} of other things." }
          }
        </p>
        <button type="button" on.click={on.close()}>"Cancel"</button>
        <button class="primary" disabled={@is_refused}>"Save"</button>
      </footer>
    </form>
  </FormDialog>
}

// `kept_out` is how many of those pinned here it wouldn't hold.
view Choice(space: Space, used: Int, kept_out: Int, edit count: Draft<Count?>, on.all) {
  <div class="choice" data-kind={space.kind}>
    <span class="emblem"><Icon name={catalog.kind_icon(space.kind)}/></span>
    <div>
      {space.name}
      <small>
        "{space.kind.label} · {liters(space.liters() - used)} free"
        if kept_out > 0 {
          <span class="danger">" · {kept_out.with_commas()} won't fit"</span>
        }
      </small>
      <Fullness space={space} used={used}/>
    </div>
    <CountField label="Pinned to {space.name}" count={edit @count}/>
    <button type="button" class="small" aria-label="All to {space.name}" on.click={on.all()}>
      "All"
    </button>
  </div>
}
