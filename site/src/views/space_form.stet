// The dialog that adds or corrects one storage space.
import calls { Edit }
import editing { Draft }
import form_state
import unicode
import ../move
import ../rules/spaces { Kind, Length, Space, Unit }
import ../wording
import ./form_dialog { FormDialog, name_problem }
import ./pickers { KindPicker }

// These are in centimeters.
table Preset | label: Str       | kind: Kind | width: Length | depth: Length | height: Length {
  wardrobe   | "Wardrobe"       | :closet    | 95            | 55            | 180
  bookcase   | "Bookcase"       | :shelves   | 76            | 26            | 180
  cupboard   | "Wall cupboard"  | :kitchen   | 56            | 30            | 70
  dresser    | "Dresser"        | :drawers   | 72            | 40            | 60
  locker     | "Storage locker" | :utility   | 100           | 100           | 200
}

data Details {
  name: Text = "",
  kind: Kind = :closet,
  width: Length? = none,
  depth: Length? = none,
  height: Length? = none,
  unit: Unit = :centimeters,
}

fn details_of(space: Space?, usual_unit: Unit) -> Details {
  Space { name, kind, width, depth, height, unit, .. } = space
    else return Details { unit: usual_unit }
  Details { name, kind, width, depth, height, unit }
}

// It's none until all three measurements are there.
fn Details.space(self, id: Str) -> Space? {
  Space {
    id,
    name: unicode.trim(@name),
    kind: @kind,
    width: try @width,
    depth: try @depth,
    height: try @height,
    unit: @unit,
  }
}

pub view SpaceDialog(space: Space?, on.close) {
  var id = space?.id else move.new_id()
  var draft = Draft.of(details_of(space, move.plan.spaces.last()?.unit else Unit.centimeters))

  fn start_from(preset: Preset) {
    @draft.set(Details {
      name: preset.label,
      kind: preset.kind,
      width: preset.width,
      depth: preset.depth,
      height: preset.height,
    })
  }

  fn save(change: Edit<Details>) {
    move.put_space(form_state.typed(change).space(@id) else return)
    on.close()
  }

  title = if space is none { "New storage" } else { "Edit storage" }

  <FormDialog form_id="space-form" class="roomy" aria-label={title} on.close={on.close()}>
    <form id="space-form" edits={edit @draft} key={@id} on.submit={save(form)}>
      <h2>{title}</h2>
      if space is none {
        <p class="row presets">
          <span class="muted">"Start from"</span>
          for preset in Preset.all {
            <button type="button" class="link" on.click={start_from(preset)}>{preset.label}</button>
          }
        </p>
      }
      <label>
        "Name"
        <input
          required
          form-problem={name_problem(@draft.name.text())}
          autofocus
          value={edit @draft.name}
        />
      </label>
      <KindPicker legend="Kind of storage" kind={edit @draft.kind}/>
      <div class="measurements">
        <div>
          <label>"Width" <input required inputmode="numeric" value={edit @draft.width}/></label>
        </div>
        <div>
          <label>"Depth" <input required inputmode="numeric" value={edit @draft.depth}/></label>
        </div>
        <div>
          <label>"Height" <input required inputmode="numeric" value={edit @draft.height}/></label>
        </div>
        <div>
          <label>
            "Unit"
            <select value={edit @draft.unit}>
              for choice in Unit.all { <option value={choice.name}>{choice.label}</option> }
            </select>
          </label>
        </div>
      </div>
      <p class="muted" role="status">
        if @draft.value()?.space(@id) is some(measured) {
          "That holds {wording.liters(measured.liters())}."
        } else {
          "Measure the inside, and only the part that you'll use."
        }
      </p>
      <footer>
        <button type="button" on.click={on.close()}>"Cancel"</button>
        <button class="primary">"Save"</button>
      </footer>
    </form>
  </FormDialog>
}
