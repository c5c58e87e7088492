// The dialog that adds or corrects one storage space.
import unicode
import widgets/dialog
import ../move
import ../rules/spaces { Kind, Length, Space, Unit }
import ../wording
import ./pickers { KindPicker }

// These are in centimeters.
table Preset | label: Str       | kind: Kind | width: Length | depth: Length | height: Length {
  wardrobe   | "Wardrobe"       | :closet    | 95            | 55            | 180
  bookcase   | "Bookcase"       | :shelves   | 76            | 26            | 180
  cupboard   | "Wall cupboard"  | :kitchen   | 56            | 30            | 70
  dresser    | "Dresser"        | :drawers   | 72            | 40            | 60
  locker     | "Storage locker" | :utility   | 100           | 100           | 200
}

pub view SpaceDialog(space: Space?, on.close) {
  var id = space?.id else move.new_id()
  var name: Text = space?.name else ""
  var kind = space?.kind else Kind.closet
  var width = space?.width
  var depth = space?.depth
  var height = space?.height
  var unit = space?.unit else move.plan.spaces.last()?.unit else Unit.centimeters

  fn entered() -> Space? {
    Space {
      id: @id,
      name: unicode.trim(@name),
      kind: @kind,
      width: try @width,
      depth: try @depth,
      height: try @height,
      unit: @unit,
    }
  }

  fn start_from(preset: Preset) {
    (@name, @kind, @unit) = (preset.label, preset.kind, :centimeters)
    (@width, @depth, @height) = (preset.width, preset.depth, preset.height)
  }

  fn save() {
    move.put_space(entered() else return)
    on.close()
  }

  title = if space is none { "New storage" } else { "Edit storage" }

  <dialog.AlertDialog class="roomy" aria-label={title} on.close={on.close()}>
    <form on.submit={save()}>
      <h2>{title}</h2>
      if space is none {
        <p class="row presets">
          <span class="muted">"Start from"</span>
          for preset in Preset.all {
            <button type="button" class="link" on.click={start_from(preset)}>{preset.label}</button>
          }
        </p>
      }
      <label>"Name" <input required pattern=`.*\S.*` autofocus value={edit @name}/></label>
      <KindPicker legend="Kind of storage" kind={edit @kind}/>
      <div class="measurements">
        <label>"Width" <input required inputmode="numeric" value={edit @width}/></label>
        <label>"Depth" <input required inputmode="numeric" value={edit @depth}/></label>
        <label>"Height" <input required inputmode="numeric" value={edit @height}/></label>
        <label>
          "Unit"
          <select value={edit @unit}>
            for choice in Unit.all { <option value={choice.name}>{choice.label}</option> }
          </select>
        </label>
      </div>
      <p class="muted" role="status">
        if entered() is some(measured) {
          "That holds {wording.liters(measured.liters())}."
        } else {
          "Measure the inside, and only the part that you'll use."
        }
      </p>
      <footer>
        <button type="button" on.click={on.close()}>"Cancel"</button>
        <button class="primary">"Save"</button>
      </footer>
    </form>
  </dialog.AlertDialog>
}
