// The screen that lists the new home's storage.
import icons { Icon }
import ../catalog
import ../move
import ../rules/spaces { Space }
import ../wording
import ./buttons { IconButton, RemoveButton }
import ./home { Home }
import ./next_step { NextStep }
import ./space_form { SpaceDialog }

pub view StorageList() {
  var is_adding = false

  <div class="beside-home">
    <div class="stack screen">
      <header>
        <hgroup><h1>"Storage"</h1><p>"What will the new home have?"</p></hgroup>
        <button class="primary" on.click={@is_adding = true}>
          <Icon name={icons.plus}/>"Add storage"
        </button>
      </header>
      if move.plan.spaces.is_empty() {
        <p class="empty">
          "Add each closet, bookcase and cupboard. A guess will do until you can measure."
        </p>
      } else {
        <ul class="list" tabindex="-1">
          for space in move.plan.spaces { <SpaceRow space={space}/> }
        </ul>
        <NextStep step={:decide}>"Next, decide what stays"</NextStep>
      }
    </div>
    <Home/>
  </div>
  if @is_adding {
    <SpaceDialog key="new" space={none} on.close={@is_adding = false}/>
  }
}

view SpaceRow(space: Space) {
  var is_editing = false

  <li data-kind={space.kind}>
    <span class="emblem"><Icon name={catalog.kind_icon(space.kind)}/></span>
    <div>
      {space.name}
      <small>
        "{space.kind.label} · {space.width} × {space.depth} × {space.height} {space.unit.label}"
      </small>
    </div>
    <span class="number">{wording.liters(space.liters())}</span>
    <span class="tools">
      <IconButton icon={icons.pencil} label="Edit {space.name}" on.click={@is_editing = true}/>
      <RemoveButton name={space.name} on.remove={move.remove_space(space)}/>
    </span>
    if @is_editing {
      <SpaceDialog space={space} on.close={@is_editing = false}/>
    }
  </li>
}
