// The screen that lists the new home's storage.
import icons { Icon }
import ../catalog
import ../move
import ../rules/contents { Line }
import ../rules/spaces { Space }
import ./buttons { IconButton, RemoveButton }
import ./home { Home }
import ./item_dialogs { DialogForItem }
import ./next_step { NextStep }
import ./packed { Contents, Fullness }
import ./space_form { SpaceDialog }

pub view StorageList() {
  var is_adding = false
  var pinning: Text? = none

  <div class="beside-home">
    <div class="stack screen" tabindex="-1">
      <header>
        <hgroup><h1>"Storage"</h1><p>"What will the new home have?"</p></hgroup>
        <button class="primary" on.click={@is_adding = true}>
          <Icon name={icons.plus}/>"Add storage"
        </button>
      </header>
      if move.plan.spaces.is_empty() {
        <p class="empty">
          "Add each closet, bookcase and cupboard. A guess will do until you can measure."
        </p>
      }
      if not move.left_over.is_empty() {
        <section class="no-place">
          <h2>"No place yet"</h2>
          <Contents lines={move.left_over} on.pick={@pinning = value}/>
        </section>
      }
      if not move.plan.spaces.is_empty() {
        <ul class="spaces" tabindex="-1">
          for at, space in move.plan.spaces {
            <SpaceRow
              space={space}
              lines={contents.in_space(move.placings, at)}
              on.pick={@pinning = value}
            />
          }
        </ul>
        <NextStep step={:decide}>"Next, decide what stays"</NextStep>
      }
    </div>
    <Home/>
  </div>
  if @is_adding {
    <SpaceDialog key="new" space={none} on.close={@is_adding = false}/>
  }
  <DialogForItem about={:pins} item_id={edit @pinning}/>
}

view SpaceRow(space: Space, lines: List<Line>, on.pick: Text) {
  var is_editing = false

  <li class="space" data-kind={space.kind}>
    <header>
      <span class="emblem"><Icon name={catalog.kind_icon(space.kind)}/></span>
      <div>
        <h2>{space.name}</h2>
        <small>
          "{space.kind.label} · {space.width} × {space.depth} × {space.height} {space.unit.label}"
        </small>
      </div>
      <span class="tools">
        <IconButton icon={icons.pencil} label="Edit {space.name}" on.click={@is_editing = true}/>
        <RemoveButton name={space.name} on.remove={move.remove_space(space)}/>
      </span>
    </header>
    <Fullness space={space} used={contents.liters(lines)}/>
    <Contents lines={lines} on.pick={on.pick(value)}/>
    if @is_editing {
      <SpaceDialog space={space} on.close={@is_editing = false}/>
    }
  </li>
}
