// The screen that lists everything that's owned.
import fields
import icons { Icon }
import extra/data_table { FilterOption, column }
import ../catalog
import ../move
import ../rules/accessories
import ../rules/items { Item, LastUse }
import ../rules/spaces { Kind }
import ../wording
import ./buttons { IconButton, RemoveButton }
import ./flags { Flags }
import ./item_dialogs { DialogForItem }
import ./item_form { ItemDialog }
import ./next_step { NextStep }

// What the table sorts, searches and filters an item by.
data Row {
  id: Text,
  name: Text,
  ties: Text,
  kind: Kind,
  owned: Int,
  liters: Int,
  last_use: LastUse,
  verdicts: Text,
}

pub Row is fields.Fields

fn row_for(item: Item) -> Row {
  served = accessories.served_by(move.plan.items, item)
  var ties = List<Text>()
  if not served.is_empty() { ties.push("Serves {wording.names(served)}") }
  if item.set is some(name) { ties.push("Part of {name}") }

  Row {
    id: item.id,
    name: item.name,
    ties: ties.join(" · "),
    kind: item.kind,
    owned: item.tally.owned,
    liters: item.tally.owned * item.liters,
    last_use: item.last_use,
    verdicts: wording.verdicts(item.tally.shares, waiting: item.tally.waiting),
  }
}

pub view Belongings() {
  var is_adding = false

  <div class="stack screen">
    <header>
      <hgroup>
        <h1>"Belongings"</h1><p>"List whatever needs a shelf. Rough sizes are fine."</p>
      </hgroup>
      <button class="primary" on.click={@is_adding = true}>
        <Icon name={icons.plus}/>"Add belongings"
      </button>
    </header>
    if move.plan.items.size == 0 {
      <p class="empty">
        "Nothing is listed yet. Begin with one closet, and add similar things together, such as 40 paperbacks."
      </p>
    } else {
      <ItemTable/>
      <NextStep step={:storage}>"Next, your storage"</NextStep>
    }
  </div>
  if @is_adding {
    <ItemDialog key="new" item={none} on.close={@is_adding = false}/>
  }
}

view ItemTable() {
  var editing: Text? = none
  var splitting: Text? = none
  var pinning: Text? = none

  live columns = [
    column("name", "Name", cell_class: "wrap", also_shows: ["ties"]),
    column("kind", "Goes in", options: Kind.all.map(kind => FilterOption {
      value: kind.name,
      label: kind.label,
    })),
    column("owned", "Owned"),
    column("liters", "Size in all"),
    column("last_use", "Last used", options: LastUse.all.map(use => FilterOption {
      value: use.name,
      label: use.label,
    })),
    column("verdicts", "Verdict"),
    data_table.actions_column("Actions", width: 132),
  ]
  live table = data_table.table(
    move.plan.items.values().map(item => row_for(item)),
    row => row.id,
    @columns,
    default_sort: "name",
  )

  <data_table.DataTable table={@table} label="Your belongings">
    view cell(row, field) {
      item = move.plan.items.get(row.id) else return
      match field {
        "name" => <NameCell item={item} ties={row.ties}/>
        "kind" => "{row.kind.label}"
        "owned" => "{row.owned}"
        "liters" => "{wording.liters(row.liters)}"
        "last_use" => "{row.last_use.label}"
        "verdicts" => {
          <button
            class="link"
            aria-label="{row.verdicts}: change for {row.name}"
            on.click={@splitting = row.id}
          >
            {row.verdicts}
          </button>
        }
        else => {
          <span class="tools">
            <IconButton icon={icons.pin} label="Pin {row.name}" on.click={@pinning = row.id}/>
            <IconButton icon={icons.pencil} label="Edit {row.name}" on.click={@editing = row.id}/>
            <RemoveButton name={row.name} on.remove={move.remove_item(item)}/>
          </span>
        }
      }
    }
  </data_table.DataTable>
  <DialogForItem about={:details} item_id={edit @editing}/>
  <DialogForItem about={:verdicts} item_id={edit @splitting}/>
  <DialogForItem about={:pins} item_id={edit @pinning}/>
}

view NameCell(item: Item, ties: Str) {
  <div class="name" data-kind={item.kind}>
    <span class="emblem"><Icon name={catalog.item_icon(item)}/></span>
    <div>
      <strong>{item.name}</strong>
      <Flags item={item}/>
      if not ties.is_empty() { <small>{ties}</small> }
    </div>
  </div>
}
