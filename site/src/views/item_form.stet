// The dialog that adds or corrects one belonging.
import icons { Icon }
import text_search
import unicode
import widgets/combobox { Combobox, MultiSelect, Option }
import widgets/dialog
import ../catalog { Common }
import ../move
import ../rules/items { Item, LastUse, Liters }
import ../rules/sets
import ../rules/spaces { Kind }
import ../rules/tally { Quantity, Tally }
import ./pickers { Choice, KindPicker, Picker }

table RoughSize | label: Str   | liters: Liters {
  paperback     | "Paperback"  | 1
  shoebox       | "Shoebox"    | 8
  backpack      | "Backpack"   | 20
  moving_box    | "Moving box" | 45
  suitcase      | "Suitcase"   | 100
}

pub view ItemDialog(item: Item?, on.close) {
  var name: Text = item?.name else ""
  var owned: Quantity? = item?.tally.owned else 1
  var liters: Liters? = item?.liters else RoughSize.shoebox.liters
  var kind = item?.kind else Kind.closet
  var last_use = item?.last_use else LastUse.this_year
  var serves: List<Text> = item?.serves else []
  var set: Text = item?.set else ""
  var just_added: Text? = none

  fn save() -> Bool {
    set_name = unicode.trim(@set)
    move.put_item(Item {
      id: item?.id else move.new_id(),
      name: unicode.trim(@name),
      kind: @kind,
      liters: @liters else return false,
      last_use: @last_use,
      tally: Tally(@owned else return false),
      serves: @serves,
      set: if set_name.is_empty() { none } else { set_name },
    })

    true
  }

  // People list a closet at a time, so the dialog stays open for the next thing in the same place.
  fn submit() {
    if not save() { return }
    if item is not none { return on.close() }
    @just_added = @name
    (@name, @owned, @serves, @set) = ("", 1, [], "")
    (@liters, @last_use) = (RoughSize.shoebox.liters, :this_year)
    Window.focus("item-name")
  }

  title = if item is none { "New belongings" } else { "Edit belonging" }

  <dialog.AlertDialog class="roomy" aria-label={title} on.close={on.close()}>
    <form on.submit={submit()}>
      <h2>{title}</h2>
      <div class="fields basics">
        <NameField name={edit @name} on.pick={(@kind, @liters) = (value.kind, value.liters)}/>
        <label>"How many" <input required inputmode="numeric" value={edit @owned}/></label>
        <label>"Liters each" <input required inputmode="numeric" value={edit @liters}/></label>
      </div>
      if @owned is some(quantity)
          and item is some(listed)
          and quantity < listed.tally.shares.total() {
        <p class="alert warning">
          "That's fewer than you've decided about, so they'll all go back in the queue."
        </p>
      }
      <Picker legend="Each is about the size of a">
        for size in RoughSize.all {
          <Choice group="size" is_chosen={@liters == size.liters} on.choose={@liters = size.liters}>
            {size.label}
          </Choice>
        }
      </Picker>
      <KindPicker legend="Goes in" kind={edit @kind}/>
      <Picker legend="Last used">
        for use in LastUse.all {
          <Choice group="last-use" is_chosen={@last_use == use} on.choose={@last_use = use}>
            {use.label}
          </Choice>
        }
      </Picker>
      <div class="fields">
        <ServesField own_id={item?.id} serves={edit @serves}/>
        <SetField set={edit @set}/>
      </div>
      <footer>
        <span role="status" class="success">
          if @just_added is some(added) { "Added {added}." }
        </span>
        <button type="button" on.click={on.close()}>
          if @just_added is not none and @name.is_empty() { "Done" } else { "Cancel" }
        </button>
        <button class="primary">
          if item is none { "Add" } else { "Save" }
        </button>
      </footer>
    </form>
  </dialog.AlertDialog>
}

view NameField(edit name: Text, on.pick: Common) {
  live matches =
    Common.all.filter(common => not @name.is_blank() and text_search.contains(common.label, @name))

  <div class="field">
    <label for="item-name">"What is it?"</label>
    <Combobox
      id="item-name"
      required
      pattern=`.*\S.*`
      autofocus
      text={@name}
      options={@matches}
      on.input={@name = value}
      on.pick={
        @name = value.label
        on.pick(value)
      }
    >
      view row(common) { <Icon name={common.icon}/> {common.label} }
    </Combobox>
  </div>
}

view ServesField(own_id: Text?, edit serves: List<Text>) {
  var search = ""
  live others = move.plan.items.values()
    .filter(item => item.id != own_id)
    .map(item => Option { value: item.id, label: item.name })

  <div class="field">
    <label for="item-serves">"An accessory for"</label>
    <MultiSelect
      id="item-serves"
      placeholder="Optional"
      chosen={@serves.filter_map(id => @others.first_where(option => option.value == id))}
      options={@others.filter(option => text_search.contains(option.label, @search))}
      no_options="Add that thing to your list first."
      on.search={@search = value}
      on.change={@serves = value.map(option => option.value)}
    />
  </div>
}

view SetField(edit set: Text) {
  live matches = sets.names(move.plan.items).filter(name => text_search.contains(name, @set))

  <div class="field">
    <label for="item-set">"Part of a set called"</label>
    <Combobox
      id="item-set"
      placeholder="Optional"
      text={@set}
      options={@matches}
      on.input={@set = value}
      on.pick={@set = value}
    >
      view row(name) { {name} }
    </Combobox>
  </div>
}
