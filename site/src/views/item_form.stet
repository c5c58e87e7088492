// The dialog that adds or corrects one item.
import calls { Edit }
import editing { Draft }
import form_state
import icons { Icon }
import text_search
import unicode
import widgets/combobox { Combobox, MultiSelect, Option }
import ../catalog { Common }
import ../move
import ../rules/items { Item, LastUse, Liters }
import ../rules/naming
import ../rules/sets
import ../rules/spaces { Kind }
import ../rules/tally { Quantity, Tally }
import ./form_dialog { FormDialog, name_problem }
import ./pickers { KindPicker, Picker }

table RoughSize | label: Str   | liters: Liters {
  paperback     | "Paperback"  | 1
  shoebox       | "Shoebox"    | 8
  backpack      | "Backpack"   | 20
  moving_box    | "Moving box" | 45
  suitcase      | "Suitcase"   | 100
}

data Details {
  name: Text = "",
  owned: Quantity = 1,
  liters: Liters = RoughSize.shoebox.liters,
  kind: Kind,
  last_use: LastUse = :this_year,
  serves: List<Text> = [],
  set_name: Text = "",
}

fn details_of(item: Item) -> Details {
  Details {
    name: item.name,
    owned: item.tally.owned,
    liters: item.liters,
    kind: item.kind,
    last_use: item.last_use,
    serves: item.serves,
    set_name: item.set else "",
  }
}

fn Details.item(self, id: Str) -> Item {
  Item {
    id,
    name: unicode.trim(@name),
    kind: @kind,
    liters: @liters,
    last_use: @last_use,
    tally: Tally(@owned),
    serves: @serves,
    set: naming.unless_blank(unicode.trim(@set_name)),
  }
}

pub view ItemDialog(item: Item?, on.close) {
  var just_added: Details? = none
  var draft =
    Draft.of(item.map(details_of) else Details { kind: @just_added?.kind else Kind.closet })

  // People list a closet at a time, so the dialog stays open for the next item in the same place.
  fn save(change: Edit<Details>) {
    details = form_state.typed(change)
    move.put_item(details.item(item?.id else move.new_id()))
    if item is not none { return on.close() }
    @just_added = details
    Window.focus("item-name")
  }

  title = if item is none { "New belongings" } else { "Edit belonging" }

  <FormDialog form_id="item-form" class="roomy" aria-label={title} on.close={on.close()}>
    <form
      id="item-form"
      edits={edit @draft}
      key={item?.id}
      on.submit={
        save(form)
        form.reset()
      }
    >
      <h2>{title}</h2>
      <div class="fields basics">
        <NameField
          name={edit @draft.name}
          on.pick={
            @draft.kind.set(value.kind)
            @draft.liters.set(value.liters)
          }
        />
        <div>
          <label>"How many" <input required inputmode="numeric" value={edit @draft.owned}/></label>
        </div>
        <div>
          <label>
            "Liters each" <input required inputmode="numeric" value={edit @draft.liters}/>
          </label>
        </div>
      </div>
      if @draft.owned.value() is some(quantity)
          and item is some(listed)
          and quantity < listed.tally.shares.total() {
        <p class="alert warning">
          "That's fewer than you've decided about, so they'll all go back in the queue."
        </p>
      }
      // These aren't tied to the liters, or they would get that field's error messages.
      <Picker legend="Each is about the size of a">
        for size in RoughSize.all {
          <label>
            <input
              type="radio"
              name="size"
              checked={@draft.liters.value() == size.liters}
              on.change={@draft.liters.set(size.liters)}
            />
            {size.label}
          </label>
        }
      </Picker>
      <KindPicker legend="Goes in" kind={edit @draft.kind}/>
      <Picker legend="Last used">
        for use in LastUse.all {
          <label>
            <input type="radio" name="last-use" value={use.name} checked={edit @draft.last_use}/>
            {use.label}
          </label>
        }
      </Picker>
      <div class="fields">
        <ServesField own_id={item?.id} serves={edit @draft.serves}/>
        <SetField set_name={edit @draft.set_name}/>
      </div>
      <footer>
        <span role="status" class="success">
          if @just_added is some(added) { "Added {added.name}." }
        </span>
        <button type="button" on.click={on.close()}>
          if @just_added is not none and @draft.name.text().is_empty() { "Done" } else { "Cancel" }
        </button>
        <button class="primary">
          if item is none { "Add" } else { "Save" }
        </button>
      </footer>
    </form>
  </FormDialog>
}

view NameField(edit name: Draft<Text>, on.pick: Common) {
  live matches = Common.all.filter(
    common => not @name.text().is_blank() and text_search.contains(common.label, @name.text())
  )

  <div class="field">
    <label for="item-name">"What is it?"</label>
    <Combobox
      id="item-name"
      form-part={edit @name}
      required
      form-problem={name_problem(@name.text())}
      autofocus
      text={@name.text()}
      options={@matches}
      on.input={@name.set(value)}
      on.pick={
        @name.set(value.label)
        on.pick(value)
      }
    >
      view row(common) { <Icon name={common.icon}/> {common.label} }
    </Combobox>
  </div>
}

view ServesField(own_id: Text?, edit serves: Draft<List<Text>>) {
  var search = ""
  live others = move.plan.items.values()
    .filter(item => item.id != own_id)
    .map(item => Option { value: item.id, label: item.name })

  <div class="field">
    <label for="item-serves">"An accessory for"</label>
    <MultiSelect
      id="item-serves"
      form-part={edit @serves}
      form-problem={if not @search.is_blank() { "Pick it from the list, or clear this field." }}
      placeholder="Optional"
      chosen={(@serves.value() else []).filter_map(
        id => @others.first_where(option => option.value == id)
      )}
      options={@others.filter(option => text_search.contains(option.label, @search))}
      no_options="Add that thing to your list first."
      on.search={@search = value}
      on.change={@serves.set(value.map(option => option.value))}
    />
  </div>
}

view SetField(edit set_name: Draft<Text>) {
  live matches =
    sets.names(move.plan.items).filter(name => text_search.contains(name, @set_name.text()))

  <div class="field">
    <label for="item-set">"Part of a set called"</label>
    <Combobox
      id="item-set"
      form-part={edit @set_name}
      placeholder="Optional"
      text={@set_name.text()}
      options={@matches}
      on.input={@set_name.set(value)}
      on.pick={@set_name.set(value)}
    >
      view row(name) { {name} }
    </Combobox>
  </div>
}
