// Rows of radio buttons that look like chips.
import icons { Icon }
import ../catalog
import ../rules/spaces { Kind }

pub view Picker(legend: Str, children: view()) {
  <fieldset>
    <legend>{legend}</legend>
    <div class="options">children()</div>
  </fieldset>
}

pub view Choice(group: HtmlName, is_chosen: Bool, on.choose, children: view()) {
  <label>
    <input type="radio" name={group} checked={is_chosen} on.change={on.choose()}/>
    children()
  </label>
}

pub view KindPicker(legend: Str, edit kind: Kind) {
  <Picker legend={legend}>
    for choice in Kind.all {
      <Choice group="kind" is_chosen={choice == @kind} on.choose={@kind = choice}>
        <Icon name={catalog.kind_icon(choice)}/>
        {choice.label}
      </Choice>
    }
  </Picker>
}
