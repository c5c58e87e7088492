// Rows of radio buttons that look like chips.
import editing { Draft }
import icons { Icon }
import ../catalog
import ../rules/spaces { Kind }

// Each chip is a label that holds its radio button.
pub view Picker(legend: Str, children: view()) {
  <fieldset>
    <legend>{legend}</legend>
    <div class="options">children()</div>
  </fieldset>
}

pub view KindPicker(legend: Str, edit kind: Draft<Kind>) {
  <Picker legend={legend}>
    for choice in Kind.all {
      <label>
        <input type="radio" name="kind" value={choice.name} checked={edit @kind}/>
        <Icon name={catalog.kind_icon(choice)}/>
        {choice.label}
      </label>
    }
  </Picker>
}
